// Checks a deal against the catalog, and lays it out as the items to price in each year.
part proofs/plan

import ./caps
import ./catalog { Catalog, Product }
import ./concessions { Concession, Discount }
import ./credit
import ./deal { Deal, DealError }
import ./lineup { Lineup, Use, is_basis_of }
import ./money { Money, Portion, Rate }
import ./ordering { are_the_products, names_of }
import ./rules
import ./seats
import ./waterfall { Item }

// Every year has an item for each of the products, in the same order. `credit_left` is the part of
// the deal's credit that no item has room for.
pub data Plan { products: List<Product>, years: List<List<Item>>, credit_left: Money }

pub fn Plan.new(offered: Catalog, deal: Deal) -> Plan {
  claim if succeeds { result.follows(offered, deal) }
  claim if succeeds { result.divides(rules.credit_in(deal.concessions)) }
  claim if succeeds { rules.has_no_repeats(deal.concessions) }
  claim if succeeds {
    result.has_the_bases_of(Lineup.new(offered, deal.lines, deal.years))
  }

  claim if succeeds {
    rules.has_a_known_reseller(deal, offered)
      and every concession in deal.concessions { rules.is_in_scope(concession, offered, deal) }
  }

  Lineup { products, positions, lines } = Lineup.new(offered, deal.lines, deal.years)
  for concession in deal.concessions { check_scope(concession, products, positions, deal) }
  margins = margins_on(products, offered, deal)
  if concessions.find_repeat(deal.concessions) is some(at) {
    fail DealError.repeated_concession(deal.concessions[at].name)
  }

  savings = savings_on(products, lines, deal)
  var years = List<List<Item>>()
  for index in 0..deal.years {
    var items = List<Item>()
    for at, product in products {
      (discount, points) = discount_and_points(product, index + 1, deal.concessions)
      if points > 100 - margins[at] { fail DealError.margin_too_high(product.name, index + 1) }

      items.push(Item {
        basis: lines[at][index].basis,
        is_discountable: product.discountable,
        cap_saving: savings[at][index],
        discount,
        margin: margins[at],
        points,
      })
    }

    prove is_year_of(items, products, offered, deal, index + 1)
    years.push(items)
  }

  credit_left = credit.pay_off(edit years, credit.total(deal.concessions))
  Plan { products, years, credit_left }
}

// The items as a spread sees them, so that extra margin can't change what the customer pays.
pub fn Plan.without_points(self) -> List<List<Item>> {
  @years.map(items => items.map(item => Item { ..item, points: 0 }))
}

// A concession that names what it can't cover is refused, or the customer would silently lose it.
fn check_scope(
  concession: Concession,
  products: [Product],
  positions: Map<Text, Size>,
  deal: Deal,
) {
  claim if succeeds {
    every name in concession.products else [] {
      positions.get(name) is some(at)
        and at < products.size
        and products[at].discountable
        and not (concession.off is :increase_cap(_) and products[at].pricing is :share(_))
    }
  }

  claim if succeeds and concession.off is :extra_margin(_) { deal.reseller is not none }

  claim if succeeds {
    every year in concession.years else [] { 1 <= year <= deal.years }
  }

  for name in concession.products else [] {
    at = positions.get(name) else fail DealError.not_in_deal(concession.name, name)
    if not products[at].discountable { fail DealError.not_discountable(concession.name, name) }
    if concession.off is :increase_cap(_) and products[at].pricing is :share(_) {
      fail DealError.caps_a_share(concession.name, name)
    }
  }

  for year in concession.years else [] {
    if not (1 <= year <= deal.years) { fail DealError.outside_term(concession.name, year) }
  }

  if concession.off is :extra_margin(_) and deal.reseller is none {
    fail DealError.no_reseller(concession.name)
  }
}

fn discount_and_points(product: Product, year: Int, all: [Concession]) -> (Discount, Rate) {
  claim if succeeds { is_discount_on(result.0, product, year, all) }
  claim if succeeds { result.1.units == rules.points_on(product, year, all) }

  var discount = Discount {}, points: Rate = 0
  for concession in all {
    if not concession.covers(product, year) { continue }
    discount = discount.plus(concession.off)
    if concession.off is :extra_margin(more) { points += more }
  }

  (discount, points)
}

// What the caps save on each line in each year.
fn savings_on(products: [Product], lines: [List<Use>], deal: Deal) -> List<List<Money>> {
  proved require lines.size == products.size, every uses in lines { uses.size == deal.years }

  claim if succeeds {
    result.size == products.size and every at, product in products {
      result[at].size == deal.years and every index, use in lines[at] {
        caps.is_saving(
          result[at][index],
          product,
          use.basis,
          index,
          rules.caps_on(product, deal.years, deal.concessions),
        )
      }
    }
  }

  var savings = List<List<Money>>()
  for at, product in products {
    savings.push(caps.savings_by_year(product, lines[at].map(use => use.basis), deal.concessions))
  }

  savings
}

fn margins_on(products: [Product], offered: Catalog, deal: Deal) -> List<Portion> {
  claim if succeeds {
    result.size == products.size and every at, product in products {
      result[at].units == rules.margin_on(product.name, offered, deal)
    }
  }

  name = deal.reseller else return List.filled(products.size, 0)
  reseller = offered.reseller(name) else fail DealError.unknown_reseller(name)
  products.map(product => reseller.margin_on(product.name))
}
