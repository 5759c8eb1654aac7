// Lays a deal's concessions over its lines, as the items to price in each year.
part proofs/plan

import ./caps
import ./catalog { Catalog, Product }
import ./concessions { Concession, Discount }
import ./credit
import ./deal { Deal, DealError }
import ./lineup { Lineup, Use, is_basis_of }
import ./money { Money, Portion, Rate }
import ./ordering { are_the_products, names_of }
import ./rules
import ./seats
import ./waterfall { Item, Prices }

// Every year has an item for each of the products, in the same order. `credit_left` is the part of
// the deal's credit that no item has room for.
pub data Plan { products: List<Product>, years: List<List<Item>>, credit_left: Money }

pub fn Plan.new(take lined_up: Lineup, offered: Catalog, deal: Deal) -> Plan {
  proved require lined_up.follows(offered, deal.lines, deal.years)

  claim if succeeds { result.follows(offered, deal) }
  claim if succeeds { result.divides(rules.credit_in(deal.concessions)) }
  claim if succeeds { result.has_the_bases_of(lined_up) }

  var years = items_by_year(lined_up, offered, deal)
  credit_left = credit.pay_off(edit years, credit.total(deal.concessions))
  Plan { products: lined_up.products, years, credit_left }
}

// Every item, with all that's conceded on it but the credit. An item can't have a margin past 100,
// so that's refused here.
fn items_by_year(lined_up: Lineup, offered: Catalog, deal: Deal) -> List<List<Item>> {
  proved require lined_up.follows(offered, deal.lines, deal.years)

  claim if succeeds {
    result.size == deal.years and every index, items in result {
      is_year_of(items, lined_up.products, offered, deal, index + 1)
    }
  }

  claim if succeeds { have_the_bases_of(result, lined_up) }

  Lineup { products, lines, .. } = lined_up
  margins = margins_on(products, offered, deal)
  savings = savings_on(products, lines, deal)
  var years = List<List<Item>>()
  for index in 0..deal.years {
    var items = List<Item>()
    for at, product in products {
      (discount, points) = discount_and_points(product, index + 1, deal.concessions)
      if points > 100 - margins[at] { fail DealError.margin_too_high(product.name, index + 1) }

      items.push(Item {
        basis: lines[at][index].basis,
        is_discountable: product.discountable,
        cap_saving: savings[at][index],
        discount,
        margin: margins[at],
        points,
      })
    }

    prove is_year_of(items, products, offered, deal, index + 1)
    years.push(items)
  }

  years
}

// The items as a spread sees them, so that extra margin can't change what the customer pays.
pub fn Plan.without_points(self) -> List<List<Item>> {
  @years.map(items => items.map(item => Item { ..item, points: 0 }))
}

fn discount_and_points(product: Product, year: Int, all: [Concession]) -> (Discount, Rate) {
  claim if succeeds { is_discount_on(result.0, product, year, all) }
  claim if succeeds { result.1.units == rules.points_on(product, year, all) }

  var discount = Discount {}, points: Rate = 0
  for concession in all {
    if not concession.covers(product, year) { continue }
    discount = discount.plus(concession.off)
    if concession.off is :extra_margin(more) { points += more }
  }

  (discount, points)
}

// What the caps save on each line in each year.
fn savings_on(products: [Product], lines: [List<Use>], deal: Deal) -> List<List<Money>> {
  proved require lines.size == products.size, every uses in lines { uses.size == deal.years }

  claim if succeeds {
    result.size == products.size and every at, product in products {
      result[at].size == deal.years and every index, use in lines[at] {
        caps.is_saving(
          result[at][index],
          product,
          use.basis,
          index,
          rules.caps_on(product, deal.years, deal.concessions),
        )
      }
    }
  }

  var savings = List<List<Money>>()
  for at, product in products {
    savings.push(caps.savings_by_year(product, lines[at].map(use => use.basis), deal.concessions))
  }

  savings
}

fn margins_on(products: [Product], offered: Catalog, deal: Deal) -> List<Portion> {
  claim if succeeds {
    result.size == products.size and every at, product in products {
      result[at].units == rules.margin_on(product.name, offered, deal)
    }
  }

  name = deal.reseller else return List.filled(products.size, 0)
  reseller = offered.reseller(name) else panic("an unknown reseller has been refused")
  products.map(product => reseller.margin_on(product.name))
}
