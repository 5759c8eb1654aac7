// The checks that refuse a deal over its terms. `price_as_asked` in quote.stet gives their order.
import ./catalog { Catalog, Product }
import ./concessions { Concession }
import ./deal { Deal, DealError }
import ./lineup { Lineup }
import ./plan { Plan, has_the_shape_of }
import ./rules
import ./waterfall { Prices, fits_its_discount }

// A concession that names what it can't cover is refused, or the customer would silently lose it.
pub fn refuse_wrong_scopes(lined_up: Lineup, offered: Catalog, deal: Deal) {
  proved require lined_up.follows(offered, deal.lines, deal.years)

  claim if succeeds {
    every concession in deal.concessions { rules.is_in_scope(concession, offered, deal) }
  }

  for concession in deal.concessions {
    refuse_wrong_scope(concession, lined_up.products, lined_up.positions, deal)
  }
}

fn refuse_wrong_scope(
  concession: Concession,
  products: [Product],
  positions: Map<Text, Size>,
  deal: Deal,
) {
  claim if succeeds {
    every name in concession.products else [] {
      positions.get(name) is some(at)
        and at < products.size
        and products[at].discountable
        and not (concession.off is :increase_cap(_) and products[at].pricing is :share(_))
    }
  }

  claim if succeeds and concession.off is :extra_margin(_) { deal.reseller is not none }

  claim if succeeds {
    every year in concession.years else [] { 1 <= year <= deal.years }
  }

  for name in concession.products else [] {
    at = positions.get(name) else fail DealError.not_in_deal(concession.name, name)
    if not products[at].discountable { fail DealError.not_discountable(concession.name, name) }
    if concession.off is :increase_cap(_) and products[at].pricing is :share(_) {
      fail DealError.caps_a_share(concession.name, name)
    }
  }

  for year in concession.years else [] {
    if not (1 <= year <= deal.years) { fail DealError.outside_term(concession.name, year) }
  }

  if concession.off is :extra_margin(_) and deal.reseller is none {
    fail DealError.no_reseller(concession.name)
  }
}

pub fn refuse_unknown_reseller(offered: Catalog, deal: Deal) {
  claim if succeeds { rules.has_a_known_reseller(deal, offered) }

  name = deal.reseller else return
  if offered.reseller(name) is none { fail DealError.unknown_reseller(name) }
}

pub fn refuse_repeats(all: [Concession]) {
  claim if succeeds { rules.has_no_repeats(all) }

  if concessions.find_repeat(all) is some(at) { fail DealError.repeated_concession(all[at].name) }
}

// The waterfall holds a line at its floor, which would quietly give less than was negotiated.
pub fn refuse_broken_floors(laid_out: Plan, priced: [List<Prices>]) {
  proved require has_the_shape_of(priced, laid_out)

  claim if succeeds {
    every index, items in laid_out.years {
      every at, item in items { fits_its_discount(item, priced[index][at]) }
    }
  }

  for index, items in laid_out.years {
    for at, item in items {
      prices = priced[index][at]
      if item.discount.off(prices.capped) > prices.capped - prices.floor {
        fail DealError.below_floor(laid_out.products[at].name, index + 1, prices.floor)
      }
    }
  }
}

pub fn refuse_leftover_credit(laid_out: Plan) {
  claim if succeeds { laid_out.credit_left == 0 }

  if laid_out.credit_left > 0 { fail DealError.credit_left(laid_out.credit_left) }
}
