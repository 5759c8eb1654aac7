// The library's entry point, which prices a deal from a catalog.
part proofs/quote

import json { Json }
import ./approval { Approval, BeyondApproval }
import ./catalog { Base, Catalog, Name, Product }
import ./checks
import ./concessions { Discount }
import ./credit
import ./deal { Deal }
import ./granted { Granted }
import ./lineup { Lineup }
import ./money { Money, Rate }
import ./ordering
import ./plan { Plan, has_the_shape_of }
import ./rules
import ./seats { Seats }
import ./spread { Reductions, SpreadError }
import ./waterfall { Item, Prices, YearShare, fits_its_discount }

pub data Quote { years: List<Year>, total: Prices, concessions: List<Granted>, approval: Approval }

// Years count from 1. Each line comes after the lines that it's priced from.
pub data Year { year: Int, lines: List<Line>, total: Prices }

// A line has seats, or else the base that it's a share of.
pub data Line { product: Text, seats: Seats?, base: Base?, prices: Prices }

pub Quote is Json

spec fn Year.adds_up(self) -> Bool { @total.is_sum_of(@lines.map(line => line.prices)) }

spec fn lists_each_concession(listed: [Granted], deal: Deal) -> Bool {
  count = deal.concessions.size
  listed.size == (if deal.requested_total is none { count } else { count + 1 })
    and (every at in 0..count { listed[at].name == deal.concessions[at].name })
    and (every last in listed[count..] { last.name == "requested total" })
}

pub fn price(offered: Catalog, deal: Deal) -> Quote {
  // Each year of the term has each of the deal's lines, in the deal's order, except that a share
  // waits for its sources.
  claim if succeeds {
    result.years.size == deal.years and every index, year in result.years {
      year.year == index + 1
        and rules.is_in_pricing_order(rules.names_in(year.lines), offered, deal.lines)
    }
  }

  // Every line is sold on the catalog's terms, even if a requested total has changed its base.
  claim if succeeds {
    every year in result.years {
      every at, line in year.lines {
        rules.follows_its_definition(year, at, offered, deal)
          and rules.keeps_its_floor(year, at, offered, deal)
          and rules.pays_its_margin(line, year.year, offered, deal)
      }
    }
  }

  // No concession is left out of the prices, and none is made up.
  claim if succeeds {
    every index, year in result.years {
      every at, line in year.lines {
        rules.gets_its_caps(line, year.year, offered, deal)
          and rules.gets_its_concessions(
            line,
            year.year,
            rules.credit_on(result.years, index, at, offered, deal),
            offered,
            deal,
          )
      }
    }
  }

  // A credit is given in full, to the cent, and each is listed at its full amount.
  claim if succeeds {
    rules.credit_given(result.years, offered, deal) == rules.credit_in(deal.concessions)
      and every at, one in deal.concessions {
        if rules.is_credit(one) { one.off == :amount(result.concessions[at].amount) }
      }
  }

  // A wrong name or year can't silently lose a concession, or a reseller's margin.
  claim if succeeds {
    rules.has_a_known_reseller(deal, offered)
      and every concession in deal.concessions { rules.is_in_scope(concession, offered, deal) }
  }

  // No concession is given twice.
  claim if succeeds { rules.has_no_repeats(deal.concessions) }

  // The approval's three totals are those of the discountable lines, and of no others.
  claim if succeeds {
    result.approval.discountable_standard.units
        == rules.discountable_lines(result.years, offered).sum(line => line.prices.standard.units)
      and result.approval.discountable_net.units
        == rules.discountable_lines(result.years, offered).sum(line => line.prices.net.units)
      and result.approval.extra_margin.units == rules.discountable_lines(result.years, offered)
        .sum(line => line.prices.extra_margin.units)
  }

  // No cap or extra margin escapes the approval by being on a line that it doesn't count.
  claim if succeeds {
    every year in result.years {
      every line in year.lines {
        offered.product(line.product) is some(product)
          and (product.discountable
            or (line.prices.net == line.prices.opening and line.prices.extra_margin == 0))
      }
    }
  }

  // Those totals alone decide the approval, for every concession.
  claim if succeeds {
    result.approval.is_right(offered.approvals)
      and every one in result.concessions { one.needs == result.approval.level }
  }

  // The combined discount that's shown is the one that was approved.
  claim if succeeds {
    approval.is_the_fall(
      result.approval.combined_discount,
      result.approval.discountable_standard,
      result.approval.discountable_net - result.approval.extra_margin,
      result.approval.allowance,
    )
  }

  // Rounding excuses a cent for each discountable share of net prices in each year that it has a
  // price. So padding a deal with lines or years that cost nothing can't hide any of its discount.
  claim if succeeds {
    result.approval.allowance.units == rules.discountable_lines(result.years, offered)
      .count(line => line.base is some(:net) and line.prices.standard > 0)
  }

  // Every concession is listed for approval, and after them any requested total.
  claim if succeeds { lists_each_concession(result.concessions, deal) }

  claim if succeeds and deal.requested_total is some(requested) { result.total.net == requested }

  claim if succeeds {
    result.total.is_sum_of(result.years.map(year => year.total))
      and every year in result.years { year.adds_up() }
  }

  // The concessions reach the schedule only through the plan. src/claims/ builds on this.
  claim if succeeds {
    Lineup.new(offered, deal.lines, deal.years) returns lined_up
      and Plan.new(lined_up, offered, deal) returns laid_out
      and conceded_prices(laid_out) returns conceded
      and final_prices(laid_out, conceded, deal.requested_total) returns priced
      and schedule(laid_out, priced) returns years
      and result.years == years
  }

  price_as_asked(offered, deal) catch SpreadError(:not_exact(below, above)) {
    // The spread knows only the floors, so each total is quoted before it's offered. No line costs
    // more at the lower total, and its extra margin falls by no more than its price does. So if the
    // higher is beyond approval, both are.
    check_offer(offered, deal, above)
    check_offer(offered, deal, below) catch BeyondApproval(_) {
      fail SpreadError.not_exact_at_limit(above)
    }

    fail SpreadError.not_exact(below, above)
  }
}

// Fails as the deal would if it asked for this total, which the spread has already reached.
fn check_offer(offered: Catalog, deal: Deal, total: Money) {
  _ = price_as_asked(offered, Deal { ..deal, requested_total: total }) catch SpreadError(_) {
    panic("the spread missed a total that it had reached")
  }
}

// A deal with several faults is refused for the first that's found, so the order of these steps is
// a rule.
fn price_as_asked(offered: Catalog, deal: Deal) -> Quote {
  lined_up = Lineup.new(offered, deal.lines, deal.years)  // Refuses a wrong line.
  checks.refuse_wrong_scopes(lined_up, offered, deal)
  checks.refuse_unknown_reseller(offered, deal)
  checks.refuse_repeats(deal.concessions)
  laid_out = Plan.new(lined_up, offered, deal)  // Refuses a margin past 100.
  conceded = conceded_prices(laid_out)
  checks.refuse_broken_floors(laid_out, conceded)
  checks.refuse_leftover_credit(laid_out)
  priced = final_prices(laid_out, conceded, deal.requested_total)  // Refuses a total it can't meet.

  years = schedule(laid_out, priced)
  proof schedule_follows_the_catalog(years, laid_out, priced, offered, deal)
  proof schedule_gets_the_concessions(years, laid_out, priced, offered, deal)
  proof schedule_gets_the_whole_credit(years, offered, deal)
  total = waterfall.total(years.map(year => year.total))
  if deal.requested_total is some(requested) and total.net != requested {
    panic("the spread missed the requested total")
  }

  needed = approval.approve(offered, years)  // Refuses a discount that nobody may approve.
  listed = granted.list(deal, laid_out, priced, total, needed.level)
  Quote { years, total, concessions: listed, approval: needed }
}

fn conceded_prices(laid_out: Plan) -> List<List<Prices>> {
  claim if succeeds { are_prices_of(result, laid_out) }
  claim if succeeds {
    every year_prices in result {
      every prices in year_prices { prices.net == prices.conceded }
    }
  }

  price_years(laid_out, spread.nothing(laid_out.years))
}

// The prices once any requested total has been spread.
fn final_prices(
  laid_out: Plan,
  take conceded: List<List<Prices>>,
  requested_total: Money?,
) -> List<List<Prices>> {
  proved require has_the_shape_of(conceded, laid_out), are_prices_of(conceded, laid_out)

  claim if succeeds { are_prices_of(result, laid_out) }
  claim if succeeds and fit_their_discounts(conceded, laid_out) {
    cuts_only_net_shares_short(result, laid_out)
  }

  claim if succeeds and requested_total is some(requested) {
    spread.meet(laid_out.without_points(), requested) returns reductions
      and take_their_reductions(result, reductions)
  }

  requested = requested_total else return conceded
  priced = price_years(laid_out, spread.meet(laid_out.without_points(), requested))
  proof spread_cuts_only_net_shares_short(laid_out, conceded, priced)
  priced
}

fn price_years(laid_out: Plan, reductions: Reductions) -> List<List<Prices>> {
  claim if succeeds { are_prices_of(result, laid_out) }
  claim if succeeds { take_their_reductions(result, reductions) }

  var priced = List<List<Prices>>()
  for index, items in laid_out.years { priced.push(waterfall.price_year(items, reductions[index])) }
  priced
}

fn schedule(laid_out: Plan, priced: [List<Prices>]) -> List<Year> {
  proved require has_the_shape_of(priced, laid_out)

  claim if succeeds {
    every year in result { year.adds_up() }
  }

  claim if succeeds { is_schedule_of(result, laid_out, priced) }

  var years = List<Year>()
  for index, year_prices in priced {
    var lines = List<Line>()
    for at, prices in year_prices {
      item = laid_out.years[index][at]
      product = laid_out.products[at].name
      lines.push(Line { product, seats: item.seats(), base: item.base(), prices })
    }

    total = waterfall.total(lines.map(line => line.prices))
    years.push(Year { year: index + 1, lines, total })
  }

  years
}
