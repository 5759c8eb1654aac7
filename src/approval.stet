// Who has to approve a deal. It's decided from the totals of the discountable lines alone, so it
// can't depend on the other lines, or on how the discount is divided.
import json { Json }
import ./catalog { Catalog, Name }
import ./money { Money, Portion, Usd }
import ./quote { Line, Year }
import ./rules

// Someone who may approve a combined discount of up to `up_to` percent.
pub data Level { name: Name, up_to: Portion }

pub type Ladder = List<Level>
  where it.size > 0, "can't be empty",
    every at in 1..it.size { it[at - 1].up_to < it[at].up_to },
    "each limit has to be higher than the last"

pub data Approval {
  level: Text,
  combined_discount: Portion,
  allowance: Money,  // the part of the discount that may be only rounding, which doesn't count
  discountable_standard: Money,  // the discountable lines' `standard` prices, over the whole term
  discountable_net: Money,  // and their `net` prices
  extra_margin: Money,  // what's conceded to the reseller, which counts as part of the discount
}

pub Level is Json
pub Approval is Json

pub data BeyondApproval { combined_discount: Portion, highest: Level }

pub BeyondApproval is Shown {
  fn text(self) -> Text {
    "the combined discount is {@combined_discount}%, and {@highest.name} may approve only {@highest.up_to}%"
  }
}

// Whether the fall from `standard` to `left` is at most this many hundredths of a percent. What's
// `left` is what the customer pays, less the extra margin.
spec fn is_at_most(hundredths: Int, standard: Money, left: Usd, allowance: Money) -> Bool {
  (standard.units - left.units - allowance.units) * 10_000 <= standard.units * hundredths
}

spec fn is_within(level: Level, standard: Money, left: Usd, allowance: Money) -> Bool {
  is_at_most(level.up_to.units, standard, left, allowance)
}

// Whether `percent` is the fall from `standard` to `left`, rounded up to 0.01%.
pub spec fn is_the_fall(percent: Portion, standard: Money, left: Usd, allowance: Money) -> Bool {
  is_at_most(percent.units, standard, left, allowance)
    and (percent == 0 or not is_at_most(percent.units - 1, standard, left, allowance))
}

// Whether this names the first level whose limit covers the fall in its own totals.
pub spec fn Approval.is_right(self, ladder: [Level]) -> Bool {
  (standard, left) = (@discountable_standard, @discountable_net - @extra_margin)
  any at in 0..ladder.size {
    ladder[at].name == @level
      and is_within(ladder[at], standard, left, @allowance)
      and every lower in 0..at { not is_within(ladder[lower], standard, left, @allowance) }
  }
}

// Only the discountable lines count, or padding a deal with services would dilute its discount.
pub fn approve(offered: Catalog, years: [Year]) -> Approval {
  spec lines = rules.discountable_lines(years, offered)

  claim if succeeds {
    result.discountable_standard.units == lines.sum(line => line.prices.standard.units)
      and result.discountable_net.units == lines.sum(line => line.prices.net.units)
      and result.extra_margin.units == lines.sum(line => line.prices.extra_margin.units)
      and result.allowance.units
        == lines.count(line => line.base is some(:net) and line.prices.standard > 0)
  }

  counted = years.flat_map(year => year.lines.filter(line => is_discountable(line, offered)))
  prove counted == lines
  standard = money.total(counted.map(line => line.prices.standard))
  net = money.total(counted.map(line => line.prices.net))
  extra_margin = money.total(counted.map(line => line.prices.extra_margin))
  decide(offered.approvals, standard, net, extra_margin, rounding_allowance(counted))
}

fn is_discountable(line: Line, offered: Catalog) -> Bool {
  product = offered.product(line.product) else panic("a plan has only the catalog's products")
  product.discountable
}

// A share of net prices is rounded both before and after the discounts, so it can fall by up to a
// cent more than they do. Without this, exactly 10% off could need the level above 10%.
fn rounding_allowance(counted: [Line]) -> Money {
  Money.units(counted.count(line => line.base is some(:net) and line.prices.standard > 0))
}

fn decide(
  ladder: Ladder,
  standard: Money,
  net: Money,
  extra_margin: Money,
  allowance: Money,
) -> Approval {
  require extra_margin <= net

  claim if succeeds { result.is_right(ladder) and result.allowance == allowance }

  claim if succeeds {
    is_the_fall(result.combined_discount, standard, net - extra_margin, allowance)
  }

  claim if succeeds {
    result.discountable_standard == standard
      and result.discountable_net == net
      and result.extra_margin == extra_margin
  }

  claim fails == every level in ladder {
    not is_within(level, standard, net - extra_margin, allowance)
  }

  combined_discount = percent_off(standard, net - extra_margin, allowance)
  at = ladder.find_where(level => combined_discount <= level.up_to)
    else fail BeyondApproval { combined_discount, highest: ladder[ladder.size - 1] }
  Approval {
    level: ladder[at].name,
    combined_discount,
    allowance,
    discountable_standard: standard,
    discountable_net: net,
    extra_margin,
  }
}

// It's rounded up, so a discount that's over a limit by any amount shows as over it.
fn percent_off(standard: Money, left: Money, allowance: Money) -> Portion {
  claim is_the_fall(result, standard, left, allowance)
  claim every level: Level {
    (result <= level.up_to) == is_within(level, standard, left, allowance)
  }

  if standard - left <= allowance { return 0 }
  counted = standard - left - allowance
  Portion.units(money.whole.mul_div(counted.units, standard.units, :ceiling) else never)
}
