// Who has to approve a deal. It's decided from the totals of the discountable lines alone, so it
// can't depend on the other lines, or on how the discount is divided.
import json { Json }
import ./catalog { Name }
import ./money { Money, Portion }

// Someone who may approve a combined discount of up to `up_to` percent.
pub data Level { name: Name, up_to: Portion }

pub type Ladder = List<Level>
  where it.size > 0, "can't be empty",
    every at in 1..it.size { it[at - 1].up_to < it[at].up_to },
    "each limit has to be higher than the last"

pub data Approval {
  level: Text,
  combined_discount: Portion,
  allowance: Money,  // the part of the discount that may be only rounding, which doesn't count
  discountable_standard: Money,  // the discountable lines' `standard` prices, over the whole term
  discountable_net: Money,  // and their `net` prices
}

pub Level is Json
pub Approval is Json

pub data BeyondApproval { combined_discount: Portion, highest: Level }

pub BeyondApproval is Shown {
  fn text(self) -> Text {
    "the combined discount is {@combined_discount}%, and {@highest.name} may approve only {@highest.up_to}%"
  }
}

// Whether the fall from `standard` to `net` is at most this many hundredths of a percent.
spec fn is_at_most(hundredths: Int, standard: Money, net: Money, allowance: Money) -> Bool {
  (standard.units - net.units - allowance.units) * 10_000 <= standard.units * hundredths
}

spec fn is_within(level: Level, standard: Money, net: Money, allowance: Money) -> Bool {
  is_at_most(level.up_to.units, standard, net, allowance)
}

// Whether `percent` is the fall from `standard` to `net`, rounded up to 0.01%.
pub spec fn is_the_fall(percent: Portion, standard: Money, net: Money, allowance: Money) -> Bool {
  is_at_most(percent.units, standard, net, allowance)
    and (percent == 0 or not is_at_most(percent.units - 1, standard, net, allowance))
}

// Whether this names the first level whose limit covers the fall from `standard` to `net`.
pub spec fn Approval.is_right(self, ladder: [Level], standard: Money, net: Money) -> Bool {
  any at in 0..ladder.size {
    ladder[at].name == @level
      and is_within(ladder[at], standard, net, @allowance)
      and every lower in 0..at { not is_within(ladder[lower], standard, net, @allowance) }
  }
}

pub fn decide(ladder: Ladder, standard: Money, net: Money, allowance: Money) -> Approval {
  claim if succeeds {
    result.is_right(ladder, standard, net) and result.allowance == allowance
  }

  claim if succeeds {
    is_the_fall(result.combined_discount, standard, net, allowance)
  }

  claim if succeeds {
    result.discountable_standard == standard and result.discountable_net == net
  }

  claim fails == every level in ladder { not is_within(level, standard, net, allowance) }

  combined_discount = percent_off(standard, net, allowance)
  at = ladder.find_where(level => combined_discount <= level.up_to)
    else fail BeyondApproval { combined_discount, highest: ladder[ladder.size - 1] }
  Approval {
    level: ladder[at].name,
    combined_discount,
    allowance,
    discountable_standard: standard,
    discountable_net: net,
  }
}

// It's rounded up, so a discount that's over a limit by any amount shows as over it.
fn percent_off(standard: Money, net: Money, allowance: Money) -> Portion {
  claim is_the_fall(result, standard, net, allowance)
  claim every level: Level {
    (result <= level.up_to) == is_within(level, standard, net, allowance)
  }

  if standard - net <= allowance { return 0 }
  counted = standard - net - allowance
  Portion.units(money.whole.mul_div(counted.units, standard.units, :ceiling) else never)
}
