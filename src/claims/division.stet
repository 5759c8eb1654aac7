// How a discount is divided changes no price and no approval. None of this is built.
import ../catalog { Catalog, Product }
import ../concessions { Concession, Off }
import ../deal { Deal }
import ../lineup { Lineup }
import ../plan
import ../quote { Quote }
import ../rules
import ./two_deals { differ_only_in_concessions }

spec fn have_the_same_prices_and_approval(a: Quote, b: Quote) -> Bool {
  a.years == b.years and a.total == b.total and a.approval == b.approval
}

// It doesn't matter which concessions, lines or years the combined discount comes from.
pub proof fn only_the_combined_discount_matters(offered: Catalog, a: Deal, b: Deal) {
  claim if quote.price(offered, a) returns first
      and quote.price(offered, b) returns second
      and first.approval.combined_discount == second.approval.combined_discount {
    first.approval.level == second.approval.level
  }
}

// Only the sum of what's conceded on each line in each year matters, and the lowest cap, and the
// sum of the credits.
pub proof fn only_sums_matter(offered: Catalog, a: Deal, b: Deal) {
  require differ_only_in_concessions(a, b), rules.concede_the_same(a, b, offered)

  claim if quote.price(offered, a) returns first and quote.price(offered, b) returns second {
    have_the_same_prices_and_approval(first, second)
  }

  if Lineup.new(offered, a.lines, a.years) returns lined_up {
    plan.is_the_same_for(lined_up, offered, a, b)
  }
}

pub proof fn order_does_not_matter(offered: Catalog, a: Deal, b: Deal) {
  require differ_only_in_concessions(a, b), is_permutation(a.concessions, b.concessions)

  claim if quote.price(offered, a) returns first and quote.price(offered, b) returns second {
    have_the_same_prices_and_approval(first, second)
  }

  only_sums_matter(offered, a, b)
}

// The hundredths in a percentage, an amount or points of extra margin, if `off` is of the same kind
// as `kind`.
spec fn hundredths(off: Off, kind: Off) -> Int? {
  match (off, kind) {
    (:percent(percent), :percent(_)) => percent.units
    (:amount(amount), :amount(_)) => amount.units
    (:extra_margin(points), :extra_margin(_)) => points.units
    else => none
  }
}

// Whether these parts add up to the whole, each on the same products and years as it.
spec fn divides(parts: [Concession], whole: Concession) -> Bool {
  hundredths(whole.off, whole.off) == parts.sum(one => hundredths(one.off, whole.off) else 0)
    and every one in parts {
      hundredths(one.off, whole.off) is not none
        and one.products == whole.products
        and one.years == whole.years
    }
}

// One percentage, amount, credit or figure of extra margin may be replaced by any number of smaller
// ones.
pub proof fn dividing_does_not_matter(
  offered: Catalog,
  a: Deal,
  b: Deal,
  at: Int,
  parts: [Concession],
) {
  require differ_only_in_concessions(a, b), 0 <= at < a.concessions.size
  require divides(parts, a.concessions[at])
  require identical(b.concessions, a.concessions[..at] + parts + a.concessions[at + 1..])

  claim if quote.price(offered, a) returns first and quote.price(offered, b) returns second {
    have_the_same_prices_and_approval(first, second)
  }

  prove every product: Product {
    every year in 1..=a.years {
      rules.percent_on(product, year, a.concessions)
          == rules.percent_on(product, year, b.concessions)
        and rules.amount_on(product, year, a.concessions)
          == rules.amount_on(product, year, b.concessions)
        and rules.points_on(product, year, a.concessions)
          == rules.points_on(product, year, b.concessions)
        and rules.cap_on(product, year, a.concessions) == rules.cap_on(product, year, b.concessions)
    }
  }

  only_sums_matter(offered, a, b)
}
