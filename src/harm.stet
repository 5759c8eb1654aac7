// Rules 9 and 10 of NOTES.md: what caps and extra margin may never do to the customer. None of this
// is built.
import ./catalog { Catalog, Product }
import ./concessions { Concession }
import ./deal { Deal }
import ./plan
import ./quote { Line, Quote }
import ./rules

// Whether `b` is `a` with this concession put in at this position.
spec fn adds(a: Deal, b: Deal, one: Concession, at: Int) -> Bool {
  0 <= at <= a.concessions.size
    and identical(b.concessions, a.concessions[..at] + [one] + a.concessions[at..])
    and a.years == b.years
    and a.lines == b.lines
    and a.requested_total == b.requested_total
    and a.reseller == b.reseller
}

// A requested total is left out, since it fixes what the customer pays, and is spread anew.
pub proof fn a_cap_raises_no_price(offered: Catalog, a: Deal, b: Deal, cap: Concession, at: Int) {
  require adds(a, b, cap, at), cap.off is :increase_cap(_), a.requested_total is none

  claim if quote.price(offered, a) returns first and quote.price(offered, b) returns second {
    rules.cost_no_more(second.years, first.years)
  }

  prove every product: Product {
    every year in 1..=a.years { rules.concedes_as_much(b, a, product, year) }
  }

  quote.tighter_caps_cost_no_more(offered, b, a)
}
