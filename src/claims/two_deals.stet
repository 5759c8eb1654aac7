// How two deals differ, for the claims that compare their quotes.
import ../concessions { Concession }
import ../deal { Deal }

pub spec fn differ_only_in_concessions(a: Deal, b: Deal) -> Bool {
  a.years == b.years
    and a.lines == b.lines
    and a.requested_total == b.requested_total
    and a.reseller == b.reseller
}

// Whether `b` is `a` with this concession put in at this position.
pub spec fn adds(a: Deal, b: Deal, one: Concession, at: Int) -> Bool {
  differ_only_in_concessions(a, b)
    and 0 <= at <= a.concessions.size
    and identical(b.concessions, a.concessions[..at] + [one] + a.concessions[at..])
}
