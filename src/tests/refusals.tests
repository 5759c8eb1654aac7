// Which refusal a deal gets when several things are wrong with it.
import deal_quote { Money, Off }
import ./quoting { quote_for }
import ./samples { assorted, crm, deal_of, offer }

test "a repeat is refused ahead of whatever else it would cause" {
  off = each(Off.percent(30), :amount(1000), :extra_margin(50), :percent(18), :increase_cap(3))
  requested_total: Money? = each(none, 1)
  deal = deal_of([crm], [offer(off), offer(off)], requested_total, reseller: "north")
  expect quote_for(assorted, deal) fails :repeated_concession("offer")
}
