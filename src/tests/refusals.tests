// Which refusal a deal gets when several things are wrong with it.
import deal_quote { Money, Off, TooLarge }
import ./quoting { quote_for, refusal_of }
import ./samples { assorted, crm, deal_of, example, offer, seats_of }

test "a repeat is refused ahead of whatever else it would cause" {
  off = each(Off.percent(30), :amount(1000), :extra_margin(50), :percent(18), :increase_cap(3))
  requested_total: Money? = each(none, 1)
  deal = deal_of([crm], [offer(off), offer(off)], requested_total, reseller: "north")
  expect quote_for(assorted, deal) fails :repeated_concession("offer")
}

test "a margin past 100 is refused first, then a floor, then credit that's left, then the total" {
  var deal = deal_of([seats_of("analytics", [20])], requested_total: 9000, reseller: "northwind")
  deal.concessions = [offer(:extra_margin(86)), offer(:percent(11)), offer(:amount(1000))]
  expect refusal_of(example, deal)
    == "the concessions take the margin on analytics past 100% in year 1"

  deal.concessions = [offer(:percent(11)), offer(:amount(1000))]
  expect refusal_of(example, deal)
    == "the concessions take analytics below its floor of 7200.00 in year 1"

  deal.concessions = [offer(:percent(5)), offer(:amount(1000))]
  expect refusal_of(example, deal) == "600.00 of the credit is left after the last year"

  deal.concessions = [offer(:percent(5))]
  expect refusal_of(example, deal)
    == "the requested total is above 7600.00, which the deal already costs"
}

test "of a margin past 100 and amounts too large to add, the earlier year's is refused" {
  largest = Off.amount(Money.units(Int.max_value()))
  var deal = deal_of([seats_of("crm", [1, 1, 1])], reseller: "north")
  deal.concessions = [
    offer(largest, products: ["crm"], years: [2]),
    offer(:amount(0.01), products: ["crm"], years: [2]),
    offer(:extra_margin(90), years: [3]),
  ]
  expect quote_for(assorted, deal) fails TooLarge {}

  deal.concessions.push(offer(:extra_margin(90), years: [1]))
  expect quote_for(assorted, deal) fails :margin_too_high("crm", 1)
}
