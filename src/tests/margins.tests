// The reseller's margin, and the extra points of it that a deal may concede.
import deal_quote { BeyondApproval, Deal, Level, Listing, Order, PerSeat, Prices, Quote, Reseller }
import ./quoting { amounts, nets, prices_of, quote_for, verdict }
import ./samples {
  assorted, by_seat, crm, deal_of, example, example_deal, offer, seats_of, support, with_more,
}

const twenty_crm: Order = seats_of("crm", [20])

// The catalog's margin

test "a reseller's margin comes out of the discounted price, and changes no base" {
  quote = quote_for(assorted, deal_of([crm, support], [offer(:percent(10))], reseller: "north"))
  expect nets(quote, "support") == [180, 340.20]
  expect quote.years[1].lines.map(line => line.prices.margin) == [212.63, 17.01]
  expect quote.total.net == 3121.20 and quote.total.margin == 351.14
  expect quote.total.proceeds == 2770.06
}

test "a direct deal has no margin, and an unknown reseller is refused" {
  expect quote_for(assorted, deal_of([crm])).total.proceeds == 2890
  expect quote_for(assorted, deal_of([crm], reseller: "south")) fails :unknown_reseller("south")
}

// Extra margin

test "extra margin comes out of the proceeds of the discountable lines, and counts for approval" {
  lines = [twenty_crm, seats_of("onboarding", [1])]
  deal = deal_of(lines, [offer(:percent(8))], reseller: "northwind")
  quote = quote_for(example, with_more(deal, [offer(:extra_margin(3))]))
  Prices { net, extra_margin, margin, proceeds, .. } = prices_of(quote, "crm")[0]
  expect [net, extra_margin, margin, proceeds] == [22_080, 662.40, 3974.40, 18_105.60]
  onboarding = prices_of(quote, "onboarding")[0]
  expect onboarding.margin == 2250 and onboarding.extra_margin == 0
  expect amounts(quote) == [1920, 662.40] and quote.total.extra_margin == 662.40
  expect verdict(quote) == "director: 10.76%, from 24000.00 to 22080.00, plus 662.40 extra margin"

  divided = quote_for(example, with_more(deal, [offer(:extra_margin(1)), offer(:extra_margin(2))]))
  expect amounts(divided) == [1920, 220.80, 441.60]
  expect Quote { ..divided, concessions: quote.concessions } == quote
}

test "extra margin is of the price after a requested total, and rounds down on its own" {
  deal = deal_of([twenty_crm], [offer(:extra_margin(4))], reseller: "northwind")
  at_limit = quote_for(example, Deal { ..deal, requested_total: 22_500 })
  expect at_limit.total.extra_margin == 900 and at_limit.total.proceeds == 18_225
  expect verdict(at_limit) == "rep: 10.00%, from 24000.00 to 22500.00, plus 900.00 extra margin"

  over = quote_for(example, Deal { ..deal, requested_total: 22_499.98 })
  expect over.total.extra_margin == 899.99 and over.total.margin == 4274.99
  expect verdict(over) == "director: 10.01%, from 24000.00 to 22499.98, plus 899.99 extra margin"
}

test "a line's margin and points may reach 100, but not pass it" {
  reaching = deal_of([twenty_crm], [offer(:extra_margin(85))], reseller: "northwind")
  expect quote_for(example, reaching) fails BeyondApproval { combined_discount: 85, .. }
  passing = deal_of([twenty_crm], [offer(:extra_margin(85.01))], reseller: "northwind")
  expect quote_for(example, passing) fails :margin_too_high("crm", 1)

  // Points add up, and are refused even in a year with no seats.
  twice = [offer(:extra_margin(80)), offer(:extra_margin(80), years: [2])]
  deal = deal_of([seats_of("crm", [20, 0])], twice, reseller: "northwind")
  expect quote_for(example, deal) fails :margin_too_high("crm", 2)
}

test "a margin of 100 in all leaves nothing, however its two parts round" {
  listing = Listing {
    products: [by_seat("license", PerSeat { price: 0.01 })],
    approvals: [Level { name: "owner", up_to: 100 }],
    resellers: [Reseller { name: "northwind", margin: 50 }],
  }

  line = seats_of("license", [each(1, 2, 3, Int.max_value())])
  deal = deal_of([line], [offer(:extra_margin(50))], reseller: "northwind")
  expect quote_for(listing, deal).total.proceeds == 0
}

test "extra margin needs a reseller, and can't name what it wouldn't cover" {
  direct = deal_of([twenty_crm], [offer(:extra_margin(each(4, 0)))])
  expect quote_for(example, direct) fails :no_reseller("offer")

  fixed = with_more(example_deal, [offer(:extra_margin(3), products: ["support"])])
  expect quote_for(example, fixed) fails :not_discountable("offer", "support")
  absent = with_more(example_deal, [offer(:extra_margin(3), products: ["erp"])])
  expect quote_for(example, absent) fails :not_in_deal("offer", "erp")
  too_late = with_more(example_deal, [offer(:extra_margin(3), years: [4])])
  expect quote_for(example, too_late) fails :outside_term("offer", 4)
}
