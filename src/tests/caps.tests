// Caps on the yearly increase.
import deal_quote { Break, Listing, Money, Order, PerSeat, Portion, Share }
import json
import ./quoting { amounts, nets, prices_of, quote_for, verdict }
import ./samples {
  as_share, assorted, by_seat, crm, deal_of, example, example_deal, listing_of, offer, seats_of,
  support, with_discountable, with_more,
}

const graduated: PerSeat = json.decode_strict<PerSeat>(`
  {"price": 100, "yearly_increase": 10, "breaks": [{"from": 3, "price": 80.25}],
   "break_mode": "graduated"}
  `)

const support_on_standard: Listing = listing_of([
  by_seat("license", graduated),
  as_share("support", Share { percent: 20, of: ["license"], base: :standard }, discountable: false),
])

const gap_year: Order = seats_of("license", [3, 0, 3])

// What a cap saves

test "a cap lowers the price that discounts come off, and leaves the catalog's prices alone" {
  quote = quote_for(example, with_more(example_deal, [offer(:increase_cap(3))]))
  expect prices_of(quote, "crm").map(prices => prices.capped) == [96_000, 169_950, 275_834]
  expect nets(quote, "crm") == [83_320, 156_354, 253_767.28]
  expect nets(quote, "support") == [16_322.40, 30_872.81, 49_894.55]
  expect prices_of(quote, "support").all(prices => prices.capped == prices.opening)
  expect quote.total.standard == 729_893.09 and quote.total.net == 651_477.32
  expect quote.total.proceeds == 563_464.70
  expect amounts(quote) == [47_338.04, 5000, 14_116]
  expect verdict(quote) == "director: 10.97%, from 605841.60 to 539387.56"

  uncapped = quote_for(example, example_deal)
  expect prices_of(quote, "analytics") == prices_of(uncapped, "analytics")
  expect quote.total.list == uncapped.total.list
    and quote.total.increased == uncapped.total.increased
}

test "the lowest cap counts, and each is listed at what it saves beyond those before it" {
  lines = [seats_of("crm", [20, 20, 20])]
  (freeze, three) = (offer(:increase_cap(0), years: [1, 2]), offer(:increase_cap(3)))
  frozen = quote_for(example, deal_of(lines, [freeze]))
  expect nets(frozen, "crm") == [24_000, 24_000, 25_200]
  expect frozen.approval.combined_discount == 3.26 and amounts(frozen) == [2460]

  both = quote_for(example, deal_of(lines, [freeze, three]))
  expect nets(both, "crm") == [24_000, 24_000, 24_720]
  expect both.approval.combined_discount == 3.89 and amounts(both) == [2460, 480]

  reordered = quote_for(example, deal_of(lines, [three, freeze]))
  expect reordered.years == both.years and reordered.approval == both.approval
  expect amounts(reordered) == [1478.40, 1461.60]
}

test "a cap compounds through a year with no seats, and doesn't reach a share of standard prices" {
  quote = quote_for(support_on_standard, deal_of([gap_year, support], [offer(:increase_cap(2))]))
  last_year = prices_of(quote, "license")[2]
  expect last_year.standard == 339.11 and last_year.capped == 291.56
  expect nets(quote, "support")[2] == 67.82
  expect verdict(quote) == "rep: 7.68%, from 619.36 to 571.81"

  uncapped = quote_for(support_on_standard, deal_of([gap_year, support]))
  expect prices_of(quote, "support") == prices_of(uncapped, "support")
}

test "a cap can leave a discount too little room above the floor" {
  deal = deal_of([seats_of("analytics", [10, 10])], [offer(:percent(12), years: [2])])
  expect nets(quote_for(example, deal), "analytics") == [4000, 3625.60]

  capped = with_more(deal, [offer(:increase_cap(0))])
  expect quote_for(example, capped) fails :below_floor("analytics", 2, 3600)
}

test "a requested total is spread over the capped prices" {
  deal = deal_of([crm], requested_total: 2520)
  quote = quote_for(assorted, with_more(deal, [offer(:increase_cap(0))]))
  expect nets(quote, "crm") == [900, 1620]
  expect amounts(quote) == [90, 280]

  // The total is fixed, so what the cap saves in the second year leaves less to take off the first.
  expect nets(quote_for(assorted, deal), "crm") == [871.97, 1648.03]
}

// What a cap covers

test "a cap skips a share, and can't name one" {
  listing = with_discountable(support_on_standard, ["support"])
  unnamed = deal_of([gap_year, support], [offer(:increase_cap(2))])
  expect nets(quote_for(listing, unnamed), "support") == [56.05, 0, 67.82]

  named = deal_of([gap_year, support], [offer(:increase_cap(2), products: ["license", "support"])])
  expect quote_for(listing, named) fails :caps_a_share("offer", "support")
}

test "a cap skips what isn't discountable" {
  listing = listing_of([by_seat("license", graduated, discountable: false)])
  quote = quote_for(listing, deal_of([gap_year], [offer(:increase_cap(2))]))
  expect nets(quote, "license") == [280.25, 0, 339.11] and amounts(quote) == [0]
}

test "a cap can't name what it wouldn't cover" {
  fixed = with_more(example_deal, [offer(:increase_cap(3), products: ["onboarding"])])
  expect quote_for(example, fixed) fails :not_discountable("offer", "onboarding")
  absent = with_more(example_deal, [offer(:increase_cap(3), products: ["erp"])])
  expect quote_for(example, absent) fails :not_in_deal("offer", "erp")
  too_late = with_more(example_deal, [offer(:increase_cap(3), years: [4])])
  expect quote_for(example, too_late) fails :outside_term("offer", 4)
}

// Rounding

test "rounding doesn't take a cheap seat past its cap" {
  listing = listing_of([by_seat("license", PerSeat { price: 0.50, yearly_increase: 4 })])
  deal = deal_of([seats_of("license", [1_000_000, 1_000_000])], [offer(:increase_cap(3))])
  quote = quote_for(listing, deal)
  expect quote.years[1].total.standard == 520_000 and quote.years[1].total.capped == 510_000
  expect amounts(quote) == [10_000]
  expect verdict(quote) == "rep: 0.99%, from 1020000.00 to 1010000.00"
}

test "a cap at or above the catalog's increase still stops it from rounding past the cap" {
  breaks: List<Break> = [Break { from: 1000, price: 10.50 }]
  listing = listing_of([by_seat("license", PerSeat { price: 12.50, yearly_increase: 3, breaks })])
  lines = [seats_of("license", [100, 100, 1000])]
  cases: List<(Portion, List<Money>, Money)> = [
    (3, [1250, 1287, 11_130], 11),
    (3.04, [1250, 1288, 11_130], 10),
    (4, [1250, 1288, 11_140], 0),
  ]

  for (cap, capped, saved) in cases {
    quote = quote_for(listing, deal_of(lines, [offer(:increase_cap(cap))]))
    expect quote.years.map(year => year.total.standard) == [1250, 1288, 11_140]
    expect quote.years.map(year => year.total.capped) == capped and amounts(quote) == [saved]
  }
}
