// The combined discount of a whole deal, and the level that it needs.
import deal_quote { BeyondApproval, Concession, Listing, Order, PerSeat, Share }
import ./quoting { quote_for, refusal_of, verdict }
import ./samples {
  as_share, assorted, by_seat, crm, deal_of, example, example_deal, listing_of, offer, seats_of,
  support, with_discountable, with_only_the_rep,
}

const without_floors: Listing = listing_of([
  by_seat("license", PerSeat { price: 100 }),
  by_seat("fee", PerSeat { price: 900 }, discountable: false),
  as_share("support", Share { percent: 18, of: ["license"], base: :net }, discountable: false),
  as_share("care", Share { percent: 18, of: ["license"], base: :net }),
])

const one_license: Order = seats_of("license", [1])
const twenty_crm: Order = seats_of("crm", [20])
const four_onboardings: Order = seats_of("onboarding", [4])
const care = Order { product: "care" }

// What counts

test "the example's discount is measured on its crm and analytics" {
  expect verdict(quote_for(example, example_deal)) == "rep: 8.83%, from 605841.60 to 552374.28"
}

test "dividing a discount doesn't lower its approval" {
  ways: List<List<Concession>> = [
    [offer(:percent(18))],
    [offer(:percent(9)), offer(:percent(9), products: ["crm"])],
    [offer(:percent(18), years: [1]), offer(:percent(18), years: [2])],
    [offer(:percent(9)), offer(:amount(260.10), products: ["crm"], years: [1])],
  ]

  for divided in ways {
    quote = quote_for(assorted, deal_of([crm, support], divided))
    expect quote.total.net == 2843.76 and quote.approval.combined_discount == 18
    expect quote.concessions.all(granted => granted.needs == "manager")
  }
}

test "volume breaks and a reseller's margin aren't discretionary" {
  quote = quote_for(assorted, deal_of([crm, support], reseller: "north"))
  expect quote.approval.combined_discount == 0 and quote.approval.level == "rep"
}

test "a discountable share counts in full, with what's passed on to it" {
  off_the_license = deal_of([one_license, care], [offer(:percent(10), products: ["license"])])
  expect verdict(quote_for(without_floors, off_the_license))
    == "rep: 10.00%, from 118.00 to 106.20, with 0.01 excused"

  off_both = deal_of([one_license, care], [offer(:percent(10))])
  expect verdict(quote_for(without_floors, off_both))
    == "director: 11.37%, from 118.00 to 104.58, with 0.01 excused"
}

test "a discount that nobody may approve is refused" {
  too_deep = deal_of([crm], [offer(:percent(40), years: [1]), offer(:percent(35), years: [2])])
  expect quote_for(assorted, too_deep) fails BeyondApproval { .. }
}

// Lines that aren't discountable

test "padding a deal with services doesn't lower its approval" {
  lines = [twenty_crm, four_onboardings, support]
  deal = deal_of(lines[..each(1, 2, 3)], [offer(:percent(30))])
  expect verdict(quote_for(example, deal)) == "cfo: 30.00%, from 24000.00 to 16800.00"
}

test "a license can't be given away beside a fee" {
  deal = deal_of([one_license, seats_of("fee", [1])], [offer(:percent(100))])
  expect refusal_of(without_floors, deal)
    == "the combined discount is 100.00%, and cfo may approve only 35.00%"
}

test "there's no discount if the discountable lines cost nothing, or there are none" {
  lines = [four_onboardings, seats_of("crm", [0])]
  deal = deal_of(lines[..each(1, 2)], [offer(:percent(30))])
  expect verdict(quote_for(example, deal)) == "rep: 0.00%, from 0.00 to 0.00"
}

test "a requested total is for the whole deal, and is approved on the discountable lines" {
  at_limit = deal_of([twenty_crm, four_onboardings], requested_total: 81_600)
  expect verdict(quote_for(example, at_limit)) == "rep: 10.00%, from 24000.00 to 21600.00"

  over = deal_of([twenty_crm, four_onboardings], requested_total: 81_599.99)
  expect verdict(quote_for(example, over)) == "director: 10.01%, from 24000.00 to 21599.99"
}

test "support that isn't discountable excuses nothing of a requested total" {
  lines = [one_license, support]
  expect verdict(quote_for(without_floors, deal_of(lines, requested_total: 76.70)))
    == "cfo: 35.00%, from 100.00 to 65.00"
  expect refusal_of(without_floors, deal_of(lines, requested_total: 76.69))
    == "the combined discount is 35.01%, and cfo may approve only 35.00%"
  expect refusal_of(without_floors, deal_of(lines, requested_total: 76.73))
    == "found no spread that meets the requested total to the cent; 76.72 or 76.74 can be met"

  // This can't be made either. 60.01 would be 49.14% off, and 60.03 is 49.13%.
  expect refusal_of(without_floors, deal_of(lines, requested_total: 60.02))
    == "the combined discount is 49.13%, and cfo may approve only 35.00%"
}

// The cents that are excused for rounding

test "rounding a share doesn't push a discount over its limit" {
  listing = listing_of([
    by_seat("license", PerSeat { price: 99.90 }),
    as_share("support", Share { percent: 22, of: ["license"], base: :net }),
  ])

  // 10% of the standard price is 12.188, and the discount is 12.19.
  deal = deal_of([one_license, support], [offer(:percent(10), products: ["license"])])
  quote = quote_for(with_only_the_rep(listing), deal)
  expect quote.total.standard == 121.88 and quote.total.net == 109.69
  expect quote.approval.combined_discount == 10
}

test "a year with no seats doesn't lower the approval" {
  // This is 12.02 off 120.00, and only the first year's support can have been rounded.
  off_crm = offer(:amount(10.02), products: ["crm"], years: [1])
  deal = deal_of([seats_of("crm", [1, 0]), support], [off_crm])
  expect verdict(quote_for(with_discountable(assorted, ["support"]), deal))
    == "manager: 10.01%, from 120.00 to 107.98, with 0.01 excused"
  expect verdict(quote_for(assorted, deal)) == "manager: 10.02%, from 100.00 to 89.98"
}

test "a share of a share can round by more than its cent, which matters only if it's discountable" {
  listing = listing_of([
    by_seat("license", PerSeat { price: 101.20 }),
    as_share("support", Share { percent: 18, of: ["license"], base: :net }, discountable: false),
    as_share("care", Share { percent: 75, of: ["support"], base: :net }, discountable: false),
  ])

  // 10% of the standard price is 13.309, and the discount is 13.33.
  deal = deal_of([one_license, support, care], [offer(:percent(10), products: ["license"])])
  fixed = quote_for(listing, deal)
  expect fixed.total.standard == 133.09 and fixed.total.net == 119.76
  expect verdict(fixed) == "rep: 10.00%, from 101.20 to 91.08"
  expect verdict(quote_for(with_discountable(listing, ["support", "care"]), deal))
    == "director: 10.01%, from 133.09 to 119.76, with 0.02 excused"
}
