// Answers that may surprise a user, but follow from the rules. README.md lists them as limits.
import deal_quote { PerSeat, Prices, Share }
import ./quoting { amounts, nets, prices_of, quote_for, refusal_of, verdict }
import ./samples { as_share, by_seat, deal_of, example, listing_of, offer, seats_of, support }

test "a share's minimum dilutes a small deal's discount" {
  listing = listing_of([
    by_seat("license", PerSeat { price: 100 }),
    as_share("support", Share { percent: 20, of: ["license"], base: :net, minimum: 5000 }),
  ])

  deal = deal_of([seats_of("license", [5]), support], [offer(:percent(100), products: ["license"])])
  quote = quote_for(listing, deal)
  expect quote.total.net == 5000
  expect verdict(quote) == "rep: 9.10%, from 5500.00 to 5000.00, with 0.01 excused"
}

test "with a credit, the order of the seat lines can change the approval" {
  (analytics, crm) = (seats_of("analytics", [100]), seats_of("crm", [20]))
  concessions = [offer(:amount(4000)), offer(:extra_margin(11), products: ["crm"])]
  expect verdict(quote_for(example, deal_of([analytics, crm], concessions, reseller: "northwind")))
    == "director: 10.38%, from 64000.00 to 60000.00, plus 2640.00 extra margin"
  expect verdict(quote_for(example, deal_of([crm, analytics], concessions, reseller: "northwind")))
    == "rep: 9.69%, from 64000.00 to 60000.00, plus 2200.00 extra margin"
}

test "a floor doesn't limit extra margin" {
  lines = [seats_of("crm", [80]), seats_of("analytics", [20])]
  points = offer(:extra_margin(85), products: ["analytics"])
  quote = quote_for(example, deal_of(lines, [points], reseller: "northwind"))
  Prices { net, floor, proceeds, .. } = prices_of(quote, "analytics")[0]
  expect net == 8000 and floor == 7200 and proceeds == 0
  expect amounts(quote) == [6800]
  expect verdict(quote) == "rep: 6.54%, from 104000.00 to 104000.00, plus 6800.00 extra margin"
}

test "a bill that loses its break rises by more than the cap" {
  quote = quote_for(example, deal_of([seats_of("crm", [100, 99])], [offer(:increase_cap(3))]))
  expect nets(quote, "crm") == [110_000, 122_364]
  expect amounts(quote) == [2376] and quote.approval.combined_discount == 1.02
}

test "a very cheap seat loses its increase to rounding" {
  deal = deal_of([seats_of("license", [1_000_000, 1_000_000, 1_000_000])])
  at_12_cents = listing_of([by_seat("license", PerSeat { price: 0.12, yearly_increase: 4 })])
  expect nets(quote_for(at_12_cents, deal), "license") == [120_000, 120_000, 120_000]
  at_13_cents = listing_of([by_seat("license", PerSeat { price: 0.13, yearly_increase: 4 })])
  expect nets(quote_for(at_13_cents, deal), "license") == [130_000, 140_000, 150_000]
}

test "a requested total can be refused where other prices for it would be approved" {
  listing = listing_of([
    by_seat("license", PerSeat { price: 100 }),
    by_seat("storage", PerSeat { price: 100 }),
    as_share("support", Share { percent: 20, of: ["license"], base: :net }, discountable: false),
  ])

  lines = [seats_of("license", [100]), seats_of("storage", [100]), support]
  expect refusal_of(listing, deal_of(lines, requested_total: 14_000))
    == "the combined discount is 36.37%, and cfo may approve only 35.00%"

  by_hand = [offer(:percent(50), products: ["license"]), offer(:percent(20), products: ["storage"])]
  quote = quote_for(listing, deal_of(lines, by_hand))
  expect quote.total.net == 14_000 and verdict(quote) == "cfo: 35.00%, from 20000.00 to 13000.00"
}

test "with support on net prices, a round total for one year may not be made" {
  lines = [seats_of("crm", [80]), seats_of("analytics", [20]), support]
  deal = deal_of(lines, requested_total: 120_000)
  expect quote_for(example, deal) fails :not_exact(119_999.99, 120_000.01)
}

test "where a share is listed can change which line takes a spread's odd cent" {
  listing = listing_of([
    by_seat("license", PerSeat { price: 100 }),
    by_seat("storage", PerSeat { price: 100 }),
    as_share("support", Share { percent: 20, of: ["license"], base: :standard }),
  ])

  (license, storage) = (seats_of("license", [1]), seats_of("storage", [1]))
  second = quote_for(listing, deal_of([license, support, storage], requested_total: 210))
  expect nets(second, "support") == [19.09] and nets(second, "storage") == [95.46]
  last = quote_for(listing, deal_of([license, storage, support], requested_total: 210))
  expect nets(last, "support") == [19.10] and nets(last, "storage") == [95.45]
}
