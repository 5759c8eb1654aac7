// A total that the customer asks for, which is spread across the lines or else refused.
import deal_quote { Break, Granted, Money, PerSeat, Share, TooLarge }
import ./quoting { amounts, nets, quote_for, refusal_of }
import ./samples {
  as_share, assorted, by_seat, crm, deal_of, hotline, listing_of, offer, reports, seats_of, support,
  training, with_only_the_rep,
}

// Totals that are met

test "a requested total is shared in proportion, among the discountable lines" {
  quote = quote_for(assorted, deal_of([crm, reports, training], requested_total: 4195.50))
  expect nets(quote, "crm") == [950, 1795.50]
  expect nets(quote, "reports") == [475, 475]
  expect nets(quote, "training") == [500, 0]
  expect quote.concessions == [Granted { name: "requested total", amount: 194.50, needs: "rep" }]
}

test "a line stops at its floor, and the others make up for it" {
  quote = quote_for(assorted, deal_of([crm, reports], requested_total: 3212))
  expect nets(quote, "crm") == [800, 1512]
  expect nets(quote, "reports") == [450, 450]
}

test "a requested total allows for the support that it lowers, and counts for approval" {
  deal = deal_of([crm, support], [offer(:percent(10))], requested_total: 2843.76)
  quote = quote_for(assorted, deal)
  expect nets(quote, "crm") == [820, 1549.80]
  expect nets(quote, "support") == [164, 309.96]
  expect quote.concessions.map(granted => granted.needs) == ["manager", "manager"]
}

test "a share's floor holds when a requested total shrinks its base" {
  deal = deal_of(
    [seats_of("crm", [10, 0]), support, hotline],
    [offer(:amount(20), products: ["hotline"], years: [1])],
    requested_total: 1160,
  )

  quote = quote_for(assorted, deal)
  expect nets(quote, "crm") == [900, 0] and nets(quote, "hotline") == [80, 0]
  expect amounts(quote) == [10, 100]
}

// Totals that are refused

test "a requested total has to be between the floors and the conceded price" {
  lowest = quote_for(assorted, deal_of([reports], requested_total: 900))
  expect nets(lowest, "reports") == [450, 450]
  highest = quote_for(assorted, deal_of([reports], requested_total: 1000))
  expect nets(highest, "reports") == [500, 500]

  expect quote_for(assorted, deal_of([reports], requested_total: 899.99)) fails :too_low(900)
  expect quote_for(assorted, deal_of([reports], requested_total: 1000.01)) fails :too_high(1000)
  expect quote_for(assorted, deal_of([training], requested_total: 499.99)) fails :too_low(500)
}

test "a total that falls between two prices is refused, with both of them" {
  deal = deal_of([seats_of("crm", [10, 0]), support], requested_total: 1199.97)
  expect quote_for(assorted, deal) fails :not_exact(1199.96, 1199.98)
}

test "a refusal offers no total that's beyond approval" {
  listing = with_only_the_rep(listing_of([
    by_seat("license", PerSeat { price: 103 }),
    as_share("support", Share { percent: 18, of: ["license"], base: :net }, discountable: false),
  ]))

  // Neither total can be made. The first is refused with the discount of 109.32, which is 10.36 off
  // 103.00. The second is a cent below the least that rep may approve.
  lines = [seats_of("license", [1]), support]
  expect refusal_of(listing, deal_of(lines, requested_total: 109.31))
    == "the combined discount is 10.06%, and rep may approve only 10.00%"
  expect refusal_of(listing, deal_of(lines, requested_total: 109.38))
    == "found no spread that meets the requested total to the cent; 109.39 can be met"
}

test "a refusal offers no total if the deal's list price is too large to quote" {
  pricing = PerSeat { price: 30_000_000_000_000_000, breaks: [Break { from: 1, price: 100 }] }
  listing = listing_of([
    by_seat("license", pricing),
    as_share("support", Share { percent: 100, of: ["license"], base: :net }, discountable: false),
  ])

  total: Money = each(399.98, 399.99, 400)
  deal = deal_of([seats_of("license", [1, 1]), support], requested_total: total)
  expect quote_for(listing, deal) fails TooLarge {}
}
