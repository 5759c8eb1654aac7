// A credit on the whole deal, which is an amount that names no product and no year.
import deal_quote { BeyondApproval, Money, Quote, TooLarge }
import ./quoting { amounts, nets, quote_for, verdict }
import ./samples {
  assorted, crm, deal_of, license, offer, reports, storage, storage_listing, support, training,
}

// What a credit pays off

test "a credit pays off the first year, and carries on into the next" {
  quote = quote_for(storage_listing(), deal_of([license, storage], [offer(:amount(1500))]))
  expect nets(quote, "license") == [0, 10_700] and nets(quote, "storage") == [0, 200]
  expect amounts(quote) == [1500]
  expect verdict(quote) == "director: 12.10%, from 12400.00 to 10900.00"

  in_two = [offer(:amount(1499.99)), offer(:amount(0.01))]
  divided = quote_for(storage_listing(), deal_of([license, storage], in_two))
  expect amounts(divided) == [1499.99, 0.01]
  expect Quote { ..divided, concessions: quote.concessions } == quote
}

test "a credit pays off a year's lines in the schedule's order" {
  credit = [offer(:amount(1100))]
  quote = quote_for(storage_listing(), deal_of([license, storage], credit))
  expect nets(quote, "license") == [0, 11_000] and nets(quote, "storage") == [100, 200]
  expect verdict(quote) == "rep: 8.88%, from 12400.00 to 11300.00"

  swapped = quote_for(storage_listing(), deal_of([storage, license], credit))
  expect nets(swapped, "license") == [100, 11_000] and nets(swapped, "storage") == [0, 200]
  expect swapped.approval == quote.approval

  // Support waits for the license, which stays behind storage.
  support_first = quote_for(storage_listing(), deal_of([support, storage, license], credit))
  expect nets(support_first, "storage") == [0, 200]
}

test "a credit stops at each floor, and skips what isn't discountable" {
  lines = [training, crm, reports]
  quote = quote_for(assorted, deal_of(lines, [offer(:amount(500))]))
  expect nets(quote, "training") == [500, 0]
  expect nets(quote, "crm") == [600, 1840] and nets(quote, "reports") == [450, 500]
  expect amounts(quote) == [500]
  expect quote_for(assorted, deal_of(lines, [offer(:amount(1500))])) fails :credit_left(310)
  expect quote_for(assorted, deal_of([training], [offer(:amount(5))])) fails :credit_left(5)
}

test "a credit skips shares, which follow their sources" {
  deal = deal_of([license, support, storage], [offer(:amount(1500))])
  on_standard = quote_for(storage_listing(support_base: :standard), deal)
  expect nets(on_standard, "support") == [200, 2200]
  expect on_standard.approval.combined_discount == 10.14

  on_net = quote_for(storage_listing(support_base: :net), deal)
  expect nets(on_net, "support") == [0, 2140]
  expect verdict(on_net) == "director: 11.90%, from 14800.00 to 13040.00, with 0.02 excused"
  for quote in [on_standard, on_net] {
    expect nets(quote, "license") == [0, 10_700] and nets(quote, "storage") == [0, 200]
    expect amounts(quote) == [1500]
  }
}

test "a credit may be nothing, but none of it may be left" {
  (listing, lines) = (storage_listing(), [license, storage])
  nothing = quote_for(listing, deal_of(lines, [offer(:amount(0))]))
  expect nothing.years == quote_for(listing, deal_of(lines)).years and amounts(nothing) == [0]

  everything = deal_of(lines, [offer(:amount(12_400))])
  expect quote_for(listing, everything) fails BeyondApproval { combined_discount: 100, .. }
  a_cent_more = deal_of(lines, [offer(:amount(12_400.01))])
  expect quote_for(listing, a_cent_more) fails :credit_left(0.01)

  largest = offer(:amount(Money.units(Int.max_value())))
  expect quote_for(listing, deal_of(lines, [largest])) fails :credit_left(92_233_720_368_535_358.07)
  expect quote_for(listing, deal_of(lines, [largest, offer(:amount(0.01))])) fails TooLarge {}
}

// A credit beside the deal's other terms

test "a credit comes off after the caps, percentages and amounts that follow it" {
  concessions = [
    offer(:amount(1500)),
    offer(:percent(10)),
    offer(:increase_cap(0)),
    offer(:amount(80), products: ["storage"], years: [1]),
  ]

  quote = quote_for(storage_listing(), deal_of([license, storage], concessions))
  expect nets(quote, "license") == [0, 8500] and nets(quote, "storage") == [0, 180]
  expect amounts(quote) == [1500, 1140, 1000, 80]
  expect verdict(quote) == "cfo: 30.00%, from 12400.00 to 8680.00"
}

test "a requested total is spread over what a credit leaves" {
  deal = deal_of([license, storage], [offer(:amount(1500))], requested_total: 9810)
  quote = quote_for(storage_listing(), deal)
  expect quote.years[1].lines.map(line => line.prices.conceded) == [10_700, 200]
  expect nets(quote, "license") == [0, 9630] and nets(quote, "storage") == [0, 180]
  expect amounts(quote) == [1500, 1090]
  expect verdict(quote) == "cfo: 20.89%, from 12400.00 to 9810.00"
}

test "a credit hides no broken floor, and can leave a share too little for its own amount" {
  too_deep = deal_of([reports], [offer(:amount(1500)), offer(:percent(11))])
  expect quote_for(assorted, too_deep) fails :below_floor("reports", 1, 450)

  off_support = offer(:amount(5), products: ["support"], years: [1])
  deal = deal_of([license, support], [offer(:amount(1500)), off_support])
  expect quote_for(storage_listing(support_base: :net), deal) fails :below_floor("support", 1, 0)
}
