// A deal's lines: their catalog prices, and the order that they're quoted in.
import deal_quote { Deal, DealError, Names, Order, PerSeat, Quote, Share, TooLarge }
import ./quoting { nets, quote_for, verdict }
import ./samples {
  as_share, assorted, by_seat, crm, deal_of, example, hotline, listing_of, offer, seats_of, support,
}

// The first year's lines in their order, each with what the customer pays.
fn first_year(quote: Quote) -> Text {
  quote.years[0].lines.map(line => "{line.product} {line.prices.net}").join(", ")
}

// With nothing conceded

test "growing seats reach a break, and support follows them" {
  quote = quote_for(assorted, deal_of([support, crm]))
  expect quote.years[0].lines.map(line => line.product) == ["crm", "support"]
  expect nets(quote, "crm") == [1000, 1890]
  expect nets(quote, "support") == [200, 378]
  expect quote.years.map(year => year.total.net) == [1200, 2268]
  expect quote.total.list == 3600 and quote.total.increased == 3720 and quote.total.net == 3468
}

test "a minimum isn't charged before there are any seats" {
  quote = quote_for(assorted, deal_of([hotline, support, seats_of("crm", [0, 1])]))
  expect nets(quote, "hotline") == [0, 80]
}

test "lines that don't fit the catalog are refused" {
  unknown = deal_of([seats_of("erp", [1, 1])])
  expect quote_for(assorted, unknown) fails DealError.unknown_product("erp")
  expect quote_for(assorted, deal_of([crm, crm])) fails :repeated_product("crm")
  expect quote_for(assorted, deal_of([crm, hotline])) fails :no_source("hotline")

  no_counts = Deal { years: 2, lines: [Order { product: "crm" }] }
  expect quote_for(assorted, no_counts) fails :needs_seats("crm", 2)
  three_counts = Deal { years: 2, lines: [seats_of("crm", [1, 2, 3])] }
  expect quote_for(assorted, three_counts) fails :needs_seats("crm", 2)
  share_with_seats = deal_of([crm, seats_of("support", [1, 1])])
  expect quote_for(assorted, share_with_seats) fails :takes_no_seats("support")
}

test "amounts that are too large are refused, on a line or in the total" {
  line = each(
    seats_of("crm", [9_000_000_000_000_000_000, 1]),
    seats_of("crm", [900_000_000_000_000, 500_000_000_000_000]),
  )
  expect quote_for(assorted, deal_of([line])) fails TooLarge {}
}

// Their order

test "a share waits for its sources, and no longer" {
  listing = listing_of([
    by_seat("license", PerSeat { price: 100 }),
    by_seat("storage", PerSeat { price: 50 }),
    as_share("support", Share { percent: 20, of: ["license"], base: :net }),
    as_share("premium", Share { percent: 50, of: ["support"], base: :net }),
  ])

  premium = Order { product: "premium" }
  (ten_licenses, ten_storage) = (seats_of("license", [10]), seats_of("storage", [10]))
  credit = [offer(:amount(150))]
  quote = quote_for(listing, deal_of([premium, support, ten_storage, ten_licenses], credit))
  expect first_year(quote) == "storage 350.00, license 1000.00, support 200.00, premium 100.00"
  expect verdict(quote) == "rep: 8.34%, from 1800.00 to 1650.00, with 0.02 excused"

  swapped = quote_for(listing, deal_of([premium, support, ten_licenses, ten_storage], credit))
  expect first_year(swapped) == "license 850.00, support 170.00, premium 85.00, storage 500.00"
  expect verdict(swapped) == "director: 10.84%, from 1800.00 to 1605.00, with 0.02 excused"
}

test "neither where a share is listed nor the order of its sources moves a credit" {
  concessions = [offer(:amount(4000)), offer(:extra_margin(11), products: ["crm"])]
  var lines: List<Order> = [seats_of("analytics", [100]), seats_of("crm", [20])]
  support_last = quote_for(example, deal_of(lines + [support], concessions, reseller: "northwind"))
  expect first_year(support_last) == "analytics 36000.00, crm 24000.00, support 10800.00"
  expect support_last.total.proceeds == 58_620
  expect verdict(support_last)
    == "director: 10.38%, from 64000.00 to 60000.00, plus 2640.00 extra margin"

  lines.insert(each(0, 1, 2), support)
  sources: Names = each(["crm", "analytics"], ["analytics", "crm"])
  var listing = example
  for edit product in listing.products {
    if edit product.pricing is :share(share) { share.of = sources }
  }

  expect quote_for(listing, deal_of(lines, concessions, reseller: "northwind")) == support_last
}
