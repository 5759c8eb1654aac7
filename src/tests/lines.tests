// A deal's lines, with nothing conceded.
import deal_quote { Deal, DealError, Order, TooLarge }
import ./quoting { nets, quote_for }
import ./samples { assorted, crm, deal_of, hotline, seats_of, support }

test "growing seats reach a break, and support follows them" {
  quote = quote_for(assorted, deal_of([support, crm]))
  expect quote.years[0].lines.map(line => line.product) == ["crm", "support"]
  expect nets(quote, "crm") == [1000, 1890]
  expect nets(quote, "support") == [200, 378]
  expect quote.years.map(year => year.total.net) == [1200, 2268]
  expect quote.total.list == 3600 and quote.total.increased == 3720 and quote.total.net == 3468
}

test "a minimum isn't charged before there are any seats" {
  quote = quote_for(assorted, deal_of([hotline, support, seats_of("crm", [0, 1])]))
  expect nets(quote, "hotline") == [0, 80]
}

test "lines that don't fit the catalog are refused" {
  unknown = deal_of([seats_of("erp", [1, 1])])
  expect quote_for(assorted, unknown) fails DealError.unknown_product("erp")
  expect quote_for(assorted, deal_of([crm, crm])) fails :repeated_product("crm")
  expect quote_for(assorted, deal_of([crm, hotline])) fails :no_source("hotline")

  no_counts = Deal { years: 2, lines: [Order { product: "crm" }] }
  expect quote_for(assorted, no_counts) fails :needs_seats("crm", 2)
  three_counts = Deal { years: 2, lines: [seats_of("crm", [1, 2, 3])] }
  expect quote_for(assorted, three_counts) fails :needs_seats("crm", 2)
  share_with_seats = deal_of([crm, seats_of("support", [1, 1])])
  expect quote_for(assorted, share_with_seats) fails :takes_no_seats("support")
}

test "amounts that are too large are refused, on a line or in the total" {
  line = each(
    seats_of("crm", [9_000_000_000_000_000_000, 1]),
    seats_of("crm", [900_000_000_000_000, 500_000_000_000_000]),
  )
  expect quote_for(assorted, deal_of([line])) fails TooLarge {}
}
