import ./money { Money, TooLarge }

const listing = `
  {
    "products": [
      {"name": "crm", "pricing": {"per_seat": {
        "price": 100, "floor": 60, "yearly_increase": 5, "breaks": [{"from": 20, "price": 90}]}}},
      {"name": "reports", "pricing": {"per_seat": {"price": 50, "floor": 45}}},
      {"name": "training", "discountable": false, "pricing": {"per_seat": {"price": 500}}},
      {"name": "support", "discountable": false, "pricing": {"share": {
        "percent": 20, "of": ["crm", "reports"], "base": "net"}}},
      {"name": "backup", "pricing": {"share": {
        "percent": 10, "of": ["crm"], "base": "list", "floor_percent": 8}}},
      {"name": "hotline", "pricing": {"share": {
        "percent": 50, "of": ["support"], "base": "net", "minimum": 80}}}
    ]
  }
  `

const crm = `{"product": "crm", "seats": [10, 20]}`
const support = `{"product": "support"}`
const hotline = `{"product": "hotline"}`

// Prices two years of these lines. `terms` is the rest of the deal's JSON.
fn quote_for(lines: [Str], terms: Str = "") -> Quote {
  rest = if terms.is_empty() { "" } else { ", {terms}" }
  price(Catalog.read(listing), Deal.read("\{\"years\": 2, \"lines\": [{lines.join(", ")}]{rest}}"))
}

fn Quote.nets(self, product: Str) -> List<Money> {
  @years
    .flat_map(year => year.lines.filter(line => line.product == product))
    .map(line => line.prices.net)
}

test "growing seats reach a break, and support follows them" {
  quote = quote_for([support, crm])
  expect quote.years[0].lines.map(line => line.product) == ["crm", "support"]
  expect quote.nets("crm") == [1000, 1890]
  expect quote.nets("support") == [200, 378]
  expect quote.years.map(year => year.total.net) == [1200, 2268]
  expect quote.total.list == 3600 and quote.total.increased == 3720 and quote.total.net == 3468
}

test "a minimum isn't charged before there are any seats" {
  quote = quote_for([hotline, support, `{"product": "crm", "seats": [0, 1]}`])
  expect quote.nets("hotline") == [0, 80]
}

test "lines that don't fit the catalog are refused" {
  expect quote_for([`{"product": "erp", "seats": [1, 1]}`]) fails deal.DealError.unknown_product(
    "erp"
  )
  expect quote_for([crm, crm]) fails :repeated_product("crm")
  expect quote_for([`{"product": "crm"}`]) fails :needs_seats("crm", 2)
  expect quote_for([`{"product": "crm", "seats": [1, 2, 3]}`]) fails :needs_seats("crm", 2)
  expect quote_for([crm, `{"product": "support", "seats": [1, 1]}`]) fails :takes_no_seats(
    "support"
  )
  expect quote_for([crm, hotline]) fails :no_source("hotline")
}

test "amounts that are too large are refused, on a line or in the total" {
  seats = each("[9000000000000000000, 1]", "[900000000000000, 500000000000000]")
  expect quote_for(["\{\"product\": \"crm\", \"seats\": {seats}}"]) fails TooLarge {}
}
