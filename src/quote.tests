import ./money { Money, TooLarge }

const listing = `
  {
    "products": [
      {"name": "crm", "pricing": {"per_seat": {
        "price": 100, "floor": 60, "yearly_increase": 5, "breaks": [{"from": 20, "price": 90}]}}},
      {"name": "reports", "pricing": {"per_seat": {"price": 50, "floor": 45}}},
      {"name": "training", "discountable": false, "pricing": {"per_seat": {"price": 500}}},
      {"name": "support", "discountable": false, "pricing": {"share": {
        "percent": 20, "of": ["crm", "reports"], "base": "net"}}},
      {"name": "backup", "pricing": {"share": {
        "percent": 10, "of": ["crm"], "base": "list", "floor_percent": 8}}},
      {"name": "hotline", "pricing": {"share": {
        "percent": 50, "of": ["support"], "base": "net", "minimum": 80}}}
    ],
    "approvals": [
      {"name": "rep", "up_to": 10}, {"name": "manager", "up_to": 20}, {"name": "cfo", "up_to": 35}],
    "resellers": [{"name": "north", "margin": 12.5, "product_margins": {"support": 5}}]
  }
  `

const crm = `{"product": "crm", "seats": [10, 20]}`
const reports = `{"product": "reports", "seats": [10, 10]}`
const training = `{"product": "training", "seats": [1, 0]}`
const support = `{"product": "support"}`

// Prices two years of these lines. `terms` is the rest of the deal's JSON.
fn quote_for(lines: [Str], terms: Str = "", items: Str = listing) -> Quote {
  rest = if terms.is_empty() { "" } else { ", {terms}" }
  price(Catalog.read(items), Deal.read("\{\"years\": 2, \"lines\": [{lines.join(", ")}]{rest}}"))
}

fn Quote.prices_of(self, product: Str) -> List<Prices> {
  @years
    .flat_map(year => year.lines.filter(line => line.product == product))
    .map(line => line.prices)
}

fn Quote.nets(self, product: Str) -> List<Money> { @prices_of(product).map(prices => prices.net) }

// Each argument is the JSON of a concession, from its `off` on.
fn conceding(offs: [Str]) -> Text {
  listed = offs.map(off => "\{\"name\": \"offer\", \"off\": {off}}")
  "\"concessions\": [{listed.join(", ")}]"
}

fn Quote.verdict(self) -> Text {
  Approval { level, combined_discount, allowance, discountable_standard, discountable_net, .. } =
    @approval
  totals = "from {discountable_standard} to {discountable_net}"
  "{level}: {combined_discount}%, {totals} with {allowance} excused"
}

fn requesting(total: Money) -> Text { "\"requested_total\": {total}" }

const example_catalog: [u8] = embed "../examples/catalog.json"

fn term_of(years: Int, items: [u8], lines: [Str], terms: Str) -> Quote {
  text = "\{\"years\": {years}, \"lines\": [{lines.join(", ")}], {terms}}"
  price(Catalog.read(items), Deal.read(text))
}

fn one_year_of(items: [u8], lines: [Str], terms: Str) -> Quote { term_of(1, items, lines, terms) }

const twenty_crm = `{"product": "crm", "seats": [20]}`

fn Quote.amounts(self) -> List<Money> { @concessions.map(granted => granted.amount) }

fn through_northwind(offs: [Str]) -> Text { conceding(offs) + `, "reseller": "northwind"` }

const with_storage = `
  {
    "products": [
      {"name": "license", "pricing": {"per_seat": {"price": 100, "yearly_increase": 10}}},
      {"name": "storage", "pricing": {"per_seat": {"price": 50}}},
      {"name": "support", "pricing": {"share": {"percent": 20, "of": ["license"], "base": "standard"}}}
    ],
    "approvals": [
      {"name": "rep", "up_to": 10}, {"name": "director", "up_to": 20}, {"name": "cfo", "up_to": 35}]
  }
  `

const with_net_support = with_storage.replace("standard", "net")
const license = `{"product": "license", "seats": [10, 100]}`
const storage = `{"product": "storage", "seats": [4, 4]}`
const credit_of_1500 = `{"amount": 1500}`

test "a credit pays off the first year, and carries on into the next" {
  quote = quote_for([license, storage], conceding([credit_of_1500]), with_storage)
  expect quote.nets("license") == [0, 10_700] and quote.nets("storage") == [0, 200]
  expect quote.amounts() == [1500]
  expect quote.verdict() == "director: 12.10%, from 12400.00 to 10900.00 with 0.00 excused"

  in_two = conceding([`{"amount": 1499.99}`, `{"amount": 0.01}`])
  divided = quote_for([license, storage], in_two, with_storage)
  expect divided.amounts() == [1499.99, 0.01]
  expect Quote { ..divided, concessions: quote.concessions } == quote
}

test "a credit pays off a year's lines in the schedule's order" {
  terms = conceding([`{"amount": 1100}`])
  quote = quote_for([license, storage], terms, with_storage)
  expect quote.nets("license") == [0, 11_000] and quote.nets("storage") == [100, 200]
  expect quote.verdict() == "rep: 8.88%, from 12400.00 to 11300.00 with 0.00 excused"

  swapped = quote_for([storage, license], terms, with_storage)
  expect swapped.nets("license") == [100, 11_000] and swapped.nets("storage") == [0, 200]
  expect swapped.approval == quote.approval

  // Support waits for the license, which stays behind storage.
  expect quote_for([support, storage, license], terms, with_storage).nets("storage") == [0, 200]
}

test "a credit comes off after the caps, percentages and amounts that follow it" {
  terms = conceding([
    credit_of_1500,
    `{"percent": 10}`,
    `{"increase_cap": 0}`,
    `{"amount": 80}, "products": ["storage"], "years": [1]`,
  ])

  quote = quote_for([license, storage], terms, with_storage)
  expect quote.nets("license") == [0, 8500] and quote.nets("storage") == [0, 180]
  expect quote.amounts() == [1500, 1140, 1000, 80]
  expect quote.verdict() == "cfo: 30.00%, from 12400.00 to 8680.00 with 0.00 excused"
}

test "a credit skips shares, which follow their sources" {
  lines = [license, support, storage]
  on_standard = quote_for(lines, conceding([credit_of_1500]), with_storage)
  expect on_standard.nets("support") == [200, 2200]
  expect on_standard.approval.combined_discount == 10.14

  on_net = quote_for(lines, conceding([credit_of_1500]), with_net_support)
  expect on_net.nets("support") == [0, 2140]
  expect on_net.verdict() == "director: 11.90%, from 14800.00 to 13040.00 with 0.02 excused"
  for quote in [on_standard, on_net] {
    expect quote.nets("license") == [0, 10_700] and quote.nets("storage") == [0, 200]
    expect quote.amounts() == [1500]
  }
}

test "a requested total is spread over what a credit leaves" {
  terms = conceding([credit_of_1500]) + ", " + requesting(9810)
  quote = quote_for([license, storage], terms, with_storage)
  expect quote.years[1].lines.map(line => line.prices.conceded) == [10_700, 200]
  expect quote.nets("license") == [0, 9630] and quote.nets("storage") == [0, 180]
  expect quote.amounts() == [1500, 1090]
  expect quote.verdict() == "cfo: 20.89%, from 12400.00 to 9810.00 with 0.00 excused"
}

fn credited(amounts: [Money]) -> Quote {
  offs = amounts.map(amount => "\{\"amount\": {amount}}")
  quote_for([license, storage], conceding(offs.map(off => off[..])), with_storage)
}

test "a credit may be nothing, but none of it may be left" {
  expect credited([0]).years == credited([]).years and credited([0]).amounts() == [0]
  expect credited([12_400]) fails approval.BeyondApproval { combined_discount: 100, .. }
  expect credited([12_400.01]) fails :credit_left(0.01)

  largest = Money.units(Int.max_value())
  expect credited([largest]) fails :credit_left(92_233_720_368_535_358.07)
  expect credited([largest, 0.01]) fails TooLarge {}
}

test "a credit stops at each floor, and skips what isn't discountable" {
  lines = [training, crm, reports]
  quote = quote_for(lines, conceding([`{"amount": 500}`]))
  expect quote.nets("training") == [500, 0]
  expect quote.nets("crm") == [600, 1840] and quote.nets("reports") == [450, 500]
  expect quote.amounts() == [500]
  expect quote_for(lines, conceding([credit_of_1500])) fails :credit_left(310)
  expect quote_for([training], conceding([`{"amount": 5}`])) fails :credit_left(5)
}

test "a credit hides no broken floor, and can leave a share too little for its own amount" {
  too_deep = conceding([credit_of_1500, `{"percent": 11}`])
  expect quote_for([reports], too_deep) fails :below_floor("reports", 1, 450)

  terms = conceding([credit_of_1500, `{"amount": 5}, "products": ["support"], "years": [1]`])
  expect quote_for([license, support], terms, with_net_support) fails :below_floor("support", 1, 0)
}

fn Quote.first_year(self) -> Text {
  @years[0].lines.map(line => "{line.product} {line.prices.net}").join(", ")
}

test "neither where a share is listed nor the order of its sources moves a credit" {
  terms = through_northwind([`{"amount": 4000}`, `{"extra_margin": 11}, "products": ["crm"]`])
  var lines: List<Str> = [`{"product": "analytics", "seats": [100]}`, twenty_crm]
  support_last = one_year_of(example_catalog, lines + [support], terms)
  expect support_last.first_year() == "analytics 36000.00, crm 24000.00, support 10800.00"
  expect support_last.total.proceeds == 58_620 and support_last.approval.extra_margin == 2640
  expect support_last.verdict() == "director: 10.38%, from 64000.00 to 60000.00 with 0.00 excused"

  lines.insert(each(0, 1, 2), support)
  sources = each(`["crm", "analytics"]`, `["analytics", "crm"]`)
  items = example_catalog.utf8_lossy().replace(`["crm", "analytics"]`, sources)
  expect one_year_of(items, lines, terms) == support_last
}

test "a share waits for its sources, and no longer" {
  items = `
    {"approvals": [
      {"name": "rep", "up_to": 10}, {"name": "director", "up_to": 20}, {"name": "cfo", "up_to": 35}],
     "products": [
      {"name": "license", "pricing": {"per_seat": {"price": 100}}},
      {"name": "storage", "pricing": {"per_seat": {"price": 50}}},
      {"name": "support", "pricing": {"share": {"percent": 20, "of": ["license"], "base": "net"}}},
      {"name": "premium", "pricing": {"share": {"percent": 50, "of": ["support"], "base": "net"}}}]}
    `

  premium = `{"product": "premium"}`
  ten_licenses = `{"product": "license", "seats": [10]}`
  ten_storage = `{"product": "storage", "seats": [10]}`
  terms = conceding([`{"amount": 150}`])
  quote = one_year_of(items, [premium, support, ten_storage, ten_licenses], terms)
  expect quote.first_year() == "storage 350.00, license 1000.00, support 200.00, premium 100.00"
  expect quote.verdict() == "rep: 8.34%, from 1800.00 to 1650.00 with 0.02 excused"

  swapped = one_year_of(items, [premium, support, ten_licenses, ten_storage], terms)
  expect swapped.first_year() == "license 850.00, support 170.00, premium 85.00, storage 500.00"
  expect swapped.verdict() == "director: 10.84%, from 1800.00 to 1605.00 with 0.02 excused"
}
