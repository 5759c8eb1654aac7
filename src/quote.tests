import ./money { Money, TooLarge }

const listing = `
  {
    "products": [
      {"name": "crm", "pricing": {"per_seat": {
        "price": 100, "floor": 60, "yearly_increase": 5, "breaks": [{"from": 20, "price": 90}]}}},
      {"name": "reports", "pricing": {"per_seat": {"price": 50, "floor": 45}}},
      {"name": "training", "discountable": false, "pricing": {"per_seat": {"price": 500}}},
      {"name": "support", "discountable": false, "pricing": {"share": {
        "percent": 20, "of": ["crm", "reports"], "base": "net"}}},
      {"name": "backup", "pricing": {"share": {
        "percent": 10, "of": ["crm"], "base": "list", "floor_percent": 8}}},
      {"name": "hotline", "pricing": {"share": {
        "percent": 50, "of": ["support"], "base": "net", "minimum": 80}}}
    ],
    "approvals": [
      {"name": "rep", "up_to": 10}, {"name": "manager", "up_to": 20}, {"name": "cfo", "up_to": 35}],
    "resellers": [{"name": "north", "margin": 12.5, "product_margins": {"support": 5}}]
  }
  `

const crm = `{"product": "crm", "seats": [10, 20]}`
const reports = `{"product": "reports", "seats": [10, 10]}`
const training = `{"product": "training", "seats": [1, 0]}`
const support = `{"product": "support"}`

// Prices two years of these lines. `terms` is the rest of the deal's JSON.
fn quote_for(lines: [Str], terms: Str = "", items: Str = listing) -> Quote {
  rest = if terms.is_empty() { "" } else { ", {terms}" }
  price(Catalog.read(items), Deal.read("\{\"years\": 2, \"lines\": [{lines.join(", ")}]{rest}}"))
}

fn Quote.prices_of(self, product: Str) -> List<Prices> {
  @years
    .flat_map(year => year.lines.filter(line => line.product == product))
    .map(line => line.prices)
}

fn Quote.nets(self, product: Str) -> List<Money> { @prices_of(product).map(prices => prices.net) }

// Each argument is the JSON of a concession, from its `off` on.
fn conceding(offs: [Str]) -> Text {
  listed = offs.map(off => "\{\"name\": \"offer\", \"off\": {off}}")
  "\"concessions\": [{listed.join(", ")}]"
}

test "a reseller's margin comes out of the discounted price, and changes no base" {
  quote = quote_for([crm, support], conceding([`{"percent": 10}`]) + `, "reseller": "north"`)
  expect quote.nets("support") == [180, 340.20]
  expect quote.years[1].lines.map(line => line.prices.margin) == [212.63, 17.01]
  expect quote.total.net == 3121.20 and quote.total.margin == 351.14
  expect quote.total.proceeds == 2770.06
}

test "a direct deal has no margin, and an unknown reseller is refused" {
  expect quote_for([crm]).total.proceeds == 2890
  expect quote_for([crm], `"reseller": "south"`) fails :unknown_reseller("south")
}

fn Quote.verdict(self) -> Text {
  Approval { level, combined_discount, allowance, discountable_standard, discountable_net, .. } =
    @approval
  totals = "from {discountable_standard} to {discountable_net}"
  "{level}: {combined_discount}%, {totals} with {allowance} excused"
}

fn requesting(total: Money) -> Text { "\"requested_total\": {total}" }

const example_catalog: [u8] = embed "../examples/catalog.json"
const example_deal: [u8] = embed "../examples/deal.json"

fn term_of(years: Int, items: [u8], lines: [Str], terms: Str) -> Quote {
  text = "\{\"years\": {years}, \"lines\": [{lines.join(", ")}], {terms}}"
  price(Catalog.read(items), Deal.read(text))
}

fn one_year_of(items: [u8], lines: [Str], terms: Str) -> Quote { term_of(1, items, lines, terms) }

const twenty_crm = `{"product": "crm", "seats": [20]}`

fn Quote.amounts(self) -> List<Money> { @concessions.map(granted => granted.amount) }

// Prices the example deal with one more concession, whose JSON is given from its `off` on.
fn example_plus(off: Str) -> Quote {
  var deal = Deal.read(example_deal)
  deal.concessions.push(json.decode_strict<Concession>("\{\"name\": \"offer\", \"off\": {off}}"))
  price(Catalog.read(example_catalog), deal)
}

test "a cap lowers the price that discounts come off, and leaves the catalog's prices alone" {
  quote = example_plus(`{"increase_cap": 3}`)
  expect quote.prices_of("crm").map(prices => prices.capped) == [96_000, 169_950, 275_834]
  expect quote.nets("crm") == [83_320, 156_354, 253_767.28]
  expect quote.nets("support") == [16_322.40, 30_872.81, 49_894.55]
  expect quote.prices_of("support").all(prices => prices.capped == prices.opening)
  expect quote.total.standard == 729_893.09 and quote.total.net == 651_477.32
  expect quote.total.proceeds == 563_464.70
  expect quote.amounts() == [47_338.04, 5000, 14_116]
  expect quote.verdict() == "director: 10.97%, from 605841.60 to 539387.56 with 0.00 excused"

  uncapped = price(Catalog.read(example_catalog), Deal.read(example_deal))
  expect quote.prices_of("analytics") == uncapped.prices_of("analytics")
  expect quote.total.list == uncapped.total.list
    and quote.total.increased == uncapped.total.increased
}

test "the lowest cap counts, and each is listed at what it saves beyond those before it" {
  lines = [`{"product": "crm", "seats": [20, 20, 20]}`]
  (freeze, three) = (`{"increase_cap": 0}, "years": [1, 2]`, `{"increase_cap": 3}`)
  frozen = term_of(3, example_catalog, lines, conceding([freeze]))
  expect frozen.nets("crm") == [24_000, 24_000, 25_200]
  expect frozen.approval.combined_discount == 3.26 and frozen.amounts() == [2460]

  both = term_of(3, example_catalog, lines, conceding([freeze, three]))
  expect both.nets("crm") == [24_000, 24_000, 24_720]
  expect both.approval.combined_discount == 3.89 and both.amounts() == [2460, 480]

  reordered = term_of(3, example_catalog, lines, conceding([three, freeze]))
  expect reordered.years == both.years and reordered.approval == both.approval
  expect reordered.amounts() == [1478.40, 1461.60]
}

test "a cap can leave a discount too little room above the floor" {
  lines = [`{"product": "analytics", "seats": [10, 10]}`]
  twelve = `{"percent": 12}, "years": [2]`
  expect term_of(2, example_catalog, lines, conceding([twelve])).nets("analytics")
    == [4000, 3625.60]
  expect term_of(2, example_catalog, lines, conceding([
    twelve,
    `{"increase_cap": 0}`,
  ])) fails :below_floor("analytics", 2, 3600)
}

const with_standard_support = `
  {"approvals": [{"name": "rep", "up_to": 10}], "products": [
    {"name": "license", "pricing": {"per_seat": {"price": 100, "yearly_increase": 10,
      "breaks": [{"from": 3, "price": 80.25}], "break_mode": "graduated"}}},
    {"name": "support", "discountable": false, "pricing": {"share": {
      "percent": 20, "of": ["license"], "base": "standard"}}}]}
  `

const gap_year = `{"product": "license", "seats": [3, 0, 3]}`

test "a cap compounds through a year with no seats, and doesn't reach a share of standard prices" {
  quote = term_of(3, with_standard_support, [gap_year, support], conceding([`{"increase_cap": 2}`]))
  last_year = quote.prices_of("license")[2]
  expect last_year.standard == 339.11 and last_year.capped == 291.56
  expect quote.nets("support")[2] == 67.82
  expect quote.verdict() == "rep: 7.68%, from 619.36 to 571.81 with 0.00 excused"

  uncapped = term_of(3, with_standard_support, [gap_year, support], conceding([]))
  expect quote.prices_of("support") == uncapped.prices_of("support")
}

test "a cap skips a share, and can't name one" {
  items = with_standard_support.replace("false", "true")
  expect term_of(3, items, [gap_year, support], conceding([`{"increase_cap": 2}`])).nets("support")
    == [56.05, 0, 67.82]
  naming = conceding([`{"increase_cap": 2}, "products": ["license", "support"]`])
  expect term_of(3, items, [gap_year, support], naming) fails :caps_a_share("offer", "support")
}

test "a cap skips what isn't discountable" {
  items = with_standard_support.replace(
    `"license", "pricing"`,
    `"license", "discountable": false, "pricing"`,
  )
  quote = term_of(3, items, [gap_year], conceding([`{"increase_cap": 2}`]))
  expect quote.nets("license") == [280.25, 0, 339.11] and quote.amounts() == [0]
}

test "a cap can't name what it wouldn't cover" {
  expect example_plus(`{"increase_cap": 3}, "products": ["onboarding"]`) fails :not_discountable(
    "offer",
    "onboarding",
  )
  expect example_plus(`{"increase_cap": 3}, "products": ["erp"]`) fails :not_in_deal("offer", "erp")
  expect example_plus(`{"increase_cap": 3}, "years": [4]`) fails :outside_term("offer", 4)
}

test "a requested total is spread over the capped prices" {
  quote = quote_for([crm], conceding([`{"increase_cap": 0}`]) + ", " + requesting(2520))
  expect quote.nets("crm") == [900, 1620]
  expect quote.amounts() == [90, 280]

  // The total is fixed, so what the cap saves in the second year leaves less to take off the first.
  expect quote_for([crm], requesting(2520)).nets("crm") == [871.97, 1648.03]
}

fn through_northwind(offs: [Str]) -> Text { conceding(offs) + `, "reseller": "northwind"` }

test "extra margin comes out of the proceeds of the discountable lines, and counts for approval" {
  lines = [twenty_crm, `{"product": "onboarding", "seats": [1]}`]
  eight = `{"percent": 8}`
  quote = one_year_of(example_catalog, lines, through_northwind([eight, `{"extra_margin": 3}`]))
  Prices { net, extra_margin, margin, proceeds, .. } = quote.prices_of("crm")[0]
  expect [net, extra_margin, margin, proceeds] == [22_080, 662.40, 3974.40, 18_105.60]
  onboarding = quote.prices_of("onboarding")[0]
  expect onboarding.margin == 2250 and onboarding.extra_margin == 0
  expect quote.amounts() == [1920, 662.40]
  expect quote.total.extra_margin == 662.40 and quote.approval.extra_margin == 662.40
  expect quote.verdict() == "director: 10.76%, from 24000.00 to 22080.00 with 0.00 excused"

  in_two = through_northwind([eight, `{"extra_margin": 1}`, `{"extra_margin": 2}`])
  divided = one_year_of(example_catalog, lines, in_two)
  expect divided.amounts() == [1920, 220.80, 441.60]
  expect Quote { ..divided, concessions: quote.concessions } == quote
}

test "extra margin is of the price after a requested total, and rounds down on its own" {
  terms = through_northwind([`{"extra_margin": 4}`]) + ", "
  at_limit = one_year_of(example_catalog, [twenty_crm], terms + requesting(22_500))
  expect at_limit.total.extra_margin == 900 and at_limit.total.proceeds == 18_225
  expect at_limit.verdict() == "rep: 10.00%, from 24000.00 to 22500.00 with 0.00 excused"

  over = one_year_of(example_catalog, [twenty_crm], terms + requesting(22_499.98))
  expect over.total.extra_margin == 899.99 and over.total.margin == 4274.99
  expect over.verdict() == "director: 10.01%, from 24000.00 to 22499.98 with 0.00 excused"
}

test "a line's margin and points may reach 100, but not pass it" {
  expect one_year_of(example_catalog, [twenty_crm], through_northwind([
    `{"extra_margin": 85}`,
  ])) fails approval.BeyondApproval { combined_discount: 85, .. }
  expect one_year_of(example_catalog, [twenty_crm], through_northwind([
    `{"extra_margin": 85.01}`,
  ])) fails :margin_too_high("crm", 1)

  // Points add up, and are refused even in a year with no seats.
  twice = through_northwind([`{"extra_margin": 80}`, `{"extra_margin": 80}, "years": [2]`])
  expect term_of(
    2,
    example_catalog,
    [`{"product": "crm", "seats": [20, 0]}`],
    twice,
  ) fails :margin_too_high("crm", 2)
}

test "a margin of 100 in all leaves nothing, however its two parts round" {
  items = `
    {"approvals": [{"name": "owner", "up_to": 100}], "resellers": [{"name": "northwind", "margin": 50}],
     "products": [{"name": "a", "pricing": {"per_seat": {"price": 0.01}}}]}
    `

  lines = ["\{\"product\": \"a\", \"seats\": [{each(1, 2, 3, Int.max_value())}]}"]
  expect one_year_of(items, lines, through_northwind([`{"extra_margin": 50}`])).total.proceeds == 0
}

test "extra margin needs a reseller, and can't name what it wouldn't cover" {
  direct = conceding([each(`{"extra_margin": 4}`, `{"extra_margin": 0}`)])
  expect one_year_of(example_catalog, [twenty_crm], direct) fails :no_reseller("offer")
  expect example_plus(`{"extra_margin": 3}, "products": ["support"]`) fails :not_discountable(
    "offer",
    "support",
  )
  expect example_plus(`{"extra_margin": 3}, "products": ["erp"]`) fails :not_in_deal("offer", "erp")
  expect example_plus(`{"extra_margin": 3}, "years": [4]`) fails :outside_term("offer", 4)
}

const with_storage = `
  {
    "products": [
      {"name": "license", "pricing": {"per_seat": {"price": 100, "yearly_increase": 10}}},
      {"name": "storage", "pricing": {"per_seat": {"price": 50}}},
      {"name": "support", "pricing": {"share": {"percent": 20, "of": ["license"], "base": "standard"}}}
    ],
    "approvals": [
      {"name": "rep", "up_to": 10}, {"name": "director", "up_to": 20}, {"name": "cfo", "up_to": 35}]
  }
  `

const with_net_support = with_storage.replace("standard", "net")
const license = `{"product": "license", "seats": [10, 100]}`
const storage = `{"product": "storage", "seats": [4, 4]}`
const credit_of_1500 = `{"amount": 1500}`

test "a credit pays off the first year, and carries on into the next" {
  quote = quote_for([license, storage], conceding([credit_of_1500]), with_storage)
  expect quote.nets("license") == [0, 10_700] and quote.nets("storage") == [0, 200]
  expect quote.amounts() == [1500]
  expect quote.verdict() == "director: 12.10%, from 12400.00 to 10900.00 with 0.00 excused"

  in_two = conceding([`{"amount": 1499.99}`, `{"amount": 0.01}`])
  divided = quote_for([license, storage], in_two, with_storage)
  expect divided.amounts() == [1499.99, 0.01]
  expect Quote { ..divided, concessions: quote.concessions } == quote
}

test "a credit pays off a year's lines in the schedule's order" {
  terms = conceding([`{"amount": 1100}`])
  quote = quote_for([license, storage], terms, with_storage)
  expect quote.nets("license") == [0, 11_000] and quote.nets("storage") == [100, 200]
  expect quote.verdict() == "rep: 8.88%, from 12400.00 to 11300.00 with 0.00 excused"

  swapped = quote_for([storage, license], terms, with_storage)
  expect swapped.nets("license") == [100, 11_000] and swapped.nets("storage") == [0, 200]
  expect swapped.approval == quote.approval

  // Support waits for the license, which stays behind storage.
  expect quote_for([support, storage, license], terms, with_storage).nets("storage") == [0, 200]
}

test "a credit comes off after the caps, percentages and amounts that follow it" {
  terms = conceding([
    credit_of_1500,
    `{"percent": 10}`,
    `{"increase_cap": 0}`,
    `{"amount": 80}, "products": ["storage"], "years": [1]`,
  ])

  quote = quote_for([license, storage], terms, with_storage)
  expect quote.nets("license") == [0, 8500] and quote.nets("storage") == [0, 180]
  expect quote.amounts() == [1500, 1140, 1000, 80]
  expect quote.verdict() == "cfo: 30.00%, from 12400.00 to 8680.00 with 0.00 excused"
}

test "a credit skips shares, which follow their sources" {
  lines = [license, support, storage]
  on_standard = quote_for(lines, conceding([credit_of_1500]), with_storage)
  expect on_standard.nets("support") == [200, 2200]
  expect on_standard.approval.combined_discount == 10.14

  on_net = quote_for(lines, conceding([credit_of_1500]), with_net_support)
  expect on_net.nets("support") == [0, 2140]
  expect on_net.verdict() == "director: 11.90%, from 14800.00 to 13040.00 with 0.02 excused"
  for quote in [on_standard, on_net] {
    expect quote.nets("license") == [0, 10_700] and quote.nets("storage") == [0, 200]
    expect quote.amounts() == [1500]
  }
}

test "a requested total is spread over what a credit leaves" {
  terms = conceding([credit_of_1500]) + ", " + requesting(9810)
  quote = quote_for([license, storage], terms, with_storage)
  expect quote.years[1].lines.map(line => line.prices.conceded) == [10_700, 200]
  expect quote.nets("license") == [0, 9630] and quote.nets("storage") == [0, 180]
  expect quote.amounts() == [1500, 1090]
  expect quote.verdict() == "cfo: 20.89%, from 12400.00 to 9810.00 with 0.00 excused"
}

fn credited(amounts: [Money]) -> Quote {
  offs = amounts.map(amount => "\{\"amount\": {amount}}")
  quote_for([license, storage], conceding(offs.map(off => off[..])), with_storage)
}

test "a credit may be nothing, but none of it may be left" {
  expect credited([0]).years == credited([]).years and credited([0]).amounts() == [0]
  expect credited([12_400]) fails approval.BeyondApproval { combined_discount: 100, .. }
  expect credited([12_400.01]) fails :credit_left(0.01)

  largest = Money.units(Int.max_value())
  expect credited([largest]) fails :credit_left(92_233_720_368_535_358.07)
  expect credited([largest, 0.01]) fails TooLarge {}
}

test "a credit stops at each floor, and skips what isn't discountable" {
  lines = [training, crm, reports]
  quote = quote_for(lines, conceding([`{"amount": 500}`]))
  expect quote.nets("training") == [500, 0]
  expect quote.nets("crm") == [600, 1840] and quote.nets("reports") == [450, 500]
  expect quote.amounts() == [500]
  expect quote_for(lines, conceding([credit_of_1500])) fails :credit_left(310)
  expect quote_for([training], conceding([`{"amount": 5}`])) fails :credit_left(5)
}

test "a credit hides no broken floor, and can leave a share too little for its own amount" {
  too_deep = conceding([credit_of_1500, `{"percent": 11}`])
  expect quote_for([reports], too_deep) fails :below_floor("reports", 1, 450)

  terms = conceding([credit_of_1500, `{"amount": 5}, "products": ["support"], "years": [1]`])
  expect quote_for([license, support], terms, with_net_support) fails :below_floor("support", 1, 0)
}

fn Quote.first_year(self) -> Text {
  @years[0].lines.map(line => "{line.product} {line.prices.net}").join(", ")
}

test "neither where a share is listed nor the order of its sources moves a credit" {
  terms = through_northwind([`{"amount": 4000}`, `{"extra_margin": 11}, "products": ["crm"]`])
  var lines: List<Str> = [`{"product": "analytics", "seats": [100]}`, twenty_crm]
  support_last = one_year_of(example_catalog, lines + [support], terms)
  expect support_last.first_year() == "analytics 36000.00, crm 24000.00, support 10800.00"
  expect support_last.total.proceeds == 58_620 and support_last.approval.extra_margin == 2640
  expect support_last.verdict() == "director: 10.38%, from 64000.00 to 60000.00 with 0.00 excused"

  lines.insert(each(0, 1, 2), support)
  sources = each(`["crm", "analytics"]`, `["analytics", "crm"]`)
  items = example_catalog.utf8_lossy().replace(`["crm", "analytics"]`, sources)
  expect one_year_of(items, lines, terms) == support_last
}

test "a share waits for its sources, and no longer" {
  items = `
    {"approvals": [
      {"name": "rep", "up_to": 10}, {"name": "director", "up_to": 20}, {"name": "cfo", "up_to": 35}],
     "products": [
      {"name": "license", "pricing": {"per_seat": {"price": 100}}},
      {"name": "storage", "pricing": {"per_seat": {"price": 50}}},
      {"name": "support", "pricing": {"share": {"percent": 20, "of": ["license"], "base": "net"}}},
      {"name": "premium", "pricing": {"share": {"percent": 50, "of": ["support"], "base": "net"}}}]}
    `

  premium = `{"product": "premium"}`
  ten_licenses = `{"product": "license", "seats": [10]}`
  ten_storage = `{"product": "storage", "seats": [10]}`
  terms = conceding([`{"amount": 150}`])
  quote = one_year_of(items, [premium, support, ten_storage, ten_licenses], terms)
  expect quote.first_year() == "storage 350.00, license 1000.00, support 200.00, premium 100.00"
  expect quote.verdict() == "rep: 8.34%, from 1800.00 to 1650.00 with 0.02 excused"

  swapped = one_year_of(items, [premium, support, ten_licenses, ten_storage], terms)
  expect swapped.first_year() == "license 850.00, support 170.00, premium 85.00, storage 500.00"
  expect swapped.verdict() == "director: 10.84%, from 1800.00 to 1605.00 with 0.02 excused"
}

// Quotes these seats of a license, whose `per_seat` JSON is given, under one cap.
fn capped_license(pricing: Str, seats: [Int], cap: money.Portion) -> Quote {
  items = `{"approvals": [{"name": "rep", "up_to": 10}], "products": [{"name": "license", `
    + "\"pricing\": \{\"per_seat\": {pricing}}}]}"
  line = "\{\"product\": \"license\", \"seats\": {seats}}"
  term_of(seats.size, items, [line], conceding(["\{\"increase_cap\": {cap}}"]))
}

test "rounding doesn't take a cheap seat past its cap" {
  quote = capped_license(`{"price": 0.50, "yearly_increase": 4}`, [1_000_000, 1_000_000], 3)
  expect quote.years[1].total.standard == 520_000 and quote.years[1].total.capped == 510_000
  expect quote.amounts() == [10_000]
  expect quote.verdict() == "rep: 0.99%, from 1020000.00 to 1010000.00 with 0.00 excused"
}

test "a cap at or above the catalog's increase still stops it from rounding past the cap" {
  pricing = `{"price": 12.50, "yearly_increase": 3, "breaks": [{"from": 1000, "price": 10.50}]}`
  cases: List<(money.Portion, List<Money>, Money)> = [
    (3, [1250, 1287, 11_130], 11),
    (3.04, [1250, 1288, 11_130], 10),
    (4, [1250, 1288, 11_140], 0),
  ]

  for (cap, capped, saved) in cases {
    quote = capped_license(pricing, [100, 100, 1000], cap)
    expect quote.years.map(year => year.total.standard) == [1250, 1288, 11_140]
    expect quote.years.map(year => year.total.capped) == capped and quote.amounts() == [saved]
  }
}
