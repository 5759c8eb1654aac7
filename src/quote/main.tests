// What the command prints, and the code that it exits with.
import deal_quote { Concession, Listing, Money, Order, PerSeat, Share }
import server/scenarios { CommandResult, run_command }
import ../tests/quoting { quote_for }
import ../tests/samples {
  as_share, by_seat, credit_deal, credit_deal_json, deal_of, example, example_catalog_json,
  example_deal, example_deal_json, license, listing_of, named, offer, seats_of, storage,
  storage_listing, support, with_more,
}

with scenarios

const example_quote: [u8] = embed "../../examples/quote.txt"
const credit_quote: [u8] = embed "../../examples/credit_quote.txt"

const discountable_support: Listing = listing_of([
  by_seat("license", PerSeat { price: 100 }),
  as_share("support", Share { percent: 18, of: ["license"], base: :net }),
])

const competitive: Concession = named("competitive", :percent(8))

const registered: Deal = deal_of(
  [seats_of("crm", [20]), seats_of("onboarding", [1])],
  [competitive, named("deal registration", :extra_margin(3))],
  reseller: "northwind",
)

// The example deal, with a credit on the whole deal in place of its 5,000.00 off crm.
fn example_with_credit(amount: Money) -> Deal {
  Deal { ..example_deal, concessions: [competitive, named("signing credit", :amount(amount))] }
}

// The JSON with one field set to exactly this text, for input that a Deal or a Listing can't hold.
fn with_field(text: [u8], path: Str, written: Str) -> Text {
  var tree = json.parse(text).tree()
  expect tree.put_at(path.split('.').list(), json.parse(written).tree())
  tree.json()
}

// Runs the command beside files named catalog and deal. For `-`, the deal is on standard input.
fn run_on_json(catalog: [u8], deal: [u8], arguments: Str = "catalog -") -> CommandResult {
  input = if arguments.words().has("-") { deal } else { [] }
  var ended = CommandResult {}
  scenarios.run(main, autostart: false, files: [("catalog", catalog), ("deal", deal)], () => {
    ended = run_command(arguments, input)
  })

  ended
}

fn run_on(listing: Listing, deal: Deal, arguments: Str = "catalog -") -> CommandResult {
  run_on_json(json.encode(listing), json.encode(deal), arguments)
}

fn last_lines(ended: CommandResult, count: Size) -> Text {
  ended.stdout.lines().last_items(count).join("\n")
}

fn refusal(message: Str) -> CommandResult {
  CommandResult { exit_code: 1, stderr: "quote: refused: {message}\n" }
}

fn unreadable(input: Str, reason: Str) -> CommandResult {
  CommandResult { exit_code: 2, stderr: "quote: can't read the {input}: {reason}\n" }
}

fn too_many_places(input: Str, field: Str) -> CommandResult {
  unreadable(input, "\"{field}\": must have at most 2 digits after the point")
}

// The printed quote

test "the example prints its schedule" {
  expect run_on_json(example_catalog_json, example_deal_json, "catalog deal")
    == CommandResult { stdout: example_quote.utf8_lossy() }
}

test "a deal with nothing discountable shows no discount" {
  expect last_lines(run_on(example, deal_of([seats_of("onboarding", [1])])), 1)
    == "Combined discount: 0.00% (0.00 off 0.00 discountable). Approval: rep."
}

test "the last line shows the cents that were excused" {
  lines = [seats_of("license", [1]), support]
  ten_off = deal_of(lines, [offer(:percent(10))])
  expect last_lines(run_on(discountable_support, ten_off), 1)
    == "Combined discount: 11.37% (13.42 off 118.00 discountable, less 0.01 for rounding). Approval: director."

  with_points =
    deal_of(lines, [offer(:percent(10)), offer(:extra_margin(2))], reseller: "northwind")
  expect last_lines(run_on(discountable_support, with_points), 1)
    == "Combined discount: 13.14% (13.42 off 118.00 discountable, plus 2.09 extra margin, less 0.01 for rounding). Approval: director."
}

test "the last line counts a share's minimum in full" {
  listing = listing_of([
    by_seat("license", PerSeat { price: 100 }),
    as_share("support", Share { percent: 20, of: ["license"], base: :net, minimum: 5000 }),
  ])

  deal = deal_of([seats_of("license", [5]), support], [offer(:percent(100), products: ["license"])])
  expect last_lines(run_on(listing, deal), 1)
    == "Combined discount: 9.10% (500.00 off 5,500.00 discountable, less 0.01 for rounding). Approval: rep."
}

test "a requested total is printed with the approval that it needs" {
  deal = Deal { ..example_deal, requested_total: 600_000 }

  // These add up to 129,893.09, which is how far 600,000 is below the standard total.
  expect last_lines(run_on(example, deal), 7) == """
    Concession                            Amount  Approval
    competitive                        48,467.32  director
    signing credit                      5,000.00  director
    requested total                    56,611.57  director
    (passed on to dependent products)  19,814.20

    Combined discount: 18.17% (110,078.89 off 605,841.60 discountable). Approval: director.
    """
}

test "a cap is printed in the deal's order, at what it saves" {
  deal = with_more(example_deal, [named("price protection", :increase_cap(3))])

  // These add up to 78,415.77, which is how far 651,477.32 is below the standard total.
  expect last_lines(run_on(example, deal), 7) == """
    Concession                            Amount  Approval
    competitive                        47,338.04  director
    signing credit                      5,000.00  director
    price protection                   14,116.00  director
    (passed on to dependent products)  11,961.73

    Combined discount: 10.97% (66,454.04 off 605,841.60 discountable). Approval: director.
    """
}

test "extra margin is marked in print, since the customer doesn't get it" {
  expect last_lines(run_on(example, registered), 5) == """
    Concession                          Amount  Approval
    competitive                       1,920.00  director
    deal registration (extra margin)    662.40  director

    Combined discount: 10.76% (1,920.00 off 24,000.00 discountable, plus 662.40 extra margin). Approval: director.
    """
}

test "0 points are marked, but left out of the last line" {
  no_points = named("deal registration", :extra_margin(0))
  deal = Deal { ..registered, concessions: [competitive, no_points], requested_total: 37_000 }
  expect last_lines(run_on(example, deal), 5) == """
    competitive                       1,920.00  rep
    deal registration (extra margin)      0.00  rep
    requested total                      80.00  rep

    Combined discount: 8.34% (2,000.00 off 24,000.00 discountable). Approval: rep.
    """
}

test "a credit on the whole deal prints as the amount that it comes to" {
  expect run_on(example, example_with_credit(5000))
    == CommandResult { stdout: example_quote.utf8_lossy() }

  raised = example_with_credit(20_000)
  priced = quote_for(example, raised)
  expect priced.years[0].lines.map(line => line.prices.net) == [68_320, 7360, 15_000, 13_622.40]
  expect priced.total.net == 649_101.65 and priced.total.proceeds == 561_409.15
  expect last_lines(run_on(example, raised), 1)
    == "Combined discount: 11.31% (68,467.32 off 605,841.60 discountable). Approval: director."
}

test "a credit is printed once, in full, apart from what it passes on" {
  listing = storage_listing(support_base: :net)
  credit = [named("signing credit", :amount(1500))]
  expect last_lines(run_on(listing, deal_of([license, support, storage], credit)), 5) == """
    Concession                           Amount  Approval
    signing credit                     1,500.00  director
    (passed on to dependent products)    260.00

    Combined discount: 11.90% (1,760.00 off 14,800.00 discountable, less 0.02 for rounding). Approval: director.
    """

  expect last_lines(run_on(listing, deal_of([license, storage], credit)), 1)
    == "Combined discount: 12.10% (1,500.00 off 12,400.00 discountable). Approval: director."
  expect run_on(listing, deal_of([license, storage], [offer(:amount(12_400))]))
    == refusal("the combined discount is 100.00%, and cfo may approve only 35.00%")
}

// --json

test "--json prints the library's quote" {
  expect run_on_json(example_catalog_json, example_deal_json, "catalog deal --json").stdout
    == json.pretty(json.encode(quote_for(example, example_deal))) + "\n"
}

test "--json gives the two totals behind the approval" {
  printed = run_on(example, example_deal, "catalog deal --json").stdout
  expect printed.contains(`"discountable_standard": 605841.60`)
  expect printed.contains(`"discountable_net": 552374.28`)
}

test "--json gives the capped price and the extra margin, under the concession's own name" {
  printed = json.parse(run_on(example, registered, "catalog - --json").stdout)
  expect printed.at("total").at("capped").decode<Money>() == 39_000
  expect printed.at("total").at("extra_margin").decode<Money>() == 662.40
  expect printed.at("approval").at("extra_margin").decode<Money>() == 662.40
  expect printed.at("concessions").item(1).at("name").text() == "deal registration"
}

// Deals that are refused, which exit with 1

test "a refused deal exits with 1" {
  var deal = example_deal
  deal.concessions[0] = named("competitive", :percent(11))
  expect run_on(example, deal)
    == refusal("the concessions take analytics below its floor of 7200.00 in year 1")
}

test "a refused total's message says what would be accepted" {
  expect run_on(example, Deal { ..example_deal, requested_total: 700_000 })
    == refusal("the requested total is above 666801.65, which the deal already costs")
  expect run_on(example, Deal { ..example_deal, requested_total: 1 })
    == refusal("the requested total is below 528536.00, the least that the floors allow")
  expect run_on(example, deal_of([seats_of("crm", [80]), support], requested_total: 113_279.97))
    == refusal(
      "found no spread that meets the requested total to the cent; 113279.96 or 113279.98 can be met"
    )
}

test "extra margin that can't be given exits with 1, and says why" {
  lines = [seats_of("crm", [20])]
  reaching_100 = deal_of(lines, [named("points", :extra_margin(85))], reseller: "northwind")
  expect run_on(example, reaching_100)
    == refusal("the combined discount is 85.00%, and cfo may approve only 35.00%")

  passing_100 = deal_of(lines, [named("points", :extra_margin(85.01))], reseller: "northwind")
  expect run_on(example, passing_100)
    == refusal("the concessions take the margin on crm past 100% in year 1")

  direct = deal_of(lines, [named("points", :extra_margin(4))])
  expect run_on(example, direct) == refusal("points is extra margin, and the deal has no reseller")

  on_support = with_more(example_deal, [named("points", :extra_margin(4), products: ["support"])])
  expect run_on(example, on_support) == refusal("points names support, which isn't discountable")
}

test "a cap that can't be given exits with 1, and says why" {
  on_a_fee = with_more(example_deal, [named("cap", :increase_cap(3), products: ["onboarding"])])
  expect run_on(example, on_a_fee) == refusal("cap names onboarding, which isn't discountable")

  lines = [seats_of("license", [1]), support]
  on_a_share = deal_of(lines, [named("cap", :increase_cap(3), products: ["support"])])
  expect run_on(discountable_support, on_a_share)
    == refusal("cap names support, which is a share, and has no increase of its own to cap")
}

test "a credit that can't be given in full exits with 1, and says what's left" {
  // After 8% off, crm and analytics come to 557,374.28, and their floors to 435,200.00.
  expect run_on(example, example_with_credit(122_174.28)).exit_code == 0
  expect run_on(example, example_with_credit(122_174.29))
    == refusal("0.01 of the credit is left after the last year")
}

test "a concession that's listed twice exits with 1, and is named" {
  again = named("signing credit", :amount(20_000))
  refused = refusal("signing credit is listed twice, with the same terms")
  pasted = with_more(credit_deal, [again])
  expect run_on(example, pasted) == refused
  expect run_on(example, with_more(credit_deal, [offer(:percent(1)), again])) == refused

  // The first is still written as 20000.00.
  respelled = with_field(json.encode(pasted), "concessions.1.off.amount", "20000")
  expect run_on_json(example_catalog_json, respelled) == refused

  loyalties = [
    named("loyalty", :percent(1), products: ["crm"], years: [1, 2]),
    named("loyalty", :percent(1), products: ["crm"], years: [2, 1]),
  ]
  expect run_on(example, with_more(example_deal, loyalties))
    == refusal("loyalty is listed twice, with the same terms")
}

test "a wrong line is refused first, then a wrong scope, then an unknown reseller, then a repeat" {
  again = named("signing credit", :amount(20_000))
  var deal = with_more(credit_deal, [again, named("loyalty", :percent(1), years: [4])])
  deal.reseller = "southwind"
  deal.lines.push(seats_of("erp", [1, 1, 1]))
  expect run_on(example, deal) == refusal("erp isn't in the catalog")

  deal.lines = credit_deal.lines
  expect run_on(example, deal) == refusal("loyalty names year 4, which isn't in the term")

  deal.concessions.retain(one => one.name != "loyalty")
  expect run_on(example, deal) == refusal("southwind isn't a reseller in the catalog")

  deal.reseller = none
  expect run_on(example, deal) == refusal("signing credit is listed twice, with the same terms")
}

// Input that can't be read or isn't valid, which exits with 2

test "input that can't be read exits with 2" {
  expect run_on(example, example_deal, "missing deal")
    == unreadable("catalog", `"missing": no such file or folder`)
  expect run_on_json(example_catalog_json, `{"years": 1, "lines": []}`)
    == unreadable("deal", `"lines": can't be empty`)
}

test "a catalog that names a level twice, or prices a product from itself, exits with 2" {
  two_reps = with_field(example_catalog_json, "approvals.1.name", `"rep"`)
  expect run_on_json(two_reps, example_deal_json) == unreadable("catalog", "rep is listed twice")

  circular = with_field(example_catalog_json, "products.3.pricing.share.of", `["crm", "support"]`)
  expect run_on_json(circular, example_deal_json)
    == unreadable("catalog", "a product is priced from itself: support -> support")
}

test "a share's floor may reach its percentage, but not pass it" {
  field = "products.3.pricing.share.floor_percent"
  expect run_on_json(with_field(example_catalog_json, field, "18"), example_deal_json)
    == CommandResult { stdout: example_quote.utf8_lossy() }
  expect run_on_json(with_field(example_catalog_json, field, "18.01"), example_deal_json)
    == unreadable("catalog", `"products[3].pricing.share": the percent is below the floor`)
}

test "a cap that's out of range exits with 2" {
  capped = json.encode(with_more(example_deal, [named("cap", :increase_cap(3))]))
  deal = with_field(capped, "concessions.2.off.increase_cap", each("-1", "100.01"))
  expect run_on_json(example_catalog_json, deal).exit_code == 2
}

test "any other amount without one product and one year exits with 2" {
  concession = each(
    `{"name": "signing credit", "off": {"amount": 5000}, "products": ["crm"]}`,
    `{"name": "signing credit", "off": {"amount": 5000}, "years": [1]}`,
    `{"name": "signing credit", "off": {"amount": 5000}, "products": ["crm"], "years": [1, 2]}`,
  )

  deal = with_field(example_deal_json, "concessions.1", concession)
  expect run_on_json(example_catalog_json, deal) == unreadable(
    "deal",
    `"concessions[1]": an amount needs one product and one year, or both may be left out for a credit on the whole deal`,
  )
}

test "a credit with more than two digits after the point exits with 2, even if they're zeros" {
  for amount in ["20.001", "20.000", "20.500", `"20.000"`, "2.0000e4"] {
    deal = with_field(credit_deal_json, "concessions.0.off.amount", amount)
    expect run_on_json(example_catalog_json, deal)
      == too_many_places("deal", "concessions[0].off.amount")
  }

  for amount in ["20000.00", `"20000"`, "2e4"] {
    deal = with_field(credit_deal_json, "concessions.0.off.amount", amount)
    expect run_on_json(example_catalog_json, deal)
      == CommandResult { stdout: credit_quote.utf8_lossy() }
  }
}

test "a price or a percentage can't have three zeros after the point, and a name can" {
  dotted_price = with_field(example_catalog_json, "products.2.pricing.per_seat.price", "15.000")
  expect run_on_json(dotted_price, example_deal_json)
    == too_many_places("catalog", "products[2].pricing.per_seat.price")

  dotted_percent = with_field(example_deal_json, "concessions.0.off.percent", "8.000")
  expect run_on_json(example_catalog_json, dotted_percent)
    == too_many_places("deal", "concessions[0].off.percent")

  // The name is printed in place of "competitive", and padded to the same width.
  dotted_name = with_field(example_deal_json, "concessions.0.name", `"20.000"`)
  printed = example_quote.utf8_lossy().replace("competitive", "20.000     ")
  expect run_on_json(example_catalog_json, dotted_name) == CommandResult { stdout: printed }
}
