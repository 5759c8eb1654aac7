import deal_quote { Money }
import server/scenarios { CommandResult, run_command }

const example_catalog: [u8] = embed "../../examples/catalog.json"
const example_deal: [u8] = embed "../../examples/deal.json"
const example_quote: [u8] = embed "../../examples/quote.txt"

const with_discountable_support = `
  {
    "products": [
      {"name": "license", "pricing": {"per_seat": {"price": 100}}},
      {"name": "support", "pricing": {"share": {"percent": 18, "of": ["license"], "base": "net"}}}
    ],
    "approvals": [
      {"name": "rep", "up_to": 10}, {"name": "director", "up_to": 20}, {"name": "cfo", "up_to": 35}],
    "resellers": [{"name": "northwind", "margin": 15}]
  }
  `

const with_storage = `
  {
    "products": [
      {"name": "license", "pricing": {"per_seat": {"price": 100, "yearly_increase": 10}}},
      {"name": "storage", "pricing": {"per_seat": {"price": 50}}},
      {"name": "support", "pricing": {"share": {"percent": 20, "of": ["license"], "base": "net"}}}
    ],
    "approvals": [
      {"name": "rep", "up_to": 10}, {"name": "director", "up_to": 20}, {"name": "cfo", "up_to": 35}]
  }
  `

fn with_tool(scene: fn()) {
  files = [
    ("catalog", example_catalog.utf8_lossy()),
    ("deal", example_deal.utf8_lossy()),
    ("dotted", example_catalog.utf8_lossy().replace("15000", "15.000")),
    ("supported", Text(with_discountable_support)),
    ("storage", Text(with_storage)),
  ]

  scenarios.run(main, autostart: false, files: files.map(((name, text)) => (name, text[..])), scene)
}

fn run_on(deal_text: Str) -> CommandResult { run_command("catalog -", input: deal_text) }

test "the example prints its schedule" with scenarios {
  with_tool(() => {
    expect run_command("catalog deal") == CommandResult { stdout: example_quote.utf8_lossy() }
  })
}

test "--json prints the library's quote" with scenarios {
  with_tool(() => {
    expected = deal_quote.price(Catalog.read(example_catalog), Deal.read(example_deal))
    expect run_command("catalog deal --json").stdout == json.pretty(json.encode(expected)) + "\n"
  })
}

test "--json gives the two totals behind the approval" with scenarios {
  with_tool(() => {
    printed = run_command("catalog deal --json").stdout
    expect printed.contains(`"discountable_standard": 605841.60`)
    expect printed.contains(`"discountable_net": 552374.28`)
  })
}

test "a deal with nothing discountable shows no discount" with scenarios {
  with_tool(() => {
    printed = run_on(`{"years": 1, "lines": [{"product": "onboarding", "seats": [1]}]}`).stdout
    expect printed.lines().last()
      == "Combined discount: 0.00% (0.00 off 0.00 discountable). Approval: rep."
  })
}

test "the last line shows the cents that were excused" with scenarios {
  with_tool(() => {
    ten_off = `
      {"years": 1, "lines": [{"product": "license", "seats": [1]}, {"product": "support"}],
       "concessions": [{"name": "offer", "off": {"percent": 10}}]}
      `

    expect run_command("supported -", input: ten_off).stdout.lines().last()
      == "Combined discount: 11.37% (13.42 off 118.00 discountable, less 0.01 for rounding). Approval: director."

    with_points = ten_off.replace(
      "}}]}",
      `}}, {"name": "points", "off": {"extra_margin": 2}}], "reseller": "northwind"}`,
    )

    expect run_command("supported -", input: with_points).stdout.lines().last()
      == "Combined discount: 13.14% (13.42 off 118.00 discountable, plus 2.09 extra margin, less 0.01 for rounding). Approval: director."
  })
}

test "a refused deal exits with 1" with scenarios {
  with_tool(() => {
    expect run_on(example_deal.utf8_lossy().replace(`"percent": 8`, `"percent": 11`))
      == CommandResult {
        exit_code: 1,
        stderr: "quote: refused: the concessions take analytics below its floor of 7200.00 in year 1\n",
      }
  })
}

fn example_with(terms: Str) -> Text {
  example_deal.utf8_lossy().replace(`"years": 3,`, "\"years\": 3, {terms},")
}

test "a requested total is printed with the approval that it needs" with scenarios {
  with_tool(() => {
    printed = run_on(example_with(`"requested_total": 600000`)).stdout

    // These add up to 129,893.09, which is how far 600,000 is below the standard total.
    expect printed.lines().last_items(7).join("\n") == """
      Concession                            Amount  Approval
      competitive                        48,467.32  director
      signing credit                      5,000.00  director
      requested total                    56,611.57  director
      (passed on to dependent products)  19,814.20

      Combined discount: 18.17% (110,078.89 off 605,841.60 discountable). Approval: director.
      """
  })
}

test "a refused total's message says what would be accepted" with scenarios {
  with_tool(() => {
    expect run_on(example_with(`"requested_total": 700000`)).stderr
      == "quote: refused: the requested total is above 666801.65, which the deal already costs\n"
    expect run_on(example_with(`"requested_total": 1`)).stderr
      == "quote: refused: the requested total is below 528536.00, the least that the floors allow\n"
    crm_and_support =
      `{"years": 1, "lines": [{"product": "crm", "seats": [80]}, {"product": "support"}]`
    expect run_on(crm_and_support + `, "requested_total": 113279.97}`).stderr
      == "quote: refused: found no spread that meets the requested total to the cent; 113279.96 or 113279.98 can be met\n"
  })
}

// The example deal with one more concession, after its own two.
fn example_plus(concession: Str) -> Text {
  example_deal.utf8_lossy().replace(`"years": [1]}`, `"years": [1]}, ` + concession)
}

test "a cap is printed in the deal's order, at what it saves" with scenarios {
  with_tool(() => {
    capped = example_plus(`{"name": "price protection", "off": {"increase_cap": 3}}`)

    // These add up to 78,415.77, which is how far 651,477.32 is below the standard total.
    expect run_on(capped).stdout.lines().last_items(7).join("\n") == """
      Concession                            Amount  Approval
      competitive                        47,338.04  director
      signing credit                      5,000.00  director
      price protection                   14,116.00  director
      (passed on to dependent products)  11,961.73

      Combined discount: 10.97% (66,454.04 off 605,841.60 discountable). Approval: director.
      """
  })
}

const registered = `
  {"years": 1, "lines": [{"product": "crm", "seats": [20]}, {"product": "onboarding", "seats": [1]}],
   "concessions": [
     {"name": "competitive", "off": {"percent": 8}},
     {"name": "deal registration", "off": {"extra_margin": 3}}],
   "reseller": "northwind"}
  `

test "extra margin is marked in print, since the customer doesn't get it" with scenarios {
  with_tool(() => {
    expect run_on(registered).stdout.lines().last_items(5).join("\n") == """
      Concession                          Amount  Approval
      competitive                       1,920.00  director
      deal registration (extra margin)    662.40  director

      Combined discount: 10.76% (1,920.00 off 24,000.00 discountable, plus 662.40 extra margin). Approval: director.
      """
  })
}

test "0 points are marked, but left out of the last line" with scenarios {
  with_tool(() => {
    deal_text =
      registered.replace(`"extra_margin": 3}}],`, `"extra_margin": 0}}], "requested_total": 37000,`)
    expect run_on(deal_text).stdout.lines().last_items(5).join("\n") == """
      competitive                       1,920.00  rep
      deal registration (extra margin)      0.00  rep
      requested total                      80.00  rep

      Combined discount: 8.34% (2,000.00 off 24,000.00 discountable). Approval: rep.
      """
  })
}

test "--json gives the capped price and the extra margin, under the concession's own name"
    with scenarios {
  with_tool(() => {
    printed = json.parse(run_command("catalog - --json", input: registered).stdout)
    expect printed.at("total").at("capped").decode<Money>() == 39_000
    expect printed.at("total").at("extra_margin").decode<Money>() == 662.40
    expect printed.at("approval").at("extra_margin").decode<Money>() == 662.40
    expect printed.at("concessions").item(1).at("name").text() == "deal registration"
  })
}

fn refusal(message: Str) -> CommandResult {
  CommandResult { exit_code: 1, stderr: "quote: refused: {message}\n" }
}

test "extra margin that can't be given exits with 1, and says why" with scenarios {
  with_tool(() => {
    four_points = `
      {"years": 1, "lines": [{"product": "crm", "seats": [20]}],
       "concessions": [{"name": "points", "off": {"extra_margin": 4}}], "reseller": "northwind"}
      `

    expect run_on(four_points.replace("4", "85"))
      == refusal("the combined discount is 85.00%, and cfo may approve only 35.00%")
    expect run_on(four_points.replace("4", "85.01"))
      == refusal("the concessions take the margin on crm past 100% in year 1")
    expect run_on(four_points.replace(`, "reseller": "northwind"`, ""))
      == refusal("points is extra margin, and the deal has no reseller")
    expect run_on(
      example_plus(`{"name": "points", "off": {"extra_margin": 4}, "products": ["support"]}`)
    ) == refusal("points names support, which isn't discountable")
  })
}

test "a cap that can't be given exits with 1, and says why" with scenarios {
  with_tool(() => {
    expect run_on(
      example_plus(`{"name": "cap", "off": {"increase_cap": 3}, "products": ["onboarding"]}`)
    ) == refusal("cap names onboarding, which isn't discountable")

    on_support = `
      {"years": 1, "lines": [{"product": "license", "seats": [1]}, {"product": "support"}],
       "concessions": [{"name": "cap", "off": {"increase_cap": 3}, "products": ["support"]}]}
      `

    expect run_command("supported -", input: on_support)
      == refusal("cap names support, which is a share, and has no increase of its own to cap")
  })
}

test "a cap that's out of range exits with 2" with scenarios {
  with_tool(() => {
    for cap in ["-1", "100.01"] {
      expect run_on(
        example_plus("\{\"name\": \"cap\", \"off\": \{\"increase_cap\": {cap}}}")
      ).exit_code == 2
    }
  })
}

// The example deal, with this in place of its signing credit's amount, product and year.
fn example_signing(amount: Money, scope: Str = "") -> Text {
  example_deal.utf8_lossy().replace(`5000}, "products": ["crm"], "years": [1]`, "{amount}}{scope}")
}

test "a credit on the whole deal prints as the amount that it comes to" with scenarios {
  with_tool(() => {
    expect run_on(example_signing(5000)) == CommandResult { stdout: example_quote.utf8_lossy() }

    raised = example_signing(20_000)
    priced = deal_quote.price(Catalog.read(example_catalog), Deal.read(raised))
    expect priced.years[0].lines.map(line => line.prices.net) == [68_320, 7360, 15_000, 13_622.40]
    expect priced.total.net == 649_101.65 and priced.total.proceeds == 561_409.15
    expect run_on(raised).stdout.lines().last()
      == "Combined discount: 11.31% (68,467.32 off 605,841.60 discountable). Approval: director."
  })
}

test "a credit is printed once, in full, apart from what it passes on" with scenarios {
  with_tool(() => {
    credited = `
      {"years": 2, "concessions": [{"name": "signing credit", "off": {"amount": 1500}}], "lines": [
        {"product": "license", "seats": [10, 100]},
        {"product": "support"},
        {"product": "storage", "seats": [4, 4]}]}
      `

    expect run_command("storage -", input: credited).stdout.lines().last_items(5).join("\n") == """
      Concession                           Amount  Approval
      signing credit                     1,500.00  director
      (passed on to dependent products)    260.00

      Combined discount: 11.90% (1,760.00 off 14,800.00 discountable, less 0.02 for rounding). Approval: director.
      """

    unsupported = credited.replace(`{"product": "support"},`, "")
    expect run_command("storage -", input: unsupported).stdout.lines().last()
      == "Combined discount: 12.10% (1,500.00 off 12,400.00 discountable). Approval: director."
    expect run_command("storage -", input: unsupported.replace("1500", "12400"))
      == refusal("the combined discount is 100.00%, and cfo may approve only 35.00%")
  })
}

test "a credit that can't be given in full exits with 1, and says what's left" with scenarios {
  with_tool(() => {
    // After 8% off, crm and analytics come to 557,374.28, and their floors to 435,200.00.
    expect run_on(example_signing(122_174.28)).exit_code == 0
    expect run_on(example_signing(122_174.29))
      == refusal("0.01 of the credit is left after the last year")
  })
}

test "any other amount without one product and one year exits with 2" with scenarios {
  with_tool(() => {
    for scope in [`"products": ["crm"]`, `"years": [1]`, `"products": ["crm"], "years": [1, 2]`] {
      expect run_on(example_signing(5000, ", {scope}")) == CommandResult {
        exit_code: 2,
        stderr: "quote: can't read the deal: \"concessions[1]\": an amount needs one product and one year, or both may be left out for a credit on the whole deal\n",
      }
    }
  })
}

test "input that can't be read exits with 2" with scenarios {
  with_tool(() => {
    expect run_command("missing deal") == CommandResult {
      exit_code: 2,
      stderr: "quote: can't read the catalog: \"missing\": no such file or folder\n",
    }

    expect run_on(`{"years": 1, "lines": []}`) == CommandResult {
      exit_code: 2,
      stderr: "quote: can't read the deal: \"lines\": can't be empty\n",
    }
  })
}

const credit_deal: [u8] = embed "../../examples/credit_deal.json"
const credit_quote: [u8] = embed "../../examples/credit_quote.txt"

fn too_many_places(input: Str, field: Str) -> CommandResult {
  CommandResult {
    exit_code: 2,
    stderr: "quote: can't read the {input}: \"{field}\": must have at most 2 digits after the point\n",
  }
}

test "a credit with more than two digits after the point exits with 2, even if they're zeros"
    with scenarios {
  with_tool(() => {
    for amount in ["20.001", "20.000", "20.500", `"20.000"`, "2.0000e4"] {
      expect run_on(credit_deal.utf8_lossy().replace("20000", amount))
        == too_many_places("deal", "concessions[0].off.amount")
    }

    for amount in ["20000.00", `"20000"`, "2e4"] {
      expect run_on(credit_deal.utf8_lossy().replace("20000", amount))
        == CommandResult { stdout: credit_quote.utf8_lossy() }
    }
  })
}

test "a price or a percentage can't have three zeros after the point, and a name can"
    with scenarios {
  with_tool(() => {
    expect run_command("dotted deal")
      == too_many_places("catalog", "products[2].pricing.per_seat.price")
    expect run_on(example_deal.utf8_lossy().replace(`"percent": 8`, `"percent": 8.000`))
      == too_many_places("deal", "concessions[0].off.percent")
    expect run_on(example_deal.utf8_lossy().replace("competitive", "20.000"))
      == CommandResult { stdout: example_quote.utf8_lossy().replace("competitive", "20.000     ") }
  })
}

const signing_credit = `{"name": "signing credit", "off": {"amount": 20000}}`

fn credit_deal_plus(concessions: Str) -> Text {
  credit_deal.utf8_lossy().replace(signing_credit, "{signing_credit}, {concessions}")
}

test "a concession that's listed twice exits with 1, and is named" with scenarios {
  with_tool(() => {
    another = `{"name": "competitive", "off": {"percent": 1}}`
    for again in [
      Text(signing_credit),
      signing_credit.replace("20000", "20000.00"),
      "{another}, {signing_credit}",
    ] {
      expect run_on(credit_deal_plus(again))
        == refusal("signing credit is listed twice, with the same terms")
    }

    loyalty = `{"name": "loyalty", "off": {"percent": 1}, "products": ["crm"], "years": [1, 2]}`
    expect run_on(example_plus(loyalty + ", " + loyalty.replace("[1, 2]", "[2, 1]")))
      == refusal("loyalty is listed twice, with the same terms")
  })
}

test "concessions that differ only in name or in year are both given" {
  offered = Catalog.read(example_catalog)
  renamed = credit_deal_plus(signing_credit.replace("signing", "second"))
  both = deal_quote.price(offered, Deal.read(renamed))
  expect both.total.net == 196_412.25 and both.approval.combined_discount == 19.50

  next_year = example_plus(
    `{"name": "signing credit", "off": {"amount": 5000}, "products": ["crm"], "years": [2]}`
  )
  yearly = deal_quote.price(offered, Deal.read(next_year))
  expect yearly.total.net == 660_901.65 and yearly.approval.combined_discount == 9.66
}
