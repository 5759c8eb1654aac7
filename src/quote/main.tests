import server/scenarios { CommandResult, run_command }

const example_catalog: [u8] = embed "../../examples/catalog.json"
const example_deal: [u8] = embed "../../examples/deal.json"
const example_quote: [u8] = embed "../../examples/quote.txt"

const with_discountable_support = `
  {
    "products": [
      {"name": "license", "pricing": {"per_seat": {"price": 100}}},
      {"name": "support", "pricing": {"share": {"percent": 18, "of": ["license"], "base": "net"}}}
    ],
    "approvals": [
      {"name": "rep", "up_to": 10}, {"name": "director", "up_to": 20}, {"name": "cfo", "up_to": 35}],
    "resellers": [{"name": "northwind", "margin": 15}]
  }
  `

fn with_tool(scene: fn()) {
  files = [
    ("catalog", example_catalog.utf8_lossy()),
    ("deal", example_deal.utf8_lossy()),
    ("supported", Text(with_discountable_support)),
  ]

  scenarios.run(main, autostart: false, files: files.map(((name, text)) => (name, text[..])), scene)
}

fn run_on(deal_text: Str) -> CommandResult { run_command("catalog -", input: deal_text) }

test "the example prints its schedule" with scenarios {
  with_tool(() => {
    expect run_command("catalog deal") == CommandResult { stdout: example_quote.utf8_lossy() }
  })
}

test "--json prints the library's quote" with scenarios {
  with_tool(() => {
    expected = deal_quote.price(Catalog.read(example_catalog), Deal.read(example_deal))
    expect run_command("catalog deal --json").stdout == json.pretty(json.encode(expected)) + "\n"
  })
}

test "--json gives the two totals behind the approval" with scenarios {
  with_tool(() => {
    printed = run_command("catalog deal --json").stdout
    expect printed.contains(`"discountable_standard": 605841.60`)
    expect printed.contains(`"discountable_net": 552374.28`)
  })
}

test "a deal with nothing discountable shows no discount" with scenarios {
  with_tool(() => {
    printed = run_on(`{"years": 1, "lines": [{"product": "onboarding", "seats": [1]}]}`).stdout
    expect printed.lines().last()
      == "Combined discount: 0.00% (0.00 off 0.00 discountable). Approval: rep."
  })
}

test "the last line shows the cents that were excused" with scenarios {
  with_tool(() => {
    ten_off = `
      {"years": 1, "lines": [{"product": "license", "seats": [1]}, {"product": "support"}],
       "concessions": [{"name": "offer", "off": {"percent": 10}}]}
      `

    expect run_command("supported -", input: ten_off).stdout.lines().last()
      == "Combined discount: 11.37% (13.42 off 118.00 discountable, less 0.01 for rounding). Approval: director."
  })
}

test "a refused deal exits with 1" with scenarios {
  with_tool(() => {
    expect run_on(example_deal.utf8_lossy().replace(`"percent": 8`, `"percent": 11`))
      == CommandResult {
        exit_code: 1,
        stderr: "quote: refused: the concessions take analytics below its floor of 7200.00 in year 1\n",
      }
  })
}

fn example_with(terms: Str) -> Text {
  example_deal.utf8_lossy().replace(`"years": 3,`, "\"years\": 3, {terms},")
}

test "a requested total is printed with the approval that it needs" with scenarios {
  with_tool(() => {
    printed = run_on(example_with(`"requested_total": 600000`)).stdout

    // These add up to 129,893.09, which is how far 600,000 is below the standard total.
    expect printed.lines().last_items(7).join("\n") == """
      Concession                            Amount  Approval
      competitive                        48,467.32  director
      signing credit                      5,000.00  director
      requested total                    56,611.57  director
      (passed on to dependent products)  19,814.20

      Combined discount: 18.17% (110,078.89 off 605,841.60 discountable). Approval: director.
      """
  })
}

test "a refused total's message says what would be accepted" with scenarios {
  with_tool(() => {
    expect run_on(example_with(`"requested_total": 700000`)).stderr
      == "quote: refused: the requested total is above 666801.65, which the deal already costs\n"
    expect run_on(example_with(`"requested_total": 1`)).stderr
      == "quote: refused: the requested total is below 528536.00, the least that the floors allow\n"
    crm_and_support =
      `{"years": 1, "lines": [{"product": "crm", "seats": [80]}, {"product": "support"}]`
    expect run_on(crm_and_support + `, "requested_total": 113279.97}`).stderr
      == "quote: refused: found no spread that meets the requested total to the cent; 113279.96 or 113279.98 can be met\n"
  })
}

test "input that can't be read exits with 2" with scenarios {
  with_tool(() => {
    expect run_command("missing deal") == CommandResult {
      exit_code: 2,
      stderr: "quote: can't read the catalog: \"missing\": no such file or folder\n",
    }

    expect run_on(`{"years": 1, "lines": []}`) == CommandResult {
      exit_code: 2,
      stderr: "quote: can't read the deal: \"lines\": can't be empty\n",
    }
  })
}
