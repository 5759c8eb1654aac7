import server/scenarios { CommandResult, run_command }

const example_catalog: [u8] = embed "../examples/catalog.json"
const example_deal: [u8] = embed "../examples/deal.json"
const example_quote: [u8] = embed "../examples/quote.txt"

fn with_tool(scene: fn()) {
  files = [("catalog", example_catalog.utf8_lossy()), ("deal", example_deal.utf8_lossy())]
  scenarios.run(main, autostart: false, files: files.map(((name, text)) => (name, text[..])), scene)
}

fn run_on(deal_text: Str) -> CommandResult { run_command("catalog -", input: deal_text) }

test "the example prints its schedule" with scenarios {
  with_tool(() => {
    expect run_command("catalog deal") == CommandResult { stdout: example_quote.utf8_lossy() }
  })
}

test "--json prints the library's quote" with scenarios {
  with_tool(() => {
    expected = quote.price(Catalog.read(example_catalog), Deal.read(example_deal))
    expect run_command("catalog deal --json").stdout == json.pretty(json.encode(expected)) + "\n"
  })
}

test "a refused deal exits with 1" with scenarios {
  with_tool(() => {
    expect run_on(example_deal.utf8_lossy().replace(`"percent": 8`, `"percent": 11`))
      == CommandResult {
        exit_code: 1,
        stderr: "quote: refused: the concessions take analytics below its floor of 7200.00 in year 1\n",
      }
  })
}

test "input that can't be read exits with 2" with scenarios {
  with_tool(() => {
    expect run_command("missing deal") == CommandResult {
      exit_code: 2,
      stderr: "quote: can't read the catalog: \"missing\": no such file or folder\n",
    }

    expect run_on(`{"years": 1, "lines": []}`) == CommandResult {
      exit_code: 2,
      stderr: "quote: can't read the deal: \"lines\": can't be empty\n",
    }
  })
}
