// quote CATALOG DEAL [--json]
//
// Exits with 1 if the deal is refused, 2 if an input can't be read, and 3 if the output was lost.
import cli
import deal_quote { Catalog, Deal }
import io
import json
import system
import ./report

// Prices a multiyear deal from a catalog. Both are JSON files.
data Options {
  catalog: cli.File,
  deal: cli.FileOrDash,
  json: Bool,  // print the quote as JSON
}

Options is cli.Cli { catalog as "CATALOG", deal as "DEAL" }

fn main() -> u8 {
  options = cli.read<Options>("quote") catch e { return cli.report(e) }
  offered = Catalog.read(io.read(options.catalog.path())) catch e {
    return stop(2, "can't read the catalog: {e}")
  }

  wanted = Deal.read(io.reader_or_stdin(options.deal.path()).read_all()) catch e {
    return stop(2, "can't read the deal: {e}")
  }

  priced = deal_quote.price(offered, wanted) catch e { return stop(1, "refused: {e}") }
  output = if options.json {
    json.pretty(json.encode(priced)) + "\n"
  } else {
    report.text(priced, wanted)
  }

  io.write_stdout(output) catch e { return stop(3, "the output is incomplete: {e}") }

  0
}

fn stop(exit_code: u8, message: Str) -> u8 {
  io.report(exit_code, "quote: {system.unquoted_line(message)}")
}
