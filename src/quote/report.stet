// Lays a quote out for a person to read.
import deal_quote { Approval, Deal, Prices, Quote, Usd }
import printf
import unicode

pub fn text(priced: Quote, wanted: Deal) -> Text {
  [schedule(priced), discounts(priced, wanted), verdict(priced.approval)]
    .filter(part => not part.is_empty())
    .join("\n")
}

fn schedule(priced: Quote) -> Text {
  headings = "Year Product Seats List Increased Standard Discount Net Margin Proceeds"
  var rows: List<List<Text>> = [headings.words().map(word => Text(word))]
  for year in priced.years {
    for line in year.lines {
      seats = line.seats?.with_commas() else ""
      rows.push(row("{year.year}", line.product, seats, line.prices))
    }

    rows.push(row("{year.year}", "Total", "", year.total))
    rows.push([])
  }

  rows.push(row("All", "Total", "", priced.total))
  unicode.format_table(rows, List.filled_by(rows[0].size, at => if at < 2 {
    :left
  } else {
    :right
  }))
}

fn row(year: Str, product: Str, seats: Str, prices: Prices) -> List<Text> {
  amounts: List<Usd> = [
    prices.list,
    prices.increased,
    prices.standard,
    prices.standard - prices.net,
    prices.net,
    prices.margin,
    prices.proceeds,
  ]

  labels: List<Text> = [year, product, seats]
  labels + amounts.map(money_text)
}

// These add up to the schedule's total discount, but for extra margin, which the customer doesn't
// get.
fn discounts(priced: Quote, wanted: Deal) -> Text {
  if priced.concessions.is_empty() { return "" }
  var rows: List<List<Text>> = [["Concession", "Amount", "Approval"]]
  for at, granted in priced.concessions {
    is_margin = wanted.concessions.get(at)?.off is some(:extra_margin(_))
    name = if is_margin { "{granted.name} (extra margin)" } else { granted.name }
    rows.push([name, money_text(granted.amount), granted.needs])
  }

  passed_on = priced.total.standard - priced.total.opening
  if passed_on > 0 {
    rows.push(["(passed on to dependent products)", money_text(passed_on)])
  }

  unicode.format_table(rows, [:left, :right])
}

fn verdict(approval: Approval) -> Text {
  off = money_text(approval.discountable_standard - approval.discountable_net)
  var working = "{off} off {money_text(approval.discountable_standard)} discountable"
  if approval.extra_margin > 0 {
    working += ", plus {money_text(approval.extra_margin)} extra margin"
  }

  if approval.allowance > 0 {
    working += ", less {money_text(approval.allowance)} for rounding"
  }

  level = printf.replace_control_chars(approval.level)
  "Combined discount: {approval.combined_discount}% ({working}). Approval: {level}.\n"
}

fn money_text(amount: Usd) -> Text { amount.text().with_commas() }
