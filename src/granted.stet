// Lists a quote's concessions. Each is listed at what it adds to those before it, so the cents add
// up.
import ./caps
import ./concessions { Concession, Discount, Off }
import ./deal { Deal }
import ./money { Money, Rate }
import ./plan { Plan }
import ./rules
import ./seats { Cap }
import ./waterfall { Prices }

// A concession, what it gives away on the lines that it covers, and the level that has to approve
// it.
pub data Granted { name: Text, amount: Money, needs: Text }

// The deal's concessions in its own order, and then any requested total.
pub fn list(
  deal: Deal,
  laid_out: Plan,
  priced: [List<Prices>],
  total: Prices,
  needs: Text,
) -> List<Granted> {
  amounts = concession_amounts(deal.concessions, laid_out, priced)
  var listed = List.filled_by(amounts.size, at => Granted {
    name: deal.concessions[at].name,
    amount: amounts[at],
    needs,
  })

  if deal.requested_total is not none {
    listed.push(Granted { name: "requested total", amount: total.conceded - total.net, needs })
  }

  listed
}

fn concession_amounts(all: [Concession], laid_out: Plan, priced: [List<Prices>]) -> List<Money> {
  claim if succeeds { result.size == all.size }
  claim if succeeds {
    every at, one in all {
      if rules.is_credit(one) { one.off == :amount(result[at]) }
    }
  }

  var lines =
    List.filled(laid_out.products.size, LineTally { lowest: List.filled(priced.size, none) })
  var items = priced.map(year_prices => List.filled(year_prices.size, ItemTally {}))
  var amounts = List<Money>()
  for concession in all {
    amounts.push(match concession.off {
      :amount(amount) if concession.credit() is not none => amount  // It's always given in full.
      :increase_cap(_) => add_cap(edit lines, concession, laid_out)
      :percent(_) | :amount(_) | :extra_margin(_) =>
        add_to_items(edit items, concession, laid_out, priced)
    })
  }

  amounts
}

// The caps so far on one line, and what they save over the whole term.
data LineTally { lowest: List<Cap>, saved: Money = 0 }

// Returns how much more the lines save with this cap.
fn add_cap(edit lines: [LineTally], cap: Concession, laid_out: Plan) -> Money {
  var added: Money = 0
  for at, product in laid_out.products {
    :per_seat(pricing) = product.pricing else continue
    edit tally = lines[at]
    caps.tighten(edit tally.lowest, cap, product)
    counts = laid_out.years.map(items => caps.seats_in(items[at].basis))
    before = replace(edit tally.saved, money.total(pricing.savings(counts, tally.lowest)))
    added += tally.saved - before
  }

  added
}

// The percentages, amounts and points so far on one line in one year, and what they give.
data ItemTally {
  discount: Discount = Discount {},
  taken_off: Money = 0,
  points: Rate = 0,
  extra_margin: Money = 0,
}

// Returns how much more the items are given with this concession.
fn add_to_items(
  edit items: [List<ItemTally>],
  concession: Concession,
  laid_out: Plan,
  priced: [List<Prices>],
) -> Money {
  var added: Money = 0
  for index, year_prices in priced {
    edit tallies = items[index][..]
    for at, product in laid_out.products {
      if concession.covers(product, index + 1) {
        added += tallies[at].add(concession.off, year_prices[at])
      }
    }
  }

  added
}

fn ItemTally.add(edit self, off: Off, prices: Prices) -> Money {
  if off is :extra_margin(points) {
    @points += points
    before = replace(edit @extra_margin, concessions.extra_margin(prices.net, @points))
    return @extra_margin - before
  }

  // If a requested total has shrunk a share's base, its floor may cut the discount short.
  @discount = @discount.plus(off)
  before =
    replace(edit @taken_off, min(@discount.off(prices.capped), prices.capped - prices.conceded))
  @taken_off - before
}
