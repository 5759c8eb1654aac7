// Spreads a requested total across a deal's lines, as an extra discount on each.
//
// A cent off one line also lowers the shares that are priced from it, and a line stops at its
// floor, so the extras can't be found by division. But a larger extra never raises the total, so
// they can be found by bisection, with the whole deal priced again for each try.
import ./money { Money }
import ./waterfall { Item }

// What to take off each line of each year, after its concessions.
pub type Extras = List<List<Money>>

pub type SpreadError =
  | too_high(highest: Money)
  | too_low(lowest: Money)
  | not_exact(below: Money, above: Money)

pub SpreadError is Shown {
  fn text(self) -> Text {
    match self {
      :too_high(highest) => "the requested total is above {highest}, which the deal already costs"
      :too_low(lowest) => "the requested total is below {lowest}, the least that the floors allow"
      :not_exact(below, above) =>
        "found no spread that meets the requested total to the cent; {below} or {above} can be met"
    }
  }
}

pub fn nothing(years: [List<Item>]) -> Extras { years.map(items => List.filled(items.size, 0)) }

// Returns extras that bring what the customer pays to exactly `requested`.
pub fn meet(years: [List<Item>], requested: Money) -> Extras {
  weights = years.map(items => {
    waterfall.price_year(items, List.filled(items.size, 0)).map(prices => prices.conceded)
  })

  ramp = Ramp.new(weights)
  highest = total(years, ramp.extras(0))
  lowest = total(years, ramp.extras(ramp.top))
  if requested > highest { fail SpreadError.too_high(highest) }
  if requested < lowest { fail SpreadError.too_low(lowest) }
  if requested == lowest { return ramp.extras(ramp.top) }

  // Find the last step that doesn't go too far, and then how many lines can take the next one.
  step = last_passing(ramp.top, tried => total(years, ramp.extras(tried)) >= requested)
  line_count = years.sum(items => items.size)
  ahead = last_passing(line_count, tried => total(years, ramp.extras(step, tried)) >= requested)
  extras = ramp.extras(step, ahead)
  above = total(years, extras)
  if above == requested { return extras }
  fail SpreadError.not_exact(total(years, ramp.extras(step, ahead + 1)), above)
}

// Extras in proportion to `weights`, from nothing at step 0 to each whole weight at step `top`.
// There's a step for each cent of the largest weight, so no step adds more than a cent to a line.
data Ramp { weights: List<List<Money>>, top: Int } where top >= 1

fn Ramp.new(take weights: List<List<Money>>) -> Ramp {
  var top = 1
  for year in weights {
    for weight in year { top = max(top, weight.units) }
  }

  Ramp { weights, top }
}

// The first `ahead` lines, counting through the years, are one step further on.
fn Ramp.extras(self, step: Int, ahead: Int = 0) -> Extras {
  var extras = copy @weights, position = 0
  for edit year in extras {
    for edit extra in year {
      reached = if position < ahead { step + 1 } else { step }
      extra = extra.mul_div(reached, @top, :down) else panic("a step is never past the top")
      position += 1
    }
  }

  extras
}

// Returns a number that passes while the next one doesn't, given that 0 passes and `end` doesn't.
fn last_passing<E>(end: Int, passes: fn(Int) -> Bool fails E) -> Int {
  var low = 0, high = end
  while high - low > 1 {
    middle = low + (high - low) / 2
    if passes(middle) { low = middle } else { high = middle }
  }

  low
}

fn total(years: [List<Item>], extras: Extras) -> Money {
  money.total(List.filled_by(years.size, year => year_total(years[year], extras[year])))
}

fn year_total(items: [Item], extras: [Money]) -> Money {
  money.total(waterfall.price_year(items, extras).map(prices => prices.net))
}
