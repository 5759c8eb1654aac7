// Spreads a requested total across a deal's lines, as a reduction on each.
//
// A cent off one line also lowers the shares that are priced from it, and a line stops at its
// floor, so the reductions can't be found by division. But a larger reduction never raises the
// total, so they can be found by bisection, with the whole deal priced again for each try.
import ./money { Money, Usd }
import ./waterfall { Item }

// What to take off each line of each year, after its concessions.
pub type Reductions = List<List<Money>>

pub type SpreadError =
  | too_high(highest: Money)
  | too_low(lowest: Money)
  | not_exact(below: Money, above: Money)
  | not_exact_at_limit(above: Money)  // the total below is beyond approval

pub SpreadError is Shown {
  fn text(self) -> Text {
    match self {
      :too_high(highest) => "the requested total is above {highest}, which the deal already costs"
      :too_low(lowest) => "the requested total is below {lowest}, the least that the floors allow"
      :not_exact(below, above) =>
        "found no spread that meets the requested total to the cent; {below} or {above} can be met"
      :not_exact_at_limit(above) =>
        "found no spread that meets the requested total to the cent; {above} can be met"
    }
  }
}

pub fn nothing(years: [List<Item>]) -> Reductions {
  claim every reductions in result {
    every reduction in reductions { reduction == 0 }
  }

  years.map(items => List.filled(items.size, 0))
}

// Returns reductions that bring what the customer pays to exactly `requested`.
pub fn meet(years: [List<Item>], requested: Money) -> Reductions {
  weights = years.map(items => {
    waterfall.price_year(items, List.filled(items.size, 0)).map(prices => prices.conceded)
  })

  ramp = Ramp.new(weights)
  highest = total(years, ramp.reductions(0))
  lowest = total(years, ramp.reductions(ramp.top))
  if requested > highest { fail SpreadError.too_high(highest) }
  if requested < lowest { fail SpreadError.too_low(lowest) }
  if requested == lowest { return ramp.reductions(ramp.top) }

  // Find the last step that doesn't go too far, and then how many lines can take the next one.
  step = last_passing(ramp.top, tried => total(years, ramp.reductions(tried)) >= requested)
  line_count = years.sum(items => items.size)
  ahead = last_passing(line_count, tried => total(years, ramp.reductions(step, tried)) >= requested)
  reductions = ramp.reductions(step, ahead)
  above = total(years, reductions)
  if above == requested { return reductions }
  if settle(years, reductions, above - requested) is some(settled) { return settled }
  fail SpreadError.not_exact(total(years, ramp.reductions(step, ahead + 1)), above)
}

// How far `settle` may move a line from its proportional part. A whole-number percentage rounds
// the same way again after 100 cents.
const max_move_cents = 100

// A change to one line's reduction.
data Move { year_index: Int, line: Int, reduction: Money }

// The ramp jumps past a total when a line and its share both drop a cent at once. This looks for a
// small move of one line, or of two, that lowers the total by exactly `gap` instead.
fn settle(years: [List<Item>], near: Reductions, gap: Money) -> Reductions? {
  priced = List.filled_by(years.size, index => waterfall.price_year(years[index], near[index]))

  // A reduction that runs past its line's floor is cut back, so that moving it has an effect.
  start: Reductions = priced.map(lines => lines.map(prices => prices.conceded - prices.net))
  var in_earlier_years = Map<Usd, Move>()
  for index, items in years {
    goal = year_total(items, start[index]) - gap
    var in_this_year = Map<Usd, Move>()
    for line, prices in priced[index] {
      if prices.conceded == prices.floor { continue }
      moves = moves_of(items, start[index], index, line)
      for (move, fall) in moves {
        if fall == gap { return with_moves(start, [move]) }
        if in_earlier_years.get(gap - fall) is some(other) {
          return with_moves(start, [move, other])
        }

        // Two moves in one year may round the same share, so their falls only roughly add up.
        for slip in [0, -1, 1, -2, 2] {
          rest = (gap - fall).checked_add(Usd.units(slip)) else continue
          other = in_this_year.get(rest) else continue
          paired = with_moves(start, [move, other])
          if year_total(items, paired[index]) == goal { return paired }
        }
      }

      for (move, fall) in moves { _ = in_this_year.get_or_insert(fall, move) }
    }

    for fall, move in in_this_year { _ = in_earlier_years.get_or_insert(fall, move) }
  }

  none
}

// The moves of one line, smallest first, each with how far it makes the total fall.
fn moves_of(items: [Item], reductions: [Money], index: Int, line: Int) -> List<(Move, Usd)> {
  before = year_total(items, reductions)
  var moves = List<(Move, Usd)>(), tried = copy reductions
  for cents in 1..=max_move_cents {
    for change in [Usd.units(cents), Usd.units(-cents)] {
      reduction = reductions[line].checked_add(change) else continue
      if reduction < 0 { continue }
      tried[line] = reduction
      moves.push((Move { year_index: index, line, reduction }, before - year_total(items, tried)))
    }
  }

  moves
}

fn with_moves(take reductions: Reductions, moves: [Move]) -> Reductions {
  for move in moves { reductions[move.year_index][move.line] = move.reduction }
  reductions
}

// Reductions in proportion to `weights`, from nothing at step 0 to each whole weight at step `top`.
// There's a step for each cent of the largest weight, so no step adds more than a cent to a line.
data Ramp { weights: List<List<Money>>, top: Int } where top >= 1

fn Ramp.new(take weights: List<List<Money>>) -> Ramp {
  var top = 1
  for lines in weights {
    for weight in lines { top = max(top, weight.units) }
  }

  Ramp { weights, top }
}

// The first `ahead` lines, counting through the years, are one step further on.
fn Ramp.reductions(self, step: Int, ahead: Int = 0) -> Reductions {
  var reductions = copy @weights, position = 0
  for edit lines in reductions {
    for edit reduction in lines {
      reached = if position < ahead { step + 1 } else { step }
      reduction = reduction.mul_div(reached, @top, :down) else panic("a step is never past the top")
      position += 1
    }
  }

  reductions
}

// Returns a number that passes while the next one doesn't, given that 0 passes and `end` doesn't.
fn last_passing<E>(end: Int, passes: fn(Int) -> Bool fails E) -> Int {
  var low = 0, high = end
  while high - low > 1 {
    middle = low + (high - low) / 2
    if passes(middle) { low = middle } else { high = middle }
  }

  low
}

fn total(years: [List<Item>], reductions: Reductions) -> Money {
  money.total(List.filled_by(years.size, index => year_total(years[index], reductions[index])))
}

fn year_total(items: [Item], reductions: [Money]) -> Money {
  money.total(waterfall.price_year(items, reductions).map(prices => prices.net))
}
