import random
import ./money { Percent }
import ./seats { SeatPrices }
import ./waterfall { YearShare }

fn licenses(price: Money, room: Money) -> Item {
  prices = SeatPrices {
    seats: 1,
    list: price,
    increased: price,
    standard: price,
    floor: price - room,
  }

  Item { basis: :seats(prices) }
}

fn support(percent: Percent, take sources: List<Size>) -> Item {
  Item { basis: :share(YearShare { percent, sources, base: :net }), is_discountable: false }
}

test "a total that one year jumps past is met by trading cents with another" {
  years: List<List<Item>> = [
    [licenses(100, 50), support(20, [0])],
    [licenses(100, 50), support(20, [0])],
  ]
  for cents in 23_900..24_000 {
    expect total(years, meet(years, Usd.units(cents))) == Usd.units(cents)
  }
}

test "an odd total is refused if every cent counts twice" {
  years: List<List<Item>> = [
    [licenses(100, 50), support(100, [0])],
    [licenses(100, 50), support(100, [0])],
  ]
  expect meet(years, 300.01) fails :not_exact(300, 300.02)
}

// Each cent off a license takes two off the total, but in the second year the 201st takes three. So
// an odd total needs that year to reach 2.01, and the first year to make up the difference.
test "a line moves by up to 1.00 to land on the cent, and no further" {
  years: List<List<Item>> = [
    [licenses(1000, 50), support(100, [0])],
    [licenses(1000, 50), support(100.25, [0])],
  ]

  // In proportion, this is 1.01 off each license.
  expect meet(years, 3998.45) == [[0.01, 0], [2.01, 0]]

  // This is 1.00 off each. 2.01 off one license would meet it, but that's a move of 1.01.
  expect total(years, [[0, 0], [2.01, 0]]) == 3998.47
  expect meet(years, 3998.47) fails :not_exact(3998.46, 3998.48)
}

test "a deal of the largest amount can be refused" {
  years: List<List<Item>> = [
    [
      licenses(0.07, 0.07),
      support(100_000_000_000, [0]),
      support(131_762_457_500, [1]),
      support(69_353_940_000, [0]),
    ],
  ]

  expect total(years, nothing(years)).units == Int.max_value()
  expect meet(years, 0.01) fails :not_exact(0, 13_176_245_766_935_394.01)
}

type Few = Int where 0 <= it <= 12
type Cents = Int where 12 <= it <= 5000
type WholePercent = Int where 0 <= it <= 150

// Two products with a few cents of room each, and a share of the first and a share of both.
data SmallYear { prices: [Cents; 2], rooms: [Few; 2], percents: [WholePercent; 2] }

fn SmallYear.items(self) -> List<Item> {
  [
    licenses(Usd.units(@prices[0]), Usd.units(@rooms[0])),
    licenses(Usd.units(@prices[1]), Usd.units(@rooms[1])),
    support(Percent(@percents[0]), [0]),
    support(Percent(@percents[1]), [0, 1]),
  ]
}

fn SmallYear.every_total(self) -> Set<Usd> {
  var totals = Set<Usd>()
  for a in 0..=@rooms[0] {
    for b in 0..=@rooms[1] {
      totals.add(year_total(@items(), [Usd.units(a), Usd.units(b), 0, 0]))
    }
  }

  totals
}

// Tries every way of discounting the lines.
fn possible_totals(small: [SmallYear]) -> Set<Usd> {
  var totals = Set<Usd>.of([0])
  for year in small {
    this_year = year.every_total().keys()
    totals = Set.of(totals.keys().flat_map(before => this_year.map(amount => before + amount)))
  }

  totals
}

test "a spread is exact, and a refusal tells the truth" (
  first: SmallYear,
  second: SmallYear?,
  pick: u16,
) {
  small: List<SmallYear> = if second is some(other) { [first, other] } else { [first] }
  years = small.map(year => year.items())
  possible = possible_totals(small).keys().sorted()
  lowest = possible[0]
  highest = possible[possible.size - 1]
  requested = lowest + Usd.units(Int(pick) % ((highest - lowest).units + 3) - 1)
  if requested < 0 { return }  // A deal can't be read with a negative total.
  reductions = meet(years, requested) catch SpreadError(refusal) {
    match refusal {
      :too_high(most) => expect most == highest and requested > highest
      :too_low(least) => expect least == lowest and requested < lowest
      :not_exact(below, above) => {
        expect below < requested < above
        expect total(years, meet(years, below)) == below
        expect total(years, meet(years, above)) == above
      }
      :not_exact_at_limit(_) => panic("a spread knows nothing of approval")
    }

    return
  }

  expect total(years, reductions) == requested
}

fn random_year(edit rng: random.Rng) -> SmallYear {
  SmallYear {
    prices: [12 + rng.below(4000), 12 + rng.below(4000)],
    rooms: [rng.below(13), rng.below(13)],
    percents: [rng.below(40), rng.below(40)],
  }
}

// `settle` moves at most two lines, so it can miss a total that takes three. These deals are as
// hard as they come, with no line that moves alone and almost no room.
test "nearly every total that's possible is found" {
  set_time_limit(120s)
  var rng = random.new(1), tried = 0, missed = 0
  for round in 0..2000 {
    small = List.filled_by(1 + round % 2, _ => random_year(edit rng))
    years = small.map(year => year.items())
    for requested in possible_totals(small) {
      tried += 1
      _ = meet(years, requested) catch :not_exact(_, _) {
        missed += 1
        continue
      }
    }
  }

  expect tried == 47_009 and missed == 2
}
