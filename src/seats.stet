// Prices a year of a product that's sold by the seat, through its yearly increases and its volume
// breaks.
part proofs/seats

import json { Json }
import ./money { Money, Portion, Rate }

pub type Seats = Int where it >= 0

// The first year's price for a seat, once there are `from` of them.
pub data Break { from: Seats, price: Money }

// The most that prices may rise going into one year, or none if nothing limits them.
pub type Cap = Portion?

// Whether a break's price is for every seat, or just for the seats from that break on.
pub type BreakMode = all_seats | graduated

pub data PerSeat {
  price: Money,
  floor: Money = 0,
  yearly_increase: Rate = 0,
  breaks: List<Break> = [],
  break_mode: BreakMode = :all_seats,
}
  where breaks_are_ordered(price, breaks), "each break needs more seats, at no higher a price",
    floor <= price and breaks.all(tier => floor <= tier.price), "a price is below the floor"

pub PerSeat is Json

fn breaks_are_ordered(price: Money, breaks: [Break]) -> Bool {
  claim if result {
    every tier in breaks { tier.from >= 1 }
  }

  var before = Break { from: 0, price }
  for tier in breaks {
    if tier.from <= before.from or tier.price > before.price { return false }
    before = tier
  }

  true
}

// What some seats cost for a year, at each step before any concession.
pub data SeatPrices { seats: Seats, list: Money, increased: Money, standard: Money, floor: Money }
  where floor <= standard

pub spec fn SeatPrices.are_from(self, pricing: PerSeat, increases: Int) -> Bool {
  pricing.charges(@seats, increases, @list, @increased, @standard)
    and @floor.units == pricing.floor.units * @seats
}

// Whether these are the prices of some seats, after this many yearly increases.
pub spec fn PerSeat.charges(
  self,
  seats: Int,
  increases: Int,
  list: Money,
  increased: Money,
  standard: Money,
) -> Bool {
  list.units == @price.units * seats
    and increased.units == @raised(@price.units, increases, []) * seats
    and standard.units == @cents_for(seats, increases, [])
}

// What some seats cost after their breaks, and this many increases under each year's cap.
pub spec fn PerSeat.cents_for(self, seats: Int, increases: Int, caps: [Cap]) -> Int {
  opaque

  match @break_mode {
    :all_seats => @seat_cents(seats, increases, caps) * seats
    :graduated => range_list(1, seats + 1).sum(seat => @seat_cents(seat, increases, caps))
  }
}

pub spec fn PerSeat.seat_cents(self, count: Int, increases: Int, caps: [Cap]) -> Int {
  @raised(cents_at(@price, @breaks, count), increases, caps)
}

// The price of the last break that this count of seats has reached.
pub spec fn cents_at(price: Money, breaks: [Break], count: Int) -> Int {
  claim result >= 0

  tier = breaks.last() else return price.units
  if tier.from <= count {
    tier.price.units
  } else {
    cents_at(price, breaks[..breaks.size - 1], count)
  }
}

spec fn PerSeat.raised(self, cents: Int, increases: Int, caps: [Cap]) -> Int {
  decreases increases

  claim if cents >= 0 { result >= 0 }

  if increases <= 0 { return cents }
  @raised_once(@raised(cents, increases - 1, caps), caps.get(increases) else none)
}

spec fn PerSeat.raised_once(self, cents: Int, cap: Cap) -> Int {
  opaque

  uncapped = cents + money.exact_share(cents, @yearly_increase)
  most = cap else return uncapped
  min(uncapped, cents + cents * most.units / 10_000)
}

pub spec fn is_as_tight(a: Cap, b: Cap) -> Bool {
  b is not some(loose) or (a is some(tight) and tight <= loose)
}

// Whether a price has risen by no more than a cap, with no rounding.
pub spec fn is_within(cap: Portion, before: Int, after: Int) -> Bool {
  (after - before) * 10_000 <= before * cap.units
}

// Prices each year of a term, given the number of seats in each.
internal fn PerSeat.price_term(self, seats_by_year: [Seats]) -> List<SeatPrices> {
  claim if succeeds {
    result.size == seats_by_year.size and every index, prices in result {
      prices.seats == seats_by_year[index] and prices.are_from(self, index)
    }
  }

  @price_under([], seats_by_year)
}

// How much less each year of a term costs under these caps, of which the first year's is unused.
internal fn PerSeat.savings(self, seats_by_year: [Seats], caps: [Cap]) -> List<Money> {
  claim if succeeds {
    result.size == seats_by_year.size and every index, seats in seats_by_year {
      result[index].units == @cents_for(seats, index, []) - @cents_for(seats, index, caps)
    }
  }

  uncapped = @price_under([], seats_by_year)
  capped = @price_under(caps, seats_by_year)
  List.filled_by(capped.size, index => uncapped[index].standard - capped[index].standard)
}

fn PerSeat.price_under(self, caps: [Cap], seats_by_year: [Seats]) -> List<SeatPrices> {
  claim if succeeds {
    result.size == seats_by_year.size and every index, prices in result {
      prices.seats == seats_by_year[index] and prices.are_under(caps, self, index)
    }
  }

  var term = List<SeatPrices>(), price = @price, breaks = copy @breaks
  for index, seats in seats_by_year {
    // Each year starts from the prices of the year before.
    invariant @has_risen_to(price, breaks, index - 1, caps)

    if index > 0 {
      cap: Cap = caps.get(index) else none
      price = @increase(price, cap)
      for edit tier in breaks { tier.price = @increase(tier.price, cap) }
    }

    prove @has_risen_to(price, breaks, index, caps)
    prove every count in 0..=seats {
      cents_at(price, breaks, count) == @seat_cents(count, index, caps)
    } by {
      breaks_rise_together(self, price, breaks, index, caps, breaks.size, count)
    }

    standard = match @break_mode {
      :all_seats => at_deepest_break(price, breaks, seats)
      :graduated => break_by_break(price, breaks, seats)
    }

    term.push(SeatPrices {
      seats,
      list: money.times(@price, seats),
      increased: money.times(price, seats),
      standard,
      floor: money.times(@floor, seats),
    })
  }

  term
}

// The amounts are compared, and not the rates, since an increase within a cap can round up past it.
fn PerSeat.increase(self, price: Money, cap: Cap) -> Money {
  claim if succeeds { result.units == @raised_once(price.units, cap) }

  var rise = money.share(price, @yearly_increase)
  if cap is some(most) { rise = min(rise, money.share_rounded_down(price, most)) }
  money.add(price, rise)
}

fn at_deepest_break(price: Money, breaks: [Break], seats: Seats) -> Money {
  claim if succeeds { result.units == cents_at(price, breaks, seats) * seats }

  money.times(breaks.last_where(tier => tier.from <= seats)?.price else price, seats)
}

fn break_by_break(price: Money, breaks: [Break], seats: Seats) -> Money {
  proved require every tier in breaks { tier.from >= 1 }

  claim if succeeds { result.units == graduated_cents(price, breaks, seats) }

  var total: Money = 0, unpriced = seats
  for at, tier in reverse breaks {
    invariant total.units + graduated_cents(price, breaks[..at], unpriced)
      == graduated_cents(price, breaks, seats)

    proof last_break_prices_the_rest(price, breaks[..at + 1], unpriced)
    if tier.from > unpriced { continue }
    total = money.add(total, money.times(tier.price, unpriced - (tier.from - 1)))
    unpriced = tier.from - 1
  }

  money.add(total, money.times(price, unpriced))
}
