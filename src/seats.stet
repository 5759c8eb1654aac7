// Prices a year of a product that's sold by the seat, through its yearly increases and its volume
// breaks.
import json { Json }
import ./money { Money, Rate }

pub type Seats = Int where it >= 0

// The first year's price for a seat, once there are `from` of them.
pub data Break { from: Seats, price: Money }

// Whether a break's price is for every seat, or just for the seats from that break on.
pub type BreakMode = all_seats | graduated

pub data PerSeat {
  price: Money,
  floor: Money = 0,
  yearly_increase: Rate = 0,
  breaks: List<Break> = [],
  break_mode: BreakMode = :all_seats,
}
  where breaks_are_ordered(price, breaks), "each break needs more seats, at no higher a price",
    floor <= price and breaks.all(tier => floor <= tier.price), "a price is below the floor"

pub PerSeat is Json

fn breaks_are_ordered(price: Money, breaks: [Break]) -> Bool {
  var before = Break { from: 0, price }
  for tier in breaks {
    if tier.from <= before.from or tier.price > before.price { return false }
    before = tier
  }

  true
}

// What some seats cost for a year, at each step before any concession.
pub data SeatPrices { seats: Seats, list: Money, increased: Money, standard: Money, floor: Money }
  where floor <= standard

// Whether the list price and the floor are this product's, for the number of seats.
pub spec fn SeatPrices.are_from(self, pricing: PerSeat) -> Bool {
  @list.units == pricing.price.units * @seats and @floor.units == pricing.floor.units * @seats
}

// Prices each year of a term, given the number of seats in each.
pub fn PerSeat.price_term(self, seats_by_year: [Seats]) -> List<SeatPrices> {
  claim if succeeds {
    result.size == seats_by_year.size and every year, prices in result {
      prices.seats == seats_by_year[year] and prices.are_from(self)
    }
  }

  var term = List<SeatPrices>(), price = @price, breaks = copy @breaks
  for year, seats in seats_by_year {
    if year > 0 {
      price = increase(price, @yearly_increase)
      for edit tier in breaks { tier.price = increase(tier.price, @yearly_increase) }
    }

    standard = match @break_mode {
      :all_seats => at_deepest_break(price, breaks, seats)
      :graduated => break_by_break(price, breaks, seats)
    }

    term.push(SeatPrices {
      seats,
      list: money.times(@price, seats),
      increased: money.times(price, seats),
      standard,
      floor: money.times(@floor, seats),
    })
  }

  term
}

fn increase(price: Money, rate: Rate) -> Money { money.add(price, money.share(price, rate)) }

fn at_deepest_break(price: Money, breaks: [Break], seats: Seats) -> Money {
  money.times(breaks.last_where(tier => tier.from <= seats)?.price else price, seats)
}

fn break_by_break(price: Money, breaks: [Break], seats: Seats) -> Money {
  var total: Money = 0, unpriced = seats
  for tier in reverse breaks {
    if tier.from > unpriced { continue }
    total = money.add(total, money.times(tier.price, unpriced - (tier.from - 1)))
    unpriced = tier.from - 1
  }

  money.add(total, money.times(price, unpriced))
}
