// Why the loops over years and breaks give each seat its own price.
part of seats

spec fn PerSeat.has_risen_to(self, price: Money, breaks: [Break], increases: Int) -> Bool {
  price.units == @raised(@price.units, increases)
    and breaks.size == @breaks.size
    and every at, tier in breaks {
      tier.from == @breaks[at].from
        and tier.price.units == @raised(@breaks[at].price.units, increases)
    }
}

proof fn breaks_rise_together(
  pricing: PerSeat,
  price: Money,
  breaks: [Break],
  increases: Int,
  tiers: Int,
  count: Int,
) {
  require pricing.has_risen_to(price, breaks, increases), 0 <= tiers <= breaks.size

  claim cents_at(price, breaks[..tiers], count)
    == pricing.raised(cents_at(pricing.price, pricing.breaks[..tiers], count), increases)

  if tiers > 0 {
    breaks_rise_together(pricing, price, breaks, increases, tiers - 1, count)
  }
}

spec fn graduated_cents(price: Money, breaks: [Break], seats: Int) -> Int {
  range_list(1, seats + 1).sum(seat => cents_at(price, breaks, seat))
}

proof fn last_break_prices_the_rest(price: Money, breaks: [Break], seats: Int) {
  require breaks.size > 0, breaks[breaks.size - 1].from >= 1, seats >= 0
  decreases seats

  spec last = breaks[breaks.size - 1]
  claim graduated_cents(price, breaks, seats)
    == graduated_cents(price, breaks[..breaks.size - 1], min(seats, last.from - 1))
      + last.price.units * max(seats - (last.from - 1), 0)

  if seats > 0 { last_break_prices_the_rest(price, breaks, seats - 1) }
}
