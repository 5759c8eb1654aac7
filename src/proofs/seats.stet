// Why the loops over years and breaks give each seat its own price.
part of seats

spec fn SeatPrices.are_under(self, caps: [Cap], pricing: PerSeat, increases: Int) -> Bool {
  @list.units == pricing.price.units * @seats
    and @increased.units == pricing.raised(pricing.price.units, increases, caps) * @seats
    and @standard.units == pricing.cents_for(@seats, increases, caps)
    and @floor.units == pricing.floor.units * @seats
}

spec fn PerSeat.has_risen_to(
  self,
  price: Money,
  breaks: [Break],
  increases: Int,
  caps: [Cap],
) -> Bool {
  price.units == @raised(@price.units, increases, caps)
    and breaks.size == @breaks.size
    and every at, tier in breaks {
      tier.from == @breaks[at].from
        and tier.price.units == @raised(@breaks[at].price.units, increases, caps)
    }
}

proof fn breaks_rise_together(
  pricing: PerSeat,
  price: Money,
  breaks: [Break],
  increases: Int,
  caps: [Cap],
  tiers: Int,
  count: Int,
) {
  require pricing.has_risen_to(price, breaks, increases, caps), 0 <= tiers <= breaks.size

  claim cents_at(price, breaks[..tiers], count)
    == pricing.raised(cents_at(pricing.price, pricing.breaks[..tiers], count), increases, caps)

  if tiers > 0 {
    breaks_rise_together(pricing, price, breaks, increases, caps, tiers - 1, count)
  }
}

spec fn graduated_cents(price: Money, breaks: [Break], seats: Int) -> Int {
  range_list(1, seats + 1).sum(seat => cents_at(price, breaks, seat))
}

proof fn last_break_prices_the_rest(price: Money, breaks: [Break], seats: Int) {
  require breaks.size > 0, breaks[breaks.size - 1].from >= 1, seats >= 0
  decreases seats

  spec last = breaks[breaks.size - 1]
  claim graduated_cents(price, breaks, seats)
    == graduated_cents(price, breaks[..breaks.size - 1], min(seats, last.from - 1))
      + last.price.units * max(seats - (last.from - 1), 0)

  if seats > 0 { last_break_prices_the_rest(price, breaks, seats - 1) }
}

pub spec fn are_as_tight(a: [Cap], b: [Cap]) -> Bool {
  every index, cap in b {
    cap is none or (index < a.size and is_as_tight(a[index], cap))
  }
}

pub proof fn tighter_caps_cost_no_more(
  pricing: PerSeat,
  seats: Int,
  increases: Int,
  a: [Cap],
  b: [Cap],
) {
  require are_as_tight(a, b), seats >= 0

  claim pricing.cents_for(seats, increases, a) <= pricing.cents_for(seats, increases, b)

  prove every count in 0..=seats {
    pricing.seat_cents(count, increases, a) <= pricing.seat_cents(count, increases, b)
  } by {
    tighter_caps_raise_less(
      pricing,
      cents_at(pricing.price, pricing.breaks, count),
      increases,
      a,
      b,
    )
  }
}

proof fn tighter_caps_raise_less(pricing: PerSeat, cents: Int, increases: Int, a: [Cap], b: [Cap]) {
  require are_as_tight(a, b), cents >= 0
  decreases increases

  claim 0 <= pricing.raised(cents, increases, a) <= pricing.raised(cents, increases, b)

  if increases > 0 { tighter_caps_raise_less(pricing, cents, increases - 1, a, b) }
}

pub proof fn rises_within_its_cap(
  pricing: PerSeat,
  cents: Int,
  year: Int,
  caps: [Cap],
  cap: Portion,
) {
  require cents >= 0, 1 <= year < caps.size, is_as_tight(caps[year], cap)

  claim is_within(cap, pricing.raised(cents, year - 1, caps), pricing.raised(cents, year, caps))
}
