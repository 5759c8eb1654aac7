// A cap raises no price, and no price passes its cap. None of this is built.
import ../catalog { Catalog }
import ../concessions { Concession }
import ../deal { Deal }
import ../money { Portion }
import ../quote { Line }
import ../rules
import ../seats { Cap, PerSeat, is_as_tight, is_within }
import ./two_deals { adds }

// A requested total is left out, since it fixes what the customer pays, and is spread anew.
pub proof fn a_cap_raises_no_price(offered: Catalog, a: Deal, b: Deal, cap: Concession, at: Int) {
  require adds(a, b, cap, at), cap.off is :increase_cap(_), a.requested_total is none

  claim if quote.price(offered, a) returns first and quote.price(offered, b) returns second {
    rules.cost_no_more(second.years, first.years)
  }

  quote.more_caps_or_credit_cost_no_more(offered, b, a)
}

// Going into a year that a cap covers, a seat's price rises by no more than the cap. That holds at
// whichever break `count` seats reach, and so of them all.
pub proof fn no_price_passes_its_cap(
  pricing: PerSeat,
  count: Int,
  index: Int,
  caps: [Cap],
  cap: Portion,
) {
  require count >= 0, 1 <= index < caps.size, is_as_tight(caps[index], cap)
  decreases count

  claim is_within(
    cap,
    pricing.seat_cents(count, index - 1, caps),
    pricing.seat_cents(count, index, caps),
  )
  claim is_within(
    cap,
    pricing.cents_for(count, index - 1, caps),
    pricing.cents_for(count, index, caps),
  )

  first = seats.cents_at(pricing.price, pricing.breaks, count)
  seats.rises_within_its_cap(pricing, first, index, caps, cap)
  if count > 0 {
    no_price_passes_its_cap(pricing, count - 1, index, caps, cap)
  }
}

// A line that keeps its seats into a year that a cap covers is billed at most that much more.
pub proof fn no_bill_passes_its_cap(
  offered: Catalog,
  deal: Deal,
  one: Concession,
  index: Int,
  before: Line,
  after: Line,
) {
  require deal.concessions.has(one), 1 <= index < deal.years
  require before.product == after.product, before.seats == after.seats, after.seats is not none

  claim if quote.price(offered, deal) returns priced
      and priced.years[index - 1].lines.has(before)
      and priced.years[index].lines.has(after)
      and offered.product(after.product) is some(product)
      and rules.applies(one, product, index + 1)
      and one.off is :increase_cap(cap) {
    is_within(cap, before.prices.capped.units, after.prices.capped.units)
  }

  if offered.product(after.product) is some(product)
      and product.pricing is :per_seat(pricing)
      and after.seats is some(count)
      and rules.applies(one, product, index + 1)
      and one.off is :increase_cap(cap) {
    no_price_passes_its_cap(
      pricing,
      count,
      index,
      rules.caps_on(product, deal.years, deal.concessions),
      cap,
    )
  }
}

pub proof fn only_a_cap_lowers_the_capped_price(offered: Catalog, deal: Deal) {
  require every one in deal.concessions { one.off is not :increase_cap(_) }

  claim if quote.price(offered, deal) returns priced {
    every year in priced.years {
      every line in year.lines { line.prices.capped == line.prices.opening }
    }
  }

  if quote.price(offered, deal) returns priced {
    prove every year in priced.years {
      every at, line in year.lines { line.prices.capped == line.prices.opening }
    } by {
      if offered.product(line.product) is some(product)
          and product.pricing is :per_seat(pricing)
          and line.seats is some(count) {
        seats.tighter_caps_cost_no_more(
          pricing,
          count,
          year.year - 1,
          [],
          rules.caps_on(product, deal.years, deal.concessions),
        )
      }
    }
  }
}
