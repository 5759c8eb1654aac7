// What a deal's caps on the yearly increase save. Unlike other concessions they reach past the
// years that they cover, so a line's whole term is worked out at once.
import ./catalog { Product }
import ./concessions { Concession }
import ./money { Money }
import ./rules
import ./seats { Cap, Seats }
import ./waterfall { Basis }

// What the caps save on a line in each year, given its basis in each.
pub fn savings_by_year(product: Product, bases: [Basis], all: [Concession]) -> List<Money> {
  claim if succeeds {
    result.size == bases.size and every index, basis in bases {
      is_saving(result[index], product, basis, index, rules.caps_on(product, bases.size, all))
    }
  }

  :per_seat(pricing) = product.pricing else return List.filled(bases.size, 0)
  var lowest = List<Cap>.filled(bases.size, none)
  for at, concession in all {
    invariant lowest.size == bases.size
      and every index, cap in lowest { cap == rules.cap_on(product, index + 1, all[..at]) }

    tighten(edit lowest, concession, product)
  }

  prove lowest == rules.caps_on(product, bases.size, all)
  pricing.savings(bases.map(seats_in), lowest)
}

// Whether this is what the caps save on a line, after this many yearly increases.
pub spec fn is_saving(
  saving: Money,
  product: Product,
  basis: Basis,
  increases: Int,
  caps: [Cap],
) -> Bool {
  :per_seat(pricing) = product.pricing else return saving == 0
  basis is :seats(prices)
    and saving.units
      == pricing.cents_for(prices.seats, increases, [])
        - pricing.cents_for(prices.seats, increases, caps)
}

// If this concession is a cap, lowers the cap of each year that it covers.
pub fn tighten(edit lowest: [Cap], concession: Concession, product: Product) {
  :increase_cap(cap) = concession.off else return
  for index in 0..lowest.size {
    if concession.covers(product, index + 1) { lowest[index] = min(lowest[index] else cap, cap) }
  }
}

pub fn seats_in(basis: Basis) -> Seats {
  :seats(prices) = basis else panic("a product that's sold by the seat has seats in every year")
  prices.seats
}
