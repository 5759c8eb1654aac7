// Divides a credit on the whole deal among its lines. Unlike other concessions, what it takes off
// one line depends on all the lines before it.
part proofs/credit

import ./concessions { Concession }
import ./money { Money }
import ./rules
import ./waterfall { Item }

pub fn total(all: [Concession]) -> Money {
  claim if succeeds { result.units == rules.credit_in(all) }

  money.total(all.map(concession => concession.credit() else 0))
}

// Pays off the items one at a time, year by year, and returns what's left of the credit.
pub fn pay_off(edit years: [List<Item>], credit: Money) -> Money {
  spec rooms = rooms_in(old years)

  claim if succeeds {
    every index, items in years { differ_only_in_credit(items, (old years)[index]) }
  }

  claim if succeeds { have_their_parts(years, credit.units) }
  claim if succeeds {
    result.units == max(credit.units - rules.total_of(rooms_in(years)), 0)
  }

  var left = credit
  for index in 0..years.size {
    invariant left.units == max(credit.units - rules.total_of(rooms[..index]), 0)
    invariant every other, items in years {
      differ_only_in_credit(items, (old years)[other]) and rooms_of(items) == rooms[other]
    }

    invariant every done in 0..index {
      every at, item in years[done] {
        item.credit.units == rules.part_of(credit.units, rooms, done, at)
      }
    }

    left = pay_off_year(edit years[index], left)
  }

  prove rooms_in(years) == rooms
  left
}

fn pay_off_year(edit items: [Item], credit: Money) -> Money {
  spec rooms = rooms_of(old items)

  claim if succeeds {
    differ_only_in_credit(items, old items) and rooms_of(items) == rooms
  }

  claim if succeeds {
    result.units == max(credit.units - rooms.sum(), 0) and every at, item in items {
      item.credit.units == min(max(credit.units - rooms[..at].sum(), 0), rooms[at])
    }
  }

  var left = credit
  for at in 0..items.size {
    items[at].credit = min(left, room_on(items[at]))
    left -= items[at].credit
  }

  left
}

// The most that an item can use, which is what its own concessions leave above its floor.
fn room_on(item: Item) -> Money {
  claim if succeeds { result.units == room_cents(item) }

  :seats(prices) = item.basis else return 0
  if not item.is_discountable { return 0 }
  capped = prices.standard - item.cap_saving
  max(capped - item.discount.off(capped), prices.floor) - prices.floor
}
