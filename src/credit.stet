// Divides a credit on the whole deal among its lines. Unlike other concessions, what it takes off
// one line depends on all the lines before it.
import ./money { Money }
import ./waterfall { Item }

// Pays off the items one at a time, year by year, and returns what's left of the credit.
pub fn pay_off(edit years: [List<Item>], credit: Money) -> Money {
  var left = credit
  for edit items in years { left = pay_off_year(edit items, left) }
  left
}

fn pay_off_year(edit items: [Item], credit: Money) -> Money {
  var left = credit
  for edit item in items {
    item.credit = min(left, room_on(item))
    left -= item.credit
  }

  left
}

// The most that an item can use, which is what its own concessions leave above its floor.
fn room_on(item: Item) -> Money {
  :seats(prices) = item.basis else return 0
  if not item.is_discountable { return 0 }
  capped = prices.standard - item.cap_saving
  max(capped - item.discount.off(capped), prices.floor) - prices.floor
}
