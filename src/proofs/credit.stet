// How a credit is divided among items, and what follows for any lines with some room on each.
part of credit

pub spec fn room_cents(item: Item) -> Int {
  :seats(prices) = item.basis else return 0
  if not item.is_discountable { return 0 }
  capped = prices.standard.units - item.cap_saving.units
  max(capped - item.discount.cents_off(capped) - prices.floor.units, 0)
}

pub spec fn rooms_of(items: [Item]) -> [Int] { items.map(item => room_cents(item)) }

pub spec fn rooms_in(years: [List<Item>]) -> [[Int]] { years.map(items => rooms_of(items)) }

pub spec fn have_their_parts(years: [List<Item>], credit: Int) -> Bool {
  every index, items in years {
    every at, item in items {
      item.credit.units == rules.part_of(credit, rooms_in(years), index, at)
    }
  }
}

pub spec fn differ_only_in_credit(a: [Item], b: [Item]) -> Bool {
  a.size == b.size and every at, item in a {
    item.basis == b[at].basis
      and item.is_discountable == b[at].is_discountable
      and item.cap_saving == b[at].cap_saving
      and item.discount == b[at].discount
      and item.margin == b[at].margin
      and item.points == b[at].points
  }
}

// The parts come to the whole credit, or else to all the room that there is.
pub proof fn parts_add_up(credit: Int, rooms: [[Int]], parts: [[Int]], count: Int) {
  require credit >= 0, parts.size == rooms.size, 0 <= count <= rooms.size
  require every index, year in rooms {
    parts[index].size == year.size and every at, room in year {
      room >= 0 and parts[index][at] == rules.part_of(credit, rooms, index, at)
    }
  }

  decreases count

  claim rules.total_of(parts[..count]) == min(credit, rules.total_of(rooms[..count]))

  if count > 0 {
    last = count - 1
    parts_add_up(credit, rooms, parts, last)
    left = max(credit - rules.total_of(rooms[..last]), 0)
    year_adds_up(left, rooms[last], parts[last], rooms[last].size)
  }
}

proof fn year_adds_up(credit: Int, rooms: [Int], parts: [Int], count: Int) {
  require credit >= 0, parts.size == rooms.size, 0 <= count <= rooms.size
  require every at, room in rooms {
    room >= 0 and parts[at] == min(max(credit - rooms[..at].sum(), 0), room)
  }

  decreases count

  claim parts[..count].sum() == min(credit, rooms[..count].sum())

  if count > 0 { year_adds_up(credit, rooms, parts, count - 1) }
}

// With less room on the lines before it, more of a credit reaches each line.
pub proof fn less_room_leaves_less(credit_a: Int, credit_b: Int, a: [[Int]], b: [[Int]]) {
  require credit_a >= credit_b, a.size == b.size
  require every index, year in a { is_no_more(year, b[index]) }

  claim every index, year in a {
    every at, room in year {
      room - rules.part_of(credit_a, a, index, at)
        <= b[index][at] - rules.part_of(credit_b, b, index, at)
    }
  } by {
    total_is_no_more(a, b, index)
  }
}

pub spec fn is_no_more(a: [Int], b: [Int]) -> Bool {
  a.size == b.size and every at, room in a { room <= b[at] }
}

proof fn total_is_no_more(a: [[Int]], b: [[Int]], count: Int) {
  require a.size == b.size, 0 <= count <= a.size
  require every index, year in a { is_no_more(year, b[index]) }
  decreases count

  claim rules.total_of(a[..count]) <= rules.total_of(b[..count])

  if count > 0 {
    total_is_no_more(a, b, count - 1)
    sum_is_no_more(a[count - 1], b[count - 1], a[count - 1].size)
  }
}

proof fn sum_is_no_more(a: [Int], b: [Int], count: Int) {
  require is_no_more(a, b), 0 <= count <= a.size
  decreases count

  claim a[..count].sum() <= b[..count].sum()

  if count > 0 { sum_is_no_more(a, b, count - 1) }
}
