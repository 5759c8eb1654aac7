// What the catalog and the deal ask of a quote's lines, for the claims of `quote.price`. None of
// this is built, and it has to stay apart from the code that it judges. Amounts are in cents.
import ./catalog { Base, Catalog, Product, Share }
import ./concessions { Concession }
import ./deal { Deal, Order }
import ./money { Rate }
import ./quote { Line, Year }
import ./seats { Cap, is_as_tight }
import ./waterfall { Prices }

pub spec fn names_in(lines: [Line]) -> [Text] { lines.map(line => line.product) }

// Whether a line starts from the catalog's price: that of the deal's seats, or a percentage of its
// sources' prices in the same year. A share follows them through each step, as far as its base.
pub spec fn follows_its_definition(year: Year, at: Int, offered: Catalog, deal: Deal) -> Bool {
  Line { product: name, seats, base, prices } = year.lines.get(at) else return false
  product = offered.product(name) else return false
  is_in_use = has_seats(names_in(year.lines), at, offered, deal.lines, year.year)
  match product.pricing {
    :per_seat(pricing) => base is none
      and seats is some(count)
      and plans_seats(deal.lines, name, year.year, count)
      and pricing.charges(count, year.year - 1, prices.list, prices.increased, prices.standard)
      and prices.opening == prices.standard
    :share(share) => seats is none
      and base == share.base
      and prices.list.units == share_cents(share, share.percent, :list, year.lines, is_in_use)
      and prices.increased.units == share_cents(
        share,
        share.percent,
        first_of(:increased, share.base),
        year.lines,
        is_in_use,
      )
      and prices.standard.units
        == share_cents(share, share.percent, first_of(:standard, share.base), year.lines, is_in_use)
      and prices.opening.units
        == share_cents(share, share.percent, share.base, year.lines, is_in_use)
  }
}

// Whether the customer pays at least the catalog's floor, and all of a line that isn't
// discountable.
pub spec fn keeps_its_floor(year: Year, at: Int, offered: Catalog, deal: Deal) -> Bool {
  Line { product: name, seats, prices, .. } = year.lines.get(at) else return false
  product = offered.product(name) else return false
  is_in_use = has_seats(names_in(year.lines), at, offered, deal.lines, year.year)
  floor = match product.pricing {
    :per_seat(pricing) => pricing.floor.units * (seats else 0)
    :share(share) => share_cents(share, share.floor_percent, share.base, year.lines, is_in_use)
  }

  prices.net.units >= floor
    and if product.discountable {
      prices.floor.units == floor
    } else {
      prices.net == prices.opening and prices.floor == prices.opening
    }
}

// Whether a line's seats are at the prices that the deal's caps allow. A share has no cap.
pub spec fn gets_its_caps(line: Line, year: Int, offered: Catalog, deal: Deal) -> Bool {
  product = offered.product(line.product) else return false
  match product.pricing {
    :per_seat(pricing) => line.seats is some(count)
      and line.prices.capped.units
        == pricing.cents_for(count, year - 1, caps_on(product, deal.years, deal.concessions))
    :share(_) => line.prices.capped == line.prices.opening
  }
}

// Whether a line gets all that the deal concedes on it. Only a requested total can take it lower,
// or shrink a base of net prices until its floor cuts the concessions short.
pub spec fn gets_its_concessions(
  line: Line,
  year: Int,
  credit: Int,
  offered: Catalog,
  deal: Deal,
) -> Bool {
  asked = before_credit(line, year, offered, deal) - credit
  offered.product(line.product) is not none
    and line.prices.conceded.units == max(asked, line.prices.floor.units)
    and (line.base is some(:net) or line.prices.conceded.units == asked)
    and (deal.requested_total is not none or line.prices.net.units == asked)
}

// What a line's own caps, percentages and amounts leave of its price.
pub spec fn before_credit(line: Line, year: Int, offered: Catalog, deal: Deal) -> Int {
  product = offered.product(line.product) else return 0
  capped = line.prices.capped.units
  capped
    - capped * percent_on(product, year, deal.concessions) / 10_000
    - amount_on(product, year, deal.concessions)
}

// How much of a credit a line has room for. A share has none.
pub spec fn room_on(line: Line, year: Int, offered: Catalog, deal: Deal) -> Int {
  if line.seats is none { return 0 }
  max(before_credit(line, year, offered, deal) - line.prices.floor.units, 0)
}

pub spec fn rooms_in(years: [Year], offered: Catalog, deal: Deal) -> [[Int]] {
  years.map(year => year.lines.map(line => room_on(line, year.year, offered, deal)))
}

// The part of the deal's credit that's due to one line of one year.
pub spec fn credit_on(years: [Year], index: Int, at: Int, offered: Catalog, deal: Deal) -> Int {
  part_of(credit_in(deal.concessions), rooms_in(years, offered, deal), index, at)
}

// The part of a credit that goes to one line of one year, given the room on each. It's what the
// earlier years and the year's earlier lines have no room for, as far as it fits.
pub spec fn part_of(credit: Int, rooms: [[Int]], index: Int, at: Int) -> Int {
  year = rooms.get(index) else return 0
  room = year.get(at) else return 0
  min(max(credit - total_of(rooms[..index]) - year[..at].sum(), 0), room)
}

pub spec fn total_of(years: [[Int]]) -> Int { years.sum(year => year.sum()) }

// How far the lines that are sold by the seat have come down, beyond their own concessions.
pub spec fn credit_given(years: [Year], offered: Catalog, deal: Deal) -> Int {
  total_of(credits_in(years, offered, deal))
}

pub spec fn credits_in(years: [Year], offered: Catalog, deal: Deal) -> [[Int]] {
  years.map(year => year.lines.map(line => if line.seats is none {
    0
  } else {
    before_credit(line, year.year, offered, deal) - line.prices.conceded.units
  }))
}

// The lines of every year that count toward the combined discount.
pub spec fn discountable_lines(years: [Year], offered: Catalog) -> [Line] {
  years.flat_map(year => year.lines.filter(line => {
    offered.product(line.product) is some(product) and product.discountable
  }))
}

// Whether all that a concession names is in the deal, and can be discounted. Extra margin needs a
// reseller.
pub spec fn is_in_scope(concession: Concession, offered: Catalog, deal: Deal) -> Bool {
  if concession.off is :extra_margin(_) and deal.reseller is none { return false }
  (every name in concession.products else [] {
    (any order in deal.lines { order.product == name })
      and offered.product(name) is some(product)
      and product.discountable
      and not (concession.off is :increase_cap(_) and product.pricing is :share(_))
  }) and every year in concession.years else [] { 1 <= year <= deal.years }
}

pub spec fn has_no_repeats(all: [Concession]) -> Bool {
  every at, one in all {
    every earlier in 0..at { not is_a_repeat(one, all[earlier]) }
  }
}

// A concession's lists can't be empty, so one that's left out matches only another that's left out.
pub spec fn is_a_repeat(a: Concession, b: Concession) -> Bool {
  a.name == b.name
    and a.off == b.off
    and have_the_same_members(a.products else [], b.products else [])
    and have_the_same_members(a.years else [], b.years else [])
}

pub spec fn have_the_same_members<T: Exact + Equal>(a: [T], b: [T]) -> Bool {
  (every member in a { b.has(member) }) and every member in b { a.has(member) }
}

pub spec fn has_a_known_reseller(deal: Deal, offered: Catalog) -> Bool {
  deal.reseller is not some(name) or offered.reseller(name)?.name == name
}

// Whether two deals concede the same credit, and the same percentage, amount, cap and points on
// each of the first's lines in each year.
pub spec fn concede_the_same(a: Deal, b: Deal, offered: Catalog) -> Bool {
  credit_in(a.concessions) == credit_in(b.concessions) and every order in a.lines {
    offered.product(order.product) is not some(product) or every year in 1..=a.years {
      percent_on(product, year, a.concessions) == percent_on(product, year, b.concessions)
        and amount_on(product, year, a.concessions) == amount_on(product, year, b.concessions)
        and cap_on(product, year, a.concessions) == cap_on(product, year, b.concessions)
        and points_on(product, year, a.concessions) == points_on(product, year, b.concessions)
    }
  }
}

// Whether two deals take the same percentage and amount off a line, and the first caps it as
// tightly.
pub spec fn concedes_as_much(a: Deal, b: Deal, product: Product, year: Int) -> Bool {
  percent_on(product, year, a.concessions) == percent_on(product, year, b.concessions)
    and amount_on(product, year, a.concessions) == amount_on(product, year, b.concessions)
    and is_as_tight(cap_on(product, year, a.concessions), cap_on(product, year, b.concessions))
}

// Whether two deals concede the same on a line, apart from extra margin.
pub spec fn differ_only_in_points(a: Deal, b: Deal, product: Product, year: Int) -> Bool {
  concedes_as_much(a, b, product, year) and concedes_as_much(b, a, product, year)
}

// Whether two schedules have the same lines, and none is priced higher in the first.
pub spec fn cost_no_more(a: [Year], b: [Year]) -> Bool {
  a.size == b.size and every index, year in a {
    year.lines.size == b[index].lines.size and every at, line in year.lines {
      line.product == b[index].lines[at].product
        and is_no_higher(line.prices, b[index].lines[at].prices)
    }
  }
}

// Whether the catalog's prices are the same, and the first is no higher at any later step.
pub spec fn is_no_higher(a: Prices, b: Prices) -> Bool {
  a.list == b.list
    and a.increased == b.increased
    and a.standard == b.standard
    and a.opening <= b.opening
    and a.capped <= b.capped
    and a.conceded <= b.conceded
    and a.net <= b.net
}

// The hundredths of a percent that are conceded on a product in a year.
pub spec fn percent_on(product: Product, year: Int, all: [Concession]) -> Int {
  all.sum(one => if applies(one, product, year) and one.off is :percent(percent) {
    percent.units
  } else {
    0
  })
}

pub spec fn amount_on(product: Product, year: Int, all: [Concession]) -> Int {
  all.sum(one => if applies(one, product, year) and one.off is :amount(amount) {
    amount.units
  } else {
    0
  })
}

// The sum of the credits on the whole deal.
pub spec fn credit_in(all: [Concession]) -> Int {
  all.sum(one => if is_credit(one) and one.off is :amount(amount) { amount.units } else { 0 })
}

pub spec fn is_credit(concession: Concession) -> Bool {
  concession.off is :amount(_) and concession.products is none and concession.years is none
}

// The hundredths of a point of extra margin.
pub spec fn points_on(product: Product, year: Int, all: [Concession]) -> Int {
  all.sum(one => if applies(one, product, year) and one.off is :extra_margin(points) {
    points.units
  } else {
    0
  })
}

pub spec fn caps_on(product: Product, years: Int, all: [Concession]) -> [Cap] {
  range_list(1, years + 1).map(year => cap_on(product, year, all))
}

// The lowest cap on a product's increase going into a year.
pub spec fn cap_on(product: Product, year: Int, all: [Concession]) -> Cap {
  claim every one in all {
    if applies(one, product, year) and one.off is :increase_cap(cap) {
      result is some(lowest) and lowest <= cap
    }
  }

  claim if result is some(lowest) {
    any one in all {
      applies(one, product, year) and one.off == :increase_cap(lowest)
    }
  }

  last = all.last() else return none
  before = cap_on(product, year, all[..all.size - 1])
  :increase_cap(cap) = last.off else return before
  if not applies(last, product, year) or (before is some(lower) and lower < cap) { return before }
  cap
}

pub spec fn applies(concession: Concession, product: Product, year: Int) -> Bool {
  if is_credit(concession) { return false }
  if concession.products is some(names) and not names.has(product.name) { return false }
  if concession.years is some(years) and not years.has(year) { return false }
  product.discountable
}

// Whether the reseller keeps the catalog's percentage and the deal's points, which don't pass 100.
pub spec fn pays_its_margin(line: Line, year: Int, offered: Catalog, deal: Deal) -> Bool {
  product = offered.product(line.product) else return false
  percent = margin_on(line.product, offered, deal)
  points = points_on(product, year, deal.concessions)
  Prices { net, extra_margin, margin, .. } = line.prices
  percent + points <= 10_000
    and extra_margin.units == net.units * points / 10_000
    and margin.units == (net.units * percent + 5_000) / 10_000 + extra_margin.units
}

pub spec fn share_cents(
  share: Share,
  rate: Rate,
  step: Base,
  lines: [Line],
  is_in_use: Bool,
) -> Int {
  opaque

  base = share.of.sum(name => source_cents(name, step, lines))
  max(money.exact_share(base, rate), if is_in_use { share.minimum.units } else { 0 })
}

// A source that the deal lacks counts as nothing.
pub spec fn source_cents(name: Text, step: Base, lines: [Line]) -> Int {
  at = names_in(lines).find(name) else return 0
  cents_at(lines[at].prices, step)
}

pub spec fn cents_at(source: Prices?, step: Base) -> Int {
  prices = source else return 0
  match step {
    :list => prices.list.units
    :increased => prices.increased.units
    :standard => prices.standard.units
    :net => prices.net.units
  }
}

pub spec fn first_of(a: Base, b: Base) -> Base {
  if a is :list or b is :list { return :list }
  if a is :increased or b is :increased { return :increased }
  if a is :standard or b is :standard { return :standard }
  :net
}

// Whether these are the deal's products, once each, and the next is always the deal's first
// remaining line that has no source among the remaining lines.
pub spec fn is_in_pricing_order(names: [Text], offered: Catalog, orders: [Order]) -> Bool {
  names.size == orders.size
    and names.all_distinct(name => name)
    and (every order in orders { names.has(order.product) })
    and (every name in names {
      any order in orders { order.product == name }
    })
    and wait_only_for_sources(names, offered, orders)
    and every at, name in names {
      offered.product(name) is some(product)
        and every later in at..names.size { not product.is_priced_from(names[later]) }
    }
}

// Whether a line is only passed over while one of its sources remains.
pub spec fn wait_only_for_sources(names: [Text], offered: Catalog, orders: [Order]) -> Bool {
  opaque

  every at, name in names {
    every later in at + 1..names.size {
      if is_listed_before(names[later], name, orders) {
        offered.product(names[later]) is some(product)
          and any source in at..names.size { product.is_priced_from(names[source]) }
      }
    }
  }
}

pub spec fn is_listed_before(a: Text, b: Text, orders: [Order]) -> Bool {
  any second in 0..orders.size {
    orders[second].product == b and any first in 0..second { orders[first].product == a }
  }
}

// Whether the deal plans this many seats of a product in a year. Years count from 1.
pub spec fn plans_seats(orders: [Order], name: Text, year: Int, seats: Int) -> Bool {
  every order in orders {
    if order.product == name {
      order.seats is some(counts) and counts.get(year - 1) is some(count) and count == seats
    }
  }
}

// Whether any seats are behind the product at this position, directly or through other shares.
pub spec fn has_seats(
  names: [Text],
  at: Int,
  offered: Catalog,
  orders: [Order],
  year: Int,
) -> Bool {
  decreases at

  if not (0 <= at < names.size) { return false }
  product = offered.product(names[at]) else return false
  match product.pricing {
    :per_seat(_) => not plans_seats(orders, names[at], year, 0)
    :share(_) => any source in 0..at {
      product.is_priced_from(names[source]) and has_seats(names, source, offered, orders, year)
    }
  }
}

// The hundredths of a percent that the deal's reseller keeps of a product.
pub spec fn margin_on(name: Text, offered: Catalog, deal: Deal) -> Int {
  reseller_name = deal.reseller else return 0
  reseller = offered.reseller(reseller_name) else return 0
  (reseller.product_margins.get(name) else reseller.margin).units
}
