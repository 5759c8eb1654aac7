// Takes each line of one year from its list price down to the vendor's proceeds.
import json { Json }
import ./catalog { Base }
import ./concessions { Discount }
import ./money { Money, Portion, Rate }
import ./rules
import ./seats { SeatPrices, Seats }

// One line of a deal in one year, with all that's needed to price it.
pub data Item {
  basis: Basis,
  is_discountable: Bool = true,
  cap_saving: Money = 0,
  discount: Discount = Discount {},
  credit: Money = 0,    // its part of the deal's credit
  margin: Portion = 0,  // the reseller's percentage in the catalog
  points: Rate = 0,     // of extra margin, on top of that
}
  where cap_saving == 0
      or (is_discountable
        and basis is :seats(prices)
        and cap_saving <= prices.standard - prices.floor),
    points <= 100 - margin

pub type Basis = seats(SeatPrices) | share(YearShare)

// `sources` are the positions of the year's items that it's priced from.
pub data YearShare {
  percent: Rate,
  sources: List<Size>,
  base: Base,
  floor_percent: Rate = 0,
  minimum: Money = 0,
} where floor_percent <= percent

pub fn Item.seats(self) -> Seats? {
  if @basis is :seats(prices) { prices.seats } else { none }
}

pub fn Item.base(self) -> Base? {
  if @basis is :share(share) { share.base } else { none }
}

// An item's price after each step, or the total of several items' prices.
pub type Prices {
  pub readonly list: Money,          // at the first year's list price
  pub readonly increased: Money,     // after the yearly increases
  pub readonly standard: Money,      // after the volume breaks: the price if nothing were conceded
  pub readonly opening: Money,       // after the discounts on its sources, if its base is `net`
  pub readonly capped: Money,        // after the caps on its yearly increases
  pub readonly conceded: Money,      // after its own percentages and amounts, and any credit
  pub readonly net: Money,           // after its part of a requested total: what the customer pays
  pub readonly floor: Money,         // the least that `net` may be
  pub readonly extra_margin: Money,  // what's conceded to the reseller
  pub readonly margin: Money,        // all that the reseller keeps, with the extra margin
  pub readonly proceeds: Money,      // what the vendor keeps
}
  claim @floor <= @net <= @conceded <= @capped <= @opening
  claim @extra_margin <= @margin
  claim @margin + @proceeds == @net

pub Prices is Json

pub spec fn Prices.is_sum_of(self, all: [Prices]) -> Bool {
  @list.units == all.sum(prices => prices.list.units)
    and @increased.units == all.sum(prices => prices.increased.units)
    and @standard.units == all.sum(prices => prices.standard.units)
    and @opening.units == all.sum(prices => prices.opening.units)
    and @capped.units == all.sum(prices => prices.capped.units)
    and @conceded.units == all.sum(prices => prices.conceded.units)
    and @net.units == all.sum(prices => prices.net.units)
    and @floor.units == all.sum(prices => prices.floor.units)
    and @extra_margin.units == all.sum(prices => prices.extra_margin.units)
    and @margin.units == all.sum(prices => prices.margin.units)
    and @proceeds.units == all.sum(prices => prices.proceeds.units)
}

pub fn total(all: [Prices]) -> Prices {
  claim if succeeds { result.is_sum_of(all) }

  var sum = Prices {
    list: 0,
    increased: 0,
    standard: 0,
    opening: 0,
    capped: 0,
    conceded: 0,
    net: 0,
    floor: 0,
    extra_margin: 0,
    margin: 0,
    proceeds: 0,
  }

  for prices in all { sum = sum.plus(prices) }

  sum
}

fn Prices.plus(self, other: Prices) -> Prices {
  Prices {
    list: money.add(@list, other.list),
    increased: money.add(@increased, other.increased),
    standard: money.add(@standard, other.standard),
    opening: money.add(@opening, other.opening),
    capped: money.add(@capped, other.capped),
    conceded: money.add(@conceded, other.conceded),
    net: money.add(@net, other.net),
    floor: money.add(@floor, other.floor),
    extra_margin: money.add(@extra_margin, other.extra_margin),
    margin: money.add(@margin, other.margin),
    proceeds: money.add(@proceeds, other.proceeds),
  }
}

// Prices items that are in order, with each after its sources. Each also gets its reduction, which
// is its part of a requested total, as far as its floor allows.
pub fn price_year(items: [Item], reductions: [Money]) -> List<Prices> {
  require reductions.size == items.size
  require every at in 0..items.size { has_sources_before(items[at], at) }

  claim if succeeds { are_prices_of(result, items) }
  claim if succeeds {
    every at, prices in result { takes_its_reduction(prices, reductions[at]) }
  }

  var year = List<Prices>()
  for at, item in items { year.push(price_item(item, reductions[at], year)) }

  year
}

fn has_sources_before(item: Item, position: Int) -> Bool {
  item.basis is not :share(share) or share.sources.all(source => source < position)
}

fn price_item(item: Item, reduction: Money, earlier: [Prices]) -> Prices {
  require has_sources_before(item, earlier.size)

  claim if succeeds { follows_its_base(item, result, earlier) }
  claim if succeeds { keeps_its_floor(item, result, earlier) }
  claim if succeeds {
    takes_its_discount(item, result) and takes_its_reduction(result, reduction)
  }

  claim if succeeds { pays_its_margin(item, result) }

  start = item.basis.start(earlier)
  floor = if item.is_discountable { start.floor } else { start.opening }
  capped = start.opening - item.cap_saving
  conceded = max(capped - item.discount.off(capped) - item.credit, floor)
  net = max(conceded - reduction, floor)
  extra_margin = concessions.extra_margin(net, item.points)
  margin = money.share(net, item.margin) + extra_margin
  Prices {
    list: start.list,
    increased: start.increased,
    standard: start.standard,
    opening: start.opening,
    capped,
    conceded,
    net,
    floor,
    extra_margin,
    margin,
    proceeds: net - margin,
  }
}

// An item's prices before its own discounts.
data Start { list: Money, increased: Money, standard: Money, opening: Money, floor: Money }

fn Basis.start(self, earlier: [Prices]) -> Start {
  match self {
    :seats(seats) => Start {
      list: seats.list,
      increased: seats.increased,
      standard: seats.standard,
      opening: seats.standard,
      floor: seats.floor,
    }
    :share(share) => Start {
      list: share.price(share.percent, :list, earlier),
      increased: share.price(share.percent, :increased, earlier),
      standard: share.price(share.percent, :standard, earlier),
      opening: share.price(share.percent, :net, earlier),
      floor: share.price(share.floor_percent, :net, earlier),
    }
  }
}

// A share goes through each step along with its sources, until it reaches its base.
fn YearShare.price(self, rate: Rate, step: Base, earlier: [Prices]) -> Money {
  require @sources.all(source => source < earlier.size)

  claim if succeeds {
    result.units == share_cents(self, rate, rules.first_of(step, @base), earlier)
  }

  followed = if Int(step) < Int(@base) { step } else { @base }
  base = money.total(@sources.map(source => earlier[source].after(followed)))
  max(money.share(base, rate), @minimum)
}

fn Prices.after(self, step: Base) -> Money {
  match step {
    :list => @list
    :increased => @increased
    :standard => @standard
    :net => @net
  }
}

// Whether each of these is what the item's basis, discount and margin call for.
pub spec fn are_prices_of(year: [Prices], items: [Item]) -> Bool {
  year.size == items.size and every at in 0..items.size {
    follows_its_base(items[at], year[at], year[..at])
      and keeps_its_floor(items[at], year[at], year[..at])
      and takes_its_discount(items[at], year[at])
      and pays_its_margin(items[at], year[at])
  }
}

pub spec fn follows_its_base(item: Item, prices: Prices, earlier: [Prices]) -> Bool {
  match item.basis {
    :seats(seats) => prices.list == seats.list
      and prices.increased == seats.increased
      and prices.standard == seats.standard
      and prices.opening == seats.standard
    :share(share) => prices.list.units == share_cents(share, share.percent, :list, earlier)
      and prices.increased.units
        == share_cents(share, share.percent, rules.first_of(:increased, share.base), earlier)
      and prices.standard.units
        == share_cents(share, share.percent, rules.first_of(:standard, share.base), earlier)
      and prices.opening.units == share_cents(share, share.percent, share.base, earlier)
  }
}

pub spec fn keeps_its_floor(item: Item, prices: Prices, earlier: [Prices]) -> Bool {
  floor = match item.basis {
    :seats(seats) => seats.floor.units
    :share(share) => share_cents(share, share.floor_percent, share.base, earlier)
  }

  prices.net.units >= floor
    and prices.floor.units == (if item.is_discountable { floor } else { prices.opening.units })
}

pub spec fn takes_its_discount(item: Item, prices: Prices) -> Bool {
  capped = prices.capped.units
  capped == prices.opening.units - item.cap_saving.units
    and prices.conceded.units
      == max(capped - item.discount.cents_off(capped) - item.credit.units, prices.floor.units)
}

pub spec fn fits_its_discount(item: Item, prices: Prices) -> Bool {
  prices.capped.units - item.discount.cents_off(prices.capped.units) >= prices.floor.units
}

pub spec fn takes_its_reduction(prices: Prices, reduction: Money) -> Bool {
  prices.net.units == max(prices.conceded.units - reduction.units, prices.floor.units)
}

pub spec fn pays_its_margin(item: Item, prices: Prices) -> Bool {
  prices.extra_margin.units == prices.net.units * item.points.units / 10_000
    and prices.margin.units
      == money.exact_share(prices.net.units, item.margin) + prices.extra_margin.units
}

pub spec fn share_cents(share: YearShare, rate: Rate, step: Base, earlier: [Prices]) -> Int {
  opaque

  base = share.sources.sum(source => rules.cents_at(earlier.get(source), step))
  max(money.exact_share(base, rate), share.minimum.units)
}
