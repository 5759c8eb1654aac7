// A slow, plain model of a quote, which works in cents. It reads the library's input types, and
// must never call its code.
import deal_quote { Base, Concession, Deal, Listing, PerSeat, Percent, Product, Share }

// `reductions` are the parts of a requested total, and `credits` those of the credit.
pub data Model {
  listing: Listing,
  deal: Deal,
  reductions: Map<(Text, Int), Int> = Map(),
  credits: Map<(Text, Int), Int> = Map(),
}

// The deal

pub fn Model.product(self, name: Str) -> Product {
  @listing.products.first_where(product => product.name == name) else panic("it's listed")
}

pub fn Model.has_line(self, name: Str) -> Bool { @deal.lines.any(line => line.product == name) }

pub fn Model.lacks_every_source(self, name: Str) -> Bool {
  @product(name).pricing is :share(share) and not share.of.any(source => @has_line(source))
}

pub fn Model.lacks_a_source(self, name: Str) -> Bool {
  @product(name).pricing is :share(share) and not share.of.all(source => @has_line(source))
}

pub fn Model.seats(self, name: Str, year: Int) -> Int {
  order = @deal.lines.first_where(line => line.product == name) else return 0
  match @product(name).pricing {
    :per_seat(_) => (order.seats else panic("it has seats"))[year - 1]
    :share(share) => share.of.sum(source => @seats(source, year))
  }
}

fn Model.is_covered(self, name: Str, year: Int, concession: Concession) -> Bool {
  if concession.products is some(names) and not names.has(name) { return false }
  if concession.years is some(years) and not years.has(year) { return false }
  @product(name).discountable
}

pub fn is_credit(concession: Concession) -> Bool {
  concession.off is :amount(_) and concession.products is none and concession.years is none
}

// Each of the deal's products in each year.
pub fn Model.cells(self) -> List<(Text, Int)> {
  @deal.lines.flat_map(line => List.filled_by(@deal.years, at => (Text(line.product), at + 1)))
}

// The next line is always the deal's first remaining one that has no source among those remaining.
pub fn Model.schedule(self) -> List<Text> {
  var names = List<Text>(), remaining = @deal.lines.map(line => Text(line.product))
  while not remaining.is_empty() {
    next = remaining.find_where(name => {
      @product(name).pricing is not :share(share) or not share.of.any(one => remaining.has(one))
    })

    names.push(remaining.remove(next else panic("there's no cycle")))
  }

  names
}

// Prices

pub fn Model.price(self, name: Str, year: Int, step: Base) -> Int {
  if not @has_line(name) { return 0 }
  if step is :net {
    return max(
      @conceded(name, year) - (@reductions.get((Text(name), year)) else 0),
      @floor(name, year),
    )
  }

  @before_own_discounts(name, year, step)
}

pub fn Model.before_own_discounts(self, name: Str, year: Int, step: Base) -> Int {
  match @product(name).pricing {
    :per_seat(pricing) => @seats_price(name, pricing, year, step, 0)
    :share(share) => {
      first = Base.all.first_where(base => base == step or base == share.base) else never
      @share_of(name, share, share.percent, year, first)
    }
  }
}

// What a year's seats cost at this step, under the caps among the first `capping` concessions.
fn Model.seats_price(
  self,
  name: Str,
  pricing: PerSeat,
  year: Int,
  step: Base,
  capping: Int,
) -> Int {
  var total = 0
  for seat in 1..=@seats(name, year) {
    var price = pricing.price.units
    count = if pricing.break_mode is :graduated { seat } else { @seats(name, year) }
    for tier in pricing.breaks {
      if step is :standard | :net and count >= tier.from { price = tier.price.units }
    }

    for into in 2..=year {
      var rise = nearest(price, pricing.yearly_increase)
      for concession in @deal.concessions[..capping] {
        if concession.off is :increase_cap(cap) and @is_covered(name, into, concession) {
          rise = min(rise, price * cap.units / 10_000)
        }
      }

      if step is not :list { price += rise }
    }

    total += price
  }

  total
}

fn Model.share_of(self, name: Str, share: Share, percent: Percent, year: Int, step: Base) -> Int {
  if @seats(name, year) == 0 { return 0 }
  max(nearest(share.of.sum(source => @price(source, year, step)), percent), share.minimum.units)
}

pub fn Model.floor(self, name: Str, year: Int) -> Int {
  if not @product(name).discountable { return @before_own_discounts(name, year, :net) }
  match @product(name).pricing {
    :per_seat(pricing) => pricing.floor.units * @seats(name, year)
    :share(share) => @share_of(name, share, share.floor_percent, year, share.base)
  }
}

// A line's price under the caps among the first `count` concessions.
pub fn Model.capped(self, name: Str, year: Int, count: Int) -> Int {
  :per_seat(pricing) = @product(name).pricing else return @before_own_discounts(name, year, :net)
  @seats_price(name, pricing, year, :standard, count)
}

// The price that the first `count` concessions ask for, whatever the floor, before any credit.
pub fn Model.asked(self, name: Str, year: Int, count: Int) -> Int {
  var hundredths = 0, cents = 0
  for concession in @deal.concessions[..count] {
    if not @is_covered(name, year, concession) { continue }
    match concession.off {
      :percent(percent) => hundredths += percent.units
      :amount(amount) => if not is_credit(concession) { cents += amount.units }
      :increase_cap(_) | :extra_margin(_) => {}
    }
  }

  capped = @capped(name, year, @deal.concessions.size)
  capped - capped * hundredths / 10_000 - cents
}

pub fn Model.conceded(self, name: Str, year: Int) -> Int {
  max(@asked(name, year, @deal.concessions.size), @floor(name, year))
    - (@credits.get((Text(name), year)) else 0)
}

// Pays off the lines that are sold by the seat, one at a time, as far as their floors.
pub fn Model.credited(self) -> Model {
  var model = Model { ..self, credits: Map() }
  names = @schedule()
  for year in 1..=@deal.years {
    for name in names {
      if @product(name).pricing is :share(_) { continue }
      used = min(model.credit_left(), model.conceded(name, year) - model.floor(name, year))
      if used > 0 { model.credits[(name, year)] = used }
    }
  }

  model
}

pub fn Model.credit_left(self) -> Int {
  @deal.concessions.sum(one => if is_credit(one) and one.off is :amount(amount) {
    amount.units
  } else {
    0
  }) - @credits.values().sum()
}

pub fn Model.total(self, step: Base) -> Int {
  @cells().sum(((name, year)) => @price(name, year, step))
}

pub fn Model.catalog_margin(self, name: Str, year: Int) -> Int {
  reseller = @listing.resellers.first_where(one => one.name == @deal.reseller) else return 0
  nearest(@price(name, year, :net), reseller.product_margins.get(name) else reseller.margin)
}

// The extra margin that the first `count` concessions give.
pub fn Model.extra_margin(self, name: Str, year: Int, count: Int) -> Int {
  var hundredths = 0
  for concession in @deal.concessions[..count] {
    if concession.off is :extra_margin(points) and @is_covered(name, year, concession) {
      hundredths += points.units
    }
  }

  @price(name, year, :net) * hundredths / 10_000
}

// What a concession gives in the whole deal, after those before it and as far as the floors allow.
pub fn Model.amount(self, at: Int) -> Int {
  concession = @deal.concessions[at]
  if is_credit(concession) and concession.off is :amount(amount) { return amount.units }
  @cells().sum(((name, year)) => match concession.off {
    :increase_cap(_) => @capped(name, year, at) - @capped(name, year, at + 1)
    :extra_margin(_) => @extra_margin(name, year, at + 1) - @extra_margin(name, year, at)
    :percent(_) | :amount(_) => {
      floor = @floor(name, year)
      max(@asked(name, year, at), floor) - max(@asked(name, year, at + 1), floor)
    }
  })
}

fn nearest(cents: Int, percent: Percent) -> Int { (2 * cents * percent.units + 10_000) / 20_000 }

// A requested total

pub fn Model.wanted_total(self) -> Int { @deal.requested_total?.units else @highest_total() }

pub fn Model.highest_total(self) -> Int { Model { ..self, reductions: Map() }.total(:net) }

pub fn Model.lowest_total(self) -> Int {
  everything = @highest_total()
  Model { ..self, reductions: Map.of(@cells(), cell => (cell, everything)) }.total(:net)
}

const billion = 1_000_000_000

// Takes the same fraction of its conceded price off every line, as far as its floor allows.
fn Model.in_proportion(self, billionths: Int) -> Model {
  unspread = Model { ..self, reductions: Map() }
  reductions =
    Map.of(@cells(), cell => (cell, unspread.conceded(cell.0, cell.1) * billionths / billion))
  Model { ..self, reductions }
}

// The deepest spread in proportion that passes.
pub fn Model.furthest(self, passes: fn(Model) -> Bool) -> Model {
  var billionths = 0
  for bit in reverse 0..30 {
    tried = min(billionths + (1 << bit), billion)
    if passes(@in_proportion(tried)) { billionths = tried }
  }

  @in_proportion(billionths)
}

// For each line that's more than a cent from its proportional part of the spread, how many more.
pub fn Model.moves(self, wanted: Int) -> List<Int> {
  fair = @furthest(tried => tried.total(:net) >= wanted).reductions
  @cells()
    .map(((name, year)) => {
      part = min(fair[(name, year)], @conceded(name, year) - @floor(name, year))
      (@reductions[(name, year)] - part).abs() - 1
    })
    .filter(cents => cents > 0)
}

// Approval

// The position of the lowest level that may approve these prices, if any may.
pub fn Model.level(self) -> Int? {
  standard = @discountable_total(:standard)
  counted = standard - @discountable_total(:net) + @all_extra_margin() - @allowance()
  @listing.approvals.find_where(level => counted * 10_000 <= standard * level.up_to.units)
}

// The fewest hundredths of a percent that cover the discount.
pub fn Model.combined_discount(self) -> Int {
  standard = @discountable_total(:standard)
  counted = standard - @discountable_total(:net) + @all_extra_margin() - @allowance()
  var hundredths = 0
  while counted * 10_000 > standard * hundredths { hundredths += 1 }
  hundredths
}

pub fn Model.discountable_total(self, step: Base) -> Int {
  @cells()
    .filter(((name, _)) => @product(name).discountable)
    .sum(((name, year)) => @price(name, year, step))
}

pub fn Model.all_extra_margin(self) -> Int {
  @cells().sum(((name, year)) => @extra_margin(name, year, @deal.concessions.size))
}

pub fn Model.allowance(self) -> Int {
  @rounded_lines().count(((name, _)) => @product(name).discountable)
}

pub fn Model.rounded_lines(self) -> List<(Text, Int)> {
  @cells().filter(((name, year)) => {
    @product(name).pricing is :share(share)
      and share.base is :net
      and @price(name, year, :standard) > 0
  })
}

// Faults in the deal itself

pub type Fault = no_source | repeat(name: Text) | broken_floor | credit_left(cents: Int)

// The one that the deal is refused for, among those that a random deal can have.
pub fn Model.first_fault(self) -> Fault? {
  if @deal.lines.any(line => @lacks_every_source(line.product)) { return :no_source }
  if @repeated() is some(name) { return :repeat(name) }
  count = @deal.concessions.size
  if @cells().any(((name, year)) => @asked(name, year, count) < @floor(name, year)) {
    return :broken_floor
  }

  if @credit_left() != 0 { :credit_left(@credit_left()) } else { none }
}

// The name of the first concession that repeats an earlier one.
fn Model.repeated(self) -> Text? {
  terms = @deal.concessions.map(one => {
    (
      one.name,
      one.off,
      one.products.map(names => Set.of(names)),
      one.years.map(years => Set.of(years)),
    )
  })

  for at, one in terms {
    if terms[..at].has(one) { return one.0 }
  }

  none
}
