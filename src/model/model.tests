// Compares whole quotes with a slow model, which works in cents and shares no code with them.
import deal_quote {
  Base, BeyondApproval, Break, Concession, Deal, DealError, Ladder, Level, Line, Listing, Name, Off,
  Order, PerSeat, Percent, Pricing, Product, Quote, Reseller, Seats, Share, SpreadError, Usd,
}
import random
import ./library

// `extras` are the parts of a requested total, and `credits` those of the credit.
data Model {
  listing: Listing,
  deal: Deal,
  extras: Map<(Text, Int), Int> = Map(),
  credits: Map<(Text, Int), Int> = Map(),
}

fn nearest(cents: Int, percent: Percent) -> Int { (2 * cents * percent.units + 10_000) / 20_000 }

fn Model.product(self, name: Str) -> Product {
  @listing.products.first_where(product => product.name == name) else panic("it's listed")
}

fn Model.has_line(self, name: Str) -> Bool { @deal.lines.any(line => line.product == name) }

fn Model.lacks_every_source(self, name: Str) -> Bool {
  @product(name).pricing is :share(share) and not share.of.any(source => @has_line(source))
}

fn Model.lacks_a_source(self, name: Str) -> Bool {
  @product(name).pricing is :share(share) and not share.of.all(source => @has_line(source))
}

fn Model.seats(self, name: Str, year: Int) -> Int {
  order = @deal.lines.first_where(line => line.product == name) else return 0
  match @product(name).pricing {
    :per_seat(_) => (order.seats else panic("it has seats"))[year - 1]
    :share(share) => share.of.sum(source => @seats(source, year))
  }
}

fn Model.price(self, name: Str, year: Int, step: Base) -> Int {
  if not @has_line(name) { return 0 }
  if step is :net {
    return max(@conceded(name, year) - (@extras.get((Text(name), year)) else 0), @floor(name, year))
  }

  @before_own_discounts(name, year, step)
}

fn Model.before_own_discounts(self, name: Str, year: Int, step: Base) -> Int {
  match @product(name).pricing {
    :per_seat(pricing) => @seats_price(name, pricing, year, step, 0)
    :share(share) => {
      first = Base.all.first_where(base => base == step or base == share.base) else never
      @share_of(name, share, share.percent, year, first)
    }
  }
}

// What a year's seats cost at this step, under the caps among the first `capping` concessions.
fn Model.seats_price(
  self,
  name: Str,
  pricing: PerSeat,
  year: Int,
  step: Base,
  capping: Int,
) -> Int {
  var total = 0
  for seat in 1..=@seats(name, year) {
    var price = pricing.price.units
    count = if pricing.break_mode is :graduated { seat } else { @seats(name, year) }
    for tier in pricing.breaks {
      if step is :standard | :net and count >= tier.from { price = tier.price.units }
    }

    for into in 2..=year {
      var rise = nearest(price, pricing.yearly_increase)
      for concession in @deal.concessions[..capping] {
        if concession.off is :increase_cap(cap) and @is_covered(name, into, concession) {
          rise = min(rise, price * cap.units / 10_000)
        }
      }

      if step is not :list { price += rise }
    }

    total += price
  }

  total
}

// A line's price under the caps among the first `count` concessions.
fn Model.capped(self, name: Str, year: Int, count: Int) -> Int {
  :per_seat(pricing) = @product(name).pricing else return @before_own_discounts(name, year, :net)
  @seats_price(name, pricing, year, :standard, count)
}

fn Model.is_covered(self, name: Str, year: Int, concession: Concession) -> Bool {
  if concession.products is some(names) and not names.has(name) { return false }
  if concession.years is some(years) and not years.has(year) { return false }
  @product(name).discountable
}

fn Model.share_of(self, name: Str, share: Share, percent: Percent, year: Int, step: Base) -> Int {
  if @seats(name, year) == 0 { return 0 }
  max(nearest(share.of.sum(source => @price(source, year, step)), percent), share.minimum.units)
}

fn Model.floor(self, name: Str, year: Int) -> Int {
  if not @product(name).discountable { return @before_own_discounts(name, year, :net) }
  match @product(name).pricing {
    :per_seat(pricing) => pricing.floor.units * @seats(name, year)
    :share(share) => @share_of(name, share, share.floor_percent, year, share.base)
  }
}

// The price that the first `count` concessions ask for, whatever the floor, before any credit.
fn Model.asked(self, name: Str, year: Int, count: Int) -> Int {
  var hundredths = 0, cents = 0
  for concession in @deal.concessions[..count] {
    if not @is_covered(name, year, concession) { continue }
    match concession.off {
      :percent(percent) => hundredths += percent.units
      :amount(amount) => if not is_credit(concession) { cents += amount.units }
      :increase_cap(_) | :extra_margin(_) => {}
    }
  }

  capped = @capped(name, year, @deal.concessions.size)
  capped - capped * hundredths / 10_000 - cents
}

// The extra margin that the first `count` concessions give.
fn Model.extra_margin(self, name: Str, year: Int, count: Int) -> Int {
  var hundredths = 0
  for concession in @deal.concessions[..count] {
    if concession.off is :extra_margin(points) and @is_covered(name, year, concession) {
      hundredths += points.units
    }
  }

  @price(name, year, :net) * hundredths / 10_000
}

fn Model.all_extra_margin(self) -> Int {
  @cells().sum(((name, year)) => @extra_margin(name, year, @deal.concessions.size))
}

fn Model.conceded(self, name: Str, year: Int) -> Int {
  max(@asked(name, year, @deal.concessions.size), @floor(name, year))
    - (@credits.get((Text(name), year)) else 0)
}

fn is_credit(concession: Concession) -> Bool {
  concession.off is :amount(_) and concession.products is none and concession.years is none
}

// The name of the first concession that repeats an earlier one.
fn Model.repeated(self) -> Text? {
  terms = @deal.concessions.map(one => {
    (
      one.name,
      one.off,
      one.products.map(names => Set.of(names)),
      one.years.map(years => Set.of(years)),
    )
  })

  for at, one in terms {
    if terms[..at].has(one) { return one.0 }
  }

  none
}

fn Model.credit_left(self) -> Int {
  @deal.concessions.sum(one => if is_credit(one) and one.off is :amount(amount) {
    amount.units
  } else {
    0
  }) - @credits.values().sum()
}

// The next line is always the deal's first remaining one that has no source among those remaining.
fn Model.schedule(self) -> List<Text> {
  var names = List<Text>(), remaining = @deal.lines.map(line => Text(line.product))
  while not remaining.is_empty() {
    next = remaining.find_where(name => {
      @product(name).pricing is not :share(share) or not share.of.any(one => remaining.has(one))
    })

    names.push(remaining.remove(next else panic("there's no cycle")))
  }

  names
}

// Pays off the lines that are sold by the seat, one at a time, as far as their floors.
fn Model.credited(self) -> Model {
  var model = Model { ..self, credits: Map() }
  names = @schedule()
  for year in 1..=@deal.years {
    for name in names {
      if @product(name).pricing is :share(_) { continue }
      used = min(model.credit_left(), model.conceded(name, year) - model.floor(name, year))
      if used > 0 { model.credits[(name, year)] = used }
    }
  }

  model
}

// What a concession gives in the whole deal, after those before it and as far as the floors allow.
fn Model.amount(self, at: Int) -> Int {
  concession = @deal.concessions[at]
  if is_credit(concession) and concession.off is :amount(amount) { return amount.units }
  @cells().sum(((name, year)) => match concession.off {
    :increase_cap(_) => @capped(name, year, at) - @capped(name, year, at + 1)
    :extra_margin(_) => @extra_margin(name, year, at + 1) - @extra_margin(name, year, at)
    :percent(_) | :amount(_) => {
      floor = @floor(name, year)
      max(@asked(name, year, at), floor) - max(@asked(name, year, at + 1), floor)
    }
  })
}

fn Model.cells(self) -> List<(Text, Int)> {
  @deal.lines.flat_map(line => List.filled_by(@deal.years, at => (Text(line.product), at + 1)))
}

fn Model.total(self, step: Base) -> Int { @cells().sum(((name, year)) => @price(name, year, step)) }

fn Model.rounded_lines(self) -> List<(Text, Int)> {
  @cells().filter(((name, year)) => {
    @product(name).pricing is :share(share)
      and share.base is :net
      and @price(name, year, :standard) > 0
  })
}

fn Model.allowance(self) -> Int {
  @rounded_lines().count(((name, _)) => @product(name).discountable)
}

fn Model.discountable_total(self, step: Base) -> Int {
  @cells()
    .filter(((name, _)) => @product(name).discountable)
    .sum(((name, year)) => @price(name, year, step))
}

// Which lines take the odd cents is the library's choice, and the model checks all that follows.
fn Model.spread_as(self, priced: Quote) -> Model {
  var extras = Map<(Text, Int), Int>()
  for year in priced.years {
    for line in year.lines {
      extras[(line.product, year.year)] = (line.prices.conceded - line.prices.net).units
    }
  }

  Model { ..self, extras }
}

// The prices that this total is spread to, whoever may approve them.
fn Model.at_total(self, total: Int) -> Model {
  priced = library.spread_to(@listing, @deal, total)
  spread_out = @spread_as(priced)
  spread_out.expect_lines(priced)
  expect spread_out.total(:net) == total
  spread_out
}

// The position of the lowest level that may approve these prices, if any may.
fn Model.level(self) -> Int? {
  standard = @discountable_total(:standard)
  counted = standard - @discountable_total(:net) + @all_extra_margin() - @allowance()
  @listing.approvals.find_where(level => counted * 10_000 <= standard * level.up_to.units)
}

// The fewest hundredths of a percent that cover the discount.
fn Model.combined_discount(self) -> Int {
  standard = @discountable_total(:standard)
  counted = standard - @discountable_total(:net) + @all_extra_margin() - @allowance()
  var hundredths = 0
  while counted * 10_000 > standard * hundredths { hundredths += 1 }
  hundredths
}

fn Model.expect_lines(self, priced: Quote) {
  expect priced.years.map(year => year.year) == List.filled_by(@deal.years, at => at + 1)
  for year in priced.years {
    expect year.lines.map(line => line.product) == @schedule()
    for line in year.lines { @expect_line(line, year.year) }
  }
}

fn Model.expect_line(self, line: Line, year: Int) {
  (name, prices) = (line.product, line.prices)
  match @product(name).pricing {
    :per_seat(_) => expect line.seats == @seats(name, year) and line.base is none
    :share(share) => expect line.seats is none and line.base == share.base
  }

  expect [prices.list, prices.increased, prices.standard, prices.net].map(price => price.units)
    == Base.all.map(step => @price(name, year, step))
  expect prices.opening.units == @before_own_discounts(name, year, :net)
  expect prices.capped.units == @capped(name, year, @deal.concessions.size)
  expect prices.conceded.units == @conceded(name, year)
  expect prices.floor.units == @floor(name, year)
  margin: Percent = if @deal.reseller is none { 0 } else if name == "p1" { 3.33 } else { 17.5 }
  extra_margin = @extra_margin(name, year, @deal.concessions.size)
  expect prices.extra_margin.units == extra_margin
  expect prices.proceeds.units
    == prices.net.units - nearest(prices.net.units, margin) - extra_margin
}

fn Model.expect_concessions(self, priced: Quote) {
  var expected =
    List.filled_by(@deal.concessions.size, at => (Text(@deal.concessions[at].name), @amount(at)))

  if @deal.requested_total is not none {
    expected.push(("requested total", @extras.values().sum()))
  }

  expect priced.concessions.map(granted => (granted.name, granted.amount.units)) == expected
}

const billion = 1_000_000_000

// Takes the same fraction of its conceded price off every line, as far as its floor allows.
fn Model.in_proportion(self, billionths: Int) -> Model {
  unspread = Model { ..self, extras: Map() }
  extras =
    Map.of(@cells(), cell => (cell, unspread.conceded(cell.0, cell.1) * billionths / billion))
  Model { ..self, extras }
}

// The deepest spread in proportion that passes.
fn Model.furthest(self, passes: fn(Model) -> Bool) -> Model {
  var billionths = 0
  for bit in reverse 0..30 {
    tried = min(billionths + (1 << bit), billion)
    if passes(@in_proportion(tried)) { billionths = tried }
  }

  @in_proportion(billionths)
}

// For each line that's more than a cent from its proportional part of the spread, how many more.
fn Model.moves(self, wanted: Int) -> List<Int> {
  fair = @furthest(tried => tried.total(:net) >= wanted).extras
  @cells()
    .map(((name, year)) => {
      part = min(fair[(name, year)], @conceded(name, year) - @floor(name, year))
      (@extras[(name, year)] - part).abs() - 1
    })
    .filter(cents => cents > 0)
}

fn random_pricing(edit rng: random.Rng, earlier: [Name]) -> Pricing {
  of = earlier.filter(_ => rng.below(2) == 0)
  if not of.is_empty() {
    percent = rng.below(6000)
    return :share(Share {
      percent: Percent.units(percent),
      of,
      base: rng.choice([Base.list, :increased, :standard, :net, :net]) else never,
      floor_percent: Percent.units(percent * rng.below(90) / 100),
      minimum: Usd.units(rng.below(2) * rng.below(3000)),
    })
  }

  price = 1000 + rng.below(9000)
  :per_seat(PerSeat {
    price: Usd.units(price),
    floor: Usd.units(price * rng.below(81) / 100),
    yearly_increase: Percent.units(rng.below(1000)),
    breaks: [
      Break { from: 1 + rng.below(4), price: Usd.units(price * 9 / 10) },
      Break { from: 5 + rng.below(4), price: Usd.units(price * 8 / 10) },
    ],
    break_mode: if rng.below(2) == 0 { :all_seats } else { :graduated },
  })
}

fn random_concession(edit rng: random.Rng, discountable: [Name], years: Int) -> Concession {
  name: Name = "offer {rng.below(100)}"
  percent = Off.percent(Percent.units(rng.below(1200)))
  product = rng.choice(discountable) else return Concession { name, off: percent }
  year = 1 + rng.below(years)
  match rng.below(4) {
    0 => Concession { name, off: percent }
    1 => Concession { name, off: percent, products: [product] }
    2 => Concession { name, off: percent, years: [year] }
    else => Concession {
      name,
      off: :amount(Usd.units(rng.below(500))),
      products: [product],
      years: [year],
    }
  }
}

// Which kinds of concession a random deal may have.
type Kinds = discounts | all_four | with_credits

fn random_model(edit rng: random.Rng, kinds: Kinds) -> Model {
  var model = random_discounted_model(edit rng)
  if kinds is :discounts { return model }
  for _ in 0..1 + rng.below(4) {
    concession = model.random_cap_or_points(edit rng)
    model.deal.concessions.insert(rng.below(model.deal.concessions.size + 1), concession)
  }

  if kinds is :all_four { return model }
  for _ in 0..1 + rng.below(2) {
    concession = model.random_credit(edit rng)
    model.deal.concessions.insert(rng.below(model.deal.concessions.size + 1), concession)
  }

  model.credited()
}

// Up to about half of what the floors leave, so that most credits fit and many carry on.
fn Model.random_credit(self, edit rng: random.Rng) -> Concession {
  room = @cells().sum(((name, year)) => @conceded(name, year) - @floor(name, year))
  Concession { name: "credit {rng.below(100)}", off: :amount(Usd.units(rng.below(room / 2 + 2))) }
}

fn Model.random_cap_or_points(self, edit rng: random.Rng) -> Concession {
  figure = Percent.units(rng.below(700))
  is_cap = @deal.reseller is none or rng.below(2) == 0
  @random_scope(edit rng, if is_cap { :increase_cap(figure) } else { :extra_margin(figure) })
}

fn Model.random_scope(self, edit rng: random.Rng, off: Off) -> Concession {
  var concession = Concession { name: "term {rng.below(100)}", off }
  names = @nameable_by(off).filter(_ => rng.below(3) == 0)
  if not names.is_empty() { concession.products = names }
  years = List.filled_by(@deal.years, at => at + 1).filter(_ => rng.below(3) == 0)
  if not years.is_empty() { concession.years = years }
  concession
}

// The deal's products that this kind of concession may name.
fn Model.nameable_by(self, off: Off) -> List<Name> {
  @deal.lines.map(line => line.product).filter(name => {
    @product(name).discountable
      and not (off is :increase_cap(_) and @product(name).pricing is :share(_))
  })
}

fn random_discounted_model(edit rng: random.Rng) -> Model {
  years = 1 + rng.below(3)
  var products = List<Product>(), lines = List<Order>()
  for number in 0..2 + rng.below(5) {
    pricing = random_pricing(edit rng, products.map(product => product.name))
    product = Product { name: "p{number}", pricing, discountable: rng.below(3) > 0 }
    products.push(product)

    // A deal leaves some products out, and now and then keeps a share that has nothing behind it.
    if number > 0 and rng.below(4) == 0 { continue }
    match pricing {
      :per_seat(_) => {
        seats: List<Seats> = List.filled_by(years, _ => rng.below(10))
        lines.push(Order { product: product.name, seats })
      }
      :share(share) => if lines.any(line => share.of.has(line.product)) or rng.below(4) == 0 {
        lines.push(Order { product: product.name })
      }
    }
  }

  rng.shuffle(edit products)
  rng.shuffle(edit lines)
  discountable = products
    .filter(product => product.discountable and lines.any(line => line.product == product.name))
    .map(product => product.name)
  concessions = List.filled_by(rng.below(4), _ => random_concession(edit rng, discountable, years))
  north = Reseller { name: "north", margin: 17.5, product_margins: Map.of_pairs([("p1", 3.33)]) }
  approvals: Ladder = [
    Level { name: "rep", up_to: 5 },
    Level { name: "manager", up_to: 20 },
    Level { name: "cfo", up_to: 50 },
  ]

  Model {
    listing: Listing { products, approvals, resellers: [north] },
    deal: Deal {
      years,
      lines,
      concessions,
      reseller: if rng.below(2) == 0 { "north" } else { none },
    },
  }
}

// Quotes a random deal, checks the answer against the model, and says how it ended.
fn compare(seed: Int, kinds: Kinds) -> Text {
  var rng = random.new(seed)
  model = random_model(edit rng, kinds)
  compare_with(model, edit rng)
}

fn compare_with(take model: Model, edit rng: random.Rng) -> Text {
  if model.deal.lines.any(line => model.lacks_every_source(line.product)) {
    _ = library.quote(model.listing, model.deal) catch DealError(:no_source(name)) {
      expect model.has_line(name) and model.lacks_every_source(name)
      return "no source"
    }

    panic("a share was quoted with none of its sources")
  }

  if model.repeated() is some(name) {
    expect library.outcome(model.listing, model.deal)
      == "{name} is listed twice, with the same terms"
    return "repeated"
  }

  breaks_a_floor = model.cells().any(((name, year)) => {
    model.asked(name, year, model.deal.concessions.size) < model.floor(name, year)
  })

  highest = model.total(:net)
  lowest = Model { ..model, extras: Map.of(model.cells(), cell => (cell, highest)) }.total(:net)
  var wanted = highest
  if rng.below(3) > 0 {
    wanted = max(lowest - 100 + rng.below(highest - lowest + 200), 0)
    model.deal.requested_total = Usd.units(wanted)
  }

  priced = library.quote(model.listing, model.deal) catch e {
    expect breaks_a_floor == (e is DealError(:below_floor(_, _, _)))
    expect (model.credit_left() > 0 and not breaks_a_floor) == (e is DealError(:credit_left(_)))
    match e {
      DealError(:below_floor(_, _, _)) => {}
      DealError(:credit_left(left)) => {
        expect left.units == model.credit_left()
        return "credit left"
      }
      SpreadError(:too_low(least)) => expect wanted < lowest and least.units == lowest
      SpreadError(:too_high(most)) => expect wanted > highest and most.units == highest
      SpreadError(:not_exact(below, above)) => {
        expect lowest <= below.units < wanted < above.units <= highest
        expect model.rounded_lines().size > 0
        expect [below, above].all(offer => model.at_total(offer.units).level() is not none)
        return "not exact"
      }
      SpreadError(:not_exact_at_limit(above)) => {
        expect lowest < wanted < above.units <= highest
        expect model.rounded_lines().size > 0 and model.at_total(above.units).level() is not none
        (lower, higher) = library.totals_around(model.listing, model.deal, wanted)
        expect model.at_total(lower).level() is none and higher == above.units
        return "not exact"
      }
      BeyondApproval(beyond) => {
        (lower, higher) = library.totals_around(model.listing, model.deal, wanted)
        expect [lower, higher].all(total => model.at_total(total).level() is none)
        expect beyond.highest.name == "cfo"
        expect beyond.combined_discount.units == model.at_total(higher).combined_discount()
      }
      else => panic("the deal is valid, but: {e}")
    }

    return "refused"
  }

  model = model.spread_as(priced)
  expect not breaks_a_floor and model.credit_left() == 0
  model.expect_lines(priced)
  expect priced.total.net.units == wanted and model.total(:net) == wanted
  expect model.level() is some(at) and model.listing.approvals[at].name == priced.approval.level
  expect priced.approval.combined_discount.units == model.combined_discount()
  expect priced.approval.allowance.units == model.allowance()
  expect priced.approval.discountable_standard.units == model.discountable_total(:standard)
  expect priced.approval.discountable_net.units == model.discountable_total(:net)
  expect priced.approval.extra_margin.units == model.all_extra_margin()
  model.expect_concessions(priced)
  expect priced.concessions.sum(granted => granted.amount)
    == priced.total.opening - priced.total.net + priced.total.extra_margin

  // Only a share of net prices can make the spread jump past a total, and so call for a move.
  moves = model.moves(wanted)
  expect moves.size <= 2 and moves.all(cents => cents <= 100)
  expect moves.is_empty() or model.rounded_lines().size > 0
  if not moves.is_empty() { return "quoted with a move" }
  if model.deal.lines.any(line => model.lacks_a_source(line.product)) {
    "quoted without a source"
  } else {
    "quoted"
  }
}

test "a quote agrees with the model" (seed: u32) { _ = compare(seed, each(Kinds.all)) }

test "most of the model's deals get a quote" {
  set_time_limit(120s)
  var endings = Map<Text, Int>()
  for seed in 0..3000 { endings.increment(compare(seed, :discounts)) }
  expect endings == Map.of_pairs([
    ("quoted", 1681),
    ("quoted without a source", 389),
    ("quoted with a move", 9),
    ("refused", 842),
    ("no source", 69),
    ("not exact", 10),
  ])
}

test "most of the model's deals with caps or extra margin get a quote" {
  set_time_limit(120s)
  var endings = Map<Text, Int>()
  for seed in 0..2000 { endings.increment(compare(seed, :all_four)) }
  expect endings == Map.of_pairs([
    ("quoted", 1086),
    ("quoted without a source", 255),
    ("quoted with a move", 5),
    ("refused", 594),
    ("no source", 56),
    ("not exact", 4),
  ])
}

test "the model's deals with credits end in every way" {
  set_time_limit(120s)
  var endings = Map<Text, Int>()
  for seed in 0..2000 { endings.increment(compare(seed, :with_credits)) }
  expect endings == Map.of_pairs([
    ("quoted", 740),
    ("quoted without a source", 152),
    ("quoted with a move", 2),
    ("refused", 619),
    ("credit left", 428),
    ("no source", 56),
    ("not exact", 3),
  ])
}

// A copy of a concession, with one of its four parts drawn again, or its lists written another way.
fn Model.lookalike(self, edit rng: random.Rng, one: Concession) -> Concession {
  way = rng.below(5)
  if way == 0 { return Concession { ..one, name: "other {one.name}" } }
  if way == 1 {
    // A percentage of the same figure is a repeat only of a percentage.
    hundredths = match one.off {
      :percent(figure) | :increase_cap(figure) | :extra_margin(figure) => figure.units
      :amount(amount) => amount.units % 1000
    }

    return Concession { ..one, off: :percent(Percent.units(hundredths + rng.below(2))) }
  }

  if one.off is :amount(_) { return one }
  drawn = @random_scope(edit rng, one.off)
  match way {
    2 => Concession { ..one, products: drawn.products }
    3 => Concession { ..one, years: drawn.years }
    else => {
      var again = one
      if one.products is some(names) { again.products = names.reversed() + names }
      if one.years is some(years) { again.years = years.reversed() + years }
      again
    }
  }
}

test "a concession that looks like another is refused just if it's a repeat" {
  set_time_limit(120s)
  var rng = random.new(1), endings = Map<Text, Int>()
  for _ in 0..1000 {
    var model = random_model(edit rng, :with_credits)
    again = model.lookalike(edit rng, rng.choice(model.deal.concessions) else panic("it has some"))
    model.deal.concessions.insert(rng.below(model.deal.concessions.size + 1), again)
    endings.increment(compare_with(model.credited(), edit rng))
  }

  expect endings["repeated"] > 100 and endings["quoted"] > 100
}

// Two concessions that together concede what this one does, divided by year, by product or by size.
fn Model.divide(self, edit rng: random.Rng, concession: Concession) -> List<Concession> {
  names = concession.products else @nameable_by(concession.off)
  years = concession.years else List.filled_by(@deal.years, at => at + 1)
  way = if is_credit(concession) { 2 } else { rng.below(3) }  // A credit has only its size.
  if way == 0 and years.size > 1 {
    return [years[..1], years[1..]].map(part => Concession { ..concession, years: copy part })
  }

  if way == 1 and names.size > 1 {
    return [names[..1], names[1..]].map(part => Concession { ..concession, products: copy part })
  }

  parts: List<Off> = match concession.off {
    :percent(percent) => {
      first = Percent.units(rng.below(percent.units + 1))
      [:percent(first), :percent(percent - first)]
    }
    :amount(amount) => {
      first = Usd.units(rng.below(amount.units + 1))
      [:amount(first), :amount(amount - first)]
    }
    :extra_margin(points) => {
      first = Percent.units(rng.below(points.units + 1))
      [:extra_margin(first), :extra_margin(points - first)]
    }
    :increase_cap(cap) => [
      :increase_cap(cap),
      :increase_cap(max(cap, Percent.units(rng.below(1000)))),
    ]
  }

  parts.map(off => Concession { ..concession, off })
}

// Gives each concession a name of its own, so that two equal ones aren't refused as a repeat.
fn Model.number_the_concessions(edit self) {
  for at in 0..@deal.concessions.size { @deal.concessions[at].name = "number {at}" }
}

test "dividing and reordering the concessions changes no price, approval or refusal" {
  set_time_limit(120s)
  var rng = random.new(1)
  kinds = each(Kinds.all)
  for round in 0..1000 {
    var model = random_model(edit rng, kinds)
    if round % 2 == 0 {
      model.deal.requested_total = Usd.units(model.total(:net) * 95 / 100)
    }

    model.number_the_concessions()
    undivided = library.outcome(model.listing, model.deal)
    for _ in 0..3 {
      model.deal.concessions = model.deal.concessions.flat_map(one => model.divide(edit rng, one))
      model.number_the_concessions()
      rng.shuffle(edit model.deal.concessions)
      expect library.outcome(model.listing, model.deal) == undivided
    }
  }
}

test "adding a year with no seats changes no approval" (seed: u32) {
  var rng = random.new(seed), model = random_model(edit rng, each(Kinds.all))
  unpadded = library.approval(model.listing, model.deal)
  model.deal.years += 1
  model.deal.lines =
    model.deal.lines.map(line => Order { ..line, seats: line.seats.map(counts => counts + [0]) })
  expect library.approval(model.listing, model.deal) == unpadded
}

test "adding a fee and a share that aren't discountable changes no approval" (seed: u32) {
  var rng = random.new(seed), model = random_model(edit rng, each(Kinds.all))
  unpadded = library.approval(model.listing, model.deal)
  fee = PerSeat { price: 900 }
  care = Share { percent: 18, of: model.deal.lines.map(line => line.product), base: :net }
  model.listing.products += [
    Product { name: "fee", pricing: :per_seat(fee), discountable: false },
    Product { name: "care", pricing: :share(care), discountable: false },
  ]

  model.deal.lines.push(Order { product: "fee", seats: List.filled(model.deal.years, 1) })
  model.deal.lines.insert(0, Order { product: "care" })
  expect library.approval(model.listing, model.deal) == unpadded
}

test "every total that a refusal offers gets a quote, on either side of the highest limit" {
  var rng = random.new(1), offer_counts = Set<Int>()
  kinds = each(Kinds.all)
  for _ in 0..200 {
    var model = random_model(edit rng, kinds)
    model.listing.approvals = [Level { name: "rep", up_to: 10 }]

    // A share of every line leaves gaps between the totals that can be made.
    care = Share { percent: 50, of: model.deal.lines.map(line => line.product), base: :net }
    model.listing.products.push(Product {
      name: "care",
      pricing: :share(care),
      discountable: false,
    })

    model.deal.lines.push(Order { product: "care" })
    limit = model.furthest(tried => tried.level() is not none).total(:net)
    for cents in max(limit - 15, 0)..limit + 5 {
      _ = library.quote_at(model.listing, model.deal, Usd.units(cents)) catch e {
        offers: List<Usd> = match e {
          SpreadError(:not_exact(below, above)) => [below, above]
          SpreadError(:not_exact_at_limit(above)) => [above]
          else => continue
        }

        offer_counts.add(offers.size)
        for offer in offers {
          expect library.quote_at(model.listing, model.deal, offer).total.net == offer
        }
      }
    }
  }

  expect offer_counts == Set.of([1, 2])
}

test "one more cap raises no price, and no floor" (seed: u32) {
  var rng = random.new(seed), model = random_model(edit rng, each(:all_four, :with_credits))
  before = library.all_prices(model.listing, model.deal) else return
  model.deal.concessions.push(
    model.random_scope(edit rng, :increase_cap(Percent.units(rng.below(1200))))
  )
  after = library.all_prices(model.listing, model.deal) else return
  for at, prices in after {
    expect prices.standard == before[at].standard and prices.capped <= before[at].capped
    expect prices.net <= before[at].net and prices.floor <= before[at].floor
  }
}

test "extra margin changes nothing that the customer pays, even under a requested total" (
  seed: u32,
) {
  var rng = random.new(seed), model = random_model(edit rng, each(:all_four, :with_credits))
  model.deal.reseller = "north"
  if rng.below(2) == 0 {
    model.deal.requested_total = Usd.units(model.total(:net) * 95 / 100)
  }

  before = library.all_prices(model.listing, model.deal)?.map(prices => prices.net)
  points = model.random_scope(edit rng, :extra_margin(Percent.units(rng.below(5000))))
  model.deal.concessions.push(Concession { ..points, name: "more points" })
  expect library.all_prices(model.listing, model.deal)?.map(prices => prices.net) == before
}

test "a credit is quoted as if it had been split by hand" (seed: u32) {
  var rng = random.new(seed), model = random_model(edit rng, :with_credits)
  if model.credit_left() > 0 { return }
  model.number_the_concessions()
  if rng.below(2) == 0 {
    model.deal.requested_total = Usd.units(model.total(:net) * 95 / 100)
  }

  whole = library.outcome(model.listing, model.deal)
  model.deal.concessions.retain(one => not is_credit(one))
  for (name, year), cents in model.credits {
    off = Off.amount(Usd.units(cents))
    model.deal.concessions.push(Concession { name: "part", off, products: [name], years: [year] })
  }

  expect library.outcome(model.listing, model.deal) == whole
}
