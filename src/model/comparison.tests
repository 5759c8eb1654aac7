// Compares the library's answer to a random deal with the model's.
import deal_quote { Base, BeyondApproval, DealError, Line, Quote, SpreadError, Usd }
import random
import ./draw { Kinds, random_lookalike, random_model }
import ./library
import ./model { Model }

test "a quote agrees with the model" (seed: u32) { _ = compare(seed, each(Kinds.all)) }

test "most of the model's deals get a quote" {
  set_time_limit(120s)
  var endings = Map<Text, Int>()
  for seed in 0..3000 { endings.increment(compare(seed, :discounts)) }
  expect endings == Map.of_pairs([
    ("quoted", 1681),
    ("quoted without a source", 389),
    ("quoted with a move", 9),
    ("refused", 842),
    ("no source", 69),
    ("not exact", 10),
  ])
}

test "most of the model's deals with caps or extra margin get a quote" {
  set_time_limit(120s)
  var endings = Map<Text, Int>()
  for seed in 0..2000 { endings.increment(compare(seed, :all_four)) }
  expect endings == Map.of_pairs([
    ("quoted", 1086),
    ("quoted without a source", 255),
    ("quoted with a move", 5),
    ("refused", 594),
    ("no source", 56),
    ("not exact", 4),
  ])
}

test "the model's deals with credits end in every way" {
  set_time_limit(120s)
  var endings = Map<Text, Int>()
  for seed in 0..2000 { endings.increment(compare(seed, :with_credits)) }
  expect endings == Map.of_pairs([
    ("quoted", 740),
    ("quoted without a source", 152),
    ("quoted with a move", 2),
    ("refused", 619),
    ("credit left", 428),
    ("no source", 56),
    ("not exact", 3),
  ])
}

test "a concession that looks like another is refused just if it's a repeat" {
  set_time_limit(120s)
  var rng = random.new(1), endings = Map<Text, Int>()
  for _ in 0..1000 {
    var model = random_model(edit rng, :with_credits)
    again = random_lookalike(
      edit rng,
      model,
      rng.choice(model.deal.concessions) else panic("it has some"),
    )
    model.deal.concessions.insert(rng.below(model.deal.concessions.size + 1), again)
    endings.increment(compare_with(model.credited(), edit rng))
  }

  expect endings["repeated"] > 100 and endings["quoted"] > 100
}

// Quotes a random deal, checks the answer against the model, and says how it ended.
fn compare(seed: Int, kinds: Kinds) -> Text {
  var rng = random.new(seed)
  model = random_model(edit rng, kinds)
  compare_with(model, edit rng)
}

fn compare_with(take model: Model, edit rng: random.Rng) -> Text {
  if model.deal.lines.any(line => model.lacks_every_source(line.product)) {
    _ = library.quote(model.listing, model.deal) catch DealError(:no_source(name)) {
      expect model.has_line(name) and model.lacks_every_source(name)
      return "no source"
    }

    panic("a share was quoted with none of its sources")
  }

  if model.repeated() is some(name) {
    expect library.outcome(model.listing, model.deal)
      == "{name} is listed twice, with the same terms"
    return "repeated"
  }

  breaks_a_floor = model.cells().any(((name, year)) => {
    model.asked(name, year, model.deal.concessions.size) < model.floor(name, year)
  })

  highest = model.total(:net)
  lowest = Model { ..model, extras: Map.of(model.cells(), cell => (cell, highest)) }.total(:net)
  var wanted = highest
  if rng.below(3) > 0 {
    wanted = max(lowest - 100 + rng.below(highest - lowest + 200), 0)
    model.deal.requested_total = Usd.units(wanted)
  }

  priced = library.quote(model.listing, model.deal) catch e {
    expect breaks_a_floor == (e is DealError(:below_floor(_, _, _)))
    expect (model.credit_left() > 0 and not breaks_a_floor) == (e is DealError(:credit_left(_)))
    match e {
      DealError(:below_floor(_, _, _)) => {}
      DealError(:credit_left(left)) => {
        expect left.units == model.credit_left()
        return "credit left"
      }
      SpreadError(:too_low(least)) => expect wanted < lowest and least.units == lowest
      SpreadError(:too_high(most)) => expect wanted > highest and most.units == highest
      SpreadError(:not_exact(below, above)) => {
        expect lowest <= below.units < wanted < above.units <= highest
        expect model.rounded_lines().size > 0
        expect [below, above].all(offer => at_total(model, offer.units).level() is not none)
        return "not exact"
      }
      SpreadError(:not_exact_at_limit(above)) => {
        expect lowest < wanted < above.units <= highest
        expect model.rounded_lines().size > 0 and at_total(model, above.units).level() is not none
        (lower, higher) = library.totals_around(model.listing, model.deal, wanted)
        expect at_total(model, lower).level() is none and higher == above.units
        return "not exact"
      }
      BeyondApproval(beyond) => {
        (lower, higher) = library.totals_around(model.listing, model.deal, wanted)
        expect [lower, higher].all(total => at_total(model, total).level() is none)
        expect beyond.highest.name == "cfo"
        expect beyond.combined_discount.units == at_total(model, higher).combined_discount()
      }
      else => panic("the deal is valid, but: {e}")
    }

    return "refused"
  }

  model = spread_as(model, priced)
  expect not breaks_a_floor and model.credit_left() == 0
  expect_lines(model, priced)
  expect priced.total.net.units == wanted and model.total(:net) == wanted
  expect model.level() is some(at) and model.listing.approvals[at].name == priced.approval.level
  expect priced.approval.combined_discount.units == model.combined_discount()
  expect priced.approval.allowance.units == model.allowance()
  expect priced.approval.discountable_standard.units == model.discountable_total(:standard)
  expect priced.approval.discountable_net.units == model.discountable_total(:net)
  expect priced.approval.extra_margin.units == model.all_extra_margin()
  expect_concessions(model, priced)
  expect priced.concessions.sum(granted => granted.amount)
    == priced.total.opening - priced.total.net + priced.total.extra_margin

  // Only a share of net prices can make the spread jump past a total, and so call for a move.
  moves = model.moves(wanted)
  expect moves.size <= 2 and moves.all(cents => cents <= 100)
  expect moves.is_empty() or model.rounded_lines().size > 0
  if not moves.is_empty() { return "quoted with a move" }
  if model.deal.lines.any(line => model.lacks_a_source(line.product)) {
    "quoted without a source"
  } else {
    "quoted"
  }
}

fn expect_lines(model: Model, priced: Quote) {
  expect priced.years.map(year => year.year) == List.filled_by(model.deal.years, at => at + 1)
  for year in priced.years {
    expect year.lines.map(line => line.product) == model.schedule()
    for line in year.lines { expect_line(model, line, year.year) }
  }
}

fn expect_line(model: Model, line: Line, year: Int) {
  (name, prices) = (line.product, line.prices)
  match model.product(name).pricing {
    :per_seat(_) => expect line.seats == model.seats(name, year) and line.base is none
    :share(share) => expect line.seats is none and line.base == share.base
  }

  expect [prices.list, prices.increased, prices.standard, prices.net].map(price => price.units)
    == Base.all.map(step => model.price(name, year, step))
  expect prices.opening.units == model.before_own_discounts(name, year, :net)
  expect prices.capped.units == model.capped(name, year, model.deal.concessions.size)
  expect prices.conceded.units == model.conceded(name, year)
  expect prices.floor.units == model.floor(name, year)
  extra_margin = model.extra_margin(name, year, model.deal.concessions.size)
  expect prices.extra_margin.units == extra_margin
  expect prices.proceeds.units == prices.net.units - model.catalog_margin(name, year) - extra_margin
}

fn expect_concessions(model: Model, priced: Quote) {
  var expected = List.filled_by(
    model.deal.concessions.size,
    at => (Text(model.deal.concessions[at].name), model.amount(at)),
  )

  if model.deal.requested_total is not none {
    expected.push(("requested total", model.extras.values().sum()))
  }

  expect priced.concessions.map(granted => (granted.name, granted.amount.units)) == expected
}

// Which lines take the odd cents is the library's choice, and the model checks all that follows.
fn spread_as(model: Model, priced: Quote) -> Model {
  var extras = Map<(Text, Int), Int>()
  for year in priced.years {
    for line in year.lines {
      extras[(line.product, year.year)] = (line.prices.conceded - line.prices.net).units
    }
  }

  Model { ..model, extras }
}

// The prices that this total is spread to, whoever may approve them.
fn at_total(model: Model, total: Int) -> Model {
  priced = library.spread_to(model.listing, model.deal, total)
  spread_out = spread_as(model, priced)
  expect_lines(spread_out, priced)
  expect spread_out.total(:net) == total
  spread_out
}
