// Compares the library's answer to a random deal with the model's.
import deal_quote { Approval, Base, BeyondApproval, DealError, Line, Quote, SpreadError }
import random
import ./draw { Kinds, random_lookalike, random_model, with_random_total }
import ./library
import ./model { Model }

// How a comparison ended. The tests count these, to be sure that the random deals reach each.
type Ending =
  | quoted
  | quoted_without_a_source
  | quoted_with_a_move
  | no_source
  | repeated
  | credit_left
  | not_exact
  | other_refusal

test "a quote agrees with the model" (seed: u32) { _ = compare_seed(seed, each(Kinds.all)) }

test "the random deals end in every way, and many get a quote" {
  set_time_limit(120s)
  kinds = each(Kinds.all)
  var endings = Map.of(Ending.all, ending => (ending, 0))
  for seed in 0..(if kinds is :discounts { 3000 } else { 2000 }) {
    endings.increment(compare_seed(seed, kinds))
  }

  expect endings == Map.of(Ending.all, ending => (ending, expected_counts(ending)[Int(kinds)]))
}

// How many of those deals end this way: with discounts, with caps and points, and with credits too.
table expected_counts(ending: Ending) -> [Int; 3] {
  :quoted                  => [1681, 1086, 740]
  :quoted_without_a_source => [389, 255, 152]
  :quoted_with_a_move      => [9, 5, 2]
  :no_source               => [69, 56, 56]
  :repeated                => [0, 0, 0]
  :credit_left             => [0, 0, 428]
  :not_exact               => [10, 4, 3]
  :other_refusal           => [842, 594, 619]
}

test "a concession that looks like another is refused just if it's a repeat" {
  set_time_limit(120s)
  var rng = random.new(1), endings = Map<Ending, Int>()
  for _ in 0..1000 {
    var model = random_model(edit rng, :with_credits_too)
    original = rng.choice(model.deal.concessions) else panic("it has some")
    again = random_lookalike(edit rng, model, original)
    model.deal.concessions.insert(rng.below(model.deal.concessions.size + 1), again)
    endings.increment(compare(with_random_total(edit rng, model.credited())))
  }

  expect endings[:repeated] > 100 and endings[:quoted] > 100
}

fn compare_seed(seed: Int, kinds: Kinds) -> Ending {
  var rng = random.new(seed)
  model = random_model(edit rng, kinds)
  compare(with_random_total(edit rng, model))
}

fn compare(model: Model) -> Ending {
  priced = library.quote(model.listing, model.deal) catch e {
    return match e {
      DealError(refusal) => compare_fault(model, refusal)
      SpreadError(refusal) => compare_unmet_total(model, refusal)
      BeyondApproval(refusal) => compare_beyond_approval(model, refusal)
      else => panic("the deal is valid, but: {e}")
    }
  }

  expect model.first_fault() is none
  compare_quote(spread_as(model, priced), priced, model.wanted_total())
}

// Refusals

fn compare_fault(model: Model, refusal: DealError) -> Ending {
  match model.first_fault() else panic("the deal is valid, but: {refusal}") {
    :no_source => {
      expect refusal is :no_source(name) and model.has_line(name) and model.lacks_every_source(name)
      :no_source
    }
    :repeat(name) => {
      expect "{refusal}" == "{name} is listed twice, with the same terms"
      :repeated
    }
    :broken_floor => {
      expect refusal is :below_floor(_, _, _)
      :other_refusal
    }
    :credit_left(cents) => {
      expect refusal is :credit_left(left) and left.units == cents
      :credit_left
    }
  }
}

fn compare_unmet_total(model: Model, refusal: SpreadError) -> Ending {
  expect model.first_fault() is none
  (lowest, wanted, highest) = (model.lowest_total(), model.wanted_total(), model.highest_total())
  match refusal {
    :too_low(least) => {
      expect wanted < lowest and least.units == lowest
      :other_refusal
    }
    :too_high(most) => {
      expect wanted > highest and most.units == highest
      :other_refusal
    }
    :not_exact(below, above) => {
      expect lowest <= below.units < wanted < above.units <= highest
      expect model.rounded_lines().size > 0
      expect [below, above].all(offer => spread_by_library(model, offer.units).level() is not none)
      :not_exact
    }
    :not_exact_at_limit(above) => {
      expect lowest < wanted < above.units <= highest
      expect model.rounded_lines().size > 0
      expect spread_by_library(model, above.units).level() is not none
      (lower, higher) = library.totals_around(model.listing, model.deal, wanted)
      expect spread_by_library(model, lower).level() is none and higher == above.units
      :not_exact
    }
  }
}

fn compare_beyond_approval(model: Model, refusal: BeyondApproval) -> Ending {
  expect model.first_fault() is none
  (lower, higher) = library.totals_around(model.listing, model.deal, model.wanted_total())
  expect [lower, higher].all(total => spread_by_library(model, total).level() is none)
  expect refusal.highest.name == "cfo"
  expect refusal.combined_discount.units == spread_by_library(model, higher).combined_discount()
  :other_refusal
}

// Quotes

fn compare_quote(model: Model, priced: Quote, wanted: Int) -> Ending {
  expect_lines(model, priced)
  expect priced.total.net.units == wanted and model.total(:net) == wanted
  expect_approval(model, priced.approval)
  expect_concessions(model, priced)

  // Only a share of net prices can make the spread jump past a total, and so call for a move.
  moves = model.moves(wanted)
  expect moves.size <= 2 and moves.all(cents => cents <= 100)
  expect moves.is_empty() or model.rounded_lines().size > 0
  if not moves.is_empty() { return :quoted_with_a_move }
  lacks_a_source = model.deal.lines.any(line => model.lacks_a_source(line.product))
  if lacks_a_source { :quoted_without_a_source } else { :quoted }
}

fn expect_lines(model: Model, priced: Quote) {
  expect priced.years.map(year => year.year) == List.filled_by(model.deal.years, at => at + 1)
  for year in priced.years {
    expect year.lines.map(line => line.product) == model.schedule()
    for line in year.lines { expect_line(model, line, year.year) }
  }
}

fn expect_line(model: Model, line: Line, year: Int) {
  (name, prices) = (line.product, line.prices)
  match model.product(name).pricing {
    :per_seat(_) => expect line.seats == model.seats(name, year) and line.base is none
    :share(share) => expect line.seats is none and line.base == share.base
  }

  expect [prices.list, prices.increased, prices.standard, prices.net].map(price => price.units)
    == Base.all.map(step => model.price(name, year, step))
  expect prices.opening.units == model.before_own_discounts(name, year, :net)
  expect prices.capped.units == model.capped(name, year, model.deal.concessions.size)
  expect prices.conceded.units == model.conceded(name, year)
  expect prices.floor.units == model.floor(name, year)
  extra_margin = model.extra_margin(name, year, model.deal.concessions.size)
  expect prices.extra_margin.units == extra_margin
  expect prices.proceeds.units == prices.net.units - model.catalog_margin(name, year) - extra_margin
}

fn expect_concessions(model: Model, priced: Quote) {
  var expected = List.filled_by(
    model.deal.concessions.size,
    at => (Text(model.deal.concessions[at].name), model.amount(at)),
  )

  if model.deal.requested_total is not none {
    expected.push(("requested total", model.reductions.values().sum()))
  }

  expect priced.concessions.map(granted => (granted.name, granted.amount.units)) == expected
  expect priced.concessions.sum(granted => granted.amount)
    == priced.total.opening - priced.total.net + priced.total.extra_margin
}

fn expect_approval(model: Model, approval: Approval) {
  expect model.level() is some(at) and model.listing.approvals[at].name == approval.level
  expect approval.combined_discount.units == model.combined_discount()
  expect approval.allowance.units == model.allowance()
  expect approval.discountable_standard.units == model.discountable_total(:standard)
  expect approval.discountable_net.units == model.discountable_total(:net)
  expect approval.extra_margin.units == model.all_extra_margin()
}

// The spread, which the model takes from the library

// Which lines take the odd cents is the library's choice, and the model checks all that follows.
fn spread_as(model: Model, priced: Quote) -> Model {
  var reductions = Map<(Text, Int), Int>()
  for year in priced.years {
    for line in year.lines {
      reductions[(line.product, year.year)] = (line.prices.conceded - line.prices.net).units
    }
  }

  Model { ..model, reductions }
}

// The model's prices once the library has spread this total, whoever may approve them.
fn spread_by_library(model: Model, total: Int) -> Model {
  priced = library.spread_to(model.listing, model.deal, total)
  spread_out = spread_as(model, priced)
  expect_lines(spread_out, priced)
  expect spread_out.total(:net) == total
  spread_out
}
