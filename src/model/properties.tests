// Changes a random deal, and compares the library's answers before and after. The model only helps
// to choose the deals.
import deal_quote {
  Concession, Deal, Level, Off, Order, PerSeat, Percent, Product, Share, SpreadError, Usd,
}
import random
import ./draw { Kinds, random_division, random_model, random_scope }
import ./library
import ./model { is_credit }

// Gives each concession a name of its own, so that two equal ones aren't refused as a repeat.
fn number_the_concessions(edit deal: Deal) {
  for at in 0..deal.concessions.size { deal.concessions[at].name = "number {at}" }
}

test "dividing and reordering the concessions changes no price, approval or refusal" {
  set_time_limit(120s)
  var rng = random.new(1)
  kinds = each(Kinds.all)
  for round in 0..1000 {
    var model = random_model(edit rng, kinds)
    if round % 2 == 0 {
      model.deal.requested_total = Usd.units(model.total(:net) * 95 / 100)
    }

    number_the_concessions(edit model.deal)
    undivided = library.outcome(model.listing, model.deal)
    for _ in 0..3 {
      model.deal.concessions =
        model.deal.concessions.flat_map(one => random_division(edit rng, model, one))
      number_the_concessions(edit model.deal)
      rng.shuffle(edit model.deal.concessions)
      expect library.outcome(model.listing, model.deal) == undivided
    }
  }
}

test "adding a year with no seats changes no approval" (seed: u32) {
  var rng = random.new(seed), model = random_model(edit rng, each(Kinds.all))
  unpadded = library.approval(model.listing, model.deal)
  model.deal.years += 1
  model.deal.lines =
    model.deal.lines.map(line => Order { ..line, seats: line.seats.map(counts => counts + [0]) })
  expect library.approval(model.listing, model.deal) == unpadded
}

test "adding a fee and a share that aren't discountable changes no approval" (seed: u32) {
  var rng = random.new(seed), model = random_model(edit rng, each(Kinds.all))
  unpadded = library.approval(model.listing, model.deal)
  fee = PerSeat { price: 900 }
  care = Share { percent: 18, of: model.deal.lines.map(line => line.product), base: :net }
  model.listing.products += [
    Product { name: "fee", pricing: :per_seat(fee), discountable: false },
    Product { name: "care", pricing: :share(care), discountable: false },
  ]

  model.deal.lines.push(Order { product: "fee", seats: List.filled(model.deal.years, 1) })
  model.deal.lines.insert(0, Order { product: "care" })
  expect library.approval(model.listing, model.deal) == unpadded
}

test "every total that a refusal offers gets a quote, on either side of the highest limit" {
  set_time_limit(120s)
  var rng = random.new(1), offer_counts = Set<Int>()
  kinds = each(Kinds.all)
  for _ in 0..200 {
    var model = random_model(edit rng, kinds)
    model.listing.approvals = [Level { name: "rep", up_to: 10 }]

    // A share of every line leaves gaps between the totals that can be made.
    care = Share { percent: 50, of: model.deal.lines.map(line => line.product), base: :net }
    model.listing.products.push(Product {
      name: "care",
      pricing: :share(care),
      discountable: false,
    })

    model.deal.lines.push(Order { product: "care" })
    limit = model.furthest(tried => tried.level() is not none).total(:net)
    for cents in max(limit - 15, 0)..limit + 5 {
      _ = library.quote_at(model.listing, model.deal, Usd.units(cents)) catch e {
        offers: List<Usd> = match e {
          SpreadError(:not_exact(below, above)) => [below, above]
          SpreadError(:not_exact_at_limit(above)) => [above]
          else => continue
        }

        offer_counts.add(offers.size)
        for offer in offers {
          expect library.quote_at(model.listing, model.deal, offer).total.net == offer
        }
      }
    }
  }

  expect offer_counts == Set.of([1, 2])
}

test "one more cap raises no price, and no floor" (seed: u32) {
  var rng = random.new(seed)
  var model = random_model(edit rng, each(:with_caps_and_points, :with_credits_too))
  before = library.all_prices(model.listing, model.deal) else return
  model.deal.concessions.push(
    random_scope(edit rng, model, :increase_cap(Percent.units(rng.below(1200))))
  )
  after = library.all_prices(model.listing, model.deal) else return
  for at, prices in after {
    expect prices.standard == before[at].standard and prices.capped <= before[at].capped
    expect prices.net <= before[at].net and prices.floor <= before[at].floor
  }
}

test "extra margin changes nothing that the customer pays, even under a requested total" (
  seed: u32,
) {
  var rng = random.new(seed)
  var model = random_model(edit rng, each(:with_caps_and_points, :with_credits_too))
  model.deal.reseller = "north"
  if rng.below(2) == 0 {
    model.deal.requested_total = Usd.units(model.total(:net) * 95 / 100)
  }

  before = library.all_prices(model.listing, model.deal)?.map(prices => prices.net)
  points = random_scope(edit rng, model, :extra_margin(Percent.units(rng.below(5000))))
  model.deal.concessions.push(Concession { ..points, name: "more points" })
  expect library.all_prices(model.listing, model.deal)?.map(prices => prices.net) == before
}

test "a credit is quoted as if it had been split by hand" (seed: u32) {
  var rng = random.new(seed), model = random_model(edit rng, :with_credits_too)
  if model.credit_left() > 0 { return }
  number_the_concessions(edit model.deal)
  if rng.below(2) == 0 {
    model.deal.requested_total = Usd.units(model.total(:net) * 95 / 100)
  }

  whole = library.outcome(model.listing, model.deal)
  model.deal.concessions.retain(one => not is_credit(one))
  for (name, year), cents in model.credits {
    off = Off.amount(Usd.units(cents))
    model.deal.concessions.push(Concession { name: "part", off, products: [name], years: [year] })
  }

  expect library.outcome(model.listing, model.deal) == whole
}
