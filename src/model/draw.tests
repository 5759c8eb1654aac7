// Draws random catalogs, deals and concessions.
import deal_quote {
  Base, Break, Concession, Deal, Ladder, Level, Listing, Name, Off, Order, PerSeat, Percent,
  Pricing, Product, Reseller, Seats, Share, Usd,
}
import random
import ./model { Model, is_credit }

// Which kinds of concession a random deal may have. Each case adds to the one before it.
pub type Kinds = discounts | with_caps_and_points | with_credits_too

pub fn random_model(edit rng: random.Rng, kinds: Kinds) -> Model {
  var model = random_discounted_model(edit rng)
  if kinds is :discounts { return model }
  for _ in 0..1 + rng.below(4) {
    concession = random_cap_or_points(edit rng, model)
    model.deal.concessions.insert(rng.below(model.deal.concessions.size + 1), concession)
  }

  if kinds is :with_caps_and_points { return model }
  for _ in 0..1 + rng.below(2) {
    concession = random_credit(edit rng, model)
    model.deal.concessions.insert(rng.below(model.deal.concessions.size + 1), concession)
  }

  model.credited()
}

// Two deals in three ask for a total, which may be up to 1.00 outside those that can be met.
pub fn with_random_total(edit rng: random.Rng, take model: Model) -> Model {
  // These are refused before they have any prices.
  if model.first_fault() is some(:no_source | :repeat(_)) { return model }
  if rng.below(3) == 0 { return model }
  (lowest, highest) = (model.lowest_total(), model.highest_total())
  model.deal.requested_total = Usd.units(max(lowest - 100 + rng.below(highest - lowest + 200), 0))
  model
}

fn random_discounted_model(edit rng: random.Rng) -> Model {
  years = 1 + rng.below(3)
  var products = List<Product>(), lines = List<Order>()
  for number in 0..2 + rng.below(5) {
    pricing = random_pricing(edit rng, products.map(product => product.name))
    product = Product { name: "p{number}", pricing, discountable: rng.below(3) > 0 }
    products.push(product)

    // A deal leaves some products out, and now and then keeps a share that has nothing behind it.
    if number > 0 and rng.below(4) == 0 { continue }
    match pricing {
      :per_seat(_) => {
        seats: List<Seats> = List.filled_by(years, _ => rng.below(10))
        lines.push(Order { product: product.name, seats })
      }
      :share(share) => if lines.any(line => share.of.has(line.product)) or rng.below(4) == 0 {
        lines.push(Order { product: product.name })
      }
    }
  }

  rng.shuffle(edit products)
  rng.shuffle(edit lines)
  discountable = products
    .filter(product => product.discountable and lines.any(line => line.product == product.name))
    .map(product => product.name)
  concessions = List.filled_by(rng.below(4), _ => random_concession(edit rng, discountable, years))
  north = Reseller { name: "north", margin: 17.5, product_margins: Map.of_pairs([("p1", 3.33)]) }
  approvals: Ladder = [
    Level { name: "rep", up_to: 5 },
    Level { name: "manager", up_to: 20 },
    Level { name: "cfo", up_to: 50 },
  ]

  Model {
    listing: Listing { products, approvals, resellers: [north] },
    deal: Deal {
      years,
      lines,
      concessions,
      reseller: if rng.below(2) == 0 { "north" } else { none },
    },
  }
}

fn random_pricing(edit rng: random.Rng, earlier: [Name]) -> Pricing {
  of = earlier.filter(_ => rng.below(2) == 0)
  if not of.is_empty() {
    percent = rng.below(6000)
    return :share(Share {
      percent: Percent.units(percent),
      of,
      base: rng.choice([Base.list, :increased, :standard, :net, :net]) else never,
      floor_percent: Percent.units(percent * rng.below(90) / 100),
      minimum: Usd.units(rng.below(2) * rng.below(3000)),
    })
  }

  price = 1000 + rng.below(9000)
  :per_seat(PerSeat {
    price: Usd.units(price),
    floor: Usd.units(price * rng.below(81) / 100),
    yearly_increase: Percent.units(rng.below(1000)),
    breaks: [
      Break { from: 1 + rng.below(4), price: Usd.units(price * 9 / 10) },
      Break { from: 5 + rng.below(4), price: Usd.units(price * 8 / 10) },
    ],
    break_mode: if rng.below(2) == 0 { :all_seats } else { :graduated },
  })
}

fn random_concession(edit rng: random.Rng, discountable: [Name], years: Int) -> Concession {
  name: Name = "offer {rng.below(100)}"
  percent = Off.percent(Percent.units(rng.below(1200)))
  product = rng.choice(discountable) else return Concession { name, off: percent }
  year = 1 + rng.below(years)
  match rng.below(4) {
    0 => Concession { name, off: percent }
    1 => Concession { name, off: percent, products: [product] }
    2 => Concession { name, off: percent, years: [year] }
    else => Concession {
      name,
      off: :amount(Usd.units(rng.below(500))),
      products: [product],
      years: [year],
    }
  }
}

fn random_cap_or_points(edit rng: random.Rng, model: Model) -> Concession {
  figure = Percent.units(rng.below(700))
  is_cap = model.deal.reseller is none or rng.below(2) == 0
  random_scope(edit rng, model, if is_cap { :increase_cap(figure) } else { :extra_margin(figure) })
}

// Up to about half of what the floors leave, so that most credits fit and many carry on.
fn random_credit(edit rng: random.Rng, model: Model) -> Concession {
  room = model.cells().sum(((name, year)) => model.conceded(name, year) - model.floor(name, year))
  Concession { name: "credit {rng.below(100)}", off: :amount(Usd.units(rng.below(room / 2 + 2))) }
}

pub fn random_scope(edit rng: random.Rng, model: Model, off: Off) -> Concession {
  var concession = Concession { name: "term {rng.below(100)}", off }
  names = nameable_by(model, off).filter(_ => rng.below(3) == 0)
  if not names.is_empty() { concession.products = names }
  years = List.filled_by(model.deal.years, at => at + 1).filter(_ => rng.below(3) == 0)
  if not years.is_empty() { concession.years = years }
  concession
}

// The deal's products that this kind of concession may name.
fn nameable_by(model: Model, off: Off) -> List<Name> {
  model.deal.lines.map(line => line.product).filter(name => {
    model.product(name).discountable
      and not (off is :increase_cap(_) and model.product(name).pricing is :share(_))
  })
}

// A copy of a concession, with one of its four parts drawn again, or its lists written another way.
pub fn random_lookalike(edit rng: random.Rng, model: Model, one: Concession) -> Concession {
  way = rng.below(5)
  if way == 0 { return Concession { ..one, name: "other {one.name}" } }
  if way == 1 {
    // A percentage of the same figure is a repeat only of a percentage.
    hundredths = match one.off {
      :percent(figure) | :increase_cap(figure) | :extra_margin(figure) => figure.units
      :amount(amount) => amount.units % 1000
    }

    return Concession { ..one, off: :percent(Percent.units(hundredths + rng.below(2))) }
  }

  if one.off is :amount(_) { return one }
  drawn = random_scope(edit rng, model, one.off)
  match way {
    2 => Concession { ..one, products: drawn.products }
    3 => Concession { ..one, years: drawn.years }
    else => {
      var again = one
      if one.products is some(names) { again.products = names.reversed() + names }
      if one.years is some(years) { again.years = years.reversed() + years }
      again
    }
  }
}

// Two concessions that together concede what this one does, divided by year, by product or by size.
pub fn random_division(
  edit rng: random.Rng,
  model: Model,
  concession: Concession,
) -> List<Concession> {
  names = concession.products else nameable_by(model, concession.off)
  years = concession.years else List.filled_by(model.deal.years, at => at + 1)
  way = if is_credit(concession) { 2 } else { rng.below(3) }  // A credit has only its size.
  if way == 0 and years.size > 1 {
    return [years[..1], years[1..]].map(part => Concession { ..concession, years: copy part })
  }

  if way == 1 and names.size > 1 {
    return [names[..1], names[1..]].map(part => Concession { ..concession, products: copy part })
  }

  parts: List<Off> = match concession.off {
    :percent(percent) => {
      first = Percent.units(rng.below(percent.units + 1))
      [:percent(first), :percent(percent - first)]
    }
    :amount(amount) => {
      first = Usd.units(rng.below(amount.units + 1))
      [:amount(first), :amount(amount - first)]
    }
    :extra_margin(points) => {
      first = Percent.units(rng.below(points.units + 1))
      [:extra_margin(first), :extra_margin(points - first)]
    }
    :increase_cap(cap) => [
      :increase_cap(cap),
      :increase_cap(max(cap, Percent.units(rng.below(1000)))),
    ]
  }

  parts.map(off => Concession { ..concession, off })
}
