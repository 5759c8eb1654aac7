// What a plan holds, in the catalog's terms. These are stepping stones to the claims of
// `quote.price`, which don't mention them.
part of plan

pub spec fn Plan.follows(self, offered: Catalog, deal: Deal) -> Bool {
  are_the_products(@products, offered, deal.lines)
    and @years.size == deal.years
    and every index, items in @years { is_year_of(items, @products, offered, deal, index + 1) }
}

pub spec fn Plan.divides(self, cents: Int) -> Bool {
  credit.have_their_parts(@years, cents)
    and @credit_left.units == max(cents - rules.total_of(credit.rooms_in(@years)), 0)
}

pub spec fn has_the_shape_of(priced: [List<Prices>], laid_out: Plan) -> Bool {
  priced.size == laid_out.years.size and every index, items in laid_out.years {
    items.size == laid_out.products.size and priced[index].size == items.size
  }
}

pub spec fn is_year_of(
  items: [Item],
  products: [Product],
  offered: Catalog,
  deal: Deal,
  year: Int,
) -> Bool {
  items.size == products.size and every at, item in items {
    is_basis_of(item.basis, names_of(products), at, offered, deal.lines, year)
      and item.is_discountable == products[at].discountable
      and caps.is_saving(
        item.cap_saving,
        products[at],
        item.basis,
        year - 1,
        rules.caps_on(products[at], deal.years, deal.concessions),
      )
      and is_discount_on(item.discount, products[at], year, deal.concessions)
      and item.margin.units == rules.margin_on(products[at].name, offered, deal)
      and item.points.units == rules.points_on(products[at], year, deal.concessions)
  }
}

pub spec fn is_discount_on(
  discount: Discount,
  product: Product,
  year: Int,
  all: [Concession],
) -> Bool {
  discount.percent.units == rules.percent_on(product, year, all)
    and discount.amount.units == rules.amount_on(product, year, all)
}

spec fn Plan.has_the_bases_of(self, lined_up: Lineup) -> Bool {
  @products == lined_up.products and have_the_bases_of(@years, lined_up)
}

spec fn have_the_bases_of(years: [List<Item>], lined_up: Lineup) -> Bool {
  every index, items in years {
    every at, item in items {
      lined_up.lines.get(at) is some(uses)
        and uses.get(index) is some(use)
        and item.basis == use.basis
    }
  }
}

pub proof fn is_the_same_for(lined_up: Lineup, offered: Catalog, a: Deal, b: Deal) {
  require lined_up.follows(offered, a.lines, a.years)
  require a.years == b.years, a.lines == b.lines, a.reseller == b.reseller
  require rules.concede_the_same(a, b, offered)

  claim if Plan.new(lined_up, offered, a) returns first
      and Plan.new(lined_up, offered, b) returns second {
    first == second
  }

  if Plan.new(lined_up, offered, a) returns first
      and Plan.new(lined_up, offered, b) returns second {
    prove every product in first.products {
      rules.caps_on(product, a.years, a.concessions)
        == rules.caps_on(product, b.years, b.concessions)
    }

    prove every index, items in first.years {
      credit.differ_only_in_credit(items, second.years[index])
    }

    prove every index, items in first.years {
      credit.rooms_of(items) == credit.rooms_of(second.years[index])
    }

    prove credit.rooms_in(first.years) == credit.rooms_in(second.years)
  }
}

// Whether two items are priced for the customer in the same way, but for a cap or a credit that
// saves the first more.
pub spec fn saves_as_much(a: Item, b: Item) -> Bool {
  a.basis == b.basis
    and a.is_discountable == b.is_discountable
    and a.discount.percent == b.discount.percent
    and a.discount.amount == b.discount.amount
    and a.cap_saving >= b.cap_saving
    and 0 <= credit.room_cents(a) - a.credit.units <= credit.room_cents(b) - b.credit.units
}

pub spec fn Plan.saves_as_much_as(self, other: Plan) -> Bool {
  @products == other.products and @years.size == other.years.size and every index, items in @years {
    items.size == other.years[index].size
      and every at, item in items { saves_as_much(item, other.years[index][at]) }
  }
}

pub proof fn more_caps_or_credit_save_as_much(
  lined_up: Lineup,
  offered: Catalog,
  a: Deal,
  b: Deal,
) {
  require lined_up.follows(offered, a.lines, a.years)
  require a.years == b.years, a.lines == b.lines
  require rules.credit_in(a.concessions) >= rules.credit_in(b.concessions)
  require every product: Product {
    every year in 1..=a.years { rules.concedes_as_much(a, b, product, year) }
  }

  claim if Plan.new(lined_up, offered, a) returns first
      and Plan.new(lined_up, offered, b) returns second {
    first.saves_as_much_as(second)
  }

  if Plan.new(lined_up, offered, a) returns first
      and Plan.new(lined_up, offered, b) returns second {
    prove every index, items in first.years {
      every at, item in items { item.cap_saving >= second.years[index][at].cap_saving }
    } by {
      product = first.products[at]
      if product.pricing is :per_seat(pricing) and item.basis is :seats(prices) {
        seats.tighter_caps_cost_no_more(
          pricing,
          prices.seats,
          index,
          rules.caps_on(product, a.years, a.concessions),
          rules.caps_on(product, b.years, b.concessions),
        )
      }
    }

    prove every index, items in first.years {
      every at, item in items {
        credit.room_cents(item) <= credit.room_cents(second.years[index][at])
      }
    } by {
      a_saving_leaves_less_room(item, second.years[index][at])
    }

    credit.less_room_leaves_less(
      rules.credit_in(a.concessions),
      rules.credit_in(b.concessions),
      credit.rooms_in(first.years),
      credit.rooms_in(second.years),
    )
  }
}

proof fn a_saving_leaves_less_room(a: Item, b: Item) {
  require a.basis == b.basis, a.is_discountable == b.is_discountable, a.cap_saving >= b.cap_saving
  require a.discount.percent == b.discount.percent, a.discount.amount == b.discount.amount

  claim credit.room_cents(a) <= credit.room_cents(b)
}

pub proof fn only_points_differ(lined_up: Lineup, offered: Catalog, a: Deal, b: Deal) {
  require lined_up.follows(offered, a.lines, a.years)
  require a.years == b.years, a.lines == b.lines, a.reseller == b.reseller
  require rules.credit_in(a.concessions) == rules.credit_in(b.concessions)
  require every product: Product {
    every year in 1..=a.years { rules.differ_only_in_points(a, b, product, year) }
  }

  claim if Plan.new(lined_up, offered, a) returns first
      and Plan.new(lined_up, offered, b) returns second {
    first.saves_as_much_as(second) and first.without_points() == second.without_points()
  }

  more_caps_or_credit_save_as_much(lined_up, offered, a, b)
  more_caps_or_credit_save_as_much(lined_up, offered, b, a)
}
