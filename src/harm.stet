// What caps, credits, extra margin and shares may never do. None of this is built.
import ./catalog { Catalog, Product }
import ./concessions { Concession }
import ./deal { Deal }
import ./quote { Line }
import ./rules
import ./seats

// Whether `b` is `a` with this concession put in at this position.
spec fn adds(a: Deal, b: Deal, one: Concession, at: Int) -> Bool {
  0 <= at <= a.concessions.size
    and identical(b.concessions, a.concessions[..at] + [one] + a.concessions[at..])
    and a.years == b.years
    and a.lines == b.lines
    and a.requested_total == b.requested_total
    and a.reseller == b.reseller
}

// A requested total is left out, since it fixes what the customer pays, and is spread anew.
pub proof fn a_cap_raises_no_price(offered: Catalog, a: Deal, b: Deal, cap: Concession, at: Int) {
  require adds(a, b, cap, at), cap.off is :increase_cap(_), a.requested_total is none

  claim if quote.price(offered, a) returns first and quote.price(offered, b) returns second {
    rules.cost_no_more(second.years, first.years)
  }

  quote.tighter_caps_cost_no_more(offered, b, a)
}

// A line that keeps its seats into a year that a cap covers is billed at most that much more.
pub proof fn no_bill_passes_its_cap(
  offered: Catalog,
  deal: Deal,
  one: Concession,
  index: Int,
  before: Line,
  after: Line,
) {
  require deal.concessions.has(one), 1 <= index < deal.years
  require before.product == after.product, before.seats == after.seats, after.seats is not none

  claim if quote.price(offered, deal) returns priced
      and priced.years[index - 1].lines.has(before)
      and priced.years[index].lines.has(after)
      and offered.product(after.product) is some(product)
      and rules.applies(one, product, index + 1)
      and one.off is :increase_cap(cap) {
    seats.is_within(cap, before.prices.capped.units, after.prices.capped.units)
  }

  if offered.product(after.product) is some(product)
      and product.pricing is :per_seat(pricing)
      and after.seats is some(count)
      and rules.applies(one, product, index + 1)
      and one.off is :increase_cap(cap) {
    seats.no_price_passes_its_cap(
      pricing,
      count,
      index,
      rules.caps_on(product, deal.years, deal.concessions),
      cap,
    )
  }
}

pub proof fn a_credit_raises_no_price(
  offered: Catalog,
  a: Deal,
  b: Deal,
  credit: Concession,
  at: Int,
) {
  require adds(a, b, credit, at), rules.is_credit(credit), a.requested_total is none

  claim if quote.price(offered, a) returns first and quote.price(offered, b) returns second {
    rules.cost_no_more(second.years, first.years)
  }

  quote.tighter_caps_cost_no_more(offered, b, a)
}

// Each costs no more than the other, so they cost the same, however a requested total is spread.
pub proof fn extra_margin_changes_no_price(
  offered: Catalog,
  a: Deal,
  b: Deal,
  points: Concession,
  at: Int,
) {
  require adds(a, b, points, at), points.off is :extra_margin(_)

  claim if quote.price(offered, a) returns first and quote.price(offered, b) returns second {
    rules.cost_no_more(second.years, first.years) and rules.cost_no_more(first.years, second.years)
  }

  // One use for each direction.
  quote.points_cost_no_more(offered, a, b)
  quote.points_cost_no_more(offered, b, a)
}

pub proof fn no_cap_saves_nothing(offered: Catalog, deal: Deal) {
  require every one in deal.concessions { one.off is not :increase_cap(_) }

  claim if quote.price(offered, deal) returns priced {
    every year in priced.years {
      every line in year.lines { line.prices.capped == line.prices.opening }
    }
  }

  if quote.price(offered, deal) returns priced {
    prove every year in priced.years {
      every at, line in year.lines { line.prices.capped == line.prices.opening }
    } by {
      if offered.product(line.product) is some(product)
          and product.pricing is :per_seat(pricing)
          and line.seats is some(count) {
        seats.tighter_caps_cost_no_more(
          pricing,
          count,
          year.year - 1,
          [],
          rules.caps_on(product, deal.years, deal.concessions),
        )
      }
    }
  }
}

pub proof fn no_points_add_no_margin(offered: Catalog, deal: Deal) {
  require every one in deal.concessions { one.off is not :extra_margin(_) }

  claim if quote.price(offered, deal) returns priced {
    every year in priced.years {
      every line in year.lines { line.prices.extra_margin == 0 }
    }
  }
}

pub proof fn no_credit_takes_nothing(offered: Catalog, deal: Deal) {
  require every one in deal.concessions { not rules.is_credit(one) }

  claim if quote.price(offered, deal) returns priced {
    every year in priced.years {
      every line in year.lines {
        rules.gets_its_concessions(line, year.year, 0, offered, deal)
      }
    }
  }

  if quote.price(offered, deal) returns priced {
    rooms = rules.rooms_in(priced.years, offered, deal)
    prove rules.credit_in(deal.concessions) == 0
    prove every year in rooms {
      every room in year { room >= 0 }
    }

    prove every index, year in priced.years {
      every at in 0..year.lines.size {
        rules.credit_on(priced.years, index, at, offered, deal) == 0
      }
    }
  }
}

// A credit pays these lines off in the quote's order, so no share may rearrange them.
pub proof fn seat_lines_keep_the_deals_order(offered: Catalog, deal: Deal) {
  claim if quote.price(offered, deal) returns priced {
    every year in priced.years {
      every at, line in year.lines {
        line.seats is none or every ahead in 0..at {
          not rules.is_listed_before(line.product, year.lines[ahead].product, deal.lines)
        }
      }
    }
  }

  if quote.price(offered, deal) returns priced {
    prove every year in priced.years {
      every at, line in year.lines {
        every ahead in 0..at {
          if line.seats is not none {
            not rules.is_listed_before(line.product, year.lines[ahead].product, deal.lines)
          }
        }
      }
    } by {
      names = rules.names_in(year.lines)
      prove names[at] == line.product and names[ahead] == year.lines[ahead].product
      prove offered.product(line.product) is some(product) and product.pricing is :per_seat(_)
      prove rules.wait_only_for_sources(names, offered, deal.lines)
    }
  }
}
