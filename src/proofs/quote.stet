// Carries what's known of a plan and of its prices over to the rules about a quote's lines.
part of quote

spec fn are_prices_of(priced: [List<Prices>], laid_out: Plan) -> Bool {
  priced.size == laid_out.years.size
    and every index, items in laid_out.years { waterfall.are_prices_of(priced[index], items) }
}

spec fn take_their_reductions(priced: [List<Prices>], reductions: Reductions) -> Bool {
  priced.size <= reductions.size and every index, year in priced {
    year.size == reductions[index].size
      and every at, prices in year { waterfall.takes_its_reduction(prices, reductions[index][at]) }
  }
}

spec fn is_schedule_of(years: [Year], laid_out: Plan, priced: [List<Prices>]) -> Bool {
  years.size == priced.size and years.size == laid_out.years.size and every index, year in years {
    year.year == index + 1
      and are_lines_of(year.lines, laid_out.products, laid_out.years[index], priced[index])
  }
}

spec fn are_lines_of(lines: [Line], products: [Product], items: [Item], priced: [Prices]) -> Bool {
  lines.size == products.size
    and lines.size == items.size
    and lines.size == priced.size
    and every at, line in lines {
      line.product == products[at].name
        and line.seats == items[at].seats()
        and line.base == items[at].base()
        and line.prices == priced[at]
    }
}

proof fn schedule_follows_the_catalog(
  years: [Year],
  laid_out: Plan,
  priced: [List<Prices>],
  offered: Catalog,
  deal: Deal,
) {
  require laid_out.follows(offered, deal),
    are_prices_of(priced, laid_out),
    is_schedule_of(years, laid_out, priced)

  claim every year in years {
    rules.is_in_pricing_order(rules.names_in(year.lines), offered, deal.lines)
  }

  claim every year in years {
    every at, line in year.lines {
      rules.follows_its_definition(year, at, offered, deal)
        and rules.keeps_its_floor(year, at, offered, deal)
        and rules.pays_its_margin(line, year.year, offered, deal)
    }
  }

  prove every index, year in years {
    every at, line in year.lines {
      rules.follows_its_definition(year, at, offered, deal)
        and rules.keeps_its_floor(year, at, offered, deal)
        and rules.pays_its_margin(line, year.year, offered, deal)
    }
  } by {
    year_follows_the_catalog(
      year,
      laid_out.products,
      laid_out.years[index],
      priced[index],
      offered,
      deal,
    )
  }
}

proof fn year_follows_the_catalog(
  year: Year,
  products: [Product],
  items: [Item],
  priced: [Prices],
  offered: Catalog,
  deal: Deal,
) {
  require ordering.are_the_products(products, offered, deal.lines)
  require plan.is_year_of(items, products, offered, deal, year.year)
  require waterfall.are_prices_of(priced, items), are_lines_of(year.lines, products, items, priced)

  claim every at, line in year.lines {
    rules.follows_its_definition(year, at, offered, deal)
      and rules.keeps_its_floor(year, at, offered, deal)
      and rules.pays_its_margin(line, year.year, offered, deal)
  } by {
    line_follows_the_catalog(year, at, products, items, priced, offered, deal)
  }
}

proof fn line_follows_the_catalog(
  year: Year,
  at: Int,
  products: [Product],
  items: [Item],
  priced: [Prices],
  offered: Catalog,
  deal: Deal,
) {
  require ordering.are_the_products(products, offered, deal.lines)
  require plan.is_year_of(items, products, offered, deal, year.year)
  require waterfall.are_prices_of(priced, items), are_lines_of(year.lines, products, items, priced)
  require 0 <= at < year.lines.size

  claim rules.follows_its_definition(year, at, offered, deal)
  claim rules.keeps_its_floor(year, at, offered, deal)
  claim rules.pays_its_margin(year.lines[at], year.year, offered, deal)

  names = rules.names_in(year.lines)
  prove names == ordering.names_of(products)
  prove offered.product(year.lines[at].product) == products[at]
  prove lineup.is_basis_of(items[at].basis, names, at, offered, deal.lines, year.year)
  if products[at].pricing is :share(share) and items[at].basis is :share(planned) {
    is_in_use = rules.has_seats(names, at, offered, deal.lines, year.year)
    prove every step: Base {
      waterfall.share_cents(planned, planned.percent, step, priced[..at])
        == rules.share_cents(share, share.percent, step, year.lines, is_in_use)
    } by {
      sources_add_up(share.of, planned.sources, step, year.lines, priced[..at])
    }

    prove waterfall.share_cents(planned, planned.floor_percent, planned.base, priced[..at])
        == rules.share_cents(share, share.floor_percent, share.base, year.lines, is_in_use) by {
      sources_add_up(share.of, planned.sources, share.base, year.lines, priced[..at])
    }
  }
}

// A base is the same whether its sources are found by position or by name.
proof fn sources_add_up(
  wanted: [Name],
  sources: [Size],
  step: Base,
  lines: [Line],
  earlier: [Prices],
) {
  require sources == lineup.positions_in(wanted, rules.names_in(lines))
  require every source in sources { source < earlier.size }
  require earlier.size <= lines.size, every at, prices in earlier { lines[at].prices == prices }

  claim sources.sum(source => rules.cents_at(earlier.get(source), step))
    == wanted.sum(name => rules.source_cents(name, step, lines))

  if wanted.last() is some(name) {
    before = if rules.names_in(lines).has(name) { sources[..sources.size - 1] } else { sources }
    sources_add_up(wanted[..wanted.size - 1], before, step, lines, earlier)
  }
}

spec fn cuts_only_net_shares_short(priced: [List<Prices>], laid_out: Plan) -> Bool {
  has_the_shape_of(priced, laid_out) and every index, items in laid_out.years {
    every at, item in items {
      item.base() is some(:net) or fits_its_discount(item, priced[index][at])
    }
  }
}

spec fn fit_their_discounts(priced: [List<Prices>], laid_out: Plan) -> Bool {
  has_the_shape_of(priced, laid_out) and every index, items in laid_out.years {
    every at, item in items { fits_its_discount(item, priced[index][at]) }
  }
}

proof fn spread_cuts_only_net_shares_short(
  laid_out: Plan,
  conceded: [List<Prices>],
  priced: [List<Prices>],
) {
  require are_prices_of(conceded, laid_out), are_prices_of(priced, laid_out)

  claim if fit_their_discounts(conceded, laid_out) { cuts_only_net_shares_short(priced, laid_out) }

  if fit_their_discounts(conceded, laid_out) {
    prove every index, items in laid_out.years {
      every at, item in items {
        item.base() is some(:net) or fits_its_discount(item, priced[index][at])
      }
    } by {
      spread_moves_only_net_bases(items, conceded[index], priced[index], items.size)
    }
  }
}

// However a total is spread, only a share of net prices gets another opening price or floor.
proof fn spread_moves_only_net_bases(items: [Item], a: [Prices], b: [Prices], count: Int) {
  require waterfall.are_prices_of(a, items), waterfall.are_prices_of(b, items)
  require 0 <= count <= items.size
  decreases count

  claim every at in 0..count {
    a[at].list == b[at].list
      and a[at].increased == b[at].increased
      and a[at].standard == b[at].standard
      and (items[at].base() is some(:net)
        or (a[at].opening == b[at].opening and a[at].floor == b[at].floor))
  }

  if count > 0 {
    last = count - 1
    spread_moves_only_net_bases(items, a, b, last)
    if items[last].basis is :share(share) {
      prove every step: Base {
        step is :net
          or share.sources.sum(source => rules.cents_at(a[..last].get(source), step))
            == share.sources.sum(source => rules.cents_at(b[..last].get(source), step))
      }

      prove every step: Base {
        every rate: Rate {
          step is :net
            or waterfall.share_cents(share, rate, step, a[..last])
              == waterfall.share_cents(share, rate, step, b[..last])
        }
      }
    }
  }
}

proof fn schedule_gets_the_concessions(
  years: [Year],
  laid_out: Plan,
  priced: [List<Prices>],
  offered: Catalog,
  deal: Deal,
) {
  require laid_out.follows(offered, deal),
    are_prices_of(priced, laid_out),
    is_schedule_of(years, laid_out, priced)
  require cuts_only_net_shares_short(priced, laid_out)
  require laid_out.divides(rules.credit_in(deal.concessions))
  require deal.requested_total is not none or every index, items in laid_out.years {
    every at, item in items {
      fits_its_discount(item, priced[index][at])
        and priced[index][at].net == priced[index][at].conceded
    }
  }

  claim every index, year in years {
    every at, line in year.lines {
      rules.gets_its_caps(line, year.year, offered, deal)
        and rules.gets_its_concessions(
          line,
          year.year,
          rules.credit_on(years, index, at, offered, deal),
          offered,
          deal,
        )
    }
  }

  claim rules.rooms_in(years, offered, deal) == credit.rooms_in(laid_out.years)

  prove every index, year in years {
    every at, line in year.lines {
      rules.room_on(line, year.year, offered, deal) == credit.room_cents(laid_out.years[index][at])
        and rules.gets_its_concessions(
          line,
          year.year,
          laid_out.years[index][at].credit.units,
          offered,
          deal,
        )
    }
  }

  prove every index, items in laid_out.years {
    rules.rooms_in(years, offered, deal)[index] == credit.rooms_of(items)
  }

  prove rules.rooms_in(years, offered, deal) == credit.rooms_in(laid_out.years)
}

proof fn schedule_gets_the_whole_credit(years: [Year], offered: Catalog, deal: Deal) {
  require rules.credit_in(deal.concessions) <= rules.total_of(rules.rooms_in(years, offered, deal))
  require every index, year in years {
    every at, line in year.lines {
      rules.gets_its_concessions(
        line,
        year.year,
        rules.credit_on(years, index, at, offered, deal),
        offered,
        deal,
      ) and (line.seats is none or line.base is none)
    }
  }

  claim rules.credit_given(years, offered, deal) == rules.credit_in(deal.concessions)

  credit.parts_add_up(
    rules.credit_in(deal.concessions),
    rules.rooms_in(years, offered, deal),
    rules.credits_in(years, offered, deal),
    years.size,
  )
}

pub proof fn more_caps_or_credit_cost_no_more(offered: Catalog, a: Deal, b: Deal) {
  require a.years == b.years,
    a.lines == b.lines,
    a.requested_total is none,
    b.requested_total is none
  require rules.credit_in(a.concessions) >= rules.credit_in(b.concessions)
  require every product: Product {
    every year in 1..=a.years { rules.concedes_as_much(a, b, product, year) }
  }

  claim if price(offered, a) returns first and price(offered, b) returns second {
    rules.cost_no_more(first.years, second.years)
  }

  if price(offered, a) returns first and price(offered, b) returns second {
    lined_up = Lineup.new(offered, a.lines, a.years)
    plan_a = Plan.new(lined_up, offered, a)
    plan_b = Plan.new(lined_up, offered, b)
    priced_a = conceded_prices(plan_a)
    priced_b = conceded_prices(plan_b)
    prove first.years == schedule(plan_a, priced_a)
    prove second.years == schedule(plan_b, priced_b)
    plan.more_caps_or_credit_save_as_much(lined_up, offered, a, b)
    savings_cost_no_more(plan_a, plan_b, priced_a, priced_b, spread.nothing(plan_a.years))
    prove rules.cost_no_more(first.years, second.years)
  }
}

pub proof fn points_cost_no_more(offered: Catalog, a: Deal, b: Deal) {
  require a.years == b.years,
    a.lines == b.lines,
    a.reseller == b.reseller,
    a.requested_total == b.requested_total
  require rules.credit_in(a.concessions) == rules.credit_in(b.concessions)
  require every product: Product {
    every year in 1..=a.years { rules.differ_only_in_points(a, b, product, year) }
  }

  claim if price(offered, a) returns first and price(offered, b) returns second {
    rules.cost_no_more(first.years, second.years)
  }

  if a.requested_total is none { more_caps_or_credit_cost_no_more(offered, a, b) }
  if a.requested_total is some(requested)
      and price(offered, a) returns first
      and price(offered, b) returns second {
    lined_up = Lineup.new(offered, a.lines, a.years)
    plan_a = Plan.new(lined_up, offered, a)
    plan_b = Plan.new(lined_up, offered, b)
    priced_a = final_prices(plan_a, conceded_prices(plan_a), a.requested_total)
    priced_b = final_prices(plan_b, conceded_prices(plan_b), b.requested_total)
    prove first.years == schedule(plan_a, priced_a)
    prove second.years == schedule(plan_b, priced_b)
    plan.only_points_differ(lined_up, offered, a, b)
    reductions = spread.meet(plan_a.without_points(), requested)
    savings_cost_no_more(plan_a, plan_b, priced_a, priced_b, reductions)
    prove rules.cost_no_more(first.years, second.years)
  }
}

proof fn savings_cost_no_more(
  plan_a: Plan,
  plan_b: Plan,
  priced_a: [List<Prices>],
  priced_b: [List<Prices>],
  reductions: Reductions,
) {
  require plan_a.saves_as_much_as(plan_b)
  require has_the_shape_of(priced_a, plan_a), has_the_shape_of(priced_b, plan_b)
  require are_prices_of(priced_a, plan_a), are_prices_of(priced_b, plan_b)
  require take_their_reductions(priced_a, reductions), take_their_reductions(priced_b, reductions)

  claim if schedule(plan_a, priced_a) returns first and schedule(plan_b, priced_b) returns second {
    rules.cost_no_more(first, second)
  }

  prove every index, items in plan_a.years {
    every at in 0..items.size { rules.is_no_higher(priced_a[index][at], priced_b[index][at]) }
  } by {
    savings_raise_no_price(
      items,
      plan_b.years[index],
      priced_a[index],
      priced_b[index],
      reductions[index],
      items.size,
    )
  }
}

// A line that's no higher leaves each share of it no higher, and so on through the year.
proof fn savings_raise_no_price(
  items_a: [Item],
  items_b: [Item],
  a: [Prices],
  b: [Prices],
  reductions: [Money],
  count: Int,
) {
  require waterfall.are_prices_of(a, items_a), waterfall.are_prices_of(b, items_b)
  require 0 <= count <= a.size, a.size == b.size, a.size == reductions.size
  require every at, item in items_a {
    plan.saves_as_much(item, items_b[at])
      and waterfall.takes_its_reduction(a[at], reductions[at])
      and waterfall.takes_its_reduction(b[at], reductions[at])
  }

  decreases count

  claim every at in 0..count { rules.is_no_higher(a[at], b[at]) }

  if count > 0 {
    last = count - 1
    savings_raise_no_price(items_a, items_b, a, b, reductions, last)
    if items_a[last].basis is :share(share) {
      prove every step: Base {
        every rate: Rate {
          waterfall.share_cents(share, rate, step, a[..last])
              <= waterfall.share_cents(share, rate, step, b[..last])
            and (step is :net
              or waterfall.share_cents(share, rate, step, a[..last])
                == waterfall.share_cents(share, rate, step, b[..last]))
        }
      } by {
        share_is_no_higher(share, rate, step, a[..last], b[..last])
      }
    }

    discount_keeps_order(items_a[last].discount, a[last].capped.units, b[last].capped.units)
  }
}

proof fn share_is_no_higher(share: YearShare, rate: Rate, step: Base, a: [Prices], b: [Prices]) {
  require a.size == b.size, every at, prices in a { rules.is_no_higher(prices, b[at]) }

  claim waterfall.share_cents(share, rate, step, a) <= waterfall.share_cents(share, rate, step, b)
  claim step is :net
    or waterfall.share_cents(share, rate, step, a) == waterfall.share_cents(share, rate, step, b)

  sum_le(
    share.sources,
    source => rules.cents_at(a.get(source), step),
    source => rules.cents_at(b.get(source), step),
  )
}

// A discount of over 100% takes more off the higher price, but leaves nothing of either.
proof fn discount_keeps_order(discount: Discount, low: Int, high: Int) {
  require 0 <= low <= high

  claim low - discount.cents_off(low) <= max(high - discount.cents_off(high), 0)
}
