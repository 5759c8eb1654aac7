// What `take_turns` keeps track of, and why its order is the one in rules.stet.
part of ordering

pub spec fn are_the_products(products: [Product], offered: Catalog, orders: [Order]) -> Bool {
  rules.is_in_pricing_order(names_of(products), offered, orders)
    and every product in products { offered.product(product.name) == product }
}

pub spec fn names_of(products: [Product]) -> [Text] { products.map(product => Text(product.name)) }

pub spec fn SortedLines.points_to(self, orders: [Order]) -> Bool {
  @listed_at.size == @products.size and every turn, at in @listed_at {
    0 <= at < orders.size and orders[at].product == @products[turn].name
  }
}

spec fn are_within(links: [Link], count: Int) -> Bool {
  every (share, source) in links { 0 <= share < count and 0 <= source < count }
}

spec fn are_the_sources(sources: [Set<Int>], links: [Link]) -> Bool {
  every share in 0..sources.size {
    every source: Int { sources[share].has(source) == links.has((share, source)) }
  }
}

spec fn are_the_shares(shares: [List<Int>], links: [Link]) -> Bool {
  every source in 0..shares.size {
    every share: Int { shares[source].has(share) == links.has((share, source)) }
  }
}

spec fn are_left(sources_left: [Set<Int>], done: [Int], links: [Link]) -> Bool {
  every share, sources in sources_left {
    every source: Int {
      sources.has(source) == (links.has((share, source)) and not done.has(source))
    }
  }
}

// The same, partway through the turn of `next`, when only these of its shares have been told.
spec fn are_left_during(
  sources_left: [Set<Int>],
  done: [Int],
  next: Int,
  told: [Int],
  links: [Link],
) -> Bool {
  every share in 0..sources_left.size {
    every source: Int {
      sources_left[share].has(source)
        == (links.has((share, source))
          and not done.has(source)
          and not (source == next and told.has(share)))
    }
  }
}

spec fn are_ready(heap: [Int], sources_left: [Set<Int>], done: [Int]) -> Bool {
  is_heap(heap, (a, b) => a < b) and heap.all_distinct(at => at) and every at: Int {
    heap.has(at)
      == (0 <= at < sources_left.size and sources_left[at].is_empty() and not done.has(at))
  }
}

spec fn have_had_their_turns(done: [Int], sources_left: [Set<Int>]) -> Bool {
  done.all_distinct(at => at)
    and every at in done { 0 <= at < sources_left.size and sources_left[at].is_empty() }
}

spec fn is_ready(at: Int, done: [Int], links: [Link]) -> Bool {
  every (share, source) in links { share != at or done.has(source) }
}

spec fn takes_the_first_that_is_ready(order: [Int], links: [Link]) -> Bool {
  every turn, at in order {
    is_ready(at, order[..turn], links) and every lower in 0..at {
      order[..turn].has(lower) or not is_ready(lower, order[..turn], links)
    }
  }
}

// A position is only passed over while one of its sources remains.
proof fn only_sources_hold_back(order: [Int], links: [Link]) {
  require takes_the_first_that_is_ready(order, links), are_within(links, order.size)
  require order.all_distinct(at => at), every at in 0..order.size { order.has(at) }
  require every at in order { 0 <= at < order.size }

  claim every turn, at in order {
    every later in turn + 1..order.size {
      if order[later] <= at {
        any source in turn..order.size { links.has((order[later], order[source])) }
      }
    }
  } by {
    prove not order[..turn].has(order[later])
  }
}

proof fn is_the_deals_order(
  products: [Product],
  listed: [Product],
  listed_at: [Int],
  offered: Catalog,
  orders: [Order],
) {
  require listed.size == orders.size, orders.all_distinct(order => order.product)
  require every at, order in orders { offered.product(order.product) == listed[at] }
  require is_pricing_order(listed_at, listed), products.size == listed_at.size
  require every turn, product in products { product == listed[listed_at[turn]] }

  claim are_the_products(products, offered, orders)

  names = names_of(products)
  prove every at, name in names {
    every later in at + 1..names.size {
      if rules.is_listed_before(names[later], name, orders) { listed_at[later] < listed_at[at] }
    }
  }

  prove rules.wait_only_for_sources(names, offered, orders)
}

spec fn is_pricing_order(order: [Int], products: [Product]) -> Bool {
  order.size == products.size
    and (every at in order { 0 <= at < products.size })
    and (every at in 0..products.size { order.has(at) })
    and order.all_distinct(at => at)
    and (every turn, at in order {
      every later in order[turn..] { not products[at].is_priced_from(products[later].name) }
    })
    and every turn, at in order {
      every later in turn + 1..order.size {
        order[later] > at or any source in turn..order.size {
          products[order[later]].is_priced_from(products[order[source]].name)
        }
      }
    }
}
