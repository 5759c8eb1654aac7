// Puts a deal's lines in the order that they're priced. The next line is always the deal's first
// remaining one that has no source among those remaining. graph's sorts won't do, since they move a
// source ahead of other lines.
part proofs/ordering

import ./catalog { Catalog, Product }
import ./deal { DealError, Order }
import ./rules

// The position of a share in a list of products, and that of one of its sources.
pub type Link = (Int, Int)

// A deal's products in the order that they're priced, and where the deal lists each.
pub data SortedLines { products: List<Product>, listed_at: List<Int> }

pub fn sort_lines(offered: Catalog, orders: [Order]) -> SortedLines {
  claim if succeeds { are_the_products(result.products, offered, orders) }
  claim if succeeds { result.points_to(orders) }

  listed = listed_products(offered, orders)
  listed_at = pricing_order(listed)
  products = List.filled_by(listed_at.size, turn => listed[listed_at[turn]])
  proof is_the_deals_order(products, listed, listed_at, offered, orders)
  SortedLines { products, listed_at }
}

fn listed_products(offered: Catalog, orders: [Order]) -> List<Product> {
  claim if succeeds {
    result.size == orders.size
      and orders.all_distinct(order => order.product)
      and every at, order in orders { offered.product(order.product) == result[at] }
  }

  var seen = Set<Text>(), products = List<Product>()
  for order in orders {
    if seen.has(order.product) { fail DealError.repeated_product(order.product) }
    seen.add(order.product)
    products.push(offered.product(order.product) else fail DealError.unknown_product(order.product))
  }

  products
}

// The positions of some of a catalog's products, in their own order, except that each waits for
// those of them that it's priced from.
fn pricing_order(products: [Product]) -> List<Int> {
  proved require products.all_distinct(product => product.name)

  claim is_pricing_order(result, products)

  links = links_among(products)
  order = take_turns(products.size, links)
  proof only_sources_hold_back(order, links)
  order
}

// A source that isn't in the list has no link.
pub fn links_among(products: [Product]) -> List<Link> {
  proved require products.all_distinct(product => product.name)

  claim every at, product in products {
    every source, other in products {
      if product.is_priced_from(other.name) { result.has((at, source)) }
    }
  }

  claim every (at, source) in result {
    0 <= at < products.size
      and 0 <= source < products.size
      and products[at].is_priced_from(products[source].name)
  }

  positions = positions_of(products)
  var links = List<Link>()
  for at, product in products {
    for name in product.sources() {
      if positions.get(name) is some(source) { links.push((at, source)) }
    }
  }

  links
}

// Where each product is in the list, by its name.
pub fn positions_of(products: [Product]) -> Map<Text, Size> {
  claim every name, at in result { at < products.size and products[at].name == name }
  claim every product in products { result.has(product.name) }

  var positions = Map<Text, Size>()
  for at, product in products { positions[product.name] = at }
  positions
}

// The next turn always goes to the lowest remaining position that has no sources left.
fn take_turns(count: Size, links: [Link]) -> List<Int> {
  proved require are_within(links, count)

  claim result.size == count, every at in result { 0 <= at < count }
  claim result.all_distinct(at => at), every at in 0..count { result.has(at) }
  claim takes_the_first_that_is_ready(result, links)

  shares = shares_of_each(count, links)
  var sources_left = sources_of_each(count, links)
  var ready = without_sources(sources_left), order = List<Int>()
  loop {
    invariant sources_left.size == count and are_left(sources_left, order, links)
    invariant are_ready(ready.items(), sources_left, order)
    invariant have_had_their_turns(order, sources_left)
    invariant takes_the_first_that_is_ready(order, links)

    next = ready.pop(is_lower) else break
    spec before = order
    prove is_ready(next, order, links)
    prove every lower in 0..next { order.has(lower) or not is_ready(lower, order, links) }
    order.push(next)
    for done, share in shares[next] {
      invariant sources_left.size == count
        and are_left_during(sources_left, before, next, shares[next][..done], links)
      invariant every at in order { sources_left[at].is_empty() }
      invariant are_ready(ready.items(), sources_left, order)

      if sources_left[share].swap_remove(next) and sources_left[share].is_empty() {
        ready.push(share, is_lower)
      }
    }
  }

  if order.size != count { panic("no position waits for itself, even through others") }
  proof pigeonhole_in_range(order, at => at, 0, count)
  order
}

// For each position, those that it's priced from.
fn sources_of_each(count: Size, links: [Link]) -> List<Set<Int>> {
  claim result.size == count and are_the_sources(result, links)

  var sources = List.filled(count, Set<Int>())
  for done, (share, source) in links {
    invariant sources.size == count and are_the_sources(sources, links[..done])

    sources[share].add(source)
  }

  sources
}

// For each position, those that are priced from it.
fn shares_of_each(count: Size, links: [Link]) -> List<List<Int>> {
  claim result.size == count and are_the_shares(result, links)

  var shares = List.filled(count, List<Int>())
  for (share, source) in links { shares[source].push(share) }

  shares
}

fn without_sources(sources: [Set<Int>]) -> Heap<Int> {
  claim are_ready(result.items(), sources, [])

  var ready = Heap<Int>()
  for at in 0..sources.size {
    if sources[at].is_empty() { ready.push(at, is_lower) }
  }

  ready
}

fn is_lower(a: Int, b: Int) -> Bool { a < b }
