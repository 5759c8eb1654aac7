// What a vendor sells, and on what terms.
import graph
import json { Json }
import ./approval { Ladder }
import ./money { Money, Portion, Rate }
import ./seats { PerSeat }
import ./turns

pub type Name = Text where not it.is_blank(), "can't be blank"
pub type Names = List<Name> where not it.is_empty(), "can't be empty"

// A step on the way from the list price to what the customer pays.
pub type Base =
  | list       // at the first year's list price
  | increased  // after the yearly increases
  | standard   // after the volume breaks too
  | net        // after every discount too

// A price that's a percentage of other products' prices in the same year.
pub data Share { percent: Rate, of: Names, base: Base, floor_percent: Rate = 0, minimum: Money = 0 }
  where floor_percent <= percent, "the percent is below the floor"

pub type Pricing = per_seat(PerSeat) | share(Share)
pub data Product { name: Name, pricing: Pricing, discountable: Bool = true }

// A reseller keeps `margin` of what the customer pays, unless the product has a margin of its own.
pub data Reseller { name: Name, margin: Portion, product_margins: Map<Text, Portion> = Map() }

pub fn Reseller.margin_on(self, product: Str) -> Portion {
  @product_margins.get(product) else @margin
}

// A catalog as it's written, before its parts are checked against each other.
pub data Listing { products: List<Product>, approvals: Ladder, resellers: List<Reseller> = [] }

pub Listing is Json

pub type CatalogError =
  | repeated(name: Text)
  | unknown_product(name: Text, named_by: Text)
  | cycle(products: List<Text>)

pub CatalogError is Shown {
  fn text(self) -> Text {
    match self {
      :repeated(name) => "{name} is listed twice"
      :unknown_product(name, named_by) => "{named_by} names {name}, which isn't in the catalog"
      :cycle(products) => "a product is priced from itself: {products.join(" -> ")}"
    }
  }
}

pub type Catalog {
  products: Map<Text, Product>,
  pub readonly approvals: Ladder,
  resellers: List<Reseller>,
}
  claim every name, product in @products { product.name == name }

pub fn Catalog.new(listing: Listing) -> Catalog fails CatalogError {
  // A name finds the product or the reseller that was listed under it.
  claim if succeeds {
    result.approvals == listing.approvals
      and (every product in listing.products { result.product(product.name) == product })
      and (every reseller in listing.resellers {
        identical(result.reseller(reseller.name), some(reseller))
      })
  }

  // A source counts only once in a base.
  claim if succeeds {
    every product in listing.products { product.sources().all_distinct(source => source) }
  }

  refuse_repeats(listing.products.map(product => product.name))
  products = Map.of(listing.products, product => (Text(product.name), product))
  for product in listing.products {
    refuse_repeats(product.sources())
    for source in product.sources() { refuse_unknown(source, product.name, products) }
  }

  refuse_repeats(listing.approvals.map(level => level.name))
  refuse_repeats(listing.resellers.map(reseller => reseller.name))
  for reseller in listing.resellers {
    for name, _ in reseller.product_margins { refuse_unknown(name, reseller.name, products) }
  }

  refuse_cycles(listing.products)
  Catalog { products, approvals: listing.approvals, resellers: listing.resellers }
}

pub fn Catalog.read(text: [u8]) -> Catalog fails CatalogError | json.Error {
  Catalog.new(json.decode_strict<Listing>(text))
}

pub fn Catalog.product(self, name: Str) -> read Product? {
  claim if result is some(product) { product.name == name }

  @products.get(name)
}

pub fn Catalog.reseller(self, name: Str) -> read Reseller? {
  @resellers.first_where(reseller => reseller.name == name)
}

// The products that this one is priced from.
pub fn Product.sources(self) -> List<Name> {
  match @pricing {
    :per_seat(_) => []
    :share(share) => share.of
  }
}

pub spec fn Product.is_priced_from(self, name: Text) -> Bool {
  @pricing is :share(share) and any source in share.of { source == name }
}

// The positions of some of a catalog's products, in their own order, except that each waits for
// those of them that it's priced from.
pub fn pricing_order(products: [Product]) -> List<Int> {
  proved require products.all_distinct(product => product.name)

  claim result.size == products.size and (every at in result { 0 <= at < products.size })
  claim every at in 0..products.size { result.has(at) }
  claim result.all_distinct(at => at)
  claim every turn, at in result {
    every later in result[turn..] { not products[at].is_priced_from(products[later].name) }
  }

  claim every turn, at in result {
    every later in turn + 1..result.size {
      result[later] > at or any source in turn..result.size {
        products[result[later]].is_priced_from(products[result[source]].name)
      }
    }
  }

  edges = dependencies(products)
  order = turns.in_order(products.size, edges)
  prove every turn, at in order {
    every later in turn + 1..order.size {
      if order[later] <= at {
        any source in turn..order.size { edges.has((order[later], order[source])) }
      }
    }
  } by {
    prove not order[..turn].has(order[later])
  }

  order
}

fn refuse_cycles(products: [Product]) {
  proved require products.all_distinct(product => product.name)

  edges = dependencies(products)
  needs = graph.Graph.from_edges(products.size, edges) else panic("a catalog has under 2^30 links")
  _ = needs.reverse_toposort() catch cycle {
    names = cycle.nodes.map(at => Text(products[at].name))
    fail CatalogError.cycle(names + [names[0]])
  }
}

// The position of each product, paired with that of each of its sources that's in the list.
fn dependencies(products: [Product]) -> List<(Int, Int)> {
  proved require products.all_distinct(product => product.name)

  claim every at, product in products {
    every source, other in products {
      if product.is_priced_from(other.name) { result.has((at, source)) }
    }
  }

  claim every (at, source) in result {
    0 <= at < products.size
      and 0 <= source < products.size
      and products[at].is_priced_from(products[source].name)
  }

  positions = positions_of(products)
  var edges = List<(Int, Int)>()
  for at, product in products {
    for name in product.sources() {
      if positions.get(name) is some(source) { edges.push((at, source)) }
    }
  }

  edges
}

// Where each product is in the list, by its name.
pub fn positions_of(products: [Product]) -> Map<Text, Size> {
  claim every name, at in result { at < products.size and products[at].name == name }
  claim every product in products { result.has(product.name) }

  var positions = Map<Text, Size>()
  for at, product in products { positions[product.name] = at }
  positions
}

fn refuse_repeats(names: [Name]) {
  claim if succeeds { names.all_distinct(name => name) }

  var seen = Set<Text>()
  for name in names {
    if seen.has(name) { fail CatalogError.repeated(name) }
    seen.add(name)
  }
}

fn refuse_unknown(name: Str, named_by: Str, products: Map<Text, Product>) {
  if not products.has(name) { fail CatalogError.unknown_product(name, named_by) }
}
