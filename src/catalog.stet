// What a vendor sells, and on what terms.
import graph
import json { Json }
import ./approval { Ladder }
import ./money { Money, Portion, Rate }
import ./ordering
import ./seats { PerSeat }

pub type Name = Text where not it.is_blank(), "can't be blank"
pub type Names = List<Name> where not it.is_empty(), "can't be empty"

// A step on the way from the list price to what the customer pays.
pub type Base =
  | list       // at the first year's list price
  | increased  // after the yearly increases
  | standard   // after the volume breaks too
  | net        // after every discount too

// A price that's a percentage of other products' prices in the same year.
pub data Share { percent: Rate, of: Names, base: Base, floor_percent: Rate = 0, minimum: Money = 0 }
  where floor_percent <= percent, "the percent is below the floor"

pub type Pricing = per_seat(PerSeat) | share(Share)
pub data Product { name: Name, pricing: Pricing, discountable: Bool = true }

// A reseller keeps `margin` of what the customer pays, unless the product has a margin of its own.
pub data Reseller { name: Name, margin: Portion, product_margins: Map<Text, Portion> = Map() }

pub fn Reseller.margin_on(self, product: Str) -> Portion {
  @product_margins.get(product) else @margin
}

// A catalog as it's written, before its parts are checked against each other.
pub data Listing { products: List<Product>, approvals: Ladder, resellers: List<Reseller> = [] }

pub Listing is Json

pub type CatalogError =
  | repeated(name: Text)
  | unknown_product(name: Text, named_by: Text)
  | cycle(products: List<Text>)

pub CatalogError is Shown {
  fn text(self) -> Text {
    match self {
      :repeated(name) => "{name} is listed twice"
      :unknown_product(name, named_by) => "{named_by} names {name}, which isn't in the catalog"
      :cycle(products) => "a product is priced from itself: {products.join(" -> ")}"
    }
  }
}

pub type Catalog {
  products: Map<Text, Product>,
  pub readonly approvals: Ladder,
  resellers: List<Reseller>,
}
  claim every name, product in @products { product.name == name }

pub fn Catalog.new(listing: Listing) -> Catalog fails CatalogError {
  // A name finds the product or the reseller that was listed under it.
  claim if succeeds {
    result.approvals == listing.approvals
      and (every product in listing.products { result.product(product.name) == product })
      and (every reseller in listing.resellers {
        identical(result.reseller(reseller.name), some(reseller))
      })
  }

  // A source counts only once in a base.
  claim if succeeds {
    every product in listing.products { product.sources().all_distinct(source => source) }
  }

  refuse_repeats(listing.products.map(product => product.name))
  products = Map.of(listing.products, product => (Text(product.name), product))
  for product in listing.products {
    refuse_repeats(product.sources())
    for source in product.sources() { refuse_unknown(source, product.name, products) }
  }

  refuse_repeats(listing.approvals.map(level => level.name))
  refuse_repeats(listing.resellers.map(reseller => reseller.name))
  for reseller in listing.resellers {
    for name, _ in reseller.product_margins { refuse_unknown(name, reseller.name, products) }
  }

  refuse_cycles(listing.products)
  Catalog { products, approvals: listing.approvals, resellers: listing.resellers }
}

pub fn Catalog.read(text: [u8]) -> Catalog fails CatalogError | json.Error {
  Catalog.new(json.decode_strict<Listing>(text))
}

pub fn Catalog.product(self, name: Str) -> read Product? {
  claim if result is some(product) { product.name == name }

  @products.get(name)
}

pub fn Catalog.reseller(self, name: Str) -> read Reseller? {
  @resellers.first_where(reseller => reseller.name == name)
}

// The products that this one is priced from.
pub fn Product.sources(self) -> List<Name> {
  match @pricing {
    :per_seat(_) => []
    :share(share) => share.of
  }
}

pub spec fn Product.is_priced_from(self, name: Text) -> Bool {
  @pricing is :share(share) and any source in share.of { source == name }
}

fn refuse_cycles(products: [Product]) {
  proved require products.all_distinct(product => product.name)

  links = ordering.links_among(products)
  linked = graph.Graph.from_edges(products.size, links) else panic("a catalog has under 2^30 links")
  _ = linked.reverse_toposort() catch cycle {
    names = cycle.nodes.map(at => Text(products[at].name))
    fail CatalogError.cycle(names + [names[0]])
  }
}

fn refuse_repeats(names: [Name]) {
  claim if succeeds { names.all_distinct(name => name) }

  var seen = Set<Text>()
  for name in names {
    if seen.has(name) { fail CatalogError.repeated(name) }
    seen.add(name)
  }
}

fn refuse_unknown(name: Str, named_by: Str, products: Map<Text, Product>) {
  if not products.has(name) { fail CatalogError.unknown_product(name, named_by) }
}
