// The catalogs and deals that tests share, and short ways to build others.
import deal_quote {
  Base, Concession, Deal, Level, Listing, Money, Name, Names, Off, Order, PerSeat, Product,
  Reseller, Seats, Share, YearNumbers,
}
import json

pub const example_catalog_json: [u8] = embed "../../examples/catalog.json"
pub const example_deal_json: [u8] = embed "../../examples/deal.json"
pub const credit_deal_json: [u8] = embed "../../examples/credit_deal.json"

pub const example: Listing = json.decode_strict<Listing>(example_catalog_json)
pub const example_deal: Deal = Deal.read(example_deal_json)
pub const credit_deal: Deal = Deal.read(credit_deal_json)

// A catalog with a product of every kind, at prices that are easy to work out by hand.
pub const assorted: Listing = json.decode_strict<Listing>(`
  {
    "products": [
      {"name": "crm", "pricing": {"per_seat": {
        "price": 100, "floor": 60, "yearly_increase": 5, "breaks": [{"from": 20, "price": 90}]}}},
      {"name": "reports", "pricing": {"per_seat": {"price": 50, "floor": 45}}},
      {"name": "training", "discountable": false, "pricing": {"per_seat": {"price": 500}}},
      {"name": "support", "discountable": false, "pricing": {"share": {
        "percent": 20, "of": ["crm", "reports"], "base": "net"}}},
      {"name": "backup", "pricing": {"share": {
        "percent": 10, "of": ["crm"], "base": "list", "floor_percent": 8}}},
      {"name": "hotline", "pricing": {"share": {
        "percent": 50, "of": ["support"], "base": "net", "minimum": 80}}}
    ],
    "approvals": [
      {"name": "rep", "up_to": 10}, {"name": "manager", "up_to": 20}, {"name": "cfo", "up_to": 35}],
    "resellers": [{"name": "north", "margin": 12.5, "product_margins": {"support": 5}}]
  }
  `)

// A line for each of those products, over two years.
pub const crm: Order = seats_of("crm", [10, 20])
pub const reports: Order = seats_of("reports", [10, 10])
pub const training: Order = seats_of("training", [1, 0])
pub const support = Order { product: "support" }
pub const backup = Order { product: "backup" }
pub const hotline = Order { product: "hotline" }

// A catalog with no floors, so that a credit can pay off whole lines.
pub fn storage_listing(support_base: Base = :standard) -> Listing {
  listing_of([
    by_seat("license", PerSeat { price: 100, yearly_increase: 10 }),
    by_seat("storage", PerSeat { price: 50 }),
    as_share("support", Share { percent: 20, of: ["license"], base: support_base }),
  ])
}

// Its lines that are sold by the seat, over two years.
pub const license: Order = seats_of("license", [10, 100])
pub const storage: Order = seats_of("storage", [4, 4])

// These products, with the example's levels: rep to 10%, director to 20% and cfo to 35%.
pub fn listing_of(products: [Product]) -> Listing {
  northwind = Reseller { name: "northwind", margin: 15 }
  Listing { products, approvals: example.approvals, resellers: [northwind] }
}

// The listing with nobody who may approve more than 10%.
pub fn with_only_the_rep(listing: Listing) -> Listing {
  Listing { ..listing, approvals: [Level { name: "rep", up_to: 10 }] }
}

pub fn with_discountable(take listing: Listing, names: [Name]) -> Listing {
  for edit product in listing.products {
    if names.has(product.name) { product.discountable = true }
  }

  listing
}

pub fn by_seat(name: Name, pricing: PerSeat, discountable: Bool = true) -> Product {
  Product { name, pricing: :per_seat(pricing), discountable }
}

pub fn as_share(name: Name, share: Share, discountable: Bool = true) -> Product {
  Product { name, pricing: :share(share), discountable }
}

pub fn seats_of(product: Name, take seats: List<Seats>) -> Order { Order { product, seats } }

pub fn named(
  name: Name,
  off: Off,
  products: Names? = none,
  years: YearNumbers? = none,
) -> Concession {
  Concession { name, off, products, years }
}

// A concession whose name doesn't matter.
pub fn offer(off: Off, products: Names? = none, years: YearNumbers? = none) -> Concession {
  named("offer", off, products, years)
}

// The term has a year for each seat count of the first line that has any.
pub fn deal_of(
  lines: [Order],
  concessions: [Concession] = [],
  requested_total: Money? = none,
  reseller: Name? = none,
) -> Deal {
  years = lines.filter_map(line => line.seats?.size)[0]
  Deal { years, lines, concessions, requested_total, reseller }
}

// The deal with more concessions, after its own.
pub fn with_more(deal: Deal, more: [Concession]) -> Deal {
  Deal { ..deal, concessions: deal.concessions + more }
}
