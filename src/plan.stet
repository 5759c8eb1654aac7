// Checks a deal against the catalog, and lays it out as the items to price in each year.
import ./catalog { Catalog, Product, Share }
import ./concessions { Concession, Discount }
import ./deal { Deal, DealError, Order }
import ./money { Portion }
import ./seats { PerSeat }
import ./waterfall { Basis, Item, YearShare }

// Every year has an item for each of the products, in the same order.
pub data Plan { products: List<Product>, years: List<List<Item>> }

// A line's basis in one year, and whether any seats are behind it then.
data Use { basis: Basis, is_in_use: Bool }

pub fn Plan.new(offered: Catalog, deal: Deal) -> Plan {
  listed = listed_products(offered, deal)
  var products = List<Product>(), positions = Map<Text, Size>(), lines = List<List<Use>>()
  for at in catalog.pricing_order(listed) {
    product = listed[at]
    order = deal.lines[at]
    uses = match product.pricing {
      :per_seat(pricing) => seat_line(pricing, order, deal.years)
      :share(share) => share_line(share, order, positions, lines)
    }

    positions[product.name] = lines.size
    lines.push(uses)
    products.push(product)
  }

  for concession in deal.concessions { check_scope(concession, products, positions, deal.years) }
  margins = margins_on(products, offered, deal)
  years = List.filled_by(deal.years, year => List.filled_by(products.size, at => Item {
    basis: lines[at][year].basis,
    is_discountable: products[at].discountable,
    discount: discount_on(products[at], year + 1, deal.concessions),
    margin: margins[at],
  }))

  Plan { products, years }
}

fn listed_products(offered: Catalog, deal: Deal) -> List<Product> {
  var seen = Set<Text>(), products = List<Product>()
  for order in deal.lines {
    if seen.has(order.product) { fail DealError.repeated_product(order.product) }
    seen.add(order.product)
    products.push(offered.product(order.product) else fail DealError.unknown_product(order.product))
  }

  products
}

fn seat_line(pricing: PerSeat, order: Order, years: Int) -> List<Use> {
  seats = order.seats else fail DealError.needs_seats(order.product, years)
  if seats.size != years { fail DealError.needs_seats(order.product, years) }
  pricing.price_term(seats)
    .map(prices => Use { basis: :seats(prices), is_in_use: prices.seats > 0 })
}

fn share_line(
  share: Share,
  order: Order,
  positions: Map<Text, Size>,
  lines: [List<Use>],
) -> List<Use> {
  if order.seats is not none { fail DealError.takes_no_seats(order.product) }
  sources = share.of.filter_map(name => positions.get(name))
  first = sources.first() else fail DealError.no_source(order.product)
  List.filled_by(lines[first].size, year => {
    is_in_use = sources.any(source => lines[source][year].is_in_use)
    this_year = YearShare {
      percent: share.percent,
      sources,
      base: share.base,
      floor_percent: share.floor_percent,
      minimum: if is_in_use { share.minimum } else { 0 },
    }

    Use { basis: :share(this_year), is_in_use }
  })
}

// A concession that names what it can't cover is refused, or the customer would silently lose it.
fn check_scope(
  concession: Concession,
  products: [Product],
  positions: Map<Text, Size>,
  years: Int,
) {
  for name in concession.products else [] {
    at = positions.get(name) else fail DealError.not_in_deal(concession.name, name)
    if not products[at].discountable { fail DealError.not_discountable(concession.name, name) }
  }

  for year in concession.years else [] {
    if not (1 <= year <= years) { fail DealError.outside_term(concession.name, year) }
  }
}

fn discount_on(product: Product, year: Int, offered: [Concession]) -> Discount {
  var discount = Discount {}
  for concession in offered {
    if concession.covers(product, year) { discount = discount.plus(concession.off) }
  }

  discount
}

fn margins_on(products: [Product], offered: Catalog, deal: Deal) -> List<Portion> {
  name = deal.reseller else return List.filled(products.size, 0)
  reseller = offered.reseller(name) else fail DealError.unknown_reseller(name)
  products.map(product => reseller.margin_on(product.name))
}
