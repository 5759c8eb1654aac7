// What the catalog and the deal ask of a quote's lines, for the claims of `quote.price`. None of
// this is built, and it has to stay apart from the code that it judges. Amounts are in cents.
import ./catalog { Catalog, Share }
import ./deal { Deal, Order }

// Whether these are the deal's products, once each, with every share after its sources.
pub spec fn is_in_pricing_order(names: [Text], offered: Catalog, orders: [Order]) -> Bool {
  names.size == orders.size
    and names.all_distinct(name => name)
    and (every order in orders { names.has(order.product) })
    and every at, name in names {
      offered.product(name) is some(product)
        and every later in at..names.size { not product.is_priced_from(names[later]) }
    }
}

// Whether the deal plans this many seats of a product in a year. Years count from 1.
pub spec fn plans_seats(orders: [Order], name: Text, year: Int, seats: Int) -> Bool {
  every order in orders {
    if order.product == name {
      order.seats is some(counts) and counts.get(year - 1) is some(count) and count == seats
    }
  }
}

// Whether any seats are behind the product at this position, directly or through other shares.
pub spec fn has_seats(
  names: [Text],
  at: Int,
  offered: Catalog,
  orders: [Order],
  year: Int,
) -> Bool {
  decreases at

  if not (0 <= at < names.size) { return false }
  product = offered.product(names[at]) else return false
  match product.pricing {
    :per_seat(_) => not plans_seats(orders, names[at], year, 0)
    :share(_) => any source in 0..at {
      product.is_priced_from(names[source]) and has_seats(names, source, offered, orders, year)
    }
  }
}

// The hundredths of a percent that the deal's reseller keeps of a product.
pub spec fn margin_on(name: Text, offered: Catalog, deal: Deal) -> Int {
  reseller_name = deal.reseller else return 0
  reseller = offered.reseller(reseller_name) else return 0
  (reseller.product_margins.get(name) else reseller.margin).units
}
