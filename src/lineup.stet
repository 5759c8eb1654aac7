// A deal's lines as the catalog defines them, before anything is conceded.
part proofs/lineup

import ./catalog { Catalog, Name, Product, Share }
import ./deal { DealError, Order, Term }
import ./ordering { SortedLines, are_the_products, names_of }
import ./rules
import ./seats { PerSeat }
import ./waterfall { Basis, YearShare }

// A deal's products in the order that they're priced, each with its use in each year.
pub data Lineup { products: List<Product>, positions: Map<Text, Size>, lines: List<List<Use>> }

// A line's basis in one year, and whether any seats are behind it then.
pub data Use { basis: Basis, is_in_use: Bool }

pub fn Lineup.new(offered: Catalog, orders: [Order], years: Term) -> Lineup {
  claim if succeeds { result.follows(offered, orders, years) }

  SortedLines { products, listed_at } = ordering.sort_lines(offered, orders)
  positions = ordering.positions_of(products)
  spec names = names_of(products)
  prove every name: Text { positions.get(name) == names.find(name) }
  var lines = List<List<Use>>()
  for at, product in products {
    invariant lines.size == at and are_lines_of(lines, names, offered, orders, years)

    order = orders[listed_at[at]]
    match product.pricing {
      :per_seat(pricing) => lines.push(seat_line(pricing, order, years))
      :share(share) => {
        sources = share.of.filter_map(name => positions.get(name))
        proof finds_the_sources(share.of, positions, names)
        proof sources_carry_the_seats(share, sources, lines, products, offered, orders, years)
        lines.push(share_line(share, order, sources, lines, years))
      }
    }
  }

  Lineup { products, positions, lines }
}

fn seat_line(pricing: PerSeat, order: Order, years: Int) -> List<Use> {
  claim if succeeds {
    order.seats is some(counts)
      and counts.size == years
      and result.size == years
      and every index, use in result {
        use.basis is :seats(prices)
          and prices.are_from(pricing, index)
          and prices.seats == counts[index]
          and use.is_in_use == (counts[index] > 0)
      }
  }

  seats = order.seats else fail DealError.needs_seats(order.product, years)
  if seats.size != years { fail DealError.needs_seats(order.product, years) }
  pricing.price_term(seats)
    .map(prices => Use { basis: :seats(prices), is_in_use: prices.seats > 0 })
}

fn share_line(
  share: Share,
  order: Order,
  sources: [Size],
  lines: [List<Use>],
  years: Term,
) -> List<Use> {
  proved require every source in sources { source < lines.size and lines[source].size == years }

  claim if succeeds {
    result.size == years and every index, use in result {
      use.is_in_use == (any source in sources { lines[source][index].is_in_use })
        and is_share_of(use.basis, share, sources, use.is_in_use)
    }
  }

  if order.seats is not none { fail DealError.takes_no_seats(order.product) }
  if sources.is_empty() { fail DealError.no_source(order.product) }
  List.filled_by(years, index => {
    is_in_use = sources.any(source => lines[source][index].is_in_use)
    this_year = YearShare {
      percent: share.percent,
      sources,
      base: share.base,
      floor_percent: share.floor_percent,
      minimum: if is_in_use { share.minimum } else { 0 },
    }

    Use { basis: :share(this_year), is_in_use }
  })
}
