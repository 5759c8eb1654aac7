// What a lineup holds, in the catalog's terms.
part of lineup

pub spec fn Lineup.follows(self, offered: Catalog, orders: [Order], years: Int) -> Bool {
  are_the_products(@products, offered, orders)
    and @lines.size == @products.size
    and are_lines_of(@lines, names_of(@products), offered, orders, years)
    and every name, at in @positions { at < @products.size and @products[at].name == name }
}

spec fn are_lines_of(
  lines: [List<Use>],
  names: [Text],
  offered: Catalog,
  orders: [Order],
  years: Int,
) -> Bool {
  every at, uses in lines { is_line_of(uses, names, at, offered, orders, years) }
}

spec fn is_line_of(
  uses: [Use],
  names: [Text],
  at: Int,
  offered: Catalog,
  orders: [Order],
  years: Int,
) -> Bool {
  uses.size == years and every index, use in uses {
    is_basis_of(use.basis, names, at, offered, orders, index + 1)
      and use.is_in_use == rules.has_seats(names, at, offered, orders, index + 1)
  }
}

// Whether a basis is the catalog's definition of the product at this position.
pub spec fn is_basis_of(
  basis: Basis,
  names: [Text],
  at: Int,
  offered: Catalog,
  orders: [Order],
  year: Int,
) -> Bool {
  name = names.get(at) else return false
  product = offered.product(name) else return false
  match product.pricing {
    :per_seat(pricing) => basis is :seats(prices)
      and prices.are_from(pricing, year - 1)
      and rules.plans_seats(orders, name, year, prices.seats)
    :share(share) => is_share_of(
      basis,
      share,
      positions_in(share.of, names),
      rules.has_seats(names, at, offered, orders, year),
    ) and every source in positions_in(share.of, names) { source < at }
  }
}

pub spec fn is_share_of(basis: Basis, share: Share, sources: [Int], is_in_use: Bool) -> Bool {
  basis is :share(planned)
    and planned.percent == share.percent
    and planned.sources == sources
    and planned.base == share.base
    and planned.floor_percent == share.floor_percent
    and planned.minimum.units == (if is_in_use { share.minimum.units } else { 0 })
}

// The positions in `names` of those that are `wanted` and there.
pub spec fn positions_in(wanted: [Name], names: [Text]) -> [Int] {
  claim every at in result {
    0 <= at < names.size and any name in wanted { name == names[at] }
  }

  claim every name in wanted {
    if names.find(name) is some(at) { result.has(at) }
  }

  name = wanted.last() else return []
  before = positions_in(wanted[..wanted.size - 1], names)
  if names.find(name) is some(at) { before + [at] } else { before }
}

proof fn finds_the_sources(wanted: [Name], positions: Map<Text, Size>, names: [Text]) {
  require every name in wanted { positions.get(name) == names.find(name) }

  claim wanted.filter_map(name => positions.get(name)) == positions_in(wanted, names)
}

// If the next line is a share, its sources are among the lines so far, and it has seats behind it
// just when one of them does.
proof fn sources_carry_the_seats(
  share: Share,
  sources: [Size],
  lines: [List<Use>],
  products: [Product],
  offered: Catalog,
  orders: [Order],
  years: Int,
) {
  spec names = names_of(products)
  spec at = lines.size

  require are_the_products(products, offered, orders),
    are_lines_of(lines, names, offered, orders, years)
  require at < products.size, products[at].pricing == :share(share)
  require sources == positions_in(share.of, names)

  claim every source in sources { source < at }
  claim every index in 0..years {
    (any source in sources { lines[source][index].is_in_use })
      == rules.has_seats(names, at, offered, orders, index + 1)
  }

  prove offered.product(names[at]) == products[at]
  prove every source in sources { source < at and products[at].is_priced_from(names[source]) }
  prove every source in 0..at {
    if products[at].is_priced_from(names[source]) { sources.has(source) }
  }
}
