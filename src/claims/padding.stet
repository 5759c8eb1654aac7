// Padding a deal with lines that aren't discountable changes no approval, so long as the
// discountable lines keep their prices. None of this is built.
import ../catalog { Base, Catalog }
import ../deal { Deal }
import ../money { Money }
import ../quote { Line }
import ../rules

// All that approval may know of a line. It leaves out the product, the year and the catalog's
// margin.
data Charge { base: Base?, standard: Money, net: Money, extra_margin: Money }

spec fn charges(lines: [Line]) -> [Charge] {
  lines.map(line => Charge {
    base: line.base,
    standard: line.prices.standard,
    net: line.prices.net,
    extra_margin: line.prices.extra_margin,
  })
}

// The lines may be in any order, since adding a source can make its share wait.
spec fn charge_the_same(a: [Line], b: [Line]) -> Bool { is_permutation(charges(a), charges(b)) }

pub proof fn other_lines_do_not_matter(offered: Catalog, a: Deal, b: Deal) {
  claim if quote.price(offered, a) returns first
      and quote.price(offered, b) returns second
      and charge_the_same(
        rules.discountable_lines(first.years, offered),
        rules.discountable_lines(second.years, offered),
      ) {
    first.approval == second.approval
  }

  if quote.price(offered, a) returns first and quote.price(offered, b) returns second {
    in_first = rules.discountable_lines(first.years, offered)
    in_second = rules.discountable_lines(second.years, offered)
    if charge_the_same(in_first, in_second) { have_the_same_totals(in_first, in_second) }
  }
}

proof fn have_the_same_totals(a: [Line], b: [Line]) {
  require charge_the_same(a, b)

  claim a.sum(line => line.prices.standard.units) == b.sum(line => line.prices.standard.units)
  claim a.sum(line => line.prices.net.units) == b.sum(line => line.prices.net.units)
  claim a.sum(line => line.prices.extra_margin.units)
    == b.sum(line => line.prices.extra_margin.units)
  claim a.count(line => line.base is some(:net) and line.prices.standard > 0)
    == b.count(line => line.base is some(:net) and line.prices.standard > 0)

  permutation_sum(charges(a), charges(b), charge => charge.standard.units)
  permutation_sum(charges(a), charges(b), charge => charge.net.units)
  permutation_sum(charges(a), charges(b), charge => charge.extra_margin.units)
  prove charges(a).count(charge => charge.base is some(:net) and charge.standard > 0)
    == charges(b).count(charge => charge.base is some(:net) and charge.standard > 0)
}
