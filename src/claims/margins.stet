// Extra margin changes nothing that the customer pays, and is never made up. None of this is built.
import ../catalog { Catalog }
import ../concessions { Concession }
import ../deal { Deal }
import ../quote
import ../rules
import ./two_deals { adds }

// Each costs no more than the other, so they cost the same, however a requested total is spread.
pub proof fn extra_margin_changes_no_price(
  offered: Catalog,
  a: Deal,
  b: Deal,
  points: Concession,
  at: Int,
) {
  require adds(a, b, points, at), points.off is :extra_margin(_)

  claim if quote.price(offered, a) returns first and quote.price(offered, b) returns second {
    rules.cost_no_more(second.years, first.years) and rules.cost_no_more(first.years, second.years)
  }

  // One use for each direction.
  quote.points_cost_no_more(offered, a, b)
  quote.points_cost_no_more(offered, b, a)
}

pub proof fn only_points_give_extra_margin(offered: Catalog, deal: Deal) {
  require every one in deal.concessions { one.off is not :extra_margin(_) }

  claim if quote.price(offered, deal) returns priced {
    every year in priced.years {
      every line in year.lines { line.prices.extra_margin == 0 }
    }
  }
}
