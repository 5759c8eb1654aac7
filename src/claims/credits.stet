// A credit raises no price, and is never made up. None of this is built.
import ../catalog { Catalog }
import ../concessions { Concession }
import ../deal { Deal }
import ../quote
import ../rules
import ./two_deals { adds }

pub proof fn a_credit_raises_no_price(
  offered: Catalog,
  a: Deal,
  b: Deal,
  credit: Concession,
  at: Int,
) {
  require adds(a, b, credit, at), rules.is_credit(credit), a.requested_total is none

  claim if quote.price(offered, a) returns first and quote.price(offered, b) returns second {
    rules.cost_no_more(second.years, first.years)
  }

  quote.more_caps_or_credit_cost_no_more(offered, b, a)
}

// With no credit, just a line's own percentages and amounts come between `capped` and `conceded`.
pub proof fn only_a_credit_takes_more_off_a_line(offered: Catalog, deal: Deal) {
  require every one in deal.concessions { not rules.is_credit(one) }

  claim if quote.price(offered, deal) returns priced {
    every year in priced.years {
      every line in year.lines {
        rules.gets_its_concessions(line, year.year, 0, offered, deal)
      }
    }
  }

  if quote.price(offered, deal) returns priced {
    rooms = rules.rooms_in(priced.years, offered, deal)
    prove rules.credit_in(deal.concessions) == 0
    prove every year in rooms {
      every room in year { room >= 0 }
    }

    prove every index, year in priced.years {
      every at in 0..year.lines.size {
        rules.credit_on(priced.years, index, at, offered, deal) == 0
      }
    }
  }
}
