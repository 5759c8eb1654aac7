// Lines that are sold by the seat keep the deal's order. None of this is built.
import ../catalog { Catalog }
import ../deal { Deal }
import ../quote
import ../rules

// A credit pays these lines off in the quote's order, so no share may rearrange them.
pub proof fn seat_lines_keep_the_deals_order(offered: Catalog, deal: Deal) {
  claim if quote.price(offered, deal) returns priced {
    every year in priced.years {
      every at, line in year.lines {
        line.seats is none or every ahead in 0..at {
          not rules.is_listed_before(line.product, year.lines[ahead].product, deal.lines)
        }
      }
    }
  }

  if quote.price(offered, deal) returns priced {
    prove every year in priced.years {
      every at, line in year.lines {
        every ahead in 0..at {
          if line.seats is not none {
            not rules.is_listed_before(line.product, year.lines[ahead].product, deal.lines)
          }
        }
      }
    } by {
      names = rules.names_in(year.lines)
      prove names[at] == line.product and names[ahead] == year.lines[ahead].product
      prove offered.product(line.product) is some(product) and product.pricing is :per_seat(_)
      prove rules.wait_only_for_sources(names, offered, deal.lines)
    }
  }
}
