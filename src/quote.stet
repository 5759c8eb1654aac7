// The library's entry point, which prices a deal from a catalog.
import json { Json }
import ./catalog { Catalog }
import ./deal { Deal }
import ./plan { Plan }
import ./seats { Seats }
import ./waterfall { Prices }

pub data Quote { years: List<Year>, total: Prices }

// Years count from 1. Each line comes after the lines that it's priced from.
pub data Year { year: Int, lines: List<Line>, total: Prices }

pub data Line { product: Text, seats: Seats?, prices: Prices }

pub Quote is Json

pub fn price(offered: Catalog, deal: Deal) -> Quote {
  laid_out = Plan.new(offered, deal)
  priced = laid_out.years.map(items => waterfall.price_year(items))
  years = schedule(laid_out, priced)
  Quote { years, total: waterfall.total(years.map(year => year.total)) }
}

fn schedule(laid_out: Plan, priced: [List<Prices>]) -> List<Year> {
  var years = List<Year>()
  for index, year_prices in priced {
    var lines = List<Line>()
    for at, prices in year_prices {
      seats = laid_out.years[index][at].seats()
      lines.push(Line { product: laid_out.products[at].name, seats, prices })
    }

    years.push(Year { year: index + 1, lines, total: waterfall.total(year_prices) })
  }

  years
}
