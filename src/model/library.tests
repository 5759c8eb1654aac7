// The library's answers, in the forms that these tests need. No other file here calls it.
import deal_quote { Approval, Catalog, Deal, Level, Listing, Prices, Quote, SpreadError, Usd }
import json

pub fn quote(listing: Listing, deal: Deal) -> Quote { deal_quote.price(Catalog.new(listing), deal) }

pub fn quote_at(listing: Listing, deal: Deal, total: Usd) -> Quote {
  quote(listing, Deal { ..deal, requested_total: total })
}

// All of a quote but its list of concessions, or else the refusal.
pub fn outcome(listing: Listing, deal: Deal) -> Text {
  priced = quote(listing, deal) catch e { return "{e}" }
  json.encode(Quote { ..priced, concessions: [] })
}

// The approval, or none if the deal is refused.
pub fn approval(listing: Listing, deal: Deal) -> Approval? {
  priced = quote(listing, deal) catch _ { return none }
  priced.approval
}

// The prices of each line in each year, whoever may approve them, or none if the deal is refused.
pub fn all_prices(listing: Listing, deal: Deal) -> List<Prices>? {
  priced = quote(without_limits(listing), deal) catch _ { return none }
  priced.years.flat_map(year => year.lines.map(line => line.prices))
}

// The quote that this total is spread to, whoever may approve it.
pub fn spread_to(listing: Listing, deal: Deal, cents: Int) -> Quote {
  quote_at(without_limits(listing), deal, Usd.units(cents))
}

// The totals that can be made on either side of this one, or this one twice if it can be.
pub fn totals_around(listing: Listing, deal: Deal, cents: Int) -> (Int, Int) {
  _ = spread_to(listing, deal, cents) catch SpreadError(:not_exact(below, above)) {
    return (below.units, above.units)
  }

  (cents, cents)
}

fn without_limits(listing: Listing) -> Listing {
  Listing { ..listing, approvals: [Level { name: "owner", up_to: 100 }] }
}
