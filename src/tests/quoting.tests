// Quotes a deal as a caller would, and picks out the figures that tests look at.
import deal_quote { Catalog, Deal, Listing, Money, Prices, Quote }
import json

// Both inputs go through JSON, so that `stet test --thorough` also tries damaged copies of them.
pub fn quote_for(listing: Listing, deal: Deal) -> Quote {
  deal_quote.price(Catalog.read(json.encode(listing)), Deal.read(json.encode(deal)))
}

// The message that a deal is refused with.
pub fn refusal_of(listing: Listing, deal: Deal) -> Text {
  _ = quote_for(listing, deal) catch e { return "{e}" }
  panic("the deal was quoted")
}

// A product's prices in each year.
pub fn prices_of(quote: Quote, product: Str) -> List<Prices> {
  quote.years
    .flat_map(year => year.lines.filter(line => line.product == product))
    .map(line => line.prices)
}

// What the customer pays for a product in each year.
pub fn nets(quote: Quote, product: Str) -> List<Money> {
  prices_of(quote, product).map(prices => prices.net)
}

// The amount that each concession is listed at.
pub fn amounts(quote: Quote) -> List<Money> { quote.concessions.map(granted => granted.amount) }

// All of the approval. Extra margin and excused cents are left out only if they're zero.
pub fn verdict(quote: Quote) -> Text {
  approval = quote.approval
  var text = "{approval.level}: {approval.combined_discount}%"
  text += ", from {approval.discountable_standard} to {approval.discountable_net}"
  if approval.extra_margin > 0 { text += ", plus {approval.extra_margin} extra margin" }
  if approval.allowance > 0 { text += ", with {approval.allowance} excused" }
  text
}
