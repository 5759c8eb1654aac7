// Takes a multiyear software deal from list price to the vendor's proceeds. This is all that a
// caller sees. The claims about a quote are on `price` in src/quote.stet, and in src/claims/.
pub module

import ./src/approval
import ./src/catalog
import ./src/concessions
import ./src/deal
import ./src/granted
import ./src/money
import ./src/quote
import ./src/seats
import ./src/spread
import ./src/waterfall

// Returns a deal's yearly schedule and the approval that it needs, or else refuses it.
pub fn price(offered: Catalog, wanted: Deal) -> Quote
    fails DealError | SpreadError | BeyondApproval | TooLarge {
  quote.price(offered, wanted)
}

// Amounts and names
pub type Usd = money.Usd
pub type Money = money.Money
pub type Percent = money.Percent
pub type Rate = money.Rate
pub type Portion = money.Portion
pub type Seats = seats.Seats
pub type Name = catalog.Name
pub type Names = catalog.Names

// What the vendor sells
pub type Catalog = catalog.Catalog
pub type Listing = catalog.Listing
pub type Product = catalog.Product
pub type Pricing = catalog.Pricing
pub type PerSeat = seats.PerSeat
pub type Break = seats.Break
pub type BreakMode = seats.BreakMode
pub type Share = catalog.Share
pub type Base = catalog.Base
pub type Reseller = catalog.Reseller
pub type Ladder = approval.Ladder
pub type Level = approval.Level

// What the customer wants
pub type Deal = deal.Deal
pub type Term = deal.Term
pub type Order = deal.Order
pub type Orders = deal.Orders
pub type Concession = concessions.Concession
pub type Off = concessions.Off
pub type YearNumbers = concessions.YearNumbers

// The answer
pub type Quote = quote.Quote
pub type Year = quote.Year
pub type Line = quote.Line
pub type Prices = waterfall.Prices
pub type Granted = granted.Granted
pub type Approval = approval.Approval

// Failures, each of which prints as a message
pub type CatalogError = catalog.CatalogError
pub type DealError = deal.DealError
pub type SpreadError = spread.SpreadError
pub type BeyondApproval = approval.BeyondApproval
pub type TooLarge = money.TooLarge
