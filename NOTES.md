# Notes

## Open questions
None.

## Rules that must always hold
- A product priced from other products is calculated after them, on the base that its definition
  names, even when a requested total changes that base.
- Lines that are sold by the seat keep the deal's order. So neither where a share is listed, nor the
  order of its `of`, changes which line a credit pays off.
- No line is sold below its floor, and a line that isn't discountable is never discounted.
- A requested total is met to the cent, or refused. Every total that a refusal offers gets a quote.
- A credit is given in full, to the cent, or the deal is refused.
- A cap never raises a price, though a requested total is spread anew, which can raise one line's
  `net`. Going into a year that a cap covers, no seat's or break's capped price rises by more than the
  cap.
- Extra margin never changes what the customer pays.
- Approval depends on one combined discount, which counts whatever a deal gives away by price, credit,
  cap or margin, however that's divided among concessions, discountable lines and years, and whatever
  other lines the deal has. Reordering concessions, or dividing one among several, changes no price and
  no approval. Nobody is asked to approve more than their limit, apart from the allowance for rounding.
- Every cent is accounted for: what the customer pays is the reseller's margin plus the vendor's
  proceeds, and each total is the sum of its lines.

## Other rules
README.md explains the terms, and gives the main rules.

### Prices
- An increase compounds on the year before's seat price, rounded to the cent. Breaks' prices rise in
  the same way, and floors don't.
- Each year's own seat count chooses its break. With `all_seats`, one more seat can lower the price.
- A share is charged only if the deal has a line for it, and at least one of its sources. Sources
  that the deal lacks count as nothing.
- A share has no increase or breaks of its own. Its minimum isn't charged in a year with no seats
  behind it.
- A discountable share of `net` prices takes its own discounts on top of its sources', so 10% off
  everything takes 19% off it.
- Increases, shares and the catalog's margins round to the nearest cent, with half a cent going up. A
  percentage discount and extra margin each round down, once for each line in each year.
- All amounts are in one currency.

### Concessions
- Percentages on a line add up, so 10% and 10% is exactly 20%, in either order. Points add up too.
- Where caps overlap, the lowest counts. A capped price compounds even through a year with no seats, and
  its saving carries into years that no cap covers. A cap on year 1 changes nothing.
- When a share of `net` prices falls with the sources that a credit pays off, that uses none of the
  credit.
- Each concession is listed at what it adds to those before it, without what it passes on to shares.
  Only in print is the name of extra margin followed by " (extra margin)".
- The combined discount is 0.00% if the discountable lines' `standard` total is nothing, or there are no
  such lines. A deal with no discount gets the lowest level.

### Requested totals
- A requested total only lowers prices, so one above the conceded total is refused. It's listed as
  the last concession, named "requested total".
- It's spread in proportion to what the lines cost before the spread, and a line that reaches its floor
  leaves the rest to the others.
- If it shrinks a share's base, the share stops at its floor, and its last concessions show the smaller
  amounts that they really give.
- Of the two totals that are offered for one that can't be made, the lower is left out if it's beyond
  approval. If both are, that's the refusal, with the discount of the higher.
- The bound in the refusal of a total that's too low or too high isn't an offer, and may be beyond
  approval.

### Refusals
A deal is refused for the first of these that's true of it.
1. A line is wrong. Its product is unknown or on two lines, its seat counts don't fit the product or the
   term, or it's a share with no source in the deal.
2. A concession names a product that isn't in the deal or isn't discountable, or a year outside the term.
   Or it's a cap that names a share, or extra margin in a deal with no reseller, even at 0 points.
3. The reseller isn't in the catalog.
4. A concession is repeated.
5. The reseller's percentage and the points on a line pass 100 in any year, even one with no seats.
6. Percentages and amounts would take a line below its floor. They aren't trimmed, even on a share that
   has fallen because of a credit.
7. Some of the credit is left over.
8. The requested total can't be met.
9. The combined discount is beyond the highest level.

A deal is also refused at whichever step finds an amount of over 2^63 - 1 cents.
