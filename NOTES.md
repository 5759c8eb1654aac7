# Notes

## Open questions
None.

## Rules that must always hold
- A product priced from other products is calculated after them, on the base that its definition
  names, even when a requested total changes that base.
- Lines that are sold by the seat keep the deal's order. So neither where a share is listed, nor the
  order of its `of`, changes which line a credit pays off.
- No line is sold below its floor, and a line that isn't discountable is never discounted.
- A requested total is met to the cent, or refused. Every total that a refusal offers gets a quote.
- A credit is given in full, to the cent, or the deal is refused.
- A cap never raises a price, though a requested total is spread anew, which can raise one line's
  `net`. Going into a year that a cap covers, no seat's or break's capped price rises by more than the
  cap.
- Extra margin never changes what the customer pays.
- Approval depends on one combined discount, which counts whatever a deal gives away by price, credit,
  cap or margin, however that's divided among concessions, discountable lines and years, and whatever
  other lines the deal has. Reordering concessions, or dividing one among several, changes no price and
  no approval. Nobody is asked to approve more than their limit, apart from the excused cents.
- Every cent is accounted for: what the customer pays is the reseller's margin plus the vendor's
  proceeds, and each total is the sum of its lines.

## Other rules
- The combined discount is one figure for the deal: how far the `net` total of its discountable lines
  is below their `standard` total, plus the extra margin, over the whole term, rounded up to 0.01%.
  It's 0.00% if that `standard` total is nothing, or there are no such lines.
- A cent of it is excused for each discountable share of `net` prices in each year that it has a
  price, whether or not it fell. A deal with no such share is held to the limits exactly.
- The last printed line shows the extra margin and then the excused cents, each unless it's zero.
- Percentages on a line add up, so 10% and 10% is exactly 20%, in either order.
- Floors and requested totals are about what the customer pays. The margin comes off afterward.
- An increase compounds on the year before's seat price, rounded to the cent. Breaks' prices rise in
  the same way, and floors don't.
- Going into a year that a cap covers, the capped price of a seat, and of each break, rises by the lower
  of two amounts: the catalog's increase on it, to the nearest cent, and the lowest cap on it, rounded
  down. In any other year it rises by the first. It compounds even through a year with no seats, so a
  saving carries into years that no cap covers. A cap on year 1 changes nothing.
- Percentages and amounts come off the `capped` price, wherever the cap is in the deal's order.
- A cap that names a share is refused, and one that names no products skips shares. A share falls
  with capped sources only if its base is `net`.
- Extra margin is points of `net`, after any requested total. Points on a line add up, and the amount
  rounds down, once for each line in each year, apart from the catalog's margin.
- Extra margin is refused if the deal has no reseller, even at 0 points. It's also refused if the
  reseller's percentage and the points on a line pass 100 in any year, even one with no seats.
- A cap is listed at what it saves beyond the caps before it, without what it passes on to shares.
  Extra margin is listed at what it adds to the extra margin before it. Only in print is its name
  followed by " (extra margin)".
- A credit stops at each floor, skips a line that isn't discountable, and carries on to the next.
- A share of `net` prices falls with the sources that a credit pays off, as far as its minimum. That
  fall uses none of the credit. If the share's own concessions then break its floor, the deal is
  refused.
- A repeated concession is refused after a wrong line, a concession that names what it can't cover or
  a missing or unknown reseller, and ahead of a margin past 100 or a broken floor.
- A broken floor is refused ahead of credit that's left over, and that ahead of a requested total or
  an approval that can't be had.
- Each year's own seat count chooses its break. With `all_seats`, one more seat can lower the price.
- Increases, shares and the catalog's margins round to the nearest cent, with half a cent going up. A
  percentage discount rounds down, once for each line in each year.
- A share is charged only if the deal has a line for it, and at least one of its sources. Sources
  that the deal lacks count as nothing.
- A share has no increase or breaks of its own. Its minimum isn't charged in a year with no seats
  behind it.
- A share of `net` prices falls when its sources are discounted, even if it isn't discountable. That
  fall counts toward the combined discount only if the share is discountable. Then its own discounts
  come on top, so 10% off everything takes 19% off it.
- A concession that names no products skips those that aren't discountable. One that names such a
  product, a product that isn't in the deal, or a year outside the term is refused.
- Percentages and amounts that would take a line below its floor are refused, and not trimmed. But if
  a requested total then shrinks a share's base, the share stops at its floor, and its last
  concessions show the smaller amounts that they really give.
- A requested total only lowers prices, so one above the conceded total is refused. It's listed as
  the last concession, named "requested total".
- It's spread in proportion to what the lines cost before the spread, and a line that reaches its floor
  leaves the rest to the others. To land on the cent, one or two lines may move by up to 1.00 more.
- A requested total is for the whole deal, and its approval comes from the prices that it's spread to.
- A total that can't be made to the cent is refused with one on either side. The lower is left out if
  it's beyond approval. If both are, that's the refusal, with the discount of the higher.
- The bound in the refusal of a total that's too low or too high isn't an offer, and may be beyond
  approval.
- A deal with no discount gets the lowest level, and one beyond the highest level is refused.
- A product may be on only one line of a deal. The schedule's next line is always the deal's first
  remaining line that has no source among the remaining lines.
- All amounts are in one currency. A deal is refused if one exceeds 2^63 - 1 cents.
