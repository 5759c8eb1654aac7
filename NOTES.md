# Notes

## Open questions
SPEC.md leaves these open. Each says what the program does today.

1. **Is the "combined discretionary discount" the whole deal's, or each line's?** The whole deal's,
   over the whole term, since only that stays the same when a discount is moved between lines or
   years. So all of a deal's concessions need the same level, and only its floor limits a deep
   discount on one small line. Lines that aren't discountable count too, so giving away a 100.00
   license beside a 900.00 fee is 10% off. The alternative is to leave such lines out.
2. **Do two discounts on a line add up, or compound?** They add up, so 10% and 10% is exactly 20%,
   in either order. But 10% off everything takes 19% off a discountable share of `net` prices, since
   its base falls too. The alternative is to skip such a share unless the concession names it.
3. **Are requested totals and floors about what the customer pays, or what the vendor keeps?** What
   the customer pays. The reseller's margin comes off afterward.
4. **Can a deal negotiate its yearly increase or its reseller's margin?** No. Both come from the
   catalog, or they would be discounts that nobody approves. To waive an increase, concede it as a
   discount in those years.
5. **Should approval ignore more rounding when a share of `net` prices is priced from another?** It
   ignores one cent for each, and the first's rounding can carry into the second. So, rarely, exactly
   10% off shows as 10.01% and needs the next level. Ignoring more would let a larger discount pass.
   As it is, a discount can pass a limit by those cents even if no share fell. Counting only shares
   that fell would make approval depend on which line has the discount.
6. **How hard should it search for a requested total?** It moves at most two lines by up to 1.00, and
   then refuses. So it can miss a total that takes three, and a refusal can take many seconds for
   hundreds of lines. Searching more would be slower, and a cap would refuse more totals.

## Rules that must always hold
1. A product priced from other products is calculated after them, on the base that its definition
   names, even when a requested total changes that base.
2. A requested total is met to the cent, or refused.
3. No line is sold below its floor, and a line that isn't discountable is never discounted.
4. Approval depends on the combined discretionary discount, however it's divided, and nobody is
   asked to approve more than their limit, apart from the cents in question 5.
5. Every cent is accounted for: what the customer pays is the reseller's margin plus the vendor's
   proceeds, and each total is the sum of its lines.

## Other rules
- An increase compounds on the year before's seat price, rounded to the cent. Breaks' prices rise in
  the same way, and floors don't.
- Each year's own seat count chooses its break. With `all_seats`, one more seat can lower the price.
- Increases, shares and margins round to the nearest cent, with half a cent going up. A percentage
  discount rounds down, once for each line in each year.
- A share is charged only if the deal has a line for it, and at least one of its sources. Sources
  that the deal lacks count as nothing.
- A share has no increase or breaks of its own. Its minimum isn't charged in a year with no seats
  behind it.
- A share of `net` prices falls when its sources are discounted, even if it isn't discountable. That
  fall counts toward the combined discount. If it's discountable, its own discounts come on top.
- A concession that names no products skips those that aren't discountable. One that names such a
  product, a product that isn't in the deal, or a year outside the term is refused.
- Concessions that would take a line below its floor are refused, and not trimmed. But if a
  requested total then shrinks a share's base, the share stops at its floor, and its last
  concessions show the smaller amounts that they really give.
- A requested total only lowers prices, so one above the conceded total is refused. It's listed as
  the last concession, named "requested total".
- It's spread in proportion to the lines' conceded prices, and a line that reaches its floor leaves
  the rest to the others. To land on the cent, one or two lines may move by up to 1.00 more.
- A total that can't be made to the cent is refused with one on either side that would get a quote.
  The lower is left out if it's beyond approval. If the requested total is too, that's the refusal.
- The refusal of a total below the floors gives the least that they allow, whoever may approve it.
- The combined discount is rounded up to 0.01%, after ignoring a cent for each share of `net` prices
  in each year that it has a price. Otherwise rounding could make exactly 10% off need the level
  above 10%.
- A deal with no discount gets the lowest level, and one beyond the highest level is refused.
- A product may be on only one line of a deal. Lines keep the deal's order, except that a share's
  sources are moved ahead of it.
- All amounts are in one currency. A deal is refused if one exceeds 2^63 - 1 cents.
