# Notes

## Open questions
SPEC.md leaves these open. Each says what the program does today.

1. **Is the "combined discretionary discount" the whole deal's, or each line's?** The whole deal's,
   over the whole term, since only that stays the same when a discount is moved between lines or
   years. So all of a deal's concessions need the same level, and only its floor limits a deep
   discount on one small line.
2. **Do two discounts on a line add up, or compound?** They add up, so 10% and 10% is exactly 20%,
   in either order.
3. **Are requested totals and floors about what the customer pays, or what the vendor keeps?** What
   the customer pays. The reseller's margin comes off afterward.
4. **Can a deal negotiate its yearly increase or its reseller's margin?** No. Both come from the
   catalog, or they would be discounts that nobody approves. To waive an increase, concede it as a
   discount in those years.

## Rules that must always hold
1. A product priced from other products is calculated after them, on the base that its definition
   names, even when a requested total changes that base.
2. A requested total is met to the cent, or refused.
3. No line is sold below its floor, and a line that isn't discountable is never discounted.
4. Approval depends on the combined discretionary discount, however it's divided, and nobody is
   asked to approve more than their limit.
5. Every cent is accounted for: what the customer pays is the reseller's margin plus the vendor's
   proceeds, and each total is the sum of its lines.
