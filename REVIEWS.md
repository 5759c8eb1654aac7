# Reviews
All that these two reviews raised is settled. The bug is fixed, as are a cap that's passed by rounding,
a concession that's pasted twice and `20.000`. The owner kept the rest as built.

## 2027-01-08, of 7dc6545

### One bug: a share that's listed first can swap its sources, so a credit pays off the wrong line
With examples/catalog.json:

    {"years": 1, "reseller": "northwind",
     "lines": [{"product": "support"},
               {"product": "analytics", "seats": [100]},
               {"product": "crm", "seats": [20]}],
     "concessions": [{"name": "credit", "off": {"amount": 4000}},
                     {"name": "points", "off": {"extra_margin": 11}, "products": ["crm"]}]}

| | The right answer | What the program did |
|-|-|-|
| Order | analytics, crm, support | crm, analytics, support |
| `net` of analytics | 36,000.00 | 40,000.00 |
| `net` of crm | 24,000.00 | 20,000.00 |
| Total `proceeds` | 58,620.00 | 59,060.00 |
| Approval | 10.38%, director | 9.69%, rep |

NOTES.md says "Lines keep the deal's order, except that a share's sources are moved ahead of it."
Both sources move ahead of support, and nothing calls for crm to pass analytics. NOTES.md does warn
that moving sources ahead can change which line gets a credit, but here two sources of one share
change places with each other. The program gives the right figures if support is the last line, or
if the catalog writes support's `of` as `["analytics", "crm"]`, though nothing says that the order of
`of` matters. The lines are swapped without the extra margin too.

### For the owner to decide
These follow the rules as they're written, but could hurt a user. Each was seen in the built program.

1. **Should the order of lines be able to lower the approval?** Even with the bug mended, the deal
   above needs only the rep if it lists crm first, since the credit then shrinks the extra margin.
2. **Should a credit get a deal refused over another concession?** A license is 100.00, with 10 and
   then 100 seats, and discountable support is 20% of its `net`, with a minimum of 50.00. 5% off
   everything is quoted, and so is a credit of 1,000. Together they're refused, as taking support below
   its floor in year 1, and the message doesn't mention the credit.
3. **Should a requested total trim a promised amount without warning?** With 100 such licenses for a
   year, and a `floor_percent` of 15 in place of the minimum, ask for 500.00 off support and a total of
   9,200. The quote gives and lists only 400.00 off support.
4. **Is it acceptable that round totals are often refused in one-year deals?** For the example's 80 crm,
   20 analytics and support, 5 of the 33 round thousands from 90,000 to 122,000 can't be made. 120,000
   is refused, with 119,999.99 and 120,000.01 offered.
5. **Should a very cheap seat lose its increase?** A million seats at 0.10, rising 4% a year, cost
   100,000.00 in every year, since the seat's price is rounded to the cent.

Earlier tickets accepted these, which are still so:
- A discountable share dilutes the discount. With support at 20% of the `net` of a 100.00 license and a
  1,000.00 service that isn't discountable, 90% off the license is beyond approval with no services,
  and needs only the rep (9.65%) with five.
- The search can miss a possible total, and not only in tight deals. Take three years of 50 licenses at
  400.00, under `net` shares of 17.5%, 33.33% and 50% that aren't discountable, each of all the lines
  before it. 138,200 is refused, though 396.68, 396.66 and 396.68 off the licenses make it.
- Refusing a total for 1,000 lines over 10 years took 95 s, and for 200 lines 4 s.
- The lowest total that a refusal names may be beyond approval, and a chain of discountable shares can
  show 10% as 10.01%.

### What else was tried, and found nothing
- 20,000 random catalogs and deals with every kind of concession, against a separate model: each price,
  the approval or refusal, the sum of the listed amounts and the printed totals. That model ordered
  lines as the program does.
- 85,000 requested totals on those deals, at and between their bounds. The 68,000 that were quoted were
  exact, and kept every floor and base.
- 80,000 round totals at ordinary prices. 3,060 were refused as not exact, and every offer got a quote.
  A random search could make only one of them, which is above.
- Odd JSON: repeated and misspelled fields, nulls, exponents, too many decimals, the largest amounts,
  and files that are cut short, doubled or in UTF-16. Names with control or wide characters.
- A chain of 50,000 lines, pipes as inputs, a full disk, and a caller that builds its deal without JSON.

## 2027-01-08, of 34d82a5: a second review

### No new bug
The code hasn't changed since the review above, and its bug is still there.

### For the owner to decide
These are new, and are numbered on from the list above. Each follows a fair reading of the rules, and
was seen in the built program. The levels are the example's, a license is 100.00, and a deal is for
one year unless it says otherwise.

6. **Should a rep be able to give a line's whole price to the reseller?** With the example catalog,
   take 80 crm and 20 analytics through northwind, with 85 extra points on analytics. Its `proceeds`
   are 0.00, against a floor of 7,200.00, and the deal needs only the rep (6.54%). Floors limit only
   what the customer pays.
7. **Should a total be refused as beyond approval when other prices for it could be approved?** Take
   100 licenses, 100 seats of storage at 100.00, and support that isn't discountable, at 20% of the
   license's `net`. A total of 14,000 is refused at 36.37%. But 50% off the license and 20% off storage
   come to 14,000.00, and the cfo may approve that (35.00%).
8. **Should one cent of a spread raise the approval?** With the example catalog, take five years of crm
   `[42, 160, 260, 348, 373]`, analytics `[20, 30, 50, 50, 90]` and support. 10% off comes to
   1,573,927.52 and needs the rep. Asking for that total instead needs the director (10.01%).
9. **Should a spread take more off a discountable share of `net` prices?** Take 100 licenses with such
   support at 20%, and ask for 7,800. The license goes from a `conceded` of 10,000.00 to 7,000.00 (30%),
   and support from 1,400.00 to 800.00 (43%). NOTES.md's "in proportion to the lines' conceded prices"
   holds for the 2,000.00 that support cost before the spread, and not for the quote's own `conceded`.
10. **Should a capped price be able to rise by more than the cap?** It can in three ways, with no warning.
    - A million seats at 0.50 rise 4% a year. Under a cap of 3 they still go from 500,000.00 to
      520,000.00, since the seat's price rounds up. That's 5,000.00 past the cap, which is listed at 0.00.
    - Under a cap of 3, 100 and then 99 of the example's crm cost 110,000.00 and then 122,364.00, since
      they lose their break.
    - With 100 licenses that rise 10% a year, and a cap of 0, support at 20% of `standard` still goes
      from 2,000.00 to 2,200.00.
11. **Should a share's minimum dilute the discount?** With discountable support at 20% of `net` and a
    minimum of 5,000.00, five licenses at 100% off need only the rep (9.10%). Yet that support can't be
    discounted at all: with 100 licenses, 1% off everything is refused for breaking its floor. README.md
    warns of dilution only where a share has a source that isn't discountable.
12. **Should these likely slips be refused?** Each gets a quote.
    - The example's signing credit, pasted twice under the same name, is given twice.
    - 50% off a deal that has only onboarding gives nothing, and is listed at 0.00.
    - A credit written `20.000` is read as 20.00, though README.md allows two decimal places.

### What else was tried, and found nothing
- 23,500 quoted deals of extreme values: free and one-cent seats, floors at the price, breaks from one
  seat, chained shares from 0% to 250%, a level of 0%, and margins of 100%. Shuffling the catalog and
  each `of`, or adding an unused product, changed no quote. These deals listed sources first, and all
  kept their order. Asking for a deal's own total changed no price or approval.
- 118,000 requested totals on those deals, most within two cents of a bound. None panicked. The 98,000
  that were quoted were exact, kept every floor, raised no line's `net`, and listed amounts that add up.
- 10,800 ordinary deals that ask for the total that 10%, 20% or 35% off gives. All were quoted, and all
  but four at the same level (question 8).
- 2,470 changes of one value in the example's catalog or deal: out of range, of the wrong kind, removed
  or doubled. Amounts as strings, with commas or signs. A byte-order mark, and a million open brackets.
- Wrong or swapped arguments, folders as inputs, a closed output, and a quote piped back in as a deal.
- A caller that writes a listing, deals and quotes as JSON and reads them back, and that catches
  refusals by their kind.
- Totals that can be met for 200 lines over 10 years, under one share of nearly all of them. 14 of 15
  took README.md's 10 ms, and the other took 0.7 s.
