# Reviews

## 2027-01-08, of 7dc6545

### One bug: a share that's listed first can swap its sources, so a credit pays off the wrong line
With examples/catalog.json:

    {"years": 1, "reseller": "northwind",
     "lines": [{"product": "support"},
               {"product": "analytics", "seats": [100]},
               {"product": "crm", "seats": [20]}],
     "concessions": [{"name": "credit", "off": {"amount": 4000}},
                     {"name": "points", "off": {"extra_margin": 11}, "products": ["crm"]}]}

| | The right answer | What the program did |
|-|-|-|
| Order | analytics, crm, support | crm, analytics, support |
| `net` of analytics | 36,000.00 | 40,000.00 |
| `net` of crm | 24,000.00 | 20,000.00 |
| Total `proceeds` | 58,620.00 | 59,060.00 |
| Approval | 10.38%, director | 9.69%, rep |

NOTES.md says "Lines keep the deal's order, except that a share's sources are moved ahead of it."
Both sources move ahead of support, and nothing calls for crm to pass analytics. NOTES.md does warn
that moving sources ahead can change which line gets a credit, but here two sources of one share
change places with each other. The program gives the right figures if support is the last line, or
if the catalog writes support's `of` as `["analytics", "crm"]`, though nothing says that the order of
`of` matters. The lines are swapped without the extra margin too.

### For the owner to decide
These follow the rules as they're written, but could hurt a user. Each was seen in the built program.

1. **Should the order of lines be able to lower the approval?** Even with the bug mended, the deal
   above needs only the rep if it lists crm first, since the credit then shrinks the extra margin.
2. **Should a credit get a deal refused over another concession?** A license is 100.00, with 10 and
   then 100 seats, and discountable support is 20% of its `net`, with a minimum of 50.00. 5% off
   everything is quoted, and so is a credit of 1,000. Together they're refused, as taking support below
   its floor in year 1, and the message doesn't mention the credit.
3. **Should a requested total trim a promised amount without warning?** With 100 such licenses for a
   year, and a `floor_percent` of 15 in place of the minimum, ask for 500.00 off support and a total of
   9,200. The quote gives and lists only 400.00 off support.
4. **Is it acceptable that round totals are often refused in one-year deals?** For the example's 80 crm,
   20 analytics and support, 5 of the 33 round thousands from 90,000 to 122,000 can't be made. 120,000
   is refused, with 119,999.99 and 120,000.01 offered.
5. **Should a very cheap seat lose its increase?** A million seats at 0.10, rising 4% a year, cost
   100,000.00 in every year, since the seat's price is rounded to the cent.

Earlier tickets accepted these, which are still so:
- A discountable share dilutes the discount. With support at 20% of the `net` of a 100.00 license and a
  1,000.00 service that isn't discountable, 90% off the license is beyond approval with no services,
  and needs only the rep (9.65%) with five.
- The search can miss a possible total, and not only in tight deals. Take three years of 50 licenses at
  400.00, under `net` shares of 17.5%, 33.33% and 50% that aren't discountable, each of all the lines
  before it. 138,200 is refused, though 396.68, 396.66 and 396.68 off the licenses make it.
- Refusing a total for 1,000 lines over 10 years took 95 s, and for 200 lines 4 s.
- The lowest total that a refusal names may be beyond approval, and a chain of discountable shares can
  show 10% as 10.01%.

### What else was tried, and found nothing
- 20,000 random catalogs and deals with every kind of concession, against a separate model: each price,
  the approval or refusal, the sum of the listed amounts and the printed totals. That model ordered
  lines as the program does.
- 85,000 requested totals on those deals, at and between their bounds. The 68,000 that were quoted were
  exact, and kept every floor and base.
- 80,000 round totals at ordinary prices. 3,060 were refused as not exact, and every offer got a quote.
  A random search could make only one of them, which is above.
- Odd JSON: repeated and misspelled fields, nulls, exponents, too many decimals, the largest amounts,
  and files that are cut short, doubled or in UTF-16. Names with control or wide characters.
- A chain of 50,000 lines, pipes as inputs, a full disk, and a caller that builds its deal without JSON.
