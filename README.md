# Multiyear software deal quote

This is a library, with a small command, for a software vendor that sells contracts of several years.
You give it the vendor's *catalog* and a *deal*, which has the seats that a customer plans for each year
and the *concessions* that were negotiated. It returns a *quote*, which says what the customer pays for
each product in each year, how much of that a reseller and the vendor each keep, and who has to approve
the concessions. If the deal breaks one of the vendor's rules, it's refused with the reason.

## An example
[examples/catalog.json](examples/catalog.json) has four products.

- A seat of crm is 1,200.00 a year, and rises by 5% each year. It has *volume breaks*, which are lower
  prices from 100 seats and from 250. Its *floor*, the least that a customer may pay for a seat, is 800.00.
- A seat of analytics is 400.00, rises by 3% each year, and has a floor of 360.00.
- Onboarding is a fee of 15,000.00. It isn't *discountable*, so no concession covers it.
- Support is a *share*, which is a product that's priced as a percentage of others, its *sources*. It
  costs 18% of what the customer pays for crm and analytics, and at least 5,000.00 a year. It isn't
  discountable either, but it falls when they do.

The catalog also lets a rep approve up to 10% off, a director 20% and the cfo 35%. Its one reseller,
northwind, keeps a *margin* of 15% of what the customer pays, or 5% on support.

[examples/deal.json](examples/deal.json) buys all four products for three years. It has 8% off, and
another 5,000.00 off the first year's crm.

    {
      "years": 3,
      "lines": [
        {"product": "crm", "seats": [80, 150, 260]},
        {"product": "analytics", "seats": [20, 40, 60]},
        {"product": "onboarding", "seats": [1, 0, 0]},
        {"product": "support"}
      ],
      "concessions": [
        {"name": "competitive", "off": {"percent": 8}},
        {"name": "signing credit", "off": {"amount": 5000}, "products": ["crm"], "years": [1]}
      ],
      "reseller": "northwind"
    }

To build the command and quote that deal, run these in this folder:

    stet build src/quote/main.stet -o tmp/quote
    tmp/quote examples/catalog.json examples/deal.json

The command prints the schedule, then what each concession gives away, and then the approval.

    Year  Product     Seats        List   Increased    Standard   Discount         Net     Margin    Proceeds
    1     crm            80   96,000.00   96,000.00   96,000.00  12,680.00   83,320.00  12,498.00   70,822.00
    1     analytics      20    8,000.00    8,000.00    8,000.00     640.00    7,360.00   1,104.00    6,256.00
    1     onboarding      1   15,000.00   15,000.00   15,000.00       0.00   15,000.00   2,250.00   12,750.00
    1     support             18,720.00   18,720.00   18,720.00   2,397.60   16,322.40     816.12   15,506.28
    1     Total              137,720.00  137,720.00  137,720.00  15,717.60  122,002.40  16,668.12  105,334.28

    2     crm           150  180,000.00  189,000.00  173,250.00  13,860.00  159,390.00  23,908.50  135,481.50
    2     analytics      40   16,000.00   16,480.00   16,480.00   1,318.40   15,161.60   2,274.24   12,887.36
    2     onboarding      0        0.00        0.00        0.00       0.00        0.00       0.00        0.00
    2     support             35,280.00   36,986.40   34,151.40   2,732.11   31,419.29   1,570.96   29,848.33
    2     Total              231,280.00  242,466.40  223,881.40  17,910.51  205,970.89  27,753.70  178,217.19

    3     crm           260  312,000.00  343,980.00  286,650.00  22,932.00  263,718.00  39,557.70  224,160.30
    3     analytics      60   24,000.00   25,461.60   25,461.60   2,036.92   23,424.68   3,513.70   19,910.98
    3     onboarding      0        0.00        0.00        0.00       0.00        0.00       0.00        0.00
    3     support             60,480.00   66,499.49   56,180.09   4,494.41   51,685.68   2,584.28   49,101.40
    3     Total              396,480.00  435,941.09  368,291.69  29,463.33  338,828.36  45,655.68  293,172.68

    All   Total              765,480.00  816,127.49  729,893.09  63,091.44  666,801.65  90,077.50  576,724.15

    Concession                            Amount  Approval
    competitive                        48,467.32  rep
    signing credit                      5,000.00  rep
    (passed on to dependent products)   9,624.12

    Combined discount: 8.83% (53,467.32 off 605,841.60 discountable). Approval: rep.

So the customer pays 666,801.65 in all, the vendor keeps 576,724.15, and a rep may approve the deal.

Add `--json` to get the quote as JSON. The command exits with 1 if the deal is refused, 2 if an input
can't be read or isn't valid, and 3 if the output was lost.

## How a deal is priced
Each product in a deal is a *line*, and each line goes through these prices in each year. The JSON has
all of them. The printed Discount column is `standard` less `net`.

| Price | What it is |
|-|-|
| `list` | The seats at the first year's list price. |
| `increased` | The price after the yearly increases. |
| `standard` | The price after the volume breaks, which is what the customer pays if nothing is conceded. |
| `opening` | For a share of `net` prices, the price after the discounts on its sources. Otherwise it's `standard`. |
| `capped` | The price after any caps on the yearly increase. Otherwise it's `opening`. |
| `conceded` | The price after the line's own percentages and amounts, and then its part of any credit. |
| `net` | What the customer pays, after the line's part of any requested total. It's never below `floor`. |
| `proceeds` | What the vendor keeps after the reseller's `margin`, which includes any `extra_margin`. |

A share is priced after its sources, from the one of their prices that the catalog names as its `base`.
So the schedule's next line is always the deal's first remaining line that has no source among those
remaining.

### Concessions
A concession covers the `products` and `years` that it names. If it names no products it covers all that
are discountable, and if it names no years it covers the whole term. Its `off` says which kind it is.

- `{"percent": 8}` takes a percentage off each line that it covers.
- `{"amount": 5000}`, with one product and one year, takes that amount off that line in that year.
- `{"amount": 20000}`, with no products and no years, is a *credit* on the whole deal. It pays off the
  discountable lines that are sold by the seat, one at a time, and each as far as its floor. It starts
  with year 1's in the deal's order, goes on to year 2's, and skips shares. Several credits add up, and
  the deal is refused if any is left after the last year.
- `{"increase_cap": 3}` is a *cap*. A seat's price rises by at most that percentage going into each year
  that it covers. A cap skips shares, and can't name one.
- `{"extra_margin": 3}` gives the reseller *extra margin*, which is that many more percentage *points* of
  what the customer pays. The deal needs a reseller.

In [examples/credit_deal.json](examples/credit_deal.json), a credit of 20,000 takes 8,000.00 off crm and
400.00 off analytics in year 1, and the other 11,600.00 off crm in year 2, as
[its quote](examples/credit_quote.txt) shows. [examples/capped_deal.json](examples/capped_deal.json) has
a cap and extra margin, and [its quote](examples/capped_quote.txt) lists both.

### A requested total
A deal may name what the customer is to pay over the whole term. The library then *spreads* the
difference across the discountable lines, in proportion to their prices and as far as their floors. It
meets the total to the cent, or else refuses it. This asks for 600,000, and reads the deal from standard
input by naming it `-`:

    sed 's/"years": 3,/"years": 3, "requested_total": 600000,/' examples/deal.json |
      tmp/quote examples/catalog.json -

### Approval
The *combined discount* is how far the `net` total of the deal's discountable lines is below their
`standard` total, plus any extra margin, over the whole term. It's a percentage of that `standard` total,
rounded up to 0.01%. A cap or a credit counts because it lowers `net`. A line that isn't discountable
counts on neither side, even if it's a share that falls with its sources. Every concession needs the
lowest level whose limit covers the combined discount, and a deal beyond the highest level is refused.

Before the percentage is worked out, an `allowance` for rounding comes off the discount. It's one cent for
each discountable share of `net` prices, in each year that the share has a price. So a discount can pass
a limit by that many cents and no more, and a deal with no such share is held to the limits exactly.

The quote's `approval` gives `discountable_standard`, `discountable_net`, `extra_margin` and `allowance`.
The last printed line shows the same working. Unless they're zero, it includes the extra margin and then
the allowance, as in `plus 720.00 extra margin, less 0.01 for rounding`.

## The inputs
The catalog and the deal are JSON. An amount or a percentage is written with at most two digits after the
point, even if they're zeros, so `20.000`, `"20.000"` and `2.0000e4` aren't valid. An unknown field is an
error. A field with a `?` may be left out.

| In the catalog | Fields |
|-|-|
| `products` | `name`, `discountable`? (true), and `pricing`, which is `per_seat` or `share` |
| `per_seat` | `price` and `floor`? for a seat for a year, `yearly_increase`? in percent, `breaks`? as `{from, price}`, and `break_mode`?: `all_seats` (the default) or `graduated` |
| `share` | `percent` `of` a list of products, on a `base` of `list`, `increased`, `standard` or `net`. Its floor is the higher of `floor_percent`? of that base and a yearly `minimum`? |
| `approvals` | `name` and `up_to` in percent, lowest first |
| `resellers`? | `name`, `margin` in percent, and `product_margins`? by product |

| In the deal | Fields |
|-|-|
| `years` | the length of the term |
| `lines` | `product`, and for one that's sold by the seat, `seats` for each year. A one-time fee is `[1, 0, 0]` |
| `concessions`? | `name`, `off`, `products`? and `years`? |
| `off` | `{"percent": 8}`, `{"amount": 5000}`, `{"increase_cap": 3}` or `{"extra_margin": 3}`. All but an amount are from 0 to 100 |
| `requested_total`? | what the customer is to pay over the whole term |
| `reseller`? | a name from the catalog |

A deal is refused if two of its concessions have the same `name`, `off`, `products` and `years`. Figures
compare by value, and lists by their members, in any order. A list that's left out matches only another
that's left out. To give two equal concessions on purpose, name them differently.

[NOTES.md](NOTES.md) has the finer rules, such as how each step rounds and which refusal comes first.

## Calling the library
The library does no input or output, and [deal_quote.stet](deal_quote.stet) lists all that it offers.
In your own project, run `stet add DIR vendor/deal_quote`, where DIR is this folder. Then:

```stet
import vendor/deal_quote { Catalog, Deal, Money }

pub fn proceeds(catalog_json: Str, deal_json: Str) -> Money {
  deal_quote.price(Catalog.read(catalog_json), Deal.read(deal_json)).total.proceeds
}
```

To skip JSON, build a `Deal` and a `Listing`, and call `Catalog.new`. `price` fails with a
`DealError`, a `SpreadError`, `BeyondApproval` or `TooLarge`, each of which prints as a message.

## Limits
These follow from the rules, but may surprise you.

**Approval**
- A share's minimum counts in full, so it can dilute a small deal's discount. With discountable support
  at a minimum of 5,000.00, giving away 500.00 of licenses is only 9.10%.
- A discountable share counts in full, even the part of its price that comes from a line that isn't
  discountable. So more of that line can lower the combined discount.
- A discountable share of another share can round by more than its cent of allowance, so that exactly 10%
  off shows as 10.01% and needs the next level.
- With a credit, the order of the seat lines can change the approval. The order decides which line is
  paid off, and so how far a share or the extra margin falls with it.

**Prices**
- Floors don't limit extra margin. They're about what the customer pays, so a line's `proceeds` can be
  below its floor, or nothing.
- A cap limits each seat price, and not a bill that loses its break, or a share. Either of those can
  rise by more than the cap.
- A very cheap seat can lose its increase to rounding. At 4% a year, 0.12 stays 0.12.
- Adding a cap or a credit can get a deal refused, by leaving another concession too little room above a
  floor.

**Requested totals**
- A total isn't spread to get the lowest approval. Other prices for the same total may need a lower
  level, or be approved where the spread is refused.
- With a share of `net` prices, such as the example's support, some totals can't be made, since one cent
  off a source can take two off the total. On one-year deals, that includes some round totals. The refusal
  offers a total on either side, if it may be approved. For one year of 80 crm, 20 analytics and support,
  120,000 is refused, and 119,999.99 and 120,000.01 are offered.
- To land on the cent, the spread moves at most two lines, by up to 1.00 each. So it can miss a total
  that's possible, though rarely. Against brute force on tight deals, it missed 2 of 47,009.
- Where a share is listed can change which lines take a spread's odd cents.
- Refusing a total that can't be made is slow on a large deal. The time grows with the square of the
  lines, or faster if shares have many sources. A deal of 200 lines over 10 years is quoted in about
  10 ms, but that refusal takes 4 s if each share has one source, and 14 s if each has 100. For 1,000
  lines it takes about 100 s, or 18 s for a single year with one share of them all.

## What is proved, and what is only tested
A *claim* is a statement that the compiler proves for every input, where a test tries only some.
`stet prove --thorough` proves the claims, and `stet test --thorough --scripts` runs the tests. The claims
behind this section are on `price` in [src/quote.stet](src/quote.stet), in [src/claims/](src/claims) and on
`Catalog.new`. [src/rules.stet](src/rules.stet) defines their terms.

### Proved
These hold of every quote that `price` returns, against the catalog and the deal that it was given.

**Lines**
- Each year has each of the deal's lines once, in the order given above. So a share comes after its
  sources, and the lines that are sold by the seat keep the deal's order.
- A line that's sold by the seat has the deal's seats, at the catalog's price, increases and breaks.
- Before its own discounts, a share costs the catalog's percentage of its sources' prices in the quote,
  on the base that it names. In a year with any seats behind it, it costs at least its minimum.
- No line is below the catalog's floor. One that isn't discountable gets no discount, cap or extra
  margin of its own.
- Each margin is the reseller's percentage for that product plus any extra points, which together
  don't pass 100. Margin and proceeds add up to what the customer pays.
- Each of a total's eleven prices is the sum of its lines'.

**Concessions**
- A line's `capped` price is that of its seats, each risen every year by the lower of the catalog's
  increase, to the nearest cent, and any cap that covers that year, rounded down. A share's is its
  `opening` price.
- Going into a year that a cap covers, no seat's or break's capped price rises by more than the cap.
  Nor does the `capped` price of a line that keeps the same seats.
- Each line's `conceded` price is `capped`, less exactly its percentages, its amounts and its part of
  any credit. The exception is a share of `net` prices in a deal with a requested total, which may
  reach its floor before it has had them all.
- With no requested total, the customer pays each line's `conceded` price.
- A credit pays off the lines in the order that the quote lists them, each as far as its floor, and
  skips shares. Every credit is given in full, to the cent, and listed at its full amount.
- The deal's reseller is in the catalog, and its concessions name only years of the term and
  discountable products that are in the deal. No cap names a share, and extra margin has a reseller.
- No two of the deal's concessions have the same name and terms.
- With no cap, `capped` is `opening`, and with no points, there's no extra margin. With no credit,
  only a line's own percentages and amounts come between `capped` and `conceded`.

**Approval**
- The approval's three totals are those of the lines that the catalog calls discountable, and its
  allowance and combined discount are as described above.
- Every concession is listed, and needs the lowest level that covers the combined discount.

These hold of any two deals from one catalog, if both get a quote.

- The same combined discount needs the same level.
- They have the same approval if their discountable lines have the same `base`, `standard`, `net` and
  `extra_margin`, in any order, whatever other lines they have.
- Reordering a deal's concessions changes no price or approval. Nor does dividing them differently, as
  long as they come to the same credit, and to the same percentage, amount, points and lowest cap on
  each line in each year.
- Adding a cap or a credit to a deal with no requested total raises nothing that the customer pays, on
  any line in any year. Adding extra margin to any deal changes none of it.

It's also proved that a catalog finds each product and reseller as it was listed, and keeps the listed
approval levels.

### Checked on every call
The library tests its own answer for these, and gives no quote or offer if one is false.

- No line is left out of the schedule, still waiting for its sources.
- A quote's total equals the requested total.
- Each total that's offered in place of one that can't be made gets a quote. It's quoted before it's
  offered, and src/claims/offers.stet proves that no offer skips that.

### Only tested
No proof says that a valid deal gets a quote, or that a call can't panic. These are tested by examples,
and on random deals, most of which are compared with a slow model.

- A valid deal is quoted, and any other gets the right refusal, with the right figures.
- Dividing or reordering concessions doesn't change a refusal, if their names differ.
- A spread is found, it's in proportion to within a cent, and at most two lines move by up to 1.00 more.
- A total that can't be made is refused as beyond approval only if both of its offers would be.
- Each concession is listed at the right amount. That's proved only of a credit.
- A credit that fits gets the same prices, approval or refusal as the amounts split by hand.

These are tested by examples alone.

- The faults that random deals never have, such as an unknown reseller or a margin past 100, are refused
  in the order that NOTES.md gives.
- JSON is read correctly, a third digit after the point is refused in each field, and so is a bad catalog.
- The command prints the right text and exits with the right code.
- Another project can add the library.
