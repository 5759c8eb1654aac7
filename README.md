# Multiyear software deal quote

A library that takes a multiyear software deal from list price to the vendor's proceeds, and a small
command that drives it. Given a catalog, the planned seats and the negotiated concessions, it returns
a yearly schedule and the approval level that each concession needs. It can also spread a requested
total across the discountable lines.

## Running it

    stet build src/quote/main.stet -o tmp/quote
    tmp/quote examples/catalog.json examples/deal.json
    tmp/quote examples/catalog.json examples/deal.json --json

The first prints [examples/quote.txt](examples/quote.txt). A deal named `-` is read from standard
input, as in this one, which asks for a total:

    sed 's/"years": 3,/"years": 3, "requested_total": 600000,/' examples/deal.json |
      tmp/quote examples/catalog.json -

[examples/capped_deal.json](examples/capped_deal.json) caps the yearly increase at 3%, and gives the
reseller 3 extra points on the first year's crm:

    "concessions": [
      {"name": "price protection", "off": {"increase_cap": 3}},
      {"name": "deal registration", "off": {"extra_margin": 3}, "products": ["crm"], "years": [1]}
    ],
    "reseller": "northwind"

It prints [examples/capped_quote.txt](examples/capped_quote.txt), which ends:

    Concession                          Amount  Approval
    price protection                  1,478.40  rep
    deal registration (extra margin)    720.00  rep

    Combined discount: 2.91% (1,478.40 off 75,660.00 discountable, plus 720.00 extra margin). Approval: rep.

[examples/credit_deal.json](examples/credit_deal.json) has an amount with neither `products` nor
`years`, which is a *credit* on the whole deal:

    {"name": "signing credit", "off": {"amount": 20000}}

A credit pays off the discountable lines that are sold by the seat, one at a time, and each as far as
its floor: year 1's in the deal's order, then year 2's, and so on. In
[examples/credit_quote.txt](examples/credit_quote.txt), that's 8,000.00 off crm and 400.00 off
analytics in year 1, and the other 11,600.00 off crm in year 2. It comes off after each line's caps,
percentages and own amounts, and skips shares. Several credits add up, and if any is left after the
last year, the deal is refused with the amount that's left.

The command exits with 1 if the deal is refused, 2 if an input can't be read or isn't valid,
and 3 if the output was lost.

## Calling the library
The library does no input or output, and [deal_quote.stet](deal_quote.stet) lists all that it offers.
In your own project, run `stet add DIR vendor/deal_quote`, where DIR is this folder. Then:

```stet
import vendor/deal_quote { Catalog, Deal, Money }

pub fn proceeds(catalog_json: Str, deal_json: Str) -> Money {
  deal_quote.price(Catalog.read(catalog_json), Deal.read(deal_json)).total.proceeds
}
```

To skip JSON, build a `Deal` and a `Listing`, and call `Catalog.new`. `price` fails with a
`DealError`, a `SpreadError`, `BeyondApproval` or `TooLarge`, each of which prints as a message.

## The steps
Each line has these prices in each year.

| Price | What it is |
|-|-|
| `list` | the seats at the first year's list price |
| `increased` | after the yearly increases |
| `standard` | after the volume breaks, which is the price if nothing is conceded |
| `opening` | for a share of `net` prices, after the discounts on the products behind it |
| `capped` | the seats after any caps on their increases, and their breaks. Otherwise it's `opening` |
| `conceded` | after the line's own percentages and amounts, and then its part of any credit |
| `net` | after its part of a requested total: what the customer pays, and never below `floor` |
| `proceeds` | after the reseller's `margin`, which includes any `extra_margin` |

## Approval
The *combined discount* is how far the `net` total of the deal's discountable lines is below their
`standard` total, plus any extra margin, over the whole term, rounded up to 0.01%. A cap or a credit
counts through `net`. Every concession needs the lowest level whose limit covers the combined discount.

A line that isn't discountable counts on neither side, even if it's a share that falls with its
sources. A discountable share counts in full, even the part of its price that comes from a line that
isn't discountable. So if a catalog has such a share, as the example doesn't, more of that line can
lower the combined discount.

The quote's `approval` gives `discountable_standard`, `discountable_net` and `extra_margin`. The last
printed line shows the difference of the first two, the first, and the third unless it's zero:

    Combined discount: 8.83% (53,467.32 off 605,841.60 discountable). Approval: rep.

Before the percentage is worked out, an `allowance` for rounding comes off that difference: one cent
for each discountable share of `net` prices, in each year that it has a price. So a discount can pass
a limit by that many cents and no more, and a deal with no such share is held to the limits exactly.
If such a share is priced from another share, it can round by more than its cent, so that exactly 10%
off shows as 10.01% and needs the next level. The last printed line shows any allowance, as in
`less 0.01 for rounding`.

## Limits
- A share's minimum counts in full, so it can dilute a small deal's discount. With discountable support
  at a minimum of 5,000.00, giving away 500.00 of licenses is only 9.10%.
- Floors don't limit extra margin. They're about what the customer pays, so a line's `proceeds` can be
  below its floor, or nothing.
- A cap limits each seat price, and not a bill that loses its break, or a share. Either of those can
  rise by more than the cap.
- A very cheap seat can lose its increase to rounding. At 4% a year, 0.10 stays 0.10.
- A requested total isn't spread to get the lowest approval. Other prices for the same total may need a
  lower level, or be approved where the spread is refused.

## The inputs
[examples/](examples) has one of each. An amount or a percentage is written with at most two digits
after the point, even if they're zeros, so `20.000`, `"20.000"` and `2.0000e4` aren't valid. An unknown
field is an error. A field with a `?` may be left out.

| In the catalog | Fields |
|-|-|
| `products` | `name`, `discountable`? (true), and `pricing`, which is `per_seat` or `share` |
| `per_seat` | `price` and `floor`? for a seat for a year, `yearly_increase`? in percent, `breaks`? as `{from, price}`, and `break_mode`?: `all_seats` (the default) or `graduated` |
| `share` | `percent` `of` a list of products, on a `base` of `list`, `increased`, `standard` or `net`. Its floor is the higher of `floor_percent`? of that base and a yearly `minimum`? |
| `approvals` | `name` and `up_to` in percent, lowest first |
| `resellers`? | `name`, `margin` in percent, and `product_margins`? by product |

| In the deal | Fields |
|-|-|
| `years` | the length of the term |
| `lines` | `product`, and for one that's sold by the seat, `seats` for each year. A one-time fee is `[1, 0, 0]` |
| `concessions`? | `name`, `off`, `products`? and `years`? |
| `off` | `{"percent": 8}`, `{"amount": 5000}`, `{"increase_cap": 3}` or `{"extra_margin": 3}`. All but an amount are from 0 to 100. An amount needs one product and one year, or neither for a credit. A cap can't name a share, and extra margin needs a reseller |
| `requested_total`? | what the customer is to pay over the whole term |
| `reseller`? | a name from the catalog |

A deal is refused if two of its concessions have the same `name`, `off`, `products` and `years`. Figures
compare by value, and lists by their members, in any order. A list that's left out matches only another
that's left out. To give two equal concessions on purpose, name them differently.

[NOTES.md](NOTES.md) has the finer rules, and the questions that the spec leaves open.

## How far it's checked
Proved of every quote that `price` returns, against the catalog and the deal that it was given:
- Each year has each of the deal's lines once. The next is always the deal's first remaining line that
  has no source among those remaining. So a share waits for its sources, and the lines that are sold by
  the seat keep the deal's order.
- A line that's sold by the seat has the deal's seats, at the catalog's price, increases and breaks.
- Before its own discounts, a share costs the catalog's percentage of its sources' prices in the quote,
  on the base that it names. In a year with any seats behind it, it costs at least its minimum.
- No line is below the catalog's floor. One that isn't discountable gets no discount, cap or extra
  margin of its own.
- A line's `capped` price is that of its seats, each risen every year by the lower of the catalog's
  increase, to the nearest cent, and any cap that covers that year, rounded down. A share's is its
  `opening` price.
- Going into a year that a cap covers, no seat's or break's capped price rises by more than the cap.
  Nor does the `capped` price of a line that keeps the same seats.
- Each line's `conceded` price is `capped`, less exactly its percentages, its amounts and its part of
  any credit. The exception is a share of `net` prices in a deal with a requested total, which may
  reach its floor before it has had them all.
- With no requested total, the customer pays each line's `conceded` price.
- A credit pays off the lines in the order that the quote lists them, each as far as its floor, and
  skips shares. Every credit is given in full, to the cent, and listed at its full amount.
- The deal's reseller is in the catalog, and its concessions name only years of the term and
  discountable products that are in the deal. No cap names a share, and extra margin has a reseller.
- No two of the deal's concessions have the same name and terms.
- The approval's three totals are those of the lines that the catalog calls discountable, and its
  allowance and combined discount are as described above.
- Every concession is listed, and needs the lowest level that covers the combined discount.
- Each margin is the reseller's percentage for that product plus any extra points, which together
  don't pass 100. Margin and proceeds add up to what the customer pays.
- Each of a total's eleven prices is the sum of its lines'.
- With no cap, `capped` is `opening`, and with no points, there's no extra margin. With no credit,
  only a line's own percentages and amounts come between `capped` and `conceded`.

Proved of two deals from one catalog, if both get a quote:
- The same combined discount needs the same level.
- They have the same approval if their discountable lines have the same `standard`, `net` and
  `extra_margin`, in any order, whatever other lines they have.
- Reordering a deal's concessions changes no price or approval. Nor does dividing them differently, as
  long as they come to the same credit, and to the same percentage, amount, points and lowest cap on
  each line in each year.
- Adding a cap or a credit to a deal with no requested total raises nothing that the customer pays, on
  any line in any year. Adding extra margin to any deal changes none of it.

It's also proved that a catalog finds each product and reseller as it was listed, and keeps the listed
approval levels.

What the proofs leave out:
- Whether a deal gets a quote, or a call can panic. Adding a cap or a credit can get a deal refused, by
  leaving another concession too little room above a floor.
- Reading the JSON, and printing the quote.

The claims are on `price` in src/quote.stet, in src/claims/ and on `Catalog.new`, and
src/rules.stet defines their terms.

Checked on every call:
- No line is left out of the schedule, still waiting for its sources.
- A quote's total equals the requested total.
- Each total that's offered in place of one that can't be made gets a quote. It's quoted before it's
  offered, and src/claims/offers.stet proves that no offer skips that.

Only tested, by examples and by comparing random deals with a slow model:
- That a valid deal is quoted, which refusal any other gets, and the figures in it. That dividing or
  reordering concessions doesn't change a refusal, if their names differ, is tested on random deals too.
- That a spread is found, that it's in proportion to within a cent, and that at most two lines move
  by up to 1.00 more.
- That a total that can't be made is refused as beyond approval only if both of its offers would be.
- The amount that's listed for each concession but a credit.
- That a credit that fits gets the same prices, approval or refusal as the amounts split by hand.

Only tested by examples: reading JSON, including a third digit after the point in each field, refusing
a bad catalog, what the command prints, and that another project can add the library.

In a deal with a share of `net` prices, some totals can't be made, since one cent off a license can
take two off the total. The refusal then offers a total on either side, if it may be approved.
The search moves at most two lines, by up to 1.00 each, so rarely it also misses a total that's
possible: against brute force on tight deals, it missed 2 of 47,009.

A deal of 200 lines over 10 years is quoted in about 10 ms. Refusing a total that can't be made is
far slower, and grows with the square of the lines, or faster if shares have many sources. For that
deal it takes 4 s if each share has one source, and 14 s if each has 100. For 1,000 lines it takes
about 100 s, or 18 s for a single year with one share of them all.
