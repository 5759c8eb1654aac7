// Percentages and amounts, and the rules that all concessions share.
import deal_quote { Concession, Deal }
import json
import ./quoting { amounts, nets, quote_for }
import ./samples {
  assorted, backup, credit_deal, crm, deal_of, example, example_deal, named, offer, reports,
  support, training, with_more,
}

// What comes off

test "a discount reaches a share of net prices, and not a share of list prices" {
  deal = deal_of([crm, support, backup], [offer(:percent(10), products: ["crm"])])
  quote = quote_for(assorted, deal)
  expect nets(quote, "crm") == [900, 1701]
  expect nets(quote, "support") == [180, 340.20]
  expect nets(quote, "backup") == [100, 200]
  expect amounts(quote) == [289]
}

test "concessions add up where they overlap, and skip what isn't discountable" {
  deal = deal_of(
    [crm, training],
    [
      offer(:percent(10)),
      offer(:percent(5), years: [2]),
      offer(:amount(25.50), products: ["crm"], years: [1]),
    ],
  )

  quote = quote_for(assorted, deal)
  expect nets(quote, "crm") == [874.50, 1606.50]
  expect nets(quote, "training") == [500, 0]
  expect amounts(quote) == [289, 94.50, 25.50]
}

test "concessions may reach a floor, but not pass it" {
  at_floor = deal_of([reports], [offer(:percent(10))])
  expect nets(quote_for(assorted, at_floor), "reports") == [450, 450]
  a_cent_below = with_more(at_floor, [offer(:amount(0.01), products: ["reports"], years: [2])])
  expect quote_for(assorted, a_cent_below) fails :below_floor("reports", 2, 450)

  on_a_share = deal_of([crm, backup], [offer(:percent(20.01))])
  expect quote_for(assorted, on_a_share) fails :below_floor("backup", 1, 80)
  twice_free = deal_of([crm], [offer(:percent(100)), offer(:percent(100), products: ["crm"])])
  expect quote_for(assorted, twice_free) fails :below_floor("crm", 1, 600)
}

// What a concession may say

test "a concession can't name what it wouldn't cover" {
  absent = deal_of([crm], [offer(:percent(1), products: ["reports"])])
  expect quote_for(assorted, absent) fails :not_in_deal("offer", "reports")
  fixed = deal_of([training], [offer(:percent(1), products: ["training"])])
  expect quote_for(assorted, fixed) fails :not_discountable("offer", "training")
  too_early = deal_of([crm], [offer(:percent(1), years: [0])])
  expect quote_for(assorted, too_early) fails :outside_term("offer", 0)
  too_late = deal_of([crm], [offer(:percent(1), years: [3])])
  expect quote_for(assorted, too_late) fails :outside_term("offer", 3)
}

test "a concession that's unclear or out of range isn't read" {
  start = `{"years": 1, "lines": [{"product": "crm", "seats": [1]}], "concessions": [{"name": "a", `
  terms = each(
    `"off": {"amount": 5}, "products": ["crm"]`,
    `"off": {"amount": 5}, "years": [1]`,
    `"off": {"amount": 5}, "products": ["crm", "reports"], "years": [1]`,
    `"off": {"amount": 5}, "products": [], "years": []`,
    `"off": {"amount": -5}`,
    `"off": {"percent": -1}`,
    `"off": {"percent": 101}`,
    `"off": {"increase_cap": -1}`,
    `"off": {"increase_cap": 100.01}`,
    `"off": {"extra_margin": -1}`,
    `"off": {"extra_margin": 100.01}`,
    `"off": {"percent": 1}, "products": []`,
  )
  expect Deal.read(start + terms + "}]}") fails json.Error { .. }
  expect Deal.read(start + `"off": {"amount": 5}` + "}]}").concessions.size == 1
}

// Repeats

test "lists compare by their members, and one that's left out matches no list" {
  both = offer(:percent(1), products: ["crm", "reports"], years: [1, 2])
  again = offer(:percent(1), products: ["reports", "crm", "crm"], years: [2, 1, 2])
  repeated = deal_of([crm, reports], [both, again])
  expect quote_for(assorted, repeated) fails :repeated_concession("offer")

  left_out = deal_of(
    [crm, reports],
    [
      offer(:percent(1)),
      offer(:percent(1), years: [1, 2]),
      offer(:percent(1), products: ["crm", "reports"]),
      both,
    ],
  )

  expect quote_for(assorted, left_out).approval.combined_discount == 4
}

test "figures compare by their values, however they're written" {
  twice = json.decode_strict<List<Concession>>(`
    [{"name": "offer", "off": {"percent": 1}}, {"name": "offer", "off": {"percent": 1.00}}]
    `)
  expect quote_for(assorted, deal_of([crm], twice)) fails :repeated_concession("offer")
}

test "concessions that differ only in name or in year are both given" {
  both = quote_for(example, with_more(credit_deal, [named("second credit", :amount(20_000))]))
  expect both.total.net == 196_412.25 and both.approval.combined_discount == 19.50

  next_year = named("signing credit", :amount(5000), products: ["crm"], years: [2])
  yearly = quote_for(example, with_more(example_deal, [next_year]))
  expect yearly.total.net == 660_901.65 and yearly.approval.combined_discount == 9.66
}
