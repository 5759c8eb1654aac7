// The discounts that a salesperson negotiates, and how several of them combine on a line.
part proofs/concessions

import json { Json }
import ./catalog { Name, Names, Product }
import ./money { Money, Portion, Rate }
import ./rules

pub type Off =
  | percent(Portion)
  | amount(Money)
  | increase_cap(Portion)  // the most that seats' prices rise going into a year
  | extra_margin(Portion)  // points of what the customer pays, which go to the reseller

pub type YearNumbers = List<Int> where not it.is_empty(), "can't be empty"

// Without `products` it covers all that are discountable, and without `years` the whole term. But
// an amount with neither is a credit on the whole deal.
pub data Concession { name: Name, off: Off, products: Names? = none, years: YearNumbers? = none }
  where off is not :amount(_)
      or (products?.size == 1 and years?.size == 1)
      or (products is none and years is none),
    "an amount needs one product and one year, or both may be left out for a credit on the whole deal"

pub Concession is Json

pub fn Concession.credit(self) -> Money? {
  if @off is :amount(amount) and @products is none { amount } else { none }
}

// Years count from 1. A credit covers no line, since credit.stet divides it among them.
pub fn Concession.covers(self, product: Product, year: Int) -> Bool {
  product.discountable
    and (@products?.has(product.name) else true)
    and (@years?.has(year) else true)
    and @credit() is none
}

// The position of the first concession that has the same name and terms as an earlier one.
pub fn find_repeat(all: [Concession]) -> Size? {
  claim (result is none) == rules.has_no_repeats(all)
  claim if result is some(at) {
    at < all.size and any earlier in 0..at { rules.is_a_repeat(all[at], all[earlier]) }
  }

  listed = all.map(concession => concession.terms())
  prove every at, terms in listed {
    every earlier in 0..at {
      (terms == listed[earlier]) == rules.is_a_repeat(all[at], all[earlier])
    }
  } by {
    only_repeats_share_terms(all[at], terms, all[earlier], listed[earlier])
  }

  var seen = Set<Terms>()
  for at, terms in listed {
    invariant every other: Terms { seen.has(other) == listed[..at].has(other) }
    invariant listed[..at].all_distinct(one => one)

    if seen.has(terms) { return at }
    seen.add(terms)
  }

  none
}

// A concession in the one form that all its repeats share. A list that's left out is empty here.
data Terms { name: Name, off: Off, products: List<Name>, years: List<Int> }

fn Concession.terms(self) -> Terms {
  claim result.are_of(self)

  Terms {
    name: @name,
    off: @off,
    products: members(@products else []),
    years: members(@years else []),
  }
}

fn members<T: Ordered + Equal + Owned>(take items: List<T>) -> List<T> {
  items.sort()
  items.dedup()
  items
}

// The percentages and amounts that come off one line in one year. Percentages are added up before
// anything is rounded, so the order of concessions, and how they're divided, can't change the
// price.
pub data Discount { percent: Rate = 0, amount: Money = 0 }

pub fn Discount.plus(self, off: Off) -> Discount {
  match off {
    :percent(percent) => Discount { ..self, percent: @percent + percent }
    :amount(amount) => Discount { ..self, amount: money.add(@amount, amount) }
    :increase_cap(_) => self  // It lowers the price that this comes off.
    :extra_margin(_) => self  // It goes to the reseller, and not the customer.
  }
}

pub spec fn Discount.cents_off(self, cents: Int) -> Int {
  cents * @percent.units / 10_000 + @amount.units
}

// What this takes off a price. It's rounded down, so that 10% never comes to more than 10%.
pub fn Discount.off(self, price: Money) -> Money {
  claim if succeeds { result.units == @cents_off(price.units) }

  money.add(money.share_rounded_down(price, @percent), @amount)
}

// What a line's points add to the reseller's margin. It's rounded down, as a discount is.
pub fn extra_margin(net: Money, points: Rate) -> Money {
  claim if succeeds { result.units == net.units * points.units / 10_000 }

  money.share_rounded_down(net, points)
}

expect Discount {}.plus(:percent(10)).plus(:amount(5)).plus(:percent(10)).off(100.04) == 25
expect extra_margin(1.99, 3) == 0.05
