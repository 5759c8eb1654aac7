// Exact amounts of money, and arithmetic on them that fails instead of overflowing.
import format
import json { Json }

// A difference between two amounts, which may be negative.
pub type Usd = Decimal(2)
pub type Money = Usd where it >= 0

// A percentage: 12.5 means 12.5%.
pub type Percent = Decimal(2)

// A percentage that may be over 100, such as an increase.
pub type Rate = Percent where it >= 0

// A percentage that's part of a whole, such as a discount.
pub type Portion = Percent where 0 <= it <= 100

pub Usd is Json {
  fn put_to(self, edit out: json.Out, _: format.Levels) { out.put_units(@units, 2) }
  fn get_from<I: format.Reader of json.In>(edit input: I, _: format.Levels) -> Usd? {
    Usd.units(try read_hundredths(edit input))
  }
}

pub Percent is Json {
  fn put_to(self, edit out: json.Out, _: format.Levels) { out.put_units(@units, 2) }
  fn get_from<I: format.Reader of json.In>(edit input: I, _: format.Levels) -> Percent? {
    Percent.units(try read_hundredths(edit input))
  }
}

// A Decimal's usual reader drops extra zeros, but many people write twenty thousand as 20.000. So a
// copy of the reader looks ahead at how the figure is written.
fn read_hundredths<I: format.Reader of json.In>(edit input: I) -> Int? {
  written = input.own(reader => {
    var ahead = copy reader
    ahead.digits()
  })

  if written is some(figure) and digits_after_the_point(figure) > 2 {
    _ = try input.skip()  // Until the value is passed, a refusal is about the field's name.
    return input.read_or_unfit(none, "must have at most 2 digits after the point")
  }

  input.units(2)
}

fn digits_after_the_point(figure: Str) -> Int {
  rest = figure.cut('.').1 else return 0
  rest.bytes.find_where(byte => not byte.is_digit()) else rest.size
}

// The units of a Percent that make 100%.
pub const whole = 10_000

// An amount doesn't fit in 63 bits of cents.
pub data TooLarge {}

pub TooLarge is Shown {
  fn text(self) -> Text { "an amount is too large to count in cents" }
}

// `rate` of an amount, in cents. It's the nearest cent, and half a cent goes up.
pub spec fn exact_share(cents: Int, rate: Percent) -> Int { (cents * rate.units + 5_000) / 10_000 }

pub fn share(amount: Money, rate: Rate) -> Money {
  claim if succeeds { result.units == exact_share(amount.units, rate) }

  Usd.units(amount.units.mul_div(rate.units, whole, :half_up) else fail TooLarge {})
}

pub fn share_rounded_down(amount: Money, rate: Rate) -> Money {
  if rate == 0 { return 0 }  // Dividing is slow, and a spread prices each line many times.
  if amount.units.checked_mul(rate.units) is some(exact) { return Usd.units(exact / whole) }

  // mul_div is slower, so it's kept for a product that doesn't fit in an Int.
  Usd.units(amount.units.mul_div(rate.units, whole, :down) else fail TooLarge {})
}

pub fn add(a: Money, b: Money) -> Money { a.checked_add(b) else fail TooLarge {} }

pub fn total(amounts: [Money]) -> Money {
  claim if succeeds { result.units == amounts.sum(amount => amount.units) }

  var sum: Money = 0
  for amount in amounts { sum = add(sum, amount) }
  sum
}

pub fn times(price: Money, count: Int) -> Money {
  require count >= 0

  Usd.units(price.units.checked_mul(count) else fail TooLarge {})
}

expect share(0.05, 10) == 0.01
expect share(0.04, 10) == 0
expect share(200, 150) == 300
expect share(Usd.units(Int.max_value()), 100.01) fails TooLarge {}
expect share_rounded_down(0.19, 10) == 0.01
expect share_rounded_down(Usd.units(Int.max_value()), 10) == 9_223_372_036_854_775.80
expect add(Usd.units(Int.max_value()), 0.01) fails TooLarge {}
expect times(0.02, Int.max_value()) fails TooLarge {}
