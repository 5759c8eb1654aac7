// What a customer plans to buy, and the ways in which a deal can be refused.
import json { Json }
import ./catalog { Name }
import ./concessions { Concession }
import ./money { Money }
import ./seats { Seats }

pub type Term = Int where it >= 1

// A product that's sold by the seat has a count for each year, and a share has none.
pub data Order { product: Name, seats: List<Seats>? = none }

pub type Orders = List<Order> where not it.is_empty(), "can't be empty"

pub data Deal {
  years: Term,
  lines: Orders,
  concessions: List<Concession> = [],
  requested_total: Money? = none,
  reseller: Name? = none,
}

pub Deal is Json

pub fn Deal.read(text: [u8]) -> Deal fails json.Error { json.decode_strict<Deal>(text) }

pub type DealError =
  | unknown_product(name: Text)
  | unknown_reseller(name: Text)
  | repeated_product(name: Text)
  | needs_seats(product: Text, years: Int)
  | takes_no_seats(product: Text)
  | no_source(product: Text)
  | not_in_deal(concession: Text, product: Text)
  | not_discountable(concession: Text, product: Text)
  | caps_a_share(concession: Text, product: Text)
  | outside_term(concession: Text, year: Int)
  | no_reseller(concession: Text)
  | repeated_concession(name: Text)
  | margin_too_high(product: Text, year: Int)
  | below_floor(product: Text, year: Int, floor: Money)
  | credit_left(amount: Money)

pub DealError is Shown {
  fn text(self) -> Text {
    match self {
      :unknown_product(name) => "{name} isn't in the catalog"
      :unknown_reseller(name) => "{name} isn't a reseller in the catalog"
      :repeated_product(name) => "{name} is on two lines"
      :needs_seats(product, years) =>
        "{product} needs {years.with_noun("seat count", "seat counts")}, one for each year"
      :takes_no_seats(product) => "{product} is priced from other products, so it takes no seats"
      :no_source(product) =>
        "{product} is priced from other products, and the deal has none of them"
      :not_in_deal(concession, product) => "{concession} names {product}, which isn't in the deal"
      :not_discountable(concession, product) =>
        "{concession} names {product}, which isn't discountable"
      :caps_a_share(concession, product) =>
        "{concession} names {product}, which is a share, and has no increase of its own to cap"
      :outside_term(concession, year) => "{concession} names year {year}, which isn't in the term"
      :no_reseller(concession) => "{concession} is extra margin, and the deal has no reseller"
      :repeated_concession(name) => "{name} is listed twice, with the same terms"
      :margin_too_high(product, year) =>
        "the concessions take the margin on {product} past 100% in year {year}"
      :below_floor(product, year, floor) =>
        "the concessions take {product} below its floor of {floor} in year {year}"
      :credit_left(amount) => "{amount} of the credit is left after the last year"
    }
  }
}
