fn with_breaks(break_mode: BreakMode) -> PerSeat {
  PerSeat {
    price: 100,
    floor: 50,
    yearly_increase: 10,
    breaks: [Break { from: 10, price: 90 }, Break { from: 20, price: 80 }],
    break_mode,
  }
}

fn first_year(product: PerSeat, seats: Seats) -> Money { product.price_term([seats])[0].standard }

test "an increase compounds on last year's rounded price" {
  term = PerSeat { price: 9.99, yearly_increase: 5 }.price_term([100, 100, 100])
  expect term.map(year => year.increased) == [999, 1049, 1101]
  expect term.all(year => year.list == 999)
}

test "a break starts at its own seat count, and prices every seat" {
  product = with_breaks(:all_seats)
  expect [0, 9, 10, 19, 20].map(seats => first_year(product, seats)) == [0, 900, 900, 1710, 1600]
}

test "a graduated break prices only the seats from it on" {
  product = with_breaks(:graduated)
  expect [0, 9, 10, 19, 20].map(seats => first_year(product, seats)) == [0, 900, 990, 1800, 1880]
}

test "each year's seats choose its break, which rises as the floor stays put" {
  expect with_breaks(:all_seats).price_term([5, 20])[1]
    == SeatPrices { seats: 20, list: 2000, increased: 2200, standard: 1760, floor: 1000 }
}

test "a cap's saving carries into later years, even through one with no seats" {
  // Under the cap a seat costs 100.00, 102.00 and 112.20, and without it 100.00, 110.00 and 121.00.
  product = with_breaks(:all_seats)
  expect product.savings([1, 1, 1], [none, 2, none]) == [0, 8, 8.80]
  expect product.savings([1, 0, 1], [none, 2, none]) == [0, 0, 8.80]
}

test "a cap holds back each break's price" {
  expect with_breaks(:all_seats).savings([1, 20], [none, 0]) == [0, 160]
  expect with_breaks(:graduated).savings([1, 20], [none, 0]) == [0, 188]
}

test "a cap saves nothing in the first year, or if the increase is within it" {
  expect with_breaks(:all_seats).savings([5, 5, 5, 5], [0, 10, 100, none]) == [0, 0, 0, 0]
}

test "an increase of over 100% is held back only by a cap" {
  product = PerSeat { price: 10, yearly_increase: 150 }
  expect product.savings([1, 1, 1], [none, none, 100]) == [0, 0, 12.50]
}

test "breaks out of order, and prices below the floor, are refused" {
  text = each(
    `{"price": 9, "breaks": [{"from": 5, "price": 8}, {"from": 5, "price": 7}]}`,
    `{"price": 9, "breaks": [{"from": 0, "price": 8}]}`,
    `{"price": 9, "breaks": [{"from": 5, "price": 10}]}`,
    `{"price": 9, "floor": 8, "breaks": [{"from": 5, "price": 7}]}`,
    `{"price": 9, "floor": 10}`,
    `{"price": 9.999}`,
  )

  expect json.decode_strict<PerSeat>(text) fails json.Error { .. }
}
