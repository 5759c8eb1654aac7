fn with_breaks(break_mode: BreakMode) -> PerSeat {
  PerSeat {
    price: 100,
    floor: 50,
    yearly_increase: 10,
    breaks: [Break { from: 10, price: 90 }, Break { from: 20, price: 80 }],
    break_mode,
  }
}

fn first_year(product: PerSeat, seats: Seats) -> Money { product.price_term([seats])[0].standard }

test "an increase compounds on last year's rounded price" {
  term = PerSeat { price: 9.99, yearly_increase: 5 }.price_term([100, 100, 100])
  expect term.map(year => year.increased) == [999, 1049, 1101]
  expect term.all(year => year.list == 999)
}

test "a break starts at its own seat count, and prices every seat" {
  product = with_breaks(:all_seats)
  expect [0, 9, 10, 19, 20].map(seats => first_year(product, seats)) == [0, 900, 900, 1710, 1600]
}

test "a graduated break prices only the seats from it on" {
  product = with_breaks(:graduated)
  expect [0, 9, 10, 19, 20].map(seats => first_year(product, seats)) == [0, 900, 990, 1800, 1880]
}

test "each year's seats choose its break, which rises as the floor stays put" {
  expect with_breaks(:all_seats).price_term([5, 20])[1]
    == SeatPrices { seats: 20, list: 2000, increased: 2200, standard: 1760, floor: 1000 }
}

test "breaks out of order, and prices below the floor, are refused" {
  text = each(
    `{"price": 9, "breaks": [{"from": 5, "price": 8}, {"from": 5, "price": 7}]}`,
    `{"price": 9, "breaks": [{"from": 0, "price": 8}]}`,
    `{"price": 9, "breaks": [{"from": 5, "price": 10}]}`,
    `{"price": 9, "floor": 8, "breaks": [{"from": 5, "price": 7}]}`,
    `{"price": 9, "floor": 10}`,
    `{"price": 9.999}`,
  )

  expect json.decode_strict<PerSeat>(text) fails json.Error { .. }
}
