fn licenses() -> Item {
  seats = SeatPrices { seats: 10, list: 1000, increased: 1100, standard: 900, floor: 500 }
  Item { basis: :seats(seats) }
}

fn support(take sources: List<Size>, base: Base, minimum: Money = 0) -> Item {
  Item { basis: :share(YearShare { percent: 20, sources, base, minimum }) }
}

fn priced(items: [Item]) -> List<Prices> { price_year(items, List.filled(items.size, 0)) }

fn steps(prices: Prices) -> List<Money> {
  [prices.list, prices.increased, prices.standard, prices.net]
}

test "a share follows its source as far as its base" {
  year = priced([licenses(), support([0], :list), support([0], :increased), support([0], :net)])
  expect steps(year[1]) == [200, 200, 200, 200]
  expect steps(year[2]) == [200, 220, 220, 220]
  expect steps(year[3]) == [200, 220, 180, 180]
}

test "a share can be of several products, and of another share" {
  year = priced([licenses(), support([0], :list), support([0, 1], :standard)])
  expect year[2].net == 220
}

test "a share is at least its minimum" {
  expect steps(priced([licenses(), support([0], :net, minimum: 210)])[1]) == [210, 220, 210, 210]
}
