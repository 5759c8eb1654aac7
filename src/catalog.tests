pub fn seat_product(name: Name) -> Product {
  Product { name, pricing: :per_seat(PerSeat { price: 10 }) }
}

pub fn priced_from(name: Name, of: Names) -> Product {
  Product { name, pricing: :share(Share { percent: 20, of, base: :net }) }
}

fn catalog_of(take products: List<Product>, take resellers: List<Reseller> = []) -> Catalog {
  approvals: Ladder = [approval.Level { name: "rep", up_to: 10 }]
  Catalog.new(Listing { products, approvals, resellers })
}

test "a product can't be priced from itself, even through others" {
  expect catalog_of([priced_from("a", ["a"])]) fails :cycle(["a", "a"])
  expect catalog_of([priced_from("a", ["b"]), priced_from("b", ["a"])]) fails :cycle([
    "a", "b", "a",
  ])
}

test "a name has to mean one product, and count once in a base" {
  expect catalog_of([seat_product("a"), seat_product("a")]) fails :repeated("a")
  expect catalog_of([seat_product("a"), priced_from("b", ["a", "a"])]) fails :repeated("a")
  expect catalog_of([priced_from("b", ["a"])]) fails :unknown_product("a", "b")
}

test "a misspelled field is refused, since it might be a floor" {
  text = `{"products": [{"name": "a", "pricing": {"per_seat": {"price": 9, "flor": 5}}}], `
    + `"approvals": [{"name": "rep", "up_to": 10}]}`
  expect Catalog.read(text) fails json.Error { .. }
  expect Catalog.read(text.replace("flor", "floor")).product("a") is not none
}

test "a reseller is listed once, with margins for real products" {
  north = Reseller { name: "north", margin: 15, product_margins: Map.of_pairs([("a", 5)]) }
  expect catalog_of([seat_product("a")], [north, north]) fails :repeated("north")
  expect catalog_of([seat_product("b")], [north]) fails :unknown_product("a", "north")
}
