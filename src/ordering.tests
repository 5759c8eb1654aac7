import ./catalog { priced_from, seat_product }

test "a product comes after its sources, and the rest keep their order" {
  products = [
    seat_product("crm"),
    priced_from("premium", ["support"]),
    priced_from("support", ["crm", "reports", "absent"]),
    seat_product("reports"),
    seat_product("training"),
  ]

  expect pricing_order(products).map(at => products[at].name).join(" ")
    == "crm reports support premium training"
}
