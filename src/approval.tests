const ladder: Ladder = [Level { name: "rep", up_to: 10 }, Level { name: "director", up_to: 25 }]

test "a limit covers its own figure, and not a cent more" {
  expect decide(ladder, 1_000_000, 900_000, 0, 0) == Approval {
    level: "rep",
    combined_discount: 10,
    allowance: 0,
    discountable_standard: 1_000_000,
    discountable_net: 900_000,
    extra_margin: 0,
  }

  expect decide(ladder, 1_000_000, 899_999.99, 0, 0) == Approval {
    level: "director",
    combined_discount: 10.01,
    allowance: 0,
    discountable_standard: 1_000_000,
    discountable_net: 899_999.99,
    extra_margin: 0,
  }

  expect decide(ladder, 1_000_000, 749_999.99, 0, 0) fails BeyondApproval {
    combined_discount: 25.01,
    ..,
  }
}

test "extra margin is added to the amount off, even of the largest amount" {
  expect decide(ladder, 100, 95, 5, 0).level == "rep"
  expect decide(ladder, 100, 95, 5.01, 0).level == "director"
  expect decide(ladder, 100, 95, 5.01, 0.01).level == "rep"
  most = Money.units(Int.max_value())
  expect decide(ladder, most, most, most, 0) fails BeyondApproval { combined_discount: 100, .. }
}

test "a refusal names the discount and the highest limit" {
  _ = decide(ladder, 100, 70, 0, 0) catch e {
    expect "{e}" == "the combined discount is 30.00%, and director may approve only 25.00%"
    return
  }

  panic("30% off was approved")
}

test "a deal that costs nothing has no discount" {
  expect decide(ladder, 0, 0, 0, 0).level == "rep"
}

test "a ladder has to rise" {
  text = each("[]", `[{"name": "a", "up_to": 5}, {"name": "b", "up_to": 5}]`)
  expect json.decode_strict<Ladder>(text) fails json.Error { .. }
}
