fn decimal(digits: Int, places: Size) -> Quantity {
  Quantity { digits: Integer.from_int(digits), places }
}

test "a quantity prints in full, without trailing zeros" {
  expect "{decimal(15_360, 1)}" == "1536"
  expect "{decimal(112_640, 2)}" == "1126.4"
  expect "{decimal(-5, 3)}" == "-0.005"
  expect "{decimal(0, 2)}" == "0"
}

test "trailing zeros don't affect the order" {
  expect not decimal(15, 1).is_less_than(decimal(150, 2))
  expect not decimal(150, 2).is_less_than(decimal(15, 1))
}

test "amounts that are the same float are told apart" {
  expect Quantity.from_int(Int.max_value() - 1).is_less_than(Quantity.from_int(Int.max_value()))
  expect decimal(0, 0).is_less_than(decimal(1, 400))
}
