import ./samples { hours }

test "windows that touch count as one, in any order" {
  expect Times([hours(9, 15)]).covers(hours(9, 15))
  expect Times([hours(12, 16), hours(8, 10), hours(9, 12)]).covers(hours(9, 15))
  expect Times([hours(10, 11), hours(8, 16), hours(10, 11)]) == Times([hours(8, 16)])
}

test "a gap anywhere leaves a span outside its windows" {
  expect not Times([]).covers(hours(9, 15))
  expect not Times([hours(10, 15)]).covers(hours(9, 15))
  expect not Times([hours(9, 14)]).covers(hours(9, 15))
  expect not Times([hours(9, 11), hours(12, 15)]).covers(hours(9, 15))
}
