import ./samples { hours }

test "spans overlap only if they share an instant" {
  expect hours(9, 11).overlaps(hours(10, 12))
  expect hours(9, 15).overlaps(hours(10, 11))
  expect hours(9, 10).overlaps(hours(9, 10))
  expect not hours(9, 10).overlaps(hours(10, 11))
  expect not hours(10, 11).overlaps(hours(9, 10))
}

test "windows that touch count as one, in any order" {
  expect hours(9, 15).is_within([hours(9, 15)])
  expect hours(9, 15).is_within([hours(12, 16), hours(8, 10), hours(9, 12)])
}

test "a gap anywhere leaves a span outside its windows" {
  expect not hours(9, 15).is_within([])
  expect not hours(9, 15).is_within([hours(10, 15)])
  expect not hours(9, 15).is_within([hours(9, 14)])
  expect not hours(9, 15).is_within([hours(9, 11), hours(12, 15)])
}
