import ./samples { hours }

test "spans overlap only if they share an instant" {
  expect hours(9, 11).overlaps(hours(10, 12))
  expect hours(9, 15).overlaps(hours(10, 11))
  expect hours(9, 10).overlaps(hours(9, 10))
  expect not hours(9, 10).overlaps(hours(10, 11))
  expect not hours(10, 11).overlaps(hours(9, 10))
}
