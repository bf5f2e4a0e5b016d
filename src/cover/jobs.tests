import ./samples { hours, maths, maths_in_parts }

test "a job has two or more parts, in order, that may touch but not overlap" {
  expect Parts.of([hours(9, 10), hours(10, 11)]) is not none
  expect Parts.of([]) is none and Parts.of([hours(9, 10)]) is none
  expect Parts.of([hours(9, 11), hours(10, 12)]) is none
  expect Parts.of([hours(8, 9), hours(12, 13), hours(10, 11)]) is none
}

test "only a job's parts can overlap another job" {
  whole = maths_in_parts("7b")
  expect whole.span == hours(9, 16)
  for (other, overlaps) in [
    (maths("between", 10, 12), false),
    (maths("into the second", 11, 13), true),
    (Job.in_parts("both gaps", [hours(10, 12), hours(13, 15)]), false),
    (Job.in_parts("into the last", [hours(10, 12), hours(14, 16)]), true),
  ] {
    expect whole.overlaps(other) == overlaps and other.overlaps(whole) == overlaps
  }
}
