import ./samples { at, maths, roster_of }

test "a wave lasts the policy's time, and the last one until the deadline" {
  expect Policy {}.wave_end(each(0, 1, 2), at(7), at(9)) == at(7, 10)
  expect Policy {}.wave_end(3, at(7), at(9)) == at(9)
}

test "at short notice the waves share the time that's left" {
  expect Policy {}.wave_end(0, at(8, 40), at(9)) == at(8, 45)
  expect Policy {}.wave_end(2, at(8, 50), at(9)) == at(8, 55)
}

test "the ranking is by preference, then fewest bookings, then name" {
  var roster = roster_of(["dan", "cat", "bob", "ann"])
  roster["ann"].book(maths("7b"))
  preferred: List<Text> = ["dan"]
  expect ranking(0, preferred, roster) == ["dan"]
  expect ranking(1, preferred, roster) == ["dan", "bob", "cat", "ann"]
}
