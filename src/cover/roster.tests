import ./samples { at, hours, maths, maths_in_parts, substitute }

test "a job takes every qualification that it names" {
  ann = Person(substitute("ann"))
  expect ann.obstacle(maths("7b")) is none
  expect ann.obstacle(Job { ..maths("7b"), needs: [] }) is none
  expect ann.obstacle(Job { ..maths("7b"), needs: ["maths", "welsh"] }) == :not_qualified
}

test "a job takes someone who is available for all of it" {
  expect Person(substitute("ann")).obstacle(maths("club", 15, 17)) == :not_available
}

test "a job needs a window for each part, and none between them" {
  var ann = substitute("ann")
  ann.available = [hours(15, 16), hours(9, 10), hours(12, 13)]
  expect Person(ann).obstacle(maths_in_parts("7b")) is none
  ann.available = [hours(9, 12), hours(13, 16)]
  expect Person(ann).obstacle(maths_in_parts("7b")) == :not_available
}

test "a booking blocks the jobs that overlap it, until it's released" {
  var ann = Person(substitute("ann"))
  ann.book(maths("7b", 9, 12))
  expect ann.obstacle(maths("8a", 11, 13)) == :already_booked
  expect ann.obstacle(maths("8a", 12, 13)) is none

  ann.release("7b", at(8))
  expect ann.obstacle(maths("8a", 11, 13)) is none
}

test "a new profile leaves the bookings as they are" {
  var ann = Person(substitute("ann"))
  ann.book(maths("7b", 9, 12))
  ann.update(Substitute { ..substitute("ann"), available: [hours(9, 18)] })
  expect ann.obstacle(maths("club", 15, 17)) is none
  expect ann.obstacle(maths("8a", 11, 13)) == :already_booked
}

test "a job in parts is one booking, which leaves the time between them free" {
  var ann = Person(substitute("ann"))
  ann.book(maths_in_parts("7b"))
  expect ann.bookings.size == 1 and ann.obstacle(maths("8a", 10, 12)) is none
  expect ann.obstacle(maths("8a", 11, 13)) == :already_booked
}

test "the parts that have ended outlast a release, each as a booking" {
  var ann = Person(substitute("ann"))
  ann.book(maths_in_parts("7b"))
  ann.release("7b", at(13))
  expect ann.booking_count() == 2 and ann.obstacle(maths("8a", 13, 16)) is none
  expect ann.obstacle(maths("8a", 12, 16)) == :already_booked
}
