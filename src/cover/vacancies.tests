import ./samples { accept, asked, at, back_out, decline, maths, offer_id, roster_of, substitute }

const to_ann = offer_id("7b", "ann")
const to_bob = offer_id("7b", "bob")

// An absence from 9 to 12, which has been offered to ann and bob.
fn offered() -> Vacancy {
  var vacancy = Vacancy(Absence { job: maths("7b") }, at(7))
  for name in ["ann", "bob"] { _ = vacancy.ask(Person(substitute(name))) }
  vacancy
}

// Handles a reply from someone who has no other bookings.
fn Vacancy.hear(edit self, reply: Reply, now: Moment = at(7)) -> List<Message> {
  var person = Person(substitute(reply.offer.person))
  @handle(reply, edit person, now)
}

test "an acceptance books its sender, and withdraws the other offers" {
  var vacancy = offered(), bob = Person(substitute("bob"))
  expect vacancy.handle(accept("7b", "bob"), edit bob, at(7))
    == [:confirmation(to_bob), :withdrawal(to_ann, :filled)]
  expect vacancy.state == :covered("bob") and bob.bookings.keys() == ["7b"]
}

test "a late or repeated reply is answered, and changes nothing" {
  var vacancy = offered()
  _ = vacancy.hear(accept("7b", "bob"))
  before = copy vacancy
  expect vacancy.hear(accept("7b", "ann")) == [:answer(to_ann, :withdrawn(:filled))]
  expect vacancy.hear(accept("7b", "bob")) == [:answer(to_bob, :already_yours)]
  expect vacancy.hear(decline("7b", "bob")) == [:answer(to_bob, :already_yours)]
  expect vacancy == before
}

test "declining is final" {
  var vacancy = offered()
  expect vacancy.hear(decline("7b", "ann")) == [:answer(to_ann, :declined)]
  expect vacancy.hear(accept("7b", "ann")) == [:answer(to_ann, :declined)]
  expect not vacancy.may_ask(Person(substitute("ann")))
}

test "an offer that was never made can't be accepted" {
  var vacancy = offered()
  reply = each(accept("7b", "cat"), accept("7b", "ann", 0), accept("7b", "ann", 2))
  expect vacancy.hear(reply) == [:answer(reply.offer, :no_such_offer)]
  expect vacancy == offered()
}

test "someone who took other work can't accept, and only a new offer lets them in again" {
  var vacancy = offered(), ann = Person(substitute("ann"))
  ann.book(maths("8a", 11, 13))
  expect vacancy.handle(accept("7b", "ann"), edit ann, at(7))
    == [:answer(to_ann, :withdrawn(:ineligible(:already_booked)))]

  ann.release("8a", at(7))
  expect vacancy.ask(ann) == :offer(offer_id("7b", "ann", 2), at(9))
  expect vacancy.hear(accept("7b", "ann")) == [:answer(to_ann, :replaced)]
  expect vacancy.hear(accept("7b", "ann", 2))[0] == :confirmation(offer_id("7b", "ann", 2))
}

test "at its deadline an absence is unfilled, and it's too late to accept" {
  var vacancy = offered()
  expect vacancy.expire(at(9) - 1us) == []
  expect vacancy.hear(accept("7b", "ann"), at(9)) == [:answer(to_ann, :withdrawn(:expired))]
  expect vacancy.expire(at(9)) == [:withdrawal(to_bob, :expired), :unfilled("7b")]
  expect vacancy.state == :unfilled and vacancy.expire(at(10)) == []
}

test "a holder who backs out is freed, and a repeat of their acceptance doesn't book them again" {
  var vacancy = offered(), bob = Person(substitute("bob"))
  _ = vacancy.handle(accept("7b", "bob"), edit bob, at(7))
  expect vacancy.handle(back_out("7b", "bob"), edit bob, at(8))
    == [:answer(to_bob, :backed_out), :holder_left(to_bob)]
  expect vacancy.hear(accept("7b", "bob")) == [:answer(to_bob, :backed_out)]
  expect vacancy.state == :searching and bob.bookings.is_empty()
  expect vacancy.may_ask(Person(substitute("ann"))) and not vacancy.may_ask(bob)
}

test "only the holder can back out, and not once the absence is over" {
  var vacancy = offered()
  _ = vacancy.hear(accept("7b", "bob"))
  expect vacancy.hear(back_out("7b", "ann")) == [:answer(to_ann, :withdrawn(:filled))]
  expect vacancy.hear(back_out("7b", "bob"), at(12)) == [:answer(to_bob, :already_over)]
  expect vacancy.state == :covered("bob")
}

test "backing out overtakes an acceptance that's still on its way" {
  var vacancy = offered()
  expect vacancy.hear(back_out("7b", "ann")) == [:answer(to_ann, :declined)]
  expect vacancy.hear(accept("7b", "ann")) == [:answer(to_ann, :declined)]
}

test "canceling withdraws the open offers" {
  var vacancy = offered(), roster: Roster = Map()
  expect vacancy.cancel(edit roster, at(8))
    == [:withdrawal(to_ann, :canceled), :withdrawal(to_bob, :canceled)]
  expect vacancy.state == :canceled and vacancy.cancel(edit roster, at(8)) == []
}

test "canceling frees the holder" {
  var vacancy = offered(), roster: Roster = Map()
  roster["bob"] = Person(substitute("bob"))
  _ = vacancy.handle(accept("7b", "bob"), edit roster["bob"], at(7))
  expect vacancy.cancel(edit roster, at(8)) == [:withdrawal(to_bob, :canceled)]
  expect roster["bob"].bookings.is_empty()
  expect vacancy.hear(accept("7b", "bob")) == [:answer(to_bob, :withdrawn(:canceled))]
}

test "a booking takes the number of an open offer, and withdraws the others" {
  var vacancy = offered(), bob = Person(substitute("bob"))
  expect vacancy.book(edit bob) == [:confirmation(to_bob), :withdrawal(to_ann, :filled)]
  expect vacancy.state == :covered("bob") and bob.bookings.keys() == ["7b"]
}

test "someone who was never asked is booked under number 1" {
  var vacancy = offered(), dan = Person(substitute("dan"))
  expect vacancy.book(edit dan) == [
    :confirmation(offer_id("7b", "dan")),
    :withdrawal(to_ann, :filled),
    :withdrawal(to_bob, :filled),
  ]
}

test "someone whose offer has ended, in any way, is booked under their next number" {
  var vacancy = offered(), ann = Person(substitute("ann"))
  replies = each<List<Reply>>(
    [decline("7b", "ann")],
    [accept("7b", "ann"), back_out("7b", "ann")],
    [accept("7b", "bob"), back_out("7b", "bob")],
    [],
  )
  for reply in replies { _ = vacancy.hear(reply) }
  _ = vacancy.expire(at(9))
  expect vacancy.book(edit ann) == [:confirmation(offer_id("7b", "ann", 2))]
  expect vacancy.state == :covered("ann")
}

const small_groups = Policy { groups: [2] }

fn five_people() -> Roster { roster_of(["ann", "bob", "cat", "dan", "eve"]) }

// Moves the search on, and returns the people who were asked.
fn Vacancy.ask_at(edit self, now: Moment) -> List<Text> {
  asked(@advance(now, five_people(), [], small_groups))
}

test "each wave goes out as the last one's time runs out, and earlier offers stay open" {
  var vacancy = Vacancy(Absence { job: maths("7b"), preferred: ["dan", "dan"] }, at(7))
  expect vacancy.ask_at(at(7)) == ["dan"]
  expect vacancy.ask_at(at(7, 10) - 1us) == []
  expect vacancy.ask_at(at(7, 10)) == ["ann", "bob"]
  expect vacancy.ask_at(at(7, 20)) == ["cat", "eve"]
  expect vacancy.ask_at(at(8)) == []
  expect vacancy.hear(accept("7b", "dan"), at(8))[0] == :confirmation(offer_id("7b", "dan"))
}

test "a wave gets its full time even if it's sent late" {
  var vacancy = Vacancy(Absence { job: maths("7b"), preferred: ["dan"] }, at(7))
  _ = vacancy.ask_at(at(7))
  expect vacancy.ask_at(at(8)) == ["ann", "bob"]
  expect vacancy.wave?.ends == at(8, 10)
}

test "nobody waits for a wave that's empty, or that everyone has declined" {
  var vacancy = Vacancy(Absence { job: maths("7b") }, at(7))
  expect vacancy.ask_at(at(7)) == ["ann", "bob"]
  _ = vacancy.hear(decline("7b", "ann"))
  expect vacancy.ask_at(at(7, 1)) == []
  _ = vacancy.hear(decline("7b", "bob"))
  expect vacancy.ask_at(at(7, 2)) == ["cat", "dan", "eve"]
}

test "after a holder backs out, the waves start again without those who said no" {
  var vacancy = Vacancy(Absence { job: maths("7b"), preferred: ["ann", "bob", "cat"] }, at(7))
  _ = vacancy.ask_at(at(7))
  for reply in [decline("7b", "ann"), accept("7b", "bob"), back_out("7b", "bob")] {
    _ = vacancy.hear(reply)
  }

  expect vacancy.advance(at(8), five_people(), [], small_groups)
    == [:offer(offer_id("7b", "cat", 2), at(9))]
}

test "an offer follows its person's bookings" {
  var vacancy = Vacancy(Absence { job: maths("7b") }, at(7)), roster = roster_of(["ann"])
  _ = vacancy.advance(at(7), roster, [], small_groups)
  roster["ann"].book(maths("8a"))
  expect vacancy.advance(at(7, 1), roster, ["ann"], small_groups)
    == [:withdrawal(to_ann, :ineligible(:already_booked))]

  roster["ann"].release("8a", at(7))
  expect vacancy.advance(at(7, 2), roster, ["ann"], small_groups)
    == [:offer(offer_id("7b", "ann", 2), at(9))]
}
