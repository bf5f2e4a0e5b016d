import ./samples {
  accept, asked, at, back_out, decline, hours, maths, maths_in_parts, offer_id, substitute,
}

// A desk at 6:00, with ann and bob, who have both been offered 7b (9 to 12).
fn desk_with_7b() -> Desk {
  var desk = Desk()
  for name in ["ann", "bob"] { _ = desk.apply(at(6), :substitute(substitute(name))) }
  _ = desk.apply(at(6), :absence(Absence { job: maths("7b") }))
  desk
}

fn Desk.hear(edit self, take reply: Reply, now: Moment = at(7)) -> List<Message> {
  @apply(now, :replies([reply]))
}

test "ticks take an absence that nobody wants through its waves, and report it unfilled" {
  var desk = Desk()
  for name in ["ann", "bob"] { _ = desk.apply(at(6), :substitute(substitute(name))) }
  expect desk.next_wake() is none
  expect asked(desk.apply(at(7), :absence(Absence { job: maths("7b"), preferred: ["bob"] })))
    == ["bob"]
  expect desk.next_wake() == at(7, 10) and asked(desk.apply(at(7, 10), :tick)) == ["ann"]
  expect desk.next_wake() == at(7, 20) and desk.apply(at(7, 20), :tick) == []
  expect desk.next_wake() == at(9) and desk.apply(at(9), :tick).last() == :unfilled("7b")
  expect desk.next_wake() is none and desk.state("7b") == :unfilled
}

test "a confirmation withdraws its holder's overlapping offers, and canceling brings them back" {
  var desk = desk_with_7b()
  _ = desk.apply(at(6), :absence(Absence { job: maths("8a", 11, 13) }))
  expect desk.hear(accept("7b", "ann")) == [
    :confirmation(offer_id("7b", "ann")),
    :withdrawal(offer_id("7b", "bob"), :filled),
    :withdrawal(offer_id("8a", "ann"), :ineligible(:already_booked)),
  ]
  expect desk.apply(at(8), :cancel("7b"))
    == [:withdrawal(offer_id("7b", "ann"), :canceled), :offer(offer_id("8a", "ann", 2), at(11))]
}

test "someone who takes work elsewhere loses their offer" {
  var desk = desk_with_7b()
  to_ann = offer_id("7b", "ann")
  expect desk.apply(
    at(7),
    :substitute(Substitute { ..substitute("ann"), available: [hours(10, 16)] }),
  ) == [:withdrawal(to_ann, :ineligible(:not_available))]
  expect desk.hear(accept("7b", "ann"))
    == [:answer(to_ann, :withdrawn(:ineligible(:not_available)))]
}

test "backing out reopens the search before the deadline, and leaves it unfilled after" {
  var desk = desk_with_7b()
  _ = desk.hear(accept("7b", "ann"))
  expect asked(desk.hear(back_out("7b", "ann"), at(8))) == ["bob"]
  _ = desk.hear(accept("7b", "bob", 2), at(8))
  expect desk.hear(back_out("7b", "bob", 2), at(10)).last() == :unfilled("7b")
}

test "an absence that has begun is offered only if it has a later deadline" {
  var desk = desk_with_7b()
  _ = desk.apply(at(9), :tick)
  expect desk.apply(at(10), :absence(Absence { job: maths("8a") })) == [:unfilled("8a")]
  expect asked(desk.apply(at(10), :absence(Absence { job: maths("9c"), deadline: at(11) })))
    == ["ann", "bob"]
}

test "a reply from a stranger, or about nothing, is answered" {
  var desk = desk_with_7b()
  reply = each(accept("7b", "zed"), accept("nothing", "ann"))
  expect desk.hear(reply, at(6)) == [:answer(reply.offer, :no_such_offer)]
}

test "a repeated report or cancellation changes nothing" {
  var desk = desk_with_7b()
  expect desk.apply(at(6), :absence(Absence { job: maths("7b") })) == [] and desk == desk_with_7b()
  _ = desk.apply(at(7), :cancel("7b"))
  expect desk.apply(at(13), :cancel("7b")) == []
}

test "a canceled id can't be used again, and the same report only tells the office so" {
  var desk = desk_with_7b()
  _ = desk.apply(each(at(7), at(10)), :tick)
  _ = desk.apply(at(10), :cancel("7b"))
  before = copy desk
  expect desk.apply(at(10), :absence(Absence { job: maths("7b") })) == [:still_canceled("7b")]
  expect desk.apply(at(10), :absence(Absence { job: maths("7b", 11, 12) })) fails :id_in_use("7b")
  expect desk == before
}

test "a caller's mistake is refused, and changes nothing" {
  var desk = desk_with_7b()
  expect desk.apply(at(5), :tick) fails :time_went_back(_)
  expect desk.apply(at(7), :absence(Absence { job: maths("7b", 9, 10) })) fails :id_in_use("7b")
  expect desk.apply(
    at(7),
    :absence(Absence { job: maths("8a"), preferred: ["zed"] }),
  ) fails :unknown_substitute("zed")
  expect desk.apply(at(7), :cancel("8a")) fails :unknown_absence("8a")
  expect desk.apply(at(12), :cancel("7b")) fails :already_over("7b")
  expect desk == desk_with_7b()
}

test "of acceptances at the same instant, the one who was asked first wins" {
  var desk = desk_with_7b()
  _ = desk.apply(at(6), :absence(Absence { job: maths("8a", 13, 14), preferred: ["bob", "ann"] }))
  var replies: List<Reply> = [accept("8a", "ann"), accept("8a", "bob")]
  if each(false, true) { replies.reverse() }
  expect desk.apply(at(6), :replies(replies)) == [
    :confirmation(offer_id("8a", "bob")),
    :withdrawal(offer_id("8a", "ann"), :filled),
    :answer(offer_id("8a", "ann"), :withdrawn(:filled)),
  ]
}

test "when two people both accept two overlapping absences at once, each gets one" {
  var desk = desk_with_7b()
  _ = desk.apply(at(6), :absence(Absence { job: maths("1a", 11, 13) }))
  var left: List<Reply> = [
    accept("7b", "ann"),
    accept("7b", "bob"),
    accept("1a", "ann"),
    accept("1a", "bob"),
  ]
  var replies = List<Reply>()
  while not left.is_empty() { replies.push(left.remove(each(0..left.size))) }

  sent = desk.apply(at(7), :replies(replies))
  expect sent.has(:answer(offer_id("1a", "ann"), :withdrawn(:ineligible(:already_booked))))
  expect desk.state("7b") == :covered("ann") and desk.state("1a") == :covered("bob")
}

test "a yes and a no at the same instant count as a no" {
  var desk = desk_with_7b()
  _ = desk.apply(
    at(7),
    :replies([accept("7b", "ann"), each(decline("7b", "ann"), back_out("7b", "ann"))]),
  )
  expect desk.state("7b") == :searching
}

test "a holder who declines and backs out at the same instant isn't told that it's still theirs" {
  var desk = desk_with_7b()
  _ = desk.hear(accept("7b", "ann"))
  to_ann = offer_id("7b", "ann")
  expect desk.apply(at(8), :replies([decline("7b", "ann"), back_out("7b", "ann")])) == [
    :answer(to_ann, :backed_out),
    :holder_left(to_ann),
    :answer(to_ann, :backed_out),
    :offer(offer_id("7b", "bob", 2), at(9)),
  ]
}

test "a holder who names any other number is given the right one, and nothing changes" {
  var desk = desk_with_7b()
  for reply in [accept("7b", "bob"), back_out("7b", "bob"), accept("7b", "ann", 2)] {
    _ = desk.hear(reply)
  }

  now = each(at(7), at(10), at(12))
  _ = desk.apply(now, :tick)
  before = copy desk
  offer = offer_id("7b", "ann", each(Int.min_value(), 0, 1, 3, Int.max_value()))
  expect desk.hear(Reply { offer, choice: each(Choice.all) }, now)
    == [:answer(offer, :yours_under(2))]
  expect desk == before
}

test "a holder who stops being suitable keeps the booking, and the office is told once" {
  var desk = desk_with_7b()
  _ = desk.hear(accept("7b", "ann"))
  unqualified = Event.substitute(Substitute { ..substitute("ann"), qualifications: [] })
  expect desk.apply(at(8), unqualified) == [:holder_in_doubt("7b", "ann", :not_qualified)]
  expect desk.apply(at(8), unqualified) == [] and desk.state("7b") == :covered("ann")

  expect desk.apply(at(8), :substitute(substitute("ann"))) == []
  expect desk.apply(at(12), unqualified) == []
}

test "the office hears of a holder's lost qualification, even after a doubt about their time" {
  var desk = desk_with_7b()
  _ = desk.hear(accept("7b", "ann"))
  busy = Substitute { ..substitute("ann"), available: [] }
  expect desk.apply(at(7), :substitute(busy)) == [:holder_in_doubt("7b", "ann", :not_available)]
  expect desk.apply(at(8), :substitute(Substitute { ..busy, qualifications: [] }))
    == [:holder_in_doubt("7b", "ann", :not_qualified)]
}

test "people who are freed at the same instant, and rank alike, are asked in order of name" {
  var desk = desk_with_7b()
  _ = desk.apply(at(6), :absence(Absence { job: maths("8a") }))
  _ = desk.apply(at(6), :replies([accept("7b", "ann"), accept("8a", "bob")]))
  expect desk.apply(at(6), :absence(Absence { job: maths("9c") })) == []

  sent = desk.apply(at(7), :replies([back_out("8a", "bob"), back_out("7b", "ann")]))
  expect asked(sent.filter(message => message is :offer(id, _) and id.absence == "9c"))
    == ["ann", "bob"]
}

test "of two people who are freed at the same instant, the preferred one wins a tie" {
  var desk = desk_with_7b()
  _ = desk.apply(at(6), :absence(Absence { job: maths("8a") }))
  _ = desk.apply(at(6), :replies([accept("7b", "ann"), accept("8a", "bob")]))
  expect desk.apply(at(6), :absence(Absence { job: maths("9c"), preferred: ["bob"] })) == []

  _ = desk.apply(at(7), :replies([back_out("7b", "ann"), back_out("8a", "bob")]))
  _ = desk.apply(at(8), :replies([accept("9c", "ann"), accept("9c", "bob")]))
  expect desk.state("9c") == :covered("bob")
}

const in_parts = Absence { job: maths_in_parts("7b") }

// A desk at 6:00, with ann and bob, who have both been offered all three parts of 7b until 7:30.
fn desk_with_whole() -> Desk {
  var desk = Desk()
  for name in ["ann", "bob"] { _ = desk.apply(at(6), :substitute(substitute(name))) }
  _ = desk.apply(at(6), :absence(in_parts))
  desk
}

test "lost time counts from this very instant, and not between parts" {
  var desk = desk_with_whole()
  _ = desk.hear(accept("7b", "ann"))
  (lost, is_warned) = each(
    (Span { start: at(9), end: at(9, 30) }, false),
    (Span { start: at(9), end: at(9, 30) + 1us }, true),
    (hours(10, 12), false),
    (Span { start: at(10) - 1us, end: at(12) }, true),
    (Span { start: at(10), end: at(12) + 1us }, true),
  )
  before = Span { start: at(8), end: lost.start }
  after = Span { start: lost.end, end: at(16) }
  sent = desk.apply(
    at(9, 30),
    :substitute(Substitute { ..substitute("ann"), available: [after, before] }),
  )
  expect sent == if is_warned { [:holder_in_doubt("7b", "ann", :not_available)] } else { [] }
}

test "a whole's deadline is halfway to its start, rounded down, unless it's given one" {
  var desk = Desk()
  _ = desk.apply(at(6), :substitute(substitute("ann")))
  (deadline, expected) = each<(Moment?, Moment)>((none, at(8)), (at(9), at(9)))
  expect desk.apply(at(7) + 1us, :absence(Absence { ..in_parts, deadline }))
    == [:offer(offer_id("7b", "ann"), expected)]
}

test "a repeated report of a whole doesn't move its deadline" {
  var desk = desk_with_whole()
  expect desk.apply(at(7), :absence(in_parts)) == [] and desk.vacancies["7b"].closes == at(7, 30)
}

test "a caller can read each part's times and outcome" {
  var desk = desk_with_whole()
  expect desk.state("7b/2") == :searching and desk.state("7b/4") is none
  _ = desk.hear(accept("7b", "bob"))
  expect desk.outcomes() == [
    Outcome { id: "7b/1", span: hours(9, 10), state: :covered("bob") },
    Outcome { id: "7b/2", span: hours(12, 13), state: :covered("bob") },
    Outcome { id: "7b/3", span: hours(15, 16), state: :covered("bob") },
  ]
}

test "an acceptance of a whole that's ahead of a late tick hears of the split too" {
  var desk = desk_with_whole()
  expect desk.hear(accept("7b", "ann"), at(7, 30))[..3] == [
    :answer(offer_id("7b", "ann"), :withdrawn(:split)),
    :withdrawal(offer_id("7b", "bob"), :split),
    :split("7b"),
  ]
  expect desk.state("7b") == :split and desk.state("7b/1") == :searching
}

test "a whole that's reported late is split at once, and its parts keep its preferred people" {
  var desk = Desk()
  for name in ["ann", "bob"] { _ = desk.apply(at(6), :substitute(substitute(name))) }
  expect desk.apply(at(12), :absence(Absence { ..in_parts, preferred: ["bob"] }))
    == [:split("7b"), :unfilled("7b/1"), :unfilled("7b/2"), :offer(offer_id("7b/3", "bob"), at(15))]
}

test "a whole that nobody can take is split as it's reported, and stays so" {
  var desk = Desk()
  expect desk.apply(at(6), :absence(in_parts)) == [:split("7b")]
  expect asked(desk.apply(at(6), :substitute(substitute("ann")))) == ["ann", "ann", "ann"]
  expect desk.apply(at(6), :absence(in_parts)) == [] and desk.state("7b") == :split
}

test "a part can't be reported by itself, even after the split" {
  var desk = desk_with_whole()
  _ = desk.apply(at(8), :tick)
  expect desk.apply(at(8), :absence(Absence { job: maths("7b/1", 9, 10) })) fails :id_in_use("7b/1")
}

fn Desk.states(self) -> List<State> { @outcomes().map(outcome => outcome.state) }

test "backing out of a whole restarts its waves before its deadline, and splits it from then on" {
  var desk = desk_with_whole()
  _ = desk.hear(accept("7b", "ann"))
  expect desk.hear(back_out("7b", "ann"), at(7, 30) - 1us)[2..]
    == [:offer(offer_id("7b", "bob", 2), at(7, 30))]
  _ = desk.hear(accept("7b", "bob", 2), at(7, 30) - 1us)
  expect desk.hear(back_out("7b", "bob", 2), at(7, 30))[2] == :split("7b")
  expect desk.states() == [:searching, :searching, :searching]
}

test "a holder keeps a part from the instant that it ends" {
  var desk = desk_with_whole()
  _ = desk.hear(accept("7b", "ann"))
  (now, second) = each<(Moment, State)>((at(13) - 1us, :unfilled), (at(13), :covered("ann")))
  _ = desk.hear(back_out("7b", "ann"), now)
  expect desk.states() == [:covered("ann"), second, :searching] and desk.state("7b/2") == second
}

test "nobody is offered the time of a part that they kept" {
  var desk = desk_with_whole()
  _ = desk.hear(accept("7b", "ann"))
  _ = desk.apply(at(7), :absence(Absence { job: maths("8a"), deadline: at(12) }))
  sent = desk.hear(back_out("7b", "ann"), at(10))
  expect not sent.any(message => message is :offer(id, _) and id.absence == "8a")
}

test "it's too late to back out of a whole once its last part has ended" {
  var desk = desk_with_whole()
  _ = desk.hear(accept("7b", "ann"))
  expect desk.hear(back_out("7b", "ann"), at(16)) == [:answer(offer_id("7b", "ann"), :already_over)]
  expect desk.states().all(state => state == :covered("ann"))
}

test "a whole can't be canceled once its last part has ended, unless that's a repeat" {
  var desk = desk_with_whole()
  _ = desk.apply(each(at(7), at(8)), :tick)
  expect desk.apply(at(16), :cancel("7b")) fails :already_over("7b")
  _ = desk.apply(at(8), :cancel("7b"))
  expect desk.apply(at(16), :cancel("7b")) == []
  expect desk.states() == [:canceled, :canceled, :canceled]
  expect desk.apply(at(16), :absence(in_parts)) == [:still_canceled("7b")]
}

test "a part that its holder kept can't be canceled, nor one whose whole was never split" {
  var desk = desk_with_whole()
  _ = desk.hear(accept("7b", "ann"))
  _ = desk.apply(at(10), :cancel("7b"))
  expect desk.apply(at(10), :cancel("7b/1")) fails :already_over("7b/1")
  expect desk.apply(at(10), :cancel("7b/2")) fails :not_split("7b/2")
}

test "canceling a split whole frees the holders of its parts for other work" {
  var desk = desk_with_whole()
  _ = desk.apply(at(8), :tick)
  _ = desk.apply(at(8), :replies([accept("7b/2", "bob"), accept("7b/3", "ann")]))
  expect desk.apply(at(8), :absence(Absence { job: maths("8a", 12, 16) })) == []
  expect asked(desk.apply(at(8), :cancel("7b"))) == ["ann", "bob"]
}

test "a part that ends before a late tick is reported unfilled, even if its whole is canceled" {
  var desk = desk_with_whole()
  expect desk.apply(at(10), :cancel("7b"))[2..] == [:unfilled("7b/1")]
  expect desk.states() == [:unfilled, :canceled, :canceled]
}

test "a whole's holder who names a part is told what they hold, and nobody else is" {
  var desk = desk_with_whole()
  _ = desk.hear(accept("7b", "ann"))
  now = each(at(7), at(10), at(16) - 1us)
  _ = desk.apply(now, :tick)
  before = copy desk
  offer = offer_id(each("7b/1", "7b/3"), "ann", each(1, 2))
  expect desk.hear(Reply { offer, choice: each(Choice.all) }, now)
    == [:answer(offer, :yours_instead(["7b"]))]
  expect desk.hear(accept("7b/3", "bob"), now) == [:answer(offer_id("7b/3", "bob"), :no_such_offer)]
  expect desk == before
  expect desk.hear(Reply { offer, choice: :back_out }, at(16)) == [:answer(offer, :no_such_offer)]
}

test "someone who names the whole is told of the parts that they hold, until those end" {
  var desk = desk_with_whole()
  _ = desk.apply(at(8), :tick)
  _ = desk.apply(at(8), :replies([accept("7b/3", "ann"), accept("7b/1", "ann")]))
  (now, answer) = each<(Moment, Answer)>(
    (at(9), :yours_instead(["7b/1", "7b/3"])),
    (at(10), :yours_instead(["7b/3"])),
    (at(16), :withdrawn(:split)),
  )
  expect desk.hear(back_out("7b", "ann"), now)[0] == :answer(offer_id("7b", "ann"), answer)
  expect desk.state("7b/1") == :covered("ann") and desk.state("7b/3") == :covered("ann")
}

test "naming the wrong one is judged after all of the instant's replies" {
  var desk = desk_with_whole()
  to_part = offer_id("7b/2", "ann")
  expect desk.apply(at(7), :replies([back_out("7b/2", "ann"), accept("7b", "ann")]))
    .has(:answer(to_part, :yours_instead(["7b"])))
  expect desk.apply(at(8), :replies([back_out("7b/2", "ann"), back_out("7b", "ann")]))
    .has(:answer(to_part, :no_such_offer))
  expect desk.apply(at(8), :replies([back_out("7b", "ann"), accept("7b/2", "ann")]))
    .has(:answer(offer_id("7b", "ann"), :yours_instead(["7b/2"])))
}

test "someone who names an ended part that they kept hears that it's over" {
  var desk = desk_with_whole()
  _ = desk.hear(accept("7b", "ann"))
  _ = desk.apply(at(10), each<Event>(:cancel("7b"), :replies([back_out("7b", "ann")])))
  expect desk.hear(back_out("7b/1", "ann"), at(10))
    == [:answer(offer_id("7b/1", "ann"), :already_over)]
  expect desk.state("7b/1") == :covered("ann")
}

test "a booking stops the waves, and withdraws its person's overlapping offers" {
  var desk = desk_with_7b()
  _ = desk.apply(at(6), :absence(Absence { job: maths("8a", 11, 13), preferred: ["bob"] }))
  expect desk.apply(at(6), :book("8a", "ann")) == [
    :confirmation(offer_id("8a", "ann")),
    :withdrawal(offer_id("8a", "bob"), :filled),
    :withdrawal(offer_id("7b", "ann"), :ineligible(:already_booked)),
  ]
  expect desk.apply(at(11), :tick)
    == [:withdrawal(offer_id("7b", "bob"), :expired), :unfilled("7b")]
}

test "someone who was booked ranks behind those with fewer bookings" {
  var desk = desk_with_7b()
  _ = desk.apply(at(6), :book("7b", "ann"))
  expect asked(desk.apply(at(6), :absence(Absence { job: maths("8a", 13, 14) }))) == ["bob", "ann"]
}

test "someone who backed out can be booked, and a repeat of that reply doesn't undo it" {
  var desk = desk_with_7b()
  for reply in [accept("7b", "ann"), back_out("7b", "ann")] { _ = desk.hear(reply) }
  expect desk.apply(at(7), :book("7b", "ann"))[0] == :confirmation(offer_id("7b", "ann", 2))
  expect desk.hear(back_out("7b", "ann")) == [:answer(offer_id("7b", "ann"), :yours_under(2))]
  expect asked(desk.hear(back_out("7b", "ann", 2))) == ["bob"]
}

test "a booking works until the last instant, and ahead of a late tick it takes the open offer" {
  var desk = desk_with_7b()
  expect desk.apply(at(12), :book("7b", "ann")) fails :cannot_book("7b", "ann", :over)
  expect desk.apply(at(12) - 1us, :book("7b", "ann"))
    == [:confirmation(offer_id("7b", "ann")), :withdrawal(offer_id("7b", "bob"), :filled)]
}

test "booking the holder changes nothing, even after the end or once they're unqualified" {
  var desk = desk_with_7b()
  _ = desk.apply(at(7), each<Event>(:book("7b", "ann"), :replies([accept("7b", "ann")])))
  now = each(at(7), at(13))
  _ = desk.apply(now, each<Event>(:tick, :substitute(Substitute { name: "ann" })))
  before = copy desk
  expect desk.apply(now, :book("7b", "ann")) == [] and desk == before
}

test "a booking can't displace a holder, or go to someone who isn't qualified and free" {
  var desk = desk_with_7b()
  _ = desk.hear(accept("7b", "ann"))
  for job in [maths("8a", 11, 13), maths("9c", 15, 17), Job { ..maths("art"), needs: ["art"] }] {
    _ = desk.apply(at(7), :absence(Absence { job }))
  }

  before = copy desk
  expect desk.apply(at(8), :book("7b", "bob")) fails :cannot_book(_, _, :held_by("ann"))
  expect desk.apply(at(8), :book("8a", "ann")) fails :cannot_book(
    _,
    _,
    :ineligible(:already_booked),
  )
  expect desk.apply(at(8), :book("9c", "bob")) fails :cannot_book(_, _, :ineligible(:not_available))
  expect desk.apply(at(8), :book("art", "bob")) fails :cannot_book(
    _,
    _,
    :ineligible(:not_qualified),
  )
  expect desk == before
}

test "a whole can be booked only before its split, and a part only after it" {
  var desk = desk_with_whole()
  expect desk.apply(at(7), :book("7b/2", "ann")) fails :cannot_book(_, _, :not_split)
  _ = desk.apply(at(8), :tick)
  expect desk.apply(at(8), :book("7b", "ann")) fails :cannot_book(_, _, :split)
  expect desk.apply(at(10), :book("7b/1", "ann")) fails :cannot_book(_, _, :over)
  _ = desk.apply(at(10), :book("7b/2", "ann"))
  expect desk.states() == [:unfilled, :covered("ann"), :searching]
}

test "ahead of a late tick, a whole can be booked until one of its parts has ended" {
  var desk = desk_with_whole()
  expect desk.apply(at(10), :book("7b", "ann")) fails :cannot_book(_, _, :part_ended)
  _ = desk.apply(at(10) - 1us, :book("7b", "ann"))
  expect desk.states().all(state => state == :covered("ann"))
}

fn Desk.why_not_ann(edit self, id: Str, now: Moment) -> Text {
  _ = @apply(now, :book(id, "ann")) catch problem { return "{problem}" }
  "she was booked"
}

test "a whole that a late tick has left unsplit isn't said to be split" {
  var desk = Desk()
  for name in ["ann", "bob"] {
    _ = desk.apply(at(0), :substitute(Substitute { name, available: [hours(0, 15)] }))
  }

  job = Job.in_parts("w", [hours(8, 9), hours(10, 11), hours(12, 13)])
  _ = desk.apply(at(0), :absence(Absence { job, preferred: ["ann"] }))
  expect desk.why_not_ann("w", at(9)) == "ann can't be booked for w, as one of its parts has ended"
  expect desk.why_not_ann("w/3", at(9))
    == "ann can't be booked for w/3, as its absence hasn't been split"
  expect desk.why_not_ann("w", at(13)) == "ann can't be booked for w, as it's over"

  var sooner = copy desk
  expect sooner.apply(at(8, 59), :book("w", "ann")) == [:confirmation(offer_id("w", "ann"))]

  _ = desk.apply(at(9), :tick)
  expect desk.why_not_ann("w", at(9)) == "ann can't be booked for w, as it was split into parts"
  expect desk.apply(at(9), :book("w/3", "ann")) == [:confirmation(offer_id("w/3", "ann"))]
}

test "someone who was booked for a whole splits it by backing out after its deadline" {
  var desk = desk_with_whole()
  _ = desk.apply(at(7), :book("7b", "ann"))
  expect desk.hear(back_out("7b", "ann"), at(10))[2] == :split("7b")
  expect desk.states() == [:covered("ann"), :searching, :searching]
}

test "a part that's held with its whole, or that its holder kept, is already theirs" {
  var desk = desk_with_whole()
  _ = desk.hear(accept("7b", "ann"))
  _ = desk.apply(at(10), each<Event>(:tick, :cancel("7b"), :replies([back_out("7b", "ann")])))
  before = copy desk
  expect desk.apply(at(10), :book("7b/1", "bob")) fails :cannot_book(_, _, :held_by("ann"))
  expect desk.apply(at(10), :book("7b/1", "ann")) == [] and desk == before
}

test "nobody can be booked for a canceled whole, or for its parts" {
  var desk = desk_with_whole()
  _ = desk.apply(each(at(7), at(8)), :tick)
  _ = desk.apply(at(8), :cancel("7b"))
  expect desk.apply(at(8), :book(each("7b", "7b/2"), "ann")) fails :cannot_book(_, _, :canceled)
}
