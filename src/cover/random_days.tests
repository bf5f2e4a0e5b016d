// Plays random days, and checks the rules in NOTES.md as an outsider would: from the events that go
// in and the messages that come out. It keeps its own records in whole hours, and shares no logic
// with the library.
import random
import ./desk { Desk, Event, Outcome }
import ./jobs { Job }
import ./messages { Answer, Choice, Message, OfferId, Reason, Reply }
import ./roster { Obstacle, Substitute }
import ./samples { asked, at, hours }
import ./vacancies { Absence, State }
import ./waves { GroupSize, Policy }

const names: List<Text> = ["ann", "bob", "cat", "dan", "eve"]
const subjects: List<Text> = ["maths", "art"]

data Teacher { subjects: List<Text>, free_hours: List<Int> }

data Wave { number: Int, ends: Moment, asked: List<Text> }

data Part { id: Text, start: Int, end: Int }

data Lesson {
  subject: Text,
  start: Int,
  end: Int,
  deadline: Moment,
  preferred: List<Text>,
  search_began: Moment,
  parts: List<Part> = [],
  wave: Wave? = none,
  holder: Text? = none,
  is_closed: Bool = false,
  is_canceled: Bool = false,
  said_no: List<Text> = [],
}

data Day {
  policy: Policy,
  is_punctual: Bool,  // Whether each tick comes as soon as the desk asks for it.
  has_wholes: Bool,
  desk: Desk,
  now: Moment = at(6),
  teachers: Map<Text, Teacher> = Map(),
  lessons: Map<Text, Lesson> = Map(),
  kept: List<(Text, Part)> = [],  // Each part that had ended when this person lost its whole.
  reports: List<Absence> = [],
  offered: List<OfferId> = [],
  open: List<OfferId> = [],
  ended: Map<OfferId, Answer> = Map(),  // How each offer that's neither open nor held came to end.
  heard: List<Reply> = [],
  doubts: List<(Text, Obstacle)> = [],  // What the office is yet to be warned of, by lesson.
  unanswered: List<Reply> = [],
  booking: OfferId? = none,  // The confirmation that the office's booking has yet to bring.
}

fn Lesson.needs_cover(self) -> Bool { @holder is none and not @is_closed }

fn Lesson.hours(self) -> List<Int> {
  List.filled_by(@end - @start, i => @start + i).filter(hour => {
    @parts.is_empty() or @parts.any(part => part.start <= hour < part.end)
  })
}

// What the office has to be warned of, if this is what's now known about this person.
fn Day.doubts_about(self, name: Text, teacher: Teacher) -> List<(Text, Obstacle)> {
  var found = List<(Text, Obstacle)>()
  for id, lesson in @lessons {
    hours_left = lesson.hours().filter(hour => @now < at(hour + 1))
    if lesson.holder != name or hours_left.is_empty() { continue }

    was = @teachers[name]
    if was.subjects.has(lesson.subject) and not teacher.subjects.has(lesson.subject) {
      found.push((id, :not_qualified))
    }

    if hours_left.any(hour => was.free_hours.has(hour) and not teacher.free_hours.has(hour)) {
      found.push((id, :not_available))
    }
  }

  found
}

fn Day.obstacle(self, name: Text, id: Text) -> Obstacle? {
  if not @teachers[name].subjects.has(@lessons[id].subject) { return :not_qualified }
  if @lessons[id].hours().any(hour => not @teachers[name].free_hours.has(hour)) {
    return :not_available
  }

  for hour in @lessons[id].hours() {
    if @lessons.any((_, other) => other.holder == name and other.hours().has(hour))
        or @kept.any(((keeper, part)) => keeper == name and part.start <= hour < part.end) {
      return :already_booked
    }
  }

  none
}

fn Day.is_fit(self, name: Text, id: Text) -> Bool { @obstacle(name, id) is none }

fn Day.apply(edit self, event: Event) {
  replies = if event is :replies(all) { copy all } else { List<Reply>() }
  sent = @desk.apply(@now, event)
  expect sent.count(message => message is :confirmation(_) | :answer(_, _))
    == if @booking is none { replies.size } else { 1 }

  @unanswered = replies
  for message in sent {
    if message is :confirmation(id) and @booking == id {
      @observe_booking(id)
      continue
    }

    if message is :confirmation(id) | :answer(id, _) {
      reply = @take_reply(id)
      if other_win(sent, id) is some(won) {
        expect message == :answer(id, :yours_under(won.number))
      } else if message is :answer(_, :yours_instead(_)) {
        expect not @open.has(id)  // The rest can only be judged once the call is over.
      } else if message is :answer(_, :already_over) and not @lessons.has(id.absence) {
        expect not @offered.has(id)
      } else {
        expect message == @response_to(reply)
      }

      expect @unanswered.all(other => not @goes_before(other, reply))
    }

    @observe(message, event, replies)
  }

  // Whoever replied is told that they hold the absence just if they do, once the call is over.
  for message in sent {
    if message is :confirmation(id) | :answer(id, _) {
      says_yours =
        message is :confirmation(_) | :answer(_, :already_yours | :yours_under(_) | :already_over)
      expect says_yours == (@holder(id.absence) == id.person)
      if @keeper(id.absence) == id.person { expect message == :answer(id, :already_over) }

      others = @held_instead(id)
      expect (message is :answer(_, :yours_instead(_))) == not others.is_empty()
      if message is :answer(_, :yours_instead(listed)) { expect listed == others }
    }
  }

  @check_rows()
  for id, lesson in @lessons { @check_lesson(id, lesson) }
  for id in @lessons.keys() {
    just_asked = asked(sent.filter(message => message is :offer(offer, _) and offer.absence == id))
    expect just_asked == @due_offers(id, just_asked)
  }

  expect @desk.next_wake()
    == @lessons
      .filter_map((_, lesson) => if lesson.needs_cover() { lesson.wave?.ends } else { none })
      .min()
}

fn Day.keeper(self, id: Text) -> Text? { @kept.first_where(((_, part)) => part.id == id)?.0 }

fn Day.holder(self, id: Text) -> Text? {
  if @lessons.get(id) is some(lesson) { lesson.holder } else { @keeper(id) }
}

// The whole of this part, or the parts of this whole, that its person holds and that aren't over.
fn Day.held_instead(self, id: OfferId) -> List<Text> {
  @lessons.keys().filter(other => {
    (other.starts_with("{id.absence}/") or id.absence.starts_with("{other}/"))
      and @lessons[other].holder == id.person
      and @now < at(@lessons[other].end)
  })
}

fn Lesson.state(self) -> State {
  if @holder is some(name) { return :covered(name) }
  if @is_canceled { :canceled } else if @is_closed { :unfilled } else { :searching }
}

// No part is lost or doubled.
fn Day.check_rows(self) {
  var rows = List<Outcome>()
  for id, lesson in @lessons {
    if lesson.parts.is_empty() and not id.contains("/") {
      rows.push(Outcome { id, span: hours(lesson.start, lesson.end), state: lesson.state() })
    }

    for part in lesson.parts {
      state: State = if @keeper(part.id) is some(name) {
        :covered(name)
      } else {
        (@lessons.get(part.id) else lesson).state()
      }

      rows.push(Outcome { id: part.id, span: hours(part.start, part.end), state })
    }
  }

  expect @desk.outcomes() == rows and rows.all(row => @desk.state(row.id) == row.state)
}

// Gives a whole's ended parts to its holder, who is about to lose it.
fn Day.keep_ended(edit self, id: Text, name: Text) {
  for part in copy @lessons[id].parts {
    if at(part.end) <= @now { @kept.push((name, part)) }
  }
}

fn Day.open_part(edit self, whole: Text, part: Part) {
  expect not @lessons.has(part.id)
  @lessons[part.id] = Lesson {
    subject: @lessons[whole].subject,
    start: part.start,
    end: part.end,
    deadline: at(part.start),
    preferred: @lessons[whole].preferred,
    search_began: @now,
  }
}

// The reply that a response about this offer is for.
fn Day.take_reply(edit self, offer: OfferId) -> Reply {
  for choice in [Choice.back_out, :decline, :accept] {
    if @unanswered.find(Reply { offer, choice }) is some(at) { return @unanswered.remove(at) }
  }

  panic("a response that nobody asked for")
}

// A no goes first. Acceptances of open offers go by deadline, then id, then who was asked first.
fn Day.goes_before(self, first: Reply, second: Reply) -> Bool {
  if second.choice is not :accept {
    return first.choice is :back_out and second.choice is :decline
  }

  if first.choice is not :accept { return true }

  (a, b) = (first.offer, second.offer)
  a_asked = @open.find(a) else return false
  b_asked = @open.find(b) else return false
  (@lessons[a.absence].deadline, a.absence[..], a_asked)
    < (@lessons[b.absence].deadline, b.absence[..], b_asked)
}

// The offer by which this person holds this lesson, unless they're about to give it up.
fn Day.lasting_offer(self, id: OfferId) -> OfferId? {
  offer = try @held().first_where(each => each.absence == id.absence and each.person == id.person)
  is_leaving =
    @unanswered.has(Reply { offer, choice: :back_out }) and @now < at(@lessons[id.absence].end)
  if is_leaving { none } else { offer }
}

// The offer that these messages confirm this person under, if it isn't the one that they named.
fn other_win(sent: [Message], id: OfferId) -> OfferId? {
  sent
    .filter_map(message => if message is :confirmation(won) { won } else { none })
    .first_where(won => won.absence == id.absence and won.person == id.person and won != id)
}

fn Day.response_to(self, reply: Reply) -> Message {
  id = reply.offer
  if @lasting_offer(id) is some(held) and held != id {
    return :answer(id, :yours_under(held.number))
  }

  if not @offered.has(id) { return :answer(id, :no_such_offer) }
  if @offered.has(OfferId { ..id, number: id.number + 1 }) { return :answer(id, :replaced) }
  if @ended.get(id) is some(answer) { return :answer(id, answer) }

  lesson = @lessons[id.absence]
  if lesson.holder == id.person {
    if reply.choice is not :back_out { return :answer(id, :already_yours) }
    return :answer(id, if @now < at(lesson.end) { :backed_out } else { :already_over })
  }

  if reply.choice is not :accept { return :answer(id, :declined) }
  if @now >= lesson.deadline {
    return :answer(id, :withdrawn(if lesson.parts.is_empty() { :expired } else { :split }))
  }

  obstacle = @obstacle(id.person, id.absence) else return :confirmation(id)
  :answer(id, :withdrawn(:ineligible(obstacle)))
}

fn Day.is_reason(self, reason: Reason, id: OfferId, event: Event) -> Bool {
  lesson = @lessons[id.absence]
  match reason {
    :filled => lesson.holder is some(holder) and holder != id.person
    :expired => @now >= lesson.deadline and lesson.parts.is_empty()
    :split => @now >= lesson.deadline and not lesson.parts.is_empty()
    :canceled => event == :cancel(id.absence)
      or (event is :cancel(whole) and id.absence.starts_with("{whole}/") and @now < at(lesson.end))
    :ineligible(obstacle) => @obstacle(id.person, id.absence) == obstacle
  }
}

fn Day.observe(edit self, message: Message, event: Event, replies: [Reply]) {
  match message {
    :offer(id, deadline) => {
      lesson = @lessons[id.absence]
      expect lesson.needs_cover() and @is_fit(id.person, id.absence)
      expect @now < deadline and deadline == lesson.deadline
      expect not @offered.has(id) and not lesson.said_no.has(id.person)
      expect id.number
        == 1 + @offered.count(other => other.absence == id.absence and other.person == id.person)
      @offered.push(id)
      @open.push(id)
    }
    :confirmation(id) => {
      expect @open.has(id) and replies.has(Reply { offer: id, choice: :accept })
      expect @lessons[id.absence].needs_cover() and @is_fit(id.person, id.absence)
      expect @now < @lessons[id.absence].deadline
      @lessons[id.absence].holder = id.person
      @open.retain(other => other != id)
    }
    :withdrawal(id, reason) => {
      expect @is_reason(reason, id, event) and @offered.has(id) and not @ended.has(id)
      @ended[id] = :withdrawn(reason)
      if not @open.has(id) {
        expect @lessons[id.absence].holder == id.person and reason is :canceled
        @keep_ended(id.absence, id.person)
        @lessons[id.absence].holder = none
      }

      @open.retain(other => other != id)
    }
    :answer(id, answer) => {
      if @open.has(id) { @ended[id] = answer }
      if @open.has(id) and answer is :declined {
        @lessons[id.absence].said_no.push(id.person)
      } else if @open.has(id) {
        expect not @is_fit(id.person, id.absence) or @now >= @lessons[id.absence].deadline
      }

      @open.retain(other => other != id)
    }
    :holder_left(id) => {
      @keep_ended(id.absence, id.person)
      edit lesson = @lessons[id.absence]
      expect lesson.holder == id.person and replies.has(Reply { offer: id, choice: :back_out })
      lesson.holder = none
      lesson.said_no.push(id.person)
      lesson.search_began = @now
      lesson.wave = none
      @ended[id] = :backed_out
    }
    :unfilled(id) => {
      expect @lessons[id].needs_cover() and @now >= @lessons[id].deadline
      expect @lessons[id].parts.is_empty()
      @lessons[id].is_closed = true
    }
    :split(id) => {
      lesson = copy @lessons[id]
      expect lesson.needs_cover() and not lesson.parts.is_empty()
      expect @now >= lesson.deadline
        or names.all(name => lesson.said_no.has(name) or not @is_fit(name, id))
      @lessons[id].is_closed = true
      for part in lesson.parts {
        if @keeper(part.id) is none { @open_part(id, part) }
      }
    }
    :still_canceled(id) => {
      expect @lessons[id].is_canceled
        and event is :absence(absence)
        and (id == absence.job.id or id.starts_with("{absence.job.id}/"))
    }
    :holder_in_doubt(id, name, obstacle) => {
      expect @lessons[id].holder == name and @doubts.has((id, obstacle))
      @doubts.retain(other => other != (id, obstacle))
    }
  }
}

fn Day.observe_booking(edit self, id: OfferId) {
  @booking = none
  @lessons[id.absence].holder = id.person
  @lessons[id.absence].is_closed = false
  @offered.push_unique(id)
  @open.retain(other => other != id)
}

fn Day.check_lesson(self, id: Text, lesson: Lesson) {
  holder = if @desk.state(id) is some(:covered(name)) { some(name) } else { none }
  expect holder == lesson.holder

  waiting = @open.filter(offer => offer.absence == id).map(offer => offer.person)
  expect waiting.all(name => @is_fit(name, id) and waiting.count(other => other == name) == 1)
  if not lesson.needs_cover() {
    expect waiting.is_empty()
    return
  }

  // Everyone has been asked by the last wave, or as soon as there's nobody else to wait for.
  expect @now < lesson.deadline
  expect lesson.parts.is_empty() or not waiting.is_empty()
  last_wave = lesson.search_began + @policy.wave_time * (@policy.groups.size + 1)
  if waiting.is_empty() or (@is_punctual and @now >= last_wave) {
    expect names.all(name => waiting.has(name) or lesson.said_no.has(name) or not @is_fit(name, id))
  }
}

// Moves a lesson's waves on as README.md describes, and returns the people whom that asks, in
// order. `just_asked` only serves to tell which open offers are older than this call.
fn Day.due_offers(edit self, id: Text, just_asked: [Text]) -> List<Text> {
  if not @lessons[id].needs_cover() { return [] }

  waiting = @open
    .filter(offer => offer.absence == id and not just_asked.has(offer.person))
    .map(offer => offer.person)
  var left = names.filter(name => {
    @is_fit(name, id) and not waiting.has(name) and not @lessons[id].said_no.has(name)
  })

  left.sort_by(name => (@lessons[id].preferred.find(name) else names.size, @workload(name)))

  // After the last wave, anyone who has become free is asked at once.
  last = @policy.groups.size + 1
  if @lessons[id].wave?.number == last { return left }

  edit lesson = @lessons[id]
  var due = List<Text>()
  loop {
    if lesson.wave is some(wave) {
      is_awaited = wave.asked.any(name => waiting.has(name) or due.has(name))
      if wave.number == last or (@now < wave.ends and is_awaited) { return due }
    }

    number = (lesson.wave?.number else -1) + 1
    size = if number == 0 {
      left.count(name => lesson.preferred.has(name))
    } else if number < last {
      min(@policy.groups[number - 1], left.size)
    } else {
      left.size
    }

    share = (lesson.deadline - @now) / (last + 1 - number)
    ends = if number == last { lesson.deadline } else { @now + min(@policy.wave_time, share) }
    lesson.wave = Wave { number, ends, asked: left[..size] }
    due.extend(left[..size])
    left.remove_range(0, size)
  }
}

fn Day.workload(self, name: Text) -> Int {
  @lessons.count((_, lesson) => lesson.holder == name)
    + @kept.count(((keeper, _)) => keeper == name)
}

// A caller that isn't punctual sends no tick, so its next event finds the desk behind the time.
fn Day.wait(edit self, length: Duration) {
  until = @now + length
  while @is_punctual and @desk.next_wake() is some(wake) and wake <= until {
    expect wake > @now
    @now = wake
    @apply(:tick)
  }

  @now = until
  if @is_punctual { @apply(:tick) }
}

// Moves to the last instant before the desk's next wake. A caller that isn't punctual may go on to
// the wake itself, with no tick.
fn Day.approach_wake(edit self, edit rng: random.Rng) {
  wake = @desk.next_wake() else return
  gap = if @is_punctual or rng.below(2) == 0 { 1us } else { 0us }
  if wake <= @now + 1h { @now = max(@now, wake - gap) }
}

fn Day.update_teacher(edit self, name: Text, edit rng: random.Rng) {
  teaches = subjects.filter(_ => rng.below(5) > 0)
  free_hours = List.filled_by(8, i => 8 + i).filter(_ => rng.below(8) > 0)
  teacher = Teacher { subjects: teaches, free_hours }
  @doubts = @doubts_about(name, teacher)
  @teachers[name] = teacher
  available = free_hours.map(hour => hours(hour, hour + 1))
  @apply(:substitute(Substitute { name, qualifications: teaches, available }))
  expect @doubts.is_empty()
}

fn Day.report_lesson(edit self, edit rng: random.Rng) {
  if @has_wholes and rng.below(3) > 0 { return @report_whole(edit rng) }

  id = "lesson {@lessons.size}"
  subject = subjects[rng.below(2)]
  start = 8 + rng.below(6)
  end = start + 1 + rng.below(3)
  deadline = if rng.below(3) == 0 { some(at(end)) } else { none }
  var preferred = names.filter(_ => rng.below(4) == 0)
  rng.shuffle(edit preferred)
  @lessons[id] = Lesson {
    subject,
    start,
    end,
    deadline: deadline else at(start),
    preferred,
    search_began: @now,
  }

  job = Job { id, span: hours(start, end), needs: [subject] }
  absence = Absence { job, preferred, deadline }
  @reports.push(absence)
  @apply(:absence(absence))
}

// Reports two or three parts, which mostly start after now, and may touch.
fn Day.report_whole(edit self, edit rng: random.Rng) {
  id = "lesson {@lessons.size}"
  start = min(max(8, (@now - at(0)).seconds() / 3600 + rng.below(3)), 14)
  var parts = List<Part>(), end = start
  for n in 1..=2 + rng.below(2) {
    from = if n == 1 { start } else { end + rng.below(2) }
    end = from + 1 + rng.below(4) / 3
    parts.push(Part { id: "{id}/{n}", start: from, end })
  }

  subject = subjects[rng.below(2)]
  deadline = if rng.below(3) == 0 { some(at(start) - 30m * rng.below(3)) } else { none }
  preferred = names.filter(_ => rng.below(4) == 0)
  halfway = @now + 1us * (at(start) - @now).micros().floor_div(2)
  @lessons[id] = Lesson {
    subject,
    start,
    end,
    deadline: deadline else halfway,
    preferred,
    search_began: @now,
    parts,
  }

  job = Job.in_parts(id, parts.map(part => hours(part.start, part.end)), [subject])
  absence = Absence { job, preferred, deadline }
  @reports.push(absence)
  @apply(:absence(absence))
  if rng.below(2) == 0 and @open.last() is some(offer) {
    @hear([Reply { offer, choice: :accept }], edit rng)
  }
}

// A repeated report does just what a tick would, and also tells the office if it's been canceled.
fn Day.repeat_report(edit self, edit rng: random.Rng) {
  absence = copy (rng.choice(@reports) else return)
  var ticked = copy @desk, repeated = copy @desk, expected = List<Message>()
  if @lessons[absence.job.id].is_canceled {
    expected.push(:still_canceled(absence.job.id))
  } else {
    for part in @lessons[absence.job.id].parts {
      if @lessons.get(part.id)?.is_canceled == true { expected.push(:still_canceled(part.id)) }
    }
  }

  expected.append(ticked.apply(@now, :tick))
  expect repeated.apply(@now, :absence(absence)) == expected and repeated == ticked
  @apply(:absence(absence))
}

fn Day.cancel_lesson(edit self, edit rng: random.Rng) {
  id = copy (rng.choice(@lessons.keys()) else return)
  if @now >= at(@lessons[id].end) { return }
  for part in copy @lessons[id].parts {
    if @now >= at(part.end) {
      if @lessons[id].needs_cover() { @open_part(id, part) }  // The tick that splits it is late.
    } else if edit @lessons.get(part.id) is some(alone) {
      alone.is_closed = true
      alone.is_canceled = true
    }
  }

  @lessons[id].is_closed = true
  @lessons[id].is_canceled = true
  @apply(:cancel(id))
}

// The office books anyone for anything. That's silent if they hold it, and may be refused.
fn Day.phone(edit self, edit rng: random.Rng) {
  var id = copy (rng.choice(@lessons.keys()) else return)
  whole = copy id
  if rng.below(3) == 0 and rng.choice(@lessons[whole].parts) is some(part) { id = part.id }
  name = names[rng.below(names.size)]
  event = Event.book(id, name)

  if (@holder(id) else @lessons[whole].holder) == name {
    var ticked = copy @desk, repeated = copy @desk
    expect repeated.apply(@now, event) == ticked.apply(@now, :tick) and repeated == ticked
    @apply(event)
  } else if @lessons.get(id)?.is_bookable(@now) == true and @is_fit(name, id) {
    next = 1 + @offered.count(offer => offer.absence == id and offer.person == name)
    number = @open.first_where(offer => offer.absence == id and offer.person == name)?.number
    @booking = OfferId { absence: id, person: name, number: number else next }
    @apply(event)
    expect @booking is none
  } else {
    before = copy @desk
    expect @desk.apply(@now, event) fails :cannot_book(_, _, _)
    expect @desk == before
  }
}

fn Lesson.is_bookable(self, now: Moment) -> Bool {
  if not @parts.is_empty() { return @needs_cover() and now < at(@parts[0].end) }
  @holder is none and not @is_canceled and now < at(@end)
}

// Several people reply at once, mostly to offers that are open. Some name an offer that was never
// made, and some send two replies.
fn Day.reply(edit self, edit rng: random.Rng) {
  var replies = List<Reply>()
  for _ in 0..1 + rng.below(4) {
    if rng.below(3) > 0 and rng.choice(@open) is some(offer) {
      replies.push(Reply { offer, choice: if rng.below(3) > 0 { :accept } else { :decline } })
    } else if rng.choice(@offered) is some(offer) {
      number = if rng.below(5) > 0 { offer.number } else { rng.below(4) }
      replies.push(Reply { offer: OfferId { ..offer, number }, choice: Choice.all[rng.below(3)] })
    }

    if rng.below(6) == 0 and replies.last() is some(last) {
      replies.push(Reply { offer: last.offer, choice: Choice.all[rng.below(3)] })
    }

    if @has_wholes and rng.below(3) == 0 and replies.last() is some(last) {
      replies.push(@misname(last.offer, edit rng))
    }
  }

  @hear(replies, edit rng)
}

// A holder sends a few replies at once, under numbers that may or may not be the right one.
fn Day.guess_numbers(edit self, edit rng: random.Rng) {
  offer = copy (rng.choice(@held()) else return)
  var replies = List<Reply>()
  for _ in 0..1 + rng.below(3) {
    number = offer.number - 2 + rng.below(4)
    replies.push(Reply { offer: OfferId { ..offer, number }, choice: Choice.all[rng.below(3)] })
    if @has_wholes and rng.below(2) == 0 { replies.push(@misname(offer, edit rng)) }
  }

  @hear(replies, edit rng)
}

// A reply that names a part of this offer's whole, or the whole of its part.
fn Day.misname(self, offer: OfferId, edit rng: random.Rng) -> Reply {
  absence: Text =
    rng.choice(@lessons.get(offer.absence)?.parts else [])?.id else offer.absence.cut('/').0
  Reply { offer: OfferId { ..offer, absence }, choice: Choice.all[rng.below(3)] }
}

fn Day.held(self) -> List<OfferId> {
  @offered.filter(offer => not @open.has(offer) and not @ended.has(offer))
}

// Applies replies that came together, and checks that their order doesn't matter.
fn Day.hear(edit self, take replies: List<Reply>, edit rng: random.Rng) {
  var in_order = copy @desk, shuffled = copy @desk, others = copy replies
  rng.shuffle(edit others)
  expect in_order.apply(@now, :replies(replies)) == shuffled.apply(@now, :replies(others))
  expect in_order == shuffled

  @heard.append(replies.filter(reply => @offered.has(reply.offer)))
  @apply(:replies(replies))
}

// Most of the holders back out at once, which frees several people for the same lessons.
fn Day.walk_out(edit self, edit rng: random.Rng) {
  @apply(:replies(@held()
    .filter(_ => rng.below(4) > 0)
    .map(offer => Reply { offer, choice: :back_out })))
}

// Apart from getting its answer, a repeated reply does just what a tick would.
fn Day.repeat_reply(edit self, edit rng: random.Rng) {
  reply = copy (rng.choice(@heard) else return)
  var ticked = copy @desk, repeated = copy @desk
  sent = repeated.apply(@now, :replies([reply]))
  expect sent[0] is :answer(_, _) and sent[0] == @response_to_repeat(reply)
  expect sent[1..] == ticked.apply(@now, :tick) and repeated == ticked

  // Once the desk has caught up with the time, that's nothing at all.
  @apply(:tick)
  before = copy @desk
  expect @desk.apply(@now, :replies([reply])) == [@response_to_repeat(reply)]
  expect @desk == before
}

fn Day.response_to_repeat(self, reply: Reply) -> Message {
  others = @held_instead(reply.offer)
  if others.is_empty() { @response_to(reply) } else { :answer(reply.offer, :yours_instead(others)) }
}

fn play_day(
  policy: Policy,
  is_punctual: Bool,
  edit rng: random.Rng,
  has_wholes: Bool = false,
  has_bookings: Bool = false,
) {
  var day = Day { policy, is_punctual, has_wholes, desk: Desk(policy) }
  for name in names { day.update_teacher(name, edit rng) }
  for _ in 0..95 {
    match rng.below(27) {
      0..=2 => day.report_lesson(edit rng)
      3..=4 => day.update_teacher(names[rng.below(names.size)], edit rng)
      5 => day.cancel_lesson(edit rng)
      6..=11 => day.reply(edit rng)
      12..=14 => day.repeat_reply(edit rng)
      15..=16 => day.approach_wake(edit rng)
      17 => day.walk_out(edit rng)
      18..=19 => day.guess_numbers(edit rng)
      20..=21 => day.repeat_report(edit rng)
      else => day.wait(5m * rng.below(10))
    }

    if has_bookings and rng.below(2) == 0 { day.phone(edit rng) }
  }

  day.wait(24h)
  day.apply(:tick)
  expect day.lessons.all((_, lesson) => not lesson.needs_cover())
}

test "a random day keeps every rule" (seed: u64) {
  var rng = random.new(seed)
  play_day(Policy { wave_time: 10m, groups: [2] }, is_punctual: true, edit rng)
}

test "a random day keeps every rule under any policy, even if its ticks come late" (
  seed: u64,
  is_punctual: Bool,
) {
  var rng = random.new(seed), groups = List<GroupSize>()
  for _ in 0..rng.below(4) { groups.push([1, 1, 2, 3, 9][rng.below(5)]) }
  wave_time = [1us, 1m, 7m, 25m, 24h][rng.below(5)]
  play_day(Policy { wave_time, groups }, is_punctual, edit rng)
}

test "a random day keeps every rule when its absences mostly come in parts" (
  seed: u64,
  is_punctual: Bool,
) {
  var rng = random.new(seed)
  policy = Policy { wave_time: [1m, 10m, 24h][rng.below(3)], groups: [1 + rng.below(3)] }
  play_day(policy, is_punctual, edit rng, has_wholes: true)
}

test "a random day keeps every rule when the office books people" (
  seed: u64,
  is_punctual: Bool,
  has_wholes: Bool,
) {
  var rng = random.new(seed)
  policy = Policy { wave_time: [1m, 10m, 24h][rng.below(3)], groups: [1 + rng.below(3)] }
  play_day(policy, is_punctual, edit rng, has_wholes, has_bookings: true)
}
