// Plays random days, and checks the rules in NOTES.md as an outsider would: from the events that go
// in and the messages that come out. It keeps its own records in whole hours, and shares no logic
// with the library.
import random
import ./desk { Desk, Event }
import ./messages { Answer, Choice, Message, OfferId, Reason, Reply }
import ./roster { Job, Obstacle, Substitute }
import ./samples { at, hours }
import ./vacancies { Absence }
import ./waves { Policy }

const names: List<Text> = ["ann", "bob", "cat", "dan", "eve"]
const subjects: List<Text> = ["maths", "art"]

data Teacher { subjects: List<Text>, free_hours: List<Int> }

data Lesson {
  subject: Text,
  start: Int,
  end: Int,
  deadline: Moment,
  search_began: Moment,
  holder: Text? = none,
  is_closed: Bool = false,
  said_no: List<Text> = [],
}

data Day {
  desk: Desk = Desk(Policy { wave_time: 10m, groups: [2] }),
  now: Moment = at(6),
  teachers: Map<Text, Teacher> = Map(),
  lessons: Map<Text, Lesson> = Map(),
  offered: List<OfferId> = [],
  open: List<OfferId> = [],
  ended: Map<OfferId, Answer> = Map(),  // How each offer that's neither open nor held came to end.
  heard: List<Reply> = [],
  unanswered: List<Reply> = [],
}

fn Lesson.needs_cover(self) -> Bool { @holder is none and not @is_closed }

fn Day.obstacle(self, name: Text, id: Text) -> Obstacle? {
  lesson = @lessons[id]
  if not @teachers[name].subjects.has(lesson.subject) { return :not_qualified }
  for hour in lesson.start..lesson.end {
    if not @teachers[name].free_hours.has(hour) { return :not_available }
  }

  for hour in lesson.start..lesson.end {
    if @lessons.any((_, other) => other.holder == name and other.start <= hour < other.end) {
      return :already_booked
    }
  }

  none
}

fn Day.is_fit(self, name: Text, id: Text) -> Bool { @obstacle(name, id) is none }

fn Day.apply(edit self, event: Event) {
  replies = if event is :replies(all) { copy all } else { List<Reply>() }
  sent = @desk.apply(@now, event)
  expect sent.count(message => message is :confirmation(_) | :answer(_, _)) == replies.size

  @unanswered = replies
  for message in sent {
    if message is :confirmation(id) | :answer(id, _) {
      expect message == @response_to(@take_reply(id))
    }

    @observe(message, event, replies)
  }

  // Nobody is told that they hold an absence by a call that then takes it from them.
  for message in sent {
    if message is :confirmation(id) | :answer(id, :already_yours | :already_over) {
      expect @lessons[id.absence].holder == id.person
    }
  }

  for id, lesson in @lessons { @check_lesson(id, lesson) }
}

// The reply that a response about this offer is for.
fn Day.take_reply(edit self, offer: OfferId) -> Reply {
  for choice in [Choice.back_out, :decline, :accept] {
    if @unanswered.find(Reply { offer, choice }) is some(at) { return @unanswered.remove(at) }
  }

  panic("a response that nobody asked for")
}

fn Day.response_to(self, reply: Reply) -> Message {
  id = reply.offer
  if not @offered.has(id) { return :answer(id, :no_such_offer) }
  if @offered.has(OfferId { ..id, number: id.number + 1 }) { return :answer(id, :replaced) }
  if @ended.get(id) is some(answer) { return :answer(id, answer) }

  lesson = @lessons[id.absence]
  if lesson.holder == id.person {
    if reply.choice is not :back_out { return :answer(id, :already_yours) }
    return :answer(id, if @now < at(lesson.end) { :backed_out } else { :already_over })
  }

  if reply.choice is not :accept { return :answer(id, :declined) }
  if @now >= lesson.deadline { return :answer(id, :withdrawn(:expired)) }
  obstacle = @obstacle(id.person, id.absence) else return :confirmation(id)
  :answer(id, :withdrawn(:ineligible(obstacle)))
}

fn Day.is_reason(self, reason: Reason, id: OfferId, event: Event) -> Bool {
  lesson = @lessons[id.absence]
  match reason {
    :filled => lesson.holder is some(holder) and holder != id.person
    :expired => @now >= lesson.deadline
    :canceled => event == :cancel(id.absence)
    :ineligible(obstacle) => @obstacle(id.person, id.absence) == obstacle
  }
}

fn Day.observe(edit self, message: Message, event: Event, replies: [Reply]) {
  match message {
    :offer(id, deadline) => {
      lesson = @lessons[id.absence]
      expect lesson.needs_cover() and @is_fit(id.person, id.absence)
      expect @now < deadline and deadline == lesson.deadline
      expect not @offered.has(id) and not lesson.said_no.has(id.person)
      expect id.number
        == 1 + @offered.count(other => other.absence == id.absence and other.person == id.person)
      @offered.push(id)
      @open.push(id)
    }
    :confirmation(id) => {
      expect @open.has(id) and replies.has(Reply { offer: id, choice: :accept })
      expect @lessons[id.absence].needs_cover() and @is_fit(id.person, id.absence)
      expect @now < @lessons[id.absence].deadline
      @lessons[id.absence].holder = id.person
      @open.retain(other => other != id)
    }
    :withdrawal(id, reason) => {
      expect @is_reason(reason, id, event) and @offered.has(id) and not @ended.has(id)
      @ended[id] = :withdrawn(reason)
      if not @open.has(id) {
        expect @lessons[id.absence].holder == id.person and event == :cancel(id.absence)
        @lessons[id.absence].holder = none
      }

      @open.retain(other => other != id)
    }
    :answer(id, answer) => {
      if @open.has(id) { @ended[id] = answer }
      if @open.has(id) and answer is :declined {
        @lessons[id.absence].said_no.push(id.person)
      } else if @open.has(id) {
        expect not @is_fit(id.person, id.absence) or @now >= @lessons[id.absence].deadline
      }

      @open.retain(other => other != id)
    }
    :holder_left(id) => {
      edit lesson = @lessons[id.absence]
      expect lesson.holder == id.person and replies.has(Reply { offer: id, choice: :back_out })
      lesson.holder = none
      lesson.said_no.push(id.person)
      lesson.search_began = @now
      @ended[id] = :backed_out
    }
    :unfilled(id) => {
      expect @lessons[id].needs_cover() and @now >= @lessons[id].deadline
      @lessons[id].is_closed = true
    }
    :holder_in_doubt(id, name, _) => expect @lessons[id].holder == name
  }
}

fn Day.check_lesson(self, id: Text, lesson: Lesson) {
  holder = if @desk.state(id) is some(:covered(name)) { some(name) } else { none }
  expect holder == lesson.holder

  waiting = @open.filter(offer => offer.absence == id).map(offer => offer.person)
  expect waiting.all(name => @is_fit(name, id) and waiting.count(other => other == name) == 1)
  if not lesson.needs_cover() {
    expect waiting.is_empty()
    return
  }

  // Everyone has been asked by the third wave, or as soon as there's nobody else to wait for.
  expect @now < lesson.deadline
  if waiting.is_empty() or @now >= lesson.search_began + 20m {
    expect names.all(name => waiting.has(name) or lesson.said_no.has(name) or not @is_fit(name, id))
  }
}

fn Day.wait(edit self, length: Duration) {
  until = @now + length
  while @desk.next_wake() is some(wake) and wake <= until {
    expect wake > @now
    @now = wake
    @apply(:tick)
  }

  @now = until
  @apply(:tick)
}

fn Day.update_teacher(edit self, name: Text, edit rng: random.Rng) {
  teaches = subjects.filter(_ => rng.below(5) > 0)
  free_hours = List.filled_by(8, i => 8 + i).filter(_ => rng.below(8) > 0)
  @teachers[name] = Teacher { subjects: teaches, free_hours }
  available = free_hours.map(hour => hours(hour, hour + 1))
  @apply(:substitute(Substitute { name, qualifications: teaches, available }))
}

fn Day.report_lesson(edit self, edit rng: random.Rng) {
  id = "lesson {@lessons.size}"
  subject = subjects[rng.below(2)]
  start = 8 + rng.below(6)
  end = start + 1 + rng.below(3)
  deadline = if rng.below(3) == 0 { some(at(end)) } else { none }
  preferred = names.filter(_ => rng.below(4) == 0)
  @lessons[id] = Lesson {
    subject,
    start,
    end,
    deadline: deadline else at(start),
    search_began: @now,
  }

  job = Job { id, span: hours(start, end), needs: [subject] }
  @apply(:absence(Absence { job, preferred, deadline }))
}

fn Day.cancel_lesson(edit self, edit rng: random.Rng) {
  id = copy (rng.choice(@lessons.keys()) else return)
  if @now >= at(@lessons[id].end) { return }
  @lessons[id].is_closed = true
  @apply(:cancel(id))
}

// Several people reply at once, mostly to offers that are open. Some name an offer that was never
// made, and some send two replies.
fn Day.reply(edit self, edit rng: random.Rng) {
  var replies = List<Reply>()
  for _ in 0..1 + rng.below(4) {
    if rng.below(3) > 0 and rng.choice(@open) is some(offer) {
      replies.push(Reply { offer, choice: if rng.below(3) > 0 { :accept } else { :decline } })
    } else if rng.choice(@offered) is some(offer) {
      number = if rng.below(5) > 0 { offer.number } else { rng.below(4) }
      replies.push(Reply { offer: OfferId { ..offer, number }, choice: Choice.all[rng.below(3)] })
    }

    if rng.below(6) == 0 and replies.last() is some(last) {
      replies.push(Reply { offer: last.offer, choice: Choice.all[rng.below(3)] })
    }
  }

  var in_order = copy @desk, shuffled = copy @desk, others = copy replies
  rng.shuffle(edit others)
  expect in_order.apply(@now, :replies(replies)) == shuffled.apply(@now, :replies(others))
  expect in_order == shuffled

  @heard.append(replies.filter(reply => @offered.has(reply.offer)))
  @apply(:replies(replies))
}

fn Day.repeat_reply(edit self, edit rng: random.Rng) {
  reply = copy (rng.choice(@heard) else return)
  before = copy @desk
  sent = @desk.apply(@now, :replies([reply]))
  expect sent is [:answer(_, _)] and sent[0] == @response_to(reply)
  expect @desk == before
}

test "a random day keeps every rule" (seed: u64) {
  var rng = random.new(seed), day = Day {}
  for name in names { day.update_teacher(name, edit rng) }
  for _ in 0..80 {
    match rng.below(20) {
      0..=2 => day.report_lesson(edit rng)
      3..=4 => day.update_teacher(names[rng.below(names.size)], edit rng)
      5 => day.cancel_lesson(edit rng)
      6..=11 => day.reply(edit rng)
      12..=14 => day.repeat_reply(edit rng)
      else => day.wait(5m * rng.below(10))
    }
  }

  day.wait(24h)
  expect day.lessons.all((_, lesson) => not lesson.needs_cover())
}
