// Uses the library to cover one lesson.
import time
import /src/cover/cover { Absence, Desk, Job, Message, OfferId, Reply, Span, Substitute }

fn send(messages: [Message]) {
  for message in messages {
    match message {
      :offer(id, deadline) =>
        Console.print("{id.person}: can you cover {id.absence}? Reply before {deadline}")
      :confirmation(id) => Console.print("{id.person}: {id.absence} is yours")
      :withdrawal(id, _) => Console.print("{id.person}: {id.absence} is withdrawn")
      :answer(id, :already_yours) => Console.print("{id.person}: {id.absence} is still yours")
      :answer(id, :yours_under(number)) =>
        Console.print("{id.person}: {id.absence} is still yours, under offer {number}")
      :answer(id, :yours_instead(absences)) =>
        Console.print("{id.person}: you still have {absences.join(", ")}")
      :answer(id, :backed_out) => Console.print("{id.person}: you've backed out of {id.absence}")
      :answer(id, _) => Console.print("{id.person}: we have your reply about {id.absence}")
      :unfilled(absence) => Console.print("office: {absence} is unfilled")
      :split(absence) => Console.print("office: {absence} is split into parts")
      :still_canceled(absence) => Console.print("office: {absence} stays canceled, so use a new id")
      :holder_left(id) => Console.print("office: {id.person} has backed out of {id.absence}")
      :holder_in_doubt(absence, person, _) => Console.print("office: check {person} for {absence}")
    }
  }
}

fn main() {
  seven = time.Date { year: 2027, month: 1, day: 11 }.start_of_day() + 7h
  lesson = Span { start: seven + 2h, end: seven + 3h }

  var desk = Desk()
  for name in ["ann", "bob"] {
    person = Substitute { name, qualifications: ["maths"], available: [lesson] }
    send(desk.apply(seven, :substitute(person)))
  }

  job = Job { id: "7b", span: lesson, needs: ["maths"] }
  send(desk.apply(seven, :absence(Absence { job, preferred: ["ann"] })))

  // Ann doesn't reply, so when her wave runs out, Bob is asked too.
  if desk.next_wake() is some(wake) { send(desk.apply(wake, :tick)) }

  reply = Reply { offer: OfferId { absence: "7b", person: "bob", number: 1 }, choice: :accept }
  send(desk.apply(seven + 12m, :replies([reply])))
}
