// Values that the library's tests share.
import time
import ./jobs { Job }
import ./messages { Message, OfferId, Reply }
import ./roster { Person, Roster, Substitute }
import ./spans { Span }

// A time on Monday 11 January 2027.
pub fn at(hour: Int, minute: Int = 0) -> Moment {
  time.Date { year: 2027, month: 1, day: 11 }.start_of_day() + 1h * hour + 1m * minute
}

pub fn hours(start: Int, end: Int) -> Span { Span { start: at(start), end: at(end) } }

// Someone who can teach maths all day.
pub fn substitute(name: Str) -> Substitute {
  Substitute { name, qualifications: ["maths"], available: [hours(8, 16)] }
}

pub fn maths(id: Str, start: Int = 9, end: Int = 12) -> Job {
  Job { id, span: hours(start, end), needs: ["maths"] }
}

// An hour each from 9:00, 12:00 and 15:00.
pub fn maths_in_parts(id: Str) -> Job {
  Job.in_parts(id, [hours(9, 10), hours(12, 13), hours(15, 16)], ["maths"])
}

pub fn offer_id(absence: Str, person: Str, number: Int = 1) -> OfferId {
  OfferId { absence, person, number }
}

pub fn accept(absence: Str, person: Str, number: Int = 1) -> Reply {
  Reply { offer: offer_id(absence, person, number), choice: :accept }
}

pub fn decline(absence: Str, person: Str, number: Int = 1) -> Reply {
  Reply { offer: offer_id(absence, person, number), choice: :decline }
}

pub fn back_out(absence: Str, person: Str, number: Int = 1) -> Reply {
  Reply { offer: offer_id(absence, person, number), choice: :back_out }
}

pub fn roster_of(names: [Str]) -> Roster {
  var roster: Roster = Map()
  for name in names { roster[name] = Person(substitute(name)) }
  roster
}

// The people who get an offer among these messages.
pub fn asked(sent: [Message]) -> List<Text> {
  sent.filter_map(message => if message is :offer(id, _) { id.person } else { none })
}
