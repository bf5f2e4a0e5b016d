// Reads the lines of an event file, each of which is one JSON object.

import json { Json }
import ./cover/cover { Absence, Choice, Event, Job, OfferId, Parts, Reply, Span, Substitute }

type Line =
  | substitute(SubstituteLine)
  | absence(AbsenceLine)
  | cancel(CancelLine)
  | book(BookLine)
  | accept(ReplyLine)
  | decline(ReplyLine)
  | back_out(ReplyLine)
  | tick(TickLine)

Line is Json { tag = :member("type") }

data SubstituteLine { at: Moment, name: Text, qualifications: List<Text>, available: List<Span> }

// `needs` has no default, since leaving it out by mistake would let anyone take the absence.
data AbsenceLine {
  at: Moment,
  id: Text,
  start: Moment? = none,
  end: Moment? = none,
  parts: Parts? = none,
  needs: List<Text>,
  preferred: List<Text> = [],
  deadline: Moment? = none,
}

// What's wrong with an absence's times.
pub type BadTimes = missing(field: Text) | given_twice | backward | after_end | after_first_start

pub BadTimes is Shown {
  fn text(self) -> Text {
    match self {
      :missing(field) => "\"{field}\": is needed"
      :given_twice => "an absence has either parts, or a start and an end"
      :backward => "an absence must end after it starts"
      :after_end => "the deadline is after the absence ends"
      :after_first_start => "the deadline is after the first part starts"
    }
  }
}

data CancelLine { at: Moment, absence: Text }
data BookLine { at: Moment, absence: Text, name: Text }
data ReplyLine { at: Moment, absence: Text, name: Text, offer: Int = 1 }
data TickLine { at: Moment }

// Returns a line's time and its event. An unknown field is refused, as it's probably misspelled.
pub fn parse(text: [u8]) -> (Moment, Event) {
  match take json.decode_strict<Line>(text) {
    :substitute(SubstituteLine { at, name, qualifications, available }) => {
      (at, :substitute(Substitute { name, qualifications, available }))
    }
    :absence(line) => {
      job = line.job()
      (line.at, :absence(Absence { job, preferred: line.preferred, deadline: line.deadline }))
    }
    :cancel(line) => (line.at, :cancel(line.absence))
    :book(line) => (line.at, :book(line.absence, line.name))
    :accept(line) => line.reply(:accept)
    :decline(line) => line.reply(:decline)
    :back_out(line) => line.reply(:back_out)
    :tick(line) => (line.at, :tick)
  }
}

fn AbsenceLine.job(self) -> Job fails BadTimes {
  if @parts is some(parts) {
    if @start is not none or @end is not none { fail :given_twice }
    if @deadline is some(deadline) and deadline > parts[0].start { fail :after_first_start }
    return Job.in_parts(@id, parts, @needs)
  }

  start = @start else fail :missing("start")
  end = @end else fail :missing("end")
  if end <= start { fail :backward }
  if @deadline is some(deadline) and deadline > end { fail :after_end }
  Job { id: @id, span: Span { start, end }, needs: @needs }
}

fn ReplyLine.reply(self, choice: Choice) -> (Moment, Event) {
  offer = OfferId { absence: @absence, person: @name, number: @offer }
  (@at, :replies([Reply { offer, choice }]))
}
