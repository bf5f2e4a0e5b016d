// Reads the lines of an event file, each of which is one JSON object.

import json { Json }
import ./cover/cover { Absence, Choice, Event, Job, OfferId, Reply, Span, Substitute }

type Line =
  | substitute(SubstituteLine)
  | absence(AbsenceLine)
  | cancel(CancelLine)
  | accept(ReplyLine)
  | decline(ReplyLine)
  | back_out(ReplyLine)
  | tick(TickLine)

Line is Json { tag = :member("type") }

data SubstituteLine { at: Moment, name: Text, qualifications: List<Text>, available: List<Span> }

// `needs` has no default, since leaving it out by mistake would let anyone take the absence.
data AbsenceLine {
  at: Moment,
  id: Text,
  start: Moment,
  end: Moment,
  needs: List<Text>,
  preferred: List<Text> = [],
  deadline: Moment? = none,
}
  where start < end, "an absence must end after it starts",
    (deadline else start) <= end, "the deadline is after the absence ends"

data CancelLine { at: Moment, absence: Text }
data ReplyLine { at: Moment, absence: Text, name: Text, offer: Int = 1 }
data TickLine { at: Moment }

// Returns a line's time and its event. An unknown field is refused, as it's probably misspelled.
pub fn parse(text: [u8]) -> (Moment, Event) {
  match take json.decode_strict<Line>(text) {
    :substitute(SubstituteLine { at, name, qualifications, available }) => {
      (at, :substitute(Substitute { name, qualifications, available }))
    }
    :absence(AbsenceLine { at, id, start, end, needs, preferred, deadline }) => {
      job = Job { id, span: Span { start, end }, needs }
      (at, :absence(Absence { job, preferred, deadline }))
    }
    :cancel(line) => (line.at, :cancel(line.absence))
    :accept(line) => line.reply(:accept)
    :decline(line) => line.reply(:decline)
    :back_out(line) => line.reply(:back_out)
    :tick(line) => (line.at, :tick)
  }
}

fn ReplyLine.reply(self, choice: Choice) -> (Moment, Event) {
  offer = OfferId { absence: @absence, person: @name, number: @offer }
  (@at, :replies([Reply { offer, choice }]))
}
