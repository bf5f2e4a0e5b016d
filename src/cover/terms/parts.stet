// The terms that the claims about absences in parts are written in. None of this is built.

part of desk

// Whether nobody has two times that overlap, be they absences, parts of a whole that they hold, or
// parts that they kept.
spec fn overlaps_nothing(vacancies: Map<Text, Vacancy>) -> Bool {
  opaque
  every a, first in vacancies {
    every b, second in vacancies {
      every name: Text {
        every x: Span {
          every y: Span {
            if a != b and first.gives(name, x) and second.gives(name, y) { not x.overlaps(y) }
          }
        }
      }
    }
  }
}

// Whether `parts` has each part of each whole under its id, and nothing else.
spec fn lists_each_part(vacancies: Map<Text, Vacancy>, parts: Map<Text, Part>) -> Bool {
  opaque
  (every id, part in parts {
    vacancies.get(part.whole) is some(whole)
      and part.at < whole.parts.size
      and whole.parts[part.at].id == id
  })
    and every id, whole in vacancies {
      every at, job in whole.parts {
        parts.get(job.id) is some(part) and part.whole == id and part.at == at
      }
    }
}

// Whether a part is an absence of its own only when nobody is offered it, holds it or has kept it
// with the whole. It then has the part's time and needs, the whole's preferred people, and its own
// start as its deadline.
spec fn doubles_no_part(vacancies: Map<Text, Vacancy>, parts: Map<Text, Part>) -> Bool {
  opaque
  every id, part in parts {
    if vacancies.get(id) is some(alone) and vacancies.get(part.whole) is some(whole) {
      whole.parts.get(part.at) is some(job)
        and whole.share(job.span) is :split | :canceled
        and alone.absence.job == job
        and alone.absence.preferred == whole.absence.preferred
        and alone.closes == job.span.start
    }
  }
}

// Whether each part that has to go on alone is an absence of its own, unless its whole is still
// waiting to be seen to.
spec fn loses_no_part(vacancies: Map<Text, Vacancy>, searches: Searches) -> Bool {
  opaque
  every id, _ in vacancies { searches.has(id) or is_shared_out(vacancies, id) }
}

spec fn is_shared_out(vacancies: Map<Text, Vacancy>, id: Text) -> Bool {
  whole = vacancies.get(id) else return true
  every part in whole.parts {
    whole.share(part.span) is not :split or vacancies.has(part.id)
  }
}

// Whether each person's `worked` lists exactly the parts that they kept.
spec fn lists_kept_parts(vacancies: Map<Text, Vacancy>, roster: Roster) -> Bool {
  opaque
  every name: Text {
    every part: Span {
      (roster.get(name) is some(person) and person.worked.has(part)) == any id: Text {
        vacancies.get(id) is some(whole) and whole.is_kept_by(name, part)
      }
    }
  }
}

// The whole that this is a part of, and the part's time.
pub spec fn Desk.whole_of(self, id: Text) -> Vacancy? { @vacancies.get((try @parts.get(id)).whole) }

pub spec fn Desk.time_of(self, id: Text) -> Span? {
  (try @whole_of(id)).parts.get((try @parts.get(id)).at)?.span
}

// An absence's own state. A part that isn't an absence of its own has what its whole gives it.
pub spec fn Desk.state_of(self, id: Text) -> State? {
  if @vacancies.get(id) is some(vacancy) { return vacancy.state }
  (try @whole_of(id)).share(try @time_of(id))
}

pub spec fn Desk.accounts_for_parts(self) -> Bool {
  every id, _ in @parts {
    @state_of(id) is some(:searching | :covered(_) | :canceled | :unfilled)
  }
}

// Whether a part that hasn't ended counts as covered only while someone holds it or its whole.
pub spec fn Desk.covers_parts_truly(self, now: Moment) -> Bool {
  opaque
  every id, part in @parts {
    if @state_of(id) is some(:covered(name)) {
      @holds(name, id) or @holds(name, part.whole) or @has_ended(id, now)
    }
  }
}

// Whether each part that was covered, and has ended, is still covered by the same person.
pub spec fn Desk.keeps_ended_parts(self, before: Desk, now: Moment) -> Bool {
  opaque
  every id, _ in before.parts {
    if before.has_ended(id, now) and before.state_of(id) is some(:covered(_)) {
      @state_of(id) == before.state_of(id)
    }
  }
}

// Whether each whole that has been split since `before` had reached its deadline, or everyone who
// could take it had said no.
pub spec fn Desk.splits_fairly(self, before: Desk, now: Moment) -> Bool {
  opaque
  every id, vacancy in @vacancies {
    if vacancy.state is :split and not before.was_split(id) {
      now >= vacancy.closes or vacancy.all_said_no(@roster)
    }
  }
}

// Whether this part had ended when this person lost its whole.
pub spec fn Desk.has_kept(self, name: Text, id: Text) -> Bool {
  @whole_of(id) is some(whole) and @time_of(id) is some(time) and whole.keeper(time) == name
}

pub spec fn Desk.has_ended(self, part: Text, now: Moment) -> Bool {
  @time_of(part) is some(time) and time.end <= now
}

pub spec fn Desk.has_due_whole(self, part: Text, now: Moment) -> Bool {
  @whole_of(part) is some(whole) and whole.is_due(now)
}

// Whether each absence or part that had a holder, and has ended, still has that holder.
pub spec fn Desk.leaves_ended(self, before: Desk, now: Moment) -> Bool {
  opaque
  every id, was in before.vacancies {
    @vacancies.get(id) is some(vacancy) and vacancy.leaves_ended(was, now)
  }
}

// Whether this event cancels this absence, or its whole before it has ended.
pub spec fn Desk.cancels(self, event: Event, id: Text, now: Moment) -> Bool {
  event is :cancel(named)
    and (named == id or (@parts.get(id)?.whole == named and not @has_ended(id, now)))
}

// Whether a different report has taken this one's id, or that of one of its parts.
pub spec fn Desk.needs_taken_id(self, absence: Absence) -> Bool {
  job = absence.job
  if @parts.has(job.id) { return true }
  if @vacancies.get(job.id) is some(known) { return known.absence != absence }
  any at in 0..job.parts.size {
    any id: Text {
      job.is_part_id(id, at) and (@vacancies.has(id) or @parts.has(id))
    }
  }
}

// Whether this offer's person holds `other`, which hasn't ended, and is the whole of what they
// named or a part of it.
pub spec fn Desk.holds_instead(self, id: OfferId, other: Text, now: Moment) -> Bool {
  @vacancies.get(other) is some(vacancy)
    and vacancy.is_held_by(id.person)
    and now < vacancy.absence.job.span.end
    and (@parts.get(id.absence)?.whole == other or @parts.get(other)?.whole == id.absence)
}

pub spec fn Desk.names_wrong_one(self, id: OfferId, now: Moment) -> Bool {
  opaque
  any other: Text { @holds_instead(id, other, now) }
}
