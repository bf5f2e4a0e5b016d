// Why the searches that are out of an event's reach need no visit. None of this is built.

part of desk

// Whether this event names this absence, or cancels its whole.
spec fn Desk.names(self, event: Event, id: Text) -> Bool {
  match event {
    :absence(absence) => absence.job.id == id
    :book(named, _) => named == id
    :cancel(named) => named == id or @parts.get(id)?.whole == named
    :replies(replies) => any reply in replies { reply.offer.absence == id }
    :substitute(_) | :tick => false
  }
}

spec fn Desk.changes_only_named(self, before: Desk, event: Event) -> Bool {
  opaque
  (event is :substitute(_) or every name, _ in @roster { before.roster.has(name) })
    and (event is :absence(_) or every id, _ in @vacancies { before.vacancies.has(id) })
    and every id: Text {
      before.names(event, id) or identical(@vacancies.get(id), before.vacancies.get(id))
    }
}

// Whether this reach takes in each absence that the event names, or all time for a new profile.
spec fn Desk.is_reach(self, reach: Reach, event: Event) -> Bool {
  opaque
  match event {
    :substitute(_) => reach is :all
    :absence(absence) => reach.takes_in(absence.job.span)
    else => every id, vacancy in @vacancies {
      if @names(event, id) { reach.takes_in(vacancy.absence.job.span) }
    }
  }
}

// Whether each search that's out of this reach has nothing to do until it wakes.
spec fn Desk.rests_beyond(self, reach: Reach, now: Moment) -> Bool {
  opaque
  every _, vacancy in @vacancies {
    if not Watch(vacancy).needs_visit(reach, now) {
      vacancy.is_right_for_all(@roster, [], @policy) and vacancy.is_waiting(now, @policy)
    }
  }
}

// A part's time is within its whole's.
proof fn spans_parts(desk: Desk, id: Text) {
  claim every other, part in desk.parts {
    if part.whole == id and desk.vacancies.get(other) is some(alone) {
      desk.vacancies.get(id) is some(whole)
        and whole.absence.job.span.start <= alone.absence.job.span.start
        and alone.absence.job.span.end <= whole.absence.job.span.end
    }
  }

  if desk.vacancies.has(id) { knows_parts(desk, id) }
}

// Whether someone is busy for a job depends only on the absences that overlap it.
proof fn stays_busy(was: Desk, desk: Desk, job: Job) {
  require every id, vacancy in was.vacancies {
    if vacancy.absence.job.span.overlaps(job.span) {
      identical(desk.vacancies.get(id), some(vacancy))
    }
  }

  claim every name, person in was.roster {
    if person.is_busy_for(job) and desk.roster.get(name) is some(later) { later.is_busy_for(job) }
  }

  prove every time: Span {
    if job.meets(time) { job.span.overlaps(time) }
  }

  prove every other: Job {
    if other.clashes(job) { other.span.overlaps(job.span) }
  }

  prove every name, person in was.roster {
    every id, booked in person.bookings {
      if booked.clashes(job) {
        desk.roster.get(name) is some(later) and later.bookings.get(id) == booked
      }
    }
  }

  prove every name, person in was.roster {
    every part in person.worked {
      if job.meets(part) {
        desk.roster.get(name) is some(later) and later.worked.has(part)
      }
    }
  }
}

// An event gives no work to the searches that are out of its reach, so they need no visit.
proof fn leaves_at_rest(first: Desk, desk: Desk, event: Event, reach: Reach, now: Moment) {
  require first.is_reach(reach, event), desk.changes_only_named(first, event)
  require desk.moves_on_from(first),
    desk.has_recorded(first, event, now),
    desk.policy == first.policy
  claim if first.is_up_to_date() { desk.rests_beyond(reach, now) }

  if first.is_up_to_date() and event is not :substitute(_) {
    prove every id, vacancy in desk.vacancies {
      identical(first.vacancies.get(id), some(vacancy)) or reach.takes_in(vacancy.absence.job.span)
    }

    prove every name, person in desk.roster { first.roster.get(name)?.profile == person.profile }
    prove every id, vacancy in desk.vacancies {
      if not Watch(vacancy).needs_visit(reach, now) {
        vacancy.is_right_for_all(desk.roster, [], desk.policy)
          and vacancy.is_waiting(now, desk.policy)
      }
    } by {
      leaves_one_at_rest(first, desk, id, reach, now)
    }
  }
}

proof fn leaves_one_at_rest(first: Desk, desk: Desk, id: Text, reach: Reach, now: Moment) {
  require first.is_up_to_date(), desk.moves_on_from(first), desk.policy == first.policy
  require every name, person in desk.roster { first.roster.get(name)?.profile == person.profile }
  require every other, vacancy in desk.vacancies {
    identical(first.vacancies.get(other), some(vacancy)) or reach.takes_in(vacancy.absence.job.span)
  }

  require desk.vacancies.has(id), not Watch(desk.vacancies[id]).needs_visit(reach, now)
  claim desk.vacancies[id].is_right_for_all(desk.roster, [], desk.policy)
  claim desk.vacancies[id].is_waiting(now, desk.policy)

  job = desk.vacancies[id].absence.job
  prove every span: Span {
    if reach.takes_in(span) { not span.overlaps(job.span) }
  }

  prove identical(first.vacancies.get(id), desk.vacancies.get(id))
  stays_busy(first, desk, job)
  stays_busy(desk, first, job)
  prove every name, person in desk.roster {
    first.is_right_for(name) and first.roster[name].can_take(job) == person.can_take(job)
  }
}
