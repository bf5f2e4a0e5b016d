// Why the claims about a desk hold from one step of a call to the next. None of this is built.

part of desk

// Whether nothing but the time has changed since the desk was last up to date.
spec fn Desk.has_no_news(self, now: Moment) -> Bool {
  @is_timed(now)
    and (every name: Text { @is_right_for(name) })
    and every id, _ in @searches.by_id() {
      @vacancies.get(id) is some(vacancy)
        and vacancy.state is :searching
        and vacancy.is_awaited()
        and (vacancy.is_due(now) or vacancy.is_waiting(now, @policy))
    }
}

// What holds of the one search that has moved on holds of the desk.
proof fn advances_truly(was: Desk, desk: Desk, id: Text, sent: [Message], now: Moment) {
  require was.vacancies.has(id), desk.vacancies.has(id), identical(desk.roster, was.roster)
  require differ_only_in(was.vacancies, desk.vacancies, id)
  require desk.vacancies[id].follows(was.vacancies[id])
  require desk.vacancies[id].has_aged(was.vacancies[id], now)
  require desk.vacancies[id].tells_changes(was.vacancies[id], sent)
  require desk.vacancies[id].keeps_ended(was.vacancies[id], desk.roster)
  claim desk.follows(was) and desk.tells_changes(was, sent)
  claim desk.still_shows(was, now)
}

// Whether the absences and people are those of `before`, in the states that time alone leads to.
// The only new absences are parts that have just gone on alone.
spec fn Desk.has_aged(self, before: Desk, now: Moment) -> Bool {
  identical(@roster, before.roster)
    and identical(@parts, before.parts)
    and (every id, vacancy in @vacancies {
      before.vacancies.has(id)
        or (vacancy.state is :searching | :unfilled
          and before.state_of(id) is some(:searching | :split))
    })
    and every id, was in before.vacancies {
      @vacancies.get(id) is some(vacancy) and vacancy.has_aged(was, now)
    }
}

// Whether what was so `before` still is, apart from what a new offer or a withdrawal overtakes.
spec fn Desk.still_shows(self, before: Desk, now: Moment) -> Bool {
  every message: Message {
    if before.shows(message, now) {
      @shows(message, now) or message is :offer(_, _) | :answer(_, :withdrawn(_) | :no_such_offer)
    }
  }
}

// Time alone neither gives an absence a holder, takes one away, nor cancels it.
proof fn ages_quietly(first: Desk, was: Desk, desk: Desk, event: Event, now: Moment) {
  require was.new_holders_accepted(first, event, now), was.displaces_nobody(first, event, now)
  require was.has_recorded(first, event, now), desk.has_aged(was, now)
  claim desk.new_holders_accepted(first, event, now) and desk.displaces_nobody(first, event, now)
  claim desk.has_recorded(first, event, now)
}

proof fn ages_truly(
  first: Desk,
  was: Desk,
  desk: Desk,
  sent: [Message],
  more: [Message],
  now: Moment,
) {
  require desk.has_aged(was, now), desk.still_shows(was, now)
  require was.confirms_truly(sent), every message in sent { was.is_true(message, first, now) }
  require every message in more { desk.is_fair_prompt(message) and desk.shows(message, now) }
  require was.answers_say_who_holds(sent, now)
  claim every message in sent + more { desk.is_true(message, first, now) }
  claim desk.answers_say_who_holds(sent + more, now)

  ages_holders(was, desk, now)
}

proof fn adds_no_response(sent: [Message], more: [Message]) {
  require every message in more { message is not :confirmation(_) | :answer(_, _) }
  claim every offer: OfferId { responses(sent + more, offer) == responses(sent, offer) }
}

// Whether this person has just been booked, with these messages, or else already had it.
spec fn Desk.has_booked(self, before: Desk, name: Text, id: Text, sent: [Message]) -> Bool {
  if before.is_covered_by(name, id) {
    return identical(@vacancies, before.vacancies)
      and identical(@parts, before.parts)
      and sent.is_empty()
  }

  @holds(name, id) and before.announces_booking(name, id, sent)
}

// Time alone neither undoes a booking, nor confirms it again.
proof fn booking_stands(
  first: Desk,
  was: Desk,
  desk: Desk,
  event: Event,
  sent: [Message],
  more: [Message],
  now: Moment,
) {
  require desk.has_aged(was, now)
  require every offer: OfferId { responses(sent + more, offer) == responses(sent, offer) }
  require if event is :book(id, name) { was.has_booked(first, name, id, sent) }
  claim if event is :book(id, name) {
    desk.shows_cover(name, id)
      and (first.is_covered_by(name, id) or first.announces_booking(name, id, sent + more))
  }

  if event is :book(id, name) {
    prove was.is_covered_by(name, id)
    prove desk.is_covered_by(name, id)
    has_one_level(desk, id)
    if desk.vacancies.has(id) { knows_parts(desk, id) }
  }
}

// An acceptance comes before the deadline, and a booking before any of the times has ended.
proof fn starts_in_time(first: Desk, desk: Desk, event: Event, now: Moment) {
  require desk.new_holders_accepted(first, event, now), desk.moves_on_from(first)
  require if event is :book(id, name) and desk.holds(name, id) and not first.holds(name, id) {
    first.vacancies.get(id) is some(vacancy) and vacancy.has_no_ended_time(now)
  }

  claim desk.backdates_nothing(first, now)
}

// Whether this event names this absence, or cancels its whole.
spec fn Desk.names(self, event: Event, id: Text) -> Bool {
  match event {
    :absence(absence) => absence.job.id == id
    :book(named, _) => named == id
    :cancel(named) => named == id or @parts.get(id)?.whole == named
    :replies(replies) => any reply in replies { reply.offer.absence == id }
    :substitute(_) | :tick => false
  }
}

spec fn Desk.changes_only_named(self, before: Desk, event: Event) -> Bool {
  opaque
  (event is :substitute(_) or every name, _ in @roster { before.roster.has(name) })
    and (event is :absence(_) or every id, _ in @vacancies { before.vacancies.has(id) })
    and every id: Text {
      before.names(event, id) or identical(@vacancies.get(id), before.vacancies.get(id))
    }
}

// Whether this reach takes in each absence that the event names, or all time for a new profile.
spec fn Desk.is_reach(self, reach: Reach, event: Event) -> Bool {
  opaque
  match event {
    :substitute(_) => reach is :all
    :absence(absence) => reach.takes_in(absence.job.span)
    else => every id, vacancy in @vacancies {
      if @names(event, id) { reach.takes_in(vacancy.absence.job.span) }
    }
  }
}

// Whether each search that's out of this reach has nothing to do until it wakes.
spec fn Desk.rests_beyond(self, reach: Reach, now: Moment) -> Bool {
  opaque
  every _, vacancy in @vacancies {
    if not Watch(vacancy).needs_visit(reach, now) {
      vacancy.is_right_for_all(@roster, [], @policy) and vacancy.is_waiting(now, @policy)
    }
  }
}

// Whether someone is busy for a job depends only on the absences that overlap it.
proof fn stays_busy(was: Desk, desk: Desk, job: Job) {
  require every id, vacancy in was.vacancies {
    if vacancy.absence.job.span.overlaps(job.span) {
      identical(desk.vacancies.get(id), some(vacancy))
    }
  }

  claim every name, person in was.roster {
    if person.is_busy_for(job) and desk.roster.get(name) is some(later) { later.is_busy_for(job) }
  }

  prove every time: Span {
    if job.meets(time) { job.span.overlaps(time) }
  }

  prove every other: Job {
    if other.clashes(job) { other.span.overlaps(job.span) }
  }

  prove every name, person in was.roster {
    every id, booked in person.bookings {
      if booked.clashes(job) {
        desk.roster.get(name) is some(later) and later.bookings.get(id) == booked
      }
    }
  }

  prove every name, person in was.roster {
    every part in person.worked {
      if job.meets(part) {
        desk.roster.get(name) is some(later) and later.worked.has(part)
      }
    }
  }
}

// An event gives no work to the searches that are out of its reach, so they need no visit.
proof fn leaves_at_rest(first: Desk, desk: Desk, event: Event, reach: Reach, now: Moment) {
  require first.is_reach(reach, event), desk.changes_only_named(first, event)
  require desk.moves_on_from(first),
    desk.has_recorded(first, event, now),
    desk.policy == first.policy
  claim if first.is_up_to_date() { desk.rests_beyond(reach, now) }

  if first.is_up_to_date() and event is not :substitute(_) {
    prove every id, vacancy in desk.vacancies {
      identical(first.vacancies.get(id), some(vacancy)) or reach.takes_in(vacancy.absence.job.span)
    }

    prove every name, person in desk.roster { first.roster.get(name)?.profile == person.profile }
    prove every id, vacancy in desk.vacancies {
      if not Watch(vacancy).needs_visit(reach, now) {
        vacancy.is_right_for_all(desk.roster, [], desk.policy)
          and vacancy.is_waiting(now, desk.policy)
      }
    } by {
      leaves_one_at_rest(first, desk, id, reach, now)
    }
  }
}

proof fn leaves_one_at_rest(first: Desk, desk: Desk, id: Text, reach: Reach, now: Moment) {
  require first.is_up_to_date(), desk.moves_on_from(first), desk.policy == first.policy
  require every name, person in desk.roster { first.roster.get(name)?.profile == person.profile }
  require every other, vacancy in desk.vacancies {
    identical(first.vacancies.get(other), some(vacancy)) or reach.takes_in(vacancy.absence.job.span)
  }

  require desk.vacancies.has(id), not Watch(desk.vacancies[id]).needs_visit(reach, now)
  claim desk.vacancies[id].is_right_for_all(desk.roster, [], desk.policy)
  claim desk.vacancies[id].is_waiting(now, desk.policy)

  job = desk.vacancies[id].absence.job
  prove every span: Span {
    if reach.takes_in(span) { not span.overlaps(job.span) }
  }

  prove identical(first.vacancies.get(id), desk.vacancies.get(id))
  stays_busy(first, desk, job)
  stays_busy(desk, first, job)
  prove every name, person in desk.roster {
    first.is_right_for(name) and first.roster[name].can_take(job) == person.can_take(job)
  }
}
