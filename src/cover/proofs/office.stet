// Why the claims about cancellations and bookings hold. None of this is built.

part of desk

// --- Cancellations ---

// Whether all that has happened since `before` is that some absences were canceled, with these
// messages.
spec fn Desk.only_cancels(self, before: Desk, sent: [Message], now: Moment) -> Bool {
  @tells_changes(before, sent)
    and @leaves_ended(before, now)
    and (every id, _ in @vacancies { before.vacancies.has(id) })
    and (every id, was in before.vacancies {
      @vacancies.get(id) is some(vacancy)
        and vacancy.wave == was.wave
        and vacancy.breaks_up(was, now)
        and (identical(vacancy, was) or vacancy.state is :canceled)
    })
    and (every name: Text {
      @roster.get(name)?.profile == before.roster.get(name)?.profile
    })
    and every message in sent {
      message is :withdrawal(id, :canceled)
        and @has_offer(id, :withdrawn(:canceled))
        and @is_canceled(id.absence)
    }
}

proof fn cancels_one(was: Desk, desk: Desk, id: Text, sent: [Message], now: Moment) {
  require was.vacancies.has(id),
    desk.is_canceled(id),
    differ_only_in(was.vacancies, desk.vacancies, id)
  require desk.vacancies[id].tells_changes(was.vacancies[id], sent)
  require desk.vacancies[id].leaves_ended(was.vacancies[id], now)
  claim desk.tells_changes(was, sent), desk.leaves_ended(was, now)
}

proof fn cancels_in_turn(
  first: Desk,
  was: Desk,
  desk: Desk,
  sent: [Message],
  more: [Message],
  now: Moment,
) {
  require was.follows(first), desk.follows(was)
  require was.only_cancels(first, sent, now), desk.only_cancels(was, more, now)
  claim desk.follows(first), desk.only_cancels(first, sent + more, now)

  tells_in_turn(first, was, desk, sent, more)
  ends_in_turn(first, was, desk, now)
  prove every id: OfferId {
    if was.is_canceled(id.absence) and was.has_offer(id, :withdrawn(:canceled)) {
      desk.has_offer(id, :withdrawn(:canceled))
    }
  }
}

// --- Bookings ---

// Whether this person has just been booked, with these messages, or else already had it.
spec fn Desk.has_booked(self, before: Desk, name: Text, id: Text, sent: [Message]) -> Bool {
  if before.is_covered_by(name, id) {
    return identical(@vacancies, before.vacancies)
      and identical(@parts, before.parts)
      and sent.is_empty()
  }

  @holds(name, id) and before.announces_booking(name, id, sent)
}

// Time alone neither undoes a booking, nor confirms it again.
proof fn booking_stands(
  first: Desk,
  was: Desk,
  desk: Desk,
  event: Event,
  sent: [Message],
  more: [Message],
  now: Moment,
) {
  require desk.has_aged(was, now)
  require every offer: OfferId { responses(sent + more, offer) == responses(sent, offer) }
  require if event is :book(id, name) { was.has_booked(first, name, id, sent) }
  claim if event is :book(id, name) {
    desk.shows_cover(name, id)
      and (first.is_covered_by(name, id) or first.announces_booking(name, id, sent + more))
  }

  if event is :book(id, name) {
    prove was.is_covered_by(name, id)
    prove desk.is_covered_by(name, id)
    has_one_level(desk, id)
    if desk.vacancies.has(id) { knows_parts(desk, id) }
  }
}

// An acceptance comes before the deadline, and a booking before any of the times has ended.
proof fn starts_in_time(first: Desk, desk: Desk, event: Event, now: Moment) {
  require desk.new_holders_accepted(first, event, now), desk.moves_on_from(first)
  require if event is :book(id, name) and desk.holds(name, id) and not first.holds(name, id) {
    first.vacancies.get(id) is some(vacancy) and vacancy.has_no_ended_time(now)
  }

  claim desk.backdates_nothing(first, now)
}
