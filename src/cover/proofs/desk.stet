// Why the claims about a desk hold from one step of a call to the next. None of this is built.

part of desk

// What one reply sends is true, and only a back-out can make an earlier message untrue.
spec fn Desk.responds_truly(
  self,
  before: Desk,
  reply: Reply,
  sent: [Message],
  now: Moment,
) -> Bool {
  opaque
  (every id: OfferId { @has_made(id) == before.has_made(id) })
    and (every message in sent {
      @shows(message, now)
        and message is not :offer(_, _)
        and not (reply.choice is :back_out and message.rests_on_holder())
    })
    and (every message: Message {
      if before.shows(message, now) and message is not :offer(_, _) {
        @shows(message, now) or (reply.choice is :back_out and message.rests_on_holder())
      }
    })
    and every id: OfferId {
      every reason: Reason {
        if @has_offer(id, :withdrawn(reason)) and not before.has_offer(id, :withdrawn(reason)) {
          reply.choice is :accept and @shows(:withdrawal(id, reason), now)
        }
      }
    }
}

// All that has been sent since `before` is true, and each withdrawal had a true reason. While there
// may be back-outs still to handle, there's nothing that one could make untrue.
spec fn Desk.is_true_so_far(
  self,
  before: Desk,
  sent: [Message],
  may_back_out: Bool,
  now: Moment,
) -> Bool {
  opaque
  (every id: OfferId { @has_made(id) == before.has_made(id) })
    and (every message in sent {
      @shows(message, now)
        and message is not :offer(_, _)
        and not (may_back_out and message.rests_on_holder())
    })
    and every id: OfferId {
      every reason: Reason {
        if @has_offer(id, :withdrawn(reason)) and not before.has_offer(id, :withdrawn(reason)) {
          not may_back_out and @shows(:withdrawal(id, reason), now)
        }
      }
    }
}

spec fn has_back_out(replies: [Reply]) -> Bool {
  any reply in replies { reply.choice is :back_out }
}

proof fn stays_true(
  first: Desk,
  was: Desk,
  desk: Desk,
  left: [Reply],
  sent: [Message],
  more: [Message],
  now: Moment,
) {
  require left.size > 0, every later in left { turn(left[0].choice) <= turn(later.choice) }
  require was.is_true_so_far(first, sent, has_back_out(left), now)
  require desk.responds_truly(was, left[0], more, now)
  claim desk.is_true_so_far(first, sent + more, has_back_out(left[1..]), now)
}

proof fn ends_true(first: Desk, desk: Desk, sent: [Message], now: Moment) {
  require desk.is_true_so_far(first, sent, false, now), desk.follows(first)
  require every id, _ in desk.vacancies { first.vacancies.has(id) }
  claim every message in sent { desk.is_true(message, first, now) }
  claim desk.confirms_truly(sent), every message in sent { desk.shows(message, now) }
}

// A good acceptance is confirmed, and any other stays good unless that confirmation rules it out.
spec fn Desk.spares_others(self, before: Desk, reply: Reply, sent: [Message], now: Moment) -> Bool {
  opaque
  (if before.is_good_acceptance(reply, now) { sent.has(:confirmation(reply.offer)) })
    and every other: Reply {
      if before.is_good_acceptance(other, now) and other.offer != reply.offer {
        @is_good_acceptance(other, now)
          or (before.is_good_acceptance(reply, now) and before.clashes(reply.offer, other.offer))
      }
    }
}

// Each contender has been confirmed or beaten, or else is still to be handled and still good.
spec fn Desk.is_fair_so_far(
  self,
  before: Desk,
  replies: [Reply],
  left: [Reply],
  sent: [Message],
  now: Moment,
) -> Bool {
  opaque
  every reply in replies {
    if before.is_contender(reply, replies, now) {
      before.is_confirmed_or_beaten(reply.offer, sent)
        or (left.has(reply) and @is_good_acceptance(reply, now))
    }
  }
}

proof fn stays_fair(
  first: Desk,
  was: Desk,
  desk: Desk,
  replies: [Reply],
  left: [Reply],
  sent: [Message],
  more: [Message],
  now: Moment,
) {
  require left.size > 0, replies.has(left[0]), was.follows(first)
  require every id: OfferId { was.has_made(id) == first.has_made(id) }
  require every later in left { not (first.precedence(later) < first.precedence(left[0])) }
  require was.is_fair_so_far(first, replies, left, sent, now)
  require desk.spares_others(was, left[0], more, now)
  claim desk.is_fair_so_far(first, replies, left[1..], sent + more, now)

  next = left[0]
  prove every reply in left {
    if first.is_good_acceptance(reply, now)
        and was.is_good_acceptance(next, now)
        and was.clashes(next.offer, reply.offer) {
      first.clashes(next.offer, reply.offer) and first.outranks(next.offer, reply.offer)
    }
  } by {
    prove if was.is_good_acceptance(next, now) { first.has_made(next.offer) }
  }

  prove every reply in replies {
    if first.is_contender(reply, replies, now) {
      first.is_confirmed_or_beaten(reply.offer, sent + more)
        or (left[1..].has(reply) and desk.is_good_acceptance(reply, now))
    }
  } by {
    if not first.is_confirmed_or_beaten(reply.offer, sent) {
      prove left.has(reply) and was.is_good_acceptance(reply, now)
      if reply.offer == next.offer { prove reply == next }
      if was.is_good_acceptance(next, now) { prove (sent + more).has(:confirmation(next.offer)) }
    }
  }
}

// Whether each holder still holds their absence or has backed out of it, and these messages confirm
// none of them again.
spec fn Desk.minds_holders(self, before: Desk, sent: [Message]) -> Bool {
  opaque
  (every id, was in before.vacancies {
    if was.state is :covered(name) {
      @vacancies.get(id)?.offers.get(name) is some(offer)
        and offer.status is :accepted | :backed_out
    }
  })
    and every message in sent {
      if message is :confirmation(id) { not before.holds(id.person, id.absence) }
    }
}

// What a reply does to the holder of its own absence is all that it does to any holder.
proof fn minds_one(first: Desk, desk: Desk, id: OfferId, sent: [Message], now: Moment) {
  require first.vacancies.has(id.absence), desk.vacancies.has(id.absence)
  require differ_only_in(first.vacancies, desk.vacancies, id.absence)

  spec was = first.vacancies[id.absence]
  spec after = desk.vacancies[id.absence]

  require after.follows(was), after.leaves_ended(was, now)
  require if was.state is :covered(name) {
    after.offers.get(name) is some(offer) and offer.status is :accepted | :backed_out
  }

  require every message in sent {
    if message is :confirmation(won) { won == id and was.has_offer(id, :open) }
  }

  claim desk.follows(first), desk.leaves_ended(first, now), desk.minds_holders(first, sent)
}

proof fn minds_in_turn(first: Desk, was: Desk, desk: Desk, sent: [Message], more: [Message]) {
  require was.follows(first), desk.follows(was), desk.confirms_truly(more)
  require was.minds_holders(first, sent), desk.minds_holders(was, more)
  claim desk.minds_holders(first, sent + more)
}

// Whether `told` is `sent`, but with a reminder for each holder who named the wrong offer.
spec fn Desk.only_reminds(self, sent: [Message], told: [Message], now: Moment) -> Bool {
  told.size == sent.size and every at in 0..sent.size {
    if sent[at] is :answer(id, answer) and @reminder(id, answer, now) is some(better) {
      told[at] == :answer(id, better)
    } else {
      told[at] == sent[at]
    }
  }
}

proof fn reminds_truly(
  first: Desk,
  desk: Desk,
  replies: [Reply],
  sent: [Message],
  told: [Message],
  now: Moment,
) {
  require desk.only_reminds(sent, told, now),
    desk.follows(first),
    desk.is_explained_by(replies, first, now)
  require every id: OfferId { desk.has_made(id) == first.has_made(id) }
  require desk.confirms_truly(sent), every message in sent { desk.is_true(message, first, now) }
  require desk.tells_changes(first, sent), first.settles_fairly(replies, sent, now)
  require desk.minds_holders(first, sent), every message in sent { desk.shows(message, now) }
  require desk.now == now, identical(desk.parts, first.parts)
  claim desk.confirms_truly(told), every message in told { desk.is_true(message, first, now) }
  claim desk.tells_changes(first, told), first.settles_fairly(replies, told, now)
  claim desk.answers_say_who_holds(told, now), desk.minds_holders(first, told)

  prove every message in sent {
    told.has(message)
      or (message is :answer(id, answer)
        and (answer is :replaced | :no_such_offer or desk.names_wrong_one(id, now)))
  }

  prove every id: OfferId {
    if desk.names_wrong_one(id, now) { not desk.has_changed(id, first) }
  } by {
    misnames_no_change(first, desk, id, now)
  }

  prove every at in 0..told.size {
    if told[at] is :answer(id, answer) {
      answer.says_yours()
          == (desk.holds(id.person, id.absence) or desk.has_kept(id.person, id.absence))
        and (answer is :yours_instead(_)) == desk.names_wrong_one(id, now)
    }
  } by {
    prove desk.shows(sent[at], now)
    if sent[at] is :answer(to, was) { reminder_is_true(desk, to, was, now) }
  }

  prove every at in 0..told.size { desk.is_true(told[at], first, now) } by {
    prove desk.is_true(sent[at], first, now)
    prove desk.shows(sent[at], now)
    if sent[at] is :answer(to, was) { reminder_is_true(desk, to, was, now) }
    cases told[at] == sent[at]
  }
}

// A holder who stays gets an answer, which has to say so. One who leaves is told of that change.
proof fn holders_hear(first: Desk, desk: Desk, replies: [Reply], sent: [Message], now: Moment) {
  require desk.follows(first), desk.is_explained_by(replies, first, now)
  require every id: OfferId { desk.has_made(id) == first.has_made(id) }
  require answers_each_once(sent, replies), desk.answers_say_who_holds(sent, now)
  require desk.minds_holders(first, sent), desk.tells_changes(first, sent)
  claim desk.tells_holders(first, replies, sent)

  prove every reply in replies {
    any message in sent { message.responds_to(reply.offer) }
  } by {
    prove responses(sent, reply.offer) > 0
  }

  // Those who stay.
  prove every reply in replies {
    id = reply.offer
    if first.holds(id.person, id.absence) and desk.holds(id.person, id.absence) {
      any message in sent {
        message is :answer(to, answer) and to == id and answer.says_yours()
      }
    }
  }

  // Those who leave.
  prove every reply in replies {
    id = reply.offer
    if first.holds(id.person, id.absence) and not desk.holds(id.person, id.absence) {
      desk.vacancies.get(id.absence)?.offers.get(id.person) is some(offer)
        and offer.status is :backed_out
        and sent.has(:answer(OfferId { ..id, number: offer.number }, :backed_out))
    }
  }
}

// Only the senders of these replies may need their offers reviewed, only the absences that they
// name have changed, and no wave has been put off.
spec fn Desk.disturbs_only(self, replies: [Reply], before: Desk, now: Moment) -> Bool {
  opaque
  (if before.is_timed(now) { @is_timed(now) })
    and (every name: Text { @roster.has(name) == before.roster.has(name) })
    and (every id: Text {
      identical(@vacancies.get(id), before.vacancies.get(id))
        or any reply in replies { reply.offer.absence == id }
    })
    and every name: Text {
      if before.is_right_for(name) {
        @is_right_for(name) or any reply in replies { reply.offer.person == name }
      }
    }
}

proof fn disturbs_in_turn(
  first: Desk,
  was: Desk,
  desk: Desk,
  replies: [Reply],
  reply: Reply,
  now: Moment,
) {
  require replies.has(reply)
  require was.disturbs_only(replies, first, now), desk.disturbs_only([reply], was, now)
  claim desk.disturbs_only(replies, first, now)
}

// Whether nothing but the time has changed since the desk was last up to date.
spec fn Desk.has_no_news(self, now: Moment) -> Bool {
  @is_timed(now)
    and (every name: Text { @is_right_for(name) })
    and every id, _ in @searches.by_id() {
      @vacancies.get(id) is some(vacancy)
        and vacancy.state is :searching
        and vacancy.is_awaited()
        and (vacancy.is_due(now) or vacancy.is_waiting(now, @policy))
    }
}

// What holds of the one search that has moved on holds of the desk.
proof fn advances_truly(was: Desk, desk: Desk, id: Text, sent: [Message], now: Moment) {
  require was.vacancies.has(id), desk.vacancies.has(id), identical(desk.roster, was.roster)
  require differ_only_in(was.vacancies, desk.vacancies, id)
  require desk.vacancies[id].follows(was.vacancies[id])
  require desk.vacancies[id].has_aged(was.vacancies[id], now)
  require desk.vacancies[id].tells_changes(was.vacancies[id], sent)
  require desk.vacancies[id].keeps_ended(was.vacancies[id], desk.roster)
  claim desk.follows(was) and desk.tells_changes(was, sent)
  claim desk.still_shows(was, now)
}

// Whether the absences and people are those of `before`, in the states that time alone leads to.
// The only new absences are parts that have just gone on alone.
spec fn Desk.has_aged(self, before: Desk, now: Moment) -> Bool {
  identical(@roster, before.roster)
    and identical(@parts, before.parts)
    and (every id, vacancy in @vacancies {
      before.vacancies.has(id)
        or (vacancy.state is :searching | :unfilled
          and before.state_of(id) is some(:searching | :split))
    })
    and every id, was in before.vacancies {
      @vacancies.get(id) is some(vacancy) and vacancy.has_aged(was, now)
    }
}

// Whether what was so `before` still is, apart from what a new offer or a withdrawal overtakes.
spec fn Desk.still_shows(self, before: Desk, now: Moment) -> Bool {
  every message: Message {
    if before.shows(message, now) {
      @shows(message, now) or message is :offer(_, _) | :answer(_, :withdrawn(_) | :no_such_offer)
    }
  }
}

// Time alone neither gives an absence a holder, takes one away, nor cancels it.
proof fn ages_quietly(first: Desk, was: Desk, desk: Desk, event: Event, now: Moment) {
  require was.new_holders_accepted(first, event, now), was.displaces_nobody(first, event, now)
  require was.has_recorded(first, event, now), desk.has_aged(was, now)
  claim desk.new_holders_accepted(first, event, now) and desk.displaces_nobody(first, event, now)
  claim desk.has_recorded(first, event, now)
}

proof fn ages_truly(
  first: Desk,
  was: Desk,
  desk: Desk,
  sent: [Message],
  more: [Message],
  now: Moment,
) {
  require desk.has_aged(was, now), desk.still_shows(was, now)
  require was.confirms_truly(sent), every message in sent { was.is_true(message, first, now) }
  require every message in more { desk.is_fair_prompt(message) and desk.shows(message, now) }
  require was.answers_say_who_holds(sent, now)
  claim every message in sent + more { desk.is_true(message, first, now) }
  claim desk.answers_say_who_holds(sent + more, now)

  ages_holders(was, desk, now)
}

proof fn adds_no_response(sent: [Message], more: [Message]) {
  require every message in more { message is not :confirmation(_) | :answer(_, _) }
  claim every offer: OfferId { responses(sent + more, offer) == responses(sent, offer) }
}

// Whether this person has just been booked, with these messages, or else already had it.
spec fn Desk.has_booked(self, before: Desk, name: Text, id: Text, sent: [Message]) -> Bool {
  if before.is_covered_by(name, id) {
    return identical(@vacancies, before.vacancies)
      and identical(@parts, before.parts)
      and sent.is_empty()
  }

  @holds(name, id) and before.announces_booking(name, id, sent)
}

// Time alone neither undoes a booking, nor confirms it again.
proof fn booking_stands(
  first: Desk,
  was: Desk,
  desk: Desk,
  event: Event,
  sent: [Message],
  more: [Message],
  now: Moment,
) {
  require desk.has_aged(was, now)
  require every offer: OfferId { responses(sent + more, offer) == responses(sent, offer) }
  require if event is :book(id, name) { was.has_booked(first, name, id, sent) }
  claim if event is :book(id, name) {
    desk.shows_cover(name, id)
      and (first.is_covered_by(name, id) or first.announces_booking(name, id, sent + more))
  }

  if event is :book(id, name) {
    prove was.is_covered_by(name, id)
    prove desk.is_covered_by(name, id)
    has_one_level(desk, id)
    if desk.vacancies.has(id) { knows_parts(desk, id) }
  }
}

// An acceptance comes before the deadline, and a booking before any of the times has ended.
proof fn starts_in_time(first: Desk, desk: Desk, event: Event, now: Moment) {
  require desk.new_holders_accepted(first, event, now), desk.moves_on_from(first)
  require if event is :book(id, name) and desk.holds(name, id) and not first.holds(name, id) {
    first.vacancies.get(id) is some(vacancy) and vacancy.has_no_ended_time(now)
  }

  claim desk.backdates_nothing(first, now)
}

// Whether this event names this absence, or cancels its whole.
spec fn Desk.names(self, event: Event, id: Text) -> Bool {
  match event {
    :absence(absence) => absence.job.id == id
    :book(named, _) => named == id
    :cancel(named) => named == id or @parts.get(id)?.whole == named
    :replies(replies) => any reply in replies { reply.offer.absence == id }
    :substitute(_) | :tick => false
  }
}

spec fn Desk.changes_only_named(self, before: Desk, event: Event) -> Bool {
  opaque
  (event is :substitute(_) or every name, _ in @roster { before.roster.has(name) })
    and (event is :absence(_) or every id, _ in @vacancies { before.vacancies.has(id) })
    and every id: Text {
      before.names(event, id) or identical(@vacancies.get(id), before.vacancies.get(id))
    }
}

// Whether this reach takes in each absence that the event names, or all time for a new profile.
spec fn Desk.is_reach(self, reach: Reach, event: Event) -> Bool {
  opaque
  match event {
    :substitute(_) => reach is :all
    :absence(absence) => reach.takes_in(absence.job.span)
    else => every id, vacancy in @vacancies {
      if @names(event, id) { reach.takes_in(vacancy.absence.job.span) }
    }
  }
}

// Whether each search that's out of this reach has nothing to do until it wakes.
spec fn Desk.rests_beyond(self, reach: Reach, now: Moment) -> Bool {
  opaque
  every _, vacancy in @vacancies {
    if not Watch(vacancy).needs_visit(reach, now) {
      vacancy.is_right_for_all(@roster, [], @policy) and vacancy.is_waiting(now, @policy)
    }
  }
}

// Whether someone is busy for a job depends only on the absences that overlap it.
proof fn stays_busy(was: Desk, desk: Desk, job: Job) {
  require every id, vacancy in was.vacancies {
    if vacancy.absence.job.span.overlaps(job.span) {
      identical(desk.vacancies.get(id), some(vacancy))
    }
  }

  claim every name, person in was.roster {
    if person.is_busy_for(job) and desk.roster.get(name) is some(later) { later.is_busy_for(job) }
  }

  prove every time: Span {
    if job.meets(time) { job.span.overlaps(time) }
  }

  prove every other: Job {
    if other.clashes(job) { other.span.overlaps(job.span) }
  }

  prove every name, person in was.roster {
    every id, booked in person.bookings {
      if booked.clashes(job) {
        desk.roster.get(name) is some(later) and later.bookings.get(id) == booked
      }
    }
  }

  prove every name, person in was.roster {
    every part in person.worked {
      if job.meets(part) {
        desk.roster.get(name) is some(later) and later.worked.has(part)
      }
    }
  }
}

// An event gives no work to the searches that are out of its reach, so they need no visit.
proof fn leaves_at_rest(first: Desk, desk: Desk, event: Event, reach: Reach, now: Moment) {
  require first.is_reach(reach, event), desk.changes_only_named(first, event)
  require desk.moves_on_from(first),
    desk.has_recorded(first, event, now),
    desk.policy == first.policy
  claim if first.is_up_to_date() { desk.rests_beyond(reach, now) }

  if first.is_up_to_date() and event is not :substitute(_) {
    prove every id, vacancy in desk.vacancies {
      identical(first.vacancies.get(id), some(vacancy)) or reach.takes_in(vacancy.absence.job.span)
    }

    prove every name, person in desk.roster { first.roster.get(name)?.profile == person.profile }
    prove every id, vacancy in desk.vacancies {
      if not Watch(vacancy).needs_visit(reach, now) {
        vacancy.is_right_for_all(desk.roster, [], desk.policy)
          and vacancy.is_waiting(now, desk.policy)
      }
    } by {
      leaves_one_at_rest(first, desk, id, reach, now)
    }
  }
}

proof fn leaves_one_at_rest(first: Desk, desk: Desk, id: Text, reach: Reach, now: Moment) {
  require first.is_up_to_date(), desk.moves_on_from(first), desk.policy == first.policy
  require every name, person in desk.roster { first.roster.get(name)?.profile == person.profile }
  require every other, vacancy in desk.vacancies {
    identical(first.vacancies.get(other), some(vacancy)) or reach.takes_in(vacancy.absence.job.span)
  }

  require desk.vacancies.has(id), not Watch(desk.vacancies[id]).needs_visit(reach, now)
  claim desk.vacancies[id].is_right_for_all(desk.roster, [], desk.policy)
  claim desk.vacancies[id].is_waiting(now, desk.policy)

  job = desk.vacancies[id].absence.job
  prove every span: Span {
    if reach.takes_in(span) { not span.overlaps(job.span) }
  }

  prove identical(first.vacancies.get(id), desk.vacancies.get(id))
  stays_busy(first, desk, job)
  stays_busy(desk, first, job)
  prove every name, person in desk.roster {
    first.is_right_for(name) and first.roster[name].can_take(job) == person.can_take(job)
  }
}
