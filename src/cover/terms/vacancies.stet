// The terms that the claims about one absence are written in. None of this is built.

part of vacancies

pub spec fn Vacancy.is_held_by(self, name: Text) -> Bool {
  @state is :covered(holder) and holder == name
}

// Offers only move forward: none is forgotten, none is opened or accepted a second time, and one
// that has ended stays as it ended.
pub spec fn Vacancy.moves_on_from(self, before: Vacancy) -> Bool {
  @absence == before.absence
    and @closes == before.closes
    and identical(@parts, before.parts)
    and (if before.state is :split | :canceled {
      @state is :split | :canceled
        and @past == before.past
        and every name: Text { @offers.get(name) == before.offers.get(name) }
    })
    and every name, was in before.offers {
      @offers.get(name) is some(offer)
        and offer.number >= was.number
        and if offer.number == was.number {
          offer.status == was.status or offer.status.stage() > was.status.stage()
        }
    }
}

// The same, and someone who has said no gets no other offer.
pub spec fn Vacancy.follows(self, before: Vacancy) -> Bool {
  @moves_on_from(before) and every name, was in before.offers {
    if was.status is :declined | :backed_out { @offers.get(name) == was }
  }
}

// Whether this is the number that a booking confirms: that of its person's open offer, or else
// their next.
pub spec fn Vacancy.has_booking_number(self, id: OfferId) -> Bool {
  latest = @offers.get(id.person) else return id.number == 1
  id.number == if latest.status is :open { latest.number } else { latest.number + 1 }
}

// Whether these messages confirm this person once, under the right number, confirm or answer nobody
// else, and withdraw everyone else's open offer.
pub spec fn Vacancy.announces_booking(self, name: Text, sent: [Message]) -> Bool {
  absence = @absence.job.id
  (every id: OfferId {
    if id.absence == absence and id.person == name and @has_booking_number(id) {
      sent.has(:confirmation(id)) and responses(sent, id) == 1
    } else {
      responses(sent, id) == 0
    }
  })
    and every person, offer in @offers {
      if person != name and offer.status is :open {
        sent.has(:withdrawal(OfferId { absence, person, number: offer.number }, :filled))
      }
    }
}

pub spec fn Status.stage(self) -> Int {
  match self {
    :open => 0
    :accepted => 1
    :declined | :backed_out | :withdrawn(_) => 2
  }
}

pub spec fn Vacancy.has_made(self, id: OfferId) -> Bool {
  @offers.get(id.person) is some(offer) and id.number <= offer.number
}

// Whether this reply's offer is past the point at which the reply could do anything, from `now` on.
pub spec fn Vacancy.is_spent(self, reply: Reply, now: Moment) -> Bool {
  offer = @offers.get(reply.offer.person) else return false
  can_back_out = reply.choice is :back_out and now < @absence.job.span.end
  reply.offer.number < offer.number
    or (reply.offer.number == offer.number
      and offer.status.stage() >= if can_back_out { 2 } else { 1 })
}

// Whether everyone who has been asked, or is preferred, is on the roster.
pub spec fn Vacancy.asks_only(self, roster: Roster) -> Bool {
  (every name, _ in @offers { roster.has(name) })
    and every name in @absence.preferred { roster.has(name) }
}

// The state that time alone leads to.
pub spec fn Vacancy.state_at(self, now: Moment) -> State {
  if @state is not :searching or now < @closes { return @state }
  if @absence.job.has_parts() { :split } else { :unfilled }
}

// Whether nothing but the time has changed the state since `before`, unless a whole was split
// early.
pub spec fn Vacancy.has_aged(self, before: Vacancy, now: Moment) -> Bool {
  @absence == before.absence
    and @closes == before.closes
    and identical(@parts, before.parts)
    and @past == before.past
    and (@state == before.state_at(now) or (before.state is :searching and @state is :split))
}

// Whether everyone who could take it has said no.
pub spec fn Vacancy.all_said_no(self, roster: Roster) -> Bool {
  opaque
  every name, person in roster {
    if person.can_take(@absence.job) {
      @offers.get(name) is some(offer) and offer.status is :declined | :backed_out
    }
  }
}

// Whether neither it nor any of its parts has ended.
pub spec fn Vacancy.has_no_ended_time(self, now: Moment) -> Bool {
  now < @absence.job.span.end and every part in @absence.job.parts { now < part.end }
}

// Whether each time that had a holder, and has ended, still has that holder.
pub spec fn Vacancy.leaves_ended(self, before: Vacancy, now: Moment) -> Bool {
  opaque
  every time: Span {
    if @absence.job.takes(time) and time.end <= now and before.share(time) is :covered(_) {
      @share(time) == before.share(time)
    }
  }
}

// If a whole has been broken up since `before`, that was just now, and names who held it.
pub spec fn Vacancy.breaks_up(self, before: Vacancy, now: Moment) -> Bool {
  @past == before.past
    or (@past is some(past) and past.until == now and past.holder == before.holder())
}

// Whether any parts that it counts as ended have ended by this time.
pub spec fn Vacancy.is_as_of(self, now: Moment?) -> Bool {
  if @past is some(past) { now is some(time) and past.until <= time }
}

// Whether this is one of its times, and this person has it.
pub spec fn Vacancy.gives(self, name: Text, time: Span) -> Bool {
  @absence.job.takes(time) and @share(time) is :covered(holder) and holder == name
}

// Whether this part had ended when this person lost the whole.
pub spec fn Vacancy.is_kept_by(self, name: Text, part: Span) -> Bool {
  @absence.job.parts.has(part) and @keeper(part) == name
}

pub spec fn Vacancy.is_booked_by(self, person: Person, name: Text) -> Bool {
  if @is_held_by(name) { person.bookings.get(@absence.job.id) == @absence.job }
}

// Whether this person's `worked` has grown by just the parts that they've kept since `before`.
pub spec fn Vacancy.adds_kept_parts(
  self,
  before: Vacancy,
  was: Person,
  person: Person,
  name: Text,
) -> Bool {
  opaque
  every part: Span {
    person.worked.has(part)
      == (was.worked.has(part) or (@is_kept_by(name, part) and not before.is_kept_by(name, part)))
  }
}

// Whether nothing has happened to it since it was reported.
pub spec fn Vacancy.is_new(self) -> Bool {
  @state is :searching and @offers.is_empty() and @wave is none
}

// Whether this is a part that has just gone on alone, and that these messages tell all about.
pub spec fn Vacancy.is_just_opened(
  self,
  roster: Roster,
  policy: Policy,
  sent: [Message],
  now: Moment,
) -> Bool {
  @is_right_for_all(roster, [], policy)
    and @is_timed(now, policy)
    and (if now < @closes {
      @state is :searching and @is_waiting(now, policy)
    } else {
      @state is :unfilled and sent.has(:unfilled(@absence.job.id))
    })
    and every person, offer in @offers {
      tells(
        sent,
        OfferId { absence: @absence.job.id, person, number: offer.number },
        offer.status,
        @closes,
      )
    }
}

// What may be sent unprompted: an offer before the deadline to someone who is qualified and free, a
// withdrawal from someone who isn't, and the news of a split or that the deadline has come.
pub spec fn Vacancy.is_fair_prompt(self, message: Message, roster: Roster, now: Moment) -> Bool {
  message.subject() == @absence.job.id and match message {
    :offer(id, _) => {
      now < @closes and roster.get(id.person) is some(person) and person.can_take(@absence.job)
    }
    :withdrawal(id, :ineligible(obstacle)) => {
      roster.get(id.person) is some(person) and person.is_stopped_by(obstacle, @absence.job)
    }
    :withdrawal(_, :expired) | :unfilled(_) => now >= @closes
    :withdrawal(_, :split) | :split(_) => @absence.job.has_parts()
    else => false
  }
}

// Whether this is the person's latest offer, and has this status.
pub spec fn Vacancy.has_offer(self, id: OfferId, status: Status) -> Bool {
  @offers.get(id.person) is some(offer) and offer.number == id.number and offer.status == status
}

// Whether what a message says about this absence is so.
pub spec fn Vacancy.shows(self, message: Message, now: Moment) -> Bool {
  match message {
    :offer(id, deadline) => @has_offer(id, :open) and deadline == @closes
    :confirmation(id) | :answer(id, :already_yours) => {
      @has_offer(id, :accepted) and @is_held_by(id.person)
    }
    :answer(id, :yours_under(number)) => {
      number != id.number
        and @has_offer(OfferId { ..id, number }, :accepted)
        and @is_held_by(id.person)
    }
    :answer(id, :already_over) => @has_offer(id, :accepted) and now >= @absence.job.span.end
    :answer(_, :yours_instead(_)) => false  // That's about other absences, so the desk judges it.
    :answer(id, :declined) => @has_offer(id, :declined)
    :answer(id, :backed_out) | :holder_left(id) => @has_offer(id, :backed_out)
    :answer(id, :withdrawn(reason)) => @has_offer(id, :withdrawn(reason))
    :answer(id, :replaced) =>
      @offers.get(id.person) is some(offer) and 1 <= id.number < offer.number
    :answer(id, :no_such_offer) => id.number < 1 or not @has_made(id)
    :withdrawal(id, reason) => {
      @has_offer(id, :withdrawn(reason)) and not @is_held_by(id.person) and @is_reason(reason, now)
    }
    :unfilled(_) => @state is :unfilled and now >= @closes
    :split(_) => @state is :split
    :still_canceled(_) => @state is :canceled
    :holder_in_doubt(_, name, _) => @is_held_by(name)
  }
}

pub spec fn Vacancy.is_reason(self, reason: Reason, now: Moment) -> Bool {
  match reason {
    :filled => @state is :covered(_)
    :expired => now >= @closes and not @absence.job.has_parts()
    // An acceptance may find that the split is due before a tick does.
    :split => @state_at(now) is :split
    :canceled => @state is :canceled
    :ineligible(_) => true  // That's about the person, so `is_fair_prompt` judges it.
  }
}

// Whether these messages tell the person that this offer has come to have this status. The office
// has to hear of a back-out too.
pub spec fn tells(sent: [Message], id: OfferId, status: Status, deadline: Moment) -> Bool {
  match status {
    :open => sent.has(:offer(id, deadline))
    :accepted => sent.has(:confirmation(id))
    :declined => sent.has(:answer(id, :declined))
    :backed_out => sent.has(:answer(id, :backed_out)) and sent.has(:holder_left(id))
    :withdrawn(reason) =>
      sent.has(:withdrawal(id, reason)) or sent.has(:answer(id, :withdrawn(reason)))
  }
}

// Whether these messages tell of a split, and of each offer that's new or different, since
// `before`.
pub spec fn Vacancy.tells_changes(self, before: Vacancy, sent: [Message]) -> Bool {
  (if @state is :split { before.state is :split or sent.has(:split(@absence.job.id)) })
    and every person, offer in @offers {
      id = OfferId { absence: @absence.job.id, person, number: offer.number }
      before.has_offer(id, offer.status) or tells(sent, id, offer.status, @closes)
    }
}

// Whether these messages warn the office of each obstacle that the holder's new profile brings, and
// of no other.
pub spec fn Vacancy.warns_of_losses(
  self,
  earlier: Substitute,
  profile: Substitute,
  sent: [Message],
  now: Moment,
) -> Bool {
  job = @absence.job
  every obstacle: Obstacle {
    sent.has(:holder_in_doubt(job.id, profile.name, obstacle))
      == profile.brings(obstacle, earlier, job, now)
  }
}

// Whether this person has an open offer only if they can take it, and has been asked if they can
// take it and the last wave has gone out.
pub spec fn Vacancy.is_right_for(self, person: Person, policy: Policy) -> Bool {
  if @offers.get(person.profile.name) is some(offer) and offer.status is not :withdrawn(_) {
    offer.status is not :open or person.can_take(@absence.job)
  } else {
    not (@has_asked_all(policy) and person.can_take(@absence.job))
  }
}

// Whether this person has an open offer that they can't take.
spec fn Vacancy.has_stale_offer(self, person: Person) -> Bool {
  @offers.get(person.profile.name) is some(offer)
    and offer.status is :open
    and not person.can_take(@absence.job)
}

// Whether the search is on, and its last wave has gone out.
pub spec fn Vacancy.has_asked_all(self, policy: Policy) -> Bool {
  @state is :searching and @wave is some(wave) and wave.number > policy.groups.size
}

// Whether the offers are right for everyone, except perhaps the people who have just changed.
pub spec fn Vacancy.is_right_for_all(
  self,
  roster: Roster,
  changed: [Text],
  policy: Policy,
) -> Bool {
  every name, person in roster { changed.has(name) or @is_right_for(person, policy) }
}

// Whether the latest wave, if any, ends when it should: the last at the deadline, and any other
// within the policy's time from now.
pub spec fn Vacancy.is_timed(self, now: Moment, policy: Policy) -> Bool {
  wave = @wave else return true
  if wave.number > policy.groups.size {
    wave.ends == @closes
  } else {
    wave.ends - now <= policy.wave_time
  }
}

// Whether a search has a wave out that still has time, and is the last or has someone left to
// reply.
pub spec fn Vacancy.is_waiting(self, now: Moment, policy: Policy) -> Bool {
  @wave is some(wave)
    and now < wave.ends
    and @is_awaited()
    and (wave.number > policy.groups.size
      or any name in wave.asked { @offers.get(name) is some(offer) and offer.status is :open })
}

// Whether someone has yet to reply, if this is a whole.
pub spec fn Vacancy.is_awaited(self) -> Bool {
  if @absence.job.has_parts() {
    any _, offer in @offers { offer.status is :open }
  }
}

// Whether all that has happened to the offers since `before` is that these messages made some, to
// people who can take them.
spec fn Vacancy.only_asks(
  self,
  before: Vacancy,
  sent: [Message],
  roster: Roster,
  now: Moment,
) -> Bool {
  (every message in sent {
    message is :offer(_, _) and @shows(message, now) and @is_fair_prompt(message, roster, now)
  })
    and every name, offer in @offers {
      before.offers.get(name) == offer
        or (@state is :searching
          and offer.status is :open
          and (if before.offers.get(name) is some(was) { was.status is :withdrawn(_) })
          and roster.get(name) is some(person)
          and person.can_take(@absence.job))
    }
}

// Whether a search that's still on has kept its wave, unless that has run out, when it has a wider
// one.
pub spec fn Vacancy.widens(self, before: Vacancy, now: Moment) -> Bool {
  if @state is :searching and before.wave is some(was) {
    @wave is some(wave) and (wave.number > was.number or (wave == was and now < was.ends))
  }
}

// Whether the time has come for a search's next wave, or its end.
pub spec fn Vacancy.is_due(self, now: Moment) -> Bool {
  @state is :searching and not (@wave is some(wave) and now < wave.ends)
}

// Whether each offer that had ended is still its person's latest, unless they've been asked again
// in a search that they can take.
pub spec fn Vacancy.keeps_ended(self, before: Vacancy, roster: Roster) -> Bool {
  every name, was in before.offers {
    was.status is :open
      or @offers.get(name) == was
      or (@state is :searching
        and @offers.get(name)?.status == :open
        and roster.get(name) is some(person)
        and person.can_take(@absence.job))
  }
}
