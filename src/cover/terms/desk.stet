// The terms that the claims about a desk are written in. None of this is built.

part of desk

// --- An absence's state ---

pub spec fn Desk.holds(self, name: Text, absence: Text) -> Bool {
  @vacancies.get(absence) is some(vacancy) and vacancy.is_held_by(name)
}

// Whether the table shows this person against this absence or part, or against this whole's parts.
pub spec fn Desk.is_covered_by(self, name: Text, id: Text) -> Bool {
  @state_of(id) is some(:covered(holder)) and holder == name
}

pub spec fn Desk.is_canceled(self, id: Text) -> Bool {
  @vacancies.get(id) is some(vacancy) and vacancy.state is :canceled
}

pub spec fn Desk.was_unfilled(self, id: Text) -> Bool {
  @vacancies.get(id) is some(vacancy) and vacancy.state is :unfilled
}

pub spec fn Desk.was_split(self, id: Text) -> Bool {
  @vacancies.get(id) is some(vacancy) and vacancy.state is :split
}

pub spec fn Desk.has_made(self, offer: OfferId) -> Bool {
  @vacancies.get(offer.absence) is some(vacancy) and vacancy.has_made(offer)
}

pub spec fn Desk.has_offer(self, id: OfferId, status: Status) -> Bool {
  @vacancies.get(id.absence) is some(vacancy) and vacancy.has_offer(id, status)
}

pub spec fn Desk.is_fit_for(self, offer: OfferId) -> Bool {
  @vacancies.get(offer.absence) is some(vacancy)
    and @roster.get(offer.person) is some(person)
    and person.can_take(vacancy.absence.job)
}

pub spec fn Desk.moves_on_from(self, before: Desk) -> Bool {
  every id, was in before.vacancies {
    @vacancies.get(id) is some(vacancy) and vacancy.moves_on_from(was)
  }
}

pub spec fn Desk.follows(self, before: Desk) -> Bool {
  every id, was in before.vacancies { @vacancies.get(id) is some(vacancy) and vacancy.follows(was) }
}

// --- Events ---

pub spec fn books(event: Event, name: Text, absence: Text) -> Bool {
  event is :book(id, booked) and id == absence and booked == name
}

// Whether an event has this reply from this person about this absence.
pub spec fn says(event: Event, name: Text, absence: Text, choice: Choice) -> Bool {
  event is :replies(replies) and has_reply(replies, name, absence, choice)
}

pub spec fn has_reply(replies: [Reply], name: Text, absence: Text, choice: Choice) -> Bool {
  any reply in replies {
    reply.offer.person == name and reply.offer.absence == absence and reply.choice == choice
  }
}

spec fn Desk.affects(self, event: Event, name: Text) -> Bool {
  match event {
    :substitute(profile) => profile.name == name
    :book(_, booked) => booked == name
    :cancel(id) => @holds(name, id)
      or (@vacancies.get(id) is some(whole) and any part in whole.parts { @holds(name, part.id) })
    :replies(replies) => @roster.has(name) and any reply in replies { reply.offer.person == name }
    :absence(_) | :tick => false
  }
}

pub spec fn Desk.is_mistake(self, event: Event, now: Moment) -> Bool {
  (@now is some(latest) and now < latest) or match event {
    :absence(absence) => {
      @needs_taken_id(absence) or any name in absence.preferred { not @roster.has(name) }
    }
    :cancel(id) => {
      if @vacancies.get(id) is some(vacancy) {
        now >= vacancy.absence.job.span.end and vacancy.state is not :canceled
      } else {
        true
      }
    }
    :book(id, name) =>
      not @roster.has(name) or not (@is_covered_by(name, id) or @is_bookable(id, name, now))
    :substitute(_) | :replies(_) | :tick => false
  }
}

// The profiles and absences that the other claims speak of are the ones that the caller gave, and
// an absence is canceled just when the caller says so.
pub spec fn Desk.has_recorded(self, before: Desk, event: Event, now: Moment) -> Bool {
  (if event is :substitute(profile) {
    @roster.get(profile.name) is some(person) and person.profile == profile
  })
    and (if event is :absence(absence) {
      @vacancies.get(absence.job.id) is some(vacancy) and vacancy.absence == absence
    })
    and (every id: Text {
      if before.cancels(event, id, now) { @state_of(id) == :canceled }
    })
    and (every name, was in before.roster {
      (event is :substitute(profile) and profile.name == name)
        or (@roster.get(name) is some(person) and person.profile == was.profile)
    })
    and every id, vacancy in @vacancies {
      if vacancy.state is :canceled {
        before.cancels(event, id, now)
          or (before.vacancies.get(id) is some(was) and was.state is :canceled)
      }
    }
}

// --- Gaining and losing an absence ---

// Someone becomes a holder only by accepting before the deadline or by being booked, and only while
// qualified and available.
pub spec fn Desk.new_holders_accepted(self, before: Desk, event: Event, now: Moment) -> Bool {
  every id, vacancy in @vacancies {
    if vacancy.state is :covered(name) and not before.holds(name, id) {
      (books(event, name, id) or (says(event, name, id, :accept) and now < vacancy.closes))
        and @roster.get(name) is some(person)
        and person.profile.suits(vacancy.absence.job)
    }
  }
}

// Nobody is ever given a time that has already ended, which would hide that it had no cover.
pub spec fn Desk.backdates_nothing(self, before: Desk, now: Moment) -> Bool {
  opaque
  every id, vacancy in @vacancies {
    if vacancy.state is :covered(name) and not before.holds(name, id) {
      every time: Span {
        if vacancy.absence.job.takes(time) { now < time.end }
      }
    }
  }
}

// Someone who has said no to an absence gets no other offer of it, unless they're booked for it.
pub spec fn Desk.heeds_each_no(self, before: Desk, event: Event) -> Bool {
  opaque
  every id, was in before.vacancies {
    every name, offer in was.offers {
      if offer.status is :declined | :backed_out and not books(event, name, id) {
        @vacancies.get(id) is some(vacancy) and vacancy.offers.get(name) == offer
      }
    }
  }
}

// A holder loses an absence only if they back out or it's canceled.
pub spec fn Desk.displaces_nobody(self, before: Desk, event: Event, now: Moment) -> Bool {
  every id, was in before.vacancies {
    if was.state is :covered(name) and not @holds(name, id) {
      before.cancels(event, id, now) or says(event, name, id, :back_out)
    }
  }
}

// --- Messages ---

// Whether what a message says is so.
pub spec fn Desk.shows(self, message: Message, now: Moment) -> Bool {
  vacancy = @vacancies.get(message.subject()) else return message is :answer(_, :no_such_offer)
  vacancy.shows(message, now) and match message {
    :withdrawal(id, :ineligible(obstacle)) => {
      @roster.get(id.person) is some(person) and person.is_stopped_by(obstacle, vacancy.absence.job)
    }
    :holder_in_doubt(_, name, obstacle) => {
      @roster.get(name) is some(person)
        and person.profile.is_in_doubt(obstacle, vacancy.absence.job, now)
    }
    else => true
  }
}

// Whether a message is true after a call. Some answers are about how the reply found its offer,
// since the same call may go on to make that person a new one.
pub spec fn Desk.is_true(self, message: Message, before: Desk, now: Moment) -> Bool {
  match message {
    :answer(_, :no_such_offer) => before.shows(message, now)
    :answer(id, :yours_instead(ids)) => {
      every other: Text { ids.has(other) == @holds_instead(id, other, now) }
    }
    :answer(id, :already_over) => {
      @shows(message, now) or (@has_kept(id.person, id.absence) and @has_ended(id.absence, now))
    }
    :answer(id, :withdrawn(reason)) => {
      not @holds(id.person, id.absence)
        and (before.shows(message, now) or @shows(:withdrawal(id, reason), now))
    }
    else => @shows(message, now)
  }
}

// Whether these messages tell of each split, and each offer that's new or different, since
// `before`.
pub spec fn Desk.tells_changes(self, before: Desk, sent: [Message]) -> Bool {
  opaque
  every absence, vacancy in @vacancies {
    (if vacancy.state is :split { before.was_split(absence) or sent.has(:split(absence)) })
      and every person, offer in vacancy.offers {
        id = OfferId { absence, person, number: offer.number }
        before.has_offer(id, offer.status) or tells(sent, id, offer.status, vacancy.closes)
      }
  }
}

spec fn Desk.is_fair_prompt(self, message: Message) -> Bool {
  message is not :confirmation(_) | :answer(_, _) | :holder_in_doubt(_, _, _)
    and if message is :offer(id, _) { @is_fit_for(id) }
}

// Whether there's no offer among these messages, and each confirmation is true.
spec fn Desk.confirms_truly(self, sent: [Message]) -> Bool {
  every message in sent {
    message is not :offer(_, _)
      and if message is :confirmation(id) { @holds(id.person, id.absence) }
  }
}

// --- Replies ---

pub spec fn answers_each_once(sent: [Message], replies: [Reply]) -> Bool {
  every offer: OfferId {
    responses(sent, offer) == replies.count(reply => reply.offer == offer)
  }
}

// Whether each answer to a holder says that the absence is theirs, and no other answer does.
// Likewise for someone who holds its whole or its parts instead.
pub spec fn Desk.answers_say_who_holds(self, sent: [Message], now: Moment) -> Bool {
  every message in sent {
    if message is :answer(id, answer) {
      answer.says_yours() == (@holds(id.person, id.absence) or @has_kept(id.person, id.absence))
        and (answer is :yours_instead(_)) == @names_wrong_one(id, now)
    }
  }
}

// Whether each holder who replied is told that the absence is still theirs, or else that they've
// backed out of it.
pub spec fn Desk.tells_holders(self, before: Desk, replies: [Reply], sent: [Message]) -> Bool {
  every reply in replies {
    id = reply.offer
    if before.holds(id.person, id.absence) {
      any message in sent {
        if @holds(id.person, id.absence) {
          message is :answer(to, answer) and to == id and answer.says_yours()
        } else {
          message is :answer(to, :backed_out)
            and to.person == id.person
            and to.absence == id.absence
        }
      }
    }
  }
}

pub spec fn Desk.is_spent(self, reply: Reply, now: Moment) -> Bool {
  @vacancies.get(reply.offer.absence) is some(vacancy) and vacancy.is_spent(reply, now)
}

// Each of these replies that named a real offer is now spent.
pub spec fn Desk.has_spent(self, replies: [Reply], before: Desk, now: Moment) -> Bool {
  every reply in replies {
    if before.has_made(reply.offer) { @is_spent(reply, now) }
  }
}

// Whether this reply is spent, or is a holder's and names an offer that they don't hold it by, or a
// part for its whole, or the reverse.
pub spec fn Desk.is_idle(self, reply: Reply, now: Moment) -> Bool {
  id = reply.offer
  @is_spent(reply, now)
    or (@holds(id.person, id.absence) and not @has_offer(id, :accepted))
    or @names_wrong_one(id, now)
}

// Whether these replies account for every absence that has changed hands since `before`.
spec fn Desk.is_explained_by(self, replies: [Reply], before: Desk, now: Moment) -> Bool {
  (every name, person in before.roster {
    @roster.get(name) is some(p) and p.profile == person.profile
  })
    and (every id, _ in @vacancies { before.vacancies.has(id) })
    and every id, was in before.vacancies {
      @vacancies.get(id) is some(vacancy)
        and vacancy.absence == was.absence
        and (vacancy.state is :unfilled) == (was.state is :unfilled)
        and (vacancy.state is :canceled) == (was.state is :canceled)
        and (if vacancy.state is :split { was.state is :split or now >= vacancy.closes })
        and (if was.state is :covered(name) and not vacancy.is_held_by(name) {
          has_reply(replies, name, id, :back_out)
        })
        and (if vacancy.state is :covered(name) and not was.is_held_by(name) {
          has_reply(replies, name, id, :accept)
            and now < vacancy.closes
            and @roster.get(name) is some(person)
            and person.profile.suits(vacancy.absence.job)
        })
    }
}

// --- Ties ---

// Whether this reply accepts an open offer in time, from someone who is qualified and free.
pub spec fn Desk.is_good_acceptance(self, reply: Reply, now: Moment) -> Bool {
  vacancy = @vacancies.get(reply.offer.absence) else return false
  offer = vacancy.offers.get(reply.offer.person) else return false
  reply.choice is :accept
    and offer.number == reply.offer.number
    and offer.status is :open
    and now < vacancy.closes
    and @is_fit_for(reply.offer)
}

// Whether this is a good acceptance, which its sender doesn't take back at the same instant.
pub spec fn Desk.is_contender(self, reply: Reply, replies: [Reply], now: Moment) -> Bool {
  @is_good_acceptance(reply, now)
    and every other in replies { other.offer != reply.offer or other.choice is :accept }
}

// Whether confirming one offer rules out the other: they're for the same absence, or they're one
// person's, and overlap.
pub spec fn Desk.clashes(self, won: OfferId, lost: OfferId) -> Bool {
  first = @vacancies.get(won.absence) else return false
  second = @vacancies.get(lost.absence) else return false
  if won.absence == lost.absence { return won.person != lost.person }
  won.person == lost.person and first.absence.job.clashes(second.absence.job)
}

// Whether one offer wins a tie with the other: it was made first for the same absence, or it's for
// an absence whose deadline is no later.
pub spec fn Desk.outranks(self, won: OfferId, lost: OfferId) -> Bool {
  first = @vacancies.get(won.absence) else return false
  second = @vacancies.get(lost.absence) else return false
  if won.absence != lost.absence { return first.closes <= second.closes }
  first.offers.get(won.person) is some(a)
    and second.offers.get(lost.person) is some(b)
    and a.place < b.place
}

// Whether these messages confirm this offer, or else one that rules it out and wins their tie.
pub spec fn Desk.is_confirmed_or_beaten(self, offer: OfferId, sent: [Message]) -> Bool {
  any message in sent {
    message is :confirmation(won)
      and (won == offer or (@clashes(won, offer) and @outranks(won, offer)))
  }
}

pub spec fn Desk.settles_fairly(self, replies: [Reply], sent: [Message], now: Moment) -> Bool {
  every reply in replies {
    if @is_contender(reply, replies, now) { @is_confirmed_or_beaten(reply.offer, sent) }
  }
}

// --- The office's events ---

// Whether these messages warn the office of all that this new profile does to its person's
// bookings.
pub spec fn Desk.warns_of_losses(self, profile: Substitute, sent: [Message], now: Moment) -> Bool {
  person = @roster.get(profile.name) else return true
  every _, vacancy in @vacancies {
    if vacancy.is_held_by(profile.name) {
      vacancy.warns_of_losses(person.profile, profile, sent, now)
    }
  }
}

pub spec fn Desk.stays_canceled(self, before: Desk) -> Bool {
  every id, was in before.vacancies {
    if was.state is :canceled { @is_canceled(id) }
  }
}

// If this event is a report that leaves its absence canceled, or else some of its parts, these
// messages tell the office so.
pub spec fn Desk.answers_report(self, event: Event, sent: [Message]) -> Bool {
  :absence(absence) = event else return true
  if @is_canceled(absence.job.id) { return sent.has(:still_canceled(absence.job.id)) }
  every id, part in @parts {
    if part.whole == absence.job.id and @is_canceled(id) { sent.has(:still_canceled(id)) }
  }
}

// Whether this absence needs cover, none of its times has ended, and this person can take it.
pub spec fn Desk.is_bookable(self, id: Text, name: Text, now: Moment) -> Bool {
  @vacancies.get(id) is some(vacancy)
    and vacancy.state is :searching | :unfilled
    and vacancy.has_no_ended_time(now)
    and @roster.get(name) is some(person)
    and person.can_take(vacancy.absence.job)
}

// Whether this reason for not booking this person for this absence or part is true.
pub spec fn Desk.bears_out(self, refusal: Refusal, id: Text, name: Text, now: Moment) -> Bool {
  opaque
  match refusal {
    :canceled => @state_of(id) == :canceled
    :over => @vacancies.get(id) is some(vacancy) and vacancy.absence.job.span.end <= now
    :held_by(holder) => @is_covered_by(holder, id) and holder != name
    :split => @was_split(id)
    :part_ended => {
      @vacancies.get(id) is some(whole) and any part in whole.absence.job.parts { part.end <= now }
    }
    :not_split => @whole_of(id) is some(whole) and whole.state is :searching
    :ineligible(obstacle) => {
      @vacancies.get(id) is some(vacancy)
        and @roster.get(name) is some(person)
        and person.is_stopped_by(obstacle, vacancy.absence.job)
    }
  }
}

pub spec fn Desk.announces_booking(self, name: Text, id: Text, sent: [Message]) -> Bool {
  opaque
  @vacancies.get(id) is some(vacancy) and vacancy.announces_booking(name, sent)
}

// Whether this person covers this absence, and each of any parts that it has.
pub spec fn Desk.shows_cover(self, name: Text, id: Text) -> Bool {
  opaque
  @is_covered_by(name, id) and every other, part in @parts {
    if part.whole == id { @is_covered_by(name, other) }
  }
}

// --- Time ---

// Whether the desk has nothing to do before its next wake. Each search has a wave out that still
// has time, nobody has an open offer that they can't take, and after the last wave, everyone who
// can take the absence has an open offer or has said no.
pub spec fn Desk.is_up_to_date(self) -> Bool {
  now = @now else return @vacancies.is_empty() and @searches.by_id().is_empty()
  @is_waiting(now) and @is_timed(now) and every name: Text { @is_right_for(name) }
}

pub spec fn Desk.is_waiting(self, now: Moment) -> Bool {
  every id, _ in @searches.by_id() {
    @vacancies.get(id) is some(vacancy)
      and vacancy.state is :searching
      and vacancy.is_waiting(now, @policy)
  }
}

pub spec fn Desk.is_timed(self, now: Moment) -> Bool {
  every _, vacancy in @vacancies { vacancy.is_timed(now, @policy) }
}

// Whether this person's offers are all that they should be.
pub spec fn Desk.is_right_for(self, name: Text) -> Bool {
  person = @roster.get(name) else return true
  every _, vacancy in @vacancies { vacancy.is_right_for(person, @policy) }
}

// No search has outlasted its deadline, and the office is told of each that has just run out.
pub spec fn Desk.reports_unfilled(self, before: Desk, sent: [Message], now: Moment) -> Bool {
  every id, vacancy in @vacancies {
    match vacancy.state {
      :searching => now < vacancy.closes
      :unfilled => before.was_unfilled(id) or sent.has(:unfilled(id))
      :covered(_) | :canceled | :split => true
    }
  }
}

// Whether this event is a tick, books whoever already has it, or has only replies that are idle.
pub spec fn Desk.is_old_news(self, event: Event, now: Moment) -> Bool {
  event is :tick
    or (event is :book(id, name) and @is_covered_by(name, id))
    or (event is :replies(replies) and every reply in replies { @is_idle(reply, now) })
}

// Whether all that has happened since `before` is what the time called for: each search whose wave
// has run out has a wider one, or has ended and left any parts to go on alone. No other absence has
// changed, and nor has any person.
pub spec fn Desk.only_keeps_time(self, before: Desk, now: Moment) -> Bool {
  identical(@roster, before.roster)
    and (every id, _ in @vacancies { before.vacancies.has(id) or before.has_due_whole(id, now) })
    and every id, was in before.vacancies {
      @vacancies.get(id) is some(vacancy)
        and if was.is_due(now) {
          vacancy.state == was.state_at(now) and vacancy.widens(was, now)
        } else {
          identical(vacancy, was)
        }
    }
}

// Whether this message is about a search whose wave has run out, or about one of its parts.
pub spec fn Desk.is_prompted_by_time(self, message: Message, now: Moment) -> Bool {
  vacancy = @vacancies.get(message.subject()) else return @has_due_whole(message.subject(), now)
  vacancy.is_due(now)
}
