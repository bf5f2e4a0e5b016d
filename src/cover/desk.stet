// The cover desk, which keeps every absence and substitute. It reads no clock and sends nothing:
// the caller tells it what happened and when, and gets back the messages to send.

part desk/problems, desk/office, desk/replies, desk/reminders, desk/catch_up, desk/parts
part terms/desk, terms/parts
part proofs/steps, proofs/invariants, proofs/office, proofs/replies, proofs/reminders
part proofs/reach, proofs/catch_up, proofs/parts

import ./jobs { Job }
import ./messages { Answer, Choice, Message, OfferId, Reason, Reply, responses }
import ./roster { Obstacle, Person, Roster, Substitute, is_keyed_by_name }
import ./searches { Reach, Searches, Watch }
import ./spans { Span }
import ./times { Times }
import ./vacancies { Absence, State, Status, Vacancy, tells }
import ./waves { Policy }

pub type Event =
  | substitute(Substitute)  // Adds a person, or replaces what's known about them.
  | absence(Absence)
  | cancel(absence: Text)
  | book(absence: Text, name: Text)  // They've said yes to the office, with or without an offer.
  | replies(List<Reply>)             // All that arrived at this instant, in any order.
  | tick                             // Only time has passed.

// What has become of a part, or of an absence that has none.
pub data Outcome { id: Text, span: Span, state: State }

pub type Desk {
  policy: Policy,
  now: Moment? = none,
  pub readonly roster: Roster = Map(),
  pub readonly vacancies: Map<Text, Vacancy> = Map(),  // By id, in the order they were reported.
  parts: Map<Text, Part> = Map(),                      // By id, from the report of their whole on.
  searches: Searches = Searches(),
}
  // Nobody holds two absences that overlap.
  claim every a, first in @vacancies {
    every b, second in @vacancies {
      if a != b and first.state is :covered(holder) and second.is_held_by(holder) {
        not first.absence.job.clashes(second.absence.job)
      }
    }
  }
  // Nor two times that overlap, counting the parts that they kept.
  claim overlaps_nothing(@vacancies)
  // No part is lost or doubled.
  claim lists_each_part(@vacancies, @parts)
  claim doubles_no_part(@vacancies, @parts)
  claim loses_no_part(@vacancies, @searches)
  // A part is kept only once it has ended, and then counts against its keeper's free time.
  claim every _, vacancy in @vacancies { vacancy.is_as_of(@now) }
  claim lists_kept_parts(@vacancies, @roster)
  // People's bookings are exactly the absences that they hold.
  claim every id, vacancy in @vacancies {
    if vacancy.state is :covered(holder) {
      @roster.get(holder) is some(person) and person.bookings.get(id) == vacancy.absence.job
    }
  }
  claim every name, person in @roster {
    every id, _ in person.bookings {
      @vacancies.get(id) is some(vacancy) and vacancy.is_held_by(name)
    }
  }
  // No search drops out of sight.
  claim every id, vacancy in @vacancies {
    if vacancy.state is :searching { @searches.has(id) }
  }
  claim every id, watch in @searches.by_id() {
    @vacancies.get(id) is some(vacancy) and Watch(vacancy) == watch
  }
  claim every id, vacancy in @vacancies { vacancy.absence.job.id == id }
  claim every _, vacancy in @vacancies { vacancy.asks_only(@roster) }
  claim is_keyed_by_name(@roster)
  claim every method { @moves_on_from(old self) }
  claim every method except [apply, record, book] { @follows(old self) }
  // Between calls, nothing is overdue.
  claim every pub method {
    if (old self).is_up_to_date() { @is_up_to_date() }
  }

pub fn Desk.new(take policy: Policy = Policy {}) -> Desk {
  claim result.policy == policy and result.is_up_to_date()

  Desk { policy }
}

// The state of an absence, or of a part of one.
pub fn Desk.state(self, absence: Str) -> State? {
  claim result == @state_of(absence)

  part = @parts.get(absence) else return @vacancies.get(absence)?.state
  whole = @vacancies[part.whole]
  @part_state(whole, whole.parts[part.at])
}

// Each absence in order of report, with its parts in place of any that has them.
pub fn Desk.outcomes(self) -> List<Outcome> {
  var found = List<Outcome>()
  for id, vacancy in @vacancies {
    if vacancy.parts.is_empty() and not @parts.has(id) {
      found.push(Outcome { id, span: vacancy.absence.job.span, state: vacancy.state })
    }

    for part in vacancy.parts {
      found.push(Outcome { id: part.id, span: part.span, state: @part_state(vacancy, part) })
    }
  }

  found
}

// When to call `apply` with a tick, if nothing else happens first.
pub fn Desk.next_wake(self) -> Moment? {
  // It's never later than a search's deadline, or the end of its wave.
  claim every _, vacancy in @vacancies {
    if vacancy.state is :searching {
      result is some(wake)
        and wake <= vacancy.closes
        and if vacancy.wave is some(wave) { wake <= wave.ends }
    }
  }

  // It's none if there's no search. Otherwise it's just when a wave ends, which is after the last
  // event.
  claim if @is_up_to_date() and result is some(wake) {
    @now is some(now) and now < wake and any _, vacancy in @vacancies {
      vacancy.state is :searching and vacancy.wave?.ends == wake
    }
  }

  @searches.next_wake()
}

// Applies an event that happens at `now`, and returns the messages to send, in order.
pub fn Desk.apply(edit self, now: Moment, event: Event) -> List<Message> fails Problem {
  // --- The call ---

  claim terminates
  claim if fails { identical(self, old self) } else { @has_recorded(old self, event, now) }
  claim @policy == old @policy and if succeeds { @now == now }

  // Only a caller's mistake is refused, and a refused booking's reason is true.
  claim fails == (old self).is_mistake(event, now)
  claim if (old self).is_up_to_date() and fails :cannot_book(id, name, refusal) {
    books(event, name, id) and (old self).bears_out(refusal, id, name, now)
  }

  claim if fails :unknown_substitute(name) { not (old @roster).has(name) }
  claim if fails :unknown_absence(id) { (old self).state_of(id) is none }

  // --- Messages ---

  // Offers go only to people who are qualified and free.
  claim if succeeds {
    every message in result {
      if message is :offer(id, _) { @is_fit_for(id) }
    }
  }

  // Whoever is sent a confirmation holds the absence.
  claim if succeeds {
    every message in result {
      if message is :confirmation(id) { @holds(id.person, id.absence) }
    }
  }

  // Every message is true, including each answer, and each reason for a withdrawal.
  claim if succeeds {
    every message in result { @is_true(message, old self, now) }
  }

  // Nobody gains or loses an offer or an absence without being told.
  claim if succeeds { @tells_changes(old self, result) }

  // --- Gaining and losing an absence ---

  claim @new_holders_accepted(old self, event, now)
  claim @displaces_nobody(old self, event, now)
  claim @backdates_nothing(old self, now) and @heeds_each_no(old self, event)

  // --- Replies ---

  // Every reply gets one response.
  claim if event is :replies(replies) and ((old @now) else now) <= now {
    succeeds and answers_each_once(result, replies)
  }

  // Nobody who replies is left to guess whether they hold the absence.
  claim if succeeds { @answers_say_who_holds(result, now) }
  claim if succeeds and event is :replies(replies) { @tells_holders(old self, replies, result) }

  // A good acceptance loses only to a rival that outranks it and is confirmed.
  claim if succeeds and event is :replies(replies) {
    (old self).settles_fairly(replies, result, now)
  }

  // A reply is spent once it has been handled, and stays so.
  claim if succeeds and event is :replies(replies) { @has_spent(replies, old self, now) }
  claim every reply: Reply {
    every earlier: Moment {
      if earlier <= now and (old self).is_spent(reply, earlier) { @is_spent(reply, now) }
    }
  }

  // --- The office's events ---

  // The office is warned just when a holder stops being qualified, or stops being available for any
  // held time that's still to come.
  claim if succeeds and event is :substitute(profile) {
    (old self).warns_of_losses(profile, result, now)
  }

  // A canceled absence stays so, and no report of one passes without the office being told.
  claim @stays_canceled(old self)
  claim if succeeds { @answers_report(event, result) }

  // Whoever is booked is told so once, and the table shows it.
  claim if succeeds and event is :book(id, name) {
    @shows_cover(name, id)
      and if (old self).is_covered_by(name, id) {
        every message in result { message is not :confirmation(_) | :answer(_, _) }
      } else {
        (old self).announces_booking(name, id, result)
      }
  }

  // --- Parts ---

  // Each part is searched for, held, canceled or unfilled, and whoever held one when it ended keeps
  // it.
  claim if succeeds { @accounts_for_parts() and @covers_parts_truly(now) }
  claim @keeps_ended_parts(old self, now)

  // A whole isn't given up while somebody might still take it.
  claim if succeeds and (old self).is_up_to_date() { @splits_fairly(old self, now) }

  // --- Time ---

  // No search outlasts its deadline, and the office is told of each that goes unfilled.
  claim if succeeds { @reports_unfilled(old self, result, now) }

  // A spent reply changes nothing, and is only answered. So is a holder's that names the wrong
  // offer, and nor does booking a holder again. Like a tick, its call moves on just the searches
  // whose waves have run out.
  claim if succeeds and (old self).is_up_to_date() and (old self).is_old_news(event, now) {
    @only_keeps_time(old self, now) and every message in result {
      message is :answer(_, _) or (old self).is_prompted_by_time(message, now)
    }
  }

  if @problem(now, event) is some(problem) { fail problem }

  @now = now
  changed = @people_affected(event)
  reach = @reach(event)
  var sent = @record(event, now)

  // This comes second, so that no wave goes out for an absence that the event has just filled.
  spec recorded = self
  prove if (old self).is_up_to_date() and (old self).is_old_news(event, now) {
    identical(@vacancies, old @vacancies) and identical(@roster, old @roster) and @has_no_news(now)
  }

  proof leaves_at_rest(old self, recorded, event, reach, now)
  var more = @catch_up(now, changed, reach)
  proof follows_in_turn(old self, recorded, self, event)
  proof tells_in_turn(old self, recorded, self, sent, more)
  proof stays_spent(recorded, self, now)
  proof ends_in_turn(old self, recorded, self, now)
  proof keeps_all_ended_parts(old self, self, now)
  proof splits_in_turn(old self, recorded, self, now)
  proof ages_quietly(old self, recorded, self, event, now)
  proof ages_truly(old self, recorded, self, sent, more, now)
  proof starts_in_time(old self, self, event, now)
  proof booking_stands(old self, recorded, self, event, sent, more, now)

  // A wave can be millions of offers, so they stay in the list that they're in.
  more.replace_range(0, 0, sent)
  more
}

// Does what the event itself calls for, and leaves the searches to `catch_up`.
fn Desk.record(edit self, event: Event, now: Moment) -> List<Message> {
  proved require @now == now and not @is_mistake(event, now)

  // What `catch_up` needs to know of the event.
  claim if (old self).is_old_news(event, now) {
    identical(self, old self) and every message in result { message is :answer(_, _) }
  }

  claim if (old self).is_timed(now) { @is_timed(now) }
  claim every name: Text {
    if (old self).is_right_for(name) { @is_right_for(name) or (old self).affects(event, name) }
  }

  claim @changes_only_named(old self, event)

  // Absences and their holders.
  claim @has_recorded(old self, event, now) and @leaves_ended(old self, now)
  claim @new_holders_accepted(old self, event, now)
  claim @displaces_nobody(old self, event, now) and @heeds_each_no(old self, event)
  claim @splits_only_late(old self, now)
  claim every id: Text {
    if @was_unfilled(id) { (old self).was_unfilled(id) }
  }

  // Messages.
  claim @confirms_truly(result) and @answers_say_who_holds(result, now)
  claim every message in result { @is_true(message, old self, now) }
  claim @tells_changes(old self, result)

  // Replies.
  claim if event is :replies(replies) { answers_each_once(result, replies) }
  claim if event is :replies(replies) { @tells_holders(old self, replies, result) }
  claim if event is :replies(replies) { (old self).settles_fairly(replies, result, now) }
  claim if event is :replies(replies) { @has_spent(replies, old self, now) }

  // The office's events.
  claim if event is :substitute(profile) { (old self).warns_of_losses(profile, result, now) }
  claim @stays_canceled(old self) and @answers_report(event, result)
  claim if event is :book(id, name) { @has_booked(old self, name, id, result) }

  var sent = List<Message>()
  match event {
    :substitute(profile) => {
      sent = @new_doubts(profile, now)
      @set_substitute(profile)
    }
    :absence(absence) => sent = @report(absence, now)
    :cancel(id) => sent = @cancel_with_parts(id, now)
    :book(id, name) => sent = @book(id, name, now)
    :replies(replies) => {
      sent = @settle(replies, now)
      spec settled = sent
      @remind_holders(edit sent, now)
      proof reminds_truly(old self, self, replies, settled, sent, now)
      proof holders_hear(old self, self, replies, sent, now)
    }
    :tick => {}
  }

  sent
}
