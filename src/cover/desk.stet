// The cover desk, which keeps every absence and substitute. It reads no clock and sends nothing:
// the caller tells it what happened and when, and gets back the messages to send.

part desk/problems, desk/office, desk/replies, desk/reminders
part terms/desk, terms/parts, proofs/desk, proofs/parts

import ./jobs { Job }
import ./messages { Answer, Choice, Message, OfferId, Reason, Reply, responses }
import ./roster { Obstacle, Person, Roster, Substitute, is_keyed_by_name }
import ./searches { Reach, Searches, Watch }
import ./spans { Span }
import ./times { Times }
import ./vacancies { Absence, State, Status, Vacancy, tells }
import ./waves { Policy }

pub type Event =
  | substitute(Substitute)  // Adds a person, or replaces what's known about them.
  | absence(Absence)
  | cancel(absence: Text)
  | book(absence: Text, name: Text)  // They've said yes to the office, with or without an offer.
  | replies(List<Reply>)             // All that arrived at this instant, in any order.
  | tick                             // Only time has passed.

// What has become of a part, or of an absence that has none.
pub data Outcome { id: Text, span: Span, state: State }

// Which absence a part belongs to, and its place among that one's parts.
data Part { whole: Text, at: Size }

pub type Desk {
  policy: Policy,
  now: Moment? = none,
  pub readonly roster: Roster = Map(),
  pub readonly vacancies: Map<Text, Vacancy> = Map(),  // By id, in the order they were reported.
  parts: Map<Text, Part> = Map(),                      // By id, from the report of their whole on.
  searches: Searches = Searches(),
}
  // Nobody holds two absences that overlap.
  claim every a, first in @vacancies {
    every b, second in @vacancies {
      if a != b and first.state is :covered(holder) and second.is_held_by(holder) {
        not first.absence.job.clashes(second.absence.job)
      }
    }
  }
  // Nor two times that overlap, counting the parts that stayed with them.
  claim overlaps_nothing(@vacancies)
  // No part is lost or doubled.
  claim lists_each_part(@vacancies, @parts)
  claim doubles_no_part(@vacancies, @parts)
  claim loses_no_part(@vacancies, @searches)
  // A part stays with someone only once it has ended, and then counts against their free time.
  claim every _, vacancy in @vacancies { vacancy.is_as_of(@now) }
  claim credits_keepers(@vacancies, @roster)
  // People's bookings are exactly the absences that they hold.
  claim every id, vacancy in @vacancies {
    if vacancy.state is :covered(holder) {
      @roster.get(holder) is some(person) and person.bookings.get(id) == vacancy.absence.job
    }
  }
  claim every name, person in @roster {
    every id, _ in person.bookings {
      @vacancies.get(id) is some(vacancy) and vacancy.is_held_by(name)
    }
  }
  // No search drops out of sight.
  claim every id, vacancy in @vacancies {
    if vacancy.state is :searching { @searches.has(id) }
  }
  claim every id, watch in @searches.by_id() {
    @vacancies.get(id) is some(vacancy) and Watch(vacancy) == watch
  }
  claim every id, vacancy in @vacancies { vacancy.absence.job.id == id }
  claim every _, vacancy in @vacancies { vacancy.asks_only(@roster) }
  claim is_keyed_by_name(@roster)
  claim every method { @moves_on_from(old self) }
  claim every method except [apply, record, book] { @follows(old self) }
  // Between calls, nothing is overdue.
  claim every pub method {
    if (old self).is_up_to_date() { @is_up_to_date() }
  }

pub fn Desk.new(take policy: Policy = Policy {}) -> Desk {
  claim result.policy == policy and result.is_up_to_date()

  Desk { policy }
}

// The state of an absence, or of a part of one.
pub fn Desk.state(self, absence: Str) -> State? {
  claim result == @state_of(absence)

  if @vacancies.get(absence) is some(vacancy) { return vacancy.state }
  part = try @parts.get(absence)
  whole = @vacancies[part.whole]
  whole.share(whole.parts[part.at].span)
}

// Who this part stayed with, if it had ended when their whole was broken up.
fn Desk.keeper(self, id: Str) -> Text? {
  part = try @parts.get(id)
  whole = @vacancies[part.whole]
  whole.keeper(whole.parts[part.at].span)
}

// Each absence in order of report, with its parts in place of any that has them.
pub fn Desk.outcomes(self) -> List<Outcome> {
  var found = List<Outcome>()
  for id, vacancy in @vacancies {
    if vacancy.parts.is_empty() and not @parts.has(id) {
      found.push(Outcome { id, span: vacancy.absence.job.span, state: vacancy.state })
    }

    for part in vacancy.parts {
      state = @vacancies.get(part.id)?.state else vacancy.share(part.span)
      found.push(Outcome { id: part.id, span: part.span, state })
    }
  }

  found
}

// When to call `apply` with a tick, if nothing else happens first.
pub fn Desk.next_wake(self) -> Moment? {
  // It's never later than a search's deadline, or the end of its wave.
  claim every _, vacancy in @vacancies {
    if vacancy.state is :searching {
      result is some(wake)
        and wake <= vacancy.closes
        and if vacancy.wave is some(wave) { wake <= wave.ends }
    }
  }

  // It's none if there's no search. Otherwise it's just when a wave ends, which is after the last
  // event.
  claim if @is_up_to_date() and result is some(wake) {
    @now is some(now) and now < wake and any _, vacancy in @vacancies {
      vacancy.state is :searching and vacancy.wave?.ends == wake
    }
  }

  @searches.next_wake()
}

// Applies an event that happens at `now`, and returns the messages to send, in order.
pub fn Desk.apply(edit self, now: Moment, event: Event) -> List<Message> fails Problem {
  claim terminates
  claim if fails { identical(self, old self) } else { @has_recorded(old self, event, now) }
  claim @policy == old @policy and if succeeds { @now == now }

  // Only a caller's mistake is refused.
  claim fails == (old self).is_mistake(event, now)

  // A refused booking's reason is true.
  claim if (old self).is_up_to_date() and fails :cannot_book(id, name, refusal) {
    books(event, name, id) and (old self).bears_out(refusal, id, name, now)
  }

  claim if fails :unknown_substitute(name) { not (old @roster).has(name) }
  claim if fails :unknown_absence(id) { (old self).state_of(id) is none }

  // Offers go only to people who are qualified and free.
  claim if succeeds {
    every message in result {
      if message is :offer(id, _) { @is_fit_for(id) }
    }
  }

  // Whoever is sent a confirmation holds the absence.
  claim if succeeds {
    every message in result {
      if message is :confirmation(id) { @holds(id.person, id.absence) }
    }
  }

  // Every message is true, including each answer, and each reason for a withdrawal.
  claim if succeeds {
    every message in result { @is_true(message, old self, now) }
  }

  // Nobody gains or loses an offer or an absence without being told.
  claim if succeeds { @tells_changes(old self, result) }

  // Nobody who replies is left to guess whether they hold the absence.
  claim if succeeds { @answers_say_who_holds(result, now) }
  claim if succeeds and event is :replies(replies) { @tells_holders(old self, replies, result) }

  claim @new_holders_accepted(old self, event, now)
  claim @displaces_nobody(old self, event, now)
  claim @backdates_nothing(old self, now) and @heeds_refusals(old self, event)

  // Whoever is booked is told so once, and the table shows it.
  claim if succeeds and event is :book(id, name) {
    @shows_cover(name, id)
      and if (old self).is_covered_by(name, id) {
        every message in result { message is not :confirmation(_) | :answer(_, _) }
      } else {
        (old self).announces_booking(name, id, result)
      }
  }

  // Each part is searched for, held, canceled or unfilled, and one that ended while someone held it
  // stays theirs.
  claim if succeeds { @accounts_for_parts() and @covers_parts_truly(now) }
  claim @keeps_ended_parts(old self, now)

  // A whole isn't given up while somebody might still take it.
  claim if succeeds and (old self).is_up_to_date() { @splits_fairly(old self, now) }

  // The office is warned just when a holder stops being qualified, or stops being available for any
  // held time that's still to come.
  claim if succeeds and event is :substitute(profile) {
    (old self).warns_of_losses(profile, result, now)
  }

  claim if succeeds { @reports_unfilled(old self, result, now) }

  // A canceled absence stays so, and no report of one passes without the office being told.
  claim @stays_canceled(old self)
  claim if succeeds { @answers_report(event, result) }

  // Every reply gets one response, and a good acceptance that has no rival gets the absence.
  claim if event is :replies(replies) and ((old @now) else now) <= now {
    succeeds and answers_each_once(result, replies)
  }

  claim if succeeds and event is :replies([reply]) and (old self).is_good_acceptance(reply, now) {
    @holds(reply.offer.person, reply.offer.absence)
  }

  // Among rivals, a good acceptance loses only to one that outranks it and is confirmed.
  claim if succeeds and event is :replies(replies) {
    (old self).settles_fairly(replies, result, now)
  }

  // A reply is spent once it has been handled, and stays so.
  claim if succeeds and event is :replies(replies) { @has_spent(replies, old self, now) }
  claim every reply: Reply {
    every earlier: Moment {
      if earlier <= now and (old self).is_spent(reply, earlier) { @is_spent(reply, now) }
    }
  }

  // A spent reply changes nothing, and is only answered. So is a holder's that names the wrong
  // offer, and nor does booking a holder again. Like a tick, its call moves on just the searches
  // whose waves have run out.
  claim if succeeds and (old self).is_up_to_date() and (old self).is_old_news(event, now) {
    @only_keeps_time(old self, now) and every message in result {
      message is :answer(_, _) or (old self).is_prompted_by_time(message, now)
    }
  }

  if @problem(now, event) is some(problem) { fail problem }

  @now = now
  changed = @people_affected(event)
  reach = @reach(event)
  var sent = @record(event, now)

  // This comes second, so that no wave goes out for an absence that the event has just settled.
  spec recorded = self
  prove if (old self).is_up_to_date() and (old self).is_old_news(event, now) {
    identical(@vacancies, old @vacancies) and identical(@roster, old @roster) and @has_no_news(now)
  }

  proof leaves_at_rest(old self, recorded, event, reach, now)
  var more = @catch_up(now, changed, reach)
  proof follows_in_turn(old self, recorded, self, event)
  proof tells_in_turn(old self, recorded, self, sent, more)
  proof stays_spent(recorded, self, now)
  proof ends_in_turn(old self, recorded, self, now)
  proof ended_parts_stay(old self, self, now)
  proof splits_in_turn(old self, recorded, self, now)
  proof ages_quietly(old self, recorded, self, event, now)
  proof ages_truly(old self, recorded, self, sent, more, now)
  proof adds_no_response(sent, more)
  proof starts_in_time(old self, self, event, now)
  proof booking_stands(old self, recorded, self, event, sent, more, now)

  // A wave can be millions of offers, so they stay in the list that they're in.
  more.replace_range(0, 0, sent)
  more
}

// The people whose profiles or bookings this event may change. They're sorted, so that the
// messages don't depend on how the replies were listed.
fn Desk.people_affected(self, event: Event) -> List<Text> {
  claim every name: Text { result.has(name) == @affects(event, name) }

  match event {
    :substitute(profile) => [profile.name]
    :book(_, name) => [name]
    :cancel(id) => {
      vacancy = @vacancies.get(id) else return []
      var names = vacancy.parts.filter_map(part => @vacancies.get(part.id)?.holder())
      if vacancy.holder() is some(holder) { names.push(holder) }
      names.sorted()
    }
    :replies(replies) => {
      replies.map(reply => reply.offer.person).filter(name => @roster.has(name)).sorted()
    }
    :absence(_) | :tick => []
  }
}

// Taking or losing an absence makes someone busy or free only during it. A new profile can matter
// at any time.
fn Desk.reach(self, event: Event) -> Reach {
  claim @is_reach(result, event)

  if event is :cancel(id) {
    proof spans_parts(self, id)
  }

  ids: List<Str> = match event {
    :substitute(_) => return :all
    :absence(absence) => return :only(Times([absence.job.span]))
    :book(id, _) | :cancel(id) => [id]
    :replies(replies) => replies.map(reply => reply.offer.absence[..])
    :tick => []
  }

  :only(Times(ids.filter_map(id => @vacancies.get(id)?.absence.job.span)))
}

fn Desk.record(edit self, event: Event, now: Moment) -> List<Message> {
  proved require @now == now and not @is_mistake(event, now)
  claim if (old self).is_old_news(event, now) {
    identical(self, old self) and every message in result { message is :answer(_, _) }
  }

  claim if (old self).is_timed(now) { @is_timed(now) }
  claim every name: Text {
    if (old self).is_right_for(name) { @is_right_for(name) or (old self).affects(event, name) }
  }

  claim @has_recorded(old self, event, now) and @leaves_ended(old self, now)
  claim @stays_canceled(old self) and @answers_report(event, result)
  claim @changes_only_named(old self, event)
  claim if event is :substitute(profile) { (old self).warns_of_losses(profile, result, now) }
  claim @confirms_truly(result) and @answers_say_who_holds(result, now)
  claim if event is :replies(replies) { @tells_holders(old self, replies, result) }
  claim every message in result { @is_true(message, old self, now) }
  claim @tells_changes(old self, result)
  claim every id: Text {
    if @was_unfilled(id) { (old self).was_unfilled(id) }
  }

  claim @splits_only_late(old self, now)

  claim if event is :replies(replies) { answers_each_once(result, replies) }
  claim if event is :replies(replies) { (old self).settles_fairly(replies, result, now) }
  claim if event is :replies([reply]) and (old self).is_good_acceptance(reply, now) {
    @holds(reply.offer.person, reply.offer.absence)
  }

  claim if event is :replies(replies) { @has_spent(replies, old self, now) }
  claim @new_holders_accepted(old self, event, now)
  claim @displaces_nobody(old self, event, now) and @heeds_refusals(old self, event)
  claim if event is :book(id, name) { @has_booked(old self, name, id, result) }

  var sent = List<Message>()
  match event {
    :substitute(profile) => {
      sent = @new_doubts(profile, now)
      @set_substitute(profile)
    }
    :absence(absence) => sent = @report(absence, now)
    :cancel(id) => sent = @cancel(id, now)
    :book(id, name) => sent = @book(id, name, now)
    :replies(replies) => {
      sent = @settle(replies, now)
      spec settled = sent
      @remind_holders(edit sent, now)
      proof reminds_truly(old self, self, replies, settled, sent, now)
      proof holders_hear(old self, self, replies, sent, now)
    }
    :tick => {}
  }

  sent
}

fn list_parts(edit parts: Map<Text, Part>, whole: Text, found: [Job]) {
  proved require are_free(found, parts)
  claim adds_ids(old parts, parts, whole, found)

  for at, part in found {
    invariant adds_ids(old parts, parts, whole, found[..at])

    parts[part.id] = Part { whole, at }
  }
}

// Moves on each search that's due or within reach, and starts one for each part of a whole that has
// just been split.
fn Desk.catch_up(edit self, now: Moment, changed: [Text], reach: Reach) -> List<Message> {
  proved require every name in changed { @roster.has(name) }
  claim identical(@roster, old @roster)
  spec rests = (old self).rests_beyond(reach, now)
  spec was_right = rests and every name: Text { changed.has(name) or (old self).is_right_for(name) }
  claim if was_right {
    every name: Text { @is_right_for(name) }
  }

  claim if rests and (old self).is_timed(now) { @is_timed(now) and @is_waiting(now) }
  spec has_no_news = rests and (old self).has_no_news(now)
  claim if has_no_news {
    @only_keeps_time(old self, now)
      and every message in result { (old self).is_prompted_by_time(message, now) }
  }

  claim @reports_unfilled(old self, result, now)
  claim @tells_changes(old self, result)
  claim @has_aged(old self, now)
  claim every message in result { @is_fair_prompt(message) and @shows(message, now) }
  claim @still_shows(old self, now)
  claim @accounts_for_parts() and @leaves_ended(old self, now)
  claim if was_right { @splits_fairly(old self, now) }

  var sent = @advance(now, changed, reach)
  spec advanced = self
  var more = List<Message>()
  ended = @searches.stopped()
  prove every id: Text {
    ended.has(id) == (advanced.searches.has(id) and advanced.vacancies[id].state is not :searching)
  }

  for id in ended {
    invariant @only_opens_parts(advanced, more, now)
    invariant every other in ended { _rest.has(other) or is_shared_out(@vacancies, other) }

    spec was = self
    offers = @share_out(id, now)
    proof opens_in_turn(advanced, was, self, more, offers, now)
    more.append(offers)
  }

  proof opens_quietly(old self, advanced, self, sent, more, now)
  proof opens_on_time(old self, advanced, self, sent, more, has_no_news, now)
  prove every id, _ in @searches.by_id() {
    ended.has(id) == (@vacancies[id].state is not :searching)
  }

  spec shared = self
  @searches.forget(ended)
  prove every id, watch in @searches.by_id() {
    shared.searches.by_id().get(id) == watch and not watch.is_settled
  }

  prove every id, watch in shared.searches.by_id() { watch.is_settled or @searches.has(id) }
  prove every id: Text {
    @searches.has(id) == (shared.searches.has(id) and not ended.has(id))
  }

  proof drops_only_shared(@vacancies, shared.searches, @searches)
  proof accounts_for_all(self)
  sent.append(more)
  sent
}

// Opens each part of this absence that has to go on alone.
fn Desk.share_out(edit self, id: Text, now: Moment) -> List<Message> {
  proved require @searches.has(id)
  claim @only_opens_parts(old self, result, now) and is_shared_out(@vacancies, id)

  var sent = List<Message>()
  for at in 0..@vacancies[id].parts.size {
    invariant @only_opens_parts(old self, sent, now) and @searches.has(id)
    invariant @vacancies.has(id) and identical(@vacancies[id], (old @vacancies)[id])
    invariant every done in 0..at {
      part = @vacancies[id].parts[done]
      @vacancies.has(part.id) or @vacancies[id].share(part.span) is not :split
    }

    part = @vacancies[id].parts[at]
    if @vacancies[id].share(part.span) is :split and not @vacancies.has(part.id) {
      spec was = self
      more = @open_part(id, at, now)
      proof opens_in_turn(old self, was, self, sent, more, now)
      sent.append(more)
    }
  }

  sent
}

// Makes a part an absence of its own, as if it had just been reported.
fn Desk.open_part(edit self, id: Text, at: Size, now: Moment) -> List<Message> {
  proved require @searches.has(id) and at < @vacancies[id].parts.size
  proved require @vacancies[id].share(@vacancies[id].parts[at].span) is :split
  proved require not @vacancies.has(@vacancies[id].parts[at].id)
  claim @only_opens_parts(old self, result, now)
  claim @vacancies.has((old @vacancies)[id].parts[at].id)

  proof knows_parts(self, id)
  whole = @vacancies[id]
  job = copy whole.parts[at]
  var vacancy = Vacancy(Absence { job, preferred: whole.absence.preferred }, now)
  sent = vacancy.advance(now, @roster, [], @policy)
  prove vacancy.is_just_opened(@roster, @policy, sent, now)
  @searches.track(job.id, vacancy)
  @vacancies[job.id] = vacancy
  proof adds_part(old @vacancies, @vacancies, @parts, old @searches, @searches, job.id)
  proof adds_no_holder(old @vacancies, @vacancies, @roster, job.id)
  sent
}

fn Desk.advance(edit self, now: Moment, changed: [Text], reach: Reach) -> List<Message> {
  proved require every name in changed { @roster.has(name) }
  claim identical(@roster, old @roster)
  spec rests = (old self).rests_beyond(reach, now)
  spec was_right = rests and every name: Text { changed.has(name) or (old self).is_right_for(name) }
  claim if was_right {
    every name: Text { @is_right_for(name) }
  }

  claim if rests and (old self).is_timed(now) {
    @is_timed(now) and every _, vacancy in @vacancies {
      vacancy.state is not :searching or vacancy.is_waiting(now, @policy)
    }
  }

  spec has_no_news = rests and (old self).has_no_news(now)
  claim if has_no_news {
    @only_keeps_time(old self, now)
      and every message in result { (old self).is_prompted_by_time(message, now) }
  }

  claim @reports_unfilled(old self, result, now)
  claim @tells_changes(old self, result)
  claim @has_aged(old self, now) and every id, _ in @vacancies { (old @vacancies).has(id) }
  claim every message in result { @is_fair_prompt(message) and @shows(message, now) }
  claim @still_shows(old self, now)
  claim every id: Text { @searches.has(id) == (old @searches).has(id) }
  claim if was_right { @splits_fairly(old self, now) }

  var sent = List<Message>()
  visits = @searches.to_visit(reach, now)
  for id in visits {
    invariant @follows(old self)
    invariant if has_no_news {
      (every message in sent { (old self).is_prompted_by_time(message, now) })
        and every other, was in old @vacancies {
          @vacancies.get(other) is some(vacancy)
            and if was.is_due(now) and not _rest.has(other) {
              vacancy.state == was.state_at(now) and vacancy.widens(was, now)
            } else {
              identical(vacancy, was)
            }
        }
    }

    invariant if was_right {
      every other, vacancy in @vacancies {
        if _rest.has(other) {
          vacancy.is_right_for_all(@roster, changed, @policy)
        } else {
          vacancy.is_right_for_all(@roster, [], @policy)
        }
      }
    }

    invariant if rests and (old self).is_timed(now) {
      every other, vacancy in @vacancies {
        vacancy.is_timed(now, @policy)
          and (_rest.has(other)
            or vacancy.state is not :searching
            or vacancy.is_waiting(now, @policy))
      }
    }

    invariant @tells_changes(old self, sent)
    invariant every other: Text {
      if @was_unfilled(other) { (old self).was_unfilled(other) or sent.has(:unfilled(other)) }
    }

    invariant every other, _ in @vacancies { (old @vacancies).has(other) }
    invariant every other, was in old @vacancies {
      @vacancies.get(other) is some(vacancy)
        and if _rest.has(other) { identical(vacancy, was) } else { vacancy.has_aged(was, now) }
    }

    invariant every message in sent {
      (old self).is_fair_prompt(message)
        and @shows(message, now)
        and not _rest.has(message.subject())
    }

    invariant every other: Text { @searches.has(other) == (old @searches).has(other) }

    invariant @still_shows(old self, now)
    invariant if was_right {
      every other, vacancy in @vacancies {
        if vacancy.state is :split and not (old self).was_split(other) {
          not _rest.has(other) and (now >= vacancy.closes or vacancy.is_refused_by_all(@roster))
        }
      }
    }

    spec before = self
    edit vacancy = @vacancies[id]
    more = vacancy.advance(now, @roster, changed, @policy)
    @searches.track(id, vacancy)
    prove every other: Text {
      other == id or identical(@vacancies.get(other), before.vacancies.get(other))
    }

    proof keeps_parts(before.vacancies, @vacancies, @parts, before.searches, @searches, id)
    proof keeps_holders(before.vacancies, @vacancies, @roster, id)
    proof advances_truly(before, self, id, more, now)
    proof tells_in_turn(old self, before, self, sent, more)
    sent.append(more)
  }

  sent
}
