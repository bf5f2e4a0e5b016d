// The state machine of one absence, and of each offer that's made for it.

part terms/vacancies

import ./jobs { Job }
import ./messages { Answer, Message, OfferId, Reason, Reply, responses }
import ./roster { Obstacle, Person, Roster, Substitute, is_keyed_by_name }
import ./spans { Span }
import ./waves { Policy }

pub data Absence {
  job: Job,
  preferred: List<Text> = [],  // Who to ask first, best first.
  deadline: Moment? = none,    // When to stop searching, if not at the usual time.
}
  where (deadline else job.span.start) <= job.span.end, "the deadline is after the absence ends",
    job.parts.is_empty() or (deadline else job.span.start) <= job.span.start,
    "the deadline is after the first part starts"

// The latest that its search can end, whenever it's reported.
pub fn Absence.closes(self) -> Moment { @deadline else @job.span.start }

// By default, a whole leaves half of its notice for finding someone for each part.
fn Absence.closes_if_reported(self, now: Moment) -> Moment {
  start = @job.span.start
  if @job.has_parts() and @deadline is none and now < start { return now + (start - now) / 2 }
  @closes()
}

// Only an absence in parts can be split, and it's never unfilled.
pub type State = searching | covered(holder: Text) | unfilled | canceled | split

pub type Status = open | accepted | declined | backed_out | withdrawn(Reason)

// `place` counts the offers that were made for this absence before this one.
pub data Offer { number: Int, place: Int, status: Status }

pub data Wave { number: Size, ends: Moment, asked: List<Text> }

// Who held a whole, if anyone, when a back-out or a cancellation broke it up. That doesn't affect
// the parts that had ended by then.
pub data Past { holder: Text?, until: Moment }

pub type Vacancy {
  pub readonly absence: Absence,
  pub readonly closes: Moment,
  pub readonly parts: List<Job>,
  pub readonly state: State = :searching,
  pub readonly offers: Map<Text, Offer> = Map(),  // Each person's latest.
  pub readonly wave: Wave? = none,                // The latest, since the search last began.
  offers_made: Size = 0,
  pub readonly past: Past? = none,
}
  // The deadline is the absence's own, except that a whole that has none gets an earlier one.
  claim if @absence.job.has_parts() and @absence.deadline is none {
    @closes <= @absence.job.span.start
  } else {
    @closes == @absence.closes()
  }
  claim @absence.job.splits_into(@parts)
  // A whole is never unfilled, and nothing else is ever split.
  claim if @absence.job.has_parts() {
    @state is not :unfilled
  } else {
    @state is not :split and @past is none
  }
  claim if @past is not none { @state is :split | :canceled }
  // Only the holder has an accepted offer, so two people never both count as confirmed.
  claim every name, offer in @offers { (offer.status is :accepted) == @is_held_by(name) }
  claim if @state is :covered(holder) { @offers.has(holder) }
  // No offer is left open once the search is over.
  claim every _, offer in @offers {
    if offer.status is :open { @state is :searching }
  }
  // No wave outlasts the deadline.
  claim if @wave is some(wave) { wave.ends <= @closes }
  claim if @wave is some(wave) {
    every name in wave.asked { @offers.has(name) }
  }
  // Each offer has its own place, which is after those of the offers before it.
  claim every _, offer in @offers {
    offer.place < @offers_made and 1 <= offer.number <= @offers_made
  }
  claim every a, first in @offers {
    every b, second in @offers { a == b or first.place != second.place }
  }
  claim every method { @moves_on_from(old self) }
  claim every method except [book, confirm] { @follows(old self) }

pub fn Vacancy.new(take absence: Absence, now: Moment) -> Vacancy {
  Vacancy { closes: absence.closes_if_reported(now), parts: absence.job.split(), absence }
}

// When a search next needs to be advanced, if nobody replies.
pub fn Vacancy.wakes(self) -> Moment { @wave?.ends else @closes }

// What has become of this part, as far as its whole decides. It's `split` if the part goes on
// alone.
pub fn Vacancy.share(self, part: Span) -> State {
  past = @past else return @state
  if part.end > past.until { return @state }
  if past.holder is some(holder) { :covered(holder) } else { :split }
}

// Who kept this part, if it had ended when their whole was broken up.
pub fn Vacancy.keeper(self, part: Span) -> Text? {
  past = try @past
  if part.end <= past.until { past.holder } else { none }
}

pub fn Vacancy.holder(self) -> Text? {
  if @state is :covered(name) { name } else { none }
}

// Whether this person should get an offer. Someone who has said no isn't asked again.
fn Vacancy.may_ask(self, person: Person) -> Bool {
  if @offers.get(person.profile.name) is some(offer) and offer.status is not :withdrawn(_) {
    return false
  }

  @state is :searching and person.obstacle(@absence.job) is none
}

fn Vacancy.next_number(self, name: Text) -> Int { (@offers.get(name)?.number else 0) + 1 }

fn Vacancy.ask(edit self, person: Person) -> Message {
  proved require @may_ask(person)

  name = person.profile.name
  number = @next_number(name)
  add_offer(edit @offers, edit @offers_made, name, number, :open)
  :offer(OfferId { absence: @absence.job.id, person: name, number }, @closes)
}

// Records this person's latest offer, in the next place. It takes a vacancy's fields, since
// `confirm` calls it while that vacancy's claims don't hold. It's inline for speed.
inline fn add_offer(
  edit offers: Map<Text, Offer>,
  edit offers_made: Size,
  name: Text,
  number: Int,
  status: Status,
) {
  offers[name] = Offer { number, place: offers_made, status }
  offers_made += 1
}

// Handles a reply from `person`. The first message is the response to it.
pub fn Vacancy.handle(edit self, reply: Reply, edit person: Person, now: Moment) -> List<Message> {
  claim every other: OfferId {
    responses(result, other) == if other == reply.offer { 1 } else { 0 }
  }

  claim every message in result {
    message is not :offer(_, _)
      and if message is :confirmation(id) {
        id == reply.offer
          and reply.choice is :accept
          and (old self).has_offer(id, :open)
          and @is_held_by(id.person)
      }
  }

  claim person.profile == (old person).profile
  claim every id: Text {
    id == @absence.job.id or person.bookings.get(id) == (old person).bookings.get(id)
  }

  // Only its sender can win the absence by a reply, or give it up. Any other reply leaves everyone
  // else's offer alone.
  spec sender = reply.offer.person
  claim if @state == old @state {
    identical(person, old person) and every name: Text {
      name == sender or @offers.get(name) == (old @offers).get(name)
    }
  } else if reply.choice is :accept {
    (old self).has_offer(reply.offer, :open)
      and old @state is :searching
      and @state == :covered(sender)
      and now < @closes
      and (old person).can_take(@absence.job)
      and person.bookings.get(@absence.job.id) == @absence.job
      and result.has(:confirmation(reply.offer))
  } else {
    reply.choice is :back_out
      and old @state == :covered(sender)
      and @has_offer(reply.offer, :backed_out)
      and @state == (if @absence.job.has_parts() and now >= @closes { :split } else { :searching })
      and not person.bookings.has(@absence.job.id)
  }

  // A holder keeps the parts that have ended, and no others.
  claim @leaves_ended(old self, now) and @breaks_up(old self, now)
  claim if (old self).is_booked_by(old person, sender) {
    @adds_kept_parts(old self, old person, person, sender)
  }

  claim every job: Job {
    if (old person).can_take(job) and not person.can_take(job) {
      reply.choice is :accept and @state != old @state and @absence.job.clashes(job)
    }
  }

  claim if (old self).is_spent(reply, now) or not (old self).has_made(reply.offer) {
    identical(self, old self) and result is [:answer(_, _)]
  }

  claim @wave == if @state != old @state and reply.choice is :back_out { none } else { old @wave }
  claim if (old self).has_made(reply.offer) { @is_spent(reply, now) }
  claim if reply.choice is :accept
      and (old self).has_offer(reply.offer, :open)
      and now < @closes
      and (old person).can_take(@absence.job) {
    @state == :covered(sender)
  }

  // What it sends is true, and only a back-out can make an earlier message untrue.
  claim every message in result {
    @shows(message, now)
      and (message.subject() == reply.offer.absence or message.subject() == @absence.job.id)
      and message is not :withdrawal(_, :ineligible(_)) | :holder_in_doubt(_, _, _)
      and not (reply.choice is :back_out and message.rests_on_holder())
  }

  claim every message: Message {
    if (old self).shows(message, now) and message is not :offer(_, _) {
      @shows(message, now) or (reply.choice is :back_out and message.rests_on_holder())
    }
  }

  claim every id: OfferId { @has_made(id) == (old self).has_made(id) }
  claim every name: Text { @offers.has(name) == (old @offers).has(name) }
  claim if reply.offer.absence == @absence.job.id { @tells_changes(old self, result) }

  // An offer is withdrawn only upon an acceptance, and for a true reason.
  claim every name, offer in @offers {
    if offer.status is :withdrawn(reason) and (old @offers).get(name) != offer {
      reply.choice is :accept
        and @is_reason(reason, now)
        and if reason is :ineligible(obstacle) {
          name == reply.offer.person and person.is_stopped_by(obstacle, @absence.job)
        }
    }
  }

  id = reply.offer
  offer = @offers.get(id.person) else return [:answer(id, :no_such_offer)]
  if id.number != offer.number {
    return [:answer(id, if 1 <= id.number < offer.number { :replaced } else { :no_such_offer })]
  }

  match (offer.status, reply.choice) {
    (:open, :accept) => @accept(id, edit person, now)
    (:open, :decline | :back_out) => {
      @offers[id.person].status = :declined
      [:answer(id, :declined)]
    }
    (:accepted, :back_out) => @back_out(id, edit person, now)
    (:accepted, :accept | :decline) => [:answer(id, :already_yours)]
    (:backed_out, _) => [:answer(id, :backed_out)]
    (:declined, _) => [:answer(id, :declined)]
    (:withdrawn(reason), _) => [:answer(id, :withdrawn(reason))]
  }
}

fn Vacancy.accept(edit self, id: OfferId, edit person: Person, now: Moment) -> List<Message> {
  proved require @has_offer(id, :open)

  if @reason_to_withdraw(person, now) is some(reason) {
    @offers[id.person].status = :withdrawn(reason)
    return [:answer(id, :withdrawn(reason))]
  }

  @confirm(id, edit person)
}

// Makes this person the holder on the office's word, whatever they've said before.
pub fn Vacancy.book(edit self, edit person: Person) -> List<Message> {
  proved require @state is :searching | :unfilled and person.can_take(@absence.job)

  spec booked = (old person).profile.name
  claim @state == :covered(booked) and @wave == old @wave and @past is none
  claim person.profile == (old person).profile and person.worked == (old person).worked
  claim every id: Text {
    person.bookings.get(id)
      == if id == @absence.job.id { some(@absence.job) } else { (old person).bookings.get(id) }
  }

  // They're confirmed once, and all that happens to anyone else is that an open offer is withdrawn.
  claim (old self).announces_booking(booked, result) and @tells_changes(old self, result)
  claim every name: Text {
    name == booked
      or @offers.get(name) == (old @offers).get(name)
      or ((old @offers).get(name)?.status == :open
        and @offers.get(name)?.status == :withdrawn(:filled))
  }

  claim every message in result {
    message.subject() == @absence.job.id and match message {
      :confirmation(id) => @has_offer(id, :accepted)
      :withdrawal(id, :filled) => @has_offer(id, :withdrawn(:filled))
      else => false
    }
  }

  name = copy person.profile.name
  number = @open_offer(name)?.number else @next_number(name)
  @confirm(OfferId { absence: @absence.job.id, person: name, number }, edit person)
}

fn Vacancy.open_offer(self, name: Text) -> Offer? {
  offer = try @offers.get(name)
  if offer.status is :open { offer } else { none }
}

// Gives this person the absence, under their open offer or else a new one, and ends the search.
fn Vacancy.confirm(edit self, id: OfferId, edit person: Person) -> List<Message> {
  proved require @state is :searching | :unfilled and person.can_take(@absence.job)
  proved require id.number == (@open_offer(id.person)?.number else @next_number(id.person))

  person.book(@absence.job)
  if @open_offer(id.person) is not none {
    @offers[id.person].status = :accepted
  } else {
    add_offer(edit @offers, edit @offers_made, id.person, id.number, :accepted)
  }

  @state = :covered(id.person)
  var sent: List<Message> = [:confirmation(id)]
  sent.append(withdraw_open(edit @offers, @absence.job.id, :filled))
  sent
}

// Why this person can't accept their open offer. They may have taken other work since it was made.
fn Vacancy.reason_to_withdraw(self, person: Person, now: Moment) -> Reason? {
  if now >= @closes { return @reason_for_closing() }
  :ineligible(try person.obstacle(@absence.job))
}

fn Vacancy.reason_for_closing(self) -> Reason {
  if @absence.job.has_parts() { :split } else { :expired }
}

fn Vacancy.back_out(edit self, id: OfferId, edit person: Person, now: Moment) -> List<Message> {
  proved require @is_held_by(id.person)

  if now >= @absence.job.span.end { return [:answer(id, :already_over)] }

  person.release(@absence.job.id, now)
  @offers[id.person].status = :backed_out
  @state = :searching
  @wave = none
  var sent: List<Message> = [:answer(id, :backed_out), :holder_left(id)]
  if @absence.job.has_parts() and now >= @closes {
    sent.push(@split())
    @past = Past { holder: id.person, until: now }
  }

  sent
}

// Cancels the absence, and frees its holder if it has one.
pub fn Vacancy.cancel(edit self, edit roster: Roster, now: Moment) -> List<Message> {
  proved require @asks_only(roster)
  claim @state is :canceled
  claim @breaks_up(old self, now) and @wave == old @wave
  claim every name: Text {
    roster.get(name)?.profile == (old roster).get(name)?.profile
      and ((old self).is_held_by(name) or identical(roster.get(name), (old roster).get(name)))
  }

  claim if now < @absence.job.span.end or old @state is :canceled { @leaves_ended(old self, now) }
  claim every name, was in old roster {
    if (old self).is_booked_by(was, name) { @adds_kept_parts(old self, was, roster[name], name) }
  }

  claim @tells_changes(old self, result)
  claim every message in result {
    message is :withdrawal(id, :canceled)
      and id.absence == @absence.job.id
      and @has_offer(id, :withdrawn(:canceled))
  }

  if @absence.job.has_parts() and @state is :searching | :covered(_) {
    @past = Past { holder: @holder(), until: now }
  }

  id = @absence.job.id
  var sent = withdraw_open(edit @offers, id, :canceled)
  if @state is :covered(holder) {
    roster[holder].release(id, now)
    edit offer = @offers[holder]
    offer.status = :withdrawn(:canceled)
    sent.push(:withdrawal(OfferId { absence: id, person: holder, number: offer.number }, :canceled))
  }

  @state = :canceled
  sent
}

// Brings the search up to date with the time, and with the people whose profiles or bookings have
// changed since the last call.
pub fn Vacancy.advance(
  edit self,
  now: Moment,
  roster: Roster,
  changed: [Text],
  policy: Policy,
) -> List<Message> {
  proved require is_keyed_by_name(roster)
  proved require every name in changed { roster.has(name) }
  proved require @asks_only(roster)
  claim @asks_only(roster)
  claim @has_aged(old self, now)
  spec stays_awaited = (old self).is_right_for_all(roster, [], policy) and (old self).is_awaited()
  claim if stays_awaited { @state == (old self).state_at(now) }

  // A whole is split before its deadline only if everyone who could take it has said no.
  claim if (old self).is_right_for_all(roster, changed, policy) {
    if old @state is :searching and @state is :split { now >= @closes or @all_said_no(roster) }
  }

  claim if old @state is :searching and @state is :unfilled {
    result.has(:unfilled(@absence.job.id))
  }

  claim every message in result { @is_fair_prompt(message, roster, now) }
  claim every message in result { @shows(message, now) }
  claim @tells_changes(old self, result)

  // Nothing is left to do, until there's news or the wave runs out.
  claim if (old self).is_right_for_all(roster, changed, policy) {
    @is_right_for_all(roster, [], policy)
  }

  claim if (old self).is_timed(now, policy) {
    @is_timed(now, policy) and if @state is :searching { @is_waiting(now, policy) }
  }

  claim if (old self).is_timed(now, policy) { @widens(old self, now) }

  // With no news and nothing due, it does nothing.
  spec is_idle =
    (old self).is_right_for_all(roster, [], policy) and (old self).is_waiting(now, policy)
  claim if is_idle { identical(self, old self) and result.is_empty() }

  claim @keeps_ended(old self, roster)

  var sent = @expire(now)
  for at, name in changed {
    invariant if is_idle { identical(self, old self) and sent.is_empty() }
    invariant if (old self).is_right_for_all(roster, changed, policy) {
      @is_right_for_all(roster, changed, policy)
    }

    invariant every done in changed[..at] { not @has_stale_offer(roster[done]) }
    invariant @follows(old self)
    invariant every message in sent { @is_fair_prompt(message, roster, now) }
    invariant every message in sent { @shows(message, now) }
    invariant @tells_changes(old self, sent)
    invariant @keeps_ended(old self, roster)
    invariant if stays_awaited and @state is :searching {
      @is_awaited() and @is_right_for_all(roster, [], policy)
    }

    if @review(roster[name]) is some(message) { sent.push(message) }
  }

  sent.append(@ask_newcomers(changed, now, roster, policy))

  while @due_wave(now, policy) is some(number) {
    invariant if (old @wave) is some(was) {
      @wave is some(wave) and (wave.number > was.number or wave == was)
    }

    invariant every message in sent { @is_fair_prompt(message, roster, now) }
    invariant every message in sent { @shows(message, now) }
    invariant @tells_changes(old self, sent)

    invariant @keeps_ended(old self, roster)
    invariant if stays_awaited and @state is :searching { @is_awaited() }
    invariant if (old self).is_right_for_all(roster, changed, policy) {
      @is_right_for_all(roster, [], policy)
    }

    decreases max(0, policy.groups.size + 1 - (@wave?.number else -1))

    sent.append(@send_wave(number, now, roster, policy))
  }

  // A search that has nobody to wait for has by now sent its last wave.
  prove if (old self).is_right_for_all(roster, changed, policy) {
    @is_right_for_all(roster, [], policy)
  }

  prove if @state is :searching {
    @has_asked_all(policy) or any _, offer in @offers { offer.status is :open }
  }

  if @is_unwanted_whole() { sent.push(@split()) }
  sent
}

// Ends the search for a whole, and returns the message that tells the office.
fn Vacancy.split(edit self) -> Message {
  proved require @state is :searching and not @is_awaited()

  @state = :split
  :split(@absence.job.id)
}

fn Vacancy.is_unwanted_whole(self) -> Bool {
  claim result == (@state is :searching and not @is_awaited())

  @absence.job.has_parts()
    and @state is :searching
    and not @offers.any((_, offer) => offer.status is :open)
}

// Withdraws an offer that this person can't take any more.
fn Vacancy.review(edit self, person: Person) -> Message? {
  name = person.profile.name
  offer = try @offers.get(name)
  if offer.status is not :open { return none }

  reason = Reason.ineligible(try person.obstacle(@absence.job))
  id = OfferId { absence: @absence.job.id, person: name, number: offer.number }
  @offers[name].status = :withdrawn(reason)
  :withdrawal(id, reason)
}

// After the last wave there's none to wait for, so those who have become free are asked at once.
fn Vacancy.ask_newcomers(
  edit self,
  changed: [Text],
  now: Moment,
  roster: Roster,
  policy: Policy,
) -> List<Message> {
  proved require is_keyed_by_name(roster) and @asks_only(roster)
  proved require every name in changed { roster.has(name) }
  proved require if @state is :searching { now < @closes }
  claim @wave == old @wave and @state == old @state
  claim @only_asks(old self, result, roster, now) and @tells_changes(old self, result)
  claim if (old self).is_right_for_all(roster, [], policy) {
    identical(self, old self) and result.is_empty()
  }

  claim if @has_asked_all(policy) {
    every name in changed { not @may_ask(roster[name]) }
  }

  if not policy.is_last(@wave?.number else 0) { return [] }

  free = changed.filter(name => @may_ask(roster[name]))
  newcomers = waves.best_first(free, @absence.preferred, roster)
  var sent = List<Message>()
  for at, name in newcomers {
    invariant @follows(old self)
    invariant every each in changed { newcomers[at..].has(each) or not @may_ask(roster[each]) }

    // Someone who sent several replies is listed several times.
    if @may_ask(roster[name]) { sent.push(@ask(roster[name])) }
  }

  sent
}

// The wave to send now, if any. A wave ends early when nobody in it is left to reply.
fn Vacancy.due_wave(self, now: Moment, policy: Policy) -> Size? {
  if @state is not :searching { return none }
  wave = @wave else return 0
  if policy.is_last(wave.number) { return none }
  if now < wave.ends and wave.asked.any(name => @offers[name].status is :open) { return none }
  wave.number + 1
}

fn Vacancy.send_wave(
  edit self,
  number: Size,
  now: Moment,
  roster: Roster,
  policy: Policy,
) -> List<Message> {
  proved require now < @closes and is_keyed_by_name(roster) and @asks_only(roster)
  claim @wave?.number == number
  claim @is_timed(now, policy)
  claim @only_asks(old self, result, roster, now) and @tells_changes(old self, result)
  claim if (old self).is_right_for_all(roster, [], policy) { @is_right_for_all(roster, [], policy) }

  var sent = List<Message>(), asked = List<Text>()
  ranked = waves.ranking(number, copy @absence.preferred, roster)
  for at, name in ranked {
    invariant every each in asked { @offers.has(each) }
    invariant @follows(old self)
    invariant @only_asks(old self, sent, roster, now) and @tells_changes(old self, sent)
    invariant if (old self).is_right_for_all(roster, [], policy) {
      @is_right_for_all(roster, [], policy)
    }

    invariant every tried in ranked[..at] { roster.get(tried) is some(p) and not @may_ask(p) }

    if policy.is_full(number, asked.size) { break }
    person = roster[name]
    if @may_ask(person) {
      sent.push(@ask(person))
      asked.push(name)
    }
  }

  @wave = Wave { number, ends: policy.wave_end(number, now, @closes), asked }
  sent
}

// Gives up the search if its deadline has come. A whole is then split, and any other is unfilled.
fn Vacancy.expire(edit self, now: Moment) -> List<Message> {
  if @state is not :searching or now < @closes { return [] }

  id = @absence.job.id
  var sent = withdraw_open(edit @offers, id, @reason_for_closing())
  if @absence.job.has_parts() {
    sent.push(@split())
  } else {
    @state = :unfilled
    sent.push(:unfilled(id))
  }

  sent
}

fn withdraw_open(edit offers: Map<Text, Offer>, absence: Str, reason: Reason) -> List<Message> {
  claim every message in result {
    message is :withdrawal(id, why)
      and why == reason
      and id.absence == absence
      and offers.get(id.person) is some(offer)
      and offer.number == id.number
      and offer.status == :withdrawn(reason)
  }

  claim every person, was in old offers {
    if was.status is :open {
      result.has(:withdrawal(OfferId { absence, person, number: was.number }, reason))
    }
  }

  claim every name: Text { offers.has(name) == (old offers).has(name) }
  claim every name, was in old offers {
    offers[name]
      == if was.status is :open { Offer { ..was, status: :withdrawn(reason) } } else { was }
  }

  var sent = List<Message>()
  for person, edit offer in offers {
    if offer.status is :open {
      offer.status = :withdrawn(reason)
      sent.push(:withdrawal(OfferId { absence, person, number: offer.number }, reason))
    }
  }

  sent
}
