// The state machine of one absence, and of each offer that's made for it.

import ./messages { Answer, Message, OfferId, Reason, Reply }
import ./roster { Job, Person, Roster }

pub data Absence {
  job: Job,
  preferred: List<Text> = [],  // Who to ask first, best first.
  deadline: Moment? = none,    // When to stop searching, if not as the absence starts.
} where (deadline else job.span.start) <= job.span.end, "the deadline is after the absence ends"

pub fn Absence.closes(self) -> Moment { @deadline else @job.span.start }

pub type State = searching | covered(holder: Text) | unfilled | canceled

pub type Status = open | accepted | declined | backed_out | withdrawn(Reason)

pub data Offer { number: Int, status: Status }

pub type Vacancy {
  pub readonly absence: Absence,
  pub readonly state: State = :searching,
  pub readonly offers: Map<Text, Offer> = Map(),  // Each person's latest.
}
  // Only the holder has an accepted offer, so two people never both count as confirmed.
  claim every name, offer in @offers { (offer.status is :accepted) == @is_held_by(name) }
  claim if @state is :covered(holder) { @offers.has(holder) }
  // No offer is left open once the search is over.
  claim every _, offer in @offers {
    if offer.status is :open { @state is :searching }
  }

pub fn Vacancy.new(take absence: Absence) -> Vacancy { Vacancy { absence } }

pub spec fn Vacancy.is_held_by(self, name: Text) -> Bool {
  @state is :covered(holder) and holder == name
}

// Whether this person should get an offer. Someone who has said no isn't asked again.
pub fn Vacancy.may_ask(self, person: Person) -> Bool {
  if @offers.get(person.profile.name) is some(offer) and offer.status is not :withdrawn(_) {
    return false
  }

  @state is :searching and person.obstacle(@absence.job) is none
}

pub fn Vacancy.ask(edit self, person: Person) -> Message {
  proved require @may_ask(person)

  name = person.profile.name
  number = (@offers.get(name)?.number else 0) + 1
  @offers[name] = Offer { number, status: :open }
  :offer(OfferId { absence: @absence.job.id, person: name, number }, @absence.closes())
}

// Handles a reply from `person`. The first message is the response to it.
pub fn Vacancy.handle(edit self, reply: Reply, edit person: Person, now: Moment) -> List<Message> {
  id = reply.offer
  offer = @offers.get(id.person) else return [:answer(id, :no_such_offer)]
  if id.number != offer.number {
    return [:answer(id, if 1 <= id.number < offer.number { :replaced } else { :no_such_offer })]
  }

  match (offer.status, reply.choice) {
    (:open, :accept) => @accept(id, edit person, now)
    (:open, :decline | :back_out) => {
      @offers[id.person].status = :declined
      [:answer(id, :declined)]
    }
    (:accepted, :back_out) => @back_out(id, edit person, now)
    (:accepted, :accept | :decline) => [:answer(id, :already_yours)]
    (:backed_out, _) => [:answer(id, :backed_out)]
    (:declined, _) => [:answer(id, :declined)]
    (:withdrawn(reason), _) => [:answer(id, :withdrawn(reason))]
  }
}

fn Vacancy.accept(edit self, id: OfferId, edit person: Person, now: Moment) -> List<Message> {
  proved require @offers.get(id.person) is some(offer) and offer.status is :open

  if @refusal(person, now) is some(reason) {
    @offers[id.person].status = :withdrawn(reason)
    return [:answer(id, :withdrawn(reason))]
  }

  person.book(@absence.job)
  @offers[id.person].status = :accepted
  @state = :covered(id.person)
  var sent: List<Message> = [:confirmation(id)]
  sent.append(withdraw_open(edit @offers, @absence.job.id, :filled))
  sent
}

// Why this person can't accept their open offer. They may have taken other work since it was made.
fn Vacancy.refusal(self, person: Person, now: Moment) -> Reason? {
  if now >= @absence.closes() { return :expired }
  :ineligible(try person.obstacle(@absence.job))
}

fn Vacancy.back_out(edit self, id: OfferId, edit person: Person, now: Moment) -> List<Message> {
  proved require @is_held_by(id.person)

  if now >= @absence.job.span.end { return [:answer(id, :already_over)] }

  person.release(@absence.job.id)
  @offers[id.person].status = :backed_out
  @state = :searching
  [:answer(id, :backed_out), :holder_left(id)]
}

// Calls the absence off, and frees its holder if it has one.
pub fn Vacancy.cancel(edit self, edit roster: Roster) -> List<Message> {
  id = @absence.job.id
  var sent = withdraw_open(edit @offers, id, :canceled)
  if @state is :covered(holder) {
    roster[holder].release(id)
    edit offer = @offers[holder]
    offer.status = :withdrawn(:canceled)
    sent.push(:withdrawal(OfferId { absence: id, person: holder, number: offer.number }, :canceled))
  }

  @state = :canceled
  sent
}

// Gives up the search if its deadline has come.
pub fn Vacancy.expire(edit self, now: Moment) -> List<Message> {
  if @state is not :searching or now < @absence.closes() { return [] }

  @state = :unfilled
  var sent = withdraw_open(edit @offers, @absence.job.id, :expired)
  sent.push(:unfilled(@absence.job.id))
  sent
}

fn withdraw_open(edit offers: Map<Text, Offer>, absence: Str, reason: Reason) -> List<Message> {
  claim every name: Text { offers.has(name) == (old offers).has(name) }
  claim every name, was in old offers {
    offers[name]
      == if was.status is :open { Offer { ..was, status: :withdrawn(reason) } } else { was }
  }

  var sent = List<Message>()
  for person, edit offer in offers {
    if offer.status is :open {
      offer.status = :withdrawn(reason)
      sent.push(:withdrawal(OfferId { absence, person, number: offer.number }, reason))
    }
  }

  sent
}
