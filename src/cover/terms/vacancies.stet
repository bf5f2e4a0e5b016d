// The terms that the claims about one absence are written in. None of this is built.

part of vacancies

pub spec fn Vacancy.is_held_by(self, name: Text) -> Bool {
  @state is :covered(holder) and holder == name
}

// Offers only move forward: none is forgotten, and none is opened or accepted a second time.
pub spec fn Vacancy.follows(self, before: Vacancy) -> Bool {
  @absence == before.absence and every name, was in before.offers {
    @offers.get(name) is some(offer)
      and offer.number >= was.number
      and if offer.number == was.number { offer.status.stage() >= was.status.stage() }
  }
}

pub spec fn Status.stage(self) -> Int {
  match self {
    :open => 0
    :accepted => 1
    :declined | :backed_out | :withdrawn(_) => 2
  }
}

pub spec fn Vacancy.has_made(self, id: OfferId) -> Bool {
  @offers.get(id.person) is some(offer) and id.number <= offer.number
}

// Whether this reply's offer is past the point at which the reply could do anything, from `now` on.
pub spec fn Vacancy.is_spent(self, reply: Reply, now: Moment) -> Bool {
  offer = @offers.get(reply.offer.person) else return false
  can_back_out = reply.choice is :back_out and now < @absence.job.span.end
  reply.offer.number < offer.number
    or (reply.offer.number == offer.number
      and offer.status.stage() >= if can_back_out { 2 } else { 1 })
}

pub spec fn Vacancy.asks_only(self, roster: Roster) -> Bool {
  every name, _ in @offers { roster.has(name) }
}

// The state that time alone leads to.
pub spec fn Vacancy.state_at(self, now: Moment) -> State {
  if @state is :searching and now >= @absence.closes() { :unfilled } else { @state }
}

// What may be sent unprompted: no response to a reply, and an offer only before the deadline, to
// someone who is qualified and free.
pub spec fn is_fair_prompt(
  message: Message,
  absence: Absence,
  roster: Roster,
  now: Moment,
) -> Bool {
  match message {
    :offer(id, _) => {
      id.absence == absence.job.id
        and now < absence.closes()
        and roster.get(id.person) is some(person)
        and person.can_take(absence.job)
    }
    :confirmation(_) | :answer(_, _) => false
    else => true
  }
}
