// What substitutes send in, and what the calling program has to send out.

import ./roster { Obstacle }

// Names one offer. The same person can be offered the same absence again after an offer was
// withdrawn, and `number` counts those, so a delayed reply to the old offer can't take the new one.
pub data OfferId { absence: Text, person: Text, number: Int = 1 }

// Only `back_out` gives up a confirmed absence. Before a confirmation, it counts as `decline`.
pub type Choice = accept | decline | back_out

pub data Reply { offer: OfferId, choice: Choice }

// Why an offer was withdrawn.
pub type Reason = filled | expired | canceled | split | ineligible(Obstacle)

// The response to any reply that doesn't win a confirmation.
pub type Answer =
  | already_yours
  // They hold the absence, but by this offer and not the one they named.
  | yours_under(number: Int)
  // They named a part and hold its whole, or named the whole and hold these parts of it.
  | yours_instead(absences: List<Text>)
  | declined
  | backed_out
  | already_over  // It's too late to back out.
  | withdrawn(Reason)
  | replaced  // There has been a newer offer.
  | no_such_offer

// Whether this answer tells its person that they hold the absence that they named.
pub spec fn Answer.says_yours(self) -> Bool {
  self is :already_yours | :yours_under(_) | :already_over
}

pub type Message =
  // These go to the person whom the OfferId names.
  | offer(OfferId, deadline: Moment)
  | confirmation(OfferId)
  | withdrawal(OfferId, Reason)
  | answer(OfferId, Answer)
  // These go to the office.
  | unfilled(absence: Text)
  | split(absence: Text)           // Each of its parts is now an absence of its own.
  | still_canceled(absence: Text)  // It was reported again, but nobody is being asked.
  | holder_left(OfferId)
  | holder_in_doubt(absence: Text, person: Text, Obstacle)  // Their booking stands.

// The absence that a message is about.
pub spec fn Message.subject(self) -> Text {
  match self {
    :offer(id, _) | :confirmation(id) | :withdrawal(id, _) | :answer(id, _) | :holder_left(id) =>
      id.absence
    :unfilled(absence)
      | :split(absence)
      | :still_canceled(absence)
      | :holder_in_doubt(absence, _, _) => absence
  }
}

// Whether this message could stop being true if a holder backed out.
pub spec fn Message.rests_on_holder(self) -> Bool {
  self is :confirmation(_)
    | :answer(_, :already_yours | :yours_under(_))
    | :withdrawal(_, _)
    | :holder_in_doubt(_, _, _)
}

pub spec fn Message.responds_to(self, offer: OfferId) -> Bool {
  match self {
    :confirmation(id) | :answer(id, _) => id == offer
    else => false
  }
}

pub spec fn responses(sent: [Message], offer: OfferId) -> Int {
  sent.count(message => message.responds_to(offer))
}
