// What substitutes send in, and what the calling program has to send out.

import ./roster { Obstacle }

// Names one offer. The same person can be offered the same absence again after an offer was
// withdrawn, and `number` counts those, so a delayed reply to the old offer can't take the new one.
pub data OfferId { absence: Text, person: Text, number: Int = 1 }

pub type Choice = accept | decline

pub data Reply { offer: OfferId, choice: Choice }

// Why an offer was withdrawn.
pub type Reason = filled | expired | ineligible(Obstacle)

// The response to any reply that doesn't win a confirmation.
pub type Answer =
  | already_yours
  | declined
  | withdrawn(Reason)
  | replaced  // There has been a newer offer.
  | no_such_offer

pub type Message =
  // These go to the person whom the OfferId names.
  | offer(OfferId, deadline: Moment)
  | confirmation(OfferId)
  | withdrawal(OfferId, Reason)
  | answer(OfferId, Answer)
  // This goes to the office.
  | unfilled(absence: Text)
