// Corrects the answer to a holder who named the wrong offer, a part for its whole, or the reverse.

part of desk

// Tells each holder who named the wrong offer what they do hold. That has to wait until all of an
// instant's replies are settled, since any of them may give an absence up.
fn Desk.remind_holders(self, edit sent: List<Message>, now: Moment) {
  claim @only_reminds(old sent, sent, now)
  claim every offer: OfferId { responses(sent, offer) == responses(old sent, offer) }

  for edit message in sent {
    if message is :answer(id, answer) and @reminder(id, answer, now) is some(better) {
      message = :answer(id, better)
    }
  }
}

// What to tell this person in place of this answer, if anything.
fn Desk.reminder(self, id: OfferId, answer: Answer, now: Moment) -> Answer? {
  others = @held_instead(id, now)
  if not others.is_empty() { return :yours_instead(others) }
  if answer is not :replaced | :no_such_offer { return none }
  if @keeper(id.absence) == id.person { return :already_over }
  :yours_under(try @held_under(id))
}

// The whole of this part, or the parts of this whole, that this person holds and that haven't
// ended.
fn Desk.held_instead(self, id: OfferId, now: Moment) -> List<Text> {
  claim every other: Text { result.has(other) == @holds_instead(id, other, now) }

  proof has_one_level(self, id.absence)
  if @parts.get(id.absence) is some(part) {
    return if @still_holds(id.person, part.whole, now) { [part.whole] } else { [] }
  }

  whole = @vacancies.get(id.absence) else return []
  proof knows_parts(self, id.absence)
  whole.parts.filter(part => @still_holds(id.person, part.id, now)).map(part => part.id)
}

fn Desk.still_holds(self, name: Text, id: Text, now: Moment) -> Bool {
  vacancy = @vacancies.get(id) else return false
  vacancy.state is :covered(holder) and holder == name and now < vacancy.absence.job.span.end
}

// The number of the offer by which this person holds this absence, if they do.
fn Desk.held_under(self, id: OfferId) -> Int? {
  vacancy = try @vacancies.get(id.absence)
  offer = try vacancy.offers.get(id.person)
  if offer.status is :accepted { offer.number } else { none }
}
