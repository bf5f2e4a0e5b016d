// Why the answers are still true once the reminders are in. None of this is built.

part of desk

// Whether `told` is `sent`, but with a reminder for each holder who named the wrong offer.
spec fn Desk.only_reminds(self, sent: [Message], told: [Message], now: Moment) -> Bool {
  told.size == sent.size and every at in 0..sent.size {
    if sent[at] is :answer(id, answer) and @reminder(id, answer, now) is some(better) {
      told[at] == :answer(id, better)
    } else {
      told[at] == sent[at]
    }
  }
}

// Whoever names the wrong one names a part that isn't an absence yet, or a whole that's broken up.
proof fn misnames_nothing_open(desk: Desk, id: OfferId, now: Moment) {
  claim if desk.names_wrong_one(id, now) {
    not desk.has_kept(id.person, id.absence)
      and if desk.vacancies.get(id.absence) is some(named) { named.state is :split | :canceled }
  }
}

// Whether this person's offer of this absence is different from `before`.
spec fn Desk.has_changed(self, id: OfferId, before: Desk) -> Bool {
  @vacancies.get(id.absence)?.offers.get(id.person)
    != before.vacancies.get(id.absence)?.offers.get(id.person)
}

proof fn misnames_no_change(first: Desk, desk: Desk, id: OfferId, now: Moment) {
  require desk.follows(first), identical(desk.parts, first.parts), desk.names_wrong_one(id, now)
  require every other, _ in desk.vacancies { first.vacancies.has(other) }
  claim not desk.has_changed(id, first)

  prove if first.vacancies.get(id.absence) is some(named) { named.state is :split | :canceled }
}

proof fn reminder_is_true(desk: Desk, id: OfferId, answer: Answer, now: Moment) {
  require desk.now == now, desk.shows(:answer(id, answer), now)

  spec told = desk.reminder(id, answer, now) else answer
  claim (told is :yours_instead(_)) == desk.names_wrong_one(id, now)
  claim told.says_yours()
    == (desk.holds(id.person, id.absence) or desk.has_kept(id.person, id.absence))
  claim if told != answer { desk.is_true(:answer(id, told), desk, now) }

  misnames_nothing_open(desk, id, now)
  prove if desk.has_kept(id.person, id.absence) {
    not desk.vacancies.has(id.absence) and desk.has_ended(id.absence, now)
  }
}

proof fn reminds_truly(
  first: Desk,
  desk: Desk,
  replies: [Reply],
  sent: [Message],
  told: [Message],
  now: Moment,
) {
  require desk.only_reminds(sent, told, now),
    desk.follows(first),
    desk.is_explained_by(replies, first, now)
  require every id: OfferId { desk.has_made(id) == first.has_made(id) }
  require desk.confirms_truly(sent), every message in sent { desk.is_true(message, first, now) }
  require desk.tells_changes(first, sent), first.settles_fairly(replies, sent, now)
  require desk.minds_holders(first, sent), every message in sent { desk.shows(message, now) }
  require desk.now == now, identical(desk.parts, first.parts)
  claim desk.confirms_truly(told), every message in told { desk.is_true(message, first, now) }
  claim desk.tells_changes(first, told), first.settles_fairly(replies, told, now)
  claim desk.answers_say_who_holds(told, now), desk.minds_holders(first, told)

  prove every message in sent {
    told.has(message)
      or (message is :answer(id, answer)
        and (answer is :replaced | :no_such_offer or desk.names_wrong_one(id, now)))
  }

  prove every id: OfferId {
    if desk.names_wrong_one(id, now) { not desk.has_changed(id, first) }
  } by {
    misnames_no_change(first, desk, id, now)
  }

  prove every at in 0..told.size {
    if told[at] is :answer(id, answer) {
      answer.says_yours()
          == (desk.holds(id.person, id.absence) or desk.has_kept(id.person, id.absence))
        and (answer is :yours_instead(_)) == desk.names_wrong_one(id, now)
    }
  } by {
    prove desk.shows(sent[at], now)
    if sent[at] is :answer(to, was) { reminder_is_true(desk, to, was, now) }
  }

  prove every at in 0..told.size { desk.is_true(told[at], first, now) } by {
    prove desk.is_true(sent[at], first, now)
    prove desk.shows(sent[at], now)
    if sent[at] is :answer(to, was) { reminder_is_true(desk, to, was, now) }
    cases told[at] == sent[at]
  }
}

// A holder who stays gets an answer, which has to say so. One who leaves is told of that change.
proof fn holders_hear(first: Desk, desk: Desk, replies: [Reply], sent: [Message], now: Moment) {
  require desk.follows(first), desk.is_explained_by(replies, first, now)
  require every id: OfferId { desk.has_made(id) == first.has_made(id) }
  require answers_each_once(sent, replies), desk.answers_say_who_holds(sent, now)
  require desk.minds_holders(first, sent), desk.tells_changes(first, sent)
  claim desk.tells_holders(first, replies, sent)

  prove every reply in replies {
    any message in sent { message.responds_to(reply.offer) }
  } by {
    prove responses(sent, reply.offer) > 0
  }

  // Those who stay.
  prove every reply in replies {
    id = reply.offer
    if first.holds(id.person, id.absence) and desk.holds(id.person, id.absence) {
      any message in sent {
        message is :answer(to, answer) and to == id and answer.says_yours()
      }
    }
  }

  // Those who leave.
  prove every reply in replies {
    id = reply.offer
    if first.holds(id.person, id.absence) and not desk.holds(id.person, id.absence) {
      desk.vacancies.get(id.absence)?.offers.get(id.person) is some(offer)
        and offer.status is :backed_out
        and sent.has(:answer(OfferId { ..id, number: offer.number }, :backed_out))
    }
  }
}
