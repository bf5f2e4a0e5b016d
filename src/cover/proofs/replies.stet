// Why the claims about an instant's replies hold from one reply to the next. None of this is built.

part of desk

// --- True messages ---

// What one reply sends is true, and only a back-out can make an earlier message untrue.
spec fn Desk.responds_truly(
  self,
  before: Desk,
  reply: Reply,
  sent: [Message],
  now: Moment,
) -> Bool {
  opaque
  (every id: OfferId { @has_made(id) == before.has_made(id) })
    and (every message in sent {
      @shows(message, now)
        and message is not :offer(_, _)
        and not (reply.choice is :back_out and message.rests_on_holder())
    })
    and (every message: Message {
      if before.shows(message, now) and message is not :offer(_, _) {
        @shows(message, now) or (reply.choice is :back_out and message.rests_on_holder())
      }
    })
    and every id: OfferId {
      every reason: Reason {
        if @has_offer(id, :withdrawn(reason)) and not before.has_offer(id, :withdrawn(reason)) {
          reply.choice is :accept and @shows(:withdrawal(id, reason), now)
        }
      }
    }
}

// All that has been sent since `before` is true, and each withdrawal had a true reason. While there
// may be back-outs still to handle, there's nothing that one could make untrue.
spec fn Desk.is_true_so_far(
  self,
  before: Desk,
  sent: [Message],
  may_back_out: Bool,
  now: Moment,
) -> Bool {
  opaque
  (every id: OfferId { @has_made(id) == before.has_made(id) })
    and (every message in sent {
      @shows(message, now)
        and message is not :offer(_, _)
        and not (may_back_out and message.rests_on_holder())
    })
    and every id: OfferId {
      every reason: Reason {
        if @has_offer(id, :withdrawn(reason)) and not before.has_offer(id, :withdrawn(reason)) {
          not may_back_out and @shows(:withdrawal(id, reason), now)
        }
      }
    }
}

spec fn has_back_out(replies: [Reply]) -> Bool {
  any reply in replies { reply.choice is :back_out }
}

proof fn stays_true(
  first: Desk,
  was: Desk,
  desk: Desk,
  left: [Reply],
  sent: [Message],
  more: [Message],
  now: Moment,
) {
  require left.size > 0, every later in left { turn(left[0].choice) <= turn(later.choice) }
  require was.is_true_so_far(first, sent, has_back_out(left), now)
  require desk.responds_truly(was, left[0], more, now)
  claim desk.is_true_so_far(first, sent + more, has_back_out(left[1..]), now)
}

proof fn ends_true(first: Desk, desk: Desk, sent: [Message], now: Moment) {
  require desk.is_true_so_far(first, sent, false, now), desk.follows(first)
  require every id, _ in desk.vacancies { first.vacancies.has(id) }
  claim every message in sent { desk.is_true(message, first, now) }
  claim desk.confirms_truly(sent), every message in sent { desk.shows(message, now) }
}

// --- Fair ties ---

// A good acceptance is confirmed, and any other stays good unless that confirmation rules it out.
spec fn Desk.spares_others(self, before: Desk, reply: Reply, sent: [Message], now: Moment) -> Bool {
  opaque
  (if before.is_good_acceptance(reply, now) { sent.has(:confirmation(reply.offer)) })
    and every other: Reply {
      if before.is_good_acceptance(other, now) and other.offer != reply.offer {
        @is_good_acceptance(other, now)
          or (before.is_good_acceptance(reply, now) and before.clashes(reply.offer, other.offer))
      }
    }
}

// Each contender has been confirmed or beaten, or else is still to be handled and still good.
spec fn Desk.is_fair_so_far(
  self,
  before: Desk,
  replies: [Reply],
  left: [Reply],
  sent: [Message],
  now: Moment,
) -> Bool {
  opaque
  every reply in replies {
    if before.is_contender(reply, replies, now) {
      before.is_confirmed_or_beaten(reply.offer, sent)
        or (left.has(reply) and @is_good_acceptance(reply, now))
    }
  }
}

proof fn stays_fair(
  first: Desk,
  was: Desk,
  desk: Desk,
  replies: [Reply],
  left: [Reply],
  sent: [Message],
  more: [Message],
  now: Moment,
) {
  require left.size > 0, replies.has(left[0]), was.follows(first)
  require every id: OfferId { was.has_made(id) == first.has_made(id) }
  require every later in left { not (first.precedence(later) < first.precedence(left[0])) }
  require was.is_fair_so_far(first, replies, left, sent, now)
  require desk.spares_others(was, left[0], more, now)
  claim desk.is_fair_so_far(first, replies, left[1..], sent + more, now)

  next = left[0]
  prove every reply in left {
    if first.is_good_acceptance(reply, now)
        and was.is_good_acceptance(next, now)
        and was.clashes(next.offer, reply.offer) {
      first.clashes(next.offer, reply.offer) and first.outranks(next.offer, reply.offer)
    }
  } by {
    prove if was.is_good_acceptance(next, now) { first.has_made(next.offer) }
  }

  prove every reply in replies {
    if first.is_contender(reply, replies, now) {
      first.is_confirmed_or_beaten(reply.offer, sent + more)
        or (left[1..].has(reply) and desk.is_good_acceptance(reply, now))
    }
  } by {
    if not first.is_confirmed_or_beaten(reply.offer, sent) {
      prove left.has(reply) and was.is_good_acceptance(reply, now)
      if reply.offer == next.offer { prove reply == next }
      if was.is_good_acceptance(next, now) { prove (sent + more).has(:confirmation(next.offer)) }
    }
  }
}

// A good acceptance that comes alone gets the absence. Each `require` is a claim of `apply`.
pub proof fn lone_acceptance_wins(
  before: Desk,
  desk: Desk,
  reply: Reply,
  sent: [Message],
  now: Moment,
) {
  require answers_each_once(sent, [reply]), before.settles_fairly([reply], sent, now)
  require every message in sent {
    if message is :confirmation(id) { desk.holds(id.person, id.absence) }
  }

  claim if before.is_good_acceptance(reply, now) {
    desk.holds(reply.offer.person, reply.offer.absence)
  }
}

// --- Holders ---

// Whether each holder still holds their absence or has backed out of it, and these messages confirm
// none of them again.
spec fn Desk.minds_holders(self, before: Desk, sent: [Message]) -> Bool {
  opaque
  (every id, was in before.vacancies {
    if was.state is :covered(name) {
      @vacancies.get(id)?.offers.get(name) is some(offer)
        and offer.status is :accepted | :backed_out
    }
  })
    and every message in sent {
      if message is :confirmation(id) { not before.holds(id.person, id.absence) }
    }
}

// What a reply does to the holder of its own absence is all that it does to any holder.
proof fn minds_one(first: Desk, desk: Desk, id: OfferId, sent: [Message], now: Moment) {
  require first.vacancies.has(id.absence), desk.vacancies.has(id.absence)
  require differ_only_in(first.vacancies, desk.vacancies, id.absence)

  spec was = first.vacancies[id.absence]
  spec after = desk.vacancies[id.absence]

  require after.follows(was), after.leaves_ended(was, now)
  require if was.state is :covered(name) {
    after.offers.get(name) is some(offer) and offer.status is :accepted | :backed_out
  }

  require every message in sent {
    if message is :confirmation(won) { won == id and was.has_offer(id, :open) }
  }

  claim desk.follows(first), desk.leaves_ended(first, now), desk.minds_holders(first, sent)
}

proof fn minds_in_turn(first: Desk, was: Desk, desk: Desk, sent: [Message], more: [Message]) {
  require was.follows(first), desk.follows(was), desk.confirms_truly(more)
  require was.minds_holders(first, sent), desk.minds_holders(was, more)
  claim desk.minds_holders(first, sent + more)
}

// --- What replies leave alone ---

// Only the senders of these replies may need their offers reviewed, only the absences that they
// name have changed, and no wave has been put off.
spec fn Desk.disturbs_only(self, replies: [Reply], before: Desk, now: Moment) -> Bool {
  opaque
  (if before.is_timed(now) { @is_timed(now) })
    and (every name: Text { @roster.has(name) == before.roster.has(name) })
    and (every id: Text {
      identical(@vacancies.get(id), before.vacancies.get(id))
        or any reply in replies { reply.offer.absence == id }
    })
    and every name: Text {
      if before.is_right_for(name) {
        @is_right_for(name) or any reply in replies { reply.offer.person == name }
      }
    }
}

proof fn disturbs_in_turn(
  first: Desk,
  was: Desk,
  desk: Desk,
  replies: [Reply],
  reply: Reply,
  now: Moment,
) {
  require replies.has(reply)
  require was.disturbs_only(replies, first, now), desk.disturbs_only([reply], was, now)
  claim desk.disturbs_only(replies, first, now)
}
