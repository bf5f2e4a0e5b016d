// Settles the replies that arrive at one instant.

part of desk

// Handles replies that arrived together, in an order that doesn't depend on how they were listed.
fn Desk.settle(edit self, replies: [Reply], now: Moment) -> List<Message> {
  proved require @now == now

  // A repeated or misnumbered reply changes nothing.
  claim if every reply in replies { (old self).is_idle(reply, now) } {
    identical(self, old self) and every message in result { message is :answer(_, _) }
  }

  claim @has_spent(replies, old self, now)
  claim every id: OfferId { @has_made(id) == (old self).has_made(id) }
  claim answers_each_once(result, replies)
  claim (old self).settles_fairly(replies, result, now)
  claim @disturbs_only(replies, old self, now)
  claim @is_explained_by(replies, old self, now) and @confirms_truly(result)
  claim @minds_holders(old self, result)
  claim every message in result { @is_true(message, old self, now) }
  claim @tells_changes(old self, result) and @leaves_ended(old self, now)
  claim every message in result { @shows(message, now) }

  spec all_idle = every reply in replies { @is_idle(reply, now) }
  ordered = replies.sorted_by(reply => @precedence(reply))
  var sent = List<Message>()
  for at, reply in ordered {
    invariant @is_explained_by(replies, old self, now) and @follows(old self)
    invariant @is_true_so_far(old self, sent, has_back_out(ordered[at..]), now)
    invariant @is_fair_so_far(old self, replies, ordered[at..], sent, now)
    invariant @tells_changes(old self, sent) and @minds_holders(old self, sent)
    invariant every offer: OfferId {
      responses(sent, offer) == ordered[..at].count(done => done.offer == offer)
    }

    invariant @disturbs_only(replies, old self, now) and @leaves_ended(old self, now)
    invariant if all_idle {
      identical(self, old self) and every message in sent { message is :answer(_, _) }
    }

    invariant @has_spent(ordered[..at], old self, now)

    prove replies.has(reply)
    prove every later in ordered[at..] { turn(reply.choice) <= turn(later.choice) }
    spec was = self
    more = @handle(reply, now)
    proof stays_true(old self, was, self, ordered[at..], sent, more, now)
    proof stays_fair(old self, was, self, replies, ordered[at..], sent, more, now)
    proof tells_in_turn(old self, was, self, sent, more)
    proof minds_in_turn(old self, was, self, sent, more)
    proof stays_spent(was, self, now)
    proof ends_in_turn(old self, was, self, now)
    proof disturbs_in_turn(old self, was, self, replies, reply, now)
    sent.append(more)
  }

  proof ends_true(old self, self, sent, now)
  sent
}

// A no goes first, so that a yes and a no from the same person never leave them booked. Back-outs
// lead, so that a holder who is leaving isn't told that the absence is still theirs.
table turn(choice: Choice) -> Int {
  :back_out => 0
  :decline  => 1
  :accept   => 2
}

// Within a turn, the absence with the least time left goes first, and among its replies, whoever
// was asked first. The other parts only make the order total.
fn Desk.precedence(self, reply: Reply) -> (Int, Moment, Text, Int, Text, Int) {
  id = reply.offer
  vacancy = @vacancies.get(id.absence)

  // A reply to an unknown offer changes nothing, so any fixed place will do for it.
  closes = vacancy?.closes else Moment.epoch()
  place = vacancy?.offers.get(id.person)?.place else 0
  (turn(reply.choice), closes, id.absence, place, id.person, id.number)
}

// Passes one reply to its absence.
fn Desk.handle(edit self, reply: Reply, now: Moment) -> List<Message> {
  proved require @now == now
  claim @leaves_ended(old self, now)
  claim if (old self).is_idle(reply, now) {
    identical(self, old self) and result is [:answer(_, _)]
  }

  claim if (old self).has_made(reply.offer) { @is_spent(reply, now) }
  claim every offer: OfferId {
    responses(result, offer) == if offer == reply.offer { 1 } else { 0 }
  }

  claim if (old self).is_good_acceptance(reply, now) {
    @holds(reply.offer.person, reply.offer.absence)
  }

  claim @is_explained_by([reply], old self, now) and @confirms_truly(result)
  claim if reply.choice is not :accept {
    every message in result { message is not :confirmation(_) }
  }

  claim @minds_holders(old self, result)
  claim @responds_truly(old self, reply, result, now) and @tells_changes(old self, result)
  claim @spares_others(old self, reply, result, now)
  claim @disturbs_only([reply], old self, now)

  id = reply.offer
  proof misnames_nothing_open(self, id, now)
  edit vacancy = @vacancies.get(id.absence) else return [:answer(id, :no_such_offer)]
  edit person = @roster.get(id.person) else return [:answer(id, :no_such_offer)]
  was_held = vacancy.state is :covered(_)
  sent = vacancy.handle(reply, edit person, now)
  @searches.track(id.absence, vacancy, was_held)

  spec was = (old self).vacancies[id.absence]
  spec after = @vacancies[id.absence]
  prove differ_only_in(old @vacancies, @vacancies, id.absence)
  prove differ_only_in(old @roster, @roster, id.person)
  proof preserves_parts(old @vacancies, @vacancies, @parts, old @searches, @searches, id.absence)
  proof preserves_times(old @vacancies, @vacancies, old @roster, @roster, id.absence)
  proof minds_one(old self, self, id, sent, now)
  prove if was.is_timed(now, @policy) { after.is_timed(now, @policy) }
  prove every name, other in old @roster {
    if name != id.person and was.is_right_for(other, @policy) { after.is_right_for(other, @policy) }
  } by {
    cases after.state == was.state
  }

  prove every name: Text {
    if name != id.person and (old self).is_right_for(name) { @is_right_for(name) }
  }

  prove has_reply([reply], id.person, id.absence, reply.choice)
  prove @is_explained_by([reply], old self, now) by { cases after.state == was.state }
  prove every message: Message {
    if (old self).shows(message, now) and message is not :offer(_, _) {
      @shows(message, now) or (reply.choice is :back_out and message.rests_on_holder())
    }
  } by {
    cases message.subject() == id.absence
  }

  prove every other: OfferId {
    every reason: Reason {
      if @has_offer(other, :withdrawn(reason))
          and not (old self).has_offer(other, :withdrawn(reason)) {
        reply.choice is :accept and @shows(:withdrawal(other, reason), now)
      }
    }
  }

  prove every other: Reply {
    if (old self).is_good_acceptance(other, now) and other.offer != reply.offer {
      @is_good_acceptance(other, now)
        or ((old self).is_good_acceptance(reply, now)
          and (old self).clashes(reply.offer, other.offer))
    }
  } by {
    cases after.state == was.state
  }

  sent
}
