// How what holds of each step of a call adds up to what holds of them all. None of this is built.

part of desk

spec fn differ_only_in<V>(before: Map<Text, V>, after: Map<Text, V>, id: Text) -> Bool {
  every other: Text {
    other == id or identical(after.get(other), before.get(other))
  }
}

proof fn follows_in_turn(first: Desk, was: Desk, desk: Desk, event: Event) {
  require was.moves_on_from(first), was.heeds_each_no(first, event), desk.follows(was)
  claim desk.moves_on_from(first), desk.heeds_each_no(first, event)
}

proof fn tells_in_turn(first: Desk, was: Desk, desk: Desk, sent: [Message], more: [Message]) {
  require was.tells_changes(first, sent), desk.tells_changes(was, more), desk.follows(was)
  claim desk.tells_changes(first, sent + more)
}

proof fn ends_in_turn(first: Desk, was: Desk, desk: Desk, now: Moment) {
  require was.leaves_ended(first, now), desk.leaves_ended(was, now), desk.follows(was)
  claim desk.leaves_ended(first, now)
}

proof fn stays_spent(was: Desk, desk: Desk, now: Moment) {
  require desk.moves_on_from(was)
  claim every reply: Reply {
    if was.is_spent(reply, now) { desk.is_spent(reply, now) }
  }

  claim every reply: Reply {
    every earlier: Moment {
      if earlier <= now and was.is_spent(reply, earlier) { desk.is_spent(reply, now) }
    }
  }
}
