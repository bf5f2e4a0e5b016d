// Why catching up with the time undoes nothing that an event has done. None of this is built.

part of desk

// Whether nothing but the time has changed since the desk was last up to date.
spec fn Desk.has_no_news(self, now: Moment) -> Bool {
  @is_timed(now)
    and (every name: Text { @is_right_for(name) })
    and every id, _ in @searches.by_id() {
      @vacancies.get(id) is some(vacancy)
        and vacancy.state is :searching
        and vacancy.is_awaited()
        and (vacancy.is_due(now) or vacancy.is_waiting(now, @policy))
    }
}

// Whether the absences and people are those of `before`, in the states that time alone leads to.
// The only new absences are parts that have just gone on alone.
spec fn Desk.has_aged(self, before: Desk, now: Moment) -> Bool {
  identical(@roster, before.roster)
    and identical(@parts, before.parts)
    and (every id, vacancy in @vacancies {
      before.vacancies.has(id)
        or (vacancy.state is :searching | :unfilled
          and before.state_of(id) is some(:searching | :split))
    })
    and every id, was in before.vacancies {
      @vacancies.get(id) is some(vacancy) and vacancy.has_aged(was, now)
    }
}

// Whether what was so `before` still is, apart from what a new offer or a withdrawal overtakes.
spec fn Desk.still_shows(self, before: Desk, now: Moment) -> Bool {
  every message: Message {
    if before.shows(message, now) {
      @shows(message, now) or message is :offer(_, _) | :answer(_, :withdrawn(_) | :no_such_offer)
    }
  }
}

// What holds of the one search that has moved on holds of the desk.
proof fn advances_truly(was: Desk, desk: Desk, id: Text, sent: [Message], now: Moment) {
  require was.vacancies.has(id), desk.vacancies.has(id), identical(desk.roster, was.roster)
  require differ_only_in(was.vacancies, desk.vacancies, id)
  require desk.vacancies[id].follows(was.vacancies[id])
  require desk.vacancies[id].has_aged(was.vacancies[id], now)
  require desk.vacancies[id].tells_changes(was.vacancies[id], sent)
  require desk.vacancies[id].keeps_ended(was.vacancies[id], desk.roster)
  claim desk.follows(was) and desk.tells_changes(was, sent)
  claim desk.still_shows(was, now)
}

// Time alone neither gives an absence a holder, takes one away, nor cancels it.
proof fn ages_quietly(first: Desk, was: Desk, desk: Desk, event: Event, now: Moment) {
  require was.new_holders_accepted(first, event, now), was.displaces_nobody(first, event, now)
  require was.has_recorded(first, event, now), desk.has_aged(was, now)
  claim desk.new_holders_accepted(first, event, now) and desk.displaces_nobody(first, event, now)
  claim desk.has_recorded(first, event, now)
}

// Time alone changes nothing that an answer says about who holds what.
proof fn ages_holders(was: Desk, desk: Desk, now: Moment) {
  require desk.has_aged(was, now)
  claim every id: OfferId {
    desk.holds(id.person, id.absence) == was.holds(id.person, id.absence)
      and desk.has_kept(id.person, id.absence) == was.has_kept(id.person, id.absence)
      and desk.has_ended(id.absence, now) == was.has_ended(id.absence, now)
  }

  claim every id: OfferId {
    every other: Text {
      desk.holds_instead(id, other, now) == was.holds_instead(id, other, now)
    }
  }

  claim every id: OfferId {
    desk.names_wrong_one(id, now) == was.names_wrong_one(id, now)
  }
}

proof fn ages_truly(
  first: Desk,
  was: Desk,
  desk: Desk,
  sent: [Message],
  more: [Message],
  now: Moment,
) {
  require desk.has_aged(was, now), desk.still_shows(was, now)
  require was.confirms_truly(sent), every message in sent { was.is_true(message, first, now) }
  require every message in more { desk.is_fair_prompt(message) and desk.shows(message, now) }
  require was.answers_say_who_holds(sent, now)
  claim every message in sent + more { desk.is_true(message, first, now) }
  claim desk.answers_say_who_holds(sent + more, now)

  ages_holders(was, desk, now)
}

spec fn Desk.splits_only_late(self, before: Desk, now: Moment) -> Bool {
  every id, vacancy in @vacancies {
    if vacancy.state is :split { before.was_split(id) or now >= vacancy.closes }
  }
}

proof fn splits_in_turn(first: Desk, was: Desk, desk: Desk, now: Moment) {
  require was.splits_only_late(first, now), desk.follows(was)
  claim if desk.splits_fairly(was, now) { desk.splits_fairly(first, now) }
}
