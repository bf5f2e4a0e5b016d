// Why the claims about absences in parts hold from one step to the next. None of this is built.

part of desk

// --- Wholes and their parts ---

// What the desk's claims say about the parts of one absence.
proof fn knows_parts(desk: Desk, id: Text) {
  require desk.vacancies.has(id)
  claim every at, job in desk.vacancies[id].parts {
    desk.parts.get(job.id) is some(part)
      and part.whole == id
      and part.at == at
      and job.id != id
      and not job.has_parts()
      and desk.time_of(job.id) == job.span
      and if desk.vacancies.get(job.id) is some(alone) { alone.absence.job == job }
  }

  claim every other, part in desk.parts {
    if part.whole == id { desk.vacancies[id].parts.get(part.at)?.id == other }
  }
}

// A part has no parts of its own, and nor has an absence that's unknown.
proof fn has_one_level(desk: Desk, id: Text) {
  claim if desk.parts.has(id) or not desk.vacancies.has(id) {
    every _, part in desk.parts { part.whole != id }
  }

  if desk.parts.get(id) is some(part) { knows_parts(desk, part.whole) }
  prove if desk.parts.has(id) and desk.vacancies.get(id) is some(alone) { alone.parts.is_empty() }
}

proof fn accounts_for_all(desk: Desk) {
  require every id, _ in desk.searches.by_id() { desk.vacancies[id].state is :searching }
  claim desk.accounts_for_parts()

  prove every id, part in desk.parts {
    desk.state_of(id) is some(:searching | :covered(_) | :canceled | :unfilled)
  } by {
    knows_parts(desk, part.whole)
  }
}

// --- Kept parts ---

proof fn keeps_all_ended_parts(first: Desk, desk: Desk, now: Moment) {
  require desk.moves_on_from(first), desk.leaves_ended(first, now)
  claim desk.keeps_ended_parts(first, now)

  prove every id, _ in first.parts {
    if first.has_ended(id, now) and first.state_of(id) is some(:covered(_)) {
      desk.state_of(id) == first.state_of(id)
    }
  } by {
    keeps_one_ended_part(first, desk, id, now)
  }
}

proof fn keeps_one_ended_part(first: Desk, desk: Desk, id: Text, now: Moment) {
  require desk.moves_on_from(first), desk.leaves_ended(first, now)
  require first.has_ended(id, now), first.state_of(id) is some(:covered(_))
  claim desk.state_of(id) == first.state_of(id)

  part = first.parts[id]
  was = first.vacancies[part.whole]
  whole = desk.vacancies[part.whole]
  time = was.parts[part.at].span
  knows_parts(first, part.whole)
  prove was.parts[part.at].id == id
  prove desk.parts.get(id) == part
  if first.vacancies.get(id) is some(alone) {
    prove alone.absence.job == was.parts[part.at]
    prove alone.absence.job.takes(time) and alone.past is none
    prove desk.vacancies[id].leaves_ended(alone, now)
    prove desk.vacancies[id].share(time) == alone.share(time)
  } else {
    prove was.absence.job.parts[part.at] == time
    prove whole.leaves_ended(was, now)
  }
}

// --- Opening the parts of a split whole ---

// Whether all that has happened since `before` is that some parts have gone on alone, with these
// messages.
spec fn Desk.only_opens_parts(self, before: Desk, sent: [Message], now: Moment) -> Bool {
  identical(@roster, before.roster)
    and identical(@parts, before.parts)
    and @policy == before.policy
    and (every id, was in before.vacancies { identical(@vacancies.get(id), some(was)) })
    and (every id, _ in before.searches.by_id() { @searches.has(id) })
    and (every id, _ in @searches.by_id() {
      before.searches.has(id)
        or (not before.vacancies.has(id) and @vacancies[id].state is :searching)
    })
    and (every id, vacancy in @vacancies {
      before.vacancies.has(id)
        or (before.state_of(id) == :split
          and before.parts.get(id) is some(part)
          and before.searches.has(part.whole)
          and vacancy.parts.is_empty()
          and vacancy.is_just_opened(@roster, @policy, sent, now))
    })
    and every message in sent {
      not before.vacancies.has(message.subject())
        and @vacancies.get(message.subject()) is some(vacancy)
        and vacancy.is_fair_prompt(message, @roster, now)
        and vacancy.shows(message, now)
    }
}

proof fn opens_in_turn(
  first: Desk,
  was: Desk,
  desk: Desk,
  sent: [Message],
  more: [Message],
  now: Moment,
) {
  require was.only_opens_parts(first, sent, now), desk.only_opens_parts(was, more, now)
  claim desk.only_opens_parts(first, sent + more, now)
}

// What `advance` claims is still so once the parts have been opened.
proof fn opens_quietly(
  first: Desk,
  was: Desk,
  desk: Desk,
  sent: [Message],
  more: [Message],
  now: Moment,
) {
  require desk.only_opens_parts(was, more, now), was.follows(first)
  require was.has_aged(first, now), every id, _ in was.vacancies { first.vacancies.has(id) }
  require was.tells_changes(first, sent),
    was.reports_unfilled(first, sent, now),
    was.still_shows(first, now)
  require every message in sent { was.is_fair_prompt(message) and was.shows(message, now) }
  claim desk.follows(first), desk.has_aged(first, now), desk.leaves_ended(first, now)
  claim desk.tells_changes(first, sent + more), desk.reports_unfilled(first, sent + more, now)
  claim desk.still_shows(first, now)
  claim if was.splits_fairly(first, now) { desk.splits_fairly(first, now) }
  claim every message in sent + more { desk.is_fair_prompt(message) and desk.shows(message, now) }
  claim if (every name: Text { was.is_right_for(name) }) {
    every name: Text { desk.is_right_for(name) }
  }
}

// If there's no news, only the parts of a whole that was due are opened.
proof fn opens_on_time(
  first: Desk,
  was: Desk,
  desk: Desk,
  sent: [Message],
  more: [Message],
  has_no_news: Bool,
  now: Moment,
) {
  require if has_no_news { first.has_no_news(now) }
  require desk.only_opens_parts(was, more, now),
    was.has_aged(first, now),
    every id, _ in was.searches.by_id() { first.searches.has(id) }
  require every id, _ in was.vacancies { first.vacancies.has(id) }
  require if has_no_news {
    was.only_keeps_time(first, now)
      and every message in sent { first.is_prompted_by_time(message, now) }
  }

  claim if has_no_news {
    desk.only_keeps_time(first, now)
      and every message in sent + more { first.is_prompted_by_time(message, now) }
  }

  prove every id, _ in desk.vacancies {
    if has_no_news and not first.vacancies.has(id) { first.has_due_whole(id, now) }
  }
}
