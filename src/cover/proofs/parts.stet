// Why the claims about absences in parts hold from one step to the next. None of this is built.
//
// The first lemmas take a desk's fields, as they're used while its claims are being restored.

part of desk

spec fn differ_only_in<V>(before: Map<Text, V>, after: Map<Text, V>, id: Text) -> Bool {
  every other: Text {
    other == id or identical(after.get(other), before.get(other))
  }
}

// A step of one absence leaves the parts in order.
proof fn preserves_parts(
  before: Map<Text, Vacancy>,
  after: Map<Text, Vacancy>,
  parts: Map<Text, Part>,
  watched: Searches,
  searches: Searches,
  id: Text,
) {
  require before.has(id),
    after.has(id),
    differ_only_in(before, after, id),
    after[id].moves_on_from(before[id])
  require lists_each_part(before, parts),
    doubles_no_part(before, parts),
    loses_no_part(before, watched)
  require every other, _ in watched.by_id() { searches.has(other) }
  require searches.has(id) or every part: Span {
    if after[id].share(part) is :split { before[id].share(part) is :split }
  }

  claim lists_each_part(after, parts), doubles_no_part(after, parts), loses_no_part(after, searches)
}

// Someone gains an absence's times only if they were free for all of them.
proof fn preserves_times(
  before: Map<Text, Vacancy>,
  after: Map<Text, Vacancy>,
  was: Roster,
  roster: Roster,
  id: Text,
) {
  require before.has(id),
    after.has(id),
    differ_only_in(before, after, id),
    after[id].moves_on_from(before[id])
  require overlaps_nothing(before), lists_kept_parts(before, was)
  require every other, vacancy in before {
    if vacancy.state is :covered(name) {
      was.get(name) is some(person) and person.bookings.get(other) == vacancy.absence.job
    }
  }

  require every name: Text { roster.has(name) == was.has(name) }
  require after[id].past == before[id].past or after[id].past?.holder == before[id].holder()
  require if after[id].state is :covered(name) and not before[id].is_held_by(name) {
    was.get(name) is some(person) and not person.is_busy_for(after[id].absence.job)
  }

  require every name, person in was {
    after[id].adds_kept_parts(before[id], person, roster[name], name)
  }

  claim overlaps_nothing(after), lists_kept_parts(after, roster)

  job = after[id].absence.job
  prove every name: Text {
    every x: Span {
      if after[id].gives(name, x) and not before[id].gives(name, x) {
        job.takes(x) and was.get(name) is some(person) and not person.is_busy_for(job)
      }
    }
  }

  prove every _, vacancy in before {
    every name: Text {
      every y: Span {
        if vacancy.gives(name, y)
            and was.get(name) is some(person)
            and not person.is_busy_for(job) {
          not job.meets(y)
        }
      }
    }
  }

  prove every name: Text {
    every part: Span {
      if before[id].is_kept_by(name, part) { after[id].is_kept_by(name, part) }
    }
  }

  prove every name: Text {
    every part: Span {
      if after[id].is_kept_by(name, part) { was.has(name) }
    }
  }
}

proof fn preserves_holders(
  before: Map<Text, Vacancy>,
  after: Map<Text, Vacancy>,
  roster: Roster,
  id: Text,
) {
  require before.has(id), after.has(id), differ_only_in(before, after, id)
  require after[id].absence == before[id].absence, after[id].past == before[id].past
  require after[id].holder() == before[id].holder()
  require overlaps_nothing(before), lists_kept_parts(before, roster)
  claim overlaps_nothing(after), lists_kept_parts(after, roster)

  prove every name: Text {
    every x: Span { after[id].gives(name, x) == before[id].gives(name, x) }
  }

  prove every name: Text {
    every x: Span {
      after[id].is_kept_by(name, x) == before[id].is_kept_by(name, x)
    }
  }
}

proof fn adds_no_holder(
  before: Map<Text, Vacancy>,
  after: Map<Text, Vacancy>,
  roster: Roster,
  id: Text,
) {
  require not before.has(id), after.has(id), differ_only_in(before, after, id)
  require after[id].state is :searching | :unfilled
  require overlaps_nothing(before), lists_kept_parts(before, roster)
  claim overlaps_nothing(after), lists_kept_parts(after, roster)
}

proof fn still_lists_kept_parts(vacancies: Map<Text, Vacancy>, was: Roster, roster: Roster) {
  require lists_kept_parts(vacancies, was), every name, _ in was { roster.has(name) }
  require every name, person in roster {
    if was.get(name) is some(earlier) {
      person.worked == earlier.worked
    } else {
      person.worked.is_empty()
    }
  }

  claim lists_kept_parts(vacancies, roster)
}

// Whether these jobs have different ids, none of which is a part's yet.
spec fn are_free(found: [Job], parts: Map<Text, Part>) -> Bool {
  every at, job in found {
    not parts.has(job.id) and every earlier in 0..at { found[earlier].id != job.id }
  }
}

spec fn adds_ids(
  before: Map<Text, Part>,
  after: Map<Text, Part>,
  whole: Text,
  found: [Job],
) -> Bool {
  (every id, part in before { after.get(id) == part })
    and (every at, job in found {
      after.get(job.id) is some(part) and part.whole == whole and part.at == at
    })
    and every id, part in after {
      before.has(id) or (part.whole == whole and part.at < found.size and found[part.at].id == id)
    }
}

proof fn parts_are_free(desk: Desk, absence: Absence, whole: Vacancy) {
  require whole.absence == absence,
    not desk.needs_taken_id(absence),
    not desk.vacancies.has(absence.job.id)
  claim are_free(whole.parts, desk.parts)
  claim every job in whole.parts { not desk.vacancies.has(job.id) and job.id != absence.job.id }
}

proof fn adds_whole(
  before: Map<Text, Vacancy>,
  after: Map<Text, Vacancy>,
  listed: Map<Text, Part>,
  parts: Map<Text, Part>,
  watched: Searches,
  searches: Searches,
  id: Text,
) {
  require not before.has(id), not listed.has(id), after.has(id), differ_only_in(before, after, id)
  require adds_ids(listed, parts, id, after[id].parts)
  require every job in after[id].parts { not after.has(job.id) }
  require searches.has(id), every other, _ in watched.by_id() { searches.has(other) }
  require lists_each_part(before, listed),
    doubles_no_part(before, listed),
    loses_no_part(before, watched)
  claim lists_each_part(after, parts), doubles_no_part(after, parts), loses_no_part(after, searches)
}

proof fn adds_part(
  before: Map<Text, Vacancy>,
  after: Map<Text, Vacancy>,
  parts: Map<Text, Part>,
  watched: Searches,
  searches: Searches,
  id: Text,
) {
  require not before.has(id),
    after.has(id),
    differ_only_in(before, after, id),
    after[id].parts.is_empty()
  require parts.get(id) is some(part)
    and before.get(part.whole) is some(whole)
    and whole.parts.get(part.at) == after[id].absence.job
    and whole.share(after[id].absence.job.span) is :split
    and after[id].absence.preferred == whole.absence.preferred
    and after[id].closes == after[id].absence.job.span.start
  require every other, _ in watched.by_id() { searches.has(other) }
  require lists_each_part(before, parts),
    doubles_no_part(before, parts),
    loses_no_part(before, watched)
  claim lists_each_part(after, parts), doubles_no_part(after, parts), loses_no_part(after, searches)
}

proof fn drops_only_shared(vacancies: Map<Text, Vacancy>, watched: Searches, searches: Searches) {
  require loses_no_part(vacancies, watched)
  require every id, _ in watched.by_id() { searches.has(id) or is_shared_out(vacancies, id) }
  claim loses_no_part(vacancies, searches)
}

// What the desk's claims say about the parts of one absence.
proof fn knows_parts(desk: Desk, id: Text) {
  require desk.vacancies.has(id)
  claim every at, job in desk.vacancies[id].parts {
    desk.parts.get(job.id) is some(part)
      and part.whole == id
      and part.at == at
      and job.id != id
      and not job.has_parts()
      and desk.time_of(job.id) == job.span
      and if desk.vacancies.get(job.id) is some(alone) { alone.absence.job == job }
  }

  claim every other, part in desk.parts {
    if part.whole == id { desk.vacancies[id].parts.get(part.at)?.id == other }
  }
}

proof fn accounts_for_all(desk: Desk) {
  require every id, _ in desk.searches.by_id() { desk.vacancies[id].state is :searching }
  claim desk.accounts_for_parts()

  prove every id, part in desk.parts {
    desk.state_of(id) is some(:searching | :covered(_) | :canceled | :unfilled)
  } by {
    knows_parts(desk, part.whole)
  }
}

proof fn keeps_all_ended_parts(first: Desk, desk: Desk, now: Moment) {
  require desk.moves_on_from(first), desk.leaves_ended(first, now)
  claim desk.keeps_ended_parts(first, now)

  prove every id, _ in first.parts {
    if first.has_ended(id, now) and first.state_of(id) is some(:covered(_)) {
      desk.state_of(id) == first.state_of(id)
    }
  } by {
    keeps_one_ended_part(first, desk, id, now)
  }
}

proof fn keeps_one_ended_part(first: Desk, desk: Desk, id: Text, now: Moment) {
  require desk.moves_on_from(first), desk.leaves_ended(first, now)
  require first.has_ended(id, now), first.state_of(id) is some(:covered(_))
  claim desk.state_of(id) == first.state_of(id)

  part = first.parts[id]
  was = first.vacancies[part.whole]
  whole = desk.vacancies[part.whole]
  time = was.parts[part.at].span
  knows_parts(first, part.whole)
  prove was.parts[part.at].id == id
  prove desk.parts.get(id) == part
  if first.vacancies.get(id) is some(alone) {
    prove alone.absence.job == was.parts[part.at]
    prove alone.absence.job.takes(time) and alone.past is none
    prove desk.vacancies[id].leaves_ended(alone, now)
    prove desk.vacancies[id].share(time) == alone.share(time)
  } else {
    prove was.absence.job.parts[part.at] == time
    prove whole.leaves_ended(was, now)
  }
}

spec fn Desk.splits_only_late(self, before: Desk, now: Moment) -> Bool {
  every id, vacancy in @vacancies {
    if vacancy.state is :split { before.was_split(id) or now >= vacancy.closes }
  }
}

proof fn splits_in_turn(first: Desk, was: Desk, desk: Desk, now: Moment) {
  require was.splits_only_late(first, now), desk.follows(was)
  claim if desk.splits_fairly(was, now) { desk.splits_fairly(first, now) }
}

proof fn ends_in_turn(first: Desk, was: Desk, desk: Desk, now: Moment) {
  require was.leaves_ended(first, now), desk.leaves_ended(was, now), desk.follows(was)
  claim desk.leaves_ended(first, now)
}

// Whether all that has happened since `before` is that some absences were canceled, with these
// messages.
spec fn Desk.only_cancels(self, before: Desk, sent: [Message], now: Moment) -> Bool {
  @tells_changes(before, sent)
    and @leaves_ended(before, now)
    and (every id, _ in @vacancies { before.vacancies.has(id) })
    and (every id, was in before.vacancies {
      @vacancies.get(id) is some(vacancy)
        and vacancy.wave == was.wave
        and vacancy.breaks_up(was, now)
        and (identical(vacancy, was) or vacancy.state is :canceled)
    })
    and (every name: Text {
      @roster.get(name)?.profile == before.roster.get(name)?.profile
    })
    and every message in sent {
      message is :withdrawal(id, :canceled)
        and @has_offer(id, :withdrawn(:canceled))
        and @is_canceled(id.absence)
    }
}

proof fn cancels_one(was: Desk, desk: Desk, id: Text, sent: [Message], now: Moment) {
  require was.vacancies.has(id),
    desk.is_canceled(id),
    differ_only_in(was.vacancies, desk.vacancies, id)
  require desk.vacancies[id].tells_changes(was.vacancies[id], sent)
  require desk.vacancies[id].leaves_ended(was.vacancies[id], now)
  claim desk.tells_changes(was, sent), desk.leaves_ended(was, now)
}

proof fn cancels_in_turn(
  first: Desk,
  was: Desk,
  desk: Desk,
  sent: [Message],
  more: [Message],
  now: Moment,
) {
  require was.follows(first), desk.follows(was)
  require was.only_cancels(first, sent, now), desk.only_cancels(was, more, now)
  claim desk.follows(first), desk.only_cancels(first, sent + more, now)

  tells_in_turn(first, was, desk, sent, more)
  ends_in_turn(first, was, desk, now)
  prove every id: OfferId {
    if was.is_canceled(id.absence) and was.has_offer(id, :withdrawn(:canceled)) {
      desk.has_offer(id, :withdrawn(:canceled))
    }
  }
}

// Whether all that has happened since `before` is that some parts have gone on alone, with these
// messages.
spec fn Desk.only_opens_parts(self, before: Desk, sent: [Message], now: Moment) -> Bool {
  identical(@roster, before.roster)
    and identical(@parts, before.parts)
    and @policy == before.policy
    and (every id, was in before.vacancies { identical(@vacancies.get(id), some(was)) })
    and (every id, _ in before.searches.by_id() { @searches.has(id) })
    and (every id, _ in @searches.by_id() {
      before.searches.has(id)
        or (not before.vacancies.has(id) and @vacancies[id].state is :searching)
    })
    and (every id, vacancy in @vacancies {
      before.vacancies.has(id)
        or (before.state_of(id) == :split
          and before.parts.get(id) is some(part)
          and before.searches.has(part.whole)
          and vacancy.parts.is_empty()
          and vacancy.is_just_opened(@roster, @policy, sent, now))
    })
    and every message in sent {
      not before.vacancies.has(message.subject())
        and @vacancies.get(message.subject()) is some(vacancy)
        and vacancy.is_fair_prompt(message, @roster, now)
        and vacancy.shows(message, now)
    }
}

proof fn opens_in_turn(
  first: Desk,
  was: Desk,
  desk: Desk,
  sent: [Message],
  more: [Message],
  now: Moment,
) {
  require was.only_opens_parts(first, sent, now), desk.only_opens_parts(was, more, now)
  claim desk.only_opens_parts(first, sent + more, now)
}

// What `advance` claims is still so once the parts have been opened.
proof fn opens_quietly(
  first: Desk,
  was: Desk,
  desk: Desk,
  sent: [Message],
  more: [Message],
  now: Moment,
) {
  require desk.only_opens_parts(was, more, now), was.follows(first)
  require was.has_aged(first, now), every id, _ in was.vacancies { first.vacancies.has(id) }
  require was.tells_changes(first, sent),
    was.reports_unfilled(first, sent, now),
    was.still_shows(first, now)
  require every message in sent { was.is_fair_prompt(message) and was.shows(message, now) }
  claim desk.follows(first), desk.has_aged(first, now), desk.leaves_ended(first, now)
  claim desk.tells_changes(first, sent + more), desk.reports_unfilled(first, sent + more, now)
  claim desk.still_shows(first, now)
  claim if was.splits_fairly(first, now) { desk.splits_fairly(first, now) }
  claim every message in sent + more { desk.is_fair_prompt(message) and desk.shows(message, now) }
  claim if (every name: Text { was.is_right_for(name) }) {
    every name: Text { desk.is_right_for(name) }
  }
}

// If there's no news, only the parts of a whole that was due are opened.
proof fn opens_on_time(
  first: Desk,
  was: Desk,
  desk: Desk,
  sent: [Message],
  more: [Message],
  has_no_news: Bool,
  now: Moment,
) {
  require if has_no_news { first.has_no_news(now) }
  require desk.only_opens_parts(was, more, now),
    was.has_aged(first, now),
    every id, _ in was.searches.by_id() { first.searches.has(id) }
  require every id, _ in was.vacancies { first.vacancies.has(id) }
  require if has_no_news {
    was.only_keeps_time(first, now)
      and every message in sent { first.is_prompted_by_time(message, now) }
  }

  claim if has_no_news {
    desk.only_keeps_time(first, now)
      and every message in sent + more { first.is_prompted_by_time(message, now) }
  }

  prove every id, _ in desk.vacancies {
    if has_no_news and not first.vacancies.has(id) { first.has_due_whole(id, now) }
  }
}

// Time alone changes nothing that an answer says about who holds what.
proof fn ages_holders(was: Desk, desk: Desk, now: Moment) {
  require desk.has_aged(was, now)
  claim every id: OfferId {
    desk.holds(id.person, id.absence) == was.holds(id.person, id.absence)
      and desk.has_kept(id.person, id.absence) == was.has_kept(id.person, id.absence)
      and desk.has_ended(id.absence, now) == was.has_ended(id.absence, now)
  }

  claim every id: OfferId {
    every other: Text {
      desk.holds_instead(id, other, now) == was.holds_instead(id, other, now)
    }
  }

  claim every id: OfferId {
    desk.names_wrong_one(id, now) == was.names_wrong_one(id, now)
  }
}

// Whoever names the wrong one names a part that isn't an absence yet, or a whole that's broken up.
proof fn misnames_nothing_open(desk: Desk, id: OfferId, now: Moment) {
  claim if desk.names_wrong_one(id, now) {
    not desk.has_kept(id.person, id.absence)
      and if desk.vacancies.get(id.absence) is some(named) { named.state is :split | :canceled }
  }
}

// Whether this person's offer of this absence is different from `before`.
spec fn Desk.has_changed(self, id: OfferId, before: Desk) -> Bool {
  @vacancies.get(id.absence)?.offers.get(id.person)
    != before.vacancies.get(id.absence)?.offers.get(id.person)
}

proof fn misnames_no_change(first: Desk, desk: Desk, id: OfferId, now: Moment) {
  require desk.follows(first), identical(desk.parts, first.parts), desk.names_wrong_one(id, now)
  require every other, _ in desk.vacancies { first.vacancies.has(other) }
  claim not desk.has_changed(id, first)

  prove if first.vacancies.get(id.absence) is some(named) { named.state is :split | :canceled }
}

proof fn reminder_is_true(desk: Desk, id: OfferId, answer: Answer, now: Moment) {
  require desk.now == now, desk.shows(:answer(id, answer), now)

  spec told = desk.reminder(id, answer, now) else answer
  claim (told is :yours_instead(_)) == desk.names_wrong_one(id, now)
  claim told.says_yours()
    == (desk.holds(id.person, id.absence) or desk.has_kept(id.person, id.absence))
  claim if told != answer { desk.is_true(:answer(id, told), desk, now) }

  misnames_nothing_open(desk, id, now)
  prove if desk.has_kept(id.person, id.absence) {
    not desk.vacancies.has(id.absence) and desk.has_ended(id.absence, now)
  }
}

// A part has no parts of its own, and nor has an absence that's unknown.
proof fn has_one_level(desk: Desk, id: Text) {
  claim if desk.parts.has(id) or not desk.vacancies.has(id) {
    every _, part in desk.parts { part.whole != id }
  }

  if desk.parts.get(id) is some(part) { knows_parts(desk, part.whole) }
  prove if desk.parts.has(id) and desk.vacancies.get(id) is some(alone) { alone.parts.is_empty() }
}

// A part's time is within its whole's.
proof fn spans_parts(desk: Desk, id: Text) {
  claim every other, part in desk.parts {
    if part.whole == id and desk.vacancies.get(other) is some(alone) {
      desk.vacancies.get(id) is some(whole)
        and whole.absence.job.span.start <= alone.absence.job.span.start
        and alone.absence.job.span.end <= whole.absence.job.span.end
    }
  }

  if desk.vacancies.has(id) { knows_parts(desk, id) }
}
