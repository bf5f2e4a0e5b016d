// Why the claims below the type Desk still hold after each change. None of this is built.
//
// These lemmas mostly take a desk's fields, as they're used while its claims are being restored.

part of desk

// A step of one absence leaves the parts in order.
proof fn preserves_parts(
  before: Map<Text, Vacancy>,
  after: Map<Text, Vacancy>,
  parts: Map<Text, Part>,
  watched: Searches,
  searches: Searches,
  id: Text,
) {
  require before.has(id),
    after.has(id),
    differ_only_in(before, after, id),
    after[id].moves_on_from(before[id])
  require lists_each_part(before, parts),
    doubles_no_part(before, parts),
    loses_no_part(before, watched)
  require every other, _ in watched.by_id() { searches.has(other) }
  require searches.has(id) or every part: Span {
    if after[id].share(part) is :split { before[id].share(part) is :split }
  }

  claim lists_each_part(after, parts), doubles_no_part(after, parts), loses_no_part(after, searches)
}

// Someone gains an absence's times only if they were free for all of them.
proof fn preserves_times(
  before: Map<Text, Vacancy>,
  after: Map<Text, Vacancy>,
  was: Roster,
  roster: Roster,
  id: Text,
) {
  require before.has(id),
    after.has(id),
    differ_only_in(before, after, id),
    after[id].moves_on_from(before[id])
  require overlaps_nothing(before), lists_kept_parts(before, was)
  require every other, vacancy in before {
    if vacancy.state is :covered(name) {
      was.get(name) is some(person) and person.bookings.get(other) == vacancy.absence.job
    }
  }

  require every name: Text { roster.has(name) == was.has(name) }
  require after[id].past == before[id].past or after[id].past?.holder == before[id].holder()
  require if after[id].state is :covered(name) and not before[id].is_held_by(name) {
    was.get(name) is some(person) and not person.is_busy_for(after[id].absence.job)
  }

  require every name, person in was {
    after[id].adds_kept_parts(before[id], person, roster[name], name)
  }

  claim overlaps_nothing(after), lists_kept_parts(after, roster)

  job = after[id].absence.job
  prove every name: Text {
    every x: Span {
      if after[id].gives(name, x) and not before[id].gives(name, x) {
        job.takes(x) and was.get(name) is some(person) and not person.is_busy_for(job)
      }
    }
  }

  prove every _, vacancy in before {
    every name: Text {
      every y: Span {
        if vacancy.gives(name, y)
            and was.get(name) is some(person)
            and not person.is_busy_for(job) {
          not job.meets(y)
        }
      }
    }
  }

  prove every name: Text {
    every part: Span {
      if before[id].is_kept_by(name, part) { after[id].is_kept_by(name, part) }
    }
  }

  prove every name: Text {
    every part: Span {
      if after[id].is_kept_by(name, part) { was.has(name) }
    }
  }
}

proof fn preserves_holders(
  before: Map<Text, Vacancy>,
  after: Map<Text, Vacancy>,
  roster: Roster,
  id: Text,
) {
  require before.has(id), after.has(id), differ_only_in(before, after, id)
  require after[id].absence == before[id].absence, after[id].past == before[id].past
  require after[id].holder() == before[id].holder()
  require overlaps_nothing(before), lists_kept_parts(before, roster)
  claim overlaps_nothing(after), lists_kept_parts(after, roster)

  prove every name: Text {
    every x: Span { after[id].gives(name, x) == before[id].gives(name, x) }
  }

  prove every name: Text {
    every x: Span {
      after[id].is_kept_by(name, x) == before[id].is_kept_by(name, x)
    }
  }
}

proof fn adds_no_holder(
  before: Map<Text, Vacancy>,
  after: Map<Text, Vacancy>,
  roster: Roster,
  id: Text,
) {
  require not before.has(id), after.has(id), differ_only_in(before, after, id)
  require after[id].state is :searching | :unfilled
  require overlaps_nothing(before), lists_kept_parts(before, roster)
  claim overlaps_nothing(after), lists_kept_parts(after, roster)
}

proof fn still_lists_kept_parts(vacancies: Map<Text, Vacancy>, was: Roster, roster: Roster) {
  require lists_kept_parts(vacancies, was), every name, _ in was { roster.has(name) }
  require every name, person in roster {
    if was.get(name) is some(earlier) {
      person.worked == earlier.worked
    } else {
      person.worked.is_empty()
    }
  }

  claim lists_kept_parts(vacancies, roster)
}

// Whether these jobs have different ids, none of which is a part's yet.
spec fn are_free(found: [Job], parts: Map<Text, Part>) -> Bool {
  every at, job in found {
    not parts.has(job.id) and every earlier in 0..at { found[earlier].id != job.id }
  }
}

spec fn adds_ids(
  before: Map<Text, Part>,
  after: Map<Text, Part>,
  whole: Text,
  found: [Job],
) -> Bool {
  (every id, part in before { after.get(id) == part })
    and (every at, job in found {
      after.get(job.id) is some(part) and part.whole == whole and part.at == at
    })
    and every id, part in after {
      before.has(id) or (part.whole == whole and part.at < found.size and found[part.at].id == id)
    }
}

proof fn parts_are_free(desk: Desk, absence: Absence, whole: Vacancy) {
  require whole.absence == absence,
    not desk.needs_taken_id(absence),
    not desk.vacancies.has(absence.job.id)
  claim are_free(whole.parts, desk.parts)
  claim every job in whole.parts { not desk.vacancies.has(job.id) and job.id != absence.job.id }
}

proof fn adds_whole(
  before: Map<Text, Vacancy>,
  after: Map<Text, Vacancy>,
  listed: Map<Text, Part>,
  parts: Map<Text, Part>,
  watched: Searches,
  searches: Searches,
  id: Text,
) {
  require not before.has(id), not listed.has(id), after.has(id), differ_only_in(before, after, id)
  require adds_ids(listed, parts, id, after[id].parts)
  require every job in after[id].parts { not after.has(job.id) }
  require searches.has(id), every other, _ in watched.by_id() { searches.has(other) }
  require lists_each_part(before, listed),
    doubles_no_part(before, listed),
    loses_no_part(before, watched)
  claim lists_each_part(after, parts), doubles_no_part(after, parts), loses_no_part(after, searches)
}

proof fn adds_part(
  before: Map<Text, Vacancy>,
  after: Map<Text, Vacancy>,
  parts: Map<Text, Part>,
  watched: Searches,
  searches: Searches,
  id: Text,
) {
  require not before.has(id),
    after.has(id),
    differ_only_in(before, after, id),
    after[id].parts.is_empty()
  require parts.get(id) is some(part)
    and before.get(part.whole) is some(whole)
    and whole.parts.get(part.at) == after[id].absence.job
    and whole.share(after[id].absence.job.span) is :split
    and after[id].absence.preferred == whole.absence.preferred
    and after[id].closes == after[id].absence.job.span.start
  require every other, _ in watched.by_id() { searches.has(other) }
  require lists_each_part(before, parts),
    doubles_no_part(before, parts),
    loses_no_part(before, watched)
  claim lists_each_part(after, parts), doubles_no_part(after, parts), loses_no_part(after, searches)
}

proof fn drops_only_shared(vacancies: Map<Text, Vacancy>, watched: Searches, searches: Searches) {
  require loses_no_part(vacancies, watched)
  require every id, _ in watched.by_id() { searches.has(id) or is_shared_out(vacancies, id) }
  claim loses_no_part(vacancies, searches)
}
