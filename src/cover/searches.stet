// An index of the open searches, which spares each call a visit to those that it can't affect.

import ./grouped { Grouped }
import ./spans { Span }
import ./times { Times }
import ./vacancies { Vacancy }

// The times at which an event may change an absence, or who is qualified and free.
pub type Reach = all | only(Times)

fn Reach.overlaps(self, span: Span) -> Bool {
  if self is :only(times) { times.overlaps(span) } else { true }
}

pub spec fn Reach.takes_in(self, span: Span) -> Bool {
  opaque
  if self is :only(times) {
    every instant: Moment {
      if span.includes(instant) { times.includes(instant) }
    }
  }
}

// Enough of an absence to tell whether its search needs a visit, without looking it up.
pub data Watch { span: Span, wakes: Moment, has_stopped: Bool }

pub fn Watch.new(vacancy: Vacancy) -> Watch {
  Watch {
    span: vacancy.absence.job.span,
    wakes: vacancy.wakes(),
    has_stopped: vacancy.state is not :searching,
  }
}

pub fn Watch.needs_visit(self, reach: Reach, now: Moment) -> Bool {
  @has_stopped or @wakes <= now or reach.overlaps(@span)
}

// The searches, in the order that they last began. One that stops is listed until the end of that
// call, in case it leaves parts to be opened.
pub type Searches { watches: Grouped<Watch> }

pub spec fn Searches.by_id(self) -> Map<Text, Watch> { @watches.by_id }

pub spec fn Searches.has(self, id: Text) -> Bool { @watches.by_id.has(id) }

pub fn Searches.new() -> Searches {
  claim result.by_id().is_empty()

  Searches { watches: Grouped() }
}

// Whether an absence belongs in the index even if it isn't there yet. A back-out can take a whole
// straight from held to split, with no search between, and its parts still have to be opened.
fn needs_watch(vacancy: Vacancy, was_held: Bool) -> Bool {
  vacancy.state is :searching or (was_held and vacancy.state is :split)
}

// Brings the index up to date with an absence. Call it after any step that may have changed one.
pub fn Searches.track(edit self, id: Text, vacancy: Vacancy, was_held: Bool = false) {
  spec is_watched = (old self).has(id) or needs_watch(vacancy, was_held)
  claim every other: Text {
    @by_id().get(other)
      == if other == id and is_watched {
        some(Watch(vacancy))
      } else {
        (old self).by_id().get(other)
      }
  }

  claim if not is_watched or (old self).by_id().get(id) == Watch(vacancy) {
    identical(self, old self)
  }

  if needs_watch(vacancy, was_held) or @watches.by_id.has(id) { @watches.set(id, Watch(vacancy)) }
}

// The searches that are due, are within this reach, or have just stopped.
pub fn Searches.to_visit(self, reach: Reach, now: Moment) -> Set<Text> {
  claim every id: Text {
    result.has(id) == (@by_id().get(id) is some(watch) and watch.needs_visit(reach, now))
  }

  @watches.ids_where(watch => watch.needs_visit(reach, now))
}

pub fn Searches.stopped(self) -> Set<Text> {
  claim every id: Text {
    result.has(id) == (@by_id().get(id) is some(watch) and watch.has_stopped)
  }

  @watches.ids_where(watch => watch.has_stopped)
}

pub fn Searches.forget(edit self, ids: Set<Text>) { @watches.remove_all(ids) }

pub fn Searches.next_wake(self) -> Moment? {
  @watches.distinct_values().map(watch => watch.wakes).min()
}
