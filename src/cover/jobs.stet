// The work that an absence leaves, in one stretch or in several parts.

import ./spans { Span, any_includes }

pub type Parts = List<Span>
  where it.size >= 2, "must have two or more parts",
    spans.is_in_order(it), "must be in order, and not overlap"

// Whoever does a job has to have every qualification in `needs`. If it has parts, `span` runs from
// the start of the first to the end of the last, but the time between them doesn't count.
pub data Job { id: Text, span: Span, needs: List<Text> = [], parts: List<Span> = [] }
  where parts.is_empty()
    or (parts.size >= 2
      and spans.is_in_order(parts)
      and span.start == parts[0].start
      and span.end == parts[parts.size - 1].end)

pub fn Job.in_parts(take id: Text, take parts: Parts, take needs: List<Text> = []) -> Job {
  claim result.id == id and result.parts == parts and result.needs == needs

  Job { id, span: Span { start: parts[0].start, end: parts[parts.size - 1].end }, needs, parts }
}

pub fn Job.has_parts(self) -> Bool { not @parts.is_empty() }

// The job of each part. Those of 7b are called 7b/1, 7b/2 and so on.
pub fn Job.split(self) -> List<Job> {
  claim @splits_into(result)

  var found = List<Job>()
  for at, span in @parts {
    invariant found.size == at and every done, part in found {
      @is_part_id(part.id, done)
        and part.span == @parts[done]
        and part.needs == @needs
        and not part.has_parts()
    }

    found.push(Job { id: "{@id}/{at + 1}", span, needs: @needs })
  }

  found
}

pub spec fn Job.is_part_id(self, name: Text, at: Int) -> Bool {
  opaque
  name == "{@id}/{at + 1}"
}

// Whether these jobs are this one's parts, each with its needs and an id of its own.
pub spec fn Job.splits_into(self, found: [Job]) -> Bool {
  opaque
  found.size == @parts.size and every at, part in found {
    @is_part_id(part.id, at)
      and part.span == @parts[at]
      and part.needs == @needs
      and not part.has_parts()
      and part.id != @id
      and every earlier in 0..at { found[earlier].id != part.id }
  }
}

// Whether this is one of the times that the job takes.
pub spec fn Job.takes(self, time: Span) -> Bool {
  if @parts.size == 0 { time == @span } else { @parts.has(time) }
}

pub spec fn Job.meets(self, span: Span) -> Bool {
  opaque
  any time: Span { @takes(time) and time.overlaps(span) }
}

pub spec fn Job.clashes(self, other: Job) -> Bool {
  opaque
  any time: Span { other.takes(time) and @meets(time) }
}

// Whether the windows leave no gap in any of the job's times.
pub spec fn Job.fits(self, windows: [Span]) -> Bool {
  opaque
  every time: Span {
    if @takes(time) { time.is_within(windows) }
  }
}

// Whether the job takes this instant, and it hasn't passed.
pub spec fn Job.still_takes(self, instant: Moment, now: Moment) -> Bool {
  now <= instant and any time: Span { @takes(time) and time.includes(instant) }
}

// Whether the windows leave no gap in what's still to come.
pub spec fn Job.still_fits(self, windows: [Span], now: Moment) -> Bool {
  opaque
  every instant: Moment {
    if @still_takes(instant, now) { any_includes(windows, instant) }
  }
}

// Whether the windows leave out some of what's still to come, which the earlier ones had.
pub spec fn Job.loses_time(self, earlier: [Span], windows: [Span], now: Moment) -> Bool {
  opaque
  any instant: Moment {
    @still_takes(instant, now)
      and any_includes(earlier, instant)
      and not any_includes(windows, instant)
  }
}

pub fn Job.overlaps_span(self, span: Span) -> Bool {
  claim result == @meets(span)

  if not @has_parts() { return @span.overlaps(span) }
  @parts.any(time => time.overlaps(span))
}

pub fn Job.overlaps(self, other: Job) -> Bool {
  claim result == @clashes(other)

  if not @span.overlaps(other.span) { return false }
  if not other.has_parts() { return @overlaps_span(other.span) }
  other.parts.any(time => @overlaps_span(time))
}

// What's left of the job's times from `now` on.
pub fn Job.times_left(self, now: Moment) -> List<Span> {
  claim every instant: Moment { any_includes(result, instant) == @still_takes(instant, now) }

  if @has_parts() { return @parts.filter_map(part => part.rest(now)) }
  if @span.rest(now) is some(rest) { [rest] } else { [] }
}

pub proof fn clashes_both_ways(first: Job, second: Job) {
  about first.clashes(second)
  claim first.clashes(second) == second.clashes(first)
}
