// Stretches of time, and how they relate.

// A span includes its start and not its end, so back-to-back lessons don't overlap.
pub data Span { start: Moment, end: Moment } where start < end, "must end after it starts"

pub fn Span.includes(self, instant: Moment) -> Bool { @start <= instant and instant < @end }

pub fn Span.overlaps(self, other: Span) -> Bool {
  claim result == any instant: Moment { @includes(instant) and other.includes(instant) }

  @start < other.end and other.start < @end
}

pub fn Span.shared_with(self, other: Span) -> Span? {
  if not @overlaps(other) { return none }
  Span { start: max(@start, other.start), end: min(@end, other.end) }
}

// What's left of this span from `now` on.
pub fn Span.rest(self, now: Moment) -> Span? {
  if now < @end { Span { start: max(@start, now), end: @end } } else { none }
}

pub spec fn any_includes(windows: [Span], instant: Moment) -> Bool {
  any window in windows { window.includes(instant) }
}

// Whether the windows leave no gap in this span. They may touch, overlap or be in any order.
pub spec fn Span.is_within(self, windows: [Span]) -> Bool {
  every instant: Moment {
    if @includes(instant) { any_includes(windows, instant) }
  }
}

// Whether each span ends by the time that the next one starts.
pub fn is_in_order(spans: [Span]) -> Bool {
  claim result == every later in 0..spans.size {
    every earlier in 0..later { spans[earlier].end <= spans[later].start }
  }

  for at in 1..spans.size {
    if spans[at - 1].end > spans[at].start { return false }
  }

  true
}
