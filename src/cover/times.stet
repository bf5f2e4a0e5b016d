// Any set of instants, in a form that's quick to search however it was given.

import ./spans { Span, any_includes }

pub type Times { stretches: List<Span> }
  // They're in order, and there's a gap between any two.
  claim are_apart(@stretches)

spec fn are_apart(stretches: [Span]) -> Bool {
  every later in 0..stretches.size {
    every earlier in 0..later { stretches[earlier].end < stretches[later].start }
  }
}

pub spec fn Times.includes(self, instant: Moment) -> Bool { any_includes(@stretches, instant) }

pub spec fn Times.are(self, windows: [Span]) -> Bool {
  opaque
  every instant: Moment { @includes(instant) == any_includes(windows, instant) }
}

// The windows may touch, overlap or be in any order.
pub fn Times.new(windows: [Span]) -> Times {
  claim result.are(windows)

  ordered = windows.sorted_by(window => window.start)
  var stretches = List<Span>()
  for at, window in ordered {
    invariant every instant: Moment {
      any_includes(stretches, instant) == any_includes(ordered[..at], instant)
    }

    add_latest(edit stretches, window)
  }

  Times { stretches }
}

fn add_latest(edit stretches: List<Span>, window: Span) {
  proved require are_apart(stretches)
  proved require every stretch in stretches { stretch.start <= window.start }
  claim are_apart(stretches) and every stretch in stretches { stretch.start <= window.start }
  claim every instant: Moment {
    any_includes(stretches, instant)
      == (any_includes(old stretches, instant) or window.includes(instant))
  }

  if stretches.last() is some(last) and window.start <= last.end {
    stretches[stretches.size - 1] = Span { start: last.start, end: max(last.end, window.end) }
  } else {
    stretches.push(window)
  }
}

// How many of the stretches have ended by this instant.
fn Times.ended_by(self, instant: Moment) -> Int {
  claim 0 <= result <= @stretches.size
  claim every at, stretch in @stretches { (at < result) == (stretch.end <= instant) }

  @stretches.partition_point(stretch => stretch.end <= instant)
}

// Whether these times leave no gap in the span.
pub fn Times.covers(self, span: Span) -> Bool {
  claim result == every instant: Moment {
    if span.includes(instant) { @includes(instant) }
  }

  stretch = @stretches.get(@ended_by(span.start)) else return false

  // A gap follows each stretch, so this one has to cover the span alone.
  prove not @includes(stretch.end)
  stretch.start <= span.start and span.end <= stretch.end
}

pub fn Times.overlaps(self, span: Span) -> Bool {
  claim result == any instant: Moment { span.includes(instant) and @includes(instant) }

  @stretches.get(@ended_by(span.start)) is some(stretch) and stretch.overlaps(span)
}

// Whether these times lack some of the span that the earlier ones had.
pub fn Times.have_lost(self, earlier: Times, span: Span) -> Bool {
  claim result == any instant: Moment {
    span.includes(instant) and earlier.includes(instant) and not @includes(instant)
  }

  for at in earlier.ended_by(span.start)..earlier.stretches.size {
    common = span.shared_with(earlier.stretches[at]) else return false
    if not @covers(common) { return true }
  }

  false
}
