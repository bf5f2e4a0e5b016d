// Drives a desk through recorded events, as a live program would have.

import ./cover/cover { Desk, Event, Message, Policy, Problem, Reply }

pub type Replay {
  desk: Desk,
  now: Moment? = none,
  replies: List<Reply> = [],  // Held until the instant is over, so that they compete fairly.
}

pub fn Replay.new(take policy: Policy) -> Replay { Replay { desk: Desk(policy) } }

pub fn Replay.feed(edit self, at: Moment, event: Event, send: fn(Moment, Message)) {
  if @now is some(now) and at < now { fail Problem.time_went_back(now) }
  if @now != at {
    @settle_replies(send)
    while @desk.next_wake() is some(wake) and wake <= at { @apply(wake, :tick, send) }
    @now = at
  }

  if event is :replies(replies) { @replies.extend(replies) } else { @apply(at, event, send) }
}

// Returns the desk as it stands at the time of the last event.
pub fn Replay.finish(take self, send: fn(Moment, Message)) -> Desk {
  @settle_replies(send)
  take @desk
}

fn Replay.settle_replies(edit self, send: fn(Moment, Message)) {
  if @now is some(now) and not @replies.is_empty() {
    @apply(now, :replies(replace(edit @replies, [])), send)
  }
}

fn Replay.apply(edit self, at: Moment, event: Event, send: fn(Moment, Message)) {
  for message in @desk.apply(at, event) { send(at, message) }
}
