// Drives a desk through recorded events, as a live program would have.

import ./cover/cover { Desk, Event, Message, Policy, Problem, Reply }

pub type Replay {
  desk: Desk,
  now: Moment? = none,
  // Replies are held until the instant is over, so that they compete fairly. Back-outs are held
  // only until a booking, which they would otherwise undo or stand in the way of.
  back_outs: List<Reply> = [],
  other_replies: List<Reply> = [],
}

pub fn Replay.new(take policy: Policy) -> Replay { Replay { desk: Desk(policy) } }

pub fn Replay.feed(edit self, at: Moment, event: Event, send: fn(Moment, Message)) {
  if @now is some(now) and at < now { fail Problem.time_went_back(now) }
  if @now != at {
    @settle_replies(send)
    while @desk.next_wake() is some(wake) and wake <= at { @apply(wake, :tick, send) }
    @now = at
  }

  if event is :replies(replies) {
    for reply in replies {
      if reply.choice is :back_out { @back_outs.push(reply) } else { @other_replies.push(reply) }
    }
  } else {
    if event is :book(_, _) { @settle(replace(edit @back_outs, []), send) }
    @apply(at, event, send)
  }
}

// Returns the desk as it stands at the time of the last event.
pub fn Replay.finish(take self, send: fn(Moment, Message)) -> Desk {
  @settle_replies(send)
  take @desk
}

fn Replay.settle_replies(edit self, send: fn(Moment, Message)) {
  @other_replies.append(replace(edit @back_outs, []))
  @settle(replace(edit @other_replies, []), send)
}

fn Replay.settle(edit self, take replies: List<Reply>, send: fn(Moment, Message)) {
  if @now is some(now) and not replies.is_empty() { @apply(now, :replies(replies), send) }
}

fn Replay.apply(edit self, at: Moment, event: Event, send: fn(Moment, Message)) {
  for message in @desk.apply(at, event) { send(at, message) }
}
