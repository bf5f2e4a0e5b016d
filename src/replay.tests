// Replays random files in which many lines share a time, and checks what their order has to mean.
import random
import ./cover/cover { Absence, Choice, Job, OfferId, Span, Substitute }

const names: List<Text> = ["ann", "bob", "cat"]
const ids: List<Text> = ["7b", "8c"]

fn hour(number: Int) -> Moment { Moment.epoch() + 1h * number }

// Both absences are from 9:00 to 12:00, and everyone has been offered them.
fn two_on_offer() -> Replay {
  span = Span { start: hour(9), end: hour(12) }
  var run = Replay(Policy {})
  for name in names {
    run.feed(hour(6), :substitute(Substitute { name, available: [span] }), (_, _) => {})
  }

  for id in ids {
    run.feed(hour(6), :absence(Absence { job: Job { id, span } }), (_, _) => {})
  }

  run
}

// An absence and a person, with the number of their latest offer of it or else their next.
fn any_offer(desk: Desk, edit rng: random.Rng) -> OfferId {
  absence = ids[rng.below(ids.size)]
  person = names[rng.below(names.size)]
  latest = desk.vacancies[absence].offers[person].number
  OfferId { absence, person, number: latest + rng.below(4) / 3 }
}

fn held_offers(desk: Desk) -> List<OfferId> {
  desk.vacancies.filter_map((absence, vacancy) => {
    person = try vacancy.holder()
    OfferId { absence, person, number: vacancy.offers[person].number }
  })
}

test "a back-out never undoes a booking on a later line, or gets it refused" (seed: u64) {
  var rng = random.new(seed), run = two_on_offer()
  for step in 0..12 {
    now = hour(7) + 20m * step
    var backed_out = List<OfferId>(), booked = List<(Text, Text)>()
    var unanswered = List<OfferId>(), sent = List<Message>()
    for _ in 0..rng.below(8) {
      offer = any_offer(run.desk, edit rng)
      pair = (offer.absence, offer.person)
      if rng.below(3) > 0 {
        choice = [Choice.accept, :decline, :back_out, :back_out][rng.below(4)]
        run.feed(now, :replies([Reply { offer, choice }]), (_, message) => sent.push(message))
        unanswered.push(offer)
        if choice is :back_out {
          if held_offers(run.desk).has(offer) { backed_out.push(offer) }
          booked.retain(other => other != pair)
        }

        continue
      }

      booked.push(pair)
      run.feed(now, :book(pair.0, pair.1), (_, message) => sent.push(message)) catch _ {
        _ = booked.pop()
        expect held_offers(run.desk).any(held => {
          (held.absence == pair.0 or held.person == pair.1) and not backed_out.has(held)
        })
      }
    }

    run.feed(now + 1m, :tick, (_, message) => sent.push(message))
    for (id, name) in booked { expect run.desk.state(id) == :covered(name) }

    // No reply is lost or answered twice, whichever side of a booking it's on.
    for message in sent {
      if message is :answer(id, _) { expect unanswered.has(id) }
      if message is :answer(id, _) and unanswered.find(id) is some(at) { _ = unanswered.remove(at) }
    }

    expect unanswered.all(id => sent.has(:confirmation(id)))
  }
}
