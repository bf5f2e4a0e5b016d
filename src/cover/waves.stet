// Who is asked in each wave, and how long they get.
//
// Wave 0 goes to an absence's preferred substitutes. Then there's a wave for each of the policy's
// groups, and a last one to everybody else.

import ./roster { Person, Roster, is_keyed_by_name }

pub type WaveTime = Duration where it > 0s, "must be longer than 0s"
pub type GroupSize = Int where it >= 1

pub data Policy { wave_time: WaveTime = 10m, groups: List<GroupSize> = [5, 20] }

pub fn Policy.is_last(self, wave: Int) -> Bool { wave > @groups.size }

// Whether a wave that has gone to `asked` people takes no more.
pub fn Policy.is_full(self, wave: Int, asked: Int) -> Bool {
  1 <= wave <= @groups.size and asked >= @groups[wave - 1]
}

// When a wave that's sent now runs out. At short notice the remaining waves share the time that's
// left, or the deadline could pass before most people had been asked.
pub fn Policy.wave_end(self, wave: Size, now: Moment, deadline: Moment) -> Moment {
  claim if now < deadline and not @is_last(wave) { now <= result < deadline }
  claim if @is_last(wave) { result == deadline } else { result <= now + @wave_time }

  if @is_last(wave) { return deadline }
  waves_left = @groups.size + 2 - wave
  now + min(@wave_time, (deadline - now) / waves_left)
}

// People are asked in order of this: the preferred ones, and then whoever has the fewest bookings,
// which spreads the work. Names break ties.
fn rank(person: Person, preferred: [Text]) -> (Int, Int, Str) {
  name = person.profile.name[..]
  (preferred.find_where(each => each == name) else preferred.size, person.booking_count(), name)
}

fn names_by_rank(take ranks: List<(Int, Int, Str)>) -> List<Str> {
  ranks.sort()
  ranks.map(((_, _, name)) => name)
}

// Puts a few people in order of rank, without ranking the whole roster.
pub fn best_first(names: [Text], preferred: [Text], roster: Roster) -> List<Text> {
  proved require is_keyed_by_name(roster) and every name in names { roster.has(name) }
  claim every name: Text { result.has(name) == names.has(name) }

  names_by_rank(names.map(name => rank(roster[name], preferred))).map(name => copy name)
}

// The people to try for a wave, best first. The caller skips those whom it can't ask.
pub fn ranking(wave: Int, preferred: [Text], roster: Roster) -> List<Str> {
  proved require is_keyed_by_name(roster)
  claim every name in result { preferred.has(name) or roster.has(name) }

  // After wave 0, nobody is left out.
  claim if wave != 0 {
    every name, _ in roster { result.has(name) }
  }

  if wave == 0 { return preferred.map(name => name[..]) }
  names_by_rank(roster.map((_, person) => rank(person, preferred)))
}
