// The substitutes, and the absences that each of them is booked for.

import ./jobs { Job }
import ./spans { Span }
import ./times { Times }

// What the calling program knows about one person.
pub data Substitute {
  name: Text,
  qualifications: List<Text> = [],
  available: List<Span> = [],  // When they can work, whether or not it's been booked here.
}

// Why someone can't take a job.
pub type Obstacle = not_qualified | not_available | already_booked

pub Obstacle is Shown {
  fn text(self) -> Text {
    match self {
      :not_qualified => "not qualified for it"
      :not_available => "not available at that time"
      :already_booked => "booked for another absence at that time"
    }
  }
}

fn Substitute.is_qualified_for(self, job: Job) -> Bool {
  job.needs.all(need => @qualifications.has(need))
}

pub spec fn Substitute.suits(self, job: Job) -> Bool {
  (every need in job.needs { @qualifications.has(need) }) and job.fits(@available)
}

pub spec fn Substitute.is_stopped_by(self, obstacle: Obstacle, job: Job) -> Bool {
  match obstacle {
    :not_qualified => any need in job.needs { not @qualifications.has(need) }
    :not_available => not job.fits(@available)
    :already_booked => false
  }
}

// Whether this obstacle stands in the way of what's left of a job.
pub spec fn Substitute.is_in_doubt(self, obstacle: Obstacle, job: Job, now: Moment) -> Bool {
  if obstacle is :not_available { return not job.still_fits(@available, now) }
  @is_stopped_by(obstacle, job)
}

// Whether this profile takes away something that the earlier one had, and that a job still needs.
pub spec fn Substitute.brings(
  self,
  obstacle: Obstacle,
  earlier: Substitute,
  job: Job,
  now: Moment,
) -> Bool {
  if obstacle is :not_available { return job.loses_time(earlier.available, @available, now) }
  now < job.span.end and @is_stopped_by(obstacle, job) and not earlier.is_stopped_by(obstacle, job)
}

// A substitute, and each job that they hold, by its id.
pub type Person {
  pub readonly profile: Substitute,
  available: Times,
  pub readonly bookings: Map<Text, Job> = Map(),
  // The parts that they kept: those that had ended when they lost a whole.
  pub readonly worked: List<Span> = [],
}
  claim @available.are(@profile.available)
  // Nobody holds two jobs that overlap.
  claim every a, first in @bookings {
    every b, second in @bookings { a == b or not first.clashes(second) }
  }

pub fn Person.new(take profile: Substitute) -> Person {
  Person { available: Times(profile.available), profile }
}

// What "qualified and free" means in every claim.
pub spec fn Person.can_take(self, job: Job) -> Bool {
  @profile.suits(job) and not @is_busy_for(job)
}

pub spec fn Person.is_busy_for(self, job: Job) -> Bool {
  (any _, booked in @bookings { booked.clashes(job) }) or any part in @worked { job.meets(part) }
}

pub spec fn Person.is_stopped_by(self, obstacle: Obstacle, job: Job) -> Bool {
  @profile.is_stopped_by(obstacle, job) or (obstacle is :already_booked and @is_busy_for(job))
}

pub fn Person.obstacle(self, job: Job) -> Obstacle? {
  claim (result is none) == @can_take(job)
  claim if result is some(obstacle) { @is_stopped_by(obstacle, job) }

  if not @profile.is_qualified_for(job) { return :not_qualified }
  if not @is_available_for(job) { return :not_available }
  if @bookings.any((_, booked) => booked.overlaps(job)) { return :already_booked }
  if @worked.any(part => job.overlaps_span(part)) { return :already_booked }
  none
}

fn Person.is_available_for(self, job: Job) -> Bool {
  claim result == job.fits(@profile.available)

  if not job.has_parts() { return @available.covers(job.span) }
  job.parts.all(time => @available.covers(time))
}

fn Person.has_lost_time(self, earlier: Person, job: Job, now: Moment) -> Bool {
  claim result == job.loses_time(earlier.profile.available, @profile.available, now)

  job.times_left(now).any(time => @available.have_lost(earlier.available, time))
}

// Each obstacle that this person's profile brings to what's left of a job.
pub fn Person.new_obstacles(self, earlier: Person, job: Job, now: Moment) -> List<Obstacle> {
  claim every obstacle: Obstacle {
    result.has(obstacle) == @profile.brings(obstacle, earlier.profile, job, now)
  }

  if now >= job.span.end { return [] }

  var found = List<Obstacle>()
  if earlier.profile.is_qualified_for(job) and not @profile.is_qualified_for(job) {
    found.push(:not_qualified)
  }

  if @has_lost_time(earlier, job, now) { found.push(:not_available) }
  found
}

// Replaces what's known about this person. Their bookings stand.
pub fn Person.update(edit self, take profile: Substitute) {
  @available = Times(profile.available)
  @profile = profile
}

pub fn Person.book(edit self, job: Job) {
  proved require @can_take(job)

  @bookings[job.id] = job
}

// Frees this person from a job. They keep any of its parts that have ended.
pub fn Person.release(edit self, id: Str, now: Moment) {
  claim every job: Job {
    if @is_busy_for(job) { (old self).is_busy_for(job) }
  }

  claim every part: Span {
    @worked.has(part)
      == ((old @worked).has(part)
        or ((old @bookings).get(id) is some(job) and job.parts.has(part) and part.end <= now))
  }

  job = @bookings.swap_remove(id) else return
  @worked.append(job.parts.filter(part => part.end <= now))
}

pub fn Person.booking_count(self) -> Int { @bookings.size + @worked.size }

// Everyone, by name.
pub type Roster = Map<Text, Person>

pub spec fn is_keyed_by_name(roster: Roster) -> Bool {
  every name, person in roster { person.profile.name == name }
}
