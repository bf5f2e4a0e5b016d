// What the office's events do: new profiles, reports, cancellations and bookings.

part of desk

// Warns the office of each obstacle that this new profile brings to a booking that isn't over.
fn Desk.new_doubts(self, profile: Substitute, now: Moment) -> List<Message> {
  claim @warns_of_losses(profile, result, now)
  claim every message in result {
    message is :holder_in_doubt(id, name, obstacle)
      and name == profile.name
      and @vacancies.get(id) is some(vacancy)
      and vacancy.is_held_by(name)
      and profile.is_in_doubt(obstacle, vacancy.absence.job, now)
  }

  person = @roster.get(profile.name) else return []
  updated = Person(profile)
  var sent = List<Message>()
  for id, job in person.bookings {
    invariant every done, _ in person.bookings {
      _rest.has(done) or @vacancies[done].warns_of_losses(person.profile, profile, sent, now)
    }

    invariant every message in sent { not _rest.has(message.subject()) }

    obstacles = updated.new_obstacles(person, job, now)
    sent.append(obstacles.map(obstacle => Message.holder_in_doubt(id, profile.name, obstacle)))
  }

  sent
}

fn Desk.set_substitute(edit self, profile: Substitute) {
  if edit @roster.get(profile.name) is some(person) {
    person.update(profile)
  } else {
    @roster[profile.name] = Person(profile)
  }

  proof still_lists_kept_parts(@vacancies, old @roster, @roster)
}

fn Desk.report(edit self, absence: Absence, now: Moment) -> List<Message> {
  proved require every name in absence.preferred { @roster.has(name) }
  proved require not @needs_taken_id(absence)
  claim @vacancies.get(absence.job.id) is some(vacancy) and vacancy.absence == absence
  claim if (old @vacancies).has(absence.job.id) {
    identical(self, old self)
  } else {
    @vacancies[absence.job.id].is_new() and result.is_empty()
  }

  claim differ_only_in(old @vacancies, @vacancies, absence.job.id)
  claim @answers_report(:absence(absence), result)
  claim every message in result { message is :still_canceled(id) and @is_canceled(id) }

  id = absence.job.id
  if @vacancies.get(id) is some(known) {
    // The same report has come twice. After a cancellation, it may be meant as a new one.
    if known.state is :canceled { return [:still_canceled(id)] }
    return known.parts
      .filter(part => @vacancies.get(part.id) is some(alone) and alone.state is :canceled)
      .map(part => Message.still_canceled(part.id))
  }

  vacancy = Vacancy(absence, now)
  proof parts_are_free(self, absence, vacancy)
  list_parts(edit @parts, id, vacancy.parts)
  @searches.track(id, vacancy)
  @vacancies[id] = vacancy
  proof adds_whole(old @vacancies, @vacancies, old @parts, @parts, old @searches, @searches, id)
  proof adds_no_holder(old @vacancies, @vacancies, @roster, id)
  []
}

// Cancels an absence, and each of its parts that has gone on alone and hasn't ended.
fn Desk.cancel_with_parts(edit self, id: Text, now: Moment) -> List<Message> {
  proved require @now == now and not @is_mistake(:cancel(id), now)
  claim @only_cancels(old self, result, now)
  claim every other, was in old @vacancies {
    @vacancies.get(other) is some(vacancy)
      and if (old self).cancels(:cancel(id), other, now) {
        vacancy.state is :canceled
      } else {
        identical(vacancy, was)
      }
  }

  claim every name: Text {
    (old self).affects(:cancel(id), name) or identical(@roster.get(name), (old @roster).get(name))
  }

  var sent = @cancel_one(id, now)
  parts = copy @vacancies[id].parts
  proof knows_parts(old self, id)
  for at, part in parts {
    invariant every other, _ in @vacancies { (old @vacancies).has(other) }
    invariant every other, was in old @vacancies {
      @vacancies.get(other) is some(vacancy)
        and if other == id
            or ((old self).cancels(:cancel(id), other, now)
              and @parts.get(other) is some(p)
              and p.at < at) {
                vacancy.state is :canceled
              } else {
                identical(vacancy, was)
              }
    }

    invariant every name: Text {
      (old self).affects(:cancel(id), name) or identical(@roster.get(name), (old @roster).get(name))
    }

    if now < part.span.end and @vacancies.has(part.id) {
      spec was = self
      more = @cancel_one(part.id, now)
      proof cancels_in_turn(old self, was, self, sent, more, now)
      sent.append(more)
    }
  }

  sent
}

// Cancels one absence, or one part that has gone on alone.
fn Desk.cancel_one(edit self, id: Text, now: Moment) -> List<Message> {
  proved require @now == now and @vacancies.has(id)
  proved require @is_canceled(id) or now < @vacancies[id].absence.job.span.end
  claim @is_canceled(id) and differ_only_in(old @vacancies, @vacancies, id)
  claim @only_cancels(old self, result, now)
  claim every name: Text {
    (old self).holds(name, id) or identical(@roster.get(name), (old @roster).get(name))
  }

  sent = @vacancies[id].cancel(edit @roster, now)

  // Nobody is booked for it now, and every other booking stands.
  prove every name, person in @roster {
    (old @roster).get(name) is some(was) and not person.bookings.has(id) and every other: Text {
      other == id or person.bookings.get(other) == was.bookings.get(other)
    }
  }

  @searches.track(id, @vacancies[id])
  proof preserves_parts(old @vacancies, @vacancies, @parts, old @searches, @searches, id)
  proof preserves_times(old @vacancies, @vacancies, old @roster, @roster, id)
  proof cancels_one(old self, self, id, sent, now)
  sent
}

fn Desk.book(edit self, id: Text, name: Text, now: Moment) -> List<Message> {
  proved require @now == now and not @is_mistake(:book(id, name), now)
  claim @has_booked(old self, name, id, result) and @heeds_each_no(old self, :book(id, name))
  claim if (old self).is_covered_by(name, id) { identical(self, old self) }
  claim differ_only_in(old @vacancies, @vacancies, id)
  claim @tells_changes(old self, result) and @leaves_ended(old self, now)
  claim every message in result {
    message is :confirmation(_) | :withdrawal(_, :filled) and @shows(message, now)
  }

  claim every other: Text {
    @roster.get(other)?.profile == (old @roster).get(other)?.profile
      and (other == name or identical(@roster.get(other), (old @roster).get(other)))
  }

  claim if (old self).is_timed(now) { @is_timed(now) }
  claim every other: Text {
    if other != name and (old self).is_right_for(other) { @is_right_for(other) }
  }

  if @state(id) == :covered(name) { return [] }

  sent = @vacancies[id].book(edit @roster[name])
  @searches.track(id, @vacancies[id])
  proof preserves_parts(old @vacancies, @vacancies, @parts, old @searches, @searches, id)
  proof preserves_times(old @vacancies, @vacancies, old @roster, @roster, id)
  sent
}
