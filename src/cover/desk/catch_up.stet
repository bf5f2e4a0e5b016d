// Brings the searches up to date after an event, visiting only those that it can affect.

part of desk

// The people whose profiles or bookings this event may change. They're sorted, so that the
// messages don't depend on how the replies were listed.
fn Desk.people_affected(self, event: Event) -> List<Text> {
  claim every name: Text { result.has(name) == @affects(event, name) }

  match event {
    :substitute(profile) => [profile.name]
    :book(_, name) => [name]
    :cancel(id) => {
      vacancy = @vacancies.get(id) else return []
      var names = vacancy.parts.filter_map(part => @vacancies.get(part.id)?.holder())
      if vacancy.holder() is some(holder) { names.push(holder) }
      names.sorted()
    }
    :replies(replies) => {
      replies.map(reply => reply.offer.person).filter(name => @roster.has(name)).sorted()
    }
    :absence(_) | :tick => []
  }
}

// Taking or losing an absence makes someone busy or free only during it. A new profile can matter
// at any time.
fn Desk.reach(self, event: Event) -> Reach {
  claim @is_reach(result, event)

  if event is :cancel(id) {
    proof spans_parts(self, id)
  }

  ids: List<Str> = match event {
    :substitute(_) => return :all
    :absence(absence) => return :only(Times([absence.job.span]))
    :book(id, _) | :cancel(id) => [id]
    :replies(replies) => replies.map(reply => reply.offer.absence[..])
    :tick => []
  }

  :only(Times(ids.filter_map(id => @vacancies.get(id)?.absence.job.span)))
}

// Moves on each search that's due or within reach, and starts one for each part of a whole that has
// just been split.
fn Desk.catch_up(edit self, now: Moment, changed: [Text], reach: Reach) -> List<Message> {
  proved require every name in changed { @roster.has(name) }
  claim identical(@roster, old @roster)
  spec rests = (old self).rests_beyond(reach, now)
  spec was_right = rests and every name: Text { changed.has(name) or (old self).is_right_for(name) }
  claim if was_right {
    every name: Text { @is_right_for(name) }
  }

  claim if rests and (old self).is_timed(now) { @is_timed(now) and @is_waiting(now) }
  spec has_no_news = rests and (old self).has_no_news(now)
  claim if has_no_news {
    @only_keeps_time(old self, now)
      and every message in result { (old self).is_prompted_by_time(message, now) }
  }

  claim @reports_unfilled(old self, result, now)
  claim @tells_changes(old self, result)
  claim @has_aged(old self, now)
  claim every message in result { @is_fair_prompt(message) and @shows(message, now) }
  claim @still_shows(old self, now)
  claim @accounts_for_parts() and @leaves_ended(old self, now)
  claim if was_right { @splits_fairly(old self, now) }

  var sent = @advance(now, changed, reach)
  spec advanced = self
  var more = List<Message>()
  stopped = @searches.stopped()
  prove every id: Text {
    stopped.has(id)
      == (advanced.searches.has(id) and advanced.vacancies[id].state is not :searching)
  }

  for id in stopped {
    invariant @only_opens_parts(advanced, more, now)
    invariant every other in stopped { _rest.has(other) or is_shared_out(@vacancies, other) }

    spec was = self
    offers = @share_out(id, now)
    proof opens_in_turn(advanced, was, self, more, offers, now)
    more.append(offers)
  }

  proof opens_quietly(old self, advanced, self, sent, more, now)
  proof opens_on_time(old self, advanced, self, sent, more, has_no_news, now)
  prove every id, _ in @searches.by_id() {
    stopped.has(id) == (@vacancies[id].state is not :searching)
  }

  spec shared = self
  @searches.forget(stopped)
  prove every id, watch in @searches.by_id() {
    shared.searches.by_id().get(id) == watch and not watch.has_stopped
  }

  prove every id, watch in shared.searches.by_id() { watch.has_stopped or @searches.has(id) }
  prove every id: Text {
    @searches.has(id) == (shared.searches.has(id) and not stopped.has(id))
  }

  proof drops_only_shared(@vacancies, shared.searches, @searches)
  proof accounts_for_all(self)
  sent.append(more)
  sent
}

// Visits each search that's due or within reach.
fn Desk.advance(edit self, now: Moment, changed: [Text], reach: Reach) -> List<Message> {
  proved require every name in changed { @roster.has(name) }
  claim identical(@roster, old @roster)
  spec rests = (old self).rests_beyond(reach, now)
  spec was_right = rests and every name: Text { changed.has(name) or (old self).is_right_for(name) }
  claim if was_right {
    every name: Text { @is_right_for(name) }
  }

  claim if rests and (old self).is_timed(now) {
    @is_timed(now) and every _, vacancy in @vacancies {
      vacancy.state is not :searching or vacancy.is_waiting(now, @policy)
    }
  }

  spec has_no_news = rests and (old self).has_no_news(now)
  claim if has_no_news {
    @only_keeps_time(old self, now)
      and every message in result { (old self).is_prompted_by_time(message, now) }
  }

  claim @reports_unfilled(old self, result, now)
  claim @tells_changes(old self, result)
  claim @has_aged(old self, now) and every id, _ in @vacancies { (old @vacancies).has(id) }
  claim every message in result { @is_fair_prompt(message) and @shows(message, now) }
  claim @still_shows(old self, now)
  claim every id: Text { @searches.has(id) == (old @searches).has(id) }
  claim if was_right { @splits_fairly(old self, now) }

  var sent = List<Message>()
  visits = @searches.to_visit(reach, now)
  for id in visits {
    invariant @follows(old self)
    invariant if has_no_news {
      (every message in sent { (old self).is_prompted_by_time(message, now) })
        and every other, was in old @vacancies {
          @vacancies.get(other) is some(vacancy)
            and if was.is_due(now) and not _rest.has(other) {
              vacancy.state == was.state_at(now) and vacancy.widens(was, now)
            } else {
              identical(vacancy, was)
            }
        }
    }

    invariant if was_right {
      every other, vacancy in @vacancies {
        if _rest.has(other) {
          vacancy.is_right_for_all(@roster, changed, @policy)
        } else {
          vacancy.is_right_for_all(@roster, [], @policy)
        }
      }
    }

    invariant if rests and (old self).is_timed(now) {
      every other, vacancy in @vacancies {
        vacancy.is_timed(now, @policy)
          and (_rest.has(other)
            or vacancy.state is not :searching
            or vacancy.is_waiting(now, @policy))
      }
    }

    invariant @tells_changes(old self, sent)
    invariant every other: Text {
      if @was_unfilled(other) { (old self).was_unfilled(other) or sent.has(:unfilled(other)) }
    }

    invariant every other, _ in @vacancies { (old @vacancies).has(other) }
    invariant every other, was in old @vacancies {
      @vacancies.get(other) is some(vacancy)
        and if _rest.has(other) { identical(vacancy, was) } else { vacancy.has_aged(was, now) }
    }

    invariant every message in sent {
      (old self).is_fair_prompt(message)
        and @shows(message, now)
        and not _rest.has(message.subject())
    }

    invariant every other: Text { @searches.has(other) == (old @searches).has(other) }

    invariant @still_shows(old self, now)
    invariant if was_right {
      every other, vacancy in @vacancies {
        if vacancy.state is :split and not (old self).was_split(other) {
          not _rest.has(other) and (now >= vacancy.closes or vacancy.all_said_no(@roster))
        }
      }
    }

    spec before = self
    edit vacancy = @vacancies[id]
    more = vacancy.advance(now, @roster, changed, @policy)
    @searches.track(id, vacancy)
    prove differ_only_in(before.vacancies, @vacancies, id)
    proof preserves_parts(before.vacancies, @vacancies, @parts, before.searches, @searches, id)
    proof preserves_holders(before.vacancies, @vacancies, @roster, id)
    proof advances_truly(before, self, id, more, now)
    proof tells_in_turn(old self, before, self, sent, more)
    sent.append(more)
  }

  sent
}
