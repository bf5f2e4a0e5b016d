// Lists each whole's parts, and opens them as absences of their own once it's split.

part of desk

// Which absence a part belongs to, and its place among that one's parts.
data Part { whole: Text, at: Size }

fn list_parts(edit parts: Map<Text, Part>, whole: Text, found: [Job]) {
  proved require are_free(found, parts)
  claim adds_ids(old parts, parts, whole, found)

  for at, part in found {
    invariant adds_ids(old parts, parts, whole, found[..at])

    parts[part.id] = Part { whole, at }
  }
}

// A part that has gone on alone has a state of its own. Until then, its whole decides.
fn Desk.part_state(self, whole: Vacancy, part: Job) -> State {
  @vacancies.get(part.id)?.state else whole.share(part.span)
}

// Who kept this part, if it had ended when their whole was broken up.
fn Desk.keeper(self, id: Str) -> Text? {
  part = try @parts.get(id)
  whole = @vacancies[part.whole]
  whole.keeper(whole.parts[part.at].span)
}

// Opens each part of this absence that has to go on alone.
fn Desk.share_out(edit self, id: Text, now: Moment) -> List<Message> {
  proved require @searches.has(id)
  claim @only_opens_parts(old self, result, now) and is_shared_out(@vacancies, id)

  var sent = List<Message>()
  for at in 0..@vacancies[id].parts.size {
    invariant @only_opens_parts(old self, sent, now) and @searches.has(id)
    invariant @vacancies.has(id) and identical(@vacancies[id], (old @vacancies)[id])
    invariant every done in 0..at {
      part = @vacancies[id].parts[done]
      @vacancies.has(part.id) or @vacancies[id].share(part.span) is not :split
    }

    part = @vacancies[id].parts[at]
    if @vacancies[id].share(part.span) is :split and not @vacancies.has(part.id) {
      spec was = self
      more = @open_part(id, at, now)
      proof opens_in_turn(old self, was, self, sent, more, now)
      sent.append(more)
    }
  }

  sent
}

// Makes a part an absence of its own, as if it had just been reported.
fn Desk.open_part(edit self, id: Text, at: Size, now: Moment) -> List<Message> {
  proved require @searches.has(id) and at < @vacancies[id].parts.size
  proved require @vacancies[id].share(@vacancies[id].parts[at].span) is :split
  proved require not @vacancies.has(@vacancies[id].parts[at].id)
  claim @only_opens_parts(old self, result, now)
  claim @vacancies.has((old @vacancies)[id].parts[at].id)

  proof knows_parts(self, id)
  whole = @vacancies[id]
  job = copy whole.parts[at]
  var vacancy = Vacancy(Absence { job, preferred: whole.absence.preferred }, now)
  sent = vacancy.advance(now, @roster, [], @policy)
  prove vacancy.is_just_opened(@roster, @policy, sent, now)
  @searches.track(job.id, vacancy)
  @vacancies[job.id] = vacancy
  proof adds_part(old @vacancies, @vacancies, @parts, old @searches, @searches, job.id)
  proof adds_no_holder(old @vacancies, @vacancies, @roster, job.id)
  sent
}
