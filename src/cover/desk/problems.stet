// The events that a desk refuses, and why.

part of desk

// A caller's mistake. A substitute's reply is never one, and always gets an answer.
pub type Problem =
  | time_went_back(latest: Moment)
  | id_in_use(absence: Text)
  | unknown_substitute(name: Text)
  | unknown_absence(absence: Text)
  | already_over(absence: Text)
  | not_split(part: Text)
  | cannot_book(absence: Text, name: Text, Refusal)

pub Problem is Shown {
  fn text(self) -> Text {
    match self {
      :time_went_back(latest) => "the time is before that of an earlier event, {latest}"
      :id_in_use(id) => "a different absence is already called {id}"
      :unknown_substitute(name) => "no substitute is called {name}"
      :unknown_absence(id) => "no absence is called {id}"
      :already_over(id) => "{id} is over, so it can't be canceled"
      :not_split(id) => "{id} can't be canceled by itself, as its absence hasn't been split"
      :cannot_book(id, name, refusal) => "{name} can't be booked for {id}, as {refusal}"
    }
  }
}

// Why the office can't book someone.
pub type Refusal =
  | canceled
  | over
  | held_by(holder: Text)
  | split
  | part_ended
  | not_split
  | ineligible(Obstacle)

pub Refusal is Shown {
  fn text(self) -> Text {
    match self {
      :canceled => "it was canceled"
      :over => "it's over"
      :held_by(holder) => "{holder} holds it"
      :split => "it was split into parts"
      :part_ended => "one of its parts has ended"
      :not_split => "its absence hasn't been split"
      :ineligible(obstacle) => "they're {obstacle}"
    }
  }
}

fn Desk.problem(self, now: Moment, event: Event) -> Problem? {
  claim (result is not none) == @is_mistake(event, now)
  claim if @is_up_to_date() and result is some(:cannot_book(id, name, refusal)) {
    books(event, name, id) and @bears_out(refusal, id, name, now)
  }

  claim if result is some(:unknown_substitute(name)) { not @roster.has(name) }
  claim if result is some(:unknown_absence(id)) { @state_of(id) is none }

  if @now is some(latest) and now < latest { return :time_went_back(latest) }

  match event {
    :absence(absence) => {
      if @taken_id(absence) is some(id) { return :id_in_use(id) }
      :unknown_substitute(try absence.preferred.first_where(name => not @roster.has(name)))
    }
    :cancel(id) => {
      vacancy = @vacancies.get(id) else {
        if not @parts.has(id) { return :unknown_absence(id) }
        return if @keeper(id) is not none { :already_over(id) } else { :not_split(id) }
      }

      is_over = now >= vacancy.absence.job.span.end
      if is_over and vacancy.state is not :canceled { :already_over(id) } else { none }
    }
    :book(id, name) => {
      if not @roster.has(name) { return :unknown_substitute(name) }
      if @state(id) is none { return :unknown_absence(id) }
      :cannot_book(id, name, try @refusal(id, name, now))
    }
    :substitute(_) | :replies(_) | :tick => none
  }
}

// Why this person can't be booked for this absence or part. Its own holder always can.
fn Desk.refusal(self, id: Text, name: Text, now: Moment) -> Refusal? {
  proved require @roster.has(name) and @state_of(id) is not none
  claim if @is_up_to_date() and result is some(refusal) { @bears_out(refusal, id, name, now) }

  state = @state(id)
  if state is some(:covered(holder)) {
    return if holder == name { none } else { :held_by(holder) }
  }

  if state == :canceled { return :canceled }

  vacancy = @vacancies.get(id) else return :not_split
  job = vacancy.absence.job
  if now >= job.span.end { return :over }
  if state == :split { return :split }

  // A late tick may leave a whole unsplit after a part has ended, and nobody covered that part.
  if job.parts.any(part => now >= part.end) { return :part_ended }
  :ineligible(try @roster[name].obstacle(job))
}

// An id that this report needs, and that a different one has taken.
fn Desk.taken_id(self, absence: Absence) -> Text? {
  claim (result is not none) == @needs_taken_id(absence)

  id = absence.job.id
  if @parts.has(id) { return id }
  if @vacancies.get(id) is some(known) {
    return if known.absence == absence { none } else { id }
  }

  parts = absence.job.split()
  parts.first_where(part => @vacancies.has(part.id) or @parts.has(part.id))?.id
}
