// What the command prints.

import printf
import unicode
import ./cover/cover { Answer, Desk, Message, OfferId, Reason }

// A table of who covers what, in order of starting time, and a line of totals.
pub fn summary(desk: Desk) -> Text {
  var rows: List<List<Text>> = [["ABSENCE", "START", "END", "COVER"]]
  var covered = 0, unfilled = 0, searching = 0, canceled = 0
  for row in desk.outcomes().sorted_by(each => each.span.start) {
    outcome: Text = match row.state {
      :covered(holder) => {
        covered += 1
        "covered by {holder}"
      }
      :unfilled => {
        unfilled += 1
        "UNFILLED"
      }
      :searching => {
        searching += 1
        "still searching"
      }
      :canceled => {
        canceled += 1
        "canceled"
      }
      :split => panic("a whole has no row of its own")
    }

    rows.push([row.id, timestamp(row.span.start), timestamp(row.span.end), outcome])
  }

  totals =
    "{covered} covered, {unfilled} unfilled, {searching} still searching, {canceled} canceled"
  "{unicode.format_table(rows, [])}\n{totals}"
}

pub fn message_line(at: Moment, message: Message) -> Text {
  text: Text = match message {
    :offer(id, deadline) => "{heading(id)}: can you cover it? Reply before {timestamp(deadline)}"
    :confirmation(id) => "{heading(id)}: confirmed"
    :withdrawal(id, reason) => "{heading(id)}: withdrawn, as {reason_text(reason)}"
    :answer(id, answer) => "{heading(id)}: {answer_text(answer)}"
    :unfilled(absence) => "to the office, {absence}: unfilled"
    :split(absence) => "to the office, {absence}: split into parts"
    :still_canceled(absence) => {
      "to the office, {absence}: reported again, but it stays canceled. If it's needed, report it under a new id"
    }
    :holder_left(id) => "to the office, {id.absence}: {id.person} has backed out"
    :holder_in_doubt(absence, person, obstacle) => {
      "to the office, {absence}: {person} still holds it, but is {obstacle}"
    }
  }

  "{timestamp(at)}  {printf.replace_control_chars(text)}"
}

fn heading(id: OfferId) -> Text { "to {id.person}, {id.absence} offer {id.number}" }

fn answer_text(answer: Answer) -> Text {
  match answer {
    :already_yours => "you're confirmed, and stay so unless you back out"
    :yours_under(number) =>
      "you're confirmed under offer {number}, and stay so unless you back out of that one"
    :yours_instead(absences) =>
      "you're confirmed for {absences.join(", ")}, and this reply changes nothing"
    :declined => "you've declined"
    :backed_out => "you've backed out"
    :already_over => "it's over, so you can't back out"
    :withdrawn(reason) => "no longer open, as {reason_text(reason)}"
    :replaced => "a newer offer has replaced this one"
    :no_such_offer => "there's no such offer"
  }
}

fn reason_text(reason: Reason) -> Text {
  match reason {
    :filled => "someone else took it"
    :expired => "its deadline has passed"
    :canceled => "the absence was canceled"
    :split => "it was split into parts"
    :ineligible(obstacle) => "you were {obstacle}"
  }
}

fn timestamp(moment: Moment) -> Text { "{moment}".replace(".000Z", "Z") }
