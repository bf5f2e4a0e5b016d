// What the command prints.

import unicode
import ./cover/cover { Desk }

// A table of who covers what, in order of starting time, and a line of totals.
pub fn summary(desk: Desk) -> Text {
  var rows: List<List<Text>> = [["ABSENCE", "START", "END", "COVER"]]
  var covered = 0, unfilled = 0, searching = 0, canceled = 0
  for id in desk.vacancies.keys().sorted_by(each => desk.vacancies[each].absence.job.span.start) {
    vacancy = desk.vacancies[id]
    outcome: Text = match vacancy.state {
      :covered(holder) => {
        covered += 1
        "covered by {holder}"
      }
      :unfilled => {
        unfilled += 1
        "UNFILLED"
      }
      :searching => {
        searching += 1
        "still searching"
      }
      :canceled => {
        canceled += 1
        "canceled"
      }
    }

    span = vacancy.absence.job.span
    rows.push([id, timestamp(span.start), timestamp(span.end), outcome])
  }

  totals =
    "{covered} covered, {unfilled} unfilled, {searching} still searching, {canceled} canceled"
  "{unicode.format_table(rows, [])}\n{totals}"
}

fn timestamp(moment: Moment) -> Text { "{moment}".replace(".000Z", "Z") }
