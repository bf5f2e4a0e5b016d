// Writes the lines of an event file, for the command's tests. A time is written as in "Tue 09:00".

const days: List<(Text, Text)> = [
  ("Mon ", "2027-01-11T"),
  ("Tue ", "2027-01-12T"),
  ("Wed ", "2027-01-13T"),
]

pub fn in_full(at: Str) -> Text {
  var text = "{at}:00Z"
  for (day, date) in days { text = text.replace(day, date) }
  text
}

// Shortens each time in what the command printed.
pub fn in_short(printed: Str) -> Text {
  var text = printed.replace(":00Z", "")
  for (day, date) in days { text = text.replace(date, day) }
  text
}

// A value goes in as it is, so a test can write JSON's escapes in it.
pub fn field(name: Str, value: Str) -> Text { "\"{name}\":\"{value}\"" }

fn list_field(name: Str, values: [Str]) -> Text {
  "\"{name}\":[{values.map(value => "\"{value}\"").join(",")}]"
}

// The fields `start` and `end`.
pub fn span(start: Str, end: Str) -> Text {
  "{field("start", in_full(start))},{field("end", in_full(end))}"
}

fn spans_field(name: Str, spans: [Text]) -> Text {
  "\"{name}\":[{spans.map(each => "\{{each}}").join(",")}]"
}

pub fn parts(spans: [Text]) -> Text { spans_field("parts", spans) }

fn line(at: Str, kind: Str, fields: [Text]) -> Text {
  "\{{field("at", in_full(at))},{field("type", kind)}{fields.map(each => ",{each}").join("")}}\n"
}

pub fn substitute(
  at: Str,
  name: Str,
  available: [Text],
  qualifications: [Str] = ["maths"],
) -> Text {
  line(at, "substitute", [
    field("name", name),
    list_field("qualifications", qualifications),
    spans_field("available", available),
  ])
}

// `when` is a `span` or some `parts`.
pub fn absence(
  at: Str,
  id: Str,
  when: Str,
  needs: [Str] = ["maths"],
  preferred: [Str] = [],
  deadline: Str? = none,
) -> Text {
  var fields: List<Text> = [field("id", id), list_field("needs", needs), when]
  if not preferred.is_empty() { fields.push(list_field("preferred", preferred)) }
  if deadline is some(time) { fields.push(field("deadline", in_full(time))) }
  line(at, "absence", fields)
}

// With no `offer`, the line leaves that field out.
pub fn reply(at: Str, name: Str, choice: Str, id: Str, offer: Int? = none) -> Text {
  var fields: List<Text> = [field("absence", id), field("name", name)]
  if offer is some(number) { fields.push("\"offer\":{number}") }
  line(at, choice, fields)
}

pub fn book(at: Str, name: Str, id: Str) -> Text {
  line(at, "book", [field("absence", id), field("name", name)])
}

pub fn cancel(at: Str, id: Str) -> Text { line(at, "cancel", [field("absence", id)]) }

pub fn tick(at: Str) -> Text { line(at, "tick", []) }
