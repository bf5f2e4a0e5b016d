import server/scenarios { CommandResult, run_command }
import ./event_lines {
  absence, book, cancel, field, in_full, in_short, parts, reply, span, substitute, tick,
}

const monday: [u8] = embed "../examples/monday.jsonl"

fn with_tool(scene: fn()) {
  scenarios.run(main, autostart: false, files: [("monday.jsonl", monday.utf8_lossy())], scene)
}

// What the command printed, with short times. A row is written as in "7b: covered by ann".
data Output { messages: List<Text>, rows: List<Text>, totals: Text }

fn Output.text(self) -> Text { (@messages + @rows + [@totals]).join("\n") }

// Replays the `given` lines and then the events, and leaves out the messages of the `given` ones.
fn output(events: Str, given: Str = "", options: Str = "") -> Output {
  printed = run_command("{options} -m -", input: given + events)
  expect printed.exit_code == 0 and printed.stderr == ""

  // Without -m, it prints just the same table.
  summary = run_command("{options} -", input: given + events).stdout
  expect printed.stdout.ends_with("\n{summary}") and summary.starts_with("ABSENCE")

  messages = in_short(printed.stdout.trim_suffix("\n{summary}")).lines()
  earlier = if given.is_empty() { 0 } else { output(given, options: options).messages.size }
  table_lines = summary.lines()
  Output {
    messages: messages[earlier..].map(message => copy message),
    rows: table_lines[1..table_lines.size - 2].map(row => without_times(row)),
    totals: table_lines[table_lines.size - 1],
  }
}

fn without_times(row: Str) -> Text {
  cells = row.split_text("  ").filter(cell => not cell.is_empty())
  expect cells.size == 4
  "{cells[0]}: {cells[3].trim()}"
}

// What the command says of events that have a bad line.
fn complaint(events: Str) -> Text {
  result = run_command("-", input: events)
  expect result.exit_code == 1 and result.stdout == ""
  result.stderr.trim()
}

// --- Events that several tests start from ---

const morning = span("Mon 09:00", "Mon 12:00")

const mon = span("Mon 08:00", "Mon 18:00")
const tue = span("Tue 08:00", "Tue 18:00")
const wed = span("Wed 08:00", "Wed 18:00")

fn free_on_monday(names: [Str]) -> Text {
  names.map(name => substitute("Mon 06:00", name, [mon])).join("")
}

// 7b, as it's reported when nobody is preferred.
const plain_7b = absence("Mon 07:00", "7b", morning)

// Ann and Bob have been offered 7b, and Dan hasn't yet.
fn two_asked() -> Text {
  free_on_monday(["ann", "bob", "dan"])
    + absence("Mon 06:00", "7b", morning, preferred: ["ann", "bob"])
}

fn ann_holds_7b() -> Text { two_asked() + reply("Mon 06:05", "ann", "accept", "7b") }

// There's nobody else to ask.
fn both_offered() -> Text {
  free_on_monday(["ann", "bob"]) + absence("Mon 06:00", "7b", morning)
}

fn ann_offered_again() -> Text {
  both_offered()
    + reply("Mon 06:01", "bob", "accept", "7b")
    + reply("Mon 06:02", "bob", "back_out", "7b")
}

fn ann_holds_by_offer_2() -> Text {
  ann_offered_again() + reply("Mon 06:03", "ann", "accept", "7b", offer: 2)
}

fn school_day(day: Str) -> Text { span("{day} 08:00", "{day} 16:00") }

const three_days = parts([school_day("Mon"), school_day("Tue"), school_day("Wed")])

// Only Ann is free on all three days.
fn staff_for_three_days() -> Text {
  substitute("Mon 05:00", "ann", [mon, tue, wed])
    + substitute("Mon 05:00", "bob", [mon])
    + substitute("Mon 05:00", "cat", [tue, wed])
}

fn whole_offered() -> Text {
  staff_for_three_days() + absence("Mon 06:00", "7b", three_days)
}

fn ann_holds_whole() -> Text { whole_offered() + reply("Mon 06:05", "ann", "accept", "7b") }

const two_lessons = parts([span("Mon 13:00", "Mon 14:00"), span("Mon 15:00", "Mon 16:00")])

// Unless someone takes 9a whole, it's split at 09:30.
fn two_parts_offered() -> Text {
  free_on_monday(["ann", "bob", "dan"]) + absence("Mon 06:00", "9a", two_lessons)
}

// --- The table and the options ---

test "the example prints who covers what, and what went unfilled" with scenarios {
  summary = """
    ABSENCE     START                 END                   COVER
    7b-maths    2027-01-11T09:00:00Z  2027-01-11T12:00:00Z  covered by bob
    9a-physics  2027-01-11T11:00:00Z  2027-01-11T15:00:00Z  covered by cat
    8c-french   2027-01-11T13:00:00Z  2027-01-11T14:00:00Z  UNFILLED

    2 covered, 1 unfilled, 0 still searching, 0 canceled
    """
  with_tool(() => {
    expect run_command("monday.jsonl") == CommandResult { stdout: "{summary}\n" }
  })
}

test "a row gives its absence's times, whatever has become of it" with scenarios {
  (later, cover) = each(
    (tick("Mon 06:05"), "still searching"),
    (book("Mon 06:05", "ann", "7b"), "covered by ann"),
    (cancel("Mon 06:05", "7b"), "canceled"),
    (tick("Mon 09:00"), "UNFILLED"),
  )
  with_tool(() => {
    expect run_command("-", input: two_asked() + later).stdout.lines()[1]
      == "7b       2027-01-11T09:00:00Z  2027-01-11T12:00:00Z  {cover}"
  })
}

test "parts keep their whole's place among rows that start together" with scenarios {
  events = whole_offered() + absence("Mon 06:10", "9a", school_day("Tue")) + tick("Mon 07:00")
  with_tool(() => {
    expect output(events).rows.map(row => copy row.cut(':').0) == ["7b/1", "7b/2", "9a", "7b/3"]
  })
}

test "the replay stops at the time of the last event" with scenarios {
  with_tool(() => {
    expect output(plain_7b).rows == ["7b: still searching"]
    expect output(plain_7b + tick("Mon 10:00").replace("Z", "+01:00")).rows == ["7b: UNFILLED"]
    expect output(plain_7b + cancel("Mon 08:00", "7b")).rows == ["7b: canceled"]
    expect run_command("-", input: "").stdout.contains("0 covered, 0 unfilled")
  })
}

test "--messages prints what would be sent, and when" with scenarios {
  events = free_on_monday(["ann", "bob"])
    + plain_7b
    + reply("Mon 07:01", "bob", "accept", "7b")
    + reply("Mon 07:02", "ann", "accept", "7b")
    + reply("Mon 07:03", "bob", "back_out", "7b")
    + tick("Mon 12:00")
  expected = """
    Mon 07:00  to ann, 7b offer 1: can you cover it? Reply before Mon 09:00
    Mon 07:00  to bob, 7b offer 1: can you cover it? Reply before Mon 09:00
    Mon 07:01  to bob, 7b offer 1: confirmed
    Mon 07:01  to ann, 7b offer 1: withdrawn, as someone else took it
    Mon 07:02  to ann, 7b offer 1: no longer open, as someone else took it
    Mon 07:03  to bob, 7b offer 1: you've backed out
    Mon 07:03  to the office, 7b: bob has backed out
    Mon 07:03  to ann, 7b offer 2: can you cover it? Reply before Mon 09:00
    Mon 09:00  to ann, 7b offer 2: withdrawn, as its deadline has passed
    Mon 09:00  to the office, 7b: unfilled
    """
  with_tool(() => {
    printed = run_command("--messages -", input: events).stdout
    expect in_short(printed).cut_text("\n\n").0 == expected
  })
}

test "a name can't forge a line of output" with scenarios {
  with_tool(() => {
    printed = run_command("-m -", input: free_on_monday([`ann\nforged`]) + plain_7b).stdout
    expect printed.contains("forged") and not printed.contains("\nforged")
  })
}

test "the options set the waves' size and time" with scenarios {
  events = free_on_monday(["ann", "bob"]) + plain_7b + reply("Mon 07:05", "bob", "accept", "7b")
  with_tool(() => {
    expect output(events).rows == ["7b: covered by bob"]
    expect output(events, options: "--group 1").rows == ["7b: still searching"]
    expect output(events, options: "--group 1 --wave-time 5m").rows == ["7b: covered by bob"]
    expect run_command("--group 0 -").exit_code == 2
    expect run_command("--wave-time 0s -").exit_code == 2
  })
}

// --- Bad lines and files ---

test "a bad line is reported with its number" with scenarios {
  with_tool(() => {
    expect complaint("\nnonsense")
      == "cover: line 2: must be JSON, but has a syntax error at byte 0"
    expect complaint(absence("Mon 07:00", "7b", morning + `,"prefered":[]`))
      == "cover: line 1: prefered isn't allowed here. Did you mean preferred?"
    expect complaint(absence("Mon 07:00", "7b", span("Mon 09:00", "Mon 09:00")))
      == "cover: line 1: an absence must end after it starts"
    expect complaint(substitute("Mon 06:00", "ann", [span("Mon 09:00", "Mon 08:00")]))
      == `cover: line 1: "available[0]": must end after it starts`
    expect complaint(absence("Mon 07:00", "7b", morning, deadline: "Mon 12:01"))
      == "cover: line 1: the deadline is after the absence ends"
    expect complaint(absence("Mon 07:00", "7b", morning, preferred: ["zed"]))
      == "cover: line 1: no substitute is called zed"
    expect complaint(plain_7b + reply("Mon 06:59", "ann", "accept", "7b"))
      == "cover: line 2: the time is before that of an earlier event, 2027-01-11T07:00:00.000Z"
    expect complaint(plain_7b + absence("Mon 07:00", "7b", span("Mon 09:00", "Mon 13:00")))
      == "cover: line 2: a different absence is already called 7b"
    expect complaint(cancel("Mon 08:00", "7b")) == "cover: line 1: no absence is called 7b"
    expect complaint(plain_7b + cancel("Mon 12:00", "7b"))
      == "cover: line 2: 7b is over, so it can't be canceled"
  })
}

test "an absence without parts still needs its start and its end" with scenarios {
  with_tool(() => {
    expect complaint(absence("Mon 07:00", "7b", field("end", in_full("Mon 12:00"))))
      == `cover: line 1: "start": is needed`
    expect complaint(absence("Mon 07:00", "7b", field("start", in_full("Mon 09:00"))))
      == `cover: line 1: "end": is needed`
  })
}

test "parts that are too few, out of order or at odds with the other fields are a bad line"
    with scenarios {
  with_tool(() => {
    for (when, why) in [
      (parts([]), `"parts": must have two or more parts`),
      (parts([mon]), `"parts": must have two or more parts`),
      (parts([mon, mon]), `"parts": must be in order, and not overlap`),
      (parts([tue, mon]), `"parts": must be in order, and not overlap`),
      (
        "{three_days},{field("start", in_full("Mon 08:00"))}",
        "an absence has either parts, or a start and an end",
      ),
      (
        "{three_days},{field("end", in_full("Wed 16:00"))}",
        "an absence has either parts, or a start and an end",
      ),
      (
        "{three_days},{field("deadline", in_full("Mon 08:00").replace(":00Z", ":01Z"))}",
        "the deadline is after the first part starts",
      ),
    ] {
      expect complaint(whole_offered() + absence("Mon 06:01", "8a", when)) == "cover: line 5: {why}"
    }
  })
}

test "a misspelled field in a window of availability isn't blamed on line 1" with scenarios {
  with_tool(() => {
    expect complaint(free_on_monday(["ann"]) + free_on_monday(["bob"]).replace(`"end"`, `"ends"`))
      == `cover: line 2: "available[0]": ends isn't allowed here. Did you mean end?`
  })
}

test "whichever field of the example is misspelled, the error names that line and no other"
    with scenarios {
  lines = monday.utf8_lossy().lines()
  with_tool(() => {
    for index, text in lines {
      for at in 0..text.size {
        if not text.bytes[at..].starts_with(`":`) { continue }
        error = complaint("\n".repeat(index) + text[..at] + "x" + text[at..])
        expect error.starts_with("cover: line {index + 1}: ") and error.count("line ") == 1
      }
    }
  })
}

test "a file that can't be read ends the command with 2" with scenarios {
  with_tool(() => {
    expect run_command("x")
      == CommandResult { exit_code: 2, stderr: "cover: \"x\": no such file or folder\n" }
  })
}

// --- Offers and replies ---

test "waves go out between events, on time" with scenarios {
  start = free_on_monday(["ann", "bob"]) + absence("Mon 07:00", "7b", morning, preferred: ["bob"])
  with_tool(() => {
    expect output(start + reply("Mon 07:09", "ann", "accept", "7b")).rows == ["7b: still searching"]
    expect output(start + reply("Mon 07:10", "ann", "accept", "7b")).rows == ["7b: covered by ann"]
    expect output(
      start + reply("Mon 07:01", "bob", "decline", "7b") + reply("Mon 07:02", "ann", "accept", "7b")
    ).rows == ["7b: covered by ann"]
  })
}

test "an absence that needs nothing goes to anyone who is free for just its time" with scenarios {
  events = substitute("Mon 06:00", "ann", [morning], qualifications: [])
    + absence("Mon 07:00", "7b", morning, needs: [])
    + reply("Mon 07:01", "ann", "accept", "7b")
  with_tool(() => { expect output(events).rows == ["7b: covered by ann"] })
}

test "a decline gives up an open offer, and only a back-out gives up the absence" with scenarios {
  start = free_on_monday(["ann"]) + plain_7b
  held = start + reply("Mon 07:01", "ann", "accept", "7b")
  with_tool(() => {
    expect output(
      start + reply("Mon 07:01", "ann", "decline", "7b") + reply("Mon 07:02", "ann", "accept", "7b")
    ).rows == ["7b: still searching"]
    expect output(held + reply("Mon 07:02", "ann", "decline", "7b")).rows == ["7b: covered by ann"]
    expect output(held + reply("Mon 07:02", "ann", "back_out", "7b")).rows
      == ["7b: still searching"]
  })
}

test "someone who declined an offer that was already withdrawn is asked again" with scenarios {
  later = reply("Mon 06:06", "bob", "decline", "7b") + reply("Mon 06:30", "ann", "back_out", "7b")
  expected = """
    Mon 06:06  to bob, 7b offer 1: no longer open, as someone else took it
    Mon 06:30  to ann, 7b offer 1: you've backed out
    Mon 06:30  to the office, 7b: ann has backed out
    Mon 06:30  to bob, 7b offer 2: can you cover it? Reply before Mon 09:00
    7b: still searching
    0 covered, 0 unfilled, 1 still searching, 0 canceled
    """
  with_tool(() => {
    expect output(later, given: ann_holds_7b()).text() == expected
  })
}

test "a reply with a misspelled name or id is answered only to its sender" with scenarios {
  (name, id) = each(("Ann", "7b"), ("ann", "7B"))
  expected = """
    Mon 07:00  to {name}, {id} offer 1: there's no such offer
    7b: covered by ann
    1 covered, 0 unfilled, 0 still searching, 0 canceled
    """
  with_tool(() => {
    expect output(reply("Mon 07:00", name, "back_out", id), given: ann_holds_7b()).text()
      == expected
  })
}

// --- Offer numbers ---

test "a holder who backs out with no number is told that they're still booked" with scenarios {
  later = reply("Mon 07:00", "ann", "back_out", "7b")
  expected = """
    Mon 07:00  to ann, 7b offer 1: you're confirmed under offer 2, and stay so unless you back out of that one
    7b: covered by ann
    1 covered, 0 unfilled, 0 still searching, 0 canceled
    """
  with_tool(() => {
    expect output(later, given: ann_holds_by_offer_2()).text() == expected
  })
}

test "a holder who was given their right number can back out by it, and hold it no longer"
    with scenarios {
  earlier = ann_holds_by_offer_2() + reply("Mon 07:00", "ann", "back_out", "7b")
  later = reply("Mon 07:01", "ann", "back_out", "7b", offer: 2)
    + reply("Mon 07:02", "ann", "back_out", "7b", offer: 1)
    + tick("Mon 09:00")
  expected = """
    Mon 07:01  to ann, 7b offer 2: you've backed out
    Mon 07:01  to the office, 7b: ann has backed out
    Mon 07:02  to ann, 7b offer 1: a newer offer has replaced this one
    Mon 09:00  to the office, 7b: unfilled
    7b: UNFILLED
    0 covered, 1 unfilled, 0 still searching, 0 canceled
    """
  with_tool(() => { expect output(later, given: earlier).text() == expected })
}

test "any reply with a wrong number tells the holder the right one, and tells nobody else"
    with scenarios {
  later = reply("Mon 07:00", "ann", "decline", "7b", offer: 1)
    + reply("Mon 07:01", "ann", "accept", "7b", offer: 1)
    + reply("Mon 07:02", "ann", "back_out", "7b", offer: 3)
    + reply("Mon 07:03", "bob", "back_out", "7b", offer: 3)
  expected = """
    Mon 07:00  to ann, 7b offer 1: you're confirmed under offer 2, and stay so unless you back out of that one
    Mon 07:01  to ann, 7b offer 1: you're confirmed under offer 2, and stay so unless you back out of that one
    Mon 07:02  to ann, 7b offer 3: you're confirmed under offer 2, and stay so unless you back out of that one
    Mon 07:03  to bob, 7b offer 3: there's no such offer
    7b: covered by ann
    1 covered, 0 unfilled, 0 still searching, 0 canceled
    """
  with_tool(() => {
    expect output(later, given: ann_holds_by_offer_2()).text() == expected
  })
}

test "a holder who backs out of both offers at once isn't told that they're still booked"
    with scenarios {
  (first, second) = each((1, 2), (2, 1))
  later = reply("Mon 07:00", "ann", "back_out", "7b", offer: first)
    + reply("Mon 07:00", "ann", "back_out", "7b", offer: second)
  expected = """
    Mon 07:00  to ann, 7b offer 1: a newer offer has replaced this one
    Mon 07:00  to ann, 7b offer 2: you've backed out
    Mon 07:00  to the office, 7b: ann has backed out
    7b: still searching
    0 covered, 0 unfilled, 1 still searching, 0 canceled
    """
  with_tool(() => {
    expect output(later, given: ann_holds_by_offer_2()).text() == expected
  })
}

test "backing out of an old offer leaves the new one open" with scenarios {
  later = reply("Mon 06:03", "ann", "back_out", "7b", offer: 1)
    + reply("Mon 06:04", "ann", "accept", "7b", offer: 2)
  expected = """
    Mon 06:03  to ann, 7b offer 1: a newer offer has replaced this one
    Mon 06:04  to ann, 7b offer 2: confirmed
    7b: covered by ann
    1 covered, 0 unfilled, 0 still searching, 0 canceled
    """
  with_tool(() => {
    expect output(later, given: ann_offered_again()).text() == expected
  })
}

// --- Lines at one instant ---

test "at one instant, what's due goes first, then the other events, and then the replies"
    with scenarios {
  start = free_on_monday(["ann"]) + plain_7b
  leaves = substitute("Mon 07:01", "ann", [])
  with_tool(() => {
    expect output(start + reply("Mon 07:01", "ann", "accept", "7b") + leaves).rows
      == ["7b: still searching"]
    expect output(start + reply("Mon 08:59", "ann", "accept", "7b")).rows == ["7b: covered by ann"]
    expect output(start + reply("Mon 09:00", "ann", "accept", "7b")).rows == ["7b: UNFILLED"]

    canceled = output(start + cancel("Mon 09:00", "7b"))
    expect canceled.messages.has("Mon 09:00  to the office, 7b: unfilled")
    expect canceled.rows == ["7b: canceled"] and canceled.totals.ends_with("1 canceled")
  })
}

test "replies at the same time compete, even with another event between them" with scenarios {
  start = free_on_monday(["ann", "bob"]) + plain_7b
  bob_accepts = start + reply("Mon 07:01", "bob", "accept", "7b") + tick("Mon 07:01")
  with_tool(() => {
    expect output(bob_accepts + reply("Mon 07:01", "ann", "accept", "7b")).rows
      == ["7b: covered by ann"]
    expect output(bob_accepts + reply("Mon 07:02", "ann", "accept", "7b")).rows
      == ["7b: covered by bob"]
  })
}

test "ties are settled one absence at a time, even if another pairing would cover more"
    with scenarios {
  earlier = substitute("Mon 06:00", "ann", [mon], ["maths", "art"])
    + free_on_monday(["bob", "dan"])
    + absence("Mon 06:00", "8c", morning, needs: ["maths", "art"])
    + absence("Mon 06:00", "7b", morning, preferred: ["ann", "bob"])
  later = reply("Mon 06:05", "ann", "accept", "8c")
    + reply("Mon 06:05", "ann", "accept", "7b")
    + reply("Mon 06:05", "bob", "accept", "7b")
    + tick("Mon 09:00")
  expected = """
    Mon 06:05  to ann, 7b offer 1: confirmed
    Mon 06:05  to bob, 7b offer 1: withdrawn, as someone else took it
    Mon 06:05  to bob, 7b offer 1: no longer open, as someone else took it
    Mon 06:05  to ann, 8c offer 1: no longer open, as you were booked for another absence at that time
    Mon 09:00  to the office, 8c: unfilled
    8c: UNFILLED
    7b: covered by ann
    1 covered, 1 unfilled, 0 still searching, 0 canceled
    """
  with_tool(() => { expect output(later, given: earlier).text() == expected })
}

test "a search that begins again goes behind the others that are due at its instant"
    with scenarios {
  earlier = two_asked()
    + absence("Mon 06:00", "8c", span("Mon 13:00", "Mon 14:00"), deadline: "Mon 09:00")
    + reply("Mon 06:05", "ann", "accept", "7b")
    + reply("Mon 06:06", "ann", "back_out", "7b")
  expected = """
    Mon 06:16  to dan, 7b offer 1: can you cover it? Reply before Mon 09:00
    Mon 09:00  to ann, 8c offer 1: withdrawn, as its deadline has passed
    Mon 09:00  to bob, 8c offer 1: withdrawn, as its deadline has passed
    Mon 09:00  to dan, 8c offer 1: withdrawn, as its deadline has passed
    Mon 09:00  to the office, 8c: unfilled
    Mon 09:00  to bob, 7b offer 2: withdrawn, as its deadline has passed
    Mon 09:00  to dan, 7b offer 1: withdrawn, as its deadline has passed
    Mon 09:00  to the office, 7b: unfilled
    7b: UNFILLED
    8c: UNFILLED
    0 covered, 2 unfilled, 0 still searching, 0 canceled
    """
  with_tool(() => {
    expect output(tick("Mon 09:00"), given: earlier).text() == expected
  })
}

test "a booking beats an acceptance at its instant" with scenarios {
  later = reply("Mon 06:05", "ann", "accept", "7b") + book("Mon 06:05", "dan", "7b")
  expected = """
    Mon 06:05  to dan, 7b offer 1: confirmed
    Mon 06:05  to ann, 7b offer 1: withdrawn, as someone else took it
    Mon 06:05  to bob, 7b offer 1: withdrawn, as someone else took it
    Mon 06:05  to ann, 7b offer 1: no longer open, as someone else took it
    7b: covered by dan
    1 covered, 0 unfilled, 0 still searching, 0 canceled
    """
  with_tool(() => { expect output(later, given: two_asked()).text() == expected })
}

test "a back-out is settled before a booking on a later line of its instant" with scenarios {
  name = each("ann", "bob")
  later = reply("Mon 09:20", "ann", "back_out", "7b") + book("Mon 09:20", name, "7b")
  expected = """
    Mon 09:20  to ann, 7b offer 1: you've backed out
    Mon 09:20  to the office, 7b: ann has backed out
    Mon 09:20  to the office, 7b: unfilled
    Mon 09:20  to {name}, 7b offer 2: confirmed
    7b: covered by {name}
    1 covered, 0 unfilled, 0 still searching, 0 canceled
    """
  with_tool(() => {
    expect output(later, given: ann_holds_7b()).text() == expected
  })
}

test "a back-out frees its sender for a booking on the next line, and its offers go first"
    with scenarios {
  earlier = two_asked()
    + absence("Mon 06:00", "8c", span("Mon 11:00", "Mon 14:00"), preferred: ["dan"])
    + reply("Mon 06:05", "dan", "accept", "8c")
    + tick("Mon 09:00")
  later = reply("Mon 09:20", "dan", "back_out", "8c") + book("Mon 09:20", "dan", "7b")
  expected = """
    Mon 09:20  to dan, 8c offer 1: you've backed out
    Mon 09:20  to the office, 8c: dan has backed out
    Mon 09:20  to ann, 8c offer 1: can you cover it? Reply before Mon 11:00
    Mon 09:20  to bob, 8c offer 1: can you cover it? Reply before Mon 11:00
    Mon 09:20  to dan, 7b offer 1: confirmed
    7b: covered by dan
    8c: still searching
    1 covered, 0 unfilled, 1 still searching, 0 canceled
    """
  with_tool(() => { expect output(later, given: earlier).text() == expected })
}

test "a back-out comes after a booking on an earlier line of its instant" with scenarios {
  ann_leaves = reply("Mon 09:20", "ann", "back_out", "7b")
  later = book("Mon 09:20", "dan", "7b") + reply("Mon 09:20", "dan", "back_out", "7b", offer: 2)
  expected = """
    Mon 09:20  to dan, 7b offer 2: confirmed
    Mon 09:20  to dan, 7b offer 2: you've backed out
    Mon 09:20  to the office, 7b: dan has backed out
    Mon 09:20  to the office, 7b: unfilled
    7b: UNFILLED
    0 covered, 1 unfilled, 0 still searching, 0 canceled
    """
  with_tool(() => {
    expect complaint(ann_holds_7b() + book("Mon 09:20", "bob", "7b") + ann_leaves)
      == "cover: line 6: bob can't be booked for 7b, as ann holds it"
    expect output(later, given: two_asked() + tick("Mon 09:00")).text() == expected
  })
}

// --- Repeated reports ---

test "a repeated report must match exactly, even in the order of its needs" with scenarios {
  preferred: List<Str> = ["ann", "bob"]
  with_deadline = absence("Mon 06:05", "7b", morning, ["maths"], preferred, deadline: "Mon 09:00")
  first = absence("Mon 06:00", "7b", morning, ["maths", "art"], preferred)
  reordered = absence("Mon 06:05", "7b", morning, ["art", "maths"], preferred)
  expected = "cover: line 5: a different absence is already called 7b"
  with_tool(() => {
    expect complaint(two_asked() + with_deadline) == expected
    expect complaint(free_on_monday(["ann", "bob", "dan"]) + first + reordered) == expected
  })
}

test "a repeated report is silent until it's canceled, and a new id starts a new search"
    with scenarios {
  earlier = both_offered() + reply("Mon 06:01", "bob", "accept", "7b")
  later = absence("Mon 06:02", "7b", morning)
    + cancel("Mon 06:05", "7b")
    + absence("Mon 06:05", "7b", morning)
    + cancel("Mon 06:05", "7b")
    + absence("Mon 06:06", "7b-again", morning)
  expected = """
    Mon 06:05  to bob, 7b offer 1: withdrawn, as the absence was canceled
    Mon 06:05  to the office, 7b: reported again, but it stays canceled. If it's needed, report it under a new id
    Mon 06:06  to ann, 7b-again offer 1: can you cover it? Reply before Mon 09:00
    Mon 06:06  to bob, 7b-again offer 1: can you cover it? Reply before Mon 09:00
    7b: canceled
    7b-again: still searching
    0 covered, 0 unfilled, 1 still searching, 1 canceled
    """
  with_tool(() => { expect output(later, given: earlier).text() == expected })
}

test "the office is told each time that it reports a canceled absence, even after its end"
    with scenarios {
  earlier = both_offered() + cancel("Mon 06:05", "7b")
  later = absence("Mon 07:00", "7b", morning) + absence("Mon 13:00", "7b", morning)
  expected = """
    Mon 07:00  to the office, 7b: reported again, but it stays canceled. If it's needed, report it under a new id
    Mon 13:00  to the office, 7b: reported again, but it stays canceled. If it's needed, report it under a new id
    7b: canceled
    0 covered, 0 unfilled, 0 still searching, 1 canceled
    """
  with_tool(() => { expect output(later, given: earlier).text() == expected })
}

// --- Absences in parts ---

test "a whole is offered to those who are free for every part, and has a row for each"
    with scenarios {
  expected = """
    Mon 06:00  to ann, 7b offer 1: can you cover it? Reply before Mon 07:00

    ABSENCE  START                 END                   COVER
    7b/1     Mon 08:00  Mon 16:00  still searching
    7b/2     Tue 08:00  Tue 16:00  still searching
    7b/3     Wed 08:00  Wed 16:00  still searching

    0 covered, 0 unfilled, 3 still searching, 0 canceled
    """
  with_tool(() => {
    expect in_short(run_command("-m -", input: whole_offered()).stdout) == "{expected}\n"
  })
}

test "the holder of a whole may take other work between its parts" with scenarios {
  later = absence("Mon 06:10", "club", span("Mon 16:00", "Mon 18:00"))
    + absence("Mon 06:10", "9a", span("Tue 09:00", "Tue 10:00"))
    + reply("Mon 06:15", "ann", "accept", "club")
  expected = """
    Mon 06:10  to bob, club offer 1: can you cover it? Reply before Mon 16:00
    Mon 06:10  to ann, club offer 1: can you cover it? Reply before Mon 16:00
    Mon 06:10  to cat, 9a offer 1: can you cover it? Reply before Tue 09:00
    Mon 06:15  to ann, club offer 1: confirmed
    Mon 06:15  to bob, club offer 1: withdrawn, as someone else took it
    7b/1: covered by ann
    club: covered by ann
    7b/2: covered by ann
    9a: still searching
    7b/3: covered by ann
    4 covered, 0 unfilled, 1 still searching, 0 canceled
    """
  with_tool(() => {
    expect output(later, given: ann_holds_whole()).text() == expected
  })
}

test "a part's id is taken from the report on, and it can't be canceled before a split"
    with scenarios {
  with_tool(() => {
    expect complaint(whole_offered() + cancel("Mon 06:01", "7b/2"))
      == "cover: line 5: 7b/2 can't be canceled by itself, as its absence hasn't been split"
    expect complaint(whole_offered() + absence("Mon 06:01", "7b/2", school_day("Tue")))
      == "cover: line 5: a different absence is already called 7b/2"
    expect complaint(whole_offered() + absence("Mon 06:01", "7b/2", three_days))
      == "cover: line 5: a different absence is already called 7b/2"
    expect complaint(
      staff_for_three_days()
        + absence("Mon 05:00", "7b/3", school_day("Wed"))
        + absence("Mon 06:00", "7b", three_days)
    ) == "cover: line 5: a different absence is already called 7b/3"
  })
}

test "a whole is split at its deadline, and each part is then an ordinary absence" with scenarios {
  later = reply("Mon 07:01", "ann", "accept", "7b")
    + reply("Mon 07:05", "bob", "accept", "7b/1")
    + reply("Mon 07:05", "cat", "accept", "7b/2")
    + tick("Wed 08:00")
  expected = """
    Mon 07:00  to ann, 7b offer 1: withdrawn, as it was split into parts
    Mon 07:00  to the office, 7b: split into parts
    Mon 07:00  to ann, 7b/1 offer 1: can you cover it? Reply before Mon 08:00
    Mon 07:00  to bob, 7b/1 offer 1: can you cover it? Reply before Mon 08:00
    Mon 07:00  to ann, 7b/2 offer 1: can you cover it? Reply before Tue 08:00
    Mon 07:00  to cat, 7b/2 offer 1: can you cover it? Reply before Tue 08:00
    Mon 07:00  to ann, 7b/3 offer 1: can you cover it? Reply before Wed 08:00
    Mon 07:00  to cat, 7b/3 offer 1: can you cover it? Reply before Wed 08:00
    Mon 07:01  to ann, 7b offer 1: no longer open, as it was split into parts
    Mon 07:05  to bob, 7b/1 offer 1: confirmed
    Mon 07:05  to ann, 7b/1 offer 1: withdrawn, as someone else took it
    Mon 07:05  to cat, 7b/2 offer 1: confirmed
    Mon 07:05  to ann, 7b/2 offer 1: withdrawn, as someone else took it
    Wed 08:00  to ann, 7b/3 offer 1: withdrawn, as its deadline has passed
    Wed 08:00  to cat, 7b/3 offer 1: withdrawn, as its deadline has passed
    Wed 08:00  to the office, 7b/3: unfilled
    7b/1: covered by bob
    7b/2: covered by cat
    7b/3: UNFILLED
    2 covered, 1 unfilled, 0 still searching, 0 canceled
    """
  with_tool(() => {
    expect output(later, given: whole_offered()).text() == expected
  })
}

test "a whole is split as soon as nobody is left to reply" with scenarios {
  later = reply("Mon 06:05", "ann", "decline", "7b")
    + reply("Mon 06:10", "ann", "accept", "7b/2")
    + reply("Mon 06:10", "ann", "accept", "7b/3")
    + reply("Mon 06:15", "ann", "back_out", "7b")
  expected = """
    Mon 06:05  to ann, 7b offer 1: you've declined
    Mon 06:05  to the office, 7b: split into parts
    Mon 06:05  to ann, 7b/1 offer 1: can you cover it? Reply before Mon 08:00
    Mon 06:05  to bob, 7b/1 offer 1: can you cover it? Reply before Mon 08:00
    Mon 06:05  to ann, 7b/2 offer 1: can you cover it? Reply before Tue 08:00
    Mon 06:05  to cat, 7b/2 offer 1: can you cover it? Reply before Tue 08:00
    Mon 06:05  to ann, 7b/3 offer 1: can you cover it? Reply before Wed 08:00
    Mon 06:05  to cat, 7b/3 offer 1: can you cover it? Reply before Wed 08:00
    Mon 06:10  to ann, 7b/2 offer 1: confirmed
    Mon 06:10  to cat, 7b/2 offer 1: withdrawn, as someone else took it
    Mon 06:10  to ann, 7b/3 offer 1: confirmed
    Mon 06:10  to cat, 7b/3 offer 1: withdrawn, as someone else took it
    Mon 06:15  to ann, 7b offer 1: you're confirmed for 7b/2, 7b/3, and this reply changes nothing
    7b/1: still searching
    7b/2: covered by ann
    7b/3: covered by ann
    2 covered, 0 unfilled, 1 still searching, 0 canceled
    """
  with_tool(() => {
    expect output(later, given: whole_offered()).text() == expected
  })
}

test "backing out of a whole partway splits it, and its holder keeps the ended parts"
    with scenarios {
  later = reply("Tue 07:00", "ann", "back_out", "7b/2")
    + reply("Tue 09:00", "ann", "back_out", "7b")
    + reply("Tue 09:05", "cat", "accept", "7b/3")
  expected = """
    Tue 07:00  to ann, 7b/2 offer 1: you're confirmed for 7b, and this reply changes nothing
    Tue 09:00  to ann, 7b offer 1: you've backed out
    Tue 09:00  to the office, 7b: ann has backed out
    Tue 09:00  to the office, 7b: split into parts
    Tue 09:00  to the office, 7b/2: unfilled
    Tue 09:00  to cat, 7b/3 offer 1: can you cover it? Reply before Wed 08:00
    Tue 09:00  to ann, 7b/3 offer 1: can you cover it? Reply before Wed 08:00
    Tue 09:05  to cat, 7b/3 offer 1: confirmed
    Tue 09:05  to ann, 7b/3 offer 1: withdrawn, as someone else took it
    7b/1: covered by ann
    7b/2: UNFILLED
    7b/3: covered by cat
    2 covered, 1 unfilled, 0 still searching, 0 canceled
    """
  with_tool(() => {
    expect output(later, given: ann_holds_whole()).text() == expected
  })
}

test "a canceled whole's holder keeps the parts that have ended" with scenarios {
  later = cancel("Tue 16:00", "7b") + absence("Tue 17:00", "7b", three_days)
  expected = """
    Tue 16:00  to ann, 7b offer 1: withdrawn, as the absence was canceled
    Tue 17:00  to the office, 7b: reported again, but it stays canceled. If it's needed, report it under a new id
    7b/1: covered by ann
    7b/2: covered by ann
    7b/3: canceled
    2 covered, 0 unfilled, 0 still searching, 1 canceled
    """
  with_tool(() => {
    expect output(later, given: ann_holds_whole()).text() == expected
  })
}

test "after a split, a part can be canceled by itself or with its whole" with scenarios {
  earlier = whole_offered()
    + reply("Mon 06:05", "ann", "decline", "7b")
    + reply("Mon 06:10", "bob", "accept", "7b/1")
    + reply("Mon 06:10", "cat", "accept", "7b/2")
  later =
    cancel("Mon 06:20", "7b/3") + absence("Mon 06:30", "7b", three_days) + cancel("Mon 17:00", "7b")
  expected = """
    Mon 06:20  to ann, 7b/3 offer 1: withdrawn, as the absence was canceled
    Mon 06:20  to cat, 7b/3 offer 1: withdrawn, as the absence was canceled
    Mon 06:30  to the office, 7b/3: reported again, but it stays canceled. If it's needed, report it under a new id
    Mon 17:00  to cat, 7b/2 offer 1: withdrawn, as the absence was canceled
    7b/1: covered by bob
    7b/2: canceled
    7b/3: canceled
    1 covered, 0 unfilled, 0 still searching, 2 canceled
    """
  with_tool(() => { expect output(later, given: earlier).text() == expected })
}

test "canceling every part doesn't cancel the whole" with scenarios {
  earlier = two_parts_offered() + cancel("Mon 10:00", "9a/1") + cancel("Mon 10:00", "9a/2")
  expected = """
    Mon 11:00  to the office, 9a/1: reported again, but it stays canceled. If it's needed, report it under a new id
    Mon 11:00  to the office, 9a/2: reported again, but it stays canceled. If it's needed, report it under a new id
    9a/1: canceled
    9a/2: canceled
    0 covered, 0 unfilled, 0 still searching, 2 canceled
    """
  with_tool(() => {
    expect output(absence("Mon 11:00", "9a", two_lessons), given: earlier).text() == expected
  })
}

// --- Bookings ---

test "booking someone who wasn't asked confirms them, and stops the waves" with scenarios {
  expected = """
    Mon 06:05  to dan, 7b offer 1: confirmed
    Mon 06:05  to ann, 7b offer 1: withdrawn, as someone else took it
    Mon 06:05  to bob, 7b offer 1: withdrawn, as someone else took it
    7b: covered by dan
    1 covered, 0 unfilled, 0 still searching, 0 canceled
    """
  with_tool(() => {
    expect output(book("Mon 06:05", "dan", "7b") + tick("Mon 09:00"), given: two_asked()).text()
      == expected
  })
}

test "a booking takes its person's open offer, and a repeat of it is silent" with scenarios {
  later = book("Mon 06:05", "ann", "7b")
    + reply("Mon 06:06", "ann", "accept", "7b")
    + book("Mon 06:07", "ann", "7b")
    + book("Mon 13:00", "ann", "7b")
  expected = """
    Mon 06:05  to ann, 7b offer 1: confirmed
    Mon 06:05  to bob, 7b offer 1: withdrawn, as someone else took it
    Mon 06:06  to ann, 7b offer 1: you're confirmed, and stay so unless you back out
    7b: covered by ann
    1 covered, 0 unfilled, 0 still searching, 0 canceled
    """
  with_tool(() => { expect output(later, given: two_asked()).text() == expected })
}

test "an unfilled absence can be booked after it has begun" with scenarios {
  expected = """
    Mon 09:20  to bob, 7b offer 2: confirmed
    7b: covered by bob
    1 covered, 0 unfilled, 0 still searching, 0 canceled
    """
  with_tool(() => {
    expect output(two_asked() + tick("Mon 09:00")).messages
      .has("Mon 09:00  to the office, 7b: unfilled")
    expect output(book("Mon 09:20", "bob", "7b"), given: two_asked() + tick("Mon 09:00")).text()
      == expected
  })
}

test "the office hears again that it's unfilled if someone who was booked late backs out"
    with scenarios {
  expected = """
    Mon 09:30  to bob, 7b offer 2: you've backed out
    Mon 09:30  to the office, 7b: bob has backed out
    Mon 09:30  to the office, 7b: unfilled
    7b: UNFILLED
    0 covered, 1 unfilled, 0 still searching, 0 canceled
    """
  with_tool(() => {
    expect output(
      reply("Mon 09:30", "bob", "back_out", "7b", offer: 2),
      given: two_asked() + book("Mon 09:20", "bob", "7b"),
    ).text() == expected
  })
}

test "someone who declined can be booked, and is told if it's canceled" with scenarios {
  earlier = two_asked() + reply("Mon 06:02", "ann", "decline", "7b")
  expected = """
    Mon 06:05  to ann, 7b offer 2: confirmed
    Mon 06:05  to bob, 7b offer 1: withdrawn, as someone else took it
    Mon 06:20  to ann, 7b offer 2: withdrawn, as the absence was canceled
    7b: canceled
    0 covered, 0 unfilled, 0 still searching, 1 canceled
    """
  with_tool(() => {
    expect output(book("Mon 06:05", "ann", "7b") + cancel("Mon 06:20", "7b"), given: earlier).text()
      == expected
  })
}

test "a booking that's sent again after a back-out books again" with scenarios {
  later = reply("Mon 06:10", "dan", "back_out", "7b") + book("Mon 06:11", "dan", "7b")
  expected = """
    Mon 06:10  to dan, 7b offer 1: you've backed out
    Mon 06:10  to the office, 7b: dan has backed out
    Mon 06:10  to ann, 7b offer 2: can you cover it? Reply before Mon 09:00
    Mon 06:10  to bob, 7b offer 2: can you cover it? Reply before Mon 09:00
    Mon 06:11  to dan, 7b offer 2: confirmed
    Mon 06:11  to ann, 7b offer 2: withdrawn, as someone else took it
    Mon 06:11  to bob, 7b offer 2: withdrawn, as someone else took it
    7b: covered by dan
    1 covered, 0 unfilled, 0 still searching, 0 canceled
    """
  with_tool(() => {
    expect output(later, given: two_asked() + book("Mon 06:05", "dan", "7b")).text() == expected
  })
}

test "booking a whole covers each of its parts" with scenarios {
  expected = """
    Mon 06:05  to dan, 9a offer 1: confirmed
    Mon 06:05  to ann, 9a offer 1: withdrawn, as someone else took it
    Mon 06:05  to bob, 9a offer 1: withdrawn, as someone else took it
    9a/1: covered by dan
    9a/2: covered by dan
    2 covered, 0 unfilled, 0 still searching, 0 canceled
    """
  with_tool(() => {
    expect output(book("Mon 06:05", "dan", "9a"), given: two_parts_offered()).text() == expected
  })
}

test "booking a part after the split leaves the other parts alone" with scenarios {
  expected = """
    Mon 10:00  to dan, 9a/2 offer 1: confirmed
    Mon 10:00  to ann, 9a/2 offer 1: withdrawn, as someone else took it
    Mon 10:00  to bob, 9a/2 offer 1: withdrawn, as someone else took it
    9a/1: still searching
    9a/2: covered by dan
    1 covered, 0 unfilled, 1 still searching, 0 canceled
    """
  with_tool(() => {
    expect output(two_parts_offered() + tick("Mon 10:00")).messages
      .has("Mon 09:30  to the office, 9a: split into parts")
    expect output(book("Mon 10:00", "dan", "9a/2"), given: two_parts_offered() + tick("Mon 10:00"))
        .text()
      == expected
  })
}

test "a booking that can't be made is a bad line, with the reason" with scenarios {
  art = absence("Mon 06:00", "8a", morning, needs: ["art"])
  with_tool(() => {
    for (later, why) in [
      (book("Mon 06:05", "zed", "7b"), "line 5: no substitute is called zed"),
      (book("Mon 06:05", "dan", "8c"), "line 5: no absence is called 8c"),
      (book("Mon 12:00", "dan", "7b"), "line 5: dan can't be booked for 7b, as it's over"),
      (
        cancel("Mon 06:05", "7b") + book("Mon 06:06", "dan", "7b"),
        "line 6: dan can't be booked for 7b, as it was canceled",
      ),
      (
        book("Mon 06:05", "ann", "7b") + book("Mon 06:06", "dan", "7b"),
        "line 6: dan can't be booked for 7b, as ann holds it",
      ),
      (
        art + book("Mon 06:05", "dan", "8a"),
        "line 6: dan can't be booked for 8a, as they're not qualified for it",
      ),
    ] {
      expect complaint(two_asked() + later) == "cover: {why}"
    }

    expect complaint(two_parts_offered() + book("Mon 09:29", "dan", "9a/2"))
      == "cover: line 5: dan can't be booked for 9a/2, as its absence hasn't been split"
    expect complaint(two_parts_offered() + book("Mon 09:30", "dan", "9a"))
      == "cover: line 5: dan can't be booked for 9a, as it was split into parts"
  })
}

// --- Warnings about holders ---

test "the office is warned when a holder leaves early, and not of time that has passed"
    with scenarios {
  later = substitute("Mon 09:30", "ann", [span("Mon 09:30", "Mon 18:00")])
    + substitute("Mon 10:00", "ann", [span("Mon 10:00", "Mon 10:30")])
    + substitute("Mon 10:15", "ann", [span("Mon 10:15", "Mon 10:30")])
  expected = """
    Mon 10:00  to the office, 7b: ann still holds it, but is not available at that time
    7b: covered by ann
    1 covered, 0 unfilled, 0 still searching, 0 canceled
    """
  with_tool(() => {
    expect output(later, given: ann_holds_7b()).text() == expected
  })
}

test "warnings about a whole's holder ignore the parts that have ended" with scenarios {
  later = substitute("Mon 19:00", "ann", [tue, wed]) + substitute("Mon 20:00", "ann", [tue])
  expected = """
    Mon 20:00  to the office, 7b: ann still holds it, but is not available at that time
    7b/1: covered by ann
    7b/2: covered by ann
    7b/3: covered by ann
    3 covered, 0 unfilled, 0 still searching, 0 canceled
    """
  with_tool(() => {
    expect output(later, given: ann_holds_whole()).text() == expected
  })
}

test "each line that takes more of a whole's time away brings one warning" with scenarios {
  lessons = [13, 15, 17].map(hour => span("Mon {hour}:00", "Mon {hour + 1}:00"))
  earlier = free_on_monday(["ann", "bob", "dan"])
    + absence("Mon 06:00", "9a", parts(lessons))
    + reply("Mon 06:05", "dan", "accept", "9a")
  later = substitute("Mon 07:00", "dan", [span("Mon 14:00", "Mon 18:00")])
    + substitute("Mon 08:00", "dan", [span("Mon 08:00", "Mon 12:00")])
    + substitute("Mon 08:30", "dan", [span("Mon 08:00", "Mon 12:00")])
    + substitute("Mon 09:00", "dan", [span("Mon 08:00", "Mon 14:00")])
  expected = """
    Mon 07:00  to the office, 9a: dan still holds it, but is not available at that time
    Mon 08:00  to the office, 9a: dan still holds it, but is not available at that time
    9a/1: covered by dan
    9a/2: covered by dan
    9a/3: covered by dan
    3 covered, 0 unfilled, 0 still searching, 0 canceled
    """
  with_tool(() => { expect output(later, given: earlier).text() == expected })
}

test "a holder who loses both qualification and time brings both warnings for each part"
    with scenarios {
  earlier = two_parts_offered()
    + reply("Mon 10:00", "dan", "accept", "9a/1")
    + reply("Mon 10:00", "dan", "accept", "9a/2")
  later = substitute("Mon 11:00", "dan", [span("Mon 08:00", "Mon 12:00")], qualifications: [])
  expected = """
    Mon 11:00  to the office, 9a/1: dan still holds it, but is not qualified for it
    Mon 11:00  to the office, 9a/1: dan still holds it, but is not available at that time
    Mon 11:00  to the office, 9a/2: dan still holds it, but is not qualified for it
    Mon 11:00  to the office, 9a/2: dan still holds it, but is not available at that time
    9a/1: covered by dan
    9a/2: covered by dan
    2 covered, 0 unfilled, 0 still searching, 0 canceled
    """
  with_tool(() => { expect output(later, given: earlier).text() == expected })
}
