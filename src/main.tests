import server/scenarios { CommandResult, run_command }

const monday: [u8] = embed "../examples/monday.jsonl"

fn with_tool(scene: fn()) {
  scenarios.run(main, autostart: false, files: [("monday.jsonl", monday.utf8_lossy())], scene)
}

// A line for an event at a time such as 07:00.
fn line(at: Str, kind: Str, fields: Str) -> Text {
  "\{\"at\":\"2027-01-11T{at}:00Z\",\"type\":\"{kind}\",{fields}}\n"
}

const morning = `"start":"2027-01-11T09:00:00Z","end":"2027-01-11T12:00:00Z"`

fn substitute(name: Str) -> Text {
  line(
    "06:00",
    "substitute",
    "\"name\":\"{name}\",\"qualifications\":[],\"available\":[\{{morning}}]",
  )
}

fn absence(more: Str = "") -> Text {
  line("07:00", "absence", "\"id\":\"7b\",\"needs\":[],{morning}{more}")
}

fn reply(at: Str, choice: Str, name: Str) -> Text {
  line(at, choice, "\"absence\":\"7b\",\"name\":\"{name}\"")
}

// What the summary says about the one absence in these events.
fn outcome(events: Str, options: Str = "") -> Text {
  result = run_command("{options} -", input: events)
  expect result.exit_code == 0 and result.stderr == ""
  result.stdout.lines()[1].trim_prefix("7b       2027-01-11T09:00:00Z  2027-01-11T12:00:00Z  ")
}

fn refusal(events: Str) -> Text {
  result = run_command("-", input: events)
  expect result.exit_code == 1 and result.stdout == ""
  result.stderr.trim()
}

test "the example prints who covers what, and what went unfilled" with scenarios {
  summary = """
    ABSENCE     START                 END                   COVER
    7b-maths    2027-01-11T09:00:00Z  2027-01-11T12:00:00Z  covered by bob
    9a-physics  2027-01-11T11:00:00Z  2027-01-11T15:00:00Z  covered by cat
    8c-french   2027-01-11T13:00:00Z  2027-01-11T14:00:00Z  UNFILLED

    2 covered, 1 unfilled, 0 still searching, 0 canceled
    """
  with_tool(() => {
    expect run_command("monday.jsonl") == CommandResult { stdout: "{summary}\n" }
  })
}

test "the replay stops at the time of the last event" with scenarios {
  with_tool(() => {
    expect outcome(absence()) == "still searching"
    expect outcome(absence() + `{"at":"2027-01-11T10:00:00+01:00","type":"tick"}`) == "UNFILLED"
    expect outcome(absence() + line("08:00", "cancel", `"absence":"7b"`)) == "canceled"
    expect run_command("-", input: "").stdout.contains("0 covered, 0 unfilled")
  })
}

test "replies at the same time compete, even with another event between them" with scenarios {
  start = substitute("ann") + substitute("bob") + absence()
  bob_accepts =
    start + reply("07:01", "accept", "bob") + `{"at":"2027-01-11T07:01:00Z","type":"tick"}` + "\n"
  with_tool(() => {
    expect outcome(bob_accepts + reply("07:01", "accept", "ann")) == "covered by ann"
    expect outcome(bob_accepts + reply("07:02", "accept", "ann")) == "covered by bob"
  })
}

test "waves go out between events, on time" with scenarios {
  start = substitute("ann") + substitute("bob") + absence(`,"preferred":["bob"]`)
  with_tool(() => {
    expect outcome(start + reply("07:09", "accept", "ann")) == "still searching"
    expect outcome(start + reply("07:10", "accept", "ann")) == "covered by ann"
    expect outcome(start + reply("07:01", "decline", "bob") + reply("07:02", "accept", "ann"))
      == "covered by ann"
  })
}

test "at one instant, what's due goes first, then the other events, and then the replies"
    with scenarios {
  start = substitute("ann") + absence()
  leaves = line("07:01", "substitute", `"name":"ann","qualifications":[],"available":[]`)
  with_tool(() => {
    expect outcome(start + reply("07:01", "accept", "ann") + leaves) == "still searching"
    expect outcome(start + reply("08:59", "accept", "ann")) == "covered by ann"
    expect outcome(start + reply("09:00", "accept", "ann")) == "UNFILLED"

    canceled = run_command("-m -", input: start + line("09:00", "cancel", `"absence":"7b"`)).stdout
    expect canceled.contains("to the office, 7b: unfilled") and canceled.contains("1 canceled")
  })
}

test "a decline gives up an open offer, and only a back-out gives up the absence" with scenarios {
  start = substitute("ann") + absence()
  held = start + reply("07:01", "accept", "ann")
  with_tool(() => {
    expect outcome(start + reply("07:01", "decline", "ann") + reply("07:02", "accept", "ann"))
      == "still searching"
    expect outcome(held + reply("07:02", "decline", "ann")) == "covered by ann"
    expect outcome(held + reply("07:02", "back_out", "ann")) == "still searching"
  })
}

test "a bad line is reported with its number" with scenarios {
  with_tool(() => {
    expect refusal("\nnonsense") == "cover: line 2: must be JSON, but has a syntax error at byte 0"
    expect refusal(absence(`,"prefered":[]`))
      == "cover: line 1: prefered isn't allowed here. Did you mean preferred?"
    expect refusal(absence().replace("T12", "T09"))
      == "cover: line 1: an absence must end after it starts"
    expect refusal(substitute("ann").replace("T12", "T08"))
      == `cover: line 1: "available[0]": must end after it starts`
    expect refusal(absence(`,"deadline":"2027-01-11T12:01:00Z"`))
      == "cover: line 1: the deadline is after the absence ends"
    expect refusal(absence(`,"preferred":["zed"]`)) == "cover: line 1: no substitute is called zed"
    expect refusal(absence() + reply("06:59", "accept", "ann"))
      == "cover: line 2: the time is before that of an earlier event, 2027-01-11T07:00:00.000Z"
    expect refusal(absence() + absence().replace("T12", "T13"))
      == "cover: line 2: a different absence is already called 7b"
    expect refusal(line("08:00", "cancel", `"absence":"7b"`))
      == "cover: line 1: no absence is called 7b"
    expect refusal(absence() + line("12:00", "cancel", `"absence":"7b"`))
      == "cover: line 2: 7b is over, so it can't be canceled"
  })
}

test "a misspelled field in a window of availability isn't blamed on line 1" with scenarios {
  with_tool(() => {
    expect refusal(substitute("ann") + substitute("bob").replace(`"end"`, `"ends"`))
      == `cover: line 2: "available[0]": ends isn't allowed here. Did you mean end?`
  })
}

test "whichever field of the example is misspelled, the error names that line and no other"
    with scenarios {
  lines = monday.utf8_lossy().lines()
  with_tool(() => {
    for index, text in lines {
      for at in 0..text.size {
        if not text.bytes[at..].starts_with(`":`) { continue }
        error = refusal("\n".repeat(index) + text[..at] + "x" + text[at..])
        expect error.starts_with("cover: line {index + 1}: ") and error.count("line ") == 1
      }
    }
  })
}

test "a file that can't be read ends the command with 2" with scenarios {
  with_tool(() => {
    expect run_command("x")
      == CommandResult { exit_code: 2, stderr: "cover: \"x\": no such file or folder\n" }
  })
}

test "--messages prints what would be sent, and when" with scenarios {
  events = substitute("ann")
    + substitute("bob")
    + absence()
    + reply("07:01", "accept", "bob")
    + reply("07:02", "accept", "ann")
    + reply("07:03", "back_out", "bob")
    + `{"at":"2027-01-11T12:00:00Z","type":"tick"}`
  expected = """
    07:00:00Z  to ann, 7b offer 1: can you cover it? Reply before 09:00:00Z
    07:00:00Z  to bob, 7b offer 1: can you cover it? Reply before 09:00:00Z
    07:01:00Z  to bob, 7b offer 1: confirmed
    07:01:00Z  to ann, 7b offer 1: withdrawn, as someone else took it
    07:02:00Z  to ann, 7b offer 1: no longer open, as someone else took it
    07:03:00Z  to bob, 7b offer 1: you've backed out
    07:03:00Z  to the office, 7b: bob has backed out
    07:03:00Z  to ann, 7b offer 2: can you cover it? Reply before 09:00:00Z
    09:00:00Z  to ann, 7b offer 2: withdrawn, as its deadline has passed
    09:00:00Z  to the office, 7b: unfilled
    """
  with_tool(() => {
    printed = run_command("--messages -", input: events).stdout.replace("2027-01-11T", "")
    expect printed.cut_text("\n\n").0 == expected
  })
}

test "a name can't forge a line of output" with scenarios {
  with_tool(() => {
    printed = run_command("-m -", input: substitute(`ann\nforged`) + absence()).stdout
    expect printed.contains("forged") and not printed.contains("\nforged")
  })
}

test "the options set the waves' size and time" with scenarios {
  events = substitute("ann") + substitute("bob") + absence() + reply("07:05", "accept", "bob")
  with_tool(() => {
    expect outcome(events) == "covered by bob"
    expect outcome(events, "--group 1") == "still searching"
    expect outcome(events, "--group 1 --wave-time 5m") == "covered by bob"
    expect run_command("--group 0 -").exit_code == 2
    expect run_command("--wave-time 0s -").exit_code == 2
  })
}

// The messages from this time on, without their dates, and then the summary's word on 7b.
fn sent_from(at: Str, events: Str) -> Text {
  result = run_command("-m -", input: events)
  expect result.exit_code == 0 and result.stderr == ""
  printed = result.stdout.replace("2027-01-11T", "").replace(":00Z", "")
  messages = printed.cut_text("\n\n").0.lines().filter(text => text >= at)
  row = printed.lines().first_where(text => text.starts_with("7b ")) else panic("7b has no row")
  "{messages.join("\n")}\n{row.cut_text("12:00  ").1 else row}"
}

fn maths_teacher(name: Str) -> Text {
  all_day = `[{"start":"2027-01-11T08:00:00Z","end":"2027-01-11T16:00:00Z"}]`
  line(
    "06:00",
    "substitute",
    "\"name\":\"{name}\",\"qualifications\":[\"maths\"],\"available\":{all_day}",
  )
}

fn maths_absence(at: Str, id: Str = "7b") -> Text {
  line(at, "absence", "\"id\":\"{id}\",\"needs\":[\"maths\"],{morning}")
}

fn reply_to(number: Int, at: Str, choice: Str, name: Str) -> Text {
  line(at, choice, "\"absence\":\"7b\",\"name\":\"{name}\",\"offer\":{number}")
}

fn both_offered() -> Text {
  maths_teacher("ann") + maths_teacher("bob") + maths_absence("06:00")
}

fn ann_offered_again() -> Text {
  both_offered() + reply("06:01", "accept", "bob") + reply("06:02", "back_out", "bob")
}

fn ann_holds_by_offer_2() -> Text { ann_offered_again() + reply_to(2, "06:03", "accept", "ann") }

test "a holder who backs out with no number is told that they're still booked" with scenarios {
  expected = """
    07:00  to ann, 7b offer 1: you're confirmed under offer 2, and stay so unless you back out of that one
    covered by ann
    """
  with_tool(() => {
    expect sent_from("07:00", ann_holds_by_offer_2() + reply("07:00", "back_out", "ann"))
      == expected
  })
}

test "they can then back out by the right number, and hold it no longer" with scenarios {
  events = ann_holds_by_offer_2()
    + reply("07:00", "back_out", "ann")
    + reply_to(2, "07:01", "back_out", "ann")
    + reply_to(1, "07:02", "back_out", "ann")
    + `{"at":"2027-01-11T09:00:00Z","type":"tick"}`
  expected = """
    07:01  to ann, 7b offer 2: you've backed out
    07:01  to the office, 7b: ann has backed out
    07:02  to ann, 7b offer 1: a newer offer has replaced this one
    09:00  to the office, 7b: unfilled
    UNFILLED
    """
  with_tool(() => { expect sent_from("07:01", events) == expected })
}

test "any reply with a wrong number tells the holder the right one, and tells nobody else"
    with scenarios {
  events = ann_holds_by_offer_2()
    + reply_to(1, "07:00", "decline", "ann")
    + reply_to(1, "07:01", "accept", "ann")
    + reply_to(3, "07:02", "back_out", "ann")
    + reply_to(3, "07:03", "back_out", "bob")
  expected = """
    07:00  to ann, 7b offer 1: you're confirmed under offer 2, and stay so unless you back out of that one
    07:01  to ann, 7b offer 1: you're confirmed under offer 2, and stay so unless you back out of that one
    07:02  to ann, 7b offer 3: you're confirmed under offer 2, and stay so unless you back out of that one
    07:03  to bob, 7b offer 3: there's no such offer
    covered by ann
    """
  with_tool(() => { expect sent_from("07:00", events) == expected })
}

test "a holder who backs out of both offers at once isn't told that they're still booked"
    with scenarios {
  (first, second) = each((1, 2), (2, 1))
  events = ann_holds_by_offer_2()
    + reply_to(first, "07:00", "back_out", "ann")
    + reply_to(second, "07:00", "back_out", "ann")
  expected = """
    07:00  to ann, 7b offer 1: a newer offer has replaced this one
    07:00  to ann, 7b offer 2: you've backed out
    07:00  to the office, 7b: ann has backed out
    still searching
    """
  with_tool(() => { expect sent_from("07:00", events) == expected })
}

test "backing out of an old offer leaves the new one open" with scenarios {
  events = ann_offered_again()
    + reply_to(1, "06:03", "back_out", "ann")
    + reply_to(2, "06:04", "accept", "ann")
  expected = """
    06:03  to ann, 7b offer 1: a newer offer has replaced this one
    06:04  to ann, 7b offer 2: confirmed
    covered by ann
    """
  with_tool(() => { expect sent_from("06:03", events) == expected })
}

fn cancel(at: Str) -> Text { line(at, "cancel", `"absence":"7b"`) }

test "the office is told each time that it reports a canceled absence, even after its end"
    with scenarios {
  events = both_offered() + cancel("06:05") + maths_absence("07:00") + maths_absence("13:00")
  expected = """
    07:00  to the office, 7b: reported again, but it stays canceled. If it's needed, report it under a new id
    13:00  to the office, 7b: reported again, but it stays canceled. If it's needed, report it under a new id
    canceled
    """
  with_tool(() => { expect sent_from("07:00", events) == expected })
}

test "a repeated report is silent until the cancellation, and a new id starts a new search"
    with scenarios {
  events = both_offered()
    + reply("06:01", "accept", "bob")
    + maths_absence("06:02")
    + cancel("06:05")
    + maths_absence("06:05")
    + cancel("06:05")
    + maths_absence("06:06", "7b-again")
  expected = """
    06:05  to bob, 7b offer 1: withdrawn, as the absence was canceled
    06:05  to the office, 7b: reported again, but it stays canceled. If it's needed, report it under a new id
    06:06  to ann, 7b-again offer 1: can you cover it? Reply before 09:00
    06:06  to bob, 7b-again offer 1: can you cover it? Reply before 09:00
    canceled
    """
  with_tool(() => { expect sent_from("06:02", events) == expected })
}

test "an absence without parts still needs its start and its end" with scenarios {
  with_tool(() => {
    expect refusal(absence().replace(`"start":"2027-01-11T09:00:00Z",`, ""))
      == `cover: line 1: "start": is needed`
    expect refusal(absence().replace(`,"end":"2027-01-11T12:00:00Z"`, ""))
      == `cover: line 1: "end": is needed`
  })
}

// From here on, a time is written as in "Tue 09:00".
const days: List<(Text, Text)> = [
  ("Mon ", "2027-01-11T"),
  ("Tue ", "2027-01-12T"),
  ("Wed ", "2027-01-13T"),
]

fn in_full(at: Str) -> Text {
  var text = "{at}:00Z"
  for (day, date) in days { text = text.replace(day, date) }
  text
}

fn in_short(printed: Str) -> Text {
  var text = printed.replace(":00Z", "")
  for (day, date) in days { text = text.replace(date, day) }
  text
}

fn event(at: Str, kind: Str, fields: Str) -> Text {
  "\{\"at\":\"{in_full(at)}\",\"type\":\"{kind}\",{fields}}\n"
}

fn times(day: Str, start: Str = "08:00", end: Str = "16:00") -> Text {
  "\"start\":\"{in_full("{day} {start}")}\",\"end\":\"{in_full("{day} {end}")}\""
}

fn spans(on: [Str], end: Str = "16:00") -> Text {
  "[{on.map(day => "\{{times(day, "08:00", end)}}").join(",")}]"
}

fn available(at: Str, name: Str, on: [Str]) -> Text {
  event(
    at,
    "substitute",
    "\"name\":\"{name}\",\"qualifications\":[\"maths\"],\"available\":{spans(on, "18:00")}",
  )
}

fn report(at: Str, id: Str, when: Str) -> Text {
  event(at, "absence", "\"id\":\"{id}\",\"needs\":[\"maths\"],{when}")
}

fn three_days() -> Text { "\"parts\":{spans(["Mon", "Tue", "Wed"])}" }

fn says(at: Str, name: Str, choice: Str, id: Str) -> Text {
  event(at, choice, "\"absence\":\"{id}\",\"name\":\"{name}\"")
}

fn calls_off(at: Str, id: Str) -> Text { event(at, "cancel", "\"absence\":\"{id}\"") }

fn staff() -> Text {
  available("Mon 05:00", "ann", ["Mon", "Tue", "Wed"])
    + available("Mon 05:00", "bob", ["Mon"])
    + available("Mon 05:00", "cat", ["Tue", "Wed"])
}

fn whole_offered() -> Text { staff() + report("Mon 06:00", "7b", three_days()) }

fn ann_holds_whole() -> Text { whole_offered() + says("Mon 06:05", "ann", "accept", "7b") }

// The messages that the later events add to the earlier ones, and then the table without its times.
fn adds(earlier: Str, later: Str) -> Text {
  already =
    run_command("-m -", input: earlier).stdout.lines().count(text => text.contains("Z  to "))
  result = run_command("-m -", input: earlier + later)
  expect result.exit_code == 0 and result.stderr == ""
  in_short(result.stdout)
    .lines()[already..]
    .filter(text => not text.is_empty() and not text.starts_with("ABSENCE"))
    .map(text => {
      cells = text.split_text("  ").filter(cell => not cell.is_empty())
      if cells.size == 4 { "{cells[0]}: {cells[3].trim()}" } else { copy text }
    })
    .join("\n")
}

test "a whole is offered to those who are free for every part, and has a row for each"
    with scenarios {
  expected = """
    Mon 06:00  to ann, 7b offer 1: can you cover it? Reply before Mon 07:00

    ABSENCE  START                 END                   COVER
    7b/1     Mon 08:00  Mon 16:00  still searching
    7b/2     Tue 08:00  Tue 16:00  still searching
    7b/3     Wed 08:00  Wed 16:00  still searching

    0 covered, 0 unfilled, 3 still searching, 0 canceled
    """
  with_tool(() => {
    expect in_short(run_command("-m -", input: whole_offered()).stdout) == "{expected}\n"
  })
}

test "the holder of a whole may take other work between its parts" with scenarios {
  later = report("Mon 06:10", "club", times("Mon", "16:00", "18:00"))
    + report("Mon 06:10", "9a", times("Tue", "09:00", "10:00"))
    + says("Mon 06:15", "ann", "accept", "club")
  expected = """
    Mon 06:10  to bob, club offer 1: can you cover it? Reply before Mon 16:00
    Mon 06:10  to ann, club offer 1: can you cover it? Reply before Mon 16:00
    Mon 06:10  to cat, 9a offer 1: can you cover it? Reply before Tue 09:00
    Mon 06:15  to ann, club offer 1: confirmed
    Mon 06:15  to bob, club offer 1: withdrawn, as someone else took it
    7b/1: covered by ann
    club: covered by ann
    7b/2: covered by ann
    9a: still searching
    7b/3: covered by ann
    4 covered, 0 unfilled, 1 still searching, 0 canceled
    """
  with_tool(() => { expect adds(ann_holds_whole(), later) == expected })
}

test "a part's id is taken from the report on, and it can't be canceled before a split"
    with scenarios {
  with_tool(() => {
    expect refusal(whole_offered() + calls_off("Mon 06:01", "7b/2"))
      == "cover: line 5: 7b/2 can't be canceled by itself, as its absence hasn't been split"
    expect refusal(whole_offered() + report("Mon 06:01", "7b/2", times("Tue")))
      == "cover: line 5: a different absence is already called 7b/2"
    expect refusal(whole_offered() + report("Mon 06:01", "7b/2", three_days()))
      == "cover: line 5: a different absence is already called 7b/2"
    expect refusal(
      staff() + report("Mon 05:00", "7b/3", times("Wed")) + report("Mon 06:00", "7b", three_days())
    ) == "cover: line 5: a different absence is already called 7b/3"
  })
}

test "bad parts are refused" with scenarios {
  with_tool(() => {
    for (when, why) in [
      ("\"parts\":[]", "\"parts\": must have two or more parts"),
      ("\"parts\":{spans(["Mon"])}", "\"parts\": must have two or more parts"),
      ("\"parts\":{spans(["Mon", "Mon"])}", "\"parts\": must be in order, and not overlap"),
      ("\"parts\":{spans(["Tue", "Mon"])}", "\"parts\": must be in order, and not overlap"),
      (
        "{three_days()},\"start\":\"2027-01-11T08:00:00Z\"",
        "an absence has either parts, or a start and an end",
      ),
      (
        "{three_days()},\"end\":\"2027-01-13T16:00:00Z\"",
        "an absence has either parts, or a start and an end",
      ),
      (
        "{three_days()},\"deadline\":\"2027-01-11T08:00:01Z\"",
        "the deadline is after the first part starts",
      ),
    ] {
      expect refusal(whole_offered() + report("Mon 06:01", "8a", when)) == "cover: line 5: {why}"
    }
  })
}

fn tick(at: Str) -> Text { "\{\"at\":\"{in_full(at)}\",\"type\":\"tick\"}\n" }

test "a whole is split at its deadline, and each part is then an ordinary absence" with scenarios {
  later = says("Mon 07:01", "ann", "accept", "7b")
    + says("Mon 07:05", "bob", "accept", "7b/1")
    + says("Mon 07:05", "cat", "accept", "7b/2")
    + tick("Wed 08:00")
  expected = """
    Mon 07:00  to ann, 7b offer 1: withdrawn, as it was split into parts
    Mon 07:00  to the office, 7b: split into parts
    Mon 07:00  to ann, 7b/1 offer 1: can you cover it? Reply before Mon 08:00
    Mon 07:00  to bob, 7b/1 offer 1: can you cover it? Reply before Mon 08:00
    Mon 07:00  to ann, 7b/2 offer 1: can you cover it? Reply before Tue 08:00
    Mon 07:00  to cat, 7b/2 offer 1: can you cover it? Reply before Tue 08:00
    Mon 07:00  to ann, 7b/3 offer 1: can you cover it? Reply before Wed 08:00
    Mon 07:00  to cat, 7b/3 offer 1: can you cover it? Reply before Wed 08:00
    Mon 07:01  to ann, 7b offer 1: no longer open, as it was split into parts
    Mon 07:05  to bob, 7b/1 offer 1: confirmed
    Mon 07:05  to ann, 7b/1 offer 1: withdrawn, as someone else took it
    Mon 07:05  to cat, 7b/2 offer 1: confirmed
    Mon 07:05  to ann, 7b/2 offer 1: withdrawn, as someone else took it
    Wed 08:00  to ann, 7b/3 offer 1: withdrawn, as its deadline has passed
    Wed 08:00  to cat, 7b/3 offer 1: withdrawn, as its deadline has passed
    Wed 08:00  to the office, 7b/3: unfilled
    7b/1: covered by bob
    7b/2: covered by cat
    7b/3: UNFILLED
    2 covered, 1 unfilled, 0 still searching, 0 canceled
    """
  with_tool(() => { expect adds(whole_offered(), later) == expected })
}

test "a whole is split as soon as nobody is left to reply" with scenarios {
  later = says("Mon 06:05", "ann", "decline", "7b")
    + says("Mon 06:10", "ann", "accept", "7b/2")
    + says("Mon 06:10", "ann", "accept", "7b/3")
    + says("Mon 06:15", "ann", "back_out", "7b")
  expected = """
    Mon 06:05  to ann, 7b offer 1: you've declined
    Mon 06:05  to the office, 7b: split into parts
    Mon 06:05  to ann, 7b/1 offer 1: can you cover it? Reply before Mon 08:00
    Mon 06:05  to bob, 7b/1 offer 1: can you cover it? Reply before Mon 08:00
    Mon 06:05  to ann, 7b/2 offer 1: can you cover it? Reply before Tue 08:00
    Mon 06:05  to cat, 7b/2 offer 1: can you cover it? Reply before Tue 08:00
    Mon 06:05  to ann, 7b/3 offer 1: can you cover it? Reply before Wed 08:00
    Mon 06:05  to cat, 7b/3 offer 1: can you cover it? Reply before Wed 08:00
    Mon 06:10  to ann, 7b/2 offer 1: confirmed
    Mon 06:10  to cat, 7b/2 offer 1: withdrawn, as someone else took it
    Mon 06:10  to ann, 7b/3 offer 1: confirmed
    Mon 06:10  to cat, 7b/3 offer 1: withdrawn, as someone else took it
    Mon 06:15  to ann, 7b offer 1: you're confirmed for 7b/2, 7b/3, and this reply changes nothing
    7b/1: still searching
    7b/2: covered by ann
    7b/3: covered by ann
    2 covered, 0 unfilled, 1 still searching, 0 canceled
    """
  with_tool(() => { expect adds(whole_offered(), later) == expected })
}

test "parts keep their whole's place among rows that start together" with scenarios {
  events = whole_offered() + report("Mon 06:10", "9a", times("Tue")) + tick("Mon 07:00")
  with_tool(() => {
    expect adds(events, "").lines()[..4].map(row => copy row.cut(':').0)
      == ["7b/1", "7b/2", "9a", "7b/3"]
  })
}

test "backing out of a whole partway splits it, and the parts that have ended stay" with scenarios {
  later = says("Tue 07:00", "ann", "back_out", "7b/2")
    + says("Tue 09:00", "ann", "back_out", "7b")
    + says("Tue 09:05", "cat", "accept", "7b/3")
  expected = """
    Tue 07:00  to ann, 7b/2 offer 1: you're confirmed for 7b, and this reply changes nothing
    Tue 09:00  to ann, 7b offer 1: you've backed out
    Tue 09:00  to the office, 7b: ann has backed out
    Tue 09:00  to the office, 7b: split into parts
    Tue 09:00  to the office, 7b/2: unfilled
    Tue 09:00  to cat, 7b/3 offer 1: can you cover it? Reply before Wed 08:00
    Tue 09:00  to ann, 7b/3 offer 1: can you cover it? Reply before Wed 08:00
    Tue 09:05  to cat, 7b/3 offer 1: confirmed
    Tue 09:05  to ann, 7b/3 offer 1: withdrawn, as someone else took it
    7b/1: covered by ann
    7b/2: UNFILLED
    7b/3: covered by cat
    2 covered, 1 unfilled, 0 still searching, 0 canceled
    """
  with_tool(() => { expect adds(ann_holds_whole(), later) == expected })
}

test "canceling a whole leaves its holder the parts that have ended" with scenarios {
  later = calls_off("Tue 16:00", "7b") + report("Tue 17:00", "7b", three_days())
  expected = """
    Tue 16:00  to ann, 7b offer 1: withdrawn, as the absence was canceled
    Tue 17:00  to the office, 7b: reported again, but it stays canceled. If it's needed, report it under a new id
    7b/1: covered by ann
    7b/2: covered by ann
    7b/3: canceled
    2 covered, 0 unfilled, 0 still searching, 1 canceled
    """
  with_tool(() => { expect adds(ann_holds_whole(), later) == expected })
}

test "after a split, a part can be canceled by itself or with its whole" with scenarios {
  earlier = whole_offered()
    + says("Mon 06:05", "ann", "decline", "7b")
    + says("Mon 06:10", "bob", "accept", "7b/1")
    + says("Mon 06:10", "cat", "accept", "7b/2")
  later = calls_off("Mon 06:20", "7b/3")
    + report("Mon 06:30", "7b", three_days())
    + calls_off("Mon 17:00", "7b")
  expected = """
    Mon 06:20  to ann, 7b/3 offer 1: withdrawn, as the absence was canceled
    Mon 06:20  to cat, 7b/3 offer 1: withdrawn, as the absence was canceled
    Mon 06:30  to the office, 7b/3: reported again, but it stays canceled. If it's needed, report it under a new id
    Mon 17:00  to cat, 7b/2 offer 1: withdrawn, as the absence was canceled
    7b/1: covered by bob
    7b/2: canceled
    7b/3: canceled
    1 covered, 0 unfilled, 0 still searching, 2 canceled
    """
  with_tool(() => { expect adds(earlier, later) == expected })
}

test "warnings about a whole's holder ignore the parts that have ended" with scenarios {
  later = available("Mon 19:00", "ann", ["Tue", "Wed"]) + available("Mon 20:00", "ann", ["Tue"])
  expected = """
    Mon 20:00  to the office, 7b: ann still holds it, but is not available at that time
    7b/1: covered by ann
    7b/2: covered by ann
    7b/3: covered by ann
    3 covered, 0 unfilled, 0 still searching, 0 canceled
    """
  with_tool(() => { expect adds(ann_holds_whole(), later) == expected })
}

fn books(at: Str, name: Str, id: Str = "7b") -> Text { says(at, name, "book", id) }

fn on_call() -> Text {
  ["ann", "bob", "dan"].map(name => available("Mon 06:00", name, ["Mon"])).join("")
}

fn two_asked() -> Text {
  on_call() + report("Mon 06:00", "7b", "{morning},\"preferred\":[\"ann\",\"bob\"]")
}

fn two_parts_offered() -> Text {
  parts = "[\{{times("Mon", "13:00", "14:00")}},\{{times("Mon", "15:00", "16:00")}}]"
  on_call() + report("Mon 06:00", "9a", "\"parts\":{parts}")
}

test "booking someone who wasn't asked confirms them, and stops the waves" with scenarios {
  expected = """
    Mon 06:05  to dan, 7b offer 1: confirmed
    Mon 06:05  to ann, 7b offer 1: withdrawn, as someone else took it
    Mon 06:05  to bob, 7b offer 1: withdrawn, as someone else took it
    7b: covered by dan
    1 covered, 0 unfilled, 0 still searching, 0 canceled
    """
  with_tool(() => {
    expect adds(two_asked(), books("Mon 06:05", "dan") + tick("Mon 09:00")) == expected
  })
}

test "a booking takes its person's open offer, and a repeat of it is silent" with scenarios {
  later = books("Mon 06:05", "ann")
    + says("Mon 06:06", "ann", "accept", "7b")
    + books("Mon 06:07", "ann")
    + books("Mon 13:00", "ann")
  expected = """
    Mon 06:05  to ann, 7b offer 1: confirmed
    Mon 06:05  to bob, 7b offer 1: withdrawn, as someone else took it
    Mon 06:06  to ann, 7b offer 1: you're confirmed, and stay so unless you back out
    7b: covered by ann
    1 covered, 0 unfilled, 0 still searching, 0 canceled
    """
  with_tool(() => { expect adds(two_asked(), later) == expected })
}

test "an unfilled absence can be booked after it has begun" with scenarios {
  expected = """
    Mon 09:20  to bob, 7b offer 2: confirmed
    7b: covered by bob
    1 covered, 0 unfilled, 0 still searching, 0 canceled
    """
  with_tool(() => {
    expect adds(two_asked(), tick("Mon 09:00")).contains("Mon 09:00  to the office, 7b: unfilled")
    expect adds(two_asked() + tick("Mon 09:00"), books("Mon 09:20", "bob")) == expected
  })
}

test "if they then back out, the office hears again that it's unfilled" with scenarios {
  expected = """
    Mon 09:30  to bob, 7b offer 2: you've backed out
    Mon 09:30  to the office, 7b: bob has backed out
    Mon 09:30  to the office, 7b: unfilled
    7b: UNFILLED
    0 covered, 1 unfilled, 0 still searching, 0 canceled
    """
  with_tool(() => {
    expect adds(two_asked() + books("Mon 09:20", "bob"), reply_to(2, "09:30", "back_out", "bob"))
      == expected
  })
}

test "someone who declined can be booked, and is told if it's canceled" with scenarios {
  earlier = two_asked() + says("Mon 06:02", "ann", "decline", "7b")
  expected = """
    Mon 06:05  to ann, 7b offer 2: confirmed
    Mon 06:05  to bob, 7b offer 1: withdrawn, as someone else took it
    Mon 06:20  to ann, 7b offer 2: withdrawn, as the absence was canceled
    7b: canceled
    0 covered, 0 unfilled, 0 still searching, 1 canceled
    """
  with_tool(() => {
    expect adds(earlier, books("Mon 06:05", "ann") + calls_off("Mon 06:20", "7b")) == expected
  })
}

test "booking a whole covers each of its parts" with scenarios {
  expected = """
    Mon 06:05  to dan, 9a offer 1: confirmed
    Mon 06:05  to ann, 9a offer 1: withdrawn, as someone else took it
    Mon 06:05  to bob, 9a offer 1: withdrawn, as someone else took it
    9a/1: covered by dan
    9a/2: covered by dan
    2 covered, 0 unfilled, 0 still searching, 0 canceled
    """
  with_tool(() => {
    expect adds(two_parts_offered(), books("Mon 06:05", "dan", "9a")) == expected
  })
}

test "booking a part after the split leaves the other parts alone" with scenarios {
  expected = """
    Mon 10:00  to dan, 9a/2 offer 1: confirmed
    Mon 10:00  to ann, 9a/2 offer 1: withdrawn, as someone else took it
    Mon 10:00  to bob, 9a/2 offer 1: withdrawn, as someone else took it
    9a/1: still searching
    9a/2: covered by dan
    1 covered, 0 unfilled, 1 still searching, 0 canceled
    """
  with_tool(() => {
    expect adds(two_parts_offered(), tick("Mon 10:00"))
      .contains("Mon 09:30  to the office, 9a: split into parts")
    expect adds(two_parts_offered() + tick("Mon 10:00"), books("Mon 10:00", "dan", "9a/2"))
      == expected
  })
}

test "a booking that can't be made is a bad line, with the reason" with scenarios {
  art = event("Mon 06:00", "absence", "\"id\":\"8a\",\"needs\":[\"art\"],{morning}")
  with_tool(() => {
    for (later, why) in [
      (books("Mon 06:05", "zed"), "line 5: no substitute is called zed"),
      (books("Mon 06:05", "dan", "8c"), "line 5: no absence is called 8c"),
      (books("Mon 12:00", "dan"), "line 5: dan can't be booked for 7b, as it's over"),
      (
        calls_off("Mon 06:05", "7b") + books("Mon 06:06", "dan"),
        "line 6: dan can't be booked for 7b, as it was canceled",
      ),
      (
        books("Mon 06:05", "ann") + books("Mon 06:06", "dan"),
        "line 6: dan can't be booked for 7b, as ann holds it",
      ),
      (
        art + books("Mon 06:05", "dan", "8a"),
        "line 6: dan can't be booked for 8a, as they're not qualified for it",
      ),
    ] {
      expect refusal(two_asked() + later) == "cover: {why}"
    }

    expect refusal(two_parts_offered() + books("Mon 09:29", "dan", "9a/2"))
      == "cover: line 5: dan can't be booked for 9a/2, as its absence hasn't been split"
    expect refusal(two_parts_offered() + books("Mon 09:30", "dan", "9a"))
      == "cover: line 5: dan can't be booked for 9a, as it was split into parts"
  })
}

fn ann_holds_7b() -> Text { two_asked() + says("Mon 06:05", "ann", "accept", "7b") }

test "a booking beats an acceptance at its instant" with scenarios {
  later = says("Mon 06:05", "ann", "accept", "7b") + books("Mon 06:05", "dan")
  expected = """
    Mon 06:05  to dan, 7b offer 1: confirmed
    Mon 06:05  to ann, 7b offer 1: withdrawn, as someone else took it
    Mon 06:05  to bob, 7b offer 1: withdrawn, as someone else took it
    Mon 06:05  to ann, 7b offer 1: no longer open, as someone else took it
    7b: covered by dan
    1 covered, 0 unfilled, 0 still searching, 0 canceled
    """
  with_tool(() => { expect adds(two_asked(), later) == expected })
}

test "a back-out is settled before a booking on a later line of its instant" with scenarios {
  name = each("ann", "bob")
  later = says("Mon 09:20", "ann", "back_out", "7b") + books("Mon 09:20", name)
  expected = """
    Mon 09:20  to ann, 7b offer 1: you've backed out
    Mon 09:20  to the office, 7b: ann has backed out
    Mon 09:20  to the office, 7b: unfilled
    Mon 09:20  to {name}, 7b offer 2: confirmed
    7b: covered by {name}
    1 covered, 0 unfilled, 0 still searching, 0 canceled
    """
  with_tool(() => { expect adds(ann_holds_7b(), later) == expected })
}

test "that frees its sender for another absence, and its new offers go out first" with scenarios {
  earlier = two_asked()
    + report("Mon 06:00", "8c", "{times("Mon", "11:00", "14:00")},\"preferred\":[\"dan\"]")
    + says("Mon 06:05", "dan", "accept", "8c")
    + tick("Mon 09:00")
  later = says("Mon 09:20", "dan", "back_out", "8c") + books("Mon 09:20", "dan")
  expected = """
    Mon 09:20  to dan, 8c offer 1: you've backed out
    Mon 09:20  to the office, 8c: dan has backed out
    Mon 09:20  to ann, 8c offer 1: can you cover it? Reply before Mon 11:00
    Mon 09:20  to bob, 8c offer 1: can you cover it? Reply before Mon 11:00
    Mon 09:20  to dan, 7b offer 1: confirmed
    7b: covered by dan
    8c: still searching
    1 covered, 0 unfilled, 1 still searching, 0 canceled
    """
  with_tool(() => { expect adds(earlier, later) == expected })
}

test "a back-out on a later line comes after the booking" with scenarios {
  ann_leaves = says("Mon 09:20", "ann", "back_out", "7b")
  later = books("Mon 09:20", "dan") + reply_to(2, "09:20", "back_out", "dan")
  expected = """
    Mon 09:20  to dan, 7b offer 2: confirmed
    Mon 09:20  to dan, 7b offer 2: you've backed out
    Mon 09:20  to the office, 7b: dan has backed out
    Mon 09:20  to the office, 7b: unfilled
    7b: UNFILLED
    0 covered, 1 unfilled, 0 still searching, 0 canceled
    """
  with_tool(() => {
    expect refusal(ann_holds_7b() + books("Mon 09:20", "bob") + ann_leaves)
      == "cover: line 6: bob can't be booked for 7b, as ann holds it"
    expect adds(two_asked() + tick("Mon 09:00"), later) == expected
  })
}

fn available_today(at: Str, name: Str, start: Str, end: Str) -> Text {
  window = "[\{{times("Mon", start, end)}}]"
  line(
    at,
    "substitute",
    "\"name\":\"{name}\",\"qualifications\":[\"maths\"],\"available\":{window}",
  )
}

test "the office is warned when a holder leaves early, and not of time that has passed"
    with scenarios {
  later = available_today("09:30", "ann", "09:30", "18:00")
    + available_today("10:00", "ann", "10:00", "10:30")
    + available_today("10:15", "ann", "10:15", "10:30")
  expected = """
    Mon 10:00  to the office, 7b: ann still holds it, but is not available at that time
    7b: covered by ann
    1 covered, 0 unfilled, 0 still searching, 0 canceled
    """
  with_tool(() => { expect adds(ann_holds_7b(), later) == expected })
}

test "each line that takes more of a whole's time away brings one warning" with scenarios {
  parts = [13, 15, 17].map(hour => "\{{times("Mon", "{hour}:00", "{hour + 1}:00")}}")
  earlier = on_call()
    + report("Mon 06:00", "9a", "\"parts\":[{parts.join(",")}]")
    + says("Mon 06:05", "dan", "accept", "9a")
  later = available_today("07:00", "dan", "14:00", "18:00")
    + available_today("08:00", "dan", "08:00", "12:00")
    + available_today("08:30", "dan", "08:00", "12:00")
    + available_today("09:00", "dan", "08:00", "14:00")
  expected = """
    Mon 07:00  to the office, 9a: dan still holds it, but is not available at that time
    Mon 08:00  to the office, 9a: dan still holds it, but is not available at that time
    9a/1: covered by dan
    9a/2: covered by dan
    9a/3: covered by dan
    3 covered, 0 unfilled, 0 still searching, 0 canceled
    """
  with_tool(() => { expect adds(earlier, later) == expected })
}

test "a reply with a misspelled name or id is answered only to its sender" with scenarios {
  (name, id) = each(("Ann", "7b"), ("ann", "7B"))
  expected = """
    Mon 07:00  to {name}, {id} offer 1: there's no such offer
    7b: covered by ann
    1 covered, 0 unfilled, 0 still searching, 0 canceled
    """
  with_tool(() => {
    expect adds(ann_holds_7b(), says("Mon 07:00", name, "back_out", id)) == expected
  })
}

test "someone who declined an offer that was already withdrawn is asked again" with scenarios {
  later = says("Mon 06:06", "bob", "decline", "7b") + says("Mon 06:30", "ann", "back_out", "7b")
  expected = """
    Mon 06:06  to bob, 7b offer 1: no longer open, as someone else took it
    Mon 06:30  to ann, 7b offer 1: you've backed out
    Mon 06:30  to the office, 7b: ann has backed out
    Mon 06:30  to bob, 7b offer 2: can you cover it? Reply before Mon 09:00
    7b: still searching
    0 covered, 0 unfilled, 1 still searching, 0 canceled
    """
  with_tool(() => { expect adds(ann_holds_7b(), later) == expected })
}

test "a booking that's sent again after a back-out books again" with scenarios {
  later = says("Mon 06:10", "dan", "back_out", "7b") + books("Mon 06:11", "dan")
  expected = """
    Mon 06:10  to dan, 7b offer 1: you've backed out
    Mon 06:10  to the office, 7b: dan has backed out
    Mon 06:10  to ann, 7b offer 2: can you cover it? Reply before Mon 09:00
    Mon 06:10  to bob, 7b offer 2: can you cover it? Reply before Mon 09:00
    Mon 06:11  to dan, 7b offer 2: confirmed
    Mon 06:11  to ann, 7b offer 2: withdrawn, as someone else took it
    Mon 06:11  to bob, 7b offer 2: withdrawn, as someone else took it
    7b: covered by dan
    1 covered, 0 unfilled, 0 still searching, 0 canceled
    """
  with_tool(() => {
    expect adds(two_asked() + books("Mon 06:05", "dan"), later) == expected
  })
}

test "ties are settled one absence at a time, even if another pairing would cover more"
    with scenarios {
  earlier = available("Mon 06:00", "ann", ["Mon"]).replace(`"maths"`, `"maths","art"`)
    + available("Mon 06:00", "bob", ["Mon"])
    + available("Mon 06:00", "dan", ["Mon"])
    + event("Mon 06:00", "absence", "\"id\":\"8c\",\"needs\":[\"maths\",\"art\"],{morning}")
    + report("Mon 06:00", "7b", "{morning},\"preferred\":[\"ann\",\"bob\"]")
  later = says("Mon 06:05", "ann", "accept", "8c")
    + says("Mon 06:05", "ann", "accept", "7b")
    + says("Mon 06:05", "bob", "accept", "7b")
    + tick("Mon 09:00")
  expected = """
    Mon 06:05  to ann, 7b offer 1: confirmed
    Mon 06:05  to bob, 7b offer 1: withdrawn, as someone else took it
    Mon 06:05  to bob, 7b offer 1: no longer open, as someone else took it
    Mon 06:05  to ann, 8c offer 1: no longer open, as you were booked for another absence at that time
    Mon 09:00  to the office, 8c: unfilled
    8c: UNFILLED
    7b: covered by ann
    1 covered, 1 unfilled, 0 still searching, 0 canceled
    """
  with_tool(() => { expect adds(earlier, later) == expected })
}

test "a holder who loses both qualification and time brings both warnings for each part"
    with scenarios {
  earlier = two_parts_offered()
    + says("Mon 10:00", "dan", "accept", "9a/1")
    + says("Mon 10:00", "dan", "accept", "9a/2")
  later = available_today("11:00", "dan", "08:00", "12:00").replace(`"maths"`, "")
  expected = """
    Mon 11:00  to the office, 9a/1: dan still holds it, but is not qualified for it
    Mon 11:00  to the office, 9a/1: dan still holds it, but is not available at that time
    Mon 11:00  to the office, 9a/2: dan still holds it, but is not qualified for it
    Mon 11:00  to the office, 9a/2: dan still holds it, but is not available at that time
    9a/1: covered by dan
    9a/2: covered by dan
    2 covered, 0 unfilled, 0 still searching, 0 canceled
    """
  with_tool(() => { expect adds(earlier, later) == expected })
}

test "canceling every part doesn't cancel the whole" with scenarios {
  earlier = two_parts_offered() + calls_off("Mon 10:00", "9a/1") + calls_off("Mon 10:00", "9a/2")
  parts = "[\{{times("Mon", "13:00", "14:00")}},\{{times("Mon", "15:00", "16:00")}}]"
  expected = """
    Mon 11:00  to the office, 9a/1: reported again, but it stays canceled. If it's needed, report it under a new id
    Mon 11:00  to the office, 9a/2: reported again, but it stays canceled. If it's needed, report it under a new id
    9a/1: canceled
    9a/2: canceled
    0 covered, 0 unfilled, 0 still searching, 2 canceled
    """
  with_tool(() => {
    expect adds(earlier, report("Mon 11:00", "9a", "\"parts\":{parts}")) == expected
  })
}

test "a repeated report must match exactly, even in the order of its needs" with scenarios {
  fields = "{morning},\"preferred\":[\"ann\",\"bob\"]"
  with_deadline = report("Mon 06:05", "7b", "{fields},\"deadline\":\"2027-01-11T09:00:00Z\"")
  first = report("Mon 06:00", "7b", fields).replace(`"maths"`, `"maths","art"`)
  reordered = report("Mon 06:05", "7b", fields).replace(`"maths"`, `"art","maths"`)
  expected = "cover: line 5: a different absence is already called 7b"
  with_tool(() => {
    expect refusal(two_asked() + with_deadline) == expected
    expect refusal(on_call() + first + reordered) == expected
  })
}

test "a search that begins again goes behind the others that are due at its instant"
    with scenarios {
  afternoon = "{times("Mon", "13:00", "14:00")},\"deadline\":\"2027-01-11T09:00:00Z\""
  earlier = two_asked()
    + report("Mon 06:00", "8c", afternoon)
    + says("Mon 06:05", "ann", "accept", "7b")
    + says("Mon 06:06", "ann", "back_out", "7b")
  expected = """
    Mon 06:16  to dan, 7b offer 1: can you cover it? Reply before Mon 09:00
    Mon 09:00  to ann, 8c offer 1: withdrawn, as its deadline has passed
    Mon 09:00  to bob, 8c offer 1: withdrawn, as its deadline has passed
    Mon 09:00  to dan, 8c offer 1: withdrawn, as its deadline has passed
    Mon 09:00  to the office, 8c: unfilled
    Mon 09:00  to bob, 7b offer 2: withdrawn, as its deadline has passed
    Mon 09:00  to dan, 7b offer 1: withdrawn, as its deadline has passed
    Mon 09:00  to the office, 7b: unfilled
    7b: UNFILLED
    8c: UNFILLED
    0 covered, 2 unfilled, 0 still searching, 0 canceled
    """
  with_tool(() => { expect adds(earlier, tick("Mon 09:00")) == expected })
}
