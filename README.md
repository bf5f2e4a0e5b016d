# Cover

Cover helps a school office find substitutes when teachers are out. It offers each absence to a few preferred people, and then to wider groups in timed *waves*, until someone takes it. It settles competing acceptances without double booking anyone. It's a library, with a small command that replays a file of events and prints who covers what.

The person who is confirmed for an absence is its *holder*. An absence may be reported in *parts*, such as the days of a week's leave, and the absence with all its parts is then called a *whole*. If nobody takes the whole, it's *split*, and each part is offered by itself.

## Running the command

Here Ann is preferred for 7b, but doesn't reply. Bob is asked ten minutes later, and accepts. Run this from the project's folder:

```sh
stet build
tmp/main --messages - <<'EOF'
{"at":"2027-01-11T06:00:00Z","type":"substitute","name":"ann","qualifications":["maths"],"available":[{"start":"2027-01-11T08:00:00Z","end":"2027-01-11T16:00:00Z"}]}
{"at":"2027-01-11T06:00:00Z","type":"substitute","name":"bob","qualifications":["maths"],"available":[{"start":"2027-01-11T08:00:00Z","end":"2027-01-11T16:00:00Z"}]}
{"at":"2027-01-11T07:00:00Z","type":"absence","id":"7b","start":"2027-01-11T09:00:00Z","end":"2027-01-11T12:00:00Z","needs":["maths"],"preferred":["ann"]}
{"at":"2027-01-11T07:12:00Z","type":"accept","absence":"7b","name":"bob"}
EOF
```

After the build's own lines, it prints each message that would be sent, and then a table:

```
2027-01-11T07:00:00Z  to ann, 7b offer 1: can you cover it? Reply before 2027-01-11T09:00:00Z
2027-01-11T07:10:00Z  to bob, 7b offer 1: can you cover it? Reply before 2027-01-11T09:00:00Z
2027-01-11T07:12:00Z  to bob, 7b offer 1: confirmed
2027-01-11T07:12:00Z  to ann, 7b offer 1: withdrawn, as someone else took it

ABSENCE  START                 END                   COVER
7b       2027-01-11T09:00:00Z  2027-01-11T12:00:00Z  covered by bob

1 covered, 0 unfilled, 0 still searching, 0 canceled
```

Without `--messages`, it prints only the table. Give a file's name in place of `-` to read from that file, as in `tmp/main examples/monday.jsonl`, which is a busier day. The options `--wave-time 5m --group 3 --group 10` change the waves' time and sizes. The exit code is 1 for a bad line, in which case there's no table, and 2 for a bad option or a file that can't be read.

### The event file

Each line is a JSON object with an `at` time and a `type`, and the lines are in order of time. Blank lines are skipped, and an unknown field makes a bad line. Times are given in RFC 3339 with any offset, and are printed in UTC.

| `type` | Its other fields |
|-|-|
| `substitute` | `name`, `qualifications`, and `available`, a list of `{"start", "end"}`. A later line for that name replaces these |
| `absence` | `id`, `start`, `end`, `needs`, and optionally `preferred` and `deadline`. In place of `start` and `end` it may give `parts`, a list of two or more `{"start", "end"}`, in order, that may touch but not overlap |
| `accept`, `decline`, `back_out` | `absence`, `name`, and `offer`, the offer's number, if it isn't 1 |
| `book` | `absence`, and the `name` of someone who has said yes to the office |
| `cancel` | `absence` |
| `tick` | None. The replay stops at the last line's time, so end with a tick to let the open searches run out |

When lines have the same `at`, the command first sends whatever is due by then. It applies the lines that aren't replies in order, and then settles all the replies together. The one exception is that just before a `book` line, it settles together the back-outs above it that are still waiting, whoever they're from, with all that follows from them. So a booking beats an acceptance, and can replace someone who has just backed out, but not someone who only backs out on a later line.

## Using the library

Add it to a Stet project with `stet add PATH/src/cover school/cover`, and write `import school/cover`. [examples/morning.stet](examples/morning.stet) is a complete program, [src/wording.stet](src/wording.stet) words every message in full, and [src/cover/cover.stet](src/cover/cover.stet) lists the types.

- `desk.apply(now, event)` takes a substitute, an absence, a cancellation, a booking, replies or a tick, and returns the messages to send. Pass replies that arrive at the same instant in one event, in any order.
- `desk.next_wake()` says when to apply a tick, if nothing else happens first. That's the earliest time at which a wave ends, or none if there's no search.
- `desk.state(id)` is `searching`, `covered(holder)`, `unfilled` or `canceled`, or `split` for a whole whose parts have gone on alone. It takes a part's id too.
- `desk.outcomes()` gives the id, times and state of each row of the table, in order of report.
- `Job.in_parts(id, parts, needs)` makes the job of an absence in parts. `Parts.of(spans)` is none if they aren't fit to be parts.

A desk reads no clock and saves nothing. The same events always give the same desk, so to survive a restart, keep the events and apply them again.

## How it decides

- An absence goes to its preferred substitutes, then to 5 more people, then to 20 more, and then to everybody else. A wave gets 10 minutes, or less if the deadline is near, and ends early if nobody in it is left to reply. The last one lasts until the deadline. A `Policy` sets the sizes and the time.
- Preferred people are asked first, in the order given. Then come those with the fewest bookings, and names break ties.
- An offer stays open until the absence is filled or canceled, its deadline comes, or the person stops being qualified and free, as when they take another at that time. The deadline is the absence's start, unless it's given another.
- The first acceptance wins. Among replies at one instant, back-outs go first, then declines, and then acceptances. Of those, the absence with the earliest deadline goes first, and within an absence, whoever was asked first.
- If a holder backs out, the office is told, and the waves start again without anyone who has said no. If the deadline has passed, the absence is unfilled.
- A holder who stops being qualified or available still holds the absence, and the office is warned. Time that has passed doesn't count, so availability can be sent again without it.
- A reply names its offer by number, so a delayed reply to an old offer can't take a new one, or undo a newer booking. A holder who names the wrong number stays booked, and is given the right one in the answer `yours_under(number)`. The office isn't told.
- A canceled id can't be used again. If the same report comes again, even after the absence's end, nobody is asked, and each time the office gets the message `still_canceled`. If cover is needed after all, report it under a new id.
- An event is refused if its time is before the last one's. A report is refused if it prefers someone unknown, or if a different absence or a part has an id that it needs. A cancellation is refused if the absence is unknown, has ended without being canceled, or is a part whose whole hasn't been split.

### Booking someone whom the office has phoned

- A booking makes its person the holder of an absence that's being searched for or is unfilled, at any time until it ends. They needn't have been asked, and may have said no.
- They're confirmed under the number of their open offer, or else their next number. The other open offers are withdrawn, the waves stop, and the office gets no message.
- From then on they're a holder like any other. If they back out after the deadline, the office hears that the absence is unfilled, even for a second time, or that a whole is split.
- Booking the holder again changes nothing and sends nothing, even after the end.
- Any other booking is refused, with the reason, if the person or the absence is unknown, or the absence is canceled, over or someone else's. So is one for a whole that has been split, or for a part whose whole hasn't been.
- It's also refused if the person isn't qualified and free for all of the absence, including any time that has passed. If they've told the office that they're free after all, give their new times in a `substitute` line first.

### Absences in parts

The parts of 7b are called `7b/1`, `7b/2` and so on, and no other report can ever use those ids. The table has a row for each part, and none for the whole.

- The whole is offered first, under its own id, to those who are qualified and free for every part. The time between parts doesn't count. Its deadline can't be after the first part starts, and by default it's halfway between the first report and that start.
- At its deadline, or as soon as its last wave is out and no offer is open, the whole is split for good, and the office gets the message `split`. Each part is then an ordinary absence, with the same needs and preferred people, and its own start as its deadline. Those who said no to the whole may be asked too.
- Backing out of the whole restarts its waves before its deadline, and splits it from then on.
- Canceling the whole cancels each part that hasn't ended, even an unfilled one. If the whole is reported again and isn't canceled, the office gets `still_canceled` for each part that is.
- A holder who backs out of a whole, or whose whole is canceled, *keeps* the parts that have ended. No message says so.
- Someone who names a part while they hold the whole, or the whole while they hold parts, changes nothing. The answer `yours_instead(ids)` lists, in order, what they hold of it that hasn't ended.

### Limits to know about

- A booking has no number, so one that's sent again after a back-out books that person again.
- A row shows only who had the absence at its end, so the table is no record of hours worked.
- A reply with a misspelled name or id is answered only to its sender. The office isn't told, and it isn't a bad line.
- A repeated report must match the first exactly, even in the order of its `needs` and in whether it spells out its deadline. Otherwise it's refused as a different absence.
- An absence stays unfilled unless the office books someone or cancels it. To search again, report it under a new id with a later deadline. The old row still says UNFILLED, unless it's canceled before it ends.

[NOTES.md](NOTES.md) has the finer points.

## What's proved, and what's tested

These rules are proved of the library, for any sequence of events. The claims on `Desk` and `Desk.apply`, in [src/cover/desk.stet](src/cover/desk.stet), give them exactly, along with finer ones.

- An absence never has more than one holder, and nobody holds two times that overlap.
- An offer is made, and stays open, only while its person is qualified and free. Someone becomes a holder only while that's so, and only by accepting before the deadline or by being booked.
- A holder loses an absence only by backing out or by a cancellation, and keeps any part that has ended.
- Every reply gets exactly one confirmation or answer. A repeated reply to an offer that had been made changes nothing, though its call still moves on any search that's due.
- An acceptance of an open offer, in time and while qualified and free, is confirmed unless its sender says no in the same event, or it loses a tie to one that's confirmed.
- Every message agrees with the desk's records. Nobody gains or loses an offer or an absence without a message that says so, except for the parts that they keep.
- No absence or part is forgotten. By the last wave, everyone who can take it has been asked. A search ends with the first event at or after its deadline, and unless that event cancels it or books someone, the office is told that it's unfilled or split.
- The office is warned just when a new profile leaves a holder newly unqualified for an absence that isn't over, or takes away held time that's still to come.
- Only a caller's mistake is refused, and it changes nothing. A refused booking's reason is true.
- Every call to `apply` ends, and no lookup can fail. Only two counts, of an absence's offers and a desk's searches, are checked at run time to be under 2^56. Those are the two guards that `stet add` reports.

The rest is only tested, by examples and by random days that are checked against a separate model. That includes who is in each wave before the last, the order in which people are asked, the default deadlines, which of several true reasons is given, that the office hears nothing twice without cause, and the rows of `outcomes`. All of the command is only tested too, including its wording, its table and its order for lines with the same `at`.

The proofs stop at the messages that `apply` returns, and judge people by the latest profiles that it was given. It's up to the caller to send those messages, and to tick when `next_wake` says. The caller also has to check times before making an event of them, since building a `Span` that doesn't end after it starts, or an `Absence` whose deadline is too late, is a panic.

## How long it takes

These are measured times for the command to print its table, on one machine.

| A school year of 190 days | Time | Memory |
|-|-|-|
| 38,000 absences, each reported that morning, and 1,000 substitutes | 3 to 4 s | 0.2 GB |
| The same, all reported a second apart before the first day and left open | 14 s | 1.5 GB |
| 190,000 absences, each reported that morning, and 5,000 substitutes | 110 s | 3.8 GB |
| 150 absences of 190 parts and 1,000 substitutes, taken whole, with a third split halfway | 2 to 3 s | 1.2 GB |
| The same, all split at the start, and each part booked or accepted that morning | 14 to 18 s | 7.3 GB |
| The same, with no part covered | 13 to 16 s | 7.3 GB |
| 5,200 absences and 200 substitutes, while five leaves of 60 parts stay on offer, with daily or hourly windows | 0.2 s | 30 MB |
| The same, with quarter-hour windows, listed forwards or backwards | 0.3 s | 50 MB |

- A wave's time grows with the number of substitutes, and a desk remembers each person's latest offer of every absence. Splitting those 150 absences makes 28.5 million offers, which is where their memory and most of their time go.
- A call works only on the searches that are due or overlap an absence that it names. It glances at the others, but just once for all that share their times and the end of their wave. A new profile is checked against every open search.
- A person's windows are sorted and joined when they're given, so their number and order hardly matter.

test/day_by_day.py and test/short_windows.py check the last two points, and slow/day_by_day.sh runs the first of those scripts at full size.
