# Cover

A library that offers teacher absences to qualified substitutes in timed waves, and settles competing acceptances without double booking anyone. A small command replays a file of events through it.

## The command

    stet build
    tmp/main examples/monday.jsonl

prints

    ABSENCE     START                 END                   COVER
    7b-maths    2027-01-11T09:00:00Z  2027-01-11T12:00:00Z  covered by bob
    9a-physics  2027-01-11T11:00:00Z  2027-01-11T15:00:00Z  covered by cat
    8c-french   2027-01-11T13:00:00Z  2027-01-11T14:00:00Z  UNFILLED

    2 covered, 1 unfilled, 0 still searching, 0 canceled

`--messages` also prints each message that would be sent. `--wave-time 5m --group 3 --group 10` changes the waves. The exit code is 1 for a bad line, and 2 for a bad option or a file that can't be read.

Each line of the file is a JSON object with an `at` time and a `type`, and the lines are in order of time. Times are RFC 3339, with any offset.

| `type` | Its other fields |
|-|-|
| `substitute` | `name`, `qualifications`, and `available`, a list of `{"start", "end"}`. A later line for that name replaces these |
| `absence` | `id`, `start`, `end`, `needs`, and optionally `preferred` and `deadline`. In place of `start` and `end` it may give `parts`, a list of two or more `{"start", "end"}`, in order, that may touch but not overlap |
| `accept`, `decline`, `back_out` | `absence`, `name`, and `offer`, the offer's number, if it isn't 1 |
| `book` | `absence`, and the `name` of someone who has said yes to the office |
| `cancel` | `absence` |
| `tick` | None. The replay stops at the last line's time, so end with a tick to let the open searches run out |

## The library

Add it to a Stet project with `stet add PATH/src/cover school/cover`, and write `import school/cover`. [examples/morning.stet](examples/morning.stet) is a whole program, [src/wording.stet](src/wording.stet) words every message in full, and [src/cover/cover.stet](src/cover/cover.stet) lists the types.

- `desk.apply(now, event)` takes a substitute, an absence, a cancellation, a booking (`:book(absence, name)`), replies or a tick, and returns the messages to send.
- `desk.next_wake()` says when to apply a tick, if nothing else happens first.
- `desk.state(id)` is `searching`, `covered(holder)`, `unfilled` or `canceled`, or `split` for a whole whose parts have gone on alone. It takes a part's id too.
- `desk.outcomes()` gives the id, times and state of each row of the table, in order of report.
- `Job.in_parts(id, parts, needs)` makes the job of an absence in parts. `Parts.of(spans)` is none if they aren't fit to be parts.

A desk reads no clock and saves nothing. The same events always give the same desk, so to survive a restart, keep the events and apply them again.

## How it decides

- **Waves.** An absence goes to its preferred substitutes, then to 5 more people, then to 20 more, and then to everybody else. A wave gets 10 minutes, or less if the deadline is near, and ends early if nobody in it is left to reply. A `Policy` sets the sizes and the time.
- **Ranking.** Preferred people come first, in the order given. Then come those with the fewest bookings, and names break ties.
- **Earlier offers stay open** until the absence is filled or canceled, its deadline comes, or the person stops being qualified and free. The deadline is the absence's start, unless it's given another.
- **Ties.** The first acceptance wins. Pass replies that arrive at the same instant in one event, in any order. Back-outs go first, then declines, then the absence with the earliest deadline, and within an absence, whoever was asked first.
- **Backing out.** The office is told, and the waves start again without anyone who has said no. If the deadline has passed, the absence is unfilled.
- **A holder who loses time** keeps the booking, and the office is warned each time that a new profile takes away held time that's still to come. So availability can be sent again without the time that has passed.
- **A reply names its offer by number,** so a delayed reply to an old offer can't take a new one, or undo a newer booking. A holder who names any number but the one that they hold it by stays booked, and is told so with the right number, in the answer `yours_under(number)`. The office isn't told.
- **A canceled id can't be used again.** If the same report comes again, even after the absence's end, it stays canceled and nobody is asked. The office is told so each time, in the message `still_canceled`. If cover is needed after all, report it under a new id.

### Booking someone whom the office has phoned

- **A booking makes its person the holder** of an absence that's being searched for or is unfilled, at any time until it ends. It works for a whole before its split, and for a part after it. They needn't have been asked, and may have said no.
- **They're confirmed** under the number of their open offer, or else their next number. The other open offers are withdrawn, the waves stop, and the office gets no message. From then on they're a holder like any other, so if they back out after the deadline, the office hears that it's unfilled, even for a second time, or that a whole is split.
- **Booking the holder again** changes nothing and sends nothing, even after the end.
- **It's refused, with the reason,** if the person or the absence is unknown, the absence is canceled, over or someone else's, or the person isn't qualified and free. If they've told the office that they're free after all, give their new times in a `substitute` line first.
- **Among lines with the same `at`,** the command settles the back-outs above a `book` line just before it, and all other replies afterwards. So a booking can replace someone who has just backed out, and beats an acceptance.

### Absences in parts

The parts of 7b are called `7b/1`, `7b/2` and so on, and no other report can use those ids. The table has a row for each part, and none for the whole.

- **One person first.** The whole is offered under its own id to those who are qualified and free for every part. The time between parts doesn't count. Its deadline can't be after the first part starts, and by default it's halfway between the first report and that start.
- **Splitting.** At its deadline, or as soon as its last wave is out and no offer is open, the whole is split for good, and the office gets the message `split`. Each part is then an ordinary absence, with the same needs and preferred people, and its own start as its deadline. Those who said no to the whole may be asked too.
- **Backing out** of the whole restarts its waves before its deadline, and splits it from then on. The parts that have ended stay with that holder, each as a booking, with no message.
- **Canceling** the whole cancels each part that hasn't ended. One part can be canceled only after a split. If the whole is reported again and isn't canceled, the office gets `still_canceled` for each part that is.
- **Naming the wrong one.** Someone who names a part while they hold the whole, or the whole while they hold parts, changes nothing. The answer `yours_instead(ids)` lists what they hold of it that hasn't ended.

### Limits to know about

- A booking has no number, so one that's sent again after a back-out books that person again.
- A row shows only who had the absence at its end, so the table is no record of hours worked.
- A reply with a misspelled name or id is answered only to its sender. The office isn't told, and it isn't a bad line.
- A repeated report must match the first exactly, even in the order of its `needs` and in whether it spells out its deadline. Otherwise it's refused as a different absence.
- An absence stays unfilled unless the office books someone or cancels it. To search again, report it under a new id with a later deadline. The old row still says UNFILLED, unless it's canceled before it ends.

[NOTES.md](NOTES.md) has the finer points.

## What's proved, and what's tested

These are proved of the library, for any sequence of events. In them, "at the same instant" means in one event, and to "say no" is to decline an offer while it's open, or to back out. A no to an offer that has already been withdrawn doesn't count, and a no to a whole doesn't count for its parts.

- An absence never has more than one holder, and nobody holds two times that overlap, whether as absences, as parts of a whole, or as ended parts that stayed with them.
- An offer goes only to someone who has every qualification, is available throughout it or each of its parts, and holds nothing that overlaps. It's open only while that's still so. Someone becomes a holder only by accepting before the deadline or by being booked, and only while qualified and free in that way. Nobody is given an absence or a part that has ended, but they may be given one that's under way.
- Whoever is booked gets exactly one confirmation, under the number of their open offer or else their next, and other people's open offers of it are withdrawn. The `state` of the absence, and of each of its parts, is then covered by them.
- The reason that a booking is refused for is true. Putting it into words is only tested.
- Someone who has said no to an absence gets no other offer of it, unless they're booked for it.
- A holder loses an absence only if they back out, or it or its whole is canceled.
- These change nothing: repeating a reply to an offer that had been made, however much later; a holder's reply that names the wrong offer, a part for its whole, or the reverse; and booking someone for what they still hold. A call with nothing else in it confirms nobody, and moves on only the searches whose waves have run out, and their parts. That it moves those on exactly as a tick would is only tested.
- Every reply gets exactly one confirmation or answer. An acceptance of an open offer, in time and while qualified and free, is confirmed unless its sender says no at the same instant or it loses a tie. It loses a tie only if someone who was offered that absence earlier is confirmed for it, or if its sender is confirmed for an overlapping absence whose deadline is no later.
- A holder who replies about their absence, under any number, is told that it's still theirs if it is, and otherwise that they've backed out. If they named the wrong number, they're given the one that they hold it by. The only other answer that a holder can get is that the absence is over.
- Only the holder is told that an absence is theirs, counting someone with whom an ended part stayed, and nobody who still holds one is told that it's withdrawn. A withdrawal's reason is true. An answer agrees with the desk's record of that offer, and any reason in it is either true now or the one that the offer was withdrawn for.
- Nobody gains or loses an offer or an absence without a message that says so, except that a whole's ended parts stay in silence. The office is told of each back-out and each split.
- A holder's new profile brings the office a "not available" warning just when it takes away some of the absence's time, from that instant on, for which they were available until then. Time between parts doesn't count. It brings a "not qualified" one just when the absence isn't over, and they had all its qualifications and now don't.
- After every call, each search has a wave out that still has time. A wave gets no more than the policy's time, except the last. A tick moves a search whose wave has run out on to a later wave, and leaves the other searches alone. From the last wave on, everyone who is qualified and free has an open offer or has said no.
- `next_wake` is the earliest time at which a search's wave ends, or none if there's no search. It's after the last event, and never after a search's deadline.
- A search ends with the first event that's applied at or after its deadline. Unless that event cancels the absence or books someone for it, the office is told that it's unfilled, or split if it's a whole. The office is never told "unfilled" sooner, or about a whole.
- A whole is split before its deadline only if nobody can take it, or all who can have said no. It's never left searching with no offer open.
- After every call, each part is searched for, covered, canceled or unfilled. It's an absence of its own only when it isn't on offer or held with the whole, and then has the whole's needs and preferred people, and its own start as its deadline.
- A part that ended while someone held it stays theirs. One that hasn't ended counts as covered only while someone holds it or its whole.
- Canceling a whole cancels each of its parts that hasn't ended, and no other absence.
- Someone gets `yours_instead` just when they name a part while they hold its whole, or name the whole while they hold parts of it, and what they hold hasn't ended. It lists just what they hold of it that hasn't ended.
- A canceled absence stays canceled, and whenever it's reported again, the office is told so, unless the report is refused as a mistake. If a whole that isn't canceled is reported again, the office is told which of its parts are canceled.
- All this is judged by the absences and the latest profiles that the caller gave. An event is refused only for one of the mistakes in NOTES.md, and then changes nothing.
- Every call to `apply` ends, and no lookup in the library can fail. All that's left to check at run time is that an absence has had fewer than 2^56 offers, which are counted in two places, and a desk fewer than 2^56 searches. Those are the three guards that `stet add` reports.

The proofs stop at the messages that `apply` returns. Sending them, and ticking when `next_wake` says, are up to the caller. So is checking times before making an event of them: building a `Span` that doesn't end after it starts, or an `Absence` whose deadline is too late, is a panic and not a refusal.

These are only tested, by examples and by random days that are checked from the messages alone, under random policies and with late ticks:

- who is in each wave before the last, the order in which people are asked, and that a wave gets its full time
- that the desk's order of offers is the order they were sent in, and which of two absences with the same deadline goes first
- that an offer is recorded as declined only when its person said no, and which reason is given when several are true
- that the office hears of nothing twice, apart from a canceled absence once for each report, a warning once for each profile that brings it, and an absence that's unfilled again after a booking, that any other repeated report is silent, and that only a booking reopens an unfilled absence
- that the office gets no message about a booking, and which of several true reasons a refused one is given
- that the deadline defaults to the start, or to halfway for a whole, and a span leaves out its end
- that `outcomes` has the right rows, the order of the ids in `yours_instead`, and how wholes and parts count as bookings in the ranking
- that a part that ended with no holder is reported unfilled when its whole is canceled ahead of a late tick

All of the command is only tested, by examples, a district's absences, some that last a year, and days on which the office books everyone. That includes its table, and the order that it gives to lines with the same `at`, which random files check too.

## How long it takes

These are measured times for the command to print its table, on one machine.

| A school year of 190 days | Time | Memory |
|-|-|-|
| 38,000 absences, each reported that morning, and 1,000 substitutes | 3 to 4 s | 0.2 GB |
| The same, all reported a second apart before the first day and left open | 14 s | 1.5 GB |
| 190,000 absences, each reported that morning, and 5,000 substitutes | 110 s | 3.8 GB |
| 150 absences of 190 parts and 1,000 substitutes, taken whole, with a third split halfway | 2 to 3 s | 1.2 GB |
| The same, all split at the start, and each part booked or accepted that morning | 14 to 18 s | 7.3 GB |
| The same, with no part covered | 13 to 16 s | 7.3 GB |
| 5,200 absences and 200 substitutes, while five leaves of 60 parts stay on offer, with daily or hourly windows | 0.2 s | 30 MB |
| The same, with quarter-hour windows, listed forwards or backwards | 0.3 s | 50 MB |

- A wave's time grows with the number of substitutes, and a desk remembers each person's latest offer of every absence. Splitting those 150 absences makes 28.5 million offers, which is where their memory and most of their time go.
- A call works only on the searches that are due or overlap an absence that it names. It glances at the others, but just once for all that share their times and the end of their wave. A new profile is checked against every open search.
- A person's windows are sorted and joined when they're given, so their number and order hardly matter.

test/day_by_day.py and test/short_windows.py check the last two points, and slow/day_by_day.sh runs the first of those scripts at full size.
