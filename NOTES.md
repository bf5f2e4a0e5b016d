# Notes

## Open questions about the spec
None.

## Rules that must always hold
1. An absence never has more than one holder.
2. Nobody holds two overlapping times, whole or in parts, even when acceptances arrive at the same instant.
3. Nobody is offered an absence, or confirmed for it, unless they are qualified and free at that moment.
4. A repeated reply to an offer that had been made changes nothing.
5. A confirmed substitute is never displaced. They lose the absence only if they back out or the office cancels it.
6. Every reply gets one clear answer, however late it is. No message is untrue, and nobody gains or loses an offer or an absence without being told, except that a whole's ended parts stay with its holder in silence.
7. No absence is forgotten: it goes out in ever wider waves until it's covered, or the office is told that it's unfilled. A whole is never unfilled: the office is told that it's split.
8. Until an absence is over, a holder who replies about it is always told whether they still hold it, and nobody else is ever told that they do.
9. No report of a canceled absence passes without the office being told that nobody is being asked.
10. No part is lost or doubled: each is always searched for, held by one person, canceled or reported unfilled, and is never on offer or held both with the whole and alone.
11. A part that ended while someone held it stays theirs, whatever follows.
12. Whoever the office books is told so once, and the table shows it.
13. A refused booking changes nothing, and its reason is true.
14. A back-out never undoes a booking on a later line.
15. The office is warned each time a holder stops being available for held time that's still to come, and never for time that has passed.

## Other rules
- Names, ids and qualifications are compared exactly, including their case.
- Times are kept to the microsecond.
- A span doesn't include its end, so back-to-back absences don't overlap. There's no allowance for travel. Windows of availability that touch count as one.
- An absence without parts is one unbroken span, and is covered whole or not at all. So nobody who works only school hours is free for one of several days: report it in parts.
- A search ends when its absence starts, unless it has another deadline or has parts. So if the holder of a 9:00 to 15:00 absence backs out at 9:01, nobody is asked.
- An acceptance at the very instant of the deadline is too late. A deadline can't be after the absence's end.
- An absence that's reported after its deadline is unfilled at once. Unfilled is final, unless the office books someone or cancels it: to search again, report it under a new id with a later deadline.
- The first wave has all the preferred people who are qualified and free, however many they are.
- "Fewest bookings" counts every absence that someone holds on this desk, past or future. A whole counts as one.
- A wave's time starts when it's sent, so a late tick doesn't skip a wave.
- Someone who becomes qualified and free during a search waits for its next wave. After the last wave they're asked at once, in the usual ranking if one event frees several.
- Someone who has declined or backed out is never asked for that absence again, though the office may book them. A late `decline` of an offer that was already withdrawn changes nothing, so that person may be asked again.
- A reply that comes before its offer is answered and forgotten, so the same reply can win later.
- The answer to a late reply may give the reason that the offer was withdrawn for, such as that someone else took it, even if that holder has since left.
- A holder's `decline` doesn't give up the absence, and only `back_out` does. `back_out` on an open offer counts as `decline`.
- A holder who sends `decline` and `back_out` at the same instant is told both times that they've backed out.
- Whether someone who names the wrong offer is a holder is judged after all of that instant's replies. So one who gives the absence up at that instant hears that the offer was replaced or never made, and one who wins it then is given its number, perhaps just ahead of their confirmation. A holder is still given it after the absence's end.
- A holder who loses a qualification or free time keeps the booking. The office is warned when they stop being qualified, but not if they then lose another qualification. It's warned by each update that takes away held time for which they were available until then, even if it gives other time back. That's once for each absence or whole, and after a split once for each part. Losing both at once brings both warnings. The office isn't told when either is put right.
- Once an absence has ended, nobody can back out of it or cancel it.
- Ties are settled one absence at a time, with no search for the pairing that would cover the most. Absences with the same deadline go in order of id.
- Replies in separate calls are taken in the order of the calls, even if they give the same time.
- The same report or cancellation may come twice, and gets no message unless it's a report of a canceled absence, or of a whole with canceled parts. These are refused: a different absence with the same id or that needs a part's id, a preferred name that isn't known, canceling an unknown absence, or a part before a split, and a time before the last event's.
- At each instant, the command first sends what's due, then applies that instant's other events in order, and then all its replies together, apart from any back-outs that a booking has brought forward.
- The command prints times in UTC, skips blank lines, refuses unknown fields, and prints no table if a line is bad.

### Absences in parts
- A whole's default deadline is rounded down to the microsecond, and a repeated report doesn't move it. It's the deadline that counts in a tie.
- A whole is split as it's reported if nobody can be asked, or if its deadline has passed. Any part that has begun by the split is unfilled at once.
- Nobody can report a part by itself, even after the split or a cancellation.
- A part's offers are numbered from 1, whatever was offered of the whole.
- A part has ended at the very instant of its end. One that's under way when its holder backs out doesn't stay theirs.
- Someone who replies about an ended part that stayed with them hears that it's over, whatever they say and whichever number they give.
- Someone who names the whole while they hold parts is told only of those that haven't ended.
- If all that someone holds has ended, naming the wrong one gets the answer that anyone else would get.
- Canceling the whole also cancels an unfilled part that hasn't ended. Canceling every part doesn't cancel the whole.
- A part of a whole that was canceled without being split can't be canceled by itself. That's refused, and doesn't count as a repeat.
- If a tick is late, a part can't be canceled until some event has brought the split about. If the whole is canceled first, any part that ended with no holder is reported unfilled.

### Bookings by the office
- A booking is refused if the person or the absence is unknown, the absence is canceled or has ended, someone else holds it, the person isn't qualified and free, it's a whole that has been split, or it's a part whose whole hasn't been. An absence has ended at the very instant of its end.
- Whoever is booked must be down as qualified, and as free for all of it, including any time that has passed.
- Booking whoever the table shows as covering it is a silent repeat, even if they're no longer qualified or available, it's a part of a whole that they hold, or it's an ended part that stayed with them.
- The person's open offers of other absences that overlap it are withdrawn, as after an acceptance.
- Just before a `book` line, the command settles together the `back_out` lines above it that have the same `at` and are still waiting, with all that follows from them, whoever they're from. That instant's other replies, including later back-outs, come after the booking. So it beats an acceptance, and is refused if someone else holds the absence and only backs out on a later line.
- If a tick is late, a booking finds the search still on: an offer that's still open gives its number, and the office never hears that the absence was unfilled. A whole can then still be booked, unless one of its parts has ended, which is a reason of its own, `part_ended`. A part can't be until some event has brought the split about.
