# Notes

## Open questions about the spec
None.

## Rules that must always hold
1. An absence never has more than one holder, and nobody holds two overlapping times, whole or in parts, even when acceptances arrive at the same instant.
2. Nobody is offered an absence, or confirmed for it, unless they are qualified and free at that moment. Nobody is given an absence or a part that has ended.
3. A holder is never displaced. They lose the absence only if they back out or the office cancels it, and they keep any part that ended while they held it, whatever follows.
4. Every reply gets one clear answer, however late it is, and a repeated reply to an offer that had been made changes nothing. Until an absence is over, a holder who replies about it is always told whether they still hold it, and nobody else is ever told that they do.
5. No message is untrue, and nobody gains or loses an offer or an absence without being told, except that a whole's holder keeps its ended parts in silence.
6. No absence is forgotten: it goes out in ever wider waves until it's covered, or the office is told that it's unfilled, which is never before its deadline. A whole is never unfilled: the office is told that it's split.
7. No part is lost or doubled: each is always searched for, held by one person, canceled or reported unfilled, and is never on offer or held both with the whole and alone.
8. No report of a canceled absence passes without the office being told that nobody is being asked.
9. Whoever the office books is told so once, and the table shows it. A back-out never undoes a booking on a later line.
10. A refused event changes nothing, and a refused booking's reason is true.
11. The office is warned each time a holder stops being available for held time that's still to come, and never for time that has passed.

## Other rules
These are the ones that neither SPEC.md nor README.md gives.

### Names and times
- Names, ids and qualifications are compared exactly, including their case.
- Times go down to the microsecond.
- A span doesn't include its end. So an absence or a part has ended at that very instant, and back-to-back absences don't overlap. There's no allowance for travel. Windows of availability that touch count as one.
- An absence without parts is one unbroken span, and one person covers all of it or nobody does. So nobody who works only school hours is free for one of several days: report it in parts.
- A deadline can't be after the absence's end. An acceptance at its very instant is too late, and an absence that's reported after it is unfilled at once.
- Once an absence has ended, nobody can back out of it.

### Waves
- The first wave has all the preferred people who are qualified and free, however many they are.
- "Fewest bookings" counts every absence that someone holds on this desk, past or future. A whole counts as one, and so does each part that they kept.
- A wave's time starts when it's sent, so a late tick doesn't skip a wave.
- Someone who becomes qualified and free during a search waits for its next wave. After the last wave they're asked at once, in the usual ranking if one event frees several.
- Searches that are due at the same instant move on in the order that they began. One that a back-out restarts counts from then.

### Replies
- To say no is to decline an open offer, or to back out, and whoever does is never asked for that absence again. A `decline` of an offer that was already withdrawn changes nothing, so that person may be asked again.
- A holder's `decline` doesn't give up the absence, and only `back_out` does. One who sends both at the same instant is told both times that they've backed out. `back_out` on an open offer counts as `decline`.
- A reply that comes before its offer is answered and forgotten, so the same reply can win later.
- The answer to a late reply may give the reason that the offer was withdrawn for, such as that someone else took it, even if that holder has since left.
- Whether someone who names the wrong offer is a holder is judged after all of that instant's replies. So one who gives the absence up at that instant hears that the offer was replaced or never made, and one who wins it then is given its number, perhaps just ahead of their confirmation. A holder is still given it after the absence's end.
- Ties are settled one absence at a time, with no search for the pairing that would cover the most. Absences with the same deadline go in order of id.
- Replies in separate calls are taken in the order of the calls, even if they give the same time.

### What the office hears
- The office is warned when a holder stops being qualified for an absence that isn't over, but not if they then lose another qualification. It's warned by each update that takes away held time for which they were available until then, even if it gives other time back.
- Those warnings come once for each absence or whole, and after a split once for each part. Losing both at once brings both, with the qualification first. The office isn't told when either is put right.
- The same report or cancellation may come twice. That gets no message, unless it's a report of something canceled.
- The office hears of nothing else twice, except that an absence is unfilled again after a booking.

### Absences in parts
- A whole's default deadline is rounded down to the microsecond, and a repeated report doesn't move it. It's the deadline that counts in a tie.
- A whole is split as it's reported if nobody can be asked, or if its deadline has passed. Any part that has begun by a split is unfilled at once, unless it has ended and its holder keeps it.
- A part's offers are numbered from 1, whatever was offered of the whole.
- Someone who replies about a part that they kept hears that it's over, whatever they say and whichever number they give.
- If all that someone holds has ended, naming a part for its whole, or the reverse, gets the answer that anyone else would get.
- Canceling every part doesn't cancel the whole.
- A part of a whole that was canceled without being split can't be canceled by itself. That's refused, and doesn't count as a repeat.
- Booking whoever the table shows against a row is a silent repeat, even if they're no longer qualified or available, it's a part of a whole that they hold, or it's a part that they kept.

### If a tick is late
- A part can't be canceled or booked until some event has brought the split about. If the whole is canceled first, any part that ended with no holder is reported unfilled.
- A booking finds the search still on: an offer that's still open gives its number, and the office never hears that the absence was unfilled. A whole can then still be booked, unless one of its parts has ended, which is a reason of its own, `part_ended`.
