# Notes

## Open questions about the spec
None.

## Rules that must always hold
1. An absence never has more than one holder.
2. Nobody holds two absences that overlap, even when acceptances arrive at the same instant.
3. Nobody is offered an absence, or confirmed for it, unless they are qualified and free at that moment.
4. A repeated reply to an offer that had been made changes nothing.
5. A confirmed substitute is never displaced. They lose the absence only if they back out or the office cancels it.
6. Every reply gets one clear answer, however late it is. No message is untrue, and nobody gains or loses an offer or an absence without being told.
7. No absence is forgotten: it goes out in ever wider waves until it's covered, or the office is told that it's unfilled.
8. Until an absence is over, a holder who replies about it is always told whether they still hold it, and nobody else is ever told that they do.
9. No report of a canceled absence passes without the office being told that nobody is being asked.

## Other rules
- Names, ids and qualifications are compared exactly, including their case.
- Times are kept to the microsecond.
- A span doesn't include its end, so back-to-back absences don't overlap. There's no allowance for travel. Windows of availability that touch count as one.
- An absence is one unbroken span, and is covered whole or not at all. So nobody who works only school hours is free for one of several days: report each day under its own id.
- A search ends when its absence starts, unless it has another deadline. So if the holder of a 9:00 to 15:00 absence backs out at 9:01, nobody is asked.
- An acceptance at the very instant of the deadline is too late. A deadline can't be after the absence's end.
- An absence that's reported after its deadline is unfilled at once. Unfilled is final, apart from canceling: to try again, report it under a new id with a later deadline.
- The first wave has all the preferred people who are qualified and free, however many they are.
- "Fewest bookings" counts every absence that someone holds on this desk, past or future.
- A wave's time starts when it's sent, so a late tick doesn't skip a wave.
- Someone who becomes qualified and free during a search waits for its next wave. After the last wave they're asked at once, in the usual ranking if one event frees several.
- Declining is final for that absence. A late `decline` of an offer that was already withdrawn changes nothing, so that person may be asked again.
- A reply that comes before its offer is answered and forgotten, so the same reply can win later.
- The answer to a late reply may give the reason that the offer was withdrawn for, such as that someone else took it, even if that holder has since left.
- A holder's `decline` doesn't give up the absence, and only `back_out` does. `back_out` on an open offer counts as `decline`.
- A holder who sends `decline` and `back_out` at the same instant is told both times that they've backed out.
- Whether someone who names the wrong offer is a holder is judged after all of that instant's replies. So one who gives the absence up at that instant hears that the offer was replaced or never made, and one who wins it then is given its number, perhaps just ahead of their confirmation. A holder is still given it after the absence's end.
- A holder who loses a qualification or free time keeps the booking. The office is warned once when they stop being qualified, and once when they stop being available, even if both happen together. It isn't told when either is put right.
- Once an absence has ended, nobody can back out of it or cancel it.
- Ties are settled one absence at a time, with no search for the pairing that would cover the most. Absences with the same deadline go in order of id.
- Replies in separate calls are taken in the order of the calls, even if they give the same time.
- The same report or cancellation may come twice, and gets no message unless it's a report of a canceled absence. These are refused: a different absence with the same id, a preferred name that isn't known, canceling an unknown absence, and a time before the last event's.
- At each instant, the command first sends what's due, then applies that instant's other events in order, and then all its replies together.
- The command prints times in UTC, skips blank lines, refuses unknown fields, and prints no table if a line is bad.
