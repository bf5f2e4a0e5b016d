# Notes

## Open questions about the spec
- **Can an absence still be filled once it has begun?** The spec doesn't say when one counts as unfilled. Here the search ends when the absence starts, unless the caller gives it a later deadline.
- **What if a holder loses a qualification, or their free time, after being confirmed?** The spec checks only on offer and on acceptance. Here the booking stands and the office is told, since a calendar may well show someone as busy just because of this booking.

## Rules that must always hold
1. An absence never has more than one holder.
2. Nobody holds two absences that overlap, even when acceptances arrive at the same instant.
3. Nobody is offered an absence, or confirmed for it, unless they are qualified and free at that moment.
4. A repeated reply changes nothing.
5. A confirmed substitute is never displaced. They lose the absence only if they back out or the office cancels it.
6. Every reply gets one clear answer, however late it is.
7. No absence is forgotten: it goes out in ever wider waves until it's covered, or the office is told that it's unfilled.
