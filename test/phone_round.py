#!/usr/bin/env python3
"""Replays days on which nobody replies and the office books everyone, and checks what's printed.

The optional arguments are the numbers of school days, of substitutes, and of absences a day.
"""
import sys

from timed import at, replay, span

days, people, per_day = map(int, sys.argv[1:] or (10, 300, 200))

available = [span(day) for day in range(days)]
events = [dict(at=at(0, 0), type="substitute", name=f"person{n}", qualifications=[],
               available=available) for n in range(people)]

# A third are booked during the search, a third once they're unfilled, and a third as wholes. Each
# booking comes again after the absence's end.
rows, confirmations = {}, []
for day in range(days):
    morning, afternoon = span(day, 9, 12), span(day, 13, 16)
    for n in range(per_day):
        id, name = f"day{day}-{n}", f"person{n}"
        is_late, is_whole = n % 3 == 1, n % 3 == 2
        times = dict(parts=[morning, afternoon]) if is_whole else morning
        events.append(dict(at=at(day, 6), type="absence", id=id, needs=[], preferred=[name], **times))
        for when in (at(day, 9, 20) if is_late else at(day, 6, 5), at(day, 17)):
            events.append(dict(at=when, type="book", absence=id, name=name))
        rows |= {row: f"covered by {name}" for row in ([f"{id}/1", f"{id}/2"] if is_whole else [id])}
        confirmations.append(f"to {name}, {id} offer {2 if is_late else 1}: confirmed")

run = replay(f"{len(confirmations)} bookings", events, "-m")
confirmed = [message for message in run.messages() if message.endswith("confirmed")]
assert sorted(confirmed) == sorted(confirmations)

cells = run.rows()
assert len(cells) == len(rows) and {row[0]: row[3] for row in cells} == rows
