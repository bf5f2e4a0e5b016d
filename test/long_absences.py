#!/usr/bin/env python3
"""Replays long absences in daily parts through the built command, and checks every row.

The optional arguments are the numbers of parts in each absence, of substitutes, and of absences.
"""
import sys

from timed import at, replay, span

days, people, count = map(int, sys.argv[1:] or (190, 1000, 30))
halfway = days // 2

parts = [span(day) for day in range(days)]
events = [dict(at=at(0, 0), type="substitute", name=f"person{n}", qualifications=[],
               available=parts) for n in range(people)]

# Each is taken whole. Halfway through, a third are given up and a third are canceled. Whoever gave
# one up then takes its last part again.
expected = {}
for n in range(count):
    id, name = f"class{n}", f"person{n}"
    covered = f"covered by {name}"
    events.append(dict(at=at(0, 6), type="absence", id=id, parts=parts, needs=[], preferred=[name]))
    events.append(dict(at=at(0, 6, 5), type="accept", absence=id, name=name))
    later = (covered, "UNFILLED", "canceled")[n % 3]
    expected |= {f"{id}/{day + 1}": covered if day < halfway else later for day in range(days)}
    if n % 3 == 1:
        events.append(dict(at=at(halfway, 6), type="back_out", absence=id, name=name))
        events.append(dict(at=at(halfway, 6, 5), type="accept", absence=f"{id}/{days}", name=name))
        expected[f"{id}/{days}"] = covered
    elif n % 3 == 2:
        events.append(dict(at=at(halfway, 6), type="cancel", absence=id))
events.append(dict(at=at(days, 0), type="tick"))

rows = replay(f"{len(expected)} parts", events).rows()
assert len(rows) == len(expected) and {row[0]: row[3] for row in rows} == expected
