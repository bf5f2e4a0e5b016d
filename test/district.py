#!/usr/bin/env python3
"""Replays a district's absences through the built command, and checks the table that it prints.

The optional arguments are the numbers of school days, of substitutes, and of absences a day.
"""
import collections
import random
import sys

from timed import at, replay, span

days, people, per_day = map(int, sys.argv[1:] or (40, 1000, 200))
rng = random.Random(1)

subjects = [f"subject{n}" for n in range(10)]
teaches = {f"person{n}": rng.sample(subjects, 3) for n in range(people)}
teachers = {subject: [name for name in teaches if subject in teaches[name]] for subject in subjects}
free_days = {name: {day for day in range(days) if rng.random() < 0.8} for name in teaches}

events = []
for name in teaches:
    available = [span(day) for day in sorted(free_days[name])]
    events.append(dict(at=at(0, 0), type="substitute", name=name, qualifications=teaches[name],
                       available=available))

# Most absences are accepted by three people at one instant. The rest go through every wave.
absences, acceptors = {}, {}
for day in range(days):
    for n in range(per_day):
        id, subject = f"day{day}-{n}", rng.choice(subjects)
        hour, minute = rng.randrange(8, 13), rng.randrange(60)
        preferred = rng.sample(teachers[subject], 3)
        absences[id] = (day, subject)
        acceptors[id] = preferred if rng.random() < 0.9 else []
        events.append(dict(at=at(day, 6, minute), type="absence", id=id, **span(day, hour, hour + 3),
                           needs=[subject], preferred=preferred))
        events += [dict(at=at(day, 6, minute + 5), type="accept", absence=id, name=name)
                   for name in acceptors[id]]
events.append(dict(at=at(days, 0), type="tick"))

rows = replay(f"{len(events)} events", events).rows()
assert sorted(row[0] for row in rows) == sorted(absences)

booked = collections.defaultdict(list)
for id, start, end, cover in rows:
    if cover != "UNFILLED":
        (day, subject), name = absences[id], cover.removeprefix("covered by ")
        assert name in acceptors[id] and subject in teaches[name] and day in free_days[name], id
        assert all(end <= since or until <= start for since, until in booked[name]), id
        booked[name].append((start, end))

assert sum(map(len, booked.values())) > len(absences) / 2
