#!/usr/bin/env python3
"""Replays a district's absences through the built command, and checks the table that it prints.

The optional arguments are the numbers of school days, of substitutes, and of absences a day.
"""
import collections
import datetime
import json
import os
import random
import subprocess
import sys
import time

days, people, per_day = map(int, sys.argv[1:] or (40, 1000, 200))
rng = random.Random(1)


def at(day, hour, minute=0):
    moment = datetime.datetime(2027, 1, 11) + datetime.timedelta(day, hours=hour, minutes=minute)
    return moment.isoformat() + "Z"


subjects = [f"subject{n}" for n in range(10)]
teaches = {f"person{n}": rng.sample(subjects, 3) for n in range(people)}
teachers = {subject: [name for name in teaches if subject in teaches[name]] for subject in subjects}
free_days = {name: {day for day in range(days) if rng.random() < 0.8} for name in teaches}

events = []
for name in teaches:
    available = [dict(start=at(day, 8), end=at(day, 16)) for day in sorted(free_days[name])]
    events.append(dict(at=at(0, 0), type="substitute", name=name, qualifications=teaches[name],
                       available=available))

# Most absences are accepted by three people at one instant. The rest go through every wave.
absences, acceptors = {}, {}
for day in range(days):
    for n in range(per_day):
        id, subject = f"day{day}-{n}", rng.choice(subjects)
        hour, minute = rng.randrange(8, 13), rng.randrange(60)
        preferred = rng.sample(teachers[subject], 3)
        absences[id] = (day, subject)
        acceptors[id] = preferred if rng.random() < 0.9 else []
        events.append(dict(at=at(day, 6, minute), type="absence", id=id, start=at(day, hour),
                           end=at(day, hour + 3), needs=[subject], preferred=preferred))
        events += [dict(at=at(day, 6, minute + 5), type="accept", absence=id, name=name)
                   for name in acceptors[id]]
events.append(dict(at=at(days, 0), type="tick"))

with open("events.jsonl", "w") as file:
    file.writelines(json.dumps(event) + "\n" for event in sorted(events, key=lambda e: e["at"]))

began = time.monotonic()
printed = subprocess.check_output([os.environ["PROGRAM"], "events.jsonl"], text=True).splitlines()
print(f"{len(events)} events in {time.monotonic() - began:.1f} s: {printed[-1]}")

rows = [line.split() for line in printed[1:-2]]
assert sorted(row[0] for row in rows) == sorted(absences)

booked = collections.defaultdict(list)
for id, start, end, *outcome in rows:
    if outcome != ["UNFILLED"]:
        (day, subject), name = absences[id], outcome[-1]
        assert name in acceptors[id] and subject in teaches[name] and day in free_days[name], id
        assert all(end <= since or until <= start for since, until in booked[name]), id
        booked[name].append((start, end))

assert sum(map(len, booked.values())) > len(absences) / 2
