#!/usr/bin/env python3
"""Checks that how availability is cut into windows changes neither the output nor, much, the time."""
from timed import at, replay, span


def staff(windows, count=200):
    return [dict(at=at(0, 0), type="substitute", name=f"p{n}", qualifications=[], available=windows)
            for n in range(count)]


def school_hours(length):
    return [span(day, minute, length) for day in range(190) for minute in range(480, 960, length)]


# Five long leaves stay on offer while 5,200 ordinary absences are accepted.
year = [dict(at=at(0, 0), type="absence", id=f"leave{n}", needs=[], deadline=at(130, 0),
             parts=[span(day) for day in range(130, 190)]) for n in range(5)]
for day in range(130):
    for n in range(40):
        id, name = f"a{day}-{n}", f"p{n}"
        year.append(dict(at=at(day, 360 + n), type="absence", id=id, needs=[], preferred=[name],
                         **span(day)))
        year.append(dict(at=at(day, 360.5 + n), type="accept", absence=id, name=name))
year.append(dict(at=at(190, 0), type="tick"))

daily = replay("daily windows", staff(school_hours(480)) + year, "-m")
assert daily.printed[-1] == "5200 covered, 300 unfilled, 0 still searching, 0 canceled"

reading = replay("only reading quarter-hours", staff(school_hours(15)))
limit = 3 * (daily.seconds + reading.seconds) + 1
for length in (480, 60, 15):
    for order, step in (("forwards", 1), ("backwards", -1)):
        events = staff(school_hours(length)[::step]) + year
        assert replay(f"{length} minutes, {order}", events, "-m", limit=limit).printed == daily.printed
