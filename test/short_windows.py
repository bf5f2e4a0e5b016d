#!/usr/bin/env python3
"""Checks that how availability is cut into windows changes neither the output nor, much, the time."""
import random

from timed import at, replay, span


def staff(windows, count=200):
    return [dict(at=at(0, 0), type="substitute", name=f"p{n}", qualifications=[], available=windows)
            for n in range(count)]


def window(day, minute, length):
    """A span that's given in minutes, from the start of its day."""
    return dict(start=at(day, 0, minute), end=at(day, 0, minute + length))


def school_hours(length):
    return [window(day, minute, length) for day in range(190) for minute in range(480, 960, length)]


# Five long leaves stay on offer while 5,200 ordinary absences are accepted.
year = [dict(at=at(0, 0), type="absence", id=f"leave{n}", needs=[], deadline=at(130, 0),
             parts=[span(day) for day in range(130, 190)]) for n in range(5)]
for day in range(130):
    for n in range(40):
        id, name = f"a{day}-{n}", f"p{n}"
        year.append(dict(at=at(day, 6, n), type="absence", id=id, needs=[], preferred=[name],
                         **span(day)))
        year.append(dict(at=at(day, 6, n + 0.5), type="accept", absence=id, name=name))
year.append(dict(at=at(190, 0), type="tick"))

daily = replay("daily windows", staff(school_hours(480)) + year, "-m")
assert daily.totals() == "5200 covered, 300 unfilled, 0 still searching, 0 canceled"

reading = replay("only reading quarter-hours", staff(school_hours(15)))
limit = 3 * (daily.seconds + reading.seconds) + 1
for length in (480, 60, 15):
    for order, step in (("forwards", 1), ("backwards", -1)):
        events = staff(school_hours(length)[::step]) + year
        assert replay(f"{length} minutes, {order}", events, "-m", limit=limit).printed == daily.printed

# The same holds of any windows, and of everything that looks at them. Here they touch, overlap and
# repeat, in any order, among thousands in the evenings that can't be joined up.
rng = random.Random(1)


def ragged_hours():
    windows = []
    for day in range(190):
        cuts = [480, *sorted(rng.sample(range(481, 960), rng.randrange(40))), 960]
        windows += [window(day, start, min(end + rng.choice((0, 0, 45)), 960) - start)
                    for start, end in zip(cuts, cuts[1:])]
        windows += [window(day, minute, 5) for minute in rng.sample(range(1000, 1400, 10), 30)]
    windows += rng.sample(windows, 500)
    rng.shuffle(windows)
    return windows


# The leaves take the afternoons all year, so each morning's holder is checked for them again. Ten
# people hold one, and their availability is sent again.
def busy_year(hours):
    events = staff(hours(), 40)
    for n in range(15):
        events.append(dict(at=at(0, 0), type="absence", id=f"leave{n}", needs=[],
                           parts=[span(day, 12, 16) for day in range(190)]))
        if n < 10:
            events.append(dict(at=at(0, 0), type="book", absence=f"leave{n}", name=f"p{n}"))
    events += staff(hours(), 10)
    for day in range(190):
        for n in range(40):
            id, name = f"a{day}-{n}", f"p{n}"
            events.append(dict(at=at(0, 1), type="absence", id=id, needs=[], preferred=[name],
                               **span(day, 8, 12)))
            events.append(dict(at=at(0, 1), type=("accept", "book")[n % 2], absence=id, name=name))
            if n % 5 == 0:
                events.append(dict(at=at(0, 1), type="back_out", absence=id, name=name))
    return events + [dict(at=at(190, 0), type="tick")]


daily = replay("a busy year", busy_year(lambda: school_hours(480)), "-m")
reading = replay("only reading ragged windows", staff(ragged_hours(), 50))
limit = 3 * (daily.seconds + reading.seconds) + 1
for _ in range(3):
    assert replay("ragged windows", busy_year(ragged_hours), "-m", limit=limit).printed == daily.printed
