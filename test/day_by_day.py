#!/usr/bin/env python3
"""Checks that covering long absences day by day costs little more than leaving them unfilled.

The optional argument is the number of absences. At 150 it needs over 7 GB.
"""
import collections
import random
import sys

from timed import at, replay, span

count = int(sys.argv[1]) if sys.argv[1:] else 30
days = range(1, 191)
hours = [span(day) for day in days]


# Nobody takes a whole, so each is split, and 1,000 substitutes are asked for every part.
def year(count, daily_lines):
    events = [dict(at=at(0, 0), type="substitute", name=f"p{n}", qualifications=[], available=hours)
              for n in range(1000)]
    events += [dict(at=at(0, 6), type="absence", id=f"w{n}", needs=[], parts=hours)
               for n in range(count)]
    events += [line for day in days for n in range(count) for line in daily_lines(day, n)]
    return events + [dict(at=at(191, 0), type="tick")]


def at_seven(kind):
    return lambda day, n: [dict(at=at(day, 7), type=kind, absence=f"w{n}/{day}", name=f"p{n}")]


booked, accepted = (replay(f"{kind}, for 10", year(10, at_seven(kind))) for kind in ("book", "accept"))
assert booked.totals() == "1900 covered, 0 unfilled, 0 still searching, 0 canceled"
assert booked.printed == accepted.printed

unfilled = replay("no cover", year(count, lambda day, n: []))


def replay_cheaply(title, daily_lines):
    run = replay(title, year(count, daily_lines), limit=2 * unfilled.seconds + 1)
    assert run.megabytes <= 1.05 * unfilled.megabytes
    return run.totals()


for kind in ("book", "accept"):
    totals = replay_cheaply(kind, at_seven(kind))
    assert totals == f"{190 * count} covered, 0 unfilled, 0 still searching, 0 canceled"

# No other line about one part should pay for all the open searches either, whichever day it names,
# and even if each line has an instant of its own.
rng = random.Random(1)
stories = [(["book"], "covered"), (["accept", "accept"], "covered"), (["decline", "book"], "covered"),
           (["accept", "back_out"], "unfilled"), (["book", "cancel"], "canceled"),
           (["cancel"], "canceled"), (["tick"], "unfilled")]
expected = collections.Counter()


def any_story(day, n):
    kinds, ending = rng.choice(stories)
    expected[ending] += 1
    for step, kind in enumerate(kinds):
        line = dict(at=at((day + 1) // 2, 6 - day % 2, 40 + (2 * n + step) / 60), type=kind)
        if kind != "tick":
            line["absence"] = f"w{n}/{day}"
        if kind not in ("tick", "cancel"):
            line["name"] = f"p{n}"
        yield line


totals = replay_cheaply("any lines", any_story)
assert totals == "{covered} covered, {unfilled} unfilled, 0 still searching, {canceled} canceled".format(**expected)
