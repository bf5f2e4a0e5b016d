"""What the scripts share: the times of events, and a timed run of the built command."""
import dataclasses
import datetime
import functools
import json
import math
import os
import resource
import subprocess


@functools.cache
def at(day, hour, minute=0):
    """A time on a day that's counted from Monday 11 January 2027."""
    moment = datetime.datetime(2027, 1, 11) + datetime.timedelta(day, hours=hour, minutes=minute)
    return moment.isoformat() + "Z"


def span(day, start=8, end=16):
    """From one hour of a day to another."""
    return dict(start=at(day, start), end=at(day, end))


@dataclasses.dataclass
class Run:
    printed: list
    seconds: float
    megabytes: int

    def totals(self):
        return self.printed[-1]

    def messages(self):
        """Each message without its time, if the command was given -m."""
        return [line.split(maxsplit=1)[1] for line in self.printed[:self.printed.index("")]]

    def rows(self):
        """The id, start, end and cover of each row of the table."""
        heading = next(n for n, line in enumerate(self.printed) if line.startswith("ABSENCE"))
        return [line.split(maxsplit=3) for line in self.printed[heading + 1:-2]]


def replay(title, events, *options, limit=300):
    """Replays the events in order of time, and fails after `limit` seconds of processor time."""
    in_order = sorted(events, key=lambda event: event["at"].removesuffix("Z"))
    with open("events.jsonl", "w") as file:
        file.writelines(json.dumps(event) + "\n" for event in in_order)

    limit = math.ceil(limit)
    command = subprocess.Popen(
        [os.environ["PROGRAM"], "events.jsonl", *options], stdout=subprocess.PIPE, text=True,
        preexec_fn=lambda: resource.setrlimit(resource.RLIMIT_CPU, (limit, limit)))
    printed = command.stdout.read().splitlines()
    _, status, usage = os.wait4(command.pid, 0)
    run = Run(printed, usage.ru_utime + usage.ru_stime, usage.ru_maxrss // 1024)
    assert status == 0, f"{title}: stopped after {run.seconds:.1f} s, with a limit of {limit} s"
    print(f"{title}: {run.seconds:.1f} s, {run.megabytes} MB: {run.totals()}")
    return run
