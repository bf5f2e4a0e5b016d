"""What the scripts that check the command's speed share."""
import collections
import datetime
import functools
import json
import math
import os
import resource
import subprocess

Run = collections.namedtuple("Run", "printed seconds megabytes")


@functools.cache
def at(day, minute):
    return (datetime.datetime(2027, 1, 11) + datetime.timedelta(day, minutes=minute)).isoformat() + "Z"


def span(day, minute=480, length=480):
    return dict(start=at(day, minute), end=at(day, minute + length))


def replay(title, events, *options, limit=300):
    """Replays the events, and fails if that takes more than `limit` seconds of processor time."""
    with open("events.jsonl", "w") as file:
        file.writelines(json.dumps(event) + "\n" for event in events)

    limit = math.ceil(limit)
    command = subprocess.Popen(
        [os.environ["PROGRAM"], "events.jsonl", *options], stdout=subprocess.PIPE, text=True,
        preexec_fn=lambda: resource.setrlimit(resource.RLIMIT_CPU, (limit, limit)))
    printed = command.stdout.read().splitlines()
    _, status, usage = os.wait4(command.pid, 0)
    run = Run(printed, usage.ru_utime + usage.ru_stime, usage.ru_maxrss // 1024)
    assert status == 0, f"{title}: stopped after {run.seconds:.1f} s, with a limit of {limit} s"
    print(f"{title}: {run.seconds:.1f} s, {run.megabytes} MB: {printed[-1]}")
    return run
