"""What the Python scripts share: the parts of a policy and a feed, and running $PROGRAM on them.

Days are numbered so that day 1 is 2020-01-01.
"""
import json
import os
import subprocess
import sys
import time
from datetime import date, timedelta
from typing import NamedTuple


class Run(NamedTuple):
    report: dict
    processor_seconds: float


def size_given(default):
    """The number on the script's command line, for trying a larger case by hand."""
    return int(sys.argv[1]) if len(sys.argv) > 1 else default


def day(number):
    return str(date(2020, 1, 1) + timedelta(number - 1))


def policy_of(kind=None, **fields):
    """Its only kind is "server". Unless the arguments say otherwise, every period is one day."""
    kinds = {"server": {"idle_days": 1, "thresholds": {"cpu": 2}, **(kind or {})}}
    periods = {"warning_days": 1, "final_notice_days": 1, "snooze_days": 1}
    return {"kinds": kinds, **periods, "max_snoozes": 1, **fields}


def feed_of(resources, usage, attachments=(), **news):
    return {"resources": resources, "attachments": attachments, "usage": usage, **news}


def server(id, owner, monthly_cost=1, off_since=None):
    listing = {"id": id, "kind": "server", "owner": owner, "monthly_cost": monthly_cost}
    return {**listing, "off_since": off_since} if off_since else listing


def reading(on, cpu=0):
    return {"date": day(on), "metrics": {"cpu": cpu}}


def joined(person, **manager):
    return {"type": "joined", "person": person, **manager}


def left(person, **successor):
    return {"type": "left", "person": person, **successor}


def write_command(policy, feed, today, state="state"):
    """Writes the two files, and returns the command that runs them."""
    for name, value in [("policy.json", policy), ("feed.json", feed)]:
        with open(name, "w") as file:
            file.write(json.dumps(value))

    arguments = f"feed.json --policy policy.json --state {state} --today {day(today)} --replay"
    return [os.environ["PROGRAM"], *arguments.split()]


def run(policy, feed, today, state="state", timeout=None):
    """Runs a day that has to succeed, and prints how long the program took."""
    command = write_command(policy, feed, today, state)
    started, used_before = time.monotonic(), os.times().children_user
    result = subprocess.run(command, check=True, stdout=subprocess.PIPE, timeout=timeout)
    print(f"{state}, day {today}: {time.monotonic() - started:.2f} s")
    return Run(json.loads(result.stdout), os.times().children_user - used_before)
