#!/usr/bin/env python3
"""Gives the built program the readings that real monitoring sends.

They come a day late, 1% are lost, and a server sends none once it's stopped. Every idle server is
still deleted by day 45, and no busy one is touched. Then one server gets 100,000 gaps, or the
number given, in the longest idle period there is.
"""
import json
import os
import subprocess
import sys
from datetime import date, timedelta

GAPS = int(sys.argv[1]) if len(sys.argv) > 1 else 100_000


def day(number):
    return str(date(2020, 1, 1) + timedelta(number))


def server(at, off_since=None):
    listing = {"id": f"r{at}", "kind": "server", "owner": "ann", "monthly_cost": 1}
    return {**listing, "off_since": off_since} if off_since else listing


def reading(on, cpu=0):
    return {"date": day(on), "metrics": {"cpu": cpu}}


def run(state, today, kind, resources, usage):
    kinds = {"server": {"thresholds": {"cpu": 2}, **kind}}
    periods = {"warning_days": 7, "final_notice_days": 14, "snooze_days": 7}
    staff = [{"type": "joined", "person": "ann"}]
    feed = {"resources": resources, "attachments": [], "usage": usage, "staff_changes": staff}
    with open("policy.json", "w") as file:
        json.dump({"kinds": kinds, "max_snoozes": 2, **periods}, file)
    with open("feed.json", "w") as file:
        json.dump(feed, file)

    arguments = f"feed.json --policy policy.json --state {state} --today {day(today)} --replay"
    return json.loads(subprocess.check_output([os.environ["PROGRAM"], *arguments.split()]))


kind = {"idle_days": 14, "reading_delay_days": 1, "max_missing_days": 1}
busy = set(range(200))
off_since = dict.fromkeys(range(1_000))  # for each server that still exists
for today in range(1, 46):
    on = today - 2
    usage = {
        f"r{at}": [reading(on, 50 if at in busy else 0)]
        for at, off in off_since.items()
        if (at + on) % 100 != 0 and (off is None or day(on) <= off)
    }
    report = run("trial", today, kind, [server(at, off) for at, off in off_since.items()], usage)
    for due in report["actions"]:
        at = int(due["resources"][0][1:])
        assert at not in busy
        assert due["action"] == ("delete" if off_since[at] else "stop")
        if off_since[at]:
            del off_since[at]
        else:
            off_since[at] = day(today)
assert set(off_since) == busy

kind = {"idle_days": 3_652_425}
report = run("gaps", 1, kind, [server(0)], {"r0": [reading(-2 * at) for at in range(GAPS)]})
assert len(report["groups"][0]["missing"]) == GAPS

report = run("gaps", 2, kind, [server(0, "0001-01-01")], {})
missing = {"resource": "r0", "first": "0000-01-01", "last": "0001-01-01"}
assert report["groups"][0]["missing"] == [missing]
assert os.path.getsize("gaps/state.json") < 2_000
