#!/usr/bin/env python3
"""Gives the built program the readings that real monitoring sends.

They come a day late, 1% are lost, and a server sends none once it's stopped. Every idle server is
still deleted by day 45, and no busy one is touched. Then one server gets 100,000 gaps, or the
number given, in the longest idle period there is.
"""
import os

from harness import day, feed_of, joined, policy_of, reading, run, server, size_given

GAPS = size_given(100_000)


def report_on(state, today, kind, off_since, usage):
    """`off_since` has a date or None for each server that exists."""
    policy = policy_of(kind, warning_days=7, final_notice_days=14, snooze_days=7, max_snoozes=2)
    resources = [server(f"r{at}", "ann", off_since=off) for at, off in off_since.items()]
    feed = feed_of(resources, usage, staff_changes=[joined("ann")])
    return run(policy, feed, today, state).report


kind = {"idle_days": 14, "reading_delay_days": 1, "max_missing_days": 1}
busy = set(range(200))
off_since = dict.fromkeys(range(1_000))
for today in range(1, 46):
    on = today - 2
    usage = {
        f"r{at}": [reading(on, 50 if at in busy else 0)]
        for at, off in off_since.items()
        if (at + on) % 100 != 0 and (off is None or day(on) <= off)
    }
    report = report_on("trial", today, kind, off_since, usage)
    for due in report["actions"]:
        at = int(due["resources"][0][1:])
        assert at not in busy
        assert due["action"] == ("delete" if off_since[at] else "stop")
        if off_since[at]:
            del off_since[at]
        else:
            off_since[at] = day(today)
assert set(off_since) == busy

kind = {"idle_days": 3_652_425}
report = report_on("gaps", 1, kind, {0: None}, {"r0": [reading(-2 * at) for at in range(GAPS)]})
assert len(report["groups"][0]["missing"]) == GAPS

report = report_on("gaps", 2, kind, {0: "0001-01-01"}, {})
missing = {"resource": "r0", "first": "0000-01-01", "last": "0001-01-01"}
assert report["groups"][0]["missing"] == [missing]
assert os.path.getsize("gaps/state.json") < 2_000
