#!/usr/bin/env python3
"""Takes a large estate through every stage with the built program.

It has 50,000 resources, or the number given. Half are one chain that a single busy server needs.
The other half are one idle chain, whose owners have left, and each of which is snoozed. Its first
server was last used long ago, which only counts when a later day's use is reported at the end.
"""
import subprocess

from harness import (
    feed_of, joined, left, policy_of, reading, run, server, size_given, write_command
)

COUNT = size_given(50_000)
HALF = COUNT // 2
OWNERS = 2_000


def feed_for(today, old_use=None, **news):
    resources = [server(f"r{at}", f"p{at % OWNERS}", 2) for at in range(COUNT)]
    usage = {f"r{at}": [reading(today - 1, 50 if at == 0 else 0)] for at in range(COUNT)}
    if old_use is not None:
        usage[f"r{HALF}"].append(reading(old_use, 50))
    chains = [{"resource": f"r{at - 1}", "needs": f"r{at}"} for at in range(1, COUNT) if at != HALF]
    return feed_of(resources, usage, chains, **news)


def check_day(today, old_use=None, at_stake=COUNT - HALF, **news):
    report = run(policy_of(), feed_for(today, old_use, **news), today).report
    assert report["monthly_cost"]["at_stake"] == 2 * at_stake
    assert len(report["needed"]) == COUNT - at_stake - (1 if at_stake else 2)
    return report


def actions(report):
    return [(due["action"], len(due["resources"])) for due in report["actions"]]


changes = [joined("boss")]
for at in range(OWNERS):
    changes += [joined(f"p{at}", manager="boss"), left(f"p{at}")]
report = check_day(2, old_use=-212, staff_changes=changes)
assert [notice["to"] for notice in report["notices"]] == ["boss"]

snoozes = [{"type": "snooze", "resource": f"r{at}", "from": "boss"} for at in range(HALF, COUNT)]
report = check_day(3, replies=snoozes)
assert sum("refused" not in answer for answer in report["replies"]) == 1
assert actions(report) == []
assert actions(check_day(4)) == [("stop", COUNT - HALF)]
assert actions(check_day(5)) == [("delete", COUNT - HALF)]

report = check_day(6, old_use=-211, at_stake=0)
assert [(notice["kind"], len(notice["resources"])) for notice in report["notices"]] == [
    ("withdrawal", COUNT - HALF)
]

# One bad figure among them all is found.
feed = feed_for(6, old_use=-211)
feed["usage"][f"r{COUNT - 1}"] = [reading(5, -1)]
command = write_command(policy_of(), feed, 7)
result = subprocess.run(command, capture_output=True, text=True)
assert (result.returncode, result.stdout) == (1, "")
assert f'("r{COUNT - 1}" has an invalid usage reading)' in result.stderr
