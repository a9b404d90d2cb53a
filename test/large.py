#!/usr/bin/env python3
"""Takes a large estate through every stage with the built program.

It has 50,000 resources, or the number given. Half are one chain that a single busy server needs.
The other half are one idle chain, whose owners have left, and each of which is snoozed. Its first
server was last used long ago, which only counts when a later day's use is reported at the end.
"""
import json
import os
import subprocess
import sys
import time

COUNT = int(sys.argv[1]) if len(sys.argv) > 1 else 50_000
HALF = COUNT // 2
OWNERS = 2_000


def run(day, old_use=None, at_stake=COUNT - HALF, **news):
    def reading(at):
        return {"date": f"2020-01-{day - 1:02}", "metrics": {"cpu": 50 if at == 0 else 0}}

    feed = {
        "resources": [
            {"id": f"r{at}", "kind": "server", "owner": f"p{at % OWNERS}", "monthly_cost": 2}
            for at in range(COUNT)
        ],
        "attachments": [
            {"resource": f"r{at - 1}", "needs": f"r{at}"} for at in range(1, COUNT) if at != HALF
        ],
        "usage": {f"r{at}": [reading(at)] for at in range(COUNT)},
        **news,
    }
    if old_use:
        feed["usage"][f"r{HALF}"].append({"date": old_use, "metrics": {"cpu": 50}})
    with open("feed.json", "w") as file:
        json.dump(feed, file)

    started = time.monotonic()
    arguments = f"feed.json --policy policy.json --state state --today 2020-01-{day:02} --replay"
    command = [os.environ["PROGRAM"], *arguments.split()]
    result = subprocess.run(command, check=True, stdout=subprocess.PIPE)
    print(f"day {day}: {time.monotonic() - started:.2f} s")
    report = json.loads(result.stdout)
    assert report["monthly_cost"]["at_stake"] == 2 * at_stake
    assert len(report["needed"]) == COUNT - at_stake - (1 if at_stake else 2)
    return report


def actions(report):
    return [(due["action"], len(due["resources"])) for due in report["actions"]]


with open("policy.json", "w") as file:
    kinds = {"server": {"idle_days": 1, "thresholds": {"cpu": 2}}}
    periods = {"warning_days": 1, "final_notice_days": 1, "snooze_days": 1}
    json.dump({"kinds": kinds, "max_snoozes": 1, **periods}, file)

changes = [{"type": "joined", "person": "boss"}]
for at in range(OWNERS):
    changes.append({"type": "joined", "person": f"p{at}", "manager": "boss"})
    changes.append({"type": "left", "person": f"p{at}"})
report = run(2, old_use="2019-06-01", staff_changes=changes)
assert [notice["to"] for notice in report["notices"]] == ["boss"]

snoozes = [{"type": "snooze", "resource": f"r{at}", "from": "boss"} for at in range(HALF, COUNT)]
report = run(3, replies=snoozes)
assert sum("refused" not in answer for answer in report["replies"]) == 1
assert actions(report) == []
assert actions(run(4)) == [("stop", COUNT - HALF)]
assert actions(run(5)) == [("delete", COUNT - HALF)]

report = run(6, old_use="2019-06-02", at_stake=0)
assert [(notice["kind"], len(notice["resources"])) for notice in report["notices"]] == [
    ("withdrawal", COUNT - HALF)
]

# One bad figure among them all is found.
with open("feed.json") as file:
    feed = json.load(file)
feed["usage"][f"r{COUNT - 1}"][0]["metrics"]["cpu"] = -1
with open("bad.json", "w") as file:
    json.dump(feed, file)
command = [os.environ["PROGRAM"], *"bad.json --policy policy.json --state state".split()]
result = subprocess.run(command, capture_output=True, text=True)
assert (result.returncode, result.stdout) == (1, "")
assert f'("r{COUNT - 1}" has an invalid usage reading)' in result.stderr
