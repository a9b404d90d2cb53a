#!/usr/bin/env python3
"""Checks a long by_owner from the built program.

It has 50,000 idle resources, or the number given. Most owners have one, many tie on cost, and the
first 1,000 resources are one group with many owners.
"""
import json
import os
import subprocess
import sys
import time

COUNT = int(sys.argv[1]) if len(sys.argv) > 1 else 50_000
INITIALS = "aZÉ\uff5e\U00020bb7"

people = [f"{INITIALS[at % len(INITIALS)]}{at}" for at in range(COUNT * 9 // 10)]
resources = [
    {"id": f"r{at}", "kind": "server", "owner": people[at % len(people)], "monthly_cost": at % 97}
    for at in range(COUNT)
]
feed = {
    "resources": resources,
    "attachments": [{"resource": f"r{at - 1}", "needs": f"r{at}"} for at in range(1, 1_000)],
    "usage": {f"r{at}": [{"date": "2020-01-01", "metrics": {"cpu": 0}}] for at in range(COUNT)},
    "staff_changes": [{"type": "joined", "person": person} for person in people],
}
with open("feed.json", "w") as file:
    json.dump(feed, file)
with open("policy.json", "w") as file:
    kinds = {"server": {"idle_days": 1, "thresholds": {"cpu": 2}}}
    periods = {"warning_days": 1, "final_notice_days": 1, "snooze_days": 1}
    json.dump({"kinds": kinds, "max_snoozes": 1, **periods}, file)

started = time.monotonic()
arguments = "feed.json --policy policy.json --state state --today 2020-01-02 --replay"
command = [os.environ["PROGRAM"], *arguments.split()]
result = subprocess.run(command, check=True, stdout=subprocess.PIPE)
print(f"{time.monotonic() - started:.2f} s")
report = json.loads(result.stdout)

entries = {person: {"owner": person, "resources": [], "monthly_cost": 0} for person in people}
for resource in resources:
    entries[resource["owner"]]["resources"].append(resource["id"])
    entries[resource["owner"]]["monthly_cost"] += resource["monthly_cost"]

# Python compares strings by code point.
expected = sorted(entries.values(), key=lambda entry: (-entry["monthly_cost"], entry["owner"]))
assert report["by_owner"] == expected
assert sum(entry["monthly_cost"] for entry in expected) == report["monthly_cost"]["at_stake"]
