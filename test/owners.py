#!/usr/bin/env python3
"""Checks a long by_owner from the built program.

It has 50,000 idle resources, or the number given. Most owners have one, many tie on cost, and the
first 1,000 resources are one group with many owners.
"""
from harness import feed_of, joined, policy_of, reading, run, server, size_given

COUNT = size_given(50_000)
INITIALS = "aZÉ\uff5e\U00020bb7"

people = [f"{INITIALS[at % len(INITIALS)]}{at}" for at in range(COUNT * 9 // 10)]
resources = [server(f"r{at}", people[at % len(people)], at % 97) for at in range(COUNT)]
feed = feed_of(
    resources,
    usage={f"r{at}": [reading(1)] for at in range(COUNT)},
    attachments=[{"resource": f"r{at - 1}", "needs": f"r{at}"} for at in range(1, 1_000)],
    staff_changes=[joined(person) for person in people],
)
report = run(policy_of(), feed, 2).report

entries = {person: {"owner": person, "resources": [], "monthly_cost": 0} for person in people}
for resource in resources:
    entries[resource["owner"]]["resources"].append(resource["id"])
    entries[resource["owner"]]["monthly_cost"] += resource["monthly_cost"]

# Python compares strings by code point.
expected = sorted(entries.values(), key=lambda entry: (-entry["monthly_cost"], entry["owner"]))
assert report["by_owner"] == expected
assert sum(entry["monthly_cost"] for entry in expected) == report["monthly_cost"]["at_stake"]
