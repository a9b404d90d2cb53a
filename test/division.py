#!/usr/bin/env python3
"""Times the built program after a division has left, in each of several ways.

The division has 20,000 people, or the number given, who own ten idle resources each. Each run may
take MAX_SLOWDOWN times the processor time that the estate does while everyone stays.
"""
import json
import os
import random
import subprocess
import sys

COUNT = int(sys.argv[1]) if len(sys.argv) > 1 else 20_000
MAX_SLOWDOWN = 15

rng = random.Random(1)
people = [f"p{at}" for at in range(COUNT)]
owners = {f"r{at}": people[at % COUNT] for at in range(10 * COUNT)}
tree = {person: people[(at - 1) // 8] if at else "fay" for at, person in enumerate(people)}


def at_random():
    """Everyone leaves, and names a successor among those who have yet to."""
    order = rng.sample(people, COUNT)
    successors = [order[rng.randrange(at + 1, COUNT)] for at in range(COUNT - 1)]
    return dict(zip(order, successors + [None]))


def stand_in(owner, managers, successors):
    waiting, tried = ["gus", owner], {None}
    while (person := waiting.pop()) not in ("fay", "gus"):
        if person not in tried:
            tried.add(person)
            waiting += [managers[person], successors[person]]
    return person


def run(state, day, staff_changes):
    feed = {
        "resources": [
            {"id": id, "kind": "server", "owner": owner, "monthly_cost": 1}
            for id, owner in owners.items()
        ],
        "attachments": [],
        "usage": dict.fromkeys(owners, [{"date": f"2020-01-0{day - 1}", "metrics": {"cpu": 0}}]),
        "staff_changes": staff_changes,
    }
    with open("feed.json", "w") as file:
        file.write(json.dumps(feed))

    arguments = f"feed.json --policy policy.json --state {state} --today 2020-01-0{day} --replay"
    started = os.times()
    result = subprocess.run(
        [os.environ["PROGRAM"], *arguments.split()], check=True, stdout=subprocess.PIPE, timeout=60
    )
    seconds = os.times().children_user - started.children_user
    print(f"{state}, day {day}: {seconds:.2f} s")
    by_owner = json.loads(result.stdout)["by_owner"]
    return seconds, {id: entry["owner"] for entry in by_owner for id in entry["resources"]}


def changes(managers, successors):
    joined = [{"type": "joined", "person": person} for person in ["fay", "gus"]]
    joined += [{"type": "joined", "person": one, "manager": managers[one]} for one in people]
    left = [{"type": "left", "person": one, "successor": to} for one, to in successors.items()]
    return joined + left


with open("policy.json", "w") as file:
    kinds = {"server": {"idle_days": 1, "thresholds": {"cpu": 2}}}
    periods = {"warning_days": 2, "final_notice_days": 2, "snooze_days": 2}
    json.dump({"kinds": kinds, "max_snoozes": 1, "fallback_owner": "gus", **periods}, file)

usual, found = run("staying", 2, changes(tree, {}))
assert found == owners

for day, news in [(2, changes(tree, at_random())), (3, [])]:
    seconds, found = run("leaving", day, news)
    assert found == dict.fromkeys(owners, "fay")
    assert seconds <= MAX_SLOWDOWN * usual

# These shapes differ only in the search, so one resource each will do. Leavers who lead to just one
# person on the staff, or to nobody, need no search.
owners = {f"r{at}": person for at, person in enumerate(people)}
shuffled = rng.sample(people, COUNT)
for shape, needs_search, managers, successors in [
    ("two-heads", True, {**tree, "p1": "gus"}, at_random()),
    ("no-head", False, {**tree, "p0": None}, at_random()),
    ("chain", True, dict.fromkeys(people, "fay"), dict(zip(shuffled, shuffled[1:] + ["gus"]))),
    ("ring", False, tree, dict(zip(shuffled, shuffled[1:] + shuffled[:1]))),
]:
    seconds, found = run(shape, 2, changes(managers, successors))
    for id in rng.sample(list(owners), 50):
        assert found[id] == stand_in(owners[id], managers, successors)
    assert seconds <= (MAX_SLOWDOWN if needs_search else 1) * usual
