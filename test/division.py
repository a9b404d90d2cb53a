#!/usr/bin/env python3
"""Times the built program after a division has left, in each of several ways.

The division has 20,000 people, or the number given, who own ten idle resources each. Each run may
take MAX_SLOWDOWN times the processor time that the estate does while everyone stays.
"""
import random

from harness import feed_of, joined, left, policy_of, reading, run, server, size_given

COUNT = size_given(20_000)
MAX_SLOWDOWN = 15
POLICY = policy_of(warning_days=2, final_notice_days=2, snooze_days=2, fallback_owner="gus")

rng = random.Random(1)
people = [f"p{at}" for at in range(COUNT)]
owners = {f"r{at}": people[at % COUNT] for at in range(10 * COUNT)}
tree = {person: people[(at - 1) // 8] if at else "fay" for at, person in enumerate(people)}


def at_random():
    """Everyone leaves, and names a successor among those who have yet to."""
    order = rng.sample(people, COUNT)
    successors = [order[rng.randrange(at + 1, COUNT)] for at in range(COUNT - 1)]
    return dict(zip(order, successors + [None]))


def stand_in(owner, managers, successors):
    waiting, tried = ["gus", owner], {None}
    while (person := waiting.pop()) not in ("fay", "gus"):
        if person not in tried:
            tried.add(person)
            waiting += [managers[person], successors[person]]
    return person


def find_owners(state, today, staff_changes):
    """Returns the processor time that the run took, and whom it held responsible for each id."""
    resources = [server(id, owner) for id, owner in owners.items()]
    usage = dict.fromkeys(owners, [reading(today - 1)])
    feed = feed_of(resources, usage, staff_changes=staff_changes)
    report, seconds = run(POLICY, feed, today, state, timeout=60)
    found = {id: entry["owner"] for entry in report["by_owner"] for id in entry["resources"]}
    return seconds, found


def changes(managers, successors):
    return (
        [joined("fay"), joined("gus")]
        + [joined(one, manager=managers[one]) for one in people]
        + [left(one, successor=to) for one, to in successors.items()]
    )


usual, found = find_owners("staying", 2, changes(tree, {}))
assert found == owners

for day, news in [(2, changes(tree, at_random())), (3, [])]:
    seconds, found = find_owners("leaving", day, news)
    assert found == dict.fromkeys(owners, "fay")
    assert seconds <= MAX_SLOWDOWN * usual

# These shapes differ only in the search, so one resource each will do. Leavers who lead to just one
# person on the staff, or to nobody, need no search.
owners = {f"r{at}": person for at, person in enumerate(people)}
shuffled = rng.sample(people, COUNT)
for shape, needs_search, managers, successors in [
    ("two-heads", True, {**tree, "p1": "gus"}, at_random()),
    ("no-head", False, {**tree, "p0": None}, at_random()),
    ("chain", True, dict.fromkeys(people, "fay"), dict(zip(shuffled, shuffled[1:] + ["gus"]))),
    ("ring", False, tree, dict(zip(shuffled, shuffled[1:] + shuffled[:1]))),
]:
    seconds, found = find_owners(shape, 2, changes(managers, successors))
    for id in rng.sample(list(owners), 50):
        assert found[id] == stand_in(owners[id], managers, successors)
    assert seconds <= (MAX_SLOWDOWN if needs_search else 1) * usual
