# Idle cloud resource escalation

A library, and a small command that drives it, that moves unused cloud resources through warning, stopping and deletion. Each day it takes a feed of resources, attachments, usage, staff changes and replies. It reports the notices and actions that are due, with the monthly cost at stake. It sends nothing and touches no resource itself.

## Try it
    stet build
    for day in 2026-03-02 2026-03-03 2026-03-04 2026-03-05; do
      tmp/main demo/$day.json --policy demo/policy.json --state tmp/demo --today $day
    done

Ann is warned about an idle server and its disk, and then leaves. Her manager gets a warning of her own before they're stopped and proposed for deletion. Bob snoozes his lab server, and the idle archive is spared because the shop needs it. Remove tmp/demo to start again.

In real use, run it once a day without `--today`, send the notices that same day, and carry out the actions. `--dry-run` remembers nothing. Repeating a day's run with the same files prints the same report. It exits with 1 for input that it refuses, 2 for a wrong option and 3 for a file or output error. Act on a report only if it exits with 0, and otherwise run it again.

## The stages
1. A resource is **in use** if a metric was above its threshold in the last `idle_days`. It's spared, and so is everything that it **needs**, however indirectly. For a spared resource, the process restarts: its notice is withdrawn, and it's started if it was stopped. Older use, as in a loaded history, counts only if it's newly reported and the resource, or something that it needs, has been warned or snoozed since it was last spared. Then the resource is in use for that run.
2. The other resources form **groups** by their attachments. A group moves only when all its members are ready. It waits while one is **unmeasured** (it lacks a reading for one of the last `idle_days`) or **unowned**.
3. Each owner is **warned**. After `warning_days` the group is **stopped**, and they get a final notice. After `final_notice_days` it's **deleting**: each report proposes that, until the feed no longer lists it.

If an owner has left, their successor is responsible, or else their manager, looking further in the same way if those have left too. The last resort is `fallback_owner`. A new owner gets both notices in full. A snooze puts off a group's next stage by `snooze_days`, up to `max_snoozes` times.

## Input and output
All are JSON. demo/policy.json shows every field of a policy, though real periods would be longer. A feed has:

| Field | Holds |
|-|-|
| `resources` | All that exist today: `id`, `kind`, `monthly_cost` (in one currency, with up to two decimals) and an optional `owner` |
| `attachments` | All that exist today: `resource` and the one that it `needs` |
| `usage` | For each id, its readings since the last run: `date` and `metrics`. Stopped resources need them too |
| `staff_changes` | In order, each with a `type` and a `person`: `joined` or `moved` with an optional `manager`, or `left` with an optional `successor`. In the first feed, everyone joins |
| `replies` | In order, each with a `type`, a `resource` and who it's `from`: `snooze`, or `hand_over` with `to`. Give each reply only once |

The report has `notices` (`warning`, `final_notice` or `withdrawal`), `actions` (`stop`, `delete` or `start`), `replies` (with a reason for each one that's `refused`), `groups`, the `needed` resources, and the `monthly_cost` of each status. `at_stake` is the cost of the groups that are unowned, warned, stopped or deleting.

## As a library
Only src/main.stet uses files or the clock. With src/tracker.stet and src/report.stet imported, a day is:

    var tracker = Tracker()  // Keep it between runs. It can be saved as JSON.
    decisions = tracker.run(policy, feed, today)
    report = Report(decisions, policy, today)

## What's proved
For any tracker, policy and feed, in a run that succeeds:
- A resource is in use exactly when it has use within its idle period, in the feed or as the tracker remembers it, or has newly reported use while it or something that it needs has been warned or snoozed since it was last spared.
- What's in use is spared, along with all that it needs however indirectly, and nothing else is. A spared resource is neither stopped nor deleted, and its notice, deadline and used snoozes are cleared.
- However old newly reported use is, it clears every earlier notice on the resource and on all that it needs.
- Nothing is proposed for deletion unless everything that needs it is too. Attached resources that aren't spared have the same status.
- A stop needs a warning to the current owner whose deadline has come, and a deletion needs such a final notice. A final notice only follows that person's warning. A notice only counts if it gave at least the policy's period, and every notice is in the report.
- Unless a resource is spared, its deadline never moves earlier and its count of used snoozes never falls, even if it changes owner or group, or drops out of the feed. The count never rises past the limit.
- Notices only go to the current owner, who is on the staff as the tracker knows it.
- Each resource has one outcome, and the totals by status add up to the cost of them all. The report has no action that wasn't decided.

A run that fails leaves the tracker unchanged. The command saves only after it has printed the report, and never in a dry run.

## What's only tested
- That the process does move on, and that a restart brings its withdrawal and start.
- Remembering usage from earlier feeds, and waiting on missing readings.
- Applying staff changes, choosing who stands in for someone who left, and which replies are granted and what they change.
- The costs shown on each notice, action and group, and the JSON.
- That the saved state survives crashes, power cuts and two runs at once.

Besides examples, the tests compare random months with a plain model, and take 50,000 resources through every stage. A day for that many took about 0.15 s and 120 MB, and for a million, 4 s and 2 GB. Indexes and arithmetic that the compiler couldn't prove safe are checked at run time.
