# Idle cloud resource escalation

This program helps a finance team stop paying for servers and disks that nobody uses. Once a day, you give it a list of your resources and their usage. It tells you whom to warn, what to stop and what to delete, and how much money is at stake each month. It spares anything that an active resource needs, and finds someone responsible when an owner has left.

It only prints a report. Sending the notices and carrying out the actions are up to you. It's a library, written in Stet, with a small command that drives it.

## Try it
Run this from the project's folder. The **policy** says what counts as idle and how long owners have to react. The **feed** describes one day, here with a busy server and a quiet one.

```sh
stet build
mkdir -p tmp/example

cat > tmp/example/policy.json <<'END'
{
  "kinds": {"server": {"idle_days": 1, "thresholds": {"cpu": 2}}},
  "warning_days": 7,
  "final_notice_days": 14,
  "snooze_days": 7,
  "max_snoozes": 2
}
END

cat > tmp/example/feed.json <<'END'
{
  "resources": [
    {"id": "shop", "kind": "server", "owner": "ann", "monthly_cost": 400},
    {"id": "lab", "kind": "server", "owner": "ann", "monthly_cost": 90}
  ],
  "attachments": [],
  "usage": {
    "shop": [{"date": "2026-03-01", "metrics": {"cpu": 61}}],
    "lab": [{"date": "2026-03-01", "metrics": {"cpu": 0.4}}]
  },
  "staff_changes": [{"type": "joined", "person": "ann"}]
}
END

tmp/main tmp/example/feed.json --policy tmp/example/policy.json \
  --state tmp/example/state --today 2026-03-02 --replay
```

The report says to warn Ann that `lab` will be stopped on 9 March:

```json
{
  "date": "2026-03-02",
  "notices": [
    {
      "to": "ann",
      "kind": "warning",
      "deadline": "2026-03-09",
      "resources": [
        "lab"
      ],
      "monthly_cost": 90.00
    }
  ],
  "actions": [],
  "replies": [],
  "groups": [
    {
      "status": "warned",
      "resources": [
        "lab"
      ],
      "owners": [
        "ann"
      ],
      "next_stage_on": "2026-03-09",
      "snoozes_left": 2,
      "monthly_cost": 90.00
    }
  ],
  "needed": [],
  "monthly_cost": {
    "in_use": 400.00,
    "needed": 0.00,
    "unmeasured": 0.00,
    "unowned": 0.00,
    "warned": 90.00,
    "stopped": 0.00,
    "deleting": 0.00,
    "at_stake": 90.00
  },
  "by_owner": [
    {
      "owner": "ann",
      "resources": [
        "lab"
      ],
      "monthly_cost": 90.00
    }
  ]
}
```

The files in demo/ tell a longer story. Ann is warned and then leaves, so her manager gets full notice before her server and its disk are stopped and proposed for deletion. Bob snoozes his server, and an idle archive is spared because the shop needs it. Remove tmp/demo to run it again.

    for day in 2026-03-02 2026-03-03 2026-03-04 2026-03-05; do
      tmp/main demo/$day.json --policy demo/policy.json --state tmp/demo --today $day --replay
    done

## The daily job
1. Write a feed with all of today's resources and attachments, and the news since the last run. After missed days, put all their news in one feed.
2. Run `tmp/main FEED --policy POLICY --state DIR`. The program keeps what it remembers in that folder, so use the same one every day.
3. If it exits with 0, send the notices **that same day**, since they count from the report's date. Then carry out the actions.

It exits with 1 for input that it refuses, 2 for a wrong option and 3 for a file or output error. Don't act on the output then, but mend the cause and run it again that day.

A day has one run. Repeating it with the same files prints the same report, but different files are refused, and so is an earlier day.

| Option | What it does |
|-|-|
| `--dry-run` | It prints the report and remembers nothing. |
| `--last-report` | With `--state` alone, it prints the last real run's report again, on any day, and changes nothing. It exits with 1 if none is saved. Only one report is kept, so fetch a lost one before the next day's run. |
| `--today DATE` | It sets the day, which is otherwise today in UTC. A future day needs `--dry-run`, and a past one needs that or `--replay`. |
| `--replay` | It lets a real run use a past day. That backdates notices, so it's only for demos and simulations. |

## How it decides
1. A resource is **in use** if a metric was above its threshold in its **idle period** or since. That period is `idle_days` long and ends yesterday, unless its kind allows for late readings.
2. A resource in use is **spared**, and so is everything that it **needs**, however indirectly. Sparing a resource withdraws its notice, refills its snoozes, and starts it if this program had it stopped.
3. The other resources form **groups** by their attachments, and a group only moves when all its members are ready. It waits while one is **unmeasured**, which means that it lacks readings, or **unowned**, which means that nobody on the staff answers for it.
4. Each owner is **warned**. After `warning_days` the group is **stopped**, and they get a final notice. After `final_notice_days` it's **deleting**, and every report proposes that until the feed no longer lists it.

If an owner has left, their successor **stands in** for them, or else their manager. If those have left too, the search goes on from them in the same way, and the last resort is the `fallback_owner`. A new owner gets both notices in full.

An owner can reply by handing a resource over to someone else, or by snoozing it. A snooze puts off the whole group's next stage by `snooze_days`, and uses up one of each member's `max_snoozes`.

## The policy, the feed and the report
All three are JSON. The example shows every field that a policy needs, though real idle periods would be longer. A policy may also name a `fallback_owner`, and a kind may have `reading_delay_days` and `max_missing_days`, which the next section explains.

| Feed field | What it holds |
|-|-|
| `resources` | All that exist today. Each has an `id`, a `kind` and a `monthly_cost`, and may have an `owner` and an `off_since`. Costs are in one currency, with up to two decimals. |
| `attachments` | All that exist today. Each names a `resource` and the one that it `needs`. |
| `usage` | Each id's readings since the last run, with a `date` and `metrics`. Stopped resources need readings too, or an `off_since`. |
| `staff_changes` | Changes in order, each with a `type` and a `person`. The types `joined` and `moved` may name a `manager`, and `left` a `successor`. In the first feed, everyone joins. |
| `replies` | Replies in order, each with a `type`, a `resource` and who it's `from`. The type is `snooze`, or `hand_over` with a `to`. Give each reply only once. |

One invalid reading, or an `off_since` after today, refuses the whole feed. The message usually gives the resource's id.

| Report field | What it holds |
|-|-|
| `notices` | Each `warning`, `final_notice` or `withdrawal` to send. |
| `actions` | Each `stop`, `delete` or `start` to carry out. |
| `replies` | Every reply. One that's `refused` has the reason: `unknown_resource`, `not_the_owner`, `nothing_to_snooze`, `no_snoozes_left` or `recipient_not_on_staff`. |
| `groups` | The resources that aren't spared. A group's `owners` are in the order of their first resources in the feed. If it has days without readings, `missing` lists them. |
| `needed` | The resources that are spared only because something needs them. |
| `monthly_cost` | The total for each status. `at_stake` adds up the unowned, warned, stopped and deleting groups. |
| `by_owner` | Whom to chase: each owner of a warned, stopped or deleting group, with just their own resources in those groups and their cost. The highest cost is first. |

## When readings are late or missing
**Late readings.** Give a kind `reading_delay_days`, from 0 (the default) to 30, and its idle period ends that much earlier. With 3 idle days and a delay of 1, the idle period on 10 March is 6 to 8 March. A group is only stopped or deleted once the longest delay of its members has passed since its deadline, and it can be snoozed until then.

**Lost days.** A day is **measured** by a reading that arrives after that day and has all its kind's metrics. The idle period's other days are **missing**, until a late reading mends them. A resource is unmeasured if the period's last day is missing, or if more days are than its kind's `max_missing_days`. That's 0 by default, and has to be less than `idle_days`. Keep it low, because **a missing day could hide use.**

**Resources that are off.** Give a resource `off_since`, the date on which it was switched off. Each day after that date and before today is then measured, and stays so even if a later feed changes the field. Once the resource is known to have been used after that date, the date measures no more days, so correct it or send readings.

**Old use.** Use from before the idle period only counts if it's later than all the resource's known use, and the resource, or something that it needs, has been warned or snoozed since it was last spared. The resource is then in use for that one run.

**Stricter thresholds.** If a new policy or kind gives a resource a new metric or a lower threshold, its measured days are forgotten. They're missing until you resend the readings or an `off_since` covers them. Known use, notices, deadlines, used snoozes and handovers all stand.

## Limits
- Use protects nothing until its reading has come, and a group only waits for readings from before its deadlines. So a server that's used on or after its group's last deadline can be deleted, with all that it needs.
- A resource that a feed doesn't list protects nothing that it needs, and its readings in that feed are ignored.
- Correcting a threshold that was too high starts nothing until the busy readings are resent.
- A lost day that's older than the idle period holds nothing up, and a final notice never goes stale.
- A misspelled owner is treated as no owner, without a word.
- Every granted snooze counts, even if it's resent or is for another member of the same group.
- Snoozes are limited, but each change of owner, and each idle resource that's newly attached, can give a group more time without one. So a resource that keeps changing hands is never deleted.
- A lost state isn't noticed, and a reused id inherits the old resource's record. A damaged state is refused, but one that's been edited into another possible state is believed.
- A refusal doesn't always give the id. A bare `NaN` or `Infinity` gives none, and some messages cut an id at 1,000 bytes. An error in a policy may show `*` for the kind.

A day for 50,000 resources took about 0.3 s and 145 MB, and a day for a million took 7 to 10 s and about 2.4 GB. The state grows by about 45 bytes for each gap in the readings that's never mended. Two odd shapes are slower:
- 50,000 snoozes for one group of 50,000 took 8 to 15 s.
- Finding stand-ins is slow if many owners each lead through thousands of other leavers to two or more people on the staff. That took 2 s for 20,000 leavers, and 46 to 144 s for 100,000.

## What's proved
The compiler proves these for any state, policy and feed. The proofs take the feed's word for what happened, and assume that notices are sent and actions carried out. src/tracker_rules.stet and src/laws.stet have the exact rules for one run and for several.

- **Use.** A resource is in use for just the causes given above, and known use is never forgotten. What's in use is spared with all that it needs, and nothing else is. Nothing that's spared is stopped or deleted.
- **Late readings.** Suppose that a resource, or something that needs it and stays attached, is used between a notice and its deadline. If the reading comes within the delay of the used one's kind, that notice never leads to a stop or deletion.
- **Measured days.** Days are measured and forgotten just as described above. Nothing is warned, stopped or deleted unless the last day of its idle period, and all but `max_missing_days` of the others, were reported as off or as quiet by today's thresholds. That's proved for any series of runs from an empty state.
- **Groups.** Two resources are in one group exactly when attachments join them through nothing that's spared. A group goes as far as all its members are ready to, and each gets just the notice and action that are due. Nothing is proposed for deletion unless everything that needs it is too.
- **Notice.** Nothing is stopped until its current owner's warning has run out, or deleted until their final notice has, and both wait for the group's longest delay. Each notice gives at least the policy's full period.
- **Owners.** The owner is the person whom the feed or a standing handover names, or else their stand-in. Notices only go to that owner, who is on the staff. A feed that leaves out the owner doesn't undo a handover.
- **Replies.** Each reply is refused exactly when one of the five reasons applies, and then changes nothing. A granted snooze counts against every member of the group. Unless a resource is spared, its deadline never moves earlier and its used snoozes are never given back, and their count never rises past the limit.
- **The report.** It has every notice and action that was decided, and no other. Each entry shows the cost of just its own resources, no list counts a cost twice, and the totals by status add up to the cost of all the resources. `by_owner` has the right people, resources and costs, in order.
- **Refusing.** A run refuses a day that isn't after the last, an invalid feed, and a move or departure of someone who never joined. It accepts all other input, unless a deadline could pass the year 9999. A run that fails leaves the state unchanged.
- **Saving.** The command saves after every real run that succeeds, only once it has printed the report, and never in a dry run. Its state reads back the same. A real run is dated by the clock, or with `--replay`, no later. The code that prints the last report changes no file.

## What's only tested
- A run ends without a panic. The proofs only cover runs that return.
- A group's `owners` are in order, and its `next_stage_on`, `snoozes_left` and `missing` are right. A person's resources with the same news make just one notice.
- The policy and the feed are read correctly from JSON, refusals have the right words, and the report is written correctly, with names compared by their Unicode code points.
- The command passes the right files to the library, accepts each `--today` that's allowed, finds the state that it saved, repeats a day's report, prints the last one for `--last-report`, and gives the right exit code.
- The saved state survives crashes, power cuts and two runs at once. An older build's state opens, and unbroken readings or days off don't make a state grow.
- Near the end of the calendar, a run fails only for a deadline that really is past the year 9999.

The tests also compare whole reports with a plain model's over random months, take 50,000 resources through every stage, and run the example above. `stet prove` checks the proofs, and `stet test --scripts` runs the tests.

## As a library
Another Stet project adds this folder with `stet add DIR SCOPE/idle_escalation`, under a scope of its choice, and gets the types in idle_escalation.stet. It runs a day like this:

    import finance/idle_escalation { Report, Tracker }

    var tracker = Tracker()  // Keep it between runs. It can be saved as JSON.
    decisions = tracker.run(policy, feed, today)
    report = Report(decisions, policy, today)

The library uses no files and no clock. It trusts its caller's date, so `today` has to be the day on which the notices are really sent.

## States from older builds
They still open, but some didn't keep all that this build does.
- If a state doesn't say which thresholds were used, each resource's days count as measured by those of the next run that lists it. If yours became stricter before or in that run, send the idle period's readings again in it.
- If it kept only the days since a resource's last gap, any before that have to be resent.
- If it saved a second handover on a day when the feed named no owner, that handover ends when the feed names anyone.
- If its last report has no `by_owner`, that report is repeated as it was printed. The library reads it as having an empty one.
