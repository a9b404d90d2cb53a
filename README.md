# Idle cloud resource escalation

A library, and a small command that drives it, that moves unused cloud resources through warning, stopping and deletion. Each day it takes a feed of resources, attachments, usage, staff changes and replies. It reports the notices and actions that are due, with the monthly cost at stake. It sends nothing and touches no resource itself.

## Try it
    stet build
    for day in 2026-03-02 2026-03-03 2026-03-04 2026-03-05; do
      tmp/main demo/$day.json --policy demo/policy.json --state tmp/demo --today $day --replay
    done

Ann is warned about an idle server and its disk, and then leaves. Her manager gets a warning of her own before they're stopped and proposed for deletion. Bob snoozes his lab server, and the idle archive is spared because the shop needs it. Remove tmp/demo to start again.

In real use, run it once a day without `--today`, send the notices that same day, and carry out the actions. `--dry-run` remembers nothing. Repeating a day's run with the same files prints the same report. It exits with 1 for input that it refuses, 2 for a wrong option and 3 for a file or output error. Act on a report only if it exits with 0, and otherwise run it again that day.

Different files for the last run's day are refused. If that run's report was lost, `--last-report --state DIR` prints the last real run's report exactly as a repeat would, on any day, and changes nothing. It takes no feed or other option, and exits with 1 if no run is saved. **Notices count from the report's date,** however late you print or send them. Only the last report is kept, so get it before the next day's run.

After missed days, give one feed all their news. A `--today` before today in UTC would backdate notices, so it's refused, even for a repeated run, unless you add `--dry-run` or `--replay`. `--replay` is for demos and simulations: its notices count from the past date, though nobody has read them. A future day is only allowed in a dry run.

## The stages
1. A resource is **in use** if a metric was above its threshold in its **idle period**, or since. That period is `idle_days` long, and ends `reading_delay_days` before yesterday. The resource is spared, and so is everything that it **needs**, however indirectly. For a spared resource, the process restarts: its notice is withdrawn, and it's started if it was stopped. Older use, as in a loaded history, counts only if it's later than all the resource's known use, and the resource, or something that it needs, has been warned or snoozed since it was last spared. Then the resource is in use for that run.
2. The other resources form **groups** by their attachments. A group moves only when all its members are ready. It waits while one is **unmeasured** (see below) or **unowned**.
3. Each owner is **warned**. After `warning_days` the group is **stopped**, and they get a final notice. After `final_notice_days` it's **deleting**: each report proposes that, until the feed no longer lists it. The stop and the deletion each wait the group's longest `reading_delay_days` more.

If an owner has left, their successor is responsible, or else their manager, looking further in the same way if those have left too. The last resort is `fallback_owner`. A new owner gets both notices in full. A snooze puts off a group's next stage by `snooze_days`, up to `max_snoozes` times.

A resource's thresholds are **stricter** if a changed policy or kind gives it a new metric, or a lower figure for one, than in the last run that listed it. Its measured days are then forgotten, and are missing until readings are resent or an `off_since` covers them. Known use, notices, deadlines, used snoozes and handovers stand, and nothing is started.

A state from an older build doesn't say which thresholds were used, so each resource's days count as measured by those of the next run that lists it. Thresholds that became stricter before or in that run go unnoticed. If yours did, send the idle period's readings again in that run.

## Late readings, lost days and resources that are off
- **Late readings.** Give a kind `reading_delay_days`, from 0 (the default) to 30. With 3 idle days and a delay of 1, the idle period on 10 March is 6 to 8 March. A resource is only stopped or deleted from its deadline plus today's longest delay of any member of its group, so that any member's use before the deadline has time to be reported. It can be snoozed until then.
- **Lost days.** A day is **measured** by a reading that comes after that day and has all its kind's metrics. It stays measured, so one late reading mends a gap. The idle period's other days are **missing**. A resource is unmeasured if the period's last day is missing, or if more are than its kind's `max_missing_days`, which is from 0 (the default) to one less than `idle_days`.
- **Resources that are off.** Give a resource `off_since`, the date on which it was switched off. Each day after that date and before today is then measured, and stays so if a later feed drops or changes the field. A reading that shows use still counts, and no stage is skipped. Once the resource has known use from a later date, in today's feed or an earlier one, that `off_since` measures no more days, so correct it or send readings.

**An allowed missing day could hide use.** If a server is used once a week and that day's reading is lost, it can be warned, stopped or deleted. The same goes for a day that stricter thresholds forgot. So keep `max_missing_days` as low as your monitoring allows.

The state keeps each unbroken run of measured days as two dates, so it grows by about 45 bytes for each gap that's never mended. An older build kept only the days since a resource's last gap, so any before that have to be resent.

## Input and output
All are JSON. demo/policy.json shows every field of a policy but `reading_delay_days` and `max_missing_days`, though real periods would be longer. A feed has:

| Field | Holds |
|-|-|
| `resources` | All that exist today: `id`, `kind`, `monthly_cost` (in one currency, with up to two decimals), and an optional `owner` and `off_since` |
| `attachments` | All that exist today: `resource` and the one that it `needs` |
| `usage` | For each id, its readings since the last run: `date` and `metrics`. Stopped resources need them too, except for the days that their `off_since` measures |
| `staff_changes` | In order, each with a `type` and a `person`: `joined` or `moved` with an optional `manager`, or `left` with an optional `successor`. In the first feed, everyone joins |
| `replies` | In order, each with a `type`, a `resource` and who it's `from`: `snooze`, or `hand_over` with `to`. Give each reply only once |

One invalid reading, or an `off_since` after today, refuses the whole feed, and the message gives its resource's id.

The report has `notices` (`warning`, `final_notice` or `withdrawal`), `actions` (`stop`, `delete` or `start`), `replies` (with a reason for each one that's `refused`), `groups`, the `needed` resources, the `monthly_cost` of each status, and `by_owner`. The reasons are `unknown_resource`, `not_the_owner`, `nothing_to_snooze`, `no_snoozes_left` and `recipient_not_on_staff`. `at_stake` is the cost of the groups that are unowned, warned, stopped or deleting.

A group's `next_stage_on` includes the longest of its members' delays. A group with any missing day has `missing`, whatever its status. That lists the `resource`, `first` and `last` of each unbroken run of them, in the feed's order and then by date.

`by_owner`, the report's last field, shows whom to chase. It has an entry for each person who's among the `owners` of a warned, stopped or deleting group, whether or not they get a notice today, and is `[]` if there's nobody.

| Field | Holds |
|-|-|
| `owner` | The person, after today's staff changes and replies. Stand-ins and the fallback owner appear like anyone else |
| `resources` | The ids of their resources in those groups, in the feed's order |
| `monthly_cost` | What those cost together, which may be 0.00 |

The highest cost comes first, and ties go by name, in order of Unicode code points, so `Zoe` is before `ann`. **If a group has several owners, each is listed with just their own resources,** as in the notices, so that no cost is counted twice. `groups` shows the rest of it. Repeating a day's run that an older build saved prints the report that it saved, without `by_owner`.

## As a library
Only src/main.stet uses files or the clock. Another Stet project adds this folder with `stet add DIR SCOPE/idle_escalation`, under a scope of its choice, and gets the types in idle_escalation.stet. A day is:

    import finance/idle_escalation { Report, Tracker }

    var tracker = Tracker()  // Keep it between runs. It can be saved as JSON.
    decisions = tracker.run(policy, feed, today)
    report = Report(decisions, policy, today)

The library trusts its caller's date, so `today` has to be the day on which the notices are really sent.

## What's proved
These hold for any tracker, policy and feed. All but those on refusing are about a run that succeeds.

**Use**

Use is *newly reported* only if it's from a later day than all the resource's known use.
- A resource is in use for just two causes. One is use in its idle period or since, whichever feed brought it. The other is newly reported use of any age, if the resource or something that it needs has been warned or snoozed since it was last spared.
- The tracker takes in a listed resource's latest use, never forgets it, and makes none up. So however many runs follow, use keeps a resource in use until it's older than the idle period, even if some feeds in between leave it out.
- What's in use is spared, along with all that it needs however indirectly, and nothing else is. A spared resource is neither stopped nor deleted, and its notice, deadline and used snoozes are cleared. It's started if it was stopped, and an owner who still holds a notice gets a withdrawal.
- Newly reported use, however old, clears every earlier notice on the resource and on all that it needs.
- A notice never leads to a resource's stop or deletion if that resource, or anything that needs it however indirectly and stays attached, is used from the day of the notice to the day before its deadline, and the reading comes within the delay of the used one's kind.

**Measured days**
- A day becomes measured exactly when a reading arrives after that day with all the metrics that its kind has then, or when it's after the feed's `off_since` and before today, and no use after that `off_since` is known. A resource's measured days are forgotten when its thresholds become stricter, and never otherwise.
- Once a feed that lists a resource has shown use after its `off_since`, that date measures no day in that run or any later one.
- The missing days that a run finds for a resource are just those of its idle period that aren't measured.
- A warning, a final notice, a stop and a deletion each need the idle period's last day to be measured, and no more than `max_missing_days` to be missing.
- Over any series of runs from a new tracker, a resource is only warned, stopped or deleted if the last day of its idle period, and all but `max_missing_days` of the others, have had a reading that's quiet by today's thresholds or were reported as off.

**Groups and stages**
- Two resources are in one group exactly when attachments join them through nothing that's spared. Nothing is proposed for deletion unless everything that needs it is too.
- A group goes as far as all its own members are ready to, and no other group holds it up. Each member gets just the notice and action that are due, with the earliest deadline that's allowed.
- A resource isn't stopped until its current owner's warning has run out, or deleted until their final notice has. Both then wait for the longest delay in its group. A final notice only follows that person's warning.
- Each notice gives at least the period that the policy has on the day it's sent.
- Every member of a stopped or deleting group has been given a stop, and no start since.

**Owners and replies**
- Staff changes take effect in order. The owner is the person that the feed or a standing handover names, or if they aren't on the staff, the one who stands in for them as described above. Notices only go to that owner, who is on the staff.
- Someone who was handed a resource, and is still on the staff, only loses it by another handover or when the feed names a different owner.
- If a resource is handed over while the feed names someone, and later feeds name that person or nobody, it stays with whoever was last handed it while they're on the staff.
- Every reply is answered in order, and is refused exactly when one of the five reasons applies. A refused reply changes nothing.
- A granted snooze is counted against each member of the group and adds at least `snooze_days` to its deadline, and none is stopped or deleted in that run.
- Unless a resource is spared, its deadline never moves earlier and its count of used snoozes never falls, even if it changes owner or group, or drops out of the feed. The count never rises past the limit.

**The report**
- It has every notice and action that was decided and no other, every answer, and the group of each resource that isn't spared.
- Each notice, action, group and total by status shows the cost of just its own resources. Within each of those lists, no resource's cost is counted twice. The totals add up to the cost of all the resources.
- A group's `owners` are just its members' owners. Everyone who owns a warned, stopped or deleting group is in `by_owner` exactly once, and nobody else is.
- Each entry of `by_owner` has just that person's resources in those groups, in the feed's order, and their cost. The entries add up to the warned, stopped and deleting totals, and are in order of cost and then of name. Notices, actions and totals follow from the run's decisions alone, so the list changes none of them.

**Refusing and saving**
- A run refuses a day that isn't after the last, an invalid feed, and a move or departure of someone who never joined. It accepts all other input, unless an old or new deadline would pass the year 9999 if every reply snoozed it.
- A run that fails leaves the tracker unchanged.
- The command saves in every real run that succeeds, only after it has printed the report, and never in a dry run. Its state, written as JSON, reads back the same.
- `--last-report` only reads and syncs files, so it makes and changes none.
- A real run gives the library the clock's date in UTC, or with `--replay`, one that's no later.

## Where the proofs stop
- They take the feed's word for usage, `off_since`, attachments and staff, and assume that notices are sent and actions carried out.
- Use protects nothing until its reading has come, and a group only waits for readings from before its deadlines, by today's members and their delays today. So a server that's used on or after its group's last deadline can be deleted, with all that it needs.
- A resource that a feed doesn't list protects nothing that it needs, and its readings in that feed are ignored. If it returns, that use only counts if it's sent again.
- They limit snoozes, but not how long an idle resource lasts. Each change of owner, and each idle resource that's newly attached, can give its group more time without using a snooze.
- They cover runs that return. That a run ends without a panic is only tested. Indexes and arithmetic that the compiler couldn't prove safe are checked at run time.
- A saved state is checked for damage as it's read, but one that's been edited into another possible state is believed.

## What's only tested
- That near the end of the calendar, a run fails only for a deadline that really is past the year 9999.
- That a group's `owners` are in order with no repeats, its `next_stage_on` and `snoozes_left`, putting its members' missing days into `missing`, and that a person's resources with the same news make just one notice.
- Reading the policy and the feed from JSON, naming the field that's out of range or the resource that has an invalid reading or a future `off_since`, and writing the report.
- That names compare by their Unicode code points.
- That an older build's state opens and its saved report is repeated, and that a long run of readings or days off doesn't make the state grow.
- The rest of the command: that it passes the right files to the library, takes any `--today` that's allowed, saves the new state where it will look for it, repeats a day's report, prints the last one for `--last-report`, and gives the right exit code.
- That the saved state survives crashes, power cuts and two runs at once.

Besides examples, the tests compare whole reports with a plain model's over random months. Those have changing policies and metrics, two kinds, successors and fallback owners, skipped days, late, lost and partial readings, and resources that are off or drop out. The tests also take 50,000 resources through every stage. A day for that many took about 0.3 s and 145 MB, and for a million, 7 s and 2.4 GB. A million that are all warned, with 900,000 owners in `by_owner`, took 8 to 10 s. After a division of 20,000 had left, naming each other as successors, a day for their 200,000 resources took about 1 s, and for five times as many, 5 s.

Two odd shapes are slower:
- Each snooze may look at its whole group, so 50,000 of them for one group of 50,000 took 8 s.
- An owner who has left is searched for in every run if their successors and managers lead to two or more people on the staff. That's slow when many such owners each pass through thousands of other leavers, since the time grows with the square of their number. For 20,000 leavers, a division under two remaining managers took 2 s, as did one long chain of successors whose managers remain. For 100,000, they took 46 s and 144 s.
