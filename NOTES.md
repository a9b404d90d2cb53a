# Notes

## Open questions about the spec
None.

## Rules that must always hold
1. Nothing that I'm using is stopped or deleted, and nor is anything that it needs, however indirectly.
2. Nothing of mine is deleted until I, its owner today, have had a warning and a final notice, and both have run their full time.
3. If I really use a resource, the process starts again from the beginning. Use that's reported late still withdraws the notices on the resource and on all that it needs.
4. Passing a resource to someone else never buys more snoozes, and nor does regrouping alone.
5. Each resource's cost is counted once. In `by_owner`, that's under its own owner, even if its group has others.
6. Resources that are attached to each other are stopped together and deleted together, unless one of them is spared.
7. Nobody who has left is held responsible for a resource.
8. A resource is spared only for a cause: use on or after the first day of its idle period, late use that counts (see below), or being needed by something that's spared.
9. Nothing of mine is warned, stopped or deleted on the strength of a day that was judged quiet only by looser thresholds than today's. Such a day is missing, like one that had no reading. README.md gives the limit for a state from an older build.
10. Unless I ask for a replay, the command never remembers a notice as given before the day on which it really ran.
11. If I use a resource after getting a notice and before its deadline, and the reading comes within its kind's delay, that notice never leads to its stop or deletion.
12. Nothing is warned, stopped or deleted with more missing days than its kind allows, or with the last day of its idle period missing.
13. Everyone who owns a warned, stopped or deleting group is in `by_owner` exactly once, and nobody else is.
14. `by_owner` changes no notice, action or total.
15. Once a resource is known to have been used after its `off_since`, that date measures no more days.
16. If something that needs my resource, and stays attached, is used after my notice and before its deadline, and the reading comes within its kind's delay, that notice never leads to a stop or deletion.
17. A resource that I handed over while the feed named me doesn't come back just because some feeds left its owner out.

## Other rules
- Dates are in UTC, and periods are calendar days. Days may be skipped, but a run takes a resource at most one stage further.
- A day has one run. A different feed or policy for the same day is refused, and so is an earlier day.
- `--last-report` doesn't wait for a run that's under way, so until that has saved, it prints the report before.
- The command reads the clock once, after it has read its files and waited for any other run. If midnight passes after that, the run keeps its date.
- An owner has been given notice from the date of the report that holds it. The caller has to send it that day, since nothing confirms delivery.
- Full notice for a new owner is both waiting periods over again, even if the resource is already stopped. So a resource that keeps changing hands is never deleted.
- A usage figure that equals its threshold isn't use. A reading that lacks one of its kind's metrics, or is of today, can show use but not idleness.
- The idle period begins `idle_days` plus `reading_delay_days` before today. Use from before that doesn't make a resource in use, whichever feed brings it: it's idle or unmeasured, as its missing days say.
- The one exception is late use on a resource that, before the run, had been warned or snoozed since it was last spared, or that needs such a resource however indirectly. Newly reported use of any age makes it in use for that run, and restarts the process. Use isn't new if the same or a later day's use was known, even if that use didn't count.
- Real use refills the snooze allowance, and being needed by something in use counts as real use. Nothing else refills it.
- A day without a reading means that nothing is known. It isn't taken as idle, so even a resource that we stopped needs readings, or an `off_since` with no known use after it, before it can be deleted.
- Readings may be repeated, and come in any order. Those for an unlisted resource are ignored.
- A measured day is kept however old it is, so it counts if the idle period is made longer. Only stricter thresholds forget it, so correcting a wrong `off_since` doesn't.
- Use on the very day of an `off_since` doesn't make that date stale.
- A day of the idle period from before the calendar begins (0000-01-01) is missing, though it isn't listed. A group with no other missing day has an empty `missing`.
- A resource that we stopped is started when it's spared, whether or not it has an `off_since`.
- A gap in the readings doesn't withdraw a notice or start a stopped resource. Nor does attaching a new resource, until that one shows use.
- The whole feed is refused if an id is listed twice, a kind isn't in the policy, an attachment names an unlisted resource, a reading is dated after today, a number is negative, a field is unknown, or someone moves or leaves who never joined.
- Ids and people's names are compared exactly. An owner who never joined is treated as no owner.
- A changed policy applies to later notices and readings. Deadlines that were already given stand, but the wait after one is the longest delay in the resource's group today, even if that's shorter than it was.
- Thresholds are only compared with those of the last run that listed the resource. So one that's raised and then put back is stricter, and one that's lowered and put back while the resource is unlisted isn't. One new or lower metric is enough, even if another is raised.
- Actions are assumed to be carried out. Every final notice comes with a stop, even for a resource that's already stopped. What stopping means for a disk is up to the caller.
- Staff changes come before replies. So a reply is refused if the same feed says that its sender left.
- Only a resource's current owner can snooze it or hand it over, and a snooze needs an open notice. It counts against every member of the group, and is refused if any member has none left.
- Snoozing a stopped group puts off its deletion, but doesn't start it.
- A handover has to be to someone on the staff, and stands until the feed names a different owner than it did on that day. A feed that names no owner doesn't end it, and one that replaces a standing handover on such a day ends when that one would have. The former owner gets no notice of it.
- If an older build saved such a second handover, it didn't keep whom the feed had named, so it ends when the feed names anyone.
- A resource that drops out of the feed keeps its usage, its handover, its used snoozes and its deadline, and needs fresh notice if it comes back. So an id shouldn't be reused.
- A resource that's gone is remembered for good.
- A notice that has lapsed gets no withdrawal. An owner whose resource was missing from a feed, or briefly wasn't theirs, isn't told if it then shows use, though it's started.
- A group's `next_stage_on` is the latest deadline of the warnings that it waits for, or if it's stopped, of its final notices, plus the longest delay of any member. It's left out if that's after the year 9999. Its `snoozes_left` is that of the member with the fewest.
- `by_owner` has the highest cost first, and ties go by name, in order of Unicode code points. A cost of 0.00 still has an entry.
- Repeating a day's run that an older build saved prints the report that it saved, which has no `by_owner`. The library reads such a report with an empty one.
- A repeated staff change replaces the earlier one. So a second `left` with no successor clears the successor, and `joined` brings back someone who has left.
- Looking for a stand-in tries all of a successor's own successors and managers before the leaver's manager. A fallback owner who has left has a stand-in too.
- A state folder that doesn't exist yet is made, and starts with no history.
