# Notes

## Open questions about the spec
None.

## Rules that must always hold
1. Nothing that I'm using is stopped or deleted, and nor is anything that it needs, however indirectly.
2. Nothing of mine is deleted until I, its owner today, have had a warning and a final notice, and both have run their full time.
3. If I really use a resource, the process starts again for it and for all that it needs, even if the use is reported late. A notice never leads to a stop or deletion if the resource, or something that needs it and stays attached, is used between that notice and its deadline, and the reading comes within the delay of the used one's kind.
4. A resource is spared only for a cause: use on or after the first day of its idle period, older use that counts as README.md describes, or being needed by something that's spared.
5. Nothing is warned, stopped or deleted with more missing days than its kind allows, or with the last day of its idle period missing. A day that was judged quiet only by looser thresholds than today's is missing too, and an `off_since` measures no more days once later use is known. README.md gives the limit for a state from an older build.
6. Resources that are attached to each other are stopped together and deleted together, unless one of them is spared.
7. Passing a resource to someone else never buys more snoozes, and nor does regrouping alone.
8. Nobody who has left is held responsible for a resource.
9. A resource that I handed over while the feed named me doesn't come back just because some feeds left its owner out.
10. Each resource's cost is counted once.
11. Everyone who owns a warned, stopped or deleting group is in `by_owner` exactly once, with just their own resources, and nobody else is. That list changes no notice, action or total.
12. Unless I ask for a replay, the command never remembers a notice as given before the day on which it really ran.

## Other rules

### Runs
- Dates are in UTC, and periods are calendar days. Days may be skipped, but a run takes a resource at most one stage further.
- The command reads the clock once, after it has read its files and waited for any other run. If midnight passes after that, the run keeps its date.
- `--last-report` doesn't wait for a run that's under way, so until that has saved, it prints the report before.
- A state folder that doesn't exist yet is made, and starts with no history.
- The whole feed is refused if an id is listed twice, a kind isn't in the policy, an attachment names an unlisted resource, a reading is dated after today, a number is negative, a field is unknown, or someone moves or leaves who never joined.
- Ids and people's names are compared exactly.

### Readings
- Readings may be repeated, and come in any order. One that lacks a metric of its kind, or is of today, can show use but not idleness.
- Use that was too old to count is still known, so it isn't new if it's sent again.
- A measured day is kept however old it is, so it counts if the idle period is made longer.
- Thresholds are only compared with those of the last run that listed the resource. So one that's raised and then put back is stricter, and one that's lowered and put back while the resource is unlisted isn't. One new or lower metric is enough, even if another is raised.
- A resource that's off still goes through every stage, and a reading that shows its use still counts.
- A gap in the readings doesn't withdraw a notice or start a stopped resource. Nor does attaching a new resource, until that one shows use.

### Notices and actions
- A new owner gets both notices even if the resource is already stopped.
- A changed policy applies to later notices and readings. Deadlines that were already given stand, but the wait after one goes by today's delays, even if they're shorter than they were.
- Every final notice comes with a stop, even for a resource that's already stopped. What stopping means for a disk is up to the caller.
- A resource that drops out of the feed is remembered for good. It keeps its usage, its handover, its used snoozes and its deadline, and needs fresh notice if it comes back.
- A notice that has lapsed gets no withdrawal. An owner whose resource was missing from a feed, or briefly wasn't theirs, isn't told if it then shows use, though it's started.

### Owners and replies
- A repeated staff change replaces the earlier one. So a second `left` with no successor clears the successor, and `joined` brings back someone who has left.
- Looking for a stand-in tries all of a successor's own successors and managers before the leaver's manager. A fallback owner who has left has a stand-in too.
- Staff changes come before replies. So a reply is refused if the same feed says that its sender left.
- Only a resource's current owner can snooze it or hand it over, and a snooze needs an open notice. It's refused if any member of the group has none left.
- Snoozing a stopped group puts off its deletion, but doesn't start it.
- A handover has to be to someone on the staff, and stands until the feed names a different owner than it did on that day. A feed that names no owner doesn't end it, and one that replaces a standing handover on such a day ends when that one would have. The former owner gets no notice of it.

### The report
- A group's `next_stage_on` is the latest deadline of the warnings that it waits for, or if it's stopped, of its final notices, plus the longest delay of any member. It's left out if that's after the year 9999. Its `snoozes_left` is that of the member with the fewest.
- A group has `missing` if any member has a missing day, whatever its status. It gives the `resource`, `first` and `last` of each unbroken run of them, in the feed's order and then by date.
- A day of the idle period from before the calendar begins (0000-01-01) is missing, though it isn't listed. A group with no other missing day has an empty `missing`.
- `by_owner` is the report's last field, and is `[]` if there's nobody. It lists owners as they are after today's staff changes and replies, even if they get no notice today or their cost is 0.00, with their resources in the feed's order. Ties go by name, in order of Unicode code points, so `Zoe` is before `ann`.
