# Notes

## Open questions about the spec
- **When has an owner been given notice?** From the date of the report that holds the notice. The caller has to send it that day, since nothing confirms delivery.
- **Does real use refill the snooze allowance?** Yes, since it "restarts the process". So does being needed by a resource that's in use. Nothing else does.
- **What's full notice for a new owner?** Both waiting periods over again, even if the resource is already stopped. So a resource that keeps changing hands is never deleted. That was chosen as the smaller harm.
- **What does a day without a usage reading mean?** That nothing is known. It isn't taken as idle, so even a stopped resource needs its daily reading before it can be deleted.

## Rules that must always hold
1. Nothing that I'm using is stopped or deleted, and nor is anything that it needs, however indirectly.
2. Nothing of mine is deleted until I, its owner today, have had a warning and a final notice, and both have run their full time.
3. If I really use a resource, the process starts again from the beginning.
4. Passing a resource to someone else, or regrouping it, never buys more snoozes.
5. Each resource's cost is counted once.
6. Resources that are attached to each other are stopped together and deleted together.
7. Nobody who has left is held responsible for a resource.

## Other rules
- Dates are in UTC, and periods are calendar days. Days may be skipped, but a run takes a resource at most one stage further.
- A day has one run. A different feed for the same day is refused, and so is an earlier day. `--today` can be in the future only in a dry run.
- A usage figure that equals its threshold isn't use. A reading that lacks one of its kind's metrics, or is of today, can show use but not idleness.
- Use that's reported late restarts the process, however old it is, unless the same or a later day's use is already known.
- Readings may be repeated. After a gap, the count of idle days starts again, unless the readings are sent again from the start of the idle period. Those for an unlisted resource are ignored.
- A gap in the readings doesn't withdraw a notice or start a stopped resource. Nor does attaching a new resource, until that one shows use.
- The whole feed is refused if an id is listed twice, a kind isn't in the policy, an attachment names an unlisted resource, a reading is dated after today, a number is negative, a field is unknown, or someone moves or leaves who never joined.
- Ids and people's names are compared exactly. An owner who never joined is treated as no owner.
- A changed policy applies to later notices and readings. Deadlines that were already given stand.
- Actions are assumed to be carried out. Every final notice comes with a stop, even for a resource that's already stopped. What stopping means for a disk is up to the caller.
- Only a resource's current owner can snooze it or hand it over, and a snooze needs an open notice. It counts against every member of the group, and is refused if any member has none left.
- Snoozing a stopped group puts off its deletion, but doesn't start it.
- A handover has to be to someone on the staff, and stands until the feed names a different owner. The former owner gets no notice of it.
- A resource that drops out of the feed keeps its used snoozes and its deadline, and needs fresh notice if it comes back. So an id shouldn't be reused.
- A state folder that doesn't exist yet is made, and starts with no history.
