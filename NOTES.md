# Notes

## Open questions about the spec
- **When has an owner been given notice?** From the date of the report that holds the notice. The caller has to send it that day, since nothing confirms delivery.
- **Does real use refill the snooze allowance?** Yes, since it "restarts the process". So does being needed by a resource that's in use. Nothing else does.
- **What's full notice for a new owner?** Both waiting periods over again, even if the resource is already stopped. So a resource that keeps changing hands is never deleted. That was chosen as the smaller harm.
- **What does a day without a usage reading mean?** That nothing is known. It isn't taken as idle, so even a stopped resource needs its daily reading before it can be deleted.

## Rules that must always hold
1. Nothing that I'm using is stopped or deleted, and nor is anything that it needs, however indirectly.
2. Nothing of mine is deleted until I, its owner today, have had a warning and a final notice, and both have run their full time.
3. If I really use a resource, the process starts again from the beginning.
4. Passing a resource to someone else, or regrouping it, never buys more snoozes.
5. Each resource's cost is counted once.
6. Resources that are attached to each other are stopped together and deleted together.
7. Nobody who has left is held responsible for a resource.
