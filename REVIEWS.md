# Reviews

## 2027-01-08, at b8ed256
I found no wrong decision, wrong cost, lost data or panic. There are two lesser bugs, and some gaps for the owner to decide.

### What I tried
- A separate model of README.md and NOTES.md agreed with the built program on 35,000 reports, from 1,000 random histories. They had changing policies, staff, owners and attachments, replies, late and lost readings, and resources that were off or dropped out.
- Odd numbers, dates, ids and names, repeated JSON keys, files cut short, the policy's limits, and ties in `by_owner` between names beyond ASCII.
- A state that was cut short, removed or reached through a link, feeds from pipes, a full or closed output, eight runs at once, and 30 runs with a kill timed near the save, each then repeated.
- States from four older builds, and the library from another project, with its tracker saved as JSON each day.
- 200,000 resources alone, in a star and in a chain, as many handovers, a year of readings with gaps, and a million resources that came and went. Each run took under 3 s.

### Bugs
**1. After a large division has left, every run takes about two minutes.**
- Input: `fay` and `p0` to `p19999` join. `p0`'s manager is `fay`, and each other `pN`'s is `p((N-1) div 8)`. All but `fay` then leave in random order, each naming as successor a random one of those who have yet to leave. The last names nobody. There are 200,000 idle resources, ten for each leaver, and no attachments.
- Right: all are `fay`'s, in a second or two. The same estate takes 1 s while one of the division remains, and 2 s if nobody names a successor, or if successors are from the same team. Following owners through reorganizations is what the spec asks for.
- The program: the right answer, in 116 s. The next day, with no staff changes, it took 102 s. README.md mentions slow stand-ins, but only for a chain of leavers, and as 5 s. A division of 2,000 with 50,000 resources takes 2 to 3 s.

**2. Two refusals cut short an id of over 1,000 bytes (minor).**
- Input: a resource whose id is 1,001 bytes long, with a reading dated after today, or an `off_since` after today.
- Right: the message has the id, as README.md says, and as it does for a negative figure with an id of 70,000 bytes.
- The program: exits with 1, but gives only the start of the id and `...`. Ids that differ only after that can't be told apart.

### Gaps for the owner to decide
I saw each of these happen. All follow the written rules, but could hurt someone. The worst are first. Unless it says otherwise, a case has 1 idle day, both notices last 2 days, and the dates are in March.

1. **Something can be deleted while a used resource needs it, if the reading is still on its way.** `web` (delay 3) needs `db` (delay 0). Both are stopped on the 7th, with a deadline of the 9th. `db` then passes to Bob, whose final deadline is the 14th. `web` is used on the 13th, before that deadline, and the reading comes on the 17th, within its delay. Both are proposed for deletion on the 14th. Should a group wait for its latest deadline plus its longest delay?
2. **A stale `off_since` is believed even after the feed has shown it to be false.** With 3 idle days, a server has `off_since` 9 February in every feed, a busy reading for 1 March, and no readings after that. It's warned on the 6th and proposed for deletion on the 10th, with nothing listed as missing. A stale `off_since` also hides daily use that comes under a misspelled id or metric (`CPU` for `cpu`). Should use after `off_since` cancel it?
3. **Use by an unlisted resource is ignored without a word.** `web` and its attachment to `db` drop out of the feed, though each day's `usage` still shows it busy. `db` is warned, stopped and proposed for deletion. Should the report mention such readings?
4. **Deletion can be put off for ever with no snoozes.** With `max_snoozes` 0, Ann hands a server to Bob and he hands it back, in one feed, at each deadline. Each time she just gets a new warning. Attaching a new idle resource before each deadline does the same, which a snapshot schedule could do by accident. Should either be limited, or shown in the report?
5. **A lost state isn't noticed.** A server is stopped, state.json is removed, and the server then shows use. The run exits with 0 and no `start`. Should a first run have to be asked for?
6. **An id that's used again inherits the old resource's record.** Ann hands `a` to Bob, and it's deleted. In June the feed has a new, busy `a` of Ann's. It gets a `start`, and when it's idle the warning goes to Bob alone.
7. **A feed that's given again on the next day uses up another snooze** for each `snooze` reply in it. Should a feed that's identical to the last one be refused?

The question in NOTES.md is still open: for a group with several owners, `by_owner` gives each only their own resources, where the ticket's words give each the whole group.
