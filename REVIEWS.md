# Reviews

## 2027-01-08, at b8ed256
I found no wrong decision, wrong cost, lost data or panic. There are two lesser bugs, and some gaps for the owner to decide.

### What I tried
- A separate model of README.md and NOTES.md agreed with the built program on 35,000 reports, from 1,000 random histories. They had changing policies, staff, owners and attachments, replies, late and lost readings, and resources that were off or dropped out.
- Odd numbers, dates, ids and names, repeated JSON keys, files cut short, the policy's limits, and ties in `by_owner` between names beyond ASCII.
- A state that was cut short, removed or reached through a link, feeds from pipes, a full or closed output, eight runs at once, and 30 runs with a kill timed near the save, each then repeated.
- States from four older builds, and the library from another project, with its tracker saved as JSON each day.
- 200,000 resources alone, in a star and in a chain, as many handovers, a year of readings with gaps, and a million resources that came and went. Each run took under 3 s.

### Bugs
**1. After a large division has left, every run takes about two minutes.**
- Input: `fay` and `p0` to `p19999` join. `p0`'s manager is `fay`, and each other `pN`'s is `p((N-1) div 8)`. All but `fay` then leave in random order, each naming as successor a random one of those who have yet to leave. The last names nobody. There are 200,000 idle resources, ten for each leaver, and no attachments.
- Right: all are `fay`'s, in a second or two. The same estate takes 1 s while one of the division remains, and 2 s if nobody names a successor, or if successors are from the same team. Following owners through reorganizations is what the spec asks for.
- The program: the right answer, in 116 s. The next day, with no staff changes, it took 102 s. README.md mentions slow stand-ins, but only for a chain of leavers, and as 5 s. A division of 2,000 with 50,000 resources takes 2 to 3 s.

**2. Two refusals cut short an id of over 1,000 bytes (minor).**
- Input: a resource whose id is 1,001 bytes long, with a reading dated after today, or an `off_since` after today.
- Right: the message has the id, as README.md says, and as it does for a negative figure with an id of 70,000 bytes.
- The program: exits with 1, but gives only the start of the id and `...`. Ids that differ only after that can't be told apart.

### Gaps for the owner to decide
I saw each of these happen. All follow the written rules, but could hurt someone. The worst are first. Unless it says otherwise, a case has 1 idle day, both notices last 2 days, and the dates are in March.

1. **Something can be deleted while a used resource needs it, if the reading is still on its way.** `web` (delay 3) needs `db` (delay 0). Both are stopped on the 7th, with a deadline of the 9th. `db` then passes to Bob, whose final deadline is the 14th. `web` is used on the 13th, before that deadline, and the reading comes on the 17th, within its delay. Both are proposed for deletion on the 14th. Should a group wait for its latest deadline plus its longest delay?
2. **A stale `off_since` is believed even after the feed has shown it to be false.** With 3 idle days, a server has `off_since` 9 February in every feed, a busy reading for 1 March, and no readings after that. It's warned on the 6th and proposed for deletion on the 10th, with nothing listed as missing. A stale `off_since` also hides daily use that comes under a misspelled id or metric (`CPU` for `cpu`). Should use after `off_since` cancel it?
3. **Use by an unlisted resource is ignored without a word.** `web` and its attachment to `db` drop out of the feed, though each day's `usage` still shows it busy. `db` is warned, stopped and proposed for deletion. Should the report mention such readings?
4. **Deletion can be put off for ever with no snoozes.** With `max_snoozes` 0, Ann hands a server to Bob and he hands it back, in one feed, at each deadline. Each time she just gets a new warning. Attaching a new idle resource before each deadline does the same, which a snapshot schedule could do by accident. Should either be limited, or shown in the report?
5. **A lost state isn't noticed.** A server is stopped, state.json is removed, and the server then shows use. The run exits with 0 and no `start`. Should a first run have to be asked for?
6. **An id that's used again inherits the old resource's record.** Ann hands `a` to Bob, and it's deleted. In June the feed has a new, busy `a` of Ann's. It gets a `start`, and when it's idle the warning goes to Bob alone.
7. **A feed that's given again on the next day uses up another snooze** for each `snooze` reply in it. Should a feed that's identical to the last one be refused?

The question in NOTES.md is still open: for a group with several owners, `by_owner` gives each only their own resources, where the ticket's words give each the whole group.

## 2027-01-08, second review, at 0981155
I looked where the first review didn't, and found no wrong decision, wrong cost, lost data or panic. There's one minor bug, and more gaps for the owner to decide. The code hasn't changed since the first review, so its two bugs and seven gaps stand.

### What I tried
- The released program, which passed `stet release`, against the built one over 300 random histories (10,000 days). Shuffling the resources, and shuffling and repeating the attachments and readings, changed nothing but the order of lists.
- In those histories, once the feed stopped changing, each group moved on exactly on its `next_stage_on`.
- 22 odd names for the state folder, odd options, another program's state.json, a folder moved during a run, a save that ran out of room, 60 runs sent a signal, a slow reader, and a report or a state given as the feed.
- About 50 odd or invalid figures, costs, readings, replies and encodings, and 25 cases where owners, snoozes, attachments and policy changes meet.
- 50,000 resources with 90 days of readings (300 MB), two million attachments, 50,000 kinds, 500,000 metrics in a reading, and 700,000 shuffled readings for one resource. Each run took under 10 s. The slow shape that README.md names, 50,000 snoozes for one group of 50,000, took 15 s when all were refused.

### Bug
**A reading of `NaN` or `Infinity` is refused without its resource's id (minor).**
- Input: a feed with `"usage": {"srv-1": [{"date": "2026-03-01", "metrics": {"cpu": NaN}}]}`. Python's `json.dumps` writes that for a figure that's not a number, such as a lost sample.
- Right: the message names `srv-1`. README.md says that one invalid reading refuses the feed "and the message gives its resource's id", as it does for `"NaN"`, `null` and `1e999`.
- The program: exits with 1 and says `must be JSON, which doesn't allow NaN or Infinity (send null or a string), but has one at byte 145`. There's no id, and the advice is wrong, since `null` and a string are both refused too.

### Gaps for the owner to decide
I saw each of these happen. All follow the written rules, but could hurt someone. The worst are first, and they're numbered on from the first review's. A case has 1 idle day, no delay and no allowed missing days, both notices last 2 days, and the dates are in March.

8. **Correcting a threshold that was too high doesn't save what it stopped.** The `cpu` threshold is mistyped as 200, so a server that reads 60 every day is warned on the 2nd and stopped on the 4th. On the 5th the threshold is corrected to 2, and the feed gives `off_since` the 4th. The server is proposed for deletion on the 6th, though it was busy by today's threshold until we stopped it. Resending a busy reading does start it, but the report only asks for the 4th. Should stricter thresholds withdraw the notices?
9. **A run that's killed just after saving counts as notice.** SIGTERM at that moment gives a failing exit status, so by README.md nobody sends the warnings. Running it again with the same files prints them. But if the job exports its feed afresh, and so much as the order differs, it's refused, even as a dry run, and no option prints the saved report. On the 4th everything is stopped without its owners having been warned. Should the command be able to print the last report?
10. **A misspelled owner is never told, and can't object.** The feed has `Ann` and the staff list has `ann`. Both notices go to the fallback owner, `ann`'s snooze is refused as `not_the_owner`, and the server is proposed for deletion on the 6th. The report looks just as if she had left. Should it list owners who never joined?
11. **Readings that are lost during a notice period can hide use, even with `max_missing_days` 0.** A server is warned on the 2nd, and has no readings for the 2nd or the 4th. Once a lost day is older than the idle period, it holds nothing up and isn't listed, so the server is stopped on the 4th and proposed for deletion on the 6th. README.md only warns of this for allowed missing days. Should every day since the warning have to be measured?
12. **A final notice never goes stale.** A server gets one on the 4th, and is then unmeasured, so its deadline passes with nothing done. One quiet reading in December has it proposed for deletion that day, with no new notice. Should a notice lapse some time after its deadline?
13. **One request for time can use up the whole allowance.** With `max_snoozes` 2, Ann's warning lists a server and its disk, and she sends a snooze for each. Both count, so the group gets both periods at once and has no snoozes left. If three owners of a group each send one on the same day, the third is refused. Should a group be snoozed at most once in a run?
14. **A resource can go back to someone who gave it away.** The feed names Ann, who hands a server to Bob. Bob hands it to Cy on a day when the feed names no owner. The next day the feed names Ann as before, so she's warned and Cy's notice lapses without a word. Should a handover be compared with the last owner that the feed did name?
