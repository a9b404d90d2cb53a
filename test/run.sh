#!/bin/sh
# Tests the output and exit codes of the built program, $PROGRAM. It runs in an empty folder.
set -eu

cat > policy.json <<END
{"kinds": {"disk": {"idle_days": 1, "thresholds": {"reads": 0}}},
 "warning_days": 7, "final_notice_days": 14, "snooze_days": 7, "max_snoozes": 2}
END
cat > feed.json <<END
{"resources": [{"id": "d", "kind": "disk", "owner": "ann", "monthly_cost": 3.20}],
 "attachments": [],
 "usage": {"d": [{"date": "2020-01-01", "metrics": {"reads": 0}}]},
 "staff_changes": [{"type": "joined", "person": "ann"}]}
END

code=0
"$PROGRAM" --last-report --state state 2> err || code=$?
test "$code" = 1
test ! -e state

"$PROGRAM" feed.json --policy policy.json --state state --today 2020-01-02 --replay > report.json
"$PROGRAM" --last-report --state state | cmp - report.json
grep -qF '"deadline": "2020-01-09"' report.json
grep -qF '"at_stake": 3.20' report.json

# By the real clock, the readings are years out of date, so nothing may be done.
"$PROGRAM" feed.json --policy policy.json --state state > report.json
grep -qF '"actions": []' report.json
grep -qF '"unmeasured": 3.20' report.json

code=0
"$PROGRAM" feed.json --policy policy.json --state state --today 2020-01-03 --replay 2> err ||
  code=$?
test "$code" = 1
grep -qF 'has to be on a later day' err
