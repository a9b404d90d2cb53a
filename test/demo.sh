#!/bin/sh
# Runs the demo as README.md does, and checks what it says about each day.
set -eu

demo=$(dirname "$0")/../demo

expect_on() {
  "$PROGRAM" "$demo/$1.json" --policy "$demo/policy.json" --state state --today "$1" --replay \
    > report.json
  tr -d ' \n' < report.json | grep -qF -- "$2" || { echo "$1: expected $2"; cat report.json; exit 1; }
}

expect_on 2026-03-02 '"to":"ann","kind":"warning","deadline":"2026-03-03"'
expect_on 2026-03-03 '"to":"meg","kind":"warning","deadline":"2026-03-04"'
expect_on 2026-03-04 '"actions":[{"action":"stop","resources":["trial","trial-disk"],"monthly_cost":205.50}]'
expect_on 2026-03-05 '"actions":[{"action":"delete","resources":["trial","trial-disk"],"monthly_cost":205.50}]'
