// A rule that spans a run and its report. The function makes both so that its claims can be about
// them, and nothing calls it.
part of report

// The list of whom to chase agrees with the groups and the totals that are printed beside it.
pub fn by_owner_matches_groups(take tracker: Tracker, day: Day) -> Report {
  // Everyone who owns a warned, stopped or deleting group is in it once, and nobody else is.
  claim if succeeds {
    every person: Person {
      result.by_owner.count(entry => entry.owner == person)
        == if result.groups.any(group => is_chased(group.status) and group.owners.has(person)) {
          1
        } else {
          0
        }
    }
  }

  // However groups are shared, no cost is counted twice or left out.
  claim if succeeds {
    result.by_owner.sum(entry => entry.monthly_cost)
      == result.monthly_cost.warned + result.monthly_cost.stopped + result.monthly_cost.deleting
  }

  decisions = tracker.run(day.policy, day.feed, day.today)
  report = Report(decisions, day.policy, day.today)
  proof groups_show_whom_to_chase(decisions.outcomes, report.groups)
  report
}
