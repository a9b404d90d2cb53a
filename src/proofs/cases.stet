// A lemma that relates the cases to their standings.
part of cases

proof fn least_readiness_is_status(
  cases: [Case],
  grouping: Grouping,
  least: Readiness,
  group: Size,
  today: Date,
) {
  require grouping.groups.size == cases.size
  require every at, case in cases {
    if grouping.groups[at] == group { Int(least) <= Int(case.readiness(today)) }
  }

  require least is :delete or any at, case in cases {
    grouping.groups[at] == group and case.readiness(today) == least
  }

  spec all = standings.of_cases(cases, grouping)
  claim status_after(least) == standings.status_of_group(all, group, today)

  // What each readiness says about a standing.
  prove every at, case in cases {
    all[at].group == grouping.groups[at] and match case.readiness(today) {
      :unmeasured => not all[at].is_idle
      :unowned => all[at].is_idle and all[at].owner is none
      :wait => all[at].is_idle and all[at].owner is not none and not all[at].may_be_stopped(today)
      :stop =>
        all[at].is_idle and all[at].may_be_stopped(today) and not all[at].may_be_deleted(today)
      :delete => all[at].is_idle and all[at].may_be_deleted(today)
    }
  }
}
