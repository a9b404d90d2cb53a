// Lemmas for `Tracker.run` and its laws, whose own proofs have too much in view to find these
// quickly.
part of tracker

proof fn spares_what_is_needed(outcomes: [Outcome], attached: [links.Link], is_active: [Bool]) {
  require is_active.size == outcomes.size
  require every at, outcome in outcomes {
    (outcome.status is :in_use) == is_active[at]
      and cases.is_spared(outcome) == links.is_needed_by_any(attached, is_active, at)
  }

  claim every at, outcome in outcomes {
    cases.is_spared(outcome) == any user in 0..outcomes.size {
      outcomes[user].status is :in_use and links.leads_to(attached, user, at)
    }
  }
}

spec fn moves_with(dependent: Outcome, needed: Outcome) -> Bool {
  cases.is_spared(needed) or (not cases.is_spared(dependent) and dependent.status == needed.status)
}

proof fn attached_move_together(outcomes: [Outcome], feed: Feed, attached: [links.Link]) {
  require outcomes.size == feed.resources.size
  require every at, outcome in outcomes { outcome.resource.id == feed.resources[at].id }
  require every a, dependent in feed.resources {
    every b, needed in feed.resources {
      if feed.attaches(dependent.id, needed.id) {
        attached.has(links.Link { dependent: a, needed: b })
      }
    }
  }

  require every link in attached {
    link.dependent < outcomes.size
      and link.needed < outcomes.size
      and moves_with(outcomes[link.dependent], outcomes[link.needed])
  }

  claim every dependent in outcomes {
    every needed in outcomes {
      if feed.attaches(dependent.resource.id, needed.resource.id) { moves_with(dependent, needed) }
    }
  }
}

// `tracker` is as it was before the run, and `listed` has the cases after the replies.
proof fn replies_shorten_no_wait(
  tracker: Tracker,
  listed: [Case],
  outcomes: [Outcome],
  policy: Policy,
  today: Date,
) {
  require outcomes.size == listed.size
  require every at, outcome in outcomes {
    stages.is_no_sooner(tracker.progress_of(outcome.resource.id), listed[at].record.progress)
  }

  require every at, outcome in outcomes {
    every member in outcomes {
      if member.group == outcome.group {
        delay = policy.delay_of(member.resource.kind)
        progress = listed[at].record.progress
        stages.acts_after_notice(progress, outcome.step, outcome.owner, delay, today)
      }
    }
  }

  claim waits_for_every_member(tracker, outcomes, policy, today)
}

// `tracker` is as it was before the run.
proof fn snoozes_take_effect(
  tracker: Tracker,
  start: [Standing],
  answers: [Answer],
  outcomes: [Outcome],
  policy: Policy,
  today: Date,
) {
  spec settled = standings.after_answers(start, answers, policy, today)

  require standings.are_decided(settled, outcomes, policy, today)
  require every at, outcome in outcomes {
    was = tracker.progress_of(outcome.resource.id)
    start[at].group == outcome.group
      and start[at].is_spared == cases.is_spared(outcome)
      and start[at].snoozes_used == was.snoozes_used
      and start[at].deadline == standings.day_of(was.deadline)
  }

  claim every outcome in outcomes {
    granted = standings.snoozes_granted(start, answers, outcome.group)
    cases.is_spared(outcome)
      or is_snoozed(tracker.progress_of(outcome.resource.id), outcome, granted, policy, today)
  }

  standings.keeps_resources(start, answers, policy, today)
  prove every at, outcome in outcomes {
    granted = standings.snoozes_granted(start, answers, outcome.group)
    cases.is_spared(outcome)
      or is_snoozed(tracker.progress_of(outcome.resource.id), outcome, granted, policy, today)
  } by {
    standings.counts_snoozes(start, answers, policy, today, at)
  }
}

// `tracker` is as it was before the day's run, and `now` is the resource's history after it.
proof fn quiet_needs_a_report(
  tracker: Tracker,
  now: History,
  day: Day,
  id: ResourceId,
  idleness: Idleness,
) {
  spec was = tracker.history_of(id)

  require day.feed.resources.any(resource => resource.id == id) or identical(now, was)
  require every resource in day.feed.resources {
    if resource.id == id {
      tracker.remembers_readings(now, day.feed, resource, day.policy, day.today)
    }
  }

  claim every on: Int {
    if now.takes_as_quiet(on, idleness) {
      was.takes_as_quiet(on, idleness) or day.reports_quiet(id, on, idleness)
    }
  }

  if day.feed.resources.first_where(resource => resource.id == id) is some(listed)
      and day.policy.kinds.get(listed.kind) is some(applied) {
    usage.quiet_needs_a_reading(
      was,
      now,
      day.feed.readings_of(id),
      listed.off_since,
      applied,
      day.today,
      idleness,
    )
  }
}

// `was` is the resource's history after the `earlier` runs.
proof fn idle_needs_reports(
  was: History,
  earlier: [Day],
  last: Day,
  id: ResourceId,
  idleness: Idleness,
) {
  spec readings = last.feed.readings_of(id)

  require every on: Int {
    if was.takes_as_quiet(on, idleness) { was_reported_quiet(earlier, id, on, idleness) }
  }

  claim if (any resource in last.feed.resources {
    resource.id == id and was.is_period_measured(readings, resource.off_since, idleness, last.today)
  })
      and not was.has_recent_use(idleness, last.today)
      and not readings.any(reading => usage.is_recent_use(reading, idleness, last.today)) {
    has_enough_quiet_days(earlier + [last], id, idleness, last.today)
  }

  prove every resource in last.feed.resources {
    if resource.id == id
        and was.is_period_measured(readings, resource.off_since, idleness, last.today)
        and not was.has_recent_use(idleness, last.today)
        and not readings.any(reading => usage.is_recent_use(reading, idleness, last.today)) {
      has_enough_quiet_days(earlier + [last], id, idleness, last.today)
    }
  } by {
    usage.idle_days_are_quiet(
      was,
      readings,
      resource.off_since,
      last.today,
      idleness,
      on => was_reported_quiet(earlier + [last], id, on, idleness),
    )
  }
}
