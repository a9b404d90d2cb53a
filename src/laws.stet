// Rules that span several runs. Each function makes real runs so that a claim can be about them,
// and nothing calls it.
part of tracker

pub data Day { policy: Policy, feed: Feed, today: Date }

spec fn Day.reports_use(self, id: ResourceId, used_on: Date) -> Bool {
  any resource in @feed.resources {
    resource.id == id
      and @policy.kinds.get(resource.kind) is some(idleness)
      and any reading in @feed.readings_of(id) {
        reading.date == used_on and usage.is_use(reading, idleness)
      }
  }
}

// Use that one feed reports keeps a resource in use for its whole idle period, whatever later feeds
// say, and even if some of them leave it out.
pub fn use_outlasts_later_runs(
  take tracker: Tracker,
  first: Day,
  between: [Day],
  last: Day,
  id: ResourceId,
  used_on: Date,
) -> Decisions {
  proved require first.reports_use(id, used_on)
  claim if succeeds {
    result.outcomes.map(outcome => outcome.resource) == last.feed.resources
  }

  claim if succeeds {
    every outcome in result.outcomes {
      if outcome.resource.id == id
          and last.policy.kinds.get(outcome.resource.kind) is some(idleness)
          and time.days_between(used_on, last.today)
            <= idleness.idle_days + idleness.reading_delay_days {
        outcome.status is :in_use
          and outcome.step.action != :stop
          and outcome.step.action != :delete
      }
    }
  }

  _ = tracker.run(first.policy, first.feed, first.today)
  for day in between {
    invariant tracker.history_of(id).knows_use_since(used_on)

    _ = tracker.run(day.policy, day.feed, day.today)
  }

  tracker.run(last.policy, last.feed, last.today)
}

spec fn Day.reports_quiet(self, id: ResourceId, on: Int, idleness: Idleness) -> Bool {
  usage.has_quiet_reading(@feed.readings_of(id), on, idleness) or any resource in @feed.resources {
    resource.id == id and usage.is_day_off(resource.off_since, on, @today)
  }
}

spec fn was_reported_quiet(days: [Day], id: ResourceId, on: Int, idleness: Idleness) -> Bool {
  any day in days { day.reports_quiet(id, on, idleness) }
}

spec fn has_enough_quiet_days(
  days: [Day],
  id: ResourceId,
  idleness: Idleness,
  today: Date,
) -> Bool {
  unknown =
    usage.idle_period(idleness, today).count(on => not was_reported_quiet(days, id, on, idleness))
  unknown <= idleness.max_missing_days
    and was_reported_quiet(days, id, usage.last_idle_day(idleness, today), idleness)
}

// Nothing is warned, stopped or deleted unless the last day of its idle period, and all the others
// but those that its kind may miss, were off, or quiet by today's thresholds, in some feed. That
// holds whatever the policies and the resource's kinds have been.
pub fn looser_thresholds_never_escalate(
  earlier: [Day],
  last: Day,
  id: ResourceId,
  idleness: Idleness,
) -> Decisions {
  claim if succeeds {
    every outcome in result.outcomes {
      if outcome.resource.id == id
          and last.policy.kinds.get(outcome.resource.kind) is some(current)
          and identical(current, idleness)
          and stages.escalates(outcome.step) {
        has_enough_quiet_days(earlier + [last], id, idleness, last.today)
      }
    }
  }

  var tracker = Tracker()
  for day in earlier {
    invariant every on: Int {
      if tracker.history_of(id).takes_as_quiet(on, idleness) {
        was_reported_quiet(earlier, id, on, idleness)
      }
    }

    spec was = tracker
    _ = tracker.run(day.policy, day.feed, day.today)
    proof quiet_needs_a_report(was, tracker.history_of(id), day, id, idleness)
  }

  proof idle_needs_reports(tracker.history_of(id), earlier, last, id, idleness)
  tracker.run(last.policy, last.feed, last.today)
}

// Once any feed has shown use after a resource's `off_since`, only readings measure its days. This
// returns the resource's history before and after the last run.
pub fn use_ends_days_off(
  take tracker: Tracker,
  earlier: [Day],
  last: Day,
  id: ResourceId,
  used_on: Date,
) -> (History, History) {
  proved require last.reports_use(id, used_on) or earlier.any(day => day.reports_use(id, used_on))
  proved require every resource in last.feed.resources {
    if resource.id == id and resource.off_since is some(date) { date < used_on }
  }

  claim if succeeds {
    result.1.adds_only_days_with_readings(result.0, last.feed.readings_of(id))
  }

  for at, day in earlier {
    invariant every done in earlier[..at] {
      if done.reports_use(id, used_on) { tracker.history_of(id).knows_use_since(used_on) }
    }

    _ = tracker.run(day.policy, day.feed, day.today)
  }

  was = tracker.records.get(id)?.history else History()
  _ = tracker.run(last.policy, last.feed, last.today)
  (was, tracker.records.get(id)?.history else History())
}

// A resource is handed over while the feed names `giver`, and no feed names anyone else. From then
// on it belongs to whoever was last handed it, as long as they're on the staff, however many feeds
// leave out its owner. This returns whether any run gave it to someone else.
pub fn handover_is_undone(
  take tracker: Tracker,
  days: [Day],
  id: ResourceId,
  giver: Person,
) -> Bool {
  proved require every day in days {
    every resource in day.feed.resources {
      if resource.id == id and resource.owner is some(named) { named == giver }
    }
  }

  claim if succeeds { not result }

  var holder: Person? = none
  for day in days {
    invariant if holder is some(to) {
      tracker.handover_of(id) == StandingHandover { listed_owner: giver, to }
    }

    decisions = tracker.run(day.policy, day.feed, day.today)
    outcome = decisions.outcomes.first_where(one => one.resource.id == id) else continue
    is_handed_over = decisions.answers.any(answer => {
      answer.refused is none and answer.reply is :hand_over(handover) and handover.resource == id
    })

    if is_handed_over and (holder is not none or outcome.resource.owner == giver) {
      holder = outcome.owner
    }

    if holder is some(person) and tracker.staff.is_present(person) and outcome.owner != person {
      return true
    }
  }

  false
}

// A reading of `used_on` that's within its kind's delay has come by this run.
spec fn Day.expects_reading(self, id: ResourceId, used_on: Date) -> Bool {
  any resource in @feed.resources {
    resource.id == id
      and @today.day_number() > used_on.day_number() + @policy.delay_of(resource.kind)
  }
}

// `user` is the resource `id` itself, or needs it however indirectly. A feed may leave out both.
spec fn Day.keeps_attached(self, user: ResourceId, id: ResourceId) -> Bool {
  user == id
    or (@feed.lists(user) == @feed.lists(id) and every from, dependent in @feed.resources {
      every to, needed in @feed.resources {
        if dependent.id == user and needed.id == id { links.leads_to(@feed.links(), from, to) }
      }
    })
}

// A resource, or something that needs it and stays attached, is used between a notice and its
// deadline. If the reading comes within the delay of that user's kind, the notice never leads to a
// stop or a deletion. This returns whether `first` gave such a notice, and one of those came before
// the process restarted.
pub fn notice_outlasts_timely_use(
  take tracker: Tracker,
  first: Day,
  later: [Day],
  id: ResourceId,
  user: ResourceId,
  used_on: Date,
) -> Bool {
  proved require first.today <= used_on
  proved require first.keeps_attached(user, id), every day in later { day.keeps_attached(user, id) }
  proved require every at, day in later {
    if day.expects_reading(user, used_on) {
      any by in 0..at + 1 { later[by].reports_use(user, used_on) }
    }
  }

  claim if succeeds { not result }

  notified = tracker.run_for(first, id, user) else return false
  deadline = notified.step.message?.deadline else return false
  if used_on >= deadline { return false }

  for at, day in later {
    invariant tracker.progress_of(id).deadline is some(promised) and promised > used_on
    invariant not tracker.history_of(user).knows_use_since(used_on)
    invariant every done in 0..at { not later[done].reports_use(user, used_on) }

    outcome = tracker.run_for(day, id, user) else continue
    if outcome.step.action == :stop or outcome.step.action == :delete { return true }
    if not outcome.progress.has_begun() { return false }
  }

  false
}

// Returns the resource's outcome, if it's listed.
fn Tracker.run_for(edit self, day: Day, id: ResourceId, user: ResourceId) -> Outcome? {
  proved require day.keeps_attached(user, id)
  spec was = (old self).progress_of(id)
  spec history = (old self).history_of(user)
  claim if succeeds and result is none {
    not day.feed.lists(user)
      and is_set_aside(was, @progress_of(id))
      and identical(@history_of(user), history)
  }

  claim if succeeds and result is some(outcome) {
    day.feed.lists(user)
      and day.feed.has_distinct_ids()
      and outcome.progress == @progress_of(id)
      and cases.is_fair(
        was,
        outcome,
        day.policy.delay_of(outcome.resource.kind),
        day.policy,
        day.today,
      )
  }

  claim if succeeds and result is some(outcome) {
    every resource in day.feed.resources {
      if resource.id == user {
        delay = day.policy.delay_of(resource.kind)
        stages.acts_after_notice(was, outcome.step, outcome.owner, delay, day.today)
          and (old self).remembers_readings(
            @history_of(user),
            day.feed,
            resource,
            day.policy,
            day.today,
          )
      }
    }
  }

  claim if succeeds and result is some(outcome) {
    every resource in day.feed.resources {
      if resource.id == user
          and (shows_recent_use(day.feed, resource, day.policy, day.today)
            or (old self).knows_recent_use(resource, day.policy, day.today)
            or ((old self).learns_of_use(day.feed, resource, day.policy) and was != Progress())) {
        cases.is_spared(outcome) and outcome.step.message?.deadline is none
      }
    }
  }

  decisions = @run(day.policy, day.feed, day.today)
  at = try decisions.outcomes.find_where(outcome => outcome.resource.id == id)
  proof links.leads_to_itself(day.feed.links(), at)
  decisions.outcomes[at]
}
