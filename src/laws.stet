// Rules that span several runs. Each function makes real runs so that a claim can be about them,
// and nothing calls it.
part of tracker

pub data Day { policy: Policy, feed: Feed, today: Date }

spec fn Day.reports_use(self, id: ResourceId, used_on: Date) -> Bool {
  any resource in @feed.resources {
    resource.id == id
      and @policy.kinds.get(resource.kind) is some(idleness)
      and any reading in @feed.readings_of(id) {
        reading.date == used_on and usage.is_use(reading, idleness)
      }
  }
}

// Use that one feed reports keeps a resource in use for its whole idle period, whatever later feeds
// say, and even if some of them leave it out.
pub fn use_outlasts_later_runs(
  take tracker: Tracker,
  first: Day,
  between: [Day],
  last: Day,
  id: ResourceId,
  used_on: Date,
) -> Decisions {
  proved require first.reports_use(id, used_on)
  claim if succeeds {
    result.outcomes.map(outcome => outcome.resource) == last.feed.resources
  }

  claim if succeeds {
    every outcome in result.outcomes {
      if outcome.resource.id == id
          and last.policy.kinds.get(outcome.resource.kind) is some(idleness)
          and time.days_between(used_on, last.today) <= idleness.idle_days {
        outcome.status is :in_use
          and outcome.step.action != :stop
          and outcome.step.action != :delete
      }
    }
  }

  _ = tracker.run(first.policy, first.feed, first.today)
  for day in between {
    invariant tracker.history_of(id).knows_use_since(used_on)

    _ = tracker.run(day.policy, day.feed, day.today)
  }

  tracker.run(last.policy, last.feed, last.today)
}

spec fn Day.reports_quiet(self, id: ResourceId, on: Date, idleness: Idleness) -> Bool {
  usage.has_quiet_reading(@feed.readings_of(id), on, idleness)
}

// Nothing is warned, stopped or deleted unless each day of its idle period has had a reading that's
// quiet by today's thresholds, whatever the policies and the resource's kinds have been.
pub fn looser_thresholds_never_escalate(
  earlier: [Day],
  last: Day,
  id: ResourceId,
  idleness: Idleness,
  on: Date,
) -> Decisions {
  proved require every day in earlier { not day.reports_quiet(id, on, idleness) }
  proved require not last.reports_quiet(id, on, idleness)
  proved require 1 <= time.days_between(on, last.today) <= idleness.idle_days
  claim if succeeds {
    every outcome in result.outcomes {
      if outcome.resource.id == id
          and last.policy.kinds.get(outcome.resource.kind) is some(current)
          and identical(current, idleness) {
        not stages.escalates(outcome.step)
      }
    }
  }

  var tracker = Tracker()
  for day in earlier {
    invariant not tracker.history_of(id).takes_as_quiet(on, idleness)

    spec was = tracker
    _ = tracker.run(day.policy, day.feed, day.today)
    proof quiet_needs_a_report(was, tracker.history_of(id), day, id, on, idleness)
  }

  proof usage.idle_days_are_quiet(
    tracker.history_of(id),
    last.feed.readings_of(id),
    last.today,
    on,
    idleness,
  )
  tracker.run(last.policy, last.feed, last.today)
}
