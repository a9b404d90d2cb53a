// Lemmas for `Tracker.run`, whose own proof has too much in view to find these quickly.
part of tracker

proof fn spares_what_is_needed(outcomes: [Outcome], attached: [links.Link], is_active: [Bool]) {
  require is_active.size == outcomes.size
  require every at, outcome in outcomes {
    (outcome.status is :in_use) == is_active[at]
      and cases.is_spared(outcome) == links.is_needed_by_any(attached, is_active, at)
  }

  claim every at, outcome in outcomes {
    cases.is_spared(outcome) == any user in 0..outcomes.size {
      outcomes[user].status is :in_use and links.leads_to(attached, user, at)
    }
  }
}

spec fn moves_with(dependent: Outcome, needed: Outcome) -> Bool {
  cases.is_spared(needed) or (not cases.is_spared(dependent) and dependent.status == needed.status)
}

proof fn attached_move_together(outcomes: [Outcome], feed: Feed, attached: [links.Link]) {
  require outcomes.size == feed.resources.size
  require every at, outcome in outcomes { outcome.resource.id == feed.resources[at].id }
  require every a, dependent in feed.resources {
    every b, needed in feed.resources {
      if feed.attaches(dependent.id, needed.id) {
        attached.has(links.Link { dependent: a, needed: b })
      }
    }
  }

  require every link in attached {
    link.dependent < outcomes.size
      and link.needed < outcomes.size
      and moves_with(outcomes[link.dependent], outcomes[link.needed])
  }

  claim every dependent in outcomes {
    every needed in outcomes {
      if feed.attaches(dependent.resource.id, needed.resource.id) { moves_with(dependent, needed) }
    }
  }
}

// `tracker` is as it was before the run.
proof fn snoozes_take_effect(
  tracker: Tracker,
  start: [Standing],
  answers: [Answer],
  outcomes: [Outcome],
  policy: Policy,
  today: Date,
) {
  spec settled = standings.after_answers(start, answers, policy, today)

  require standings.are_decided(settled, outcomes, policy, today)
  require every at, outcome in outcomes {
    was = tracker.progress_of(outcome.resource.id)
    start[at].group == outcome.group
      and start[at].is_spared == cases.is_spared(outcome)
      and start[at].snoozes_used == was.snoozes_used
      and start[at].deadline == standings.day_of(was.deadline)
  }

  claim every outcome in outcomes {
    granted = standings.snoozes_granted(start, answers, outcome.group)
    cases.is_spared(outcome)
      or is_snoozed(tracker.progress_of(outcome.resource.id), outcome, granted, policy, today)
  }

  standings.keeps_resources(start, answers, policy, today)
  prove every at, outcome in outcomes {
    granted = standings.snoozes_granted(start, answers, outcome.group)
    cases.is_spared(outcome)
      or is_snoozed(tracker.progress_of(outcome.resource.id), outcome, granted, policy, today)
  } by {
    standings.counts_snoozes(start, answers, policy, today, at)
  }
}
