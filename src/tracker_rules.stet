// The rules of one run, in the order in which `Tracker.run` claims them. `was` is the tracker
// before the run, and `now` is the tracker after it.
part of tracker

// --- Listed and unlisted resources ---

// Each resource has exactly one outcome, and the next run goes on from it.
spec fn has_one_outcome_each(now: Tracker, outcomes: [Outcome], feed: Feed) -> Bool {
  outcomes.size == feed.resources.size
    and feed.has_distinct_ids()
    and every at, outcome in outcomes {
      outcome.resource == feed.resources[at]
        and now.progress_of(outcome.resource.id) == outcome.progress
    }
}

// A resource that the feed doesn't list loses its notice, and nothing else.
spec fn sets_aside_the_unlisted(was: Tracker, now: Tracker, feed: Feed) -> Bool {
  every id: ResourceId {
    if not feed.resources.any(resource => resource.id == id) {
      is_set_aside(was.progress_of(id), now.progress_of(id))
        and identical(now.history_of(id), was.history_of(id))
        and now.handover_of(id) == was.handover_of(id)
    }
  }
}

// --- Use ---

// A resource is in use for one of two causes: use within its idle period, whichever feed brought
// it, or new use of any age while it's at risk.
spec fn is_in_use_just_for_cause(
  was: Tracker,
  outcomes: [Outcome],
  policy: Policy,
  feed: Feed,
  today: Date,
) -> Bool {
  every at, outcome in outcomes {
    (outcome.status is :in_use)
      == (shows_recent_use(feed, outcome.resource, policy, today)
        or was.knows_recent_use(outcome.resource, policy, today)
        or (was.learns_of_use(feed, outcome.resource, policy) and was.is_at_risk(feed, at)))
  }
}

// What's in use is spared, with all that it needs. Nothing else is, such as resources that just
// need each other.
spec fn spares_just_what_use_needs(outcomes: [Outcome], feed: Feed) -> Bool {
  every at, outcome in outcomes {
    cases.is_spared(outcome) == any user in 0..outcomes.size {
      outcomes[user].status is :in_use and links.leads_to(feed.links(), user, at)
    }
  }
}

// However late use is reported, no earlier notice stands on the resource or on what it needs.
spec fn late_use_clears_notices(
  was: Tracker,
  outcomes: [Outcome],
  policy: Policy,
  feed: Feed,
) -> Bool {
  every user, resource in feed.resources {
    every at, outcome in outcomes {
      if was.learns_of_use(feed, resource, policy)
          and links.leads_to(feed.links(), user, at)
          and was.progress_of(outcome.resource.id).notice is not none {
        cases.is_spared(outcome) and outcome.progress.notice is none
      }
    }
  }
}

// No use is ever forgotten, whether or not the feed lists the resource.
spec fn forgets_no_use(was: Tracker, now: Tracker) -> Bool {
  every id: ResourceId {
    every date: Date {
      if was.history_of(id).knows_use_since(date) { now.history_of(id).knows_use_since(date) }
    }
  }
}

// --- Measured days ---

// The next run knows of all the use that this one did, and of just the days that were measured
// since the thresholds last became stricter.
spec fn remembers_all_readings(
  was: Tracker,
  now: Tracker,
  policy: Policy,
  feed: Feed,
  today: Date,
) -> Bool {
  every resource in feed.resources {
    was.remembers_readings(now.history_of(resource.id), feed, resource, policy, today)
  }
}

// An outcome's missing days are just those of its idle period that aren't measured.
spec fn finds_just_the_missing_days(
  was: Tracker,
  outcomes: [Outcome],
  policy: Policy,
  feed: Feed,
  today: Date,
) -> Bool {
  every outcome in outcomes {
    was.is_missing_just(outcome.missing, feed, outcome.resource, policy, today)
  }
}

// A warning, a stop and a deletion each need the idle period's last day to be measured, and no more
// of its days to be missing than the kind allows.
spec fn escalates_only_if_measured(
  was: Tracker,
  outcomes: [Outcome],
  policy: Policy,
  feed: Feed,
  today: Date,
) -> Bool {
  every outcome in outcomes {
    if stages.escalates(outcome.step) {
      was.is_period_measured(feed, outcome.resource, policy, today)
    }
  }
}

// --- Groups ---

// Two resources are in one group exactly when attachments join them, in either direction and
// through nothing that's spared.
spec fn groups_by_attachments(outcomes: [Outcome], feed: Feed) -> Bool {
  every a, one in outcomes {
    every b, other in outcomes {
      (one.group == other.group)
        == links.leads_to(links.ties(feed.links(), outcomes.map(cases.is_spared)), a, b)
    }
  }
}

// Whatever needs a resource that isn't spared, however indirectly, is in its group.
spec fn groups_all_dependents(outcomes: [Outcome], feed: Feed) -> Bool {
  every user, dependent in outcomes {
    every at, needed in outcomes {
      if links.leads_to(feed.links(), user, at) and not cases.is_spared(needed) {
        not cases.is_spared(dependent) and dependent.group == needed.group
      }
    }
  }
}

// All that a spared resource needs is spared, and a needed resource that isn't spared has the
// status of those that are attached to it.
spec fn attached_have_one_status(outcomes: [Outcome], feed: Feed) -> Bool {
  every dependent in outcomes {
    every needed in outcomes {
      if feed.attaches(dependent.resource.id, needed.resource.id) {
        cases.is_spared(needed)
          or (not cases.is_spared(dependent) and dependent.status == needed.status)
      }
    }
  }
}

// Nothing is deleted from under a resource that stays.
spec fn deletes_nothing_still_needed(outcomes: [Outcome], feed: Feed) -> Bool {
  every dependent in outcomes {
    every needed in outcomes {
      if feed.attaches(dependent.resource.id, needed.resource.id)
          and needed.step.action == :delete {
        dependent.step.action == :delete
      }
    }
  }
}

// --- Stages ---

// After the replies, a group that's ready moves on, and one that isn't waits. Each resource gets
// just the notice and the action that are due, which for a restart are a withdrawal and a start.
spec fn takes_the_due_steps(
  was: Tracker,
  now: Tracker,
  decisions: Decisions,
  policy: Policy,
  feed: Feed,
  today: Date,
) -> Bool {
  standings.are_decided(
    was.settled(decisions, now.staff, policy, feed, today),
    decisions.outcomes,
    policy,
    today,
  )
}

// Each stage waits for full notice and then for late readings, and only sparing a resource clears
// its deadline and its snoozes.
spec fn waits_for_full_notice(
  was: Tracker,
  outcomes: [Outcome],
  policy: Policy,
  today: Date,
) -> Bool {
  every outcome in outcomes {
    delay = policy.delay_of(outcome.resource.kind)
    cases.is_fair(was.progress_of(outcome.resource.id), outcome, delay, policy, today)
  }
}

// The wait after a deadline is long enough for the readings of every member of the group.
spec fn waits_for_every_member(
  was: Tracker,
  outcomes: [Outcome],
  policy: Policy,
  today: Date,
) -> Bool {
  every outcome in outcomes {
    every member in outcomes {
      if member.group == outcome.group {
        earlier = was.progress_of(outcome.resource.id)
        delay = policy.delay_of(member.resource.kind)
        stages.acts_after_notice(earlier, outcome.step, outcome.owner, delay, today)
      }
    }
  }
}

// Every member of a stopped group has had its stop, and stays stopped until it's spared. Then it's
// started.
spec fn stays_stopped_until_spared(was: Tracker, outcomes: [Outcome]) -> Bool {
  every outcome in outcomes {
    was_stopped = was.progress_of(outcome.resource.id).is_stopped
    (outcome.status is not :stopped | :deleting or outcome.progress.is_stopped)
      and outcome.progress.is_stopped
        == (outcome.step.action == :stop or (was_stopped and not cases.is_spared(outcome)))
      and (outcome.step.action == :start) == (was_stopped and cases.is_spared(outcome))
  }
}

// An owner who holds a notice on a resource that they keep is told when it's spared.
spec fn withdraws_held_notices(was: Tracker, outcomes: [Outcome], answers: [Answer]) -> Bool {
  every outcome in outcomes {
    if cases.is_spared(outcome)
        and was.progress_of(outcome.resource.id).notice is some(notice)
        and outcome.owner == notice.to
        and standings.last_recipient(answers, outcome.resource.id) is none {
      outcome.step.message == Message { to: notice.to, kind: :withdrawal }
    }
  }
}

// --- Replies and snoozes ---

// Every reply is answered, and is refused only for its stated cause.
spec fn answers_every_reply(
  was: Tracker,
  now: Tracker,
  decisions: Decisions,
  policy: Policy,
  feed: Feed,
  today: Date,
) -> Bool {
  decisions.answers.map(answer => answer.reply) == feed.replies
    and standings.are_right(
      decisions.answers,
      was.openings(decisions, now.staff, policy, feed, today),
      now.staff,
      policy,
      today,
    )
}

// A snooze that's granted counts for every member of the group, and a refused one for none.
spec fn counts_snoozes_for_all_members(
  was: Tracker,
  now: Tracker,
  decisions: Decisions,
  policy: Policy,
  feed: Feed,
  today: Date,
) -> Bool {
  every outcome in decisions.outcomes {
    granted = standings.snoozes_granted(
      was.openings(decisions, now.staff, policy, feed, today),
      decisions.answers,
      outcome.group,
    )
    cases.is_spared(outcome)
      or is_snoozed(was.progress_of(outcome.resource.id), outcome, granted, policy, today)
  }
}

// A count of used snoozes never rises past the limit, though a lowered limit may leave it there.
spec fn keeps_to_the_snooze_limit(was: Tracker, outcomes: [Outcome], policy: Policy) -> Bool {
  every outcome in outcomes {
    outcome.progress.snoozes_used
      <= max(was.progress_of(outcome.resource.id).snoozes_used, policy.max_snoozes)
  }
}

// --- Owners ---

// The owner is whoever was last handed the resource today, or else whoever stands in for the person
// who's named. The next run knows of the handover.
spec fn finds_the_right_owners(
  was: Tracker,
  now: Tracker,
  outcomes: [Outcome],
  answers: [Answer],
  policy: Policy,
) -> Bool {
  every outcome in outcomes {
    if standings.last_recipient(answers, outcome.resource.id) is some(to) {
      listed_owner = was.listed_owner_of(outcome.resource)
      outcome.owner == to
        and now.handover_of(outcome.resource.id) == StandingHandover { listed_owner, to }
    } else {
      outcome.owner == was.owner_of(outcome.resource, now.staff, policy)
        and now.handover_of(outcome.resource.id) == was.standing_handover(outcome.resource)
    }
  }
}

// Nobody else is told in place of an owner that the feed names and who's still here, unless the
// resource has been handed over.
spec fn keeps_named_owners(now: Tracker, outcomes: [Outcome]) -> Bool {
  every outcome in outcomes {
    if outcome.resource.owner is some(named)
        and now.staff.is_present(named)
        and now.handover_of(outcome.resource.id) is none {
      outcome.owner == named and if outcome.step.message is some(message) { message.to == named }
    }
  }
}

// Someone who was handed a resource, and is still here, only loses it to a person that a reply or
// the feed has newly named.
spec fn keeps_handovers(
  was: Tracker,
  now: Tracker,
  outcomes: [Outcome],
  answers: [Answer],
) -> Bool {
  every outcome in outcomes {
    if was.handover_of(outcome.resource.id) is some(handover)
        and now.staff.is_present(handover.to)
        and outcome.owner != handover.to {
      standings.last_recipient(answers, outcome.resource.id) is not none
        or (outcome.resource.owner is some(named) and handover.listed_owner != named)
    }
  }
}

// Owners work here, and no notice is sent to anyone else or kept for them.
spec fn tells_only_present_owners(now: Tracker, outcomes: [Outcome]) -> Bool {
  every outcome in outcomes {
    (if outcome.owner is some(person) { now.staff.is_present(person) })
      and cases.concerns_only_owner(outcome)
  }
}

// A group only gets as far as a warning if each member has an owner.
spec fn warns_only_if_owned(outcomes: [Outcome]) -> Bool {
  every outcome in outcomes {
    if outcome.status is :warned | :stopped | :deleting { outcome.owner is not none }
  }
}
