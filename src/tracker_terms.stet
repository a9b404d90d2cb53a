// The terms that the claims on `Tracker.run` use.
part of tracker

spec fn Tracker.progress_of(self, id: ResourceId) -> Progress {
  @records.get(id)?.progress else Progress()
}

spec fn shows_recent_use(feed: Feed, resource: Resource, policy: Policy, today: Date) -> Bool {
  feed.usage.get(resource.id) is some(readings)
    and policy.kinds.get(resource.kind) is some(idleness)
    and any reading in readings { usage.is_recent_use(reading, idleness, today) }
}

spec fn Tracker.history_of(self, id: ResourceId) -> History {
  @records.get(id)?.history else History()
}

spec fn Tracker.knows_recent_use(self, resource: Resource, policy: Policy, today: Date) -> Bool {
  policy.kinds.get(resource.kind) is some(idleness)
    and @history_of(resource.id).has_recent_use(idleness, today)
}

spec fn Tracker.learns_of_use(self, feed: Feed, resource: Resource, policy: Policy) -> Bool {
  feed.usage.get(resource.id) is some(readings)
    and policy.kinds.get(resource.kind) is some(idleness)
    and any reading in readings { @history_of(resource.id).is_new_use(reading, idleness) }
}

// The resource at `user`, or one that it needs, has been warned or snoozed since it was last
// spared.
spec fn Tracker.is_at_risk(self, feed: Feed, user: Int) -> Bool {
  any at, resource in feed.resources {
    @progress_of(resource.id) != Progress() and links.leads_to(feed.links(), user, at)
  }
}

spec fn Tracker.remembers_readings(
  self,
  now: History,
  feed: Feed,
  resource: Resource,
  policy: Policy,
  today: Date,
) -> Bool {
  idleness = policy.kinds.get(resource.kind) else return false
  was = @history_of(resource.id)
  readings = feed.readings_of(resource.id)
  now.remembers_use(was, readings, idleness)
    and now.remembers_days(was, readings, resource.off_since, idleness, today)
}

spec fn Tracker.is_period_measured(
  self,
  feed: Feed,
  resource: Resource,
  policy: Policy,
  today: Date,
) -> Bool {
  policy.kinds.get(resource.kind) is some(idleness)
    and @history_of(resource.id)
      .is_period_measured(feed.readings_of(resource.id), resource.off_since, idleness, today)
}

spec fn Tracker.is_missing_just(
  self,
  missing: Gaps,
  feed: Feed,
  resource: Resource,
  policy: Policy,
  today: Date,
) -> Bool {
  idleness = policy.kinds.get(resource.kind) else return false
  @history_of(resource.id)
    .is_missing_just(missing, feed.readings_of(resource.id), resource.off_since, idleness, today)
}

spec fn is_set_aside(was: Progress, now: Progress) -> Bool {
  now.notice is none
    and now.deadline == was.deadline
    and now.is_stopped == was.is_stopped
    and now.snoozes_used == was.snoozes_used
}

spec fn Tracker.handover_of(self, id: ResourceId) -> StandingHandover? {
  (try @records.get(id)).handover
}

// A handover stands until the feed names a different owner.
spec fn Tracker.standing_handover(self, resource: Resource) -> StandingHandover? {
  handover = try @handover_of(resource.id)
  if resource.owner is none or handover.listed_owner == resource.owner { handover } else { none }
}

// The owner that the feed names, or if it names none, the one that a standing handover overrides.
spec fn Tracker.listed_owner_of(self, resource: Resource) -> Person? {
  resource.owner else @handover_of(resource.id)?.listed_owner
}

// Who's responsible before today's replies.
spec fn Tracker.owner_of(self, resource: Resource, staff: Staff, policy: Policy) -> Person? {
  named = @standing_handover(resource)?.to else resource.owner
  staff.responsible_for(named, policy.fallback_owner)
}

// Where a resource stands before today's replies. Other claims settle all that this takes from the
// outcome: its resource, its group, and whether it's spared or in use.
spec fn Tracker.opening(
  self,
  outcome: Outcome,
  staff: Staff,
  policy: Policy,
  feed: Feed,
  today: Date,
) -> Standing {
  resource = outcome.resource
  progress = @progress_of(resource.id)
  owner = @owner_of(resource, staff, policy)
  Standing {
    resource,
    group: outcome.group,
    is_spared: cases.is_spared(outcome),
    is_idle: outcome.status is not :in_use and @is_period_measured(feed, resource, policy, today),
    owner,
    handover: @standing_handover(resource),
    notice: if progress.notice?.to == owner { progress.notice } else { none },
    deadline: standings.day_of(progress.deadline),
    is_stopped: progress.is_stopped,
    snoozes_used: progress.snoozes_used,
  }
}

spec fn Tracker.openings(
  self,
  decisions: Decisions,
  staff: Staff,
  policy: Policy,
  feed: Feed,
  today: Date,
) -> [Standing] {
  decisions.outcomes.map(outcome => @opening(outcome, staff, policy, feed, today))
}

// Where the resources stand after today's replies.
spec fn Tracker.settled(
  self,
  decisions: Decisions,
  staff: Staff,
  policy: Policy,
  feed: Feed,
  today: Date,
) -> [Standing] {
  openings = @openings(decisions, staff, policy, feed, today)
  standings.after_answers(openings, decisions.answers, policy, today)
}

// Each of the `granted` snoozes is counted and adds its days, and nothing is done in the meantime.
// With none, the deadline only moves by a new notice.
spec fn is_snoozed(
  was: Progress,
  outcome: Outcome,
  granted: Int,
  policy: Policy,
  today: Date,
) -> Bool {
  if outcome.progress.snoozes_used != was.snoozes_used + granted { return false }
  if granted == 0 {
    return outcome.step.message is not none or outcome.progress.deadline == was.deadline
  }

  deadline = outcome.progress.deadline else return false
  due = max(standings.day_of(was.deadline) else today.day_number(), today.day_number())
  deadline.day_number() >= due + granted * policy.snooze_days and outcome.step.action is none
}
