// The terms that the claims on `Tracker.run` use.
part of tracker

spec fn Tracker.progress_of(self, id: ResourceId) -> Progress {
  @records.get(id)?.progress else Progress()
}

spec fn shows_recent_use(feed: Feed, resource: Resource, policy: Policy, today: Date) -> Bool {
  feed.usage.get(resource.id) is some(readings)
    and policy.kinds.get(resource.kind) is some(idleness)
    and any reading in readings { usage.is_recent_use(reading, idleness, today) }
}

spec fn Tracker.history_of(self, id: ResourceId) -> History {
  @records.get(id)?.history else History()
}

spec fn Tracker.knows_recent_use(self, resource: Resource, policy: Policy, today: Date) -> Bool {
  policy.kinds.get(resource.kind) is some(idleness)
    and @history_of(resource.id).has_recent_use(idleness, today)
}

spec fn Tracker.learns_of_use(self, feed: Feed, resource: Resource, policy: Policy) -> Bool {
  feed.usage.get(resource.id) is some(readings)
    and policy.kinds.get(resource.kind) is some(idleness)
    and any reading in readings { @history_of(resource.id).is_new_use(reading, idleness) }
}

// The resource at `user`, or one that it needs, has been warned or snoozed since it was last
// spared.
spec fn Tracker.is_at_risk(self, feed: Feed, user: Int) -> Bool {
  any at, resource in feed.resources {
    @progress_of(resource.id) != Progress() and links.leads_to(feed.links(), user, at)
  }
}

spec fn Tracker.remembers_readings(
  self,
  now: History,
  feed: Feed,
  resource: Resource,
  policy: Policy,
  today: Date,
) -> Bool {
  idleness = policy.kinds.get(resource.kind) else return false
  was = @history_of(resource.id)
  readings = feed.readings_of(resource.id)
  now.remembers_use(was, readings, idleness) and now.measures_only(was, readings, idleness, today)
}

spec fn Tracker.is_measured(
  self,
  feed: Feed,
  resource: Resource,
  policy: Policy,
  today: Date,
) -> Bool {
  policy.kinds.get(resource.kind) is some(idleness)
    and @history_of(resource.id).is_measured_with(feed.readings_of(resource.id), idleness, today)
}

// A resource that isn't listed is forgotten, unless it has a process under way or was handed over.
spec fn Tracker.history_while_unlisted(self, id: ResourceId) -> History {
  record = @records.get(id) else return History()
  if record.progress == Progress() and record.transfer is none { History() } else { record.history }
}

spec fn is_set_aside(was: Progress, now: Progress) -> Bool {
  stages.keeps_promises(was, now) and now.notice is none
}
