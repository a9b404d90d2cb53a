// The library's entry point. A Tracker is all that's remembered between runs, and it uses no files
// and no clock, so its caller decides where it's kept and what day it is.
import json { Json }
import time { Date }
import ./cases { Case, Outcome, Record }
import ./feed { Feed, Resource, ResourceId }
import ./policy { Policy }
import ./replies { Answer }
import ./staff { Staff }
import ./stages { Progress }
import ./usage { History }

pub type Tracker {
  pub readonly last_run: Date? = none,
  staff: Staff,
  records: Map<ResourceId, Record> = Map(),
}

pub Tracker is Json

pub data NotAfterLastRun { last_run: Date }

pub NotAfterLastRun is Shown {
  fn text(self) -> LogLine {
    "the last run was on {@last_run}, so the next has to be on a later day"
  }
}

// `outcomes` has one item for each of the feed's resources, in the same order, and `answers` has
// one for each reply.
pub data Decisions { outcomes: List<Outcome>, answers: List<Answer> }

pub fn Tracker.new() -> Tracker { Tracker { staff: Staff() } }

// Takes in a feed and decides what's due. Notice periods count from `today`, so it has to be the
// day on which the notices are really sent. A run that fails changes nothing.
pub fn Tracker.run(edit self, policy: Policy, feed: Feed, today: Date) -> Decisions {
  if @last_run is some(last_run) and today <= last_run { fail NotAfterLastRun { last_run } }

  inventory = feed.index(policy, today)
  var staff = @staff
  for change in feed.staff_changes { staff.apply(change) }

  var listed = feed.resources.map(resource => @open_case(resource, staff, policy, feed, today))
  grouping = cases.group(listed, inventory.links)
  answers = replies.answer(edit listed, feed.replies, inventory, grouping, staff, policy, today)
  outcomes = cases.escalate(listed, grouping, policy, today)

  self = Tracker { last_run: today, staff, records: @records_after(listed, outcomes) }
  Decisions { outcomes, answers }
}

// Brings a resource's record up to date with its usage and its owner.
fn Tracker.open_case(
  self,
  resource: Resource,
  staff: Staff,
  policy: Policy,
  feed: Feed,
  today: Date,
) -> Case {
  var record = @records.get(resource.id) else Record { history: History(), progress: Progress() }
  idleness = policy.kinds.get(resource.kind) else panic("the feed's kinds were checked")
  activity = record.history.observe(feed.usage.get(resource.id) else [], idleness, today)

  if record.transfer is some(transfer) and transfer.listed_owner != resource.owner {
    record.transfer = none
  }

  named = record.transfer?.to else resource.owner
  owner = staff.find_responsible(named, policy.fallback_owner)
  record.progress.follow_owner(owner)
  Case { resource, record, activity, owner }
}

fn Tracker.records_after(self, listed: [Case], outcomes: [Outcome]) -> Map<ResourceId, Record> {
  var records = Map<ResourceId, Record>()
  for at, case in listed {
    records[case.resource.id] = Record { ..case.record, progress: outcomes[at].progress }
  }

  // A resource can drop out of the feed for a while, as when it moves between accounts. It mustn't
  // come back with fresh snoozes, and since nobody was watching it, it needs fresh notice.
  for id, record in @records {
    if records.has(id) or (record.progress == Progress() and record.transfer is none) { continue }
    var unlisted = record
    unlisted.progress.follow_owner(none)
    records[id] = unlisted
  }

  records
}
