// The library's entry point. A Tracker is all that's remembered between runs, and it uses no files
// and no clock, so its caller decides where it's kept and what day it is.
import json { Json }
import time { Date }
import ./cases { Case, Outcome, Record, StandingHandover }
import ./feed { Feed, InvalidFeed, Resource, ResourceId }
import ./links
import ./policy { Idleness, Policy }
import ./replies { Answer }
import ./spans { Gaps }
import ./staff { NeverJoined, Person, Staff }
import ./stages { DeadlinePastCalendar, Message, Progress }
import ./standings { Standing }
import ./usage { Finding, History }

part laws, tracker_rules, tracker_terms, proofs/tracker

pub type Tracker {
  pub readonly last_run: Date? = none,
  staff: Staff,
  records: Map<ResourceId, Record> = Map(),
}

pub Tracker is Json

pub data NotAfterLastRun { last_run: Date }

pub NotAfterLastRun is Shown {
  fn text(self) -> LogLine {
    "the last run was on {@last_run}, so the next has to be on a later day"
  }
}

// `outcomes` has one item for each of the feed's resources, in the same order, and `answers` has
// one for each reply.
pub data Decisions { outcomes: List<Outcome>, answers: List<Answer> }

pub fn Tracker.new() -> Tracker { Tracker { staff: Staff() } }

// Takes in a feed and decides what's due. Notice periods count from `today`, so it has to be the
// day on which the notices are really sent. The rules that its claims name are spelled out in
// tracker_rules.stet.
pub fn Tracker.run(edit self, policy: Policy, feed: Feed, today: Date) -> Decisions
    fails NotAfterLastRun | InvalidFeed | NeverJoined | DeadlinePastCalendar {
  // A run that fails changes nothing.
  claim if fails { identical(self, old self) }

  // Bad input is refused, and good input only if a deadline would fall after the year 9999.
  claim (succeeds or fails DeadlinePastCalendar {})
    == ((if old @last_run is some(last_run) { last_run < today })
      and feed.is_valid(policy, today)
      and (old @staff).accepts(feed.staff_changes))

  // That takes a resource whose deadline, or a new one, wouldn't fit if every reply snoozed it.
  claim if fails DeadlinePastCalendar {} {
    any resource in feed.resources {
      latest = stages.latest_deadline((old self).progress_of(resource.id), policy, today)
      not stages.is_in_calendar(latest + feed.replies.size * policy.snooze_days)
    }
  }

  // The day is remembered, so it can't be run again.
  claim if succeeds { @last_run == today }

  // Listed and unlisted resources.
  claim if succeeds { has_one_outcome_each(self, result.outcomes, feed) }
  claim if succeeds { sets_aside_the_unlisted(old self, self, feed) }

  // Use.
  claim if succeeds {
    is_in_use_just_for_cause(old self, result.outcomes, policy, feed, today)
  }

  claim if succeeds { spares_just_what_use_needs(result.outcomes, feed) }
  claim if succeeds {
    late_use_clears_notices(old self, result.outcomes, policy, feed)
  }

  claim forgets_no_use(old self, self)

  // Measured days.
  claim if succeeds { remembers_all_readings(old self, self, policy, feed, today) }
  claim if succeeds {
    finds_just_the_missing_days(old self, result.outcomes, policy, feed, today)
  }

  claim if succeeds {
    escalates_only_if_measured(old self, result.outcomes, policy, feed, today)
  }

  // Groups.
  claim if succeeds { groups_by_attachments(result.outcomes, feed) }
  claim if succeeds { groups_all_dependents(result.outcomes, feed) }
  claim if succeeds { cases.groups_have_one_status(result.outcomes) }
  claim if succeeds { attached_have_one_status(result.outcomes, feed) }
  claim if succeeds { deletes_nothing_still_needed(result.outcomes, feed) }

  // Stages.
  claim if succeeds {
    takes_the_due_steps(old self, self, result, policy, feed, today)
  }

  claim if succeeds {
    waits_for_full_notice(old self, result.outcomes, policy, today)
  }

  claim if succeeds {
    waits_for_every_member(old self, result.outcomes, policy, today)
  }

  claim if succeeds { stays_stopped_until_spared(old self, result.outcomes) }
  claim if succeeds {
    withdraws_held_notices(old self, result.outcomes, result.answers)
  }

  // Replies and snoozes.
  claim if succeeds {
    answers_every_reply(old self, self, result, policy, feed, today)
  }

  claim if succeeds {
    counts_snoozes_for_all_members(old self, self, result, policy, feed, today)
  }

  claim if succeeds { keeps_to_the_snooze_limit(old self, result.outcomes, policy) }

  // Owners.
  claim if succeeds { @staff.follows(old @staff, feed.staff_changes) }
  claim if succeeds {
    finds_the_right_owners(old self, self, result.outcomes, result.answers, policy)
  }

  claim if succeeds { keeps_named_owners(self, result.outcomes) }
  claim if succeeds {
    keeps_handovers(old self, self, result.outcomes, result.answers)
  }

  claim if succeeds { tells_only_present_owners(self, result.outcomes) }
  claim if succeeds { warns_only_if_owned(result.outcomes) }

  if @last_run is some(last_run) and today <= last_run { fail NotAfterLastRun { last_run } }

  inventory = feed.index(policy, today)
  staff = @staff.after(feed.staff_changes)
  has_begun =
    feed.resources.map(resource => @records.get(resource.id)?.progress.has_begun() else false)
  is_at_risk = links.find_dependents(has_begun, inventory.links)
  handovers = feed.resources.map(resource => @find_handover(resource))
  named = List.filled_by(handovers.size, at => handovers[at]?.to else feed.resources[at].owner)
  owners = staff.find_responsible(named, policy.fallback_owner)
  var listed = List.filled_by(feed.resources.size, at => {
    @open_case(feed.resources[at], is_at_risk[at], handovers[at], owners[at], policy, feed, today)
  })

  grouping = cases.group(listed, inventory.links)
  spec opened = listed
  answers = replies.answer(edit listed, feed.replies, inventory, grouping, staff, policy, today)
  outcomes = cases.escalate(listed, grouping, policy, today)

  spec start = standings.of_cases(opened, grouping)
  prove outcomes.map(cases.is_spared) == grouping.is_spared
  prove outcomes.map(outcome => @opening(outcome, staff, policy, feed, today)) == start
  proof spares_what_is_needed(outcomes, feed.links(), opened.map(case => case.activity is :active))
  proof links.chains_stay_in_groups(feed.links(), grouping.is_spared, grouping.groups)
  proof attached_move_together(outcomes, feed, inventory.links)
  proof replies_shorten_no_wait(self, listed, outcomes, policy, today)
  proof snoozes_take_effect(self, start, answers, outcomes, policy, today)
  proof standings.keeps_resources(start, answers, policy, today)
  prove every at, case in listed {
    if standings.last_recipient(answers, case.resource.id) is some(to) {
      case.owner == to
        and case.record.handover
          == StandingHandover { listed_owner: @listed_owner_of(case.resource), to }
    } else {
      case.owner == opened[at].owner
        and case.record.handover == opened[at].record.handover
        and case.record.progress.notice == opened[at].record.progress.notice
    }
  } by {
    standings.follows_handovers(start, answers, policy, today, at)
  }

  self = Tracker { last_run: today, staff, records: @records_after(listed, outcomes) }
  Decisions { outcomes, answers }
}

// Returns the resource's handover, unless the feed has ended it.
fn Tracker.find_handover(self, resource: Resource) -> StandingHandover? {
  claim result == @standing_handover(resource)

  handover = try @records.get(resource.id)?.handover
  if resource.owner is some(listed) and handover.listed_owner != listed { none } else { handover }
}

// Brings a resource's record up to date with its usage and its owner.
fn Tracker.open_case(
  self,
  resource: Resource,
  is_at_risk: Bool,
  handover: StandingHandover?,
  owner: Person?,
  policy: Policy,
  feed: Feed,
  today: Date,
) -> Case {
  claim result.resource == resource and cases.is_addressed(result)
  claim stages.is_no_sooner(@progress_of(resource.id), result.record.progress)
  claim result.record.progress.snoozes_used == @progress_of(resource.id).snoozes_used
  claim (result.activity is :active)
    == (shows_recent_use(feed, resource, policy, today)
      or @knows_recent_use(resource, policy, today)
      or (is_at_risk and @learns_of_use(feed, resource, policy)))

  claim (result.activity is :idle)
    == (result.activity is not :active and @is_period_measured(feed, resource, policy, today))

  claim @remembers_readings(result.record.history, feed, resource, policy, today)
  claim @is_missing_just(result.missing, feed, resource, policy, today)
  claim result.owner == owner
  claim result.record.handover == handover
  claim result.record.progress.notice
    == if @progress_of(resource.id).notice?.to == result.owner {
      @progress_of(resource.id).notice
    } else {
      none
    }

  claim result.record.progress.deadline == @progress_of(resource.id).deadline
  claim result.record.progress.is_stopped == @progress_of(resource.id).is_stopped

  var record = @records.get(resource.id) else Record { history: History(), progress: Progress() }
  idleness = policy.kinds.get(resource.kind) else panic("the feed's kinds were checked")
  readings = feed.usage.get(resource.id) else []
  Finding { activity, missing } =
    record.history.observe(readings, resource.off_since, idleness, today, is_at_risk)

  record.handover = handover
  record.progress.follow_owner(owner)
  Case { resource, record, activity, missing, owner }
}

fn Tracker.records_after(self, listed: [Case], outcomes: [Outcome]) -> Map<ResourceId, Record> {
  proved require outcomes.size == listed.size
  proved require every b in 0..listed.size {
    every a in 0..b { listed[a].resource.id != listed[b].resource.id }
  }

  claim every at, case in listed {
    identical(
      result.get(case.resource.id),
      some(Record { ..case.record, progress: outcomes[at].progress }),
    )
  }

  claim every id: ResourceId {
    listed.any(case => case.resource.id == id)
      or is_set_aside(@progress_of(id), result.get(id)?.progress else Progress())
  }

  claim every id: ResourceId {
    listed.any(case => case.resource.id == id)
      or identical(result.get(id)?.history else History(), @history_of(id))
  }

  claim every id: ResourceId {
    listed.any(case => case.resource.id == id) or result.get(id)?.handover == @handover_of(id)
  }

  var records = Map<ResourceId, Record>()
  for at, case in listed {
    invariant every id, _ in records { listed.any(other => other.resource.id == id) }

    records[case.resource.id] = Record { ..case.record, progress: outcomes[at].progress }
  }

  // A resource can drop out of the feed for a while, as when it moves between accounts. It mustn't
  // come back with fresh snoozes or without its use, and since nobody was watching it, it needs
  // fresh notice.
  for id, record in @records {
    // An unlisted resource has no record until its turn, and is then set aside.
    invariant every other: ResourceId {
      listed.any(case => case.resource.id == other)
        or if _rest.has(other) {
          not records.has(other)
        } else {
          is_set_aside(@progress_of(other), records.get(other)?.progress else Progress())
        }
    }

    if records.has(id) { continue }
    var unlisted = record
    unlisted.progress.follow_owner(none)
    records[id] = unlisted
  }

  records
}
