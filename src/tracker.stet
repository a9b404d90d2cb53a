// The library's entry point. A Tracker is all that's remembered between runs, and it uses no files
// and no clock, so its caller decides where it's kept and what day it is.
import json { Json }
import time { Date }
import ./cases { Case, Outcome, Record, StandingHandover }
import ./feed { Feed, InvalidFeed, Resource, ResourceId }
import ./links
import ./policy { Idleness, Policy }
import ./replies { Answer }
import ./spans { Gaps }
import ./staff { NeverJoined, Person, Staff }
import ./stages { DeadlinePastCalendar, Message, Progress }
import ./standings { Standing }
import ./usage { Finding, History }

part laws, tracker_terms, proofs/tracker

pub type Tracker {
  pub readonly last_run: Date? = none,
  staff: Staff,
  records: Map<ResourceId, Record> = Map(),
}

pub Tracker is Json

pub data NotAfterLastRun { last_run: Date }

pub NotAfterLastRun is Shown {
  fn text(self) -> LogLine {
    "the last run was on {@last_run}, so the next has to be on a later day"
  }
}

// `outcomes` has one item for each of the feed's resources, in the same order, and `answers` has
// one for each reply.
pub data Decisions { outcomes: List<Outcome>, answers: List<Answer> }

pub fn Tracker.new() -> Tracker { Tracker { staff: Staff() } }

// Takes in a feed and decides what's due. Notice periods count from `today`, so it has to be the
// day on which the notices are really sent. A run that fails changes nothing.
pub fn Tracker.run(edit self, policy: Policy, feed: Feed, today: Date) -> Decisions
    fails NotAfterLastRun | InvalidFeed | NeverJoined | DeadlinePastCalendar {
  // --- Refusing and finishing ---

  // A run that fails changes nothing.
  claim if fails { identical(self, old self) }

  // Bad input is refused, and good input only if a deadline would fall after the year 9999.
  claim (succeeds or fails DeadlinePastCalendar {})
    == ((if old @last_run is some(last_run) { last_run < today })
      and feed.is_valid(policy, today)
      and (old @staff).accepts(feed.staff_changes))

  // That takes a resource whose deadline, or a new one, wouldn't fit if every reply snoozed it.
  claim if fails DeadlinePastCalendar {} {
    any resource in feed.resources {
      latest = stages.latest_deadline((old self).progress_of(resource.id), policy, today)
      not stages.is_in_calendar(latest + feed.replies.size * policy.snooze_days)
    }
  }

  // The day is remembered, so it can't be run again.
  claim if succeeds { @last_run == today }

  // Each resource has exactly one outcome, and the next run goes on from it.
  claim if succeeds {
    result.outcomes.size == feed.resources.size
      and feed.has_distinct_ids()
      and every at, outcome in result.outcomes {
        outcome.resource == feed.resources[at]
          and @progress_of(outcome.resource.id) == outcome.progress
      }
  }

  // A resource that the feed doesn't list loses its notice, and nothing else.
  claim if succeeds {
    every id: ResourceId {
      if not feed.resources.any(resource => resource.id == id) {
        is_set_aside((old self).progress_of(id), @progress_of(id))
          and identical(@history_of(id), (old self).history_of(id))
          and @handover_of(id) == (old self).handover_of(id)
      }
    }
  }

  // --- Use ---

  // A resource is in use for one of two causes: use within its idle period, whichever feed brought
  // it, or new use of any age while it's at risk.
  claim if succeeds {
    every at, outcome in result.outcomes {
      (outcome.status is :in_use)
        == (shows_recent_use(feed, outcome.resource, policy, today)
          or (old self).knows_recent_use(outcome.resource, policy, today)
          or ((old self).learns_of_use(feed, outcome.resource, policy)
            and (old self).is_at_risk(feed, at)))
    }
  }

  // What's in use is spared, with all that it needs. Nothing else is, such as resources that just
  // need each other.
  claim if succeeds {
    every at, outcome in result.outcomes {
      cases.is_spared(outcome) == any user in 0..result.outcomes.size {
        result.outcomes[user].status is :in_use and links.leads_to(feed.links(), user, at)
      }
    }
  }

  // However late use is reported, no earlier notice stands on the resource or on what it needs.
  claim if succeeds {
    every user, resource in feed.resources {
      every at, outcome in result.outcomes {
        if (old self).learns_of_use(feed, resource, policy)
            and links.leads_to(feed.links(), user, at)
            and (old self).progress_of(outcome.resource.id).notice is not none {
          cases.is_spared(outcome) and outcome.progress.notice is none
        }
      }
    }
  }

  // No use is ever forgotten, whether or not the feed lists the resource.
  claim every id: ResourceId {
    every date: Date {
      if (old self).history_of(id).knows_use_since(date) { @history_of(id).knows_use_since(date) }
    }
  }

  // --- Measured days ---

  // The next run knows of all the use that this one did, and of just the days that were measured
  // since the thresholds last became stricter.
  claim if succeeds {
    every resource in feed.resources {
      (old self).remembers_readings(@history_of(resource.id), feed, resource, policy, today)
    }
  }

  // An outcome's missing days are just those of its idle period that aren't measured.
  claim if succeeds {
    every outcome in result.outcomes {
      (old self).is_missing_just(outcome.missing, feed, outcome.resource, policy, today)
    }
  }

  // A warning, a stop and a deletion each need the idle period's last day to be measured, and no
  // more of its days to be missing than the kind allows.
  claim if succeeds {
    every outcome in result.outcomes {
      if stages.escalates(outcome.step) {
        (old self).is_period_measured(feed, outcome.resource, policy, today)
      }
    }
  }

  // --- Groups ---

  // Two resources are in one group exactly when attachments join them, in either direction and
  // through nothing that's spared.
  claim if succeeds {
    every a, one in result.outcomes {
      every b, other in result.outcomes {
        (one.group == other.group)
          == links.leads_to(links.ties(feed.links(), result.outcomes.map(cases.is_spared)), a, b)
      }
    }
  }

  // Whatever needs a resource that isn't spared, however indirectly, is in its group.
  claim if succeeds {
    every user, dependent in result.outcomes {
      every at, needed in result.outcomes {
        if links.leads_to(feed.links(), user, at) and not cases.is_spared(needed) {
          not cases.is_spared(dependent) and dependent.group == needed.group
        }
      }
    }
  }

  // A group has one status.
  claim if succeeds { cases.groups_have_one_status(result.outcomes) }

  // All that a spared resource needs is spared, and a needed resource that isn't spared has the
  // status of those that are attached to it.
  claim if succeeds {
    every dependent in result.outcomes {
      every needed in result.outcomes {
        if feed.attaches(dependent.resource.id, needed.resource.id) {
          cases.is_spared(needed)
            or (not cases.is_spared(dependent) and dependent.status == needed.status)
        }
      }
    }
  }

  // Nothing is deleted from under a resource that stays.
  claim if succeeds {
    every dependent in result.outcomes {
      every needed in result.outcomes {
        if feed.attaches(dependent.resource.id, needed.resource.id)
            and needed.step.action == :delete {
          dependent.step.action == :delete
        }
      }
    }
  }

  // --- Stages ---

  // After the replies, a group that's ready moves on, and one that isn't waits. Each resource gets
  // just the notice and the action that are due, which for a restart are a withdrawal and a start.
  claim if succeeds {
    standings.are_decided(
      (old self).settled(result, @staff, policy, feed, today),
      result.outcomes,
      policy,
      today,
    )
  }

  // Each stage waits for full notice and then for late readings, and only sparing a resource clears
  // its deadline and its snoozes.
  claim if succeeds {
    every outcome in result.outcomes {
      delay = policy.delay_of(outcome.resource.kind)
      cases.is_fair((old self).progress_of(outcome.resource.id), outcome, delay, policy, today)
    }
  }

  // The wait after a deadline is long enough for the readings of every member of the group.
  claim if succeeds {
    every outcome in result.outcomes {
      every member in result.outcomes {
        if member.group == outcome.group {
          was = (old self).progress_of(outcome.resource.id)
          delay = policy.delay_of(member.resource.kind)
          stages.acts_after_notice(was, outcome.step, outcome.owner, delay, today)
        }
      }
    }
  }

  // Every member of a stopped group has had its stop, and stays stopped until it's spared. Then
  // it's started.
  claim if succeeds {
    every outcome in result.outcomes {
      was_stopped = (old self).progress_of(outcome.resource.id).is_stopped
      (outcome.status is not :stopped | :deleting or outcome.progress.is_stopped)
        and outcome.progress.is_stopped
          == (outcome.step.action == :stop or (was_stopped and not cases.is_spared(outcome)))
        and (outcome.step.action == :start) == (was_stopped and cases.is_spared(outcome))
    }
  }

  // An owner who holds a notice on a resource that they keep is told when it's spared.
  claim if succeeds {
    every outcome in result.outcomes {
      if cases.is_spared(outcome)
          and (old self).progress_of(outcome.resource.id).notice is some(notice)
          and outcome.owner == notice.to
          and standings.last_recipient(result.answers, outcome.resource.id) is none {
        outcome.step.message == Message { to: notice.to, kind: :withdrawal }
      }
    }
  }

  // --- Replies and snoozes ---

  // Every reply is answered, and is refused only for its stated cause.
  claim if succeeds {
    result.answers.map(answer => answer.reply) == feed.replies
      and standings.are_right(
        result.answers,
        (old self).openings(result, @staff, policy, feed, today),
        @staff,
        policy,
        today,
      )
  }

  // A snooze that's granted counts for every member of the group, and a refused one for none.
  claim if succeeds {
    every outcome in result.outcomes {
      granted = standings.snoozes_granted(
        (old self).openings(result, @staff, policy, feed, today),
        result.answers,
        outcome.group,
      )
      cases.is_spared(outcome)
        or is_snoozed((old self).progress_of(outcome.resource.id), outcome, granted, policy, today)
    }
  }

  // A count of used snoozes never rises past the limit, though a lowered limit may leave it there.
  claim if succeeds {
    every outcome in result.outcomes {
      outcome.progress.snoozes_used
        <= max((old self).progress_of(outcome.resource.id).snoozes_used, policy.max_snoozes)
    }
  }

  // --- Owners ---

  // Staff changes take effect in order.
  claim if succeeds { @staff.follows(old @staff, feed.staff_changes) }

  // The owner is whoever was last handed the resource today, or else whoever stands in for the
  // person who's named. The next run knows of the handover.
  claim if succeeds {
    every outcome in result.outcomes {
      if standings.last_recipient(result.answers, outcome.resource.id) is some(to) {
        listed_owner = (old self).listed_owner_of(outcome.resource)
        outcome.owner == to
          and @handover_of(outcome.resource.id) == StandingHandover { listed_owner, to }
      } else {
        outcome.owner == (old self).owner_of(outcome.resource, @staff, policy)
          and @handover_of(outcome.resource.id) == (old self).standing_handover(outcome.resource)
      }
    }
  }

  // Nobody else is told in place of an owner that the feed names and who's still here, unless the
  // resource has been handed over.
  claim if succeeds {
    every outcome in result.outcomes {
      if outcome.resource.owner is some(named)
          and @staff.is_present(named)
          and @handover_of(outcome.resource.id) is none {
        outcome.owner == named and if outcome.step.message is some(message) { message.to == named }
      }
    }
  }

  // Someone who was handed a resource, and is still here, only loses it to a person that a reply or
  // the feed has newly named.
  claim if succeeds {
    every outcome in result.outcomes {
      if (old self).handover_of(outcome.resource.id) is some(handover)
          and @staff.is_present(handover.to)
          and outcome.owner != handover.to {
        standings.last_recipient(result.answers, outcome.resource.id) is not none
          or (outcome.resource.owner is some(named) and handover.listed_owner != named)
      }
    }
  }

  // Owners work here, and no notice is sent to anyone else or kept for them.
  claim if succeeds {
    every outcome in result.outcomes {
      (if outcome.owner is some(person) { @staff.is_present(person) })
        and cases.concerns_only_owner(outcome)
    }
  }

  // A group only gets as far as a warning if each member has an owner.
  claim if succeeds {
    every outcome in result.outcomes {
      if outcome.status is :warned | :stopped | :deleting { outcome.owner is not none }
    }
  }

  if @last_run is some(last_run) and today <= last_run { fail NotAfterLastRun { last_run } }

  inventory = feed.index(policy, today)
  staff = @staff.after(feed.staff_changes)
  has_begun =
    feed.resources.map(resource => @records.get(resource.id)?.progress.has_begun() else false)
  is_at_risk = links.find_dependents(has_begun, inventory.links)
  handovers = feed.resources.map(resource => @find_handover(resource))
  named = List.filled_by(handovers.size, at => handovers[at]?.to else feed.resources[at].owner)
  owners = staff.find_responsible(named, policy.fallback_owner)
  var listed = List.filled_by(feed.resources.size, at => {
    @open_case(feed.resources[at], is_at_risk[at], handovers[at], owners[at], policy, feed, today)
  })

  grouping = cases.group(listed, inventory.links)
  spec opened = listed
  answers = replies.answer(edit listed, feed.replies, inventory, grouping, staff, policy, today)
  outcomes = cases.escalate(listed, grouping, policy, today)

  spec start = standings.of_cases(opened, grouping)
  prove outcomes.map(cases.is_spared) == grouping.is_spared
  prove outcomes.map(outcome => @opening(outcome, staff, policy, feed, today)) == start
  proof spares_what_is_needed(outcomes, feed.links(), opened.map(case => case.activity is :active))
  proof links.chains_stay_in_groups(feed.links(), grouping.is_spared, grouping.groups)
  proof attached_move_together(outcomes, feed, inventory.links)
  proof snoozes_take_effect(self, start, answers, outcomes, policy, today)
  proof standings.keeps_resources(start, answers, policy, today)
  prove every at, case in listed {
    if standings.last_recipient(answers, case.resource.id) is some(to) {
      case.owner == to
        and case.record.handover
          == StandingHandover { listed_owner: @listed_owner_of(case.resource), to }
    } else {
      case.owner == opened[at].owner
        and case.record.handover == opened[at].record.handover
        and case.record.progress.notice == opened[at].record.progress.notice
    }
  } by {
    standings.follows_handovers(start, answers, policy, today, at)
  }

  self = Tracker { last_run: today, staff, records: @records_after(listed, outcomes) }
  Decisions { outcomes, answers }
}

// Returns the resource's handover, unless the feed has ended it.
fn Tracker.find_handover(self, resource: Resource) -> StandingHandover? {
  claim result == @standing_handover(resource)

  handover = try @records.get(resource.id)?.handover
  if resource.owner is some(listed) and handover.listed_owner != listed { none } else { handover }
}

// Brings a resource's record up to date with its usage and its owner.
fn Tracker.open_case(
  self,
  resource: Resource,
  is_at_risk: Bool,
  handover: StandingHandover?,
  owner: Person?,
  policy: Policy,
  feed: Feed,
  today: Date,
) -> Case {
  claim result.resource == resource and cases.is_addressed(result)
  claim stages.is_no_sooner(@progress_of(resource.id), result.record.progress)
  claim result.record.progress.snoozes_used == @progress_of(resource.id).snoozes_used
  claim (result.activity is :active)
    == (shows_recent_use(feed, resource, policy, today)
      or @knows_recent_use(resource, policy, today)
      or (is_at_risk and @learns_of_use(feed, resource, policy)))

  claim (result.activity is :idle)
    == (result.activity is not :active and @is_period_measured(feed, resource, policy, today))

  claim @remembers_readings(result.record.history, feed, resource, policy, today)
  claim @is_missing_just(result.missing, feed, resource, policy, today)
  claim result.owner == owner
  claim result.record.handover == handover
  claim result.record.progress.notice
    == if @progress_of(resource.id).notice?.to == result.owner {
      @progress_of(resource.id).notice
    } else {
      none
    }

  claim result.record.progress.deadline == @progress_of(resource.id).deadline
  claim result.record.progress.is_stopped == @progress_of(resource.id).is_stopped

  var record = @records.get(resource.id) else Record { history: History(), progress: Progress() }
  idleness = policy.kinds.get(resource.kind) else panic("the feed's kinds were checked")
  readings = feed.usage.get(resource.id) else []
  Finding { activity, missing } =
    record.history.observe(readings, resource.off_since, idleness, today, is_at_risk)

  record.handover = handover
  record.progress.follow_owner(owner)
  Case { resource, record, activity, missing, owner }
}

fn Tracker.records_after(self, listed: [Case], outcomes: [Outcome]) -> Map<ResourceId, Record> {
  proved require outcomes.size == listed.size
  proved require every b in 0..listed.size {
    every a in 0..b { listed[a].resource.id != listed[b].resource.id }
  }

  claim every at, case in listed {
    identical(
      result.get(case.resource.id),
      some(Record { ..case.record, progress: outcomes[at].progress }),
    )
  }

  claim every id: ResourceId {
    listed.any(case => case.resource.id == id)
      or is_set_aside(@progress_of(id), result.get(id)?.progress else Progress())
  }

  claim every id: ResourceId {
    listed.any(case => case.resource.id == id)
      or identical(result.get(id)?.history else History(), @history_of(id))
  }

  claim every id: ResourceId {
    listed.any(case => case.resource.id == id) or result.get(id)?.handover == @handover_of(id)
  }

  var records = Map<ResourceId, Record>()
  for at, case in listed {
    invariant every id, _ in records { listed.any(other => other.resource.id == id) }

    records[case.resource.id] = Record { ..case.record, progress: outcomes[at].progress }
  }

  // A resource can drop out of the feed for a while, as when it moves between accounts. It mustn't
  // come back with fresh snoozes or without its use, and since nobody was watching it, it needs
  // fresh notice.
  for id, record in @records {
    // An unlisted resource has no record until its turn, and is then set aside.
    invariant every other: ResourceId {
      listed.any(case => case.resource.id == other)
        or if _rest.has(other) {
          not records.has(other)
        } else {
          is_set_aside(@progress_of(other), records.get(other)?.progress else Progress())
        }
    }

    if records.has(id) { continue }
    var unlisted = record
    unlisted.progress.follow_owner(none)
    records[id] = unlisted
  }

  records
}
