// Arranges a run's decisions for the people who act on them. It decides nothing itself.
import json { Json }
import time { Date }
import ./cases { Outcome, Status }
import ./feed { Money, ResourceId }
import ./policy { Policy }
import ./replies { Answer }
import ./staff { Person }
import ./stages { Action, Message, NoticeKind }
import ./tracker { Day, Decisions, Tracker }

part report_laws, report_terms, proofs/report

pub data Report {
  date: Date,
  notices: List<NoticeDue>,
  actions: List<ActionDue>,
  replies: List<Answer>,
  groups: List<Group>,       // All the resources that aren't in use or needed.
  needed: List<ResourceId>,  // These aren't in use, but something that is needs them.
  monthly_cost: Totals,
  by_owner: List<OwnerCost> = [],  // An older build's report doesn't have it.
}

pub Report is Json
pub NoticeDue is Json
pub ActionDue is Json

// One message, about all of a person's resources that have the same news.
pub data NoticeDue {
  to: Person,
  kind: NoticeKind,
  deadline: Date?,
  resources: List<ResourceId>,
  monthly_cost: Money,
}

// One action on one group.
pub data ActionDue { action: Action, resources: List<ResourceId>, monthly_cost: Money }

pub data Group {
  status: Status,
  resources: List<ResourceId>,
  owners: List<Person>,
  next_stage_on: Date?,
  snoozes_left: Size,
  monthly_cost: Money,
  missing: List<MissingDays>? = none,
}

// An unbroken run of days of a resource's idle period that aren't measured.
pub data MissingDays { resource: ResourceId, first: Date, last: Date }

// Each resource is in exactly one of the first seven. `at_stake` adds up the four that are idle.
pub data Totals {
  in_use: Money,
  needed: Money,
  unmeasured: Money,
  unowned: Money,
  warned: Money,
  stopped: Money,
  deleting: Money,
  at_stake: Money,
}

// A person's own resources in the groups that are warned, stopped or deleting. The rest of a shared
// group is under its other owners, so that no cost is counted twice.
pub data OwnerCost { owner: Person, resources: List<ResourceId>, monthly_cost: Money }

pub fn Report.new(decisions: Decisions, policy: Policy, today: Date) -> Report {
  // Each resource's cost is counted once.
  claim result.monthly_cost.at_stake == decisions.outcomes.sum(outcome => {
    if outcome.status is :in_use | :needed | :unmeasured {
      0
    } else {
      outcome.resource.monthly_cost
    }
  })

  claim result.monthly_cost.in_use
      + result.monthly_cost.needed
      + result.monthly_cost.unmeasured
      + result.monthly_cost.at_stake
    == decisions.outcomes.sum(outcome => outcome.resource.monthly_cost)

  claim every status: Status {
    result.monthly_cost.of_status(status) == decisions.outcomes.sum(outcome => {
      if outcome.status == status { outcome.resource.monthly_cost } else { 0 }
    })
  }

  // All that isn't spared is shown with its whole group, and is in the cost of just that one.
  claim every group in result.groups { is_whole_group(group, decisions.outcomes) }
  claim every outcome in decisions.outcomes {
    has_own_group(outcome, decisions.outcomes, result.groups)
  }

  claim result.groups.sum(group => group.monthly_cost)
    == result.monthly_cost.at_stake + result.monthly_cost.unmeasured

  claim result.date == today and result.replies == decisions.answers
  claim result.needed == decisions.outcomes
    .filter(outcome => outcome.status is :needed)
    .map(outcome => outcome.resource.id)

  // The report has every notice and action that was decided.
  claim every outcome in decisions.outcomes { is_conveyed(outcome, result.notices) }
  claim every outcome in decisions.outcomes { is_planned(outcome, result.actions) }

  // It has no others. Each shows the cost of just its own resources, and none of those is counted
  // twice.
  claim every due in result.notices { is_whole_notice(due, decisions.outcomes) }
  claim every due in result.actions { is_whole_action(due, decisions.outcomes) }
  claim result.notices.sum(due => due.monthly_cost) == cost_of_notices(decisions.outcomes)
  claim result.actions.sum(due => due.monthly_cost) == cost_of_actions(decisions.outcomes)

  // Each person to chase is listed once, with just their own resources, and nobody else is.
  claim every person: Person {
    result.by_owner.count(entry => entry.owner == person)
      == if decisions.outcomes.any(outcome => is_chased_for(person, outcome)) { 1 } else { 0 }
  }

  claim every entry in result.by_owner { is_whole_share(entry, decisions.outcomes) }
  claim result.by_owner.sum(entry => entry.monthly_cost) == cost_to_chase(decisions.outcomes)
  claim is_ranked(result.by_owner)

  outcomes = decisions.outcomes
  Report {
    date: today,
    notices: notices_due(outcomes),
    actions: actions_due(outcomes),
    replies: decisions.answers,
    groups: describe_groups(outcomes, policy),
    needed: ids(outcomes.filter(outcome => outcome.status is :needed)),
    monthly_cost: add_up(outcomes),
    by_owner: costs_by_owner(outcomes),
  }
}

fn notices_due(outcomes: [Outcome]) -> List<NoticeDue> {
  claim every outcome in outcomes { is_conveyed(outcome, result) }
  claim every notice in result { is_whole_notice(notice, outcomes) }
  claim result.sum(notice => notice.monthly_cost) == cost_of_notices(outcomes)

  var due = List<NoticeDue>()
  batches = outcomes.group_by(outcome => outcome.step.message)
  for message, batch in batches {
    invariant every outcome in outcomes {
      _rest.has(outcome.step.message) or is_conveyed(outcome, due)
    }

    invariant every earlier in due { is_whole_notice(earlier, outcomes) }
    invariant due.sum(earlier => earlier.monthly_cost) == outcomes.sum(outcome => {
      if outcome.step.message is none or _rest.has(outcome.step.message) {
        0
      } else {
        outcome.resource.monthly_cost
      }
    })

    Message { to, kind, deadline } = message else continue
    prove identical(batch, with_message(outcomes, Message { to, kind, deadline }))
    notice = NoticeDue { to, kind, deadline, resources: ids(batch), monthly_cost: cost(batch) }
    prove stands_for(notice.resources, notice.monthly_cost, batch)
    prove is_whole_notice(notice, outcomes)
    due.push(notice)
  }

  due
}

fn actions_due(outcomes: [Outcome]) -> List<ActionDue> {
  claim every outcome in outcomes { is_planned(outcome, result) }
  claim every planned in result { is_whole_action(planned, outcomes) }
  claim result.sum(planned => planned.monthly_cost) == cost_of_actions(outcomes)

  var due = List<ActionDue>()
  batches = outcomes.group_by(outcome => (outcome.group, outcome.step.action))
  for (group, planned), batch in batches {
    invariant every outcome in outcomes {
      _rest.has((outcome.group, outcome.step.action)) or is_planned(outcome, due)
    }

    invariant every earlier in due { is_whole_action(earlier, outcomes) }
    invariant due.sum(earlier => earlier.monthly_cost) == outcomes.sum(outcome => {
      if outcome.step.action is none or _rest.has((outcome.group, outcome.step.action)) {
        0
      } else {
        outcome.resource.monthly_cost
      }
    })

    prove identical(batch, with_action(outcomes, group, planned))
    prove batch.sum(outcome => outcome.resource.monthly_cost) == outcomes.sum(outcome => {
      if (outcome.group, outcome.step.action) == (group, planned) {
        outcome.resource.monthly_cost
      } else {
        0
      }
    })

    prove outcomes.sum(outcome => {
      key = (outcome.group, outcome.step.action)
      if outcome.step.action is none or (_rest.has(key) and key != (group, planned)) {
        0
      } else {
        outcome.resource.monthly_cost
      }
    })
      == due.sum(earlier => earlier.monthly_cost)
        + if planned is none { 0 } else { batch.sum(outcome => outcome.resource.monthly_cost) }

    action = planned else continue
    next = ActionDue { action, resources: ids(batch), monthly_cost: cost(batch) }
    prove stands_for(next.resources, next.monthly_cost, with_action(outcomes, group, next.action))
    prove is_whole_action(next, outcomes)
    due.push(next)
  }

  due
}

fn describe_groups(outcomes: [Outcome], policy: Policy) -> List<Group> {
  claim every group in result { is_whole_group(group, outcomes) }
  claim every outcome in outcomes { has_own_group(outcome, outcomes, result) }
  claim result.sum(group => group.monthly_cost) == outcomes.sum(outcome => {
    if outcome.status is :in_use | :needed { 0 } else { outcome.resource.monthly_cost }
  })

  unspared = outcomes.filter(outcome => outcome.status is not :in_use | :needed)
  prove identical(unspared, unspared_of(outcomes))
  prove unspared.sum(outcome => outcome.resource.monthly_cost) == outcomes.sum(outcome => {
    if outcome.status is :in_use | :needed { 0 } else { outcome.resource.monthly_cost }
  })

  batches = unspared.group_by(outcome => outcome.group)
  groups = batches.map((_, members) => describe_group(members, policy))
  proof sum_by_groups(
    unspared,
    outcome => outcome.group,
    batches,
    outcome => outcome.resource.monthly_cost.units,
  )
  prove groups.size == batches.size and every at, entry in batches.entry_list() {
    identical(entry.value, in_group(unspared, entry.key))
      and describes(groups[at], in_group(unspared_of(outcomes), entry.key))
      and groups[at].monthly_cost == entry.value.sum(outcome => outcome.resource.monthly_cost)
  }

  prove groups.sum(group => group.monthly_cost)
    == unspared.sum(outcome => outcome.resource.monthly_cost)
  groups
}

fn describe_group(members: [Outcome], policy: Policy) -> Group {
  claim describes(result, members)
    and result.monthly_cost == members.sum(member => member.resource.monthly_cost)

  most_used =
    members.map(member => member.progress.snoozes_used).max() else panic("a group has a member")
  Group {
    status: members[0].status,
    resources: ids(members),
    owners: Set.of(members.filter_map(member => member.owner)).keys(),
    next_stage_on: next_stage_on(members, policy),
    snoozes_left: max(policy.max_snoozes - most_used, 0),  // The limit may have been lowered.
    monthly_cost: cost(members),
    missing: missing_days(members),
  }
}

fn missing_days(members: [Outcome]) -> List<MissingDays>? {
  if members.all(member => member.missing.count == 0) { return none }

  members.flat_map(member => member.missing.runs.map(run => {
    MissingDays { resource: member.resource.id, first: run.first, last: run.last }
  }))
}

// A stage that would begin after the year 9999 has no date.
fn next_stage_on(members: [Outcome], policy: Policy) -> Date? {
  deadline = try members.filter_map(member => deadline_for_next_stage(member)).max()
  deadline.plus_days(policy.group_delay(members.map(member => member.resource.kind[..])))
}

// A member that's further along than its group doesn't hold up the group's next stage.
fn deadline_for_next_stage(member: Outcome) -> Date? {
  notice = try member.progress.notice
  match member.status {
    :warned if not notice.is_final => member.progress.deadline
    :stopped => member.progress.deadline
    else => none
  }
}

fn add_up(outcomes: [Outcome]) -> Totals {
  unowned = cost_with_status(outcomes, :unowned)
  warned = cost_with_status(outcomes, :warned)
  stopped = cost_with_status(outcomes, :stopped)
  deleting = cost_with_status(outcomes, :deleting)
  Totals {
    in_use: cost_with_status(outcomes, :in_use),
    needed: cost_with_status(outcomes, :needed),
    unmeasured: cost_with_status(outcomes, :unmeasured),
    unowned,
    warned,
    stopped,
    deleting,
    at_stake: unowned + warned + stopped + deleting,
  }
}

fn costs_by_owner(outcomes: [Outcome]) -> List<OwnerCost> {
  claim every person: Person {
    result.count(entry => entry.owner == person)
      == if outcomes.any(outcome => is_chased_for(person, outcome)) { 1 } else { 0 }
  }

  claim every entry in result { is_whole_share(entry, outcomes) }
  claim result.sum(entry => entry.monthly_cost) == cost_to_chase(outcomes)
  claim is_ranked(result)

  var entries = List<OwnerCost>()
  batches = outcomes.group_by(outcome => person_to_chase(outcome))
  for chased, batch in batches {
    invariant every person: Person {
      entries.count(entry => entry.owner == person)
        == if batches.has(person) and not _rest.has(person) { 1 } else { 0 }
    }

    invariant every entry in entries { is_whole_share(entry, outcomes) }
    invariant entries.sum(entry => entry.monthly_cost) == outcomes.sum(outcome => {
      if person_to_chase(outcome) is none or _rest.has(person_to_chase(outcome)) {
        0
      } else {
        outcome.resource.monthly_cost
      }
    })

    owner = chased else continue
    prove identical(batch, share_of(outcomes, owner))
    entries.push(OwnerCost { owner, resources: ids(batch), monthly_cost: cost(batch) })
  }

  entries.sorted_by(entry => (-entry.monthly_cost, entry.owner))
}

fn person_to_chase(outcome: Outcome) -> Person? {
  if outcome.status is :warned | :stopped | :deleting { outcome.owner } else { none }
}

fn cost_with_status(outcomes: [Outcome], status: Status) -> Money {
  outcomes.sum(outcome => if outcome.status == status { outcome.resource.monthly_cost } else { 0 })
}

fn cost(outcomes: [Outcome]) -> Money { outcomes.sum(outcome => outcome.resource.monthly_cost) }

fn ids(outcomes: [Outcome]) -> List<ResourceId> {
  claim every outcome in outcomes { result.has(outcome.resource.id) }

  outcomes.map(outcome => outcome.resource.id)
}
