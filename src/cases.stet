// One run's decisions for all the resources together. Each has a Case at its position in the feed.
import json { Json }
import time { Date }
import ./feed { Resource }
import ./links { Link }
import ./policy { Delay, Policy }
import ./spans { Gaps }
import ./staff { Person }
import ./stages { Progress, Readiness, Step }
import ./standings
import ./usage { Activity, History }

// What's remembered about a resource from one run to the next.
pub data Record { history: History, progress: Progress, handover: StandingHandover? = none }

// Saved states, including those that callers of the library keep, use the old name.
pub Record is Json { handover as "transfer" }

// An owner's reply gave the resource to `to`. That stands until the feed names an owner other than
// `listed_owner`, who's the last that it named during this handover or those that it replaced.
pub data StandingHandover { listed_owner: Person?, to: Person }

// `owner` is the person who's responsible today, who may not be the one that the feed names.
pub data Case {
  resource: Resource,
  record: Record,
  activity: Activity,
  missing: Gaps,
  owner: Person?,
}

pub type Status = in_use | needed | unmeasured | unowned | warned | stopped | deleting

// Resources with the same `group` go through the stages together.
pub data Outcome {
  resource: Resource,
  owner: Person?,
  group: Size,
  status: Status,
  step: Step,
  progress: Progress,
  missing: Gaps,  // the days of its idle period that aren't measured
}

// `is_spared` and `groups` have an item for each case. `members` has the positions of each group's
// cases, under that group's number.
pub data Grouping { is_spared: List<Bool>, groups: List<Size>, members: List<List<Size>> }

pub spec fn is_ascending(positions: [Size]) -> Bool {
  every b in 0..positions.size {
    every a in 0..b { positions[a] < positions[b] }
  }
}

pub spec fn lists_members(members: [List<Size>], groups: [Size]) -> Bool {
  members.size == groups.size
    and (every at, group in groups { group < members.size and members[group].has(at) })
    and every group, list in members {
      is_ascending(list) and every member in list { groups.get(member) == group }
    }
}

pub fn group(cases: [Case], attached: [Link]) -> Grouping {
  is_spared = links.find_needed(cases.map(case => case.activity is :active), attached)
  groups = links.find_groups(is_spared, attached)
  members = members_of_groups(groups)
  Grouping { is_spared, groups, members }
}

fn members_of_groups(groups: [Size]) -> List<List<Size>> {
  claim lists_members(result, groups)

  var members = List.filled(groups.size, List<Size>())
  for at, group in groups { members[group].push(at) }

  members
}

pub spec fn is_spared(outcome: Outcome) -> Bool { outcome.status is :in_use | :needed }

pub spec fn groups_have_one_status(outcomes: [Outcome]) -> Bool {
  every one in outcomes {
    every other in outcomes {
      is_spared(one) or is_spared(other) or one.group != other.group or one.status == other.status
    }
  }
}

// Any notice that the resource holds is to its current owner.
pub spec fn is_addressed(case: Case) -> Bool {
  if case.record.progress.notice is some(notice) { case.owner == notice.to }
}

pub spec fn concerns_only_owner(outcome: Outcome) -> Bool {
  (if outcome.progress.notice is some(notice) { outcome.owner == notice.to })
    and (if outcome.step.message is some(message) { outcome.owner == message.to })
}

// What has to hold of a resource's outcome, given its progress before the run.
pub spec fn is_fair(
  was: Progress,
  outcome: Outcome,
  delay: Int,
  policy: Policy,
  today: Date,
) -> Bool {
  stages.acts_after_notice(was, outcome.step, outcome.owner, delay, today)
    and stages.gives_full_notice(was, outcome.progress, outcome.step, policy, today)
    and (outcome.step.action == :delete) == (outcome.status is :deleting)
    and if is_spared(outcome) {
      outcome.progress == Progress() and outcome.step.action != :stop
    } else {
      stages.keeps_promises(was, outcome.progress)
    }
}

spec fn follows_from(
  case: Case,
  spared: Bool,
  readiness: Readiness,
  group_delay: Delay,
  outcome: Outcome,
  policy: Policy,
  today: Date,
) -> Bool {
  outcome.resource == case.resource
    and outcome.owner == case.owner
    and outcome.missing == case.missing
    and is_spared(outcome) == spared
    and (outcome.status is :in_use) == (spared and case.activity is :active)
    and (spared or outcome.status == status_after(readiness))
    and outcome.progress.snoozes_used <= case.record.progress.snoozes_used
    and is_fair(case.record.progress, outcome, group_delay, policy, today)
    and (not is_addressed(case) or concerns_only_owner(outcome))
    and (not stages.escalates(outcome.step) or case.activity is :idle)
}

// Restarts the process for what's spared, and moves each other group on if all of it is ready.
pub fn escalate(cases: [Case], grouping: Grouping, policy: Policy, today: Date) -> List<Outcome> {
  proved require grouping.is_spared.size == cases.size, grouping.groups.size == cases.size
  proved require lists_members(grouping.members, grouping.groups)
  claim if cases.is_empty() or stages.is_in_calendar(stages.end_of_notice(policy, today)) {
    succeeds
  }

  claim if succeeds { result.size == cases.size }
  claim if succeeds {
    every at, outcome in result {
      outcome.resource == cases[at].resource
        and outcome.owner == cases[at].owner
        and outcome.missing == cases[at].missing
        and outcome.group == grouping.groups[at]
        and is_spared(outcome) == grouping.is_spared[at]
        and (outcome.status is :in_use)
          == (grouping.is_spared[at] and cases[at].activity is :active)
        and outcome.progress.snoozes_used <= cases[at].record.progress.snoozes_used
        and is_fair(
          cases[at].record.progress,
          outcome,
          policy.delay_of(outcome.resource.kind),
          policy,
          today,
        )
        and (not is_addressed(cases[at]) or concerns_only_owner(outcome))
        and (not stages.escalates(outcome.step) or cases[at].activity is :idle)
    }
  }

  claim if succeeds {
    every a in 0..cases.size {
      every b in 0..cases.size {
        grouping.is_spared[a]
          or grouping.is_spared[b]
          or grouping.groups[a] != grouping.groups[b]
          or result[a].status == result[b].status
      }
    }
  }

  claim if succeeds {
    every at, outcome in result {
      every other, member in cases {
        if grouping.groups[other] == grouping.groups[at] {
          was = cases[at].record.progress
          member_delay = policy.delay_of(member.resource.kind)
          stages.acts_after_notice(was, outcome.step, outcome.owner, member_delay, today)
        }
      }
    }
  }

  claim if succeeds {
    standings.are_decided(standings.of_cases(cases, grouping), result, policy, today)
  }

  group_delays = delays_of_groups(cases, grouping, policy)
  readiness = readiness_of_groups(cases, grouping.groups, group_delays, today)
  spec all = standings.of_cases(cases, grouping)
  prove every at in 0..cases.size {
    status_after(readiness[grouping.groups[at]])
      == standings.status_of_group(all, grouping.groups[at], policy, today)
  }

  var outcomes = List<Outcome>()
  for at, case in cases {
    invariant outcomes.size == at
    invariant every done in 0..at {
      follows_from(
        cases[done],
        grouping.is_spared[done],
        readiness[grouping.groups[done]],
        group_delays[grouping.groups[done]],
        outcomes[done],
        policy,
        today,
      )
    }

    invariant every done in 0..at { all[done].takes_due_step(outcomes[done], policy, today) }

    group = grouping.groups[at]
    outcomes.push(
      if grouping.is_spared[at] {
        case.spare(group)
      } else {
        case.advance(group, readiness[group], group_delays[group], policy, today)
      }
    )
  }

  outcomes
}

// Returns each group's delay, under its number.
fn delays_of_groups(cases: [Case], grouping: Grouping, policy: Policy) -> List<Delay> {
  proved require grouping.groups.size == cases.size,
    lists_members(grouping.members, grouping.groups)
  claim result.size == grouping.members.size
  claim every at, case in cases {
    policy.delay_of(case.resource.kind) <= result[grouping.groups[at]]
  }

  claim every group, longest in result {
    longest == 0 or any at, case in cases {
      grouping.groups[at] == group and policy.delay_of(case.resource.kind) == longest
    }
  }

  grouping.members.map(members => {
    policy.group_delay(members.map(at => cases[at].resource.kind[..]))
  })
}

fn readiness_of_groups(
  cases: [Case],
  groups: [Size],
  group_delays: [Delay],
  today: Date,
) -> List<Readiness> {
  proved require groups.size == cases.size, group_delays.size == cases.size
  claim result.size == cases.size
  claim every at, case in cases {
    groups[at] < cases.size
      and Int(result[groups[at]]) <= Int(case.readiness(group_delays[groups[at]], today))
  }

  claim every group, least in result {
    least is :delete or any at, case in cases {
      groups[at] == group and case.readiness(group_delays[group], today) == least
    }
  }

  var least = List.filled(cases.size, Readiness.delete)
  for at, case in cases {
    own = case.readiness(group_delays[groups[at]], today)
    if Int(own) < Int(least[groups[at]]) { least[groups[at]] = own }
  }

  least
}

fn Case.readiness(self, group_delay: Delay, today: Date) -> Readiness {
  @record.progress.readiness(@activity is :idle, @owner, group_delay, today)
}

fn Case.spare(self, group: Size) -> Outcome {
  var progress = @record.progress
  step = progress.restart()
  status: Status = if @activity is :active { :in_use } else { :needed }
  Outcome { resource: @resource, owner: @owner, group, status, step, progress, missing: @missing }
}

fn Case.advance(
  self,
  group: Size,
  readiness: Readiness,
  group_delay: Delay,
  policy: Policy,
  today: Date,
) -> Outcome {
  proved require Int(readiness) <= Int(@readiness(group_delay, today))
  claim if stages.is_in_calendar(stages.end_of_notice(policy, today)) { succeeds }
  claim if succeeds {
    follows_from(self, false, readiness, group_delay, result, policy, today)
  }

  claim if succeeds { result.group == group }
  claim if succeeds {
    standings.of_case(self, group, false).takes_due_step(result, policy, today)
  }

  var progress = @record.progress
  step = progress.advance(readiness, @owner, group_delay, policy, today)
  status = status_after(readiness)
  Outcome { resource: @resource, owner: @owner, group, status, step, progress, missing: @missing }
}

table status_after(readiness: Readiness) -> Status {
  :unmeasured => :unmeasured
  :unowned    => :unowned
  :wait       => :warned
  :stop       => :stopped
  :delete     => :deleting
}
