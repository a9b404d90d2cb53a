// One run's decisions for all the resources together. Each has a Case at its position in the feed.
import time { Date }
import ./feed { Resource }
import ./links { Link }
import ./policy { Policy }
import ./staff { Person }
import ./stages { Progress, Readiness, Step }
import ./usage { Activity, History }

// What's remembered about a resource from one run to the next.
pub data Record { history: History, progress: Progress, transfer: Transfer? = none }

// An owner's reply gave the resource to `to`. That stands while the feed names the same owner.
pub data Transfer { listed_owner: Person?, to: Person }

// `owner` is the person who's responsible today, who may not be the one that the feed names.
pub data Case { resource: Resource, record: Record, activity: Activity, owner: Person? }

pub type Status = in_use | needed | unmeasured | unowned | warned | stopped | deleting

// Resources with the same `group` go through the stages together.
pub data Outcome {
  resource: Resource,
  owner: Person?,
  group: Size,
  status: Status,
  step: Step,
  progress: Progress,
}

// Both lists have an item for each case.
pub data Grouping { is_spared: List<Bool>, groups: List<Size> }

pub fn group(cases: [Case], attached: [Link]) -> Grouping {
  is_spared = links.find_spared(cases.map(case => case.activity is :active), attached)
  groups = links.find_groups(is_spared, attached)
  Grouping { is_spared, groups }
}

// Restarts the process for what's spared, and moves each other group on if all of it is ready.
pub fn escalate(cases: [Case], grouping: Grouping, policy: Policy, today: Date) -> List<Outcome> {
  readiness = readiness_of_groups(cases, grouping.groups, today)
  var outcomes = List<Outcome>()
  for at, case in cases {
    group = grouping.groups[at]
    outcomes.push(
      if grouping.is_spared[at] {
        case.spare(group)
      } else {
        case.advance(group, readiness[group], policy, today)
      }
    )
  }

  outcomes
}

fn readiness_of_groups(cases: [Case], groups: [Size], today: Date) -> List<Readiness> {
  var least = List.filled(cases.size, Readiness.delete)
  for at, case in cases {
    own = case.readiness(today)
    if Int(own) < Int(least[groups[at]]) { least[groups[at]] = own }
  }

  least
}

fn Case.readiness(self, today: Date) -> Readiness {
  @record.progress.readiness(@activity is :idle, @owner, today)
}

fn Case.spare(self, group: Size) -> Outcome {
  var progress = @record.progress
  step = progress.restart()
  status: Status = if @activity is :active { :in_use } else { :needed }
  Outcome { resource: @resource, owner: @owner, group, status, step, progress }
}

fn Case.advance(self, group: Size, readiness: Readiness, policy: Policy, today: Date) -> Outcome {
  var progress = @record.progress
  step = progress.advance(readiness, @owner, policy, today)
  status = status_after(readiness)
  Outcome { resource: @resource, owner: @owner, group, status, step, progress }
}

table status_after(readiness: Readiness) -> Status {
  :unmeasured => :unmeasured
  :unowned    => :unowned
  :wait       => :warned
  :stop       => :stopped
  :delete     => :deleting
}
