// Owners' replies to their notices. A bad reply is refused by itself, and doesn't stop the run.
import time { Date }
import ./cases { Case, Grouping, Transfer, is_addressed }
import ./feed { HandOver, Inventory, Reply, ResourceId, Snooze }
import ./policy { Policy }
import ./staff { Person, Staff }
import ./stages

pub type Refusal =
  | unknown_resource
  | not_the_owner
  | nothing_to_snooze
  | no_snoozes_left
  | recipient_not_on_staff

pub data Answer { reply: Reply, refused: Refusal? }

// Replies can only buy time within the allowance, or pass a resource to someone who works here.
pub spec fn is_allowed(was: Case, now: Case, staff: Staff, policy: Policy) -> Bool {
  is_within_allowance(was, now, policy)
    and (now.owner == was.owner or (now.owner is some(person) and staff.is_present(person)))
}

pub spec fn is_within_allowance(was: Case, now: Case, policy: Policy) -> Bool {
  now.resource == was.resource
    and now.activity == was.activity
    and stages.is_no_sooner(was.record.progress, now.record.progress)
    and now.record.progress.snoozes_used
      <= max(was.record.progress.snoozes_used, policy.max_snoozes)
    and (not is_addressed(was) or is_addressed(now))
}

// Acts on the replies in order.
pub fn answer(
  edit cases: [Case],
  replies: [Reply],
  inventory: Inventory,
  grouping: Grouping,
  staff: Staff,
  policy: Policy,
  today: Date,
) -> List<Answer> {
  claim if succeeds {
    every at, case in cases { is_allowed((old cases)[at], case, staff, policy) }
  }

  members = members_of_groups(grouping.groups)
  var answers = List<Answer>()
  for reply in replies {
    invariant every at, case in cases { is_allowed((old cases)[at], case, staff, policy) }

    var refused: Refusal? = none
    {
      match reply {
        :snooze(Snooze { resource, from }) => {
          at = find_owned(cases, inventory, resource, from)
          has_notice = cases[at].record.progress.notice is not none
          if grouping.is_spared[at] or not has_notice { fail Refusal.nothing_to_snooze }
          snooze_group(edit cases, members[grouping.groups[at]], policy, today)
        }
        :hand_over(HandOver { resource, from, to }) => {
          at = find_owned(cases, inventory, resource, from)
          hand_over(edit cases[at], to, staff)
        }
      }
    } catch Refusal(reason) {
      refused = reason
    }

    answers.push(Answer { reply, refused })
  }

  answers
}

spec fn is_ascending(positions: [Size]) -> Bool {
  every b in 0..positions.size {
    every a in 0..b { positions[a] < positions[b] }
  }
}

fn members_of_groups(groups: [Size]) -> List<List<Size>> {
  claim every list in result { is_ascending(list) }

  var members = List.filled(groups.size, List<Size>())
  for at, group in groups {
    invariant every list in members {
      is_ascending(list) and every member in list { member < at }
    }

    members[group].push(at)
  }

  members
}

fn find_owned(cases: [Case], inventory: Inventory, id: ResourceId, from: Person) -> Size {
  at = inventory.positions.get(id) else fail Refusal.unknown_resource
  if cases[at].owner != from { fail Refusal.not_the_owner }
  at
}

// Every member gains the time, so every member pays for it. Then neither splitting a group nor
// adding a fresh resource to it earns a snooze.
fn snooze_group(edit cases: [Case], members: [Size], policy: Policy, today: Date) {
  proved require is_ascending(members)
  claim every at, case in cases { is_within_allowance((old cases)[at], case, policy) }
  claim every at, case in cases { case.owner == (old cases)[at].owner }

  if members.any(at => cases[at].record.progress.snoozes_used >= policy.max_snoozes) {
    fail Refusal.no_snoozes_left
  }

  for done, member in members {
    invariant every later in done..members.size {
      members[later] < cases.size
        and cases[members[later]].record.progress.snoozes_used < policy.max_snoozes
    }

    cases[member].record.progress.snooze(policy, today)
  }
}

fn hand_over(edit case: Case, to: Person, staff: Staff) {
  if not staff.is_present(to) { fail Refusal.recipient_not_on_staff }

  case.owner = to
  case.record.transfer = Transfer { listed_owner: case.resource.owner, to }
  case.record.progress.follow_owner(to)
}
