// Owners' replies to their notices. A bad reply is refused by itself, and doesn't stop the run.
import time { Date }
import ./cases { Case, Grouping, StandingHandover, is_addressed, is_ascending, lists_members }
import ./feed { HandOver, Inventory, Reply, ResourceId, Snooze }
import ./policy { Policy }
import ./staff { Person, Staff }
import ./stages
import ./standings

part proofs/replies

pub type Refusal =
  | unknown_resource
  | not_the_owner
  | nothing_to_snooze
  | no_snoozes_left
  | recipient_not_on_staff

pub data Answer { reply: Reply, refused: Refusal? }

// Replies can only buy time within the allowance, or pass a resource to someone who works here.
pub spec fn is_allowed(was: Case, now: Case, staff: Staff, policy: Policy) -> Bool {
  is_within_allowance(was, now, policy)
    and (now.owner == was.owner or (now.owner is some(person) and staff.is_present(person)))
}

pub spec fn is_within_allowance(was: Case, now: Case, policy: Policy) -> Bool {
  now.resource == was.resource
    and now.record.history == was.record.history
    and now.activity == was.activity
    and now.missing == was.missing
    and stages.is_no_sooner(was.record.progress, now.record.progress)
    and now.record.progress.snoozes_used
      <= max(was.record.progress.snoozes_used, policy.max_snoozes)
    and (not is_addressed(was) or is_addressed(now))
}

// The inventory and the grouping are those of these cases.
spec fn are_indexed(cases: [Case], inventory: Inventory, grouping: Grouping) -> Bool {
  grouping.groups.size == cases.size
    and grouping.is_spared.size == cases.size
    and lists_members(grouping.members, grouping.groups)
    and (every at, case in cases { inventory.positions.get(case.resource.id) == at })
    and every id, at in inventory.positions { at < cases.size and cases[at].resource.id == id }
}

// Every deadline could be put off by `days`.
spec fn have_room(cases: [Case], days: Int, policy: Policy, today: Date) -> Bool {
  every case in cases {
    stages.is_in_calendar(stages.latest_deadline(case.record.progress, policy, today) + days)
  }
}

spec fn gain_at_most(was: [Case], now: [Case], days: Int, policy: Policy, today: Date) -> Bool {
  was.size == now.size and every at, case in now {
    stages.latest_deadline(case.record.progress, policy, today)
      <= stages.latest_deadline(was[at].record.progress, policy, today) + days
  }
}

// Acts on the replies in order.
pub fn answer(
  edit cases: [Case],
  replies: [Reply],
  inventory: Inventory,
  grouping: Grouping,
  staff: Staff,
  policy: Policy,
  today: Date,
) -> List<Answer> {
  proved require are_indexed(cases, inventory, grouping)
  spec start = standings.of_cases(old cases, grouping)
  claim if have_room(old cases, replies.size * policy.snooze_days, policy, today) { succeeds }
  claim if succeeds {
    every at, case in cases { is_allowed((old cases)[at], case, staff, policy) }
  }

  claim if succeeds {
    result.map(answer => answer.reply) == replies
      and standings.are_right(result, start, staff, policy, today)
      and standings.of_cases(cases, grouping)
        == standings.after_answers(start, result, policy, today)
  }

  var answers = List<Answer>()
  for done, reply in replies {
    invariant gain_at_most(old cases, cases, done * policy.snooze_days, policy, today)
    invariant standings.of_cases(cases, grouping)
      == standings.after_answers(start, answers, policy, today)

    answers.push(answer_one(edit cases, reply, inventory, grouping, staff, policy, today))
  }

  answers
}

fn answer_one(
  edit cases: [Case],
  reply: Reply,
  inventory: Inventory,
  grouping: Grouping,
  staff: Staff,
  policy: Policy,
  today: Date,
) -> Answer {
  proved require are_indexed(cases, inventory, grouping)
  spec before = standings.of_cases(old cases, grouping)
  claim if have_room(old cases, policy.snooze_days, policy, today) { succeeds }
  claim if succeeds {
    gain_at_most(old cases, cases, policy.snooze_days, policy, today)
  }

  claim if succeeds {
    every at, case in cases { is_allowed((old cases)[at], case, staff, policy) }
  }

  claim if succeeds {
    result.reply == reply and result.refused == standings.refusal(before, reply, staff, policy)
  }

  claim if succeeds {
    standings.of_cases(cases, grouping) == standings.after_answer(before, result, policy, today)
  }

  claim if succeeds and result.refused is not none { identical(cases, old cases) }

  var refused: Refusal? = none
  {
    match reply {
      :snooze(Snooze { resource, from }) => {
        proof finds_position(cases, inventory, grouping, resource)
        at = find_owned(cases, inventory, resource, from)
        has_notice = cases[at].record.progress.notice is not none
        if grouping.is_spared[at] or not has_notice { fail Refusal.nothing_to_snooze }
        members = grouping.members[grouping.groups[at]]
        prove every other in 0..cases.size {
          members.has(other) == (grouping.groups[other] == grouping.groups[at])
        }

        snooze_group(edit cases, members, policy, today)
        prove every other, standing in standings.of_cases(cases, grouping) {
          standing
            == if before[other].group == before[at].group {
              before[other].snoozed(policy, today)
            } else {
              before[other]
            }
        }
      }
      :hand_over(HandOver { resource, from, to }) => {
        proof finds_position(cases, inventory, grouping, resource)
        at = find_owned(cases, inventory, resource, from)
        hand_over(edit cases[at], to, staff)
      }
    }
  } catch Refusal(reason) {
    refused = reason
  }

  Answer { reply, refused }
}

fn find_owned(cases: [Case], inventory: Inventory, id: ResourceId, from: Person) -> Size {
  at = inventory.positions.get(id) else fail Refusal.unknown_resource
  if cases[at].owner != from { fail Refusal.not_the_owner }
  at
}

spec fn is_snoozed(was: Case, now: Case, policy: Policy, today: Date) -> Bool {
  standings.of_case(now, 0, false) == standings.of_case(was, 0, false).snoozed(policy, today)
}

// Every member gains the time, so every member pays for it. Then neither splitting a group nor
// adding a fresh resource to it earns a snooze.
fn snooze_group(edit cases: [Case], members: [Size], policy: Policy, today: Date) {
  proved require is_ascending(members)
  claim every at, case in cases { is_within_allowance((old cases)[at], case, policy) }
  claim every at, case in cases { case.owner == (old cases)[at].owner }
  claim (fails Refusal.no_snoozes_left) == members.any(
    at => (old cases).get(at) is some(case)
      and case.record.progress.snoozes_used >= policy.max_snoozes
  )
  claim if fails stages.DeadlinePastCalendar {} {
    not have_room(old cases, policy.snooze_days, policy, today)
  }

  claim if fails Refusal(_) {
    fails Refusal.no_snoozes_left and identical(cases, old cases)
  }

  claim if succeeds {
    every at, case in cases {
      if members.has(at) {
        is_snoozed((old cases)[at], case, policy, today)
      } else {
        identical(case, (old cases)[at])
      }
    }
  }

  if members.any(at => cases[at].record.progress.snoozes_used >= policy.max_snoozes) {
    fail Refusal.no_snoozes_left
  }

  for done, member in members {
    invariant every later in done..members.size {
      members[later] < cases.size
        and cases[members[later]].record.progress.snoozes_used < policy.max_snoozes
    }

    invariant every at, case in cases {
      if members[..done].has(at) {
        is_snoozed((old cases)[at], case, policy, today)
      } else {
        identical(case, (old cases)[at])
      }
    }

    cases[member].record.progress.snooze(policy, today)
  }
}

fn hand_over(edit case: Case, to: Person, staff: Staff) {
  if not staff.is_present(to) { fail Refusal.recipient_not_on_staff }

  case.owner = to
  listed_owner = case.resource.owner else case.record.handover?.listed_owner
  case.record.handover = StandingHandover { listed_owner, to }
  case.record.progress.follow_owner(to)
}
