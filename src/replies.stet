// Owners' replies to their notices. A bad reply is refused by itself, and doesn't stop the run.
import time { Date }
import ./cases { Case, Grouping, Transfer }
import ./feed { HandOver, Inventory, Reply, ResourceId, Snooze }
import ./policy { Policy }
import ./staff { Person, Staff }

pub type Refusal =
  | unknown_resource
  | not_the_owner
  | nothing_to_snooze
  | no_snoozes_left
  | recipient_not_on_staff

pub data Answer { reply: Reply, refused: Refusal? }

// Acts on the replies in order.
pub fn answer(
  edit cases: [Case],
  replies: [Reply],
  inventory: Inventory,
  grouping: Grouping,
  staff: Staff,
  policy: Policy,
  today: Date,
) -> List<Answer> {
  members = members_of_groups(grouping.groups)
  var answers = List<Answer>()
  for reply in replies {
    var refused: Refusal? = none
    {
      match reply {
        :snooze(Snooze { resource, from }) => {
          at = find_owned(cases, inventory, resource, from)
          has_notice = cases[at].record.progress.notice is not none
          if grouping.is_spared[at] or not has_notice { fail Refusal.nothing_to_snooze }
          snooze_group(edit cases, members[grouping.groups[at]], policy, today)
        }
        :hand_over(HandOver { resource, from, to }) => {
          at = find_owned(cases, inventory, resource, from)
          hand_over(edit cases[at], to, staff)
        }
      }
    } catch Refusal(reason) {
      refused = reason
    }

    answers.push(Answer { reply, refused })
  }

  answers
}

fn members_of_groups(groups: [Size]) -> List<List<Size>> {
  var members = List.filled(groups.size, List<Size>())
  for at, group in groups { members[group].push(at) }
  members
}

fn find_owned(cases: [Case], inventory: Inventory, id: ResourceId, from: Person) -> Size {
  at = inventory.positions.get(id) else fail Refusal.unknown_resource
  if cases[at].owner != from { fail Refusal.not_the_owner }
  at
}

// Every member gains the time, so every member pays for it. Then neither splitting a group nor
// adding a fresh resource to it earns a snooze.
fn snooze_group(edit cases: [Case], members: [Size], policy: Policy, today: Date) {
  if members.any(at => cases[at].record.progress.snoozes_used >= policy.max_snoozes) {
    fail Refusal.no_snoozes_left
  }

  for at in members { cases[at].record.progress.snooze(policy, today) }
}

fn hand_over(edit case: Case, to: Person, staff: Staff) {
  if not staff.is_present(to) { fail Refusal.recipient_not_on_staff }

  case.owner = to
  case.record.transfer = Transfer { listed_owner: case.resource.owner, to }
  case.record.progress.follow_owner(to)
}
