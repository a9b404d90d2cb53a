// The terms that the claims on `Report.new` use.
part of report

spec fn is_conveyed(outcome: Outcome, notices: [NoticeDue]) -> Bool {
  message = outcome.step.message else return true
  any due in notices {
    due.to == message.to
      and due.kind == message.kind
      and due.deadline == message.deadline
      and due.resources.has(outcome.resource.id)
  }
}

spec fn is_planned(outcome: Outcome, actions: [ActionDue]) -> Bool {
  action = outcome.step.action else return true
  any due in actions {
    due.action == action and due.resources.has(outcome.resource.id)
  }
}

// The entry names just the batch's resources, of which there's at least one, and has their cost.
spec fn stands_for(resources: [ResourceId], monthly_cost: Money, batch: [Outcome]) -> Bool {
  opaque

  batch.size > 0
    and resources == batch.map(outcome => outcome.resource.id)
    and monthly_cost == batch.sum(outcome => outcome.resource.monthly_cost)
}

spec fn with_message(outcomes: [Outcome], message: Message?) -> [Outcome] {
  outcomes.filter(outcome => outcome.step.message == message)
}

spec fn with_action(outcomes: [Outcome], group: Size, action: Action?) -> [Outcome] {
  outcomes.filter(outcome => (outcome.group, outcome.step.action) == (group, action))
}

spec fn is_whole_notice(due: NoticeDue, outcomes: [Outcome]) -> Bool {
  message = Message { to: due.to, kind: due.kind, deadline: due.deadline }
  stands_for(due.resources, due.monthly_cost, with_message(outcomes, message))
}

spec fn is_whole_action(due: ActionDue, outcomes: [Outcome]) -> Bool {
  any group: Size {
    stands_for(due.resources, due.monthly_cost, with_action(outcomes, group, due.action))
  }
}

spec fn cost_of_notices(outcomes: [Outcome]) -> Money {
  outcomes.sum(outcome => if outcome.step.message is none {
    0
  } else {
    outcome.resource.monthly_cost
  })
}

spec fn cost_of_actions(outcomes: [Outcome]) -> Money {
  outcomes.sum(outcome => if outcome.step.action is none {
    0
  } else {
    outcome.resource.monthly_cost
  })
}

spec fn unspared_of(outcomes: [Outcome]) -> [Outcome] {
  outcomes.filter(outcome => outcome.status is not :in_use | :needed)
}

spec fn in_group(outcomes: [Outcome], number: Size) -> [Outcome] {
  outcomes.filter(outcome => outcome.group == number)
}

spec fn is_whole_group(group: Group, outcomes: [Outcome]) -> Bool {
  any number: Size { describes(group, in_group(unspared_of(outcomes), number)) }
}

spec fn describes(group: Group, members: [Outcome]) -> Bool {
  opaque

  stands_for(group.resources, group.monthly_cost, members)
    and members.first()?.status == group.status
    and every person: Person {
      group.owners.has(person) == members.any(member => member.owner == person)
    }
}

spec fn has_own_group(outcome: Outcome, outcomes: [Outcome], groups: [Group]) -> Bool {
  outcome.status is :in_use | :needed or any group in groups {
    describes(group, in_group(unspared_of(outcomes), outcome.group))
  }
}

spec fn Totals.of_status(self, status: Status) -> Money {
  match status {
    :in_use => @in_use
    :needed => @needed
    :unmeasured => @unmeasured
    :unowned => @unowned
    :warned => @warned
    :stopped => @stopped
    :deleting => @deleting
  }
}

spec fn is_chased(status: Status) -> Bool { status is :warned | :stopped | :deleting }

spec fn is_chased_for(person: Person, outcome: Outcome) -> Bool {
  is_chased(outcome.status) and outcome.owner == person
}

spec fn share_of(outcomes: [Outcome], person: Person) -> [Outcome] {
  outcomes.filter(outcome => is_chased_for(person, outcome))
}

spec fn is_whole_share(entry: OwnerCost, outcomes: [Outcome]) -> Bool {
  stands_for(entry.resources, entry.monthly_cost, share_of(outcomes, entry.owner))
}

spec fn cost_to_chase(outcomes: [Outcome]) -> Money {
  outcomes.sum(outcome => if is_chased(outcome.status) and outcome.owner is not none {
    outcome.resource.monthly_cost
  } else {
    0
  })
}

spec fn is_ranked(entries: [OwnerCost]) -> Bool {
  every b in 0..entries.size {
    every a in 0..b {
      entries[a].monthly_cost > entries[b].monthly_cost
        or (entries[a].monthly_cost == entries[b].monthly_cost
          and entries[a].owner <= entries[b].owner)
    }
  }
}
