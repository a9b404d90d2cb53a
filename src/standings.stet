// Where a resource stands partway through a run, how replies change that, and what's then due. Only
// claims use this. They can work it out from a run's input and output, as they can't a Case.
import time { Date }
import ./cases { Case, Grouping, Outcome, Status, StandingHandover }
import ./feed { HandOver, Reply, Resource, ResourceId, Snooze }
import ./policy { Policy }
import ./replies { Answer, Refusal }
import ./staff { Person, Staff }
import ./stages { Message, Notice, NoticeKind }

part proofs/standings

pub spec data Standing {
  resource: Resource,
  group: Size,
  is_spared: Bool,
  is_idle: Bool,
  owner: Person?,
  handover: StandingHandover?,
  notice: Notice?,
  deadline: Int?,  // as a day number
  is_stopped: Bool,
  snoozes_used: Int,
}

pub spec fn day_of(date: Date?) -> Int? { (try date).day_number() }

pub spec fn of_case(case: Case, group: Size, is_spared: Bool) -> Standing {
  Standing {
    resource: case.resource,
    group,
    is_spared,
    is_idle: case.activity is :idle,
    owner: case.owner,
    handover: case.record.handover,
    notice: case.record.progress.notice,
    deadline: day_of(case.record.progress.deadline),
    is_stopped: case.record.progress.is_stopped,
    snoozes_used: case.record.progress.snoozes_used,
  }
}

pub spec fn of_cases(listed: [Case], grouping: Grouping) -> [Standing] {
  range_list(0, listed.size).map(at => {
    of_case(listed[at], grouping.groups.get(at) else 0, grouping.is_spared.get(at) else false)
  })
}

// The later of a day and the deadline that has been promised.
pub spec fn Standing.no_sooner_than(self, day: Int) -> Int { max(@deadline else day, day) }

pub spec fn Standing.snoozed(self, policy: Policy, today: Date) -> Standing {
  still_to_come: Int = if @notice is none { policy.warning_days } else { 0 }
  Standing {
    ..self,
    deadline: @no_sooner_than(today.day_number() + still_to_come) + policy.snooze_days,
    snoozes_used: @snoozes_used + 1,
  }
}

pub spec fn Standing.handed_over(self, to: Person) -> Standing {
  Standing {
    ..self,
    owner: to,
    handover: StandingHandover { listed_owner: @resource.owner else @handover?.listed_owner, to },
    notice: if @notice?.to == to { @notice } else { none },
  }
}

pub spec fn find(all: [Standing], id: ResourceId) -> Standing? {
  opaque

  all[try all.find_where(standing => standing.resource.id == id)]
}

// Why the reply has to be refused, if it does.
pub spec fn refusal(all: [Standing], reply: Reply, staff: Staff, policy: Policy) -> Refusal? {
  match reply {
    :snooze(Snooze { resource, from }) => {
      own = find(all, resource) else return :unknown_resource
      if own.owner != from { return :not_the_owner }
      if own.is_spared or own.notice is none { return :nothing_to_snooze }
      if all.any(other => other.group == own.group and other.snoozes_used >= policy.max_snoozes) {
        return :no_snoozes_left
      }
    }
    :hand_over(HandOver { resource, from, to }) => {
      own = find(all, resource) else return :unknown_resource
      if own.owner != from { return :not_the_owner }
      if not staff.is_present(to) { return :recipient_not_on_staff }
    }
  }

  none
}

// A snooze is for a whole group, and a handover for one resource. A refused reply changes nothing.
pub spec fn after_answer(
  all: [Standing],
  answer: Answer,
  policy: Policy,
  today: Date,
) -> [Standing] {
  if answer.refused is not none { return all }

  all.map(own => match answer.reply {
    :snooze(snooze) if find(all, snooze.resource)?.group == own.group => own.snoozed(policy, today)
    :hand_over(handover) if handover.resource == own.resource.id => own.handed_over(handover.to)
    else => own
  })
}

pub spec fn after_answers(
  start: [Standing],
  answers: [Answer],
  policy: Policy,
  today: Date,
) -> [Standing] {
  claim result.size == start.size

  last = answers.last() else return start
  after_answer(
    after_answers(start, answers[..answers.size - 1], policy, today),
    last,
    policy,
    today,
  )
}

// Each reply is granted or refused by how things stood after the ones before it.
pub spec fn are_right(
  answers: [Answer],
  start: [Standing],
  staff: Staff,
  policy: Policy,
  today: Date,
) -> Bool {
  last = answers.last() else return true
  earlier = answers[..answers.size - 1]
  are_right(earlier, start, staff, policy, today)
    and last.refused
      == refusal(after_answers(start, earlier, policy, today), last.reply, staff, policy)
}

// Who was given the resource by the last handover that was granted.
pub spec fn last_recipient(answers: [Answer], id: ResourceId) -> Person? {
  claim (result is not none) == any answer in answers {
    answer.refused is none and answer.reply is :hand_over(handover) and handover.resource == id
  }

  last = try answers.last()
  if last.refused is none and last.reply is :hand_over(handover) and handover.resource == id {
    handover.to
  } else {
    last_recipient(answers[..answers.size - 1], id)
  }
}

pub spec fn snoozes_granted(all: [Standing], answers: [Answer], group: Size) -> Int {
  answers.count(answer => {
    answer.refused is none
      and answer.reply is :snooze(snooze)
      and find(all, snooze.resource)?.group == group
  })
}

// The owner holds a notice of this kind.
spec fn Standing.holds(self, is_final: Bool) -> Bool {
  @notice is some(notice) and @owner == notice.to and notice.is_final == is_final
}

// The delay of every member of its group has passed since its deadline.
spec fn Standing.is_due(self, all: [Standing], policy: Policy, today: Date) -> Bool {
  @deadline is some(deadline) and every member in all {
    if member.group == @group {
      deadline + policy.delay_of(member.resource.kind) <= today.day_number()
    }
  }
}

pub spec fn Standing.may_be_stopped(self, all: [Standing], policy: Policy, today: Date) -> Bool {
  @holds(is_final: true) or (@holds(is_final: false) and @is_due(all, policy, today))
}

pub spec fn Standing.may_be_deleted(self, all: [Standing], policy: Policy, today: Date) -> Bool {
  @holds(is_final: true) and @is_due(all, policy, today)
}

// A group goes as far as all its members may, whatever happens in other groups.
pub spec fn status_of_group(all: [Standing], group: Size, policy: Policy, today: Date) -> Status {
  if all.any(one => one.group == group and not one.is_idle) { return :unmeasured }
  if all.any(one => one.group == group and one.owner is none) { return :unowned }
  if all.any(one => one.group == group and not one.may_be_stopped(all, policy, today)) {
    return :warned
  }

  if all.any(one => one.group == group and not one.may_be_deleted(all, policy, today)) {
    return :stopped
  }

  :deleting
}

// The owner is sent a notice and then holds it. Its deadline is the earliest that's allowed.
spec fn Standing.is_notified(
  self,
  outcome: Outcome,
  kind: NoticeKind,
  days: Int,
  today: Date,
) -> Bool {
  outcome.step.message is some(message)
    and @owner == message.to
    and message.kind == kind
    and day_of(message.deadline) == @no_sooner_than(today.day_number() + days)
    and outcome.progress.deadline == message.deadline
    and outcome.progress.notice == Notice { to: message.to, is_final: kind is :final_notice }
}

// The outcome has just the notice and the action that its status calls for.
pub spec fn Standing.takes_due_step(self, outcome: Outcome, policy: Policy, today: Date) -> Bool {
  Outcome { status, step, progress, .. } = outcome
  if status is :in_use | :needed {
    return step.message == @notice.map(notice => Message { to: notice.to, kind: :withdrawal })
      and step.action == if @is_stopped { :start } else { none }
  }

  if progress.snoozes_used != @snoozes_used { return false }

  if status is :warned and @notice is none {
    @is_notified(outcome, :warning, policy.warning_days, today)
      and step.action is none
      and progress.is_stopped == @is_stopped
  } else if status is :stopped and @holds(is_final: false) {
    @is_notified(outcome, :final_notice, policy.final_notice_days, today)
      and step.action == :stop
      and progress.is_stopped
  } else {
    step.message is none
      and step.action == (if status is :deleting { :delete } else { none })
      and progress.notice == @notice
      and day_of(progress.deadline) == @deadline
      and progress.is_stopped == @is_stopped
  }
}

pub spec fn are_decided(all: [Standing], outcomes: [Outcome], policy: Policy, today: Date) -> Bool {
  outcomes.size == all.size and every at, own in all {
    own.takes_due_step(outcomes[at], policy, today)
      and (own.is_spared or outcomes[at].status == status_of_group(all, own.group, policy, today))
  }
}
