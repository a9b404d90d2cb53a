// Lemmas about what a list of answers adds up to.
part of standings

pub proof fn follows_handovers(
  start: [Standing],
  answers: [Answer],
  policy: Policy,
  today: Date,
  at: Int,
) {
  require 0 <= at < start.size

  spec was = start[at]
  spec now = after_answers(start, answers, policy, today)[at]
  claim now.resource == was.resource
  claim if last_recipient(answers, was.resource.id) is some(to) {
    now.owner == to
      and now.handover
        == StandingHandover { listed_owner: was.resource.owner else was.handover?.listed_owner, to }
  } else {
    now.owner == was.owner and now.handover == was.handover and now.notice == was.notice
  }

  if answers.size > 0 {
    follows_handovers(start, answers[..answers.size - 1], policy, today, at)
  }
}

spec fn is_same_resource(was: Standing, now: Standing) -> Bool {
  now.resource == was.resource
    and now.group == was.group
    and now.is_spared == was.is_spared
    and now.is_stopped == was.is_stopped
}

pub proof fn keeps_resources(start: [Standing], answers: [Answer], policy: Policy, today: Date) {
  claim every at, now in after_answers(start, answers, policy, today) {
    is_same_resource(start[at], now)
  }

  if answers.size > 0 {
    keeps_resources(start, answers[..answers.size - 1], policy, today)
  }
}

proof fn finds_same_group(was: [Standing], now: [Standing], id: ResourceId) {
  require now.size == was.size, every at, one in now { is_same_resource(was[at], one) }
  claim find(now, id)?.group == find(was, id)?.group
}

pub proof fn counts_snoozes(
  start: [Standing],
  answers: [Answer],
  policy: Policy,
  today: Date,
  at: Int,
) {
  require 0 <= at < start.size

  spec was = start[at]
  spec now = after_answers(start, answers, policy, today)[at]
  spec granted = snoozes_granted(start, answers, was.group)
  claim now.snoozes_used == was.snoozes_used + granted
  claim if granted == 0 {
    now.deadline == was.deadline
  } else {
    now.deadline is some(deadline)
      and deadline >= was.no_sooner_than(today.day_number()) + granted * policy.snooze_days
  }

  if answers.last() is some(last) {
    earlier = answers[..answers.size - 1]
    counts_snoozes(start, earlier, policy, today, at)
    keeps_resources(start, earlier, policy, today)
    if last.reply is :snooze(snooze) {
      finds_same_group(start, after_answers(start, earlier, policy, today), snooze.resource)
    }
  }
}
