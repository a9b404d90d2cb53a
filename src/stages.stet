// One resource's way through warning, stopping and deletion. Each resource says how far it's ready
// to go, and its group then goes as far as its least ready member.
import json { Json }
import time { Date }
import ./policy { Days, Delay, Policy }
import ./staff { Person }

// In order of how far they go.
pub type Readiness = unmeasured | unowned | wait | stop | delete

pub type Action = start | stop | delete
pub type NoticeKind = warning | final_notice | withdrawal

// The next stage doesn't begin before the deadline. A withdrawal has none.
pub data Message { to: Person, kind: NoticeKind, deadline: Date? = none }

// What's due today for one resource.
pub data Step { message: Message? = none, action: Action? = none }

pub data DeadlinePastCalendar {}

pub DeadlinePastCalendar is Shown {
  fn text(self) -> LogLine { "a deadline would fall after the year 9999" }
}

// The latest notice that the current owner was sent.
pub data Notice { to: Person, is_final: Bool }

// The snoozes and the deadline belong to the resource, so a change of owner leaves them alone.
pub type Progress {
  pub readonly notice: Notice? = none,
  pub readonly deadline: Date? = none,
  pub readonly is_stopped: Bool = false,
  pub readonly snoozes_used: Size = 0,
}
  claim @notice is none or @deadline is not none
  claim @notice?.is_final != true or @is_stopped

pub Progress is Json

internal fn Progress.new() -> Progress {
  claim result.notice is none and result.deadline is none
  claim not result.is_stopped and result.snoozes_used == 0

  Progress {}
}

// The owner holds a notice of this kind, and its deadline has come.
pub spec fn has_run_out(progress: Progress, is_final: Bool, owner: Person?, today: Date) -> Bool {
  progress.notice is some(notice)
    and owner == notice.to
    and notice.is_final == is_final
    and progress.deadline is some(deadline)
    and deadline <= today
}

// Whatever happened between the two gave no notice, shortened no wait and returned no snooze.
pub spec fn is_no_sooner(was: Progress, now: Progress) -> Bool {
  (now.notice is none or now.notice == was.notice) and keeps_promises(was, now)
}

pub spec fn keeps_promises(was: Progress, now: Progress) -> Bool {
  now.snoozes_used >= was.snoozes_used
    and if was.deadline is some(promised) {
      now.deadline is some(deadline) and deadline >= promised
    }
}

// A resource only comes to hold a notice by its being sent today, with the policy's full period. A
// final notice also has to follow a warning to the same person that has run out, and comes with a
// stop.
pub spec fn gives_full_notice(
  was: Progress,
  now: Progress,
  step: Step,
  policy: Policy,
  today: Date,
) -> Bool {
  notice = now.notice else return true
  if was.notice == notice and step.message is none { return true }

  message = step.message else return false
  deadline = now.deadline else return false
  days_given = deadline.day_number() - today.day_number()
  message.to == notice.to
    and message.deadline == deadline
    and if notice.is_final {
      message.kind is :final_notice
        and days_given >= policy.final_notice_days
        and has_run_out(was, false, notice.to, today)
        and step.action == :stop
    } else {
      message.kind is :warning and days_given >= policy.warning_days
    }
}

// A stop needs the owner's warning to have run out, and a deletion needs their final notice to.
// Both then wait for the readings of the days before the deadline.
pub spec fn acts_after_notice(
  was: Progress,
  step: Step,
  owner: Person?,
  delay: Int,
  today: Date,
) -> Bool {
  (step.action != :stop or has_run_out(was, false, owner, today))
    and (step.action != :delete or has_run_out(was, true, owner, today))
    and if step.action == :stop or step.action == :delete {
      was.deadline is some(deadline) and deadline.day_number() + delay <= today.day_number()
    }
}

// The step gives a warning or a final notice, or stops or deletes the resource.
pub spec fn escalates(step: Step) -> Bool {
  (step.message is some(message) and message.kind is not :withdrawal)
    or (step.action is some(action) and action is not :start)
}

pub spec fn is_in_calendar(day: Int) -> Bool {
  day <= Date { year: 9999, month: 12, day: 31 }.day_number()
}

// The day number on which the longer of the two notices would run out, if it were sent today.
pub spec fn end_of_notice(policy: Policy, today: Date) -> Int {
  today.day_number() + max(policy.warning_days, policy.final_notice_days)
}

// Only a snooze can take the deadline past this day number in today's run.
pub spec fn latest_deadline(progress: Progress, policy: Policy, today: Date) -> Int {
  max((progress.deadline else today).day_number(), end_of_notice(policy, today))
}

// Whether the resource has been warned or snoozed since it was last spared. It may hold no notice,
// as after a change of owner.
internal fn Progress.has_begun(self) -> Bool { self != Progress {} }

// A notice only counts for the person that it was sent to.
internal fn Progress.follow_owner(edit self, owner: Person?) {
  if @notice is some(notice) and owner != notice.to { @notice = none }
}

// For a resource that's in use, or needed by one that is.
internal fn Progress.restart(edit self) -> Step {
  claim self == Progress() and result.action != :stop and result.action != :delete

  step = Step {
    message: @notice.map(notice => Message { to: notice.to, kind: :withdrawal }),
    action: if @is_stopped { :start } else { none },
  }

  self = Progress {}
  step
}

internal fn Progress.readiness(
  self,
  is_idle: Bool,
  owner: Person?,
  group_delay: Delay,
  today: Date,
) -> Readiness {
  if not is_idle { return :unmeasured }
  person = owner else return :unowned
  notice = @notice else return :wait
  if notice.to != person { return :wait }

  is_due = @deadline is some(deadline) and time.days_between(deadline, today) >= group_delay
  match (notice.is_final, is_due) {
    (false, false) => :wait
    (false, true) | (true, false) => :stop
    (true, true) => :delete
  }
}

// Takes at most one step, and only as far as the resource's whole group is ready to go.
internal fn Progress.advance(
  edit self,
  group: Readiness,
  owner: Person?,
  group_delay: Delay,
  policy: Policy,
  today: Date,
) -> Step {
  proved require Int(group) <= Int(@readiness(true, owner, group_delay, today))
  claim if succeeds {
    acts_after_notice(old self, result, owner, group_delay, today)
  }

  claim if succeeds { gives_full_notice(old self, self, result, policy, today) }
  claim keeps_promises(old self, self) and @snoozes_used == old @snoozes_used
  claim if succeeds { (result.action == :delete) == (group is :delete) }
  claim if is_in_calendar(end_of_notice(policy, today)) { succeeds }

  if group is :unmeasured | :unowned { return Step {} }

  to = owner else panic("a group with an unowned member is unowned")
  notice = @notice else {
    @deadline = @deadline_after(policy.warning_days, today)
    @notice = Notice { to, is_final: false }
    return Step { message: Message { to, kind: :warning, deadline: @deadline } }
  }

  if group is :stop and not notice.is_final {
    @deadline = @deadline_after(policy.final_notice_days, today)
    @notice = Notice { to, is_final: true }
    @is_stopped = true
    return Step { message: Message { to, kind: :final_notice, deadline: @deadline }, action: :stop }
  }

  Step { action: if group is :delete { :delete } else { none } }
}

// Puts off the next stage. A member of the group that's still to be warned gets the time on top of
// its warning, or else the group would pay for a snooze and gain nothing.
internal fn Progress.snooze(edit self, policy: Policy, today: Date) {
  claim is_no_sooner(old self, self) and @snoozes_used <= old @snoozes_used + 1
  claim if succeeds { @snoozes_used == old @snoozes_used + 1 }

  due = if @notice is none {
    @deadline_after(policy.warning_days, today)
  } else {
    later_of(@deadline, today)
  }

  @deadline = add_days(due, policy.snooze_days)
  @snoozes_used += 1
}

// A new notice never brings forward a date that has been promised.
fn Progress.deadline_after(self, days: Days, today: Date) -> Date {
  later_of(@deadline, add_days(today, days))
}

fn later_of(promised: Date?, date: Date) -> Date {
  if promised is some(other) and other > date { other } else { date }
}

fn add_days(date: Date, days: Days) -> Date {
  claim succeeds == is_in_calendar(date.day_number() + days)
  claim if succeeds {
    result.day_number() == date.day_number() + days and result > date
  }

  date.plus_days(days) else fail DeadlinePastCalendar {}
}
