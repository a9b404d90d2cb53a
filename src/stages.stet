// One resource's way through warning, stopping and deletion. Each resource says how far it's ready
// to go, and its group then goes as far as its least ready member.
import json { Json }
import time { Date }
import ./policy { Days, Policy }
import ./staff { Person }

// In order of how far they go.
pub type Readiness = unmeasured | unowned | wait | stop | delete

pub type Action = start | stop | delete
pub type NoticeKind = warning | final_notice | withdrawal

// The next stage doesn't begin before the deadline. A withdrawal has none.
pub data Message { to: Person, kind: NoticeKind, deadline: Date? = none }

// What's due today for one resource.
pub data Step { message: Message? = none, action: Action? = none }

pub data DeadlinePastCalendar {}

pub DeadlinePastCalendar is Shown {
  fn text(self) -> LogLine { "a deadline would fall after the year 9999" }
}

// The latest notice that the current owner was sent.
pub data Notice { to: Person, is_final: Bool }

// The snoozes and the deadline belong to the resource, so a change of owner leaves them alone.
pub type Progress {
  pub readonly notice: Notice? = none,
  pub readonly deadline: Date? = none,
  pub readonly is_stopped: Bool = false,
  pub readonly snoozes_used: Size = 0,
}

pub Progress is Json

pub fn Progress.new() -> Progress { Progress {} }

// A notice only counts for the person that it was sent to.
pub fn Progress.follow_owner(edit self, owner: Person?) {
  if @notice is some(notice) and owner != notice.to { @notice = none }
}

// For a resource that's in use, or needed by one that is.
pub fn Progress.restart(edit self) -> Step {
  step = Step {
    message: @notice.map(notice => Message { to: notice.to, kind: :withdrawal }),
    action: if @is_stopped { :start } else { none },
  }

  self = Progress {}
  step
}

pub fn Progress.readiness(self, is_idle: Bool, owner: Person?, today: Date) -> Readiness {
  if not is_idle { return :unmeasured }
  person = owner else return :unowned
  notice = @notice else return :wait
  if notice.to != person { return :wait }

  is_due = @deadline is some(deadline) and deadline <= today
  match (notice.is_final, is_due) {
    (false, false) => :wait
    (false, true) | (true, false) => :stop
    (true, true) => :delete
  }
}

// Takes at most one step, and only as far as the resource's whole group is ready to go.
pub fn Progress.advance(
  edit self,
  group: Readiness,
  owner: Person?,
  policy: Policy,
  today: Date,
) -> Step {
  if group is :unmeasured | :unowned { return Step {} }

  to = owner else panic("a group with an unowned member is unowned")
  notice = @notice else {
    @deadline = @deadline_after(policy.warning_days, today)
    @notice = Notice { to, is_final: false }
    return Step { message: Message { to, kind: :warning, deadline: @deadline } }
  }

  if group is :stop and not notice.is_final {
    @deadline = @deadline_after(policy.final_notice_days, today)
    @notice = Notice { to, is_final: true }
    @is_stopped = true
    return Step { message: Message { to, kind: :final_notice, deadline: @deadline }, action: :stop }
  }

  Step { action: if group is :delete { :delete } else { none } }
}

// Puts off the next stage. A member of the group that's still to be warned gets the time on top of
// its warning, or else the group would pay for a snooze and gain nothing.
pub fn Progress.snooze(edit self, policy: Policy, today: Date) {
  due = if @notice is none {
    @deadline_after(policy.warning_days, today)
  } else {
    later_of(@deadline, today)
  }

  @deadline = add_days(due, policy.snooze_days)
  @snoozes_used += 1
}

// A new notice never brings forward a date that has been promised.
fn Progress.deadline_after(self, days: Days, today: Date) -> Date {
  later_of(@deadline, add_days(today, days))
}

fn later_of(promised: Date?, date: Date) -> Date {
  if promised is some(other) and other > date { other } else { date }
}

fn add_days(date: Date, days: Days) -> Date {
  date.plus_days(days) else fail DeadlinePastCalendar {}
}
