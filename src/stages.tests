import ./helpers { day, short_policy }

// Runs a day for an idle resource that's in a group of its own.
fn Progress.pass(edit self, owner: Person?, today: Int, policy: Policy = short_policy()) -> Step {
  @follow_owner(owner)
  @advance(@readiness(true, owner, 0, day(today)), owner, 0, policy, day(today))
}

fn told(to: Person, kind: NoticeKind, deadline: Int, action: Action? = none) -> Step {
  Step { message: Message { to, kind, deadline: day(deadline) }, action }
}

fn stopped_on_day_4() -> Progress {
  var progress = Progress()
  for today in [1, 4] { _ = progress.pass("ann", today) }
  progress
}

test "each stage begins on its deadline, and not a day before" {
  var progress = Progress()
  expect progress.pass("ann", 1) == told("ann", :warning, 4)
  expect progress.pass("ann", 3) == Step {}
  expect progress.pass("ann", 4) == told("ann", :final_notice, 8, :stop)
  expect progress.pass("ann", 7) == Step {}
  expect progress.pass("ann", 8) == Step { action: :delete }
  expect progress.pass("ann", 9) == Step { action: :delete }
}

test "a late run skips no stage" {
  var progress = Progress()
  _ = progress.pass("ann", 1)
  expect progress.pass("ann", 300) == told("ann", :final_notice, 304, :stop)
}

test "a new owner gets both notices in full, even if the resource was already stopped" {
  var progress = stopped_on_day_4()
  expect progress.pass("bob", 8) == told("bob", :warning, 11)
  expect progress.pass("bob", 11) == told("bob", :final_notice, 15, :stop)
  expect progress.pass("bob", 14) == Step {}
  expect progress.pass("bob", 15) == Step { action: :delete }
}

test "nothing happens while there's no owner, and an owner who returns is warned again" {
  var progress = stopped_on_day_4()
  expect progress.pass(none, 8) == Step {}
  expect progress.pass("ann", 9) == told("ann", :warning, 12)
}

test "a shorter policy doesn't bring forward a promised date" {
  var progress = stopped_on_day_4()
  hasty = Policy { ..short_policy(), warning_days: 1, final_notice_days: 1 }
  expect progress.pass("ann", 5, hasty) == Step {}
  expect progress.pass("bob", 6, hasty) == told("bob", :warning, 8)
}

test "a restart withdraws the notice and starts what was stopped, once" {
  var progress = stopped_on_day_4()
  withdrawal = Message { to: "ann", kind: :withdrawal }
  expect progress.restart() == Step { message: withdrawal, action: :start }
  expect progress.restart() == Step {}
  expect progress == Progress()
}

test "a deadline after the year 9999 is refused" {
  var progress = Progress()
  endless = Policy { ..short_policy(), warning_days: 3_652_425 }
  expect progress.pass("ann", 1, endless) fails DeadlinePastCalendar {}
}
