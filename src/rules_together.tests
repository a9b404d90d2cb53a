// Rules that meet in one estate, which has a stale off date, a slow server whose disk changes
// hands, and two handovers. The idle period is 1 day, and each notice gives 2 days.
import ./estates { Estate, next_stages, summary }
import ./helpers { attached, day, hand_over, idle_after, policy_of, quiet, server, used }
import ./report { Report }

// Runs a day on which web, db and lab each have the latest reading that's due.
fn run_measured(edit estate: Estate, today: Int, is_web_used: Bool = false) -> Report {
  estate.measure("web", if is_web_used { used(today - 4) } else { quiet([today - 4]) })
  estate.measure("db", quiet([today - 1]))
  estate.measure("lab", quiet([today - 1]))
  estate.run(today)
}

test "off dates, delays and handovers work together" {
  kinds = [("server", idle_after(1)), ("slow", idle_after(1, delay: 3))]
  var estate = Estate(
    policy_of(kinds, warning_days: 2, final_notice_days: 2),
    [
      server("web", "ann", 100, kind: "slow"),
      server("db", "ann", 40),
      server("lab", "ann", 20),
      server("stale", "dee", 8, off_since: day(40)),
      server("off", "dee", 4, off_since: day(51)),
    ],
    [attached("web", "db")],
    staff: ["ann", "bob", "cy", "dee", "fay"],
  )

  estate.policy.fallback_owner = "fay"
  estate.measure("stale", used(51))
  estate.measure("off", used(51))
  estate.feed.replies = [hand_over("lab", "ann", "bob")]
  var report = run_measured(edit estate, 61)
  expect summary(report) == [
    "warning to ann by day 63: web db",
    "warning to bob by day 63: lab",
    "warning to dee by day 63: off",
    "warned, 2 snoozes: web db",
    "warned, 2 snoozes: lab",
    "unmeasured, 2 snoozes: stale",
    "missing days 60 to 60: stale",
    "warned, 2 snoozes: off",
    "in use 0.00, needed 0.00, at stake 164.00",
  ]
  expect next_stages(report) == [66, 63, none, 63]

  estate.resource("lab").owner = none
  estate.feed.replies = [hand_over("lab", "bob", "cy")]
  report = run_measured(edit estate, 66)
  expect summary(report) == [
    "final_notice to ann by day 68: web db",
    "warning to cy by day 68: lab",
    "final_notice to dee by day 68: off",
    "stop: web db",
    "stop: off",
    "stopped, 2 snoozes: web db",
    "warned, 2 snoozes: lab",
    "unmeasured, 2 snoozes: stale",
    "missing days 65 to 65: stale",
    "stopped, 2 snoozes: off",
    "in use 0.00, needed 0.00, at stake 164.00",
  ]
  expect next_stages(report) == [71, 68, none, 68]

  estate.unlist("off")
  estate.resource("db").owner = "bob"
  estate.resource("lab").owner = "ann"
  estate.resource("stale").off_since = day(67)
  report = run_measured(edit estate, 69)
  expect summary(report) == [
    "warning to bob by day 71: db",
    "final_notice to cy by day 71: lab",
    "warning to dee by day 71: stale",
    "stop: lab",
    "warned, 2 snoozes: web db",
    "stopped, 2 snoozes: lab",
    "warned, 2 snoozes: stale",
    "in use 0.00, needed 0.00, at stake 168.00",
  ]
  expect next_stages(report) == [74, 71, 71]

  estate.unlist("stale")
  estate.resource("lab").owner = "dee"
  report = run_measured(edit estate, 74)
  expect summary(report) == [
    "final_notice to bob by day 76: db",
    "warning to dee by day 76: lab",
    "stop: db",
    "stopped, 2 snoozes: web db",
    "warned, 2 snoozes: lab",
    "in use 0.00, needed 0.00, at stake 160.00",
  ]
  expect next_stages(report) == [79, 76]

  report = run_measured(edit estate, 78)
  expect summary(report) == [
    "final_notice to dee by day 80: lab",
    "stop: lab",
    "stopped, 2 snoozes: web db",
    "stopped, 2 snoozes: lab",
    "in use 0.00, needed 0.00, at stake 160.00",
  ]
  expect next_stages(report) == [79, 80]

  report = run_measured(edit estate, 79, is_web_used: true)
  expect summary(report) == [
    "withdrawal to ann: web",
    "withdrawal to bob: db",
    "start: web",
    "start: db",
    "stopped, 2 snoozes: lab",
    "in use 100.00, needed 40.00, at stake 20.00",
  ]
}
