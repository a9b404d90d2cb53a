// Days that have no reading. The idle period is 5 days.
import ./estates { Estate, summary }
import ./helpers { attached, day, idle_after, policy_of, quiet, server }
import ./policy { Policy }
import ./usage { Reading }

fn patchy_policy() -> Policy {
  kinds = [("server", idle_after(5)), ("patchy", idle_after(5, max_missing_days: 2))]
  policy_of(kinds, warning_days: 2, final_notice_days: 2)
}

test "too many missing days, or a missing last one, hold a resource until a reading mends that" {
  var estate = Estate(patchy_policy(), [
    server("two-missing", "ann", 1, kind: "patchy"),
    server("three-missing", "ann", 2, kind: "patchy"),
    server("last-missing", "ann", 4, kind: "patchy"),
    server("gap", "ann", 8),
  ])

  estate.measure("two-missing", quiet([64, 66, 68]) + [Reading { date: day(67), metrics: Map() }])
  estate.measure("three-missing", quiet([64, 68]))
  estate.measure("last-missing", quiet([64, 65, 66, 67]))
  estate.measure("gap", quiet([64, 65, 67, 68]))
  expect summary(estate.run(69)) == [
    "warning to ann by day 71: two-missing",
    "warned, 2 snoozes: two-missing",
    "missing days 65 to 65: two-missing",
    "missing days 67 to 67: two-missing",
    "unmeasured, 2 snoozes: three-missing",
    "missing days 65 to 67: three-missing",
    "unmeasured, 2 snoozes: last-missing",
    "missing days 68 to 68: last-missing",
    "unmeasured, 2 snoozes: gap",
    "missing days 66 to 66: gap",
    "in use 0.00, needed 0.00, at stake 1.00",
  ]

  estate.measure_all([69])
  estate.measure("three-missing", quiet([66]))
  estate.measure("gap", quiet([66]))
  expect summary(estate.run(70)) == [
    "warning to ann by day 72: three-missing last-missing gap",
    "warned, 2 snoozes: two-missing",
    "missing days 65 to 65: two-missing",
    "missing days 67 to 67: two-missing",
    "warned, 2 snoozes: three-missing",
    "missing days 65 to 65: three-missing",
    "missing days 67 to 67: three-missing",
    "warned, 2 snoozes: last-missing",
    "missing days 68 to 68: last-missing",
    "warned, 2 snoozes: gap",
    "in use 0.00, needed 0.00, at stake 15.00",
  ]
}

test "each member of a group has its own allowance, and is listed in the feed's order" {
  var estate = Estate(
    patchy_policy(),
    [server("web", "ann", 1, kind: "patchy"), server("disk", "ann", 2, kind: "patchy")],
    [attached("web", "disk")],
  )

  estate.measure("web", quiet([64, 65, 68]))
  estate.measure("disk", quiet([66, 67, 68]))
  expect summary(estate.run(69))[1..4]
    == ["warned, 2 snoozes: web disk", "missing days 66 to 67: web", "missing days 64 to 65: disk"]
}

test "days that stricter thresholds forget count against the allowance" {
  var estate = Estate(patchy_policy(), [server("lab", "ann", 1, kind: "patchy")])
  estate.measure("lab", quiet([64, 65, 66, 67, 68]))
  _ = estate.run(69)
  estate.policy.kinds["patchy"].thresholds["cpu"] = 1.0
  estate.measure("lab", quiet([69, 70]))
  expect summary(estate.run(71))[..2]
    == ["unmeasured, 2 snoozes: lab", "missing days 66 to 68: lab"]
  estate.measure("lab", quiet([71]))
  expect summary(estate.run(72)).has("stop: lab")
}
