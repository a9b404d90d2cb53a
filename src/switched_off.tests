// Resources that are off, and so send no readings. The idle period is 3 days unless a test changes
// it.
import json
import time { Date }
import ./estates { Estate, summary }
import ./helpers { attached, day, disk, idle_after, policy_of, quiet, server, used, weekly_policy }

fn lab_off_since(date: Date) -> Estate {
  Estate(weekly_policy(), [server("lab", "ann", 100, off_since: date)])
}

test "the days after off_since are measured for good, but use on one still counts" {
  var estate = Estate(weekly_policy(), [
    server("long-off", "ann", 16, off_since: day(-400)),
    server("off-but-used", "ann", 32, off_since: day(32)),
    server("just-off", "ann", 64, off_since: day(66)),
  ])

  estate.policy.kinds["server"].idle_days = 5
  estate.measure("off-but-used", used(67))
  estate.measure("just-off", quiet([64, 65]))
  expect summary(estate.run(69)) == [
    "warning to ann by day 76: long-off",
    "warned, 2 snoozes: long-off",
    "unmeasured, 2 snoozes: just-off",
    "missing days 66 to 66: just-off",
    "in use 32.00, needed 0.00, at stake 16.00",
  ]

  estate.resource("just-off").off_since = each(none, day(70))
  estate.measure("just-off", quiet([66, 69]))
  expect summary(estate.run(70)) == [
    "warning to ann by day 77: just-off",
    "warned, 2 snoozes: long-off",
    "warned, 2 snoozes: just-off",
    "in use 32.00, needed 0.00, at stake 80.00",
  ]
}

test "a resource that's off gets both notices and a stop" {
  var estate = lab_off_since(day(1))
  expect summary(estate.run(69))[0] == "warning to ann by day 76: lab"
  expect summary(estate.run(76))[..2] == ["final_notice to ann by day 80: lab", "stop: lab"]
  expect summary(estate.run(80))[0] == "delete: lab"
}

test "a resource that's off is only started if we stopped it" {
  var estate = lab_off_since(day(1))
  _ = estate.run(69)
  was_stopped = each(false, true)
  if was_stopped { _ = estate.run(76) }
  estate.measure("lab", used(76))
  lines = summary(estate.run(77))
  expect lines[0] == "withdrawal to ann: lab" and lines.has("start: lab") == was_stopped
}

test "a stopped server that sends no readings is only deleted if the feed says that it's off" {
  kinds = [("server", idle_after(3, delay: 1)), ("disk", idle_after(3))]
  var estate = Estate(
    policy_of(kinds, warning_days: 2, final_notice_days: 2),
    [server("lab", "ann", 100), disk("lab-disk", "ann", 5), server("silent", "ann", 400)],
    [attached("lab", "lab-disk")],
  )

  estate.measure("lab", quiet([65, 66, 67]))
  estate.measure("lab-disk", quiet([66, 67, 68]))
  estate.measure("silent", quiet([65, 66, 67]))
  _ = estate.run(69)
  estate.measure_all([68, 69, 70, 71])
  expect summary(estate.run(72))[1..3] == ["stop: lab lab-disk", "stop: silent"]

  estate.measure_all([72])
  estate.measure("lab-disk", quiet([73, 74]))
  estate.resource("lab").off_since = day(72)
  expect summary(estate.run(75)) == [
    "delete: lab lab-disk",
    "deleting, 2 snoozes: lab lab-disk",
    "unmeasured, 2 snoozes: silent",
    "missing days 73 to 73: silent",
    "in use 0.00, needed 0.00, at stake 105.00",
  ]
}

test "stricter thresholds forget the days off, and then today's off_since is taken in" {
  var estate = lab_off_since(day(1))
  _ = estate.run(69)
  estate.policy.kinds["server"].thresholds["cpu"] = 1.0
  expect summary(estate.run(70))[0] == "warned, 2 snoozes: lab"

  estate.policy.kinds["server"].thresholds["cpu"] = 0.5
  estate.resource("lab").off_since = day(69)
  expect summary(estate.run(71))[..2]
    == ["unmeasured, 2 snoozes: lab", "missing days 68 to 69: lab"]
}

test "a day off isn't measured until it's over" {
  var estate = lab_off_since(day(1))
  _ = estate.run(69)
  estate.resource("lab").off_since = none
  expect summary(estate.run(70))[1] == "missing days 69 to 69: lab"
}

test "centuries off are saved in as many bytes as a week" {
  var recent = lab_off_since(day(61)), ancient = lab_off_since(Date { year: 0, month: 1, day: 1 })
  _ = recent.run(69)
  for today in 69..72 { _ = ancient.run(today) }
  expect json.encode(ancient.tracker).size == json.encode(recent.tracker).size
}

test "a server that was used after its off_since is unmeasured, and one used on that day isn't" {
  var estate = Estate(weekly_policy(), [
    server("stale", "ann", 8, off_since: day(40)),
    server("off", "ann", 4, off_since: day(51)),
  ])

  estate.policy.kinds["server"].idle_days = 1
  estate.measure("stale", used(51))
  estate.measure("off", used(51))
  expect summary(estate.run(61)) == [
    "warning to ann by day 68: off",
    "unmeasured, 2 snoozes: stale",
    "missing days 60 to 60: stale",
    "warned, 2 snoozes: off",
    "in use 0.00, needed 0.00, at stake 4.00",
  ]

  // The use is remembered, until the date is corrected.
  expect summary(estate.run(66))[..2]
    == ["unmeasured, 2 snoozes: stale", "missing days 65 to 65: stale"]
  estate.resource("stale").off_since = day(64)
  expect summary(estate.run(67))[0] == "warning to ann by day 74: stale"
}

test "days that an off_since measured stay so when later use shows it to be stale" {
  var estate = lab_off_since(day(40))
  _ = estate.run(69)
  estate.measure("lab", used(51))
  expect summary(estate.run(70))[0] == "withdrawal to ann: lab"
  expect summary(estate.run(71))[..2]
    == ["unmeasured, 2 snoozes: lab", "missing days 69 to 70: lab"]
}
