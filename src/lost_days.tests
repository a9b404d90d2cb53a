// Days that have no reading. The idle period is 5 days.
import ./estates { Estate, quiet }
import ./helpers { attached, day, short_policy }
import ./policy { Idleness, Policy }
import ./usage { Reading }

// A server may have no missing days, and a patchy resource two.
fn new_estate() -> Estate {
  plain = Idleness { idle_days: 5, thresholds: Map.of_pairs([("cpu", 2.0)]) }
  patchy = Idleness { ..plain, max_missing_days: 2 }
  kinds = Map.of_pairs<Text, Idleness>([("server", plain), ("patchy", patchy)])
  Estate { policy: Policy { ..short_policy(), kinds, warning_days: 2, final_notice_days: 2 } }
}

test "too many missing days, or a missing last one, hold a resource until a reading mends that" {
  var estate = new_estate()
  estate.measure(
    "two-missing",
    1,
    quiet([64, 66, 68]) + [Reading { date: day(67), metrics: Map() }],
  )
  estate.measure("three-missing", 2, quiet([64, 68]))
  estate.measure("last-missing", 4, quiet([64, 65, 66, 67]))
  for edit resource in estate.feed.resources { resource.kind = "patchy" }
  estate.measure("gap", 8, quiet([64, 65, 67, 68]))
  expect estate.run(69) == [
    "warning to ann by day 71: two-missing",
    "warned, 2 snoozes: two-missing",
    "missing days 65 to 65: two-missing",
    "missing days 67 to 67: two-missing",
    "unmeasured, 2 snoozes: three-missing",
    "missing days 65 to 67: three-missing",
    "unmeasured, 2 snoozes: last-missing",
    "missing days 68 to 68: last-missing",
    "unmeasured, 2 snoozes: gap",
    "missing days 66 to 66: gap",
    "in use 0.00, needed 0.00, at stake 1.00",
  ]

  for resource in estate.feed.resources { estate.feed.usage[resource.id] = quiet([69]) }
  estate.feed.usage["three-missing"] += quiet([66])
  estate.feed.usage["gap"] += quiet([66])
  expect estate.run(70) == [
    "warning to ann by day 72: three-missing last-missing gap",
    "warned, 2 snoozes: two-missing",
    "missing days 65 to 65: two-missing",
    "missing days 67 to 67: two-missing",
    "warned, 2 snoozes: three-missing",
    "missing days 65 to 65: three-missing",
    "missing days 67 to 67: three-missing",
    "warned, 2 snoozes: last-missing",
    "missing days 68 to 68: last-missing",
    "warned, 2 snoozes: gap",
    "in use 0.00, needed 0.00, at stake 15.00",
  ]
}

test "each member of a group has its own allowance, and is listed in the feed's order" {
  var estate = new_estate()
  estate.measure("web", 1, quiet([64, 65, 68]))
  estate.measure("disk", 2, quiet([66, 67, 68]))
  for edit resource in estate.feed.resources { resource.kind = "patchy" }
  estate.feed.attachments = [attached("web", "disk")]
  expect estate.run(69)[1..4]
    == ["warned, 2 snoozes: web disk", "missing days 66 to 67: web", "missing days 64 to 65: disk"]
}

test "days that stricter thresholds forget count against the allowance" {
  var estate = new_estate()
  estate.measure("lab", 1, quiet([64, 65, 66, 67, 68]))
  estate.feed.resources[0].kind = "patchy"
  _ = estate.run(69)
  estate.policy.kinds["patchy"].thresholds["cpu"] = 1.0
  estate.feed.usage["lab"] = quiet([69, 70])
  expect estate.run(71)[..2] == ["unmeasured, 2 snoozes: lab", "missing days 66 to 68: lab"]
  estate.feed.usage["lab"] = quiet([71])
  expect estate.run(72).has("stop: lab")
}
