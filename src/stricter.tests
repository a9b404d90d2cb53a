// Thresholds that change between runs. The idle period is 3 days.
import ./estates { Estate, summary }
import ./helpers { attached, day, hand_over, joined, policy_of, quiet, server, snooze, used }
import ./policy { Amount, Idleness, Policy }
import ./usage { Reading }

fn limits(cpu: Amount, net: Amount? = none) -> Idleness {
  var thresholds = Map.of_pairs<Text, Amount>([("cpu", cpu)])
  if net is some(amount) { thresholds["net"] = amount }
  Idleness { idle_days: 3, thresholds }
}

fn readings(days: [Int], cpu: Amount = 0.0, net: Amount = 0.0) -> List<Reading> {
  days.map(on => Reading { date: day(on), metrics: Map.of_pairs([("cpu", cpu), ("net", net)]) })
}

fn daily_policy() -> Policy {
  kinds = [
    ("server", limits(10.0)),
    ("proxy", limits(10.0)),
    ("batch", limits(10.0, net: 5.0)),
    ("database", limits(2.0)),
  ]

  policy_of(kinds, warning_days: 1, final_notice_days: 1)
}

fn measure_both_metrics(edit estate: Estate, days: [Int]) {
  for resource in copy estate.feed.resources { estate.measure(resource.id, readings(days)) }
}

// The server reached 8 on day 61, and is due for deletion on day 63.
fn stopped_lab() -> Estate {
  var estate = Estate(daily_policy(), [server("lab", "ann", 300)])
  estate.measure("lab", quiet([58, 59, 60]))
  _ = estate.run(61)
  estate.measure("lab", readings([61], cpu: 8.0))
  expect summary(estate.run(62)).has("stop: lab")
  estate
}

test "a lower figure, a new metric or a stricter kind holds a deletion until it's measured again" {
  var estate = Estate(daily_policy(), [
    server("lowered", "ann", 10),
    server("new-metric", "ann", 20, kind: "proxy"),
    server("loosened", "ann", 40, kind: "batch"),
    server("new-kind", "ann", 80, kind: "batch"),
    server("resent-quiet", "ann", 160),
    server("resent-busy", "ann", 320),
  ])

  estate.measure("lowered", readings([58, 59]) + readings([60], cpu: 8.0))
  estate.measure("new-metric", readings([58, 59]) + readings([60], net: 900.0))
  estate.measure("loosened", readings([58, 59, 60]))
  estate.measure("new-kind", readings([58, 59]) + readings([60], cpu: 8.0))
  estate.measure("resent-quiet", readings([58, 59, 60]))
  estate.measure("resent-busy", readings([58, 59]) + readings([60], cpu: 8.0))
  all = "lowered new-metric loosened new-kind resent-quiet resent-busy"
  expect summary(estate.run(61))[0] == "warning to ann by day 62: {all}"

  measure_both_metrics(edit estate, [61])
  expect summary(estate.run(62))[0] == "final_notice to ann by day 63: {all}"

  estate.policy.kinds["server"] = limits(2.0)
  estate.policy.kinds["proxy"] = limits(20.0, net: 5.0)
  estate.policy.kinds["batch"] = limits(20.0)
  estate.resource("new-kind").kind = "database"
  measure_both_metrics(edit estate, [62])
  estate.measure("resent-quiet", readings([60, 61]))
  estate.measure("resent-busy", readings([60], cpu: 8.0) + readings([61]))
  expect summary(estate.run(63)) == [
    "withdrawal to ann: resent-busy",
    "delete: loosened",
    "delete: resent-quiet",
    "start: resent-busy",
    "unmeasured, 2 snoozes: lowered",
    "missing days 60 to 61: lowered",
    "unmeasured, 2 snoozes: new-metric",
    "missing days 60 to 61: new-metric",
    "deleting, 2 snoozes: loosened",
    "unmeasured, 2 snoozes: new-kind",
    "missing days 60 to 61: new-kind",
    "deleting, 2 snoozes: resent-quiet",
    "in use 320.00, needed 0.00, at stake 200.00",
  ]

  estate.unlist("loosened")
  estate.unlist("resent-quiet")
  measure_both_metrics(edit estate, [63, 64])
  expect summary(estate.run(65)) == [
    "warning to ann by day 66: resent-busy",
    "delete: lowered",
    "delete: new-metric",
    "delete: new-kind",
    "deleting, 2 snoozes: lowered",
    "deleting, 2 snoozes: new-metric",
    "deleting, 2 snoozes: new-kind",
    "warned, 2 snoozes: resent-busy",
    "in use 0.00, needed 0.00, at stake 430.00",
  ]
}

test "thresholds are compared with those of the last run that listed the resource" {
  (on_return, status) = each((2.0, "unmeasured"), (10.0, "warned"))
  var estate = stopped_lab()
  estate.unlist("lab")
  estate.policy.kinds["server"] = limits(2.0)
  _ = estate.run(63)

  estate.policy.kinds["server"] = limits(on_return)
  estate.list(server("lab", "ann", 300))
  estate.measure("lab", quiet([62, 63]))
  expect summary(estate.run(64)).has("{status}, 2 snoozes: lab")
}

test "a threshold that's raised and then put back is stricter" {
  var estate = stopped_lab()
  estate.policy.kinds["server"] = limits(20.0)
  estate.measure("lab", readings([62], cpu: 15.0))
  expect summary(estate.run(63)).has("delete: lab")

  estate.policy.kinds["server"] = limits(10.0)
  estate.measure("lab", quiet([63]))
  expect summary(estate.run(64)) == [
    "unmeasured, 2 snoozes: lab",
    "missing days 61 to 62: lab",
    "in use 0.00, needed 0.00, at stake 0.00",
  ]
}

test "another idle period, or a kind that's no stricter, forgets nothing" {
  var estate = stopped_lab()
  estate.measure("lab", quiet([62]))
  kind = each("server", "proxy")
  estate.resource("lab").kind = kind
  estate.policy.kinds[kind].idle_days = each(2, 3, 5)
  expect summary(estate.run(63)).has("delete: lab")
}

test "stricter thresholds leave a notice, its deadline, a used snooze and a handover standing" {
  var estate = stopped_lab()
  estate.measure("lab", quiet([62]))
  estate.feed.staff_changes = [joined("bob")]
  estate.feed.replies = [snooze("lab", "ann"), hand_over("lab", "ann", "bob")]
  expect summary(estate.run(63))[0] == "warning to bob by day 68: lab"

  estate.policy.kinds["server"] = limits(2.0)
  estate.measure("lab", quiet([63]))
  expect summary(estate.run(64)) == [
    "unmeasured, 1 snoozes: lab",
    "missing days 61 to 62: lab",
    "in use 0.00, needed 0.00, at stake 0.00",
  ]

  estate.measure("lab", quiet([64, 65, 66]))
  expect summary(estate.run(67))
    == ["warned, 1 snoozes: lab", "in use 0.00, needed 0.00, at stake 300.00"]
  estate.measure("lab", quiet([67]))
  expect summary(estate.run(68))[0] == "final_notice to bob by day 69: lab"
}

test "under stricter thresholds, known use still spares a resource and what it needs" {
  var estate = Estate(
    daily_policy(),
    [server("lab", "ann", 300), server("lab-disk", "ann", 40)],
    [attached("lab", "lab-disk")],
  )

  estate.measure("lab", used(60))
  estate.measure("lab-disk", quiet([58, 59, 60]))
  _ = estate.run(61)
  estate.policy.kinds["server"] = limits(2.0)
  expect summary(estate.run(62)) == ["in use 300.00, needed 40.00, at stake 0.00"]
}
