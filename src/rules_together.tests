// Rules that meet in one estate, which has a stale off date, a slow server whose disk changes
// hands, and two handovers. The idle period is 1 day, and each notice gives 2 days.
import ./estates { Estate, quiet, used }
import ./helpers { attached, day, hand_over, joined, short_policy }
import ./policy { Idleness, Policy }

fn new_estate() -> Estate {
  server = Idleness { idle_days: 1, thresholds: Map.of_pairs([("cpu", 2.0)]) }
  slow = Idleness { ..server, reading_delay_days: 3 }
  kinds = Map.of_pairs<Text, Idleness>([("server", server), ("slow", slow)])
  policy = Policy {
    ..short_policy(),
    kinds,
    warning_days: 2,
    final_notice_days: 2,
    fallback_owner: "fay",
  }

  var estate = Estate { policy }
  estate.measure("web", 100, [])
  estate.measure("db", 40, [])
  estate.measure("lab", 20, [])
  estate.measure("stale", 8, used(51))
  estate.measure("off", 4, used(51))
  estate.feed.resources[0].kind = "slow"
  for (at, on) in [(3, 40), (4, 51)] {
    estate.feed.resources[at].owner = "dee"
    estate.feed.resources[at].off_since = day(on)
  }

  estate.feed.attachments = [attached("web", "db")]
  estate.feed.staff_changes = [joined("bob"), joined("cy"), joined("dee"), joined("fay")]
  estate
}

// Runs a day on which web, db and lab each have the latest reading that's due.
fn run(edit estate: Estate, today: Int, is_web_used: Bool = false) -> List<Text> {
  estate.feed.usage["web"] = if is_web_used { used(today - 4) } else { quiet([today - 4]) }
  estate.feed.usage["db"] = quiet([today - 1])
  estate.feed.usage["lab"] = quiet([today - 1])
  estate.run(today)
}

test "off dates, delays and handovers work together" {
  var estate = new_estate()
  estate.feed.replies = [hand_over("lab", "ann", "bob")]
  expect run(edit estate, 61) == [
    "warning to ann by day 63: web db",
    "warning to bob by day 63: lab",
    "warning to dee by day 63: off",
    "warned, 2 snoozes: web db",
    "warned, 2 snoozes: lab",
    "unmeasured, 2 snoozes: stale",
    "missing days 60 to 60: stale",
    "warned, 2 snoozes: off",
    "in use 0.00, needed 0.00, at stake 164.00",
  ]
  expect estate.next_stages == [day(66), day(63), none, day(63)]

  estate.feed.resources[2].owner = none
  estate.feed.replies = [hand_over("lab", "bob", "cy")]
  expect run(edit estate, 66) == [
    "final_notice to ann by day 68: web db",
    "warning to cy by day 68: lab",
    "final_notice to dee by day 68: off",
    "stop: web db",
    "stop: off",
    "stopped, 2 snoozes: web db",
    "warned, 2 snoozes: lab",
    "unmeasured, 2 snoozes: stale",
    "missing days 65 to 65: stale",
    "stopped, 2 snoozes: off",
    "in use 0.00, needed 0.00, at stake 164.00",
  ]
  expect estate.next_stages == [day(71), day(68), none, day(68)]

  estate.feed.resources.truncate(4)
  estate.feed.resources[1].owner = "bob"
  estate.feed.resources[2].owner = "ann"
  estate.feed.resources[3].off_since = day(67)
  expect run(edit estate, 69) == [
    "warning to bob by day 71: db",
    "final_notice to cy by day 71: lab",
    "warning to dee by day 71: stale",
    "stop: lab",
    "warned, 2 snoozes: web db",
    "stopped, 2 snoozes: lab",
    "warned, 2 snoozes: stale",
    "in use 0.00, needed 0.00, at stake 168.00",
  ]
  expect estate.next_stages == [day(74), day(71), day(71)]

  estate.feed.resources.truncate(3)
  estate.feed.resources[2].owner = "dee"
  expect run(edit estate, 74) == [
    "final_notice to bob by day 76: db",
    "warning to dee by day 76: lab",
    "stop: db",
    "stopped, 2 snoozes: web db",
    "warned, 2 snoozes: lab",
    "in use 0.00, needed 0.00, at stake 160.00",
  ]
  expect estate.next_stages == [day(79), day(76)]

  expect run(edit estate, 78) == [
    "final_notice to dee by day 80: lab",
    "stop: lab",
    "stopped, 2 snoozes: web db",
    "stopped, 2 snoozes: lab",
    "in use 0.00, needed 0.00, at stake 160.00",
  ]
  expect estate.next_stages == [day(79), day(80)]

  expect run(edit estate, 79, is_web_used: true) == [
    "withdrawal to ann: web",
    "withdrawal to bob: db",
    "start: web",
    "start: db",
    "stopped, 2 snoozes: lab",
    "in use 100.00, needed 40.00, at stake 20.00",
  ]
}
