// Kinds whose readings come late. The idle period is 3 days.
import time { Date }
import ./estates { Estate, quiet, used }
import ./helpers { attached, day, hand_over, joined, number_of, short_policy, snooze }
import ./policy { Delay, Idleness, Policy }

// Only a server's readings are late. Each notice gives 2 days.
fn new_estate(delay: Delay) -> Estate {
  disk = Idleness { idle_days: 3, thresholds: Map.of_pairs([("cpu", 2.0)]) }
  server = Idleness { ..disk, reading_delay_days: delay }
  kinds = Map.of_pairs<Text, Idleness>([("server", server), ("disk", disk)])
  Estate { policy: Policy { ..short_policy(), kinds, warning_days: 2, final_notice_days: 2 } }
}

// Runs a day on which every earlier one has a quiet reading, and returns the report's first line.
fn run_quietly(edit estate: Estate, today: Int) -> Text {
  for resource in estate.feed.resources {
    estate.feed.usage[resource.id] = quiet(List.filled_by(today, on => on))
  }

  estate.run(today)[0]
}

fn lab_with_disk(delay: Delay) -> Estate {
  var estate = new_estate(delay)
  estate.measure("lab", 100, [])
  estate.measure("disk", 5, [])
  estate.feed.resources[1].kind = "disk"
  estate.feed.attachments = [attached("lab", "disk")]
  estate
}

test "a stop waits for the readings of the days before its deadline" {
  var estate = new_estate(1)
  estate.measure("edge", 10, used(65) + quiet([66, 67]))
  estate.measure("lab", 100, quiet([65, 66, 67]))
  estate.measure("lab-disk", 5, quiet([66, 67, 68]))
  estate.measure("rescued", 200, quiet([65, 66, 67]))
  estate.measure("silent", 400, quiet([65, 66, 67]))
  estate.feed.resources[2].kind = "disk"
  estate.feed.attachments = [attached("lab", "lab-disk")]
  expect estate.run(69) == [
    "warning to ann by day 71: lab lab-disk rescued silent",
    "warned, 2 snoozes: lab lab-disk",
    "warned, 2 snoozes: rescued",
    "warned, 2 snoozes: silent",
    "in use 10.00, needed 0.00, at stake 705.00",
  ]
  expect estate.next_stages == [day(72), day(72), day(72)]

  for resource in estate.feed.resources { estate.feed.usage[resource.id] = quiet([68, 69]) }
  estate.feed.usage["lab-disk"] = quiet([69, 70])
  expect estate.run(71) == [
    "warning to ann by day 73: edge",
    "warned, 2 snoozes: edge",
    "warned, 2 snoozes: lab lab-disk",
    "warned, 2 snoozes: rescued",
    "warned, 2 snoozes: silent",
    "in use 0.00, needed 0.00, at stake 715.00",
  ]
  expect estate.next_stages == [day(74), day(72), day(72), day(72)]

  for resource in estate.feed.resources { estate.feed.usage[resource.id] = quiet([70]) }
  estate.feed.usage["lab-disk"] = quiet([71])
  estate.feed.usage["rescued"] = used(70)
  expect estate.run(72) == [
    "final_notice to ann by day 74: lab lab-disk silent",
    "withdrawal to ann: rescued",
    "stop: lab lab-disk",
    "stop: silent",
    "warned, 2 snoozes: edge",
    "stopped, 2 snoozes: lab lab-disk",
    "stopped, 2 snoozes: silent",
    "in use 200.00, needed 0.00, at stake 515.00",
  ]
  expect estate.next_stages == [day(74), day(75), day(75)]
}

test "each stage comes on its deadline plus the delay, with no notice in between" {
  delay: Delay = each(1, 2, 30)
  var estate = lab_with_disk(delay)
  _ = run_quietly(edit estate, 69)
  stop = 71 + delay
  deletion = stop + 2 + delay
  for today in 70..stop {
    expect run_quietly(edit estate, today) == "warned, 2 snoozes: lab disk"
  }

  expect run_quietly(edit estate, stop) == "final_notice to ann by day {stop + 2}: lab disk"
  for today in stop + 1..deletion {
    expect run_quietly(edit estate, today) == "stopped, 2 snoozes: lab disk"
  }

  expect run_quietly(edit estate, deletion) == "delete: lab disk"
}

test "use on the eve of either deadline rescues a group, if its reading comes within the delay" {
  var estate = lab_with_disk(3)
  notified_on = each(69, 74)
  deadline = notified_on + 2
  for today in 69..deadline + 3 { _ = run_quietly(edit estate, today) }
  estate.feed.usage["lab"] = used(deadline - 1)
  starts: List<Text> = if notified_on == 74 { ["start: lab", "start: disk"] } else { [] }
  expect estate.run(deadline + 3)
    == ["withdrawal to ann: lab disk"] + starts + ["in use 100.00, needed 5.00, at stake 0.00"]
}

test "a disk with a later deadline waits for the readings of the server that needs it" {
  var estate = lab_with_disk(3)
  for today in [61, 66] { _ = run_quietly(edit estate, today) }
  estate.feed.staff_changes = [joined("bob")]
  estate.feed.resources[1].owner = "bob"
  expect run_quietly(edit estate, 69) == "warning to bob by day 71: disk"
  for today in 70..74 {
    expect run_quietly(edit estate, today) == "warned, 2 snoozes: lab disk"
    expect estate.next_stages == [day(74)]
  }

  expect run_quietly(edit estate, 74) == "final_notice to bob by day 76: disk"
  for today in 75..79 {
    expect run_quietly(edit estate, today) == "stopped, 2 snoozes: lab disk"
    expect estate.next_stages == [day(79)]
  }

  estate.feed.usage["lab"] = used(75)
  expect estate.run(79) == [
    "withdrawal to ann: lab",
    "withdrawal to bob: disk",
    "start: lab",
    "start: disk",
    "in use 100.00, needed 5.00, at stake 0.00",
  ]
}

test "a snooze after the deadline counts from its own day, and the delay follows it" {
  var estate = lab_with_disk(3)
  _ = run_quietly(edit estate, 69)
  estate.feed.replies = [snooze("lab", "ann")]
  expect run_quietly(edit estate, 72) == "warned, 1 snoozes: lab disk"
  expect estate.next_stages == [day(72 + 5 + 3)]
}

test "the wait goes by today's delay, and not by the one when the notice was given" {
  var estate = lab_with_disk(each(0, 5))
  _ = run_quietly(edit estate, 69)
  estate.policy.kinds["server"].reading_delay_days = 1
  expect run_quietly(edit estate, 71) == "warned, 2 snoozes: lab disk"
  expect run_quietly(edit estate, 72) == "final_notice to ann by day 74: lab disk"
}

test "the next stage adds the group's longest delay to its latest deadline" {
  var estate = lab_with_disk(3)
  _ = run_quietly(edit estate, 69)
  estate.feed.staff_changes = [joined("bob")]
  estate.feed.replies = [hand_over("disk", "ann", "bob")]
  expect run_quietly(edit estate, 70) == "warning to bob by day 72: disk"
  expect estate.next_stages == [day(72 + 3)]
}

test "a group has no next stage if a member's delay takes it past the calendar" {
  last_day = number_of(Date { year: 9999, month: 12, day: 31 })
  var estate = lab_with_disk(1)
  estate.policy.warning_days = last_day - 69
  expect run_quietly(edit estate, 69) == "warning to ann by day {last_day}: lab disk"
  expect estate.next_stages == [none]
}
