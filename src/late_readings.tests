// Kinds whose readings come late. The idle period is 3 days.
import time { Date }
import ./estates { Estate, next_stages, summary }
import ./helpers {
  attached, disk, hand_over, idle_after, joined, number_of, policy_of, quiet, server, snooze, used,
}
import ./policy { Delay, Policy }
import ./report { Report }

// Only a server's readings are late.
fn policy_with(delay: Delay) -> Policy {
  kinds = [("server", idle_after(3, delay)), ("disk", idle_after(3))]
  policy_of(kinds, warning_days: 2, final_notice_days: 2)
}

fn lab_with_disk(delay: Delay) -> Estate {
  resources = [server("lab", "ann", 100), disk("disk", "ann", 5)]
  Estate(policy_with(delay), resources, [attached("lab", "disk")])
}

// Runs a day on which every earlier one has a quiet reading.
fn run_quietly(edit estate: Estate, today: Int) -> Report {
  estate.measure_all(List.filled_by(today, on => on))
  estate.run(today)
}

test "a stop waits for the readings of the days before its deadline" {
  var estate = Estate(
    policy_with(1),
    [
      server("edge", "ann", 10),
      server("lab", "ann", 100),
      disk("lab-disk", "ann", 5),
      server("rescued", "ann", 200),
      server("silent", "ann", 400),
    ],
    [attached("lab", "lab-disk")],
  )

  estate.measure("edge", used(65) + quiet([66, 67]))
  estate.measure("lab", quiet([65, 66, 67]))
  estate.measure("lab-disk", quiet([66, 67, 68]))
  estate.measure("rescued", quiet([65, 66, 67]))
  estate.measure("silent", quiet([65, 66, 67]))
  var report = estate.run(69)
  expect summary(report) == [
    "warning to ann by day 71: lab lab-disk rescued silent",
    "warned, 2 snoozes: lab lab-disk",
    "warned, 2 snoozes: rescued",
    "warned, 2 snoozes: silent",
    "in use 10.00, needed 0.00, at stake 705.00",
  ]
  expect next_stages(report) == [72, 72, 72]

  estate.measure_all([68, 69], except: ["lab-disk"])
  estate.measure("lab-disk", quiet([69, 70]))
  report = estate.run(71)
  expect summary(report) == [
    "warning to ann by day 73: edge",
    "warned, 2 snoozes: edge",
    "warned, 2 snoozes: lab lab-disk",
    "warned, 2 snoozes: rescued",
    "warned, 2 snoozes: silent",
    "in use 0.00, needed 0.00, at stake 715.00",
  ]
  expect next_stages(report) == [74, 72, 72, 72]

  estate.measure_all([70], busy: ["rescued"], except: ["lab-disk"])
  estate.measure("lab-disk", quiet([71]))
  report = estate.run(72)
  expect summary(report) == [
    "final_notice to ann by day 74: lab lab-disk silent",
    "withdrawal to ann: rescued",
    "stop: lab lab-disk",
    "stop: silent",
    "warned, 2 snoozes: edge",
    "stopped, 2 snoozes: lab lab-disk",
    "stopped, 2 snoozes: silent",
    "in use 200.00, needed 0.00, at stake 515.00",
  ]
  expect next_stages(report) == [74, 75, 75]
}

test "each stage comes on its deadline plus the delay, with no notice in between" {
  delay: Delay = each(1, 2, 30)
  var estate = lab_with_disk(delay)
  _ = run_quietly(edit estate, 69)
  stop = 71 + delay
  deletion = stop + 2 + delay
  for today in 70..stop {
    expect summary(run_quietly(edit estate, today))[0] == "warned, 2 snoozes: lab disk"
  }

  expect summary(run_quietly(edit estate, stop))[0]
    == "final_notice to ann by day {stop + 2}: lab disk"
  for today in stop + 1..deletion {
    expect summary(run_quietly(edit estate, today))[0] == "stopped, 2 snoozes: lab disk"
  }

  expect summary(run_quietly(edit estate, deletion))[0] == "delete: lab disk"
}

test "use on the eve of either deadline rescues a group, if its reading comes within the delay" {
  var estate = lab_with_disk(3)
  notified_on = each(69, 74)
  deadline = notified_on + 2
  for today in 69..deadline + 3 { _ = run_quietly(edit estate, today) }
  estate.measure("lab", used(deadline - 1))
  starts: List<Text> = if notified_on == 74 { ["start: lab", "start: disk"] } else { [] }
  expect summary(estate.run(deadline + 3))
    == ["withdrawal to ann: lab disk"] + starts + ["in use 100.00, needed 5.00, at stake 0.00"]
}

test "a disk with a later deadline waits for the readings of the server that needs it" {
  var estate = lab_with_disk(3)
  for today in [61, 66] { _ = run_quietly(edit estate, today) }
  estate.feed.staff_changes = [joined("bob")]
  estate.resource("disk").owner = "bob"
  expect summary(run_quietly(edit estate, 69))[0] == "warning to bob by day 71: disk"
  for today in 70..74 {
    report = run_quietly(edit estate, today)
    expect summary(report)[0] == "warned, 2 snoozes: lab disk"
    expect next_stages(report) == [74]
  }

  expect summary(run_quietly(edit estate, 74))[0] == "final_notice to bob by day 76: disk"
  for today in 75..79 {
    report = run_quietly(edit estate, today)
    expect summary(report)[0] == "stopped, 2 snoozes: lab disk"
    expect next_stages(report) == [79]
  }

  estate.measure("lab", used(75))
  expect summary(estate.run(79)) == [
    "withdrawal to ann: lab",
    "withdrawal to bob: disk",
    "start: lab",
    "start: disk",
    "in use 100.00, needed 5.00, at stake 0.00",
  ]
}

test "a snooze after the deadline counts from its own day, and the delay follows it" {
  var estate = lab_with_disk(3)
  _ = run_quietly(edit estate, 69)
  estate.feed.replies = [snooze("lab", "ann")]
  report = run_quietly(edit estate, 72)
  expect summary(report)[0] == "warned, 1 snoozes: lab disk"
  expect next_stages(report) == [72 + 5 + 3]
}

test "the wait goes by today's delay, and not by the one when the notice was given" {
  var estate = lab_with_disk(each(0, 5))
  _ = run_quietly(edit estate, 69)
  estate.policy.kinds["server"].reading_delay_days = 1
  expect summary(run_quietly(edit estate, 71))[0] == "warned, 2 snoozes: lab disk"
  expect summary(run_quietly(edit estate, 72))[0] == "final_notice to ann by day 74: lab disk"
}

test "the next stage adds the group's longest delay to its latest deadline" {
  var estate = lab_with_disk(3)
  _ = run_quietly(edit estate, 69)
  estate.feed.staff_changes = [joined("bob")]
  estate.feed.replies = [hand_over("disk", "ann", "bob")]
  report = run_quietly(edit estate, 70)
  expect summary(report)[0] == "warning to bob by day 72: disk"
  expect next_stages(report) == [72 + 3]
}

test "a group has no next stage if a member's delay takes it past the calendar" {
  last_day = number_of(Date { year: 9999, month: 12, day: 31 })
  var estate = lab_with_disk(1)
  estate.policy.warning_days = last_day - 69
  report = run_quietly(edit estate, 69)
  expect summary(report)[0] == "warning to ann by day {last_day}: lab disk"
  expect next_stages(report) == [none]
}
