import ./feed { Attachment }
import ./helpers {
  attached, cpu_reading, day, hand_over, joined, left, server, short_policy, snooze,
}
import ./staff { NeverJoined }

// Runs a tracker one day at a time, starting on day 1. News in `feed` is cleared after each run.
data Company { tracker: Tracker, feed: Feed, today: Int = 0 }

fn Company.new(resources: [Resource], attachments: [Attachment] = []) -> Company {
  staff_changes = [joined("ann", "meg"), joined("bob", "meg"), joined("meg")]
  Company { tracker: Tracker(), feed: Feed { resources, attachments, staff_changes } }
}

// Runs the next day with a reading of yesterday, and lists what's due as "DAY RESOURCE WHAT".
fn Company.next(edit self, busy: [ResourceId] = [], unmeasured: [ResourceId] = []) -> List<Text> {
  @today += 1
  for resource in @feed.resources {
    if unmeasured.has(resource.id) { continue }
    @feed.usage.get_or_insert(resource.id, []).push(cpu_reading(@today - 1, busy.has(resource.id)))
  }

  decisions = @tracker.run(short_policy(), @feed, day(@today))
  @feed = Feed { resources: @feed.resources, attachments: @feed.attachments }
  var due = List<Text>()
  for answer in decisions.answers {
    if answer.refused is some(reason) { due.push("{@today} refused {reason.name}") }
  }

  for outcome in decisions.outcomes {
    prefix = "{@today} {outcome.resource.id}"
    if outcome.step.message is some(message) {
      due.push("{prefix} {message.kind.name} {message.to}")
    }

    if outcome.step.action is some(action) { due.push("{prefix} {action.name}") }
  }

  due
}

fn Company.through(edit self, last_day: Int, busy: [ResourceId] = []) -> Text {
  var due = List<Text>()
  while @today < last_day { due.append(@next(busy)) }
  due.join(", ")
}

test "an idle resource is warned, stopped, and proposed for deletion until it's gone" {
  var company = Company([server("a")])
  expect company.through(10)
    == "2 a warning ann, 5 a final_notice ann, 5 a stop, 9 a delete, 10 a delete"
  company.feed.resources.clear()
  expect company.through(12) == ""
}

test "what an active resource needs is spared, while an idle one that shares it goes" {
  var company = Company(
    [server("web"), server("disk"), server("backup"), server("stale")],
    [attached("web", "disk"), attached("disk", "backup"), attached("stale", "disk")],
  )
  expect company.through(9, busy: ["web"])
    == "2 stale warning ann, 5 stale final_notice ann, 5 stale stop, 9 stale delete"
}

test "real use on the last day restarts the process, also for what the resource needs" {
  var company = Company([server("a"), server("b")], [attached("a", "b")])
  _ = company.through(8)
  expect company.through(9, busy: ["a"])
    == "9 a withdrawal ann, 9 a start, 9 b withdrawal ann, 9 b start"
  expect company.through(13) == "11 a warning ann, 11 b warning ann"
}

test "attaching an active resource rescues one that's due for deletion" {
  var company = Company([server("web"), server("disk")])
  _ = company.through(9, busy: ["web"])
  company.feed.attachments.push(attached("web", "disk"))
  expect company.through(20, busy: ["web"]) == "10 disk withdrawal ann, 10 disk start"
}

test "when an owner leaves, the group waits until their manager has had full notice" {
  var company = Company([server("a"), server("b", "bob")], [attached("a", "b")])
  _ = company.through(8)
  company.feed.staff_changes.push(left("ann"))
  expect company.through(16)
    == "9 a warning meg, 12 a final_notice meg, 12 a stop, 16 a delete, 16 b delete"
}

test "a group with a member that nobody answers for stays where it is" {
  var company = Company([server("a"), server("b", none)], [attached("a", "b")])
  expect company.through(20) == ""
}

test "a missing reading holds the group until it arrives" {
  var company = Company([server("a"), server("b")], [attached("a", "b")])
  _ = company.through(8)
  expect company.next(unmeasured: ["a"]).is_empty()
  company.feed.usage["a"] = [cpu_reading(8, false)]
  expect company.through(10) == "10 a delete, 10 b delete"
}

test "a resource that drops out of the feed needs fresh notice when it's back" {
  var company = Company([server("a")])
  _ = company.through(7)
  company.feed.resources.clear()
  _ = company.through(8)
  company.feed.resources.push(server("a"))
  expect company.through(12) == "10 a warning ann"
}

test "a run that's refused changes nothing" {
  var company = Company([server("a")])
  _ = company.through(4)
  was = copy company.tracker
  expect company.tracker.run(short_policy(), company.feed, day(each(3, 4))) fails NotAfterLastRun {
    last_run: day(4),
  }

  company.feed.staff_changes = [left("ann"), left("anne")]
  expect company.next() fails NeverJoined { person: "anne" }
  expect company.tracker == was
}

test "a deadline can be the calendar's last day, and only a granted snooze takes it past that" {
  var company = Company([server("a")])
  _ = company.through(1)
  last_day = Date { year: 9999, month: 12, day: 31 }
  patient = Policy { ..short_policy(), warning_days: time.days_between(day(2), last_day) }
  company.feed.usage["a"] = [cpu_reading(1, false)]
  expect company.tracker.run(patient, company.feed, day(2)).outcomes[0].progress.deadline
    == last_day

  company.today = 2
  company.feed.replies = [snooze("a", "bob")]
  expect company.through(3) == "3 refused not_the_owner"
  company.feed.replies = [snooze("a", "ann")]
  expect company.next() fails DeadlinePastCalendar {}
}

test "a snooze puts off the next stage for the whole group" {
  var company = Company([server("a"), server("b", "bob")], [attached("a", "b")])
  _ = company.through(2)
  company.feed.replies = [snooze("b", "bob")]
  expect company.through(10) == "10 a final_notice ann, 10 a stop, 10 b final_notice bob, 10 b stop"
  company.feed.replies = [snooze("a", "ann")]
  expect company.through(19) == "19 a delete, 19 b delete"
}

test "a snooze still counts once deletion has been proposed" {
  var company = Company([server("a")])
  _ = company.through(11)
  company.feed.replies = [snooze("a", "ann")]
  expect company.through(17) == "17 a delete"
}

test "only the owner of a resource that has a notice can snooze it" {
  var company = Company([server("a")])
  company.feed.replies = [snooze("a", "ann"), snooze("a", "bob"), snooze("b", "ann")]
  expect company.through(2)
    == "1 refused nothing_to_snooze, 1 refused not_the_owner, 1 refused unknown_resource, "
      + "2 a warning ann"
  company.feed.replies = [snooze("a", "ann")]
  expect company.through(3, busy: ["a"]) == "3 refused nothing_to_snooze, 3 a withdrawal ann"
}

// Both snoozes are used on day 3, so a and b are to be stopped on day 15.
fn out_of_snoozes() -> Company {
  var company = Company([server("a"), server("b")], [attached("a", "b")])
  _ = company.through(2)
  company.feed.replies = [snooze("a", "ann"), snooze("a", "ann"), snooze("a", "ann")]
  expect company.through(3) == "3 refused no_snoozes_left"
  company
}

test "a new owner gets the time that was granted, but no new snoozes" {
  var company = out_of_snoozes()
  company.feed.resources[0].owner = "bob"
  expect company.through(4) == "4 a warning bob"
  company.feed.replies = [snooze("a", "bob")]
  expect company.through(14) == "5 refused no_snoozes_left"
}

test "splitting a group or adding to it earns no snoozes" {
  var company = out_of_snoozes()
  company.feed.resources.push(server("c"))
  company.feed.attachments = [attached("c", "a")]
  expect company.through(5) == "5 c warning ann"
  company.feed.replies = [snooze("b", "ann"), snooze("c", "ann")]
  expect company.through(6) == "6 refused no_snoozes_left, 6 refused no_snoozes_left"
}

test "dropping out of the feed earns no snoozes" {
  var company = out_of_snoozes()
  company.feed = Feed { resources: [], attachments: [] }
  _ = company.through(4)
  company.feed.resources.push(server("a"))
  expect company.through(6) == "6 a warning ann"
  company.feed.replies = [snooze("a", "ann")]
  expect company.through(7) == "7 refused no_snoozes_left"
}

test "real use refills the allowance" {
  var company = out_of_snoozes()
  _ = company.through(4, busy: ["a"])
  expect company.through(6) == "6 a warning ann, 6 b warning ann"
  company.feed.replies = [snooze("a", "ann")]
  expect company.through(13) == ""
}

test "a handover stands until the feed names another owner" {
  var company = Company([server("a")])
  _ = company.through(8)
  company.feed.replies = [hand_over("a", "ann", "bob")]
  expect company.through(12) == "9 a warning bob, 12 a final_notice bob, 12 a stop"
  company.feed.resources[0].owner = "meg"
  expect company.through(13) == "13 a warning meg"
  company.feed.resources[0].owner = "ann"
  expect company.through(14) == "14 a warning ann"
}

test "a handover outlasts feeds that name no owner" {
  var company = Company([server("a")])
  _ = company.through(2)
  company.feed.replies = [hand_over("a", "ann", "bob")]
  expect company.through(3) == "3 a warning bob"
  company.feed.resources[0].owner = none
  expect company.through(6) == "6 a final_notice bob, 6 a stop"
  company.feed.resources[0].owner = "ann"
  expect company.through(10) == "10 a delete"
}

test "a handover on a day with no named owner ends when the one that it replaces would have" {
  var company = Company([server("a")])
  company.feed.staff_changes.push(joined("cy"))
  company.feed.replies = [hand_over("a", "ann", "bob")]
  expect company.through(2) == "2 a warning bob"
  company.feed.resources[0].owner = none
  company.feed.replies = [hand_over("a", "bob", "cy")]
  expect company.through(3) == "3 a warning cy"
  company.feed.resources[0].owner = "ann"
  expect company.through(6) == "6 a final_notice cy, 6 a stop"
  company.feed.resources[0].owner = "meg"
  expect company.through(7) == "7 a warning meg"
}

test "only the owner can hand a resource over, and only to someone on the staff" {
  var company = Company([server("a")])
  _ = company.through(2)
  company.feed.staff_changes = [left("bob")]
  company.feed.replies = [hand_over("a", "meg", "meg"), hand_over("a", "ann", "bob")]
  expect company.through(3) == "3 refused not_the_owner, 3 refused recipient_not_on_staff"
}

test "handing a resource to yourself gains no time" {
  var company = Company([server("a")])
  _ = company.through(8)
  company.feed.replies = [hand_over("a", "ann", "ann")]
  expect company.through(9) == "9 a delete"
}

test "handing a resource back and forth earns no snoozes" {
  var company = out_of_snoozes()
  company.feed.replies = [hand_over("a", "ann", "bob"), hand_over("a", "bob", "ann")]
  expect company.through(4) == "4 a warning ann"
  company.feed.replies = [snooze("a", "ann")]
  expect company.through(5) == "5 refused no_snoozes_left"
}

// Adds a server whose last use was long before day 1, and is reported in the next feed.
fn Company.add_once_used(edit self, id: ResourceId, needs: ResourceId) {
  @feed.resources.push(server(id))
  @feed.attachments.push(attached(id, needs))
  @feed.usage[id] = [cpu_reading(-30, true)]
}

test "old use rescues a stopped resource that's needed through one that was never warned" {
  var company = Company([server("disk")])
  _ = company.through(8)
  company.feed.resources.push(server("mount"))
  company.feed.attachments.push(attached("mount", "disk"))
  company.add_once_used("lab", needs: "mount")
  expect company.through(9) == "9 disk withdrawal ann, 9 disk start"
  expect company.through(10) == "10 disk warning ann, 10 mount warning ann, 10 lab warning ann"
}

test "old use doesn't count because a resource that needs this one has been warned" {
  var company = Company([server("a")])
  _ = company.through(2)
  company.feed.resources.push(server("b"))
  company.feed.attachments.push(attached("a", "b"))
  company.feed.usage["b"] = [cpu_reading(-30, true), cpu_reading(1, false)]
  expect company.through(3) == "3 b warning ann"
}

test "old use restarts a resource that was warned, even if its notice has lapsed" {
  var company = Company([server("a")])
  _ = company.through(5)
  company.feed.resources[0].owner = none
  _ = company.through(6)
  company.feed.usage["a"] = [cpu_reading(-30, true)]
  expect company.through(7) == "7 a start"
}

test "old use restarts a resource that was snoozed with its group, but never warned" {
  var company = Company([server("a")])
  _ = company.through(2)
  company.feed.resources.push(server("b"))
  company.feed.attachments.push(attached("a", "b"))
  company.feed.replies = [snooze("a", "ann")]
  expect company.through(3) == ""

  // But for this, b would be warned on day 4.
  company.feed.usage["b"] = [cpu_reading(-30, true)]
  expect company.through(5) == "5 b warning ann"
}

test "being needed by something in use refills the allowance" {
  var company = out_of_snoozes()
  company.add_once_used("lab", needs: "a")
  expect company.through(4) == "4 a withdrawal ann, 4 b withdrawal ann"
  _ = company.through(5)
  company.feed.replies = [snooze("b", "ann")]
  expect company.through(6) == ""
}
