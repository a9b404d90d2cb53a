// Runs random months in a small company through the library and through a slow, plain model, and
// compares the reports. The model knows resources, people and days by number.
import json
import random
import ./feed { Feed, Money, ResourceId }
import ./helpers {
  attached, cpu_reading, day, hand_over, joined, left, server, short_policy, snooze,
}
import ./report { Report }
import ./staff { Person }
import ./tracker { Tracker }

const resource_count = 5
const person_count = 3  // Each reports to the next.

fn id(resource: Int) -> ResourceId { ResourceId("r{resource}") }
fn name(person: Int) -> Person { Person("p{person}") }

data Machine {
  listed_owner: Int = 0,
  handed_to: Int? = none,
  busy_days: Set<Int> = Set(),
  measured_days: Set<Int> = Set(),
  has_late_use_that_counts: Bool = false,  // in today's run
  was_warned_or_snoozed: Bool = false,     // since it was last spared
  told: Int? = none,
  times_told: Int = 0,
  deadline: Int = 0,
  is_stopped: Bool = false,
  snoozes: Int = 0,
}

data Model {
  machines: List<Machine> = List.filled(resource_count, Machine {}),
  needs: Set<(Int, Int)> = Set(),
  gone: Set<Int> = Set(),
  today: Int = 0,
}

fn everything() -> List<Int> { List.filled_by(resource_count, at => at) }

fn Model.owner(self, at: Int) -> Int? {
  for person in (@machines[at].handed_to else @machines[at].listed_owner)..person_count {
    if not @gone.has(person) { return person }
  }

  none
}

fn Model.is_active(self, at: Int) -> Bool {
  @machines[at].has_late_use_that_counts
    or [1, 2].any(ago => @machines[at].busy_days.has(@today - ago))
}

// Whether the resource, or anything that it needs, has been warned or snoozed.
fn Model.is_at_risk(self, at: Int, depth: Int = resource_count) -> Bool {
  @machines[at].was_warned_or_snoozed
    or (depth > 0 and @needs.any(((user, used)) => user == at and @is_at_risk(used, depth - 1)))
}

fn Model.take_late_use(edit self, at: Int, on: Int) {
  is_new = @machines[at].busy_days.all(known => known < on)
  if is_new and @is_at_risk(at) { @machines[at].has_late_use_that_counts = true }
  @machines[at].busy_days.add(on)
  @machines[at].measured_days.add(on)
}

fn Model.is_measured(self, at: Int) -> Bool {
  [1, 2].all(ago => @machines[at].measured_days.has(@today - ago))
}

fn Model.is_spared(self, at: Int, depth: Int = resource_count) -> Bool {
  @is_active(at)
    or (depth > 0 and @needs.any(((user, used)) => used == at and @is_spared(user, depth - 1)))
}

fn Model.group(self, at: Int) -> List<Int> {
  var members = Set.of([at])
  for _ in 0..resource_count {
    for (a, b) in @needs {
      if (members.has(a) or members.has(b)) and not @is_spared(b) { members.extend([a, b]) }
    }
  }

  members.keys()
}

fn Model.forget_former_owners(edit self) {
  for at in everything() {
    if @machines[at].told != @owner(at) {
      @machines[at].told = none
      @machines[at].times_told = 0
    }
  }
}

// Grants a snooze if there's no `to`, and otherwise hands the resource over.
fn Model.reply(edit self, at: Int, from: Int, to: Int?) -> Bool {
  if @owner(at) != from { return false }
  if to is some(person) {
    if @gone.has(person) { return false }
    @machines[at].handed_to = person
    @forget_former_owners()
    return true
  }

  group = @group(at)
  if @is_spared(at) or @machines[at].told is none { return false }
  if group.any(member => @machines[member].snoozes == 2) { return false }
  for member in group {
    edit machine = @machines[member]
    machine.snoozes += 1
    machine.was_warned_or_snoozed = true
    machine.deadline = max(machine.deadline, @today + if machine.told is none { 3 } else { 0 }) + 5
  }

  true
}

fn Model.status(self, at: Int) -> Text {
  if @is_spared(at) {
    return if @is_active(at) { "in_use" } else { "needed" }
  }

  group = @group(at)
  if not group.all(member => @is_measured(member)) { return "unmeasured" }
  if group.any(member => @owner(member) is none) { return "unowned" }

  machines = group.map(member => @machines[member])
  if machines.all(m => m.times_told == 2 and m.deadline <= @today) { return "deleting" }
  if machines.all(m => m.times_told == 2 or (m.times_told == 1 and m.deadline <= @today)) {
    return "stopped"
  }

  "warned"
}

fn Model.finish_day(edit self) -> List<Text> {
  var lines = List<Text>()
  for at, status in everything().map(at => @status(at)) {
    owner = @owner(at)
    edit machine = @machines[at]
    lines.push("r{at} is {status}")
    if status == "in_use" or status == "needed" {
      if machine.told is some(person) { lines.push("r{at} withdrawal p{person}") }
      if machine.is_stopped { lines.push("r{at} start") }
      machine = Machine {
        ..machine,
        has_late_use_that_counts: false,
        was_warned_or_snoozed: false,
        told: none,
        times_told: 0,
        deadline: 0,
        is_stopped: false,
        snoozes: 0,
      }
    } else if status == "warned" and machine.times_told == 0 {
      machine = Machine {
        ..machine,
        was_warned_or_snoozed: true,
        told: owner,
        times_told: 1,
        deadline: max(machine.deadline, @today + 3),
      }

      lines.push("r{at} warning p{owner else -1} {day(machine.deadline)}")
    } else if status == "stopped" and machine.times_told == 1 {
      machine = Machine { ..machine, times_told: 2, deadline: @today + 4, is_stopped: true }
      lines.extend(["r{at} final_notice p{owner else -1} {day(machine.deadline)}", "r{at} stop"])
    } else if status == "deleting" {
      lines.push("r{at} delete")
    }
  }

  lines.sorted()
}

// Makes up the next day's news, and gives it to the model. Returns it as a feed, with whether the
// model granted each reply. The higher `calm` is, the less happens.
fn Model.invent_day(edit self, edit rng: random.Rng, calm: Int) -> (Feed, List<Bool>) {
  @today += 1
  var feed = Feed { resources: [], attachments: [] }
  for person in 0..person_count {
    if @today == 1 or (@gone.has(person) and rng.below(5) == 0) {
      _ = @gone.swap_remove(person)
      feed.staff_changes.push(joined(name(person), name(person + 1)))
    } else if rng.below(calm) == 0 {
      @gone.add(person)
      feed.staff_changes.push(left(name(person)))
    }
  }

  for at, edit machine in @machines {
    if rng.below(calm * 2) == 0 {
      machine.listed_owner = (machine.listed_owner + 1) % person_count
      machine.handed_to = none
    }

    // The costs are powers of two, so that a total shows just which resources are in it.
    feed.resources.push(server(id(at), name(machine.listed_owner), Money(1 << at)))
    if rng.below(calm * 2) == 0 { continue }
    is_busy = rng.below(calm * 2) == 0
    machine.measured_days.add(@today - 1)
    if is_busy { machine.busy_days.add(@today - 1) }
    feed.usage[id(at)] = [cpu_reading(@today - 1, is_busy)]
  }

  if rng.below(5) == 0 {
    @needs.add((rng.below(resource_count), rng.below(resource_count)))
  }

  @needs.retain(_ => rng.below(15) > 0)
  feed.attachments = @needs.map(((user, used)) => attached(id(user), id(used)))
  @forget_former_owners()

  // Use of any age turns up late, and most often in the first feeds, as history is loaded.
  for at in everything() {
    while rng.below(min(@today + 1, calm)) == 0 {
      on = @today - 1 - rng.below(20)
      @take_late_use(at, on)
      feed.usage.get_or_insert(id(at), []).push(cpu_reading(on, true))
    }
  }

  var granted = List<Bool>()
  while rng.below(3) == 0 {
    at = rng.below(resource_count)
    from = rng.below(person_count)
    to: Int? = if rng.below(4) == 0 { rng.below(person_count) } else { none }
    feed.replies.push(
      if to is some(person) {
        hand_over(id(at), name(from), name(person))
      } else {
        snooze(id(at), name(from))
      }
    )
    granted.push(@reply(at, from, to))
  }

  (feed, granted)
}

fn lines_of(report: Report) -> List<Text> {
  var lines = List<Text>()
  totals = report.monthly_cost
  for (status, total) in [
    ("in_use", totals.in_use),
    ("needed", totals.needed),
    ("unmeasured", totals.unmeasured),
    ("unowned", totals.unowned),
    ("warned", totals.warned),
    ("stopped", totals.stopped),
    ("deleting", totals.deleting),
  ] {
    for at in everything() {
      if ((total.to_int(:down) >> at) & 1) == 1 { lines.push("r{at} is {status}") }
    }
  }

  for notice in report.notices {
    by = notice.deadline.map(date => " {date}") else ""
    for resource in notice.resources { lines.push("{resource} {notice.kind.name} {notice.to}{by}") }
  }

  for due in report.actions {
    for resource in due.resources { lines.push("{resource} {due.action.name}") }
  }

  lines.sorted()
}

// Returns the number of deletions that were proposed.
fn compare_months(seed: Int, calm: Int) -> Int {
  var rng = random.new(seed), model = Model {}, tracker = Tracker(), deletions = 0
  for today in 1..=60 {
    (feed, granted) = model.invent_day(edit rng, calm)
    report = Report(tracker.run(short_policy(), feed, day(today)), short_policy(), day(today))
    expect report.replies.map(answer => answer.refused is none) == granted
    expect lines_of(report) == model.finish_day()
    expect report.groups.sum(group => group.monthly_cost)
      == report.monthly_cost.at_stake + report.monthly_cost.unmeasured
    deletions += report.actions.count(due => due.action is :delete)
    tracker = json.decode_strict<Tracker>(json.encode(tracker))
  }

  deletions
}

test "the reports match the model's" (seed: u32, calm: Calm) { _ = compare_months(seed, calm) }

type Calm = Int where 3 <= it <= 40

test "random months get as far as deletion" { expect compare_months(1, 20) > 0 }
