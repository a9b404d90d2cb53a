// A slow, plain model of the rules in README.md and NOTES.md, which months.tests compares with the
// library. It shares only the types of the input with it, and knows days by number.
import time
import ./feed { Feed, HandOver, Money, Reply, Resource, ResourceId, Snooze }
import ./helpers { day, short_policy }
import ./policy { Amount, Idleness, Policy }
import ./staff { Change, Person }

data Machine {
  listed_owner: Person? = none,
  handed_to: Person? = none,
  listed_at_handover: Person? = none,
  busy_days: Set<Int> = Set(),
  measured_days: Set<Int> = Set(),
  thresholds: Map<Text, Amount> = Map(),   // when it was last listed
  has_late_use_that_counts: Bool = false,  // in today's run
  was_warned_or_snoozed: Bool = false,     // since it was last spared
  told: Person? = none,
  times_told: Int = 0,
  deadline: Int = 0,
  is_stopped: Bool = false,
  snoozes: Int = 0,
}

pub type Model {
  machines: Map<ResourceId, Machine> = Map(),
  present: Set<Person> = Set(),
  managers: Map<Person, Person?> = Map(),
  successors: Map<Person, Person?> = Map(),
  policy: Policy = short_policy(),
  feed: Feed = Feed { resources: [], attachments: [] },
  today: Int = 0,
}

pub fn Model.new() -> Model { Model {} }

// Describes the day's report, a fact to a line.
pub fn Model.run(edit self, policy: Policy, feed: Feed, today: Int) -> List<Text> {
  @policy = policy
  @feed = feed
  @today = today
  for change in feed.staff_changes { @take_change(change) }
  @set_aside_unlisted()
  for resource in feed.resources { @take_listing(resource) }
  for resource in feed.resources { @take_readings(resource.id) }
  @forget_former_owners()

  var lines = List<Text>()
  for at, reply in feed.replies { lines.push("reply {at} {@take_reply(reply)}") }
  lines.append(@finish_day())
  lines.sorted()
}

fn Model.ids(self) -> List<ResourceId> { @feed.resources.map(resource => resource.id) }

fn Model.resource(self, id: ResourceId) -> Resource {
  @feed.resources.first_where(resource => resource.id == id) else panic("it's listed")
}

fn Model.idleness(self, id: ResourceId) -> Idleness { @policy.kinds[@resource(id).kind] }

fn Model.take_change(edit self, change: Change) {
  match change {
    :joined(position) => {
      @present.add(position.person)
      @managers[position.person] = position.manager
    }
    :moved(position) => @managers[position.person] = position.manager
    :left(departure) => {
      _ = @present.swap_remove(departure.person)
      @successors[departure.person] = departure.successor
    }
  }
}

// Everyone who could stand in for the candidate, best first.
fn Model.stand_ins(self, candidate: Person?, passed: [Person] = []) -> List<Person> {
  person = candidate else return []
  if @present.has(person) { return [person] }
  if passed.has(person) or not @managers.has(person) { return [] }

  chain = passed + [person]
  @stand_ins(@successors[person], chain) + @stand_ins(@managers[person], chain)
}

fn Model.owner(self, id: ResourceId) -> Person? {
  named = @machines[id].handed_to else @machines[id].listed_owner
  (@stand_ins(named) + @stand_ins(@policy.fallback_owner)).first()
}

fn Model.set_aside_unlisted(edit self) {
  listed = @ids()
  for id, edit machine in @machines {
    if not listed.has(id) { machine = Machine { ..machine, told: none, times_told: 0 } }
  }
}

fn Model.take_listing(edit self, resource: Resource) {
  edit machine = @machines.get_or_insert(resource.id, Machine {})
  if resource.owner is some(named) and machine.listed_at_handover != named {
    machine.handed_to = none
  }

  machine.listed_owner = resource.owner
  machine.has_late_use_that_counts = false
}

fn Model.take_readings(edit self, id: ResourceId) {
  thresholds = @idleness(id).thresholds
  off_since = @resource(id).off_since
  is_at_risk = @is_at_risk(id, @feed.resources.size)
  edit machine = @machines[id]
  for metric, limit in thresholds {
    if not machine.thresholds.has(metric) or limit < machine.thresholds[metric] {
      machine.measured_days.clear()
    }
  }

  machine.thresholds = thresholds
  for reading in @feed.usage.get(id) else [] {
    on = time.days_between(day(0), reading.date)
    if thresholds.any((metric, limit) => (reading.metrics.get(metric) else 0.0) > limit) {
      is_new = machine.busy_days.all(known => known < on)
      if is_new and is_at_risk { machine.has_late_use_that_counts = true }
      machine.busy_days.add(on)
    }

    has_every_metric = thresholds.all((metric, _) => reading.metrics.has(metric))
    if has_every_metric and on < @today { machine.measured_days.add(on) }
  }

  switched_off = time.days_between(day(0), off_since else return)
  if machine.busy_days.all(on => on <= switched_off) {
    for on in switched_off + 1..@today { machine.measured_days.add(on) }
  }
}

fn Model.is_active(self, id: ResourceId) -> Bool {
  first_day = @idle_period(id)[0]
  @machines[id].has_late_use_that_counts or @machines[id].busy_days.any(on => on >= first_day)
}

// Whether the resource, or anything that it needs, has been warned or snoozed.
fn Model.is_at_risk(self, id: ResourceId, depth: Int) -> Bool {
  @machines[id].was_warned_or_snoozed
    or (depth > 0
      and @feed.attachments.any(link => link.resource == id and @is_at_risk(link.needs, depth - 1)))
}

fn Model.idle_period(self, id: ResourceId) -> List<Int> {
  last_day = @today - 1 - @idleness(id).reading_delay_days
  List.filled_by(@idleness(id).idle_days, ago => last_day - ago).reversed()
}

fn Model.missing_days(self, id: ResourceId) -> List<Int> {
  @idle_period(id).filter(on => not @machines[id].measured_days.has(on))
}

fn Model.is_measured(self, id: ResourceId) -> Bool {
  missing = @missing_days(id)
  missing.size <= @idleness(id).max_missing_days and missing.last() != @idle_period(id).last()
}

fn Model.spared(self) -> Set<ResourceId> {
  var spared = Set.of(@ids().filter(id => @is_active(id)))
  for _ in @feed.resources {
    for link in @feed.attachments {
      if spared.has(link.resource) { spared.add(link.needs) }
    }
  }

  spared
}

fn Model.group(self, id: ResourceId) -> List<ResourceId> {
  spared = @spared()
  var members = Set.of([id])
  for _ in @feed.resources {
    for link in @feed.attachments {
      ends = Set.of([link.resource, link.needs])
      if members.has_any(ends) and not spared.has_any(ends) { members.add_all(ends) }
    }
  }

  @ids().filter(member => members.has(member))
}

fn Model.longest_delay(self, group: [ResourceId]) -> Int {
  group.map(member => @idleness(member).reading_delay_days).max() else panic("it has a member")
}

fn Model.forget_former_owners(edit self) {
  for id in @ids() {
    if @machines[id].told != @owner(id) {
      @machines[id].told = none
      @machines[id].times_told = 0
    }
  }
}

// Returns "granted", or the reason for refusing.
fn Model.take_reply(edit self, reply: Reply) -> Text {
  (id, from) = match reply {
    :snooze(Snooze { resource, from }) => (resource, from)
    :hand_over(HandOver { resource, from, .. }) => (resource, from)
  }

  if not @ids().has(id) { return "unknown_resource" }
  if @owner(id) != from { return "not_the_owner" }
  if reply is :hand_over(HandOver { to, .. }) {
    if not @present.has(to) { return "recipient_not_on_staff" }
    ends_with_the_last = @machines[id].handed_to is not none and @resource(id).owner is none
    if not ends_with_the_last { @machines[id].listed_at_handover = @resource(id).owner }
    @machines[id].handed_to = to
    @forget_former_owners()
    return "granted"
  }

  group = @group(id)
  if @spared().has(id) or @machines[id].told is none { return "nothing_to_snooze" }
  if group.any(member => @machines[member].snoozes >= @policy.max_snoozes) {
    return "no_snoozes_left"
  }

  for member in group {
    edit machine = @machines[member]
    machine.snoozes += 1
    machine.was_warned_or_snoozed = true
    still_to_come = if machine.told is none { @policy.warning_days } else { 0 }
    machine.deadline = max(machine.deadline, @today + still_to_come) + @policy.snooze_days
  }

  "granted"
}

fn Model.status(self, id: ResourceId) -> Text {
  if @is_active(id) { return "in_use" }
  if @spared().has(id) { return "needed" }

  group = @group(id)
  if not group.all(member => @is_measured(member)) { return "unmeasured" }
  if group.any(member => @owner(member) is none) { return "unowned" }

  machines = group.map(member => @machines[member])
  delay = @longest_delay(group)
  if machines.all(m => m.times_told == 2 and m.deadline + delay <= @today) { return "deleting" }
  if machines.all(m => m.times_told == 2 or (m.times_told == 1 and m.deadline + delay <= @today)) {
    return "stopped"
  }

  "warned"
}

// What one resource has to do with the report.
data Entry { id: ResourceId, status: Text, notice: Text? = none, action: Text? = none }

fn Model.take_step(edit self, id: ResourceId, status: Text) -> Entry {
  owner = @owner(id)
  edit machine = @machines[id]
  if status == "in_use" or status == "needed" {
    notice = machine.told.map(person => "withdrawal {person}")
    action: Text? = if machine.is_stopped { "start" } else { none }
    machine = Machine {
      listed_owner: machine.listed_owner,
      handed_to: machine.handed_to,
      listed_at_handover: machine.listed_at_handover,
      busy_days: machine.busy_days,
      measured_days: machine.measured_days,
      thresholds: machine.thresholds,
    }

    return Entry { id, status, notice, action }
  }

  if status == "warned" and machine.times_told == 0 {
    deadline = max(machine.deadline, @today + @policy.warning_days)
    machine = Machine {
      ..machine,
      was_warned_or_snoozed: true,
      told: owner,
      times_told: 1,
      deadline,
    }

    return Entry { id, status, notice: "warning {owner else "nobody"} {day(deadline)}" }
  }

  if status == "stopped" and machine.times_told == 1 {
    deadline = @today + @policy.final_notice_days
    machine = Machine { ..machine, times_told: 2, deadline, is_stopped: true }
    notice = "final_notice {owner else "nobody"} {day(deadline)}"
    return Entry { id, status, notice, action: "stop" }
  }

  Entry { id, status, action: if status == "deleting" { "delete" } else { none } }
}

fn Model.cost(self, entries: [Entry]) -> Money {
  entries.sum(entry => @resource(entry.id).monthly_cost)
}

fn Model.describe(self, entries: [Entry]) -> Text {
  "{entries.map(entry => entry.id)} {@cost(entries)}"
}

fn Model.describe_missing(self, id: ResourceId) -> List<Text> {
  missing = @missing_days(id)
  firsts = missing.filter(on => not missing.has(on - 1))
  lasts = missing.filter(on => not missing.has(on + 1))
  List.filled_by(firsts.size, at => "{id} {day(firsts[at])} {day(lasts[at])}")
}

fn Model.describe_group(self, members: [Entry]) -> Text {
  status = members[0].status
  machines = members.map(member => @machines[member.id])
  owners = Set.of(members.filter_map(member => @owner(member.id))).keys()
  awaited = machines.filter(m => status == "stopped" or (status == "warned" and m.times_told == 1))
  delay = @longest_delay(members.map(member => member.id))
  next = awaited.map(m => m.deadline + delay).max().map(on => "{day(on)}") else "never"
  var snoozes_left = 0
  while machines.all(m => m.snoozes + snoozes_left < @policy.max_snoozes) { snoozes_left += 1 }
  runs = members.flat_map(member => @describe_missing(member.id))
  missing = if runs.is_empty() { "" } else { " missing {runs}" }
  "group {status} {owners} {next} {snoozes_left} {@describe(members)}{missing}"
}

fn Model.finish_day(edit self) -> List<Text> {
  groups = Set.of(@ids().map(id => @group(id)))
  statuses = @ids().map(id => (id, @status(id)))
  entries = statuses.map(((id, status)) => @take_step(id, status))

  var lines = List<Text>()
  for notice in Set.of(entries.filter_map(entry => entry.notice)) {
    lines.push("{notice} {@describe(entries.filter(entry => entry.notice == notice))}")
  }

  for group in groups {
    members = entries.filter(entry => group.has(entry.id))
    for action in Set.of(members.filter_map(member => member.action)) {
      lines.push("{action} {@describe(members.filter(member => member.action == action))}")
    }

    match members[0].status {
      "in_use" => {}
      "needed" => lines.push("needed {members[0].id}")
      else => lines.push(@describe_group(members))
    }
  }

  for status in "in_use needed unmeasured unowned warned stopped deleting".words() {
    lines.push("total:{status} {@cost(entries.filter(entry => entry.status == status))}")
  }

  at_stake = entries.filter(entry => "unowned warned stopped deleting".words().has(entry.status))
  lines.push("total:at_stake {@cost(at_stake)}")
  lines + @describe_owners(entries)
}

// A person's place in the list is the number of people who come before them.
fn Model.describe_owners(self, entries: [Entry]) -> List<Text> {
  chased = entries.filter(entry => "warned stopped deleting".words().has(entry.status))
  shares = Set.of(chased.filter_map(entry => @owner(entry.id))).map(person => {
    own = chased.filter(entry => @owner(entry.id) == person)
    Share { name: "{person}", cost: @cost(own), text: @describe(own) }
  })

  shares.map(share => {
    place = shares.count(other => {
      other.cost > share.cost or (other.cost == share.cost and other.name < share.name)
    })

    "by_owner {place} {share.name} {share.text}"
  })
}

data Share { name: Text, cost: Money, text: Text }
