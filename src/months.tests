// Runs random months in a small company through the library and through the model, and compares
// the reports.
import json
import random
import ./feed { Attachment, Feed, HandOver, Money, Reply, Resource, ResourceId }
import ./helpers { attached, day, hand_over, joined, left, moved, snooze }
import ./model { Model }
import ./policy { Amount, Idleness, Policy }
import ./report { Group, Report }
import ./staff { Change, Person }
import ./tracker { Tracker }
import ./usage { Reading }

const resource_count = 5
const person_count = 4

// The higher it is, the less happens.
type Calm = Int where 3 <= it <= 40

fn id(resource: Int) -> ResourceId { ResourceId("r{resource}") }
fn name(person: Int) -> Person { Person("p{person}") }

// Makes up each day's policy and feed.
data Generator {
  rng: random.Rng,
  calm: Calm,
  policy: Policy,
  resources: List<Resource>,
  attachments: List<Attachment> = [],
  unlisted: Set<ResourceId> = Set(),
  gone: Set<Int> = Set(),
  last_handover: HandOver? = none,
  today: Int = 0,
}

fn Generator.new(seed: Int, calm: Calm) -> Generator {
  var rng = random.new(seed)
  policy = invent_policy(edit rng)

  // The costs are powers of two, so that a total shows just which resources are in it.
  resources = List.filled_by(resource_count, at => {
    Resource { id: id(at), kind: invent_kind(edit rng), monthly_cost: Money(1 << at), owner: "p0" }
  })

  Generator { rng, calm, policy, resources }
}

fn invent_kind(edit rng: random.Rng) -> Text {
  if rng.below(2) == 0 { "server" } else { "disk" }
}

// It may be nobody, or someone who never joined.
fn invent_person(edit rng: random.Rng) -> Person? {
  person = rng.below(person_count + 2)
  if person > person_count { none } else { name(person) }
}

fn invent_policy(edit rng: random.Rng) -> Policy {
  var kinds = Map<Text, Idleness>()
  kinds["server"] = invent_idleness(edit rng, ["cpu", "network"])
  kinds["disk"] = invent_idleness(edit rng, ["reads"])
  Policy {
    kinds,
    warning_days: 1 + rng.below(4),
    final_notice_days: 1 + rng.below(4),
    snooze_days: 1 + rng.below(5),
    max_snoozes: rng.below(4),
    fallback_owner: invent_person(edit rng),
  }
}

fn invent_idleness(edit rng: random.Rng, metrics: [Text]) -> Idleness {
  var thresholds = Map<Text, Amount>()
  for metric in metrics { thresholds[metric] = F64(rng.below(3)) }

  // Metrics come and go, and the kinds can share one, so a change of kind isn't always stricter.
  if rng.below(3) == 0 { thresholds["cpu"] = F64(rng.below(3)) }
  if thresholds.size > 1 and rng.below(3) == 0 {
    _ = thresholds.swap_remove(metrics[rng.below(metrics.size)])
  }

  idle_days = 1 + rng.below(4)
  reading_delay_days = if rng.below(2) == 0 { 0 } else { 1 + rng.below(3) }
  Idleness { idle_days, thresholds, reading_delay_days, max_missing_days: rng.below(idle_days) }
}

fn Generator.one_in(edit self, count: Int) -> Bool { @rng.below(count) == 0 }
fn Generator.any_id(edit self) -> ResourceId { id(@rng.below(resource_count)) }
fn Generator.anyone(edit self) -> Person { name(@rng.below(person_count + 1)) }

fn Generator.next_feed(edit self) -> Feed {
  staff_changes = @invent_staff_changes()
  days = if @one_in(8) { 2 + @rng.below(8) } else { 1 }
  @today += days
  if @one_in(@calm) { @policy = invent_policy(edit @rng) }
  @change_resources()

  var feed = Feed {
    resources: @resources.filter(resource => not @unlisted.has(resource.id)),
    attachments: @attachments.filter(link => {
      not @unlisted.has(link.resource) and not @unlisted.has(link.needs)
    }),
    staff_changes,
  }

  // A resource that isn't listed can still have readings and replies.
  for resource in copy @resources {
    if resource.off_since is not none and not @one_in(4) { continue }
    readings = @invent_readings(resource.kind, days)
    if not readings.is_empty() { feed.usage[resource.id] = readings }
  }

  while @one_in(3) { feed.replies.push(@invent_reply()) }
  @pass_on(edit feed)
  feed
}

// Whoever was last offered a resource may pass it on, and that day's feed may leave out its owner.
fn Generator.pass_on(edit self, edit feed: Feed) {
  for reply in feed.replies {
    if reply is :hand_over(handover) { @last_handover = handover }
  }

  HandOver { resource, to, .. } = copy @last_handover else return
  if not @one_in(6) { return }

  feed.replies.push(hand_over(resource, to, @anyone()))
  if @one_in(2) and edit feed.resources.first_where(one => one.id == resource) is some(listing) {
    listing.owner = none
  }
}

fn Generator.change_resources(edit self) {
  for at in 0..resource_count {
    if @one_in(@calm * 2) { @resources[at].owner = invent_person(edit @rng) }
    if @one_in(@calm * 8) { @resources[at].kind = invent_kind(edit @rng) }
    if @one_in(10) { @resources[at].off_since = none }
    if @one_in(30) { @resources[at].off_since = day(@today - @rng.below(6)) }
  }

  // No position in the feed stays with its resource.
  @rng.shuffle(edit @resources)
  @unlisted.retain(_ => @rng.below(2) > 0)
  if @one_in(@calm / 2) { @unlisted.add(@any_id()) }
  if @one_in(5) { @attachments.push(attached(@any_id(), @any_id())) }
  @attachments.retain(_ => @rng.below(15) > 0)
}

// Anyone can be anyone's manager or successor, so there are rings, and one person can have several
// changes in a feed.
fn Generator.invent_staff_changes(edit self) -> List<Change> {
  var changes = List<Change>()
  for person in 0..person_count {
    if @today == 0 or (@gone.has(person) and @one_in(8)) {
      _ = @gone.swap_remove(person)
      changes.push(joined(name(person), invent_person(edit @rng)))
    }

    if @one_in(@calm) {
      @gone.add(person)
      changes.push(left(name(person), invent_person(edit @rng)))
    }

    if @one_in(@calm) { changes.push(moved(name(person), invent_person(edit @rng))) }
  }

  changes
}

// `days` have passed since the last run.
fn Generator.invent_readings(edit self, kind: Str, days: Int) -> List<Reading> {
  var readings = List<Reading>()
  delay = @policy.kinds[kind].reading_delay_days
  first = @today - delay - days - if @one_in(@calm) { @rng.below(6) } else { 0 }
  last = @today - if @one_in(@calm) { 0 } else { 1 + delay }
  for on in first..=last {
    if not @one_in(@calm * 2) { readings.push(@invent_reading(kind, on, @one_in(@calm * 2))) }
  }

  // A quiet reading can fill a gap, or contradict a busy one.
  while @one_in(4) {
    readings.push(@invent_reading(kind, @today - 1 - @rng.below(6), false))
  }

  // Use of any age turns up late, and most often in the first feeds, as history is loaded.
  while @one_in(min(@today + 1, @calm)) {
    readings.push(@invent_reading(kind, @today - 1 - @rng.below(20), true))
  }

  @rng.shuffle(edit readings)
  readings
}

// A figure is often exactly its threshold, and the metrics of another kind are high.
fn Generator.invent_reading(edit self, kind: Str, on: Int, is_busy: Bool) -> Reading {
  thresholds = copy @policy.kinds[kind].thresholds
  var metrics = Map.of_pairs<Text, Amount>([("cpu", 9.0), ("network", 9.0), ("reads", 9.0)])
  for metric, limit in thresholds {
    metrics[metric] = if @one_in(2) { limit } else { 0.0 }
  }

  names = thresholds.keys()
  busiest = names[@rng.below(names.size)]
  if is_busy { metrics[busiest] = thresholds[busiest] + 0.5 }
  if @one_in(@calm * 4) { _ = metrics.swap_remove(names[@rng.below(names.size)]) }
  Reading { date: day(on), metrics }
}

fn Generator.invent_reply(edit self) -> Reply {
  Resource { id: resource, owner, .. } = copy @resources[@rng.below(resource_count)]
  from = if @one_in(2) { owner else @anyone() } else { @anyone() }
  if @one_in(4) { hand_over(resource, from, @anyone()) } else { snooze(resource, from) }
}

fn line_of(group: Group) -> Text {
  Group { status, resources, owners, next_stage_on, snoozes_left, monthly_cost, missing } = group
  next = next_stage_on.map(date => "{date}") else "never"
  line = "group {status.name} {owners} {next} {snoozes_left} {resources} {monthly_cost}"
  runs = missing else return line
  "{line} missing {runs.map(run => "{run.resource} {run.first} {run.last}")}"
}

fn lines_of(report: Report) -> List<Text> {
  var lines = report.needed.map(resource => "needed {resource}")
  totals = report.monthly_cost
  for (status, total) in [
    ("in_use", totals.in_use),
    ("needed", totals.needed),
    ("unmeasured", totals.unmeasured),
    ("unowned", totals.unowned),
    ("warned", totals.warned),
    ("stopped", totals.stopped),
    ("deleting", totals.deleting),
    ("at_stake", totals.at_stake),
  ] {
    lines.push("total:{status} {total}")
  }

  for due in report.notices {
    by = due.deadline.map(date => " {date}") else ""
    lines.push("{due.kind.name} {due.to}{by} {due.resources} {due.monthly_cost}")
  }

  for due in report.actions {
    lines.push("{due.action.name} {due.resources} {due.monthly_cost}")
  }

  for group in report.groups { lines.push(line_of(group)) }
  for at, entry in report.by_owner {
    lines.push("by_owner {at} {entry.owner} {entry.resources} {entry.monthly_cost}")
  }

  for at, answer in report.replies {
    lines.push("reply {at} {answer.refused?.name else "granted"}")
  }

  lines.sorted()
}

// Returns the lines of all the reports.
fn compare_months(seed: Int, calm: Calm) -> List<Text> {
  var generator = Generator(seed, calm), model = Model(), tracker = Tracker(), seen = List<Text>()
  for _ in 0..60 {
    feed = generator.next_feed()
    today = day(generator.today)
    report = Report(tracker.run(generator.policy, feed, today), generator.policy, today)
    expect lines_of(report) == model.run(generator.policy, feed, generator.today)
    expect report.groups.sum(group => group.monthly_cost)
      == report.monthly_cost.at_stake + report.monthly_cost.unmeasured
    expect report.by_owner.sum(entry => entry.monthly_cost)
      == report.monthly_cost.at_stake - report.monthly_cost.unowned
    seen.append(lines_of(report))
    tracker = json.decode_strict<Tracker>(json.encode(tracker))
  }

  seen
}

test "the reports match the model's" (seed: u32, calm: Calm) { _ = compare_months(seed, calm) }

test "random months reach every status, notice, action and answer" {
  lines = [1, 2, 3, 4, 5, 6].flat_map(seed => compare_months(seed, 5 * seed))
  expect lines.any(line => line.starts_with("total:in_use") and not line.ends_with(" 0.00"))
  for word in """
    needed unmeasured unowned warned stopped deleting warning final_notice withdrawal
    start stop delete granted unknown_resource not_the_owner nothing_to_snooze no_snoozes_left
    recipient_not_on_staff missing by_owner
    """.words() {
    expect lines.any(line => line.words().has(word))
  }
}
