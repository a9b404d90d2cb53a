// The report's list of whom to chase.
import ./feed { Attachment, Cost, Feed, Reply, Resource, ResourceId }
import ./helpers {
  attached, cpu_reading, day, hand_over, joined, left, server, short_policy, snooze,
}
import ./policy { Idleness, Policy }
import ./report { Report }
import ./staff { Change, Person }
import ./tracker { Tracker }

fn quick_policy() -> Policy {
  idleness = Idleness { idle_days: 1, thresholds: Map.of_pairs([("cpu", 2.0)]) }
  Policy {
    kinds: Map.of_pairs([("server", idleness)]),
    warning_days: 2,
    final_notice_days: 2,
    snooze_days: 3,
    max_snoozes: 1,
  }
}

data Office {
  resources: List<Resource>,
  attachments: List<Attachment> = [],
  busy: List<ResourceId> = ["shop"],
  policy: Policy = quick_policy(),
  tracker: Tracker = Tracker(),
}

// Everything but "dark" has a reading of yesterday.
fn Office.run(edit self, today: Int, changes: [Change] = [], replies: [Reply] = []) -> Report {
  var feed = Feed {
    resources: @resources,
    attachments: @attachments,
    staff_changes: changes,
    replies,
  }

  for Resource { id, .. } in @resources {
    if id != "dark" { feed.usage[id] = [cpu_reading(today - 1, @busy.has(id))] }
  }

  Report(@tracker.run(@policy, feed, day(today)), @policy, day(today))
}

fn all_join(people: [Person]) -> List<Change> { people.map(person => joined(person)) }

fn lines_of(report: Report) -> List<Text> {
  report.by_owner.map(entry => {
    "{entry.owner} {entry.monthly_cost}: {entry.resources.map(id => "{id}").join(" ")}"
  })
}

test "the list follows owners through staff changes, handovers and every stage" {
  var office = Office {
    resources: [
      server("trial", "ann", 120),
      server("lab", "bob", 300),
      server("build", "ann", 45.25),
      server("trial-disk", "ann", 10.5),
      server("shop", "cy", 900),
      server("shop-disk", "cy", 60),
      server("dark", "dan", 700),
      server("stray", none, 500),
      server("demo", "bob", 80),
    ],
    attachments: [attached("trial", "trial-disk"), attached("shop", "shop-disk")],
  }

  expect lines_of(office.run(2, all_join(["meg", "bob", "cy", "dan"]) + [joined("ann", "meg")]))
    == ["bob 380.00: lab demo", "ann 175.75: trial build trial-disk"]

  // The second handover is refused, since Ann has left.
  handovers = [hand_over("lab", "bob", "cy"), hand_over("demo", "bob", "ann")]
  listed: List<Text> = ["cy 300.00: lab", "meg 175.75: trial build trial-disk", "bob 80.00: demo"]
  expect lines_of(office.run(3, [left("ann")], handovers)) == listed

  stopped = office.run(5, replies: [snooze("build", "meg")])
  expect stopped.monthly_cost.warned == 45.25 and stopped.monthly_cost.stopped == 510.5
  expect lines_of(stopped) == listed

  office.busy.push("lab")
  deleting = office.run(7)
  expect deleting.monthly_cost.deleting == 210.5
  expect lines_of(deleting) == ["meg 175.75: trial build trial-disk", "bob 80.00: demo"]
}

test "the highest cost is first, ties go by name, and a cost of nothing is listed" {
  var office = Office {
    resources: [
      server("free", "abe", 0),
      server("b1", "bob", 0.1),
      server("b2", "bob", 0.2),
      server("a1", "ann", 0.3),
      server("z1", "Zoe", 0.3),
      server("n1", none, 9),
      server("n2", "ghost", 1),
      server("c1", "cy", 9.99),
    ],
    policy: Policy { ..quick_policy(), fallback_owner: "fin" },
  }

  expect lines_of(office.run(2, all_join(["abe", "bob", "ann", "Zoe", "fin", "cy"]))) == [
    "fin 10.00: n1 n2",
    "cy 9.99: c1",
    "Zoe 0.30: z1",
    "ann 0.30: a1",
    "bob 0.30: b1 b2",
    "abe 0.00: free",
  ]
}

test "names are in order of code points, and not of UTF-16 or an alphabet" {
  people: List<Person> = ["", "Zoe", "an", "ann", "zoe", "\u{c9}mile", "\u{ff5e}", "\u{20bb7}"]
  resources = people.reversed().map(person => server(ResourceId("of {person}"), person))
  var office = Office { resources }
  expect office.run(2, all_join(people)).by_owner.map(entry => entry.owner) == people
}

test "other statuses add nothing, even for the owner of part of an unowned group" {
  var office = Office {
    resources: [
      server("shop", "cy", 900),
      server("dark", "dan", 700),
      server("stray", none, 500),
      server("stray-disk", "dan", 5),
    ],
    attachments: [attached("stray", "stray-disk")],
  }

  report = office.run(2, all_join(["cy", "dan"]))
  expect report.groups.map(group => group.status) == [:unmeasured, :unowned]
  expect report.by_owner == []
}

test "each owner of a shared group is listed, and each resource is counted once, under its own" {
  var office = Office {
    resources: [
      server("app", "ann", 100),
      server("disk", "bob", 40),
      server("lab", "cy", 120),
      server("address", "dan", 0),
      server("spare", "bob", 1),
    ],
    attachments: [attached("app", "disk"), attached("app", "address")],
  }

  // On day 3, nobody gets a notice.
  for today in 2..=6 {
    report = office.run(today, all_join(["ann", "bob", "cy", "dan"]))
    expect report.groups[0].owners == ["ann", "bob", "dan"]
    expect report.monthly_cost.at_stake == 261
    expect lines_of(report)
      == ["cy 120.00: lab", "ann 100.00: app", "bob 41.00: disk spare", "dan 0.00: address"]
  }
}

test "the largest cost that a feed allows is listed" {
  largest: Cost = 92_233_720_368_547_758.07
  var office = Office { resources: [server("free", "ann", 0), server("huge", "bob", largest)] }
  expect lines_of(office.run(2, all_join(["ann", "bob"])))
    == ["bob 92233720368547758.07: huge", "ann 0.00: free"]
}
