// The report's list of whom to chase.
import ./estates { Estate, names }
import ./feed { Cost, ResourceId }
import ./helpers { attached, hand_over, idle_after, joined, left, policy_of, server, snooze }
import ./policy { Policy }
import ./report { Report }
import ./staff { Person }

fn quick_policy() -> Policy {
  policy = policy_of([("server", idle_after(1))], warning_days: 2, final_notice_days: 2)
  Policy { ..policy, snooze_days: 3, max_snoozes: 1 }
}

// Runs a day on which everything but "dark" has a reading of yesterday.
fn run_measured(edit estate: Estate, today: Int, busy: [ResourceId] = ["shop"]) -> Report {
  estate.measure_all([today - 1], busy, except: ["dark"])
  estate.run(today)
}

fn lines_of(report: Report) -> List<Text> {
  report.by_owner.map(entry => "{entry.owner} {entry.monthly_cost}: {names(entry.resources)}")
}

test "the list follows owners through staff changes, handovers and every stage" {
  var estate = Estate(
    quick_policy(),
    [
      server("trial", "ann", 120),
      server("lab", "bob", 300),
      server("build", "ann", 45.25),
      server("trial-disk", "ann", 10.5),
      server("shop", "cy", 900),
      server("shop-disk", "cy", 60),
      server("dark", "dan", 700),
      server("stray", none, 500),
      server("demo", "bob", 80),
    ],
    [attached("trial", "trial-disk"), attached("shop", "shop-disk")],
    staff: ["meg", "bob", "cy", "dan"],
  )

  estate.feed.staff_changes.push(joined("ann", "meg"))
  expect lines_of(run_measured(edit estate, 2))
    == ["bob 380.00: lab demo", "ann 175.75: trial build trial-disk"]

  // The second handover is refused, since Ann has left.
  estate.feed.staff_changes = [left("ann")]
  estate.feed.replies = [hand_over("lab", "bob", "cy"), hand_over("demo", "bob", "ann")]
  listed: List<Text> = ["cy 300.00: lab", "meg 175.75: trial build trial-disk", "bob 80.00: demo"]
  expect lines_of(run_measured(edit estate, 3)) == listed

  estate.feed.replies = [snooze("build", "meg")]
  stopped = run_measured(edit estate, 5)
  expect stopped.monthly_cost.warned == 45.25 and stopped.monthly_cost.stopped == 510.5
  expect lines_of(stopped) == listed

  deleting = run_measured(edit estate, 7, busy: ["shop", "lab"])
  expect deleting.monthly_cost.deleting == 210.5
  expect lines_of(deleting) == ["meg 175.75: trial build trial-disk", "bob 80.00: demo"]
}

test "the highest cost is first, ties go by name, and a cost of nothing is listed" {
  var estate = Estate(
    Policy { ..quick_policy(), fallback_owner: "fin" },
    [
      server("free", "abe", 0),
      server("b1", "bob", 0.1),
      server("b2", "bob", 0.2),
      server("a1", "ann", 0.3),
      server("z1", "Zoe", 0.3),
      server("n1", none, 9),
      server("n2", "ghost", 1),
      server("c1", "cy", 9.99),
    ],
    staff: ["abe", "bob", "ann", "Zoe", "fin", "cy"],
  )

  expect lines_of(run_measured(edit estate, 2)) == [
    "fin 10.00: n1 n2",
    "cy 9.99: c1",
    "Zoe 0.30: z1",
    "ann 0.30: a1",
    "bob 0.30: b1 b2",
    "abe 0.00: free",
  ]
}

test "names are in order of code points, and not of UTF-16 or an alphabet" {
  people: List<Person> = ["", "Zoe", "an", "ann", "zoe", "\u{c9}mile", "\u{ff5e}", "\u{20bb7}"]
  resources = people.reversed().map(person => server(ResourceId("of {person}"), person))
  var estate = Estate(quick_policy(), resources, staff: people)
  expect run_measured(edit estate, 2).by_owner.map(entry => entry.owner) == people
}

test "other statuses add nothing, even for the owner of part of an unowned group" {
  var estate = Estate(
    quick_policy(),
    [
      server("shop", "cy", 900),
      server("dark", "dan", 700),
      server("stray", none, 500),
      server("stray-disk", "dan", 5),
    ],
    [attached("stray", "stray-disk")],
    staff: ["cy", "dan"],
  )

  report = run_measured(edit estate, 2)
  expect report.groups.map(group => group.status) == [:unmeasured, :unowned]
  expect report.by_owner == []
}

test "each owner of a shared group is listed, and each resource is counted once, under its own" {
  var estate = Estate(
    quick_policy(),
    [
      server("app", "ann", 100),
      server("disk", "bob", 40),
      server("lab", "cy", 120),
      server("address", "dan", 0),
      server("spare", "bob", 1),
    ],
    [attached("app", "disk"), attached("app", "address")],
    staff: ["ann", "bob", "cy", "dan"],
  )

  // On day 3, nobody gets a notice.
  for today in 2..=6 {
    report = run_measured(edit estate, today)
    expect report.groups[0].owners == ["ann", "bob", "dan"]
    expect report.monthly_cost.at_stake == 261
    expect lines_of(report)
      == ["cy 120.00: lab", "ann 100.00: app", "bob 41.00: disk spare", "dan 0.00: address"]
  }
}

test "the largest cost that a feed allows is listed" {
  largest: Cost = 92_233_720_368_547_758.07
  resources = [server("free", "ann", 0), server("huge", "bob", largest)]
  var estate = Estate(quick_policy(), resources, staff: ["ann", "bob"])
  expect lines_of(run_measured(edit estate, 2))
    == ["bob 92233720368547758.07: huge", "ann 0.00: free"]
}
