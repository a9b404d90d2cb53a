// Uses the library by its public name, as another project does.
import idle_escalation {
  Feed, Idleness, NotAfterLastRun, NoticeDue, OwnerCost, Policy, Position, Reading, Report,
  Resource, Tracker,
}
import json
import time { Date }

fn march(day: Int) -> Date { Date { year: 2027, month: 3, day } }

test "another project can run a day, report it and save the tracker" {
  idleness = Idleness { idle_days: 1, thresholds: Map.of_pairs([("reads", 0.0)]) }
  policy = Policy {
    kinds: Map.of_pairs([("disk", idleness)]),
    warning_days: 7,
    final_notice_days: 7,
    snooze_days: 7,
    max_snoozes: 2,
  }

  var feed = Feed {
    resources: [Resource { id: "d", kind: "disk", monthly_cost: 40, owner: "ann" }],
    attachments: [],
    staff_changes: [:joined(Position { person: "ann" })],
  }

  feed.usage["d"] = [Reading { date: march(1), metrics: Map.of_pairs([("reads", 0.0)]) }]
  var tracker = Tracker()
  report = Report(tracker.run(policy, feed, march(2)), policy, march(2))
  expect report.notices == [
    NoticeDue { to: "ann", kind: :warning, deadline: march(9), resources: ["d"], monthly_cost: 40 },
  ]
  expect report.by_owner == [OwnerCost { owner: "ann", resources: ["d"], monthly_cost: 40 }]

  tracker = json.decode_strict<Tracker>(json.encode(tracker))
  expect tracker.run(policy, feed, march(2)) fails NotAfterLastRun { last_run: march(2) }
}

test "a saved tracker keeps its handovers" {
  saved = """
    \{"last_run":"2027-03-03","staff":\{"employees":\{}},"records":\{"d":\{"history":\{},
    "progress":\{"is_stopped":false,"snoozes_used":0},"transfer":\{"listed_owner":"ann","to":"bob"}}}}
    """
  expect json.encode(json.decode_strict<Tracker>(saved)) == saved.replace("\n", "")
}

test "a tracker that an older build saved keeps its measured days" {
  saved = """
    \{"last_run":"2027-03-03","staff":\{"employees":\{}},"records":\{"d":\{"history":
    \{"measured":\{"first":"2027-03-01","last":"2027-03-02"},"thresholds":\{"reads":0.5}},
    "progress":\{"is_stopped":false,"snoozes_used":0}}}}
    """
  expect json.encode(json.decode_strict<Tracker>(saved)) == saved.replace("\n", "")
}
