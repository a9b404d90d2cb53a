import ./helpers { attached, cpu_reading, day, server, short_policy }

fn index(resources: [Resource], attachments: [Attachment] = []) -> Inventory {
  Feed { resources, attachments }.index(short_policy(), day(5))
}

test "attachments become links between positions" {
  inventory = index([server("disk"), server("web")], [attached("web", "disk")])
  expect inventory.links == [Link { dependent: 1, needed: 0 }]
  expect inventory.positions == Map.of_pairs<ResourceId, Size>([("disk", 0), ("web", 1)])
}

test "a resource that's listed twice is refused, since its cost would be counted twice" {
  expect index([server("web"), server("web")]) fails InvalidFeed.listed_twice("web")
}

test "both ends of an attachment have to be listed" {
  attachment = each(attached("web", "disk"), attached("disk", "web"))
  expect index([server("web")], [attachment]) fails InvalidFeed.attached_but_not_listed("disk")
}

test "a kind needs thresholds" {
  expect index([Resource { ..server("q"), kind: "queue" }]) fails InvalidFeed.unknown_kind("q")
}

test "usage can be of today, but not of tomorrow" {
  var feed = Feed { resources: [server("web")], attachments: [] }
  feed.usage["web"] = [cpu_reading(5, true)]
  _ = feed.index(short_policy(), day(5))
  expect feed.index(short_policy(), day(4)) fails InvalidFeed.usage_in_future("web")
}

test "the costs have to add up without overflow" {
  largest = server("a", monthly_cost: Money.units(Int.max_value()))
  _ = index([largest, server("b", monthly_cost: 0)])
  expect index([largest, server("b", monthly_cost: 0.01)]) fails InvalidFeed.total_cost_too_large
}

test "JSON with a negative number or without its attachments is refused" {
  text = """
    \{"resources": [\{"id": "web", "kind": "server", "monthly_cost": 12.5}], "attachments": [],
     "usage": \{"web": [\{"date": "2027-01-01", "metrics": \{"cpu": 7}}]}}
    """
  expect json.decode_strict<Feed>(text).resources == [server("web", none, 12.5)]
  damaged = each(
    text.replace("12.5", "-12.5"),
    text.replace(": 7", ": -1"),
    text.replace(`"attachments": [],`, ""),
  )
  expect json.decode_strict<Feed>(damaged) fails json.Error { .. }
}
