// Use from before the idle period, which is 3 days here.
import ./estates { Estate, summary }
import ./helpers { attached, quiet, server, used, weekly_policy }

test "a server that was last used weeks ago is idle, and so is the disk that it needs" {
  var estate = Estate(
    weekly_policy(),
    [server("lab", "ann", 300), server("lab-disk", "ann", 40)],
    [attached("lab", "lab-disk")],
  )

  estate.measure("lab", used(15) + quiet([58, 59, 60]))
  estate.measure("lab-disk", quiet([58, 59, 60]))
  expect summary(estate.run(61)) == [
    "warning to ann by day 68: lab lab-disk",
    "warned, 2 snoozes: lab lab-disk",
    "in use 0.00, needed 0.00, at stake 340.00",
  ]
}

test "use on the idle period's first day counts, and before it the period's readings decide" {
  var estate = Estate(weekly_policy(), [
    server("three-days", "ann", 1),
    server("four-days", "ann", 20),
    server("gap", "ann", 400),
  ])

  estate.measure("three-days", used(58) + quiet([59, 60]))
  estate.measure("four-days", used(57) + quiet([58, 59, 60]))
  estate.measure("gap", used(15) + quiet([58, 60]))
  expect summary(estate.run(61)) == [
    "warning to ann by day 68: four-days",
    "warned, 2 snoozes: four-days",
    "unmeasured, 2 snoozes: gap",
    "missing days 59 to 59: gap",
    "in use 1.00, needed 0.00, at stake 20.00",
  ]
}

test "old use in a later feed counts only once the resource has been warned" {
  var estate = Estate(weekly_policy(), [server("lab", "ann", 300)])
  estate.measure("lab", quiet([59]))
  expect summary(estate.run(60)) == [
    "unmeasured, 2 snoozes: lab",
    "missing days 57 to 58: lab",
    "in use 0.00, needed 0.00, at stake 0.00",
  ]

  estate.measure("lab", used(15) + quiet([58, 59, 60]))
  expect summary(estate.run(61)) == [
    "warning to ann by day 68: lab",
    "warned, 2 snoozes: lab",
    "in use 0.00, needed 0.00, at stake 300.00",
  ]

  estate.measure("lab", used(62) + quiet([61, 63, 64, 65, 66]))
  expect summary(estate.run(67))
    == ["withdrawal to ann: lab", "in use 300.00, needed 0.00, at stake 0.00"]
}

test "old use counts if the resource needs one that has been warned" {
  var estate = Estate(weekly_policy(), [server("lab-disk", "ann", 40)])
  estate.measure("lab-disk", quiet([58, 59, 60]))
  expect summary(estate.run(61)) == [
    "warning to ann by day 68: lab-disk",
    "warned, 2 snoozes: lab-disk",
    "in use 0.00, needed 0.00, at stake 40.00",
  ]

  estate.list(server("lab", "ann", 300))
  estate.list(server("other", "ann", 5))
  estate.measure("lab", used(62) + quiet([64, 65, 66]))
  estate.measure("other", used(62) + quiet([64, 65, 66]))
  estate.measure("lab-disk", quiet([64, 65, 66]))
  estate.feed.attachments = [attached("lab", "lab-disk")]
  expect summary(estate.run(67)) == [
    "withdrawal to ann: lab-disk",
    "warning to ann by day 74: other",
    "warned, 2 snoozes: other",
    "in use 300.00, needed 40.00, at stake 5.00",
  ]
}

test "use is still known after a day out of the feed, whatever later readings say" {
  var estate = Estate(weekly_policy(), [server("lab", "ann", 300)])
  estate.measure("lab", used(61))
  expect summary(estate.run(61)) == ["in use 300.00, needed 0.00, at stake 0.00"]

  estate.unlist("lab")
  _ = estate.run(62)

  // Over the whole of day 61, the morning's use averages out below the threshold.
  estate.list(server("lab", "ann", 300))
  estate.measure("lab", quiet([60, 61, 62]))
  expect summary(estate.run(63)) == ["in use 300.00, needed 0.00, at stake 0.00"]
}

test "old use isn't new again after a day out of the feed" {
  var estate = Estate(weekly_policy(), [server("lab", "ann", 300)])
  estate.measure("lab", used(15))
  _ = estate.run(60)

  estate.unlist("lab")
  estate.list(server("lab-disk", "ann", 40))
  estate.measure("lab-disk", quiet([58, 59, 60]))
  _ = estate.run(61)

  estate.list(server("lab", "ann", 300))
  estate.measure("lab", used(15) + quiet([59, 60, 61]))
  estate.measure("lab-disk", quiet([61]))
  estate.feed.attachments = [attached("lab", "lab-disk")]
  expect summary(estate.run(62)) == [
    "warning to ann by day 69: lab",
    "warned, 2 snoozes: lab-disk lab",
    "in use 0.00, needed 0.00, at stake 340.00",
  ]
}
