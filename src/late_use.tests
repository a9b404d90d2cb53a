// Use from before the idle period, which is 3 days here.
import ./estates { Estate, quiet, used }
import ./helpers { attached }

test "a server that was last used weeks ago is idle, and so is the disk that it needs" {
  var estate = Estate {}
  estate.measure("lab", 300, used(15) + quiet([58, 59, 60]))
  estate.measure("lab-disk", 40, quiet([58, 59, 60]))
  estate.feed.attachments = [attached("lab", "lab-disk")]
  expect estate.run(61) == [
    "warning to ann by day 68: lab lab-disk",
    "warned, 2 snoozes: lab lab-disk",
    "in use 0.00, needed 0.00, at stake 340.00",
  ]
}

test "use on the idle period's first day counts, and before it the period's readings decide" {
  var estate = Estate {}
  estate.measure("three-days", 1, used(58) + quiet([59, 60]))
  estate.measure("four-days", 20, used(57) + quiet([58, 59, 60]))
  estate.measure("gap", 400, used(15) + quiet([58, 60]))
  expect estate.run(61) == [
    "warning to ann by day 68: four-days",
    "warned, 2 snoozes: four-days",
    "unmeasured, 2 snoozes: gap",
    "missing days 59 to 59: gap",
    "in use 1.00, needed 0.00, at stake 20.00",
  ]
}

test "old use in a later feed counts only once the resource has been warned" {
  var estate = Estate {}
  estate.measure("lab", 300, quiet([59]))
  expect estate.run(60) == [
    "unmeasured, 2 snoozes: lab",
    "missing days 57 to 58: lab",
    "in use 0.00, needed 0.00, at stake 0.00",
  ]

  estate.measure("lab", 300, used(15) + quiet([58, 59, 60]))
  expect estate.run(61) == [
    "warning to ann by day 68: lab",
    "warned, 2 snoozes: lab",
    "in use 0.00, needed 0.00, at stake 300.00",
  ]

  estate.measure("lab", 300, used(62) + quiet([61, 63, 64, 65, 66]))
  expect estate.run(67) == ["withdrawal to ann: lab", "in use 300.00, needed 0.00, at stake 0.00"]
}

test "old use counts if the resource needs one that has been warned" {
  var estate = Estate {}
  estate.measure("lab-disk", 40, quiet([58, 59, 60]))
  expect estate.run(61) == [
    "warning to ann by day 68: lab-disk",
    "warned, 2 snoozes: lab-disk",
    "in use 0.00, needed 0.00, at stake 40.00",
  ]

  estate.measure("lab", 300, used(62) + quiet([64, 65, 66]))
  estate.measure("other", 5, used(62) + quiet([64, 65, 66]))
  estate.measure("lab-disk", 40, quiet([64, 65, 66]))
  estate.feed.attachments = [attached("lab", "lab-disk")]
  expect estate.run(67) == [
    "withdrawal to ann: lab-disk",
    "warning to ann by day 74: other",
    "warned, 2 snoozes: other",
    "in use 300.00, needed 40.00, at stake 5.00",
  ]
}

test "use is still known after a day out of the feed, whatever later readings say" {
  var estate = Estate {}
  estate.measure("lab", 300, used(61))
  expect estate.run(61) == ["in use 300.00, needed 0.00, at stake 0.00"]

  estate.feed.resources.clear()
  _ = estate.run(62)

  // Over the whole of day 61, the morning's use averages out below the threshold.
  estate.measure("lab", 300, quiet([60, 61, 62]))
  expect estate.run(63) == ["in use 300.00, needed 0.00, at stake 0.00"]
}

test "old use isn't new again after a day out of the feed" {
  var estate = Estate {}
  estate.measure("lab", 300, used(15))
  _ = estate.run(60)

  estate.feed.resources.clear()
  estate.measure("lab-disk", 40, quiet([58, 59, 60]))
  _ = estate.run(61)

  estate.measure("lab", 300, used(15) + quiet([59, 60, 61]))
  estate.measure("lab-disk", 40, quiet([61]))
  estate.feed.attachments = [attached("lab", "lab-disk")]
  expect estate.run(62) == [
    "warning to ann by day 69: lab",
    "warned, 2 snoozes: lab-disk lab",
    "in use 0.00, needed 0.00, at stake 340.00",
  ]
}
