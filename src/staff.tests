import ./helpers { joined, left, moved }

// Ann and Bob report to Meg, who reports to Vic. Fay is in finance.
fn company(changes: [Change]) -> Staff {
  start = [joined("ann", "meg"), joined("bob", "meg"), joined("meg", "vic"), joined("vic")]
  Staff().after(start[..] + [joined("fay")] + changes)
}

fn answers_for_ann(changes: [Change]) -> Person? {
  company(changes).find_responsible(["ann"], "fay")[0]
}

test "the owner comes first, then their successor, their managers and the fallback" {
  expect answers_for_ann([]) == "ann"
  expect answers_for_ann([left("ann", "bob")]) == "bob"
  expect answers_for_ann([left("ann")]) == "meg"
  expect answers_for_ann([left("ann"), left("meg")]) == "vic"
  expect answers_for_ann([left("ann"), left("meg", "bob")]) == "bob"
  expect answers_for_ann([left("ann"), left("meg"), left("vic")]) == "fay"
  expect answers_for_ann([left("ann"), left("meg"), left("vic"), left("fay")]) is none
}

test "a reorganization is followed, before or after the owner leaves" {
  expect answers_for_ann([moved("ann", "vic"), left("ann")]) == "vic"
  expect answers_for_ann([left("ann"), moved("ann", "vic")]) == "vic"
}

test "a successor who leads nowhere gives way to the manager" {
  expect answers_for_ann([left("ann", "stranger")]) == "meg"
  expect answers_for_ann([moved("bob", none), left("ann", "bob"), left("bob", "ann")]) == "meg"
}

test "a ring of managers who have left ends at the fallback" {
  expect answers_for_ann([moved("meg", "ann"), left("ann"), left("meg")]) == "fay"
}

test "someone who comes back is responsible again" {
  expect answers_for_ann([left("ann", "bob"), joined("ann")]) == "ann"
}

test "a resource with no known owner goes to the fallback" {
  expect company([]).find_responsible([none], "fay")[0] == "fay"
  expect company([]).find_responsible(["stranger"], "fay")[0] == "fay"
  expect company([]).find_responsible(["stranger"], none)[0] is none
}

test "each owner in a ring of leavers has their own stand-in, whoever was looked for first" {
  staff = company([moved("ann", "vic"), left("ann", "bob"), left("bob", "ann")])
  expect staff.find_responsible(["ann", "bob", none, "ann", "vic"], "fay")
    == ["meg", "vic", "fay", "meg", "vic"]
  expect staff.find_responsible(["bob", "ann", none], "ann") == ["vic", "meg", "meg"]
}

test "only someone who has joined can move or leave" {
  expect company([left("anne")]) fails NeverJoined { person: "anne" }
  expect company([moved("anne", "vic")]) fails NeverJoined { person: "anne" }
}
