fn links_of(pairs: [(Size, Size)]) -> List<Link> {
  pairs.map(((dependent, needed)) => Link { dependent, needed })
}

test "what an active resource needs is spared, but not what needs it" {
  chain = links_of([(0, 1), (1, 2), (2, 3)])
  expect find_needed([false, true, false, false], chain) == [false, true, true, true]
}

test "resources that only need each other aren't spared" {
  ring = links_of([(0, 1), (1, 0), (2, 2)])
  expect find_needed([false, false, false], ring) == [false, false, false]
  expect find_needed([false, true, false], ring) == [true, true, false]
}

test "servers that share a disk are one group, unless the disk is spared" {
  shared_disk = links_of([(0, 2), (1, 2)])
  expect find_groups([false, false, false, false], shared_disk) == [0, 0, 0, 3]
  expect find_groups([false, false, true, false], shared_disk) == [0, 1, 2, 3]
}

test "a long chain is followed to its end" {
  chain = List.filled_by(49_999, at => Link { dependent: at, needed: at + 1 })
  expect find_needed(List.filled_by(50_000, at => at == 0), chain).all(spared => spared)
  expect find_groups(List.filled(50_000, false), chain).all(group => group == 0)
}

test "what needs a flagged resource is found however indirectly, but not what that one needs" {
  chain = links_of([(0, 1), (1, 2), (2, 3), (4, 3)])
  expect find_dependents([false, false, true, false, false], chain)
    == [true, true, true, false, false]
}
