// What follows from the attachments between resources. Here a resource is just its position in the
// inventory.
import graph

pub data Link { dependent: Size, needed: Size }

pub fn are_within(links: [Link], count: Size) -> Bool {
  links.all(link => link.dependent < count and link.needed < count)
}

// Flags each resource that's active, or that an active one needs through any number of links.
pub fn find_spared(is_active: [Bool], links: [Link]) -> List<Bool> {
  require are_within(links, is_active.size)
  claim result.size == is_active.size
  claim every at, active in is_active {
    if active { result[at] }
  }

  claim every link in links {
    if result[link.dependent] { result[link.needed] }
  }

  var needs = List.filled(is_active.size, List<Size>())
  for at, link in links {
    invariant every done in links[..at] { needs[done.dependent].has(done.needed) }

    needs[link.dependent].push(link.needed)
  }

  var is_spared = copy is_active, waiting = List<Size>()
  for resource, active in is_active {
    invariant every at in 0..resource {
      if is_active[at] { waiting.has(at) }
    }

    if active { waiting.push(resource) }
  }

  while waiting.pop() is some(resource) {
    // A link that's still to be followed starts at a waiting resource, so none is left at the end.
    invariant every link in links { is_followed(link, is_spared, waiting) }

    for done, needed in needs[resource] {
      invariant every link in links {
        link.dependent == resource or is_followed(link, is_spared, waiting)
      }

      invariant every earlier in needs[resource][..done] { is_spared[earlier] }

      if not is_spared[needed] {
        is_spared[needed] = true
        waiting.push(needed)
      }
    }
  }

  is_spared
}

spec fn is_followed(link: Link, is_spared: [Bool], waiting: [Size]) -> Bool {
  is_spared.get(link.dependent) != true
    or is_spared.get(link.needed) == true
    or waiting.has(link.dependent)
}

// Gives each resource the position of the first one in its group. Links in either direction make a
// group, but a spared resource stands alone, so that sharing one doesn't tie idle servers together.
pub fn find_groups(is_spared: [Bool], links: [Link]) -> List<Size> {
  require are_within(links, is_spared.size)
  claim result.size == is_spared.size
  claim every link in links {
    is_spared[link.dependent]
      or is_spared[link.needed]
      or result[link.dependent] == result[link.needed]
  }

  var groups = graph.UnionFind.new()
  for at, link in links {
    invariant every done in links[..at] {
      is_spared[done.dependent]
        or is_spared[done.needed]
        or groups.smallest_in_set(done.dependent) == groups.smallest_in_set(done.needed)
    }

    if not is_spared[link.dependent] and not is_spared[link.needed] {
      _ = groups.union(link.dependent, link.needed)
    }
  }

  groups.labels(is_spared.size)
}
