// What follows from the attachments between resources. Here a resource is just its position in the
// inventory.
import graph

pub data Link { dependent: Size, needed: Size }

pub fn are_within(links: [Link], count: Size) -> Bool {
  links.all(link => link.dependent < count and link.needed < count)
}

// Flags each resource that's active, or that an active one needs through any number of links.
pub fn find_spared(is_active: [Bool], links: [Link]) -> List<Bool> {
  require are_within(links, is_active.size)

  var needs = List.filled(is_active.size, List<Size>())
  for link in links { needs[link.dependent].push(link.needed) }

  var is_spared = copy is_active, waiting = List<Size>()
  for resource, active in is_active {
    if active { waiting.push(resource) }
  }

  while waiting.pop() is some(resource) {
    for needed in needs[resource] {
      if not is_spared[needed] {
        is_spared[needed] = true
        waiting.push(needed)
      }
    }
  }

  is_spared
}

// Gives each resource the position of the first one in its group. Links in either direction make a
// group, but a spared resource stands alone, so that sharing one doesn't tie idle servers together.
pub fn find_groups(is_spared: [Bool], links: [Link]) -> List<Size> {
  require are_within(links, is_spared.size)

  var groups = graph.UnionFind.new()
  for link in links {
    if not is_spared[link.dependent] and not is_spared[link.needed] {
      _ = groups.union(link.dependent, link.needed)
    }
  }

  groups.labels(is_spared.size)
}
