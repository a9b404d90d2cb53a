// What follows from the attachments between resources. Here a resource is just its position in the
// inventory.
import graph

part proofs/links

pub data Link { dependent: Size, needed: Size }

pub fn are_within(links: [Link], count: Size) -> Bool {
  links.all(link => link.dependent < count and link.needed < count)
}

// `from` is `to`, or needs it however indirectly.
pub spec fn leads_to(links: [Link], from: Int, to: Int) -> Bool {
  any steps: Steps { leads_within(links, from, to, steps.count) }
}

spec data Steps { count: Int }

spec fn leads_within(links: [Link], from: Int, to: Int, steps: Int) -> Bool {
  decreases steps

  from == to
    or (steps > 0 and any link in links {
      link.needed == to and leads_within(links, from, link.dependent, steps - 1)
    })
}

pub spec fn is_needed_by_any(links: [Link], is_flagged: [Bool], at: Int) -> Bool {
  any from in 0..is_flagged.size { is_flagged[from] and leads_to(links, from, at) }
}

// Flags each resource that's active, or that an active one needs through any number of links.
pub fn find_spared(is_active: [Bool], links: [Link]) -> List<Bool> {
  require are_within(links, is_active.size)
  claim result.size == is_active.size
  claim every at, active in is_active {
    if active { result[at] }
  }

  claim every link in links {
    if result[link.dependent] { result[link.needed] }
  }

  claim every at, spared in result { spared == is_needed_by_any(links, is_active, at) }

  var needs = List.filled(is_active.size, List<Size>())
  for at, link in links {
    invariant every done in links[..at] { needs[done.dependent].has(done.needed) }

    invariant every dependent, list in needs {
      every needed in list { links.has(Link { dependent, needed }) }
    }

    needs[link.dependent].push(link.needed)
  }

  var is_spared = copy is_active, waiting = List<Size>()
  for resource, active in is_active {
    invariant every at in 0..resource {
      if is_active[at] { waiting.has(at) }
    }

    invariant every at in waiting { at < is_active.size and is_active[at] }

    if active { waiting.push(resource) }
  }

  prove every at, active in is_active {
    if active { is_needed_by_any(links, is_active, at) }
  } by {
    leads_to_itself(links, at)
  }

  while waiting.pop() is some(resource) {
    // A link that's still to be followed starts at a waiting resource, so none is left at the end.
    invariant every link in links { is_followed(link, is_spared, waiting) }
    invariant every at in waiting { at < is_spared.size and is_spared[at] }
    invariant every at, spared in is_spared {
      if spared { is_needed_by_any(links, is_active, at) }
    }

    for done, needed in needs[resource] {
      invariant every link in links {
        link.dependent == resource or is_followed(link, is_spared, waiting)
      }

      invariant every earlier in needs[resource][..done] { is_spared[earlier] }
      invariant is_spared[resource]
      invariant every at in waiting { at < is_spared.size and is_spared[at] }
      invariant every at, spared in is_spared {
        if spared { is_needed_by_any(links, is_active, at) }
      }

      proof follow_link(links, is_active, Link { dependent: resource, needed })

      if not is_spared[needed] {
        is_spared[needed] = true
        waiting.push(needed)
      }
    }
  }

  prove every at in 0..is_spared.size {
    if is_needed_by_any(links, is_active, at) { is_spared[at] }
  } by {
    closed_holds_needed(links, is_active, is_spared, at)
  }

  is_spared
}

// Flags each resource that's flagged already, or that needs one through any number of links.
pub fn find_dependents(is_flagged: [Bool], links: [Link]) -> List<Bool> {
  require are_within(links, is_flagged.size)
  claim result.size == is_flagged.size
  claim every at, is_found in result {
    is_found == any to in 0..is_flagged.size { is_flagged[to] and leads_to(links, at, to) }
  }

  reversed = links.map(link => Link { dependent: link.needed, needed: link.dependent })
  prove every from in 0..is_flagged.size {
    every to in 0..is_flagged.size { leads_to(links, from, to) == leads_to(reversed, to, from) }
  } by {
    leads_back(links, reversed, from, to)
    leads_back(reversed, links, to, from)
  }

  find_spared(is_flagged, reversed)
}

spec fn is_followed(link: Link, is_spared: [Bool], waiting: [Size]) -> Bool {
  is_spared.get(link.dependent) != true
    or is_spared.get(link.needed) == true
    or waiting.has(link.dependent)
}

// Gives each resource the position of the first one in its group. Links in either direction make a
// group, but a spared resource stands alone, so that sharing one doesn't tie idle servers together.
pub fn find_groups(is_spared: [Bool], links: [Link]) -> List<Size> {
  require are_within(links, is_spared.size)
  claim result.size == is_spared.size
  claim every link in links {
    is_spared[link.dependent]
      or is_spared[link.needed]
      or result[link.dependent] == result[link.needed]
  }

  var groups = graph.UnionFind.new()
  for at, link in links {
    invariant every done in links[..at] {
      is_spared[done.dependent]
        or is_spared[done.needed]
        or groups.smallest_in_set(done.dependent) == groups.smallest_in_set(done.needed)
    }

    if not is_spared[link.dependent] and not is_spared[link.needed] {
      _ = groups.union(link.dependent, link.needed)
    }
  }

  groups.labels(is_spared.size)
}
