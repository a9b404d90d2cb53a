// What follows from the attachments between resources. Here a resource is just its position in the
// inventory.
import graph

part proofs/links

pub data Link { dependent: Size, needed: Size }

pub fn are_within(links: [Link], count: Size) -> Bool {
  links.all(link => link.dependent < count and link.needed < count)
}

// `from` is `to`, or needs it however indirectly.
pub spec fn leads_to(links: [Link], from: Int, to: Int) -> Bool {
  any steps: Steps { leads_within(links, from, to, steps.count) }
}

spec data Steps { count: Int }

spec fn leads_within(links: [Link], from: Int, to: Int, steps: Int) -> Bool {
  decreases steps

  from == to
    or (steps > 0 and any link in links {
      link.needed == to and leads_within(links, from, link.dependent, steps - 1)
    })
}

pub spec fn is_needed_by_any(links: [Link], is_flagged: [Bool], at: Int) -> Bool {
  any from in 0..is_flagged.size { is_flagged[from] and leads_to(links, from, at) }
}

// Finds each resource that's flagged, or that a flagged one needs through any number of links.
pub fn find_needed(is_flagged: [Bool], links: [Link]) -> List<Bool> {
  require are_within(links, is_flagged.size)
  claim result.size == is_flagged.size
  claim every at, flagged in is_flagged {
    if flagged { result[at] }
  }

  claim every link in links {
    if result[link.dependent] { result[link.needed] }
  }

  claim every at, found in result { found == is_needed_by_any(links, is_flagged, at) }

  var needs = List.filled(is_flagged.size, List<Size>())
  for at, link in links {
    invariant every done in links[..at] { needs[done.dependent].has(done.needed) }

    invariant every dependent, list in needs {
      every needed in list { links.has(Link { dependent, needed }) }
    }

    needs[link.dependent].push(link.needed)
  }

  var is_found = copy is_flagged, waiting = List<Size>()
  for resource, flagged in is_flagged {
    invariant every at in 0..resource {
      if is_flagged[at] { waiting.has(at) }
    }

    invariant every at in waiting { at < is_flagged.size and is_flagged[at] }

    if flagged { waiting.push(resource) }
  }

  while waiting.pop() is some(resource) {
    // A link that's still to be followed starts at a waiting resource, so none is left at the end.
    invariant every link in links { is_followed(link, is_found, waiting) }

    // Nothing is found without a chain of links from a flagged resource.
    invariant every at, found in is_found {
      if found { is_needed_by_any(links, is_flagged, at) }
    }

    for done, needed in needs[resource] {
      invariant every link in links {
        link.dependent == resource or is_followed(link, is_found, waiting)
      }

      invariant every earlier in needs[resource][..done] { is_found[earlier] }
      invariant every at in waiting { at < is_found.size and is_found[at] }

      proof follow_link(links, is_flagged, Link { dependent: resource, needed })

      if not is_found[needed] {
        is_found[needed] = true
        waiting.push(needed)
      }
    }
  }

  prove every at in 0..is_found.size {
    if is_needed_by_any(links, is_flagged, at) { is_found[at] }
  } by {
    closed_holds_needed(links, is_flagged, is_found, at)
  }

  is_found
}

spec fn is_followed(link: Link, is_found: [Bool], waiting: [Size]) -> Bool {
  is_found.get(link.dependent) != true
    or is_found.get(link.needed) == true
    or waiting.has(link.dependent)
}

// Finds each resource that's flagged, or that needs a flagged one through any number of links.
pub fn find_dependents(is_flagged: [Bool], links: [Link]) -> List<Bool> {
  require are_within(links, is_flagged.size)
  claim result.size == is_flagged.size
  claim every at, found in result {
    found == any to in 0..is_flagged.size { is_flagged[to] and leads_to(links, at, to) }
  }

  reversed = links.map(link => Link { dependent: link.needed, needed: link.dependent })
  prove every from in 0..is_flagged.size {
    every to in 0..is_flagged.size { leads_to(links, from, to) == leads_to(reversed, to, from) }
  } by {
    // Each list of links is the reverse of the other.
    leads_back(links, reversed, from, to)
    leads_back(reversed, links, to, from)
  }

  find_needed(is_flagged, reversed)
}

// The links between resources that aren't spared, in both directions.
pub spec fn ties(links: [Link], is_spared: [Bool]) -> [Link] {
  kept = links.filter(link => {
    is_spared.get(link.dependent) == false and is_spared.get(link.needed) == false
  })

  kept + kept.map(link => Link { dependent: link.needed, needed: link.dependent })
}

// Gives each resource the position of the first one in its group. Links in either direction make a
// group, but a spared resource stands alone, so that sharing one doesn't tie idle servers together.
pub fn find_groups(is_spared: [Bool], links: [Link]) -> List<Size> {
  require are_within(links, is_spared.size)
  claim result.size == is_spared.size
  claim every link in links {
    is_spared[link.dependent]
      or is_spared[link.needed]
      or result[link.dependent] == result[link.needed]
  }

  claim every a in 0..result.size {
    every b in 0..result.size {
      (result[a] == result[b]) == leads_to(ties(links, is_spared), a, b)
    }
  }

  spec tied = ties(links, is_spared)
  var groups = graph.UnionFind.new()
  for at, link in links {
    invariant every done in links[..at] {
      is_spared[done.dependent]
        or is_spared[done.needed]
        or groups.smallest_in_set(done.dependent) == groups.smallest_in_set(done.needed)
    }

    invariant joins_only_chains(groups, tied)

    if not is_spared[link.dependent] and not is_spared[link.needed] {
      spec before = groups
      _ = groups.union(link.dependent, link.needed)
      proof union_follows_link(before, groups, tied, link)
    }
  }

  labels = groups.labels(is_spared.size)
  prove every a in 0..labels.size {
    every b in 0..labels.size {
      if leads_to(tied, a, b) { labels[a] == labels[b] }
    }
  } by {
    chain_keeps_label(tied, labels, a, b)
  }

  labels
}
