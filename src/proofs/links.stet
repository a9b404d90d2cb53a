// Lemmas about chains of links.
part of links

proof fn leads_in(links: [Link], from: Int, to: Int, steps: Steps) {
  require leads_within(links, from, to, steps.count)
  claim leads_to(links, from, to)
}

pub proof fn leads_to_itself(links: [Link], at: Int) { claim leads_to(links, at, at) }

proof fn leads_further(links: [Link], from: Int, link: Link) {
  require links.has(link)
  claim if leads_to(links, from, link.dependent) { leads_to(links, from, link.needed) }

  prove every steps: Steps {
    if leads_within(links, from, link.dependent, steps.count) { leads_to(links, from, link.needed) }
  } by {
    leads_in(links, from, link.needed, Steps { count: max(steps.count, 0) + 1 })
  }
}

proof fn follow_link(links: [Link], is_flagged: [Bool], link: Link) {
  require links.has(link), is_needed_by_any(links, is_flagged, link.dependent)
  claim is_needed_by_any(links, is_flagged, link.needed)

  prove every from in 0..is_flagged.size {
    if leads_to(links, from, link.dependent) { leads_to(links, from, link.needed) }
  } by {
    leads_further(links, from, link)
  }
}

spec fn is_closed(links: [Link], is_found: [Bool]) -> Bool {
  every link in links {
    if is_found.get(link.dependent) == true { is_found.get(link.needed) == true }
  }
}

proof fn closed_holds_chain(links: [Link], is_found: [Bool], from: Int, to: Int, steps: Int) {
  require is_closed(links, is_found), is_found.get(from) == true
  claim if leads_within(links, from, to, steps) { is_found.get(to) == true }
  decreases steps

  if steps > 0 {
    prove every link in links {
      if leads_within(links, from, link.dependent, steps - 1) {
        is_found.get(link.dependent) == true
      }
    } by {
      closed_holds_chain(links, is_found, from, link.dependent, steps - 1)
    }
  }
}

proof fn closed_holds_needed(links: [Link], is_flagged: [Bool], is_found: [Bool], to: Int) {
  require is_closed(links, is_found)
  require every at, start in is_flagged {
    if start { is_found.get(at) == true }
  }

  claim if is_needed_by_any(links, is_flagged, to) { is_found.get(to) == true }

  prove every from in 0..is_flagged.size {
    every steps: Steps {
      if is_flagged[from] and leads_within(links, from, to, steps.count) {
        is_found.get(to) == true
      }
    }
  } by {
    closed_holds_chain(links, is_found, from, to, steps.count)
  }
}

spec fn reverses_all(reversed: [Link], links: [Link]) -> Bool {
  every link in links {
    reversed.has(Link { dependent: link.needed, needed: link.dependent })
  }
}

// Reversing a chain's links, one at a time from its end, extends a chain of reversed ones.
proof fn chain_leads_back(
  links: [Link],
  reversed: [Link],
  from: Int,
  to: Int,
  end: Int,
  steps: Int,
) {
  require reverses_all(reversed, links)
  claim if leads_within(links, from, to, steps) and leads_to(reversed, end, to) {
    leads_to(reversed, end, from)
  }

  decreases steps

  if steps > 0 {
    prove every link in links {
      if leads_within(links, from, link.dependent, steps - 1)
          and leads_to(reversed, end, link.needed) {
        leads_to(reversed, end, from)
      }
    } by {
      leads_further(reversed, end, Link { dependent: link.needed, needed: link.dependent })
      chain_leads_back(links, reversed, from, link.dependent, end, steps - 1)
    }
  }
}

proof fn leads_back(links: [Link], reversed: [Link], from: Int, to: Int) {
  require reverses_all(reversed, links)
  claim if leads_to(links, from, to) { leads_to(reversed, to, from) }

  prove every steps: Steps {
    if leads_within(links, from, to, steps.count) { leads_to(reversed, to, from) }
  } by {
    chain_leads_back(links, reversed, from, to, to, steps.count)
  }
}

proof fn chain_leads_on(links: [Link], from: Int, middle: Int, to: Int, steps: Int) {
  require leads_to(links, from, middle)
  claim if leads_within(links, middle, to, steps) { leads_to(links, from, to) }
  decreases steps

  if steps > 0 {
    prove every link in links {
      if leads_within(links, middle, link.dependent, steps - 1) {
        leads_to(links, from, link.needed)
      }
    } by {
      chain_leads_on(links, from, middle, link.dependent, steps - 1)
      leads_further(links, from, link)
    }
  }
}

proof fn leads_across(links: [Link], from: Int, link: Link, to: Int) {
  require links.has(link)
  claim if leads_to(links, from, link.dependent) and leads_to(links, link.needed, to) {
    leads_to(links, from, to)
  }

  leads_further(links, from, link)
  prove every steps: Steps {
    if leads_to(links, from, link.needed) and leads_within(links, link.needed, to, steps.count) {
      leads_to(links, from, to)
    }
  } by {
    chain_leads_on(links, from, link.needed, to, steps.count)
  }
}

spec fn joins_only_chains(groups: graph.UnionFind, links: [Link]) -> Bool {
  every a: Size {
    every b: Size {
      if groups.smallest_in_set(a) == groups.smallest_in_set(b) { leads_to(links, a, b) }
    }
  }
}

proof fn union_follows_link(was: graph.UnionFind, now: graph.UnionFind, links: [Link], link: Link) {
  require joins_only_chains(was, links)
  require links.has(link), links.has(Link { dependent: link.needed, needed: link.dependent })
  require every k: Size {
    now.smallest_in_set(k)
      == if was.smallest_in_set(k) == was.smallest_in_set(link.dependent)
          or was.smallest_in_set(k) == was.smallest_in_set(link.needed) {
            min(was.smallest_in_set(link.dependent), was.smallest_in_set(link.needed))
          } else {
            was.smallest_in_set(k)
          }
  }

  claim joins_only_chains(now, links)

  prove every a: Size {
    every b: Size {
      if now.smallest_in_set(a) == now.smallest_in_set(b) { leads_to(links, a, b) }
    }
  } by {
    // A new chain crosses the link, one way or the other.
    leads_across(links, a, link, b)
    leads_across(links, a, Link { dependent: link.needed, needed: link.dependent }, b)
  }
}

proof fn chain_keeps_label(links: [Link], labels: [Size], from: Int, to: Int) {
  require every link in links { labels.get(link.dependent) == labels.get(link.needed) }
  require 0 <= from < labels.size
  claim if leads_to(links, from, to) { labels.get(to) == labels[from] }

  is_same = labels.map(label => label == labels[from])
  prove every steps: Steps {
    if leads_within(links, from, to, steps.count) { is_same.get(to) == true }
  } by {
    closed_holds_chain(links, is_same, from, to, steps.count)
  }
}

pub proof fn chains_stay_in_groups(links: [Link], is_spared: [Bool], groups: [Size]) {
  require groups.size == is_spared.size
  require every link in links {
    link.dependent < groups.size
      and link.needed < groups.size
      and is_held_with(is_spared, groups, link.dependent, link.needed)
  }

  claim every from in 0..groups.size {
    every to in 0..groups.size {
      if leads_to(links, from, to) { is_held_with(is_spared, groups, from, to) }
    }
  }

  prove every from in 0..groups.size {
    every to in 0..groups.size {
      every steps: Steps {
        if leads_within(links, from, to, steps.count) { is_held_with(is_spared, groups, from, to) }
      }
    }
  } by {
    is_held = range_list(0, groups.size).map(at => is_held_with(is_spared, groups, from, at))
    closed_holds_chain(links, is_held, from, to, steps.count)
  }
}

// The needed resource is spared, or else neither is and they're in one group.
pub spec fn is_held_with(is_spared: [Bool], groups: [Size], dependent: Int, needed: Int) -> Bool {
  is_spared.get(needed) == true
    or (is_spared.get(dependent) == false and groups.get(dependent) == groups.get(needed))
}
