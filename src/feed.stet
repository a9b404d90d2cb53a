// One run's input, and the checks that it has to pass before anything is decided from it.
import json { Json }
import time { Date }
import ./links { Link }
import ./policy { Policy }
import ./staff { Change, Person }
import ./usage { Reading }

pub type ResourceId = distinct Text
pub type Money = Decimal(2)
pub type Cost = Money where it >= 0, "can't be negative"

pub data Resource {
  id: ResourceId,
  kind: Text,
  monthly_cost: Cost,
  owner: Person? = none,
  off_since: Date? = none,  // the day on which it was switched off
}

pub data Attachment { resource: ResourceId, needs: ResourceId }

pub type Reply = snooze(Snooze) | hand_over(HandOver)
pub data Snooze { resource: ResourceId, from: Person }
pub data HandOver { resource: ResourceId, from: Person, to: Person }

pub Reply is Json { tag = :member("type") }

// The resources and attachments are all that exist today, and the rest is news since the last run.
// The attachments have no default, because forgetting them would leave needed resources exposed.
pub data Feed {
  resources: List<Resource>,
  attachments: List<Attachment>,
  usage: Map<ResourceId, List<Reading>> = Map(),
  staff_changes: List<Change> = [],
  replies: List<Reply> = [],
}

pub Feed is Json

pub type InvalidFeed =
  | listed_twice(ResourceId)
  | unknown_kind(ResourceId)
  | attached_but_not_listed(ResourceId)
  | usage_in_future(ResourceId)
  | off_in_future(ResourceId)
  | total_cost_too_large

pub InvalidFeed is Shown {
  fn text(self) -> LogLine {
    match self {
      :listed_twice(id) => "{id} is listed twice"
      :unknown_kind(id) => "{id} is of a kind that the policy doesn't have"
      :attached_but_not_listed(id) => "{id} has an attachment, but isn't among the resources"
      :usage_in_future(id) => "{id} has a usage reading that's dated after today"
      :off_in_future(id) => "{id} has an off_since that's after today"
      :total_cost_too_large => "the costs are too large to add up"
    }
  }
}

// The resources of a feed that passed its checks, by their positions in it.
pub data Inventory { positions: Map<ResourceId, Size>, links: List<Link> }

internal spec fn Feed.has_distinct_ids(self) -> Bool {
  every b in 0..@resources.size {
    every a in 0..b { @resources[a].id != @resources[b].id }
  }
}

internal spec fn Feed.attaches(self, dependent: ResourceId, needed: ResourceId) -> Bool {
  any attachment in @attachments {
    attachment.resource == dependent and attachment.needs == needed
  }
}

internal spec fn Feed.readings_of(self, id: ResourceId) -> [Reading] { @usage.get(id) else [] }

// The attachments, with each resource given by its position.
internal spec fn Feed.links(self) -> [Link] {
  @attachments.map(attachment => {
    Link { dependent: @position_of(attachment.resource), needed: @position_of(attachment.needs) }
  })
}

spec fn Feed.position_of(self, id: ResourceId) -> Size {
  @resources.find_where(resource => resource.id == id) else @resources.size
}

internal spec fn Feed.lists(self, id: ResourceId) -> Bool {
  any resource in @resources { resource.id == id }
}

internal spec fn Feed.is_valid(self, policy: Policy, today: Date) -> Bool {
  @has_distinct_ids()
    and @has_usable_kinds_and_costs(policy)
    and (every resource in @resources {
      if resource.off_since is some(date) { date <= today }
    })
    and (every attachment in @attachments {
      @lists(attachment.resource) and @lists(attachment.needs)
    })
    and every _, readings in @usage {
      every reading in readings { reading.date <= today }
    }
}

spec fn Feed.has_usable_kinds_and_costs(self, policy: Policy) -> Bool {
  @resources.all(resource => policy.kinds.has(resource.kind))
    and @resources.sum(resource => resource.monthly_cost.units) <= Int.max_value()
}

internal fn Feed.index(self, policy: Policy, today: Date) -> Inventory {
  claim succeeds == @is_valid(policy, today)
  claim if succeeds { @has_distinct_ids() }
  claim if succeeds {
    (every at, resource in @resources { result.positions.get(resource.id) == at })
      and every id, at in result.positions { at < @resources.size and @resources[at].id == id }
  }

  claim if succeeds { result.links == @links() }
  claim if succeeds { links.are_within(result.links, @resources.size) }
  claim if succeeds {
    every a, dependent in @resources {
      every b, needed in @resources {
        if @attaches(dependent.id, needed.id) { result.links.has(Link { dependent: a, needed: b }) }
      }
    }
  }

  @check_kinds_and_costs(policy)
  for id, readings in @usage {
    if readings.any(reading => reading.date > today) { fail InvalidFeed.usage_in_future(id) }
  }

  for resource in @resources {
    if resource.off_since is some(date) and date > today {
      fail InvalidFeed.off_in_future(resource.id)
    }
  }

  positions = find_positions(@resources)
  Inventory { positions, links: find_links(@attachments, positions) }
}

fn Feed.check_kinds_and_costs(self, policy: Policy) {
  claim succeeds == @has_usable_kinds_and_costs(policy)

  var total: Money = 0
  for at, resource in @resources {
    invariant total.units == @resources[..at].sum(earlier => earlier.monthly_cost.units)

    if not policy.kinds.has(resource.kind) { fail InvalidFeed.unknown_kind(resource.id) }
    total = total.checked_add(resource.monthly_cost) else fail InvalidFeed.total_cost_too_large
  }
}

fn find_positions(resources: [Resource]) -> Map<ResourceId, Size> {
  claim if fails {
    any b in 0..resources.size {
      any a in 0..b { resources[a].id == resources[b].id }
    }
  }

  claim if succeeds {
    every at, resource in resources { result.get(resource.id) == at }
  }

  claim if succeeds {
    every id, at in result { at < resources.size and resources[at].id == id }
  }

  var positions = Map<ResourceId, Size>()
  for at, resource in resources {
    invariant every id, earlier in positions { earlier < at and resources[earlier].id == id }

    if positions.has(resource.id) { fail InvalidFeed.listed_twice(resource.id) }
    positions[resource.id] = at
  }

  positions
}

// An attachment to something unlisted isn't skipped, because that something may be in use.
fn find_links(attachments: [Attachment], positions: Map<ResourceId, Size>) -> List<Link> {
  claim if fails {
    any attachment in attachments {
      not positions.has(attachment.resource) or not positions.has(attachment.needs)
    }
  }

  claim if succeeds {
    result.size == attachments.size and every at, link in result {
      positions.get(attachments[at].resource) == link.dependent
        and positions.get(attachments[at].needs) == link.needed
    }
  }

  var found = List<Link>()
  for Attachment { resource, needs } in attachments {
    dependent = positions.get(resource) else fail InvalidFeed.attached_but_not_listed(resource)
    needed = positions.get(needs) else fail InvalidFeed.attached_but_not_listed(needs)
    found.push(Link { dependent, needed })
  }

  found
}
