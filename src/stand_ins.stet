// Finds who answers for a resource whose owner has left. `stand_in` is the rule, and the code is a
// fast way to the same answer.
part of staff

// The candidate if they still work here, and otherwise whoever stands in for their successor, or
// else for their manager. No chain passes through anyone twice.
spec fn stand_in(employees: SpecMap<Person, Employee>, candidate: Person?) -> Person? {
  claim if result is some(person) { employees.get(person)?.has_left == false }
  decreases employees.size()

  person = try candidate
  employee = try employees.get(person)
  if not employee.has_left { return person }

  others = employees.without(person)
  stand_in(others, employee.successor) else stand_in(others, employee.manager)
}

pub spec fn Staff.responsible_for(self, owner: Person?, fallback: Person?) -> Person? {
  stand_in(SpecMap.of(@employees), owner) else stand_in(SpecMap.of(@employees), fallback)
}

// For each owner, returns that person if they still work here. Otherwise it looks in the same way
// at their successor, then at their manager, and last at the fallback.
pub fn Staff.find_responsible(self, owners: [Person?], fallback: Person?) -> List<Person?> {
  claim result.size == owners.size
  claim every at, owner in owners { result[at] == @responsible_for(owner, fallback) }
  claim every found in result {
    if found is some(person) { @is_present(person) }
  }

  claim every at, owner in owners {
    if owner is some(person) and @is_present(person) { result[at] == person }
  }

  claim if fallback is some(person) and @is_present(person) {
    every found in result { found is not none }
  }

  var searches = @begin_searches()
  last_resort = @find_stand_in(fallback, edit searches)
  var found = List<Person?>()
  for at, owner in owners {
    invariant @agrees_with(searches) and found.size == at

    found.push(@find_stand_in(owner, edit searches) else last_resort)
  }

  found
}

// A search can pass through thousands of leavers. So it's made only for an owner who leads to
// several people on the staff, and only once. It knows people by their positions among the
// employees, which is far quicker than by name.
data Searches {
  leads: List<Lead>,
  reaches: List<Reach>,
  last_tried_for: List<Size?>,  // the owner whose search last passed through each person
  found: Map<Size, Person?> = Map(),
}

type Lead = present | left(successor: Size?, manager: Size?)

// Whom on the staff a person leads to, by any chain of leavers' successors and managers.
type Reach = nobody | one(Size) | several

fn Reach.includes(self, other: Reach) -> Bool {
  other is :nobody or self is :several or self == other
}

fn Staff.position_of(self, person: Person?) -> Size? { try @employees.position(try person) }

fn Staff.lead_of(self, employee: Employee) -> Lead {
  if not employee.has_left { return :present }
  :left(@position_of(employee.successor), @position_of(employee.manager))
}

fn Staff.begin_searches(self) -> Searches {
  claim @agrees_with(result)

  leads = @employees.map((_, employee) => @lead_of(employee))
  Searches {
    leads,
    reaches: @find_reaches(leads),
    last_tried_for: List.filled<Size?>(leads.size, none),
  }
}

// Works back from those on the staff. A reach only grows, so each person is visited at most twice.
fn Staff.find_reaches(self, leads: [Lead]) -> List<Reach> {
  proved require @has_leads(leads)
  claim @has_reaches(result)

  var led_from = List.filled(leads.size, List<Size>())
  var reaches = List.filled(leads.size, Reach.nobody), waiting = List<Size>()
  for at, lead in leads {
    invariant every to, list in led_from {
      every from: Size { list.has(from) == (from < at and leads_to(leads[from], to)) }
    }

    invariant every other, reach in reaches {
      if other < at and leads[other] is :present {
        reach == :one(other) and waiting.has(other)
      } else {
        reach is :nobody
      }
    }

    match lead {
      :present => {
        reaches[at] = :one(at)
        waiting.push(at)
      }
      :left(successor, manager) => {
        if successor is some(to) { led_from[to].push(at) }
        if manager is some(to) { led_from[to].push(at) }
      }
    }
  }

  while waiting.pop() is some(to) {
    invariant @reach_only_staff(leads, reaches)
    invariant are_passed_back(leads, reaches, waiting)

    reach = reaches[to]
    for done, from in led_from[to] {
      invariant @reach_only_staff(leads, reaches) and reaches[to] == reach
      invariant are_passed_back(leads, reaches, waiting + [to])
      invariant every earlier in led_from[to][..done] { reaches[earlier].includes(reach) }

      if reaches[from].includes(reach) { continue }
      proof dead_end_leads_to_dead_ends(SpecMap.of(@employees), @employees.key_at(from))
      reaches[from] = if reaches[from] is :nobody { reach } else { :several }
      waiting.push(from)
    }
  }

  prove every at in 0..leads.size { @is_reach_of(reaches[at], @employees.key_at(at)) } by {
    stand_in_is_within_reach(self, leads, reaches, SpecMap.of(@employees), @employees.key_at(at))
  }

  reaches
}

fn Staff.find_stand_in(self, candidate: Person?, edit searches: Searches) -> Person? {
  proved require @agrees_with(searches)
  claim @agrees_with(searches) and result == stand_in(SpecMap.of(@employees), candidate)

  owner = try @position_of(candidate)
  match searches.reaches[owner] {
    :nobody => none
    :one(at) => @employees.key_at(at)
    :several => searches.found.get_or_insert_by(
      owner,
      () => @search(owner, searches.leads, edit searches.last_tried_for),
    )
  }
}

fn Staff.search(self, owner: Size, leads: [Lead], edit last_tried_for: [Size?]) -> Person? {
  proved require @has_leads(leads), owner < leads.size, last_tried_for.size == leads.size
  proved require not last_tried_for.has(owner)
  claim result == stand_in(SpecMap.of(@employees), @employees.key_at(owner))
  claim every at, tried in last_tried_for { tried == owner or tried == (old last_tried_for)[at] }

  // The last of the waiting managers is tried first.
  var next: Size? = owner, waiting = List<Size?>()
  spec var untried = SpecMap.of(@employees)
  spec var next_name: Person? = @employees.key_at(owner)
  spec var names: [Person?] = []
  loop {
    invariant next == @position_of(next_name) and waiting.size == names.size
    invariant every at, name in names { waiting[at] == @position_of(name) }
    invariant (stand_in(untried, next_name) else first_stand_in(untried, names))
      == stand_in(SpecMap.of(@employees), @employees.key_at(owner))
    invariant every person: Person {
      untried.get(person)
        == if @position_of(person) is some(at) and last_tried_for[at] == owner {
          none
        } else {
          @employees.get(person)
        }
    }

    if next is some(at) and last_tried_for[at] != owner {
      :left(successor, manager) = leads[at] else return @employees.key_at(at)
      spec person = @employees.key_at(at)
      spec employee = @employees.value_at(at)
      proof pass_over(untried, names, person, employee)
      spec untried = untried.without(person)
      spec names = names + [employee.manager]
      spec next_name = employee.successor
      last_tried_for[at] = owner
      waiting.push(manager)
      next = successor
    } else {
      next = try waiting.pop()
      spec next_name = names[names.size - 1]
      spec names = names[..names.size - 1]
    }
  }
}
