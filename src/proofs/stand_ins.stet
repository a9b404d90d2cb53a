// Terms and lemmas which show that the search for a responsible person loses nothing by trying each
// once.
part of staff

spec fn Staff.has_leads(self, leads: [Lead]) -> Bool {
  leads.size == @employees.size
    and every at, lead in leads { lead == @lead_of(@employees.value_at(at)) }
}

spec fn Staff.is_reach_of(self, reach: Reach, person: Person) -> Bool {
  found = stand_in(SpecMap.of(@employees), person)
  match reach {
    :nobody => found is none
    :one(at) => at < @employees.size and found == @employees.key_at(at)
    :several => true
  }
}

spec fn Staff.has_reaches(self, reaches: [Reach]) -> Bool {
  reaches.size == @employees.size
    and every at, reach in reaches { @is_reach_of(reach, @employees.key_at(at)) }
}

spec fn leads_to(lead: Lead, to: Size) -> Bool {
  lead is :left(successor, manager) and (successor == to or manager == to)
}

// Those on the staff reach themselves, and whoever reaches anyone has a stand-in.
spec fn Staff.reach_only_staff(self, leads: [Lead], reaches: [Reach]) -> Bool {
  reaches.size == @employees.size and leads.size == @employees.size and every at, reach in reaches {
    (leads[at] is not :present or (reach is :one(own) and own == at))
      and (reach is :nobody or stand_in(SpecMap.of(@employees), @employees.key_at(at)) is not none)
  }
}

// Everyone's reach includes their successor's and their manager's, unless that person is waiting.
spec fn are_passed_back(leads: [Lead], reaches: [Reach], waiting: [Size]) -> Bool {
  reaches.size == leads.size and every from, lead in leads {
    every to in 0..leads.size {
      if leads_to(lead, to) { reaches[from].includes(reaches[to]) or waiting.has(to) }
    }
  }
}

// Each search that has been made is remembered, with the right answer.
spec fn Staff.agrees_with(self, searches: Searches) -> Bool {
  @has_leads(searches.leads)
    and @has_reaches(searches.reaches)
    and searches.last_tried_for.size == @employees.size
    and (every tried in searches.last_tried_for {
      if tried is some(owner) { searches.found.has(owner) }
    })
    and every owner, found in searches.found {
      owner < @employees.size
        and found == stand_in(SpecMap.of(@employees), @employees.key_at(owner))
    }
}

// The last candidate is tried first.
spec fn first_stand_in(employees: SpecMap<Person, Employee>, candidates: [Person?]) -> Person? {
  if candidates.size == 0 { return none }

  last = candidates.size - 1
  stand_in(employees, candidates[last]) else first_stand_in(employees, candidates[..last])
}

spec fn is_part_of(fewer: SpecMap<Person, Employee>, all: SpecMap<Person, Employee>) -> Bool {
  every person: Person {
    fewer.get(person) is none or fewer.get(person) == all.get(person)
  }
}

proof fn fewer_find_nobody(
  fewer: SpecMap<Person, Employee>,
  all: SpecMap<Person, Employee>,
  candidate: Person?,
) {
  require is_part_of(fewer, all), stand_in(all, candidate) is none
  claim stand_in(fewer, candidate) is none
  decreases fewer.size()

  if candidate is some(person) and fewer.get(person) is some(employee) {
    fewer_find_nobody(fewer.without(person), all.without(person), employee.successor)
    fewer_find_nobody(fewer.without(person), all.without(person), employee.manager)
  }
}

// Leaving out someone who leads to nobody changes no search.
proof fn skip_dead_end(
  all: SpecMap<Person, Employee>,
  rest: SpecMap<Person, Employee>,
  dead_end: Person,
  candidate: Person?,
) {
  require stand_in(all, dead_end) is none
  require every person: Person {
    rest.get(person) == if person == dead_end { none } else { all.get(person) }
  }

  claim stand_in(rest, candidate) == stand_in(all, candidate)
  decreases all.size()

  if candidate is some(person) and person != dead_end and all.get(person) is some(employee) {
    fewer_find_nobody(all.without(person), all, dead_end)
    skip_dead_end(all.without(person), rest.without(person), dead_end, employee.successor)
    skip_dead_end(all.without(person), rest.without(person), dead_end, employee.manager)
  }
}

proof fn skip_dead_end_in_all(
  all: SpecMap<Person, Employee>,
  dead_end: Person,
  candidates: [Person?],
) {
  require stand_in(all, dead_end) is none
  claim first_stand_in(all.without(dead_end), candidates) == first_stand_in(all, candidates)

  if candidates.size > 0 {
    skip_dead_end(all, all.without(dead_end), dead_end, candidates[candidates.size - 1])
    skip_dead_end_in_all(all, dead_end, candidates[..candidates.size - 1])
  }
}

// Someone who has left can give way to their successor and their manager.
proof fn pass_over(
  all: SpecMap<Person, Employee>,
  waiting: [Person?],
  person: Person,
  employee: Employee,
) {
  require all.get(person) == employee, employee.has_left

  spec others = all.without(person)
  claim (stand_in(others, employee.successor)
      else first_stand_in(others, waiting + [employee.manager]))
    == (stand_in(all, person) else first_stand_in(all, waiting))

  if stand_in(all, person) is none { skip_dead_end_in_all(all, person, waiting) }
}

proof fn dead_end_leads_to_dead_ends(all: SpecMap<Person, Employee>, person: Person) {
  claim if stand_in(all, person) is none and all.get(person) is some(employee) {
    stand_in(all, employee.successor) is none and stand_in(all, employee.manager) is none
  }

  if stand_in(all, person) is none and all.get(person) is some(employee) {
    skip_dead_end(all, all.without(person), person, employee.successor)
    skip_dead_end(all, all.without(person), person, employee.manager)
  }
}

proof fn stand_in_is_within_reach(
  staff: Staff,
  leads: [Lead],
  reaches: [Reach],
  fewer: SpecMap<Person, Employee>,
  candidate: Person?,
) {
  require staff.has_leads(leads),
    staff.reach_only_staff(leads, reaches),
    are_passed_back(leads, reaches, [])
  require is_part_of(fewer, SpecMap.of(staff.employees))
  claim if stand_in(fewer, candidate) is some(found) {
    staff.position_of(candidate) is some(from)
      and staff.position_of(found) is some(to)
      and reaches[from].includes(:one(to))
  }

  decreases fewer.size()

  if candidate is some(person) and fewer.get(person) is some(employee) {
    stand_in_is_within_reach(staff, leads, reaches, fewer.without(person), employee.successor)
    stand_in_is_within_reach(staff, leads, reaches, fewer.without(person), employee.manager)
  }
}
