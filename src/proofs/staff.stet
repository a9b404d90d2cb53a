// Terms and lemmas which show that the search for a responsible person loses nothing by trying each
// once.
part of staff

spec fn Staff.has_leads(self, leads: [Lead]) -> Bool {
  leads.size == @employees.size
    and every at, lead in leads { lead == @lead_of(@employees.value_at(at)) }
}

// Each search that has been made is remembered, with the right answer.
spec fn Staff.agrees_with(self, searches: Searches) -> Bool {
  @has_leads(searches.leads)
    and searches.last_tried_for.size == @employees.size
    and (every tried in searches.last_tried_for {
      if tried is some(owner) { searches.found.has(owner) }
    })
    and every owner, found in searches.found {
      owner < @employees.size
        and found == stand_in(SpecMap.of(@employees), @employees.key_at(owner))
    }
}

// The last candidate is tried first.
spec fn first_stand_in(employees: SpecMap<Person, Employee>, candidates: [Person?]) -> Person? {
  if candidates.size == 0 { return none }

  last = candidates.size - 1
  stand_in(employees, candidates[last]) else first_stand_in(employees, candidates[..last])
}

spec fn is_part_of(fewer: SpecMap<Person, Employee>, all: SpecMap<Person, Employee>) -> Bool {
  every person: Person {
    fewer.get(person) is none or fewer.get(person) == all.get(person)
  }
}

proof fn fewer_find_nobody(
  fewer: SpecMap<Person, Employee>,
  all: SpecMap<Person, Employee>,
  candidate: Person?,
) {
  require is_part_of(fewer, all), stand_in(all, candidate) is none
  claim stand_in(fewer, candidate) is none
  decreases fewer.size()

  if candidate is some(person) and fewer.get(person) is some(employee) {
    fewer_find_nobody(fewer.without(person), all.without(person), employee.successor)
    fewer_find_nobody(fewer.without(person), all.without(person), employee.manager)
  }
}

// Leaving out someone who leads to nobody changes no search.
proof fn skip_dead_end(
  all: SpecMap<Person, Employee>,
  rest: SpecMap<Person, Employee>,
  dead_end: Person,
  candidate: Person?,
) {
  require stand_in(all, dead_end) is none
  require every person: Person {
    rest.get(person) == if person == dead_end { none } else { all.get(person) }
  }

  claim stand_in(rest, candidate) == stand_in(all, candidate)
  decreases all.size()

  if candidate is some(person) and person != dead_end and all.get(person) is some(employee) {
    fewer_find_nobody(all.without(person), all, dead_end)
    skip_dead_end(all.without(person), rest.without(person), dead_end, employee.successor)
    skip_dead_end(all.without(person), rest.without(person), dead_end, employee.manager)
  }
}

proof fn skip_dead_end_in_all(
  all: SpecMap<Person, Employee>,
  dead_end: Person,
  candidates: [Person?],
) {
  require stand_in(all, dead_end) is none
  claim first_stand_in(all.without(dead_end), candidates) == first_stand_in(all, candidates)

  if candidates.size > 0 {
    skip_dead_end(all, all.without(dead_end), dead_end, candidates[candidates.size - 1])
    skip_dead_end_in_all(all, dead_end, candidates[..candidates.size - 1])
  }
}

// Someone who has left can give way to their successor and their manager.
proof fn pass_over(
  all: SpecMap<Person, Employee>,
  waiting: [Person?],
  person: Person,
  employee: Employee,
) {
  require all.get(person) == employee, employee.has_left

  spec others = all.without(person)
  claim (stand_in(others, employee.successor)
      else first_stand_in(others, waiting + [employee.manager]))
    == (stand_in(all, person) else first_stand_in(all, waiting))

  if stand_in(all, person) is none { skip_dead_end_in_all(all, person, waiting) }
}
