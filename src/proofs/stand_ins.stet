// Terms and lemmas which show that the code in stand_ins.stet finds what `stand_in` does. It loses
// nothing by trying each person once, or by making no search for someone who can reach just one
// person on the staff, or nobody.
part of staff

spec fn Staff.has_roster(self, roster: [RosterEntry]) -> Bool {
  roster.size == @employees.size
    and every at, entry in roster { entry == @roster_entry_of(@employees.value_at(at)) }
}

// Whoever reaches nobody has no stand-in, and whoever reaches just one person has that one.
spec fn Staff.fits_stand_in(self, reached: ReachableStaff, person: Person) -> Bool {
  found = stand_in(SpecMap.of(@employees), person)
  match reached {
    :nobody => found is none
    :one(at) => at < @employees.size and found == @employees.key_at(at)
    :several => true
  }
}

spec fn Staff.has_reachable(self, reachable: [ReachableStaff]) -> Bool {
  reachable.size == @employees.size
    and every at, reached in reachable { @fits_stand_in(reached, @employees.key_at(at)) }
}

// The entry is of a leaver whose successor or manager is at `to`.
spec fn refers_to(entry: RosterEntry, to: Size) -> Bool {
  entry is :left(successor, manager) and (successor == to or manager == to)
}

// Those on the staff reach themselves, and whoever reaches anyone has a stand-in.
spec fn Staff.have_stand_ins(self, roster: [RosterEntry], reachable: [ReachableStaff]) -> Bool {
  reachable.size == @employees.size
    and roster.size == @employees.size
    and every at, reached in reachable {
      (roster[at] is not :present or (reached is :one(own) and own == at))
        and (reached is :nobody
          or stand_in(SpecMap.of(@employees), @employees.key_at(at)) is not none)
    }
}

// A leaver reaches all that their successor and their manager do, unless that person is waiting.
spec fn are_passed_back(
  roster: [RosterEntry],
  reachable: [ReachableStaff],
  waiting: [Size],
) -> Bool {
  reachable.size == roster.size and every from, entry in roster {
    every to in 0..roster.size {
      if refers_to(entry, to) { reachable[from].includes(reachable[to]) or waiting.has(to) }
    }
  }
}

// Each search that has been made is remembered, with the right answer.
spec fn Staff.agrees_with(self, state: SearchState) -> Bool {
  @has_roster(state.roster)
    and @has_reachable(state.reachable)
    and state.last_tried_for.size == @employees.size
    and (every tried in state.last_tried_for {
      if tried is some(owner) { state.found.has(owner) }
    })
    and every owner, found in state.found {
      owner < @employees.size
        and found == stand_in(SpecMap.of(@employees), @employees.key_at(owner))
    }
}

// The last candidate is tried first.
spec fn first_stand_in(employees: SpecMap<Person, Employee>, candidates: [Person?]) -> Person? {
  if candidates.size == 0 { return none }

  last = candidates.size - 1
  stand_in(employees, candidates[last]) else first_stand_in(employees, candidates[..last])
}

spec fn is_part_of(fewer: SpecMap<Person, Employee>, all: SpecMap<Person, Employee>) -> Bool {
  every person: Person {
    fewer.get(person) is none or fewer.get(person) == all.get(person)
  }
}

proof fn fewer_find_nobody(
  fewer: SpecMap<Person, Employee>,
  all: SpecMap<Person, Employee>,
  candidate: Person?,
) {
  require is_part_of(fewer, all), stand_in(all, candidate) is none
  claim stand_in(fewer, candidate) is none
  decreases fewer.size()

  if candidate is some(person) and fewer.get(person) is some(employee) {
    fewer_find_nobody(fewer.without(person), all.without(person), employee.successor)
    fewer_find_nobody(fewer.without(person), all.without(person), employee.manager)
  }
}

// Leaving out someone who leads to nobody changes no search.
proof fn skip_dead_end(
  all: SpecMap<Person, Employee>,
  rest: SpecMap<Person, Employee>,
  dead_end: Person,
  candidate: Person?,
) {
  require stand_in(all, dead_end) is none
  require every person: Person {
    rest.get(person) == if person == dead_end { none } else { all.get(person) }
  }

  claim stand_in(rest, candidate) == stand_in(all, candidate)
  decreases all.size()

  if candidate is some(person) and person != dead_end and all.get(person) is some(employee) {
    fewer_find_nobody(all.without(person), all, dead_end)
    skip_dead_end(all.without(person), rest.without(person), dead_end, employee.successor)
    skip_dead_end(all.without(person), rest.without(person), dead_end, employee.manager)
  }
}

proof fn skip_dead_end_in_all(
  all: SpecMap<Person, Employee>,
  dead_end: Person,
  candidates: [Person?],
) {
  require stand_in(all, dead_end) is none
  claim first_stand_in(all.without(dead_end), candidates) == first_stand_in(all, candidates)

  if candidates.size > 0 {
    skip_dead_end(all, all.without(dead_end), dead_end, candidates[candidates.size - 1])
    skip_dead_end_in_all(all, dead_end, candidates[..candidates.size - 1])
  }
}

// Someone who has left can give way to their successor and their manager.
proof fn pass_over(
  all: SpecMap<Person, Employee>,
  waiting: [Person?],
  person: Person,
  employee: Employee,
) {
  require all.get(person) == employee, employee.has_left

  spec others = all.without(person)
  claim (stand_in(others, employee.successor)
      else first_stand_in(others, waiting + [employee.manager]))
    == (stand_in(all, person) else first_stand_in(all, waiting))

  if stand_in(all, person) is none { skip_dead_end_in_all(all, person, waiting) }
}

proof fn dead_end_leads_to_dead_ends(all: SpecMap<Person, Employee>, person: Person) {
  claim if stand_in(all, person) is none and all.get(person) is some(employee) {
    stand_in(all, employee.successor) is none and stand_in(all, employee.manager) is none
  }

  if stand_in(all, person) is none and all.get(person) is some(employee) {
    skip_dead_end(all, all.without(person), person, employee.successor)
    skip_dead_end(all, all.without(person), person, employee.manager)
  }
}

proof fn stand_in_is_reachable(
  staff: Staff,
  roster: [RosterEntry],
  reachable: [ReachableStaff],
  fewer: SpecMap<Person, Employee>,
  candidate: Person?,
) {
  require staff.has_roster(roster),
    staff.have_stand_ins(roster, reachable),
    are_passed_back(roster, reachable, [])
  require is_part_of(fewer, SpecMap.of(staff.employees))
  claim if stand_in(fewer, candidate) is some(found) {
    staff.position_of(candidate) is some(from)
      and staff.position_of(found) is some(to)
      and reachable[from].includes(:one(to))
  }

  decreases fewer.size()

  if candidate is some(person) and fewer.get(person) is some(employee) {
    stand_in_is_reachable(staff, roster, reachable, fewer.without(person), employee.successor)
    stand_in_is_reachable(staff, roster, reachable, fewer.without(person), employee.manager)
  }
}
