// Finds who answers for a resource whose owner has left. `stand_in` is the rule, and the code is a
// fast way to the same answer.
part of staff

// The candidate if they still work here, and otherwise whoever stands in for their successor, or
// else for their manager. No chain passes through anyone twice.
spec fn stand_in(employees: SpecMap<Person, Employee>, candidate: Person?) -> Person? {
  claim if result is some(person) { employees.get(person)?.has_left == false }
  decreases employees.size()

  person = try candidate
  employee = try employees.get(person)
  if not employee.has_left { return person }

  others = employees.without(person)
  stand_in(others, employee.successor) else stand_in(others, employee.manager)
}

pub spec fn Staff.responsible_for(self, owner: Person?, fallback: Person?) -> Person? {
  stand_in(SpecMap.of(@employees), owner) else stand_in(SpecMap.of(@employees), fallback)
}

// For each owner, returns that person if they still work here. Otherwise it looks in the same way
// at their successor, then at their manager, and last at the fallback.
pub fn Staff.find_responsible(self, owners: [Person?], fallback: Person?) -> List<Person?> {
  claim result.size == owners.size
  claim every at, owner in owners { result[at] == @responsible_for(owner, fallback) }
  claim every found in result {
    if found is some(person) { @is_present(person) }
  }

  claim every at, owner in owners {
    if owner is some(person) and @is_present(person) { result[at] == person }
  }

  claim if fallback is some(person) and @is_present(person) {
    every found in result { found is not none }
  }

  var state = @prepare_search()
  last_resort = @find_stand_in(fallback, edit state)
  var found = List<Person?>()
  for at, owner in owners {
    invariant @agrees_with(state) and found.size == at

    found.push(@find_stand_in(owner, edit state) else last_resort)
  }

  found
}

// What the searches of one run share. A search can pass through thousands of leavers. So it's made
// only for an owner who can reach several people on the staff, and only once. People are known by
// their positions among the employees, which is far quicker than by name, and each list has an
// item for each of them.
data SearchState {
  roster: List<RosterEntry>,
  reachable: List<ReachableStaff>,
  last_tried_for: List<Size?>,        // the owner whose search last passed through each person
  found: Map<Size, Person?> = Map(),  // the stand-in of each owner who has been searched for
}

// An Employee, with positions in place of names.
type RosterEntry = present | left(successor: Size?, manager: Size?)

// Who on the staff can be reached from a person, by any chain of leavers' successors and managers.
// If it's just one, that has to be their stand-in.
type ReachableStaff = nobody | one(Size) | several

fn ReachableStaff.includes(self, other: ReachableStaff) -> Bool {
  other is :nobody or self is :several or self == other
}

fn Staff.position_of(self, person: Person?) -> Size? { try @employees.position(try person) }

fn Staff.roster_entry_of(self, employee: Employee) -> RosterEntry {
  if not employee.has_left { return :present }
  :left(@position_of(employee.successor), @position_of(employee.manager))
}

fn Staff.prepare_search(self) -> SearchState {
  claim @agrees_with(result)

  roster = @employees.map((_, employee) => @roster_entry_of(employee))
  SearchState {
    roster,
    reachable: @find_reachable(roster),
    last_tried_for: List.filled<Size?>(roster.size, none),
  }
}

// Works back from those on the staff. Whom a person reaches only goes from nobody to one to
// several, so each is visited at most twice.
fn Staff.find_reachable(self, roster: [RosterEntry]) -> List<ReachableStaff> {
  proved require @has_roster(roster)
  claim @has_reachable(result)

  var referred_by = List.filled(roster.size, List<Size>())
  var reachable = List.filled(roster.size, ReachableStaff.nobody), waiting = List<Size>()
  for at, entry in roster {
    invariant every to, list in referred_by {
      every from: Size {
        list.has(from) == (from < at and refers_to(roster[from], to))
      }
    }

    invariant every other, reached in reachable {
      if other < at and roster[other] is :present {
        reached == :one(other) and waiting.has(other)
      } else {
        reached is :nobody
      }
    }

    match entry {
      :present => {
        reachable[at] = :one(at)
        waiting.push(at)
      }
      :left(successor, manager) => {
        if successor is some(to) { referred_by[to].push(at) }
        if manager is some(to) { referred_by[to].push(at) }
      }
    }
  }

  while waiting.pop() is some(to) {
    invariant @have_stand_ins(roster, reachable)
    invariant are_passed_back(roster, reachable, waiting)

    reached = reachable[to]
    for done, from in referred_by[to] {
      invariant @have_stand_ins(roster, reachable) and reachable[to] == reached
      invariant are_passed_back(roster, reachable, waiting + [to])
      invariant every earlier in referred_by[to][..done] { reachable[earlier].includes(reached) }

      if reachable[from].includes(reached) { continue }
      proof dead_end_leads_to_dead_ends(SpecMap.of(@employees), @employees.key_at(from))
      reachable[from] = if reachable[from] is :nobody { reached } else { :several }
      waiting.push(from)
    }
  }

  prove every at in 0..roster.size { @fits_stand_in(reachable[at], @employees.key_at(at)) } by {
    stand_in_is_reachable(self, roster, reachable, SpecMap.of(@employees), @employees.key_at(at))
  }

  reachable
}

fn Staff.find_stand_in(self, candidate: Person?, edit state: SearchState) -> Person? {
  proved require @agrees_with(state)
  claim @agrees_with(state) and result == stand_in(SpecMap.of(@employees), candidate)

  owner = try @position_of(candidate)
  match state.reachable[owner] {
    :nobody => none
    :one(at) => @employees.key_at(at)
    :several => state.found.get_or_insert_by(
      owner,
      () => @search(owner, state.roster, edit state.last_tried_for),
    )
  }
}

fn Staff.search(self, owner: Size, roster: [RosterEntry], edit last_tried_for: [Size?]) -> Person? {
  proved require @has_roster(roster), owner < roster.size, last_tried_for.size == roster.size
  proved require not last_tried_for.has(owner)
  claim result == stand_in(SpecMap.of(@employees), @employees.key_at(owner))
  claim every at, tried in last_tried_for { tried == owner or tried == (old last_tried_for)[at] }

  // The last of the waiting managers is tried first.
  var next: Size? = owner, waiting = List<Size?>()
  spec var untried = SpecMap.of(@employees)
  spec var next_name: Person? = @employees.key_at(owner)
  spec var names: [Person?] = []
  loop {
    invariant next == @position_of(next_name) and waiting.size == names.size
    invariant every at, name in names { waiting[at] == @position_of(name) }
    invariant (stand_in(untried, next_name) else first_stand_in(untried, names))
      == stand_in(SpecMap.of(@employees), @employees.key_at(owner))
    invariant every person: Person {
      untried.get(person)
        == if @position_of(person) is some(at) and last_tried_for[at] == owner {
          none
        } else {
          @employees.get(person)
        }
    }

    if next is some(at) and last_tried_for[at] != owner {
      :left(successor, manager) = roster[at] else return @employees.key_at(at)
      spec person = @employees.key_at(at)
      spec employee = @employees.value_at(at)
      proof pass_over(untried, names, person, employee)
      spec untried = untried.without(person)
      spec names = names + [employee.manager]
      spec next_name = employee.successor
      last_tried_for[at] = owner
      waiting.push(manager)
      next = successor
    } else {
      next = try waiting.pop()
      spec next_name = names[names.size - 1]
      spec names = names[..names.size - 1]
    }
  }
}
