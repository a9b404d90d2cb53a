// Who works here, and who answers for the resources of those who no longer do.
import json { Json }

pub type Person = distinct Text

pub type Change = joined(Position) | moved(Position) | left(Departure)
pub data Position { person: Person, manager: Person? = none }
pub data Departure { person: Person, successor: Person? = none }

pub Change is Json { tag = :member("type") }

// Skipping a misspelled departure would leave the warnings going to someone who has left.
pub data NeverJoined { person: Person }

pub NeverJoined is Shown {
  fn text(self) -> LogLine { "{@person} can't move or leave without having joined" }
}

data Employee { manager: Person? = none, has_left: Bool = false, successor: Person? = none }

// People stay here after they leave, because resources go on naming them.
pub type Staff { employees: Map<Person, Employee> = Map() }

pub Staff is Json

pub fn Staff.new() -> Staff { Staff {} }

pub fn Staff.is_present(self, person: Person) -> Bool {
  @employees.get(person) is some(employee) and not employee.has_left
}

pub fn Staff.apply(edit self, change: Change) {
  claim if succeeds and change is :left(departure) { not @is_present(departure.person) }

  match change {
    :joined(position) => @employees[position.person] = Employee { manager: position.manager }
    :moved(Position { person, manager }) => {
      edit employee = @employees.get(person) else fail NeverJoined { person }
      employee.manager = manager
    }
    :left(Departure { person, successor }) => {
      edit employee = @employees.get(person) else fail NeverJoined { person }
      employee.has_left = true
      employee.successor = successor
    }
  }
}

// Returns the owner if they still work here. Otherwise it looks in the same way at their successor,
// then at their manager, and last at the fallback.
pub fn Staff.find_responsible(self, owner: Person?, fallback: Person?) -> Person? {
  claim if result is some(person) { @is_present(person) }
  claim if owner is some(person) and @is_present(person) { result == person }
  claim if fallback is some(person) and @is_present(person) { result is not none }

  // The last one is tried first.
  var candidates: List<Person?> = [fallback, owner], tried = Set<Person>()
  while candidates.pop() is some(candidate) {
    invariant if owner is some(named) and @is_present(named) { candidates.last() == some(owner) }
    invariant if fallback is some(named) and @is_present(named) {
      candidates.first() == some(fallback)
    }

    person = candidate else continue
    employee = @employees.get(person) else continue
    if not employee.has_left { return person }
    if tried.has(person) { continue }

    tried.add(person)
    candidates.push(employee.manager)
    candidates.push(employee.successor)
  }

  none
}
