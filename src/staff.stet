// The staff list: who works here, and whom those who have left named. stand_ins.stet finds who
// answers for their resources.
import json { Json }

part stand_ins, proofs/stand_ins

pub type Person = distinct Text

pub type Change = joined(Position) | moved(Position) | left(Departure)
pub data Position { person: Person, manager: Person? = none }
pub data Departure { person: Person, successor: Person? = none }

pub Change is Json { tag = :member("type") }

// Skipping a misspelled departure would leave the warnings going to someone who has left.
pub data NeverJoined { person: Person }

pub NeverJoined is Shown {
  fn text(self) -> LogLine { "{@person} can't move or leave without having joined" }
}

data Employee { manager: Person? = none, has_left: Bool = false, successor: Person? = none }

// People stay here after they leave, because resources go on naming them.
pub type Staff { employees: Map<Person, Employee> = Map() }

pub Staff is Json

pub fn Staff.new() -> Staff { Staff {} }

pub fn Staff.is_present(self, person: Person) -> Bool {
  claim result == (@employees.get(person)?.has_left == false)

  @employees.get(person) is some(employee) and not employee.has_left
}

// What's known of a person after the changes, taken in order.
spec fn employee_after(was: Employee?, person: Person, changes: [Change]) -> Employee? {
  last = changes.last() else return was
  before = employee_after(was, person, changes[..changes.size - 1])
  match last {
    :joined(position) if position.person == person => Employee { manager: position.manager }
    :moved(position) if position.person == person => {
      Employee { ..try before, manager: position.manager }
    }
    :left(departure) if departure.person == person => {
      Employee { ..try before, has_left: true, successor: departure.successor }
    }
    else => before
  }
}

pub spec fn Staff.follows(self, was: Staff, changes: [Change]) -> Bool {
  every person: Person {
    @employees.get(person) == employee_after(was.employees.get(person), person, changes)
  }
}

// Nobody moves or leaves without having joined.
pub spec fn Staff.accepts(self, changes: [Change]) -> Bool {
  every at, change in changes { @accepts_next(changes[..at], change) }
}

spec fn Staff.accepts_next(self, earlier: [Change], change: Change) -> Bool {
  person = match change {
    :joined(_) => return true
    :moved(position) => position.person
    :left(departure) => departure.person
  }

  employee_after(@employees.get(person), person, earlier) is not none
}

pub fn Staff.after(self, changes: [Change]) -> Staff {
  claim succeeds == @accepts(changes)
  claim if succeeds { result.follows(self, changes) }

  var staff = self
  for at, change in changes {
    invariant staff.follows(self, changes[..at])
    invariant every done in 0..at { @accepts_next(changes[..done], changes[done]) }

    staff.apply(change)
  }

  staff
}

fn Staff.apply(edit self, change: Change) {
  claim if succeeds and change is :left(departure) { not @is_present(departure.person) }

  match change {
    :joined(position) => @employees[position.person] = Employee { manager: position.manager }
    :moved(Position { person, manager }) => {
      edit employee = @employees.get(person) else fail NeverJoined { person }
      employee.manager = manager
    }
    :left(Departure { person, successor }) => {
      edit employee = @employees.get(person) else fail NeverJoined { person }
      employee.has_left = true
      employee.successor = successor
    }
  }
}
