// The lemmas for report_laws.stet.
part of report

proof fn groups_show_whom_to_chase(outcomes: [Outcome], groups: [Group]) {
  require cases.groups_have_one_status(outcomes)
  require every outcome in outcomes { has_own_group(outcome, outcomes, groups) }
  require every group in groups { is_whole_group(group, outcomes) }
  claim every person: Person {
    groups.any(group => is_chased(group.status) and group.owners.has(person))
      == outcomes.any(outcome => is_chased_for(person, outcome))
  }

  prove every group in groups {
    every number: Size {
      every person: Person {
        if describes(group, in_group(unspared_of(outcomes), number)) {
          (is_chased(group.status) and group.owners.has(person))
            == outcomes.any(outcome => outcome.group == number and is_chased_for(person, outcome))
        }
      }
    }
  } by {
    group_shows_whom_to_chase(outcomes, group, number, person)
  }
}

proof fn group_shows_whom_to_chase(
  outcomes: [Outcome],
  group: Group,
  number: Size,
  person: Person,
) {
  spec members = in_group(unspared_of(outcomes), number)

  require cases.groups_have_one_status(outcomes)

  claim if describes(group, members) {
    (is_chased(group.status) and group.owners.has(person))
      == outcomes.any(outcome => outcome.group == number and is_chased_for(person, outcome))
  }

  if describes(group, members) {
    prove every member in members { member.status == group.status }
    prove group.owners.has(person) == members.any(member => member.owner == person)
  }
}
