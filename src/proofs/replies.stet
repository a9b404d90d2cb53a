// Lemmas that relate the cases to their standings.
part of replies

proof fn finds_position(cases: [Case], inventory: Inventory, grouping: Grouping, id: ResourceId) {
  require are_indexed(cases, inventory, grouping)

  spec all = standings.of_cases(cases, grouping)
  claim if inventory.positions.get(id) is some(at) {
    standings.find(all, id) == all[at]
  } else {
    standings.find(all, id) is none
  }

  prove every at, standing in all { standing.resource.id == cases[at].resource.id }
}
