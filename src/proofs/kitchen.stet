// Why following a kitchen's links finds what following the chain's names would.
part of kitchen

// An item only needs earlier ones, so a chain from it is no longer than its position.
proof fn relies_by_name(kitchen: Kitchen, id: CheckId, subject: Str, index: Size, depth: Int) {
  require Int(id) < kitchen.checks.size, kitchen.checks[id].covers_dependents
  require kitchen.rules.checks[Int(id)].of == subject
  require index < Int(kitchen.restaurant), index <= depth
  decreases index
  claim kitchen.covers(id, ItemId(index))
    == kitchen.rules.relies_on(kitchen.items[index].name, subject, depth)

  item = kitchen.items[index]
  names = kitchen.rules.needs_of(item.name)

  // The item has its own checks and those of its needs, which agree by name one link further down.
  unfold is_coverage(kitchen.items, kitchen.checks, kitchen.coverage.items)
  prove is_covered_right(kitchen.items, kitchen.checks, kitchen.coverage.items, index)
  prove every at, need in item.needs {
    depth > 0
      and kitchen.covers(id, need.first()) == kitchen.rules.relies_on(names[at], subject, depth - 1)
  } by {
    prove kitchen.items[need[0]].name == names[at]
    relies_by_name(kitchen, id, subject, Int(need[0]), depth - 1)
  }
}

// A check covers the units that following the chain's own names would find.
pub proof fn covers_by_name(kitchen: Kitchen, id: CheckId, place: ItemId?, name: Name?) {
  require Int(id) < kitchen.checks.size, kitchen.is_place(place, name)
  claim kitchen.covers(id, place) == kitchen.rules.covers(kitchen.rules.checks[Int(id)], name)

  subject = kitchen.rules.checks[Int(id)].of
  if kitchen.checks[id].covers_dependents and place is some(unit) and subject is some(needed) {
    relies_by_name(kitchen, id, needed, Int(unit), kitchen.rules.item_count())
  }
}

// An ingredient's check covers no unit.
pub proof fn only_equipment_covers(kitchen: Kitchen, food: ItemId, place: ItemId?) {
  require kitchen.can_keep(food, place)
  claim every id: CheckId {
    if kitchen.covers(id, place) { kitchen.items[kitchen.checks[id].subject].kind == :equipment }
  }
}

pub proof fn has_just_the_approved(kitchen: Kitchen, need: [ItemId], usual: Str, choice: Str) {
  require kitchen.links(need, usual)
  claim kitchen.rules.approves(usual, choice)
    == (kitchen.find_item(choice) is some(id) and need.has(id))

  prove kitchen.find_item(usual) == need[0]
}

// Every definition has its entry, so all the definitions of one name agree.
proof fn has_one_definition(
  rules: Rules,
  declared: Map<Text, Declared>,
  name: Str,
  item: Declared,
) {
  require has_equipment(declared, rules.equipment), has_stations(declared, rules.stations)
  require has_ingredients(declared, rules.ingredients)
  require is_defined(rules, name), declared.get(name) == item
  claim is_declared(rules, name, item)
}
