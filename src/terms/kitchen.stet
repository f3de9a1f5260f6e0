// The terms that the claims on a Kitchen are written in.
part of kitchen

// The restaurant is last. Each other item is found by its own name, and by no other.
spec fn are_numbered(items: [Item], restaurant: ItemId, ids: Map<Text, ItemId>) -> Bool {
  items.size == Int(restaurant) + 1
    and (every index in 0..Int(restaurant) {
      ids.get(items[index].name) is some(id) and Int(id) == index
    })
    and every name, id in ids { id < restaurant and items[Int(id)].name == name }
}

// The need is the item that's named, and then just the backups that the chain approved for it.
spec fn is_linked(rules: Rules, ids: Map<Text, ItemId>, need: [ItemId], name: Str) -> Bool {
  backups = rules.backups_of(name)
  need.size == 1 + backups.size and every at, choice in need {
    ids.get(if at == 0 { name } else { backups[at - 1] }) == choice
  }
}

spec fn are_linked(rules: Rules, ids: Map<Text, ItemId>, needs: [Need], names: [Name]) -> Bool {
  needs.size == names.size and every at, need in needs { is_linked(rules, ids, need, names[at]) }
}

spec fn is_linked_item(rules: Rules, ids: Map<Text, ItemId>, item: Item) -> Bool {
  (item.kind == :ingredient) == rules.is_ingredient(item.name)
    and (item.kind == :equipment) == rules.is_equipment(item.name)
    and item.max_exposure == rules.max_exposure(item.name)
    and are_linked(rules, ids, item.needs, rules.needs_of(item.name))
    and match rules.usual_storage(item.name) {
      some(unit) => is_linked(rules, ids, item.storage, unit)
      none => item.storage.is_empty()
    }
}

spec fn is_linked_check(
  ids: Map<Text, ItemId>,
  restaurant: ItemId,
  check: Check,
  written: chain.Check,
) -> Bool {
  check.name == written.name
    and check.level == written.level
    and check.limits == written.limits()
    and (check.level != :advisory or check.limits.spoilage == :never_spoils)
    and check.unit == written.unit
    and check.action == written.action
    and check.good_for == written.good_for
    and match written.of {
      some(name) => ids.get(name) == check.subject
      none => check.subject == restaurant
    }
}

spec fn reaches_dependents(rules: Rules, check: chain.Check) -> Bool {
  check.says_it_spoils_food() and check.of is some(name) and rules.is_equipment(name)
}

spec fn lists(coverage: [List<CheckId>], item: ItemId?, check: CheckId) -> Bool {
  item is some(id) and coverage.get(Int(id)) is some(covering) and covering.has(check)
}

spec fn is_inherited(
  needs: [Need],
  checks: [Check],
  coverage: [List<CheckId>],
  id: CheckId,
) -> Bool {
  checks.get(Int(id)) is some(check)
    and check.covers_dependents
    and any need in needs { lists(coverage, need.first(), id) }
}

spec fn is_covered_right(
  items: [Item],
  checks: [Check],
  coverage: [List<CheckId>],
  index: Int,
) -> Bool {
  items.get(index) is some(item) and coverage.get(index) is some(covering) and every id: CheckId {
    covering.has(id)
      == ((checks.get(Int(id)) is some(check) and Int(check.subject) == index)
        or is_inherited(item.needs, checks, coverage, id))
  }
}

spec fn is_coverage(items: [Item], checks: [Check], coverage: [List<CheckId>]) -> Bool {
  opaque
  every index in 0..items.size { is_covered_right(items, checks, coverage, index) }
}

pub spec fn Kitchen.covers(self, check: CheckId, place: ItemId?) -> Bool {
  lists(@coverage.items, place, check)
}

// The chain's name for an item. It has none for the restaurant.
pub spec fn Kitchen.name_of(self, id: ItemId) -> Str? {
  if id < @restaurant { @items[id].name } else { none }
}

pub spec fn Kitchen.is_ingredient(self, id: ItemId, name: Str) -> Bool {
  @item_ids.get(name) == id and @rules.is_ingredient(name)
}

pub spec fn Kitchen.is_place(self, id: ItemId?, name: Name?) -> Bool {
  if name is some(unit) { id is not none and @item_ids.get(unit) == id } else { id is none }
}

pub spec fn Kitchen.can_keep(self, food: ItemId, place: ItemId?) -> Bool {
  item = @items.get(Int(food)) else return false
  item.kind == :ingredient and if place is some(unit) { item.storage.has(unit) } else { true }
}

// Each need has an item, and all of its items come before this position.
pub spec fn are_before(needs: [Need], end: Int) -> Bool {
  every need in needs {
    need.size > 0 and every choice in need { Int(choice) < end }
  }
}

pub spec fn Kitchen.links(self, need: [ItemId], usual: Str) -> Bool {
  is_linked(@rules, @item_ids, need, usual)
}

spec fn is_declared(rules: Rules, name: Str, item: Declared) -> Bool {
  (item.kind == :ingredient) == rules.is_ingredient(name)
    and (item.kind == :equipment) == rules.is_equipment(name)
    and item.needs == rules.needs_of(name)
    and item.backups == rules.backups_of(name)
    and (item.kind == :equipment or item.backups.is_empty())
    and item.stored_in.first() == rules.usual_storage(name)
    and item.max_exposure == rules.max_exposure(name)
}

spec fn are_declared(rules: Rules, declared: Map<Text, Declared>) -> Bool {
  every name, item in declared { is_declared(rules, name, item) }
}

spec fn is_defined(rules: Rules, name: Str) -> Bool {
  rules.is_ingredient(name)
    or rules.is_equipment(name)
    or any station in rules.stations { station.name == name }
}

spec fn has_equipment(declared: Map<Text, Declared>, units: [chain.Equipment]) -> Bool {
  every unit in units {
    declared.get(unit.name)
      == Declared { kind: :equipment, needs: unit.needs, backups: unit.backups }
  }
}

spec fn has_stations(declared: Map<Text, Declared>, stations: [chain.Station]) -> Bool {
  every station in stations {
    declared.get(station.name) == Declared { kind: :station, needs: station.needs }
  }
}

spec fn has_ingredients(declared: Map<Text, Declared>, foods: [chain.Ingredient]) -> Bool {
  every food in foods {
    declared.get(food.name) is some(item)
      and item.kind == :ingredient
      and item.needs.is_empty()
      and item.backups.is_empty()
      and item.stored_in.first() == food.stored_in
      and item.max_exposure == food.max_exposure
  }
}
