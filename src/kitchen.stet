// The chain's rules, checked and linked into a graph of what needs what.
import graph
import ./chain { Name, Rules }
import ./checks { Level, Limits }

pub type ItemId = index of Kitchen.items
pub type CheckId = index of Kitchen.checks

pub type Kind = equipment | station | ingredient | restaurant

// Any one of these items meets the need. The usual one is first, and its approved backups follow.
pub type Need = List<ItemId>

// `storage` is where an ingredient may be kept. It's empty if it needs no equipment.
pub data Item { name: Text, kind: Kind, needs: List<Need>, storage: List<ItemId> }
pub data Dish { name: Text, needs: List<Need> }

pub data Check {
  name: Name,
  subject: ItemId,
  level: Level,
  limits: Limits,
  unit: Name?,
  action: Name,
}

// An item comes after all that it needs, so one pass can follow a failure to its end.
pub type Kitchen {
  pub readonly items: List<Item>,
  pub readonly restaurant: ItemId,  // It needs whatever is essential.
  pub readonly dishes: List<Dish>,
  pub readonly checks: List<Check>,
  item_ids: Map<Text, ItemId>,
  check_ids: Map<Text, CheckId>,
}
  where every index, item in items {
    every need in item.needs {
      every needed in need { Int(needed) < index }
    }
  }

pub type RulesError =
  | no_dishes
  | repeated_name(Text)
  | unknown_item(Text)
  | not_equipment(Text)
  | circular(List<Text>)
  | advisory_spoils_food(Text)
  | passing_spoils_food(Text)

pub RulesError is Shown {
  fn text(self) -> Text {
    match self {
      :no_dishes => "the menu has no dishes"
      :repeated_name(name) => "\"{name}\" is defined twice"
      :unknown_item(name) => "no equipment, station or ingredient is named \"{name}\""
      :not_equipment(name) => "\"{name}\" can't store food or be a backup, as it isn't equipment"
      :circular(names) => "these need each other in a circle: {names.join(", ")}"
      :advisory_spoils_food(name) => "the check \"{name}\" is advisory, so it can't spoil food"
      :passing_spoils_food(name) =>
        "the check \"{name}\" needs a range that lies inside its range for spoiling food"
    }
  }
}

pub fn Kitchen.names(self, ids: [ItemId]) -> List<Text> { ids.map(id => @items[id].name) }
pub fn Kitchen.find_item(self, name: Str) -> ItemId? { @item_ids.get(name) }
pub fn Kitchen.find_check(self, name: Str) -> CheckId? { @check_ids.get(name) }

pub fn Kitchen.link(rules: Rules) -> Kitchen {
  // The menu is the chain's, and no two of its dishes share a name.
  claim if succeeds {
    result.dishes.size == rules.dishes.size > 0
      and every index, dish in rules.dishes { result.dishes[index].name == dish.name }
  }

  claim if succeeds {
    every later in 0..rules.dishes.size {
      every earlier in 0..later { rules.dishes[earlier].name != rules.dishes[later].name }
    }
  }

  if rules.dishes.is_empty() { fail RulesError.no_dishes }
  refuse_repeats(rules.dishes.map(dish => dish.name))
  refuse_repeats(rules.checks.map(check => check.name))

  declared = declare(rules)
  order = dependency_order(declared)
  var item_ids = Map<Text, ItemId>()
  for position, name in order { item_ids[name] = ItemId(position) }

  var items = order.map(name => {
    item = declared[name]
    Item {
      name,
      kind: item.kind,
      needs: link_needs(declared, item_ids, item.needs),
      storage: link_needs(declared, item_ids, item.stored_in).flat_map(need => need),
    }
  })

  restaurant = ItemId(items.size)
  essential = link_needs(declared, item_ids, rules.essential)
  items.push(Item { name: "the restaurant", kind: :restaurant, needs: essential, storage: [] })

  var check_ids = Map<Text, CheckId>()
  for position, check in rules.checks { check_ids[check.name] = CheckId(position) }

  Kitchen {
    items,
    restaurant,
    dishes: rules.dishes.map(dish => Dish {
      name: dish.name,
      needs: link_needs(declared, item_ids, dish.needs),
    }),
    checks: rules.checks.map(check => link_check(check, item_ids, restaurant)),
    item_ids,
    check_ids,
  }
}

fn refuse_repeats(names: [Name]) {
  claim if succeeds {
    every later in 0..names.size {
      every earlier in 0..later { names[earlier] != names[later] }
    }
  }

  var seen = Set<Text>()
  for name in names {
    if seen.has(name) { fail RulesError.repeated_name(name) }
    seen.add(name)
  }
}

// Equipment, stations and ingredients in one shape, before their names are linked.
data Declared {
  kind: Kind,
  needs: List<Name> = [],
  backups: List<Name> = [],
  stored_in: List<Name> = [],  // It has at most one.
}

fn declare(rules: Rules) -> Map<Text, Declared> {
  var declared = Map<Text, Declared>()
  for unit in rules.equipment {
    add(edit declared, unit.name, Declared {
      kind: :equipment,
      needs: unit.needs,
      backups: unit.backups,
    })
  }

  for station in rules.stations {
    add(edit declared, station.name, Declared { kind: :station, needs: station.needs })
  }

  for food in rules.ingredients {
    stored_in: List<Name> = if food.stored_in is some(unit) { [unit] } else { [] }
    add(edit declared, food.name, Declared { kind: :ingredient, stored_in })
  }

  for _, item in declared {
    for name in item.backups + item.stored_in {
      unit = declared.get(name) else fail RulesError.unknown_item(name)
      if unit.kind != :equipment { fail RulesError.not_equipment(name) }
    }
  }

  declared
}

fn add(edit declared: Map<Text, Declared>, name: Str, take item: Declared) {
  if declared.has(name) { fail RulesError.repeated_name(name) }
  declared[name] = item
}

// Approval doesn't chain, so a backup's own backups are left out.
fn with_backups(declared: Map<Text, Declared>, name: Name) -> List<Name> {
  item = declared.get(name) else fail RulesError.unknown_item(name)
  [name] + item.backups
}

fn dependency_order(declared: Map<Text, Declared>) -> List<Text> {
  var links = List<(Text, Text)>()
  for name, item in declared {
    for needed in item.needs + item.stored_in {
      for choice in with_backups(declared, needed) { links.push((name, choice)) }
    }
  }

  match graph.dependency_order(declared.keys(), links) {
    :sorted(order) => order
    :cycle(names) => fail RulesError.circular(names)
  }
}

fn link_needs(declared: Map<Text, Declared>, ids: Map<Text, ItemId>, names: [Name]) -> List<Need> {
  names.map(name => with_backups(declared, name).map(choice => ids[choice]))
}

fn link_check(check: chain.Check, ids: Map<Text, ItemId>, restaurant: ItemId) -> Check {
  is_advisory = check.level == :advisory
  spoilage = check.spoils_food else (if is_advisory { :never_spoils } else { :on_failure })
  if is_advisory and spoilage != :never_spoils { fail RulesError.advisory_spoils_food(check.name) }
  if spoilage is :outside(safe) and not (check.range is some(range) and safe.covers(range)) {
    fail RulesError.passing_spoils_food(check.name)
  }

  Check {
    name: check.name,
    subject: match check.of {
      some(name) => ids.get(name) else fail RulesError.unknown_item(name)
      none => restaurant
    },
    level: check.level,
    limits: Limits { range: check.range, spoilage },
    unit: check.unit,
    action: check.action,
  }
}
