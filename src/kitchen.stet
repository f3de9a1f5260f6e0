// The chain's rules, checked and linked into a graph of what needs what.
import graph
import ./chain { Name, Rules }
import ./checks { Level, Limits }
import ./clock { TimeLimit }

part terms/kitchen, proofs/kitchen

const restaurant_name = "the restaurant"

pub type ItemId = index of Kitchen.items
pub type CheckId = index of Kitchen.checks

pub type Kind = equipment | station | ingredient | restaurant

// Any one of these items meets the need. The usual one is first, and its approved backups follow.
pub type Need = List<ItemId>

// `storage` is where an ingredient may be kept. It's empty if it needs no equipment.
pub data Item {
  name: Name,
  kind: Kind,
  needs: List<Need>,
  storage: List<ItemId>,
  max_exposure: TimeLimit? = none,
}

pub data Dish { name: Text, needs: List<Need> }

pub data Check {
  name: Name,
  subject: ItemId,
  level: Level,
  limits: Limits,
  covers_dependents: Bool,  // It also judges the food in all that needs its subject.
  unit: Name?,
  action: Name,
  good_for: TimeLimit?,
}

// An item comes after all that it needs, so one pass can follow a failure to its end.
pub type Kitchen {
  pub readonly rules: ProofOnly<Rules>,  // What it was linked from.
  pub readonly items: List<Item>,
  pub readonly restaurant: ItemId,  // It needs whatever is essential.
  pub readonly dishes: List<Dish>,
  pub readonly checks: List<Check>,
  // The checks that judge the food in each item, in the rules' order.
  pub readonly coverage: SideTable<ItemId, List<CheckId>>,
  item_ids: Map<Text, ItemId>,
  check_ids: Map<Text, CheckId>,
}
  where every index, item in items {
    (every unit in item.storage { Int(unit) < index and items[unit].kind == :equipment })
      and every need in item.needs {
        every needed in need { Int(needed) < index }
      }
  }
  // Each of the chain's items is here once, with its needs, its storage and their approved backups.
  claim are_numbered(@items, @restaurant, @item_ids)
  claim Int(@restaurant) == @rules.item_count()
  claim every food in @rules.ingredients {
    @item_ids.has(food.name) and @rules.backups_of(food.name).is_empty()
  }
  claim every unit in @rules.equipment { @item_ids.has(unit.name) }
  claim every station in @rules.stations { @item_ids.has(station.name) }
  claim every index in 0..Int(@restaurant) { is_linked_item(@rules, @item_ids, @items[index]) }
  // A name in a decision means one item, counting the restaurant.
  claim every later, item in @items {
    every earlier in 0..later { @items[earlier].name != item.name }
  }
  // The restaurant needs just the essentials.
  claim @items[@restaurant].kind == :restaurant and @items[@restaurant].storage.is_empty()
  claim are_linked(@rules, @item_ids, @items[@restaurant].needs, @rules.essential)
  // Each dish keeps its name and its needs.
  claim @dishes.size == @rules.dishes.size > 0
  claim every index, dish in @dishes {
    dish.name == @rules.dishes[index].name
      and are_linked(@rules, @item_ids, dish.needs, @rules.dishes[index].needs)
  }
  // No link dangles.
  claim every index, item in @items { are_before(item.needs, index) }
  claim every dish in @dishes { are_before(dish.needs, @items.size) }
  // Each check keeps all that the chain said of it, and is found by its name alone.
  claim @checks.size == @rules.checks.size
  claim every index, check in @checks {
    is_linked_check(@item_ids, @restaurant, check, @rules.checks[index])
  }
  claim every index, check in @checks {
    @check_ids.get(check.name) is some(id) and Int(id) == index
  }
  claim every name, id in @check_ids { Int(id) < @checks.size and @checks[id].name == name }
  // A check covers its subject. If it says it spoils food, and is of equipment, it also covers
  // whatever needs something that it covers.
  claim every index, check in @checks {
    check.covers_dependents == reaches_dependents(@rules, @rules.checks[index])
  }
  claim @coverage.items.size == @items.size and is_coverage(@items, @checks, @coverage.items)
  claim every covering in @coverage.items {
    every id in covering { Int(id) < @checks.size }
  }

pub type RulesError =
  | no_dishes
  | repeated_name(Text)
  | reserved_name(Text)
  | unknown_item(Text)
  | not_equipment(Text)
  | circular(List<Text>)
  | misplaced_spoils_food(Text)
  | advisory_spoils_food(Text)
  | passing_spoils_food(Text)
  | never_exposed(Text)
  | needs_now(Text)

pub RulesError is Shown {
  fn text(self) -> Text {
    match self {
      :no_dishes => "the menu has no dishes"
      :repeated_name(name) => "\"{name}\" is defined twice"
      :reserved_name(name) => "\"{name}\" can't name an item, as it means the whole restaurant"
      :unknown_item(name) => "no equipment, station or ingredient is named \"{name}\""
      :not_equipment(name) => "\"{name}\" can't store food or be a backup, as it isn't equipment"
      :circular(names) => "these need each other in a circle: {names.join(", ")}"
      :misplaced_spoils_food(name) => "the check \"{name}\" can't spoil food, as "
        + "spoils_food belongs on a check of an ingredient or of equipment"
      :advisory_spoils_food(name) => "the check \"{name}\" is advisory, so it can't spoil food"
      :passing_spoils_food(name) =>
        "the check \"{name}\" needs a range that lies inside its range for spoiling food"
      :never_exposed(name) => "\"{name}\" can't have a max_exposure, as no check with an "
        + "\"outside\" range is of it or covers its usual storage"
      :needs_now(name) =>
        "\"{name}\" has a time limit, so the time of the decision (--now) is needed"
    }
  }
}

pub fn Kitchen.names(self, ids: [ItemId]) -> List<Text> { ids.map(id => @items[id].name) }
pub fn Kitchen.find_item(self, name: Str) -> ItemId? { @item_ids.get(name) }
pub fn Kitchen.find_check(self, name: Str) -> CheckId? { @check_ids.get(name) }

pub fn Kitchen.checks_covering(self, place: ItemId?) -> [CheckId] {
  claim every check: CheckId { result.has(check) == @covers(check, place) }

  if place is some(unit) { @coverage[unit] } else { [] }
}

pub fn Kitchen.checks_of(self, item: ItemId) -> List<CheckId> {
  proved require Int(item) < @items.size
  claim every id: CheckId { result.has(id) == (@checks.get(Int(id))?.subject == item) }

  prove is_covered_right(@items, @checks, @coverage.items, Int(item))

  @coverage[item].filter(id => @checks[id].subject == item)
}

pub fn Kitchen.link(rules: Rules) -> Kitchen {
  // With Kitchen's own claims, this says that no rule is lost or changed.
  claim if succeeds { identical(result.rules, rules) }

  claim if succeeds { rules.can_honor_spoilage() }

  // The menu is the chain's, and no two of its dishes share a name.
  claim if succeeds {
    result.dishes.size == rules.dishes.size > 0
      and every index, dish in rules.dishes { result.dishes[index].name == dish.name }
  }

  claim if succeeds {
    every later in 0..rules.dishes.size {
      every earlier in 0..later { rules.dishes[earlier].name != rules.dishes[later].name }
    }
  }

  if rules.dishes.is_empty() { fail RulesError.no_dishes }
  refuse_repeats(rules.dishes.map(dish => dish.name))
  check_ids = number_checks(rules.checks)

  declared = declare(rules)
  if declared.has(restaurant_name) { fail RulesError.reserved_name(restaurant_name) }
  order = dependency_order(declared)
  item_ids = number_items(declared, order)
  var items = order.map(name => link_item(declared, item_ids, name))
  restaurant = ItemId(items.size)
  essential = link_needs(declared, item_ids, rules.essential)
  items.push(Item { name: restaurant_name, kind: :restaurant, needs: essential, storage: [] })
  dishes = rules.dishes.map(dish => Dish {
    name: dish.name,
    needs: link_needs(declared, item_ids, dish.needs),
  })

  checks = rules.checks.map(check => link_check(check, items, item_ids, restaurant))
  coverage = find_coverage(items, checks)
  refuse_idle_limits(items, checks, coverage)
  Kitchen {
    rules: proof_only(rules),
    items,
    restaurant,
    dishes,
    checks,
    coverage,
    item_ids,
    check_ids,
  }
}

// A limit that no reading could start would only seem to protect the food.
fn refuse_idle_limits(items: [Item], checks: [Check], coverage: SideTable<ItemId, List<CheckId>>) {
  for index, item in items {
    if item.max_exposure is none { continue }
    judging = ([ItemId(index)] + item.storage.first_items(1)).flat_map(id => coverage[id])
    if not judging.any(id => checks[Int(id)].limits.spoilage is :outside(_)) {
      fail RulesError.never_exposed(item.name)
    }
  }
}

fn number_checks(checks: [chain.Check]) -> Map<Text, CheckId> {
  claim if succeeds {
    (every position, check in checks { result.get(check.name) is some(id) and Int(id) == position })
      and every name, id in result { Int(id) < checks.size and checks[Int(id)].name == name }
  }

  var ids = Map<Text, CheckId>()
  for position, check in checks {
    if ids.has(check.name) { fail RulesError.repeated_name(check.name) }
    ids[check.name] = CheckId(position)
  }

  ids
}

fn refuse_repeats(names: [Name]) {
  claim if succeeds {
    every later in 0..names.size {
      every earlier in 0..later { names[earlier] != names[later] }
    }
  }

  var seen = Set<Text>()
  for name in names {
    if seen.has(name) { fail RulesError.repeated_name(name) }
    seen.add(name)
  }
}

// Equipment, stations and ingredients in one shape, before their names are linked.
data Declared {
  kind: Kind,
  needs: List<Name> = [],
  backups: List<Name> = [],
  stored_in: List<Name> = [],  // It has at most one.
  max_exposure: TimeLimit? = none,
}

fn declare(rules: Rules) -> Map<Text, Declared> {
  claim if succeeds {
    are_declared(rules, result) and result.size == rules.item_count()
  }

  claim if succeeds {
    (every unit in rules.equipment { result.has(unit.name) })
      and (every station in rules.stations { result.has(station.name) })
      and every food in rules.ingredients { result.has(food.name) }
  }

  var declared = Map<Text, Declared>()
  for at, unit in rules.equipment {
    invariant declared.size == at and has_equipment(declared, rules.equipment[..at])
    invariant every name, _ in declared { is_defined(rules, name) }

    add(edit declared, unit.name, Declared {
      kind: :equipment,
      needs: unit.needs,
      backups: unit.backups,
    })
  }

  for at, station in rules.stations {
    invariant declared.size == rules.equipment.size + at
    invariant has_equipment(declared, rules.equipment)
      and has_stations(declared, rules.stations[..at])
    invariant every name, _ in declared { is_defined(rules, name) }

    add(edit declared, station.name, Declared { kind: :station, needs: station.needs })
  }

  for at, food in rules.ingredients {
    invariant declared.size == rules.equipment.size + rules.stations.size + at
    invariant has_equipment(declared, rules.equipment) and has_stations(declared, rules.stations)
    invariant has_ingredients(declared, rules.ingredients[..at])
    invariant every name, _ in declared { is_defined(rules, name) }

    stored_in: List<Name> = if food.stored_in is some(unit) { [unit] } else { [] }
    add(edit declared, food.name, Declared {
      kind: :ingredient,
      stored_in,
      max_exposure: food.max_exposure,
    })
  }

  for _, item in declared {
    for name in item.backups + item.stored_in {
      unit = declared.get(name) else fail RulesError.unknown_item(name)
      if unit.kind != :equipment { fail RulesError.not_equipment(name) }
    }
  }

  prove every name, item in declared { is_declared(rules, name, item) } by {
    has_one_definition(rules, declared, name, item)
  }

  declared
}

fn add(edit declared: Map<Text, Declared>, name: Str, take item: Declared) {
  if declared.has(name) { fail RulesError.repeated_name(name) }
  declared[name] = item
}

// Approval doesn't chain, so a backup's own backups are left out.
fn with_backups(declared: Map<Text, Declared>, name: Name) -> List<Name> {
  item = declared.get(name) else fail RulesError.unknown_item(name)
  [name] + item.backups
}

fn dependency_order(declared: Map<Text, Declared>) -> List<Text> {
  var links = List<(Text, Text)>()
  for name, item in declared {
    for needed in item.needs + item.stored_in {
      for choice in with_backups(declared, needed) { links.push((name, choice)) }
    }
  }

  match graph.dependency_order(declared.keys(), links) {
    :sorted(order) => order
    :cycle(names) => fail RulesError.circular(names)
  }
}

fn number_items(declared: Map<Text, Declared>, order: [Text]) -> Map<Text, ItemId> {
  claim order.size == declared.size and every name, _ in declared { result.has(name) }
  claim every position, name in order { result.get(name) is some(id) and Int(id) == position }
  claim every name, id in result { order.get(Int(id)) == name }

  var ids = Map<Text, ItemId>()
  for position, name in order {
    if ids.has(name) { panic("the order has no item twice") }
    ids[name] = ItemId(position)
  }

  // The graph library makes no claims, so what we need of its order is tested.
  if order.size != declared.size or not declared.all((name, _) => ids.has(name)) {
    panic("the order has just the declared items")
  }

  ids
}

fn link_item(declared: Map<Text, Declared>, ids: Map<Text, ItemId>, name: Str) -> Item {
  claim if succeeds { result.name == name }
  claim every rules: Rules {
    if succeeds and are_declared(rules, declared) { is_linked_item(rules, ids, result) }
  }

  item = declared[name]
  Item {
    name,
    kind: item.kind,
    needs: link_needs(declared, ids, item.needs),
    storage: if item.stored_in.first() is some(unit) { link_need(declared, ids, unit) } else { [] },
    max_exposure: item.max_exposure,
  }
}

fn link_needs(declared: Map<Text, Declared>, ids: Map<Text, ItemId>, names: [Name]) -> List<Need> {
  claim every rules: Rules {
    if succeeds and are_declared(rules, declared) { are_linked(rules, ids, result, names) }
  }

  names.map(name => link_need(declared, ids, name))
}

fn link_need(declared: Map<Text, Declared>, ids: Map<Text, ItemId>, name: Name) -> Need {
  claim every rules: Rules {
    if succeeds and are_declared(rules, declared) { is_linked(rules, ids, result, name) }
  }

  with_backups(declared, name).map(choice => ids[choice])
}

fn link_check(
  check: chain.Check,
  items: [Item],
  ids: Map<Text, ItemId>,
  restaurant: ItemId,
) -> Check {
  claim if succeeds { is_linked_check(ids, restaurant, result, check) }
  claim if succeeds {
    kind = items[Int(result.subject)].kind
    result.covers_dependents == (check.says_it_spoils_food() and kind == :equipment)
      and (kind is :equipment | :ingredient or not check.says_it_spoils_food())
  }

  subject = match check.of {
    some(name) => ids.get(name) else fail RulesError.unknown_item(name)
    none => restaurant
  }

  kind = items[Int(subject)].kind
  says_it_spoils = check.spoils_food is some(written) and written != :never_spoils
  if says_it_spoils and kind is :station | :restaurant {
    fail RulesError.misplaced_spoils_food(check.name)
  }

  is_advisory = check.level == :advisory
  spoilage = check.spoils_food else (if is_advisory { :never_spoils } else { :on_failure })
  if is_advisory and spoilage != :never_spoils { fail RulesError.advisory_spoils_food(check.name) }
  if spoilage is :outside(safe) and not (check.range is some(range) and safe.covers(range)) {
    fail RulesError.passing_spoils_food(check.name)
  }

  Check {
    name: check.name,
    subject,
    level: check.level,
    limits: Limits { range: check.range, spoilage },
    covers_dependents: says_it_spoils and kind == :equipment,
    unit: check.unit,
    action: check.action,
    good_for: check.good_for,
  }
}

fn find_coverage(items: [Item], checks: [Check]) -> SideTable<ItemId, List<CheckId>> {
  claim result.items.size == items.size and is_coverage(items, checks, result.items)
  claim every covering in result.items {
    every id in covering { Int(id) < checks.size }
  }

  var own = SideTable<ItemId, List<CheckId>>.filled(items, [])
  for index, check in checks {
    invariant own.items.size == items.size and every item, ids in own.items {
      every id: CheckId {
        ids.has(id) == (Int(id) < index and Int(checks[Int(id)].subject) == item)
      }
    }

    own[check.subject].push(CheckId(index))
  }

  var coverage = SideTable<ItemId, List<CheckId>>.new()
  for index, item in items {
    invariant coverage.items.size == index
    invariant every done in 0..index {
      every need in items[done].needs { need.first() is some(usual) and Int(usual) < done }
    }

    invariant every done in 0..index { is_covered_right(items, checks, coverage.items, done) }

    inherited = inherited_checks(item.needs, checks, coverage)
    coverage.push(Set.of(own[ItemId(index)] + inherited).keys().sorted())
  }

  coverage
}

// Only the usual item of a need passes its checks on, as the log can't show that a backup took over
// in time.
fn inherited_checks(
  needs: [Need],
  checks: [Check],
  coverage: SideTable<ItemId, List<CheckId>>,
) -> List<CheckId> {
  claim every id: CheckId {
    result.has(id) == is_inherited(needs, checks, coverage.items, id)
  }

  claim every need in needs {
    need.first() is some(usual) and Int(usual) < coverage.items.size
  }

  needs.flat_map(need => coverage[need[0]].filter(id => checks[Int(id)].covers_dependents))
}
