import json
import random
import ./samples

// Links rules that have these members, and one dish.
fn link_with(members: Str, checks: Str = "") -> Kitchen {
  dishes = `"dishes": [{"name": "Tea", "needs": []}]`
  Kitchen.link(json.decode_strict<Rules>("\{{members}, {dishes}, \"checks\": [{checks}]}"))
}

const fridge = `"equipment": [{"name": "fridge"}]`

test "every item comes after all that it may need" {
  kitchen = Kitchen.link(samples.rules())
  for id: ItemId, item in kitchen.items {
    expect (item.needs.flat_map(need => need) + item.storage).all(needed => needed < id)
  }
}

test "a need lists the usual unit and then its backups, but not theirs" {
  kitchen = link_with(`
    "essential": ["a"],
    "equipment": [{"name": "a", "backups": ["b"]}, {"name": "b", "backups": ["c"]}, {"name": "c"}]
    `)
  expect kitchen.items[kitchen.restaurant].needs.map(need => kitchen.names(need)) == [["a", "b"]]
}

test "by default a check is critical, is of the whole restaurant and spoils food on any failure" {
  kitchen = link_with(fridge, `{"name": "c", "action": "x"}`)
  check = kitchen.checks[0]
  expect check.subject == kitchen.restaurant and check.level == :critical
  expect check.limits.spoilage == :on_failure
}

test "a check only covers the units that need its own if it writes out spoils_food" {
  (written, is_covered) = each(("", false), (`, "spoils_food": "on_failure"`, true))
  kitchen = link_with(
    `"equipment": [{"name": "mains"}, {"name": "fridge", "needs": ["mains"]}]`,
    `{"name": "c", "of": "mains", "action": "x"` + written + "}",
  )
  expect kitchen.checks_covering(kitchen.find_item("mains")).size == 1
  expect kitchen.checks_covering(kitchen.find_item("fridge")).is_empty() == not is_covered
}

test "a name has to be defined, and only once" {
  expect link_with(`"essential": ["sink"]`) fails RulesError.unknown_item("sink")
  expect link_with(`"stations": [{"name": "a", "needs": ["b"]}]`) fails RulesError.unknown_item("b")
  expect link_with(fridge, `{"name": "c", "of": "b", "action": "x"}`) fails RulesError.unknown_item(
    "b"
  )
  expect link_with(
    `"stations": [{"name": "a"}], "ingredients": [{"name": "a"}]`
  ) fails RulesError.repeated_name("a")
  expect link_with(
    fridge,
    `{"name": "c", "action": "x"}, {"name": "c", "action": "y"}`,
  ) fails RulesError.repeated_name("c")
}

test "an item can't pass for the whole restaurant" {
  list = each("equipment", "stations", "ingredients")
  expect link_with("\"{list}\": " + `[{"name": "the restaurant"}]`) fails RulesError.reserved_name(
    _
  )
}

test "the menu has dishes, each with a name of its own" {
  tea = chain.Dish { name: "Tea", needs: [] }
  expect Kitchen.link(Rules { dishes: [], checks: [] }) fails RulesError.no_dishes
  expect Kitchen.link(Rules { dishes: [tea, tea], checks: [] }) fails RulesError.repeated_name(
    "Tea"
  )
}

test "only equipment stores food or is a backup" {
  expect link_with(
    `"ingredients": [{"name": "a", "stored_in": "a"}]`
  ) fails RulesError.not_equipment("a")
  expect link_with(
    `"equipment": [{"name": "a", "backups": ["b"]}], "stations": [{"name": "b"}]`
  ) fails RulesError.not_equipment("b")
}

test "needs can't go in a circle" {
  expect link_with(`"stations": [{"name": "a", "needs": ["a"]}]`) fails RulesError.circular(["a"])
  expect link_with(
    `"stations": [{"name": "a", "needs": ["b"]}, {"name": "b", "needs": ["a"]}]`
  ) fails RulesError.circular(_)
}

test "only a reading that stops service can spoil food" {
  expect link_with(
    fridge,
    `{"name": "c", "of": "fridge", "action": "x", "level": "advisory", "spoils_food": "on_failure"}`,
  ) fails RulesError.advisory_spoils_food("c")
  narrow = `
    {"name": "c", "of": "fridge", "action": "x", "range": {"max": 41},
     "spoils_food": {"outside": {"max": 40}}}
    `
  expect link_with(fridge, narrow) fails RulesError.passing_spoils_food("c")
}

test "only a check of an ingredient or of equipment can say that it spoils food" {
  items = fridge + `, "stations": [{"name": "line"}], "ingredients": [{"name": "egg"}]`
  spoils_food = each(`"on_failure"`, `{"outside": {"max": 45}}`, `"never"`)
  of = each(`"fridge"`, `"egg"`, `"line"`, "null")
  check = `{"name": "c", "action": "x", "range": {"max": 41}, `
    + "\"of\": {of}, \"spoils_food\": {spoils_food}}"
  if of is `"fridge"` | `"egg"` or spoils_food == `"never"` {
    _ = link_with(items, check)
  } else {
    expect link_with(items, check) fails RulesError.misplaced_spoils_food("c")
  }
}

test "bad names, bad ranges and misspelled fields aren't read" {
  check = each(
    `{"name": " ", "action": "x"}`,
    `{"name": "a\nb", "action": "x"}`,
    `{"name": "c", "action": "x", "range": {}}`,
    `{"name": "c", "action": "x", "range": {"min": 2, "max": 1}}`,
    `{"name": "c", "action": "x", "rnage": {"min": 2}}`,
  )
  expect link_with(fridge, check) fails json.Error { .. }
}

// Anything may name anything here, so many of these make no sense.
fn haphazard_rules(seed: Int) -> Rules {
  var rng = random.new(seed)
  var rules = Rules { dishes: [chain.Dish { name: "Tea", needs: any_names(edit rng) }], checks: [] }
  for n in 0..5 {
    name: Name = "item {if rng.below(40) == 0 { 0 } else { n }}"
    needs = any_names(edit rng)
    match rng.below(5) {
      0 => rules.stations.push(chain.Station { name, needs })
      1 => rules.ingredients.push(chain.Ingredient { name, stored_in: needs.first() })
      else => rules.equipment.push(chain.Equipment { name, needs, backups: any_names(edit rng) })
    }
  }

  rules
}

fn any_names(edit rng: random.Rng) -> List<Name> {
  names: List<Name> = ["item 0", "item 1", "item 2", "item 3", "item 4", "typo"]
  names.filter(name => rng.below(if name == "typo" { 60 } else { 10 }) == 0)
}

fn is_sound(rules: Rules) -> Bool {
  var needs = Map<Name, List<Name>>()
  for unit in rules.equipment { needs[unit.name] = unit.needs }
  for station in rules.stations { needs[station.name] = station.needs }
  for food in rules.ingredients {
    needs[food.name] = if food.stored_in is some(unit) { [unit] } else { [] }
  }

  backups = Map.of(rules.equipment, unit => (unit.name, unit.backups))
  var standing = Set<Name>()
  for _ in 0..needs.size {
    for name, needed in needs {
      choices = needed + needed.flat_map(usual => backups.get(usual) else [])
      if choices.all(choice => standing.has(choice)) { standing.add(name) }
    }
  }

  units = rules.equipment.flat_map(unit => unit.backups)
    + rules.ingredients.filter_map(food => food.stored_in)
  standing.size == rules.equipment.size + rules.stations.size + rules.ingredients.size
    and units.all(name => backups.has(name))
    and rules.dishes.all(dish => dish.needs.all(name => standing.has(name)))
}

test "links are accepted exactly when they're sound" {
  var accepted = 0
  for seed in 0..10_000 {
    rules = haphazard_rules(seed)
    if is_sound(rules) {
      _ = Kitchen.link(rules)
      accepted += 1
    } else {
      expect Kitchen.link(rules) fails
    }
  }

  expect 1000 < accepted < 9000
}
