// Random restaurants and mornings, and every short morning, to try the program and the model on.
import random
import ./chain { Check, Dish, Equipment, Ingredient, Name, Rules, Station }
import ./checks { Level, Number, Range, Spoilage, Value }
import ./clock { Time, TimeLimit }
import ./journal { Action, Discard, Entry, Placement, Reading }
import ./model { Model, good_value }
import ./samples { action, answer, discard, move, reading, recheck, restock, with_time, withdraw }

fn pick<T: Copy + Owned>(edit rng: random.Rng, choices: [T]) -> T {
  choices[rng.below(choices.size)]
}

fn some_of(edit rng: random.Rng, names: [Name], one_in: Int) -> List<Name> {
  names.filter(_ => rng.below(one_in) == 0)
}

// The units back each other up in any direction, and only need the utilities, so there's no circle.
fn random_rules(edit rng: random.Rng) -> Rules {
  utilities: List<Name> = ["power", "generator"]
  units: List<Name> = ["a", "b", "c"]
  foods: List<Name> = ["egg", "ham", "rye"]
  stations: List<Name> = ["line", "pass"]
  all = utilities + units + foods + stations
  Rules {
    equipment: units.map(name => Equipment {
      name,
      needs: some_of(edit rng, utilities, 4),
      backups: some_of(edit rng, units, 2),
    }) + utilities.map(name => Equipment { name, backups: some_of(edit rng, utilities, 2) }),
    stations: stations.map(name => Station { name, needs: some_of(edit rng, units + foods, 4) }),
    ingredients: foods.map(name => Ingredient { name, stored_in: units.get(rng.below(4)) }),
    dishes: List.filled_by(5, n => Dish { name: "dish {n}", needs: some_of(edit rng, all, 5) }),
    essential: some_of(edit rng, all, 20),
    checks: List.filled_by(
      1 + rng.below(7),
      n => random_check(edit rng, "check {n}", all + units + units, stations),
    ),
  }
}

fn random_check(
  edit rng: random.Rng,
  name: Name,
  subjects: [Name],
  stations: [Name] = [],
) -> Check {
  of: Name? = subjects.get(rng.below(subjects.size + 1))
  level = pick<Level>(edit rng, [:critical, :critical, :critical, :standard, :advisory])
  range: Range? = if rng.below(3) == 0 { none } else { Range { min: 0, max: 10 } }
  var spoilages: List<Spoilage?> = [none, :never_spoils]
  may_spoil = level != :advisory and of is some(subject) and not stations.has(subject)
  if may_spoil { spoilages.push(:on_failure) }
  if may_spoil and range is not none { spoilages.grow_by(3, :outside(Range { max: 20 })) }
  Check { name, of, level, range, action: "mend", spoils_food: pick(edit rng, spoilages) }
}

fn random_placement(model: Model, edit rng: random.Rng) -> Placement {
  food = pick(edit rng, model.rules.ingredients)
  units: List<Name> = if food.stored_in is some(unit) { [unit] + model.backups(unit) } else { [] }
  Placement { ingredient: food.name, into: units.get(rng.below(units.size + 1)) }
}

fn random_entry(model: Model, edit rng: random.Rng) -> Entry {
  check = pick(edit rng, model.rules.checks)
  number = pick<Number>(edit rng, [0, 5, 10, 10, -1, 11, 20, 21, 21])
  value: Value = if check.range is none { :answer(rng.below(2) == 0) } else { :number(number) }
  placement = random_placement(model, edit rng)
  match rng.below(16) {
    0..=3 => :reading(Reading { check: check.name, value })
    4..=6 => :recheck(Reading { check: check.name, value })
    7..=9 => :action(Action { check: check.name, did: "mend" })
    10 => :action(Action { check: check.name, did: "ignore" })
    11 => :discard(Discard { ingredient: placement.ingredient })
    12 | 13 => :replace(placement)
    else => :move(placement)
  }
}

fn pass_some_checks(edit model: Model, edit rng: random.Rng) {
  for check in model.rules.checks {
    if rng.below(2) == 0 {
      model.log.push(:reading(Reading { check: check.name, value: good_value(check) }))
    }
  }
}

fn random_morning(seed: Int, make_rules: fn(edit random.Rng) -> Rules) -> Model {
  var rng = random.new(seed)
  var model = Model { rules: make_rules(edit rng), log: [] }
  pass_some_checks(edit model, edit rng)
  for _ in 0..rng.below(25) { model.log.push(random_entry(model, edit rng)) }
  model
}

// Any food can go into any unit, and each unit is checked.
pub fn shared_storage(edit rng: random.Rng) -> Rules {
  var rules = random_rules(edit rng)
  units: List<Name> = ["a", "b", "c"]
  for edit food in rules.ingredients { food.stored_in = pick(edit rng, units) }
  for edit unit in rules.equipment {
    if units.has(unit.name) { unit.backups = units.filter(other => other != unit.name) }
  }

  foods = rules.ingredients.map(food => food.name)
  rules.checks = units.map(unit => random_check(edit rng, "{unit} is cold", [unit]))
  rules.checks.push(random_check(edit rng, "one more", units + foods))
  rules
}

// The same, but it's mostly what the units need that's checked, and that often has a backup.
pub fn powered_storage(edit rng: random.Rng) -> Rules {
  var rules = shared_storage(edit rng)
  units: List<Name> = ["a", "b", "c"]
  plant: List<Name> = ["compressor", "power"]
  for edit unit in rules.equipment {
    if units.has(unit.name) { unit.needs = some_of(edit rng, plant, 2) }
  }

  rules.equipment.push(Equipment {
    name: "compressor",
    needs: some_of(edit rng, ["power"], 2),
    backups: some_of(edit rng, ["generator"], 2),
  })

  rules.checks.retain(_ => rng.below(3) == 0)
  for n in 0..3 {
    rules.checks.push(random_check(edit rng, "plant {n}", plant + plant + ["generator"]))
  }

  rules
}

// The same, but a generator keeps the units in service while the plant's checks expose their food.
fn generator_storage(edit rng: random.Rng) -> Rules {
  var rules = powered_storage(edit rng)
  for edit unit in rules.equipment {
    if unit.name is "compressor" | "power" { unit.backups = ["generator"] }
  }

  rules.checks.retain(check => not check.name.starts_with("plant"))
  for subject in ["compressor", "power"] {
    rules.checks.push(Check {
      name: "{subject} holds",
      of: subject,
      range: Range { min: 0, max: 10 },
      action: "mend",
      spoils_food: :outside(Range { max: 20 }),
    })
  }

  rules
}

// A morning that's spent moving food between units, before and after they're checked.
pub fn moving_food(seed: Int, make_rules: fn(edit random.Rng) -> Rules) -> Model {
  var rng = random.new(seed)
  var model = Model { rules: make_rules(edit rng), log: [] }
  pass_some_checks(edit model, edit rng)
  for _ in 0..2 + rng.below(10) {
    if rng.below(3) != 0 { model.log.push(:move(random_placement(model, edit rng))) }
    model.log.push(random_entry(model, edit rng))
  }

  model
}

// A restaurant in which anything may need anything that was made before it, as a fryer needs oil.
fn tangled_rules(edit rng: random.Rng) -> Rules {
  var rules = Rules { dishes: [], checks: [] }, all = List<Name>()
  for n in 0..1 + rng.below(9) {
    name: Name = "item {n}"
    needs = some_of(edit rng, all, 3)
    units = rules.equipment.map(unit => unit.name)
    match rng.below(5) {
      0 | 1 if n > 0 =>
        rules.equipment.push(Equipment { name, needs, backups: some_of(edit rng, units, 2) })
      2 if n > 0 => rules.stations.push(Station { name, needs })
      else => rules.ingredients.push(Ingredient { name, stored_in: units.last() })
    }

    all.push(name)
  }

  rng.shuffle(edit rules.equipment)
  for edit unit in rules.equipment { rng.shuffle(edit unit.backups) }
  rules.dishes = List.filled_by(4, n => Dish { name: "dish {n}", needs: some_of(edit rng, all, 3) })
  rules.essential = some_of(edit rng, all, 10)
  stations = rules.stations.map(station => station.name)
  rules.checks =
    List.filled_by(1 + rng.below(9), n => random_check(edit rng, "check {n}", all, stations))
  rules
}

fn random_limit(edit rng: random.Rng) -> TimeLimit { 1 + rng.below(12) }

// The same morning with time limits, which are short so that they often run out, or only just last.
fn on_the_clock(model: Model, seed: Int) -> Model {
  var rng = random.new(-1 - seed), rules = model.rules
  for edit check in rules.checks {
    if rng.below(3) == 0 { check.good_for = random_limit(edit rng) }
    if check.spoils_food is some(:outside(_)) {
      check.spoils_food =
        :outside(pick(edit rng, [Range { max: 20 }, Range { min: -1 }, Range { min: -1, max: 20 }]))
    }
  }

  for edit food in rules.ingredients {
    if model.may_have_limit(food) and rng.below(4) != 0 {
      food.max_exposure = random_limit(edit rng)
    }
  }

  var log = List<Entry>(), minute = pick(edit rng, [0, 300, 1420])
  for entry in model.log {
    minute = min(minute + pick(edit rng, [0, 0, 1, 1, 3]), 1439)
    log.push(with_time(entry, Time { minute }))
  }

  Model { rules, log, now: Time { minute: min(minute + rng.below(6), 1439) } }
}

// The same morning, but each reading that could have spoiled food only fails.
fn milder(take model: Model) -> Model {
  for edit entry in model.log {
    if edit entry is :reading(taken) | :recheck(taken) and taken.value == :number(21) {
      taken.value = :number(20)
    }
  }

  model
}

// A morning on which each of many checks was passed, failed or skipped. Its units are needed as
// well as stored in, and back each other up, so a dish often has several ways back.
fn with_spares(seed: Int) -> Model {
  var rng = random.new(seed)
  var model = Model { rules: random_rules(edit rng), log: [] }
  subjects: List<Name> = ["a", "b", "c", "a", "b", "c", "power", "generator", "egg", "ham", "rye"]
  model.rules.checks = List.filled_by(10, n => random_check(edit rng, "check {n}", subjects))
  for check in model.rules.checks {
    bad: Value = if check.range is none { :answer(false) } else { :number(11) }
    value = [good_value(check), bad].get(rng.below(3)) else continue
    model.log.push(:reading(Reading { check: check.name, value }))
  }

  model
}

// One morning of each kind, with no times and then with them.
pub fn mornings(seed: Int) -> List<Model> {
  untimed: List<Model> = [
    random_morning(seed, random_rules),
    random_morning(seed, tangled_rules),
    moving_food(seed, shared_storage),
    moving_food(seed, powered_storage),
  ]
  var timed = untimed.map(model => if seed % 2 == 0 { model } else { milder(model) })
  timed.push(milder(random_morning(seed, generator_storage)))
  untimed + timed.map(model => on_the_clock(model, seed))
}

pub fn mornings_with_spares(seed: Int) -> List<Model> {
  model = with_spares(seed)
  [model, on_the_clock(model, seed)]
}

// The same morning, but some of its failures are answered at once, and some entries are withdrawn.
pub fn with_withdrawals(model: Model, seed: Int) -> Model {
  var rng = random.new(seed), log = List<Entry>(), numbers = List<Int>()
  for at, entry in model.log {
    var entries: List<Entry> = [entry]
    if model.rules.checks.first_where(it => model.is_bad(at, it)) is some(check)
        and rng.below(3) == 0 {
      entries.push(action(check.name, check.action))
      entries.push(:recheck(Reading { check: check.name, value: good_value(check) }))
    }

    for next in entries {
      log.push(with_time(next, entry.time()))
      if next is :reading(_) | :recheck(_) | :action(_) { numbers.push(log.size) }
    }

    later = if at + 1 < model.log.size { model.log[at + 1].time() } else { model.now }
    while not numbers.is_empty() and rng.below(3) == 0 {
      choices = numbers.last_items(pick(edit rng, [3, 100]))
      log.push(with_time(withdraw(pick(edit rng, choices)), later))
    }
  }

  Model { ..model, log }
}

// Visits this many mornings of each kind, and the same ones on every run.
pub fn many_mornings<E>(count: Int, visit: fn(Model) fails E) {
  for seed in 0..count {
    for model in mornings(seed) { visit(model) }
  }
}

// Visits every log of up to four entries, for one food, its refrigerator and a backup.
pub fn every_short_morning<E>(visit: fn(Model) fails E) {
  var rules = Rules {
    equipment: [Equipment { name: "a", backups: ["b"] }, Equipment { name: "b" }],
    ingredients: [Ingredient { name: "egg", stored_in: "a" }],
    dishes: [Dish { name: "dish 0", needs: ["egg"] }, Dish { name: "dish 1", needs: ["a"] }],
    checks: [Check { name: "egg", of: "egg", action: "mend" }],
  }

  var entries: List<Entry> = [
    answer("egg", true),
    answer("egg", false),
    action("egg", "mend"),
    discard("egg"),
  ]
  for unit in ["a", "b"] {
    rules.checks.push(Check {
      name: unit,
      of: unit,
      range: Range { min: 0, max: 10 },
      action: "mend",
      spoils_food: :outside(Range { max: 20 }),
    })

    entries += [reading(unit, 10), recheck(unit, 10), reading(unit, 11), reading(unit, 21)]
    entries += [action(unit, "mend"), move("egg", unit), restock("egg", unit)]
  }

  var pending: List<List<Entry>> = [[]]
  while pending.pop() is some(log) {
    visit(Model { rules, log })
    if log.size < 4 { pending += entries.map(entry => log + [entry]) }
  }
}
