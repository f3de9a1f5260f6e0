import random
import ./generators { every_short_morning, many_mornings, mornings, mornings_with_spares }
import ./model { Model, good_value }
import ./chain { Check, Dish, Equipment, Ingredient, Name, Rules, Station }
import ./decision { Fix, Measure, Step }
import ./journal { Entry, Placement, Reading }
import ./morning { replay }
import ./opening
import ./samples {
  action, all_but, answer, at, boards, discard, fryer, hot_water, in_date, move, planned_for,
  reach_in, reading, recheck, reset, restock, spare, then, timed_rules, walk_in, with_need,
  with_time,
}

fn planned(log: [Entry]) -> List<Text> { planned_for(samples.rules(), log) }

test "a full menu needs no fixes, even if a backup is in use" {
  expect planned(then([reading(fryer, 200)])) == []
}

test "the fix that restores the most comes first" {
  expect planned(then([discard("potatoes"), discard("lettuce")]))
    == ["2: new lettuce in walk-in", "1: new potatoes in freezer"]
}

test "a repair comes with replacing the food that spoiled" {
  expect planned(then([reading("freezer temperature", 40)])) == [
    "2: defrost the coil, recheck freezer temperature, new patties in freezer, new potatoes in freezer",
  ]
}

test "work that's already done isn't asked for again" {
  corrected = then([reading(hot_water, 70), action(hot_water, "relight the heater")])
  expect planned(corrected) == ["6: recheck hot water"]
  repaired = then([reading(walk_in, 50), action(walk_in, reset), recheck(walk_in, 38)])
  expect planned(repaired)
    == ["3: new chicken in walk-in, read chicken is in date, new lettuce in walk-in"]
}

test "problems are solved together when neither helps alone" {
  expect planned(all_but([hot_water, "sink runs"])) == ["6: read hot water, read sink runs"]
}

test "a failed check and the food that it spoiled count as one problem" {
  var dishes = List.filled_by(3, n => Dish { name: "Burger {n}", needs: ["patties", "buns"] })
  dishes.push(Dish { name: "Salad", needs: ["lettuce"] })
  log = then([reading("freezer temperature", 40), discard("buns"), discard("lettuce")])

  // Three dishes for two problems beats one for one, which three for three wouldn't.
  decision = opening.decide(Rules { ..samples.rules(), dishes }, log, none)
  expect decision.fixes.map(fix => fix.restores.size) == [3, 1]
}

test "of a unit and its backup, only one needs fixing" {
  expect planned(all_but([spare, fryer])) == ["2: read fryer temperature"]
}

test "a unit isn't repaired when the same fix brings its backup back" {
  dishes: List<Dish> = [Dish { name: "Platter", needs: ["fryer", "spare fryer", "buns"] }]
  cold: List<Entry> = [reading(fryer, 200), reading(spare, 200)]
  expect planned_for(Rules { ..samples.rules(), dishes }, then(cold + [discard("buns")]))
    == ["1: reset the thermostat, recheck spare fryer temperature, new buns in store"]
}

test "a unit isn't repaired when reading its backup would do, in a fix with other steps" {
  (skipped, restores) = each<(Str, List<Text>)>(
    (in_date, ["Chicken sandwich", "Chicken salad", "Fries"]),
    ("freezer temperature", ["Burger", "Chicken sandwich", "Fries"]),
  )
  log = (all_but([fryer, spare, skipped]) + [reading(fryer, 300)]).map(entry => at("05:00", entry))
  decision = opening.decide(timed_rules(), log, samples.time("06:00"))
  expect decision.fixes.map(fix => fix.restores) == [restores]
  expect Set.of(decision.fixes[0].steps)
    == Set.of([spare, skipped].map(check => Step.reading(Measure { check })))
}

test "that holds however many checks the backup has, and whether they're skipped or expired" {
  var rules = samples.rules()
  rules.checks.push(Check {
    name: "oil is clean",
    of: "spare fryer",
    action: "drain",
    good_for: 30,
  })

  rules.checks.push(Check { name: "basket", of: "spare fryer", level: :standard, action: "mend" })
  log = all_but([spare]) + [answer("oil is clean", true), reading(fryer, 300)]
  decision = opening.decide(rules, log.map(entry => at("05:00", entry)), samples.time("06:00"))
  expect samples.fixes_in(decision) == ["2: read {spare}, read oil is clean"]
}

test "the usual unit is read, where its backup has failed" {
  log = all_but([fryer, spare, in_date]) + [reading(spare, 300)]
  expect planned(log) == ["3: read {fryer}, read {in_date}"]
  expect opening.decide(samples.rules(), log, none).fixes[0].restores
    == ["Chicken sandwich", "Chicken salad", "Fries"]
}

test "a repair stays if avoiding it takes readings of two units" {
  var rules = with_need(samples.rules(), "spare fryer", "gas line")
  rules.equipment.push(Equipment { name: "gas line" })
  rules.checks.push(Check { name: "gas is on", of: "gas line", action: "open the valve" })
  (gas, fix) = each<(List<Entry>, Text)>(
    ([], "2: reset the thermostat, recheck {fryer}"),
    ([answer("gas is on", true)], "2: read {spare}"),
  )
  decision = opening.decide(rules, all_but([fryer, spare]) + [reading(fryer, 300)] + gas, none)
  expect samples.fixes_in(decision) == [fix]
  expect decision.fixes[0].restores == ["Chicken sandwich", "Fries"]
}

test "a unit is repaired if its backup has failed too" {
  var rules = samples.rules()
  rules.checks.push(Check { name: "basket", of: "spare fryer", action: "mend" })
  expect planned_for(rules, all_but([spare]) + [answer("basket", false), reading(fryer, 300)])
    == ["2: reset the thermostat, recheck {fryer}"]
}

test "food is rechecked after it's replaced" {
  expect planned(then([answer(in_date, false)]))
    == ["2: throw out the batch, new chicken in walk-in, recheck chicken is in date"]
}

test "food that has left a broken unit doesn't wait for its repair" {
  moved = then([reading(walk_in, 50), move("lettuce", "reach-in"), move("chicken", "reach-in")])
  expect planned(moved)
    == ["3: new chicken in reach-in, read chicken is in date, new lettuce in reach-in"]
}

test "usable food is moved to a backup, and unusable food is replaced there" {
  expect planned(then([reading(walk_in, 43)]))
    == ["3: move chicken to reach-in, move lettuce to reach-in"]
  expect planned(then([reading(walk_in, 50)]))
    == ["3: new chicken in reach-in, read chicken is in date, new lettuce in reach-in"]
}

test "backup storage is suggested for a dish that has another problem too" {
  rules = samples.rules()
  only_salad = Rules { ..rules, dishes: rules.dishes.filter(dish => dish.name == "Side salad") }
  expect planned_for(only_salad, then([reading(walk_in, 43), answer(boards, false)])) == [
    "1: sanitize the boards, recheck boards are clean, move chicken to reach-in, move lettuce to reach-in",
  ]
}

test "backup storage is suggested even if a later dish needs the repair" {
  var rules = samples.rules()
  rules.equipment.push(Equipment { name: "chiller", needs: ["hood"], backups: ["walk-in"] })
  rules.dishes = List.filled_by(3, n => Dish { name: "Salad {n}", needs: ["lettuce", "buns"] })
  rules.dishes.push(Dish { name: "Platter", needs: ["chiller", "chicken"] })
  log = then([
    reading(walk_in, 43),
    answer("hood draws", false),
    discard("buns"),
    discard("chicken"),
  ])
  first = planned_for(rules, log)[0]
  expect first.starts_with("3: new buns") and first.ends_with("move lettuce to reach-in")
}

test "food isn't sent to a backup that nobody checked" {
  expect planned(all_but([reach_in]) + [reading(walk_in, 43)])
    == ["3: reset the compressor, recheck walk-in temperature"]
}

test "moving food is no answer to a skipped check" {
  expect planned(all_but([walk_in])) == ["3: read walk-in temperature"]
}

test "usable food isn't thrown out to get around skipped checks" {
  var rules = samples.rules()
  rules.checks.push(Check { name: "door seals", of: "reach-in", action: "fit a seal" })
  expect planned_for(rules, all_but([reach_in]) + [move("lettuce", "reach-in")])
    == ["2: read reach-in temperature, read door seals"]
}

test "food goes home when its backup fails" {
  expect planned(then([move("lettuce", "reach-in"), reading(reach_in, 43)]))
    == ["2: move lettuce to walk-in"]
}

test "fresh stock isn't put into a unit that's out" {
  log = then([reading(walk_in, 50), move("chicken", "reach-in"), reading(reach_in, 44)])
  expect planned(log) == [
    "1: reset the compressor, recheck walk-in temperature, new lettuce in walk-in",
    "2: new chicken in walk-in, read chicken is in date",
  ]
}

test "a batch is thrown out before it's replaced, and not after" {
  dishes: List<Dish> = [
    Dish { name: "Salad", needs: ["lettuce"] },
    Dish { name: "Wings", needs: ["chicken"] },
  ]
  log = then([reading(walk_in, 50), answer(in_date, false)])
  fixes = planned_for(Rules { ..samples.rules(), dishes }, log)
  expect fixes[0] == "1: new lettuce in reach-in"
  expect fixes[1].contains("throw out the batch, new chicken")
}

test "food isn't checked once the fix does without replacing it" {
  rules = Rules {
    equipment: [
      Equipment { name: "freezer", backups: ["cooler"] },
      Equipment { name: "cooler" },
      Equipment { name: "ice well", needs: ["ice"], backups: ["cooler"] },
    ],
    ingredients: [
      Ingredient { name: "ice", stored_in: "freezer" },
      Ingredient { name: "oysters", stored_in: "ice well" },
    ],
    dishes: [Dish { name: "Platter", needs: ["oysters"] }],
    checks: [
      Check { name: "clean", of: "ice", action: "melt" },
      Check { name: "frozen", of: "freezer", action: "defrost" },
      Check { name: "alive", of: "oysters", action: "return" },
      Check { name: "clear", of: "ice", action: "melt" },
    ],
  }

  expect planned_for(rules, [discard("ice"), answer("clear", false)])
    == ["1: move oysters to cooler, read alive"]
}

fn grill_and_chicken() -> Rules {
  Rules {
    equipment: [
      Equipment { name: "grill" },
      Equipment { name: "walk-in", backups: ["reach-in"] },
      Equipment { name: "reach-in" },
    ],
    ingredients: [Ingredient { name: "chicken", stored_in: "walk-in" }],
    dishes: [
      Dish { name: "Burger", needs: ["grill"] },
      Dish { name: "Salad", needs: ["chicken"] },
      Dish { name: "Wrap", needs: ["chicken"] },
    ],
    checks: [
      Check { name: "lights", of: "grill", action: "relight it" },
      Check { name: "seals", of: "walk-in", action: "fit a seal", spoils_food: :never_spoils },
      Check { name: "in date", of: "chicken", action: "throw it out" },
    ],
  }
}

test "a move and a reading for two dishes come before a repair for one" {
  expect planned_for(grill_and_chicken(), [answer("lights", false), answer("seals", false)])
    == ["2: move chicken to reach-in, read in date", "1: relight it, recheck lights"]
}

test "a move is one problem, however many repairs it saves" {
  var rules = grill_and_chicken()
  rules.dishes.push(Dish { name: "Wings", needs: ["chicken"] })
  rules.checks.push(Check {
    name: "hinges",
    of: "walk-in",
    action: "oil",
    spoils_food: :never_spoils,
  })

  expect planned_for(rules, ["lights", "seals", "hinges"].map(check => answer(check, false)))
    == ["3: move chicken to reach-in, read in date", "1: relight it, recheck lights"]
}

test "a repair that a fix does without isn't counted against it" {
  var dishes =
    List.filled_by(3, n => Dish { name: "Platter {n}", needs: ["fryer", "spare fryer", "buns"] })
  dishes.push(Dish { name: "Salad", needs: ["lettuce"] })
  log = then([reading(fryer, 200), reading(spare, 200), discard("buns"), discard("lettuce")])
  expect planned_for(Rules { ..samples.rules(), dishes }, log)
    == ["3: reset the thermostat, recheck {spare}, new buns in store", "1: new lettuce in walk-in"]
}

test "food that one check spoiled is one problem, wherever it is and wherever it's replaced" {
  log = then([reading(walk_in, 50), move("lettuce", "reach-in"), reading("grill temperature", 0)])
  var rules = samples.rules()
  rules.dishes[2].needs = ["chicken", "lettuce"]
  rules.dishes.push(Dish { name: "Toast", needs: ["grill"] })
  expect planned_for(rules, log) == [
    "3: new chicken in reach-in, read chicken is in date, new lettuce in reach-in",
    "2: relight the grill, recheck grill temperature",
  ]
}

test "each reading that stands in for a repair counts as a problem" {
  var rules = samples.rules()
  for name in ["oil", "basket"] {
    rules.checks.push(Check { name, of: "spare fryer", action: "mend" })
  }

  rules.dishes.retain(dish => dish.name is not "Chicken salad")
  expect planned_for(
    rules,
    all_but([spare]) + [reading(fryer, 300), reading("grill temperature", 0)],
  ) == ["1: relight the grill, recheck grill temperature", "2: read {spare}, read oil, read basket"]
}

fn passing(model: Model, name: Str) -> Reading {
  check = model.rules.checks.first_where(check => check.name == name) else panic("it's a check")
  Reading { check: name, value: good_value(check) }
}

fn as_entry(model: Model, step: Step) -> Entry {
  match step {
    :reading(measure) => :reading(passing(model, measure.check))
    :recheck(measure) => :recheck(passing(model, measure.check))
    :action(action) => :action(action)
    :replace(food) => :replace(food)
    :move(food) => :move(food)
  }
}

fn after_steps(model: Model, steps: [Step]) -> Model {
  Model { ..model, log: model.log + steps.map(step => with_time(as_entry(model, step), model.now)) }
}

test "logging each fix restores what it promised, and the last restores the menu" (seed: u32) {
  for model in mornings(seed) { follow_plan(model) }
}

test "the plan works on many mornings" {
  set_time_limit(480s)
  many_mornings(10_000, follow_plan)
}

test "the plan works on many mornings with spare units" {
  set_time_limit(240s)
  for seed in 0..5000 {
    for model in mornings_with_spares(seed) { follow_plan(model) }
  }
}

test "the plan works on every short morning" {
  set_time_limit(120s)
  every_short_morning(follow_plan)
}

fn follow_plan(start: Model) {
  var model = copy start
  first = opening.decide(model.rules, model.log, model.now)
  for fix in first.fixes {
    before = model.available()
    expect_no_needless_check(model, fix)
    expect_backup_storage_used(model, fix)
    expect_no_reading_would_do(model, fix)
    expect not exposes_food(model, fix.steps)
    model = after_steps(model, fix.steps)
    expect not fix.restores.is_empty()
    expect model.available() == (before + fix.restores).sorted()
    now = opening.decide(model.rules, model.log, model.now)
    expect now.verdict == fix.verdict and now.ignored == first.ignored
    expect_no_wasted_food(model, fix)
  }

  expect model.available().size == model.rules.dishes.size
}

// Any food that a fix replaces or moves can be used as soon as that fix is done.
fn expect_no_wasted_food(after: Model, fix: Fix) {
  for step in fix.steps {
    if step is :replace(food) | :move(food) { expect after.works(food.ingredient) }
  }
}

// Whether a step puts food that has a limit into a unit that's exposing food.
fn exposes_food(before: Model, steps: [Step]) -> Bool {
  after = after_steps(before, steps)
  for index, step in steps {
    (:replace(put) | :move(put)) = step else continue
    has_limit = before.rules.ingredients.any(
      food => food.name == put.ingredient and food.max_exposure is not none
    )
    is_exposing = before.rules.checks.any(
      check => after.covers(check, put.into) and after.is_exposing(check, before.log.size + index)
    )
    if has_limit and is_exposing { return true }
  }

  false
}

fn without_check(steps: [Step], check: Str) -> List<Step> {
  steps.filter(step => match step {
    :reading(measure) | :recheck(measure) => measure.check != check
    :action(action) => action.check != check
    :replace(_) | :move(_) => true
  })
}

fn does_as_well(before: Model, steps: [Step], fix: Fix) -> Bool {
  menu = after_steps(before, steps).available()
  (before.available() + fix.restores).all(dish => menu.has(dish))
    and not exposes_food(before, steps)
}

// Apart from the checks of its fresh stock, a fix only sees to those that some dish waits for.
fn expect_no_needless_check(before: Model, fix: Fix) {
  for check in before.rules.checks {
    if fix.steps.any(step => step is :replace(food) and check.of == food.ingredient) { continue }
    others = without_check(fix.steps, check.name)
    expect others == fix.steps or not does_as_well(before, others, fix)
  }
}

// A fix doesn't repair a unit if taking its food to one that works would do as well. The same goes
// for a compressor that has only one unit's food to cover.
fn expect_backup_storage_used(before: Model, fix: Fix) {
  for check in before.rules.checks {
    if not fix.steps.any(step => step is :action(done) and done.check == check.name) { continue }
    others = without_check(fix.steps, check.name)
    places = before.rules.ingredients.filter_map(food => before.place(food, before.log.size))
    covered = Set.of(places.filter(unit => before.covers(check, unit)))
    for unit in covered {
      if check.of != unit and covered.size > 1 { continue }
      for backup in before.rules.equipment {
        if not before.works(backup.name) { continue }
        steps = with_food_taken(before, others, unit, backup.name)
        expect steps == others or not does_as_well(before, steps, fix)
      }
    }
  }
}

// A fix has no repair, of one check or of a whole unit, if reading the skipped and expired checks
// of one unit would do as well in its place.
fn expect_no_reading_would_do(before: Model, fix: Fix) {
  end = before.log.size
  repaired = before.rules.checks.filter(check => {
    fix.steps.any(step => step is :action(done) and done.check == check.name)
  })

  for repair in repaired {
    var without_unit = copy fix.steps
    for check in repaired {
      if check.of == repair.of { without_unit = without_check(without_unit, check.name) }
    }

    for unit in before.rules.equipment {
      unread = before.rules.checks.filter(check => {
        check.of == unit.name and (before.is_skipped(check, end) or before.is_expired(check, end))
      })

      if unread.is_empty() { continue }
      readings = unread.map(check => Step.reading(Measure { check: check.name }))
      for others in [without_check(fix.steps, repair.name), without_unit] {
        expect not does_as_well(before, readings + others, fix)
      }
    }
  }
}

fn with_food_taken(before: Model, take steps: List<Step>, from: Name, to: Name) -> List<Step> {
  for food in before.rules.ingredients {
    usual = food.stored_in else continue
    is_approved = to == usual or before.backups(usual).has(to)
    if not is_approved or before.place(food, before.log.size) != from { continue }
    placement = Placement { ingredient: food.name, into: to }
    match steps.find_where(step => step is :replace(fresh) and fresh.ingredient == food.name) {
      some(at) => steps[at] = :replace(placement)
      none => steps.push(:move(placement))
    }
  }

  steps
}

test "no one repair or replacement restores more than the first fix" (seed: u32) {
  for model in mornings(seed) { expect_best_first(model) }
}

test "no one repair or replacement beats the first fix on many mornings" {
  set_time_limit(120s)
  many_mornings(5000, expect_best_first)
}

// A repair could fairly lose its place if it gave way to several readings or moves, which are more
// problems. That hasn't come up in 60,000 seeds of these mornings.
fn expect_best_first(model: Model) {
  best = opening.decide(model.rules, model.log, model.now).fixes.first() else return
  repairs = model.rules.checks.map(check => {
    entries: List<Entry> = [action(check.name, check.action), :reading(passing(model, check.name))]
    entries
  })

  unusable = model.rules.ingredients.filter(food => model.is_unusable(food))
  replaceable = unusable.filter(food => {
    not exposes_food(model, [:replace(Placement { ingredient: food.name, into: food.stored_in })])
  })

  replacements = replaceable.map(food => List.filled(1, restock(food.name)))
  for entries in repairs + replacements {
    after = Model { ..model, log: model.log + entries.map(entry => with_time(entry, model.now)) }
    expect after.available().size <= model.available().size + best.restores.size
  }
}

test "a fix is ranked by the steps that it lists" (seed: u32) { expect_ranked(seed) }

test "a fix is ranked by the steps that it lists, on many mornings" {
  set_time_limit(240s)
  for seed in 0..3000 { expect_ranked(seed) }
}

test "no job is passed over for a leader that it could match once it's made easier" {
  set_time_limit(240s)
  for seed in 0..5000 {
    for model in mornings(seed) + mornings_with_spares(seed) {
      kitchen = Kitchen.link(model.rules)
      start = replay(kitchen, journal.resolve(kitchen, model.log), model.now)
      before = assess(kitchen, start)
      gaps = tracing.find_gaps(kitchen, start, before)
      obstacles = obstacles_by_dish(kitchen, start, before)
      for job in jobs(kitchen, start, before, gaps) {
        whole = score(kitchen, start, before, job)
        expect whole.restores.is_empty()
          or whole.could_match(eased(kitchen, start, before, gaps, whole), obstacles)
      }
    }
  }
}

// The yardstick's fix has nothing to do with the others, so it could come anywhere in the plan. It
// has to be no better than each fix before it, and no worse than the one after it.
fn expect_ranked(seed: Int) {
  for start in mornings(seed) + mornings_with_spares(seed) {
    var model = with_yardstick(start, seed)
    fixes = opening.decide(model.rules, model.log, model.now).fixes
    position = fixes.find_where(fix => fix.restores.has("measure 0")) else panic("it's blocked")
    for fix in fixes[..position] {
      expect not is_better(model, fixes[position], fix)
      model = after_steps(model, fix.steps)
    }

    if fixes.get(position + 1) is some(next) { expect not is_better(model, next, fixes[position]) }
  }
}

// The same morning, with a station whose few checks failed or were skipped, and a few dishes that
// need only that. Nothing closes the whole restaurant.
fn with_yardstick(take model: Model, seed: Int) -> Model {
  var rng = random.new(seed)
  model.rules.essential = []
  for edit check in model.rules.checks {
    if check.of is none { check.level = :advisory }
  }

  model.rules.stations.push(Station { name: "yardstick" })
  for n in 0..1 + rng.below(3) {
    model.rules.dishes.push(Dish { name: "measure {n}", needs: ["yardstick"] })
  }

  for n in 0..1 + rng.below(3) {
    model.rules.checks.push(Check { name: "mark {n}", of: "yardstick", action: "mend" })
    if rng.below(2) == 0 {
      model.log.push(with_time(answer("mark {n}", false), model.now))
    }
  }

  model
}

// More dishes for each problem, then fewer corrective actions, then fewer steps.
fn is_better(before: Model, fix: Fix, other: Fix) -> Bool {
  (fix.restores.size * problems_in(before, other), -actions_in(fix), -fix.steps.size)
    > (other.restores.size * problems_in(before, fix), -actions_in(other), -other.steps.size)
}

fn actions_in(fix: Fix) -> Int { fix.steps.count(step => step is :action(_)) }

// Food that's replaced in another unit is put down to what ruled it out, or to the unit that it was
// in, whichever makes fewer problems.
fn problems_in(before: Model, fix: Fix) -> Int {
  counts = [true, false].map(blames_unit => {
    Set.of(fix.steps.filter_map(step => problem_behind(before, fix, step, blames_unit))).size
  })

  min(counts[0], counts[1])
}

fn problem_behind(before: Model, fix: Fix, step: Step, blames_unit: Bool) -> Text? {
  match step {
    :action(done) => "check {done.check}"
    :recheck(measure) => "check {measure.check}"
    :reading(measure) => {
      of = before.rules.checks.first_where(check => check.name == measure.check)?.of
      is_of_fresh_stock = fix.steps.any(it => it is :replace(food) and of == food.ingredient)
      if is_of_fresh_stock { none } else { "check {measure.check}" }
    }
    :replace(put) | :move(put) => {
      food = before.rules.ingredients.first_where(it => it.name == put.ingredient)
        else panic("it's food")
      was_in = before.place(food, before.log.size)
      if was_in is some(unit) and step is :move(_) { return "unit {unit}" }
      cause = cause_for(before, fix, food)
      if was_in is some(unit) and unit != put.into and blames_unit { "unit {unit}" } else { cause }
    }
  }
}

// Food is one problem with the check that spoiled it, unless it has left for a unit that's out.
fn cause_for(before: Model, fix: Fix, food: Ingredient) -> Text {
  name = before.spoiled_by(food) else return "discard {food.name}"
  check = before.rules.checks.first_where(it => it.name == name) else panic("it's a check")
  was_in = before.place(food, before.log.size)
  is_in_the_way =
    (check.of == food.name or before.covers(check, was_in)) and not before.is_cleared(check)
  is_stranded = was_in is some(unit) and not before.works(unit)
  is_seen_to = without_check(fix.steps, name) != fix.steps
  if is_stranded and is_seen_to and not is_in_the_way { "spoiled {name}" } else { "check {name}" }
}
