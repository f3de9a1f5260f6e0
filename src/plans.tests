// Follows the plans of random mornings on the plain model, to see that each fix does what it
// promises, asks for nothing needless and comes in its rightful place.
import random
import ./chain { Check, Dish, Ingredient, Name, Station }
import ./decision { Fix, Measure, Step }
import ./generators { every_short_morning, many_mornings, mornings, mornings_with_spares }
import ./journal { Entry, Placement, Reading }
import ./model { Model, good_value }
import ./opening
import ./samples { action, answer, restock, with_time }

fn passing(model: Model, name: Str) -> Reading {
  check = model.rules.checks.first_where(check => check.name == name) else panic("it's a check")
  Reading { check: name, value: good_value(check) }
}

fn as_entry(model: Model, step: Step) -> Entry {
  match step {
    :reading(measure) => :reading(passing(model, measure.check))
    :recheck(measure) => :recheck(passing(model, measure.check))
    :action(action) => :action(action)
    :replace(food) => :replace(food)
    :move(food) => :move(food)
  }
}

fn after_steps(model: Model, steps: [Step]) -> Model {
  Model { ..model, log: model.log + steps.map(step => with_time(as_entry(model, step), model.now)) }
}

test "logging each fix restores what it promised, and the last restores the menu" (seed: u32) {
  for model in mornings(seed) { follow_plan(model) }
}

test "the plan works on many mornings" {
  set_time_limit(480s)
  many_mornings(10_000, follow_plan)
}

test "the plan works on many mornings with spare units" {
  set_time_limit(240s)
  for seed in 0..5000 {
    for model in mornings_with_spares(seed) { follow_plan(model) }
  }
}

test "the plan works on every short morning" {
  set_time_limit(120s)
  every_short_morning(follow_plan)
}

fn follow_plan(start: Model) {
  var model = copy start
  first = opening.decide(model.rules, model.log, model.now)
  for fix in first.fixes {
    before = model.available()
    expect_no_needless_check(model, fix)
    expect_backup_storage_used(model, fix)
    expect_no_reading_would_do(model, fix)
    expect not exposes_food(model, fix.steps)
    model = after_steps(model, fix.steps)
    expect not fix.restores.is_empty()
    expect model.available() == (before + fix.restores).sorted()
    now = opening.decide(model.rules, model.log, model.now)
    expect now.verdict == fix.verdict and now.ignored == first.ignored
    expect_no_wasted_food(model, fix)
  }

  expect model.available().size == model.rules.dishes.size
}

// Any food that a fix replaces or moves can be used as soon as that fix is done.
fn expect_no_wasted_food(after: Model, fix: Fix) {
  for step in fix.steps {
    if step is :replace(food) | :move(food) { expect after.works(food.ingredient) }
  }
}

// Whether a step puts food that has a limit into a unit that's exposing food.
fn exposes_food(before: Model, steps: [Step]) -> Bool {
  after = after_steps(before, steps)
  for index, step in steps {
    (:replace(put) | :move(put)) = step else continue
    has_limit = before.rules.ingredients.any(
      food => food.name == put.ingredient and food.max_exposure is not none
    )
    is_exposing = before.rules.checks.any(
      check => after.covers(check, put.into) and after.is_exposing(check, before.log.size + index)
    )
    if has_limit and is_exposing { return true }
  }

  false
}

fn without_check(steps: [Step], check: Str) -> List<Step> {
  steps.filter(step => match step {
    :reading(measure) | :recheck(measure) => measure.check != check
    :action(action) => action.check != check
    :replace(_) | :move(_) => true
  })
}

fn does_as_well(before: Model, steps: [Step], fix: Fix) -> Bool {
  menu = after_steps(before, steps).available()
  (before.available() + fix.restores).all(dish => menu.has(dish))
    and not exposes_food(before, steps)
}

// Apart from the checks of its fresh stock, a fix only sees to those that some dish waits for.
fn expect_no_needless_check(before: Model, fix: Fix) {
  for check in before.rules.checks {
    if fix.steps.any(step => step is :replace(food) and check.of == food.ingredient) { continue }
    others = without_check(fix.steps, check.name)
    expect others == fix.steps or not does_as_well(before, others, fix)
  }
}

// A fix doesn't repair a unit if taking its food to one that works would do as well. The same goes
// for a compressor that has only one unit's food to cover.
fn expect_backup_storage_used(before: Model, fix: Fix) {
  for check in before.rules.checks {
    if not fix.steps.any(step => step is :action(done) and done.check == check.name) { continue }
    others = without_check(fix.steps, check.name)
    places = before.rules.ingredients.filter_map(food => before.place(food, before.log.size))
    covered = Set.of(places.filter(unit => before.covers(check, unit)))
    for unit in covered {
      if check.of != unit and covered.size > 1 { continue }
      for backup in before.rules.equipment {
        if not before.works(backup.name) { continue }
        steps = with_food_taken(before, others, unit, backup.name)
        expect steps == others or not does_as_well(before, steps, fix)
      }
    }
  }
}

// A fix has no repair, of one check or of a whole unit, if reading the skipped and expired checks
// of one unit would do as well in its place.
fn expect_no_reading_would_do(before: Model, fix: Fix) {
  end = before.log.size
  repaired = before.rules.checks.filter(check => {
    fix.steps.any(step => step is :action(done) and done.check == check.name)
  })

  for repair in repaired {
    var without_unit = copy fix.steps
    for check in repaired {
      if check.of == repair.of { without_unit = without_check(without_unit, check.name) }
    }

    for unit in before.rules.equipment {
      to_read = before.rules.checks.filter(check => {
        check.of == unit.name and (before.is_skipped(check, end) or before.is_expired(check, end))
      })

      if to_read.is_empty() { continue }
      readings = to_read.map(check => Step.reading(Measure { check: check.name }))
      for others in [without_check(fix.steps, repair.name), without_unit] {
        expect not does_as_well(before, readings + others, fix)
      }
    }
  }
}

fn with_food_taken(before: Model, take steps: List<Step>, from: Name, to: Name) -> List<Step> {
  for food in before.rules.ingredients {
    usual = food.stored_in else continue
    is_approved = to == usual or before.backups(usual).has(to)
    if not is_approved or before.place(food, before.log.size) != from { continue }
    placement = Placement { ingredient: food.name, into: to }
    match steps.find_where(step => step is :replace(fresh) and fresh.ingredient == food.name) {
      some(at) => steps[at] = :replace(placement)
      none => steps.push(:move(placement))
    }
  }

  steps
}

test "no one repair or replacement restores more than the first fix" (seed: u32) {
  for model in mornings(seed) { expect_best_first(model) }
}

test "no one repair or replacement beats the first fix on many mornings" {
  set_time_limit(120s)
  many_mornings(5000, expect_best_first)
}

// A repair could fairly lose its place if it gave way to several readings or moves, which are more
// problems. That hasn't come up in 60,000 seeds of these mornings.
fn expect_best_first(model: Model) {
  best = opening.decide(model.rules, model.log, model.now).fixes.first() else return
  repairs = model.rules.checks.map(check => {
    entries: List<Entry> = [action(check.name, check.action), :reading(passing(model, check.name))]
    entries
  })

  unusable = model.rules.ingredients.filter(food => model.is_unusable(food))
  replaceable = unusable.filter(food => {
    not exposes_food(model, [:replace(Placement { ingredient: food.name, into: food.stored_in })])
  })

  replacements = replaceable.map(food => List.filled(1, restock(food.name)))
  for entries in repairs + replacements {
    after = Model { ..model, log: model.log + entries.map(entry => with_time(entry, model.now)) }
    expect after.available().size <= model.available().size + best.restores.size
  }
}

test "a fix is ranked by the steps that it lists" (seed: u32) { expect_ranked(seed) }

test "a fix is ranked by the steps that it lists, on many mornings" {
  set_time_limit(240s)
  for seed in 0..3000 { expect_ranked(seed) }
}

// The yardstick's fix has nothing to do with the others, so it could come anywhere in the plan. It
// has to be no better than each fix before it, and no worse than the one after it.
fn expect_ranked(seed: Int) {
  for start in mornings(seed) + mornings_with_spares(seed) {
    var model = with_yardstick(start, seed)
    fixes = opening.decide(model.rules, model.log, model.now).fixes
    position = fixes.find_where(fix => fix.restores.has("measure 0")) else panic("it's blocked")
    for fix in fixes[..position] {
      expect not is_better(model, fixes[position], fix)
      model = after_steps(model, fix.steps)
    }

    if fixes.get(position + 1) is some(next) { expect not is_better(model, next, fixes[position]) }
  }
}

// The same morning, with a station whose few checks failed or were skipped, and a few dishes that
// need only that. Nothing closes the whole restaurant.
fn with_yardstick(take model: Model, seed: Int) -> Model {
  var rng = random.new(seed)
  model.rules.essential = []
  for edit check in model.rules.checks {
    if check.of is none { check.level = :advisory }
  }

  model.rules.stations.push(Station { name: "yardstick" })
  for n in 0..1 + rng.below(3) {
    model.rules.dishes.push(Dish { name: "measure {n}", needs: ["yardstick"] })
  }

  for n in 0..1 + rng.below(3) {
    model.rules.checks.push(Check { name: "mark {n}", of: "yardstick", action: "mend" })
    if rng.below(2) == 0 {
      model.log.push(with_time(answer("mark {n}", false), model.now))
    }
  }

  model
}

// More dishes for each problem, then fewer corrective actions, then fewer steps.
fn is_better(before: Model, fix: Fix, other: Fix) -> Bool {
  (fix.restores.size * problems_in(before, other), -actions_in(fix), -fix.steps.size)
    > (other.restores.size * problems_in(before, fix), -actions_in(other), -other.steps.size)
}

fn actions_in(fix: Fix) -> Int { fix.steps.count(step => step is :action(_)) }

// Food that's replaced in another unit is put down to what ruled it out, or to the unit that it was
// in, whichever makes fewer problems.
fn problems_in(before: Model, fix: Fix) -> Int {
  counts = [true, false].map(blames_unit => {
    Set.of(fix.steps.filter_map(step => problem_behind(before, fix, step, blames_unit))).size
  })

  min(counts[0], counts[1])
}

fn problem_behind(before: Model, fix: Fix, step: Step, blames_unit: Bool) -> Text? {
  match step {
    :action(done) => "check {done.check}"
    :recheck(measure) => "check {measure.check}"
    :reading(measure) => {
      of = before.rules.checks.first_where(check => check.name == measure.check)?.of
      is_of_fresh_stock = fix.steps.any(it => it is :replace(food) and of == food.ingredient)
      if is_of_fresh_stock { none } else { "check {measure.check}" }
    }
    :replace(put) | :move(put) => {
      food = before.rules.ingredients.first_where(it => it.name == put.ingredient)
        else panic("it's food")
      was_in = before.place(food, before.log.size)
      if was_in is some(unit) and step is :move(_) { return "unit {unit}" }
      cause = cause_for(before, fix, food)
      if was_in is some(unit) and unit != put.into and blames_unit { "unit {unit}" } else { cause }
    }
  }
}

// Food is one problem with the check that spoiled it, unless it has left for a unit that's out.
fn cause_for(before: Model, fix: Fix, food: Ingredient) -> Text {
  name = before.spoiled_by(food) else return "discard {food.name}"
  check = before.rules.checks.first_where(it => it.name == name) else panic("it's a check")
  was_in = before.place(food, before.log.size)
  is_in_the_way =
    (check.of == food.name or before.covers(check, was_in)) and not before.is_cleared(check)
  is_stranded = was_in is some(unit) and not before.works(unit)
  is_seen_to = without_check(fix.steps, name) != fix.steps
  if is_stranded and is_seen_to and not is_in_the_way { "spoiled {name}" } else { "check {name}" }
}
