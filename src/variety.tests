// The random mornings have to reach the rare rules, or comparing them with the model shows little.
import ./chain { Ingredient }
import ./generators { many_mornings, moving_food, powered_storage, shared_storage }
import ./model { Model }
import ./samples { restock }

type MovedFoodRule =
  | put_into_spoiling_unit
  | judged_after_leaving
  | left_in_time
  | left_while_overdue

// The rule on moved food that settles this food's fate by itself, if one does.
fn deciding_rule(model: Model, food: Ingredient) -> MovedFoodRule? {
  end = model.log.size
  var rulings = List<MovedFoodRule?>(), has_left_in_time = false
  for at in (model.arrival(food) else 0)..end {
    if model.discards(at, food) { return none }
    for check in model.rules.checks {
      has_left =
        model.has_been_covered(food, check, at) and not model.covers(check, model.place(food, at))
      if not model.rules_out(check, food, at) {
        if has_left and model.spoils(at, check) { has_left_in_time = true }
      } else if model.puts(at, food) is not none {
        rulings.push_unique(:put_into_spoiling_unit)
      } else {
        rulings.push_unique(if has_left { :judged_after_leaving } else { none })
      }
    }
  }

  if not rulings.is_empty() {
    return if rulings.size == 1 { rulings[0] } else { none }
  }

  if model.place(food, end) is some(unit) and model.works(unit) and not model.can_use(food) {
    return :left_while_overdue
  }

  if has_left_in_time { :left_in_time } else { none }
}

test "a hundred mornings of moving food turn on each of its rules several times" {
  var reached = List<MovedFoodRule>()
  for seed in 0..100 {
    model = moving_food(seed, shared_storage)
    reached += model.rules.ingredients.filter_map(food => deciding_rule(model, food))
  }

  for rule in MovedFoodRule.all { expect reached.count(found => found == rule) >= 3 }
}

test "a hundred mornings with a compressor often spoil food in a unit that's in service" {
  var count = 0
  for seed in 0..100 {
    model = moving_food(seed, powered_storage)
    for food in model.rules.ingredients {
      unit = model.place(food, model.log.size) else continue
      restocked = Model { ..model, log: model.log + [restock(food.name, unit)] }
      if model.works(unit) and restocked.is_unusable(food) { count += 1 }
    }
  }

  expect count >= 10
}

test "timed mornings often have food at its limit, past it, and held by an old pass or failure" {
  var at_limit = 0, past_limit = 0, held_by_pass = 0, held_by_failure = 0
  many_mornings(
    5000,
    model => for food in model.rules.ingredients {
      if model.exposure(food)?.left == 0 { at_limit += 1 }
      if model.minute_too_many(food) is not none { past_limit += 1 }
      end = model.log.size
      left_behind = model.rules.checks.filter(check => {
        model.waits_for(food, check) and not model.covers(check, model.place(food, end))
      })

      held_by_pass += left_behind.count(check => model.is_expired(check, end))
      held_by_failure += left_behind.count(check => model.has_old_failure(check, end))
    },
  )

  expect at_limit >= 30 and past_limit >= 30 and held_by_pass >= 30 and held_by_failure >= 30
}
