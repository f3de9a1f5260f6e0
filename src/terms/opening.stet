// What it means for the verdict and the lists in a decision to be right.
part of opening

spec fn is_verdict_on(verdict: Verdict, dishes: [Listing]) -> Bool {
  opaque
  (verdict == :open_fully) == dishes.all(dish => dish.status == :available)
    and (verdict == :stay_closed) == dishes.all(dish => dish.status == :blocked)
}

spec fn lists_checks(results: [CheckResult], rules: Rules, log: [Entry], now: Int) -> Bool {
  results.size == rules.checks.size and every index, check in rules.checks {
    status = results[index].status
    results[index].name == check.name
      and (status == :passed) == history.is_current(check, log, now)
      and (status == :expired) == history.has_expired(check, log, now)
      and (status == :skipped) == history.is_skipped(check, log)
      and (status == :failed) == not history.is_corrected(check, log)
  }
}

spec fn lists_unusable_food(listed: [UnusableFood], rules: Rules, log: [Entry], now: Int) -> Bool {
  every name: Text {
    (any food in listed { food.ingredient == name })
      == (rules.is_ingredient(name) and history.is_unusable(rules, name, log, now))
  }
}

spec fn is_on_the_clock(rules: Rules, log: [Entry], now: Int, food: Str) -> Bool {
  rules.max_exposure(food) is not none
    and not history.is_unusable(rules, food, log, now)
    and (history.minutes_exposed(rules, food, log, now) > 0 or history.is_exposed(rules, food, log))
}

spec fn has_its_minutes(food: Exposure, rules: Rules, log: [Entry], now: Int) -> Bool {
  last_usable = now + food.left
  food.used == history.minutes_exposed(rules, food.ingredient, log, now)
    and rules.max_exposure(food.ingredient) is some(limit)
    and food.left == limit - food.used
    and if history.is_exposed(rules, food.ingredient, log) and last_usable <= 23 * 60 + 59 {
      food.until is some(time) and time.minute == last_usable
    } else {
      food.until is none
    }
}

spec fn lists_exposure(listed: [Exposure], rules: Rules, log: [Entry], now: Int) -> Bool {
  (every food in listed {
    is_on_the_clock(rules, log, now, food.ingredient) and has_its_minutes(food, rules, log, now)
  })
    and every ingredient in rules.ingredients {
      if is_on_the_clock(rules, log, now, ingredient.name) {
        any food in listed { food.ingredient == ingredient.name }
      }
    }
}
