// Why the rules for what's in service keep each harm away.
part of harms

proof fn doubtful_food_waits(rules: Rules, log: [Entry], now: Int, food: Str) {
  claim if is_in_doubt(rules, log, now, food) { readiness.awaits_a_check(rules, log, now, food) }

  prove every at in 0..=log.size {
    if history.place(rules, food, log[..at]) is some(unit)
        and not is_replaced_after(food, log, at - 1) {
      history.place(rules, food, log) == unit or history.has_left(rules, food, unit, 0, log)
    }
  } by {
    history.stays_or_leaves(rules, food, log, at)
  }
}

proof fn met_needs_are_safe(rules: Rules, log: [Entry], now: Int, needs: [Name]) {
  require readiness.are_met(rules, log, now, needs, rules.item_count())
  require every food in rules.ingredients { rules.backups_of(food.name).is_empty() }
  claim not has_unsafe_need(rules, log, now, needs)
  claim every need in needs {
    not is_condemned(rules, log, need) and not is_in_doubt(rules, log, now, need)
  }

  prove every name: Name {
    if readiness.works(rules, log, now, name, rules.item_count()) {
      not is_unsafe(rules, log, now, name) and not is_condemned(rules, log, name)
    }
  }

  prove every need in needs { not is_in_doubt(rules, log, now, need) } by {
    doubtful_food_waits(rules, log, now, need)
  }
}

pub proof fn what_is_served_is_safe(rules: Rules, log: [Entry], now: Int) {
  require every food in rules.ingredients { rules.backups_of(food.name).is_empty() }
  claim every dish in rules.dishes {
    if readiness.can_serve(rules, log, now, dish) {
      not is_unsafe(rules, log, now, none)
        and not has_unsafe_need(rules, log, now, rules.essential)
        and not has_unsafe_need(rules, log, now, dish.needs)
        and every need in dish.needs {
          not is_condemned(rules, log, need) and not is_in_doubt(rules, log, now, need)
        }
    }
  } by {
    met_needs_are_safe(rules, log, now, rules.essential)
    met_needs_are_safe(rules, log, now, dish.needs)
  }
}

pub proof fn good_morning_is_sound(rules: Rules, log: [Entry], now: Int) {
  require is_good_morning(rules, log, now)
  claim readiness.is_all_sound(rules, log, now)
}
