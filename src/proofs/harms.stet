// Why the rules for what's in service keep each harm away.
part of harms

proof fn met_needs_are_safe(rules: Rules, log: [Entry], needs: [Name]) {
  require readiness.are_met(rules, log, needs, rules.item_count())
  require every food in rules.ingredients { rules.backups_of(food.name).is_empty() }
  claim not has_unsafe_need(rules, log, needs)
  claim every need in needs { not is_condemned(rules, log, need) }

  prove every name: Name {
    if readiness.works(rules, log, name, rules.item_count()) {
      not is_unsafe(rules, log, name) and not is_condemned(rules, log, name)
    }
  }
}

pub proof fn what_is_served_is_safe(rules: Rules, log: [Entry]) {
  require every food in rules.ingredients { rules.backups_of(food.name).is_empty() }
  claim every dish in rules.dishes {
    if readiness.can_serve(rules, log, dish) {
      not is_unsafe(rules, log, none)
        and not has_unsafe_need(rules, log, rules.essential)
        and not has_unsafe_need(rules, log, dish.needs)
        and every need in dish.needs { not is_condemned(rules, log, need) }
    }
  } by {
    met_needs_are_safe(rules, log, rules.essential)
    met_needs_are_safe(rules, log, dish.needs)
  }
}

pub proof fn good_morning_is_sound(rules: Rules, log: [Entry]) {
  require is_good_morning(rules, log)
  claim readiness.is_all_sound(rules, log)
}
