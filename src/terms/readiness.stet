// What can be served, worked out by name from the rules and the log alone, for claims to use.
// None of this is built into the program.
import ../chain { Dish, Name, Rules }
import ../journal { Entry }
import ./history

// The subject is an item's name, or none for the whole restaurant.
pub spec fn clears_checks(rules: Rules, log: [Entry], now: Int, subject: Str?) -> Bool {
  every check in rules.checks {
    check.of != subject or match check.level {
      :critical => history.is_current(check, log, now)
      :standard => history.is_rechecked(check, log)
      :advisory => true
    }
  }
}

// A critical check that's overdue covers the unit that the food is in, or one that it has left
// since then.
pub spec fn awaits_a_check(rules: Rules, log: [Entry], now: Int, food: Str) -> Bool {
  any check in rules.checks {
    check.level == :critical
      and history.overdue_since(check, log, now) is not none
      and (rules.covers(check, history.place(rules, food, log))
        or history.has_left_while_overdue(rules, check, food, log, now))
  }
}

pub spec fn is_sound(rules: Rules, log: [Entry], now: Int, name: Str) -> Bool {
  is_bad_food = rules.is_ingredient(name)
    and (history.is_unusable(rules, name, log, now) or awaits_a_check(rules, log, now, name))
  clears_checks(rules, log, now, name) and not is_bad_food
}

// An item works if it's sound, and its storage and its needs work, by a chain of `depth` at most.
pub spec fn works(rules: Rules, log: [Entry], now: Int, name: Str, depth: Int) -> Bool {
  decreases depth

  if depth <= 0 { return false }
  is_stored_well = match history.place(rules, name, log) {
    some(unit) if rules.is_ingredient(name) => works(rules, log, now, unit, depth - 1)
    else => true
  }

  is_sound(rules, log, now, name) and is_stored_well and every need in rules.needs_of(name) {
    works(rules, log, now, need, depth - 1)
      or any backup in rules.backups_of(need) { works(rules, log, now, backup, depth - 1) }
  }
}

pub spec fn are_met(rules: Rules, log: [Entry], now: Int, needs: [Name], depth: Int) -> Bool {
  every need in needs {
    works(rules, log, now, need, depth)
      or any backup in rules.backups_of(need) { works(rules, log, now, backup, depth) }
  }
}

pub spec fn can_serve(rules: Rules, log: [Entry], now: Int, dish: Dish) -> Bool {
  depth = rules.item_count()  // Needs don't go in a circle, so no chain is longer.
  clears_checks(rules, log, now, none)
    and are_met(rules, log, now, rules.essential, depth)
    and are_met(rules, log, now, dish.needs, depth)
}

pub spec fn is_all_sound(rules: Rules, log: [Entry], now: Int) -> Bool {
  clears_checks(rules, log, now, none) and every name: Text { is_sound(rules, log, now, name) }
}
