// Why withdrawing a pass or an action clears no food: it can only make a failure last longer, and
// the latest reading that counted older.
part of safety

// `fewer` is the log with some passes and actions blank.
spec fn blanks_no_failure(rules: Rules, log: [Entry], fewer: [Entry]) -> Bool {
  fewer.size == log.size and every at, entry in log {
    fewer[at] == entry
      or (entry is :reading(_) | :recheck(_) | :action(_)
        and not history.is_failed_reading(rules, entry)
        and fewer[at] == history.blank(entry))
  }
}

// Food is only ever in equipment, and only food is replaced.
pub spec fn keeps_food_apart(rules: Rules, log: [Entry]) -> Bool {
  (every food: Text {
    not (rules.usual_storage(food) is some(unit) and not rules.is_equipment(unit))
  })
    and every entry in log {
      if entry is :replace(put) | :move(put) {
        not rules.is_equipment(put.ingredient)
          and not (put.into is some(unit) and not rules.is_equipment(unit))
      }
    }
}

proof fn places_the_same(rules: Rules, food: Str, log: [Entry], fewer: [Entry], end: Int) {
  require blanks_no_failure(rules, log, fewer), keeps_food_apart(rules, log), 0 <= end <= log.size
  decreases end
  claim history.place(rules, food, fewer[..end]) == history.place(rules, food, log[..end])
  claim if history.place(rules, food, log[..end]) is some(unit) { rules.is_equipment(unit) }

  if end > 0 { places_the_same(rules, food, log, fewer, end - 1) }
}

proof fn fails_as_long(rules: Rules, check: Check, log: [Entry], fewer: [Entry], end: Int) {
  require blanks_no_failure(rules, log, fewer), rules.checks.has(check), 0 <= end <= log.size
  decreases end
  claim if history.is_corrected(check, fewer[..end]) { history.is_corrected(check, log[..end]) }
  claim if history.is_rechecked(check, fewer[..end]) { history.is_rechecked(check, log[..end]) }
  claim if history.is_spoiling(check, log[..end]) { history.is_spoiling(check, fewer[..end]) }
  claim if history.is_exposing(check, log[..end]) { history.is_exposing(check, fewer[..end]) }

  if end > 0 {
    fails_as_long(rules, check, log, fewer, end - 1)
    logs.step_corrected(check, log, end - 1)
  }
}

proof fn was_read_no_later(
  rules: Rules,
  check: Check,
  log: [Entry],
  fewer: [Entry],
  now: Int,
  end: Int,
) {
  require blanks_no_failure(rules, log, fewer), rules.checks.has(check), 0 <= end <= log.size
  require history.runs_forward(log, now),
    every entry in log { not history.replaces(check.of, entry) }
  decreases end
  claim (history.last_read(check, log[..end]) is none) == history.is_skipped(check, log[..end])
  claim (history.last_read(check, fewer[..end]) is none) == history.is_skipped(check, fewer[..end])
  claim if history.last_read(check, fewer[..end]) is some(older) {
    history.last_read(check, log[..end]) is some(newer)
      and older <= newer <= history.minute_at(log, end, now)
  }

  if end > 0 {
    was_read_no_later(rules, check, log, fewer, now, end - 1)
    fails_as_long(rules, check, log, fewer, end - 1)

    // A reading that counts in the shorter log counts in the whole one too.
    logs.step_last_read(check, log, end - 1)
    logs.step_last_read(check, fewer, end - 1)
  }
}

proof fn speaks_for_as_much(
  rules: Rules,
  check: Check,
  food: Str,
  log: [Entry],
  fewer: [Entry],
  now: Int,
  at: Int,
) {
  require blanks_no_failure(rules, log, fewer),
    keeps_food_apart(rules, log),
    rules.checks.has(check)
  require history.runs_forward(log, now), 0 <= at < log.size
  require history.speaks_for(rules, check, food, log[..at], log[at].minute())
  claim history.speaks_for(rules, check, food, fewer[..at], log[at].minute())

  prove every end in 0..=at {
    history.place(rules, food, fewer[..end]) == history.place(rules, food, log[..end])
      and not (history.place(rules, food, log[..end]) is some(unit)
        and not rules.is_equipment(unit))
  }

  if history.has_left_while_overdue(rules, check, food, log[..at], log[at].minute()) {
    was_read_no_later(rules, check, log, fewer, now, at)
    since = history.overdue_since(check, log[..at], log[at].minute()) else 0
    sooner = history.overdue_since(check, fewer[..at], log[at].minute()) else 0
    prove every unit: Text {
      if history.has_left(rules, food, unit, since, log[..at]) {
        history.has_left(rules, food, unit, sooner, fewer[..at])
      }
    }
  }
}

proof fn rules_out_as_much(
  rules: Rules,
  food: Str,
  log: [Entry],
  fewer: [Entry],
  now: Int,
  at: Int,
) {
  require blanks_no_failure(rules, log, fewer), keeps_food_apart(rules, log)
  require history.runs_forward(log, now), 0 <= at < log.size
  require history.rules_out(rules, food, log[..at], log[at])
  claim history.rules_out(rules, food, fewer[..at], fewer[at])

  prove every check in rules.checks {
    if history.speaks_for(rules, check, food, log[..at], log[at].minute()) {
      history.speaks_for(rules, check, food, fewer[..at], log[at].minute())
    }
  } by {
    speaks_for_as_much(rules, check, food, log, fewer, now, at)
  }

  prove every check in rules.checks {
    if history.is_spoiling(check, log[..at]) { history.is_spoiling(check, fewer[..at]) }
  } by {
    fails_as_long(rules, check, log, fewer, at)
  }
}

proof fn exposes_as_long(
  rules: Rules,
  food: Str,
  log: [Entry],
  fewer: [Entry],
  now: Int,
  end: Int,
) {
  require blanks_no_failure(rules, log, fewer), keeps_food_apart(rules, log)
  require history.runs_forward(log, now), 0 <= end <= log.size
  decreases end

  spec until = history.minute_at(log, end, now)
  claim history.minutes_exposed(rules, food, log[..end], until)
    <= history.minutes_exposed(rules, food, fewer[..end], until)

  if end > 0 {
    exposes_as_long(rules, food, log, fewer, now, end - 1)
    places_the_same(rules, food, log, fewer, end)
    prove every check in rules.checks {
      if history.is_exposing(check, log[..end]) { history.is_exposing(check, fewer[..end]) }
    } by {
      fails_as_long(rules, check, log, fewer, end)
    }
  }
}

proof fn lost_food_is_unusable(rules: Rules, food: Str, log: [Entry], now: Int) {
  require history.runs_forward(log, now), was_lost(rules, log, now, food)
  claim history.is_unusable(rules, food, log, now)

  exposed_food_stays_out(rules, log, now, food)
}

proof fn lost_food_stays_out(rules: Rules, food: Str, log: [Entry], fewer: [Entry], now: Int) {
  require blanks_no_failure(rules, log, fewer), keeps_food_apart(rules, log)
  require history.runs_forward(log, now), was_lost(rules, log, now, food)
  claim history.is_unusable(rules, food, fewer, now)

  lost_food_is_unusable(rules, food, log, now)
  exposes_as_long(rules, food, log, fewer, now, log.size)
  prove every at, entry in log {
    if history.rules_out(rules, food, log[..at], entry) {
      history.rules_out(rules, food, fewer[..at], fewer[at])
    }
  } by {
    rules_out_as_much(rules, food, log, fewer, now, at)
  }
}

pub proof fn withdrawals_clear_no_food(
  rules: Rules,
  log: [Entry],
  withdrawn: [Withdrawn],
  now: Int,
) {
  require keeps_food_apart(rules, log), history.runs_forward(log, now)
  require journal.withdraws_earlier_entries(log),
    withdrawals.withdraws_all_but_failures(rules, log, withdrawn)

  spec judged = history.standing(log, withdrawn)
  claim every food: Text {
    if was_ever_lost(rules, log, withdrawn, now, food) {
      rules.is_ingredient(food) and history.is_unusable(rules, food, judged, now)
    }
  }

  claim every food: Text {
    history.minutes_exposed(rules, food, log, now)
      <= history.minutes_exposed(rules, food, judged, now)
  } by {
    exposes_as_long(rules, food, log, judged, now, log.size)
  }

  prove every count in 0..=withdrawn.size {
    every food: Text {
      if was_lost(rules, history.standing(log, withdrawn[..count]), now, food) {
        history.is_unusable(rules, food, judged, now)
      }
    }
  } by {
    lost_food_stays_out(rules, food, history.standing(log, withdrawn[..count]), judged, now)
  }
}

pub proof fn resolved_log_keeps_food_apart(kitchen: Kitchen, log: [Entry], logged: [Logged]) {
  require journal.is_resolved(kitchen, log, logged), every it in logged { it.event.fits(kitchen) }
  claim keeps_food_apart(kitchen.rules, log)
}
