// Why the rules for what's in service keep each harm away.
import ../chain { Check, Name, Rules }
import ../decision { Withdrawn }
import ../journal { Entry, Logged }
import ../kitchen { Kitchen }
import ../terms/harms {
  has_only_old_readings, has_unsafe_need, is_good_morning, is_in_doubt, is_left_until, is_unsafe,
  left_too_late, outstayed, was_ever_lost, was_left_too_long, was_lost, was_overexposed,
}
import ../terms/history { is_failure, is_replaced_after }
import ../terms/readiness
import ../withdrawals
import ./logs

part standing

proof fn doubtful_stay_waits(
  rules: Rules,
  log: [Entry],
  now: Int,
  food: Str,
  check: Check,
  at: Int,
) {
  require history.runs_forward(log, now), 0 <= at <= log.size
  require rules.covers(check, history.place(rules, food, log[..at])),
    not is_replaced_after(food, log, at - 1)
  require has_only_old_readings(check, log, history.minute_at(log, at, now))
  claim history.overdue_since(check, log, now) is not none
  claim rules.covers(check, history.place(rules, food, log))
    or history.has_left_while_overdue(rules, check, food, log, now)

  logs.finds_the_latest_pass(check, log)
  logs.stays_or_leaves(rules, food, log, at, history.overdue_since(check, log, now) else 0)
}

proof fn outstaying_is_noticed(rules: Rules, log: [Entry], now: Int, food: Str, check: Check) {
  require history.runs_forward(log, now)

  spec is_noticed = history.overdue_since(check, log, now) is not none
    and (rules.covers(check, history.place(rules, food, log))
      or history.has_left_while_overdue(rules, check, food, log, now))
  claim if outstayed(rules, log, now, food, check) { is_noticed }

  prove every at in 0..=log.size {
    if rules.covers(check, history.place(rules, food, log[..at]))
        and not is_replaced_after(food, log, at - 1)
        and has_only_old_readings(check, log, history.minute_at(log, at, now)) {
      is_noticed
    }
  } by {
    doubtful_stay_waits(rules, log, now, food, check, at)
  }
}

proof fn doubtful_food_waits(rules: Rules, log: [Entry], now: Int, food: Str) {
  require history.runs_forward(log, now)
  claim if is_in_doubt(rules, log, now, food) { readiness.awaits_a_check(rules, log, now, food) }

  prove every check in rules.checks {
    if check.level == :critical and outstayed(rules, log, now, food, check) {
      readiness.awaits_a_check(rules, log, now, food)
    }
  } by {
    outstaying_is_noticed(rules, log, now, food, check)
  }
}

proof fn late_food_is_ruled_out(rules: Rules, log: [Entry], now: Int, food: Str) {
  require history.runs_forward(log, now)
  claim if left_too_late(rules, log, food) { history.is_ruled_out(rules, food, log) }

  prove every at, entry in log {
    every check in rules.checks {
      if outstayed(rules, log[..at], entry.minute(), food, check) {
        history.speaks_for(rules, check, food, log[..at], entry.minute())
      }
    }
  } by {
    outstaying_is_noticed(rules, log[..at], entry.minute(), food, check)
  }
}

// The spell's minutes are all counted, up to `end`, or else they've passed the deadline already.
proof fn spell_is_counted(
  rules: Rules,
  log: [Entry],
  now: Int,
  food: Str,
  check: Check,
  at: Int,
  deadline: Int,
  end: Int,
) {
  require history.runs_forward(log, now), rules.checks.has(check)
  require is_left_until(rules, log, food, check, at, deadline), at < end <= log.size
  decreases end - at

  spec until = history.minute_at(log, end, now)
  spec reached = log[at].minute() + history.minutes_exposed(rules, food, log[..end], until)
  claim reached > deadline
    or (reached >= until
      and history.is_exposing(check, log[..end])
      and history.place(rules, food, log[..end]) == history.place(rules, food, log[..at]))

  logs.minutes_are_not_negative(rules, food, log, at, now)
  if end > at + 1 {
    spell_is_counted(rules, log, now, food, check, at, deadline, end - 1)
  }

  logs.step_exposing(check, log, end - 1)
}

proof fn exposed_food_stays_out(rules: Rules, log: [Entry], now: Int, food: Str) {
  require history.runs_forward(log, now)
  claim if was_overexposed(rules, log, now, food) or was_left_too_long(rules, log, now, food) {
    rules.is_ingredient(food) and history.is_over_its_limit(rules, food, log, now)
  }

  used = history.minutes_exposed(rules, food, log, now)

  // No move or repair gives any minutes back.
  prove every at in 0..=log.size {
    if not is_replaced_after(food, log, at - 1) {
      history.minutes_exposed(rules, food, log[..at], history.minute_at(log, at, now)) <= used
    }
  } by {
    logs.minutes_are_kept(rules, food, log, at, now)
  }

  if rules.max_exposure(food) is some(limit) {
    prove every at, entry in log {
      every check in rules.checks {
        if now > entry.minute() + limit
            and is_left_until(rules, log, food, check, at, entry.minute() + limit) {
          used > limit
        }
      }
    } by {
      spell_is_counted(rules, log, now, food, check, at, entry.minute() + limit, log.size)
    }
  }
}

spec fn is_unfit(rules: Rules, log: [Entry], now: Int, food: Str) -> Bool {
  (rules.is_ingredient(food) and history.is_unusable(rules, food, log, now))
    or is_in_doubt(rules, log, now, food)
    or left_too_late(rules, log, food)
    or was_overexposed(rules, log, now, food)
    or was_left_too_long(rules, log, now, food)
}

proof fn what_clears_is_safe(rules: Rules, log: [Entry], now: Int, subject: Str?) {
  require readiness.clears_checks(rules, log, now, subject)
  claim not is_unsafe(rules, log, now, subject)
}

proof fn met_needs_are_safe(rules: Rules, log: [Entry], now: Int, needs: [Name]) {
  require history.runs_forward(log, now),
    readiness.are_met(rules, log, now, needs, rules.item_count())
  require every food in rules.ingredients { rules.backups_of(food.name).is_empty() }
  claim not has_unsafe_need(rules, log, now, needs)
  claim every need in needs { not is_unfit(rules, log, now, need) }

  prove every name: Name {
    if readiness.works(rules, log, now, name, rules.item_count()) {
      not is_unsafe(rules, log, now, name)
        and not (rules.is_ingredient(name) and history.is_unusable(rules, name, log, now))
    }
  }

  prove every need in needs { not is_unfit(rules, log, now, need) } by {
    doubtful_food_waits(rules, log, now, need)
    late_food_is_ruled_out(rules, log, now, need)
    exposed_food_stays_out(rules, log, now, need)
  }
}

pub proof fn what_is_served_is_safe(rules: Rules, log: [Entry], now: Int) {
  require history.runs_forward(log, now)
  require every food in rules.ingredients { rules.backups_of(food.name).is_empty() }
  claim every dish in rules.dishes {
    if readiness.can_serve(rules, log, now, dish) {
      not is_unsafe(rules, log, now, none)
        and not has_unsafe_need(rules, log, now, rules.essential)
        and not has_unsafe_need(rules, log, now, dish.needs)
        and every need in dish.needs { not is_unfit(rules, log, now, need) }
    }
  } by {
    prove readiness.are_met(rules, log, now, dish.needs, rules.item_count())
    what_clears_is_safe(rules, log, now, none)
    met_needs_are_safe(rules, log, now, rules.essential)
    met_needs_are_safe(rules, log, now, dish.needs)
  }
}

proof fn good_morning_exposes_nothing(rules: Rules, log: [Entry], now: Int, food: Str) {
  require every check in rules.checks {
    every entry in log { not is_failure(check, entry) }
  }

  decreases log.size
  claim history.minutes_exposed(rules, food, log, now) == 0

  if log.last() is some(last) {
    good_morning_exposes_nothing(rules, log[..log.size - 1], last.minute(), food)
  }
}

pub proof fn good_morning_is_sound(rules: Rules, log: [Entry], now: Int) {
  require history.runs_forward(log, now), is_good_morning(rules, log, now)
  claim readiness.is_all_sound(rules, log, now)

  prove every check in rules.checks {
    if check.level == :critical { history.is_current(check, log, now) }
  } by {
    logs.finds_the_latest_pass(check, log)
  }

  prove every food: Text { not history.is_unusable(rules, food, log, now) } by {
    good_morning_exposes_nothing(rules, log, now, food)
  }
}

proof fn worked_sooner(rules: Rules, log: [Entry], sooner: Int, later: Int, depth: Int) {
  require sooner <= later
  decreases depth
  claim every name: Text {
    if readiness.works(rules, log, later, name, depth) {
      readiness.works(rules, log, sooner, name, depth)
    }
  }

  if depth > 0 { worked_sooner(rules, log, sooner, later, depth - 1) }
}

pub proof fn could_serve_sooner(rules: Rules, log: [Entry], sooner: Int, later: Int) {
  require sooner <= later
  claim every dish in rules.dishes {
    if readiness.can_serve(rules, log, later, dish) {
      readiness.can_serve(rules, log, sooner, dish)
    }
  }

  worked_sooner(rules, log, sooner, later, rules.item_count())
}
