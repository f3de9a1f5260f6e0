// What a customer must never be served, for `decide`'s claims. These don't lean on readiness.stet's
// rules for what's in service, so that a mistake in those rules can't excuse one.
import ../chain { Check, Name, Rules }
import ../decision { Withdrawn }
import ../journal { Entry }
import ./history { is_failure, is_pass, is_replaced_after, is_required_action, spoils }

spec fn is_too_old(check: Check, entry: Entry, now: Int) -> Bool {
  check.good_for is some(limit) and now - entry.minute() > limit
}

// A pass that comes before a failure's action doesn't count, however recent it is.
pub spec fn has_only_old_readings(check: Check, log: [Entry], now: Int) -> Bool {
  every at, entry in log {
    history.outcome(check, entry) is none
      or is_too_old(check, entry, now)
      or (is_pass(check, entry) and not history.is_corrected(check, log[..at]))
  }
}

// A critical check of it has no passing reading that's recent enough. The subject is none for the
// whole restaurant.
pub spec fn lacks_a_recent_pass(rules: Rules, log: [Entry], now: Int, subject: Str?) -> Bool {
  any check in rules.checks {
    check.of == subject
      and check.level == :critical
      and not any entry in log { is_pass(check, entry) and not is_too_old(check, entry, now) }
  }
}

// It failed a check, and any good reading since then came before the corrective action.
pub spec fn is_unmended(rules: Rules, log: [Entry], subject: Str?) -> Bool {
  any check in rules.checks {
    check.of == subject and check.level != :advisory and any failed_at, entry in log {
      is_failure(check, entry) and every passed_at in failed_at..log.size {
        every acted_at in failed_at..passed_at {
          not (is_required_action(check, log[acted_at]) and is_pass(check, log[passed_at]))
        }
      }
    }
  }
}

// The log has a failed reading, withdrawn or not, and no action and pass after it are `standing`.
pub spec fn lacks_its_recheck(check: Check, log: [Entry], standing: [Entry]) -> Bool {
  any failed_at, entry in log {
    is_failure(check, entry) and every passed_at in failed_at..standing.size {
      every acted_at in failed_at + 1..passed_at {
        not (is_required_action(check, standing[acted_at]) and is_pass(check, standing[passed_at]))
      }
    }
  }
}

pub spec fn is_unsafe(rules: Rules, log: [Entry], now: Int, subject: Str?) -> Bool {
  lacks_a_recent_pass(rules, log, now, subject) or is_unmended(rules, log, subject)
}

// One of the needs is unsafe, and so is every backup that's approved for it.
pub spec fn has_unsafe_need(rules: Rules, log: [Entry], now: Int, needs: [Name]) -> Bool {
  any need in needs {
    is_unsafe(rules, log, now, need)
      and every backup in rules.backups_of(need) { is_unsafe(rules, log, now, backup) }
  }
}

// The food was discarded, or spoiled by a reading of it, of its unit or of equipment that its unit
// relies on, and it wasn't replaced.
pub spec fn is_condemned(rules: Rules, log: [Entry], food: Str) -> Bool {
  rules.is_ingredient(food) and any at, entry in log {
    unit = history.place(rules, food, log[..at])
    is_spoiled = any check in rules.checks {
      spoils(check, entry) and (check.of == food or rules.covers(check, unit))
    }

    is_discarded = entry is :discard(discard) and discard.ingredient == food
    (is_spoiled or is_discarded) and not is_replaced_after(food, log, at)
  }
}

// The food was condemned, or by some entry or by now was unusable for any reason, and it wasn't
// replaced.
pub spec fn was_lost(rules: Rules, log: [Entry], now: Int, food: Str) -> Bool {
  is_condemned(rules, log, food)
    or (rules.is_ingredient(food) and any at in 0..=log.size {
      history.is_unusable(rules, food, log[..at], history.minute_at(log, at, now))
        and not is_replaced_after(food, log, at - 1)
    })
}

// The present stock has been in a unit that the check covers, and by the end of that stay all the
// log's readings of the check, passed or failed, were too old, if it has any.
pub spec fn outstayed(rules: Rules, log: [Entry], now: Int, food: Str, check: Check) -> Bool {
  any at in 0..=log.size {
    rules.covers(check, history.place(rules, food, log[..at]))
      and not is_replaced_after(food, log, at - 1)
      and has_only_old_readings(check, log, history.minute_at(log, at, now))
  }
}

pub spec fn is_in_doubt(rules: Rules, log: [Entry], now: Int, food: Str) -> Bool {
  rules.is_ingredient(food) and any check in rules.checks {
    check.level == :critical and outstayed(rules, log, now, food, check)
  }
}

// The food outstayed the readings of a check, at any level, and the next one spoiled food.
pub spec fn left_too_late(rules: Rules, log: [Entry], food: Str) -> Bool {
  rules.is_ingredient(food) and any at, entry in log {
    not is_replaced_after(food, log, at) and any check in rules.checks {
      spoils(check, entry) and outstayed(rules, log[..at], entry.minute(), food, check)
    }
  }
}

// By some entry, or by now, the food had been exposed for longer than its limit, and it wasn't
// replaced.
pub spec fn was_overexposed(rules: Rules, log: [Entry], now: Int, food: Str) -> Bool {
  any at in 0..=log.size {
    until = history.minute_at(log, at, now)
    history.is_over_its_limit(rules, food, log[..at], until)
      and not is_replaced_after(food, log, at - 1)
  }
}

// This entry exposed the food, and up to the deadline the check didn't pass and the food wasn't
// moved.
pub spec fn is_left_until(
  rules: Rules,
  log: [Entry],
  food: Str,
  check: Check,
  at: Int,
  deadline: Int,
) -> Bool {
  0 <= at < log.size
    and history.exposes(check, log[at])
    and (check.of == food or rules.covers(check, history.place(rules, food, log[..at])))
    and every later in at..log.size {
      not history.replaces(food, log[later])
        and not history.replaces(check.of, log[later])
        and (log[later].minute() > deadline
          or not (is_pass(check, log[later]) or history.moves(food, log[later])))
    }
}

// One spell alone outlasted the limit. This doesn't lean on how history.stet adds up minutes.
pub spec fn was_left_too_long(rules: Rules, log: [Entry], now: Int, food: Str) -> Bool {
  rules.max_exposure(food) is some(limit) and any at, entry in log {
    deadline = entry.minute() + limit
    now > deadline
      and any check in rules.checks { is_left_until(rules, log, food, check, at, deadline) }
  }
}

// Judged with only the first few of the withdrawals, or none, the food would have been lost.
pub spec fn was_ever_lost(
  rules: Rules,
  log: [Entry],
  withdrawn: [Withdrawn],
  now: Int,
  food: Str,
) -> Bool {
  any count in 0..=withdrawn.size {
    was_lost(rules, history.standing(log, withdrawn[..count]), now, food)
  }
}

// The log has a reading of every check and nothing else, and they all pass. Each critical check has
// one that's recent enough.
pub spec fn is_good_morning(rules: Rules, log: [Entry], now: Int) -> Bool {
  (every entry in log { entry is :reading(_) }) and every check in rules.checks {
    (any entry in log {
      is_pass(check, entry) and not (check.level == :critical and is_too_old(check, entry, now))
    }) and not any entry in log { is_failure(check, entry) }
  }
}
