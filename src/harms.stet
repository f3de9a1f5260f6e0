// What a customer must never be served, for `decide`'s claims. These don't lean on readiness.stet's
// rules for what's in service, so that a mistake in those rules can't excuse one.
import ./chain { Name, Rules }
import ./history { is_failure, is_pass, is_replaced_after, is_required_action, spoils }
import ./journal { Entry }
import ./readiness

part proofs/harms

// A critical check of it has no passing reading. The subject is none for the whole restaurant.
pub spec fn is_unchecked(rules: Rules, log: [Entry], subject: Str?) -> Bool {
  any check in rules.checks {
    check.of == subject
      and check.level == :critical
      and not any entry in log { is_pass(check, entry) }
  }
}

// It failed a check, and any good reading since then came before the corrective action.
pub spec fn is_unmended(rules: Rules, log: [Entry], subject: Str?) -> Bool {
  any check in rules.checks {
    check.of == subject and check.level != :advisory and any failed_at, entry in log {
      is_failure(check, entry) and every passed_at in failed_at..log.size {
        every acted_at in failed_at..passed_at {
          not (is_required_action(check, log[acted_at]) and is_pass(check, log[passed_at]))
        }
      }
    }
  }
}

pub spec fn is_unsafe(rules: Rules, log: [Entry], subject: Str?) -> Bool {
  is_unchecked(rules, log, subject) or is_unmended(rules, log, subject)
}

// One of the needs is unsafe, and so is every backup that's approved for it.
pub spec fn has_unsafe_need(rules: Rules, log: [Entry], needs: [Name]) -> Bool {
  any need in needs {
    is_unsafe(rules, log, need)
      and every backup in rules.backups_of(need) { is_unsafe(rules, log, backup) }
  }
}

// The food was discarded, or spoiled by a reading of it, of its unit or of equipment that its unit
// relies on, and it wasn't replaced.
pub spec fn is_condemned(rules: Rules, log: [Entry], food: Str) -> Bool {
  rules.is_ingredient(food) and any at, entry in log {
    unit = history.place(rules, food, log[..at])
    is_spoiled = any check in rules.checks {
      spoils(check, entry) and (check.of == food or rules.covers(check, unit))
    }

    is_discarded = entry is :discard(discard) and discard.ingredient == food
    (is_spoiled or is_discarded) and not is_replaced_after(food, log, at)
  }
}

// Nobody read a critical check that covers some unit in which the present stock has been.
pub spec fn is_in_doubt(rules: Rules, log: [Entry], food: Str) -> Bool {
  rules.is_ingredient(food) and any check in rules.checks {
    check.level == :critical
      and (every entry in log { history.outcome(check, entry) is none })
      and any at in 0..=log.size {
        rules.covers(check, history.place(rules, food, log[..at]))
          and not is_replaced_after(food, log, at - 1)
      }
  }
}

// The log has a reading of every check and nothing else, and they all pass.
pub spec fn is_good_morning(rules: Rules, log: [Entry]) -> Bool {
  (every entry in log { entry is :reading(_) }) and every check in rules.checks {
    (any entry in log { is_pass(check, entry) })
      and not any entry in log { is_failure(check, entry) }
  }
}
