// The library's entry point: turns the chain's rules and the morning's log into a decision. The
// claims here are what's proved of that decision, and results.stet builds its parts.
import ./chain { Name, Rules }
import ./clock { Minute, Time }
import ./decision {
  Backup, Cause, CheckResult, CheckStatus, Decision, Exposure, Fix, Ignored, Impact, Listing,
  Measure, Reason, Step, UnusableFood, Verdict,
}
import ./fixes
import ./journal { Action, Entry, Event, Placement }
import ./kitchen { CheckId, ItemId, Kitchen }
import ./morning { Morning, exposes_the_same, is_exposed, is_unusable, minutes_of, replay }
import ./proofs/logs
import ./proofs/safety
import ./service { Fault, Service, assess }
import ./terms/harms
import ./terms/history
import ./terms/readiness
import ./tracing { Trace }
import ./withdrawals { Amended }

part results, terms/opening, proofs/opening

// Fails with a RulesError or a LogError if the input makes no sense.
pub fn decide(rules: Rules, log: [Entry], now: Time?) -> Decision {
  spec minute = history.minute_of_decision(log, now)

  // ---- The menu and the verdict ----

  // Every dish is listed exactly once, and nothing else is.
  claim if succeeds {
    result.dishes.size == rules.dishes.size and every index, dish in rules.dishes {
      every at, listing in result.dishes { (listing.name == dish.name) == (at == index) }
    }
  }

  // The verdict says what the list of dishes says.
  claim if succeeds { is_verdict_on(result.verdict, result.dishes) }

  // A dish is offered exactly when the restaurant, the essentials and its own needs are in order.
  claim if succeeds {
    standing = history.standing(log, result.withdrawn)
    every index, dish in rules.dishes {
      (result.dishes[index].status == :available)
        == readiness.can_serve(rules, standing, minute, dish)
    }
  }

  // A log of just passing readings, of every check, opens fully unless a critical one has expired.
  claim if succeeds and harms.is_good_morning(rules, log, minute) { result.verdict == :open_fully }

  // ---- Checks ----

  // Each check's result is what the log says.
  claim if succeeds {
    lists_checks(result.checks, rules, history.standing(log, result.withdrawn), minute)
  }

  // No dish is offered on a skipped or expired critical check, or on a recheck that came before the
  // action, or on a pass or an action that was withdrawn.
  claim if succeeds {
    standing = history.standing(log, result.withdrawn)
    every index, dish in rules.dishes {
      if result.dishes[index].status == :available {
        not harms.is_unsafe(rules, standing, minute, none)
          and not harms.has_unsafe_need(rules, standing, minute, rules.essential)
          and not harms.has_unsafe_need(rules, standing, minute, dish.needs)
      }
    }
  }

  // A failed reading needs its action and its recheck, whatever is withdrawn.
  claim if succeeds {
    every index, check in rules.checks {
      if harms.lacks_its_recheck(check, log, history.standing(log, result.withdrawn)) {
        result.checks[index].status is :failed | :awaiting_recheck
      }
    }
  }

  // ---- Food ----

  // The list of unusable food is what the log says.
  claim if succeeds {
    lists_unusable_food(
      result.unusable_food,
      rules,
      history.standing(log, result.withdrawn),
      minute,
    )
  }

  // So is the food on the clock, if the decision has a time.
  claim if succeeds and now is not none {
    result.exposure is some(listed)
      and lists_exposure(listed, rules, history.standing(log, result.withdrawn), minute)
  }

  // No dish is made from food that was ruled unusable, whatever has been repaired or withdrawn
  // since.
  claim if succeeds {
    every index, dish in rules.dishes {
      every need in dish.needs {
        if harms.was_ever_lost(rules, log, result.withdrawn, minute, need) {
          result.dishes[index].status == :blocked
        }
      }
    }
  }

  // No dish is made from food that was exposed for longer than its limit, whatever has been moved
  // or repaired since.
  claim if succeeds {
    standing = history.standing(log, result.withdrawn)
    every index, dish in rules.dishes {
      every need in dish.needs {
        if harms.was_overexposed(rules, standing, minute, need)
            or harms.was_left_too_long(rules, standing, minute, need) {
          result.dishes[index].status == :blocked
        }
      }
    }
  }

  // No reading, passed or failed, vouches for food for longer than its `good_for`. Neither moving
  // the food nor a backup gets around that, or around a skipped check.
  claim if succeeds {
    standing = history.standing(log, result.withdrawn)
    every index, dish in rules.dishes {
      every need in dish.needs {
        if harms.is_in_doubt(rules, standing, minute, need)
            or harms.left_too_late(rules, standing, need) {
          result.dishes[index].status == :blocked
        }
      }
    }
  }

  // ---- Withdrawals ----

  // Every withdrawal shows exactly once, as made or as not counting.
  claim if succeeds {
    withdrawals.shows_each_once(log, result.withdrawn, result.ignored)
  }

  // Just the passes and actions that they name are withdrawn.
  claim if succeeds {
    withdrawals.withdraws_all_but_failures(rules, log, result.withdrawn)
  }

  // A log with no withdrawals is judged whole.
  claim if succeeds and history.has_no_withdrawal(log) {
    history.standing(log, result.withdrawn) == log
  }

  // A failed reading always stands, so the claims on food count all that it spoiled and exposed.
  claim if succeeds {
    every at, entry in log {
      if history.is_failed_reading(rules, entry) {
        history.standing(log, result.withdrawn)[at] == entry
      }
    }
  }

  // No withdrawal gives back a minute of exposure.
  claim if succeeds {
    standing = history.standing(log, result.withdrawn)
    every food: Text {
      history.minutes_exposed(rules, food, standing, minute)
        >= history.minutes_exposed(rules, food, log, minute)
    }
  }

  // ---- Fixes ----

  // Unless the menu is full already, there's a plan, and it ends with the full menu.
  claim if succeeds {
    (result.fixes.last()?.verdict else result.verdict) == :open_fully
  }

  // ---- Bad input ----

  // No check is accepted that says it spoils food, and is of a station or the whole restaurant.
  claim if succeeds { rules.can_honor_spoilage() }

  // No log is accepted whose times are missing or out of order.
  claim if succeeds {
    journal.has_needed_times(rules, log, now)
      and journal.is_in_order(log, now)
      and result.as_of == now
  }

  kitchen = Kitchen.link(rules)
  journal.check_times(rules, log, now)

  // The lemmas on harms need each entry to be no later than any that follows it.
  proof logs.ordered_log_runs_forward(log, now, log.size)
  logged = journal.resolve(kitchen, log)
  amended = withdrawals.amend(kitchen, log, logged)
  morning = replay(kitchen, amended.events, now)
  service = assess(kitchen, morning)

  spec judged = history.standing(log, amended.withdrawn)
  prove morning.now == minute and morning.agrees_with(kitchen, judged)
  proof if harms.is_good_morning(rules, log, minute) {
    safety.good_morning_is_sound(rules, log, minute)
  }

  proof safety.what_is_served_is_safe(rules, judged, minute)
  proof safety.resolved_log_keeps_food_apart(kitchen, log, logged)
  proof safety.withdrawals_clear_no_food(rules, log, amended.withdrawn, minute)

  traces = tracing.trace_faults(kitchen, morning, service)
  dishes = listings(kitchen, service, traces)

  // The list says what the verdict is made from.
  verdict = verdict_on(service.is_available)
  proof verdict_fits_the_list(service.is_available, dishes)

  Decision {
    verdict,
    as_of: now,
    exposure: if now is none { none } else { food_on_the_clock(rules, kitchen, morning) },
    dishes,
    fixes: planned_fixes(kitchen, morning),
    checks: check_results(kitchen, morning),
    unusable_food: unusable_food(kitchen, morning),
    impacts: traces.map(found => impact_of(kitchen, found)),
    backups: backups_to_use(kitchen, morning, service),
    withdrawn: amended.withdrawn,
    ignored: all_ignored(log, morning, amended),
  }
}

// With the same log, a later decision never makes a blocked dish available.
pub proof fn waiting_restores_nothing(rules: Rules, log: [Entry], sooner: Time, later: Time) {
  require sooner.minute <= later.minute
  claim if decide(rules, log, sooner) returns first {
    if decide(rules, log, later) returns second {
      every index, dish in first.dishes {
        if dish.status == :blocked { second.dishes[index].status == :blocked }
      }
    }
  }

  if decide(rules, log, sooner) returns first {
    safety.could_serve_sooner(
      rules,
      history.standing(log, first.withdrawn),
      sooner.minute,
      later.minute,
    )
  }
}
