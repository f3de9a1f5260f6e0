// The library's entry point: turns the chain's rules and the morning's log into a decision.
import ./chain { Ingredient, Name, Rules }
import ./clock { Minute, Time }
import ./decision {
  Backup, Cause, CheckResult, CheckStatus, Decision, Exposure, Fix, Ignored, Impact, Listing,
  Measure, Reason, Step, UnusableFood, Verdict,
}
import ./fixes
import ./journal { Action, Entry, Event, Placement }
import ./kitchen { CheckId, ItemId, Kitchen }
import ./morning { Morning, exposes_the_same, is_exposed, is_unusable, minutes_of, replay }
import ./proofs/logs
import ./proofs/safety
import ./service { Fault, assess }
import ./terms/harms
import ./terms/history
import ./terms/readiness
import ./tracing { Trace }
import ./withdrawals { Amended }

part terms/opening, proofs/opening

// Fails with a RulesError or a LogError if the input makes no sense.
pub fn decide(rules: Rules, log: [Entry], now: Time?) -> Decision {
  spec minute = history.minute_of_decision(log, now)

  // Every dish is listed exactly once, and nothing else is.
  claim if succeeds {
    result.dishes.size == rules.dishes.size and every index, dish in rules.dishes {
      every at, listing in result.dishes { (listing.name == dish.name) == (at == index) }
    }
  }

  // The verdict says what the list of dishes says.
  claim if succeeds { is_verdict_on(result.verdict, result.dishes) }

  // A dish is offered exactly when the restaurant, the essentials and its own needs are in order.
  claim if succeeds {
    standing = history.standing(log, result.withdrawn)
    every index, dish in rules.dishes {
      (result.dishes[index].status == :available)
        == readiness.can_serve(rules, standing, minute, dish)
    }
  }

  // Each check's result is what the log says, and so is the list of unusable food.
  claim if succeeds {
    lists_checks(result.checks, rules, history.standing(log, result.withdrawn), minute)
  }

  claim if succeeds {
    lists_unusable_food(
      result.unusable_food,
      rules,
      history.standing(log, result.withdrawn),
      minute,
    )
  }

  // So is the food on the clock, if the decision has a time.
  claim if succeeds and now is not none {
    result.exposure is some(listed)
      and lists_exposure(listed, rules, history.standing(log, result.withdrawn), minute)
  }

  // No dish is offered on a skipped or expired critical check, or on a recheck that came before the
  // action, or on a pass or an action that was withdrawn.
  claim if succeeds {
    standing = history.standing(log, result.withdrawn)
    every index, dish in rules.dishes {
      if result.dishes[index].status == :available {
        not harms.is_unsafe(rules, standing, minute, none)
          and not harms.has_unsafe_need(rules, standing, minute, rules.essential)
          and not harms.has_unsafe_need(rules, standing, minute, dish.needs)
      }
    }
  }

  // No dish is made from food that was ruled unusable, whatever has been repaired or withdrawn
  // since.
  claim if succeeds {
    every index, dish in rules.dishes {
      every need in dish.needs {
        if harms.was_ever_lost(rules, log, result.withdrawn, minute, need) {
          result.dishes[index].status == :blocked
        }
      }
    }
  }

  // No reading, passed or failed, vouches for food for longer than its `good_for`. Neither moving
  // the food nor a backup gets around that, or around a skipped check.
  claim if succeeds {
    standing = history.standing(log, result.withdrawn)
    every index, dish in rules.dishes {
      every need in dish.needs {
        if harms.is_in_doubt(rules, standing, minute, need)
            or harms.left_too_late(rules, standing, need) {
          result.dishes[index].status == :blocked
        }
      }
    }
  }

  // No dish is made from food that was exposed for longer than its limit, whatever has been moved
  // or repaired since.
  claim if succeeds {
    standing = history.standing(log, result.withdrawn)
    every index, dish in rules.dishes {
      every need in dish.needs {
        if harms.was_overexposed(rules, standing, minute, need)
            or harms.was_left_too_long(rules, standing, minute, need) {
          result.dishes[index].status == :blocked
        }
      }
    }
  }

  // Every withdrawal shows exactly once, as made or as not counting.
  claim if succeeds {
    withdrawals.shows_each_once(log, result.withdrawn, result.ignored)
  }

  // Just the passes and actions that they name are withdrawn.
  claim if succeeds {
    withdrawals.withdraws_all_but_failures(rules, log, result.withdrawn)
  }

  // A log with no withdrawals is judged whole.
  claim if succeeds and history.has_no_withdrawal(log) {
    history.standing(log, result.withdrawn) == log
  }

  // A failed reading always stands, so the claims above count all that it spoiled and exposed.
  claim if succeeds {
    every at, entry in log {
      if history.is_failed_reading(rules, entry) {
        history.standing(log, result.withdrawn)[at] == entry
      }
    }
  }

  // No withdrawal gives back a minute of exposure.
  claim if succeeds {
    standing = history.standing(log, result.withdrawn)
    every food: Text {
      history.minutes_exposed(rules, food, standing, minute)
        >= history.minutes_exposed(rules, food, log, minute)
    }
  }

  // A failed reading needs its action and its recheck, whatever is withdrawn.
  claim if succeeds {
    every index, check in rules.checks {
      if harms.lacks_its_recheck(check, log, history.standing(log, result.withdrawn)) {
        result.checks[index].status is :failed | :awaiting_recheck
      }
    }
  }

  // No check is accepted that says it spoils food, and is of a station or the whole restaurant.
  claim if succeeds { rules.can_honor_spoilage() }

  // No log is accepted whose times are missing or out of order.
  claim if succeeds {
    journal.has_needed_times(rules, log, now)
      and journal.is_in_order(log, now)
      and result.as_of == now
  }

  // A log of just passing readings, of every check, opens fully unless a critical one has expired.
  claim if succeeds and harms.is_good_morning(rules, log, minute) { result.verdict == :open_fully }

  // Unless the menu is full already, there's a plan, and it ends with the full menu.
  claim if succeeds {
    (result.fixes.last()?.verdict else result.verdict) == :open_fully
  }

  kitchen = Kitchen.link(rules)
  journal.check_times(rules, log, now)

  // The lemmas on harms need each entry to be no later than any that follows it.
  proof logs.ordered_log_runs_forward(log, now, log.size)
  logged = journal.resolve(kitchen, log)
  amended = withdrawals.amend(kitchen, log, logged)
  morning = replay(kitchen, amended.events, now)
  service = assess(kitchen, morning)

  spec judged = history.standing(log, amended.withdrawn)
  prove history.runs_forward(judged, minute)
  prove morning.now == minute and morning.agrees_with(kitchen, judged)
  proof if harms.is_good_morning(rules, log, minute) {
    safety.good_morning_is_sound(rules, log, minute)
  }

  proof safety.what_is_served_is_safe(rules, judged, minute)
  proof safety.resolved_log_keeps_food_apart(kitchen, log, logged)
  proof safety.withdrawals_clear_no_food(rules, log, amended.withdrawn, minute)

  traces = tracing.trace_faults(kitchen, morning, service)
  reasons = reasons_by_dish(kitchen, traces)
  dishes = List.filled_by(kitchen.dishes.size, index => Listing {
    name: kitchen.dishes[index].name,
    status: if service.is_available[index] { :available } else { :blocked },
    reasons: reasons[index],
  })

  // The list says what the verdict is made from.
  verdict = verdict_on(service.is_available)
  proof verdict_fits_the_list(service.is_available, dishes)

  Decision {
    verdict,
    as_of: now,
    exposure: if now is none { none } else { food_on_the_clock(rules, kitchen, morning) },
    dishes,
    fixes: planned_fixes(kitchen, morning),
    checks: check_results(kitchen, morning),
    unusable_food: unusable_food(kitchen, morning),
    impacts: traces.map(found => Impact {
      cause: cause_of(kitchen, found.fault),
      stops: kitchen.names(found.stops),
      blocks: found.blocks.map(route => kitchen.dishes[route.dish].name),
    }),
    backups: tracing.backups_in_use(kitchen, morning, service).map(((usual, backup)) => Backup {
      use: kitchen.items[backup].name,
      in_place_of: kitchen.items[usual].name,
    }),
    withdrawn: amended.withdrawn,
    ignored: all_ignored(log, morning, amended),
  }
}

// With the same log, a later decision never makes a blocked dish available.
pub proof fn waiting_restores_nothing(rules: Rules, log: [Entry], sooner: Time, later: Time) {
  require sooner.minute <= later.minute
  claim if decide(rules, log, sooner) returns first {
    if decide(rules, log, later) returns second {
      every index, dish in first.dishes {
        if dish.status == :blocked { second.dishes[index].status == :blocked }
      }
    }
  }

  if decide(rules, log, sooner) returns first {
    safety.could_serve_sooner(
      rules,
      history.standing(log, first.withdrawn),
      sooner.minute,
      later.minute,
    )
  }
}

fn all_ignored(log: [Entry], morning: Morning, amended: Amended) -> List<Ignored> {
  proved require withdrawals.shows_each_once(log, amended.withdrawn, amended.ignored)
  proved require every it in morning.ignored {
    log.get(it.entry - 1) is not some(:withdraw(_))
      and not history.is_withdrawn(amended.withdrawn, it.entry)
  }

  claim withdrawals.shows_each_once(log, amended.withdrawn, result)
  claim every it in amended.ignored { result.has(it) }

  (morning.ignored + amended.ignored).sorted_by(it => it.entry)
}

fn verdict_on(is_available: [Bool]) -> Verdict {
  if not is_available.has(true) { return :stay_closed }
  if is_available.has(false) { :reduced_menu } else { :open_fully }
}

fn check_results(kitchen: Kitchen, morning: Morning) -> List<CheckResult> {
  claim every log: List<Entry> {
    if morning.agrees_with(kitchen, log) { lists_checks(result, kitchen.rules, log, morning.now) }
  }

  var results = List<CheckResult>()
  for id: CheckId, check in kitchen.checks {
    status: CheckStatus = match morning.statuses[id] {
      :skipped => :skipped
      :passed(_) => if morning.is_overdue(kitchen, id) { :expired } else { :passed }
      :failed(_, _) => :failed
      :corrected(_, _) => :awaiting_recheck
    }

    read_at = morning.statuses[id].read_at().map(minute => Time { minute })
    results.push(CheckResult {
      name: check.name,
      status,
      failed_with: morning.statuses[id].failure()?.value,
      passed_at: if status == :expired { read_at } else { none },
      good_for: if status == :expired { check.good_for } else { none },
    })
  }

  results
}

fn unusable_food(kitchen: Kitchen, morning: Morning) -> List<UnusableFood> {
  claim every log: List<Entry> {
    if morning.agrees_with(kitchen, log) {
      lists_unusable_food(result, kitchen.rules, log, morning.now)
    }
  }

  var food = List<UnusableFood>()
  for id: ItemId, item in kitchen.items {
    invariant is_unusable(morning, kitchen.restaurant) or every name: Text {
      (any listed in food { listed.ingredient == name })
        == (kitchen.find_item(name) is some(found)
          and Int(found) < Int(id)
          and is_unusable(morning, found))
    }

    ruling = morning.ruling(id) else continue
    spoiled_by: Text? = if ruling is :spoiled(check) { kitchen.checks[check].name } else { none }
    food.push(UnusableFood { ingredient: item.name, spoiled_by })
  }

  prove every log: List<Entry> {
    every name: Text {
      if morning.agrees_with(kitchen, log) {
        (any listed in food { listed.ingredient == name })
          == (kitchen.rules.is_ingredient(name)
            and history.is_unusable(kitchen.rules, name, log, morning.now))
      }
    }
  }

  food
}

fn food_on_the_clock(rules: Rules, kitchen: Kitchen, morning: Morning) -> List<Exposure> {
  proved require identical(kitchen.rules, rules)
  claim every log: List<Entry> {
    if morning.agrees_with(kitchen, log) { lists_exposure(result, rules, log, morning.now) }
  }

  rules.ingredients.filter_map(food => exposure_of(kitchen, morning, food.name))
}

fn exposure_of(kitchen: Kitchen, morning: Morning, name: Str) -> Exposure? {
  claim every log: List<Entry> {
    if morning.agrees_with(kitchen, log) {
      (result is not none) == is_on_the_clock(kitchen.rules, log, morning.now, name)
    }
  }

  claim every log: List<Entry> {
    if morning.agrees_with(kitchen, log) and result is some(food) {
      food.ingredient == name and has_its_minutes(food, kitchen.rules, log, morning.now)
    }
  }

  id = kitchen.find_item(name) else panic("each ingredient is linked")
  prove kitchen.name_of(id) == name
    and kitchen.items[id].max_exposure == kitchen.rules.max_exposure(name)
  limit = try kitchen.items[id].max_exposure
  prove every log: List<Entry> {
    if morning.agrees_with(kitchen, log) {
      is_exposed(kitchen, morning, id) == history.is_exposed(kitchen.rules, name, log)
        and minutes_of(morning, id)
          == history.minutes_exposed(kitchen.rules, name, log, morning.now)
        and is_unusable(morning, id) == history.is_unusable(kitchen.rules, name, log, morning.now)
    }
  } by {
    exposes_the_same(kitchen, id, name, morning, log)
  }

  stock = morning.stocks[id] else panic("each ingredient has a stock")
  used = stock.minutes_exposed
  is_running = morning.exposing_check(kitchen, id) is not none
  if stock.ruling is not none or (used == 0 and not is_running) { return none }
  left = limit - used
  until = Minute.of(morning.now + left).map(minute => Time { minute })
  Exposure { ingredient: name, used, left, until: if is_running { until } else { none } }
}

fn cause_of(kitchen: Kitchen, fault: Fault) -> Cause {
  match fault {
    :check(check) => :check(kitchen.checks[check].name)
    :unusable_food(food) => :unusable_food(kitchen.items[food].name)
  }
}

fn reasons_by_dish(kitchen: Kitchen, traces: [Trace]) -> List<List<Reason>> {
  var reasons = List.filled(kitchen.dishes.size, List<Reason>())
  for found in traces {
    cause = cause_of(kitchen, found.fault)
    for route in found.blocks {
      reasons[route.dish].push(Reason { cause, path: kitchen.names(route.path) })
    }
  }

  reasons
}

fn planned_fixes(kitchen: Kitchen, morning: Morning) -> List<Fix> {
  proved require morning.fits(kitchen)

  // Planning can't cost the manager the verdict.
  claim never panics
  claim terminates

  claim match result.last() {
    some(fix) => fix.verdict == :open_fully
    none => not assess(kitchen, morning).is_available.has(false)
  }

  fixes.plan(kitchen, morning).map(planned => fix_of(kitchen, planned))
}

fn fix_of(kitchen: Kitchen, planned: fixes.Planned) -> Fix {
  proved require planned.fits(kitchen)
  claim never panics

  Fix {
    steps: planned.events.map(event => step_of(kitchen, event)),
    restores: planned.restores.map(dish => kitchen.dishes[dish].name),
    verdict: verdict_on(planned.is_available),
  }
}

fn step_of(kitchen: Kitchen, event: Event) -> Step {
  proved require event.fits(kitchen), event is not :discard(_) | :nothing

  match event {
    :reading(check, _, false) => :reading(Measure { check: kitchen.checks[check].name })
    :reading(check, _, true) => :recheck(Measure { check: kitchen.checks[check].name })
    :action(check, did) => :action(Action { check: kitchen.checks[check].name, did })
    :replace(food, place) => :replace(placement(kitchen, food, place))
    :move(food, place) => :move(placement(kitchen, food, place))
    :discard(_) | :nothing => panic("no fix rules food unusable or withdraws an entry")
  }
}

fn placement(kitchen: Kitchen, food: ItemId, place: ItemId?) -> Placement {
  proved require kitchen.can_keep(food, place)

  into: Name? = if place is some(unit) { kitchen.items[unit].name } else { none }
  Placement { ingredient: kitchen.items[food].name, into }
}
