// The library's entry point: turns the chain's rules and the morning's log into a decision.
import ./chain { Name, Rules }
import ./decision {
  Backup, Cause, CheckResult, CheckStatus, Decision, Fix, Measure, Step, Impact, Listing, Reason,
  UnusableFood, Verdict,
}
import ./fixes
import ./journal { Action, Entry, Event, Placement }
import ./kitchen { CheckId, ItemId, Kitchen }
import ./morning { Morning, replay }
import ./readiness
import ./service { Fault, assess }
import ./tracing { Trace }

// Fails with a RulesError or a LogError if the input makes no sense.
pub fn decide(rules: Rules, log: [Entry]) -> Decision {
  // Every dish is listed exactly once, and nothing else is.
  claim if succeeds {
    result.dishes.size == rules.dishes.size and every index, dish in rules.dishes {
      every at, listing in result.dishes { (listing.name == dish.name) == (at == index) }
    }
  }

  // The verdict says what the list of dishes says.
  claim if succeeds {
    (result.verdict == :open_fully) == result.dishes.all(dish => dish.status == :available)
      and (result.verdict == :stay_closed) == result.dishes.all(dish => dish.status == :blocked)
  }

  // A dish is offered exactly when the restaurant, the essentials and its own needs are in order.
  claim if succeeds {
    every index, dish in rules.dishes {
      (result.dishes[index].status == :available) == readiness.can_serve(rules, log, dish)
    }
  }

  kitchen = Kitchen.link(rules)
  morning = replay(kitchen, journal.resolve(kitchen, log))
  service = assess(kitchen, morning)
  traces = tracing.trace_faults(kitchen, morning, service)
  reasons = reasons_by_dish(kitchen, traces)
  dishes = List.filled_by(kitchen.dishes.size, index => Listing {
    name: kitchen.dishes[index].name,
    status: if service.is_available[index] { :available } else { :blocked },
    reasons: reasons[index],
  })

  Decision {
    verdict: verdict_on(service.is_available),
    dishes,
    fixes: fixes.plan(kitchen, morning).map(planned => Fix {
      steps: planned.events.map(event => step_of(kitchen, event)),
      restores: planned.restores.map(dish => kitchen.dishes[dish].name),
      verdict: verdict_on(planned.is_available),
    }),
    checks: check_results(kitchen, morning),
    unusable_food: unusable_food(kitchen, morning),
    impacts: traces.map(found => Impact {
      cause: cause_of(kitchen, found.fault),
      stops: kitchen.names(found.stops),
      blocks: found.blocks.map(route => kitchen.dishes[route.dish].name),
    }),
    backups: tracing.backups_in_use(kitchen, morning, service).map(((usual, backup)) => Backup {
      use: kitchen.items[backup].name,
      in_place_of: kitchen.items[usual].name,
    }),
    ignored: morning.ignored,
  }
}

fn verdict_on(is_available: [Bool]) -> Verdict {
  if not is_available.has(true) { return :stay_closed }
  if is_available.has(false) { :reduced_menu } else { :open_fully }
}

fn check_results(kitchen: Kitchen, morning: Morning) -> List<CheckResult> {
  var results = List<CheckResult>()
  for id: CheckId, check in kitchen.checks {
    status: CheckStatus = match morning.statuses[id] {
      :passed => :passed
      :skipped => :skipped
      :failed(_) => :failed
      :corrected(_) => :awaiting_recheck
    }

    results.push(CheckResult {
      name: check.name,
      status,
      failed_with: morning.statuses[id].failure()?.value,
    })
  }

  results
}

fn unusable_food(kitchen: Kitchen, morning: Morning) -> List<UnusableFood> {
  var food = List<UnusableFood>()
  for id: ItemId, item in kitchen.items {
    ruling = morning.ruling(id) else continue
    spoiled_by: Text? = if ruling is :spoiled(check) { kitchen.checks[check].name } else { none }
    food.push(UnusableFood { ingredient: item.name, spoiled_by })
  }

  food
}

fn cause_of(kitchen: Kitchen, fault: Fault) -> Cause {
  match fault {
    :check(check) => :check(kitchen.checks[check].name)
    :unusable_food(food) => :unusable_food(kitchen.items[food].name)
  }
}

fn reasons_by_dish(kitchen: Kitchen, traces: [Trace]) -> List<List<Reason>> {
  var reasons = List.filled(kitchen.dishes.size, List<Reason>())
  for found in traces {
    cause = cause_of(kitchen, found.fault)
    for route in found.blocks {
      reasons[route.dish].push(Reason { cause, path: kitchen.names(route.path) })
    }
  }

  reasons
}

fn step_of(kitchen: Kitchen, event: Event) -> Step {
  match event {
    :reading(check, _, false) => :reading(Measure { check: kitchen.checks[check].name })
    :reading(check, _, true) => :recheck(Measure { check: kitchen.checks[check].name })
    :action(check, did) => :action(Action { check: kitchen.checks[check].name, did })
    :replace(food, place) => :replace(placement(kitchen, food, place))
    :move(food, place) => :move(placement(kitchen, food, place))
    :discard(_) => panic("no fix rules food unusable")
  }
}

fn placement(kitchen: Kitchen, food: ItemId, place: ItemId?) -> Placement {
  into: Name? = if place is some(unit) { kitchen.items[unit].name } else { none }
  Placement { ingredient: kitchen.items[food].name, into }
}
