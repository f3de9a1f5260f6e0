// Builds each part of a Decision, with the chain's names in place of the kitchen's ids.
part of opening

fn verdict_on(is_available: [Bool]) -> Verdict {
  if not is_available.has(true) { return :stay_closed }
  if is_available.has(false) { :reduced_menu } else { :open_fully }
}

fn listings(kitchen: Kitchen, service: Service, traces: [Trace]) -> List<Listing> {
  reasons = reasons_by_dish(kitchen, traces)
  List.filled_by(kitchen.dishes.size, index => Listing {
    name: kitchen.dishes[index].name,
    status: if service.is_available[index] { :available } else { :blocked },
    reasons: reasons[index],
  })
}

fn reasons_by_dish(kitchen: Kitchen, traces: [Trace]) -> List<List<Reason>> {
  var reasons = List.filled(kitchen.dishes.size, List<Reason>())
  for found in traces {
    cause = cause_of(kitchen, found.fault)
    for route in found.blocks {
      reasons[route.dish].push(Reason { cause, path: kitchen.names(route.path) })
    }
  }

  reasons
}

fn cause_of(kitchen: Kitchen, fault: Fault) -> Cause {
  match fault {
    :check(check) => :check(kitchen.checks[check].name)
    :unusable_food(food) => :unusable_food(kitchen.items[food].name)
  }
}

fn impact_of(kitchen: Kitchen, found: Trace) -> Impact {
  Impact {
    cause: cause_of(kitchen, found.fault),
    stops: kitchen.names(found.stops),
    blocks: found.blocks.map(route => kitchen.dishes[route.dish].name),
  }
}

fn backups_to_use(kitchen: Kitchen, morning: Morning, service: Service) -> List<Backup> {
  proved require morning.fits(kitchen), service.fits(kitchen)

  tracing.backups_in_use(kitchen, morning, service).map(((usual, backup)) => Backup {
    use: kitchen.items[backup].name,
    in_place_of: kitchen.items[usual].name,
  })
}

fn check_results(kitchen: Kitchen, morning: Morning) -> List<CheckResult> {
  claim every log: List<Entry> {
    if morning.agrees_with(kitchen, log) { lists_checks(result, kitchen.rules, log, morning.now) }
  }

  var results = List<CheckResult>()
  for id: CheckId, check in kitchen.checks {
    status: CheckStatus = match morning.statuses[id] {
      :skipped => :skipped
      :passed(_) => if morning.is_overdue(kitchen, id) { :expired } else { :passed }
      :failed(_, _) => :failed
      :corrected(_, _) => :awaiting_recheck
    }

    read_at = morning.statuses[id].read_at().map(minute => Time { minute })
    results.push(CheckResult {
      name: check.name,
      status,
      failed_with: morning.statuses[id].failure()?.value,
      passed_at: if status == :expired { read_at } else { none },
      good_for: if status == :expired { check.good_for } else { none },
    })
  }

  results
}

fn unusable_food(kitchen: Kitchen, morning: Morning) -> List<UnusableFood> {
  claim every log: List<Entry> {
    if morning.agrees_with(kitchen, log) {
      lists_unusable_food(result, kitchen.rules, log, morning.now)
    }
  }

  var food = List<UnusableFood>()
  for id: ItemId, item in kitchen.items {
    invariant is_unusable(morning, kitchen.restaurant) or every name: Text {
      (any listed in food { listed.ingredient == name })
        == (kitchen.find_item(name) is some(found)
          and Int(found) < Int(id)
          and is_unusable(morning, found))
    }

    ruling = morning.ruling(id) else continue
    spoiled_by: Text? = if ruling is :spoiled(check) { kitchen.checks[check].name } else { none }
    food.push(UnusableFood { ingredient: item.name, spoiled_by })
  }

  prove every log: List<Entry> {
    every name: Text {
      if morning.agrees_with(kitchen, log) {
        (any listed in food { listed.ingredient == name })
          == (kitchen.rules.is_ingredient(name)
            and history.is_unusable(kitchen.rules, name, log, morning.now))
      }
    }
  }

  food
}

fn food_on_the_clock(rules: Rules, kitchen: Kitchen, morning: Morning) -> List<Exposure> {
  proved require identical(kitchen.rules, rules)
  claim every log: List<Entry> {
    if morning.agrees_with(kitchen, log) { lists_exposure(result, rules, log, morning.now) }
  }

  rules.ingredients.filter_map(food => exposure_of(kitchen, morning, food.name))
}

fn exposure_of(kitchen: Kitchen, morning: Morning, name: Str) -> Exposure? {
  claim every log: List<Entry> {
    if morning.agrees_with(kitchen, log) {
      (result is not none) == is_on_the_clock(kitchen.rules, log, morning.now, name)
    }
  }

  claim every log: List<Entry> {
    if morning.agrees_with(kitchen, log) and result is some(food) {
      food.ingredient == name and has_its_minutes(food, kitchen.rules, log, morning.now)
    }
  }

  id = kitchen.find_item(name) else panic("each ingredient is linked")
  prove kitchen.name_of(id) == name
    and kitchen.items[id].max_exposure == kitchen.rules.max_exposure(name)
  limit = try kitchen.items[id].max_exposure
  prove every log: List<Entry> {
    if morning.agrees_with(kitchen, log) {
      is_exposed(kitchen, morning, id) == history.is_exposed(kitchen.rules, name, log)
        and minutes_of(morning, id)
          == history.minutes_exposed(kitchen.rules, name, log, morning.now)
        and is_unusable(morning, id) == history.is_unusable(kitchen.rules, name, log, morning.now)
    }
  } by {
    exposes_the_same(kitchen, id, name, morning, log)
  }

  stock = morning.stocks[id] else panic("each ingredient has a stock")
  used = stock.minutes_exposed
  is_running = morning.exposing_check(kitchen, id) is not none
  if stock.ruling is not none or (used == 0 and not is_running) { return none }
  left = limit - used
  until = Minute.of(morning.now + left).map(minute => Time { minute })
  Exposure { ingredient: name, used, left, until: if is_running { until } else { none } }
}

fn planned_fixes(kitchen: Kitchen, morning: Morning) -> List<Fix> {
  proved require morning.fits(kitchen)

  // Planning can't cost the manager the verdict.
  claim never panics
  claim terminates

  claim match result.last() {
    some(fix) => fix.verdict == :open_fully
    none => not assess(kitchen, morning).is_available.has(false)
  }

  fixes.plan(kitchen, morning).map(planned => fix_of(kitchen, planned))
}

fn fix_of(kitchen: Kitchen, planned: fixes.Planned) -> Fix {
  proved require planned.fits(kitchen)
  claim never panics

  Fix {
    steps: planned.events.map(event => step_of(kitchen, event)),
    restores: planned.restores.map(dish => kitchen.dishes[dish].name),
    verdict: verdict_on(planned.is_available),
  }
}

fn step_of(kitchen: Kitchen, event: Event) -> Step {
  proved require event.fits(kitchen), event is not :discard(_) | :nothing

  match event {
    :reading(check, _, false) => :reading(Measure { check: kitchen.checks[check].name })
    :reading(check, _, true) => :recheck(Measure { check: kitchen.checks[check].name })
    :action(check, did) => :action(Action { check: kitchen.checks[check].name, did })
    :replace(food, place) => :replace(placement(kitchen, food, place))
    :move(food, place) => :move(placement(kitchen, food, place))
    :discard(_) | :nothing => panic("no fix rules food unusable or withdraws an entry")
  }
}

fn placement(kitchen: Kitchen, food: ItemId, place: ItemId?) -> Placement {
  proved require kitchen.can_keep(food, place)

  into: Name? = if place is some(unit) { kitchen.items[unit].name } else { none }
  Placement { ingredient: kitchen.items[food].name, into }
}

fn all_ignored(log: [Entry], morning: Morning, amended: Amended) -> List<Ignored> {
  proved require withdrawals.shows_each_once(log, amended.withdrawn, amended.ignored)
  proved require every it in morning.ignored {
    log.get(it.entry - 1) is not some(:withdraw(_))
      and not history.is_withdrawn(amended.withdrawn, it.entry)
  }

  claim withdrawals.shows_each_once(log, amended.withdrawn, result)
  claim every it in amended.ignored { result.has(it) }

  (morning.ignored + amended.ignored).sorted_by(it => it.entry)
}
