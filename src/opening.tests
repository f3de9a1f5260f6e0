import ./generators { every_short_morning, many_mornings, mornings }
import ./model { Model }
import ./samples {
  action, all_but, answer, available_in, discard, fixes_in, reading, recheck, then,
}

fn decided(log: [Entry]) -> Decision { decide(samples.rules(), log, none) }

test "each verdict" {
  expect decided(then([])).verdict == :open_fully
  expect decided(then([reading("walk-in temperature", 50)])).verdict == :reduced_menu
  expect decided(then([answer("sink runs", false)])).verdict == :stay_closed
}

test "an empty log keeps the restaurant closed" { expect decided([]).verdict == :stay_closed }

test "a restaurant with nothing to serve stays closed" {
  rules = samples.rules()
  only_burgers = Rules { ..rules, dishes: rules.dishes.filter(dish => dish.name == "Burger") }
  expect decide(only_burgers, then([discard("buns")]), none).verdict == :stay_closed
}

test "each check's result is given" {
  log = all_but(["hood draws"]) + [
    answer("sign is lit", false),
    reading("hot water", 70),
    action("hot water", "relight the heater"),
  ]
  expect decided(log).checks.filter(check => check.status != :passed) == [
    CheckResult { name: "sign is lit", status: :failed, failed_with: :answer(false) },
    CheckResult { name: "hot water", status: :awaiting_recheck, failed_with: :number(70) },
    CheckResult { name: "hood draws", status: :skipped, failed_with: none },
  ]
}

test "unusable food is listed with what ruled it out" {
  expect decided(then([discard("buns"), answer("chicken is in date", false)])).unusable_food == [
    UnusableFood { ingredient: "buns", spoiled_by: none },
    UnusableFood { ingredient: "chicken", spoiled_by: "chicken is in date" },
  ]
}

test "the manager is told of each entry that didn't count" {
  log = [
    recheck("hot water", 120),
    action("hot water", "relight the heater"),
    reading("hot water", 70),
    action("hot water", "kick the heater"),
    recheck("hot water", 120),
    action("hot water", "relight the heater"),
    recheck("hot water", 120),
  ]
  expect decided(log).ignored.map(ignored => (ignored.entry, ignored.why))
    == [(1, :no_first_reading), (2, :nothing_to_correct), (4, :wrong_action), (5, :no_action_yet)]
}

fn reasons_for(dish: Str, log: [Entry]) -> List<Reason> {
  listing =
    decided(log).dishes.first_where(listing => listing.name == dish) else panic("it's listed")
  listing.reasons
}

test "a blocked dish is traced to each of its causes" {
  expect reasons_for("Side salad", then([reading("walk-in temperature", 50)])) == [
    Reason { cause: :check("walk-in temperature"), path: ["lettuce", "walk-in"] },
    Reason { cause: :unusable_food("lettuce"), path: ["lettuce"] },
  ]
  expect reasons_for("Soda", then([reading("hot water", 70)])) == [
    Reason { cause: :check("hot water"), path: ["the restaurant", "hand sink", "water heater"] },
  ]
}

test "food can be essential" {
  var rules = samples.rules()
  rules.essential.push("buns")
  decision = decide(rules, then([discard("buns")]), none)
  expect decision.verdict == :stay_closed
  reasons = Map.of(decision.dishes, dish => (dish.name, dish.reasons))
  cause = Cause.unusable_food("buns")
  expect reasons["Soda"] == [Reason { cause, path: ["the restaurant", "buns"] }]
  expect reasons["Burger"] == [Reason { cause, path: ["buns"] }]
  expect fixes_in(decision) == ["6: new buns in store"]
}

test "a failure that a backup covers goes no further" {
  decision = decided(then([reading("fryer temperature", 200)]))
  expect decision.verdict == :open_fully
  expect decision.impacts
    == [Impact { cause: :check("fryer temperature"), stops: ["fryer"], blocks: [] }]
  expect decision.backups == [Backup { use: "spare fryer", in_place_of: "fryer" }]
}

test "a failed backup shares the blame" {
  log = then([reading("fryer temperature", 200), reading("spare fryer temperature", 200)])
  expect reasons_for("Fries", log).map(reason => reason.path).sorted()
    == [["fry station", "fryer"], ["fry station", "spare fryer"]]
  expect decided(log).backups == []
}

test "a backup that no available dish needs isn't called for" {
  expect decided(then([
    reading("fryer temperature", 200),
    discard("buns"),
    discard("potatoes"),
  ])).backups == []
}

test "the decision matches a plain model" (seed: u32) {
  for model in mornings(seed) { compare_with(model) }
}

test "the decision matches a plain model on many mornings" {
  set_time_limit(480s)
  many_mornings(20_000, compare_with)
}

test "the decision matches a plain model on every short morning" {
  set_time_limit(120s)
  every_short_morning(compare_with)
}

fn compare_with(model: Model) {
  decision = decide(model.rules, model.log, model.now)
  expect available_in(decision) == model.available()
  expect decision.checks.map(check => check.status is :passed | :expired)
    == model.rules.checks.map(check => model.is_passed(check, model.log.size))
  for index, check in model.rules.checks {
    listed = decision.checks[index]
    is_expired = model.is_expired(check, model.log.size)
    expect (listed.status == :expired) == is_expired
    expect listed.passed_at == if is_expired { model.latest_pass(check) } else { none }
  }

  expect decision.unusable_food.map(food => food.ingredient).sorted()
    == model.rules.ingredients.filter(food => model.is_unusable(food)).map(food => "{food.name}")
  expect decision.checks.map(check => check.failed_with)
    == model.rules.checks.map(check => model.failed_with(check))
  for food in model.rules.ingredients {
    listed =
      decision.unusable_food.first_where(listed => listed.ingredient == food.name) else continue
    expect listed.spoiled_by == model.spoiled_by(food)
  }

  on_the_clock = model.rules.ingredients.filter_map(food => model.exposure(food))
  expect decision.exposure == if model.now is none { none } else { on_the_clock }

  var ignored = List<Ignored>()
  for at in 0..model.log.size {
    if model.why_ignored(at) is some(why) { ignored.push(Ignored { entry: at + 1, why }) }
  }

  expect decision.ignored == ignored
  for backup in decision.backups {
    expect model.backups(backup.in_place_of).has(backup.use)
    expect model.works(backup.use) and not model.works(backup.in_place_of)
  }
}

test "a limit is accepted exactly when a check could expose the food" {
  many_mornings(
    500,
    model => for index, food in model.rules.ingredients {
      var rules = copy model.rules
      rules.ingredients[index].max_exposure = 1
      if model.may_have_limit(food) {
        _ = Kitchen.link(rules)
      } else {
        expect Kitchen.link(rules) fails :never_exposed(_)
      }
    },
  )
}

test "a later decision never brings a dish back" {
  set_time_limit(120s)
  many_mornings(2000, model => {
    now = model.now else return
    menu = available_in(decide(model.rules, model.log, now))
    for wait in [1, 5, 1440] {
      later = Time { minute: min(now.minute + wait, 1439) }
      expect available_in(decide(model.rules, model.log, later)).all(dish => menu.has(dish))
    }
  })
}

test "every blocked dish has a reason, which leads through items that are out" (seed: u32) {
  for model in mornings(seed) { expect_reasons(model) }
}

fn expect_reasons(model: Model) {
  decision = decide(model.rules, model.log, model.now)
  for index, dish in decision.dishes {
    expect dish.reasons.is_empty() == (dish.status == :available)
    expect dish.reasons.map(reason => reason.cause)
      == decision.impacts.filter(impact => impact.blocks.has(dish.name)).map(impact => impact.cause)
    for reason in dish.reasons {
      needs = model.rules.dishes[index].needs.flat_map(name => [name] + model.backups(name))
      expect reason.path[0] == "the restaurant" or needs.has(reason.path[0])
      expect reason.path.all(name => name == "the restaurant" or not model.works(name))
    }
  }
}
