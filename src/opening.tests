import ./samples { action, all_but, answer, discard, reading, recheck, then }

fn decided(log: [Entry]) -> Decision { decide(samples.rules(), log) }

test "each verdict" {
  expect decided(then([])).verdict == :open_fully
  expect decided(then([reading("walk-in temperature", 50)])).verdict == :reduced_menu
  expect decided(then([answer("sink runs", false)])).verdict == :stay_closed
}

test "an empty log keeps the restaurant closed" { expect decided([]).verdict == :stay_closed }

test "a restaurant with nothing to serve stays closed" {
  rules = samples.rules()
  only_burgers = Rules { ..rules, dishes: rules.dishes.filter(dish => dish.name == "Burger") }
  expect decide(only_burgers, then([discard("buns")])).verdict == :stay_closed
}

test "each check's result is given" {
  log = all_but(["hood draws"]) + [
    answer("sign is lit", false),
    reading("hot water", 70),
    action("hot water", "relight the heater"),
  ]
  expect decided(log).checks.filter(check => check.status != :passed) == [
    CheckResult { name: "sign is lit", status: :failed, failed_with: :answer(false) },
    CheckResult { name: "hot water", status: :awaiting_recheck, failed_with: :number(70) },
    CheckResult { name: "hood draws", status: :skipped, failed_with: none },
  ]
}

test "unusable food is listed with what ruled it out" {
  expect decided(then([discard("buns"), answer("chicken is in date", false)])).unusable_food == [
    UnusableFood { ingredient: "buns", spoiled_by: none },
    UnusableFood { ingredient: "chicken", spoiled_by: "chicken is in date" },
  ]
}

test "the manager is told of each entry that didn't count" {
  log = [
    recheck("hot water", 120),
    action("hot water", "relight the heater"),
    reading("hot water", 70),
    action("hot water", "kick the heater"),
    recheck("hot water", 120),
    action("hot water", "relight the heater"),
    recheck("hot water", 120),
  ]
  expect decided(log).ignored.map(ignored => (ignored.entry, ignored.why))
    == [(1, :no_first_reading), (2, :nothing_to_correct), (4, :wrong_action), (5, :no_action_yet)]
}
