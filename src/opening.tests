import ./samples { answer, reading, then }

fn decided(log: [Entry]) -> Decision { decide(samples.rules(), log) }

test "each verdict" {
  expect decided(then([])).verdict == :open_fully
  expect decided(then([reading("walk-in temperature", 50)])).verdict == :reduced_menu
  expect decided(then([answer("sink runs", false)])).verdict == :stay_closed
}

test "an empty log keeps the restaurant closed" { expect decided([]).verdict == :stay_closed }

test "a restaurant with nothing to serve stays closed" {
  rules = samples.rules()
  only_burgers = Rules { ..rules, dishes: rules.dishes.filter(dish => dish.name == "Burger") }
  expect decide(only_burgers, then([samples.discard("buns")])).verdict == :stay_closed
}
