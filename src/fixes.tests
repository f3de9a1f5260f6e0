// Examples of fixes. The checks on random plans are in plans.tests.
import ./chain { Check, Dish, Equipment, Ingredient, Rules }
import ./decision { Measure, Step }
import ./journal { Entry }
import ./opening
import ./samples {
  action, all_but, answer, at, boards, discard, fryer, hot_water, in_date, move, planned_for,
  reach_in, reading, recheck, reset, spare, then, timed_rules, walk_in, with_need,
}

fn planned(log: [Entry]) -> List<Text> { planned_for(samples.rules(), log) }

test "a full menu needs no fixes, even if a backup is in use" {
  expect planned(then([reading(fryer, 200)])) == []
}

test "the fix that restores the most comes first" {
  expect planned(then([discard("potatoes"), discard("lettuce")]))
    == ["2: new lettuce in walk-in", "1: new potatoes in freezer"]
}

test "a repair comes with replacing the food that spoiled" {
  expect planned(then([reading("freezer temperature", 40)])) == [
    "2: defrost the coil, recheck freezer temperature, new patties in freezer, new potatoes in freezer",
  ]
}

test "work that's already done isn't asked for again" {
  corrected = then([reading(hot_water, 70), action(hot_water, "relight the heater")])
  expect planned(corrected) == ["6: recheck hot water"]
  repaired = then([reading(walk_in, 50), action(walk_in, reset), recheck(walk_in, 38)])
  expect planned(repaired)
    == ["3: new chicken in walk-in, read chicken is in date, new lettuce in walk-in"]
}

test "problems are solved together when neither helps alone" {
  expect planned(all_but([hot_water, "sink runs"])) == ["6: read hot water, read sink runs"]
}

test "a failed check and the food that it spoiled count as one problem" {
  var dishes = List.filled_by(3, n => Dish { name: "Burger {n}", needs: ["patties", "buns"] })
  dishes.push(Dish { name: "Salad", needs: ["lettuce"] })
  log = then([reading("freezer temperature", 40), discard("buns"), discard("lettuce")])

  // Three dishes for two problems beats one for one, which three for three wouldn't.
  decision = opening.decide(Rules { ..samples.rules(), dishes }, log, none)
  expect decision.fixes.map(fix => fix.restores.size) == [3, 1]
}

test "of a unit and its backup, only one needs fixing" {
  expect planned(all_but([spare, fryer])) == ["2: read fryer temperature"]
}

test "a unit isn't repaired when the same fix brings its backup back" {
  dishes: List<Dish> = [Dish { name: "Platter", needs: ["fryer", "spare fryer", "buns"] }]
  cold: List<Entry> = [reading(fryer, 200), reading(spare, 200)]
  expect planned_for(Rules { ..samples.rules(), dishes }, then(cold + [discard("buns")]))
    == ["1: reset the thermostat, recheck spare fryer temperature, new buns in store"]
}

test "a unit isn't repaired when reading its backup would do, in a fix with other steps" {
  (skipped, restores) = each<(Str, List<Text>)>(
    (in_date, ["Chicken sandwich", "Chicken salad", "Fries"]),
    ("freezer temperature", ["Burger", "Chicken sandwich", "Fries"]),
  )
  log = (all_but([fryer, spare, skipped]) + [reading(fryer, 300)]).map(entry => at("05:00", entry))
  decision = opening.decide(timed_rules(), log, samples.time("06:00"))
  expect decision.fixes.map(fix => fix.restores) == [restores]
  expect Set.of(decision.fixes[0].steps)
    == Set.of([spare, skipped].map(check => Step.reading(Measure { check })))
}

test "that holds however many checks the backup has, and whether they're skipped or expired" {
  var rules = samples.rules()
  rules.checks.push(Check {
    name: "oil is clean",
    of: "spare fryer",
    action: "drain",
    good_for: 30,
  })

  rules.checks.push(Check { name: "basket", of: "spare fryer", level: :standard, action: "mend" })
  log = all_but([spare]) + [answer("oil is clean", true), reading(fryer, 300)]
  decision = opening.decide(rules, log.map(entry => at("05:00", entry)), samples.time("06:00"))
  expect samples.fixes_in(decision) == ["2: read {spare}, read oil is clean"]
}

test "the usual unit is read, where its backup has failed" {
  log = all_but([fryer, spare, in_date]) + [reading(spare, 300)]
  expect planned(log) == ["3: read {fryer}, read {in_date}"]
  expect opening.decide(samples.rules(), log, none).fixes[0].restores
    == ["Chicken sandwich", "Chicken salad", "Fries"]
}

test "a repair stays if avoiding it takes readings of two units" {
  var rules = with_need(samples.rules(), "spare fryer", "gas line")
  rules.equipment.push(Equipment { name: "gas line" })
  rules.checks.push(Check { name: "gas is on", of: "gas line", action: "open the valve" })
  (gas, fix) = each<(List<Entry>, Text)>(
    ([], "2: reset the thermostat, recheck {fryer}"),
    ([answer("gas is on", true)], "2: read {spare}"),
  )
  decision = opening.decide(rules, all_but([fryer, spare]) + [reading(fryer, 300)] + gas, none)
  expect samples.fixes_in(decision) == [fix]
  expect decision.fixes[0].restores == ["Chicken sandwich", "Fries"]
}

test "a unit is repaired if its backup has failed too" {
  var rules = samples.rules()
  rules.checks.push(Check { name: "basket", of: "spare fryer", action: "mend" })
  expect planned_for(rules, all_but([spare]) + [answer("basket", false), reading(fryer, 300)])
    == ["2: reset the thermostat, recheck {fryer}"]
}

test "food is rechecked after it's replaced" {
  expect planned(then([answer(in_date, false)]))
    == ["2: throw out the batch, new chicken in walk-in, recheck chicken is in date"]
}

test "food that has left a broken unit doesn't wait for its repair" {
  moved = then([reading(walk_in, 50), move("lettuce", "reach-in"), move("chicken", "reach-in")])
  expect planned(moved)
    == ["3: new chicken in reach-in, read chicken is in date, new lettuce in reach-in"]
}

test "usable food is moved to a backup, and unusable food is replaced there" {
  expect planned(then([reading(walk_in, 43)]))
    == ["3: move chicken to reach-in, move lettuce to reach-in"]
  expect planned(then([reading(walk_in, 50)]))
    == ["3: new chicken in reach-in, read chicken is in date, new lettuce in reach-in"]
}

test "backup storage is suggested for a dish that has another problem too" {
  rules = samples.rules()
  only_salad = Rules { ..rules, dishes: rules.dishes.filter(dish => dish.name == "Side salad") }
  expect planned_for(only_salad, then([reading(walk_in, 43), answer(boards, false)])) == [
    "1: sanitize the boards, recheck boards are clean, move chicken to reach-in, move lettuce to reach-in",
  ]
}

test "backup storage is suggested even if a later dish needs the repair" {
  var rules = samples.rules()
  rules.equipment.push(Equipment { name: "chiller", needs: ["hood"], backups: ["walk-in"] })
  rules.dishes = List.filled_by(3, n => Dish { name: "Salad {n}", needs: ["lettuce", "buns"] })
  rules.dishes.push(Dish { name: "Platter", needs: ["chiller", "chicken"] })
  log = then([
    reading(walk_in, 43),
    answer("hood draws", false),
    discard("buns"),
    discard("chicken"),
  ])
  first = planned_for(rules, log)[0]
  expect first.starts_with("3: new buns") and first.ends_with("move lettuce to reach-in")
}

test "food isn't sent to a backup that nobody checked" {
  expect planned(all_but([reach_in]) + [reading(walk_in, 43)])
    == ["3: reset the compressor, recheck walk-in temperature"]
}

test "moving food is no answer to a skipped check" {
  expect planned(all_but([walk_in])) == ["3: read walk-in temperature"]
}

test "usable food isn't thrown out to get around skipped checks" {
  var rules = samples.rules()
  rules.checks.push(Check { name: "door seals", of: "reach-in", action: "fit a seal" })
  expect planned_for(rules, all_but([reach_in]) + [move("lettuce", "reach-in")])
    == ["2: read reach-in temperature, read door seals"]
}

test "food goes home when its backup fails" {
  expect planned(then([move("lettuce", "reach-in"), reading(reach_in, 43)]))
    == ["2: move lettuce to walk-in"]
}

test "fresh stock isn't put into a unit that's out" {
  log = then([reading(walk_in, 50), move("chicken", "reach-in"), reading(reach_in, 44)])
  expect planned(log) == [
    "1: reset the compressor, recheck walk-in temperature, new lettuce in walk-in",
    "2: new chicken in walk-in, read chicken is in date",
  ]
}

test "a batch is thrown out before it's replaced, and not after" {
  dishes: List<Dish> = [
    Dish { name: "Salad", needs: ["lettuce"] },
    Dish { name: "Wings", needs: ["chicken"] },
  ]
  log = then([reading(walk_in, 50), answer(in_date, false)])
  fixes = planned_for(Rules { ..samples.rules(), dishes }, log)
  expect fixes[0] == "1: new lettuce in reach-in"
  expect fixes[1].contains("throw out the batch, new chicken")
}

test "food isn't checked once the fix does without replacing it" {
  rules = Rules {
    equipment: [
      Equipment { name: "freezer", backups: ["cooler"] },
      Equipment { name: "cooler" },
      Equipment { name: "ice well", needs: ["ice"], backups: ["cooler"] },
    ],
    ingredients: [
      Ingredient { name: "ice", stored_in: "freezer" },
      Ingredient { name: "oysters", stored_in: "ice well" },
    ],
    dishes: [Dish { name: "Platter", needs: ["oysters"] }],
    checks: [
      Check { name: "clean", of: "ice", action: "melt" },
      Check { name: "frozen", of: "freezer", action: "defrost" },
      Check { name: "alive", of: "oysters", action: "return" },
      Check { name: "clear", of: "ice", action: "melt" },
    ],
  }

  expect planned_for(rules, [discard("ice"), answer("clear", false)])
    == ["1: move oysters to cooler, read alive"]
}

fn grill_and_chicken() -> Rules {
  Rules {
    equipment: [
      Equipment { name: "grill" },
      Equipment { name: "walk-in", backups: ["reach-in"] },
      Equipment { name: "reach-in" },
    ],
    ingredients: [Ingredient { name: "chicken", stored_in: "walk-in" }],
    dishes: [
      Dish { name: "Burger", needs: ["grill"] },
      Dish { name: "Salad", needs: ["chicken"] },
      Dish { name: "Wrap", needs: ["chicken"] },
    ],
    checks: [
      Check { name: "lights", of: "grill", action: "relight it" },
      Check { name: "seals", of: "walk-in", action: "fit a seal", spoils_food: :never_spoils },
      Check { name: "in date", of: "chicken", action: "throw it out" },
    ],
  }
}

test "a move and a reading for two dishes come before a repair for one" {
  expect planned_for(grill_and_chicken(), [answer("lights", false), answer("seals", false)])
    == ["2: move chicken to reach-in, read in date", "1: relight it, recheck lights"]
}

test "a move is one problem, however many repairs it saves" {
  var rules = grill_and_chicken()
  rules.dishes.push(Dish { name: "Wings", needs: ["chicken"] })
  rules.checks.push(Check {
    name: "hinges",
    of: "walk-in",
    action: "oil",
    spoils_food: :never_spoils,
  })

  expect planned_for(rules, ["lights", "seals", "hinges"].map(check => answer(check, false)))
    == ["3: move chicken to reach-in, read in date", "1: relight it, recheck lights"]
}

test "a repair that a fix does without isn't counted against it" {
  var dishes =
    List.filled_by(3, n => Dish { name: "Platter {n}", needs: ["fryer", "spare fryer", "buns"] })
  dishes.push(Dish { name: "Salad", needs: ["lettuce"] })
  log = then([reading(fryer, 200), reading(spare, 200), discard("buns"), discard("lettuce")])
  expect planned_for(Rules { ..samples.rules(), dishes }, log)
    == ["3: reset the thermostat, recheck {spare}, new buns in store", "1: new lettuce in walk-in"]
}

test "food that one check spoiled is one problem, wherever it is and wherever it's replaced" {
  log = then([reading(walk_in, 50), move("lettuce", "reach-in"), reading("grill temperature", 0)])
  var rules = samples.rules()
  rules.dishes[2].needs = ["chicken", "lettuce"]
  rules.dishes.push(Dish { name: "Toast", needs: ["grill"] })
  expect planned_for(rules, log) == [
    "3: new chicken in reach-in, read chicken is in date, new lettuce in reach-in",
    "2: relight the grill, recheck grill temperature",
  ]
}

test "each reading that stands in for a repair counts as a problem" {
  var rules = samples.rules()
  for name in ["oil", "basket"] {
    rules.checks.push(Check { name, of: "spare fryer", action: "mend" })
  }

  rules.dishes.retain(dish => dish.name is not "Chicken salad")
  expect planned_for(
    rules,
    all_but([spare]) + [reading(fryer, 300), reading("grill temperature", 0)],
  ) == ["1: relight the grill, recheck grill temperature", "2: read {spare}, read oil, read basket"]
}
