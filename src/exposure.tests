// Food that may only be exposed for some minutes.
import json
import ./chain { Check, Rules }
import ./checks { Range }
import ./decision { Decision }
import ./journal { Entry }
import ./kitchen { RulesError }
import ./opening
import ./report
import ./samples {
  action, at, available_in, decided_at, discard, fixes_in, hours, mended_walk_in, move, reach_in,
  reading, recheck, reset, restock, time, timed_rules, unusable_in, walk_in, warm_walk_in,
  with_mains, with_max_exposure, with_spoilage, without_chicken, without_walk_in,
}

const probe = "chicken temperature"

fn rules() -> Rules {
  with_max_exposure(with_max_exposure(samples.rules(), "chicken", 120), "lettuce", 240)
}

fn with_probe() -> Rules {
  var changed = rules()
  changed.checks.push(Check {
    name: probe,
    of: "chicken",
    range: Range { max: 41 },
    action: "ice it",
    spoils_food: :outside(Range { max: 45 }),
  })

  changed
}

fn power_cut() -> Entry { at("06:00", reading(hours, 1)) }

fn on_the_clock(decision: Decision) -> List<Text> {
  listed = decision.exposure else panic("the decision has a time")
  listed.map(food => {
    until = if food.until is some(time) { " until {time}" } else { "" }
    "{food.ingredient} {food.used}/{food.left}{until}"
  })
}

test "food is usable up to its limit, and not a minute longer" {
  in_time = decided_at("08:00", rules(), [warm_walk_in()])
  expect available_in(in_time) == without_walk_in and unusable_in(in_time) == []
  expect on_the_clock(in_time) == ["chicken 120/0 until 08:00", "lettuce 120/120 until 10:00"]
  expect fixes_in(in_time) == ["3: move chicken to reach-in, move lettuce to reach-in"]

  late = decided_at("08:01", rules(), [warm_walk_in()])
  expect unusable_in(late) == ["chicken: {walk_in}"]
  expect on_the_clock(late) == ["lettuce 121/119 until 10:00"]
  expect fixes_in(late)
    == ["3: new chicken in reach-in, read chicken is in date, move lettuce to reach-in"]
}

test "a repair stops the clock, and doesn't turn it back" {
  in_time = decided_at("11:00", rules(), mended_walk_in("08:00"))
  expect in_time.verdict == :open_fully
  expect on_the_clock(in_time) == ["chicken 120/0", "lettuce 120/120"]

  late = decided_at("11:00", rules(), mended_walk_in("08:01"))
  expect unusable_in(late) == ["chicken: {walk_in}"] and available_in(late) == without_chicken
}

test "a recheck with no action doesn't stop the clock" {
  expect unusable_in(decided_at("11:00", rules(), [
    warm_walk_in(),
    at("06:30", recheck(walk_in, 40)),
  ])) == ["chicken: {walk_in}", "lettuce: {walk_in}"]
}

test "a unit that's too cold exposes nothing" {
  cold = decided_at("11:00", rules(), [at("06:00", reading(walk_in, 32))])
  expect available_in(cold) == without_walk_in and unusable_in(cold) == []
  expect on_the_clock(cold) == []
}

test "minutes add up across units, until the stock is replaced" {
  warm_too = at("08:00", reading(reach_in, 43))
  moved = [warm_walk_in(), at("07:10", move("chicken", "reach-in")), warm_too]
  expect unusable_in(decided_at("08:50", rules(), moved)) == []
  expect on_the_clock(decided_at("08:50", rules(), moved))
    == ["chicken 120/0 until 08:50", "lettuce 170/70 until 10:00"]
  expect unusable_in(decided_at("08:51", rules(), moved)) == ["chicken: {reach_in}"]

  fresh = decided_at("08:51", rules(), [
    warm_walk_in(),
    at("07:10", restock("chicken", "reach-in")),
    warm_too,
  ])
  expect unusable_in(fresh) == []
  expect on_the_clock(fresh)[0] == "chicken 51/69 until 10:00"
}

test "a power cut exposes food, though the generator keeps its storage in service" {
  powered = with_mains(rules(), ["walk-in", "reach-in"])
  early = decided_at("07:00", powered, [power_cut()])
  expect early.verdict == :open_fully
  expect on_the_clock(early) == ["chicken 60/60 until 08:00", "lettuce 60/180 until 10:00"]

  late = decided_at("08:30", powered, [power_cut()])
  expect unusable_in(late) == ["chicken: {hours}"] and available_in(late) == without_chicken
}

test "a minute counts once, and the first check that's exposing food then rules it out" {
  powered = with_mains(rules(), ["walk-in", "reach-in"])
  both = decided_at("08:30", powered, [power_cut(), at("06:30", reading(walk_in, 44))])
  expect unusable_in(both) == ["chicken: {walk_in}"]
  expect on_the_clock(both) == ["lettuce 150/90 until 10:00"]

  afterward = decided_at("08:30", powered, [power_cut(), at("08:01", reading(walk_in, 44))])
  expect unusable_in(afterward) == ["chicken: {hours}"]
}

test "a check of food exposes the stock that was read, wherever it goes" {
  read = at("06:00", reading(probe, 43))
  moved = decided_at("09:00", with_probe(), [read, at("06:30", move("chicken", "reach-in"))])
  expect unusable_in(moved) == ["chicken: {probe}"]

  fresh = decided_at("09:00", with_probe(), [read, at("06:30", restock("chicken", "reach-in"))])
  expect unusable_in(fresh) == [] and available_in(fresh) == without_chicken
  expect on_the_clock(fresh) == []
  expect fresh.checks.last()?.status == :failed
}

test "food that's held hot runs on the clock too" {
  kept_hot = json.decode_strict<Rules>(`
    {"equipment": [{"name": "warmer"}],
     "ingredients": [{"name": "soup", "stored_in": "warmer", "max_exposure": 60}],
     "dishes": [{"name": "Soup", "needs": ["soup"]}, {"name": "Bread", "needs": []}],
     "checks": [{"name": "hot", "of": "warmer", "range": {"min": 135}, "action": "turn it up",
       "spoils_food": {"outside": {"min": 120}}}]}
    `)
  log = [at("06:00", reading("hot", 130))]

  in_time = opening.decide(kept_hot, log, time("07:00"))
  expect available_in(in_time) == ["Bread"] and unusable_in(in_time) == []
  expect on_the_clock(in_time) == ["soup 60/0 until 07:00"]
  expect fixes_in(in_time) == ["1: turn it up, recheck hot"]

  late = opening.decide(kept_hot, log, time("07:01"))
  expect unusable_in(late) == ["soup: hot"]
  expect fixes_in(late) == ["1: turn it up, recheck hot, new soup in warmer"]
}

test "a limit that has run out acts before an entry of the same minute" {
  (when, line) =
    each(("08:00", "chicken: discarded"), ("08:01", `chicken: ruled out by "walk-in temperature"`))
  decision = decided_at("08:01", timed_rules(), [warm_walk_in(), at(when, discard("chicken"))])
  expect report.write(timed_rules(), decision).contains("\nUnusable food\n  {line}\n")
}

test "a spoiling reading still acts at once" {
  expect unusable_in(decided_at("06:00", rules(), [at("06:00", reading(walk_in, 46))]))
    == ["chicken: {walk_in}", "lettuce: {walk_in}"]
}

test "a limit needs a check that could expose the food, and one of a backup won't do" {
  unwatched = with_spoilage(rules(), walk_in, :on_failure)
  expect decided_at("06:00", unwatched, []) fails RulesError.never_exposed("chicken")

  by_mains = with_spoilage(with_mains(rules(), ["walk-in"]), walk_in, :on_failure)
  expect decided_at("06:00", by_mains, []).verdict == :open_fully

  by_probe = with_spoilage(with_probe(), walk_in, :on_failure)
  expect decided_at("06:00", by_probe, []) fails RulesError.never_exposed("lettuce")
}

test "a last usable time is only given up to 23:59" {
  evening = decided_at("21:00", rules(), [at("21:00", reading(walk_in, 44))])
  expect on_the_clock(evening) == ["chicken 0/120 until 23:00", "lettuce 0/240"]

  (now, chicken) = each(("21:59", "chicken 0/120 until 23:59"), ("22:00", "chicken 0/120"))
  expect on_the_clock(decided_at(now, rules(), [at(now, reading(walk_in, 44))]))[0] == chicken
}

test "food on the clock is in the rules' order" {
  var changed = with_max_exposure(with_mains(rules(), ["walk-in", "freezer"]), "patties", 300)
  if each(true, false) { changed.ingredients.reverse() }
  listed = decided_at("07:00", changed, [power_cut()]).exposure else panic("it has a time")
  limited = changed.ingredients.filter(food => food.max_exposure is not none)
  expect listed.map(food => food.ingredient) == limited.map(food => "{food.name}")
}

test "food on the clock comes before the dishes" {
  evening = decided_at("21:01", rules(), [at("21:00", reading(walk_in, 44))])
  expect report.write(rules(), evening).starts_with("""
    OPEN WITH A REDUCED MENU: 3 of 6 dishes available
    As of 21:01

    Food on the clock
      chicken: 1 minute used, 119 left; usable until 23:00
      lettuce: 1 minute used, 239 left

    Available
    """)
  expect json.encode(evening).contains(
    `"exposure":[{"ingredient":"chicken","used":1,"left":119,"until":"23:00"},`
      + `{"ingredient":"lettuce","used":1,"left":239}],"dishes":`
  )
}

test "a fix sees to an exposing check before fresh stock goes in, or uses a backup" {
  expect fixes_in(decided_at("08:30", with_mains(rules(), ["walk-in", "reach-in"]), [power_cut()]))
    == ["2: reset the breaker, recheck {hours}, new chicken in walk-in, read chicken is in date"]
  expect fixes_in(decided_at("08:30", with_mains(rules(), ["walk-in"]), [power_cut()]))
    == ["2: new chicken in reach-in, read chicken is in date"]
}

test "food with a limit isn't moved to a backup that's in service but exposing food" {
  expect fixes_in(decided_at("06:30", with_mains(rules(), ["reach-in"]), [
    power_cut(),
    warm_walk_in(),
  ])) == ["3: reset the compressor, recheck {walk_in}"]
}

test "an exposing check isn't seen to for food that has no limit, or that stays where it is" {
  powered = with_mains(rules(), ["walk-in", "reach-in", "freezer"])
  expect fixes_in(decided_at("06:30", powered, [power_cut(), at("06:10", discard("potatoes"))]))
    == ["1: new potatoes in freezer"]
  expect fixes_in(decided_at("06:30", powered, [power_cut(), warm_walk_in()]))
    == ["3: reset the compressor, recheck {walk_in}"]
}
