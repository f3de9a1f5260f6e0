// Checks that say they spoil food, and are of equipment that the food's storage needs.
import ./chain { Check, Dish, Equipment, Ingredient, Rules, Station }
import ./checks { Level, Spoilage }
import ./decision { Reason }
import ./journal { Entry, Reading }
import ./opening
import ./samples {
  action, answer, discard, hours, in_date, move, planned_for, reading, recheck, reset, restock,
  then, with_mains, with_need, with_spoilage, without_chicken, without_walk_in,
}

const ran = "ran all night"

// The sample restaurant, whose walk-in needs a compressor.
fn with_compressor() -> Rules {
  var rules = with_need(samples.rules(), "walk-in", "compressor")
  rules.equipment.push(Equipment { name: "compressor" })
  rules.checks.push(Check {
    name: ran,
    of: "compressor",
    action: "restart it",
    spoils_food: :on_failure,
  })

  rules
}

// The compressor and the freezer also need the mains.
fn on_mains() -> Rules { with_mains(with_compressor(), ["compressor", "freezer"]) }

fn menu(rules: Rules, log: [Entry]) -> List<Text> {
  samples.available_in(opening.decide(rules, log, none))
}

fn unusable(rules: Rules, log: [Entry]) -> List<Text> {
  samples.unusable_in(opening.decide(rules, log, none))
}

fn salad_reasons(rules: Rules, log: [Entry]) -> List<Reason> {
  opening.decide(rules, log, none).dishes
    .filter(dish => dish.name == "Side salad")
    .flat_map(dish => dish.reasons)
}

fn opens_fully(rules: Rules, log: [Entry]) -> Bool {
  opening.decide(rules, log, none).verdict == :open_fully
}

fn restarted() -> List<Entry> {
  yes = Entry.recheck(Reading { check: ran, value: :answer(true) })
  then([answer(ran, false), action(ran, "restart it"), yes])
}

test "restarting the compressor doesn't clear the food that it spoiled" {
  rules = with_compressor()
  expect menu(rules, restarted()) == without_walk_in
  expect unusable(rules, restarted()) == ["chicken: {ran}", "lettuce: {ran}"]
  expect planned_for(rules, restarted())
    == ["3: new chicken in walk-in, read chicken is in date, new lettuce in walk-in"]
  fresh = [restock("chicken"), answer(in_date, true), restock("lettuce")]
  expect opens_fully(rules, restarted() + fresh)
}

test "food that the compressor spoiled is replaced, and not moved" {
  expect planned_for(with_compressor(), then([answer(ran, false)]))
    == ["3: new chicken in reach-in, read chicken is in date, new lettuce in reach-in"]
}

test "fresh stock is spoiled while the compressor is, unless it goes elsewhere" {
  rules = with_compressor()
  expect unusable(rules, then([answer(ran, false), restock("lettuce", "walk-in")]))
    == ["chicken: {ran}", "lettuce: {ran}"]
  expect menu(rules, then([answer(ran, false), restock("lettuce", "reach-in")])) == without_chicken
}

test "only the compressor's first reading judges food that has left the walk-in" {
  rules = with_compressor()
  left_in_time = then([answer(ran, true), move("lettuce", "reach-in"), answer(ran, false)])
  expect unusable(rules, left_in_time) == ["chicken: {ran}"]
  expect menu(rules, left_in_time) == without_chicken
  expect unusable(rules, then([move("lettuce", "reach-in"), answer(ran, false)]))
    == ["chicken: {ran}", "lettuce: {ran}"]
}

test "a long power cut spoils food, though the generator keeps its storage in service" {
  rules = on_mains()
  expect opens_fully(rules, then([answer(ran, true), reading(hours, 4)]))

  cut = then([answer(ran, true), reading(hours, 4.5)])
  expect menu(rules, cut) == ["Soda"]
  expect unusable(rules, cut)
    == ["chicken", "lettuce", "patties", "potatoes"].map(food => "{food}: {hours}")
  expect planned_for(rules, cut) == [
    "5: reset the breaker, recheck hours without power, new patties in freezer, new potatoes in freezer, new chicken in walk-in, read chicken is in date, new lettuce in walk-in",
  ]

  mended = [action(hours, "reset the breaker"), recheck(hours, 0)]
  fresh = ["patties", "potatoes", "chicken", "lettuce"].map(food => restock(food))
  expect opens_fully(rules, cut + mended + fresh + [answer(in_date, true)])
  expect menu(rules, cut + fresh + mended + [answer(in_date, true)]) == ["Soda"]
}

test "fresh stock only goes to a backup once that wouldn't spoil it" {
  rules = with_need(on_mains(), "reach-in", "mains")
  log = then([answer(ran, false), reading(hours, 0), reading(hours, 4.5)])
  expect planned_for(rules, log) == [
    "5: reset the breaker, recheck hours without power, new patties in freezer, new potatoes in freezer, new chicken in reach-in, read chicken is in date, new lettuce in reach-in",
  ]
}

test "fresh stock goes to a backup, when its own unit is in service but would spoil it" {
  rules = Rules { ..on_mains(), dishes: [Dish { name: "Salad", needs: ["lettuce"] }] }
  expect planned_for(rules, then([answer(ran, true), reading(hours, 4.5)]))
    == ["1: new chicken in reach-in, read chicken is in date, new lettuce in reach-in"]
}

test "a backup that can take food now comes before one that waits for a repair" {
  var rules = with_need(on_mains(), "reach-in", "mains")
  rules.equipment.push(Equipment { name: "cooler" })
  for edit unit in rules.equipment {
    if unit.name == "walk-in" { unit.backups.push("cooler") }
  }

  rules.dishes = [Dish { name: "Sandwich", needs: ["buns", "lettuce"] }]
  log = then([answer(ran, false), reading(hours, 4.5), discard("buns")])
  expect planned_for(rules, log) == [
    "1: new buns in store, new chicken in cooler, read chicken is in date, new lettuce in cooler",
  ]
}

test "a repair is dropped once the food of each unit that it covers has gone to a backup" {
  rules = Rules {
    equipment: [
      Equipment { name: "cooler" },
      Equipment { name: "freezer", backups: ["cooler"] },
      Equipment { name: "ice well", needs: ["freezer", "ice"], backups: ["cooler"] },
    ],
    ingredients: [
      Ingredient { name: "ice", stored_in: "freezer" },
      Ingredient { name: "oysters", stored_in: "ice well" },
    ],
    dishes: [Dish { name: "Platter", needs: ["ice", "oysters"] }],
    checks: [
      Check { name: "frozen", of: "freezer", action: "defrost", spoils_food: :on_failure },
      Check { name: "drains", of: "ice well", action: "unblock" },
    ],
  }

  expect planned_for(rules, [answer("drains", false), answer("frozen", false)])
    == ["1: new ice in cooler, new oysters in cooler"]
}

test "discarded food waits for the check that would spoil its replacement" {
  rules = Rules { ..on_mains(), dishes: [Dish { name: "Fries", needs: ["potatoes"] }] }
  expect planned_for(rules, then([answer(ran, true), discard("potatoes"), reading(hours, 4.5)]))[0]
    .starts_with(
      "1: reset the breaker, recheck hours without power, new patties in freezer, new potatoes"
    )
}

test "moving food doesn't get around the compressor's skipped check" {
  rules = with_compressor()
  moved = then([move("chicken", "reach-in"), move("lettuce", "reach-in")])
  expect menu(rules, moved) == without_walk_in
  expect unusable(rules, moved) == []
  expect salad_reasons(rules, moved) == [Reason { cause: :check(ran), path: ["lettuce"] }]
  expect planned_for(rules, moved) == ["3: read ran all night"]
  expect opens_fully(rules, moved + [answer(ran, true)])
  expect unusable(rules, moved + [answer(ran, false)]) == ["chicken: {ran}", "lettuce: {ran}"]
}

test "a generator doesn't get around the skipped check of the mains" {
  rules = on_mains()
  log = then([answer(ran, true)])
  expect menu(rules, log) == ["Soda"]
  expect unusable(rules, log) == []
  expect salad_reasons(rules, log) == [Reason { cause: :check(hours), path: ["lettuce"] }]
  expect planned_for(rules, log) == ["5: read hours without power"]
}

test "a skipped check that stops the walk-in is traced through it" {
  expect salad_reasons(with_compressor(), then([]))
    == [Reason { cause: :check(ran), path: ["lettuce", "walk-in", "compressor"] }]
}

test "a skipped check doesn't hold back fresh stock that was never in a covered unit" {
  expect menu(on_mains(), then([answer(ran, true), restock("lettuce", "reach-in")]))
    == ["Side salad", "Soda"]

  rules = Rules { ..on_mains(), dishes: [Dish { name: "Salad", needs: ["lettuce"] }] }
  expect planned_for(rules, then([answer(ran, true), discard("lettuce")]))
    == ["1: new lettuce in reach-in"]
}

test "a skipped check only follows food if it's critical and says that it spoils food" {
  var rules = with_compressor()
  edit check = rules.checks.last_where(check => check.name == ran) else panic("it's a check")
  (level, spoils_food) = each<(Level, Spoilage?)>(
    (:critical, none),
    (:critical, :never_spoils),
    (:standard, :on_failure),
  )
  check = Check { ..check, level, spoils_food }
  expect opens_fully(rules, then([move("chicken", "reach-in"), move("lettuce", "reach-in")]))
}

test "a compressor's check spoils nothing unless it says so" {
  rules = with_spoilage(with_compressor(), ran, each<Spoilage?>(none, :never_spoils))
  expect opens_fully(rules, restarted())
}

test "a chain of needs may pass through a station" {
  var rules = with_need(with_compressor(), "freezer", "plant room")
  rules.stations.push(Station { name: "plant room", needs: ["compressor"] })
  expect unusable(rules, restarted())
    == ["chicken", "lettuce", "patties", "potatoes"].map(food => "{food}: {ran}")
}

test "a backup's check doesn't cover the units that it stands by for" {
  var rules = on_mains()
  rules.checks.push(Check {
    name: "fuel",
    of: "generator",
    action: "fill",
    spoils_food: :on_failure,
  })

  expect opens_fully(rules, then([answer(ran, true), reading(hours, 0), answer("fuel", false)]))
}

test "an ingredient's check spoils only that ingredient, even if a unit needs it" {
  rules = with_spoilage(with_need(samples.rules(), "freezer", "chicken"), in_date, :on_failure)
  expect unusable(rules, then([answer(in_date, false)])) == ["chicken: {in_date}"]
}
