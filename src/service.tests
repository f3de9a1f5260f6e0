import ./journal { Entry }
import ./morning { replay }
import ./samples {
  action, all_but, answer, boards, fryer, hot_water, move, reading, recheck, reset, restock, spare,
  then, walk_in,
}

const walk_in_dishes: List<Text> = ["Chicken sandwich", "Chicken salad", "Side salad"]

fn blocked(log: [Entry]) -> List<Text> {
  kitchen = Kitchen.link(samples.rules())
  service = assess(kitchen, replay(kitchen, journal.resolve(kitchen, log)))
  var names = List<Text>()
  for index, dish in kitchen.dishes {
    if not service.is_available[index] { names.push(dish.name) }
  }

  names
}

test "a good morning blocks nothing" { expect blocked(then([])) == [] }

test "a warm refrigerator stops three dishes, and its repair doesn't bring them back" {
  warm = then([reading(walk_in, 50)])
  expect blocked(warm) == walk_in_dishes
  expect blocked(warm + [action(walk_in, reset), recheck(walk_in, 38)]) == walk_in_dishes
}

test "the hand sink, what it needs, or a check of the whole restaurant stops everything" {
  failure = each(answer("sink runs", false), reading(hot_water, 70), answer("free of pests", false))
  expect blocked(then([failure])).size == 6
}

test "what a skipped or failed check stops depends on its level" {
  expect blocked(all_but([walk_in])) == walk_in_dishes
  expect blocked(all_but([boards, "sign is lit"])) == []
  expect blocked(then([answer(boards, false)])) == ["Chicken salad", "Side salad"]
  expect blocked(then([answer("sign is lit", false)])) == []
}

test "a backup stands in only if it's in service itself" {
  cold = reading(fryer, 200)
  fried: List<Text> = ["Chicken sandwich", "Fries"]
  expect blocked(then([cold])) == []
  expect blocked(then([cold, reading(spare, 200)])) == fried
  expect blocked(all_but([spare]) + [cold]) == fried
  expect blocked(then([answer("hood draws", false)])).has("Fries")
}

test "a backup refrigerator helps once usable food is in it" {
  expect blocked(then([reading(walk_in, 43)])) == walk_in_dishes
  expect not blocked(then([reading(walk_in, 43), move("lettuce", "reach-in")])).has("Side salad")
  expect blocked(then([reading(walk_in, 50), move("lettuce", "reach-in")])).has("Side salad")
  expect not blocked(then([reading(walk_in, 50), restock("lettuce", "reach-in")])).has("Side salad")
}

test "moving food doesn't get around a skipped check" {
  moved = all_but([walk_in]) + [move("lettuce", "reach-in")]
  expect blocked(moved) == walk_in_dishes
  expect not blocked(moved + [reading(walk_in, 43)]).has("Side salad")
}
