import ./journal { Entry }
import ./samples {
  action, answer, discard, in_date, move, reach_in, reading, recheck, reset, restock, walk_in,
}

fn status_after(log: [Entry], check: Str = walk_in) -> Status {
  kitchen = Kitchen.link(samples.rules())
  id = kitchen.find_check(check) else panic("the sample has that check")
  replay(kitchen, journal.resolve(kitchen, log)).statuses[id]
}

test "a check with no reading is skipped" {
  expect status_after([]) == :skipped
  expect status_after([reading(reach_in, 38)]) == :skipped
  expect status_after([action(walk_in, reset), recheck(walk_in, 38)]) == :skipped
}

test "only the required action, for the same check, lets a recheck count" {
  warm = reading(walk_in, 43)
  cold = recheck(walk_in, 38)
  expect status_after([warm, action(walk_in, reset), cold]) == :passed(0)
  expect status_after([warm, action(walk_in, "shut the door"), cold]) is :failed(_, _)
  expect status_after([warm, action(reach_in, reset), cold]) is :failed(_, _)
  expect status_after([warm, cold, action(walk_in, reset)]) is :corrected(_, _)
}

test "a check that passed can fail later" {
  expect status_after([reading(walk_in, 38), reading(walk_in, 43)]) is :failed(_, _)
}

fn unusable_after(log: [Entry]) -> List<Text> {
  kitchen = Kitchen.link(samples.rules())
  morning = replay(kitchen, journal.resolve(kitchen, log))
  var names = List<Text>()
  for id: ItemId, item in kitchen.items {
    if morning.ruling(id) is not none { names.push(item.name) }
  }

  names.sorted()
}

test "a warm unit spoils the food in it, and repairing it doesn't clear that" {
  expect unusable_after([reading(walk_in, 45)]) == []
  expect unusable_after([reading(walk_in, 50)]) == ["chicken", "lettuce"]
  repaired = [reading(walk_in, 50), action(walk_in, reset), recheck(walk_in, 38)]
  expect unusable_after(repaired) == ["chicken", "lettuce"]
  expect unusable_after(repaired[..] + [restock("lettuce")]) == ["chicken"]
}

test "moving spoiled food doesn't clear it" {
  expect unusable_after([reading(walk_in, 50), move("lettuce", "reach-in")])
    == ["chicken", "lettuce"]
}

test "food that's put into a warm unit is spoiled too" {
  expect unusable_after([reading(walk_in, 50), action(walk_in, reset), restock("lettuce")])
    == ["chicken", "lettuce"]
  expect unusable_after([reading(walk_in, 50), restock("lettuce", "reach-in")]) == ["chicken"]
  expect unusable_after([reading(reach_in, 50), move("lettuce", "reach-in")]) == ["lettuce"]
}

test "a unit's first reading also judges the food that has left it" {
  moved = move("lettuce", "reach-in")
  expect unusable_after([moved, reading(walk_in, 50)]) == ["chicken", "lettuce"]
  expect unusable_after([reading(walk_in, 43), moved, recheck(walk_in, 50)]) == ["chicken"]
  expect unusable_after([restock("lettuce", "reach-in"), reading(walk_in, 50)]) == ["chicken"]
}

test "an ingredient's own check or the manager can rule it unusable" {
  expect unusable_after([
    answer(in_date, false),
    action(in_date, "throw out the batch"),
    answer(in_date, true),
  ]) == ["chicken"]
  expect unusable_after([discard("buns")]) == ["buns"]
  expect unusable_after([discard("buns"), restock("buns")]) == []
}

test "fresh stock has to be checked afresh, and doesn't answer a failure" {
  expect status_after([answer(in_date, true), restock("chicken")], in_date) == :skipped
  expect status_after([answer(in_date, false), restock("chicken")], in_date) is :failed(_, _)
}
