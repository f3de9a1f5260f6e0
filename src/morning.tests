import ./journal { Entry }
import ./samples { action, reading, recheck }

const walk_in = "walk-in temperature"
const reset = "reset the compressor"

fn status_after(log: [Entry]) -> Status {
  kitchen = Kitchen.link(samples.rules())
  id = kitchen.find_check(walk_in) else panic("the sample has that check")
  replay(kitchen, journal.resolve(kitchen, log)).statuses[id]
}

test "a check with no reading is skipped" {
  expect status_after([]) == :skipped
  expect status_after([reading("reach-in temperature", 38)]) == :skipped
  expect status_after([action(walk_in, reset), recheck(walk_in, 38)]) == :skipped
}

test "only the required action, for the same check, lets a recheck count" {
  warm = reading(walk_in, 43)
  cold = recheck(walk_in, 38)
  expect status_after([warm, action(walk_in, reset), cold]) == :passed
  expect status_after([warm, action(walk_in, "shut the door"), cold]) is :failed(_)
  expect status_after([warm, action("reach-in temperature", reset), cold]) is :failed(_)
  expect status_after([warm, cold, action(walk_in, reset)]) is :corrected(_)
}

test "a check that passed can fail later" {
  expect status_after([reading(walk_in, 38), reading(walk_in, 43)]) is :failed(_)
}
