const fridge = Limits { range: Range { min: 33, max: 41 }, spoilage: :outside(Range { max: 45 }) }
const question = Limits { range: none, spoilage: :on_failure }

test "both ends of a range pass" {
  expect fridge.judge(:number(33)) == :pass
  expect fridge.judge(:number(41)) == :pass
  expect fridge.judge(:number(32.999999)) == :failure
  expect fridge.judge(:number(41.000001)) == :failure
}

test "food spoils only outside its own range" {
  expect fridge.judge(:number(45)) == :failure
  expect fridge.judge(:number(45.000001)) == :spoiling_failure
}

test "a question passes on a yes" {
  expect question.judge(:answer(true)) == :pass
  expect question.judge(:answer(false)) == :spoiling_failure
}

test "the wrong kind of value never passes" {
  expect not fridge.fits(:answer(true)) and fridge.judge(:answer(true)) != :pass
  expect not question.fits(:number(1)) and question.judge(:number(1)) != :pass
}

test "a range covers the ranges inside it" {
  expect Range { max: 45 }.covers(Range { min: 33, max: 45 })
  expect not Range { max: 40 }.covers(Range { min: 33, max: 41 })
  expect not Range { min: 30, max: 45 }.covers(Range { max: 41 })
  expect not Range { max: 45 }.covers(Range { min: 33 })
}

fn Status.after(self, degrees: Number, is_recheck: Bool = true) -> Status {
  value = Value.number(degrees)
  @after_reading(value, 0, fridge.judge(value), fridge.exposes(value), is_recheck)
}

test "a recheck counts only after the corrective action" {
  warm = Status.skipped.after(43, is_recheck: false)
  expect warm.after(38, is_recheck: each(true, false)) == warm
  expect stops_service(:critical, warm.after_required_action(), is_overdue: false)
  expect warm.after_required_action().after(38) == :passed(0)
  expect Status.skipped.after(38) == :skipped
}

test "a failed recheck needs the action again" {
  expect Status.skipped.after(43).after_required_action().after(42).after(38) is :failed(_, _)
}

test "an action before the failure doesn't answer it" {
  expect Status.passed(0).after_required_action().after(43).after(38) is :failed(_, _)
}

test "a milder failure doesn't make a unit safe for food" {
  expect Status.skipped.after(50).after_required_action().after(43).is_spoiling()
}

test "a reading is overdue once it's too old, whether it passed or failed" {
  status = Status.skipped.after(each<Number>(38, 43), is_recheck: false)
  expect status.overdue_since(good_for: 60, now: 60) is none
  expect status.overdue_since(good_for: 60, now: each(61, 1439)) == 61
  expect status.overdue_since(good_for: none, now: 1439) is none
  expect Status.skipped.overdue_since(good_for: none, now: 0) == 0
}

test "an advisory check never stops service" (status: Status, is_overdue: Bool) {
  expect not stops_service(:advisory, status, is_overdue)
}

test "a failure only exposes food on a side where it could spoil" {
  expect fridge.exposes(:number(each<Number>(41.000001, 45, 50)))
  expect not fridge.exposes(:number(each<Number>(32, 41)))

  warmer = Limits { range: Range { min: 135, max: 165 }, spoilage: :outside(Range { min: 120 }) }
  expect warmer.exposes(:number(130)) and not warmer.exposes(:number(170))
  expect not Limits { ..warmer, spoilage: :on_failure }.exposes(:number(130))
}

test "exposure lasts until the check passes" {
  too_cold = Status.skipped.after(43).after_required_action().after(32)
  expect too_cold.is_exposing() and too_cold.after_required_action().is_exposing()
  expect not too_cold.after_required_action().after(38).is_exposing()
}
