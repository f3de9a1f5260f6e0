// Checks whose passes are only good for some minutes.
import json
import ./chain { Rules }
import ./decision { Decision, Reason }
import ./journal { Entry, Reading }
import ./report
import ./samples {
  at, available_in, decided_at, fixes_in, move, reading, recheck, restock, unusable_in,
  with_good_for,
}

const walk_in = "walk-in temperature"
const boards = "boards are clean"
const the_three: List<Text> = ["Burger", "Fries", "Soda"]
const with_salad: List<Text> = ["Burger", "Side salad", "Fries", "Soda"]

fn rules() -> Rules {
  with_good_for(with_good_for(samples.rules(), walk_in, 180), boards, 180)
}

fn expired_in(decision: Decision) -> List<Text> {
  decision.checks.filter(check => check.status == :expired).map(check => check.name)
}

test "a pass is good for its minutes, and then has to be read again" {
  expect decided_at("08:00", rules(), []).verdict == :open_fully

  late = decided_at("08:01", rules(), [])
  expect expired_in(late) == [walk_in, boards]
  expect available_in(late) == the_three
  expect fixes_in(late) == ["3: read {walk_in}"]
}

test "an expired check says when it passed, and how long that was good for" {
  late = decided_at("08:01", rules(), [])
  expect report.write(rules(), late)
    .contains("{walk_in} (critical): expired; passed at 05:00, good for 180 minutes\n")
  expect json.encode(late).contains(`"status":"expired","passed_at":"05:00","good_for":180}`)
}

test "a reading or a recheck renews a check, and an expired standard one stops nothing" {
  renewal = at("08:30", each(reading(walk_in, 38), recheck(walk_in, 38)))
  renewed = decided_at("09:00", rules(), [renewal])
  expect renewed.verdict == :open_fully and renewed.ignored == []
  expect expired_in(renewed) == [boards]
}

fn moves() -> List<Entry> {
  [at("08:00", move("lettuce", "reach-in")), at("08:01", move("chicken", "reach-in"))]
}

test "only food that left after the check expired is held, and judged by its next reading" {
  held = decided_at("09:00", rules(), moves())
  expect available_in(held) == with_salad and unusable_in(held) == []
  expect held.dishes[1].reasons == [Reason { cause: :check(walk_in), path: ["chicken"] }]

  warm = decided_at("09:00", rules(), moves() + [at("08:45", reading(walk_in, 60))])
  expect unusable_in(warm) == ["chicken: {walk_in}"]
}

test "food that a renewal released isn't held when the check expires again" {
  again = decided_at("12:00", rules(), moves() + [at("08:30", recheck(walk_in, 38))])
  expect again.verdict == :open_fully and expired_in(again).has(walk_in)
}

test "an expired check of something essential closes the restaurant" {
  hourly = with_good_for(samples.rules(), "hot water", 60)
  expect decided_at("06:00", hourly, []).verdict == :open_fully
  expect decided_at("06:01", hourly, []).verdict == :stay_closed
}

test "a recheck doesn't renew the old stock's pass for fresh stock" {
  in_date = "chicken is in date"
  yes = Entry.recheck(Reading { check: in_date, value: :answer(true) })
  log = [at("07:00", restock("chicken")), at("07:00", yes)]
  decision = decided_at("07:00", with_good_for(rules(), in_date, 60), log)
  expect decision.ignored.map(ignored => ignored.why) == [:no_first_reading]
  expect available_in(decision) == with_salad
}
