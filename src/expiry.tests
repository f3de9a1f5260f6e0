// Checks whose readings are only good for some minutes.
import json
import ./chain { Rules }
import ./checks { Level }
import ./decision { CheckResult, Decision, Reason, Verdict }
import ./journal { Entry, Reading }
import ./opening
import ./report
import ./samples {
  action, at, available_in, boards, both_move, decided_at, fixes_in, hot_water, in_date, move,
  reading, recheck, reset, restock, timed_rules, unusable_in, walk_in, with_good_for,
  without_chicken, without_walk_in,
}

fn rules() -> Rules {
  with_good_for(with_good_for(samples.rules(), walk_in, 180), boards, 180)
}

fn expired_in(decision: Decision) -> List<Text> {
  decision.checks.filter(check => check.status == :expired).map(check => check.name)
}

test "a pass is good for its minutes, and then has to be read again" {
  expect decided_at("08:00", rules(), []).verdict == :open_fully

  late = decided_at("08:01", rules(), [])
  expect expired_in(late) == [walk_in, boards]
  expect available_in(late) == without_walk_in
  expect fixes_in(late) == ["3: read {walk_in}"]
}

test "an expired check says when it passed, and how long that was good for" {
  late = decided_at("08:01", rules(), [])
  expect report.write(rules(), late)
    .contains("{walk_in} (critical): expired; passed at 05:00, good for 180 minutes\n")
  expect json.encode(late).contains(`"status":"expired","passed_at":"05:00","good_for":180}`)
}

test "a reading or a recheck renews a check, and an expired standard one stops nothing" {
  renewal = at("08:30", each(reading(walk_in, 38), recheck(walk_in, 38)))
  renewed = decided_at("09:00", rules(), [renewal])
  expect renewed.verdict == :open_fully and renewed.ignored == []
  expect expired_in(renewed) == [boards]
}

fn moves() -> List<Entry> {
  [at("08:00", move("lettuce", "reach-in")), at("08:01", move("chicken", "reach-in"))]
}

test "only food that left after the check expired is held, and judged by its next reading" {
  held = decided_at("09:00", rules(), moves())
  expect available_in(held) == without_chicken and unusable_in(held) == []
  expect held.dishes[1].reasons == [Reason { cause: :check(walk_in), path: ["chicken"] }]

  warm = decided_at("09:00", rules(), moves() + [at("08:45", reading(walk_in, 60))])
  expect unusable_in(warm) == ["chicken: {walk_in}"]
}

test "food that a renewal released isn't held when the check expires again" {
  again = decided_at("12:00", rules(), moves() + [at("08:30", recheck(walk_in, 38))])
  expect again.verdict == :open_fully and expired_in(again).has(walk_in)
}

test "an expired check of something essential closes the restaurant" {
  hourly = with_good_for(samples.rules(), hot_water, 60)
  expect decided_at("06:00", hourly, []).verdict == :open_fully
  expect decided_at("06:01", hourly, []).verdict == :stay_closed
}

test "a recheck doesn't renew the old stock's pass for fresh stock" {
  yes = Entry.recheck(Reading { check: in_date, value: :answer(true) })
  log = [at("07:00", restock("chicken")), at("07:00", yes)]
  decision = decided_at("07:00", with_good_for(rules(), in_date, 60), log)
  expect decision.ignored.map(ignored => ignored.why) == [:no_first_reading]
  expect available_in(decision) == without_chicken
}

// The walk-in's check is good for an hour, and its reading at 05:00 is too cold.
fn after_cold_dawn(later: [Entry], level: Level = :critical) -> Decision {
  var hourly = with_good_for(timed_rules(), walk_in, 60)
  var log = samples.from_dawn(hourly, later)
  hourly.checks[4].level = level
  log[4] = at("05:00", reading(walk_in, 30))
  opening.decide(hourly, log, samples.time("15:01"))
}

test "a spoiling reading rules out food that left once a failure was too old, at any level" {
  log = both_move("15:00") + [at("15:01", reading(walk_in, 70))]
  decision = after_cold_dawn(log, each<Level>(:critical, :standard))
  expect available_in(decision) == without_walk_in
  expect unusable_in(decision) == ["chicken: {walk_in}", "lettuce: {walk_in}"]
}

test "food that left while a failure was recent is unaffected" {
  warm: List<Entry> = [at("15:01", reading(walk_in, 70))]
  expect after_cold_dawn(both_move("06:00") + warm[..each(0, 1)]).verdict == :open_fully
}

test "food that left once a failure was too old is held, and the check is still failed" {
  held = after_cold_dawn(both_move("06:01"))
  expect available_in(held) == without_walk_in and unusable_in(held) == []
  for dish in held.dishes[1..4] {
    expect dish.reasons.map(reason => reason.cause) == [:check(walk_in)]
  }

  expect held.checks[4] == CheckResult { name: walk_in, status: :failed, failed_with: :number(30) }
  expect fixes_in(held) == ["3: {reset}, recheck {walk_in}"]
  expect after_cold_dawn(both_move("06:01"), :standard).verdict == :open_fully
}

test "only a reading that counts releases food that an old failure holds" {
  (entries, verdict) = each<(List<Entry>, Verdict)>(
    ([reading(walk_in, 30)], :open_fully),
    ([action(walk_in, reset), recheck(walk_in, 38)], :open_fully),
    ([reading(walk_in, 38)], :reduced_menu),
    ([action(walk_in, reset)], :reduced_menu),
  )
  log = both_move("06:01") + entries.map(entry => at("15:01", entry))
  expect after_cold_dawn(log).verdict == verdict
}

test "neither an action nor a pass that doesn't count makes a failure last longer" {
  entry = at("05:50", each(action(walk_in, reset), reading(walk_in, 38)))
  expect available_in(after_cold_dawn([entry] + both_move("06:01"))) == without_walk_in
}

test "a fix doesn't move food that an old failure would hold" {
  expect fixes_in(after_cold_dawn([])) == ["3: {reset}, recheck {walk_in}"]
  expect fixes_in(after_cold_dawn([at("14:01", reading(walk_in, 30))]))
    == ["3: move chicken to reach-in, move lettuce to reach-in"]
}
