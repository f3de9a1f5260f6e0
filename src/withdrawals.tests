import json
import ./chain { Rules }
import ./decision { CheckResult, Decision, Exposure, WhyIgnored }
import ./generators { mornings, with_withdrawals }
import ./model { Model }
import ./opening
import ./report
import ./samples {
  action, answer, at, available_in, boards, both_move, decided_at, fixes_in, hot_water,
  mended_walk_in, move, reach_in, reading, recheck, reset, restock, time, timed_rules, unusable_in,
  walk_in, withdraw, without_chicken, without_walk_in,
}

// The first of these is entry 14.
fn decided(now: Str, after_dawn: [Entry]) -> Decision { decided_at(now, timed_rules(), after_dawn) }

fn not_passed(decision: Decision) -> List<Text> {
  decision.checks
    .filter(check => check.status != :passed)
    .map(check => "{check.name}: {check.status.name}")
}

// Each withdrawn entry, and its withdrawal.
fn withdrawn_in(decision: Decision) -> List<(Int, Int)> {
  decision.withdrawn.map(it => (it.entry, it.by))
}

fn ignored_in(decision: Decision) -> List<(Int, WhyIgnored)> {
  decision.ignored.map(it => (it.entry, it.why))
}

fn mended_heater() -> List<Entry> {
  [
    at("05:10", reading(hot_water, 80)),
    at("05:20", action(hot_water, "relight the heater")),
    at("05:30", recheck(hot_water, 110)),
  ]
}

test "a check whose reading is withdrawn is skipped, until it's read again" {
  log: List<Entry> = [at("05:10", withdraw(5, "read the wrong unit"))]
  decision = decided("06:00", log)
  expect available_in(decision) == without_walk_in and unusable_in(decision) == []
  expect not_passed(decision) == ["walk-in temperature: skipped"]
  expect fixes_in(decision) == ["3: read walk-in temperature"]
  expect report.write(timed_rules(), decision)
    .ends_with("\nWithdrawn entries\n  entry 5, by entry 14: read the wrong unit\n")
  expect json.encode(decision)
    .contains(`"withdrawn":[{"entry":5,"by":14,"reason":"read the wrong unit"}]`)

  again = decided("06:00", log + [at("05:20", reading(walk_in, 39))])
  expect again.verdict == :open_fully and again.withdrawn == decision.withdrawn
}

test "a recheck doesn't count once its action is withdrawn" {
  decision = decided("06:00", mended_heater() + [at("05:40", withdraw(15))])
  expect decision.verdict == :stay_closed and not_passed(decision) == ["hot water: failed"]
  expect ignored_in(decision) == [(16, :no_action_yet)]
}

test "a check awaits its recheck once that's withdrawn" {
  decision = decided("06:00", mended_heater() + [at("05:40", withdraw(16))])
  expect decision.verdict == :stay_closed and decision.ignored == []
  expect not_passed(decision) == ["hot water: awaiting_recheck"]
}

test "an exposure runs on through a withdrawn recheck" {
  log = mended_walk_in() + [at("07:00", withdraw(16))]
  expect available_in(decided("07:30", log)) == without_walk_in
  expect decided("07:30", log).exposure == [
    Exposure { ingredient: "chicken", used: 90, left: 30, until: time("08:00") },
    Exposure { ingredient: "lettuce", used: 90, left: 150, until: time("10:00") },
  ]
  expect unusable_in(decided("08:01", log)) == ["chicken: walk-in temperature"]
}

test "a withdrawn pass renews nothing" {
  decision = decided("08:30", [at("07:00", answer(boards, true)), at("07:10", withdraw(14))])
  expect decision.verdict == :open_fully
  expect decision.checks.filter(check => check.status != :passed) == [
    CheckResult {
      name: boards,
      status: :expired,
      failed_with: none,
      passed_at: time("05:00"),
      good_for: 180,
    },
  ]
}

test "an entry is only withdrawn once" {
  decision = decided("06:00", [at("05:10", withdraw(2)), at("05:20", withdraw(2))])
  expect decision.verdict == :open_fully and not_passed(decision) == ["sign is lit: skipped"]
  expect withdrawn_in(decision) == [(2, 14)]
  expect json.encode(decision).contains(`"ignored":[{"entry":15,"why":"already_withdrawn"}]`)
  expect report.write(timed_rules(), decision).ends_with("""
    Withdrawn entries
      entry 2, by entry 14: a slip

    Entries that didn't count
      entry 15: that entry was already withdrawn

    """)
}

test "an older decision can still be read" {
  older = json.decode<Ignored>(`{"entry":15,"why":"food_stays_unusable"}`)
  expect older.why == :food_stays_unusable
}

test "withdrawn entries come in the order of their withdrawals, and aren't listed as not counting" {
  log = samples.morning()
  decision = opening.decide(samples.rules(), log + [withdraw(15), withdraw(14)], none)
  expect available_in(decision) == without_walk_in
  expect not_passed(decision).has("walk-in temperature: failed")
  expect withdrawn_in(decision) == [(15, 16), (14, 17)] and decision.ignored == []
}

test "an answer with nothing withdrawn doesn't mention it" {
  decision = opening.decide(samples.rules(), samples.then([]), none)
  expect json.encode(decision)
    .ends_with(`"unusable_food":[],"impacts":[],"backups":[],"ignored":[]}`)
  expect not report.write(samples.rules(), decision).contains("Withdrawn")
}

test "entries that didn't count are in the log's order, whatever their kind" {
  needless = action(hot_water, "relight the heater")
  log = [needless, withdraw(2), withdraw(2), needless].map(entry => at("05:10", entry))
  expect ignored_in(decided("06:00", log))
    == [(14, :nothing_to_correct), (16, :already_withdrawn), (17, :nothing_to_correct)]
}

test "a withdrawn entry still has to be valid, and in order" {
  entry = each(
    at("05:10", answer("sink", true)),
    at("05:10", answer(hot_water, true)),
    at("04:59", reading(hot_water, 110)),
  )
  expect decided("06:00", [entry, at("05:20", withdraw(14))]) fails journal.LogError {
    entry: 14,
    ..,
  }
}

test "a reason can't forge a line of the report" {
  reason = "a slip\nOPEN FULLY"
  decision = decided("06:00", [at("05:10", withdraw(1, reason))])
  expect decision.withdrawn[0].reason == reason
  expect report.write(timed_rules(), decision).ends_with("by entry 14: a slip\u{fffd}OPEN FULLY\n")
}

// The last entry is a withdrawal that doesn't count, and so changes nothing else.
fn expect_refused(now: Str, log: [Entry], why: WhyIgnored) {
  var expected = decided(now, log[..log.size - 1])
  expected.ignored.push(Ignored { entry: 13 + log.size, why })
  expect decided(now, log) == expected
}

test "withdrawing a failed reading gets around neither its action nor its recheck" {
  log = mended_heater()[..each(1, 2)] + [at("05:40", withdraw(14))]
  expect_refused("06:00", log, :failure_stands)
  expect report.write(timed_rules(), decided("06:00", log))
    .ends_with(": a failed reading is never withdrawn, as a log can't show it was a mistake\n")
}

test "a recheck that failed needs the action again, and can't be withdrawn instead" {
  log = mended_heater()[..2] + [at("05:30", recheck(hot_water, 90)), at("05:40", withdraw(16))]
  expect_refused("06:00", log, :failure_stands)
}

test "a failed reading stands even if another keeps the check failed" {
  log = [reading(hot_water, 8), reading(hot_water, 80), withdraw(each(14, 15))]
  expect_refused("06:00", log.map(entry => at("05:10", entry)), :failure_stands)
}

test "so does one of an advisory check" {
  log = [answer("sign is lit", false), withdraw(14)].map(entry => at("05:10", entry))
  expect_refused("06:00", log, :failure_stands)
}

test "a failed reading stands once it's answered, and so do the minutes that it exposed food" {
  log = mended_walk_in() + [at("06:40", withdraw(14))]
  decision = decided("07:00", log)
  expect decision.verdict == :open_fully
  expect decision.exposure == [
    Exposure { ingredient: "chicken", used: 30, left: 90, until: none },
    Exposure { ingredient: "lettuce", used: 30, left: 210, until: none },
  ]
  expect withdrawn_in(decision) == [] and ignored_in(decision) == [(17, :failure_stands)]
}

test "a failure is unanswered again if its action or its recheck is withdrawn" {
  (answering, status) = each((15, "failed"), (16, "awaiting_recheck"))
  decision = decided(
    "06:00",
    mended_heater() + [14, 14, answering].map(entry => at("05:40", withdraw(entry))),
  )
  expect decision.verdict == :stay_closed and not_passed(decision) == ["hot water: {status}"]
  expect withdrawn_in(decision) == [(answering, 19)]
  expect ignored_in(decision).last_items(2) == [(17, :failure_stands), (18, :failure_stands)]
}

test "the fryer's reading on the walk-in's line still rules out its food" {
  decision = decided("06:02", [at("06:00", reading(walk_in, 350)), at("06:01", withdraw(14))])
  expect unusable_in(decision) == ["chicken: {walk_in}", "lettuce: {walk_in}"]
  expect ignored_in(decision) == [(15, :failure_stands)]
}

test "a spoiling reading stands, even once it's answered and its food is replaced" {
  later = mended_walk_in() + [at("06:40", restock("lettuce")), at("06:50", restock("chicken"))]
  log = [at("05:30", reading(walk_in, 50))] + later[..each(0..6)] + [at("07:00", withdraw(14))]
  expect_refused("07:30", log, :failure_stands)
}

test "the start of an exposure can't be withdrawn, even within the food's limit" {
  warm: List<Entry> = [at("06:00", reading(walk_in, 44)), at("07:00", reading(walk_in, 44))]
  expect_refused("08:30", warm + [at(each("08:00", "08:01"), withdraw(14))], :failure_stands)
}

test "withdrawing a pass doesn't clear food" {
  // Without the recheck, it's the failure that was too old when the lettuce left.
  expiring = samples.with_good_for(timed_rules(), walk_in, 20)
  later: List<Entry> = [move("lettuce", "reach-in"), reading(walk_in, 50), withdraw(16)]
  decision =
    decided_at("07:30", expiring, mended_walk_in() + later.map(entry => at("07:00", entry)))
  expect unusable_in(decision).has("lettuce: walk-in temperature")
  expect withdrawn_in(decision) == [(16, 19)] and decision.ignored == []
}

test "food that left after a withdrawn pass is judged by the next reading" {
  log = [move("lettuce", "reach-in"), reading(walk_in, 50), withdraw(5)].map(
    entry => at("05:10", entry)
  )
  expect unusable_in(decided("06:00", log[..2])) == ["chicken: walk-in temperature"]
  expect unusable_in(decided("06:00", log))
    == ["chicken: walk-in temperature", "lettuce: walk-in temperature"]
}

test "warm readings still expose food after they and their answer are withdrawn" {
  answering = each(17, 16)
  log: List<Entry> = [
    at("06:00", reading(walk_in, 44)),
    at("07:00", reading(walk_in, 44)),
    at("07:10", action(walk_in, reset)),
    at("07:20", recheck(walk_in, 40)),
    at("07:30", withdraw(15)),
    at("07:30", withdraw(14)),
    at("07:40", withdraw(answering)),
  ]
  decision = decided("08:30", log + both_move("08:30"))
  expect available_in(decision) == without_chicken
    and unusable_in(decision) == ["chicken: {walk_in}"]
  expect decision.exposure == [Exposure { ingredient: "lettuce", used: 150, left: 90, until: none }]
  expect withdrawn_in(decision) == [(answering, 20)]
  var ignored: List<(Int, WhyIgnored)> = [(18, :failure_stands), (19, :failure_stands)]
  if answering == 16 { ignored.insert(0, (17, :no_action_yet)) }
  expect ignored_in(decision) == ignored
}

test "a spoiling reading still spoils what's put in on the word of a withdrawn recheck" {
  decision = decided("07:00", [
    at("06:00", reading(reach_in, 60)),
    at("06:05", reading(reach_in, 44)),
    at("06:10", action(reach_in, reset)),
    at("06:20", recheck(reach_in, 40)),
    at("06:30", withdraw(15)),
    at("06:30", withdraw(14)),
    at("06:40", move("chicken", "reach-in")),
    at("06:50", withdraw(17)),
    at("07:00", recheck(reach_in, 40)),
  ])
  expect available_in(decision) == without_chicken
    and unusable_in(decision) == ["chicken: {reach_in}"]
  expect withdrawn_in(decision) == [(17, 21)]
}

test "the menu is the same with or without a withdrawal that didn't count" {
  var log: List<Entry> = [
    at("06:00", reading(walk_in, 44)),
    at("06:10", action(walk_in, reset)),
    at("07:00", recheck(walk_in, 44)),
    at("07:10", action(walk_in, reset)),
    at("07:30", withdraw(14)),
    at("07:40", withdraw(17)),
  ]
  if each(true, false) { log.insert(4, at("07:20", withdraw(16))) }
  decision = decided("08:30", log + both_move("08:30"))
  expect available_in(decision) == without_chicken
    and unusable_in(decision) == ["chicken: {walk_in}"]
  expect decision.exposure == [Exposure { ingredient: "lettuce", used: 150, left: 90, until: none }]
  expect decision.withdrawn.map(it => it.entry) == [17]
}

// The decision is that of a log with the withdrawn entries deleted, apart from the entries'
// numbers.
fn compare_with(model: Model) -> Decision {
  (found, end) = (model.withdrawals(), model.log.size)
  plain = model.without(found.gone, end)
  var expected = opening.decide(plain.rules, plain.log, plain.now)
  expect available_in(expected) == plain.available()

  positions = model.positions_left(found.gone, end)
  for edit ignored in expected.ignored { ignored.entry = positions[ignored.entry - 1] + 1 }
  for index, entry in model.log {
    :withdraw(it) = entry else continue
    match found.refused.get(index) {
      some(why) => expected.ignored.push(Ignored { entry: index + 1, why })
      none =>
        expected.withdrawn.push(Withdrawn { entry: it.entry, by: index + 1, reason: it.reason })
    }
  }

  expected.ignored.sort_by(it => it.entry)
  expect opening.decide(model.rules, model.log, model.now) == expected
  expected
}

// An entry's number once another is deleted.
fn renumbered(number: Int, deleted: Int) -> Int {
  if number > deleted { number - 1 } else { number }
}

// Deleting a withdrawal that didn't count takes away its own line, and changes nothing else. This
// has no help from the model.
fn expect_refusals_change_nothing(model: Model, decision: Decision) {
  for index, refused in decision.ignored {
    if model.log[refused.entry - 1] is not :withdraw(_) { continue }
    var log = copy model.log, expected = copy decision
    _ = log.remove(refused.entry - 1)
    _ = expected.ignored.remove(index)
    for edit entry in log {
      if edit entry is :withdraw(it) { it.entry = renumbered(it.entry, refused.entry) }
    }

    for edit it in expected.ignored { it.entry = renumbered(it.entry, refused.entry) }
    for edit it in expected.withdrawn {
      it.entry = renumbered(it.entry, refused.entry)
      it.by = renumbered(it.by, refused.entry)
    }

    expect opening.decide(model.rules, log, model.now) == expected
  }
}

// Compares the decisions just before and just after each withdrawal, with no help from the model.
fn expect_nothing_cleared(model: Model) {
  for index, entry in model.log {
    if entry is not :withdraw(_) { continue }
    before = opening.decide(model.rules, model.log[..index], entry.time())
    after = opening.decide(model.rules, model.log[..index + 1], entry.time())
    for food in before.unusable_food {
      expect after.unusable_food.any(it => it.ingredient == food.ingredient)
    }

    for position, check in before.checks {
      status = after.checks[position].status
      if check.status is :failed | :awaiting_recheck {
        expect status == check.status or status == :failed
      }
    }
  }
}

test "withdrawals match a plain model, and clear no food and no failure" (seed: u32) {
  for model in mornings(seed).map(it => with_withdrawals(it, seed)) {
    expect_refusals_change_nothing(model, compare_with(model))
    expect_nothing_cleared(model)
  }
}

test "withdrawals match a plain model on many mornings, which often have each outcome" {
  set_time_limit(480s)
  var made = 0, reasons = Map<WhyIgnored, Int>()
  for seed in 0..2000 {
    for model in mornings(seed).map(it => with_withdrawals(it, seed)) {
      decision = compare_with(model)
      expect_refusals_change_nothing(model, decision)
      expect_nothing_cleared(model)
      made += decision.withdrawn.size
      for ignored in decision.ignored { reasons.increment(ignored.why) }
    }
  }

  expect made >= 1000
  for why in WhyIgnored.all {
    if why != :food_stays_unusable { expect reasons[why] >= 1000 }
  }
}

test "withdrawals match a plain model on every log of up to seven entries for one check" {
  set_time_limit(480s)
  one_check = Rules {
    dishes: [chain.Dish { name: "Soda", needs: [] }],
    checks: [chain.Check { name: "clean", action: "mop" }],
  }

  var pending: List<List<Entry>> = [[]]
  while pending.pop() is some(log) {
    model = Model { rules: one_check, log }
    expect_refusals_change_nothing(model, compare_with(model))
    if log.size == 7 { continue }
    var entries: List<Entry> = [
      answer("clean", true),
      answer("clean", false),
      action("clean", "mop"),
    ]
    for index, entry in log {
      if entry is not :withdraw(_) { entries.push(withdraw(index + 1)) }
    }

    pending += entries.map(entry => log + [entry])
  }
}
