// Writes a decision for the manager to read.
import printf
import ./chain { Check, Name, Rules }
import ./checks { Number, Value }
import ./clock { Time }
import ./decision {
  Cause, CheckResult, Decision, Exposure, Fix, Impact, Listing, Step, UnusableFood, Verdict,
  WhyIgnored, Withdrawn,
}
import ./journal { Placement }

table headline(verdict: Verdict) -> Str {
  :open_fully   => "OPEN FULLY"
  :reduced_menu => "OPEN WITH A REDUCED MENU"
  :stay_closed  => "STAY CLOSED"
}

table explain(why: WhyIgnored) -> Str {
  :no_action_yet       => "a recheck counts only after the corrective action"
  :no_first_reading    => "there's no reading to recheck, so log it as a reading"
  :wrong_action        => "it isn't the action that the check requires"
  :nothing_to_correct  => "the check wasn't waiting for its action"
  :already_withdrawn   => "that entry was already withdrawn"
  :failure_stands      => "a failed reading is never withdrawn, as a log can't show it was a mistake"
  :food_stays_unusable => "it would clear unusable food, which has to be replaced"
}

// `rules` are those that the decision came from.
pub fn write(rules: Rules, decision: Decision) -> Text {
  checks = Map.of(rules.checks, check => (check.name, check))
  available = decision.dishes.filter(dish => dish.status == :available)
  blocked = decision.dishes.filter(dish => dish.status == :blocked)
  "{headline(decision.verdict)}: {available.size} of {dishes(decision.dishes.size)} available\n"
    + (if decision.as_of is some(now) { "As of {now}\n" } else { "" })
    + section("Food on the clock", (decision.exposure else []).map(exposure_line))
    + section("Available", available.map(dish => dish.name))
    + section(
      "Backups to use",
      decision.backups.map(it => "{it.use}, in place of {it.in_place_of}"),
    )
    + section("Blocked", blocked.flat_map(blocked_lines))
    + section("Fixes, best first", fix_lines(checks, decision.fixes, decision.as_of))
    + section(
      "Checks not passed",
      decision.checks.filter_map(result => check_line(checks[result.name], result)),
    )
    + section("Unusable food", decision.unusable_food.map(food_line))
    + section("What each failure affects", decision.impacts.flat_map(impact_lines))
    + section("Withdrawn entries", decision.withdrawn.map(withdrawn_line))
    + section(
      "Entries that didn't count",
      decision.ignored.map(it => "entry {it.entry}: {explain(it.why)}"),
    )
}

fn exposure_line(food: Exposure) -> Text {
  line = "{food.ingredient}: {minutes(food.used)} used, {food.left} left"
  if food.until is some(time) { "{line}; usable until {time}" } else { line }
}

fn blocked_lines(dish: Listing) -> List<Text> {
  [dish.name]
    + dish.reasons.map(reason => "  {reason.path.join(" > ")}: {cause_text(reason.cause)}")
}

fn fix_lines(checks: Map<Name, Check>, fixes: [Fix], as_of: Time?) -> List<Text> {
  var lines = List<Text>()
  if as_of is some(now) and not fixes.is_empty() { lines.push("Planned as if done now, at {now}") }
  for index, fix in fixes {
    lines.push("{index + 1}. Restores {dishes(fix.restores.size)}: {fix.restores.join(", ")}")
    for step in fix.steps { lines.push("   - {step_text(checks, step)}") }
    lines.push("   Then: {headline(fix.verdict)}")
  }

  lines
}

fn step_text(checks: Map<Name, Check>, step: Step) -> Text {
  match step {
    :reading(measure) => "check \"{measure.check}\", which must be {target(checks[measure.check])}"
    :recheck(measure) =>
      "recheck \"{measure.check}\", which must be {target(checks[measure.check])}"
    :action(action) => "{action.did}, for \"{action.check}\""
    :replace(food) => "replace {food.ingredient} with fresh stock{destination(food, "in")}"
    :move(food) => "move {food.ingredient}{destination(food, "to")}"
  }
}

fn destination(food: Placement, preposition: Str) -> Text {
  if food.into is some(unit) { " {preposition} {unit}" } else { "" }
}

fn impact_lines(impact: Impact) -> List<Text> {
  blocks = if impact.blocks.is_empty() { "no dishes" } else { impact.blocks.join(", ") }
  [cause_text(impact.cause), "  stops {impact.stops.join(", ")}", "  blocks {blocks}"]
}

fn cause_text(cause: Cause) -> Text {
  match cause {
    :check(name) => "\"{name}\" hasn't passed"
    :unusable_food(name) => "the stock of {name} is unusable"
  }
}

fn check_line(check: Check, result: CheckResult) -> Text? {
  state = match result.status {
    :passed => return none
    :skipped => "skipped"
    :failed => "failed"
    :awaiting_recheck => "awaiting a recheck"
    :expired => "expired"
  }

  line = "{check.name} ({check.level.name}): {state}"
  if result.passed_at is some(time) and result.good_for is some(limit) {
    return "{line}; passed at {time}, good for {minutes(limit)}"
  }

  value = result.failed_with else return line
  "{line}; was {value_text(check, value)}, must be {target(check)}"
}

fn food_line(food: UnusableFood) -> Text {
  check = food.spoiled_by else return "{food.ingredient}: discarded"
  "{food.ingredient}: ruled out by \"{check}\""
}

// A line break in the reason could forge a line.
fn withdrawn_line(made: Withdrawn) -> Text {
  "entry {made.entry}, by entry {made.by}: {printf.replace_control_chars(made.reason)}"
}

fn value_text(check: Check, value: Value) -> Text {
  match value {
    :number(number) => with_unit(check, number)
    :answer(is_yes) => if is_yes { "yes" } else { "no" }
  }
}

// What a reading has to be, to pass.
fn target(check: Check) -> Text {
  range = check.range else return "yes"
  match (range.min, range.max) {
    (some(low), some(high)) => "{low.text().without_trailing_zeros()} to {with_unit(check, high)}"
    (some(low), none) => "at least {with_unit(check, low)}"
    (none, some(high)) => "at most {with_unit(check, high)}"
    (none, none) => panic("a range has an end")
  }
}

fn with_unit(check: Check, number: Number) -> Text {
  digits = number.text().without_trailing_zeros()
  if check.unit is some(unit) { "{digits} {unit}" } else { digits }
}

fn dishes(count: Int) -> Text { count.with_noun("dish", "dishes") }
fn minutes(count: Int) -> Text { count.with_noun("minute", "minutes") }

fn section(title: Str, lines: [Text]) -> Text {
  if lines.is_empty() { return "" }
  var text = "\n{title}\n"
  for line in lines { text.add("  {line}\n") }
  text
}
