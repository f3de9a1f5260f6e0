// The sample restaurant that the tests share.
import json
import ./chain { Check, Equipment, Name, Rules }
import ./checks { Number, Range, Spoilage }
import ./clock { Time, TimeLimit }
import ./decision { Decision, Step }
import ./journal { Action, Discard, Entry, Placement, Reading, Withdrawal }
import ./opening

pub const rules_json: [u8] = embed "../examples/rules.json"
pub const timed_rules_json: [u8] = embed "../examples/timed-rules.json"
pub const morning_json: [u8] = embed "../examples/morning.json"

// Some of its checks.
pub const walk_in = "walk-in temperature"
pub const reach_in = "reach-in temperature"
pub const fryer = "fryer temperature"
pub const spare = "spare fryer temperature"
pub const hot_water = "hot water"
pub const boards = "boards are clean"
pub const in_date = "chicken is in date"
pub const hours = "hours without power"  // `with_mains` adds this one.

// The corrective action for the walk-in and the reach-in.
pub const reset = "reset the compressor"

// What's left of the menu without the walk-in's food, and without just the chicken.
pub const without_walk_in: List<Text> = ["Burger", "Fries", "Soda"]
pub const without_chicken: List<Text> = ["Burger", "Side salad", "Fries", "Soda"]

pub fn rules() -> Rules { json.decode_strict<Rules>(rules_json) }
pub fn timed_rules() -> Rules { json.decode_strict<Rules>(timed_rules_json) }
pub fn morning() -> List<Entry> { json.decode_strict<List<Entry>>(morning_json) }

pub fn with_spoilage(take changed: Rules, name: Str, spoils_food: Spoilage?) -> Rules {
  edit check = changed.checks.first_where(check => check.name == name) else panic("it's a check")
  check.spoils_food = spoils_food
  changed
}

pub fn with_good_for(take changed: Rules, name: Str, limit: TimeLimit) -> Rules {
  edit check = changed.checks.first_where(check => check.name == name) else panic("it's a check")
  check.good_for = limit
  changed
}

pub fn with_max_exposure(take changed: Rules, name: Str, limit: TimeLimit) -> Rules {
  edit food = changed.ingredients.first_where(food => food.name == name) else panic("it's food")
  food.max_exposure = limit
  changed
}

pub fn with_need(take changed: Rules, name: Str, needed: Name) -> Rules {
  edit unit = changed.equipment.first_where(unit => unit.name == name) else panic("it's equipment")
  unit.needs.push(needed)
  changed
}

// These units need the mains, which a generator backs up.
pub fn with_mains(take changed: Rules, units: [Str]) -> Rules {
  for unit in units { changed = with_need(changed, unit, "mains") }
  changed.equipment.push(Equipment { name: "mains", backups: ["generator"] })
  changed.equipment.push(Equipment { name: "generator" })
  changed.checks.push(Check {
    name: hours,
    of: "mains",
    range: Range { max: 0 },
    action: "reset the breaker",
    spoils_food: :outside(Range { max: 4 }),
  })

  changed
}

pub fn reading(check: Str, value: Number) -> Entry {
  :reading(Reading { check, value: :number(value) })
}

pub fn recheck(check: Str, value: Number) -> Entry {
  :recheck(Reading { check, value: :number(value) })
}

pub fn answer(check: Str, is_yes: Bool) -> Entry {
  :reading(Reading { check, value: :answer(is_yes) })
}

pub fn action(check: Str, did: Str) -> Entry { :action(Action { check, did }) }
pub fn discard(ingredient: Str) -> Entry { :discard(Discard { ingredient }) }

pub fn restock(ingredient: Str, into: Str? = none) -> Entry {
  :replace(Placement { ingredient, into })
}

pub fn move(ingredient: Str, into: Str? = none) -> Entry { :move(Placement { ingredient, into }) }

pub fn withdraw(entry: Int, reason: Str = "a slip") -> Entry {
  :withdraw(Withdrawal { entry, reason })
}

fn passing(check: Check) -> Entry {
  range = check.range else return answer(check.name, true)
  reading(check.name, range.min else range.max else panic("a range has an end"))
}

// A log in which every check passes, apart from these, which it leaves out.
pub fn all_but(left_out: [Str]) -> List<Entry> {
  rules().checks.filter(check => not left_out.has(check.name)).map(passing)
}

// A log in which every check passes at first, and then these things happen.
pub fn then(later: [Entry]) -> List<Entry> { all_but([]) + later }

pub fn time(text: Str) -> Time { Time.read(text) else panic("it's a time") }

pub fn with_time(take entry: Entry, when: Time?) -> Entry {
  match edit entry {
    :reading(taken) | :recheck(taken) => taken.at = when
    :action(done) => done.at = when
    :discard(food) => food.at = when
    :replace(food) | :move(food) => food.at = when
    :withdraw(withdrawal) => withdrawal.at = when
  }

  entry
}

pub fn at(when: Str, entry: Entry) -> Entry { with_time(entry, time(when)) }

// The walk-in is warm enough to expose food, and not to spoil it at once.
pub fn warm_walk_in() -> Entry { at("06:00", reading(walk_in, 44)) }

pub fn mended_walk_in(rechecked_at: Str = "06:30") -> List<Entry> {
  [warm_walk_in(), at("06:10", action(walk_in, reset)), at(rechecked_at, recheck(walk_in, 40))]
}

pub fn both_move(when: Str) -> List<Entry> {
  ["chicken", "lettuce"].map(food => at(when, move(food, "reach-in")))
}

// A log in which every check passes at 05:00, and then these things happen.
pub fn from_dawn(chain_rules: Rules, later: [Entry]) -> List<Entry> {
  chain_rules.checks.map(check => at("05:00", passing(check))) + later
}

pub fn decided_at(now: Str, chain_rules: Rules, after_dawn: [Entry]) -> Decision {
  opening.decide(chain_rules, from_dawn(chain_rules, after_dawn), time(now))
}

pub fn available_in(decision: Decision) -> List<Text> {
  decision.dishes.filter(dish => dish.status == :available).map(dish => dish.name)
}

// Each unusable food, and what ruled it out.
pub fn unusable_in(decision: Decision) -> List<Text> {
  decision.unusable_food
    .map(food => "{food.ingredient}: {food.spoiled_by else "discarded"}")
    .sorted()
}

fn brief(step: Step) -> Text {
  match step {
    :reading(measure) => "read {measure.check}"
    :recheck(measure) => "recheck {measure.check}"
    :action(action) => action.did
    :replace(food) => "new {food.ingredient} in {food.into else "store"}"
    :move(food) => "move {food.ingredient} to {food.into else "store"}"
  }
}

// Each fix, as the number of dishes that it restores and its steps.
pub fn fixes_in(decision: Decision) -> List<Text> {
  decision.fixes.map(fix => "{fix.restores.size}: {fix.steps.map(brief).join(", ")}")
}

pub fn planned_for(chain_rules: Rules, log: [Entry]) -> List<Text> {
  fixes_in(opening.decide(chain_rules, log, none))
}
