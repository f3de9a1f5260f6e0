// The sample restaurant that the tests share.
import json
import ./chain { Check, Name, Rules }
import ./checks { Number, Spoilage }
import ./clock { Time, TimeLimit }
import ./decision { Decision, Step }
import ./journal { Action, Discard, Entry, Placement, Reading, Withdrawal }
import ./opening

pub const rules_json: [u8] = embed "../examples/rules.json"
pub const timed_rules_json: [u8] = embed "../examples/timed-rules.json"

pub fn rules() -> Rules { json.decode_strict<Rules>(rules_json) }

pub fn with_spoilage(take changed: Rules, name: Str, spoils_food: Spoilage?) -> Rules {
  edit check = changed.checks.first_where(check => check.name == name) else panic("it's a check")
  check.spoils_food = spoils_food
  changed
}

pub fn with_good_for(take changed: Rules, name: Str, limit: TimeLimit) -> Rules {
  edit check = changed.checks.first_where(check => check.name == name) else panic("it's a check")
  check.good_for = limit
  changed
}

pub fn with_max_exposure(take changed: Rules, name: Str, limit: TimeLimit) -> Rules {
  edit food = changed.ingredients.first_where(food => food.name == name) else panic("it's food")
  food.max_exposure = limit
  changed
}

pub fn with_need(take changed: Rules, name: Str, needed: Name) -> Rules {
  edit unit = changed.equipment.first_where(unit => unit.name == name) else panic("it's equipment")
  unit.needs.push(needed)
  changed
}

pub fn reading(check: Str, value: Number) -> Entry {
  :reading(Reading { check, value: :number(value) })
}

pub fn recheck(check: Str, value: Number) -> Entry {
  :recheck(Reading { check, value: :number(value) })
}

pub fn answer(check: Str, is_yes: Bool) -> Entry {
  :reading(Reading { check, value: :answer(is_yes) })
}

pub fn action(check: Str, did: Str) -> Entry { :action(Action { check, did }) }
pub fn discard(ingredient: Str) -> Entry { :discard(Discard { ingredient }) }

pub fn restock(ingredient: Str, into: Str? = none) -> Entry {
  :replace(Placement { ingredient, into })
}

pub fn move(ingredient: Str, into: Str? = none) -> Entry { :move(Placement { ingredient, into }) }

pub fn withdraw(entry: Int, reason: Str = "a slip") -> Entry {
  :withdraw(Withdrawal { entry, reason })
}

fn passing(check: Check) -> Entry {
  range = check.range else return answer(check.name, true)
  reading(check.name, range.min else range.max else panic("a range has an end"))
}

// A log in which every check passes, apart from these, which it leaves out.
pub fn all_but(left_out: [Str]) -> List<Entry> {
  rules().checks.filter(check => not left_out.has(check.name)).map(passing)
}

// A log in which every check passes at first, and then these things happen.
pub fn then(later: [Entry]) -> List<Entry> { all_but([]) + later }

pub fn time(text: Str) -> Time { Time.read(text) else panic("it's a time") }

pub fn with_time(take entry: Entry, when: Time?) -> Entry {
  match edit entry {
    :reading(taken) | :recheck(taken) => taken.at = when
    :action(done) => done.at = when
    :discard(food) => food.at = when
    :replace(food) | :move(food) => food.at = when
    :withdraw(withdrawal) => withdrawal.at = when
  }

  entry
}

pub fn at(when: Str, entry: Entry) -> Entry { with_time(entry, time(when)) }

pub fn both_move(when: Str) -> List<Entry> {
  ["chicken", "lettuce"].map(food => at(when, move(food, "reach-in")))
}

// A log in which every check passes at 05:00, and then these things happen.
pub fn from_dawn(chain_rules: Rules, later: [Entry]) -> List<Entry> {
  chain_rules.checks.map(check => at("05:00", passing(check))) + later
}

pub fn decided_at(now: Str, chain_rules: Rules, after_dawn: [Entry]) -> Decision {
  opening.decide(chain_rules, from_dawn(chain_rules, after_dawn), time(now))
}

pub fn available_in(decision: Decision) -> List<Text> {
  decision.dishes.filter(dish => dish.status == :available).map(dish => dish.name)
}

// Each unusable food, and what ruled it out.
pub fn unusable_in(decision: Decision) -> List<Text> {
  decision.unusable_food
    .map(food => "{food.ingredient}: {food.spoiled_by else "discarded"}")
    .sorted()
}

fn brief(step: Step) -> Text {
  match step {
    :reading(measure) => "read {measure.check}"
    :recheck(measure) => "recheck {measure.check}"
    :action(action) => action.did
    :replace(food) => "new {food.ingredient} in {food.into else "store"}"
    :move(food) => "move {food.ingredient} to {food.into else "store"}"
  }
}

// Each fix, as the number of dishes that it restores and its steps.
pub fn fixes_in(decision: Decision) -> List<Text> {
  decision.fixes.map(fix => "{fix.restores.size}: {fix.steps.map(brief).join(", ")}")
}

pub fn planned_for(chain_rules: Rules, log: [Entry]) -> List<Text> {
  fixes_in(opening.decide(chain_rules, log, none))
}
