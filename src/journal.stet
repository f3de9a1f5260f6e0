// The morning's log: what the manager measured and did, in the order that it happened.
import json { Json }
import ./chain { Name, Rules }
import ./checks { Value }
import ./clock { Minute, Time }
import ./kitchen { CheckId, ItemId, Kitchen, RulesError, has_just_the_approved }

part terms/journal

pub type Entry =
  | reading(Reading)
  | action(Action)
  | recheck(Reading)
  | discard(Discard)    // The manager rules the stock unusable.
  | replace(Placement)  // Fresh stock takes the place of all that there was.
  | move(Placement)     // The same stock goes into another unit.
  | withdraw(Withdrawal)

pub Entry is Json { tag = :member("type") }

pub data Reading { check: Name, value: Value, at: Time? = none }
pub data Action { check: Name, did: Name, at: Time? = none }
pub data Discard { ingredient: Name, at: Time? = none }

// With no `into`, the food goes where it's usually stored.
pub data Placement { ingredient: Name, into: Name? = none, at: Time? = none }

// `entry` is the number, from 1, of an earlier reading, recheck or action.
pub data Withdrawal { entry: Int, reason: Explanation, at: Time? = none }

pub type Explanation = Text where not it.is_empty(), "can't be empty"

pub fn Entry.time(self) -> Time? {
  match self {
    :reading(reading) | :recheck(reading) => reading.at
    :action(action) => action.at
    :discard(discard) => discard.at
    :replace(food) | :move(food) => food.at
    :withdraw(withdrawal) => withdrawal.at
  }
}

// A log with no times all happens at midnight. Rules with a time limit refuse such a log.
pub fn Entry.minute(self) -> Minute { @time()?.minute else 0 }

// An entry whose names have been looked up.
pub type Event =
  | reading(check: CheckId, value: Value, is_recheck: Bool)
  | action(check: CheckId, did: Name)
  | discard(ingredient: ItemId)
  | replace(ingredient: ItemId, place: ItemId?)
  | move(ingredient: ItemId, place: ItemId?)
  | nothing  // A withdrawal, which only acts on the log, or an entry that was withdrawn.

pub data Logged { event: Event, at: Minute }

// Entries are numbered from 1.
pub data LogError { entry: Int, mistake: Mistake }

pub type Mistake =
  | unknown_check(Text)
  | needs_number(Text)
  | needs_answer(Text)
  | unknown_ingredient(Text)
  | not_approved(ingredient: Text, unit: Text)
  | no_earlier_entry(Int)
  | cannot_be_withdrawn(Int)
  | needs_time
  | goes_back(from: Time, to: Time)
  | after_decision(at: Time, now: Time)

pub LogError is Shown {
  fn text(self) -> Text {
    reason = match @mistake {
      :unknown_check(name) => "no check is named \"{name}\""
      :needs_number(name) => "the check \"{name}\" takes a number"
      :needs_answer(name) => "the check \"{name}\" takes true or false"
      :unknown_ingredient(name) => "no ingredient is named \"{name}\""
      :not_approved(ingredient, unit) => "\"{unit}\" isn't approved to store \"{ingredient}\""
      :no_earlier_entry(number) => "there's no earlier entry {number} to withdraw"
      :cannot_be_withdrawn(number) =>
        "entry {number} can't be withdrawn, as it isn't a reading, a recheck or an action"
      :needs_time => "it needs an \"at\", as all do if one has it or the rules have a time limit"
      :goes_back(from, to) => "the time goes back from {from} to {to}"
      :after_decision(at, now) => "it's at {at}, which is after the time of the decision, {now}"
    }

    "entry {@entry}: {reason}"
  }
}

// One mistake refuses the whole log, since the entry that's left out could be a failure.
pub fn resolve(kitchen: Kitchen, log: [Entry]) -> List<Logged> {
  claim succeeds == every index, entry in log { makes_sense(kitchen.rules, log[..index], entry) }
  claim if succeeds {
    is_resolved(kitchen, log, result) and withdraws_earlier_entries(log)
  }

  claim if succeeds {
    every logged in result { logged.event.fits(kitchen) }
  }

  var events = List<Logged>()
  for index, entry in log {
    event = resolve_entry(kitchen, log[..index], entry) catch mistake {
      fail LogError { entry: index + 1, mistake }
    }

    events.push(Logged { event, at: entry.minute() })
  }

  events
}

pub fn check_times(rules: Rules, log: [Entry], now: Time?) {
  claim succeeds == (has_needed_times(rules, log, now) and is_in_order(log, now))

  match rules.first_timed() {
    some(name) => if now is none { fail RulesError.needs_now(name) }
    none => if log.all(entry => entry.time() is none) { return }
  }

  var latest = Time { minute: 0 }
  for index, entry in log {
    invariant if index == 0 { latest.minute == 0 } else { log[index - 1].time() == latest }
    invariant every done in 0..index { log[done].time() is not none }
    invariant every done in 0..index - 1 { log[done].minute() <= log[done + 1].minute() }

    at = entry.time() else fail LogError { entry: index + 1, mistake: :needs_time }
    if at.minute < latest.minute {
      fail LogError { entry: index + 1, mistake: :goes_back(latest, at) }
    }

    latest = at
  }

  if now is some(end) and end.minute < latest.minute {
    fail LogError { entry: log.size, mistake: :after_decision(latest, end) }
  }
}

fn resolve_entry(kitchen: Kitchen, earlier: [Entry], entry: Entry) -> Event {
  claim succeeds == makes_sense(kitchen.rules, earlier, entry)
  claim if succeeds { result.stands_for(kitchen, entry) and result.fits(kitchen) }

  match entry {
    :reading(reading) => resolve_reading(kitchen, reading, is_recheck: false)
    :recheck(reading) => resolve_reading(kitchen, reading, is_recheck: true)
    :action(action) => :action(find_check(kitchen, action.check), action.did)
    :discard(discard) => :discard(find_ingredient(kitchen, discard.ingredient))
    :replace(food) => :replace(find_ingredient(kitchen, food.ingredient), find_place(kitchen, food))
    :move(food) => :move(find_ingredient(kitchen, food.ingredient), find_place(kitchen, food))
    :withdraw(withdrawal) => resolve_withdrawal(earlier, withdrawal.entry)
  }
}

fn resolve_withdrawal(earlier: [Entry], number: Int) -> Event {
  if not (1 <= number <= earlier.size) { fail Mistake.no_earlier_entry(number) }
  if earlier[number - 1] is :reading(_) | :recheck(_) | :action(_) { return :nothing }
  fail Mistake.cannot_be_withdrawn(number)
}

fn resolve_reading(kitchen: Kitchen, reading: Reading, is_recheck: Bool) -> Event {
  id = find_check(kitchen, reading.check)
  if not kitchen.checks[id].limits.fits(reading.value) {
    fail match reading.value {
      :number(_) => Mistake.needs_answer(reading.check)
      :answer(_) => Mistake.needs_number(reading.check)
    }
  }

  :reading(id, reading.value, is_recheck)
}

fn find_check(kitchen: Kitchen, name: Str) -> CheckId {
  kitchen.find_check(name) else fail Mistake.unknown_check(name)
}

fn find_ingredient(kitchen: Kitchen, name: Str) -> ItemId {
  claim succeeds == kitchen.rules.is_ingredient(name)
  claim if succeeds { kitchen.is_ingredient(result, name) }

  if kitchen.find_item(name) is some(id) and kitchen.items[id].kind == :ingredient { return id }
  fail Mistake.unknown_ingredient(name)
}

fn find_place(kitchen: Kitchen, food: Placement) -> ItemId? {
  claim succeeds == is_approved(kitchen.rules, food)
  claim if succeeds { kitchen.is_place(result, food.destination(kitchen.rules)) }

  storage = kitchen.items[find_ingredient(kitchen, food.ingredient)].storage
  name = food.into else return storage.first()
  proof if kitchen.rules.usual_storage(food.ingredient) is some(usual) {
    has_just_the_approved(kitchen, storage, usual, name)
  }

  if kitchen.find_item(name) is some(unit) and storage.has(unit) { return unit }
  fail Mistake.not_approved(food.ingredient, name)
}
