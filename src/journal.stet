// The morning's log: what the manager measured and did, in the order that it happened.
import json { Json }
import ./chain { Name }
import ./checks { Value }
import ./kitchen { CheckId, ItemId, Kitchen }

pub type Entry =
  | reading(Reading)
  | action(Action)
  | recheck(Reading)
  | discard(Discard)    // The manager rules the stock unusable.
  | replace(Placement)  // Fresh stock takes the place of all that there was.
  | move(Placement)     // The same stock goes into another unit.

pub Entry is Json { tag = :member("type") }

pub data Reading { check: Name, value: Value }
pub data Action { check: Name, did: Name }
pub data Discard { ingredient: Name }

// With no `into`, the food goes where it's usually stored.
pub data Placement { ingredient: Name, into: Name? = none }

// An entry whose names have been looked up.
pub type Event =
  | reading(check: CheckId, value: Value, is_recheck: Bool)
  | action(check: CheckId, did: Name)
  | discard(ingredient: ItemId)
  | replace(ingredient: ItemId, place: ItemId?)
  | move(ingredient: ItemId, place: ItemId?)

// Entries are numbered from 1.
pub data LogError { entry: Int, mistake: Mistake }

pub type Mistake =
  | unknown_check(Text)
  | needs_number(Text)
  | needs_answer(Text)
  | unknown_ingredient(Text)
  | not_approved(ingredient: Text, unit: Text)

pub LogError is Shown {
  fn text(self) -> Text {
    reason = match @mistake {
      :unknown_check(name) => "no check is named \"{name}\""
      :needs_number(name) => "the check \"{name}\" takes a number"
      :needs_answer(name) => "the check \"{name}\" takes true or false"
      :unknown_ingredient(name) => "no ingredient is named \"{name}\""
      :not_approved(ingredient, unit) => "\"{unit}\" isn't approved to store \"{ingredient}\""
    }

    "entry {@entry}: {reason}"
  }
}

// One mistake refuses the whole log, since the entry that's left out could be a failure.
pub fn resolve(kitchen: Kitchen, log: [Entry]) -> List<Event> {
  var events = List<Event>()
  for index, entry in log {
    event = resolve_entry(kitchen, entry) catch mistake {
      fail LogError { entry: index + 1, mistake }
    }

    events.push(event)
  }

  events
}

fn resolve_entry(kitchen: Kitchen, entry: Entry) -> Event {
  match entry {
    :reading(reading) => resolve_reading(kitchen, reading, is_recheck: false)
    :recheck(reading) => resolve_reading(kitchen, reading, is_recheck: true)
    :action(action) => :action(find_check(kitchen, action.check), action.did)
    :discard(discard) => :discard(find_ingredient(kitchen, discard.ingredient))
    :replace(food) => :replace(find_ingredient(kitchen, food.ingredient), find_place(kitchen, food))
    :move(food) => :move(find_ingredient(kitchen, food.ingredient), find_place(kitchen, food))
  }
}

fn resolve_reading(kitchen: Kitchen, reading: Reading, is_recheck: Bool) -> Event {
  id = find_check(kitchen, reading.check)
  if not kitchen.checks[id].limits.fits(reading.value) {
    fail match reading.value {
      :number(_) => Mistake.needs_answer(reading.check)
      :answer(_) => Mistake.needs_number(reading.check)
    }
  }

  :reading(id, reading.value, is_recheck)
}

fn find_check(kitchen: Kitchen, name: Str) -> CheckId {
  kitchen.find_check(name) else fail Mistake.unknown_check(name)
}

fn find_ingredient(kitchen: Kitchen, name: Str) -> ItemId {
  if kitchen.find_item(name) is some(id) and kitchen.items[id].kind == :ingredient { return id }
  fail Mistake.unknown_ingredient(name)
}

fn find_place(kitchen: Kitchen, food: Placement) -> ItemId? {
  storage = kitchen.items[find_ingredient(kitchen, food.ingredient)].storage
  name = food.into else return storage.first()
  if kitchen.find_item(name) is some(unit) and storage.has(unit) { return unit }
  fail Mistake.not_approved(food.ingredient, name)
}
