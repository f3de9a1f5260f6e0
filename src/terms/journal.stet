// What makes a log acceptable, and what it means for an event to stand for an entry.
part of journal

spec fn makes_sense(rules: Rules, earlier: [Entry], entry: Entry) -> Bool {
  match entry {
    :reading(reading) | :recheck(reading) => any check in rules.checks {
      check.name == reading.check and (check.range is none) == (reading.value is :answer(_))
    }
    :action(action) => any check in rules.checks { check.name == action.check }
    :discard(discard) => rules.is_ingredient(discard.ingredient)
    :replace(food) | :move(food) => is_approved(rules, food)
    :withdraw(withdrawal) =>
      earlier.get(withdrawal.entry - 1) is some(:reading(_) | :recheck(_) | :action(_))
  }
}

spec fn is_approved(rules: Rules, food: Placement) -> Bool {
  rules.is_ingredient(food.ingredient)
    and if food.into is some(unit) {
      rules.usual_storage(food.ingredient) is some(usual) and rules.approves(usual, unit)
    } else {
      true
    }
}

// Whether the event says just what the entry does.
pub spec fn Event.stands_for(self, kitchen: Kitchen, entry: Entry) -> Bool {
  match (self, entry) {
    (:reading(check, value, false), :reading(reading))
      | (:reading(check, value, true), :recheck(reading)) =>
        kitchen.find_check(reading.check) == check and value == reading.value
    (:action(check, did), :action(action)) =>
      kitchen.find_check(action.check) == check and did == action.did
    (:discard(item), :discard(discard)) => kitchen.is_ingredient(item, discard.ingredient)
    (:replace(item, place), :replace(food)) | (:move(item, place), :move(food)) =>
      kitchen.is_ingredient(item, food.ingredient)
        and kitchen.is_place(place, food.destination(kitchen.rules))
    (:nothing, :withdraw(_)) => true
    else => false
  }
}

// Each id is one of this kitchen's, and food only goes into its own storage.
pub spec fn Event.fits(self, kitchen: Kitchen) -> Bool {
  match self {
    :reading(check, _, _) | :action(check, _) => Int(check) < kitchen.checks.size
    :discard(food) => kitchen.can_keep(food, none)
    :replace(food, place) | :move(food, place) => kitchen.can_keep(food, place)
    :nothing => true
  }
}

pub spec fn Placement.destination(self, rules: Rules) -> Name? {
  @into else rules.usual_storage(@ingredient)
}

// Every entry is kept, in its order, and none is added.
pub spec fn is_resolved(kitchen: Kitchen, log: [Entry], events: [Logged]) -> Bool {
  events.size == log.size and every index, logged in events {
    logged.event.stands_for(kitchen, log[index]) and logged.at == log[index].minute()
  }
}

pub spec fn withdraws_earlier_entries(log: [Entry]) -> Bool {
  every at, entry in log {
    if entry is :withdraw(it) {
      1 <= it.entry <= at and log[it.entry - 1] is :reading(_) | :recheck(_) | :action(_)
    }
  }
}

// All entries have a time or none does, and time never goes back, up to the decision.
pub spec fn is_in_order(log: [Entry], now: Time?) -> Bool {
  (every entry in log { entry.time() is none }) or every index, entry in log {
    next = if index + 1 < log.size { log[index + 1].time() } else { now }
    entry.time() is some(at) and not (next is some(later) and later.minute < at.minute)
  }
}

pub spec fn has_needed_times(rules: Rules, log: [Entry], now: Time?) -> Bool {
  has_limit = (any food in rules.ingredients { food.max_exposure is not none })
    or any check in rules.checks { check.good_for is not none }
  not has_limit or (now is not none and every entry in log { entry.time() is not none })
}
