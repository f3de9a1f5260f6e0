// Follows failures through the kitchen's links, to find what's in service and what can be served.
import ./chain { Name }
import ./checks { stops_service }
import ./history
import ./journal { Entry }
import ./kitchen { CheckId, ItemId, Kitchen, Need, are_before }
import ./morning { Morning, has_left, is_status_in_log, is_unusable }
import ./readiness

part proofs/service

// What takes an item out of service in the first place.
pub type Fault = check(CheckId) | unusable_food(ItemId)

pub type Service {
  pub readonly faults: SideTable<ItemId, List<Fault>>,  // Each item's own, not those it inherits.
  pub readonly in_service: SideTable<ItemId, Bool>,
  pub readonly is_available: List<Bool>,  // For each dish, in the menu's order.
}

spec fn is_stopped_by(kitchen: Kitchen, morning: Morning, check: Int, item: Int) -> Bool {
  kitchen.checks.get(check) is some(rule)
    and morning.statuses.items.get(check) is some(status)
    and Int(rule.subject) == item
    and stops_service(rule.level, status)
}

// Whether the check is a critical one of this unit, and was skipped.
spec fn is_unchecked(kitchen: Kitchen, morning: Morning, check: Int, unit: ItemId) -> Bool {
  kitchen.checks.get(check) is some(rule)
    and rule.subject == unit
    and rule.level == :critical
    and morning.statuses.items.get(check) == :skipped
}

spec fn has_bad_stock(kitchen: Kitchen, morning: Morning, item: Int) -> Bool {
  some(some(stock)) = morning.stocks.items.get(item) else return false
  stock.ruling is not none or any unit in stock.earlier_places {
    any check in 0..kitchen.checks.size { is_unchecked(kitchen, morning, check, unit) }
  }
}

pub spec fn has_fault(kitchen: Kitchen, morning: Morning, item: Int) -> Bool {
  has_bad_stock(kitchen, morning, item)
    or any check in 0..kitchen.checks.size { is_stopped_by(kitchen, morning, check, item) }
}

pub spec fn are_met(needs: [Need], in_service: [Bool]) -> Bool {
  every need in needs {
    any choice in need { in_service.get(Int(choice)) == true }
  }
}

pub spec fn is_stored_well(morning: Morning, item: Int, in_service: [Bool]) -> Bool {
  some(some(stock)) = morning.stocks.items.get(item) else return true
  unit = stock.place else return true
  in_service.get(Int(unit)) == true
}

pub spec fn is_ready(kitchen: Kitchen, morning: Morning, item: Int, in_service: [Bool]) -> Bool {
  not has_fault(kitchen, morning, item)
    and is_stored_well(morning, item, in_service)
    and kitchen.items.get(item) is some(rule)
    and are_met(rule.needs, in_service)
}

pub spec fn Fault.fits(self, kitchen: Kitchen) -> Bool {
  match self {
    :check(check) => Int(check) < kitchen.checks.size
    :unusable_food(food) => Int(food) < kitchen.items.size
  }
}

spec fn all_fit(faults: [List<Fault>], kitchen: Kitchen) -> Bool {
  every own in faults {
    every fault in own { fault.fits(kitchen) }
  }
}

pub spec fn Service.fits(self, kitchen: Kitchen) -> Bool {
  @in_service.items.size == kitchen.items.size
    and @is_available.size == kitchen.dishes.size
    and @faults.items.size == kitchen.items.size
    and all_fit(@faults.items, kitchen)
}

// Both lists say which items are in service, or both which dishes are available.
pub spec fn has_all(now: [Bool], earlier: [Bool]) -> Bool {
  now.size == earlier.size and every index, was_in in earlier { now[index] or not was_in }
}

pub spec fn is_served_by(kitchen: Kitchen, dish: Int, in_service: [Bool]) -> Bool {
  in_service.get(Int(kitchen.restaurant)) == true
    and kitchen.dishes.get(dish) is some(rule)
    and are_met(rule.needs, in_service)
}

spec fn waits_for(kitchen: Kitchen, morning: Morning, item: ItemId, check: CheckId) -> Bool {
  rule = kitchen.checks.get(Int(check)) else return false
  is_unchecked(kitchen, morning, Int(check), rule.subject) and has_left(morning, item, rule.subject)
}

pub spec fn holds_back(kitchen: Kitchen, morning: Morning, check: CheckId, item: ItemId) -> Bool {
  is_stopped_by(kitchen, morning, Int(check), Int(item)) or waits_for(kitchen, morning, item, check)
}

spec fn lists_stock_faults(own: [Fault], kitchen: Kitchen, morning: Morning, item: ItemId) -> Bool {
  (own.has(:unusable_food(item)) or not is_unusable(morning, item)) and every check: CheckId {
    own.has(:check(check)) or not waits_for(kitchen, morning, item, check)
  }
}

spec fn lists_every_fault(faults: [List<Fault>], kitchen: Kitchen, morning: Morning) -> Bool {
  faults.size == kitchen.items.size and every index, own in faults {
    lists_stock_faults(own, kitchen, morning, ItemId(index)) and every check: CheckId {
      own.has(:check(check)) or not is_stopped_by(kitchen, morning, Int(check), index)
    }
  }
}

// Whether it's what `assess` gives for this morning.
pub spec fn Service.is_of(self, kitchen: Kitchen, morning: Morning) -> Bool {
  morning.fits(kitchen)
    and @fits(kitchen)
    and lists_every_fault(@faults.items, kitchen, morning)
    and is_settled(kitchen, morning, @in_service.items)
    and every dish, is_available in @is_available {
      is_available == is_served_by(kitchen, dish, @in_service.items)
    }
}

pub fn assess(kitchen: Kitchen, morning: Morning) -> Service {
  proved require morning.fits(kitchen)
  claim never panics
  claim result.is_of(kitchen, morning)
  claim result.in_service.items.size == kitchen.items.size
  claim result.is_available.size == kitchen.dishes.size

  // An item is in service exactly when it has no fault, and all that it needs is in service.
  claim every item, is_in_service in result.in_service.items {
    is_in_service == is_ready(kitchen, morning, item, result.in_service.items)
  }

  // A dish is available exactly when the restaurant and all that the dish needs are in service.
  claim every index, dish in kitchen.dishes {
    result.is_available[index]
      == (result.in_service[kitchen.restaurant] and are_met(dish.needs, result.in_service.items))
  }

  // Nothing is used before its critical checks have passed.
  claim every index, check in kitchen.checks {
    if check.level == :critical
        and morning.statuses.items.get(index) is some(status)
        and status != :passed {
      result.in_service.items.get(Int(check.subject)) != true
    }
  }

  // Unusable food is never used, whatever state its storage is in.
  claim every item, stock in morning.stocks.items {
    if stock?.ruling is not none { result.in_service.items.get(item) != true }
  }

  // Nothing is served while something essential is out, along with all of its backups.
  claim if result.is_available.has(true) {
    are_met(kitchen.items[kitchen.restaurant].needs, result.in_service.items)
  }

  // Following the links gives the menu that following the chain's own names would.
  claim every log: List<Entry> {
    every index, dish in kitchen.rules.dishes {
      if morning.agrees_with(kitchen, log) {
        result.is_available[index] == readiness.can_serve(kitchen.rules, log, dish)
      }
    }
  }

  // If nothing is wrong with any item, no dish is blocked.
  claim every log: List<Entry> {
    if morning.agrees_with(kitchen, log) and readiness.is_all_sound(kitchen.rules, log) {
      not result.is_available.has(false)
    }
  }

  faults = find_faults(kitchen, morning)
  var in_service = SideTable<ItemId, Bool>.new()
  for id: ItemId, item in kitchen.items {
    invariant in_service.items.size == Int(id)

    // An item only needs earlier ones, so its answer is final once it's pushed.
    invariant every done in 0..Int(id) {
      in_service.items[done] == is_ready(kitchen, morning, done, in_service.items)
    }

    is_stored = if morning.place(id) is some(unit) { in_service[unit] } else { true }
    in_service.push(faults[id].is_empty() and is_stored and meets_all(item.needs, in_service))
  }

  can_open = in_service[kitchen.restaurant]
  is_available = kitchen.dishes.map(dish => can_open and meets_all(dish.needs, in_service))
  prove every log: List<Entry> {
    every index, dish in kitchen.rules.dishes {
      if morning.agrees_with(kitchen, log) {
        is_available[index] == readiness.can_serve(kitchen.rules, log, dish)
      }
    }
  } by {
    serves_by_name(kitchen, morning, log, in_service.items, index)
  }

  prove every log: List<Entry> {
    if morning.agrees_with(kitchen, log) and readiness.is_all_sound(kitchen.rules, log) {
      not in_service.items.has(false)
    }
  }

  Service { faults, in_service, is_available }
}

fn meets_all(needs: [Need], in_service: SideTable<ItemId, Bool>) -> Bool {
  proved require are_before(needs, in_service.items.size)
  claim result == are_met(needs, in_service.items)

  needs.all(need => need.any(choice => in_service[choice]))
}

fn find_faults(kitchen: Kitchen, morning: Morning) -> SideTable<ItemId, List<Fault>> {
  proved require morning.fits(kitchen)
  claim all_fit(result.items, kitchen)
  claim lists_every_fault(result.items, kitchen, morning)
  claim result.items.size == kitchen.items.size
  claim every index, own in result.items {
    own.is_empty() == not has_fault(kitchen, morning, index)
  }

  var faults = SideTable<ItemId, List<Fault>>.new()
  for id: ItemId, _ in kitchen.items { faults.push(stock_faults(kitchen, morning, id)) }
  for id: CheckId, check in kitchen.checks {
    invariant every index, own in faults.items {
      lists_stock_faults(own, kitchen, morning, ItemId(index))
    }

    invariant every index, own in faults.items {
      every done in 0..Int(id) {
        own.has(:check(CheckId(done))) or not is_stopped_by(kitchen, morning, done, index)
      }
    }

    invariant every index, own in faults.items {
      own.is_empty()
        == not (has_bad_stock(kitchen, morning, index)
          or any done in 0..Int(id) { is_stopped_by(kitchen, morning, done, index) })
    }

    if stops_service(check.level, morning.statuses[id]) { faults[check.subject].push(:check(id)) }
  }

  faults
}

fn stock_faults(kitchen: Kitchen, morning: Morning, item: ItemId) -> List<Fault> {
  proved require morning.fits(kitchen), Int(item) < kitchen.items.size
  claim every fault in result { fault.fits(kitchen) }
  claim lists_stock_faults(result, kitchen, morning, item)
  claim result.is_empty() == not has_bad_stock(kitchen, morning, Int(item))

  stock = morning.stocks[item] else return []
  var faults = List<Fault>()
  if stock.ruling is not none { faults.push(:unusable_food(item)) }
  if stock.earlier_places.is_empty() { return faults }

  // Moving food doesn't get around a skipped check of the unit that it was in.
  for id: CheckId, check in kitchen.checks {
    is_unchecked = check.level == :critical and morning.statuses[id] == :skipped
    if is_unchecked and stock.earlier_places.has(check.subject) { faults.push(:check(id)) }
  }

  faults
}
