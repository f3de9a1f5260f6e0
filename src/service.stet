// Follows failures through the kitchen's links, to find what's in service and what can be served.
import ./chain { Name }
import ./journal { Entry }
import ./kitchen { CheckId, ItemId, Kitchen, Need, are_before }
import ./morning {
  Morning, covers_the_same, left_while_overdue, is_stopping, is_unusable, overdue_since_of,
  place_of,
}
import ./terms/history
import ./terms/readiness

part terms/service, proofs/service

// What takes an item out of service in the first place.
pub type Fault = check(CheckId) | unusable_food(ItemId)

pub type Service {
  pub readonly faults: SideTable<ItemId, List<Fault>>,  // Each item's own, not those it inherits.
  pub readonly in_service: SideTable<ItemId, Bool>,
  pub readonly is_available: List<Bool>,  // For each dish, in the menu's order.
}

pub fn assess(kitchen: Kitchen, morning: Morning) -> Service {
  proved require morning.fits(kitchen)
  claim never panics
  claim result.is_of(kitchen, morning)
  claim result.in_service.items.size == kitchen.items.size
  claim result.is_available.size == kitchen.dishes.size

  // An item is in service exactly when it has no fault, and all that it needs is in service.
  claim every item, is_in_service in result.in_service.items {
    is_in_service == is_ready(kitchen, morning, item, result.in_service.items)
  }

  // A dish is available exactly when the restaurant and all that the dish needs are in service.
  claim every index, dish in kitchen.dishes {
    result.is_available[index]
      == (result.in_service[kitchen.restaurant] and are_met(dish.needs, result.in_service.items))
  }

  // Following the links gives the menu that following the chain's own names would.
  claim every log: List<Entry> {
    every index, dish in kitchen.rules.dishes {
      if morning.agrees_with(kitchen, log) {
        result.is_available[index] == readiness.can_serve(kitchen.rules, log, morning.now, dish)
      }
    }
  }

  // If nothing is wrong with any item, no dish is blocked.
  claim every log: List<Entry> {
    if morning.agrees_with(kitchen, log)
        and readiness.is_all_sound(kitchen.rules, log, morning.now) {
      not result.is_available.has(false)
    }
  }

  faults = find_faults(kitchen, morning)
  var in_service = SideTable<ItemId, Bool>.new()
  for id: ItemId, item in kitchen.items {
    invariant in_service.items.size == Int(id)

    // An item only needs earlier ones, so its entry is final once it's pushed.
    invariant every done in 0..Int(id) {
      in_service.items[done] == is_ready(kitchen, morning, done, in_service.items)
    }

    is_stored = if morning.place(id) is some(unit) { in_service[unit] } else { true }
    in_service.push(faults[id].is_empty() and is_stored and meets_all(item.needs, in_service))
  }

  can_open = in_service[kitchen.restaurant]
  is_available = kitchen.dishes.map(dish => can_open and meets_all(dish.needs, in_service))
  prove every log: List<Entry> {
    every index, dish in kitchen.rules.dishes {
      if morning.agrees_with(kitchen, log) {
        is_available[index] == readiness.can_serve(kitchen.rules, log, morning.now, dish)
      }
    }
  } by {
    serves_by_name(kitchen, morning, log, in_service.items, index)
  }

  prove every log: List<Entry> {
    if morning.agrees_with(kitchen, log)
        and readiness.is_all_sound(kitchen.rules, log, morning.now) {
      not in_service.items.has(false)
    }
  }

  Service { faults, in_service, is_available }
}

fn meets_all(needs: [Need], in_service: SideTable<ItemId, Bool>) -> Bool {
  proved require are_before(needs, in_service.items.size)
  claim result == are_met(needs, in_service.items)

  needs.all(need => need.any(choice => in_service[choice]))
}

fn find_faults(kitchen: Kitchen, morning: Morning) -> SideTable<ItemId, List<Fault>> {
  proved require morning.fits(kitchen)
  claim all_fit(result.items, kitchen)
  claim lists_every_fault(result.items, kitchen, morning)
  claim result.items.size == kitchen.items.size
  claim every index, own in result.items {
    own.is_empty() == not has_fault(kitchen, morning, index)
  }

  var faults = SideTable<ItemId, List<Fault>>.new()
  for id: ItemId, _ in kitchen.items { faults.push(stock_faults(kitchen, morning, id)) }
  for id: CheckId, check in kitchen.checks {
    invariant every index, own in faults.items {
      lists_stock_faults(own, kitchen, morning, ItemId(index))
    }

    invariant every index, own in faults.items {
      every done in 0..Int(id) {
        own.has(:check(CheckId(done))) or not is_stopped_by(kitchen, morning, done, index)
      }
    }

    invariant every index, own in faults.items {
      own.is_empty()
        == not (has_bad_stock(kitchen, morning, index)
          or any done in 0..Int(id) { is_stopped_by(kitchen, morning, done, index) })
    }

    if morning.stops_subject(kitchen, id) { faults[check.subject].push(:check(id)) }
  }

  faults
}

fn stock_faults(kitchen: Kitchen, morning: Morning, item: ItemId) -> List<Fault> {
  proved require morning.fits(kitchen), Int(item) < kitchen.items.size
  claim every fault in result { fault.fits(kitchen) }
  claim lists_stock_faults(result, kitchen, morning, item)
  claim result.is_empty() == not has_bad_stock(kitchen, morning, Int(item))

  stock = morning.stocks[item] else return []
  var faults = List<Fault>()
  if stock.ruling is not none { faults.push(:unusable_food(item)) }

  // A backup may keep the unit in service, but it doesn't get around a check that's overdue.
  covering = kitchen.checks_covering(stock.place)
  for at, id in covering {
    invariant lists_only_stock_faults(faults, kitchen, morning, item)
    invariant every done in covering[..at] {
      faults.has(:check(done)) or not waits_for(kitchen, morning, item, done)
    }

    if morning.holds_food_back(kitchen, id) { faults.push(:check(id)) }
  }

  // Nor does moving the food.
  if stock.departures.is_empty() { return faults }
  left_behind = checks_left_behind(kitchen, morning, item)
  for at, id in left_behind {
    invariant lists_only_stock_faults(faults, kitchen, morning, item)
    invariant every done: CheckId {
      if waits_for(kitchen, morning, item, done)
          and (left_behind[..at].has(done) or covering.has(done)) {
        faults.has(:check(done))
      }
    }

    faults.push_unique(:check(id))
  }

  faults
}

// The critical checks that were overdue when the food left a unit that they cover, and still are.
fn checks_left_behind(kitchen: Kitchen, morning: Morning, food: ItemId) -> List<CheckId> {
  proved require morning.fits(kitchen), Int(food) < kitchen.items.size
  claim never panics
  claim every id: CheckId {
    result.has(id)
      == (kitchen.checks.get(Int(id))?.level == :critical
        and left_while_overdue(kitchen, morning, food, id))
  }

  stock = morning.stocks[food] else return []
  covering = stock.departures.flat_map(left => kitchen.coverage[left.unit])
  prove every id: CheckId {
    covering.has(id) or not left_while_overdue(kitchen, morning, food, id)
  }

  var found = covering.filter(id => {
    morning.holds_food_back(kitchen, id) and morning.has_left_while_overdue(kitchen, food, id)
  })

  found.sort()
  found
}
