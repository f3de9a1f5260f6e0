// The terms that the claims on `assess` are written in.
part of service

spec fn is_stopped_by(kitchen: Kitchen, morning: Morning, check: Int, item: Int) -> Bool {
  kitchen.checks.get(check) is some(rule)
    and Int(rule.subject) == item
    and is_stopping(kitchen, morning, CheckId(check))
}

// Whether the check is critical and overdue, and covers a unit that the food is in or has left
// since.
spec fn waits_for(kitchen: Kitchen, morning: Morning, item: ItemId, check: CheckId) -> Bool {
  kitchen.checks.get(Int(check)) is some(rule)
    and rule.level == :critical
    and overdue_since_of(kitchen, morning, check) is not none
    and (kitchen.covers(check, place_of(morning, item))
      or left_while_overdue(kitchen, morning, item, check))
}

spec fn has_bad_stock(kitchen: Kitchen, morning: Morning, item: Int) -> Bool {
  some(some(stock)) = morning.stocks.items.get(item) else return false
  stock.ruling is not none
    or any check: CheckId { waits_for(kitchen, morning, ItemId(item), check) }
}

pub spec fn has_fault(kitchen: Kitchen, morning: Morning, item: Int) -> Bool {
  has_bad_stock(kitchen, morning, item)
    or any check in 0..kitchen.checks.size { is_stopped_by(kitchen, morning, check, item) }
}

pub spec fn are_met(needs: [Need], in_service: [Bool]) -> Bool {
  every need in needs {
    any choice in need { in_service.get(Int(choice)) == true }
  }
}

pub spec fn is_stored_well(morning: Morning, item: Int, in_service: [Bool]) -> Bool {
  some(some(stock)) = morning.stocks.items.get(item) else return true
  unit = stock.place else return true
  in_service.get(Int(unit)) == true
}

pub spec fn is_ready(kitchen: Kitchen, morning: Morning, item: Int, in_service: [Bool]) -> Bool {
  not has_fault(kitchen, morning, item)
    and is_stored_well(morning, item, in_service)
    and kitchen.items.get(item) is some(rule)
    and are_met(rule.needs, in_service)
}

pub spec fn Fault.fits(self, kitchen: Kitchen) -> Bool {
  match self {
    :check(check) => Int(check) < kitchen.checks.size
    :unusable_food(food) => Int(food) < kitchen.items.size
  }
}

spec fn all_fit(faults: [List<Fault>], kitchen: Kitchen) -> Bool {
  every own in faults {
    every fault in own { fault.fits(kitchen) }
  }
}

pub spec fn Service.fits(self, kitchen: Kitchen) -> Bool {
  @in_service.items.size == kitchen.items.size
    and @is_available.size == kitchen.dishes.size
    and @faults.items.size == kitchen.items.size
    and all_fit(@faults.items, kitchen)
}

// Both lists say which items are in service, or both which dishes are available.
pub spec fn has_all(now: [Bool], earlier: [Bool]) -> Bool {
  now.size == earlier.size and every index, was_in in earlier { now[index] or not was_in }
}

pub spec fn is_served_by(kitchen: Kitchen, dish: Int, in_service: [Bool]) -> Bool {
  in_service.get(Int(kitchen.restaurant)) == true
    and kitchen.dishes.get(dish) is some(rule)
    and are_met(rule.needs, in_service)
}

pub spec fn holds_back(kitchen: Kitchen, morning: Morning, check: CheckId, item: ItemId) -> Bool {
  is_stopped_by(kitchen, morning, Int(check), Int(item)) or waits_for(kitchen, morning, item, check)
}

spec fn lists_stock_faults(own: [Fault], kitchen: Kitchen, morning: Morning, item: ItemId) -> Bool {
  (own.has(:unusable_food(item)) or not is_unusable(morning, item)) and every check: CheckId {
    own.has(:check(check)) or not waits_for(kitchen, morning, item, check)
  }
}

spec fn lists_only_stock_faults(
  own: [Fault],
  kitchen: Kitchen,
  morning: Morning,
  item: ItemId,
) -> Bool {
  own.has(:unusable_food(item)) == is_unusable(morning, item) and every fault in own {
    match fault {
      :check(check) => waits_for(kitchen, morning, item, check)
      :unusable_food(food) => food == item
    }
  }
}

spec fn lists_every_fault(faults: [List<Fault>], kitchen: Kitchen, morning: Morning) -> Bool {
  faults.size == kitchen.items.size and every index, own in faults {
    lists_stock_faults(own, kitchen, morning, ItemId(index)) and every check: CheckId {
      own.has(:check(check)) or not is_stopped_by(kitchen, morning, Int(check), index)
    }
  }
}

pub spec fn is_settled(kitchen: Kitchen, morning: Morning, in_service: [Bool]) -> Bool {
  in_service.size == kitchen.items.size and every item, is_in_service in in_service {
    is_in_service == is_ready(kitchen, morning, item, in_service)
      and if morning.stocks.items.get(item) is some(some(stock)) and stock.place is some(unit) {
        Int(unit) < item
      } else {
        true
      }
  }
}

// Whether it's what `assess` gives for this morning.
pub spec fn Service.is_of(self, kitchen: Kitchen, morning: Morning) -> Bool {
  morning.fits(kitchen)
    and @fits(kitchen)
    and lists_every_fault(@faults.items, kitchen, morning)
    and is_settled(kitchen, morning, @in_service.items)
    and every dish, is_available in @is_available {
      is_available == is_served_by(kitchen, dish, @in_service.items)
    }
}
