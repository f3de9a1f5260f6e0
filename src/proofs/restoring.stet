// Why the planner always has a fix for a blocked dish: solving all of its problems restores it.
part of fixes

spec fn is_covered(morning: Morning, problems: [Problem], item: ItemId) -> Bool {
  some(some(stock)) = morning.stocks.items.get(Int(item)) else return true
  ruling = stock.ruling else return true
  any problem in problems { problem.covers(item, ruling) }
}

spec fn Problem.is_for(self, morning: Morning, fault: Fault) -> Bool {
  match fault {
    :check(check) => self == :check(check)
    :unusable_food(food) => is_covered(morning, [self], food)
  }
}

spec fn delays_restock(kitchen: Kitchen, morning: Morning, check: CheckId, food: ItemId) -> Bool {
  status = status_of(morning, check)
  is_unusable(morning, food)
    and kitchen.covers(check, place_of(morning, food))
    and (status.is_spoiling() or (status.is_exposing() and has_limit(kitchen, food)))
}

// Food can be replaced once no check says that its storage would spoil or expose it.
spec fn can_restock(kitchen: Kitchen, morning: Morning, problems: [Problem], item: ItemId) -> Bool {
  is_covered(morning, problems, item) and every check: CheckId {
    problems.has(:check(check)) or not delays_restock(kitchen, morning, check, item)
  }
}

// The problems include each of the item's own faults, and whatever would spoil fresh stock of it.
spec fn solves(kitchen: Kitchen, morning: Morning, problems: [Problem], item: ItemId) -> Bool {
  can_restock(kitchen, morning, problems, item) and every check: CheckId {
    problems.has(:check(check)) or not holds_back(kitchen, morning, check, item)
  }
}

spec fn is_within(some_problems: Set<Problem>, problems: Set<Problem>) -> Bool {
  every problem: Problem { problems.has(problem) or not some_problems.has(problem) }
}

// For each need, the problems include all that stand behind one of its items.
spec fn clears_needs(problems: Set<Problem>, needs: [Need], to_restore: [Set<Problem>]) -> Bool {
  every need in needs {
    any choice in need {
      to_restore.get(Int(choice)) is some(behind) and is_within(behind, problems)
    }
  }
}

spec fn is_complete(
  kitchen: Kitchen,
  morning: Morning,
  gaps: Gaps,
  to_restore: [Set<Problem>],
) -> Bool {
  to_restore.size <= gaps.of_items.items.size and every index, problems in to_restore {
    solves(kitchen, morning, problems.keys(), ItemId(index))
      and clears_needs(problems, gaps.of_items.items[index], to_restore)
  }
}

// The chosen items only rely on each other, and have no faults but these problems.
spec fn stand_together(
  kitchen: Kitchen,
  morning: Morning,
  problems: [Problem],
  chosen: [Bool],
) -> Bool {
  chosen.size == kitchen.items.size and every index, item in kitchen.items {
    if chosen[index] {
      solves(kitchen, morning, problems, ItemId(index))
        and is_stored_well(morning, index, chosen)
        and are_met(item.needs, chosen)
    }
  }
}

spec fn is_way_back(
  kitchen: Kitchen,
  morning: Morning,
  problems: [Problem],
  chosen: [Bool],
  dish: Int,
) -> Bool {
  stand_together(kitchen, morning, problems, chosen) and is_served_by(kitchen, dish, chosen)
}

spec fn Job.would_restore(self, kitchen: Kitchen, morning: Morning, dish: Int) -> Bool {
  opaque
  @relocations.is_empty()
    and any chosen: List<Bool> { is_way_back(kitchen, morning, @problems, chosen, dish) }
}

spec fn clears_storage(
  kitchen: Kitchen,
  morning: Morning,
  problems: Set<Problem>,
  food: ItemId,
) -> Bool {
  every check: CheckId {
    problems.has(:check(check)) or not delays_restock(kitchen, morning, check, food)
  }
}

proof fn its_problems_solve_it(
  kitchen: Kitchen,
  morning: Morning,
  service: Service,
  problems: Set<Problem>,
  item: ItemId,
) {
  require service.is_of(kitchen, morning), Int(item) < kitchen.items.size
  require clears_storage(kitchen, morning, problems, item)
  require every fault in service.faults[item] {
    any problem in problems { problem.is_for(morning, fault) }
  }

  claim solves(kitchen, morning, problems.keys(), item)
}

proof fn more_problems_solve_it_too(
  kitchen: Kitchen,
  morning: Morning,
  fewer: Set<Problem>,
  more: Set<Problem>,
  item: ItemId,
) {
  require is_within(fewer, more), solves(kitchen, morning, fewer.keys(), item)
  claim solves(kitchen, morning, more.keys(), item)
}

proof fn finds_a_way_back(
  kitchen: Kitchen,
  morning: Morning,
  service: Service,
  gaps: Gaps,
  to_restore: [Set<Problem>],
  problems: Set<Problem>,
  dish: Size,
) {
  require service.is_of(kitchen, morning),
    gaps.are_all_of(kitchen, morning, service),
    dish < kitchen.dishes.size
  require is_complete(kitchen, morning, gaps, to_restore), to_restore.size == kitchen.items.size
  require clears_needs(problems, gaps.of_dishes[dish], to_restore)
  claim Job { problems: problems.keys() }.would_restore(kitchen, morning, dish)

  in_service = service.in_service.items
  chosen = range_list(0, in_service.size)
    .map(index => in_service[index] or is_within(to_restore[index], problems))
  prove has_all(chosen, in_service)
  prove every index, item in kitchen.items {
    if chosen[index] {
      solves(kitchen, morning, problems.keys(), ItemId(index))
        and is_stored_well(morning, index, chosen)
        and are_met(item.needs, chosen)
    }
  } by {
    fault_has_a_cause(kitchen, morning, ItemId(index))
    if not in_service[index] {
      more_problems_solve_it_too(kitchen, morning, to_restore[index], problems, ItemId(index))
      prove are_met(gaps.of_items.items[index], chosen)
    }
  }
}

spec fn are_solved(
  kitchen: Kitchen,
  before: Morning,
  problems: [Problem],
  left_alone: [ItemId],
  after: Morning,
) -> Bool {
  (every check: CheckId {
    is_clear(kitchen, after, check) or not problems.has(:check(check))
  })
    and every item: ItemId {
      left_alone.has(item)
        or not (can_restock(kitchen, before, problems, item) and is_unusable(after, item))
    }
}

spec fn leaves_out(chosen: [Bool], items: [ItemId]) -> Bool {
  every item in items { chosen.get(Int(item)) != true }
}

// Any items that stand together are in service, unless one of them was left alone.
spec fn brings_back(
  kitchen: Kitchen,
  before: Morning,
  problems: [Problem],
  left_alone: [ItemId],
  now: Service,
) -> Bool {
  every chosen: List<Bool> {
    if stand_together(kitchen, before, problems, chosen) and leaves_out(chosen, left_alone) {
      has_all(now.in_service.items, chosen)
    }
  }
}

proof fn solving_restores(
  kitchen: Kitchen,
  before: Morning,
  problems: [Problem],
  left_alone: [ItemId],
  chosen: [Bool],
  after: Morning,
  now: Service,
) {
  require before.fits(kitchen), now.is_of(kitchen, after)
  require stand_together(kitchen, before, problems, chosen), leaves_out(chosen, left_alone)
  require are_solved(kitchen, before, problems, left_alone, after)
  require checks_are_no_worse(kitchen, before, after)
  require every item: ItemId { stock_is_no_worse(before, after, item) }
  claim has_all(now.in_service.items, chosen)

  prove every index, is_chosen in chosen {
    if is_chosen { is_ready(kitchen, after, index, chosen) }
  }

  ready_items_are_in_service(kitchen, after, now.in_service.items, chosen, kitchen.items.size)
}

proof fn restores_as_expected(
  kitchen: Kitchen,
  before: Morning,
  problems: List<Problem>,
  left_alone: [ItemId],
  after: Morning,
  now: Service,
) {
  require before.fits(kitchen), now.is_of(kitchen, after)
  require are_solved(kitchen, before, problems, left_alone, after)
  require checks_are_no_worse(kitchen, before, after)
  require every item: ItemId { stock_is_no_worse(before, after, item) }
  claim brings_back(kitchen, before, problems, left_alone, now)

  prove every chosen: List<Bool> {
    if stand_together(kitchen, before, problems, chosen) and leaves_out(chosen, left_alone) {
      has_all(now.in_service.items, chosen)
    }
  } by {
    solving_restores(kitchen, before, problems, left_alone, chosen, after, now)
  }
}
