// Why the planner always has a fix for a blocked dish: solving all of its problems restores it.
part of fixes

proof fn its_problems_solve_it(
  kitchen: Kitchen,
  morning: Morning,
  service: Service,
  problems: Set<Problem>,
  item: ItemId,
) {
  require service.is_of(kitchen, morning), Int(item) < kitchen.items.size
  require clears_storage(kitchen, morning, problems, item)
  require every fault in service.faults[item] {
    any problem in problems { problem.is_for(morning, fault) }
  }

  claim solves(kitchen, morning, problems.keys(), item)
}

proof fn more_problems_solve_it_too(
  kitchen: Kitchen,
  morning: Morning,
  fewer: Set<Problem>,
  more: Set<Problem>,
  item: ItemId,
) {
  require is_within(fewer, more), solves(kitchen, morning, fewer.keys(), item)
  claim solves(kitchen, morning, more.keys(), item)
}

proof fn finds_a_way_back(
  kitchen: Kitchen,
  morning: Morning,
  service: Service,
  gaps: Gaps,
  to_restore: [Set<Problem>],
  problems: Set<Problem>,
  dish: Size,
) {
  require service.is_of(kitchen, morning),
    gaps.are_all_of(kitchen, morning, service),
    dish < kitchen.dishes.size
  require is_complete(kitchen, morning, gaps, to_restore), to_restore.size == kitchen.items.size
  require clears_needs(problems, gaps.of_dishes[dish], to_restore)
  claim Job { problems: problems.keys() }.would_restore(kitchen, morning, dish)

  in_service = service.in_service.items
  chosen = range_list(0, in_service.size)
    .map(index => in_service[index] or is_within(to_restore[index], problems))
  prove has_all(chosen, in_service)
  prove every index, item in kitchen.items {
    if chosen[index] {
      solves(kitchen, morning, problems.keys(), ItemId(index))
        and is_stored_well(morning, index, chosen)
        and are_met(item.needs, chosen)
    }
  } by {
    fault_has_a_cause(kitchen, morning, ItemId(index))
    if not in_service[index] {
      more_problems_solve_it_too(kitchen, morning, to_restore[index], problems, ItemId(index))
      prove are_met(gaps.of_items.items[index], chosen)
    }
  }
}

proof fn solving_restores(
  kitchen: Kitchen,
  before: Morning,
  problems: [Problem],
  left_alone: [ItemId],
  chosen: [Bool],
  after: Morning,
  now: Service,
) {
  require before.fits(kitchen), now.is_of(kitchen, after)
  require stand_together(kitchen, before, problems, chosen), leaves_out(chosen, left_alone)
  require are_solved(kitchen, before, problems, left_alone, after)
  require checks_are_no_worse(kitchen, before, after)
  require every item: ItemId { stock_is_no_worse(before, after, item) }
  claim has_all(now.in_service.items, chosen)

  prove every index, is_chosen in chosen {
    if is_chosen { is_ready(kitchen, after, index, chosen) }
  }

  ready_items_are_in_service(kitchen, after, now.in_service.items, chosen, kitchen.items.size)
}

proof fn restores_as_expected(
  kitchen: Kitchen,
  before: Morning,
  problems: List<Problem>,
  left_alone: [ItemId],
  after: Morning,
  now: Service,
) {
  require before.fits(kitchen), now.is_of(kitchen, after)
  require are_solved(kitchen, before, problems, left_alone, after)
  require checks_are_no_worse(kitchen, before, after)
  require every item: ItemId { stock_is_no_worse(before, after, item) }
  claim brings_back(kitchen, before, problems, left_alone, now)

  prove every chosen: List<Bool> {
    if stand_together(kitchen, before, problems, chosen) and leaves_out(chosen, left_alone) {
      has_all(now.in_service.items, chosen)
    }
  } by {
    solving_restores(kitchen, before, problems, left_alone, chosen, after, now)
  }
}
