// The terms that the planner's claims are written in.
part of fixes

spec fn Problem.fits(self, kitchen: Kitchen) -> Bool {
  not (self is :check(check) and Int(check) >= kitchen.checks.size)
}

spec fn Relocation.takes(self, morning: Morning, item: ItemId) -> Bool {
  place_of(morning, item) == @from and (@takes_usable_food or is_unusable(morning, item))
}

// It only takes food that can't be served where it is.
spec fn Relocation.fits(self, stage: Stage) -> Bool {
  Int(@from) < stage.kitchen.items.size and every item: ItemId {
    not @takes(stage.morning, item) or stage.service.in_service.items.get(Int(item)) != true
  }
}

spec fn Job.fits(self, stage: Stage) -> Bool {
  (every problem in @problems { problem.fits(stage.kitchen) })
    and every relocation in @relocations { relocation.fits(stage) }
}

pub spec fn are_steps(events: [Event], kitchen: Kitchen) -> Bool {
  every event in events { event.fits(kitchen) and event is not :discard(_) | :nothing }
}

spec fn is_safe_place(kitchen: Kitchen, morning: Morning, food: ItemId, place: ItemId?) -> Bool {
  is_exposing = any check: CheckId {
    kitchen.covers(check, place) and status_of(morning, check).is_exposing()
  }

  not is_spoiling_unit(kitchen, morning, place) and not (has_limit(kitchen, food) and is_exposing)
}

spec fn has_limit(kitchen: Kitchen, food: ItemId) -> Bool {
  kitchen.items.get(Int(food)) is some(item) and item.max_exposure is not none
}

spec fn Trial.fits(self, kitchen: Kitchen) -> Bool {
  @morning.fits(kitchen) and are_steps(@events, kitchen)
}

pub spec fn Planned.fits(self, kitchen: Kitchen) -> Bool {
  are_steps(@events, kitchen)
    and @is_available.size == kitchen.dishes.size
    and every dish in @restores { dish < kitchen.dishes.size }
}

// No dish is lost, and `restores` has just the dishes that come back.
spec fn is_gain(earlier: [Bool], restores: [Size], menu: [Bool]) -> Bool {
  has_all(menu, earlier) and every dish: Size {
    restores.has(dish) == (dish < menu.size and menu[dish] and not earlier[dish])
  }
}

// Whether it can come next in a plan that has got this far.
spec fn Scored.follows(self, stage: Stage) -> Bool {
  @job.fits(stage)
    and @trial.fits(stage.kitchen)
    and @service.is_of(stage.kitchen, @trial.morning)
    and is_gain(stage.service.is_available, @restores, @service.is_available)
}

// What a job leaves no worse than it found it.

spec fn is_clear(kitchen: Kitchen, morning: Morning, check: CheckId) -> Bool {
  not is_stopping(kitchen, morning, check)
}

spec fn is_no_worse_failure(was: Status, now: Status) -> Bool {
  (was, now) is (:failed(_, _), :failed(_, _))
      | (:failed(_, _) | :corrected(_, _), :corrected(_, _))
    and now.is_spoiling() == was.is_spoiling()
    and now.read_at() == was.read_at()
    and (was.is_exposing() or not now.is_exposing())
}

spec fn checks_are_no_worse(kitchen: Kitchen, before: Morning, after: Morning) -> Bool {
  after.now == before.now and every check: CheckId {
    (was, now) = (status_of(before, check), status_of(after, check))
    now == was
      or is_no_worse_failure(was, now)
      or now == :passed(after.now)
      or (now == :skipped and is_clear(kitchen, after, check))
  }
}

spec fn is_untouched(before: Morning, after: Morning, item: Int) -> Bool {
  after.stocks.items.get(item) == before.stocks.items.get(item)
}

spec fn is_fresh(morning: Morning, item: ItemId, place: ItemId?) -> Bool {
  morning.stocks.items.get(Int(item)) is some(some(stock))
    and stock.place == place
    and stock.departures.is_empty()
    and stock.ruling is none
}

spec fn stock_is_no_worse(before: Morning, after: Morning, item: ItemId) -> Bool {
  is_untouched(before, after, Int(item)) or is_fresh(after, item, place_of(before, item))
}

// That goes for all food, apart from what the job takes out of its unit.
spec fn stocks_are_no_worse(before: Morning, job: Job, after: Morning) -> Bool {
  every item: ItemId {
    stock_is_no_worse(before, after, item)
      or any relocation in job.relocations { relocation.takes(before, item) }
  }
}

// What it takes for a job to bring a dish back.

spec fn is_covered(morning: Morning, problems: [Problem], item: ItemId) -> Bool {
  some(some(stock)) = morning.stocks.items.get(Int(item)) else return true
  ruling = stock.ruling else return true
  any problem in problems { problem.covers(item, ruling) }
}

spec fn Problem.is_for(self, morning: Morning, fault: Fault) -> Bool {
  match fault {
    :check(check) => self == :check(check)
    :unusable_food(food) => is_covered(morning, [self], food)
  }
}

spec fn delays_restock(kitchen: Kitchen, morning: Morning, check: CheckId, food: ItemId) -> Bool {
  status = status_of(morning, check)
  is_unusable(morning, food)
    and kitchen.covers(check, place_of(morning, food))
    and (status.is_spoiling() or (status.is_exposing() and has_limit(kitchen, food)))
}

// Food can be replaced once no check says that its storage would spoil or expose it.
spec fn can_restock(kitchen: Kitchen, morning: Morning, problems: [Problem], item: ItemId) -> Bool {
  is_covered(morning, problems, item) and every check: CheckId {
    problems.has(:check(check)) or not delays_restock(kitchen, morning, check, item)
  }
}

// The problems include each of the item's own faults, and whatever would spoil fresh stock of it.
spec fn solves(kitchen: Kitchen, morning: Morning, problems: [Problem], item: ItemId) -> Bool {
  can_restock(kitchen, morning, problems, item) and every check: CheckId {
    problems.has(:check(check)) or not holds_back(kitchen, morning, check, item)
  }
}

spec fn is_within(some_problems: Set<Problem>, problems: Set<Problem>) -> Bool {
  every problem: Problem { problems.has(problem) or not some_problems.has(problem) }
}

// For each need, the problems include all that stand behind one of its items.
spec fn clears_needs(problems: Set<Problem>, needs: [Need], to_restore: [Set<Problem>]) -> Bool {
  every need in needs {
    any choice in need {
      to_restore.get(Int(choice)) is some(behind) and is_within(behind, problems)
    }
  }
}

spec fn is_complete(
  kitchen: Kitchen,
  morning: Morning,
  gaps: Gaps,
  to_restore: [Set<Problem>],
) -> Bool {
  to_restore.size <= gaps.of_items.items.size and every index, problems in to_restore {
    solves(kitchen, morning, problems.keys(), ItemId(index))
      and clears_needs(problems, gaps.of_items.items[index], to_restore)
  }
}

// The chosen items only rely on each other, and have no faults but these problems.
spec fn stand_together(
  kitchen: Kitchen,
  morning: Morning,
  problems: [Problem],
  chosen: [Bool],
) -> Bool {
  chosen.size == kitchen.items.size and every index, item in kitchen.items {
    if chosen[index] {
      solves(kitchen, morning, problems, ItemId(index))
        and is_stored_well(morning, index, chosen)
        and are_met(item.needs, chosen)
    }
  }
}

spec fn is_way_back(
  kitchen: Kitchen,
  morning: Morning,
  problems: [Problem],
  chosen: [Bool],
  dish: Int,
) -> Bool {
  stand_together(kitchen, morning, problems, chosen) and is_served_by(kitchen, dish, chosen)
}

spec fn Job.would_restore(self, kitchen: Kitchen, morning: Morning, dish: Int) -> Bool {
  opaque
  @relocations.is_empty()
    and any chosen: List<Bool> { is_way_back(kitchen, morning, @problems, chosen, dish) }
}

spec fn clears_storage(
  kitchen: Kitchen,
  morning: Morning,
  problems: Set<Problem>,
  food: ItemId,
) -> Bool {
  every check: CheckId {
    problems.has(:check(check)) or not delays_restock(kitchen, morning, check, food)
  }
}

spec fn are_solved(
  kitchen: Kitchen,
  before: Morning,
  problems: [Problem],
  left_alone: [ItemId],
  after: Morning,
) -> Bool {
  (every check: CheckId {
    is_clear(kitchen, after, check) or not problems.has(:check(check))
  })
    and every item: ItemId {
      left_alone.has(item)
        or not (can_restock(kitchen, before, problems, item) and is_unusable(after, item))
    }
}

spec fn leaves_out(chosen: [Bool], items: [ItemId]) -> Bool {
  every item in items { chosen.get(Int(item)) != true }
}

// Any items that stand together are in service, unless one of them was left alone.
spec fn brings_back(
  kitchen: Kitchen,
  before: Morning,
  problems: [Problem],
  left_alone: [ItemId],
  now: Service,
) -> Bool {
  every chosen: List<Bool> {
    if stand_together(kitchen, before, problems, chosen) and leaves_out(chosen, left_alone) {
      has_all(now.in_service.items, chosen)
    }
  }
}
