// Finds the jobs that the next fix could begin as.
part of fixes

// One thing that went wrong, as the manager would count it.
type Problem =
  | check(CheckId)    // It has to pass, and any food that it spoiled has to be replaced.
  | spoiled(CheckId)  // Only the food has to be replaced.
  | discarded(ItemId)

// Food leaves a unit that can't store it, for one that's in service. If all that's wrong with the
// unit is that it's exposing food, what's still usable stays, since moving it restores no dish.
data Relocation { from: ItemId, to: ItemId, takes_usable_food: Bool }

// What a fix sets out to do. Its steps are worked out when it's tried.
data Job { problems: List<Problem> = [], relocations: List<Relocation> = [] }

// Each problem by itself, each blocked dish's problems together, as some dishes need more than one
// solved before anything comes back, and each way to use backup storage.
fn Stage.jobs(self) -> Set<Job> {
  claim every job in result { job.fits(self) }
  claim every dish, is_available in @service.is_available {
    is_available or any job in result { job.would_restore(@kitchen, @morning, dish) }
  }

  var found = Set<Job>(), to_restore = SideTable<ItemId, Set<Problem>>.new()
  for index, faults in @service.faults.items {
    invariant to_restore.items.size == index,
      is_complete(@kitchen, @morning, @gaps, to_restore.items)
    invariant every job in found { job.fits(self) }
    invariant every own in to_restore.items {
      every problem in own { problem.fits(@kitchen) }
    }

    var problems = problems_behind(@gaps.of_items.items[index], to_restore)
    for at, fault in faults {
      invariant clears_needs(problems, @gaps.of_items.items[index], to_restore.items)
      invariant every done in faults[..at] {
        any problem in problems { problem.is_for(@morning, done) }
      }

      invariant every job in found { job.fits(self) }
      invariant every problem in problems { problem.fits(@kitchen) }

      problem = @problem_of(fault)
      found.add(Job { problems: [problem] })
      problems.add(problem)
    }

    problems.add_all(@storage_problems(ItemId(index)))
    proof its_problems_solve_it(@kitchen, @morning, @service, problems, ItemId(index))
    to_restore.push(problems)
  }

  for dish, needs in @gaps.of_dishes {
    invariant every done in 0..dish {
      @service.is_available[done]
        or any job in found { job.would_restore(@kitchen, @morning, done) }
    }

    invariant every job in found { job.fits(self) }

    prove has_all(@service.in_service.items, @service.in_service.items)
    if needs.is_empty() { continue }
    problems = problems_behind(needs, to_restore)
    proof finds_a_way_back(@kitchen, @morning, @service, @gaps, to_restore.items, problems, dish)
    found.add(Job { problems: problems.keys() })
  }

  for relocation in @relocations() { found.add(Job { relocations: [relocation] }) }

  found
}

// Where a need has backups, this takes the unit with the fewest problems.
fn problems_behind(needs: [Need], to_restore: SideTable<ItemId, Set<Problem>>) -> Set<Problem> {
  proved require are_before(needs, to_restore.items.size)
  claim clears_needs(result, needs, to_restore.items)
  claim every problem in result {
    any own in to_restore.items { own.has(problem) }
  }

  var problems = Set<Problem>()
  for need in needs {
    easiest = need.min_by(choice => to_restore[choice].size) else panic("a need names an item")
    problems.add_all(to_restore[easiest])
  }

  problems
}

// Fresh stock has to wait for these, even if its unit is in service.
fn Stage.storage_problems(self, food: ItemId) -> Set<Problem> {
  proved require Int(food) < @kitchen.items.size
  claim every problem in result { problem.fits(@kitchen) }
  claim clears_storage(@kitchen, @morning, result, food)

  var problems = Set<Problem>()
  if @morning.ruling(food) is none { return problems }
  for check in @kitchen.checks_covering(@morning.place(food)) {
    if keeps_out(@kitchen, @morning.statuses[check], food) { problems.add(:check(check)) }
  }

  problems
}

fn Stage.problem_of(self, fault: Fault) -> Problem {
  proved require fault.fits(@kitchen)
  claim result.fits(@kitchen), result.is_for(@morning, fault)

  food = match fault {
    :check(check) => return :check(check)
    :unusable_food(food) => food
  }

  some(:spoiled(check)) = @morning.ruling(food) else return :discarded(food)
  is_in_the_way = @kitchen.checks[check].subject == food
    or @kitchen.checks_covering(@morning.place(food)).has(check)
  if is_in_the_way and @morning.stops_subject(@kitchen, check) {
    :check(check)
  } else {
    :spoiled(check)
  }
}

fn Problem.covers(self, food: ItemId, ruling: Ruling) -> Bool {
  match self {
    :check(check) | :spoiled(check) => ruling == :spoiled(check)
    :discarded(discarded) => discarded == food
  }
}

fn Stage.relocations(self) -> Set<Relocation> {
  claim every relocation in result { relocation.fits(self) }

  var found = Set<Relocation>()
  for food: ItemId, item in @kitchen.items {
    from = @morning.place(food) else continue
    takes_usable_food = not can_store(@kitchen, @morning, @service, from)
    if not takes_usable_food and @storage_problems(food).is_empty() { continue }
    for to in item.storage {
      if to != from and @service.in_service[to] {
        found.add(Relocation { from, to, takes_usable_food })
      }
    }
  }

  found
}

// A unit may be in service, thanks to a generator, and still spoil or hold back what's put into it.
fn can_store(kitchen: Kitchen, morning: Morning, service: Service, unit: ItemId) -> Bool {
  proved require service.is_of(kitchen, morning), Int(unit) < kitchen.items.size

  service.in_service[unit] and not kitchen.coverage[unit].any(check => {
    morning.statuses[check].is_spoiling() or morning.holds_food_back(kitchen, check)
  })
}

// Whether the check says that this food would be spoiled, or use up its limit, in a unit that it
// covers.
fn keeps_out(kitchen: Kitchen, status: Status, food: ItemId) -> Bool {
  status.is_spoiling() or (status.is_exposing() and kitchen.items[food].max_exposure is not none)
}
