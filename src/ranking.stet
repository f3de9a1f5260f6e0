// Ranks fixes by the steps that they list, whatever jobs they began as.
part of fixes

fn Scored.beats(self, other: Scored) -> Bool {
  lead: i128 = @restores.size * other.problem_count - other.restores.size * @problem_count
  lead > 0 or (lead == 0 and @trial.effort() < other.trial.effort())
}

// Each check is a problem, with the food that it spoiled, and so is taking one unit's food
// elsewhere. The first readings of fresh stock aren't.
fn count_problems(kitchen: Kitchen, morning: Morning, before: Service, events: [Event]) -> Size {
  proved require before.is_of(kitchen, morning), are_steps(events, kitchen)
  claim never panics

  var checks = Set<Problem>(), units = Set<ItemId>(), fresh = Map<ItemId, ItemId?>()
  for event in events {
    invariant every food, _ in fresh { Int(food) < kitchen.items.size }

    match event {
      :reading(check, _, false) if fresh.has(kitchen.checks[check].subject) => {}
      :reading(check, _, _) | :action(check, _) => checks.add(:check(check))
      :replace(food, place) => fresh[food] = place
      :move(food, _) => if morning.place(food) is some(unit) { units.add(unit) }
      :discard(_) | :nothing => {}
    }
  }

  // Fresh stock in another unit is put down to what ruled the old out, or to the unit that it was
  // in, whichever makes fewer problems.
  var problems = copy checks, causes = Set<Problem>(), emptied = Set<ItemId>()
  for food, place in fresh {
    was_in = morning.place(food)

    // Passing the check isn't enough to replace food that has left for another unit that's out.
    is_stranded = was_in is some(unit) and not before.in_service[unit]
    cause: Problem = match problem_of(kitchen, morning, :unusable_food(food)) {
      :spoiled(check) if not (is_stranded and checks.has(:check(check))) => :check(check)
      own => own
    }

    if was_in is some(unit) and unit != place {
      causes.add(cause)
      emptied.add(unit)
    } else {
      problems.add(cause)
    }
  }

  min(problems.union(causes).size + units.size, problems.size + units.union(emptied).size)
}

// A fault of a station or a food that a dish names, which no backup gets around. Any fix for the
// dish has a problem about one of these `items`. If it's their `own_check`, the fix's job began
// with it.
data Obstacle { items: List<ItemId>, own_check: CheckId? = none }

// An available dish has none in place of its list.
fn obstacles_by_dish(
  kitchen: Kitchen,
  morning: Morning,
  service: Service,
) -> List<List<Obstacle>?> {
  proved require service.is_of(kitchen, morning)
  claim result.size == kitchen.dishes.size

  var by_dish = List<List<Obstacle>?>()
  for index, dish in kitchen.dishes {
    var found = List<Obstacle>()
    for need in dish.needs {
      item = need[0]
      if kitchen.items[item].kind == :equipment { continue }
      for fault in service.faults[item] {
        if obstacle_of(kitchen, morning, item, fault) is some(obstacle) { found.push(obstacle) }
      }
    }

    by_dish.push(if service.is_available[index] { none } else { found })
  }

  by_dish
}

fn obstacle_of(kitchen: Kitchen, morning: Morning, item: ItemId, fault: Fault) -> Obstacle? {
  proved require morning.fits(kitchen), fault.fits(kitchen), Int(item) < kitchen.items.size

  ruling = morning.ruling(item)
  :check(check) = fault else {
    cause = if ruling is some(:spoiled(id)) { kitchen.checks[id].subject } else { item }
    return Obstacle { items: [cause, morning.place(item) else item] }
  }

  // Fresh stock may get around any check but a failed one of its own.
  subject = kitchen.checks[check].subject
  has_failed = morning.statuses[check].failure() is not none
  if ruling is not none and not (subject == item and has_failed) { return none }
  Obstacle { items: [subject], own_check: if subject == item { check } else { none } }
}

// Whether it might restore as many dishes for each problem as the leader, once it's made easier.
// Making every job easier would take most of the plan's time.
fn Scored.could_match(self, leader: Scored, obstacles: [List<Obstacle>?]) -> Bool {
  proved require every dish in @restores { dish < obstacles.size }

  problems = Set.of(@job.problems)
  most_dishes = obstacles.count(found => {
    of_dish = found else return false
    not of_dish.any(it => it.own_check is some(id) and not problems.has(:check(id)))
  })

  // A problem is about one item, so obstacles that share none take a problem each.
  var taken = Set<ItemId>(), apart = List<Obstacle>()
  for dish in @restores {
    of_dish = obstacles[dish] else continue
    for obstacle in of_dish {
      if obstacle.items.any(item => taken.has(item)) { continue }
      taken.extend(obstacle.items)
      apart.push(obstacle)
    }
  }

  lead: i128 = most_dishes * leader.problem_count - leader.restores.size * apart.size
  lead >= 0
}
