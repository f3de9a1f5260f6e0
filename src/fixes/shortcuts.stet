// Two shortcuts for speed, which only skip work that couldn't change the plan. `could_match` says
// which jobs are worth easing, and `needed_problems` which problems it's no use trying to drop.
part of fixes

// A fault of a station or a food that a dish names, which no backup gets around. Any fix for the
// dish has a problem about one of these `items`. If it's their `own_check`, the fix's job began
// with it.
data Obstacle { items: List<ItemId>, own_check: CheckId? = none }

// An available dish has none in place of its list.
fn Stage.obstacles_by_dish(self) -> List<List<Obstacle>?> {
  claim result.size == @kitchen.dishes.size

  var by_dish = List<List<Obstacle>?>()
  for index, dish in @kitchen.dishes {
    var found = List<Obstacle>()
    for need in dish.needs {
      item = need[0]
      if @kitchen.items[item].kind == :equipment { continue }
      for fault in @service.faults[item] {
        if @obstacle_of(item, fault) is some(obstacle) { found.push(obstacle) }
      }
    }

    by_dish.push(if @service.is_available[index] { none } else { found })
  }

  by_dish
}

fn Stage.obstacle_of(self, item: ItemId, fault: Fault) -> Obstacle? {
  proved require fault.fits(@kitchen), Int(item) < @kitchen.items.size

  ruling = @morning.ruling(item)
  :check(check) = fault else {
    cause = if ruling is some(:spoiled(id)) { @kitchen.checks[id].subject } else { item }
    return Obstacle { items: [cause, @morning.place(item) else item] }
  }

  // Fresh stock may get around any check but a failed one of its own.
  subject = @kitchen.checks[check].subject
  has_failed = @morning.statuses[check].failure() is not none
  if ruling is not none and not (subject == item and has_failed) { return none }
  Obstacle { items: [subject], own_check: if subject == item { check } else { none } }
}

// Whether it might restore as many dishes for each problem as the leader, once it's made easier.
// Making every job easier would take most of the plan's time.
fn Scored.could_match(self, leader: Scored, obstacles: [List<Obstacle>?]) -> Bool {
  proved require every dish in @restores { dish < obstacles.size }

  problems = Set.of(@job.problems)
  most_dishes = obstacles.count(found => {
    of_dish = found else return false
    not of_dish.any(it => it.own_check is some(id) and not problems.has(:check(id)))
  })

  // A problem is about one item, so obstacles that share none take a problem each.
  var taken = Set<ItemId>(), apart = List<Obstacle>()
  for dish in @restores {
    of_dish = obstacles[dish] else continue
    for obstacle in of_dish {
      if obstacle.items.any(item => taken.has(item)) { continue }
      taken.extend(obstacle.items)
      apart.push(obstacle)
    }
  }

  lead: i128 = most_dishes * leader.problem_count - leader.restores.size * apart.size
  lead >= 0
}

// Problems that these dishes plainly can't do without, so that it's no use scoring the fix without
// them. There may be others.
fn Stage.needed_problems(self, fix: Scored, dishes: [Size]) -> Set<Problem> {
  proved require fix.follows(self)
  proved require fix.restores_all(dishes)

  var problems = Set<Problem>()
  for item in tracing.items_relied_on(@kitchen, fix.trial.morning, fix.service, dishes) {
    if @service.in_service[item] { continue }
    has_stayed = fix.trial.morning.place(item) == @morning.place(item)
    if has_stayed { problems.add_all(@storage_problems(item)) }
    for fault in @service.faults[item] {
      problem = @problem_of(fault)

      // Fresh stock may get around the check of a unit, whether that holds the food or spoiled it.
      is_needed = match fault {
        :check(check) => @kitchen.checks[check].subject == item or @morning.ruling(item) is none
        :unusable_food(_) => has_stayed and problem is not :check(_)
      }

      if is_needed { problems.add(problem) }
    }
  }

  problems
}
