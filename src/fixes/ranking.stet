// Ranks fixes by the steps that they list, whatever jobs they began as. The better fix restores
// more dishes for each problem. If that's a tie, it has fewer corrective actions, and then fewer
// steps. Easing compares two ways to restore the same dishes, so it goes by just those last two.
part of fixes

fn Scored.beats(self, other: Scored) -> Bool {
  lead: i128 = @restores.size * other.problem_count - other.restores.size * @problem_count
  lead > 0 or (lead == 0 and @trial.effort() < other.trial.effort())
}

// Whether it's an easier way to restore these dishes.
fn Scored.is_easier_than(self, other: Scored, dishes: [Size]) -> Bool {
  @restores_all(dishes) and @trial.effort() < other.trial.effort()
}

// A corrective action may not work, so it weighs more than any number of other steps.
fn Trial.effort(self) -> (Int, Int) { (@repairs(), @events.size) }

fn Trial.repairs(self) -> Size { @events.count(event => event is :action(_, _)) }

// Each check is a problem, with the food that it spoiled, and so is taking one unit's food
// elsewhere. The first readings of fresh stock aren't.
fn Stage.count_problems(self, events: [Event]) -> Size {
  proved require are_steps(events, @kitchen)
  claim never panics

  var checks = Set<Problem>(), units = Set<ItemId>(), fresh = Map<ItemId, ItemId?>()
  for event in events {
    invariant every food, _ in fresh { Int(food) < @kitchen.items.size }

    match event {
      :reading(check, _, false) if fresh.has(@kitchen.checks[check].subject) => {}
      :reading(check, _, _) | :action(check, _) => checks.add(:check(check))
      :replace(food, place) => fresh[food] = place
      :move(food, _) => if @morning.place(food) is some(unit) { units.add(unit) }
      :discard(_) | :nothing => {}
    }
  }

  // Fresh stock in another unit is put down to what ruled the old out, or to the unit that it was
  // in, whichever makes fewer problems.
  var problems = copy checks, causes = Set<Problem>(), emptied = Set<ItemId>()
  for food, place in fresh {
    was_in = @morning.place(food)

    // Passing the check isn't enough to replace food that has left for another unit that's out.
    is_stranded = was_in is some(unit) and not @service.in_service[unit]
    cause: Problem = match @problem_of(:unusable_food(food)) {
      :spoiled(check) if not (is_stranded and checks.has(:check(check))) => :check(check)
      own => own
    }

    if was_in is some(unit) and unit != place {
      causes.add(cause)
      emptied.add(unit)
    } else {
      problems.add(cause)
    }
  }

  min(problems.union(causes).size + units.size, problems.size + units.union(emptied).size)
}
