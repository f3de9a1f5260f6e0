// Tries a job out. No fix's effect is estimated: its steps are recorded on a copy of the morning,
// as if each reading passed, and the menu is assessed again.
part of fixes

// A job that's been carried out on a copy of the morning.
type Trial { morning: Morning, events: List<Event> = [] }

// A trial, with what's in service after it and the dishes that it restores.
data Scored { job: Job, trial: Trial, service: Service, restores: List<Size>, problem_count: Size }

fn Scored.restores_all(self, dishes: [Size]) -> Bool { dishes.all(dish => @restores.has(dish)) }

// Food that would still be out after the job is left alone, as fresh stock could go to waste.
fn Stage.score(self, job: Job) -> Scored {
  proved require job.fits(self)
  claim result.follows(self)
  claim every dish, is_available in result.service.is_available {
    is_available or not job.would_restore(@kitchen, @morning, dish)
  }

  whole = @attempt(job, left_alone: [])
  var still_out = List<ItemId>()
  for event in whole.trial.events {
    (:replace(food, _) | :move(food, _)) = event else continue
    if not whole.service.in_service[food] { still_out.push(food) }
  }

  if still_out.is_empty() { whole } else { @attempt(job, still_out) }
}

fn Stage.attempt(self, job: Job, left_alone: [ItemId]) -> Scored {
  proved require job.fits(self)
  claim result.follows(self)
  claim if job.relocations.is_empty() {
    brings_back(@kitchen, @morning, job.problems, left_alone, result.service)
  }

  var trial = Trial { morning: @morning }
  trial.carry_out(@kitchen, job, left_alone)
  service = assess(@kitchen, trial.morning)
  proof loses_nothing(@kitchen, @morning, @service, trial.morning, service)
  proof if job.relocations.is_empty() {
    restores_as_expected(@kitchen, @morning, job.problems, left_alone, trial.morning, service)
  }

  var restores = List<Size>()
  for dish, is_available in service.is_available {
    if is_available and not @service.is_available[dish] { restores.push(dish) }
  }

  problem_count = @count_problems(trial.events)
  Scored { job, trial, service, restores, problem_count }
}

// Equipment is seen to first, so that fresh stock goes into working storage, and food is checked
// last, so that it's the fresh stock that's checked.
fn Trial.carry_out(edit self, kitchen: Kitchen, job: Job, left_alone: [ItemId]) {
  proved require @fits(kitchen), every problem in job.problems { problem.fits(kitchen) }
  claim never panics
  claim @fits(kitchen), checks_are_no_worse(kitchen, old @morning, @morning)
  claim stocks_are_no_worse(old @morning, job, @morning)
  claim if job.relocations.is_empty() {
    are_solved(kitchen, old @morning, job.problems, left_alone, @morning)
  }

  problems = job.problems
  var food_checks = List<CheckId>()
  for at, problem in problems {
    invariant @fits(kitchen), checks_are_no_worse(kitchen, old @morning, @morning)
    invariant every id in food_checks {
      Int(id) < kitchen.checks.size
        and status_of(@morning, id) is not :failed(_, _)
        and kitchen.items[kitchen.checks[id].subject].kind == :ingredient
    }

    invariant every id: CheckId {
      if problems[..at].has(:check(id)) { food_checks.has(id) or is_clear(kitchen, @morning, id) }
    }

    :check(id) = problem else continue
    check = kitchen.checks[id]
    if @morning.statuses[id] is :failed(_, _) { @record(kitchen, :action(id, check.action)) }
    if kitchen.items[check.subject].kind == :ingredient {
      food_checks.push(id)
    } else {
      @pass(kitchen, id)
    }
  }

  spec mended = @morning
  for food: ItemId, ingredient in kitchen.items {
    invariant @fits(kitchen), checks_are_no_worse(kitchen, mended, @morning)
    invariant stocks_are_no_worse(old @morning, job, @morning)
    invariant not job.relocations.is_empty() or every item: ItemId {
      if Int(item) < Int(food) and can_restock(kitchen, old @morning, problems, item) {
        left_alone.has(item) or not is_unusable(@morning, item)
      }
    }

    if left_alone.has(food) { continue }
    place = @morning.place(food)
    is_usable = @morning.ruling(food) is none
    way_out = job.relocations.first_where(it => {
      it.from == place and ingredient.storage.has(it.to) and (it.takes_usable_food or not is_usable)
    })

    if way_out is some(relocation) and @can_put(kitchen, food, relocation.to) {
      @relocate(kitchen, food, relocation.to)
      continue
    }

    ruling = @morning.ruling(food) else continue
    if not problems.any(problem => problem.covers(food, ruling)) { continue }
    proof only_equipment_covers(kitchen, food, place)
    prove if job.relocations.is_empty() {
      is_unusable(old @morning, food) and place_of(old @morning, food) == place
    }

    prove if job.relocations.is_empty() and can_restock(kitchen, old @morning, problems, food) {
      is_safe_place(kitchen, @morning, food, place)
    }

    if @can_put(kitchen, food, place) { @restock(kitchen, food, place) }
  }

  for at, id in food_checks {
    invariant @fits(kitchen), checks_are_no_worse(kitchen, mended, @morning)
    invariant every done in food_checks[..at] { is_clear(kitchen, @morning, done) }

    @pass(kitchen, id)
  }
}

fn Trial.can_put(self, kitchen: Kitchen, food: ItemId, place: ItemId?) -> Bool {
  proved require @fits(kitchen), kitchen.can_keep(food, place)
  claim result == is_safe_place(kitchen, @morning, food, place)

  not kitchen.checks_covering(place)
    .any(check => keeps_out(kitchen, @morning.statuses[check], food))
}

fn Trial.relocate(edit self, kitchen: Kitchen, food: ItemId, to: ItemId) {
  proved require @fits(kitchen), kitchen.can_keep(food, to)
  proved require is_safe_place(kitchen, @morning, food, to)
  claim @fits(kitchen), checks_are_no_worse(kitchen, old @morning, @morning)
  claim every item: ItemId {
    item == food or is_untouched(old @morning, @morning, Int(item))
  }

  if @morning.ruling(food) is none {
    @record(kitchen, :move(food, to))
  } else {
    @restock(kitchen, food, to)
  }
}

fn Trial.restock(edit self, kitchen: Kitchen, food: ItemId, place: ItemId?) {
  proved require @fits(kitchen), kitchen.can_keep(food, place)
  proved require is_safe_place(kitchen, @morning, food, place)
  claim @fits(kitchen), checks_are_no_worse(kitchen, old @morning, @morning)
  claim every item: ItemId {
    item == food or is_untouched(old @morning, @morning, Int(item))
  }

  claim is_fresh(@morning, food, place)

  @record(kitchen, :replace(food, place))
  spec restocked = @morning.stocks.items
  own = kitchen.checks_of(food)
  for at, id in own {
    invariant @fits(kitchen), @morning.stocks.items == restocked, @morning.now == (old @morning).now
    invariant every index, rule in kitchen.checks {
      was = status_of(old @morning, CheckId(index))
      redone: Status = if own[..at].has(CheckId(index)) and rule.level == :critical {
        :passed(@morning.now)
      } else {
        :skipped
      }

      status_of(@morning, CheckId(index))
        == if rule.subject != food {
          was
        } else if was.failure() is none {
          redone
        } else {
          was.after_restocking()
        }
    }

    if @morning.statuses[id] != :skipped { continue }
    if @morning.stops_subject(kitchen, id) { @pass(kitchen, id) }
  }
}

fn Trial.pass(edit self, kitchen: Kitchen, check: CheckId) {
  proved require @fits(kitchen), Int(check) < kitchen.checks.size
  claim @fits(kitchen), checks_are_no_worse(kitchen, old @morning, @morning)
  claim @morning.stocks.items == (old @morning).stocks.items
  claim has_current_pass(kitchen, @morning, check)
    or status_of(old @morning, check) is :failed(_, _)
  claim if status_of(old @morning, check) == :skipped {
    status_of(@morning, check) == :passed(@morning.now)
  }

  claim every other: CheckId {
    other == check or status_of(@morning, other) == status_of(old @morning, other)
  }

  status = @morning.statuses[check]
  if status is :passed(_) and not @morning.is_overdue(kitchen, check) { return }
  @record(
    kitchen,
    :reading(check, kitchen.checks[check].limits.passing_value(), status.failure() is not none),
  )
}

fn Trial.record(edit self, kitchen: Kitchen, take event: Event) {
  proved require @fits(kitchen), event.fits(kitchen), event is not :discard(_) | :nothing

  // No step of a fix puts food where it would be spoiled, or food with a limit where it's exposed.
  proved require if event is :replace(food, place) | :move(food, place) {
    is_safe_place(kitchen, @morning, food, place)
  }

  claim @fits(kitchen)

  @morning.record(kitchen, event)
  @events.push(event)
}
