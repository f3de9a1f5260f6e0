// Makes a fix as easy as it can be, while it restores the same dishes. There are three ways to:
//
// 1. `trimmed` drops the problems that the dishes can do without.
// 2. `with_backup_storage` takes food to a backup, in place of mending its unit.
// 3. `with_unit_read` reads one unit's checks, in place of repairing another.
//
// `eased` takes them in that order, and repeats the last two for as long as a reading saves a
// repair. Those two only add to the job. It's trimming the longer job that finds which work has
// become needless. A change is tried out in full, and kept only if ranking.stet finds it easier.
part of fixes

// The result may restore more dishes too.
fn Stage.eased(self, whole: Scored) -> Scored {
  proved require whole.follows(self)
  claim result.follows(self), result.restores_all(whole.restores)
  claim if not whole.restores.is_empty() { result.restores.has(whole.restores[0]) }

  lean = @trimmed(whole, whole.restores)
  var best = @with_backup_storage(lean)

  // Once one repair is gone, a backup may be all that another needs.
  while @with_unit_read(best) is some(easier) {
    decreases best.trial.repairs()

    best = @with_backup_storage(easier)
  }

  best
}

// A dish's needs are planned one by one, so the work for one may make that for another needless.
fn Stage.trimmed(self, whole: Scored, dishes: [Size]) -> Scored {
  proved require whole.follows(self)
  claim result.follows(self)
  claim if whole.restores_all(dishes) { result.restores_all(dishes) }

  if not whole.restores_all(dishes) { return whole }
  needed = @needed_problems(whole, dishes)
  var best = whole, no_easier = List<Problem>()
  for problem in whole.job.problems {
    if needed.has(problem) { continue }
    scored = @score(best.job.without(@morning, problem))
    if scored.is_easier_than(best, dishes) {
      best = scored
    } else if problem is :check(_) and scored.trial.events == best.trial.events {
      no_easier.push(problem)
    }
  }

  // Fresh stock is checked anyway, so its check only costs a step once the replacement is dropped.
  for problem in no_easier {
    scored = @score(best.job.without(@morning, problem))
    if scored.is_easier_than(best, dishes) { best = scored }
  }

  best
}

// The food that a check spoiled may be needed even if the check isn't.
fn Job.without(self, morning: Morning, problem: Problem) -> Job {
  var problems = @problems.filter(other => other != problem)
  if problem is :check(check) and morning.stocks.items.any(it => it?.ruling == :spoiled(check)) {
    problems.push(:spoiled(check))
  }

  Job { ..self, problems }
}

// Food takes the first of a job's relocations that's approved for it, so their order matters.
type Priority = last | first

// Where the fix mends a unit just for the food in it, taking the food elsewhere may be easier.
//
// Each relocation is tried after those that the job has, if the fix so far still mends its unit. A
// repair that covers several units may only be needless once other food has gone, or with another
// backup than the first that would do. So if one is left, each relocation is tried again ahead of
// the others, for every unit that the fix mended to begin with.
fn Stage.with_backup_storage(self, fix: Scored) -> Scored {
  proved require fix.follows(self)
  claim result.follows(self), result.restores_all(fix.restores)
  claim result.trial.repairs() <= fix.trial.repairs()

  var best = fix
  units = @gaps.items_behind(@kitchen, fix.restores).filter_map(food => @morning.place(food))
  choices = @relocations().keys().filter(it => units.has(it.from))
  prove every it in choices { it.fits(self) }
  for priority in Priority.all {
    if priority == :first and not best.trial.has_shared_repair(@kitchen) { break }
    for relocation in choices {
      mending = if priority == :last { best } else { fix }
      if not can_store(@kitchen, mending.trial.morning, mending.service, relocation.from) {
        continue
      }

      var job = copy best.job
      job.relocations.insert(if priority == :last { job.relocations.size } else { 0 }, relocation)
      best = @easier_of(best, job, fix.restores)
    }
  }

  best
}

// Whether it has the corrective action of a check that covers more than one unit.
fn Trial.has_shared_repair(self, kitchen: Kitchen) -> Bool {
  proved require @fits(kitchen)

  for event in @events {
    :action(check, _) = event else continue
    for id: ItemId, item in kitchen.items {
      is_another_unit = item.kind == :equipment and id != kitchen.checks[check].subject
      if is_another_unit and kitchen.coverage[id].has(check) { return true }
    }
  }

  false
}

// The job once it's trimmed, if that's an easier way than `fix` to restore these dishes.
fn Stage.easier_of(self, take fix: Scored, job: Job, dishes: [Size]) -> Scored {
  proved require fix.follows(self)
  proved require job.fits(self), fix.restores_all(dishes)
  claim result.follows(self), result.restores_all(dishes)
  claim result.trial.repairs() <= fix.trial.repairs()

  whole = @score(job)
  if whole.trial.events == fix.trial.events { return fix }
  scored = @trimmed(whole, dishes)
  if scored.is_easier_than(fix, dishes) { scored } else { fix }
}

// The fix with fewer repairs, if reading the skipped or expired checks of one unit allows that.
fn Stage.with_unit_read(self, fix: Scored) -> Scored? {
  proved require fix.follows(self)
  claim if result is some(easier) {
    easier.follows(self)
      and easier.restores_all(fix.restores)
      and easier.trial.repairs() < fix.trial.repairs()
  }

  if fix.trial.repairs() == 0 { return none }
  var units = Set<ItemId>()
  for item in @gaps.items_behind(@kitchen, fix.restores) {
    invariant every unit in units { Int(unit) < @kitchen.items.size }

    for fault in @service.faults[item] {
      if fault is :check(check) and only_needs_a_reading(@kitchen, fix.trial.morning, check) {
        units.add(@kitchen.checks[check].subject)
      }
    }
  }

  for unit in units {
    if @kitchen.items[unit].kind != :equipment { continue }
    var job = copy fix.job
    for check in @kitchen.checks_of(unit) {
      if only_needs_a_reading(@kitchen, fix.trial.morning, check) {
        job.problems.push(:check(check))
      }
    }

    scored = @trimmed(@score(job), fix.restores)
    if scored.restores_all(fix.restores) and scored.trial.repairs() < fix.trial.repairs() {
      return scored
    }
  }

  none
}

// Whether the check stops its subject, and one passing reading would end that, with no repair.
fn only_needs_a_reading(kitchen: Kitchen, morning: Morning, check: CheckId) -> Bool {
  morning.stops_subject(kitchen, check) and morning.statuses[check].failure() is none
}
