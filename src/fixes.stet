// Plans the work that brings the blocked dishes back, with the most rewarding fix first.
//
// No fix's effect is estimated. Its steps are recorded on a copy of the morning, as if each reading
// passed, and the menu is assessed again.
import ./checks { Status }
import ./journal { Event }
import ./kitchen { CheckId, ItemId, Kitchen, Need, are_before, only_equipment_covers }
import ./morning {
  Morning, Ruling, is_spoiling_unit, is_stopping, is_unusable, overdue_since_of, place_of,
  status_of,
}
import ./service {
  Fault, Service, are_met, assess, fault_has_a_cause, has_all, has_fault, holds_back, is_ready,
  is_served_by, is_stored_well, ready_items_are_in_service,
}
import ./tracing { Gaps }

part ranking, terms/fixes, proofs/fixes, proofs/restoring

// `is_available` is the menu after this fix and all those before it.
pub data Planned { events: List<Event>, restores: List<Size>, is_available: List<Bool> }

// One thing that went wrong, as the manager would count it.
type Problem =
  | check(CheckId)    // It has to pass, and any food that it spoiled has to be replaced.
  | spoiled(CheckId)  // Only the food has to be replaced.
  | discarded(ItemId)

// Food leaves a unit that can't store it, for one that's in service. If all that's wrong with the
// unit is that it's exposing food, what's still usable stays, since moving it restores no dish.
data Relocation { from: ItemId, to: ItemId, takes_usable_food: Bool }

data Job { problems: List<Problem> = [], relocations: List<Relocation> = [] }

// A job that's been carried out on a copy of the morning.
type Trial { morning: Morning, events: List<Event> = [] }

data Scored { job: Job, trial: Trial, service: Service, restores: List<Size>, problem_count: Size }

pub fn plan(kitchen: Kitchen, start: Morning) -> List<Planned> {
  proved require start.fits(kitchen)
  claim never panics
  claim terminates
  claim every fix in result { fix.fits(kitchen) and not fix.restores.is_empty() }

  // The plan ends with the full menu.
  claim not (if result.last() is some(fix) {
    fix.is_available
  } else {
    assess(kitchen, start).is_available
  }).has(false)

  var morning = start, service = assess(kitchen, start), fixes = List<Planned>()
  while service.is_available.has(false) {
    decreases service.is_available.count(is_available => not is_available)

    best = best_fix(kitchen, morning, service)
    proof fewer_are_blocked(service.is_available, best.service.is_available, best.restores[0])
    fixes.push(Planned {
      events: best.trial.events,
      restores: best.restores,
      is_available: best.service.is_available,
    })

    morning = best.trial.morning
    service = best.service
  }

  fixes
}

// Makes each job as easy as it can, and picks the best of the fixes that they then are.
fn best_fix(kitchen: Kitchen, morning: Morning, service: Service) -> Scored {
  proved require service.is_available.has(false)
  proved require service.is_of(kitchen, morning)
  claim result.follows(kitchen, morning, service)
  claim not result.restores.is_empty()

  var useful = List<Scored>()
  gaps = tracing.find_gaps(kitchen, morning, service)
  candidates = jobs(kitchen, morning, service, gaps)
  for job in candidates {
    invariant not useful.is_empty() or every dish, is_available in service.is_available {
      is_available or any left in candidates {
        _rest.has(left) and left.would_restore(kitchen, morning, dish)
      }
    }

    scored = score(kitchen, morning, service, job)
    if not scored.restores.is_empty() { useful.push(scored) }
  }

  // A tie goes to the job that was better to begin with, and a good start rules out most others.
  useful.sort_with((a, b) => a.beats(b))
  [first, ..] = useful else panic("solving all of a dish's problems restores it")
  var best = eased(kitchen, morning, service, gaps, first)
  obstacles = obstacles_by_dish(kitchen, morning, service)
  for whole in useful[1..] {
    // The prover can find this by itself, but only by a long search.
    invariant best.follows(kitchen, morning, service), not best.restores.is_empty()

    prove whole.follows(kitchen, morning, service)
    if not whole.could_match(best, obstacles) { continue }
    fix = eased(kitchen, morning, service, gaps, whole)
    if fix.beats(best) { best = fix }
  }

  best
}

// Restores the same dishes, if not more, with less work where it can.
fn eased(kitchen: Kitchen, morning: Morning, before: Service, gaps: Gaps, whole: Scored) -> Scored {
  proved require before.is_of(kitchen, morning), gaps.fits(kitchen)
  proved require whole.follows(kitchen, morning, before)
  claim result.follows(kitchen, morning, before), result.restores_all(whole.restores)
  claim if not whole.restores.is_empty() { result.restores.has(whole.restores[0]) }

  lean = trimmed(kitchen, morning, before, whole, whole.restores)
  var best = with_backup_storage(kitchen, morning, before, gaps, lean)

  // Once one repair is gone, a backup may be all that another needs.
  while with_backup_read(kitchen, morning, before, gaps, best) is some(easier) {
    decreases best.trial.repairs()

    best = with_backup_storage(kitchen, morning, before, gaps, easier)
  }

  best
}

// The fix with fewer repairs, if reading the skipped or expired checks of one unit allows that.
fn with_backup_read(
  kitchen: Kitchen,
  morning: Morning,
  before: Service,
  gaps: Gaps,
  fix: Scored,
) -> Scored? {
  proved require before.is_of(kitchen, morning), gaps.fits(kitchen)
  proved require fix.follows(kitchen, morning, before)
  claim if result is some(easier) {
    easier.follows(kitchen, morning, before)
      and easier.restores_all(fix.restores)
      and easier.trial.repairs() < fix.trial.repairs()
  }

  if fix.trial.repairs() == 0 { return none }
  var units = Set<ItemId>()
  for item in gaps.items_behind(kitchen, fix.restores) {
    invariant every unit in units { Int(unit) < kitchen.items.size }

    for fault in before.faults[item] {
      if fault is :check(check) and only_needs_a_reading(kitchen, fix.trial.morning, check) {
        units.add(kitchen.checks[check].subject)
      }
    }
  }

  for unit in units {
    if kitchen.items[unit].kind != :equipment { continue }
    var job = copy fix.job
    for check in kitchen.checks_of(unit) {
      if only_needs_a_reading(kitchen, fix.trial.morning, check) {
        job.problems.push(:check(check))
      }
    }

    scored = trimmed(kitchen, morning, before, score(kitchen, morning, before, job), fix.restores)
    if scored.restores_all(fix.restores) and scored.trial.repairs() < fix.trial.repairs() {
      return scored
    }
  }

  none
}

// Whether the check stops its subject, and one passing reading would end that, with no repair.
fn only_needs_a_reading(kitchen: Kitchen, morning: Morning, check: CheckId) -> Bool {
  morning.stops_subject(kitchen, check) and morning.statuses[check].failure() is none
}

// Where the fix mends a unit just for the food in it, taking the food elsewhere may be easier.
fn with_backup_storage(
  kitchen: Kitchen,
  morning: Morning,
  before: Service,
  gaps: Gaps,
  fix: Scored,
) -> Scored {
  proved require gaps.fits(kitchen)
  proved require before.is_of(kitchen, morning), fix.follows(kitchen, morning, before)
  claim result.follows(kitchen, morning, before), result.restores_all(fix.restores)
  claim result.trial.repairs() <= fix.trial.repairs()

  var best = fix
  units = gaps.items_behind(kitchen, fix.restores).filter_map(food => morning.place(food))
  choices = relocations(kitchen, morning, before).keys().filter(it => units.has(it.from))
  prove every it in choices { it.fits(kitchen, morning, before) }
  for relocation in choices {
    if not can_store(kitchen, best.trial.morning, best.service, relocation.from) { continue }
    var job = copy best.job
    job.relocations.push(relocation)
    best = easier_of(kitchen, morning, before, best, job, fix.restores)
  }

  // A repair that covers several units may only be needless now that other food has gone, or with
  // another backup than the first that would do.
  if not best.trial.has_shared_repair(kitchen) { return best }
  for relocation in choices {
    if not can_store(kitchen, fix.trial.morning, fix.service, relocation.from) { continue }
    var job = copy best.job
    job.relocations.insert(0, relocation)
    best = easier_of(kitchen, morning, before, best, job, fix.restores)
  }

  best
}

fn easier_of(
  kitchen: Kitchen,
  morning: Morning,
  before: Service,
  take fix: Scored,
  job: Job,
  dishes: [Size],
) -> Scored {
  proved require before.is_of(kitchen, morning), fix.follows(kitchen, morning, before)
  proved require job.fits(kitchen, morning, before), fix.restores_all(dishes)
  claim result.follows(kitchen, morning, before), result.restores_all(dishes)
  claim result.trial.repairs() <= fix.trial.repairs()

  whole = score(kitchen, morning, before, job)
  if whole.trial.events == fix.trial.events { return fix }
  scored = trimmed(kitchen, morning, before, whole, dishes)
  if scored.is_easier_than(fix, dishes) { scored } else { fix }
}

// Whether it has the corrective action of a check that covers more than one unit.
fn Trial.has_shared_repair(self, kitchen: Kitchen) -> Bool {
  proved require @fits(kitchen)

  for event in @events {
    :action(check, _) = event else continue
    for id: ItemId, item in kitchen.items {
      is_another_unit = item.kind == :equipment and id != kitchen.checks[check].subject
      if is_another_unit and kitchen.coverage[id].has(check) { return true }
    }
  }

  false
}

// A dish's needs are planned one by one, so the work for one may make that for another needless.
fn trimmed(
  kitchen: Kitchen,
  morning: Morning,
  before: Service,
  whole: Scored,
  dishes: [Size],
) -> Scored {
  proved require before.is_of(kitchen, morning), whole.follows(kitchen, morning, before)
  claim result.follows(kitchen, morning, before)
  claim if whole.restores_all(dishes) { result.restores_all(dishes) }

  if not whole.restores_all(dishes) { return whole }
  needed = needed_problems(kitchen, morning, before, whole, dishes)
  var best = whole, no_easier = List<Problem>()
  for problem in whole.job.problems {
    if needed.has(problem) { continue }
    scored = score(kitchen, morning, before, best.job.without(morning, problem))
    if scored.is_easier_than(best, dishes) {
      best = scored
    } else if problem is :check(_) and scored.trial.events == best.trial.events {
      no_easier.push(problem)
    }
  }

  // Fresh stock is checked anyway, so its check only costs a step once the replacement is dropped.
  for problem in no_easier {
    scored = score(kitchen, morning, before, best.job.without(morning, problem))
    if scored.is_easier_than(best, dishes) { best = scored }
  }

  best
}

// Problems that these dishes plainly can't do without, so that it's no use scoring the fix without
// them. There may be others.
fn needed_problems(
  kitchen: Kitchen,
  morning: Morning,
  before: Service,
  fix: Scored,
  dishes: [Size],
) -> Set<Problem> {
  proved require before.is_of(kitchen, morning), fix.follows(kitchen, morning, before)
  proved require fix.restores_all(dishes)

  var problems = Set<Problem>()
  for item in tracing.items_relied_on(kitchen, fix.trial.morning, fix.service, dishes) {
    if before.in_service[item] { continue }
    has_stayed = fix.trial.morning.place(item) == morning.place(item)
    if has_stayed { problems.add_all(storage_problems(kitchen, morning, item)) }
    for fault in before.faults[item] {
      problem = problem_of(kitchen, morning, fault)

      // Fresh stock may get around the check of a unit, whether that holds the food or spoiled it.
      is_needed = match fault {
        :check(check) => kitchen.checks[check].subject == item or morning.ruling(item) is none
        :unusable_food(_) => has_stayed and problem is not :check(_)
      }

      if is_needed { problems.add(problem) }
    }
  }

  problems
}

// The food that a check spoiled may be needed even if the check isn't.
fn Job.without(self, morning: Morning, problem: Problem) -> Job {
  var problems = @problems.filter(other => other != problem)
  if problem is :check(check) and morning.stocks.items.any(it => it?.ruling == :spoiled(check)) {
    problems.push(:spoiled(check))
  }

  Job { ..self, problems }
}

fn Scored.restores_all(self, dishes: [Size]) -> Bool { dishes.all(dish => @restores.has(dish)) }

// Whether it's an easier way to restore these dishes.
fn Scored.is_easier_than(self, other: Scored, dishes: [Size]) -> Bool {
  @restores_all(dishes) and @trial.effort() < other.trial.effort()
}

// A corrective action may not work, so it weighs more than any number of other steps.
fn Trial.effort(self) -> (Int, Int) { (@repairs(), @events.size) }

fn Trial.repairs(self) -> Size { @events.count(event => event is :action(_, _)) }

// Food that would still be out after the job is left alone, as fresh stock could go to waste.
fn score(kitchen: Kitchen, morning: Morning, before: Service, job: Job) -> Scored {
  proved require before.is_of(kitchen, morning), job.fits(kitchen, morning, before)
  claim result.follows(kitchen, morning, before)
  claim every dish, is_available in result.service.is_available {
    is_available or not job.would_restore(kitchen, morning, dish)
  }

  whole = attempt(kitchen, morning, before, job, left_alone: [])
  var still_out = List<ItemId>()
  for event in whole.trial.events {
    (:replace(food, _) | :move(food, _)) = event else continue
    if not whole.service.in_service[food] { still_out.push(food) }
  }

  if still_out.is_empty() { whole } else { attempt(kitchen, morning, before, job, still_out) }
}

fn attempt(
  kitchen: Kitchen,
  morning: Morning,
  before: Service,
  job: Job,
  left_alone: [ItemId],
) -> Scored {
  proved require before.is_of(kitchen, morning), job.fits(kitchen, morning, before)
  claim result.follows(kitchen, morning, before)
  claim if job.relocations.is_empty() {
    brings_back(kitchen, morning, job.problems, left_alone, result.service)
  }

  var trial = Trial { morning }
  trial.carry_out(kitchen, job, left_alone)
  service = assess(kitchen, trial.morning)
  proof loses_nothing(kitchen, morning, before, trial.morning, service)
  proof if job.relocations.is_empty() {
    restores_as_expected(kitchen, morning, job.problems, left_alone, trial.morning, service)
  }

  var restores = List<Size>()
  for dish, is_available in service.is_available {
    if is_available and not before.is_available[dish] { restores.push(dish) }
  }

  problem_count = count_problems(kitchen, morning, before, trial.events)
  Scored { job, trial, service, restores, problem_count }
}

// Each problem by itself, each blocked dish's problems together, as some dishes need more than one
// solved before anything comes back, and each way to use backup storage.
fn jobs(kitchen: Kitchen, morning: Morning, service: Service, gaps: Gaps) -> Set<Job> {
  proved require service.is_of(kitchen, morning)
  proved require gaps.fits(kitchen), gaps.are_all_of(kitchen, morning, service)
  claim every job in result { job.fits(kitchen, morning, service) }
  claim every dish, is_available in service.is_available {
    is_available or any job in result { job.would_restore(kitchen, morning, dish) }
  }

  var found = Set<Job>(), to_restore = SideTable<ItemId, Set<Problem>>.new()
  for index, faults in service.faults.items {
    invariant to_restore.items.size == index, is_complete(kitchen, morning, gaps, to_restore.items)
    invariant every job in found { job.fits(kitchen, morning, service) }
    invariant every own in to_restore.items {
      every problem in own { problem.fits(kitchen) }
    }

    var problems = problems_behind(gaps.of_items.items[index], to_restore)
    for at, fault in faults {
      invariant clears_needs(problems, gaps.of_items.items[index], to_restore.items)
      invariant every done in faults[..at] {
        any problem in problems { problem.is_for(morning, done) }
      }

      invariant every job in found { job.fits(kitchen, morning, service) }
      invariant every problem in problems { problem.fits(kitchen) }

      problem = problem_of(kitchen, morning, fault)
      found.add(Job { problems: [problem] })
      problems.add(problem)
    }

    problems.add_all(storage_problems(kitchen, morning, ItemId(index)))
    proof its_problems_solve_it(kitchen, morning, service, problems, ItemId(index))
    to_restore.push(problems)
  }

  for dish, needs in gaps.of_dishes {
    invariant every done in 0..dish {
      service.is_available[done] or any job in found { job.would_restore(kitchen, morning, done) }
    }

    invariant every job in found { job.fits(kitchen, morning, service) }

    prove has_all(service.in_service.items, service.in_service.items)
    if needs.is_empty() { continue }
    problems = problems_behind(needs, to_restore)
    proof finds_a_way_back(kitchen, morning, service, gaps, to_restore.items, problems, dish)
    found.add(Job { problems: problems.keys() })
  }

  for relocation in relocations(kitchen, morning, service) {
    found.add(Job { relocations: [relocation] })
  }

  found
}

fn relocations(kitchen: Kitchen, morning: Morning, service: Service) -> Set<Relocation> {
  proved require service.is_of(kitchen, morning)
  claim every relocation in result { relocation.fits(kitchen, morning, service) }

  var found = Set<Relocation>()
  for food: ItemId, item in kitchen.items {
    from = morning.place(food) else continue
    takes_usable_food = not can_store(kitchen, morning, service, from)
    if not takes_usable_food and storage_problems(kitchen, morning, food).is_empty() { continue }
    for to in item.storage {
      if to != from and service.in_service[to] {
        found.add(Relocation { from, to, takes_usable_food })
      }
    }
  }

  found
}

// A unit may be in service, thanks to a generator, and still spoil or hold back what's put into it.
fn can_store(kitchen: Kitchen, morning: Morning, service: Service, unit: ItemId) -> Bool {
  proved require service.is_of(kitchen, morning), Int(unit) < kitchen.items.size

  service.in_service[unit] and not kitchen.coverage[unit].any(check => {
    morning.statuses[check].is_spoiling() or morning.holds_food_back(kitchen, check)
  })
}

// Whether the check says that this food would be spoiled, or use up its limit, in a unit that it
// covers.
fn keeps_out(kitchen: Kitchen, status: Status, food: ItemId) -> Bool {
  status.is_spoiling() or (status.is_exposing() and kitchen.items[food].max_exposure is not none)
}

fn Trial.can_put(self, kitchen: Kitchen, food: ItemId, place: ItemId?) -> Bool {
  proved require @fits(kitchen), kitchen.can_keep(food, place)
  claim result == is_safe_place(kitchen, @morning, food, place)

  not kitchen.checks_covering(place)
    .any(check => keeps_out(kitchen, @morning.statuses[check], food))
}

// Where a need has backups, this takes the unit with the fewest problems.
fn problems_behind(needs: [Need], to_restore: SideTable<ItemId, Set<Problem>>) -> Set<Problem> {
  proved require are_before(needs, to_restore.items.size)
  claim clears_needs(result, needs, to_restore.items)
  claim every problem in result {
    any own in to_restore.items { own.has(problem) }
  }

  var problems = Set<Problem>()
  for need in needs {
    easiest = need.min_by(choice => to_restore[choice].size) else panic("a need names an item")
    problems.add_all(to_restore[easiest])
  }

  problems
}

// Fresh stock has to wait for these, even if its unit is in service.
fn storage_problems(kitchen: Kitchen, morning: Morning, food: ItemId) -> Set<Problem> {
  proved require morning.fits(kitchen), Int(food) < kitchen.items.size
  claim every problem in result { problem.fits(kitchen) }
  claim clears_storage(kitchen, morning, result, food)

  var problems = Set<Problem>()
  if morning.ruling(food) is none { return problems }
  for check in kitchen.checks_covering(morning.place(food)) {
    if keeps_out(kitchen, morning.statuses[check], food) { problems.add(:check(check)) }
  }

  problems
}

fn problem_of(kitchen: Kitchen, morning: Morning, fault: Fault) -> Problem {
  proved require morning.fits(kitchen), fault.fits(kitchen)
  claim result.fits(kitchen), result.is_for(morning, fault)

  food = match fault {
    :check(check) => return :check(check)
    :unusable_food(food) => food
  }

  some(:spoiled(check)) = morning.ruling(food) else return :discarded(food)
  is_in_the_way =
    kitchen.checks[check].subject == food or kitchen.checks_covering(morning.place(food)).has(check)
  if is_in_the_way and morning.stops_subject(kitchen, check) {
    :check(check)
  } else {
    :spoiled(check)
  }
}

fn Problem.covers(self, food: ItemId, ruling: Ruling) -> Bool {
  match self {
    :check(check) | :spoiled(check) => ruling == :spoiled(check)
    :discarded(discarded) => discarded == food
  }
}

// Equipment is seen to first, so that fresh stock goes into working storage, and food is checked
// last, so that it's the fresh stock that's checked.
fn Trial.carry_out(edit self, kitchen: Kitchen, job: Job, left_alone: [ItemId]) {
  proved require @fits(kitchen), every problem in job.problems { problem.fits(kitchen) }
  claim never panics
  claim @fits(kitchen), checks_are_no_worse(kitchen, old @morning, @morning)
  claim stocks_are_no_worse(old @morning, job, @morning)
  claim if job.relocations.is_empty() {
    are_solved(kitchen, old @morning, job.problems, left_alone, @morning)
  }

  problems = job.problems
  var food_checks = List<CheckId>()
  for at, problem in problems {
    invariant @fits(kitchen), checks_are_no_worse(kitchen, old @morning, @morning)
    invariant every id in food_checks {
      Int(id) < kitchen.checks.size
        and status_of(@morning, id) is not :failed(_, _)
        and kitchen.items[kitchen.checks[id].subject].kind == :ingredient
    }

    invariant every id: CheckId {
      if problems[..at].has(:check(id)) { food_checks.has(id) or is_clear(kitchen, @morning, id) }
    }

    :check(id) = problem else continue
    check = kitchen.checks[id]
    if @morning.statuses[id] is :failed(_, _) { @record(kitchen, :action(id, check.action)) }
    if kitchen.items[check.subject].kind == :ingredient {
      food_checks.push(id)
    } else {
      @pass(kitchen, id)
    }
  }

  spec mended = @morning
  for food: ItemId, ingredient in kitchen.items {
    invariant @fits(kitchen), checks_are_no_worse(kitchen, mended, @morning)
    invariant stocks_are_no_worse(old @morning, job, @morning)
    invariant not job.relocations.is_empty() or every item: ItemId {
      if Int(item) < Int(food) and can_restock(kitchen, old @morning, problems, item) {
        left_alone.has(item) or not is_unusable(@morning, item)
      }
    }

    if left_alone.has(food) { continue }
    place = @morning.place(food)
    is_usable = @morning.ruling(food) is none
    way_out = job.relocations.first_where(it => {
      it.from == place and ingredient.storage.has(it.to) and (it.takes_usable_food or not is_usable)
    })

    if way_out is some(relocation) and @can_put(kitchen, food, relocation.to) {
      @relocate(kitchen, food, relocation.to)
      continue
    }

    ruling = @morning.ruling(food) else continue
    if not problems.any(problem => problem.covers(food, ruling)) { continue }
    proof only_equipment_covers(kitchen, food, place)
    prove if job.relocations.is_empty() {
      is_unusable(old @morning, food) and place_of(old @morning, food) == place
    }

    prove if job.relocations.is_empty() and can_restock(kitchen, old @morning, problems, food) {
      is_safe_place(kitchen, @morning, food, place)
    }

    if @can_put(kitchen, food, place) { @restock(kitchen, food, place) }
  }

  for at, id in food_checks {
    invariant @fits(kitchen), checks_are_no_worse(kitchen, mended, @morning)
    invariant every done in food_checks[..at] { is_clear(kitchen, @morning, done) }

    @pass(kitchen, id)
  }
}

fn Trial.relocate(edit self, kitchen: Kitchen, food: ItemId, to: ItemId) {
  proved require @fits(kitchen), kitchen.can_keep(food, to)
  proved require is_safe_place(kitchen, @morning, food, to)
  claim @fits(kitchen), checks_are_no_worse(kitchen, old @morning, @morning)
  claim every item: ItemId {
    item == food or is_untouched(old @morning, @morning, Int(item))
  }

  if @morning.ruling(food) is none {
    @record(kitchen, :move(food, to))
  } else {
    @restock(kitchen, food, to)
  }
}

fn Trial.restock(edit self, kitchen: Kitchen, food: ItemId, place: ItemId?) {
  proved require @fits(kitchen), kitchen.can_keep(food, place)
  proved require is_safe_place(kitchen, @morning, food, place)
  claim @fits(kitchen), checks_are_no_worse(kitchen, old @morning, @morning)
  claim every item: ItemId {
    item == food or is_untouched(old @morning, @morning, Int(item))
  }

  claim is_fresh(@morning, food, place)

  @record(kitchen, :replace(food, place))
  spec restocked = @morning.stocks.items
  own = kitchen.checks_of(food)
  for at, id in own {
    invariant @fits(kitchen), @morning.stocks.items == restocked, @morning.now == (old @morning).now
    invariant every index, rule in kitchen.checks {
      was = status_of(old @morning, CheckId(index))
      redone: Status = if own[..at].has(CheckId(index)) and rule.level == :critical {
        :passed(@morning.now)
      } else {
        :skipped
      }

      status_of(@morning, CheckId(index))
        == if rule.subject != food {
          was
        } else if was.failure() is none {
          redone
        } else {
          was.after_restocking()
        }
    }

    if @morning.statuses[id] != :skipped { continue }
    if @morning.stops_subject(kitchen, id) { @pass(kitchen, id) }
  }
}

fn Trial.pass(edit self, kitchen: Kitchen, check: CheckId) {
  proved require @fits(kitchen), Int(check) < kitchen.checks.size
  claim @fits(kitchen), checks_are_no_worse(kitchen, old @morning, @morning)
  claim @morning.stocks.items == (old @morning).stocks.items
  claim is_clear(kitchen, @morning, check) or status_of(old @morning, check) is :failed(_, _)
  claim if status_of(old @morning, check) == :skipped {
    status_of(@morning, check) == :passed(@morning.now)
  }

  claim every other: CheckId {
    other == check or status_of(@morning, other) == status_of(old @morning, other)
  }

  status = @morning.statuses[check]
  if status is :passed(_) and not @morning.is_overdue(kitchen, check) { return }
  @record(
    kitchen,
    :reading(check, kitchen.checks[check].limits.passing_value(), status.failure() is not none),
  )
}

fn Trial.record(edit self, kitchen: Kitchen, take event: Event) {
  proved require @fits(kitchen), event.fits(kitchen), event is not :discard(_) | :nothing

  // No step of a fix puts food where it would be spoiled, or food with a limit where it's exposed.
  proved require if event is :replace(food, place) | :move(food, place) {
    is_safe_place(kitchen, @morning, food, place)
  }

  claim @fits(kitchen)

  @morning.record(kitchen, event)
  @events.push(event)
}
