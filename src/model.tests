// A slow and plain model of the rules. It works by name, looks back through the log for each
// result, and calls none of the library's logic.
import ./chain { Check, Ingredient, Name, Rules }
import ./checks { Value }
import ./clock { Time }
import ./decision { Exposure, WhyIgnored }
import ./journal { Entry, Placement }

pub data Model { rules: Rules, log: List<Entry>, now: Time? = none }

// Every range in generators.tests is 0 to 10, and food is safe up to 20, or down to -1, where
// that's given.
pub fn good_value(check: Check) -> Value {
  if check.range is none { :answer(true) } else { :number(10) }
}

fn Model.value_at(self, at: Int, check: Check) -> Value? {
  (:reading(reading) | :recheck(reading)) = @log[at] else return none
  if reading.check == check.name { reading.value } else { none }
}

fn Model.is_good(self, at: Int, check: Check) -> Bool {
  match @value_at(at, check) {
    some(:number(number)) => 0 <= number <= 10
    some(:answer(is_yes)) => is_yes
    none => false
  }
}

pub fn Model.is_bad(self, at: Int, check: Check) -> Bool {
  @value_at(at, check) is not none and not @is_good(at, check)
}

pub fn Model.spoils(self, at: Int, check: Check) -> Bool {
  @is_bad(at, check) and check.level != :advisory and match check.spoils_food {
    none | some(:on_failure) => true
    some(:never_spoils) => false
    some(:outside(safe)) =>
      safe.max is not none and @value_at(at, check) is some(:number(number)) and number > 20
  }
}

fn Model.exposes(self, at: Int, check: Check) -> Bool {
  some(:outside(safe)) = check.spoils_food else return false
  some(:number(number)) = @value_at(at, check) else return false
  (number > 10 and safe.max is not none) or (number < 0 and safe.min is not none)
}

fn any_in(from: Int, to: Int, holds: fn(Int) -> Bool) -> Bool {
  for at in from..to {
    if holds(at) { return true }
  }

  false
}

fn Model.corrects(self, at: Int, check: Check) -> Bool {
  @log[at] is :action(done) and done.check == check.name and done.did == check.action
}

pub fn Model.discards(self, at: Int, food: Ingredient) -> Bool {
  @log[at] is :discard(stock) and stock.ingredient == food.name
}

// Whether a failure stands after the first `end` entries.
fn Model.is_failing(self, check: Check, end: Int) -> Bool {
  any_in(
    0,
    end,
    bad => @is_bad(bad, check) and not any_in(bad, end, acted => {
      @corrects(acted, check) and any_in(acted, end, good => @is_good(good, check))
    }),
  )
}

fn Model.replaces(self, at: Int, food: Str?) -> Bool {
  @log[at] is :replace(placement) and food == placement.ingredient
}

// It may have expired since.
pub fn Model.is_passed(self, check: Check, end: Int) -> Bool {
  not @is_failing(check, end) and any_in(0, end, at => {
    @is_good(at, check)
      and (@log[at] is :reading(_) or @is_failing(check, at))
      and not any_in(at, end, later => @replaces(later, check.of))
  })
}

pub fn Model.is_skipped(self, check: Check, end: Int) -> Bool {
  not @is_passed(check, end) and not @is_failing(check, end)
}

// The time of an entry, or past the last one, of the decision.
fn Model.minute(self, at: Int) -> Int {
  time = if at < @log.size { @log[at].time() } else { @now }
  time?.minute else panic("only rules with a time limit ask for times")
}

pub fn Model.is_expired(self, check: Check, end: Int) -> Bool {
  limit = check.good_for else return false
  @is_passed(check, end)
    and not any_in(0, end, at => @is_good(at, check) and @minute(end) - @minute(at) <= limit)
}

// A failure stands, and none is recent. No pass has counted since, or the check would have passed.
pub fn Model.has_old_failure(self, check: Check, end: Int) -> Bool {
  limit = check.good_for else return false
  @is_failing(check, end)
    and not any_in(0, end, at => @is_bad(at, check) and @minute(end) - @minute(at) <= limit)
}

pub fn Model.latest_pass(self, check: Check) -> Time? {
  for at in reverse 0..@log.size {
    if @is_good(at, check) { return @log[at].time() }
  }

  none
}

// The latest bad reading, if its failure still stands.
pub fn Model.failed_with(self, check: Check) -> Value? {
  if not @is_failing(check, @log.size) { return none }
  for at in reverse 0..@log.size {
    if @is_bad(at, check) { return @value_at(at, check) }
  }

  none
}

fn Model.awaits_action(self, check: Check, end: Int) -> Bool {
  any_in(
    0,
    end,
    bad => @is_bad(bad, check) and not any_in(bad, end, acted => @corrects(acted, check)),
  )
}

pub fn Model.why_ignored(self, at: Int) -> WhyIgnored? {
  for check in @rules.checks {
    awaits_action = @awaits_action(check, at)
    if @log[at] is :action(done) and done.check == check.name {
      if done.did != check.action { return :wrong_action }
      if not awaits_action { return :nothing_to_correct }
    }

    if not @is_good(at, check) { continue }
    if awaits_action { return :no_action_yet }
    if @log[at] is :recheck(_) and @is_skipped(check, at) { return :no_first_reading }
  }

  none
}

pub fn Model.puts(self, at: Int, food: Ingredient) -> Placement? {
  (:replace(placement) | :move(placement)) = @log[at] else return none
  if placement.ingredient == food.name { placement } else { none }
}

pub fn Model.place(self, food: Ingredient, end: Int) -> Name? {
  for at in reverse 0..end {
    if @puts(at, food) is some(placement) { return placement.into else food.stored_in }
  }

  food.stored_in
}

// The entry that brought today's stock, if it wasn't there overnight.
pub fn Model.arrival(self, food: Ingredient) -> Int? {
  for at in reverse 0..@log.size {
    if @replaces(at, food.name) { return at }
  }

  none
}

fn Model.relies_on(self, name: Str, needed: Str) -> Bool {
  needs = @rules.equipment.filter(unit => unit.name == name).flat_map(unit => unit.needs)
    + @rules.stations.filter(station => station.name == name).flat_map(station => station.needs)
  needs.any(need => need == needed or @relies_on(need, needed))
}

// Whether the check judges the food in this unit.
pub fn Model.covers(self, check: Check, place: Name?) -> Bool {
  subject = check.of else return false
  name = place else return false
  name == subject
    or (check.spoils_food is some(:on_failure | :outside(_))
      and @rules.equipment.any(unit => unit.name == subject)
      and @relies_on(name, subject))
}

pub fn Model.has_been_covered(self, food: Ingredient, check: Check, end: Int) -> Bool {
  start = if @arrival(food) is some(at) { at + 1 } else { 0 }
  any_in(start, end + 1, at => @covers(check, @place(food, at)))
}

// Whether the food was in a covered unit at some point since which the check has been skipped or
// expired, or its failure has been too old.
fn Model.was_covered_while_overdue(self, food: Ingredient, check: Check, end: Int) -> Bool {
  start = if @arrival(food) is some(at) { at + 1 } else { 0 }
  for at in reverse start..end + 1 {
    is_overdue = @is_skipped(check, at) or @is_expired(check, at) or @has_old_failure(check, at)
    counts =
      at < end and (@is_bad(at, check) or (@is_good(at, check) and @is_passed(check, at + 1)))
    if not is_overdue or counts { return false }
    if @covers(check, @place(food, at)) { return true }
  }

  false
}

pub fn Model.is_exposing(self, check: Check, end: Int) -> Bool {
  any_in(0, end, at => {
    @exposes(at, check)
      and not any_in(at, end, later => @is_passed(check, later + 1) or @replaces(later, check.of))
  })
}

// The first check that's exposing today's stock in the minute that starts then.
fn Model.exposed_by(self, food: Ingredient, minute: Int) -> Name? {
  end = @log.count(entry => entry.time() is some(time) and time.minute <= minute)
  if @arrival(food) is some(at) and at >= end { return none }
  @rules.checks.first_where(check => {
    (check.of == food.name or @covers(check, @place(food, end))) and @is_exposing(check, end)
  })?.name
}

pub data ExposedMinute { start: Int, check: Name }

fn Model.exposed_minutes(self, food: Ingredient) -> List<ExposedMinute> {
  var minutes = List<ExposedMinute>()
  for start in @minute(0)..@minute(@log.size) {
    if @exposed_by(food, start) is some(check) { minutes.push(ExposedMinute { start, check }) }
  }

  minutes
}

pub fn Model.minute_too_many(self, food: Ingredient) -> ExposedMinute? {
  limit = try food.max_exposure
  minutes = @exposed_minutes(food)
  if minutes.size > limit { minutes[limit] } else { none }
}

pub fn Model.exposure(self, food: Ingredient) -> Exposure? {
  limit = try food.max_exposure
  (now, used) = (@minute(@log.size), @exposed_minutes(food).size)
  is_exposed = @exposed_by(food, now) is not none
  if @is_unusable(food) or not (used > 0 or is_exposed) { return none }
  minute = now + limit - used
  until: Time? = if is_exposed and minute <= 23 * 60 + 59 { Time { minute } } else { none }
  Exposure { ingredient: food.name, used, left: limit - used, until }
}

pub fn Model.may_have_limit(self, food: Ingredient) -> Bool {
  @rules.checks.any(check => {
    check.spoils_food is some(:outside(_))
      and (check.of == food.name or @covers(check, food.stored_in))
  })
}

pub fn Model.is_unusable(self, food: Ingredient) -> Bool {
  @minute_too_many(food) is not none or any_in(@arrival(food) else 0, @log.size, at => {
    @discards(at, food)
      or @rules.checks.any(check => check.of is not none and @rules_out(check, food, at))
  })
}

// The check that first ruled out today's stock, unless the manager discarded it before that.
pub fn Model.spoiled_by(self, food: Ingredient) -> Text? {
  excess = @minute_too_many(food)
  for at in (@arrival(food) else 0)..@log.size {
    if excess is some(minute) and minute.start < @minute(at) { break }
    if @discards(at, food) { return none }
    for check in @rules.checks {
      if check.of is not none and @rules_out(check, food, at) { return check.name }
    }
  }

  (try excess).check
}

pub fn Model.rules_out(self, check: Check, food: Ingredient, at: Int) -> Bool {
  if @puts(at, food) is not none {
    return @covers(check, @place(food, at + 1)) and any_in(0, at, warm => {
      @spoils(warm, check) and not any_in(warm + 1, at + 1, end => @is_passed(check, end))
    })
  }

  @spoils(at, check)
    and (check.of == food.name
      or @covers(check, @place(food, at))
      or @was_covered_while_overdue(food, check, at))
}

pub fn Model.is_cleared(self, check: Check) -> Bool {
  match check.level {
    :critical => @is_passed(check, @log.size) and not @is_expired(check, @log.size)
    :standard => not @is_failing(check, @log.size)
    :advisory => true
  }
}

fn Model.clears_checks(self, subject: Str?) -> Bool {
  @rules.checks.all(check => check.of != subject or @is_cleared(check))
}

pub fn Model.backups(self, name: Str) -> List<Name> {
  unit = @rules.equipment.first_where(unit => unit.name == name) else return []
  unit.backups
}

fn Model.has_all(self, needs: [Name]) -> Bool {
  needs.all(name => @works(name) or @backups(name).any(backup => @works(backup)))
}

pub fn Model.works(self, name: Str) -> Bool {
  @clears_checks(name)
    and @rules.equipment.all(unit => unit.name != name or @has_all(unit.needs))
    and @rules.stations.all(station => station.name != name or @has_all(station.needs))
    and @rules.ingredients.all(food => food.name != name or @can_use(food))
}

pub fn Model.waits_for(self, food: Ingredient, check: Check) -> Bool {
  check.level == :critical and @was_covered_while_overdue(food, check, @log.size)
}

pub fn Model.can_use(self, food: Ingredient) -> Bool {
  if @place(food, @log.size) is some(unit) and not @works(unit) { return false }
  not @is_unusable(food) and not @rules.checks.any(check => @waits_for(food, check))
}

pub fn Model.available(self) -> List<Text> {
  if not @clears_checks(none) or not @has_all(@rules.essential) { return [] }
  @rules.dishes.filter(dish => @has_all(dish.needs)).map(dish => "{dish.name}")
}

// The positions, before `end`, of the entries that are neither withdrawals nor `gone`.
pub fn Model.positions_left(self, gone: [Int], end: Int) -> List<Int> {
  List.filled_by(end, at => Int(at)).filter(at => @log[at] is not :withdraw(_) and not gone.has(at))
}

// The morning as of entry `end`, with those entries and all the withdrawals deleted from its log.
// The methods above only know such a log.
pub fn Model.without(self, gone: [Int], end: Int) -> Model {
  now = if end < @log.size { @log[end].time() } else { @now }
  Model { rules: @rules, log: @positions_left(gone, end).map(at => @log[at]), now }
}

fn Model.is_failure(self, at: Int) -> Bool { @rules.checks.any(check => @is_bad(at, check)) }

// The positions of the withdrawn entries, and of the withdrawals that didn't count.
pub data Withdrawals { gone: List<Int>, refused: Map<Int, WhyIgnored> }

pub fn Model.withdrawals(self) -> Withdrawals {
  var gone = List<Int>(), refused = Map<Int, WhyIgnored>()
  for at, entry in @log {
    :withdraw(withdrawal) = entry else continue
    mistaken = withdrawal.entry - 1
    if @is_failure(mistaken) {
      refused[at] = :failure_stands
    } else if gone.has(mistaken) {
      refused[at] = :already_withdrawn
    } else {
      gone.push(mistaken)
    }
  }

  Withdrawals { gone, refused }
}
