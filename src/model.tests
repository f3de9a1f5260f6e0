// A slow and plain model of the rules, and random restaurants to try it on. It works by name, looks
// back through the log for each answer, and calls none of the library's logic.
import random
import ./chain { Check, Dish, Equipment, Ingredient, Name, Rules, Station }
import ./checks { Level, Number, Range, Spoilage, Value }
import ./clock { Time, TimeLimit }
import ./decision { Exposure }
import ./journal { Action, Discard, Entry, Placement, Reading }
import ./morning { WhyIgnored }
import ./samples { action, answer, discard, move, reading, recheck, restock, with_time, withdraw }

pub data Model { rules: Rules, log: List<Entry>, now: Time? = none }

// Every range below is 0 to 10, and food is safe up to 20, or down to -1, where that's given.
pub fn good_value(check: Check) -> Value {
  if check.range is none { :answer(true) } else { :number(10) }
}

fn Model.value_at(self, at: Int, check: Check) -> Value? {
  (:reading(reading) | :recheck(reading)) = @log[at] else return none
  if reading.check == check.name { reading.value } else { none }
}

fn Model.is_good(self, at: Int, check: Check) -> Bool {
  match @value_at(at, check) {
    some(:number(number)) => 0 <= number <= 10
    some(:answer(is_yes)) => is_yes
    none => false
  }
}

fn Model.is_bad(self, at: Int, check: Check) -> Bool {
  @value_at(at, check) is not none and not @is_good(at, check)
}

fn Model.spoils(self, at: Int, check: Check) -> Bool {
  @is_bad(at, check) and check.level != :advisory and match check.spoils_food {
    none | some(:on_failure) => true
    some(:never_spoils) => false
    some(:outside(safe)) =>
      safe.max is not none and @value_at(at, check) is some(:number(number)) and number > 20
  }
}

fn Model.exposes(self, at: Int, check: Check) -> Bool {
  some(:outside(safe)) = check.spoils_food else return false
  some(:number(number)) = @value_at(at, check) else return false
  (number > 10 and safe.max is not none) or (number < 0 and safe.min is not none)
}

fn any_in(from: Int, to: Int, holds: fn(Int) -> Bool) -> Bool {
  for at in from..to {
    if holds(at) { return true }
  }

  false
}

fn Model.corrects(self, at: Int, check: Check) -> Bool {
  @log[at] is :action(done) and done.check == check.name and done.did == check.action
}

fn Model.discards(self, at: Int, food: Ingredient) -> Bool {
  @log[at] is :discard(stock) and stock.ingredient == food.name
}

// Whether a failure stands after the first `end` entries.
fn Model.is_failing(self, check: Check, end: Int) -> Bool {
  any_in(
    0,
    end,
    bad => @is_bad(bad, check) and not any_in(bad, end, acted => {
      @corrects(acted, check) and any_in(acted, end, good => @is_good(good, check))
    }),
  )
}

fn Model.replaces(self, at: Int, food: Str?) -> Bool {
  @log[at] is :replace(placement) and food == placement.ingredient
}

// It may have expired since.
pub fn Model.is_passed(self, check: Check, end: Int) -> Bool {
  not @is_failing(check, end) and any_in(0, end, at => {
    @is_good(at, check)
      and (@log[at] is :reading(_) or @is_failing(check, at))
      and not any_in(at, end, later => @replaces(later, check.of))
  })
}

pub fn Model.is_skipped(self, check: Check, end: Int) -> Bool {
  not @is_passed(check, end) and not @is_failing(check, end)
}

// The time of an entry, or past the last one, of the decision.
fn Model.minute(self, at: Int) -> Int {
  time = if at < @log.size { @log[at].time() } else { @now }
  time?.minute else panic("only rules with a time limit ask for times")
}

pub fn Model.is_expired(self, check: Check, end: Int) -> Bool {
  limit = check.good_for else return false
  @is_passed(check, end)
    and not any_in(0, end, at => @is_good(at, check) and @minute(end) - @minute(at) <= limit)
}

// A failure stands, and none is recent. No pass has counted since, or the check would have passed.
fn Model.has_old_failure(self, check: Check, end: Int) -> Bool {
  limit = check.good_for else return false
  @is_failing(check, end)
    and not any_in(0, end, at => @is_bad(at, check) and @minute(end) - @minute(at) <= limit)
}

pub fn Model.latest_pass(self, check: Check) -> Time? {
  for at in reverse 0..@log.size {
    if @is_good(at, check) { return @log[at].time() }
  }

  none
}

// The latest bad reading, if its failure still stands.
pub fn Model.failed_with(self, check: Check) -> Value? {
  if not @is_failing(check, @log.size) { return none }
  for at in reverse 0..@log.size {
    if @is_bad(at, check) { return @value_at(at, check) }
  }

  none
}

fn Model.awaits_action(self, check: Check, end: Int) -> Bool {
  any_in(
    0,
    end,
    bad => @is_bad(bad, check) and not any_in(bad, end, acted => @corrects(acted, check)),
  )
}

pub fn Model.why_ignored(self, at: Int) -> WhyIgnored? {
  for check in @rules.checks {
    awaits_action = @awaits_action(check, at)
    if @log[at] is :action(done) and done.check == check.name {
      if done.did != check.action { return :wrong_action }
      if not awaits_action { return :nothing_to_correct }
    }

    if not @is_good(at, check) { continue }
    if awaits_action { return :no_action_yet }
    if @log[at] is :recheck(_) and @is_skipped(check, at) { return :no_first_reading }
  }

  none
}

fn Model.puts(self, at: Int, food: Ingredient) -> Placement? {
  (:replace(placement) | :move(placement)) = @log[at] else return none
  if placement.ingredient == food.name { placement } else { none }
}

pub fn Model.place(self, food: Ingredient, end: Int) -> Name? {
  for at in reverse 0..end {
    if @puts(at, food) is some(placement) { return placement.into else food.stored_in }
  }

  food.stored_in
}

// The entry that brought today's stock, if it wasn't there overnight.
fn Model.arrival(self, food: Ingredient) -> Int? {
  for at in reverse 0..@log.size {
    if @replaces(at, food.name) { return at }
  }

  none
}

fn Model.relies_on(self, name: Str, needed: Str) -> Bool {
  needs = @rules.equipment.filter(unit => unit.name == name).flat_map(unit => unit.needs)
    + @rules.stations.filter(station => station.name == name).flat_map(station => station.needs)
  needs.any(need => need == needed or @relies_on(need, needed))
}

// Whether the check judges the food in this unit.
pub fn Model.covers(self, check: Check, place: Name?) -> Bool {
  subject = check.of else return false
  name = place else return false
  name == subject
    or (check.spoils_food is some(:on_failure | :outside(_))
      and @rules.equipment.any(unit => unit.name == subject)
      and @relies_on(name, subject))
}

fn Model.has_been_covered(self, food: Ingredient, check: Check, end: Int) -> Bool {
  start = if @arrival(food) is some(at) { at + 1 } else { 0 }
  any_in(start, end + 1, at => @covers(check, @place(food, at)))
}

// Whether the food was in a covered unit at some point since which the check has been skipped or
// expired, or its failure has been too old.
fn Model.went_unread(self, food: Ingredient, check: Check, end: Int) -> Bool {
  start = if @arrival(food) is some(at) { at + 1 } else { 0 }
  for at in reverse start..end + 1 {
    is_unread = @is_skipped(check, at) or @is_expired(check, at) or @has_old_failure(check, at)
    counts =
      at < end and (@is_bad(at, check) or (@is_good(at, check) and @is_passed(check, at + 1)))
    if not is_unread or counts { return false }
    if @covers(check, @place(food, at)) { return true }
  }

  false
}

pub fn Model.is_exposing(self, check: Check, end: Int) -> Bool {
  any_in(0, end, at => {
    @exposes(at, check)
      and not any_in(at, end, later => @is_passed(check, later + 1) or @replaces(later, check.of))
  })
}

// The first check that's exposing today's stock in the minute that starts then.
fn Model.exposed_by(self, food: Ingredient, minute: Int) -> Name? {
  end = @log.count(entry => entry.time() is some(time) and time.minute <= minute)
  if @arrival(food) is some(at) and at >= end { return none }
  @rules.checks.first_where(check => {
    (check.of == food.name or @covers(check, @place(food, end))) and @is_exposing(check, end)
  })?.name
}

data ExposedMinute { start: Int, check: Name }

fn Model.exposed_minutes(self, food: Ingredient) -> List<ExposedMinute> {
  var minutes = List<ExposedMinute>()
  for start in @minute(0)..@minute(@log.size) {
    if @exposed_by(food, start) is some(check) { minutes.push(ExposedMinute { start, check }) }
  }

  minutes
}

fn Model.minute_too_many(self, food: Ingredient) -> ExposedMinute? {
  limit = try food.max_exposure
  minutes = @exposed_minutes(food)
  if minutes.size > limit { minutes[limit] } else { none }
}

pub fn Model.exposure(self, food: Ingredient) -> Exposure? {
  limit = try food.max_exposure
  (now, used) = (@minute(@log.size), @exposed_minutes(food).size)
  is_exposed = @exposed_by(food, now) is not none
  if @is_unusable(food) or not (used > 0 or is_exposed) { return none }
  minute = now + limit - used
  until: Time? = if is_exposed and minute <= 23 * 60 + 59 { Time { minute } } else { none }
  Exposure { ingredient: food.name, used, left: limit - used, until }
}

pub fn Model.may_have_limit(self, food: Ingredient) -> Bool {
  @rules.checks.any(check => {
    check.spoils_food is some(:outside(_))
      and (check.of == food.name or @covers(check, food.stored_in))
  })
}

pub fn Model.is_unusable(self, food: Ingredient) -> Bool {
  @minute_too_many(food) is not none or any_in(@arrival(food) else 0, @log.size, at => {
    @discards(at, food)
      or @rules.checks.any(check => check.of is not none and @rules_out(check, food, at))
  })
}

// The check that first ruled out today's stock, unless the manager discarded it before that.
pub fn Model.spoiled_by(self, food: Ingredient) -> Text? {
  excess = @minute_too_many(food)
  for at in (@arrival(food) else 0)..@log.size {
    if excess is some(minute) and minute.start < @minute(at) { break }
    if @discards(at, food) { return none }
    for check in @rules.checks {
      if check.of is not none and @rules_out(check, food, at) { return check.name }
    }
  }

  (try excess).check
}

fn Model.rules_out(self, check: Check, food: Ingredient, at: Int) -> Bool {
  if @puts(at, food) is not none {
    return @covers(check, @place(food, at + 1)) and any_in(0, at, warm => {
      @spoils(warm, check) and not any_in(warm + 1, at + 1, end => @is_passed(check, end))
    })
  }

  @spoils(at, check)
    and (check.of == food.name or @covers(check, @place(food, at)) or @went_unread(food, check, at))
}

pub fn Model.is_cleared(self, check: Check) -> Bool {
  match check.level {
    :critical => @is_passed(check, @log.size) and not @is_expired(check, @log.size)
    :standard => not @is_failing(check, @log.size)
    :advisory => true
  }
}

fn Model.clears_checks(self, subject: Str?) -> Bool {
  @rules.checks.all(check => check.of != subject or @is_cleared(check))
}

pub fn Model.backups(self, name: Str) -> List<Name> {
  unit = @rules.equipment.first_where(unit => unit.name == name) else return []
  unit.backups
}

fn Model.has_all(self, needs: [Name]) -> Bool {
  needs.all(name => @works(name) or @backups(name).any(backup => @works(backup)))
}

pub fn Model.works(self, name: Str) -> Bool {
  @clears_checks(name)
    and @rules.equipment.all(unit => unit.name != name or @has_all(unit.needs))
    and @rules.stations.all(station => station.name != name or @has_all(station.needs))
    and @rules.ingredients.all(food => food.name != name or @can_use(food))
}

pub fn Model.waits_for(self, food: Ingredient, check: Check) -> Bool {
  check.level == :critical and @went_unread(food, check, @log.size)
}

fn Model.can_use(self, food: Ingredient) -> Bool {
  if @place(food, @log.size) is some(unit) and not @works(unit) { return false }
  not @is_unusable(food) and not @rules.checks.any(check => @waits_for(food, check))
}

pub fn Model.available(self) -> List<Text> {
  if not @clears_checks(none) or not @has_all(@rules.essential) { return [] }
  @rules.dishes.filter(dish => @has_all(dish.needs)).map(dish => "{dish.name}")
}

// The positions, before `end`, of the entries that are neither withdrawals nor `gone`.
pub fn Model.positions_left(self, gone: [Int], end: Int) -> List<Int> {
  List.filled_by(end, at => Int(at)).filter(at => @log[at] is not :withdraw(_) and not gone.has(at))
}

// The morning as of entry `end`, with those entries and all the withdrawals deleted from its log.
// The methods above only know such a log.
pub fn Model.without(self, gone: [Int], end: Int) -> Model {
  now = if end < @log.size { @log[end].time() } else { @now }
  Model { rules: @rules, log: @positions_left(gone, end).map(at => @log[at]), now }
}

fn Model.is_failure(self, at: Int) -> Bool { @rules.checks.any(check => @is_bad(at, check)) }

// The positions of the withdrawn entries, and of the withdrawals that didn't count.
pub data Withdrawals { gone: List<Int>, refused: Map<Int, WhyIgnored> }

pub fn Model.withdrawals(self) -> Withdrawals {
  var gone = List<Int>(), refused = Map<Int, WhyIgnored>()
  for at, entry in @log {
    :withdraw(withdrawal) = entry else continue
    mistaken = withdrawal.entry - 1
    if @is_failure(mistaken) {
      refused[at] = :failure_stands
    } else if gone.has(mistaken) {
      refused[at] = :already_withdrawn
    } else {
      gone.push(mistaken)
    }
  }

  Withdrawals { gone, refused }
}

fn pick<T: Copy + Owned>(edit rng: random.Rng, choices: [T]) -> T {
  choices[rng.below(choices.size)]
}

fn some_of(edit rng: random.Rng, names: [Name], one_in: Int) -> List<Name> {
  names.filter(_ => rng.below(one_in) == 0)
}

// The units back each other up in any direction, and only need the utilities, so there's no circle.
fn random_rules(edit rng: random.Rng) -> Rules {
  utilities: List<Name> = ["power", "generator"]
  units: List<Name> = ["a", "b", "c"]
  foods: List<Name> = ["egg", "ham", "rye"]
  stations: List<Name> = ["line", "pass"]
  all = utilities + units + foods + stations
  Rules {
    equipment: units.map(name => Equipment {
      name,
      needs: some_of(edit rng, utilities, 4),
      backups: some_of(edit rng, units, 2),
    }) + utilities.map(name => Equipment { name, backups: some_of(edit rng, utilities, 2) }),
    stations: stations.map(name => Station { name, needs: some_of(edit rng, units + foods, 4) }),
    ingredients: foods.map(name => Ingredient { name, stored_in: units.get(rng.below(4)) }),
    dishes: List.filled_by(5, n => Dish { name: "dish {n}", needs: some_of(edit rng, all, 5) }),
    essential: some_of(edit rng, all, 20),
    checks: List.filled_by(
      1 + rng.below(7),
      n => random_check(edit rng, "check {n}", all + units + units, stations),
    ),
  }
}

fn random_check(
  edit rng: random.Rng,
  name: Name,
  subjects: [Name],
  stations: [Name] = [],
) -> Check {
  of: Name? = subjects.get(rng.below(subjects.size + 1))
  level = pick<Level>(edit rng, [:critical, :critical, :critical, :standard, :advisory])
  range: Range? = if rng.below(3) == 0 { none } else { Range { min: 0, max: 10 } }
  var spoilages: List<Spoilage?> = [none, :never_spoils]
  may_spoil = level != :advisory and of is some(subject) and not stations.has(subject)
  if may_spoil { spoilages.push(:on_failure) }
  if may_spoil and range is not none { spoilages.grow_by(3, :outside(Range { max: 20 })) }
  Check { name, of, level, range, action: "mend", spoils_food: pick(edit rng, spoilages) }
}

fn Model.random_placement(self, edit rng: random.Rng) -> Placement {
  food = pick(edit rng, @rules.ingredients)
  units: List<Name> = if food.stored_in is some(unit) { [unit] + @backups(unit) } else { [] }
  Placement { ingredient: food.name, into: units.get(rng.below(units.size + 1)) }
}

fn Model.random_entry(self, edit rng: random.Rng) -> Entry {
  check = pick(edit rng, @rules.checks)
  number = pick<Number>(edit rng, [0, 5, 10, 10, -1, 11, 20, 21, 21])
  value: Value = if check.range is none { :answer(rng.below(2) == 0) } else { :number(number) }
  placement = @random_placement(edit rng)
  match rng.below(16) {
    0..=3 => :reading(Reading { check: check.name, value })
    4..=6 => :recheck(Reading { check: check.name, value })
    7..=9 => :action(Action { check: check.name, did: "mend" })
    10 => :action(Action { check: check.name, did: "ignore" })
    11 => :discard(Discard { ingredient: placement.ingredient })
    12 | 13 => :replace(placement)
    else => :move(placement)
  }
}

fn Model.pass_some_checks(edit self, edit rng: random.Rng) {
  for check in @rules.checks {
    if rng.below(2) == 0 {
      @log.push(:reading(Reading { check: check.name, value: good_value(check) }))
    }
  }
}

fn Model.random(seed: Int, make_rules: fn(edit random.Rng) -> Rules) -> Model {
  var rng = random.new(seed)
  var model = Model { rules: make_rules(edit rng), log: [] }
  model.pass_some_checks(edit rng)
  for _ in 0..rng.below(25) { model.log.push(model.random_entry(edit rng)) }
  model
}

// Any food can go into any unit, and each unit is checked.
fn shared_storage(edit rng: random.Rng) -> Rules {
  var rules = random_rules(edit rng)
  units: List<Name> = ["a", "b", "c"]
  for edit food in rules.ingredients { food.stored_in = pick(edit rng, units) }
  for edit unit in rules.equipment {
    if units.has(unit.name) { unit.backups = units.filter(other => other != unit.name) }
  }

  foods = rules.ingredients.map(food => food.name)
  rules.checks = units.map(unit => random_check(edit rng, "{unit} is cold", [unit]))
  rules.checks.push(random_check(edit rng, "one more", units + foods))
  rules
}

// The same, but it's mostly what the units need that's checked, and that often has a backup.
fn powered_storage(edit rng: random.Rng) -> Rules {
  var rules = shared_storage(edit rng)
  units: List<Name> = ["a", "b", "c"]
  plant: List<Name> = ["compressor", "power"]
  for edit unit in rules.equipment {
    if units.has(unit.name) { unit.needs = some_of(edit rng, plant, 2) }
  }

  rules.equipment.push(Equipment {
    name: "compressor",
    needs: some_of(edit rng, ["power"], 2),
    backups: some_of(edit rng, ["generator"], 2),
  })

  rules.checks.retain(_ => rng.below(3) == 0)
  for n in 0..3 {
    rules.checks.push(random_check(edit rng, "plant {n}", plant + plant + ["generator"]))
  }

  rules
}

// The same, but a generator keeps the units in service while the plant's checks expose their food.
fn generator_storage(edit rng: random.Rng) -> Rules {
  var rules = powered_storage(edit rng)
  for edit unit in rules.equipment {
    if unit.name is "compressor" | "power" { unit.backups = ["generator"] }
  }

  rules.checks.retain(check => not check.name.starts_with("plant"))
  for subject in ["compressor", "power"] {
    rules.checks.push(Check {
      name: "{subject} holds",
      of: subject,
      range: Range { min: 0, max: 10 },
      action: "mend",
      spoils_food: :outside(Range { max: 20 }),
    })
  }

  rules
}

// A morning that's spent moving food between units, before and after they're checked.
fn Model.moving_food(seed: Int, make_rules: fn(edit random.Rng) -> Rules) -> Model {
  var rng = random.new(seed)
  var model = Model { rules: make_rules(edit rng), log: [] }
  model.pass_some_checks(edit rng)
  for _ in 0..2 + rng.below(10) {
    if rng.below(3) != 0 { model.log.push(:move(model.random_placement(edit rng))) }
    model.log.push(model.random_entry(edit rng))
  }

  model
}

// A restaurant in which anything may need anything that was made before it, as a fryer needs oil.
fn tangled_rules(edit rng: random.Rng) -> Rules {
  var rules = Rules { dishes: [], checks: [] }, all = List<Name>()
  for n in 0..1 + rng.below(9) {
    name: Name = "item {n}"
    needs = some_of(edit rng, all, 3)
    units = rules.equipment.map(unit => unit.name)
    match rng.below(5) {
      0 | 1 if n > 0 =>
        rules.equipment.push(Equipment { name, needs, backups: some_of(edit rng, units, 2) })
      2 if n > 0 => rules.stations.push(Station { name, needs })
      else => rules.ingredients.push(Ingredient { name, stored_in: units.last() })
    }

    all.push(name)
  }

  rng.shuffle(edit rules.equipment)
  for edit unit in rules.equipment { rng.shuffle(edit unit.backups) }
  rules.dishes = List.filled_by(4, n => Dish { name: "dish {n}", needs: some_of(edit rng, all, 3) })
  rules.essential = some_of(edit rng, all, 10)
  stations = rules.stations.map(station => station.name)
  rules.checks =
    List.filled_by(1 + rng.below(9), n => random_check(edit rng, "check {n}", all, stations))
  rules
}

fn random_limit(edit rng: random.Rng) -> TimeLimit { 1 + rng.below(12) }

// The same morning with time limits, which are short so that they often run out, or only just last.
fn Model.on_the_clock(self, seed: Int) -> Model {
  var rng = random.new(-1 - seed), rules = @rules
  for edit check in rules.checks {
    if rng.below(3) == 0 { check.good_for = random_limit(edit rng) }
    if check.spoils_food is some(:outside(_)) {
      check.spoils_food =
        :outside(pick(edit rng, [Range { max: 20 }, Range { min: -1 }, Range { min: -1, max: 20 }]))
    }
  }

  for edit food in rules.ingredients {
    if @may_have_limit(food) and rng.below(4) != 0 { food.max_exposure = random_limit(edit rng) }
  }

  var log = List<Entry>(), minute = pick(edit rng, [0, 300, 1420])
  for entry in @log {
    minute = min(minute + pick(edit rng, [0, 0, 1, 1, 3]), 1439)
    log.push(with_time(entry, Time { minute }))
  }

  Model { rules, log, now: Time { minute: min(minute + rng.below(6), 1439) } }
}

// The same morning, but each reading that could have spoiled food only fails.
fn Model.milder(take self) -> Model {
  for edit entry in @log {
    if edit entry is :reading(taken) | :recheck(taken) and taken.value == :number(21) {
      taken.value = :number(20)
    }
  }

  self
}

// A morning on which each of many checks was passed, failed or skipped. Its units are needed as
// well as stored in, and back each other up, so a dish often has several ways back.
fn Model.with_spares(seed: Int) -> Model {
  var rng = random.new(seed)
  var model = Model { rules: random_rules(edit rng), log: [] }
  subjects: List<Name> = ["a", "b", "c", "a", "b", "c", "power", "generator", "egg", "ham", "rye"]
  model.rules.checks = List.filled_by(10, n => random_check(edit rng, "check {n}", subjects))
  for check in model.rules.checks {
    bad: Value = if check.range is none { :answer(false) } else { :number(11) }
    value = [good_value(check), bad].get(rng.below(3)) else continue
    model.log.push(:reading(Reading { check: check.name, value }))
  }

  model
}

// One morning of each kind, with no times and then with them.
pub fn mornings(seed: Int) -> List<Model> {
  untimed: List<Model> = [
    Model.random(seed, random_rules),
    Model.random(seed, tangled_rules),
    Model.moving_food(seed, shared_storage),
    Model.moving_food(seed, powered_storage),
  ]
  var timed = untimed.map(model => if seed % 2 == 0 { model } else { model.milder() })
  timed.push(Model.random(seed, generator_storage).milder())
  untimed + timed.map(model => model.on_the_clock(seed))
}

pub fn mornings_with_spares(seed: Int) -> List<Model> {
  model = Model.with_spares(seed)
  [model, model.on_the_clock(seed)]
}

// The same morning, but some of its failures are answered at once, and some entries are withdrawn.
pub fn Model.with_withdrawals(self, seed: Int) -> Model {
  var rng = random.new(seed), log = List<Entry>(), numbers = List<Int>()
  for at, entry in @log {
    var entries: List<Entry> = [entry]
    if @rules.checks.first_where(it => @is_bad(at, it)) is some(check) and rng.below(3) == 0 {
      entries.push(action(check.name, check.action))
      entries.push(:recheck(Reading { check: check.name, value: good_value(check) }))
    }

    for next in entries {
      log.push(with_time(next, entry.time()))
      if next is :reading(_) | :recheck(_) | :action(_) { numbers.push(log.size) }
    }

    later = if at + 1 < @log.size { @log[at + 1].time() } else { @now }
    while not numbers.is_empty() and rng.below(3) == 0 {
      choices = numbers.last_items(pick(edit rng, [3, 100]))
      log.push(with_time(withdraw(pick(edit rng, choices)), later))
    }
  }

  Model { ..self, log }
}

// Visits this many mornings of each kind, and the same ones on every run.
pub fn many_mornings<E>(count: Int, visit: fn(Model) fails E) {
  for seed in 0..count {
    for model in mornings(seed) { visit(model) }
  }
}

// Visits every log of up to four entries, for one food, its refrigerator and a backup.
pub fn every_short_morning<E>(visit: fn(Model) fails E) {
  var rules = Rules {
    equipment: [Equipment { name: "a", backups: ["b"] }, Equipment { name: "b" }],
    ingredients: [Ingredient { name: "egg", stored_in: "a" }],
    dishes: [Dish { name: "dish 0", needs: ["egg"] }, Dish { name: "dish 1", needs: ["a"] }],
    checks: [Check { name: "egg", of: "egg", action: "mend" }],
  }

  var entries: List<Entry> = [
    answer("egg", true),
    answer("egg", false),
    action("egg", "mend"),
    discard("egg"),
  ]
  for unit in ["a", "b"] {
    rules.checks.push(Check {
      name: unit,
      of: unit,
      range: Range { min: 0, max: 10 },
      action: "mend",
      spoils_food: :outside(Range { max: 20 }),
    })

    entries += [reading(unit, 10), recheck(unit, 10), reading(unit, 11), reading(unit, 21)]
    entries += [action(unit, "mend"), move("egg", unit), restock("egg", unit)]
  }

  var pending: List<List<Entry>> = [[]]
  while pending.pop() is some(log) {
    visit(Model { rules, log })
    if log.size < 4 { pending += entries.map(entry => log + [entry]) }
  }
}

type MovedFoodRule = put_into_spoiling_unit | judged_after_leaving | left_in_time | left_unchecked

// The rule on moved food that settles this food's fate by itself, if one does.
fn Model.deciding_rule(self, food: Ingredient) -> MovedFoodRule? {
  end = @log.size
  var rulings = List<MovedFoodRule?>(), has_left_in_time = false
  for at in (@arrival(food) else 0)..end {
    if @discards(at, food) { return none }
    for check in @rules.checks {
      has_left = @has_been_covered(food, check, at) and not @covers(check, @place(food, at))
      if not @rules_out(check, food, at) {
        if has_left and @spoils(at, check) { has_left_in_time = true }
      } else if @puts(at, food) is not none {
        rulings.push_unique(:put_into_spoiling_unit)
      } else {
        rulings.push_unique(if has_left { :judged_after_leaving } else { none })
      }
    }
  }

  if not rulings.is_empty() {
    return if rulings.size == 1 { rulings[0] } else { none }
  }

  if @place(food, end) is some(unit) and @works(unit) and not @can_use(food) {
    return :left_unchecked
  }

  if has_left_in_time { :left_in_time } else { none }
}

test "a hundred mornings of moving food turn on each of its rules several times" {
  var reached = List<MovedFoodRule>()
  for seed in 0..100 {
    model = Model.moving_food(seed, shared_storage)
    reached += model.rules.ingredients.filter_map(food => model.deciding_rule(food))
  }

  for rule in MovedFoodRule.all { expect reached.count(found => found == rule) >= 3 }
}

test "a hundred mornings with a compressor often spoil food in a unit that's in service" {
  var count = 0
  for seed in 0..100 {
    model = Model.moving_food(seed, powered_storage)
    for food in model.rules.ingredients {
      unit = model.place(food, model.log.size) else continue
      restocked = Model { ..model, log: model.log + [restock(food.name, unit)] }
      if model.works(unit) and restocked.is_unusable(food) { count += 1 }
    }
  }

  expect count >= 10
}

test "timed mornings often have food at its limit, past it, and held by an old pass or failure" {
  var at_limit = 0, past_limit = 0, held_by_pass = 0, held_by_failure = 0
  many_mornings(
    5000,
    model => for food in model.rules.ingredients {
      if model.exposure(food)?.left == 0 { at_limit += 1 }
      if model.minute_too_many(food) is not none { past_limit += 1 }
      end = model.log.size
      left_behind = model.rules.checks.filter(check => {
        model.waits_for(food, check) and not model.covers(check, model.place(food, end))
      })

      held_by_pass += left_behind.count(check => model.is_expired(check, end))
      held_by_failure += left_behind.count(check => model.has_old_failure(check, end))
    },
  )

  expect at_limit >= 30 and past_limit >= 30 and held_by_pass >= 30 and held_by_failure >= 30
}
