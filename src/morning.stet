// Replays the morning's events, to find where each check stands and which food is usable.
import ./chain
import ./checks { Failure, Outcome, Status, Value, stops_service }
import ./clock { Minute, Time }
import ./decision { Ignored, WhyIgnored }
import ./journal { Entry, Event, Logged, is_resolved }
import ./kitchen { CheckId, ItemId, Kitchen, covers_by_name }
import ./proofs/logs
import ./terms/history

part terms/morning, proofs/morning

// Why food is unusable.
pub type Ruling = discarded | spoiled(CheckId)

pub data Departure { unit: ItemId, at: Minute }

// All that the restaurant has of one ingredient.
pub data Stock {
  place: ItemId?,
  departures: List<Departure> = [],
  ruling: Ruling? = none,
  minutes_exposed: Size = 0,  // They're only counted for food that has a limit.
}

pub type Morning {
  pub readonly now: Minute = 0,
  pub readonly statuses: SideTable<CheckId, Status>,
  pub readonly stocks: SideTable<ItemId, Stock?>,  // Only ingredients have one.
  pub readonly ignored: List<Ignored> = [],
}

pub fn Morning.start(kitchen: Kitchen) -> Morning {
  Morning {
    statuses: SideTable<CheckId, Status>.filled(kitchen.checks, :skipped),
    stocks: SideTable<ItemId, Stock?>.filled_by(kitchen.items, item => {
      if item.kind == :ingredient { Stock { place: item.storage.first() } } else { none }
    }),
  }
}

// With no `now`, the morning stops at its last event.
pub fn replay(kitchen: Kitchen, events: [Logged], now: Time? = none) -> Morning {
  proved require every logged in events { logged.event.fits(kitchen) }
  claim result.fits(kitchen)
  claim result.now == (now?.minute else events.last()?.at else 0)

  // Over a whole log, a check has passed, and food is unusable, exactly when the entries say so.
  claim every log: List<Entry> {
    if is_resolved(kitchen, log, events) { result.agrees_with(kitchen, log) }
  }

  // It doesn't list a withdrawal, or a withdrawn entry, as not counting.
  claim every it in result.ignored {
    events.get(it.entry - 1) is some(logged) and logged.event is not :nothing
  }

  var morning = Morning.start(kitchen)
  for done, logged in events {
    invariant every log: List<Entry> {
      if is_resolved(kitchen, log, events) { morning.agrees_with(kitchen, log[..done]) }
    }

    event = logged.event
    morning.wait_until(kitchen, logged.at)
    spec before = morning
    if morning.why_ignored(kitchen, event) is some(why) {
      morning.ignored.push(Ignored { entry: done + 1, why })
    }

    morning.record(kitchen, event)
    prove every log: List<Entry> {
      if is_resolved(kitchen, log, events) { morning.agrees_with(kitchen, log[..done + 1]) }
    } by {
      keeps_agreeing(kitchen, before, event, morning, log, done)
    }
  }

  if now is some(end) { morning.wait_until(kitchen, end.minute) }
  morning
}

fn Morning.wait_until(edit self, kitchen: Kitchen, time: Minute) {
  proved require @fits(kitchen)
  require time >= @now
  claim @now == time, @fits(kitchen)

  // Time changes no check's status, though its latest reading may become too old.
  claim @statuses.items == (old @statuses).items

  claim every log: List<Entry> {
    if (old self).agrees_with(kitchen, log) { @agrees_with(kitchen, log) }
  }

  if time == @now { return }
  @expose_food(kitchen, time - @now)
  @now = time
  prove every log: List<Entry> {
    if (old self).agrees_with(kitchen, log) { @agrees_with(kitchen, log) }
  } by {
    still_agrees(kitchen, old self, self, log)
  }
}

fn Morning.expose_food(edit self, kitchen: Kitchen, minutes: Size) {
  proved require @fits(kitchen)
  claim identical(self, Morning { ..old self, stocks: @stocks }),
    @stocks.items.size == kitchen.items.size
  claim every food: ItemId { has_aged(kitchen, old self, minutes, self, food) }

  for food: ItemId, item in kitchen.items {
    invariant identical(self, Morning { ..old self, stocks: @stocks }),
      @stocks.items.size == kitchen.items.size
    invariant every other: ItemId {
      if Int(other) < Int(food) {
        has_aged(kitchen, old self, minutes, self, other)
      } else {
        @stocks.items.get(Int(other)) == (old @stocks).items.get(Int(other))
      }
    }

    limit = item.max_exposure else continue
    check = @exposing_check(kitchen, food) else continue
    edit stock = @stock(food)
    stock.minutes_exposed += minutes
    if stock.minutes_exposed > limit { stock.rule_unusable(:spoiled(check)) }
  }
}

// The first check, in the rules' order, that's exposing this food.
pub fn Morning.exposing_check(self, kitchen: Kitchen, food: ItemId) -> CheckId? {
  require Int(food) < kitchen.items.size
  claim match result {
    some(check) => is_exposed_by(kitchen, self, food, check)
    none => not is_exposed(kitchen, self, food)
  }

  judging = kitchen.checks_of(food) + kitchen.checks_covering(@place(food))
  judging.filter(check => @statuses[check].is_exposing()).min()
}

fn Morning.why_ignored(self, kitchen: Kitchen, event: Event) -> WhyIgnored? {
  match event {
    :reading(check, value, is_recheck)
      if kitchen.checks[check].limits.judge(value) == :pass => match @statuses[check] {
        :failed(_, _) => :no_action_yet
        :skipped if is_recheck => :no_first_reading
        else => none
      }
    :action(check, did) if did != kitchen.checks[check].action => :wrong_action
    :action(check, _) if @statuses[check] is not :failed(_, _) => :nothing_to_correct
    else => none
  }
}

pub inline fn Morning.ruling(self, item: ItemId) -> Ruling? { (try @stocks[item]).ruling }
pub inline fn Morning.place(self, item: ItemId) -> ItemId? { (try @stocks[item]).place }

// If the check is skipped, or its latest reading is too old, the minute from which that's been so.
pub fn Morning.overdue_since(self, kitchen: Kitchen, check: CheckId) -> Minute? {
  @statuses[check].overdue_since(kitchen.checks[check].good_for, @now)
}

pub fn Morning.is_overdue(self, kitchen: Kitchen, check: CheckId) -> Bool {
  @overdue_since(kitchen, check) is not none
}

pub fn Morning.stops_subject(self, kitchen: Kitchen, check: CheckId) -> Bool {
  stops_service(kitchen.checks[check].level, @statuses[check], @is_overdue(kitchen, check))
}

// A critical check that's overdue holds back the food that it covers, even if it has failed too.
pub fn Morning.holds_food_back(self, kitchen: Kitchen, check: CheckId) -> Bool {
  kitchen.checks[check].level == :critical and @is_overdue(kitchen, check)
}

// Whether the check is overdue, and the food has left a unit that it covers since then.
pub fn Morning.has_left_while_overdue(
  self,
  kitchen: Kitchen,
  food: ItemId,
  check: CheckId,
) -> Bool {
  claim result == left_while_overdue(kitchen, self, food, check)

  @stocks[food] is some(stock)
    and @overdue_since(kitchen, check) is some(since)
    and stock.has_left_since(kitchen, check, since)
}

// A check that says this unit spoils any food that's put into it.
fn Morning.spoiling_check(self, kitchen: Kitchen, place: ItemId?) -> CheckId? {
  proved require @statuses.items.size == kitchen.checks.size
  proved require not (place is some(unit) and Int(unit) >= kitchen.items.size)
  claim never panics
  claim if result is some(check) { Int(check) < kitchen.checks.size }
  claim (result is not none) == is_spoiling_unit(kitchen, self, place)

  kitchen.checks_covering(place).first_where(check => @statuses[check].is_spoiling())
}

pub fn Morning.record(edit self, kitchen: Kitchen, event: Event) {
  proved require @fits(kitchen), event.fits(kitchen)
  claim never panics
  claim @fits(kitchen)

  // A check passes exactly when it has earned that, and no event changes one that it isn't about.
  claim checks_follow(kitchen, old self, event, self)

  // An event takes no time, and only fresh stock resets the minutes that food has used.
  claim @now == old @now, minutes_follow(old self, event, self)

  // Food is where it was last put, and remembers each unit that it has left until it's replaced.
  claim places_follow(old self, event, self)
  claim departures_follow(old self, event, self)

  // Food is ruled unusable exactly when there's cause, and nothing but fresh stock clears it.
  claim rulings_follow(kitchen, old self, event, self)

  // An event leaves alone the food that it isn't about.
  claim every item in 0..kitchen.items.size {
    @stocks.items[item] == (old @stocks).items[item] or match event {
      :reading(check, _, _) => outcome_of(kitchen, event, check) == :spoiling_failure
      :action(_, _) | :nothing => false
      :discard(food) | :replace(food, _) | :move(food, _) => Int(food) == item
    }
  }

  match event {
    :reading(check, value, is_recheck) => @take_reading(kitchen, check, value, is_recheck)
    :action(check, did) => if did == kitchen.checks[check].action {
      @statuses[check] = @statuses[check].after_required_action()
    }
    :discard(ingredient) => @stock(ingredient).rule_unusable(:discarded)
    :replace(ingredient, place) => {
      @stocks[ingredient] = Stock { place: none }
      @put(kitchen, ingredient, place)
      @forget_readings(kitchen, ingredient)
    }
    :move(ingredient, place) => @put(kitchen, ingredient, place)
    :nothing => {}
  }
}

fn Morning.stock(self, ingredient: ItemId) -> edit Stock {
  @stocks[ingredient] else panic("an event only names an ingredient as its food")
}

// Whether it has left a unit that the check covers, at this minute or later.
fn Stock.has_left_since(self, kitchen: Kitchen, check: CheckId, since: Minute) -> Bool {
  @departures.any(left => left.at >= since and kitchen.coverage[left.unit].has(check))
}

fn Stock.rule_unusable(edit self, ruling: Ruling) {
  if @ruling is none { @ruling = ruling }
}

fn Morning.take_reading(
  edit self,
  kitchen: Kitchen,
  check: CheckId,
  value: Value,
  is_recheck: Bool,
) {
  subject = kitchen.checks[check].subject
  limits = kitchen.checks[check].limits
  outcome = limits.judge(value)
  was_overdue_since = @overdue_since(kitchen, check)
  @statuses[check] =
    @statuses[check].after_reading(value, @now, outcome, limits.exposes(value), is_recheck)
  if outcome != :spoiling_failure { return }

  for index, edit slot in @stocks.items {
    edit stock = slot else continue

    // A first reading speaks for the whole night, or for the time since the last one expired,
    // so moving food out ahead of it saves nothing.
    was_there = kitchen.checks_covering(stock.place).has(check)
      or (was_overdue_since is some(since) and stock.has_left_since(kitchen, check, since))
    if index == Int(subject) or was_there { stock.rule_unusable(:spoiled(check)) }
  }
}

fn Morning.put(edit self, kitchen: Kitchen, ingredient: ItemId, place: ItemId?) {
  proved require @statuses.items.size == kitchen.checks.size, kitchen.can_keep(ingredient, place)

  spoiling = @spoiling_check(kitchen, place)
  now = @now
  edit stock = @stock(ingredient)
  if stock.place is some(unit) {
    // Only the latest departure from a unit matters.
    stock.departures.retain(left => left.unit != unit)
    stock.departures.push(Departure { unit, at: now })
  }

  stock.place = place
  if spoiling is some(check) { stock.rule_unusable(:spoiled(check)) }
}

fn Morning.forget_readings(edit self, kitchen: Kitchen, ingredient: ItemId) {
  proved require @statuses.items.size == kitchen.checks.size, Int(ingredient) < kitchen.items.size

  own = kitchen.checks_of(ingredient)
  for at, id in own {
    invariant every index, was in (old @statuses).items {
      @statuses.items[index]
        == if own[..at].has(CheckId(index)) { was.after_restocking() } else { was }
    }

    @statuses[id] = @statuses[id].after_restocking()
  }
}
