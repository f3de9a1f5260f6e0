// The terms that the claims on `replay` and `record` are written in.
part of morning

spec fn outcome_of(kitchen: Kitchen, event: Event, check: CheckId) -> Outcome? {
  :reading(read, value, _) = event else return none
  rule = try kitchen.checks.get(Int(check))
  if read == check { rule.limits.judge(value) } else { none }
}

spec fn is_pass(kitchen: Kitchen, event: Event, check: CheckId) -> Bool {
  outcome_of(kitchen, event, check) == :pass
}

spec fn is_failure(kitchen: Kitchen, event: Event, check: CheckId) -> Bool {
  outcome_of(kitchen, event, check) is some(outcome) and outcome != :pass
}

spec fn exposes(kitchen: Kitchen, event: Event, check: CheckId) -> Bool {
  event is :reading(read, value, _)
    and read == check
    and kitchen.checks.get(Int(check)) is some(rule)
    and rule.limits.exposes(value)
}

spec fn is_required_action(kitchen: Kitchen, event: Event, check: CheckId) -> Bool {
  event is :action(corrected, did)
    and corrected == check
    and kitchen.checks.get(Int(check)) is some(rule)
    and did == rule.action
}

spec fn is_replacement(event: Event, item: ItemId) -> Bool {
  event is :replace(replaced, _) and replaced == item
}

pub spec fn status_of(morning: Morning, check: CheckId) -> Status {
  morning.statuses.items.get(Int(check)) else :skipped
}

pub spec fn overdue_since_of(kitchen: Kitchen, morning: Morning, check: CheckId) -> Minute? {
  status_of(morning, check).overdue_since(kitchen.checks.get(Int(check))?.good_for, morning.now)
}

pub spec fn has_current_pass(kitchen: Kitchen, morning: Morning, check: CheckId) -> Bool {
  status_of(morning, check) is :passed(_) and overdue_since_of(kitchen, morning, check) is none
}

pub spec fn is_stopping(kitchen: Kitchen, morning: Morning, check: CheckId) -> Bool {
  is_overdue = overdue_since_of(kitchen, morning, check) is not none
  kitchen.checks.get(Int(check)) is some(rule)
    and stops_service(rule.level, status_of(morning, check), is_overdue)
}

pub spec fn is_unusable(morning: Morning, item: ItemId) -> Bool {
  morning.stocks.items.get(Int(item)) is some(some(stock)) and stock.ruling is not none
}

spec fn has_stock(morning: Morning, item: ItemId) -> Bool {
  morning.stocks.items.get(Int(item)) is some(some(_))
}

pub spec fn place_of(morning: Morning, item: ItemId) -> ItemId? {
  if morning.stocks.items.get(Int(item)) is some(some(stock)) { stock.place } else { none }
}

pub spec fn minutes_of(morning: Morning, item: ItemId) -> Int {
  if morning.stocks.items.get(Int(item)) is some(some(stock)) { stock.minutes_exposed } else { 0 }
}

pub spec fn has_left(morning: Morning, item: ItemId, unit: ItemId, since: Int) -> Bool {
  morning.stocks.items.get(Int(item)) is some(some(stock))
    and any left in stock.departures { left.unit == unit and left.at >= since }
}

pub spec fn left_while_overdue(
  kitchen: Kitchen,
  morning: Morning,
  item: ItemId,
  check: CheckId,
) -> Bool {
  morning.stocks.items.get(Int(item)) is some(some(stock))
    and overdue_since_of(kitchen, morning, check) is some(since)
    and any left in stock.departures { left.at >= since and kitchen.covers(check, left.unit) }
}

spec fn is_next_status(
  kitchen: Kitchen,
  check: CheckId,
  before: Status,
  event: Event,
  now: Minute,
  after: Status,
) -> Bool {
  passes = is_pass(kitchen, event, check)
  is_restocked =
    kitchen.checks.get(Int(check)) is some(rule) and is_replacement(event, rule.subject)
  if is_failure(kitchen, event, check) {
    spoils = outcome_of(kitchen, event, check) == :spoiling_failure
    return after is :failed(at, _)
      and at == now
      and after.is_spoiling() == (spoils or before.is_spoiling())
      and after.is_exposing() == (exposes(kitchen, event, check) or before.is_exposing())
  }

  after == match before {
    :skipped if passes and event is :reading(_, _, false) => Status.passed(now)
    :passed(_) if is_restocked => :skipped
    :failed(at, failure) if is_restocked => :failed(at, Failure { ..failure, is_exposing: false })
    :corrected(at, failure) if is_restocked =>
      :corrected(at, Failure { ..failure, is_exposing: false })
    :failed(at, failure) if is_required_action(kitchen, event, check) => :corrected(at, failure)
    :corrected(_, _) | :passed(_) if passes => :passed(now)
    else => before
  }
}

pub spec fn is_spoiling_unit(kitchen: Kitchen, morning: Morning, place: ItemId?) -> Bool {
  any check: CheckId {
    kitchen.covers(check, place) and status_of(morning, check).is_spoiling()
  }
}

// Whether the event gives cause to rule this food unusable.
spec fn rules_out(kitchen: Kitchen, before: Morning, event: Event, item: ItemId) -> Bool {
  match event {
    :reading(check, _, _) => outcome_of(kitchen, event, check) == :spoiling_failure
      and has_stock(before, item)
      and kitchen.checks.get(Int(check)) is some(rule)
      and (item == rule.subject
        or kitchen.covers(check, place_of(before, item))
        or left_while_overdue(kitchen, before, item, check))
    :action(_, _) | :nothing => false
    :discard(food) => food == item
    :replace(food, place) | :move(food, place) =>
      food == item and is_spoiling_unit(kitchen, before, place)
  }
}

pub spec fn checks_follow(kitchen: Kitchen, before: Morning, event: Event, after: Morning) -> Bool {
  after.statuses.items.size == before.statuses.items.size and every check: CheckId {
    is_next_status(
      kitchen,
      check,
      status_of(before, check),
      event,
      before.now,
      status_of(after, check),
    )
  }
}

spec fn places_follow(before: Morning, event: Event, after: Morning) -> Bool {
  every item: ItemId {
    has_stock(after, item) == (has_stock(before, item) or is_replacement(event, item))
      and place_of(after, item) == match event {
        :replace(food, place) | :move(food, place) if food == item => place
        else => place_of(before, item)
      }
  }
}

spec fn departures_follow(before: Morning, event: Event, after: Morning) -> Bool {
  every item: ItemId {
    every unit: ItemId {
      leaves = event is :move(food, _) and food == item and place_of(before, item) == unit
      every since: Int {
        has_left(after, item, unit, since)
          == ((leaves and before.now >= since)
            or (has_left(before, item, unit, since) and not is_replacement(event, item)))
      }
    }
  }
}

spec fn rulings_follow(kitchen: Kitchen, before: Morning, event: Event, after: Morning) -> Bool {
  every item: ItemId {
    stays_unusable = is_unusable(before, item) and not is_replacement(event, item)
    is_unusable(after, item) == (stays_unusable or rules_out(kitchen, before, event, item))
  }
}

spec fn minutes_follow(before: Morning, event: Event, after: Morning) -> Bool {
  every item: ItemId {
    minutes_of(after, item)
      == if is_replacement(event, item) { 0 } else { minutes_of(before, item) }
  }
}

spec fn is_exposed_by(kitchen: Kitchen, morning: Morning, item: ItemId, check: CheckId) -> Bool {
  status_of(morning, check).is_exposing()
    and (kitchen.checks.get(Int(check))?.subject == item
      or kitchen.covers(check, place_of(morning, item)))
}

pub spec fn is_exposed(kitchen: Kitchen, morning: Morning, item: ItemId) -> Bool {
  any check: CheckId { is_exposed_by(kitchen, morning, item, check) }
}

// Food that has a limit and is exposed uses up these minutes, and is ruled out past its limit.
// Nothing else about any food changes.
spec fn has_aged(
  kitchen: Kitchen,
  before: Morning,
  minutes: Int,
  after: Morning,
  item: ItemId,
) -> Bool {
  (was, now) = (before.stocks.items.get(Int(item)), after.stocks.items.get(Int(item)))
  limit = kitchen.items.get(Int(item))?.max_exposure else return now == was
  if not is_exposed(kitchen, before, item) { return now == was }
  was is some(some(earlier))
    and now is some(some(stock))
    and stock.place == earlier.place
    and stock.departures == earlier.departures
    and stock.minutes_exposed == earlier.minutes_exposed + minutes
    and if earlier.ruling is none and stock.minutes_exposed > limit {
      stock.ruling is some(:spoiled(check)) and is_exposed_by(kitchen, before, item, check)
    } else {
      stock.ruling == earlier.ruling
    }
}

// All that happened between the two is that time passed.
spec fn has_waited(kitchen: Kitchen, before: Morning, after: Morning) -> Bool {
  after.now >= before.now
    and after.statuses.items == before.statuses.items
    and after.stocks.items.size == before.stocks.items.size
    and every item: ItemId {
      has_aged(kitchen, before, after.now - before.now, after, item)
    }
}

// Whether it's the status that history.stet finds for the check in the log.
pub spec fn is_status_in_log(status: Status, check: chain.Check, log: [Entry]) -> Bool {
  (status is :passed(_)) == history.has_passed(check, log)
    and (status == :skipped) == history.is_skipped(check, log)
    and (status is not :failed(_, _)) == history.is_corrected(check, log)
    and status.read_at() == history.last_read(check, log)
    and status.is_spoiling() == history.is_spoiling(check, log)
    and status.is_exposing() == history.is_exposing(check, log)
}

spec fn Morning.checks_agree(self, kitchen: Kitchen, log: [Entry]) -> Bool {
  @statuses.items.size == kitchen.checks.size and every index, check in kitchen.rules.checks {
    is_status_in_log(status_of(self, CheckId(index)), check, log)
  }
}

spec fn is_stock_in_log(
  kitchen: Kitchen,
  morning: Morning,
  item: ItemId,
  food: Str,
  log: [Entry],
) -> Bool {
  if not kitchen.rules.is_ingredient(food) { return not has_stock(morning, item) }
  has_stock(morning, item)
    and is_unusable(morning, item) == history.is_unusable(kitchen.rules, food, log, morning.now)
    and (kitchen.rules.max_exposure(food) is none
      or minutes_of(morning, item)
        == history.minutes_exposed(kitchen.rules, food, log, morning.now))
    and kitchen.is_place(place_of(morning, item), history.place(kitchen.rules, food, log))
    and every unit: ItemId {
      every since: Int {
        has_left(morning, item, unit, since)
          == (kitchen.name_of(unit) is some(name)
            and history.has_left(kitchen.rules, food, name, since, log))
      }
    }
}

spec fn Morning.stocks_agree(self, kitchen: Kitchen, log: [Entry]) -> Bool {
  every item: ItemId {
    match kitchen.name_of(item) {
      some(name) => is_stock_in_log(kitchen, self, item, name, log)
      none => not has_stock(self, item)
    }
  }
}

// Each check and each stock of food stands just as the log's entries say.
pub spec fn Morning.agrees_with(self, kitchen: Kitchen, log: [Entry]) -> Bool {
  @checks_agree(kitchen, log) and @stocks_agree(kitchen, log)
}

// It has a status for each check and a stock for each ingredient, in that food's own storage. No
// advisory check is spoiling or exposing food, and no usable food is in a unit that's spoiling it.
// No food has left a unit later than now.
pub spec fn Morning.fits(self, kitchen: Kitchen) -> Bool {
  @statuses.items.size == kitchen.checks.size
    and @stocks.items.size == kitchen.items.size
    and (every index, check in kitchen.checks {
      status = @statuses.items[index]
      check.level != :advisory or not (status.is_spoiling() or status.is_exposing())
    })
    and every index, slot in @stocks.items {
      match slot {
        some(stock) => kitchen.can_keep(ItemId(index), stock.place)
          and (every left in stock.departures {
            Int(left.unit) < kitchen.items.size and left.at <= @now
          })
          and (stock.ruling is not none or not is_spoiling_unit(kitchen, self, stock.place))
          and not (stock.ruling is some(:spoiled(check)) and Int(check) >= kitchen.checks.size)
        none => kitchen.items[index].kind != :ingredient
      }
    }
}
