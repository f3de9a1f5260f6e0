// Why a morning that agrees with a log so far still does after the next entry, or a wait.
part of morning

proof fn keeps_agreeing(
  kitchen: Kitchen,
  before: Morning,
  event: Event,
  after: Morning,
  log: [Entry],
  at: Int,
) {
  require 0 <= at < log.size,
    event.stands_for(kitchen, log[at]),
    before.agrees_with(kitchen, log[..at])
  require checks_follow(kitchen, before, event, after),
    rulings_follow(kitchen, before, event, after)
  require places_follow(before, event, after), departures_follow(before, event, after)
  require after.now == before.now, minutes_follow(before, event, after)
  require before.now == log[at].minute()
  claim after.agrees_with(kitchen, log[..at + 1])

  prove every index, check in kitchen.rules.checks {
    is_status_in_log(status_of(after, CheckId(index)), check, log[..at + 1])
  } by {
    id = CheckId(index)
    status_keeps_agreeing(kitchen, id, status_of(before, id), event, status_of(after, id), log, at)
  }

  prove every item: ItemId {
    if kitchen.name_of(item) is some(name) {
      is_stock_in_log(kitchen, after, item, name, log[..at + 1])
    }
  } by {
    stock_keeps_agreeing(kitchen, item, kitchen.items[item].name, before, event, after, log, at)
  }
}

proof fn means_the_same_to_a_check(kitchen: Kitchen, id: CheckId, event: Event, entry: Entry) {
  require Int(id) < kitchen.checks.size, event.stands_for(kitchen, entry)

  spec check = kitchen.rules.checks[Int(id)]
  claim outcome_of(kitchen, event, id) == history.outcome(check, entry)
  claim exposes(kitchen, event, id) == history.exposes(check, entry)
  claim is_required_action(kitchen, event, id) == history.is_required_action(check, entry)
  claim is_replacement(event, kitchen.checks[id].subject) == history.replaces(check.of, entry)
  claim (event is :reading(_, _, false)) == (entry is :reading(_))
}

proof fn status_keeps_agreeing(
  kitchen: Kitchen,
  id: CheckId,
  before: Status,
  event: Event,
  after: Status,
  log: [Entry],
  at: Int,
) {
  require 0 <= at < log.size, event.stands_for(kitchen, log[at]), Int(id) < kitchen.checks.size
  require is_status_in_log(before, kitchen.rules.checks[Int(id)], log[..at])
  require is_next_status(kitchen, id, before, event, log[at].minute(), after)
  claim is_status_in_log(after, kitchen.rules.checks[Int(id)], log[..at + 1])

  check = kitchen.rules.checks[Int(id)]
  means_the_same_to_a_check(kitchen, id, event, log[at])

  // Each term on the log takes one step, to match the one that the status took.
  prove is_status_in_log(after, check, log[..at + 1]) by {
    logs.step_corrected(check, log, at)
    logs.step_rechecked(check, log, at)
    logs.step_good_reading(check, log, at)
    logs.step_spoiling(check, log, at)
    logs.step_exposing(check, log, at)
  }
}

pub proof fn covers_the_same(
  kitchen: Kitchen,
  id: CheckId,
  item: ItemId,
  food: Str,
  morning: Morning,
  log: [Entry],
) {
  require Int(id) < kitchen.checks.size, kitchen.is_ingredient(item, food)
  require morning.agrees_with(kitchen, log)

  spec check = kitchen.rules.checks[Int(id)]
  claim kitchen.covers(id, place_of(morning, item))
    == kitchen.rules.covers(check, history.place(kitchen.rules, food, log))
  claim left_while_overdue(kitchen, morning, item, id)
    == history.has_left_while_overdue(kitchen.rules, check, food, log, morning.now)

  prove kitchen.name_of(item) == food
  prove is_stock_in_log(kitchen, morning, item, food, log)
  covers_by_name(kitchen, id, place_of(morning, item), history.place(kitchen.rules, food, log))
  prove every unit: ItemId {
    if kitchen.name_of(unit) is some(name) {
      kitchen.covers(id, unit) == kitchen.rules.covers(check, name)
    }
  } by {
    covers_by_name(kitchen, id, unit, kitchen.items[unit].name)
  }

  since = history.overdue_since(check, log, morning.now) else 0
  prove every name: Text {
    if history.has_left(kitchen.rules, food, name, since, log)
        and kitchen.rules.covers(check, name) {
      kitchen.find_item(name) is some(unit)
        and kitchen.name_of(unit) == name
        and has_left(morning, item, unit, since)
    }
  }
}

proof fn rules_out_the_same(
  kitchen: Kitchen,
  item: ItemId,
  food: Str,
  before: Morning,
  event: Event,
  log: [Entry],
  entry: Entry,
) {
  require event.stands_for(kitchen, entry),
    before.agrees_with(kitchen, log),
    kitchen.is_ingredient(item, food),
    before.now == entry.minute()
  claim rules_out(kitchen, before, event, item)
    == history.rules_out(kitchen.rules, food, log, entry)

  prove kitchen.name_of(item) == food
  prove is_stock_in_log(kitchen, before, item, food, log)

  if event is :reading(id, _, _) {
    means_the_same_to_a_check(kitchen, id, event, entry)
    covers_the_same(kitchen, id, item, food, before, log)
    prove every index, other in kitchen.rules.checks {
      if history.spoils(other, entry) { index == Int(id) }
    }
  }

  if event is :replace(_, place) | :move(_, place) and entry is :replace(put) | :move(put) {
    prove every index, check in kitchen.rules.checks {
      kitchen.covers(CheckId(index), place)
          == kitchen.rules.covers(check, put.destination(kitchen.rules))
        and status_of(before, CheckId(index)).is_spoiling() == history.is_spoiling(check, log)
    } by {
      covers_by_name(kitchen, CheckId(index), place, put.destination(kitchen.rules))
    }
  }
}

proof fn stock_keeps_agreeing(
  kitchen: Kitchen,
  item: ItemId,
  food: Str,
  before: Morning,
  event: Event,
  after: Morning,
  log: [Entry],
  at: Int,
) {
  require 0 <= at < log.size,
    event.stands_for(kitchen, log[at]),
    before.agrees_with(kitchen, log[..at])
  require kitchen.name_of(item) == food, rulings_follow(kitchen, before, event, after)
  require places_follow(before, event, after), departures_follow(before, event, after)
  require minutes_follow(before, event, after),
    after.now == before.now,
    before.now == log[at].minute()
  claim is_stock_in_log(kitchen, after, item, food, log[..at + 1])

  prove is_stock_in_log(kitchen, before, item, food, log[..at])
  prove is_replacement(event, item) == history.replaces(food, log[at])

  if kitchen.rules.is_ingredient(food) {
    rules_out_the_same(kitchen, item, food, before, event, log[..at], log[at])
    logs.step_ruled_out(kitchen.rules, food, log, at)           // This matches `rulings_follow`.
    logs.step_minutes(kitchen.rules, food, log, at, after.now)  // This matches `minutes_follow`.
    logs.step_place(kitchen.rules, food, log, at)               // This matches `places_follow`.
    prove every unit: ItemId {
      every since: Int {
        has_left(after, item, unit, since)
          == (kitchen.name_of(unit) is some(name)
            and history.has_left(kitchen.rules, food, name, since, log[..at + 1]))
      }
    } by {
      if kitchen.name_of(unit) is some(name) {
        logs.step_left(kitchen.rules, food, name, since, log, at)
      }
    }
  }
}

pub proof fn exposes_the_same(
  kitchen: Kitchen,
  item: ItemId,
  food: Str,
  morning: Morning,
  log: [Entry],
) {
  require kitchen.is_ingredient(item, food), morning.agrees_with(kitchen, log)
  claim is_exposed(kitchen, morning, item) == history.is_exposed(kitchen.rules, food, log)

  prove every index, check in kitchen.rules.checks {
    is_exposed_by(kitchen, morning, item, CheckId(index))
      == (history.is_exposing(check, log)
        and (check.of == food
          or kitchen.rules.covers(check, history.place(kitchen.rules, food, log))))
  } by {
    covers_the_same(kitchen, CheckId(index), item, food, morning, log)
  }
}

proof fn stock_still_agrees(
  kitchen: Kitchen,
  item: ItemId,
  food: Str,
  before: Morning,
  after: Morning,
  log: [Entry],
) {
  require before.agrees_with(kitchen, log), kitchen.name_of(item) == food
  require after.now >= before.now, has_aged(kitchen, before, after.now - before.now, after, item)
  claim is_stock_in_log(kitchen, after, item, food, log)

  prove is_stock_in_log(kitchen, before, item, food, log)

  if kitchen.rules.is_ingredient(food) { exposes_the_same(kitchen, item, food, before, log) }
}

proof fn still_agrees(kitchen: Kitchen, before: Morning, after: Morning, log: [Entry]) {
  require before.agrees_with(kitchen, log), has_waited(kitchen, before, after)
  claim after.agrees_with(kitchen, log)

  prove every item: ItemId {
    if kitchen.name_of(item) is some(name) { is_stock_in_log(kitchen, after, item, name, log) }
  } by {
    stock_still_agrees(kitchen, item, kitchen.items[item].name, before, after, log)
  }
}
