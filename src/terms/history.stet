// What a log means, for claims to use. Each fact is found by name, by looking back through the
// entries, so it shares no state or links with the code. None of this is built into the program.
import ../chain { Check, Name, Rules }
import ../checks { Outcome }
import ../clock { Minute, Time }
import ../decision { Withdrawn }
import ../journal { Entry, Withdrawal }

pub spec fn has_no_withdrawal(log: [Entry]) -> Bool {
  every entry in log { entry is not :withdraw(_) }
}

pub spec fn is_withdrawn(withdrawn: [Withdrawn], number: Int) -> Bool {
  any made in withdrawn { made.entry == number }
}

// An entry with the same time, that says nothing of any check or any food.
pub spec fn blank(entry: Entry) -> Entry {
  if entry is :withdraw(_) { return entry }
  :withdraw(Withdrawal { entry: 0, reason: "withdrawn", at: entry.time() })
}

// The log as though these entries hadn't been logged. The terms below pay withdrawals no heed.
pub spec fn standing(log: [Entry], withdrawn: [Withdrawn]) -> List<Entry> {
  opaque

  claim result.size == log.size
  claim every at, entry in log {
    result[at] == if is_withdrawn(withdrawn, at + 1) { blank(entry) } else { entry }
  }

  range_list(0, log.size)
    .map(at => if is_withdrawn(withdrawn, at + 1) { blank(log[at]) } else { log[at] })
}

pub spec fn last_minute(log: [Entry]) -> Int { log.last()?.minute() else 0 }

pub spec fn minute_of_decision(log: [Entry], now: Time?) -> Int {
  if now is some(time) { time.minute } else { last_minute(log) }
}

// The time of an entry, or past the last one, `now`.
pub spec fn minute_at(log: [Entry], at: Int, now: Int) -> Int { log.get(at)?.minute() else now }

pub spec fn runs_forward(log: [Entry], now: Int) -> Bool {
  every later, entry in log {
    entry.minute() <= now and every earlier in 0..later { log[earlier].minute() <= entry.minute() }
  }
}

pub spec fn outcome(check: Check, entry: Entry) -> Outcome? {
  (:reading(reading) | :recheck(reading)) = entry else return none
  if reading.check == check.name { check.limits().judge(reading.value) } else { none }
}

pub spec fn is_pass(check: Check, entry: Entry) -> Bool { outcome(check, entry) == :pass }

pub spec fn is_failure(check: Check, entry: Entry) -> Bool {
  outcome(check, entry) is some(:failure | :spoiling_failure)
}

pub spec fn is_failed_reading(rules: Rules, entry: Entry) -> Bool {
  any check in rules.checks { is_failure(check, entry) }
}

pub spec fn spoils(check: Check, entry: Entry) -> Bool {
  outcome(check, entry) == :spoiling_failure
}

pub spec fn exposes(check: Check, entry: Entry) -> Bool {
  (:reading(reading) | :recheck(reading)) = entry else return false
  reading.check == check.name and check.limits().exposes(reading.value)
}

pub spec fn is_required_action(check: Check, entry: Entry) -> Bool {
  entry is :action(action) and action.check == check.name and action.did == check.action
}

pub spec fn replaces(food: Str?, entry: Entry) -> Bool {
  entry is :replace(placement) and food == placement.ingredient
}

pub spec fn moves(food: Str, entry: Entry) -> Bool {
  entry is :move(placement) and food == placement.ingredient
}

pub spec fn is_replaced_after(food: Str?, log: [Entry], at: Int) -> Bool {
  any later, entry in log { later > at and replaces(food, entry) }
}

// Every failure is followed by the required action.
pub spec fn is_corrected(check: Check, log: [Entry]) -> Bool {
  every failed_at in 0..log.size {
    if is_failure(check, log[failed_at]) {
      any acted_at in failed_at + 1..log.size { is_required_action(check, log[acted_at]) }
    }
  }
}

// Every failure is followed by the required action, and that by a passing reading.
pub spec fn is_rechecked(check: Check, log: [Entry]) -> Bool {
  every failed_at in 0..log.size {
    if is_failure(check, log[failed_at]) {
      any acted_at in failed_at + 1..log.size {
        is_required_action(check, log[acted_at])
          and any passed_at in acted_at + 1..log.size { is_pass(check, log[passed_at]) }
      }
    }
  }
}

// A recheck counts only if there was a failure before it, and a reading of old stock not at all.
pub spec fn has_good_reading(check: Check, log: [Entry]) -> Bool {
  any at, entry in log {
    is_pass(check, entry)
      and (entry is :reading(_) or not is_rechecked(check, log[..at]))
      and not is_replaced_after(check.of, log, at)
  }
}

// It may have expired since.
pub spec fn has_passed(check: Check, log: [Entry]) -> Bool {
  is_rechecked(check, log) and has_good_reading(check, log)
}

pub spec fn is_skipped(check: Check, log: [Entry]) -> Bool {
  is_rechecked(check, log) and not has_good_reading(check, log)
}

pub spec fn latest_pass(check: Check, log: [Entry]) -> Minute? {
  last = try log.last()
  if is_pass(check, last) { last.minute() } else { latest_pass(check, log[..log.size - 1]) }
}

pub spec fn latest_failure(check: Check, log: [Entry]) -> Minute? {
  last = try log.last()
  if is_failure(check, last) { last.minute() } else { latest_failure(check, log[..log.size - 1]) }
}

// The first minute at which its latest pass is more than `good_for` minutes old.
pub spec fn expiry(check: Check, log: [Entry]) -> Int? {
  (try latest_pass(check, log)) + (try check.good_for) + 1
}

pub spec fn has_expired(check: Check, log: [Entry], now: Int) -> Bool {
  has_passed(check, log) and expiry(check, log) is some(minute) and now >= minute
}

pub spec fn is_current(check: Check, log: [Entry], now: Int) -> Bool {
  has_passed(check, log) and not has_expired(check, log, now)
}

// The time of its latest reading that counted. While a failure stands, no pass has counted since.
pub spec fn last_read(check: Check, log: [Entry]) -> Minute? {
  if not is_rechecked(check, log) { return latest_failure(check, log) }
  if has_good_reading(check, log) { latest_pass(check, log) } else { none }
}

// A check is overdue if it's skipped, or its latest reading that counted is more than `good_for`
// minutes old. This is the minute from which that's been so.
pub spec fn overdue_since(check: Check, log: [Entry], now: Int) -> Int? {
  if is_skipped(check, log) { return 0 }
  good_until = (try last_read(check, log)) + (try check.good_for)
  if now > good_until { good_until + 1 } else { none }
}

// A reading spoiled food, and the check has been failing ever since.
pub spec fn is_spoiling(check: Check, log: [Entry]) -> Bool {
  any at, entry in log {
    spoils(check, entry) and every end in at + 1..=log.size { not is_rechecked(check, log[..end]) }
  }
}

// A reading exposed food, and the check has been failing ever since. If it's a check of food,
// that's still the stock that was read.
pub spec fn is_exposing(check: Check, log: [Entry]) -> Bool {
  any at, entry in log {
    exposes(check, entry)
      and not is_replaced_after(check.of, log, at)
      and every end in at + 1..=log.size { not is_rechecked(check, log[..end]) }
  }
}

// Where the food was last put, or else where it's usually stored.
pub spec fn place(rules: Rules, food: Str, log: [Entry]) -> Name? {
  match log.last() {
    none => rules.usual_storage(food)
    some(:replace(put) | :move(put)) if put.ingredient == food => put.destination(rules)
    else => place(rules, food, log[..log.size - 1])
  }
}

// Whether the present stock was moved out of the unit, at this minute or later.
pub spec fn has_left(rules: Rules, food: Str, unit: Str, since: Int, log: [Entry]) -> Bool {
  any at, entry in log {
    moves(food, entry)
      and entry.minute() >= since
      and place(rules, food, log[..at]) == unit
      and not is_replaced_after(food, log, at)
  }
}

// Whether the present stock has left a unit that the check covers, since that became overdue.
pub spec fn has_left_while_overdue(
  rules: Rules,
  check: Check,
  food: Str,
  log: [Entry],
  now: Int,
) -> Bool {
  overdue_since(check, log, now) is some(since) and any unit: Text {
    rules.covers(check, unit) and has_left(rules, food, unit, since, log)
  }
}

// Whether the entry, coming after those `before`, makes the food unusable.
pub spec fn rules_out(rules: Rules, food: Str, before: [Entry], entry: Entry) -> Bool {
  match entry {
    :discard(discard) => discard.ingredient == food
    :reading(_) | :recheck(_) => any check in rules.checks {
      spoils(check, entry) and speaks_for(rules, check, food, before, entry.minute())
    }
    :replace(put) | :move(put) => put.ingredient == food and any check in rules.checks {
      rules.covers(check, put.destination(rules)) and is_spoiling(check, before)
    }
    :action(_) | :withdraw(_) => false
  }
}

// A reading speaks for its own food and the food in each unit that it covers, and a first one for
// what has left them.
pub spec fn speaks_for(rules: Rules, check: Check, food: Str, before: [Entry], now: Int) -> Bool {
  check.of == food
    or rules.covers(check, place(rules, food, before))
    or has_left_while_overdue(rules, check, food, before, now)
}

// Some entry ruled the food out, and no later one replaced it.
pub spec fn is_ruled_out(rules: Rules, food: Str, log: [Entry]) -> Bool {
  any at, entry in log {
    rules_out(rules, food, log[..at], entry) and not is_replaced_after(food, log, at)
  }
}

pub spec fn is_exposed(rules: Rules, food: Str, log: [Entry]) -> Bool {
  any check in rules.checks {
    is_exposing(check, log) and (check.of == food or rules.covers(check, place(rules, food, log)))
  }
}

// Adds up each stretch between entries, and the one up to `now`, in which the present stock was
// exposed.
pub spec fn minutes_exposed(rules: Rules, food: Str, log: [Entry], now: Int) -> Int {
  last = log.last() else return 0
  latest = if is_exposed(rules, food, log) { now - last.minute() } else { 0 }
  if replaces(food, last) { return latest }
  minutes_exposed(rules, food, log[..log.size - 1], last.minute()) + latest
}

pub spec fn is_over_its_limit(rules: Rules, food: Str, log: [Entry], now: Int) -> Bool {
  rules.max_exposure(food) is some(limit) and minutes_exposed(rules, food, log, now) > limit
}

pub spec fn is_unusable(rules: Rules, food: Str, log: [Entry], now: Int) -> Bool {
  is_ruled_out(rules, food, log) or is_over_its_limit(rules, food, log, now)
}
