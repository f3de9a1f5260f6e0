// How the last entry of a log changes each term. These let a proof follow the log forward.
import ../chain { Check, Rules }
import ../clock { Time }
import ../journal { Entry }
import ../terms/history {
  exposes, has_good_reading, has_left, is_corrected, is_exposed, is_exposing, is_failure, is_pass,
  is_rechecked, is_replaced_after, is_required_action, is_ruled_out, is_skipped, is_spoiling,
  last_read, latest_pass, minute_at, minute_of_decision, minutes_exposed, moves, place, replaces,
  rules_out, runs_forward, spoils,
}

pub proof fn step_corrected(check: Check, log: [Entry], at: Int) {
  require 0 <= at < log.size
  claim is_corrected(check, log[..at + 1])
    == (is_required_action(check, log[at])
      or (is_corrected(check, log[..at]) and not is_failure(check, log[at])))
}

pub proof fn step_rechecked(check: Check, log: [Entry], at: Int) {
  require 0 <= at < log.size
  claim is_rechecked(check, log[..at + 1])
    == if is_pass(check, log[at]) {
      is_corrected(check, log[..at])
    } else {
      is_rechecked(check, log[..at]) and not is_failure(check, log[at])
    }
}

pub proof fn step_good_reading(check: Check, log: [Entry], at: Int) {
  require 0 <= at < log.size
  claim has_good_reading(check, log[..at + 1])
    == ((is_pass(check, log[at]) and (log[at] is :reading(_) or not is_rechecked(check, log[..at])))
      or (has_good_reading(check, log[..at]) and not replaces(check.of, log[at])))
}

pub proof fn step_last_read(check: Check, log: [Entry], at: Int) {
  require 0 <= at < log.size, not replaces(check.of, log[at])

  spec counts = is_failure(check, log[at])
    or (is_pass(check, log[at])
      and is_corrected(check, log[..at])
      and (log[at] is :reading(_) or not is_skipped(check, log[..at])))
  claim last_read(check, log[..at + 1])
    == if counts { log[at].minute() } else { last_read(check, log[..at]) }
  claim is_skipped(check, log[..at + 1]) == (is_skipped(check, log[..at]) and not counts)
}

pub proof fn step_spoiling(check: Check, log: [Entry], at: Int) {
  require 0 <= at < log.size
  claim is_spoiling(check, log[..at + 1])
    == (not is_rechecked(check, log[..at + 1])
      and (spoils(check, log[at]) or is_spoiling(check, log[..at])))
}

pub proof fn step_place(rules: Rules, food: Str, log: [Entry], at: Int) {
  require 0 <= at < log.size
  claim place(rules, food, log[..at + 1]) == match log[at] {
    :replace(put) | :move(put) if put.ingredient == food => put.destination(rules)
    else => place(rules, food, log[..at])
  }
}

pub proof fn step_left(rules: Rules, food: Str, unit: Str, since: Int, log: [Entry], at: Int) {
  require 0 <= at < log.size
  claim has_left(rules, food, unit, since, log[..at + 1])
    == ((moves(food, log[at])
        and place(rules, food, log[..at]) == unit
        and log[at].minute() >= since)
      or (has_left(rules, food, unit, since, log[..at]) and not replaces(food, log[at])))
}

pub proof fn step_ruled_out(rules: Rules, food: Str, log: [Entry], at: Int) {
  require 0 <= at < log.size
  claim is_ruled_out(rules, food, log[..at + 1])
    == (rules_out(rules, food, log[..at], log[at])
      or (is_ruled_out(rules, food, log[..at]) and not replaces(food, log[at])))
}

pub proof fn step_exposing(check: Check, log: [Entry], at: Int) {
  require 0 <= at < log.size
  claim is_exposing(check, log[..at + 1])
    == (not is_rechecked(check, log[..at + 1])
      and not replaces(check.of, log[at])
      and (exposes(check, log[at]) or is_exposing(check, log[..at])))
}

pub proof fn step_minutes(rules: Rules, food: Str, log: [Entry], at: Int, now: Int) {
  require 0 <= at < log.size
  claim minutes_exposed(rules, food, log[..at + 1], now)
    == (if replaces(food, log[at]) {
      0
    } else {
      minutes_exposed(rules, food, log[..at], log[at].minute())
    }) + (if is_exposed(rules, food, log[..at + 1]) { now - log[at].minute() } else { 0 })
}

pub proof fn ordered_log_runs_forward(log: [Entry], now: Time?, end: Int) {
  require journal.is_in_order(log, now), 0 <= end <= log.size
  decreases end
  claim runs_forward(log[..end], minute_at(log, end, minute_of_decision(log, now)))

  if end > 0 { ordered_log_runs_forward(log, now, end - 1) }
}

pub proof fn finds_the_latest_pass(check: Check, log: [Entry]) {
  decreases log.size
  claim match latest_pass(check, log) {
    some(minute) => any at, entry in log {
      is_pass(check, entry)
        and entry.minute() == minute
        and every later in at + 1..log.size { not is_pass(check, log[later]) }
    }
    none => every entry in log { not is_pass(check, entry) }
  }

  if log.size > 0 { finds_the_latest_pass(check, log[..log.size - 1]) }
}

// Until it's replaced, food is still in each unit that it was in, or else has left it since.
pub proof fn stays_or_leaves(rules: Rules, food: Str, log: [Entry], at: Int, since: Int) {
  require 0 <= at <= log.size, every later in at..log.size { log[later].minute() >= since }
  decreases log.size - at
  claim if place(rules, food, log[..at]) is some(unit)
      and not is_replaced_after(food, log, at - 1) {
    place(rules, food, log) == unit or has_left(rules, food, unit, since, log)
  }

  if at < log.size { stays_or_leaves(rules, food, log, at + 1, since) }
}

// Until it's replaced, food keeps the minutes that it has used.
pub proof fn minutes_are_kept(rules: Rules, food: Str, log: [Entry], at: Int, now: Int) {
  require 0 <= at <= log.size, runs_forward(log, now), not is_replaced_after(food, log, at - 1)
  decreases log.size - at
  claim minutes_exposed(rules, food, log[..at], minute_at(log, at, now))
    <= minutes_exposed(rules, food, log, now)

  if at < log.size { minutes_are_kept(rules, food, log, at + 1, now) }
}

pub proof fn minutes_are_not_negative(rules: Rules, food: Str, log: [Entry], at: Int, now: Int) {
  require 0 <= at <= log.size, runs_forward(log, now)
  decreases at
  claim minutes_exposed(rules, food, log[..at], minute_at(log, at, now)) >= 0

  if at > 0 { minutes_are_not_negative(rules, food, log, at - 1, now) }
}
