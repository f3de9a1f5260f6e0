// How the last entry of a log changes each answer. These let a proof follow the log forward.
part of history

pub proof fn step_corrected(check: Check, log: [Entry], at: Int) {
  require 0 <= at < log.size
  claim is_corrected(check, log[..at + 1])
    == (is_required_action(check, log[at])
      or (is_corrected(check, log[..at]) and not is_failure(check, log[at])))
}

pub proof fn step_rechecked(check: Check, log: [Entry], at: Int) {
  require 0 <= at < log.size
  claim is_rechecked(check, log[..at + 1])
    == if is_pass(check, log[at]) {
      is_corrected(check, log[..at])
    } else {
      is_rechecked(check, log[..at]) and not is_failure(check, log[at])
    }
}

pub proof fn step_good_reading(check: Check, log: [Entry], at: Int) {
  require 0 <= at < log.size
  claim has_good_reading(check, log[..at + 1])
    == ((is_pass(check, log[at]) and (log[at] is :reading(_) or not is_rechecked(check, log[..at])))
      or (has_good_reading(check, log[..at]) and not replaces(check.of, log[at])))
}

pub proof fn step_spoiling(check: Check, log: [Entry], at: Int) {
  require 0 <= at < log.size
  claim is_spoiling(check, log[..at + 1])
    == (not is_rechecked(check, log[..at + 1])
      and (spoils(check, log[at]) or is_spoiling(check, log[..at])))
}

pub proof fn step_place(rules: Rules, food: Str, log: [Entry], at: Int) {
  require 0 <= at < log.size
  claim place(rules, food, log[..at + 1]) == match log[at] {
    :replace(put) | :move(put) if put.ingredient == food => put.destination(rules)
    else => place(rules, food, log[..at])
  }
}

pub proof fn step_left(rules: Rules, food: Str, unit: Str, since: Int, log: [Entry], at: Int) {
  require 0 <= at < log.size
  claim has_left(rules, food, unit, since, log[..at + 1])
    == ((moves(food, log[at])
        and place(rules, food, log[..at]) == unit
        and log[at].minute() >= since)
      or (has_left(rules, food, unit, since, log[..at]) and not replaces(food, log[at])))
}

pub proof fn step_ruled_out(rules: Rules, food: Str, log: [Entry], at: Int) {
  require 0 <= at < log.size
  claim is_ruled_out(rules, food, log[..at + 1])
    == (rules_out(rules, food, log[..at], log[at])
      or (is_ruled_out(rules, food, log[..at]) and not replaces(food, log[at])))
}

// Until it's replaced, food is still in each unit that it was in, or else has left it.
pub proof fn stays_or_leaves(rules: Rules, food: Str, log: [Entry], at: Int) {
  require 0 <= at <= log.size
  decreases log.size - at
  claim if place(rules, food, log[..at]) is some(unit)
      and not is_replaced_after(food, log, at - 1) {
    place(rules, food, log) == unit or has_left(rules, food, unit, 0, log)
  }

  if at < log.size { stays_or_leaves(rules, food, log, at + 1) }
}
