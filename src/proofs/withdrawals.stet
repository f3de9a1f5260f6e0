// Why a ledger that has lost no failure and no unusable food still hasn't after the next entry.
part of withdrawals

spec fn Ledger.is_withdrawn(self, log: [Entry], index: Int, end: Int) -> Bool {
  any at, entry in log {
    at < end
      and entry is :withdraw(it)
      and it.entry == index + 1
      and @refusals.get(at) is some(none)
  }
}

// The events are the log's, apart from some that are :nothing.
spec fn are_kept_from(logged: [Logged], kept: [Logged]) -> Bool {
  kept.size == logged.size and every index, it in kept {
    it.at == logged[index].at and (it.event is :nothing or it.event == logged[index].event)
  }
}

// It records the withdrawals before `end`.
spec fn Ledger.is_of(self, log: [Entry], logged: [Logged], end: Int) -> Bool {
  @refusals.size == log.size
    and logged.size == log.size
    and are_kept_from(logged, @events)
    and (every index, entry in log {
      (@events[index].event is :nothing)
        == (entry is :withdraw(_) or @is_withdrawn(log, index, end))
    })
    and every at, refusal in @refusals { refusal is none or (at < end and log[at] is :withdraw(_)) }
}

spec fn Ledger.lists_made(self, log: [Entry], withdrawn: [Withdrawn], end: Int) -> Bool {
  (every at, entry in log {
    withdrawn.count(made => made.by == at + 1)
      == if at < end and entry is :withdraw(_) and @refusals.get(at) is some(none) { 1 } else { 0 }
  })
    and (every index in 0..log.size {
      history.is_withdrawn(withdrawn, index + 1) == @is_withdrawn(log, index, end)
    })
    and every later, made in withdrawn {
      made.by <= end
        and log.get(made.by - 1) is some(:withdraw(it))
        and it.entry == made.entry
        and it.reason == made.reason
        and every earlier in 0..later { withdrawn[earlier].by < made.by }
    }
}

spec fn Ledger.lists_refused(self, ignored: [Ignored], end: Int) -> Bool {
  (every at, refusal in @refusals {
    ignored.count(it => it.entry == at + 1) == if at < end and refusal is not none { 1 } else { 0 }
      and if at < end and refusal is some(why) {
        any it in ignored { it.entry == at + 1 and it.why == why }
      }
  }) and every it in ignored { @refusals.get(it.entry - 1) is some(some(_)) }
}

spec fn is_any_failure(kitchen: Kitchen, event: Event) -> Bool {
  event is :reading(check, _, _) and is_failure(kitchen, event, check)
}

spec fn Ledger.has_taken_out_answers(
  self,
  kitchen: Kitchen,
  log: [Entry],
  logged: [Logged],
  end: Int,
) -> Bool {
  every at, entry in log {
    if at < end and entry is :withdraw(it) and logged.get(it.entry - 1) is some(mistaken) {
      @events.get(it.entry - 1)?.event is some(:nothing)
        or is_any_failure(kitchen, mistaken.event)
        or @refusals.get(at) is some(some(:food_stays_unusable))
    }
  }
}

proof fn answers_are_out(
  kitchen: Kitchen,
  log: [Entry],
  logged: [Logged],
  ledger: Ledger,
  withdrawn: [Withdrawn],
  ignored: [Ignored],
) {
  require is_resolved(kitchen, log, logged), ledger.is_of(log, logged, log.size)
  require journal.withdraws_earlier_entries(log)
  require ledger.has_taken_out_answers(kitchen, log, logged, log.size)
  require ledger.lists_made(log, withdrawn, log.size), ledger.lists_refused(ignored, log.size)
  claim takes_out_answers(kitchen.rules, log, withdrawn, ignored)

  prove every index, entry in log {
    if is_any_failure(kitchen, logged[index].event) {
      any check in kitchen.rules.checks { history.is_failure(check, entry) }
    }
  }
}

// What's owed at `end` for the failed readings in one list, given the answers in another.
spec fn owed(
  kitchen: Kitchen,
  check: CheckId,
  failures: [Logged],
  answers: [Logged],
  end: Int,
) -> Owed {
  decreases end

  (some(failure), some(answer)) = (failures.get(end - 1), answers.get(end - 1)) else return :nothing
  if is_failure(kitchen, failure.event, check) { return :action }
  before = owed(kitchen, check, failures, answers, end - 1)
  match before {
    :action if is_required_action(kitchen, answer.event, check) => :recheck
    :recheck if is_pass(kitchen, answer.event, check) => :nothing
    else => before
  }
}

spec fn owes_as_much(
  kitchen: Kitchen,
  check: CheckId,
  logged: [Logged],
  kept: [Logged],
  end: Int,
) -> Bool {
  owed(kitchen, check, kept, kept, end) == owed(kitchen, check, logged, kept, end)
}

spec fn is_latest_failure(
  kitchen: Kitchen,
  check: CheckId,
  logged: [Logged],
  at: Int,
  end: Int,
) -> Bool {
  0 <= at < end <= logged.size
    and is_failure(kitchen, logged[at].event, check)
    and every later in at + 1..end { not is_failure(kitchen, logged[later].event, check) }
}

proof fn latest_failure_decides(
  kitchen: Kitchen,
  check: CheckId,
  logged: [Logged],
  kept: [Logged],
  at: Int,
  end: Int,
) {
  require are_kept_from(logged, kept),
    is_latest_failure(kitchen, check, logged, at, end),
    kept[at] == logged[at]
  decreases end
  claim owes_as_much(kitchen, check, logged, kept, end)

  if end > at + 1 {
    latest_failure_decides(kitchen, check, logged, kept, at, end - 1)
  }
}

spec fn is_about(event: Event, check: CheckId) -> Bool {
  event is :reading(id, _, _) | :action(id, _) and id == check
}

proof fn owes_the_same(
  kitchen: Kitchen,
  check: CheckId,
  logged: [Logged],
  before: [Logged],
  after: [Logged],
  end: Int,
) {
  require before.size == logged.size, after.size == logged.size
  require every index, it in after {
    it == before[index] or not (is_about(it.event, check) or is_about(before[index].event, check))
  }

  decreases end
  claim owed(kitchen, check, after, after, end) == owed(kitchen, check, before, before, end)
  claim owed(kitchen, check, logged, after, end) == owed(kitchen, check, logged, before, end)

  if end > 0 {
    owes_the_same(kitchen, check, logged, before, after, end - 1)
  }
}

proof fn owed_by_name(
  kitchen: Kitchen,
  id: CheckId,
  log: [Entry],
  logged: [Logged],
  standing: [Entry],
  kept: [Logged],
  end: Int,
) {
  require Int(id) < kitchen.checks.size, 0 <= end <= log.size, standing.size == log.size
  require is_resolved(kitchen, log, logged), is_resolved(kitchen, standing, kept)
  decreases end

  spec check = kitchen.rules.checks[Int(id)]
  claim (owed(kitchen, id, logged, kept, end) != :action) == every failed_at in 0..end {
    if history.is_failure(check, log[failed_at]) {
      any acted_at in failed_at + 1..end { history.is_required_action(check, standing[acted_at]) }
    }
  }

  claim (owed(kitchen, id, logged, kept, end) == :nothing) == every failed_at in 0..end {
    if history.is_failure(check, log[failed_at]) {
      any acted_at in failed_at + 1..end {
        history.is_required_action(check, standing[acted_at])
          and any passed_at in acted_at + 1..end { history.is_pass(check, standing[passed_at]) }
      }
    }
  }

  if end > 0 {
    owed_by_name(kitchen, id, log, logged, standing, kept, end - 1)
    means_the_same_to_a_check(kitchen, id, kept[end - 1].event, standing[end - 1])
  }
}

proof fn keeps_failures(
  kitchen: Kitchen,
  log: [Entry],
  logged: [Logged],
  standing: [Entry],
  kept: [Logged],
) {
  require is_resolved(kitchen, log, logged),
    is_resolved(kitchen, standing, kept),
    standing.size == log.size
  require every check: CheckId { owes_as_much(kitchen, check, logged, kept, log.size) }
  claim every index, check in kitchen.rules.checks {
    if harms.is_unanswered(check, log, standing) { not history.is_rechecked(check, standing) }
  } by {
    owed_by_name(kitchen, CheckId(index), log, logged, standing, kept, log.size)
    owed_by_name(kitchen, CheckId(index), standing, kept, standing, kept, log.size)
  }
}

// The entries that the kept events stand for.
spec fn entries_of(log: [Entry], kept: [Logged]) -> List<Entry> {
  opaque

  claim result.size == log.size
  claim every index, entry in log {
    result[index]
      == if kept.get(index)?.event is some(:nothing) { history.blank(entry) } else { entry }
  }

  range_list(0, log.size).map(index => {
    if kept.get(index)?.event is some(:nothing) { history.blank(log[index]) } else { log[index] }
  })
}

proof fn entries_are_resolved(
  kitchen: Kitchen,
  log: [Entry],
  logged: [Logged],
  kept: [Logged],
  end: Int,
) {
  require is_resolved(kitchen, log, logged), are_kept_from(logged, kept), 0 <= end <= log.size
  claim is_resolved(kitchen, entries_of(log, kept)[..end], kept[..end])
}

spec fn keeps_unusable(rules: Rules, before: [Entry], after: [Entry]) -> Bool {
  every food: Text {
    if rules.is_ingredient(food)
        and history.is_unusable(rules, food, before, history.last_minute(before)) {
      history.is_unusable(rules, food, after, history.last_minute(after))
    }
  }
}

spec fn keeps_food_out(rules: Rules, log: [Entry], standing: [Entry], end: Int) -> Bool {
  0 <= end <= log.size and standing.size == log.size and every food: Text {
    if harms.was_lost(rules, log[..end], food) {
      history.is_unusable(rules, food, standing[..end], history.last_minute(log[..end]))
    }
  }
}

// The entries are the log's, apart from some readings and actions that are blank.
spec fn is_standing_from(log: [Entry], standing: [Entry]) -> Bool {
  standing.size == log.size and every index, entry in log {
    standing[index] == entry
      or (entry is :reading(_) | :recheck(_) | :action(_)
        and standing[index] == history.blank(entry))
  }
}

proof fn places_the_same(rules: Rules, food: Str, log: [Entry], standing: [Entry], end: Int) {
  require is_standing_from(log, standing), 0 <= end <= log.size
  decreases end
  claim history.place(rules, food, standing[..end]) == history.place(rules, food, log[..end])

  if end > 0 { places_the_same(rules, food, log, standing, end - 1) }
}

proof fn lost_food_stays_out(rules: Rules, food: Str, log: [Entry], standing: [Entry], at: Int) {
  require 0 <= at < log.size, is_standing_from(log, standing), standing[at] == log[at]
  require history.last_minute(log[..at]) <= log[at].minute()
  require if history.has_no_withdrawal(log[..at]) { standing[..at] == log[..at] }
  require keeps_food_out(rules, log, standing, at), harms.was_lost(rules, log[..at + 1], food)
  claim history.is_unusable(rules, food, standing[..at + 1], log[at].minute())

  places_the_same(rules, food, log, standing, at)
  prove not history.replaces(food, log[at])
  prove harms.was_lost(rules, log[..at], food)
    or history.rules_out(rules, food, standing[..at], log[at])
    or history.is_unusable(rules, food, standing[..at], log[at].minute())
}

proof fn next_entry_keeps_food_out(
  kitchen: Kitchen,
  log: [Entry],
  logged: [Logged],
  ledger: Ledger,
  at: Int,
) {
  require 0 <= at < log.size, ledger.is_of(log, logged, at), journal.withdraws_earlier_entries(log)
  require history.last_minute(log[..at]) <= log[at].minute()
  require keeps_food_out(kitchen.rules, log, entries_of(log, ledger.events), at)
  claim keeps_food_out(kitchen.rules, log, entries_of(log, ledger.events), at + 1)

  standing = entries_of(log, ledger.events)
  prove every food: Text {
    if harms.was_lost(kitchen.rules, log[..at + 1], food) {
      history.is_unusable(kitchen.rules, food, standing[..at + 1], log[at].minute())
    }
  } by {
    lost_food_stays_out(kitchen.rules, food, log, standing, at)
  }
}
