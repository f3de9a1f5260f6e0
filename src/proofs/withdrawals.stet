// Why a ledger that has lost no failure and no unusable food still hasn't after the next entry.
part of withdrawals

spec fn Ledger.is_withdrawn(self, log: [Entry], index: Int, end: Int) -> Bool {
  any at, entry in log {
    at < end
      and entry is :withdraw(it)
      and it.entry == index + 1
      and @refusals.get(at) is some(none)
  }
}

// The events are the log's, apart from some that are :nothing.
spec fn are_kept_from(logged: [Logged], kept: [Logged]) -> Bool {
  kept.size == logged.size and every index, it in kept {
    it.at == logged[index].at and (it.event is :nothing or it.event == logged[index].event)
  }
}

// It records the withdrawals before `end`.
spec fn Ledger.is_of(self, log: [Entry], logged: [Logged], end: Int) -> Bool {
  @refusals.size == log.size
    and logged.size == log.size
    and are_kept_from(logged, @events)
    and (every index, entry in log {
      (@events[index].event is :nothing)
        == (entry is :withdraw(_) or @is_withdrawn(log, index, end))
    })
    and every at, refusal in @refusals { refusal is none or (at < end and log[at] is :withdraw(_)) }
}

spec fn Ledger.lists_made(self, log: [Entry], withdrawn: [Withdrawn], end: Int) -> Bool {
  (every at, entry in log {
    withdrawn.count(made => made.by == at + 1)
      == if at < end and entry is :withdraw(_) and @refusals.get(at) is some(none) { 1 } else { 0 }
  })
    and (every index in 0..log.size {
      history.is_withdrawn(withdrawn, index + 1) == @is_withdrawn(log, index, end)
    })
    and every later, made in withdrawn {
      made.by <= end
        and log.get(made.by - 1) is some(:withdraw(it))
        and it.entry == made.entry
        and it.reason == made.reason
        and every earlier in 0..later { withdrawn[earlier].by < made.by }
    }
}

spec fn Ledger.lists_refused(self, ignored: [Ignored], end: Int) -> Bool {
  (every at, refusal in @refusals {
    ignored.count(it => it.entry == at + 1) == if at < end and refusal is not none { 1 } else { 0 }
      and if at < end and refusal is some(why) {
        any it in ignored { it.entry == at + 1 and it.why == why }
      }
  }) and every it in ignored { @refusals.get(it.entry - 1) is some(some(_)) }
}

spec fn keeps_failures(kitchen: Kitchen, logged: [Logged], kept: [Logged]) -> Bool {
  every index, it in logged {
    kept.get(index) == it or not is_failed_reading(kitchen, it.event)
  }
}

spec fn Ledger.has_taken_out_answers(
  self,
  kitchen: Kitchen,
  log: [Entry],
  logged: [Logged],
  end: Int,
) -> Bool {
  every at, entry in log {
    if at < end and entry is :withdraw(it) and logged.get(it.entry - 1) is some(mistaken) {
      @events.get(it.entry - 1)?.event is some(:nothing)
        or is_failed_reading(kitchen, mistaken.event)
        or @refusals.get(at) is some(some(:food_stays_unusable))
    }
  }
}

proof fn answers_are_out(
  kitchen: Kitchen,
  log: [Entry],
  logged: [Logged],
  ledger: Ledger,
  withdrawn: [Withdrawn],
  ignored: [Ignored],
) {
  require is_resolved(kitchen, log, logged), ledger.is_of(log, logged, log.size)
  require journal.withdraws_earlier_entries(log)
  require ledger.has_taken_out_answers(kitchen, log, logged, log.size)
  require ledger.lists_made(log, withdrawn, log.size), ledger.lists_refused(ignored, log.size)
  claim takes_out_answers(kitchen.rules, log, withdrawn, ignored)

  prove every index, entry in log {
    if is_failed_reading(kitchen, logged[index].event) {
      any check in kitchen.rules.checks { history.is_failure(check, entry) }
    }
  }
}

// The entries that the kept events stand for.
spec fn entries_of(log: [Entry], kept: [Logged]) -> List<Entry> {
  opaque

  claim result.size == log.size
  claim every index, entry in log {
    result[index]
      == if kept.get(index)?.event is some(:nothing) { history.blank(entry) } else { entry }
  }

  range_list(0, log.size).map(index => {
    if kept.get(index)?.event is some(:nothing) { history.blank(log[index]) } else { log[index] }
  })
}

proof fn entries_are_resolved(
  kitchen: Kitchen,
  log: [Entry],
  logged: [Logged],
  kept: [Logged],
  end: Int,
) {
  require is_resolved(kitchen, log, logged), are_kept_from(logged, kept), 0 <= end <= log.size
  claim is_resolved(kitchen, entries_of(log, kept)[..end], kept[..end])
}

spec fn keeps_unusable(rules: Rules, before: [Entry], after: [Entry]) -> Bool {
  every food: Text {
    if rules.is_ingredient(food)
        and history.is_unusable(rules, food, before, history.last_minute(before)) {
      history.is_unusable(rules, food, after, history.last_minute(after))
    }
  }
}

spec fn keeps_food_out(rules: Rules, log: [Entry], standing: [Entry], end: Int) -> Bool {
  0 <= end <= log.size and standing.size == log.size and every food: Text {
    if harms.was_lost(rules, log[..end], food) {
      history.is_unusable(rules, food, standing[..end], history.last_minute(log[..end]))
    }
  }
}

// The entries are the log's, apart from some readings and actions that are blank.
spec fn is_standing_from(log: [Entry], standing: [Entry]) -> Bool {
  standing.size == log.size and every index, entry in log {
    standing[index] == entry
      or (entry is :reading(_) | :recheck(_) | :action(_)
        and standing[index] == history.blank(entry))
  }
}

proof fn places_the_same(rules: Rules, food: Str, log: [Entry], standing: [Entry], end: Int) {
  require is_standing_from(log, standing), 0 <= end <= log.size
  decreases end
  claim history.place(rules, food, standing[..end]) == history.place(rules, food, log[..end])

  if end > 0 { places_the_same(rules, food, log, standing, end - 1) }
}

proof fn lost_food_stays_out(rules: Rules, food: Str, log: [Entry], standing: [Entry], at: Int) {
  require 0 <= at < log.size, is_standing_from(log, standing), standing[at] == log[at]
  require history.last_minute(log[..at]) <= log[at].minute()
  require if history.has_no_withdrawal(log[..at]) { standing[..at] == log[..at] }
  require keeps_food_out(rules, log, standing, at), harms.was_lost(rules, log[..at + 1], food)
  claim history.is_unusable(rules, food, standing[..at + 1], log[at].minute())

  places_the_same(rules, food, log, standing, at)
  prove not history.replaces(food, log[at])
  prove harms.was_lost(rules, log[..at], food)
    or history.rules_out(rules, food, standing[..at], log[at])
    or history.is_unusable(rules, food, standing[..at], log[at].minute())
}

proof fn next_entry_keeps_food_out(
  kitchen: Kitchen,
  log: [Entry],
  logged: [Logged],
  ledger: Ledger,
  at: Int,
) {
  require 0 <= at < log.size, ledger.is_of(log, logged, at), journal.withdraws_earlier_entries(log)
  require history.last_minute(log[..at]) <= log[at].minute()
  require keeps_food_out(kitchen.rules, log, entries_of(log, ledger.events), at)
  claim keeps_food_out(kitchen.rules, log, entries_of(log, ledger.events), at + 1)

  standing = entries_of(log, ledger.events)
  prove every food: Text {
    if harms.was_lost(kitchen.rules, log[..at + 1], food) {
      history.is_unusable(kitchen.rules, food, standing[..at + 1], log[at].minute())
    }
  } by {
    lost_food_stays_out(kitchen.rules, food, log, standing, at)
  }
}
