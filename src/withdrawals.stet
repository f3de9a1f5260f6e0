// Decides which withdrawals count, and takes their entries out of the morning.
import ./chain { Rules }
import ./harms
import ./history
import ./journal { Entry, Event, Logged, is_resolved }
import ./kitchen { CheckId, ItemId, Kitchen }
import ./morning {
  Ignored, WhyIgnored, is_failure, is_pass, is_required_action, is_unusable,
  means_the_same_to_a_check, replay,
}

part proofs/withdrawals

// `by` is the withdrawal. Entries are numbered from 1.
pub data Withdrawn { entry: Int, by: Int, reason: Text }

pub data Amended {
  events: List<Logged>,  // That of a withdrawn entry is :nothing, so each entry keeps its number.
  withdrawn: List<Withdrawn>,  // In the order of the withdrawals.
  ignored: List<Ignored>,  // The withdrawals that didn't count.
}

// Both lists have a place for each entry. Only a withdrawal that didn't count has a refusal.
type Ledger { events: List<Logged>, refusals: List<WhyIgnored?> }

// What a check needs next, to recover from a failure.
type Owed = action | recheck | nothing

// Every withdrawal shows exactly once. Those that were made are given as logged and in order, and
// no withdrawn entry is also said not to count.
pub spec fn shows_each_once(log: [Entry], withdrawn: [Withdrawn], ignored: [Ignored]) -> Bool {
  (every at, entry in log {
    if entry is :withdraw(_) {
      withdrawn.count(made => made.by == at + 1) + ignored.count(it => it.entry == at + 1) == 1
    }
  })
    and (every made in withdrawn {
      log.get(made.by - 1) is some(:withdraw(it))
        and it.entry == made.entry
        and it.reason == made.reason
    })
    and (every later, made in withdrawn {
      every earlier in 0..later { withdrawn[earlier].by < made.by }
    })
    and every it in ignored { not history.is_withdrawn(withdrawn, it.entry) }
}

// Only a failed reading outlasts its withdrawal, unless that's refused for the sake of unusable
// food.
pub spec fn takes_out_answers(
  rules: Rules,
  log: [Entry],
  withdrawn: [Withdrawn],
  ignored: [Ignored],
) -> Bool {
  every at, entry in log {
    if entry is :withdraw(withdrawal) and log.get(withdrawal.entry - 1) is some(mistaken) {
      history.is_withdrawn(withdrawn, withdrawal.entry)
        or (any check in rules.checks { history.is_failure(check, mistaken) })
        or any it in ignored { it.entry == at + 1 and it.why == :food_stays_unusable }
    }
  }
}

// `logged` has the events of the whole log.
pub fn amend(kitchen: Kitchen, log: [Entry], logged: [Logged]) -> Amended {
  proved require is_resolved(kitchen, log, logged), every it in logged { it.event.fits(kitchen) }
  proved require journal.withdraws_earlier_entries(log),
    history.runs_forward(log, history.last_minute(log))
  claim shows_each_once(log, result.withdrawn, result.ignored)
  claim takes_out_answers(kitchen.rules, log, result.withdrawn, result.ignored)
  claim is_resolved(kitchen, history.standing(log, result.withdrawn), result.events)
  claim every it in result.events { it.event.fits(kitchen) }

  // No withdrawal clears a failed check, or unusable food.
  claim every check in kitchen.rules.checks {
    standing = history.standing(log, result.withdrawn)
    if harms.is_unanswered(check, log, standing) { not history.is_rechecked(check, standing) }
  }

  claim every food: Text {
    if harms.was_lost(kitchen.rules, log, food) {
      history.is_unusable(
        kitchen.rules,
        food,
        history.standing(log, result.withdrawn),
        history.last_minute(log),
      )
    }
  }

  var ledger = Ledger { events: logged, refusals: List<WhyIgnored?>.filled(log.size, none) }
  for at, entry in log {
    // The ledger is right for the log so far, and has lost no failure and no unusable food.
    invariant ledger.is_of(log, logged, at), ledger.has_taken_out_answers(kitchen, log, logged, at)
    invariant every check: CheckId { owes_as_much(kitchen, check, logged, ledger.events, at) }
    invariant keeps_food_out(kitchen.rules, log, entries_of(log, ledger.events), at)

    proof next_entry_keeps_food_out(kitchen, log, logged, ledger, at)
    prove ledger.events[at] == logged[at]
    :withdraw(withdrawal) = entry else continue
    refusal = ledger.withdraw(kitchen, log, logged, withdrawal.entry - 1, at)
    ledger.refusals[at] = refusal
  }

  (withdrawn, ignored) = (ledger.withdrawn(log), ledger.ignored())
  proof answers_are_out(kitchen, log, logged, ledger, withdrawn, ignored)
  prove history.standing(log, withdrawn) == entries_of(log, ledger.events)
  proof entries_are_resolved(kitchen, log, logged, ledger.events, log.size)
  proof keeps_failures(kitchen, log, logged, history.standing(log, withdrawn), ledger.events)
  Amended { withdrawn, ignored, events: ledger.events }
}

// Withdraws the `mistaken` entry by the one `at`, or else returns why not. Both count from 0.
fn Ledger.withdraw(
  edit self,
  kitchen: Kitchen,
  log: [Entry],
  logged: [Logged],
  mistaken: Size,
  at: Size,
) -> WhyIgnored? {
  proved require is_resolved(kitchen, log, logged), every it in logged { it.event.fits(kitchen) }
  proved require @is_of(log, logged, at), journal.withdraws_earlier_entries(log)
  proved require log.get(at) is some(:withdraw(it)) and it.entry == mistaken + 1
  claim @refusals.size == log.size
    and Ledger { events: @events, refusals: @refusals.with_item_at(at, result) }.is_of(
      log,
      logged,
      at + 1,
    )
  claim if (old self).has_taken_out_answers(kitchen, log, logged, at) {
    @has_taken_out_answers(kitchen, log, logged, at)
  }

  claim @events.get(mistaken)?.event is some(:nothing)
    or is_any_failure(kitchen, logged[mistaken].event)
    or result == :food_stays_unusable
  claim every id: CheckId {
    if owes_as_much(kitchen, id, logged, old @events, at) {
      owes_as_much(kitchen, id, logged, @events, at)
    }
  }

  claim keeps_unusable(
    kitchen.rules,
    entries_of(log, old @events)[..at + 1],
    entries_of(log, @events)[..at + 1],
  )

  (:reading(check, _, _) | :action(check, _)) =
    @events[mistaken].event else return :already_withdrawn
  var kept = @events
  kept[mistaken].event = :nothing
  lost = lost_failure(kitchen, check, logged, kept, at)
  has_failed = is_failed_reading(kitchen, logged[mistaken].event, check)

  // A failure that was withdrawn earlier stands again, if it's the mistaken entry that answered it.
  if lost is some(failure) and not has_failed { kept[failure] = logged[failure] }
  if clears_food(kitchen, @events[..at + 1], kept[..at + 1]) { return :food_stays_unusable }
  if lost is some(failure) {
    if has_failed { return :failure_stands }
    @refuse_withdrawals_of(failure, log[..at])
  }

  prove every id: CheckId {
    if id != check and owes_as_much(kitchen, id, logged, @events, at) {
      owes_as_much(kitchen, id, logged, kept, at)
    }
  } by {
    owes_the_same(kitchen, id, logged, @events, kept, at)
  }

  proof if lost is some(failure) {
    latest_failure_decides(kitchen, check, logged, kept, failure, at)
  }

  proof entries_are_resolved(kitchen, log, logged, @events, at + 1)
  proof entries_are_resolved(kitchen, log, logged, kept, at + 1)
  @events = kept
  none
}

fn clears_food(kitchen: Kitchen, events: [Logged], kept: [Logged]) -> Bool {
  proved require every it in events { it.event.fits(kitchen) },
    every it in kept { it.event.fits(kitchen) }
  claim result or every log: List<Entry> {
    every standing: List<Entry> {
      if is_resolved(kitchen, log, events) and is_resolved(kitchen, standing, kept) {
        keeps_unusable(kitchen.rules, log, standing)
      }
    }
  }

  (before, after) = (replay(kitchen, events), replay(kitchen, kept))
  for food: ItemId, _ in kitchen.items {
    invariant every done: ItemId {
      if Int(done) < Int(food) and is_unusable(before, done) { is_unusable(after, done) }
    }

    if before.ruling(food) is not none and after.ruling(food) is none { return true }
  }

  false
}

fn Ledger.refuse_withdrawals_of(edit self, failure: Size, log: [Entry]) {
  claim @events == old @events, @refusals.size == (old @refusals).size
  claim every at, refusal in @refusals {
    if log.get(at) is some(:withdraw(it)) and it.entry == failure + 1 {
      refusal == :failure_stands
    } else {
      refusal == (old @refusals)[at]
    }
  }

  for at, entry in log {
    if entry is :withdraw(withdrawal) and withdrawal.entry == failure + 1 {
      @refusals[at] = :failure_stands
    }
  }
}

// The check's latest failed reading before `end`, if what's `kept` owes less than that one does.
fn lost_failure(
  kitchen: Kitchen,
  check: CheckId,
  logged: [Logged],
  kept: [Logged],
  end: Size,
) -> Size? {
  proved require are_kept_from(logged, kept), end <= logged.size, Int(check) < kitchen.checks.size
  claim (result is none) == owes_as_much(kitchen, check, logged, kept, end)
  claim if result is some(failure) { is_latest_failure(kitchen, check, logged, failure, end) }

  var owed_as_kept = Owed.nothing, owed_for_latest = Owed.nothing, latest: Size? = none
  for at in 0..end {
    invariant owed_as_kept == owed(kitchen, check, kept, kept, at)
    invariant owed_for_latest == owed(kitchen, check, logged, kept, at)
    invariant if latest is some(failure) {
      is_latest_failure(kitchen, check, logged, failure, at)
    } else {
      owed_as_kept == owed_for_latest
    }

    owed_as_kept = owed_as_kept.after(kitchen, kept[at].event, check)
    owed_for_latest = owed_for_latest.after(kitchen, kept[at].event, check)
    if is_failed_reading(kitchen, logged[at].event, check) {
      owed_for_latest = :action
      latest = at
    }
  }

  if owed_as_kept == owed_for_latest { none } else { latest }
}

fn Owed.after(self, kitchen: Kitchen, event: Event, check: CheckId) -> Owed {
  if is_failed_reading(kitchen, event, check) { return :action }
  match event {
    :action(id, did) if self == :action and id == check and did == kitchen.checks[id].action =>
      :recheck
    :reading(id, _, _) if self == :recheck and id == check => :nothing
    else => self
  }
}

fn is_failed_reading(kitchen: Kitchen, event: Event, check: CheckId) -> Bool {
  event is :reading(id, value, _)
    and id == check
    and kitchen.checks[id].limits.judge(value) != :pass
}

fn Ledger.withdrawn(self, log: [Entry]) -> List<Withdrawn> {
  claim @lists_made(log, result, log.size)

  var made = List<Withdrawn>()
  for at, entry in log {
    if entry is :withdraw(withdrawal) and @refusals[at] is none {
      made.push(Withdrawn { entry: withdrawal.entry, by: at + 1, reason: withdrawal.reason })
    }
  }

  made
}

fn Ledger.ignored(self) -> List<Ignored> {
  claim @lists_refused(result, @refusals.size)

  var ignored = List<Ignored>()
  for at, refusal in @refusals {
    if refusal is some(why) { ignored.push(Ignored { entry: at + 1, why }) }
  }

  ignored
}
