// Decides which withdrawals count, and takes their entries out of the morning.
import ./chain { Rules }
import ./harms
import ./history
import ./journal { Entry, Event, Logged, is_resolved }
import ./kitchen { ItemId, Kitchen }
import ./morning { Ignored, WhyIgnored, is_unusable, replay }

part proofs/withdrawals

// `by` is the withdrawal. Entries are numbered from 1.
pub data Withdrawn { entry: Int, by: Int, reason: Text }

pub data Amended {
  events: List<Logged>,  // That of a withdrawn entry is :nothing, so each entry keeps its number.
  withdrawn: List<Withdrawn>,  // In the order of the withdrawals.
  ignored: List<Ignored>,  // The withdrawals that didn't count.
}

// Both lists have a place for each entry. Only a withdrawal that didn't count has a refusal.
type Ledger { events: List<Logged>, refusals: List<WhyIgnored?> }

// Every withdrawal shows exactly once. Those that were made are given as logged and in order, and
// no withdrawn entry is also said not to count.
pub spec fn shows_each_once(log: [Entry], withdrawn: [Withdrawn], ignored: [Ignored]) -> Bool {
  (every at, entry in log {
    if entry is :withdraw(_) {
      withdrawn.count(made => made.by == at + 1) + ignored.count(it => it.entry == at + 1) == 1
    }
  })
    and (every made in withdrawn {
      log.get(made.by - 1) is some(:withdraw(it))
        and it.entry == made.entry
        and it.reason == made.reason
    })
    and (every later, made in withdrawn {
      every earlier in 0..later { withdrawn[earlier].by < made.by }
    })
    and every it in ignored { not history.is_withdrawn(withdrawn, it.entry) }
}

// Only a failed reading outlasts its withdrawal, unless that's refused for the sake of unusable
// food.
pub spec fn takes_out_answers(
  rules: Rules,
  log: [Entry],
  withdrawn: [Withdrawn],
  ignored: [Ignored],
) -> Bool {
  every at, entry in log {
    if entry is :withdraw(withdrawal) and log.get(withdrawal.entry - 1) is some(mistaken) {
      history.is_withdrawn(withdrawn, withdrawal.entry)
        or history.is_failed_reading(rules, mistaken)
        or any it in ignored { it.entry == at + 1 and it.why == :food_stays_unusable }
    }
  }
}

// `logged` has the events of the whole log.
pub fn amend(kitchen: Kitchen, log: [Entry], logged: [Logged]) -> Amended {
  proved require is_resolved(kitchen, log, logged), every it in logged { it.event.fits(kitchen) }
  proved require journal.withdraws_earlier_entries(log),
    history.runs_forward(log, history.last_minute(log))
  claim shows_each_once(log, result.withdrawn, result.ignored)
  claim takes_out_answers(kitchen.rules, log, result.withdrawn, result.ignored)
  claim is_resolved(kitchen, history.standing(log, result.withdrawn), result.events)
  claim every it in result.events { it.event.fits(kitchen) }

  // No withdrawal takes back a failed reading, or clears unusable food.
  claim every at, entry in log {
    if history.is_failed_reading(kitchen.rules, entry) {
      not history.is_withdrawn(result.withdrawn, at + 1)
    }
  }

  claim every food: Text {
    if harms.was_lost(kitchen.rules, log, food) {
      history.is_unusable(
        kitchen.rules,
        food,
        history.standing(log, result.withdrawn),
        history.last_minute(log),
      )
    }
  }

  var ledger = Ledger { events: logged, refusals: List<WhyIgnored?>.filled(log.size, none) }
  for at, entry in log {
    // The ledger is right for the log so far, and has lost no failure and no unusable food.
    invariant ledger.is_of(log, logged, at), ledger.has_taken_out_answers(kitchen, log, logged, at)
    invariant keeps_failures(kitchen, logged, ledger.events)
    invariant keeps_food_out(kitchen.rules, log, entries_of(log, ledger.events), at)

    proof next_entry_keeps_food_out(kitchen, log, logged, ledger, at)
    prove ledger.events[at] == logged[at]
    :withdraw(withdrawal) = entry else continue
    refusal = ledger.withdraw(kitchen, log, logged, withdrawal.entry - 1, at)
    ledger.refusals[at] = refusal
  }

  (withdrawn, ignored) = (ledger.withdrawn(log), ledger.ignored())
  proof answers_are_out(kitchen, log, logged, ledger, withdrawn, ignored)
  prove history.standing(log, withdrawn) == entries_of(log, ledger.events)
  proof entries_are_resolved(kitchen, log, logged, ledger.events, log.size)
  Amended { withdrawn, ignored, events: ledger.events }
}

// Withdraws the `mistaken` entry by the one `at`, or else returns why not. Both count from 0.
fn Ledger.withdraw(
  edit self,
  kitchen: Kitchen,
  log: [Entry],
  logged: [Logged],
  mistaken: Size,
  at: Size,
) -> WhyIgnored? {
  proved require is_resolved(kitchen, log, logged), every it in logged { it.event.fits(kitchen) }
  proved require @is_of(log, logged, at), journal.withdraws_earlier_entries(log)
  proved require log.get(at) is some(:withdraw(it)) and it.entry == mistaken + 1
  claim @refusals.size == log.size
    and Ledger { events: @events, refusals: @refusals.with_item_at(at, result) }.is_of(
      log,
      logged,
      at + 1,
    )
  claim if (old self).has_taken_out_answers(kitchen, log, logged, at) {
    @has_taken_out_answers(kitchen, log, logged, at)
  }

  claim @events.get(mistaken)?.event is some(:nothing)
    or is_failed_reading(kitchen, logged[mistaken].event)
    or result == :food_stays_unusable
  claim if keeps_failures(kitchen, logged, old @events) { keeps_failures(kitchen, logged, @events) }
  claim keeps_unusable(
    kitchen.rules,
    entries_of(log, old @events)[..at + 1],
    entries_of(log, @events)[..at + 1],
  )

  if is_failed_reading(kitchen, @events[mistaken].event) { return :failure_stands }
  if @events[mistaken].event is :nothing { return :already_withdrawn }
  var kept = @events
  kept[mistaken].event = :nothing
  if clears_food(kitchen, @events[..at + 1], kept[..at + 1]) { return :food_stays_unusable }
  proof entries_are_resolved(kitchen, log, logged, @events, at + 1)
  proof entries_are_resolved(kitchen, log, logged, kept, at + 1)
  @events = kept
  none
}

fn clears_food(kitchen: Kitchen, events: [Logged], kept: [Logged]) -> Bool {
  proved require every it in events { it.event.fits(kitchen) },
    every it in kept { it.event.fits(kitchen) }
  claim result or every log: List<Entry> {
    every standing: List<Entry> {
      if is_resolved(kitchen, log, events) and is_resolved(kitchen, standing, kept) {
        keeps_unusable(kitchen.rules, log, standing)
      }
    }
  }

  (before, after) = (replay(kitchen, events), replay(kitchen, kept))
  for food: ItemId, _ in kitchen.items {
    invariant every done: ItemId {
      if Int(done) < Int(food) and is_unusable(before, done) { is_unusable(after, done) }
    }

    if before.ruling(food) is not none and after.ruling(food) is none { return true }
  }

  false
}

fn is_failed_reading(kitchen: Kitchen, event: Event) -> Bool {
  event is :reading(id, value, _)
    and kitchen.checks.get(Int(id)) is some(check)
    and check.limits.judge(value) != :pass
}

fn Ledger.withdrawn(self, log: [Entry]) -> List<Withdrawn> {
  claim @lists_made(log, result, log.size)

  var made = List<Withdrawn>()
  for at, entry in log {
    if entry is :withdraw(withdrawal) and @refusals[at] is none {
      made.push(Withdrawn { entry: withdrawal.entry, by: at + 1, reason: withdrawal.reason })
    }
  }

  made
}

fn Ledger.ignored(self) -> List<Ignored> {
  claim @lists_refused(result, @refusals.size)

  var ignored = List<Ignored>()
  for at, refusal in @refusals {
    if refusal is some(why) { ignored.push(Ignored { entry: at + 1, why }) }
  }

  ignored
}
