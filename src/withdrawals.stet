// Decides which withdrawals count, and takes their entries out of the morning.
import ./journal { Entry, Event, Logged }
import ./kitchen { CheckId, ItemId, Kitchen }
import ./morning { Ignored, WhyIgnored, replay }

// `by` is the withdrawal. Entries are numbered from 1.
pub data Withdrawn { entry: Int, by: Int, reason: Text }

pub data Amended {
  events: List<Logged>,  // That of a withdrawn entry is :nothing, so each entry keeps its number.
  withdrawn: List<Withdrawn>,  // In the order of the withdrawals.
  ignored: List<Ignored>,  // The withdrawals that didn't count.
}

// Both lists have a place for each entry. Only a withdrawal that didn't count has a refusal.
type Ledger { events: List<Logged>, refusals: List<WhyIgnored?> }

// What a check needs next, to recover from a failure.
type Owed = action | recheck | nothing

// `logged` has the events of the whole log.
pub fn amend(kitchen: Kitchen, log: [Entry], logged: [Logged]) -> Amended {
  var ledger = Ledger { events: logged, refusals: List<WhyIgnored?>.filled(log.size, none) }
  for at, entry in log {
    :withdraw(withdrawal) = entry else continue
    refusal = ledger.withdraw(kitchen, log, logged, withdrawal.entry - 1, at)
    ledger.refusals[at] = refusal
  }

  Amended { withdrawn: ledger.withdrawn(log), ignored: ledger.ignored(), events: ledger.events }
}

// Withdraws the `mistaken` entry by the one `at`, or else returns why not. Both count from 0.
fn Ledger.withdraw(
  edit self,
  kitchen: Kitchen,
  log: [Entry],
  logged: [Logged],
  mistaken: Size,
  at: Size,
) -> WhyIgnored? {
  (:reading(check, _, _) | :action(check, _)) =
    @events[mistaken].event else return :already_withdrawn
  var kept = @events
  kept[mistaken].event = :nothing
  lost = lost_failure(kitchen, check, logged, kept, at)
  is_failure = is_failed_reading(kitchen, logged[mistaken].event, check)

  // A failure that was withdrawn earlier stands again, if it's the mistaken entry that answered it.
  if lost is some(failure) and not is_failure { kept[failure] = logged[failure] }
  if clears_food(kitchen, @events[..at + 1], kept[..at + 1]) { return :food_stays_unusable }
  if lost is some(failure) {
    if is_failure { return :failure_stands }
    @refuse_withdrawals_of(failure, log[..at])
  }

  @events = kept
  none
}

fn clears_food(kitchen: Kitchen, events: [Logged], kept: [Logged]) -> Bool {
  (before, after) = (replay(kitchen, events), replay(kitchen, kept))
  for food: ItemId, _ in kitchen.items {
    if before.ruling(food) is not none and after.ruling(food) is none { return true }
  }

  false
}

fn Ledger.refuse_withdrawals_of(edit self, failure: Size, log: [Entry]) {
  for at, entry in log {
    if entry is :withdraw(withdrawal) and withdrawal.entry == failure + 1 {
      @refusals[at] = :failure_stands
    }
  }
}

// The check's latest failed reading before `end`, if what's `kept` owes less than that one does.
fn lost_failure(
  kitchen: Kitchen,
  check: CheckId,
  logged: [Logged],
  kept: [Logged],
  end: Size,
) -> Size? {
  var owed_as_kept = Owed.nothing, owed_for_latest = Owed.nothing, latest: Size? = none
  for at in 0..end {
    owed_as_kept = owed_as_kept.after(kitchen, kept[at].event, check)
    owed_for_latest = owed_for_latest.after(kitchen, kept[at].event, check)
    if is_failed_reading(kitchen, logged[at].event, check) {
      owed_for_latest = :action
      latest = at
    }
  }

  if owed_as_kept == owed_for_latest { none } else { latest }
}

fn Owed.after(self, kitchen: Kitchen, event: Event, check: CheckId) -> Owed {
  if is_failed_reading(kitchen, event, check) { return :action }
  match event {
    :action(id, did) if self == :action and id == check and did == kitchen.checks[id].action =>
      :recheck
    :reading(id, _, _) if self == :recheck and id == check => :nothing
    else => self
  }
}

fn is_failed_reading(kitchen: Kitchen, event: Event, check: CheckId) -> Bool {
  event is :reading(id, value, _)
    and id == check
    and kitchen.checks[id].limits.judge(value) != :pass
}

fn Ledger.withdrawn(self, log: [Entry]) -> List<Withdrawn> {
  var made = List<Withdrawn>()
  for at, entry in log {
    if entry is :withdraw(withdrawal) and @refusals[at] is none {
      made.push(Withdrawn { entry: withdrawal.entry, by: at + 1, reason: withdrawal.reason })
    }
  }

  made
}

fn Ledger.ignored(self) -> List<Ignored> {
  var ignored = List<Ignored>()
  for at, refusal in @refusals {
    if refusal is some(why) { ignored.push(Ignored { entry: at + 1, why }) }
  }

  ignored
}
