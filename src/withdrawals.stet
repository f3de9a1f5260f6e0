// Decides which withdrawals count, and takes their entries out of the morning.
import ./chain { Rules }
import ./decision { Ignored, Withdrawn }
import ./journal { Entry, Event, Logged, is_resolved }
import ./kitchen { Kitchen }
import ./terms/history

part terms/withdrawals, proofs/withdrawals

pub data Amended {
  events: List<Logged>,  // That of a withdrawn entry is :nothing, so each entry keeps its number.
  withdrawn: List<Withdrawn>,  // In the order of the withdrawals.
  ignored: List<Ignored>,  // The withdrawals that didn't count.
}

// `logged` has the events of the whole log.
pub fn amend(kitchen: Kitchen, log: [Entry], logged: [Logged]) -> Amended {
  proved require is_resolved(kitchen, log, logged), every it in logged { it.event.fits(kitchen) }
  proved require journal.withdraws_earlier_entries(log)
  claim shows_each_once(log, result.withdrawn, result.ignored)
  claim withdraws_all_but_failures(kitchen.rules, log, result.withdrawn)
  claim is_resolved(kitchen, history.standing(log, result.withdrawn), result.events)
  claim every it in result.events { it.event.fits(kitchen) }

  proof finds_the_failures(kitchen, log, logged)
  var events = copy logged, withdrawn = List<Withdrawn>(), ignored = List<Ignored>()
  for at, entry in log {
    invariant are_kept(logged, withdrawn, events)
    invariant shows_each_once(log[..at], withdrawn, ignored)
    invariant every it in ignored {
      it.entry <= at and log.get(it.entry - 1) is some(:withdraw(_))
    }

    // So far, just the passes and actions that were named are withdrawn.
    invariant every index, it in logged {
      history.is_withdrawn(withdrawn, index + 1)
        == (is_named_in(log[..at], index + 1) and not is_failed_reading(kitchen, it.event))
    }

    :withdraw(withdrawal) = entry else continue
    mistaken = withdrawal.entry - 1
    if is_failed_reading(kitchen, logged[mistaken].event) {
      ignored.push(Ignored { entry: at + 1, why: :failure_stands })
    } else if events[mistaken].event is :nothing {
      ignored.push(Ignored { entry: at + 1, why: :already_withdrawn })
    } else {
      events[mistaken].event = :nothing
      withdrawn.push(Withdrawn { entry: withdrawal.entry, by: at + 1, reason: withdrawal.reason })
    }
  }

  Amended { events, withdrawn, ignored }
}

fn is_failed_reading(kitchen: Kitchen, event: Event) -> Bool {
  event is :reading(id, value, _)
    and kitchen.checks.get(Int(id)) is some(check)
    and check.limits.judge(value) != :pass
}
