// Which entries are withdrawn, and how a decision has to show each withdrawal.
part of withdrawals

// Every withdrawal shows exactly once. Those that were made are given as logged and in order, and
// no withdrawn entry is also said not to count.
pub spec fn shows_each_once(log: [Entry], withdrawn: [Withdrawn], ignored: [Ignored]) -> Bool {
  (every at, entry in log {
    if entry is :withdraw(_) {
      withdrawn.count(made => made.by == at + 1) + ignored.count(it => it.entry == at + 1) == 1
    }
  })
    and (every made in withdrawn {
      log.get(made.by - 1) is some(:withdraw(it))
        and it.entry == made.entry
        and it.reason == made.reason
    })
    and (every later, made in withdrawn {
      every earlier in 0..later { withdrawn[earlier].by < made.by }
    })
    and every it in ignored { not history.is_withdrawn(withdrawn, it.entry) }
}

spec fn is_named_in(log: [Entry], number: Int) -> Bool {
  any entry in log { entry is :withdraw(it) and it.entry == number }
}

// An entry is withdrawn exactly when a withdrawal names it and it isn't a failed reading, so no
// withdrawal has a say in whether another entry stands.
pub spec fn withdraws_all_but_failures(rules: Rules, log: [Entry], withdrawn: [Withdrawn]) -> Bool {
  every at, entry in log {
    history.is_withdrawn(withdrawn, at + 1)
      == (is_named_in(log, at + 1) and not history.is_failed_reading(rules, entry))
  }
}

// The events are the log's, apart from those of the withdrawn entries, which are :nothing.
spec fn are_kept(logged: [Logged], withdrawn: [Withdrawn], kept: [Logged]) -> Bool {
  kept.size == logged.size and every index, it in kept {
    it.at == logged[index].at
      and it.event
        == if history.is_withdrawn(withdrawn, index + 1) { :nothing } else { logged[index].event }
  }
}
