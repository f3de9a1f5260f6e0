// Why the events that `amend` keeps stand for the entries that aren't withdrawn.
part of withdrawals

// The events are the log's, apart from those of the withdrawn entries, which are :nothing.
spec fn are_kept(logged: [Logged], withdrawn: [Withdrawn], kept: [Logged]) -> Bool {
  kept.size == logged.size and every index, it in kept {
    it.at == logged[index].at
      and it.event
        == if history.is_withdrawn(withdrawn, index + 1) { :nothing } else { logged[index].event }
  }
}

proof fn finds_the_failures(kitchen: Kitchen, log: [Entry], logged: [Logged]) {
  require is_resolved(kitchen, log, logged)
  claim every index, entry in log {
    is_failed_reading(kitchen, logged[index].event)
      == history.is_failed_reading(kitchen.rules, entry)
  }
}
