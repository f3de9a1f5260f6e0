// Why the events that `amend` keeps stand for the entries that aren't withdrawn.
part of withdrawals

proof fn finds_the_failures(kitchen: Kitchen, log: [Entry], logged: [Logged]) {
  require is_resolved(kitchen, log, logged)
  claim every index, entry in log {
    is_failed_reading(kitchen, logged[index].event)
      == history.is_failed_reading(kitchen.rules, entry)
  }
}
