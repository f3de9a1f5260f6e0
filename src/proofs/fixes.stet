// Why no job takes anything out of service.
part of fixes

spec fn is_clear(kitchen: Kitchen, morning: Morning, check: CheckId) -> Bool {
  not is_stopping(kitchen, morning, check)
}

spec fn is_no_worse_failure(was: Status, now: Status) -> Bool {
  (was, now) is (:failed(_, _), :failed(_, _))
      | (:failed(_, _) | :corrected(_, _), :corrected(_, _))
    and now.is_spoiling() == was.is_spoiling()
    and now.read_at() == was.read_at()
    and (was.is_exposing() or not now.is_exposing())
}

spec fn checks_are_no_worse(kitchen: Kitchen, before: Morning, after: Morning) -> Bool {
  after.now == before.now and every check: CheckId {
    (was, now) = (status_of(before, check), status_of(after, check))
    now == was
      or is_no_worse_failure(was, now)
      or now == :passed(after.now)
      or (now == :skipped and is_clear(kitchen, after, check))
  }
}

spec fn is_untouched(before: Morning, after: Morning, item: Int) -> Bool {
  after.stocks.items.get(item) == before.stocks.items.get(item)
}

spec fn is_fresh(morning: Morning, item: ItemId, place: ItemId?) -> Bool {
  morning.stocks.items.get(Int(item)) is some(some(stock))
    and stock.place == place
    and stock.departures.is_empty()
    and stock.ruling is none
}

spec fn stock_is_no_worse(before: Morning, after: Morning, item: ItemId) -> Bool {
  is_untouched(before, after, Int(item)) or is_fresh(after, item, place_of(before, item))
}

// That goes for all food, apart from what the job takes out of its unit.
spec fn stocks_are_no_worse(before: Morning, job: Job, after: Morning) -> Bool {
  every item: ItemId {
    stock_is_no_worse(before, after, item)
      or any relocation in job.relocations { relocation.takes(before, item) }
  }
}

proof fn loses_nothing(
  kitchen: Kitchen,
  before: Morning,
  was: Service,
  after: Morning,
  now: Service,
) {
  require was.is_of(kitchen, before),
    now.is_of(kitchen, after),
    checks_are_no_worse(kitchen, before, after)
  require every index, is_in_service in was.in_service.items {
    not is_in_service or stock_is_no_worse(before, after, ItemId(index))
  }

  claim has_all(now.is_available, was.is_available)

  ready_items_are_in_service(
    kitchen, after, now.in_service.items, was.in_service.items, kitchen.items.size,
  )
}

proof fn fewer_are_blocked(earlier: [Bool], menu: [Bool], restored: Size) {
  require has_all(menu, earlier), restored < menu.size, menu[restored], not earlier[restored]
  claim menu.count(is_available => not is_available)
    < earlier.count(is_available => not is_available)
}
