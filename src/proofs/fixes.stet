// Why no job takes anything out of service.
part of fixes

proof fn loses_nothing(
  kitchen: Kitchen,
  before: Morning,
  was: Service,
  after: Morning,
  now: Service,
) {
  require was.is_of(kitchen, before),
    now.is_of(kitchen, after),
    checks_are_no_worse(kitchen, before, after)
  require every index, is_in_service in was.in_service.items {
    not is_in_service or stock_is_no_worse(before, after, ItemId(index))
  }

  claim has_all(now.is_available, was.is_available)

  ready_items_are_in_service(
    kitchen, after, now.in_service.items, was.in_service.items, kitchen.items.size,
  )
}

proof fn fewer_are_blocked(earlier: [Bool], menu: [Bool], restored: Size) {
  require has_all(menu, earlier), restored < menu.size, menu[restored], not earlier[restored]
  claim menu.count(is_available => not is_available)
    < earlier.count(is_available => not is_available)
}
