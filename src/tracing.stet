// Explains a Service: what each fault affects, and which backups the menu relies on.
import ./kitchen { ItemId, Kitchen, Need, are_before }
import ./morning { Morning }
import ./service { Fault, Service, are_met, has_all, is_served_by, is_stored_well }

part terms/tracing

// The needs that nothing in service meets. They're the only links that a fault travels along.
pub data Gaps { of_items: SideTable<ItemId, List<Need>>, of_dishes: List<List<Need>> }

pub data Trace { fault: Fault, stops: List<ItemId>, blocks: List<Route> }

// `path` leads from what the dish needs directly, down to the item that has the fault.
pub data Route { dish: Size, path: List<ItemId> }

fn item_needs(kitchen: Kitchen, morning: Morning, item: ItemId) -> List<Need> {
  proved require morning.fits(kitchen), Int(item) < kitchen.items.size
  claim are_before(result, Int(item))
  claim every chosen: List<Bool> {
    if are_met(result, chosen) {
      are_met(kitchen.items[item].needs, chosen) and is_stored_well(morning, Int(item), chosen)
    }
  }

  var needs = copy kitchen.items[item].needs
  if morning.place(item) is some(unit) { needs.push([unit]) }
  needs
}

fn dish_needs(kitchen: Kitchen, dish: Size) -> List<Need> {
  proved require dish < kitchen.dishes.size
  claim are_before(result, kitchen.items.size)
  claim every chosen: List<Bool> {
    if are_met(result, chosen) { is_served_by(kitchen, dish, chosen) }
  }

  var needs = copy kitchen.dishes[dish].needs
  needs.push([kitchen.restaurant])
  needs
}

fn unmet(take needs: List<Need>, service: Service) -> List<Need> {
  proved require are_before(needs, service.in_service.items.size)
  claim every need in result { (old needs).has(need) }
  claim every chosen: List<Bool> {
    if has_all(chosen, service.in_service.items) and are_met(result, chosen) {
      are_met(old needs, chosen)
    }
  }

  needs.retain(need => not need.any(choice => service.in_service[choice]))
  needs
}

pub fn find_gaps(kitchen: Kitchen, morning: Morning, service: Service) -> Gaps {
  proved require morning.fits(kitchen), service.fits(kitchen)
  claim result.are_all_of(kitchen, morning, service)
  claim result.fits(kitchen)

  var of_items = SideTable<ItemId, List<Need>>.new()
  for id: ItemId, _ in kitchen.items {
    of_items.push(unmet(item_needs(kitchen, morning, id), service))
  }

  of_dishes = List.filled_by(kitchen.dishes.size, dish => unmet(dish_needs(kitchen, dish), service))
  Gaps { of_items, of_dishes }
}

// The items that these dishes wait for, however indirectly, with all of their backups.
pub fn Gaps.items_behind(self, kitchen: Kitchen, dishes: [Size]) -> List<ItemId> {
  proved require @fits(kitchen), every dish in dishes { dish < kitchen.dishes.size }
  claim every item in result { Int(item) < kitchen.items.size }

  var is_behind = List.filled(kitchen.items.size, false), items = List<ItemId>()
  for dish in dishes { mark_choices(edit is_behind, @of_dishes[dish]) }

  // An item only needs earlier ones.
  for index, needs in reverse @of_items.items {
    if not is_behind[index] { continue }
    items.push(ItemId(index))
    mark_choices(edit is_behind, needs)
  }

  items
}

fn mark_choices(edit marks: List<Bool>, needs: [Need]) {
  proved require are_before(needs, marks.size)
  claim marks.size == (old marks).size

  for need in needs {
    for choice in need { marks[Int(choice)] = true }
  }
}

// The items that these available dishes use, however indirectly, with no backup in service to turn
// to.
pub fn items_relied_on(
  kitchen: Kitchen,
  morning: Morning,
  service: Service,
  dishes: [Size],
) -> List<ItemId> {
  proved require morning.fits(kitchen), service.fits(kitchen)
  proved require every dish in dishes { dish < kitchen.dishes.size }
  claim every item in result { Int(item) < kitchen.items.size }

  var is_used = List.filled(kitchen.items.size, false), items = List<ItemId>()
  is_used[Int(kitchen.restaurant)] = true
  for dish in dishes {
    mark_sole_choices(edit is_used, kitchen.dishes[dish].needs, service)
  }

  for index in reverse 0..kitchen.items.size {
    if not is_used[index] { continue }
    id = ItemId(index)
    items.push(id)
    mark_sole_choices(edit is_used, kitchen.items[id].needs, service)
    if morning.place(id) is some(unit) { is_used[Int(unit)] = true }
  }

  items
}

fn mark_sole_choices(edit marks: List<Bool>, needs: [Need], service: Service) {
  proved require are_before(needs, marks.size), marks.size == service.in_service.items.size
  claim marks.size == (old marks).size

  for need in needs {
    if need.filter(choice => service.in_service[choice]) is [only] { marks[Int(only)] = true }
  }
}

pub fn trace_faults(kitchen: Kitchen, morning: Morning, service: Service) -> List<Trace> {
  proved require morning.fits(kitchen), service.fits(kitchen)

  gaps = find_gaps(kitchen, morning, service)
  faults = Set.of(service.faults.items.flat_map(own => own))
  faults.map(fault => follow(kitchen, morning, fault, service, gaps))
}

// How a fault got to an item.
type Reach = unreached | origin | through(ItemId)

fn follow(kitchen: Kitchen, morning: Morning, fault: Fault, service: Service, gaps: Gaps) -> Trace {
  var reach = SideTable<ItemId, Reach>.new(), stops = List<ItemId>()
  for index, unmet_needs in gaps.of_items.items {
    id = ItemId(index)

    // Food that waits for a check is traced through its unit, if that's stopped by the same check.
    inherited = first_reached(unmet_needs, reach)
    starts_here = service.faults[id].has(fault)
      and (inherited == :unreached or was_carried(kitchen, morning, fault, id))
    reach.push(if starts_here { :origin } else { inherited })
    if reach[id] != :unreached { stops.push(id) }
  }

  var blocks = List<Route>()
  for dish, unmet_needs in gaps.of_dishes {
    var path = List<ItemId>(), step = first_reached(unmet_needs, reach)
    while step is :through(item) {
      path.push(item)
      step = reach[item]
    }

    if not path.is_empty() { blocks.push(Route { dish, path }) }
  }

  Trace { fault, stops, blocks }
}

// Whether the food brought the fault along, from a unit that it has left.
fn was_carried(kitchen: Kitchen, morning: Morning, fault: Fault, food: ItemId) -> Bool {
  fault is :check(check) and morning.has_left_while_overdue(kitchen, food, check)
}

fn first_reached(needs: [Need], reach: SideTable<ItemId, Reach>) -> Reach {
  for need in needs {
    for choice in need {
      if reach[choice] != :unreached { return :through(choice) }
    }
  }

  :unreached
}

// Returns each unit that's out, with the backup that the available dishes use in its place.
pub fn backups_in_use(
  kitchen: Kitchen,
  morning: Morning,
  service: Service,
) -> List<(ItemId, ItemId)> {
  proved require morning.fits(kitchen), service.fits(kitchen)

  var pending = List<Need>()
  for dish, is_available in service.is_available {
    if is_available { pending.append(dish_needs(kitchen, dish)) }
  }

  var used = Set<ItemId>(), backups = Set<(ItemId, ItemId)>()
  while pending.pop() is some(need) {
    chosen = need.first_where(choice => service.in_service[choice])
      else panic("whatever is in service has its needs met")
    if chosen != need[0] { backups.add((need[0], chosen)) }
    if used.has(chosen) { continue }
    used.add(chosen)
    pending.append(item_needs(kitchen, morning, chosen))
  }

  backups.keys().sorted()
}
