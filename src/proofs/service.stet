// Why following a kitchen's links gives the same menu as following the chain's names.
part of service

proof fn stops_by_name(kitchen: Kitchen, morning: Morning, log: [Entry], item: ItemId) {
  require morning.agrees_with(kitchen, log), item <= kitchen.restaurant
  claim readiness.clears_checks(kitchen.rules, log, morning.now, kitchen.name_of(item))
    == not any check in 0..kitchen.checks.size { is_stopped_by(kitchen, morning, check, Int(item)) }
}

proof fn faults_by_name(kitchen: Kitchen, morning: Morning, log: [Entry], item: ItemId, name: Str) {
  require morning.agrees_with(kitchen, log), kitchen.name_of(item) == name
  claim readiness.is_sound(kitchen.rules, log, morning.now, name)
    == not has_fault(kitchen, morning, Int(item))

  stops_by_name(kitchen, morning, log, item)
  if kitchen.rules.is_ingredient(name) {
    prove every index, check in kitchen.rules.checks {
      waits_for(kitchen, morning, item, CheckId(index))
        == (check.level == :critical
          and history.overdue_since(check, log, morning.now) is not none
          and (kitchen.rules.covers(check, history.place(kitchen.rules, name, log))
            or history.has_left_while_overdue(kitchen.rules, check, name, log, morning.now)))
    } by {
      covers_the_same(kitchen, CheckId(index), item, name, morning, log)
    }
  }
}

spec fn agrees_below(
  kitchen: Kitchen,
  log: [Entry],
  now: Int,
  in_service: [Bool],
  end: Int,
  depth: Int,
) -> Bool {
  every index, item in kitchen.items {
    index >= end
      or in_service.get(index) == readiness.works(kitchen.rules, log, now, item.name, depth)
  }
}

proof fn need_by_name(
  kitchen: Kitchen,
  log: [Entry],
  now: Int,
  in_service: [Bool],
  need: [ItemId],
  name: Str,
  end: Int,
  depth: Int,
) {
  require kitchen.links(need, name), agrees_below(kitchen, log, now, in_service, end, depth)
  require every choice in need { Int(choice) < end }
  claim (any choice in need { in_service.get(Int(choice)) == true })
    == (readiness.works(kitchen.rules, log, now, name, depth)
      or any backup in kitchen.rules.backups_of(name) {
        readiness.works(kitchen.rules, log, now, backup, depth)
      })

  prove in_service.get(Int(need[0])) == readiness.works(kitchen.rules, log, now, name, depth)
}

proof fn needs_by_name(
  kitchen: Kitchen,
  log: [Entry],
  now: Int,
  in_service: [Bool],
  needs: [Need],
  names: [Name],
  end: Int,
  depth: Int,
) {
  require needs.size == names.size, every at, need in needs { kitchen.links(need, names[at]) }
  require agrees_below(kitchen, log, now, in_service, end, depth)
  require every need in needs {
    every choice in need { Int(choice) < end }
  }

  claim are_met(needs, in_service) == readiness.are_met(kitchen.rules, log, now, names, depth)

  prove every at, name in names {
    (any choice in needs[at] { in_service.get(Int(choice)) == true })
      == (readiness.works(kitchen.rules, log, now, name, depth)
        or any backup in kitchen.rules.backups_of(name) {
          readiness.works(kitchen.rules, log, now, backup, depth)
        })
  } by {
    need_by_name(kitchen, log, now, in_service, needs[at], name, end, depth)
  }
}

// An item only needs earlier ones, so a chain from it is no longer than its position allows.
proof fn works_by_name(
  kitchen: Kitchen,
  morning: Morning,
  log: [Entry],
  in_service: [Bool],
  index: Size,
  depth: Int,
) {
  require morning.agrees_with(kitchen, log), is_settled(kitchen, morning, in_service)
  require index < Int(kitchen.restaurant), index < depth
  decreases index
  claim in_service[index]
    == readiness.works(kitchen.rules, log, morning.now, kitchen.items[index].name, depth)

  item = kitchen.items[index]
  prove every earlier in 0..index {
    in_service[earlier]
      == readiness.works(kitchen.rules, log, morning.now, kitchen.items[earlier].name, depth - 1)
  } by {
    works_by_name(kitchen, morning, log, in_service, earlier, depth - 1)
  }

  faults_by_name(kitchen, morning, log, ItemId(index), item.name)
  needs_by_name(
    kitchen,
    log,
    morning.now,
    in_service,
    item.needs,
    kitchen.rules.needs_of(item.name),
    index,
    depth - 1,
  )
}

proof fn serves_by_name(
  kitchen: Kitchen,
  morning: Morning,
  log: [Entry],
  in_service: [Bool],
  dish: Size,
) {
  require morning.agrees_with(kitchen, log),
    is_settled(kitchen, morning, in_service),
    dish < kitchen.dishes.size
  claim readiness.can_serve(kitchen.rules, log, morning.now, kitchen.rules.dishes[dish])
    == (in_service[Int(kitchen.restaurant)] and are_met(kitchen.dishes[dish].needs, in_service))

  count = Int(kitchen.restaurant)
  prove every index in 0..count {
    in_service[index]
      == readiness.works(kitchen.rules, log, morning.now, kitchen.items[index].name, count)
  } by {
    works_by_name(kitchen, morning, log, in_service, index, count)
  }

  needs_by_name(
    kitchen,
    log,
    morning.now,
    in_service,
    kitchen.items[count].needs,
    kitchen.rules.essential,
    count,
    count,
  )
  needs_by_name(
    kitchen,
    log,
    morning.now,
    in_service,
    kitchen.dishes[dish].needs,
    kitchen.rules.dishes[dish].needs,
    count,
    count,
  )
}

// If each of some items is ready as long as the others are, then they're all in service.
pub proof fn ready_items_are_in_service(
  kitchen: Kitchen,
  morning: Morning,
  in_service: [Bool],
  chosen: [Bool],
  end: Size,
) {
  require is_settled(kitchen, morning, in_service),
    end <= chosen.size,
    chosen.size == in_service.size
  require every index, is_chosen in chosen {
    not is_chosen or is_ready(kitchen, morning, index, chosen)
  }

  claim every index in 0..end { in_service[index] or not chosen[index] }

  if end > 0 {
    ready_items_are_in_service(kitchen, morning, in_service, chosen, end - 1)
  }
}

pub proof fn fault_has_a_cause(kitchen: Kitchen, morning: Morning, item: ItemId) {
  claim has_fault(kitchen, morning, Int(item))
    == (is_unusable(morning, item)
      or any check in 0..kitchen.checks.size { holds_back(kitchen, morning, CheckId(check), item) })
}
