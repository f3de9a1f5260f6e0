// The terms that the claims on `find_gaps` are written in.
part of tracing

// No gap is missing: if more items come into service and fill these, nothing else is lacking.
pub spec fn Gaps.are_all_of(self, kitchen: Kitchen, morning: Morning, service: Service) -> Bool {
  @of_items.items.size == kitchen.items.size
    and @of_dishes.size == kitchen.dishes.size
    and (every index, gaps in @of_items.items {
      are_item_gaps(gaps, kitchen, morning, service, index)
    })
    and every dish, gaps in @of_dishes { are_dish_gaps(gaps, kitchen, service, dish) }
}

spec fn are_item_gaps(
  gaps: [Need],
  kitchen: Kitchen,
  morning: Morning,
  service: Service,
  index: Int,
) -> Bool {
  kitchen.items.get(index) is some(item) and every chosen: List<Bool> {
    if has_all(chosen, service.in_service.items) and are_met(gaps, chosen) {
      are_met(item.needs, chosen) and is_stored_well(morning, index, chosen)
    }
  }
}

spec fn are_dish_gaps(gaps: [Need], kitchen: Kitchen, service: Service, dish: Int) -> Bool {
  every chosen: List<Bool> {
    if has_all(chosen, service.in_service.items) and are_met(gaps, chosen) {
      is_served_by(kitchen, dish, chosen)
    }
  }
}

pub spec fn Gaps.fits(self, kitchen: Kitchen) -> Bool {
  @of_items.items.size == kitchen.items.size
    and @of_dishes.size == kitchen.dishes.size
    and (every index, needs in @of_items.items { are_before(needs, index) })
    and every needs in @of_dishes { are_before(needs, kitchen.items.size) }
}
