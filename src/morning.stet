// Replays the morning's events, to find where each check stands and which food is usable.
import ./checks { Status, Value }
import ./journal { Event }
import ./kitchen { CheckId, ItemId, Kitchen }

// Why food is unusable.
pub type Ruling = discarded | spoiled(CheckId)

// All that the restaurant has of one ingredient.
pub data Stock { place: ItemId?, earlier_places: List<ItemId> = [], ruling: Ruling? = none }

pub type Morning {
  pub readonly statuses: SideTable<CheckId, Status>,
  pub readonly stocks: SideTable<ItemId, Stock?>,  // Only ingredients have one.
}

pub fn Morning.start(kitchen: Kitchen) -> Morning {
  Morning {
    statuses: SideTable<CheckId, Status>.filled(kitchen.checks, :skipped),
    stocks: SideTable<ItemId, Stock?>.filled_by(kitchen.items, item => {
      if item.kind == :ingredient { Stock { place: item.storage.first() } } else { none }
    }),
  }
}

pub fn replay(kitchen: Kitchen, events: [Event]) -> Morning {
  var morning = Morning.start(kitchen)
  for event in events { morning.record(kitchen, event) }
  morning
}

pub fn Morning.ruling(self, item: ItemId) -> Ruling? { (try @stocks[item]).ruling }
pub fn Morning.place(self, item: ItemId) -> ItemId? { (try @stocks[item]).place }

// A check that says this unit spoils any food that's put into it.
pub fn Morning.spoiling_check(self, kitchen: Kitchen, place: ItemId?) -> CheckId? {
  for id: CheckId, check in kitchen.checks {
    if check.subject == place and @statuses[id].is_spoiling() { return id }
  }

  none
}

pub fn Morning.record(edit self, kitchen: Kitchen, event: Event) {
  match event {
    :reading(check, value, is_recheck) => @take_reading(kitchen, check, value, is_recheck)
    :action(check, did) => if did == kitchen.checks[check].action {
      @statuses[check] = @statuses[check].after_required_action()
    }
    :discard(ingredient) => @stock(ingredient).rule_unusable(:discarded)
    :replace(ingredient, place) => {
      @stocks[ingredient] = Stock { place: none }
      @put(kitchen, ingredient, place)
      @forget_passes(kitchen, ingredient)
    }
    :move(ingredient, place) => @put(kitchen, ingredient, place)
  }
}

fn Morning.stock(self, ingredient: ItemId) -> edit Stock {
  @stocks[ingredient] else panic("an event only names an ingredient as its food")
}

fn Stock.rule_unusable(edit self, ruling: Ruling) {
  if @ruling is none { @ruling = ruling }
}

fn Morning.take_reading(
  edit self,
  kitchen: Kitchen,
  check: CheckId,
  value: Value,
  is_recheck: Bool,
) {
  subject = kitchen.checks[check].subject
  outcome = kitchen.checks[check].limits.judge(value)
  is_first = @statuses[check] == :skipped
  @statuses[check] = @statuses[check].after_reading(value, outcome, is_recheck)
  if outcome != :spoiling_failure { return }

  for index, edit slot in @stocks.items {
    edit stock = slot else continue

    // A first reading speaks for the whole night, so moving food out ahead of it saves nothing.
    was_there = stock.place == subject or (is_first and stock.earlier_places.has(subject))
    if index == Int(subject) or was_there { stock.rule_unusable(:spoiled(check)) }
  }
}

fn Morning.put(edit self, kitchen: Kitchen, ingredient: ItemId, place: ItemId?) {
  spoiling = @spoiling_check(kitchen, place)
  edit stock = @stock(ingredient)
  if stock.place is some(earlier) { stock.earlier_places.push_unique(earlier) }
  stock.place = place
  if spoiling is some(check) { stock.rule_unusable(:spoiled(check)) }
}

// What was checked of the old stock says nothing about the new.
fn Morning.forget_passes(edit self, kitchen: Kitchen, ingredient: ItemId) {
  for id: CheckId, check in kitchen.checks {
    if check.subject == ingredient and @statuses[id] == :passed { @statuses[id] = :skipped }
  }
}
