// What the rules say about a name. Claims use these, and the code uses the links in a Kitchen.
part of chain

pub spec fn Rules.item_count(self) -> Int { @equipment.size + @stations.size + @ingredients.size }

pub spec fn Rules.is_equipment(self, name: Str) -> Bool {
  any unit in @equipment { unit.name == name }
}

pub spec fn Rules.is_ingredient(self, name: Str) -> Bool {
  any food in @ingredients { food.name == name }
}

pub spec fn Rules.usual_storage(self, name: Str) -> Name? {
  (try @ingredients.first_where(food => food.name == name)).stored_in
}

pub spec fn Rules.max_exposure(self, name: Str) -> TimeLimit? {
  (try @ingredients.first_where(food => food.name == name)).max_exposure
}

pub spec fn Rules.needs_of(self, name: Str) -> [Name] {
  if @equipment.first_where(unit => unit.name == name) is some(unit) { return unit.needs }
  if @stations.first_where(station => station.name == name) is some(station) {
    return station.needs
  }

  []
}

pub spec fn Rules.backups_of(self, name: Str) -> [Name] {
  if @equipment.first_where(unit => unit.name == name) is some(unit) { unit.backups } else { [] }
}

// Whether `choice` may be used where `usual` is asked for.
pub spec fn Rules.approves(self, usual: Str, choice: Str) -> Bool {
  choice == usual or any backup in @backups_of(usual) { backup == choice }
}

// Whether the chain wrote out `spoils_food`, as anything but "never".
pub spec fn Check.says_it_spoils_food(self) -> Bool {
  @spoils_food is some(:on_failure | :outside(_))
}

// Each check that says it spoils food is of something that can be food or keep it.
pub spec fn Rules.can_honor_spoilage(self) -> Bool {
  every check in @checks {
    if check.says_it_spoils_food() {
      check.of is some(name) and (@is_ingredient(name) or @is_equipment(name))
    }
  }
}

internal spec fn Check.limits(self) -> Limits {
  by_default: Spoilage = if @level == :advisory { :never_spoils } else { :on_failure }
  Limits { range: @range, spoilage: @spoils_food else by_default }
}

// Whether the item is `needed`, or needs it by a chain of `depth` links at most. Backups don't
// count.
pub spec fn Rules.relies_on(self, name: Str, needed: Str, depth: Int) -> Bool {
  decreases depth

  name == needed
    or (depth > 0 and any need in @needs_of(name) { @relies_on(need, needed, depth - 1) })
}

// Whether the check judges the food in this unit. Any check judges what's in its own subject.
pub spec fn Rules.covers(self, check: Check, unit: Str?) -> Bool {
  subject = check.of else return false
  name = unit else return false
  depth = @item_count()  // Needs don't go in a circle, so no chain is longer.
  name == subject
    or (check.says_it_spoils_food() and @is_equipment(subject) and @relies_on(name, subject, depth))
}
