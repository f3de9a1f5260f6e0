// The chain's rules, as it writes them. Everything refers to everything else by name.
import json { Json }
import ./checks { Level, Limits, Range, Spoilage }
import ./clock { TimeLimit }

// Names are printed in reports, where a line break could forge a line.
pub type Name = Text where is_name(it), "can't be blank or hold a control character"

fn is_name(text: Str) -> Bool {
  not text.is_blank() and not text.chars.any(c => c < ' ' or c.is_unsafe_to_print())
}

pub data Rules {
  equipment: List<Equipment> = [],
  stations: List<Station> = [],
  ingredients: List<Ingredient> = [],
  dishes: List<Dish>,
  essential: List<Name> = [],  // The restaurant can't open without these.
  checks: List<Check>,
}

pub Rules is Json

// `needs` names equipment, stations or ingredients. `backups` are in order of preference.
pub data Equipment { name: Name, needs: List<Name> = [], backups: List<Name> = [] }
pub data Station { name: Name, needs: List<Name> = [] }
pub data Ingredient { name: Name, stored_in: Name? = none, max_exposure: TimeLimit? = none }
pub data Dish { name: Name, needs: List<Name> }

// Leaving out `spoils_food` isn't the same as writing "on_failure". Any failure still spoils food,
// unless the check is advisory, but only the ingredient that's checked or what's in the unit that's
// checked. Written out, it also covers the food in all the equipment that needs that unit.
pub data Check {
  name: Name,
  of: Name? = none,  // With none, it's a check of the whole restaurant.
  level: Level = :critical,
  range: Range? = none,  // With none, it's a yes-or-no check.
  unit: Name? = none,
  action: Name,  // The corrective action that a failure requires.
  spoils_food: Spoilage? = none,
  good_for: TimeLimit? = none,  // With none, a reading doesn't expire.
}

// The name of something that has a time limit, if anything does.
pub fn Rules.first_timed(self) -> Name? {
  @ingredients.first_where(food => food.max_exposure is not none)?.name
    else @checks.first_where(check => check.good_for is not none)?.name
}

// What the rules say about a name. Claims use these, and the code uses the links in a Kitchen.

pub spec fn Rules.item_count(self) -> Int { @equipment.size + @stations.size + @ingredients.size }

pub spec fn Rules.is_equipment(self, name: Str) -> Bool {
  any unit in @equipment { unit.name == name }
}

pub spec fn Rules.is_ingredient(self, name: Str) -> Bool {
  any food in @ingredients { food.name == name }
}

pub spec fn Rules.usual_storage(self, name: Str) -> Name? {
  (try @ingredients.first_where(food => food.name == name)).stored_in
}

pub spec fn Rules.max_exposure(self, name: Str) -> TimeLimit? {
  (try @ingredients.first_where(food => food.name == name)).max_exposure
}

pub spec fn Rules.needs_of(self, name: Str) -> [Name] {
  if @equipment.first_where(unit => unit.name == name) is some(unit) { return unit.needs }
  if @stations.first_where(station => station.name == name) is some(station) {
    return station.needs
  }

  []
}

pub spec fn Rules.backups_of(self, name: Str) -> [Name] {
  if @equipment.first_where(unit => unit.name == name) is some(unit) { unit.backups } else { [] }
}

// Whether `choice` may be used where `usual` is asked for.
pub spec fn Rules.approves(self, usual: Str, choice: Str) -> Bool {
  choice == usual or any backup in @backups_of(usual) { backup == choice }
}

// Whether the chain wrote out `spoils_food`, as anything but "never".
pub spec fn Check.says_it_spoils_food(self) -> Bool {
  @spoils_food is some(:on_failure | :outside(_))
}

// Each check that says it spoils food is of something that can be food or keep it.
pub spec fn Rules.can_honor_spoilage(self) -> Bool {
  every check in @checks {
    if check.says_it_spoils_food() {
      check.of is some(name) and (@is_ingredient(name) or @is_equipment(name))
    }
  }
}

internal spec fn Check.limits(self) -> Limits {
  by_default: Spoilage = if @level == :advisory { :never_spoils } else { :on_failure }
  Limits { range: @range, spoilage: @spoils_food else by_default }
}

// Whether the item is `needed`, or needs it by a chain of `depth` links at most. Backups don't
// count.
pub spec fn Rules.relies_on(self, name: Str, needed: Str, depth: Int) -> Bool {
  decreases depth

  name == needed
    or (depth > 0 and any need in @needs_of(name) { @relies_on(need, needed, depth - 1) })
}

// Whether the check judges the food in this unit. Any check judges what's in its own subject.
pub spec fn Rules.covers(self, check: Check, unit: Str?) -> Bool {
  subject = check.of else return false
  name = unit else return false
  depth = @item_count()  // Needs don't go in a circle, so no chain is longer.
  name == subject
    or (check.says_it_spoils_food() and @is_equipment(subject) and @relies_on(name, subject, depth))
}
