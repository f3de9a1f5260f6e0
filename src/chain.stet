// The chain's rules, as it writes them. Everything refers to everything else by name.
import json { Json }
import ./checks { Level, Limits, Range, Spoilage }
import ./clock { TimeLimit }

part terms/chain

// Names are printed in reports, where a line break could forge a line.
pub type Name = Text where is_name(it), "can't be blank or hold a control character"

fn is_name(text: Str) -> Bool {
  not text.is_blank() and not text.chars.any(c => c < ' ' or c.is_unsafe_to_print())
}

pub data Rules {
  equipment: List<Equipment> = [],
  stations: List<Station> = [],
  ingredients: List<Ingredient> = [],
  dishes: List<Dish>,
  essential: List<Name> = [],  // The restaurant can't open without these.
  checks: List<Check>,
}

pub Rules is Json

// `needs` names equipment, stations or ingredients. `backups` are in order of preference.
pub data Equipment { name: Name, needs: List<Name> = [], backups: List<Name> = [] }
pub data Station { name: Name, needs: List<Name> = [] }
pub data Ingredient { name: Name, stored_in: Name? = none, max_exposure: TimeLimit? = none }
pub data Dish { name: Name, needs: List<Name> }

// Leaving out `spoils_food` isn't the same as writing "on_failure". Any failure still spoils food,
// unless the check is advisory, but only the ingredient that's checked or what's in the unit that's
// checked. Written out, it also covers the food in all the equipment that needs that unit.
pub data Check {
  name: Name,
  of: Name? = none,  // With none, it's a check of the whole restaurant.
  level: Level = :critical,
  range: Range? = none,  // With none, it's a yes-or-no check.
  unit: Name? = none,
  action: Name,  // The corrective action that a failure requires.
  spoils_food: Spoilage? = none,
  good_for: TimeLimit? = none,  // With none, a reading doesn't expire.
}

// The name of something that has a time limit, if anything does.
pub fn Rules.first_timed(self) -> Name? {
  @ingredients.first_where(food => food.max_exposure is not none)?.name
    else @checks.first_where(check => check.good_for is not none)?.name
}
