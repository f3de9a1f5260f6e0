// What the library returns. It refers to everything by the name that the chain gave it.
import json { Json }
import ./checks { Value }
import ./morning { Ignored }

pub data Decision {
  verdict: Verdict,
  dishes: List<Listing>,      // In the menu's order.
  checks: List<CheckResult>,  // In the rules' order.
  unusable_food: List<UnusableFood>,
  ignored: List<Ignored>,
}

pub Decision is Json

pub type Verdict = open_fully | reduced_menu | stay_closed

pub type Availability = available | blocked
pub data Listing { name: Text, status: Availability }

pub type CheckStatus = passed | skipped | failed | awaiting_recheck
pub data CheckResult { name: Text, status: CheckStatus, failed_with: Value? }

// `spoiled_by` is a check, or none if the manager discarded the food.
pub data UnusableFood { ingredient: Text, spoiled_by: Text? }
