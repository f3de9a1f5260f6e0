// What the library returns. It refers to everything by the name that the chain gave it.
import json { Json }
import ./checks { Value }
import ./clock { Time, TimeLimit }
import ./journal { Action, Placement }

pub data Decision {
  verdict: Verdict,
  as_of: Time? = none,               // The time of the decision, if one was given.
  exposure: List<Exposure>? = none,  // In the rules' order. It comes with `as_of`.
  dishes: List<Listing>,             // In the menu's order.
  fixes: List<Fix>,                  // In the order to do them.
  checks: List<CheckResult>,         // In the rules' order.
  unusable_food: List<UnusableFood>,
  impacts: List<Impact>,
  backups: List<Backup>,            // The available dishes rely on these.
  withdrawn: List<Withdrawn> = [],  // In the order of the withdrawals.
  ignored: List<Ignored>,
}

pub Decision is Json { omits_defaults = true }

pub type Verdict = open_fully | reduced_menu | stay_closed

// Food on the clock, in minutes. If it's being exposed, `until` is its last usable time, unless
// that's after 23:59.
pub data Exposure { ingredient: Text, used: Int, left: Int, until: Time? }

pub type Availability = available | blocked

// A blocked dish has at least one reason, and an available one has none.
pub data Listing { name: Text, status: Availability, reasons: List<Reason> }

// A check that didn't pass, or an ingredient that was ruled unusable.
pub type Cause = check(Text) | unusable_food(Text)

// `path` leads from what the dish needs directly, down to where the cause is.
pub data Reason { cause: Cause, path: List<Text> }

pub type CheckStatus = passed | skipped | failed | awaiting_recheck | expired

// Only an expired check has `passed_at` and `good_for`.
pub data CheckResult {
  name: Text,
  status: CheckStatus,
  failed_with: Value?,
  passed_at: Time? = none,
  good_for: TimeLimit? = none,
}

// `spoiled_by` is a check, or none if the manager discarded the food.
pub data UnusableFood { ingredient: Text, spoiled_by: Text? }

// What one cause takes out of service, and the dishes that it helps to block.
pub data Impact { cause: Cause, stops: List<Text>, blocks: List<Text> }

pub data Backup { use: Text, in_place_of: Text }

// `restores` and `verdict` hold once the earlier fixes are done too, if each reading passes.
pub data Fix { steps: List<Step>, restores: List<Text>, verdict: Verdict }

// Something to do, and then to log as the entry of the same name.
pub type Step =
  | reading(Measure)
  | action(Action)
  | recheck(Measure)
  | replace(Placement)
  | move(Placement)

pub Step is Json { tag = :member("type") }

pub data Measure { check: Text }

// `by` is the withdrawal. Entries are numbered from 1.
pub data Withdrawn { entry: Int, by: Int, reason: Text }

// An entry that didn't count, which the manager may believe did. Entries are numbered from 1.
pub data Ignored { entry: Int, why: WhyIgnored }
pub Ignored is Json

pub type WhyIgnored =
  | no_action_yet
  | no_first_reading
  | wrong_action
  | nothing_to_correct
  | already_withdrawn
  | failure_stands
  | food_stays_unusable  // It's never given, but older decisions that have it can still be read.
