// Turns a restaurant's morning checks into a decision to open fully, open with a reduced menu or
// stay closed. This is all of the library that another project can use.
pub module

import ./src/chain
import ./src/checks
import ./src/clock
import ./src/decision
import ./src/journal
import ./src/kitchen
import ./src/opening

// `now` is the time of the decision.
pub fn decide(rules: Rules, log: [Entry], now: Time? = none) -> Decision
    fails LogError | RulesError {
  // So all that's proved of `opening.decide` holds here too.
  claim same as opening.decide

  opening.decide(rules, log, now)
}

// The chain's rules.
pub type Rules = chain.Rules
pub type Equipment = chain.Equipment
pub type Station = chain.Station
pub type Ingredient = chain.Ingredient
pub type Dish = chain.Dish
pub type Check = chain.Check
pub type Name = chain.Name
pub type Level = checks.Level
pub type Number = checks.Number
pub type Range = checks.Range
pub type Spoilage = checks.Spoilage
pub type TimeLimit = clock.TimeLimit

// The morning's log.
pub type Entry = journal.Entry
pub type Reading = journal.Reading
pub type Action = journal.Action
pub type Discard = journal.Discard
pub type Placement = journal.Placement
pub type Withdrawal = journal.Withdrawal
pub type Explanation = journal.Explanation
pub type Value = checks.Value
pub type Time = clock.Time
pub type Minute = clock.Minute

// The decision.
pub type Decision = decision.Decision
pub type Verdict = decision.Verdict
pub type Exposure = decision.Exposure
pub type Listing = decision.Listing
pub type Availability = decision.Availability
pub type Reason = decision.Reason
pub type Cause = decision.Cause
pub type Fix = decision.Fix
pub type Step = decision.Step
pub type Measure = decision.Measure
pub type CheckResult = decision.CheckResult
pub type CheckStatus = decision.CheckStatus
pub type UnusableFood = decision.UnusableFood
pub type Impact = decision.Impact
pub type Backup = decision.Backup
pub type Withdrawn = decision.Withdrawn
pub type Ignored = decision.Ignored
pub type WhyIgnored = decision.WhyIgnored

// Input that makes no sense.
pub type RulesError = kitchen.RulesError
pub type LogError = journal.LogError
pub type Mistake = journal.Mistake
