# Ready to Open

Ready to Open tells a restaurant's manager whether the restaurant can open this morning. A warm refrigerator may stop three dishes, while a broken hand sink stops everything, and the program works out which is which.

It reads two files. The chain's *rules* say what each dish needs, which equipment may stand in for other equipment, and what has to be checked. The morning's *log* says what the manager measured and did. The program answers that the restaurant can open fully, can open with a reduced menu or has to stay closed. It also says why each missing dish is blocked, and which fixes bring the most dishes back. It's a library written in Stet, with a small command that drives it.

## Running it
In this folder, build the command, and give it the [example rules](examples/rules.json) and an [example log](examples/morning.json):

    stet build
    tmp/main examples/rules.json examples/morning.json

On that morning the walk-in refrigerator read 48.5 °F, which spoiled the food in it, and the fryer was cold. The report begins like this:

    OPEN WITH A REDUCED MENU: 3 of 6 dishes available

    Available
      Burger
      Fries
      Soda

    Backups to use
      spare fryer, in place of fryer

    Blocked
      Chicken sandwich
        chicken > walk-in: "walk-in temperature" hasn't passed
        chicken: the stock of chicken is unusable
      Chicken salad
        chicken > walk-in: "walk-in temperature" hasn't passed
        chicken: the stock of chicken is unusable
        lettuce: the stock of lettuce is unusable
      Side salad
        lettuce > walk-in: "walk-in temperature" hasn't passed
        lettuce: the stock of lettuce is unusable

    Fixes, best first
      1. Restores 3 dishes: Chicken sandwich, Chicken salad, Side salad
         - replace chicken with fresh stock in reach-in
         - check "chicken is in date", which must be yes
         - replace lettuce with fresh stock in reach-in
         Then: OPEN FULLY

[The rest of it](examples/report.txt) lists the checks that didn't pass, the unusable food, what each failure affects, and the entries that didn't count. After making a fix, the manager adds its steps to the log and runs the command again.

The option `--json` prints the decision as JSON, and `--now 08:01` gives the time of the decision, which rules with [time limits](#the-clock) need. The exit code is 0 to open fully, 3 for a reduced menu, 4 to stay closed, 2 for bad input and 1 if the report couldn't be written.

## What's proved and what's only tested
What's *proved* has been checked by Stet's prover for all rules and logs that get a decision. What's only *tested* has been tried on examples, and most of it also on thousands of random mornings, against a separate, plain model of the rules. In short, the verdict and the menu are proved, and the explanations and most of the advice are only tested.

- **The menu.** It's proved that every dish is listed exactly once. A dish is offered exactly when the restaurant, its essentials and all that the dish needs are in service, or have an approved backup that is. The restaurant opens fully exactly when every dish is offered, and stays closed exactly when none is. A log of just passing readings, of every check, opens fully unless a critical one has expired, and waiting never brings a blocked dish back. The reasons for a blocked dish, what each failure affects and which backups to use are only tested.
- **Checks.** It's proved that each check is reported as passed, expired, skipped, failed or awaiting its recheck just as the log says. Nothing is in service while a critical check of it is skipped or expired. Nor is it after a critical or standard check fails, until the log has the corrective action and then a passing recheck. The failed values and times of passes in the decision, and the list of entries that didn't count, are only tested.
- **Food.** It's proved that food is listed as unusable exactly when it was discarded, spoiled or exposed for too long, and hasn't been replaced. No dish that names it as an ingredient is offered, whatever is repaired, moved or withdrawn. The same goes for food that was in a unit while a critical check covering that unit was skipped or too old, until a new reading counts or the food is replaced. The minutes that food has used and has left, and its last usable time, are proved too. Which check gets the blame for spoiled food, and the order of the food on the clock, are only tested.
- **Withdrawing a mistaken entry.** It's proved that just the passes and actions that are named get withdrawn, and that the menu, the checks and the food are then judged without them. A failed reading always stands, no withdrawal gives back a minute of exposure, and each withdrawal shows in the decision exactly once. Why a withdrawal didn't count, that it then changes nothing, and that the rest of the decision ignores withdrawn entries too, are only tested.
- **Fixes.** It's proved that planning always finishes without a crash, given enough time and memory. If a dish is blocked there's a plan, and its last fix promises the full menu. On the planner's own copy of the morning, each fix gains a dish, loses none, and puts no food where it would be spoiled or use up its limit. That logging the steps really restores what was promised is only tested. So are the order of the fixes, and that they waste no food and ask for no needless work.
- **Input and output.** It's proved that there's no decision if the log's times are out of order or missing where they're needed, or if a check of a station or of the whole restaurant says that it spoils food. That sound rules are accepted and other unsound ones refused is only tested. So are the JSON, the printed report, the command, and that the code outside the planner doesn't crash.

No proof can show that the rules describe the real kitchen, or that the log is true.

The rest of this page is for reference, and [NOTES.md](NOTES.md) has the finer rules.

## The chain's rules
The rules are a JSON object with these lists, as in [examples/rules.json](examples/rules.json). A `needs` can name equipment, stations and ingredients.

| List | Each has |
|-|-|
| `equipment` | `name`, and optionally `needs` and approved `backups` |
| `stations` | `name`, and optionally `needs` |
| `ingredients` | `name`, and optionally the equipment that it's `stored_in`, and its [`max_exposure`](#exposure) |
| `dishes` | `name` and `needs` |
| `essential` | The name of something that the restaurant can't open without |
| `checks` | `name`, the corrective `action` that a failure requires, and optionally the fields below |

- `of` is what's checked. Without it, the check is of the whole restaurant.
- `range` has a `min`, a `max` or both, which are included, and `unit` is shown beside them. Numbers have up to six decimal places. Without a range, the check passes on `true`.
- `level` is `critical` (the default), `standard` or `advisory`. A critical check takes its subject out of service unless it has passed, a standard one only if it has failed, and an advisory one never.
- `spoils_food` says when a failure also rules out the ingredient that's checked, or the food in the units that the check covers: `"on_failure"` (the default, unless the check is advisory), `"never"` or, as in `{"outside": {"max": 45}}`, only outside a wider range. On a check of a station or of the whole restaurant, writing anything but `"never"` makes the rules bad input.
- `good_for` is how many minutes a reading lasts before it [expires](#readings-that-expire).

### The food that a check covers
A check of an ingredient spoils only that ingredient. A check of equipment covers that unit. If it writes out `spoils_food`, as anything but `"never"`, it also covers all equipment that needs that unit, directly or through any chain of `needs`. So a compressor's check can spoil the food in the walk-in.

- A spoiling reading rules out the food in every covered unit. It only rules out food that has left one if it's the check's first reading, or the one before had [expired](#readings-that-expire) when the food left.
- Food that's put into a covered unit after that is ruled out too, until the check passes.
- While a critical check is skipped, or its latest reading has [expired](#readings-that-expire), food that's in a covered unit, or has left one in that time, is blocked. It isn't unusable.

**Backups make no difference to what's covered,** since the log can't show that one took over in time. A generator keeps the walk-in in service, but a check of the mains still spoils the food in it. A chain that trusts its generator writes `"never"` on that check.

## The morning's log
The log is a JSON list of entries, in the order that they happened, as in [examples/morning.json](examples/morning.json). A check with no reading is skipped.

| `type` | Fields | Meaning |
|-|-|-|
| `reading`, `recheck` | `check`, `value` | A number, or true or false |
| `action` | `check`, `did` | A corrective action was done |
| `discard` | `ingredient` | The manager rules the stock unusable |
| `replace` | `ingredient`, optional `into` | Fresh stock replaces all of the old |
| `move` | `ingredient`, optional `into` | The same stock goes into another unit |
| `withdraw` | `entry`, `reason` | An earlier entry was [a mistake](#withdrawing-an-entry) |

`into` is the food's usual storage (the default) or one of its backups. A backup for equipment that's *needed* is used automatically. A backup for *storage* is suggested as a fix, and counts once the log puts the food there.

### Withdrawing an entry
    {"type": "withdraw", "entry": 5, "reason": "read the wrong unit"}

`entry` is the number, from 1, of an earlier reading, recheck or action, and `reason` is text that isn't empty. Anything else is bad input. The morning is judged as though that entry hadn't been logged, which may change whether later entries count, when a pass expires, and how long food was exposed. Every entry keeps its number, and a withdrawn one must still be valid, with its time in order. Fixes never suggest a withdrawal. The report lists them in the order of the withdrawals:

    Withdrawn entries
      entry 5, by entry 14: read the wrong unit

In the JSON that's `withdrawn`, with `entry`, `by` and `reason`. Both are left out if nothing was withdrawn.

**A failed reading or a failed recheck is never withdrawn,** even after its action and its recheck, since a log can't show that a failure was a mistake. So a failed reading on the wrong line still needs its action and a recheck, the minutes that it exposed food still count, and food that it ruled out has to be replaced. Withdrawing a pass or an action never clears a failure or unusable food.

A withdrawal that doesn't count changes nothing, and is listed with the entries that didn't count:

| `why` | When |
|-|-|
| `failure_stands` | The entry is a failed reading or a failed recheck |
| `already_withdrawn` | An earlier withdrawal took that entry out |

## The clock
    tmp/main --now 08:01 examples/timed-rules.json examples/timed-morning.json

In [these rules](examples/timed-rules.json), chicken may be exposed for 120 minutes and lettuce for 240, and the check of the boards is good for 180. On [this morning](examples/timed-morning.json) everything passed at 05:00, and the walk-in read 44 °F at 06:00. [The report](examples/timed-report.txt) says that by 08:01 the chicken is unusable, the lettuce has 119 minutes left, and the check of the boards has expired.

An entry may have `"at": "06:15"`: exactly HH:MM, from 00:00 to 23:59, within one day. All entries have it, or none does. Times may repeat, but never go back. `--now` is the time of the decision, no earlier than the last entry, and is `as_of` in the JSON. No real clock is read.

`max_exposure` and `good_for` are whole minutes, from 1 to 1440. Rules that use either need the entries' times and `--now`.

### Exposure
A failed reading *exposes* food if it's above the check's `range` and `spoils_food` has an `outside` max, or below it and there's an `outside` min. That lasts from the reading until the check passes, even if a later failure is milder. **Earlier time isn't counted.** A unit that's found warm at 06:00 may have been warm for hours, so its food may have used more of its limit than the report says.

- A check of equipment exposes food while it's in a covered unit, whatever the backups. A check of an ingredient exposes the stock that was read, wherever it goes.
- A stock's minutes add up across spells and units, and each counts once. Only replacing the stock resets them.
- Once they exceed `max_exposure`, the food is unusable. It's ruled out by the first check, in the rules' order, that was exposing it then. A spoiling reading still acts at once.
- `max_exposure` is bad input unless a check with `outside` is of that ingredient, or covers its usual storage.

"Food on the clock" lists each food that has a limit, isn't unusable, and has used some minutes or is being exposed. While it's being exposed it has a last usable time, unless that's after 23:59. With `--now`, the JSON has this list as `exposure`, with `ingredient`, `used`, `left` and optionally `until`.

### Readings that expire
A passed check is `expired` once its latest pass is more than `good_for` minutes old, and its JSON then has `passed_at` and `good_for`. A passing reading or recheck renews it, with no corrective action. Otherwise it acts as a skipped check of its level does, and its next reading is a first one. But food that left a covered unit before it expired is unaffected.

A failed reading vouches for food no longer than a pass does. Once a check's latest reading that counted is a failure more than `good_for` minutes old, food that's in a covered unit, or leaves one, is treated as though the check had expired. A critical check holds that food until its next reading that counts, so a fix won't just move it to a backup. At any level, if that reading spoils food, it rules that food out too. The check itself stays failed or awaiting its recheck, and any exposure runs on.

## Fixes
The fixes are a plan to follow in order, and it ends with the full menu. They're planned as if they're all done at the time of the decision. Each fix begins as one of three kinds of job: solving one problem, solving all the problems of one dish, or taking one unit's food to a backup. A failed check and the food that it spoiled are one problem, and so is taking one unit's food to a backup.

Each job is made as easy as it can be. A fix asks for no repair that its dishes can do without, nor for that of a unit whose food could just as well go to one approved backup that's already in service. Nor does it ask for one if reading the skipped or expired checks of one unit, whether that's the backup or the usual one, would restore the same dishes. **A repair stays if avoiding it takes readings of two units, or a reading and then a move.**

The jobs are then ranked by the steps that they list, given the fixes before them. The best restores the most dishes for each problem, so a small fix may come before a larger one. A tie goes to fewer corrective actions, and then to fewer steps. The plan is chosen a fix at a time, and other mixes of problems aren't tried, so it isn't always the shortest possible.

Fresh stock only goes into a unit once no check says that it would spoil there, even if the unit is in service. Nor does food that has a limit go into a unit that's exposing food. The fix sees to that check first, or uses a backup.

Planning takes most of the program's time, and grows with about the cube of the restaurant's size. On the worst mornings of test/large.py, 60 dishes took 0.05 s and 300 took 6 s.

## As a library
In another Stet project, run `stet add DIR local/ready_to_open`, where DIR is this folder.

`ready_to_open.decide(rules, log)` uses no files or clock. The time of the decision is an optional third argument, such as `Time.read("08:01")` or `Time { minute: 481 }`. [ready_to_open.stet](ready_to_open.stet) lists its types, and the rules, the log and the decision can be read and written as JSON. It fails with a `RulesError` or a `LogError` on input that makes no sense.

```stet
import local/ready_to_open { Check, Dish, Equipment, Reading, Rules }

test "a broken kettle stops the tea" {
  rules = Rules {
    equipment: [Equipment { name: "kettle" }],
    dishes: [Dish { name: "Tea", needs: ["kettle"] }, Dish { name: "Juice", needs: [] }],
    checks: [Check { name: "boils", of: "kettle", action: "change the fuse" }],
  }

  decision =
    ready_to_open.decide(rules, [:reading(Reading { check: "boils", value: :answer(false) })])
  expect decision.verdict == :reduced_menu
  expect decision.fixes[0].restores == ["Tea"]
}
```

## Finding your way in the code
Start at `decide` in src/opening.stet. It links the rules (kitchen.stet), reads the log (journal.stet and withdrawals.stet), replays it (morning.stet), finds what's in service and why (service.stet and tracing.stet), and plans the fixes (fixes.stet). To check a change, run `stet prove --thorough` and then `stet test --thorough --scripts`.

- A claim stands on the function or type that it's about. Those in src/opening.stet, grouped by subject, are the ones on the decision itself. The others are about single steps, such as that linking loses no rule.
- src/terms/ defines the terms that the claims use. Those for the decision share with the code only the judging of one reading, which has claims of its own in src/checks.stet, and looking up an entry's time.
- src/proofs/ has only lemmas and their own helpers, and needn't be read.
- Two things are checked on every call, with a panic if they're false: that the items are sorted with each one once and after what it needs, and that food's storage is equipment.
- The tests share their fixtures in src/samples.tests. The plain model is in src/model.tests, and the random mornings come from src/generators.tests.
