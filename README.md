# Ready to Open

Turns a restaurant's morning checks into a decision: open fully, open with a reduced menu or stay closed. It traces each failure to the dishes that it blocks, uses approved backups, and lists the fixes that restore the most dishes. It's a library, with a small command that drives it.

## Running it

    stet build
    tmp/main examples/rules.json examples/morning.json

On that morning the walk-in is warm and the fryer is cold. This is part of [the report](examples/report.txt):

    OPEN WITH A REDUCED MENU: 3 of 6 dishes available

    Backups to use
      spare fryer, in place of fryer

    Blocked
      Chicken sandwich
        chicken > walk-in: "walk-in temperature" hasn't passed
        chicken: the stock of chicken is unusable

    Fixes, best first
      1. Restores 3 dishes: Chicken sandwich, Chicken salad, Side salad
         - replace chicken with fresh stock in reach-in
         - check "chicken is in date", which must be yes
         - replace lettuce with fresh stock in reach-in
         Then: OPEN FULLY

`--json` prints the decision as JSON. The exit code is 0 to open fully, 3 for a reduced menu, 4 to stay closed, 2 for bad input and 1 if the report couldn't be written.

## The chain's rules
See [examples/rules.json](examples/rules.json). `needs` can name equipment, stations and ingredients.

| List | Each has |
|-|-|
| `equipment` | `name`, and optionally `needs` and approved `backups` |
| `stations` | `name`, and optionally `needs` |
| `ingredients` | `name`, and optionally the equipment that it's `stored_in`, and its [`max_exposure`](#exposure) |
| `dishes` | `name` and `needs` |
| `essential` | The name of something that the restaurant can't open without |
| `checks` | `name`, the corrective `action` that a failure requires, and optionally the fields below |

- `of` is what's checked. Without it, the check is of the whole restaurant.
- `range` has a `min`, a `max` or both, which are included, and `unit` is shown beside them. Numbers have up to six decimal places. Without a range, the check passes on `true`.
- `level` is `critical` (the default), `standard` or `advisory`. A critical check takes its subject out of service unless it has passed, a standard one only if it has failed, and an advisory one never.
- `spoils_food` says when a failure also rules out the ingredient that's checked, or the food in the units that the check covers: `"on_failure"` (the default, unless the check is advisory), `"never"` or, as in `{"outside": {"max": 45}}`, only outside a wider range. On a check of a station or of the whole restaurant, writing anything but `"never"` makes the rules bad input.
- `good_for` is how many minutes a reading lasts before it [expires](#readings-that-expire).

### The food that a check covers
A check of an ingredient spoils only that ingredient. A check of equipment covers that unit. If it writes out `spoils_food`, as anything but `"never"`, it also covers all equipment that needs that unit, directly or through any chain of `needs`. So a compressor's check can spoil the food in the walk-in.

- A spoiling reading rules out the food in every covered unit. If it's the check's first reading, it also rules out food that has left one.
- Food that's put into a covered unit after that is ruled out too, until the check passes.
- While a critical check is skipped, or its latest reading has [expired](#readings-that-expire), food that's in a covered unit, or has left one in that time, is blocked. It isn't unusable.

**Backups make no difference to what's covered,** since the log can't show that one took over in time. A generator keeps the walk-in in service, but a check of the mains still spoils the food in it. A chain that trusts its generator writes `"never"` on that check.

## The morning's log
It's a list of entries, in the order that they happened. See [examples/morning.json](examples/morning.json). A check with no reading is skipped.

| `type` | Fields | Meaning |
|-|-|-|
| `reading`, `recheck` | `check`, `value` | A number, or true or false |
| `action` | `check`, `did` | A corrective action was done |
| `discard` | `ingredient` | The manager rules the stock unusable |
| `replace` | `ingredient`, optional `into` | Fresh stock replaces all of the old |
| `move` | `ingredient`, optional `into` | The same stock goes into another unit |
| `withdraw` | `entry`, `reason` | An earlier entry was [a mistake](#withdrawing-an-entry) |

`into` is the food's usual storage (the default) or one of its backups. A backup for equipment that's *needed* is used automatically. A backup for *storage* is suggested as a fix, and counts once the log puts the food there.

### Withdrawing an entry
    {"type": "withdraw", "entry": 5, "reason": "read the wrong unit"}

`entry` is the number, from 1, of an earlier reading, recheck or action, and `reason` is text that isn't empty. Anything else is bad input. The morning is judged as though that entry hadn't been logged, which may change whether later entries count, when a pass expires, and how long food was exposed. Every entry keeps its number, and a withdrawn one must still be valid, with its time in order. Fixes never suggest a withdrawal. The report lists them in the order of the withdrawals:

    Withdrawn entries
      entry 5, by entry 14: read the wrong unit

In the JSON that's `withdrawn`, with `entry`, `by` and `reason`. Both are left out if nothing was withdrawn.

**A failed reading or a failed recheck is never withdrawn,** even after it's been answered, since a log can't show that a failure was a mistake. So a failed reading on the wrong line still needs its action and a recheck, the minutes that it exposed food still count, and food that it ruled out has to be replaced. Withdrawing a pass or an action never clears a failure or unusable food.

A withdrawal that doesn't count changes nothing, and is listed with the entries that didn't count:

| `why` | When |
|-|-|
| `failure_stands` | The entry is a failed reading or a failed recheck |
| `already_withdrawn` | An earlier withdrawal took that entry out |

## The clock
    tmp/main --now 08:01 examples/timed-rules.json examples/timed-morning.json

In [these rules](examples/timed-rules.json), chicken may be exposed for 120 minutes and lettuce for 240, and the check of the boards is good for 180. On [this morning](examples/timed-morning.json) everything passed at 05:00, and the walk-in read 44 °F at 06:00. This is part of [the report](examples/timed-report.txt):

    OPEN WITH A REDUCED MENU: 3 of 6 dishes available
    As of 08:01

    Food on the clock
      lettuce: 121 minutes used, 119 left; usable until 10:00

    Fixes, best first
      Planned as if done now, at 08:01
      1. Restores 3 dishes: Chicken sandwich, Chicken salad, Side salad
         - replace chicken with fresh stock in reach-in
         - check "chicken is in date", which must be yes
         - move lettuce to reach-in
         Then: OPEN FULLY

    Checks not passed
      walk-in temperature (critical): failed; was 44 °F, must be 33 to 41 °F
      boards are clean (standard): expired; passed at 05:00, good for 180 minutes

    Unusable food
      chicken: ruled out by "walk-in temperature"

An entry may have `"at": "06:15"`: exactly HH:MM, from 00:00 to 23:59, within one day. All entries have it, or none does. Times may repeat, but never go back. `--now` is the time of the decision, no earlier than the last entry, and is `as_of` in the JSON. No real clock is read.

`max_exposure` and `good_for` are whole minutes, from 1 to 1440. Rules that use either need the entries' times and `--now`.

### Exposure
A failed reading *exposes* food if it's above the check's `range` and `spoils_food` has an `outside` max, or below it and there's an `outside` min. That lasts from the reading until the check passes. **Earlier time isn't counted.** A unit that's found warm at 06:00 may have been warm for hours, so its food may have used more of its limit than the report says.

- A check of equipment exposes food while it's in a covered unit, whatever the backups. A check of an ingredient exposes the stock that was read, wherever it goes.
- A stock's minutes add up across spells and units, and each counts once. Only replacing the stock resets them.
- Once they exceed `max_exposure`, the food is unusable. It's ruled out by the first check, in the rules' order, that was exposing it then. A spoiling reading still acts at once.
- `max_exposure` is bad input unless a check with `outside` is of that ingredient, or covers its usual storage.

"Food on the clock" lists each food that has a limit, isn't unusable, and has used some minutes or is being exposed. While it's being exposed it has a last usable time, unless that's after 23:59. With `--now`, the JSON has this list as `exposure`, with `ingredient`, `used`, `left` and optionally `until`.

### Readings that expire
A passed check is `expired` once its latest pass is more than `good_for` minutes old, and its JSON then has `passed_at` and `good_for`. A passing reading or recheck renews it, with no corrective action. Otherwise it acts as a skipped check of its level does, and its next reading is a first one. But food that left a covered unit before it expired is unaffected.

A failed reading vouches for food no longer than a pass does. Once a check's latest reading that counted is a failure more than `good_for` minutes old, food that's in a covered unit, or leaves one, is treated as though the check had expired. A critical check holds that food until its next reading that counts, so a fix won't just move it to a backup. At any level, if that reading spoils food, it rules that food out too. The check itself stays failed or awaiting its recheck, and any exposure runs on.

## Fixes
The fixes are a plan to follow in order, and it ends with the full menu. Each is picked from these jobs: one problem, all the problems of one dish, or taking one unit's food to a backup. Each job is made as easy as it can be, and is then ranked by the steps that it lists, given the fixes before it: most dishes for each problem, then fewer corrective actions, then fewer steps. So a small fix may come before a larger one. A failed check and the food that it spoiled are one problem, and so is taking one unit's food to a backup. Fresh stock only goes into a unit once no check says that it would spoil there, even if the unit is in service. Nor does food that has a limit go into a unit that's exposing food: the fix sees to that check first, or uses a backup. A fix asks for no repair that its dishes can do without, nor for that of a unit whose food could just as well go to one approved backup that's already in service. Nor does it ask for one if reading the skipped or expired checks of one unit, whether that's the backup or the usual one, would restore the same dishes. A repair stays if avoiding it takes readings of two units, or a reading and then a move. Fixes are planned as if they're all done at the time of the decision. The plan is chosen a fix at a time, and other mixes of problems aren't tried, so it isn't always the shortest possible.

## As a library
In another Stet project, run `stet add DIR local/ready_to_open`, where DIR is this folder.

`ready_to_open.decide(rules, log)` uses no files or clock. The time of the decision is an optional third argument, such as `Time.read("08:01")` or `Time { minute: 481 }`. [ready_to_open.stet](ready_to_open.stet) lists its types, and the rules, the log and the decision can be read and written as JSON. It fails with a `RulesError` or a `LogError` on input that makes no sense.

```stet
import local/ready_to_open { Check, Dish, Equipment, Reading, Rules, Time, Withdrawal }

test "a broken kettle stops the tea" {
  rules = Rules {
    equipment: [Equipment { name: "kettle" }],
    dishes: [Dish { name: "Tea", needs: ["kettle"] }, Dish { name: "Juice", needs: [] }],
    checks: [Check { name: "boils", of: "kettle", action: "change the fuse" }],
  }

  decision =
    ready_to_open.decide(rules, [:reading(Reading { check: "boils", value: :answer(false) })])
  expect decision.verdict == :reduced_menu
  expect decision.fixes[0].restores == ["Tea"]
}

test "a reading at 05:00 that's good for an hour has expired by 06:01" {
  rules = Rules {
    dishes: [Dish { name: "Juice", needs: [] }],
    checks: [Check { name: "clean", action: "mop", good_for: 60 }],
  }

  dawn = Reading { check: "clean", value: :answer(true), at: Time.read("05:00") }
  expect ready_to_open.decide(rules, [:reading(dawn)], Time.read("06:01")).verdict == :stay_closed
}

test "a withdrawn reading leaves its check skipped" {
  rules = Rules {
    dishes: [Dish { name: "Juice", needs: [] }],
    checks: [Check { name: "clean", action: "mop" }],
  }

  decision = ready_to_open.decide(rules, [
    :reading(Reading { check: "clean", value: :answer(true) }),
    :withdraw(Withdrawal { entry: 1, reason: "ticked the wrong line" }),
  ])
  expect decision.checks[0].status == :skipped and decision.withdrawn[0].by == 2
}
```

## What's proved and what's tested
These are proved of `decide`, from the rules and the log that it's given to the decision that it returns, for every input that gets one. In this list, "the log" leaves out the entries that the decision lists as withdrawn, so a withdrawn pass clears no check:
- No dish is offered if the restaurant, an essential or one of the dish's needs has a critical check with no passing reading, or none within its `good_for`, unless an approved backup stands in. The same goes for a critical or standard check that failed, until the required action is logged and a passing reading after that.
- No dish is offered if its `needs` name food that was discarded or spoiled and hasn't been replaced, whatever was repaired or moved. That includes food spoiled by a check of equipment that its unit needs.
- No dish is offered if its `needs` name food whose present stock has been in a unit covered by a critical check that nobody read, whatever was moved and whichever backups work. The same goes for a critical check whose readings, passed or failed, were all past their `good_for` while the food was there, until another counts. At any level, if that next reading spoils food, no such dish is offered until the food is replaced.
- No dish is offered if its `needs` name food that at any point had been exposed for longer than its limit, and hasn't been replaced, whatever was repaired or moved.
- With the same log, a later time of decision never makes a blocked dish available.
- A check is reported as passed, expired, skipped, failed or awaiting its recheck exactly when the log says so.
- Food is listed as unusable exactly when an entry ruled it out and no later one replaced it, or its present stock has been exposed for longer than its limit. That includes food that's put into a spoiling unit, and food that had already left a unit when the first reading of a check that covers it spoils food. Sound food is never listed.
- If the decision has a time, "Food on the clock" lists just the food that [it should](#exposure), with the right minutes used and left, and the right last usable time.
- A dish is available exactly when the restaurant and everything that the dish needs, however indirectly, is in service or has an approved backup that is. Food counts only if the unit that it's in is in service, and no unread critical check covers that unit, or one that the food has left since the check went unread. A check is unread if it's skipped, or its latest reading that counted is past its `good_for`.
- Every dish is listed exactly once. The verdict is to open fully exactly when all are available, and to stay closed exactly when none is. A log of just passing readings, of every check, with no withdrawals, opens fully as long as no critical one has expired.
- If a dish is blocked there's a plan, and its last fix promises the full menu. Planning always ends and never panics, so short of running out of memory or time it can't cost the manager the verdict.
- Rules get no decision if a check of a station or of the whole restaurant says that it spoils food. Nor does a log whose times are out of order, or missing where they're needed.

These are proved of the whole log, with its withdrawn entries:
- Every withdrawal shows exactly once, as made or as not counting. Those that were made have their own entry and reason, and are in order. A withdrawn entry isn't also listed as not counting.
- An entry is withdrawn exactly when a withdrawal names it and it isn't a failed reading or recheck. So a failed reading always stands, and no withdrawal has a say in whether another entry does.
- A check with a failed reading is failed or awaiting its recheck until the required action and then a pass follow it, and neither of those is withdrawn.
- No food has used fewer minutes than it would have with no withdrawals.
- If food was unusable at any point, for any reason, no dish whose `needs` name it is offered until it's replaced, whatever is withdrawn after that.
- A withdrawn entry still needs its time, in order.

These are proved of single steps inside `decide`, and not of its answer:
- Every check, need, essential and approved backup in the rules is kept, and none is added. No two items share a name.
- Every entry that isn't withdrawn is taken in its order.
- A log is refused only for an unknown name, the wrong kind of value, storage that isn't approved, a withdrawal that names no earlier reading, recheck or action, or times that are missing or out of order.

To review the claims, read those on `decide` and `waiting_restores_nothing` in src/opening.stet. Their terms are in src/harms.stet, src/history.stet and src/readiness.stet, at the end of src/chain.stet, in src/journal.stet, and at the top of src/withdrawals.stet. They share with the code only the judging of a single reading, which has claims of its own in src/checks.stet, and looking up an entry's time. The lemmas in src/proofs/ needn't be read.

Only tested, by examples and against a plain model, on thousands of random mornings:
- That logging a fix's steps, at the time of the decision, restores just the dishes that it promises. The proof only covers the planner's own copy of the morning, where each fix gains a dish, loses none and puts no food into a unit that would spoil it, nor food that has a limit into one that's exposing food.
- That a fix wastes no food, sees to no check that its dishes can do without, uses backup storage rather than repair a unit just for its food, and has no repair that reading one unit's checks could replace.
- The reasons and their paths, what each failure stops and blocks, and the backups to use, with none missing or added.
- The value that a check failed with, when an expired one passed, the order of the food on the clock, what spoiled each food, and the entries that didn't count.

All but the reasons are also tried on a restaurant of one food and two units, with every log of up to four entries from a list of 18. Those logs have no times or withdrawals.

That a withdrawal which doesn't count has the right `why` is only tested. So is that deleting it leaves the rest of the decision as it was, and that the decision, with its fixes, is just that of a log with the withdrawn entries deleted. All three are tried on random mornings, and on every log of up to seven readings, actions and withdrawals for one check.

The order of the fixes is only tested too, by examples, and by where an unrelated fix of known rank falls in the plans of random mornings.

Also only tested: that sound rules are accepted and unsound ones refused, that the code outside the planner doesn't panic, reading and writing JSON and times, the report and the command.

Checked on every call, with a panic if it's false: that the items are sorted with each one once and after what it needs, and that food's storage is equipment.

Planning the fixes takes most of the time, and grows with about the cube of the restaurant's size. With every check failed, 300 dishes and 425 checks took 5 s, and twice that many took 49 s. Sixty dishes took 0.07 s. With time limits on everything, and food moved in every minute of the day, the two large sizes took up to 16 s and 144 s. On the example restaurant, 20,000 withdrawals took 0.04 s.
