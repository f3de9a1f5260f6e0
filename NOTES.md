# Notes

## Rules that must always hold
1. A critical check that nobody did never counts as passed, and no reading, passed or failed, vouches for food for longer than its `good_for`. Neither moving the food nor a backup gets around a critical check that covers it and is skipped or too old. Only food that left while the reading was still good is unaffected.
2. Food that was ruled unusable, or exposed for longer than its limit, stays unusable until it's replaced, whichever equipment was checked, and whatever is repaired, moved or withdrawn.
3. A failed reading always stands, with the exposure that it began, whatever is withdrawn. Its check stays failed until the required corrective action is done, and a recheck after that passes.
4. Every dish is listed exactly once, as available or blocked.
5. A dish is offered exactly when all that it needs is in service. Only an approved backup that's in service itself can stand in.
6. We never open while something essential is out, and "open fully" means every dish.
7. Sound food is never ruled unusable, and a log of just passing readings, of every check, opens fully as long as no critical one has expired.
8. With the same log, a later time of decision never makes a blocked dish available.
9. A withdrawn entry never helps a dish onto the menu. The morning is judged as though it hadn't been logged, so a dish only comes back if it would have been available without that entry.
10. Every withdrawal shows in the answer exactly once, as made or as not counting. One that doesn't count changes nothing but its own line among the entries that didn't count.
11. Planning the fixes never costs the manager the verdict. Logging a fix's steps at the time of the decision restores the dishes that it promises, and the plan ends with the full menu.
12. A fix never puts food where it would be spoiled, nor food that has a limit into a unit that's exposing food.

## Other rules
### The chain's rules
- Equipment, stations and ingredients share one set of names. Dishes and checks each have their own. Names and actions must match exactly.
- Rules are refused if the menu is empty, a name is unknown or defined twice, an item is named "the restaurant", an advisory check spoils food, a passing reading would spoil food, or needs go in a circle. A backup that needs what it stands in for is such a circle, as when an ice chest needs ice from the freezer that it backs up.
- A backup has no capacity, and may stand in for several units at once. One with no checks is in service. Its own backups aren't approved for the first unit.
- In finding the food that a check covers, a chain of `needs` may pass through a station. It stops at an ingredient, since `stored_in` isn't a need.

### The log
- A log is refused whole if an entry has an unknown name or the wrong kind of value, or puts food into storage that isn't approved for it.
- Nothing carries over from yesterday. Food that's still unusable has to be discarded again in today's log.
- Rules with no time limits may be given the entries' times, `--now`, both or neither.
- Entries of the same minute happen in the log's order, with no time between them. A limit that has run out by that minute acts before any of them.
- A second `reading` of a failed check is treated as a recheck. A passing `recheck` of a check that was never read doesn't count.
- A failed reading counts even as a recheck that came too early, and the action is then needed again.
- Fresh stock has to pass its own checks again. Those that had passed or expired become skipped, so a recheck doesn't renew them, and one that failed still needs its action and its recheck.
- Food that left a unit while its check's latest reading was too old is released by the next reading that counts and doesn't spoil it, and isn't held when that one expires too.

### The decision
- When a backup keeps a unit in service, a skipped check that covers it is traced only as far as the food, and so is one whose latest reading is too old. Any other failed one blocks dishes through the food that it ruled out, and isn't itself listed as their reason.
- A withdrawal's reason may be blank. The report shows its control characters as U+FFFD, and the JSON has it exactly.
- A decision whose JSON has the `why` `food_stays_unusable` can be read, though no entry is given it.

### Fixes
- Fixes only restore dishes. None is suggested for food that's being exposed and can still be served.
- A fix only replaces or moves food that can be used as soon as that fix is done, and never replaces usable food.
- Fresh stock may go to a backup while usable food stays behind, if all that's wrong with their unit is that it's exposing food.
- In ranking a fix, each check that it reads is a problem, apart from the first readings of fresh stock. Food that's replaced in another unit is put down to what ruled it out or to the unit that it was in, whichever makes fewer problems. Spoiled food that has left for another unit that's out is a problem apart from the check that spoiled it.
