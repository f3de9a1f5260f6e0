# Notes

## Open questions
- Should a repair also give way if it would take more than reading one unit: readings of two units, or reading a backup and then moving food into it? The ticket only names reading one backup, and keeps every other answer. So the fix still asks for the repair, as when the walk-in is warm and nobody has read the reach-in.

## Rules that must always hold
1. A critical check that nobody did never counts as passed. If it says that it spoils food, neither moving that food nor a backup gets around it. The same goes for one that has expired, apart from food that left before it did.
2. Food that was ruled unusable stays unusable until it's replaced, whichever equipment was checked, and whatever is repaired, moved or withdrawn.
3. A failed check stays failed until its required corrective action is done, and a recheck after that passes, whatever is withdrawn.
4. Every dish is listed exactly once, as available or blocked.
5. A dish is offered exactly when all that it needs is in service. Only an approved backup that's in service itself can stand in.
6. We never open while something essential is out, and "open fully" means every dish.
7. Logging a fix's steps at the time of the decision restores the dishes that it promises. A fix never puts food where it would be spoiled, nor food that has a limit into a unit that's exposing food.
8. Sound food is never ruled unusable, and a log of just passing readings, of every check, opens fully as long as no critical one has expired.
9. Planning the fixes never costs the manager the verdict, and the plan ends with the full menu.
10. Food that was exposed for longer than its limit is never served until it's replaced, whatever is moved, repaired or withdrawn after that.
11. With the same log, a later time of decision never makes a blocked dish available.
12. A withdrawn entry never helps a dish onto the menu. The morning is judged as though it hadn't been logged.
13. Every withdrawal shows in the answer exactly once, as made or as not counting.
14. A failed reading always stands, with the exposure that it began, whatever is withdrawn.
15. A withdrawal that doesn't count changes nothing but its own line among the entries that didn't count.
16. No reading, passed or failed, vouches for food for longer than its `good_for`.

## Other rules
- A failed critical check stops only what depends on its subject. It closes the restaurant only if that is essential or no dish is left.
- There's no smallest menu, so one dish is a reduced menu.
- A backup has no capacity, and may stand in for several units at once.
- Entries of the same minute happen in the log's order, with no time between them. A limit that has run out by that minute acts before any of them.
- Rules with no time limits may be given the entries' times, `--now`, both or neither. Any times that are given still have to be in order.
- A later failure that exposes nothing, such as a reading that's too cold, doesn't end an exposure.
- Replacing food makes its own expired checks skipped, so a recheck no longer renews them.
- Food that left a unit while its check's latest reading was too old is released by the next reading that counts and doesn't spoil it, and isn't held when that one expires too.
- Nothing carries over from yesterday. Food that's still unusable has to be discarded again in today's log.
- A failed reading always counts, even as a recheck that came too early, and the action is then needed again.
- A decision whose JSON has the `why` `food_stays_unusable` can still be read, though none is given it now.
- A withdrawal may bring a dish back, if the dish would have been available had the entry never been logged.
- A withdrawal's reason may be any text but the empty one, even a blank. The report shows its control characters as U+FFFD, and the JSON has it exactly.
- A second `reading` of a failed check is treated as a recheck. A passing `recheck` of a check that was never read doesn't count.
- Food that left a unit between a safe first reading and a spoiling one stays usable, unless the first was too old by then.
- A chain of `needs` may pass through a station. It stops at an ingredient, since `stored_in` isn't a need.
- When a backup keeps a unit in service, a skipped check that covers it is traced only as far as the food, and so is one whose latest reading is too old. Any other failed one blocks dishes through the food that it ruled out, and isn't itself listed as their reason.
- Fresh stock has to pass its own checks again. Replacing it doesn't answer a check that failed.
- A backup's own backups aren't approved for the first unit. A backup with no checks is in service.
- Opening on a backup with every dish available is opening fully.
- A fix only replaces or moves food that can be used as soon as that fix is done, and never replaces usable food.
- Fixes only restore dishes. None is suggested for food that's being exposed and can still be served.
- Fresh stock may go to a backup while usable food stays behind, if all that's wrong with their unit is that it's exposing food.
- A fix asks for no repair that its dishes can do without, nor for that of a unit whose food could just as well go to one approved backup that's already in service.
- Reading one unit's checks also replaces a repair where that unit isn't the backup, as when it's the usual unit and its backup has failed.
- In ranking a fix, each check that it reads is a problem, apart from the first readings of fresh stock. Food that's replaced in another unit is put down to what ruled it out or to the unit that it was in, whichever makes fewer problems.
- Spoiled food that has left for another unit that's out is a problem apart from the check that spoiled it.
- Rules are refused if the menu is empty, a name is unknown or defined twice, an item is named "the restaurant", needs go in a circle, an advisory check spoils food, or a passing reading would spoil food.
- A backup that needs what it stands in for, as an ice chest needs ice from the freezer that it backs up, is refused as a circle.
- A log is refused whole if an entry has an unknown name or the wrong kind of value, or puts food into storage that isn't approved for it.
- Equipment, stations and ingredients share one set of names. Dishes and checks each have their own. Names and actions must match exactly.
