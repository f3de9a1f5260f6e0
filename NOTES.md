# Notes

## Open questions
SPEC.md is silent on these. Each line ends with what the program does today.
- Should `spoils_food` reach further than the check's own subject? It doesn't. On a check of a refrigerator's compressor, it's accepted and spoils nothing. Food may also be moved and served while that compressor's check is failed or skipped.
- Does a failed critical check always close the restaurant? No. It stops what depends on its subject, and closes the restaurant only if that is essential or no dish is left.
- Is there a smallest menu that's worth opening for? No. One dish is a reduced menu.
- Has a backup a capacity? No. It may stand in for several units at once.
- Does time matter, as in "warm for under two hours"? No. The log has an order but no clock, and food is judged by the readings alone.
- Does yesterday carry over? No. Food that's still unusable has to be discarded again in today's log.
- Is food still usable if it left a unit between a safe first reading and a spoiling one? Yes. Only a first reading judges food that has already left.
- Does "restore the most menu items" mean the most in all? No, the most for each problem. One dish for one problem comes before three dishes for four.
- May a backup need what it stands in for, as an ice chest needs ice from the freezer that it backs up? No. Such rules are refused as a circle.

## Rules that must always hold
1. A critical check that nobody did never counts as passed.
2. Food that was ruled unusable stays unusable until it's replaced, whatever is repaired.
3. A failed check stays failed until its required corrective action is done, and a recheck after that passes.
4. Every dish is listed exactly once, as available or blocked.
5. A dish is offered exactly when all that it needs is in service. Only an approved backup that's in service itself can stand in.
6. We never open while something essential is out, and "open fully" means every dish.
7. A suggested fix restores the dishes that it promises.
8. Sound food is never ruled unusable, and a log of just passing readings, of every check, opens fully.
9. Planning the fixes never costs the manager the verdict, and the plan ends with the full menu.

## Other rules
- A failed reading always counts, even as a recheck that came too early, and the action is then needed again.
- A second `reading` of a failed check is treated as a recheck. A passing `recheck` of a check that was never read doesn't count.
- A unit that has spoiled food spoils whatever is put into it, until that check passes.
- A check's first reading also judges food that has already left the unit, and that food is blocked for as long as a critical check of the unit is skipped.
- Fresh stock has to pass its own checks again. Replacing it doesn't answer a check that failed.
- A backup's own backups aren't approved for the first unit. A backup with no checks is in service.
- Opening on a backup with every dish available is opening fully.
- A fix only replaces or moves food that can be used as soon as that fix is done, and never replaces usable food.
- A fix asks for no repair that its dishes can do without, nor for that of a unit whose food could just as well go to one approved backup that's already in service.
- Between fixes that restore as much, the one with fewer corrective actions comes first, and then the one with fewer steps.
- Rules are refused if the menu is empty, a name is unknown or defined twice, an item is named "the restaurant", needs go in a circle, an advisory check spoils food, or a passing reading would spoil food.
- A log is refused whole if an entry has an unknown name or the wrong kind of value, or puts food into storage that isn't approved for it.
- Equipment, stations and ingredients share one set of names. Dishes and checks each have their own. Names and actions must match exactly.
