# Notes

## Open questions
SPEC.md is silent on these. Each line ends with what the program does today.
- Does a failed critical check always close the restaurant? No. It stops what depends on its subject, and closes the restaurant only if that is essential or no dish is left.
- Is there a smallest menu that's worth opening for? No. One dish is a reduced menu.
- Has a backup a capacity? No. It may stand in for several units at once.
- Does time matter, as in "warm for under two hours"? No. The log has an order but no clock, and food is judged by the readings alone.
- Does yesterday carry over? No. Food that's still unusable has to be discarded again in today's log.

## Rules that must always hold
1. A critical check that nobody did never counts as passed.
2. Food that was ruled unusable stays unusable until it's replaced, whatever is repaired.
3. A failed check stays failed until its required corrective action is done, and a recheck after that passes.
4. Every dish is listed exactly once, as available or blocked.
5. A dish is offered exactly when all that it needs is in service. Only an approved backup that's in service itself can stand in.
6. We never open while something essential is out, and "open fully" means every dish.
7. A suggested fix restores the dishes that it promises.
