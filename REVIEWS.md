# Reviews

## 2027-01-08, at 6985683
Two bugs, both with a withdrawn failure that should stand again. The logs below use examples/timed-rules.json, and begin with the first 13 entries of examples/timed-morning.json. Their readings and actions are of "walk-in temperature", unless another check is named.

### Bug 1: a withdrawn recheck or action still gets overexposed chicken served
| Entry | At | |
|-|-|-|
| 14 | 06:00 | reading, 44 |
| 15 | 07:00 | reading, 44 |
| 16 | 07:10 | action, "reset the compressor" |
| 17 | 07:20 | recheck, 40 |
| 18 | 07:30 | withdraw entry 15 |
| 19 | 07:30 | withdraw entry 14 |
| 20 | 07:40 | withdraw entry 17 |
| 21, 22 | 08:30 | move chicken, and lettuce, into "reach-in" |

**Right, with `--now 08:30`:** a reduced menu, with the chicken ruled out, as it was exposed for 150 minutes and its limit is 120. Entry 14 was the only failed reading left when it was withdrawn, so only the action and the recheck allowed that. README.md says that such a reading stands again if either is withdrawn. The ticket and rule 12 of NOTES.md say that a withdrawn entry never helps a dish onto the menu, and the program does rule the chicken out if that recheck is never logged.

**It did:** `OPEN FULLY`, exit 0, and `chicken: 90 minutes used, 30 left`. Entry 15 stands again, but entry 14 stays withdrawn. It's the same if entry 20 withdraws the action.

These two also open fully, and rule the chicken out if the withdrawn recheck is never logged:
- 44 at 06:00, the action at 06:10, a recheck of 40 at 06:30, withdraw 14 at 06:40, 44 at 07:00, withdraw 16 at 07:10, and both moves at 08:30. Now is 08:30.
- Of "reach-in temperature": 60 at 06:00, 44 at 06:05, the action at 06:10, a recheck of 40 at 06:20, withdraw 15 and then 14 at 06:30, move chicken into the reach-in at 06:40, withdraw 17 at 06:50, and a recheck of 40 at 07:00. Now is 07:00. The chicken went into a unit that had read 60 °F, on the word of a recheck that's withdrawn.

### Bug 2: a withdrawal that's listed as not counting changes the answer
| Entry | At | |
|-|-|-|
| 14 | 06:00 | reading, 44 |
| 15 | 06:10 | action |
| 16 | 07:00 | recheck, 44 |
| 17 | 07:10 | action |
| 18 | 07:20 | withdraw entry 16 |
| 19 | 07:30 | withdraw entry 14 |
| 20 | 07:40 | withdraw entry 17 |
| 21, 22 | 08:30 | move chicken, and lettuce, into "reach-in" |

**Right, with `--now 08:30`:** if entry 18 is listed as not counting, the answer is the same without it. The ticket's rule 5 and README.md say that such a withdrawal changes nothing.

**It did:** entries 18 and 19 are both `failure_stands`, the chicken is ruled out, and the menu is reduced. With entry 18 deleted, entry 14 is withdrawn and we open fully. This one errs on the safe side, and no random morning hit it.

### For the owner to decide
README.md or NOTES.md names each of these, so they aren't counted as bugs. I ran each, and each could hurt.
- **A failed reading on the wrong line can't just be withdrawn,** though that's the ticket's first example. The fryer's 350, logged for the walk-in and withdrawn a minute later, still costs all the chicken and lettuce. Even an advisory "sign is lit" stays failed. This is NOTES.md's open question.
- **A withdrawal can give back exposure while the unit is still warm.** It reads 44 at 06:00 and 07:59, the first is withdrawn at 08:00, and it's mended and passes at 09:55. The chicken is served, 235 minutes after the first reading. If the second reading is too cold (30 at 06:01, with the first withdrawn at 06:02), the clock stops altogether, and chicken that's moved at 15:00 is served.
- **Time before a warm reading isn't counted.** If the walk-in's first reading is 45 at 11:00, food that's moved then has used no minutes.
- **Moving food just before a reading saves it.** After 38 at 05:00, food that's moved at 10:59 is served, though the walk-in reads 70 at 11:00.
- **Leaving out `spoils_food` isn't the same as writing its default.** If the walk-in needs a compressor whose check fails at 05:00, food that's moved at 15:00 is served. With `"on_failure"` written out, it's ruled out.
- **A backup with no checks is trusted.** If the rules forget the reach-in's check, food that's moved there is served with no warning.

### What else I tried, and found right
- The ticket's cases 1 to 6, and the edges of a range and of the exposure limit.
- Bad `entry`, `reason`, `at` and `value` fields, reasons with control characters or emoji, and logs that are empty, cut short, doubled or nested.
- 25,259 random timed mornings with withdrawals, on random restaurants, through the built command. None panicked. Each answer was that of the log with its withdrawn entries deleted. Logging each fix restored just what it promised, with no needless repair and no usable food replaced.
- A day of three probes logged each minute (3,430 entries), with one probe's 1,140 readings withdrawn, took 0.3 s. The slowest morning of test/large.py took 9 s.

I called the library only through the command.

## 2027-01-08, a second review, at bee0d83
This one looked away from withdrawals. The code hasn't changed, so bugs 1 and 2 above are still open, and bug 1 is the worst. There are two more, both in the advice on fixes. Neither changes the verdict or the dishes that are offered.

"The good morning" is the first 13 entries of examples/timed-morning.json, with examples/timed-rules.json.

### Bug 3: a fix asks for a repair, where reading the backup would do
On the good morning, make "fryer temperature" read 300, and leave out the readings of "spare fryer temperature" and "chicken is in date". Now is 06:00.

**Right:** check the spare fryer, and check the chicken. Logging those two passes opens fully, with no corrective action. NOTES.md says that a fix asks for no repair that its dishes can do without, and that of two fixes that restore as much, the one with fewer corrective actions comes first. If the chicken has been checked, the program does just ask for the spare's reading. README.md says that other mixes of problems aren't tried, but this is a job that it lists: all the problems of one dish.

**It did:** the only fix is "reset the thermostat", recheck the fryer and check the chicken. No fix mentions the spare. It's the same if the freezer's reading is left out in place of the chicken's.

### Bug 4: "Fixes, best first" puts a repair for one dish before an easier fix for two
    {"equipment": [{"name": "grill"}, {"name": "walk-in", "backups": ["reach-in"]}, {"name": "reach-in"}],
     "ingredients": [{"name": "chicken", "stored_in": "walk-in"}],
     "dishes": [{"name": "Burger", "needs": ["grill"]}, {"name": "Salad", "needs": ["chicken"]},
       {"name": "Wrap", "needs": ["chicken"]}],
     "checks": [{"name": "lights", "of": "grill", "action": "relight it"},
       {"name": "seals", "of": "walk-in", "action": "fit a seal", "spoils_food": "never"},
       {"name": "in date", "of": "chicken", "action": "throw it out"}]}

The log has two readings, of "lights" and of "seals", both `false`.

**Right:** first move the chicken to the reach-in and check "in date". That works by itself, and restores two dishes with no corrective action. Both fixes restore one dish for each problem, and NOTES.md gives that tie to the one with fewer corrective actions. If "seals" is skipped instead of failed, the two dishes do come first.

**It did:** fix 1 relights and rechecks the grill, for Burger alone, and the chicken is fix 2. With a third chicken dish, and a second failed check like "seals", the grill still comes before the same two steps, which then restore three dishes.

### More for the owner to decide
README.md or NOTES.md gives the rule behind each of these. I ran each, and each could hurt.
- **A failed reading never expires, so failing can serve more food than passing.** Give "walk-in temperature" a `good_for` of 60. Chicken and lettuce are moved to the reach-in at 15:00, and the walk-in reads 70 at 15:01. If its 05:00 reading was a passing 38, both are ruled out. If it was a failing 30, we open fully.
- **Food with no `max_exposure` can stay warm all day, with no warning.** After the good morning, the freezer reads 30 at 06:00, and is mended and passes at 22:00. We open fully, and the report says nothing of the patties' 16 hours.
- **By default, any failed check of a unit spoils its food, unless it's advisory.** A standard check of the walk-in's door light, with no `spoils_food`, rules out all the chicken and lettuce when the bulb is out.
- **A check that spoiled food can be said to block nothing.** The walk-in reads 60, and its food is then moved to the reach-in. "What each failure affects" says that the check `blocks no dishes`, though the food that it ruled out blocks three.

### What else I tried, and found right
- The library, from another Stet project: input built by hand, its errors, and extreme times and entry numbers. On 3,000 random mornings the rules, the log and the decision came back the same from JSON, and the decision was the command's.
- Numbers at the limits of size and precision, fields that are repeated, misspelled or null, names in other scripts, encodings, bad times, links, pipes and a full disk. Each was read rightly or refused. A float such as 37.400000000000006 refuses the whole log, as README.md's six places imply.
- 20,000 random restaurants, half of them timed, with equipment that needs food, essential food, and repeated needs and backups. Each fix restored what it promised, replaced no usable food, and had no repair or reading that could simply be dropped. Logging it left just the rest of the plan. In 30 of them a reading could have replaced a repair, as in bug 3.
- Large menus whose dishes share many checks, with empty and half-done logs. The slowest, of 250 dishes and 744 checks, took 1.2 s.
