#!/usr/bin/env python3
"""Runs the built program on a restaurant far larger than a real one, on its worst mornings."""
import copy
import json
import os
import random
import subprocess
import sys
import time

size = int(sys.argv[1]) if len(sys.argv) > 1 else 60  # slow/large.sh runs it at 100.
rng = random.Random(1)
units = [f"unit {n}" for n in range(size)]
stations = [f"station {n}" for n in range(size // 4)]
foods = [f"food {n}" for n in range(size * 3)]
dishes = [f"dish {n}" for n in range(size * 3)]
rules = {
    "equipment": [{"name": name, "backups": rng.sample(units, 2)} for name in units],
    "stations": [{"name": name, "needs": rng.sample(units, 3)} for name in stations],
    "ingredients": [{"name": name, "stored_in": rng.choice(units)} for name in foods],
    "dishes": [{"name": name, "needs": rng.sample(stations, 2) + rng.sample(foods, 6)} for name in dishes],
    "checks": [{"name": name, "of": name, "action": "mend"} for name in units + stations + foods],
}

# The same, but each unit needs a compressor, and those need mains that a generator backs up.
powered = copy.deepcopy(rules)
compressors = [f"compressor {n}" for n in range(size // 4)]
for unit in powered["equipment"]:
    unit["needs"] = [compressors[units.index(unit["name"]) % len(compressors)]]
powered["equipment"] += [{"name": name, "needs": ["mains"]} for name in compressors]
powered["equipment"] += [{"name": "mains", "backups": ["generator"]}, {"name": "generator"}]
powered["checks"] += [
    {"name": name, "of": name, "action": "mend", "spoils_food": "on_failure"} for name in compressors + ["mains"]
]

# The same again, but each check is a number that expires, and each food has a limit.
timed = copy.deepcopy(powered)
for check in timed["checks"]:
    check.update(range={"max": 0}, good_for=600)
    if check["of"] not in stations:
        check["spoils_food"] = {"outside": {"max": 4}}
for food in timed["ingredients"]:
    food["max_exposure"] = rng.randint(1, 1440)


def whole_day(failing):
    """Reads every check at midnight, and then moves some food in each minute of the day."""
    backups = {unit["name"]: unit.get("backups") for unit in timed["equipment"]}
    log = [
        {"type": "reading", "check": check["name"], "value": int(failing(check["name"])), "at": "00:00"}
        for check in timed["checks"]
    ]
    for minute in range(1440):
        food = rng.choice(timed["ingredients"])
        into = rng.choice(backups[food["stored_in"]])
        log.append({"type": "move", "ingredient": food["name"], "into": into, "at": "%02d:%02d" % divmod(minute, 60)})
    return log


def units_withdrawn(log):
    """Withdraws each unit's reading, in the last minute of the day."""
    return log + [
        {"type": "withdraw", "entry": number, "reason": "a slip", "at": "23:59"}
        for number, entry in enumerate(log, 1)
        if entry.get("check") in units
    ]


def morning(rules, failure_rate):
    return [
        {"type": "reading", "check": check["name"], "value": rng.random() >= failure_rate}
        for check in rules["checks"]
    ]


for title, rules, log, exit_code in [
    ("all passed", rules, morning(rules, 0), 0),
    ("some failed", rules, morning(rules, 0.05), 3),
    ("all failed", rules, morning(rules, 1), 4),
    ("all skipped", rules, [], 4),
    ("half failed, half skipped", rules, [{**entry, "value": False} for entry in morning(rules, 0)[::2]], 4),
    ("powered, all passed", powered, morning(powered, 0), 0),
    ("powered, mains skipped", powered, morning(powered, 0)[:-1], 4),
    ("powered, all failed", powered, morning(powered, 1), 4),
    ("powered, all skipped", powered, [], 4),
    ("timed, all expired", timed, whole_day(lambda name: False), 4),
    ("timed, mains failed", timed, whole_day(lambda name: name == "mains"), 4),
    ("timed, all failed", timed, whole_day(lambda name: True), 4),
    ("timed, units withdrawn", timed, units_withdrawn(whole_day(lambda name: name in units[::2])), 4),
]:
    with open("rules.json", "w") as file:
        json.dump(rules, file)
    with open("log.json", "w") as file:
        json.dump(log, file)
    start = time.monotonic()
    now = ["--now", "23:59"] if rules is timed else []
    run = subprocess.run([os.environ["PROGRAM"], "--json", *now, "rules.json", "log.json"], capture_output=True)
    print(f"{title}: {time.monotonic() - start:.2f} s")
    assert run.returncode == exit_code, run.stderr
    decision = json.loads(run.stdout)
    assert [dish["name"] for dish in decision["dishes"]] == dishes
    blocked = [dish["name"] for dish in decision["dishes"] if dish["status"] == "blocked"]
    assert sorted(name for fix in decision["fixes"] for name in fix["restores"]) == sorted(blocked)
    shown = [made["by"] for made in decision.get("withdrawn", [])] + [it["entry"] for it in decision["ignored"]]
    assert sorted(shown) == [number for number, entry in enumerate(log, 1) if entry["type"] == "withdraw"]
