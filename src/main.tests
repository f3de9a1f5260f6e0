// These tests run the real main on a simulated machine.
import server/scenarios { CommandResult, run_command, start_command, write_file }
import ./samples {
  answer, at, discard, from_dawn, move, restock, then, withdraw, with_good_for, with_max_exposure,
  with_spoilage,
}

fn with_tool(scene: fn()) {
  scenarios.run(main, autostart: false, () => {
    write_file("rules", samples.rules_json)
    write_file("log", samples.morning_json)
    scene()
  })
}

fn refusal(message: Str) -> CommandResult {
  CommandResult { exit_code: 2, stderr: "ready-to-open: {message}\n" }
}

test "the exit code gives the verdict" with scenarios {
  with_tool(() => {
    write_file("good", json.encode(then([])))
    write_file("bad", json.encode(then([answer("sink runs", false)])))
    (log, code, headline) = each(
      ("good", 0, "OPEN FULLY: 6 of 6"),
      ("log", 3, "OPEN WITH A REDUCED MENU: 3 of 6"),
      ("bad", 4, "STAY CLOSED: 0 of 6"),
    )
    run = run_command("rules {log}")
    expect run.exit_code == code and run.stdout.starts_with(headline)
  })
}

test "the JSON is the library's decision" with scenarios {
  with_tool(() => {
    printed = json.decode_strict<Decision>(run_command("--json rules log").stdout)
    expect printed == ready_to_open.decide(samples.rules(), samples.morning())
  })
}

test "bad input gets no verdict, and the message says where it is" with scenarios {
  with_tool(() => {
    write_file("no-menu", `{"dishes": [], "checks": []}`)
    write_file("typo", `[{"type": "discard", "ingredient": "bun"}]`)
    write_file("no-value", `[{"type": "reading", "check": "sink runs"}]`)
    expect run_command("rules x") == refusal("x: no such file or folder")
    expect run_command("no-menu log") == refusal("no-menu: the menu has no dishes")
    expect run_command("rules typo") == refusal(`typo: entry 1: no ingredient is named "bun"`)
    expect run_command("rules no-value") == refusal(`no-value: "[0].value": is needed`)
    expect run_command("rules").exit_code == 2
  })
}

test "a check of a station or of the restaurant can't say that it spoils food" with scenarios {
  with_tool(() => {
    name = each("free of pests", "boards are clean")
    write_file("good", json.encode(then([])))
    write_file("spoils", json.encode(with_spoilage(samples.rules(), name, :on_failure)))
    write_file("never", json.encode(with_spoilage(samples.rules(), name, :never_spoils)))
    expect run_command("spoils good") == refusal(
      "spoils: the check \"{name}\" can't spoil food, as spoils_food belongs on a check of an ingredient or of equipment"
    )
    expect run_command("never good").exit_code == 0
  })
}

test "a backup can't need what it stands in for" with scenarios {
  with_tool(() => {
    var rules = samples.rules()
    rules.ingredients.push(ready_to_open.Ingredient { name: "ice", stored_in: "freezer" })
    rules.equipment.push(ready_to_open.Equipment { name: "ice chest", needs: ["ice"] })
    for edit unit in rules.equipment {
      if unit.name == "freezer" { unit.backups.push("ice chest") }
    }

    write_file("iced", json.encode(rules))
    expect run_command("iced log")
      == refusal("iced: these need each other in a circle: ice chest, ice")
  })
}

test "a time that's missing, misspelled or out of order is bad input" with scenarios {
  with_tool(() => {
    log = json.encode(from_dawn(samples.rules(), [at("06:00", discard("buns"))]))
    (last, message) = each(
      ("", `entry 14: it needs an "at", as all do if one has it or the rules have a time limit`),
      (`,"at":"04:59"`, "entry 14: the time goes back from 05:00 to 04:59"),
      (`,"at":"07:01"`, "entry 14: it's at 07:01, which is after the time of the decision, 07:00"),
      (`,"at":"6:00"`, `"[13].at": must be HH:MM, from 00:00 to 23:59`),
      (`,"at":"24:00"`, `"[13].at": must be HH:MM, from 00:00 to 23:59`),
    )
    write_file("timed", log.replace(`,"at":"06:00"`, last))
    expect run_command("--now 07:00 rules timed") == refusal("timed: {message}")
  })
}

test "a withdrawal needs an earlier entry, a reason and its time" with scenarios {
  with_tool(() => {
    log = json.encode(from_dawn(samples.rules(), [at("05:10", withdraw(5, "a slip"))]))
    (good, bad, message) = each(
      (`"entry":5`, `"entry":0`, "entry 14: there's no earlier entry 0 to withdraw"),
      (`"entry":5`, `"entry":14`, "entry 14: there's no earlier entry 14 to withdraw"),
      (`"entry":5`, `"entry":15`, "entry 14: there's no earlier entry 15 to withdraw"),
      (
        `"entry":5`,
        `"entry":-9223372036854775808`,
        "entry 14: there's no earlier entry -9223372036854775808 to withdraw",
      ),
      (`"entry":5`, `"entry":1.5`, `"[13].entry": must be a whole number`),
      (`,"reason":"a slip"`, "", `"[13].reason": is needed`),
      ("a slip", "", `"[13].reason": can't be empty`),
      (
        `,"at":"05:10"`,
        "",
        `entry 14: it needs an "at", as all do if one has it or the rules have a time limit`,
      ),
    )
    write_file("timed", samples.timed_rules_json)
    write_file("bad", log.replace(good, bad))
    expect run_command("--now 06:00 timed bad") == refusal("bad: {message}")
  })
}

test "only a reading, a recheck or an action can be withdrawn" with scenarios {
  with_tool(() => {
    entry = each(move("lettuce", "reach-in"), restock("buns"), discard("buns"), withdraw(2))
    write_file("timed", samples.timed_rules_json)
    write_file("bad", json.encode(from_dawn(samples.rules(), [
      at("05:10", entry),
      at("05:20", withdraw(14)),
    ])))
    expect run_command("--now 06:00 timed bad") == refusal(
      "bad: entry 15: entry 14 can't be withdrawn, as it isn't a reading, a recheck or an action"
    )
  })
}

test "rules with a time limit need every time" with scenarios {
  with_tool(() => {
    (name, rules) = each(
      ("hot water", with_good_for(samples.rules(), "hot water", 60)),
      ("chicken", with_max_exposure(samples.rules(), "chicken", 120)),
    )
    write_file("timed", json.encode(rules))
    write_file("dawn", json.encode(from_dawn(rules, [])))
    write_file("empty", "[]")
    expect run_command("timed {each("dawn", "empty")}") == refusal(
      "timed: \"{name}\" has a time limit, so the time of the decision (--now) is needed"
    )
    expect run_command("--now 04:59 timed dawn")
      == refusal("dawn: entry 13: it's at 05:00, which is after the time of the decision, 04:59")
    expect run_command("--now 06:00 timed log") == refusal(
      `log: entry 1: it needs an "at", as all do if one has it or the rules have a time limit`
    )
    expect run_command("--now 05:00 timed dawn").exit_code == 0
    expect run_command("--now 06:00 timed empty").exit_code == 4
  })
}

test "a time limit is whole minutes, from 1 to 1440" with scenarios {
  with_tool(() => {
    (path, rules) = each(
      ("checks[2].good_for", with_good_for(samples.rules(), "hot water", 777)),
      ("ingredients[3].max_exposure", with_max_exposure(samples.rules(), "chicken", 777)),
    )
    (limit, is_valid) =
      each(("1", true), ("1440", true), ("0", false), ("1.5", false), ("1441", false))
    write_file("timed", json.encode(rules).replace("777", limit))
    write_file("empty", "[]")
    run = run_command("--now 06:00 timed empty")
    expect run.exit_code == if is_valid { 4 } else { 2 }
    expect run.stderr.contains(path) == not is_valid
  })
}

test "food that no check could expose can't have a limit" with scenarios {
  with_tool(() => {
    write_file("timed", json.encode(with_max_exposure(samples.rules(), "buns", 60)))
    write_file("empty", "[]")
    expect run_command("--now 06:00 timed empty") == refusal(
      `timed: "buns" can't have a max_exposure, as no check with an "outside" range is of it or covers its usual storage`
    )
  })
}

test "the time of the decision is given back, and only if there is one" with scenarios {
  with_tool(() => {
    expect run_command("--now 06:00 rules log").stdout.lines()[1] == "As of 06:00"
    expect run_command("--json --now 06:00 rules log").stdout.contains(`"as_of": "06:00"`)
    expect run_command("--json --now 06:00 rules log").stdout.contains(`"exposure": []`)
    expect not run_command("--json rules log").stdout.contains(each("as_of", "exposure"))
    misspelled = run_command("--now 6:00 rules log")
    expect misspelled.exit_code == 2 and misspelled.stderr.contains("--now")
  })
}

test "a report that nobody received isn't a verdict" with scenarios {
  with_tool(() => {
    process = start_command("rules log")
    process.close_output()
    expect process.wait_for_exit(1m) == 1
  })
}
