import ./journal { Entry }
import ./opening
import ./samples { all_but, answer, discard, reading, recheck, then, time }

fn lines_for(log: [Entry]) -> List<Text> {
  rules = samples.rules()
  write(rules, opening.decide(rules, log, none)).lines().map(line => "{line.trim()}")
}

test "a check that didn't pass says what it was and what it must be" {
  (entry, line) = each(
    (
      reading("hot water", 70.25),
      "hot water (critical): failed; was 70.25 °F, must be at least 100 °F",
    ),
    (
      reading("freezer temperature", 10),
      "freezer temperature (critical): failed; was 10 °F, must be at most 0 °F",
    ),
    (answer("sign is lit", false), "sign is lit (advisory): failed; was no, must be yes"),
    (discard("buns"), "buns: discarded"),
  )
  expect lines_for(then([entry])).has(line)
}

test "a skipped check is reported even if it stops nothing" {
  lines = lines_for(all_but(["boards are clean"]) + [recheck("hot water", 120)])
  expect lines[0] == "OPEN FULLY: 6 of 6 dishes available"
  expect lines.has("boards are clean (standard): skipped")
}

test "a fix says what to do, and what comes of it" {
  expect lines_for(then([reading("grill temperature", 300)])).join("\n").contains("""
    1. Restores 2 dishes: Burger, Chicken salad
    - relight the grill, for "grill temperature"
    - recheck "grill temperature", which must be at least 375 °F
    Then: OPEN FULLY
    """)
}

test "fixes are said to be planned for the time of the decision" {
  rules = samples.rules()
  expect write(rules, opening.decide(rules, then([discard("buns")]), time("06:00")))
    .contains("Fixes, best first\n  Planned as if done now, at 06:00\n  1. ")
  expect not write(rules, opening.decide(rules, then([]), time("06:00"))).contains("Fixes")
}
