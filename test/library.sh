#!/bin/sh
# Adds the library to a project of someone else's, and runs README.md's example there, and two more.
set -eu
library=$(cd "$(dirname "$0")/.." && pwd)
caller=$(mktemp -d)
trap 'rm -rf "$caller"' EXIT

cd "$caller"
stet new . tool empty
stet add "$library" local/ready_to_open
sed -n '/^```stet$/,/^```$/p' "$library/README.md" | sed '/^```/d' > src/example.stet
grep -q '^test ' src/example.stet
stet test src/example.stet

cat > src/more.stet <<'END'
import local/ready_to_open { Check, Dish, Reading, Rules, Time, Withdrawal }

test "a reading at 05:00 that's good for an hour has expired by 06:01" {
  rules = Rules {
    dishes: [Dish { name: "Juice", needs: [] }],
    checks: [Check { name: "clean", action: "mop", good_for: 60 }],
  }

  dawn = Reading { check: "clean", value: :answer(true), at: Time.read("05:00") }
  expect ready_to_open.decide(rules, [:reading(dawn)], Time.read("06:01")).verdict == :stay_closed
}

test "a withdrawn reading leaves its check skipped" {
  rules = Rules {
    dishes: [Dish { name: "Juice", needs: [] }],
    checks: [Check { name: "clean", action: "mop" }],
  }

  decision = ready_to_open.decide(rules, [
    :reading(Reading { check: "clean", value: :answer(true) }),
    :withdraw(Withdrawal { entry: 1, reason: "ticked the wrong line" }),
  ])
  expect decision.checks[0].status == :skipped and decision.withdrawn[0].by == 2
}
END
stet test src/more.stet
