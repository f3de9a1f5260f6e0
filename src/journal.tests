import ./samples { action, answer, discard, move, reading, recheck, restock }

fn resolved(log: [Entry]) -> List<Logged> { resolve(Kitchen.link(samples.rules()), log) }

test "entries are read from JSON" {
  log = `
    [{"type": "reading", "check": "a", "value": -3.5},
     {"type": "reading", "check": "b", "value": false},
     {"type": "action", "check": "a", "did": "c"},
     {"type": "recheck", "check": "a", "value": 2}]
    `
  expect json.decode_strict<List<Entry>>(log)
    == [reading("a", -3.5), answer("b", false), action("a", "c"), recheck("a", 2)]
}

test "a mistake is reported with its entry's number" {
  expect resolved([answer("sink runs", true), action("sink", "x")]) fails LogError {
    entry: 2,
    mistake: :unknown_check("sink"),
  }

  expect resolved([reading("sink runs", 1)]) fails LogError {
    entry: 1,
    mistake: :needs_answer("sink runs"),
  }

  expect resolved([answer("hot water", true)]) fails LogError {
    entry: 1,
    mistake: :needs_number("hot water"),
  }
}

test "only an ingredient is discarded, and it only goes into approved storage" {
  expect resolved([discard("grill")]) fails LogError {
    entry: 1,
    mistake: :unknown_ingredient("grill"),
  }

  entry = each(move("lettuce", "freezer"), restock("lettuce", "freezer"))
  expect resolved([entry]) fails LogError { entry: 1, mistake: :not_approved("lettuce", "freezer") }
}
