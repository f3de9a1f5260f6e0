// Writes a decision for the manager to read.
import ./opening { Decision, Verdict }

pub table headline(verdict: Verdict) -> Str {
  :open_fully   => "OPEN FULLY"
  :reduced_menu => "OPEN WITH A REDUCED MENU"
  :stay_closed  => "STAY CLOSED"
}

pub fn write(decision: Decision) -> Text {
  available = decision.dishes.filter(dish => dish.status == :available)
  blocked = decision.dishes.filter(dish => dish.status == :blocked)
  "{headline(decision.verdict)}: {available.size} of {dishes(decision.dishes.size)} available\n"
    + section("Available", available.map(dish => dish.name))
    + section("Blocked", blocked.map(dish => dish.name))
}

fn dishes(count: Int) -> Text { count.with_noun("dish", "dishes") }

fn section(title: Str, lines: [Text]) -> Text {
  if lines.is_empty() { return "" }
  var text = "\n{title}\n"
  for line in lines { text.add("  {line}\n") }
  text
}
