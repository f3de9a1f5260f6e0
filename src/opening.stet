// The library's entry point: turns the chain's rules and the morning's log into a decision.
import json { Json }
import ./chain { Rules }
import ./journal { Entry }
import ./kitchen { Kitchen }
import ./morning { replay }
import ./service { assess }

pub data Decision {
  verdict: Verdict,
  dishes: List<Listing>,  // In the menu's order.
}

pub Decision is Json

pub type Verdict = open_fully | reduced_menu | stay_closed
pub type Availability = available | blocked
pub data Listing { name: Text, status: Availability }

// Fails with a RulesError or a LogError if the input makes no sense.
pub fn decide(rules: Rules, log: [Entry]) -> Decision {
  // Every dish is listed exactly once, and nothing else is.
  claim if succeeds {
    result.dishes.size == rules.dishes.size and every index, dish in rules.dishes {
      every at, listing in result.dishes { (listing.name == dish.name) == (at == index) }
    }
  }

  // The verdict says what the list of dishes says.
  claim if succeeds {
    (result.verdict == :open_fully) == result.dishes.all(dish => dish.status == :available)
      and (result.verdict == :stay_closed) == result.dishes.all(dish => dish.status == :blocked)
  }

  kitchen = Kitchen.link(rules)
  morning = replay(kitchen, journal.resolve(kitchen, log))
  service = assess(kitchen, morning)
  dishes = List.filled_by(kitchen.dishes.size, index => Listing {
    name: kitchen.dishes[index].name,
    status: if service.is_available[index] { :available } else { :blocked },
  })

  Decision { verdict: verdict_on(service.is_available), dishes }
}

fn verdict_on(is_available: [Bool]) -> Verdict {
  if not is_available.has(true) { return :stay_closed }
  if is_available.has(false) { :reduced_menu } else { :open_fully }
}
