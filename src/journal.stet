// The morning's log: what the manager measured and did, in the order that it happened.
import json { Json }
import ./chain { Name }
import ./checks { Value }
import ./kitchen { CheckId, Kitchen }

pub type Entry = reading(Reading) | action(Action) | recheck(Reading)

pub Entry is Json { tag = :member("type") }

pub data Reading { check: Name, value: Value }
pub data Action { check: Name, did: Name }

// An entry whose names have been looked up.
pub type Event =
  | reading(check: CheckId, value: Value, is_recheck: Bool)
  | action(check: CheckId, did: Name)

// Entries are numbered from 1.
pub data LogError { entry: Int, mistake: Mistake }

pub type Mistake = unknown_check(Text) | needs_number(Text) | needs_answer(Text)

pub LogError is Shown {
  fn text(self) -> Text {
    reason = match @mistake {
      :unknown_check(name) => "no check is named \"{name}\""
      :needs_number(name) => "the check \"{name}\" takes a number"
      :needs_answer(name) => "the check \"{name}\" takes true or false"
    }

    "entry {@entry}: {reason}"
  }
}

// One mistake refuses the whole log, since the entry that's left out could be a failure.
pub fn resolve(kitchen: Kitchen, log: [Entry]) -> List<Event> {
  var events = List<Event>()
  for index, entry in log {
    event = resolve_entry(kitchen, entry) catch mistake {
      fail LogError { entry: index + 1, mistake }
    }

    events.push(event)
  }

  events
}

fn resolve_entry(kitchen: Kitchen, entry: Entry) -> Event {
  match entry {
    :reading(reading) => resolve_reading(kitchen, reading, is_recheck: false)
    :recheck(reading) => resolve_reading(kitchen, reading, is_recheck: true)
    :action(action) => :action(find_check(kitchen, action.check), action.did)
  }
}

fn resolve_reading(kitchen: Kitchen, reading: Reading, is_recheck: Bool) -> Event {
  id = find_check(kitchen, reading.check)
  if not kitchen.checks[id].limits.fits(reading.value) {
    fail match reading.value {
      :number(_) => Mistake.needs_answer(reading.check)
      :answer(_) => Mistake.needs_number(reading.check)
    }
  }

  :reading(id, reading.value, is_recheck)
}

fn find_check(kitchen: Kitchen, name: Str) -> CheckId {
  kitchen.find_check(name) else fail Mistake.unknown_check(name)
}
