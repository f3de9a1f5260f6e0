// Replays the morning's events, to find where each check stands.
import ./checks { Status }
import ./journal { Event }
import ./kitchen { CheckId, Kitchen }

pub type Morning { pub readonly statuses: SideTable<CheckId, Status> }

pub fn Morning.start(kitchen: Kitchen) -> Morning {
  Morning { statuses: SideTable<CheckId, Status>.filled(kitchen.checks, :skipped) }
}

pub fn Morning.record(edit self, kitchen: Kitchen, event: Event) {
  match event {
    :reading(check, value, is_recheck) => {
      outcome = kitchen.checks[check].limits.judge(value)
      @statuses[check] = @statuses[check].after_reading(value, outcome, is_recheck)
    }
    :action(check, did) => if did == kitchen.checks[check].action {
      @statuses[check] = @statuses[check].after_required_action()
    }
  }
}

pub fn replay(kitchen: Kitchen, events: [Event]) -> Morning {
  var morning = Morning.start(kitchen)
  for event in events { morning.record(kitchen, event) }
  morning
}
