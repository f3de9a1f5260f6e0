// Decides which withdrawals count, and takes their entries out of the morning.
import ./journal { Entry, Logged }
import ./morning { Ignored, WhyIgnored }

// `by` is the withdrawal. Entries are numbered from 1.
pub data Withdrawn { entry: Int, by: Int, reason: Text }

// Both lists have a place for each entry of the log, so each keeps its number.
pub type Amended {
  pub readonly events: List<Logged>,  // That of a withdrawn entry is :nothing.
  refusals: List<WhyIgnored?>,        // Only a withdrawal that didn't count has one.
}

// `events` are those of the whole log.
pub fn amend(log: [Entry], events: [Logged]) -> Amended {
  var amended = Amended { events, refusals: List<WhyIgnored?>.filled(log.size, none) }
  for at, entry in log {
    :withdraw(withdrawal) = entry else continue
    amended.withdraw(withdrawal.entry - 1, at)
  }

  amended
}

// Both are positions in the log, from 0.
fn Amended.withdraw(edit self, mistaken: Size, at: Size) {
  if @events[mistaken].event is :nothing {
    @refusals[at] = :already_withdrawn
    return
  }

  @events[mistaken].event = :nothing
}

// In the order of the withdrawals.
pub fn Amended.withdrawn(self, log: [Entry]) -> List<Withdrawn> {
  var made = List<Withdrawn>()
  for at, entry in log {
    if entry is :withdraw(withdrawal) and @refusals[at] is none {
      made.push(Withdrawn { entry: withdrawal.entry, by: at + 1, reason: withdrawal.reason })
    }
  }

  made
}

// The withdrawals that didn't count.
pub fn Amended.ignored(self) -> List<Ignored> {
  var ignored = List<Ignored>()
  for at, refusal in @refusals {
    if refusal is some(why) { ignored.push(Ignored { entry: at + 1, why }) }
  }

  ignored
}
