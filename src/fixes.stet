// Plans the work that brings the blocked dishes back, with the most rewarding fix first.
//
// Each fix is chosen in four steps, which have a file each in fixes/: find the jobs, try each one
// out, ease it, and rank the results.
import ./checks { Status }
import ./journal { Event }
import ./kitchen { CheckId, ItemId, Kitchen, Need, are_before, only_equipment_covers }
import ./morning {
  Morning, Ruling, has_current_pass, is_spoiling_unit, is_stopping, is_unusable, place_of,
  status_of,
}
import ./service {
  Fault, Service, are_met, assess, fault_has_a_cause, has_all, holds_back, is_ready, is_served_by,
  is_stored_well, ready_items_are_in_service,
}
import ./tracing { Gaps }

part fixes/jobs, fixes/trials, fixes/easing, fixes/ranking, fixes/shortcuts
part terms/fixes, proofs/fixes, proofs/restoring

// `is_available` is the menu after this fix and all those before it.
pub data Planned { events: List<Event>, restores: List<Size>, is_available: List<Bool> }

// How far the plan has got: the morning once the fixes so far are done, and what it still lacks.
// The next fix is chosen against this, and changes only its own copy of the morning.
type Stage { kitchen: read Kitchen, morning: read Morning, service: read Service, gaps: Gaps }
  claim @service.is_of(@kitchen, @morning)
  claim @gaps.fits(@kitchen) and @gaps.are_all_of(@kitchen, @morning, @service)

fn Stage.new(kitchen: Kitchen, morning: Morning, service: Service) -> Stage {
  proved require service.is_of(kitchen, morning)

  Stage { kitchen, morning, service, gaps: tracing.find_gaps(kitchen, morning, service) }
}

pub fn plan(kitchen: Kitchen, start: Morning) -> List<Planned> {
  proved require start.fits(kitchen)
  claim never panics
  claim terminates
  claim every fix in result { fix.fits(kitchen) and not fix.restores.is_empty() }

  // The plan ends with the full menu.
  claim not (if result.last() is some(fix) {
    fix.is_available
  } else {
    assess(kitchen, start).is_available
  }).has(false)

  var morning = start, service = assess(kitchen, start), fixes = List<Planned>()
  while service.is_available.has(false) {
    decreases service.is_available.count(is_available => not is_available)

    best = Stage(kitchen, morning, service).best_fix()
    proof fewer_are_blocked(service.is_available, best.service.is_available, best.restores[0])
    fixes.push(Planned {
      events: best.trial.events,
      restores: best.restores,
      is_available: best.service.is_available,
    })

    morning = best.trial.morning
    service = best.service
  }

  fixes
}

// Makes each job as easy as it can, and picks the best of the fixes that they then are.
fn Stage.best_fix(self) -> Scored {
  proved require @service.is_available.has(false)
  claim result.follows(self)
  claim not result.restores.is_empty()

  var useful = List<Scored>()
  candidates = @jobs()
  for job in candidates {
    invariant not useful.is_empty() or every dish, is_available in @service.is_available {
      is_available or any left in candidates {
        _rest.has(left) and left.would_restore(@kitchen, @morning, dish)
      }
    }

    scored = @score(job)
    if not scored.restores.is_empty() { useful.push(scored) }
  }

  // A tie goes to the job that was better to begin with, and a good start rules out most others.
  useful.sort_with((a, b) => a.beats(b))
  [first, ..] = useful else panic("solving all of a dish's problems restores it")
  var best = @eased(first)
  obstacles = @obstacles_by_dish()
  for whole in useful[1..] {
    // The prover can find this by itself, but only by a long search.
    invariant best.follows(self), not best.restores.is_empty()

    prove whole.follows(self)
    if not whole.could_match(best, obstacles) { continue }
    fix = @eased(whole)
    if fix.beats(best) { best = fix }
  }

  best
}
