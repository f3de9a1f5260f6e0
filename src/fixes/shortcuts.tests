import ../generators { mornings, mornings_with_spares }
import ../morning { replay }

test "no job is passed over for a leader that it could match once it's made easier" {
  set_time_limit(240s)
  for seed in 0..5000 {
    for model in mornings(seed) + mornings_with_spares(seed) {
      kitchen = Kitchen.link(model.rules)
      start = replay(kitchen, journal.resolve(kitchen, model.log), model.now)
      service = assess(kitchen, start)
      stage = Stage(kitchen, start, service)
      obstacles = stage.obstacles_by_dish()
      for job in stage.jobs() {
        whole = stage.score(job)
        expect whole.restores.is_empty() or whole.could_match(stage.eased(whole), obstacles)
      }
    }
  }
}
