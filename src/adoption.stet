// Puts the pipeline that was read at startup in force.
import tasks
import server/rules
import ./minutes { Minute }
import ./pipelines { Pipeline }
import ./state { database }

pub fn adopt_from_next_minute(pipeline: Pipeline) {
  database.change(rules.no_caller(), (state, tx) => {
    next = next_minute()
    state.adopt(pipeline, next)
    if state.end_of_reports() > next {
      from = minutes.start(state.end_of_reports())
      tx.log_after_commit("tallies are ahead of the clock, so the pipeline applies from {from}")
    }
  })
}

// Adopts it again if the clock is put back to before it applies. Returns when it's canceled.
pub fn follow_clock(pipeline: Pipeline) {
  while tasks.sleep(1s) is :woke {
    if not database.state().could_adopt_sooner(next_minute()) { continue }
    adopt_from_next_minute(pipeline) catch e { Log.line("can't save the pipeline: {e}") }
  }
}

// A change's own `now` won't do, since it stands still when the clock is put back a little.
fn next_minute() -> Minute {
  minutes.containing(Clock.now() + 1m) else panic("the clock is out of range")
}
