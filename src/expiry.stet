// Removes the minutes that are too old to keep.
import tasks
import server/rules
import ./minutes { Window }
import ./state { database }

// Returns when it's canceled.
pub fn run(keep: Duration) {
  while tasks.sleep(1m) is :woke {
    remove_expired(keep) catch e { Log.line("can't remove old tallies: {e}") }
  }
}

// Each minute is a change of its own, so that tallies aren't held up after a long outage.
fn remove_expired(keep: Duration) {
  while database.change(rules.no_caller(), (state, tx) => state.expire_one(Window(tx.now, keep))) {}
}
