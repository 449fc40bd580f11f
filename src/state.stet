// The stored data.
import server/saved_state
import server/store
import ./datagrams { Submission }
import ./minutes { Minute }
import ./tallies { Name, Tally }

// The minute, the stage and the sender.
type Key = (Minute, Name, Name)

pub type State { tallies: store.Table<Key, Tally> = store.Table() }

pub State is store.Tables

pub State is saved_state.Stored {
  fn rules(_before: State, _after: State, edit _tx: saved_state.Tx) {}
}

pub const database = saved_state.Database<State>.new()

// Keeps each sender's newest tally of a minute.
pub fn State.record(edit self, submission: Submission) {
  Submission { stage, sender, minute, tally } = submission
  key = (minute, stage, sender)
  if @tallies.get(key) is some(kept) and kept.taken_at >= tally.taken_at { return }
  @tallies.put(key, tally)
}
