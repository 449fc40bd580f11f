// The stored data.
import server/saved_state
import server/store
import ./datagrams { Submission }
import ./minutes { Minute }
import ./tallies { Name, Report }

// How far a sender's clock may be ahead of ours.
const max_clock_lead = 10s

// The minute, the stage and the sender.
type Key = (Minute, Name, Name)

pub type State { reports: store.Table<Key, Report> = store.Table() }

pub State is store.Tables

pub State is saved_state.Stored {
  fn rules(_before: State, _after: State, edit _tx: saved_state.Tx) {}
}

pub const database = saved_state.Database<State>.new()

// What became of a tally. Only the first two can change the state.
pub type Outcome = accepted | disputed | partial | future

fn State.report(self, key: Key) -> Report { @reports.get(key) else :missing }

pub fn State.record(edit self, submission: Submission, now: Moment) -> Outcome {
  spec its_key = (submission.minute, submission.stage, submission.sender)

  // **Resends.** They leave the whole state as it was.
  claim if result is :accepted | :disputed { tallies.covers(@report(its_key), submission.tally) }
  claim if tallies.covers((old self).report(its_key), submission.tally) {
    identical(self, old self)
  }

  claim every key: Key {
    @report(key) == (old self).report(key)
      or (key == its_key and @report(key) == (old self).report(key).updated(submission.tally))
  }

  Submission { stage, sender, minute, counting_since, tally } = submission

  // The messages that the sender counted before it restarted would look lost.
  if counting_since > minutes.start(minute) { return :partial }

  // A tally from the future would vouch for time that hasn't passed.
  if max(tally.taken_at, minutes.start(minute)) > now + max_clock_lead { return :future }

  key = (minute, stage, sender)
  before = @report(key)
  after = before.updated(tally)
  if after != before { @reports.put(key, after) }
  if after is :disputed { :disputed } else { :accepted }
}
