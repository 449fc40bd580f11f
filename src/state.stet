// The stored data.
import server/saved_state
import server/store
import ./balance { Source }
import ./datagrams { Submission }
import ./minutes { Minute, Window }
import ./pipelines { Pipeline }
import ./tallies { Name, Report }

// How far a sender's clock may be ahead of ours.
const max_clock_lead = 10s

// Once a minute has this many, it takes no more senders that the pipeline doesn't list.
const max_senders_per_minute = 2 * pipelines.max_listed_senders

// The minute, the stage and the sender.
type Key = (Minute, Name, Name)

pub type State {
  // Each is in force from its minute until the next. If an old minute were balanced against today's
  // pipeline, a stage or a sender that has since been removed would look like a loss.
  pipelines: store.Table<Minute, Pipeline> = store.Table(),
  reports: store.Table<Key, Report> = store.Table(),
}

pub State is store.Tables

pub State is saved_state.Stored {
  fn rules(_before: State, _after: State, edit _tx: saved_state.Tx) {}
}

pub fn State.new() -> State { State {} }

pub const database = saved_state.Database<State>.new()

// ## Pipelines

// Puts a pipeline in force from a minute on. The first one also covers all earlier minutes.
pub fn State.adopt(edit self, pipeline: Pipeline, from: Minute) {
  for minute in @pipelines.all().from(from).keys() { @pipelines.remove(minute) }

  if @pipelines.size() == 0 {
    @pipelines.put(0, pipeline)
  } else if @pipeline_at(from) != pipeline {
    @pipelines.put(from, pipeline)
  }
}

fn State.pipeline_at(self, minute: Minute) -> Pipeline {
  var earlier = @pipelines.all().through(minute).reversed()
  latest = earlier.next() else panic("main adopts a pipeline before it serves")
  latest.value()
}

// ## Tallies

// What became of a tally. Only the first two can change the state.
pub type Outcome = accepted | disputed | partial | future | expired | unknown_stage | full

fn State.report(self, key: Key) -> Report { @reports.get(key) else :missing }

pub fn State.record(edit self, submission: Submission, window: Window) -> Outcome {
  spec its_key = (submission.minute, submission.stage, submission.sender)

  // **Resends.** They leave the whole state as it was.
  claim if result is :accepted | :disputed { tallies.covers(@report(its_key), submission.tally) }
  claim if tallies.covers((old self).report(its_key), submission.tally) {
    identical(self, old self)
  }

  claim every key: Key {
    @report(key) == (old self).report(key)
      or (key == its_key and @report(key) == (old self).report(key).updated(submission.tally))
  }

  Submission { stage, sender, minute, counting_since, tally } = submission

  // The messages that the sender counted before it restarted would look lost.
  if counting_since > minutes.start(minute) { return :partial }

  // A tally from the future would vouch for time that hasn't passed.
  if max(tally.taken_at, minutes.start(minute)) > window.now + max_clock_lead { return :future }
  if minute < window.oldest { return :expired }

  pipeline = @pipeline_at(minute)
  listed = pipeline.stages.first_where(each => each.name == stage) else return :unknown_stage
  key = (minute, stage, sender)
  before = @report(key)

  // An unlisted sender is counted too, or the messages that it handled would look lost.
  is_newcomer = before is :missing and not listed.senders.has(sender)
  if is_newcomer and @reports.count_under(minute) >= max_senders_per_minute { return :full }

  after = before.updated(tally)
  if after != before { @reports.put(key, after) }
  if after is :disputed { :disputed } else { :accepted }
}

// Removes the oldest minute and returns true, if it has expired. It has to go all at once, since
// what was left of it might not balance.
pub fn State.expire_one(edit self, window: Window) -> Bool {
  [(minute, _, _)] = @reports.all().before(window.oldest).limit(1).keys()[..] else return false
  _ = @reports.remove_range(:under(minute))
  true
}

// ## Reading

// What's known about a minute, stage by stage.
pub fn State.stages_at(self, minute: Minute) -> List<balance.Stage> {
  @pipeline_at(minute).stages
    .map(stage => balance.Stage { name: stage.name, sources: @sources(minute, stage) })
}

// The senders that are listed for a stage, followed by any others that have reported.
fn State.sources(self, minute: Minute, stage: pipelines.Stage) -> List<Source> {
  // **Missing tallies.** A listed sender is never left out, even if nothing has come from it.
  claim result.size >= stage.senders.size
  claim every at, sender in stage.senders {
    result[at].report == @report((minute, stage.name, sender))
  }

  listed = Set.of(stage.senders)
  reporters = @reports.all().under((minute, stage.name)).map(row => row.key().2)
  senders = stage.senders + reporters.filter(sender => not listed.has(sender))
  senders.map(sender => Source {
    stage: stage.name,
    sender,
    report: @report((minute, stage.name, sender)),
  })
}
