// The stored data.
part state_expiry, state_last_reported, state_leaves, state_members, state_rules, state_silence

import server/rules
import server/saved_state
import server/store
import ./balance { Source, StandIn }
import ./datagrams { Announcement, Submission }
import ./members { Member }
import ./minutes { Minute, Window }
import ./pipelines { Pipeline }
import ./tallies { Name, Report, Tally }

// How far a sender's clock may be ahead of ours.
const max_clock_lead = 10s

// Once a minute has this many, it takes no more senders, unless they're listed or have joined.
const max_senders_per_minute = 2 * pipelines.max_listed_senders

// The minute, the stage and the sender.
type Key = (Minute, Name, Name)

// The minute and the stage.
type Mark = (Minute, Name)

pub type State {
  // Each is in force from its minute until the next. If an old minute were balanced against today's
  // pipeline, a stage or a sender that has since been removed would look like a loss.
  pipelines: store.Table<Minute, Pipeline> = store.Table(),
  // A row that's `missing` is an unlisted sender that's known only from a refused tally.
  reports: store.Table<Key, Report> = store.Table(),
  last_reported: store.Table<MemberKey, Minute, store.Unsaved> = store.Table(),
  // The stages that had traffic turned away because the minute was full. They wait until it
  // expires.
  marks: store.Table<Mark, ()> = store.Table(),
  members: store.Table<MemberKey, Member, store.InMemory, MemberIndexes> = store.Table(),
  // The minute after the last one that was removed or closed. Earlier ones stay expired even if the
  // clock goes back or --keep is raised, since resends might bring back only some of their senders.
  kept_from: Minute = 0,
}

pub State is store.Tables

pub State is saved_state.Stored {
  fn rules(_before: State, _after: State, edit _tx: saved_state.Tx) {}
}

pub fn State.new() -> State { State {} }

pub const database = saved_state.Database<State>.new()

// ## Pipelines

// Puts a pipeline in force from `earliest` on, or from after the last minute that has a report if
// that's later. The first pipeline also covers all earlier minutes.
pub fn State.adopt(edit self, pipeline: Pipeline, earliest: Minute) {
  spec first = max(earliest, (old self).end_of_reports())

  // **The past.** Earlier minutes keep the pipeline that they had.
  claim every minute: Minute {
    if minute >= first or (old @pipelines).size() == 0 { @is_in_force(pipeline, minute) }
  }

  claim every minute: Minute {
    every earlier: Pipeline {
      if minute < first and (old self).is_in_force(earlier, minute) {
        @is_in_force(earlier, minute)
      }
    }
  }

  // So does any minute that has a report, whatever the clock says.
  claim every key: Key {
    every earlier: Pipeline {
      if @reports.has(key) and (old self).is_in_force(earlier, key.0) {
        @is_in_force(earlier, key.0)
      }
    }
  }

  claim identical(@reports, old @reports) and @kept_from == old @kept_from
  claim identical(@marks, old @marks) and identical(@members, old @members)
  claim identical(@last_reported, old @last_reported)

  from = max(earliest, @end_of_reports())
  prove from == first
  replaced = @pipelines.all().from(from).keys()
  for minute in replaced {
    // The proof passes without this, but only after a long search.
    invariant every earlier: Minute {
      if earlier < from {
        identical(@pipelines.row(earlier), (old @pipelines).row(earlier))
      }
    }

    @pipelines.remove(minute)
  }

  prove every later: Minute {
    if later >= from { not @pipelines.has(later) }
  }

  if @pipelines.size() == 0 {
    @pipelines.put(0, pipeline)
  } else if @pipeline_at(from) != pipeline {
    @pipelines.put(from, pipeline)
  }
}

// Whether the last pipeline comes into force later than it would if it were adopted from
// `earliest`.
pub fn State.could_adopt_sooner(self, earliest: Minute) -> Bool {
  @pipelines.all().after(max(earliest, @end_of_reports())).count() > 0
}

// The minute after the last one that has a report, or 0 if none has.
pub fn State.end_of_reports(self) -> Minute {
  claim every key: Key {
    if @reports.has(key) { key.0 < result }
  }

  claim result == 0 or any key: Key { @reports.has(key) and key.0 + 1 == result }

  var rows = @reports.all().reversed()
  last = rows.next() else return 0
  last.key().0 + 1
}

fn State.pipeline_at(self, minute: Minute) -> Pipeline {
  claim @is_in_force(result, minute)

  var earlier = @pipelines.all().through(minute).reversed()
  latest = earlier.next() else panic("main adopts a pipeline before it serves")
  latest.value()
}

// ## Tallies

// What became of a tally. Only the first two put its counts to use.
pub type TallyOutcome = accepted | disputed | partial | future | expired | unknown_stage | full

fn State.report(self, key: Key) -> Report { @reports.get(key) else :missing }

pub fn State.record(edit self, submission: Submission, window: Window) -> TallyOutcome {
  // These say all that it does. state_rules.stet proves from them that it does no harm.
  claim result == (old self).due_tally_outcome(submission, window)
  claim @has_recorded(old self, submission, window)
  claim if (old self).knows_last_reports() { @knows_last_reports() }

  Submission { stage, sender, minute, counting_since, tally } = submission
  key = (minute, stage, sender)
  has_expired = minute < @kept(window).oldest

  // The messages that the sender counted before it restarted would look lost.
  is_partial =
    counting_since > minutes.start(minute) and not @has_counted_since_joining(submission, window)

  // A tally from the future would vouch for time that hasn't passed.
  is_future = max(tally.taken_at, minutes.start(minute)) > window.now + max_clock_lead
  if is_partial or is_future {
    // It can still show that its sender handled messages. They would look lost or doubled if the
    // minute were balanced without that sender, so it's awaited.
    has_traffic = not tally.is_empty() and not has_expired and minute <= window.current
    if has_traffic and @admit(key, tally, window) is :newcomer { @put_report(key, :missing) }
    return if is_partial { :partial } else { :future }
  }

  if has_expired { return :expired }
  match @admit(key, tally, window) {
    :no_such_stage => :unknown_stage
    :turned_away => :full
    :known | :newcomer => @count_tally(key, tally)
  }
}

// A joined sender had no messages before its JOIN. That isn't known of one that the minute lists.
fn State.has_counted_since_joining(self, submission: Submission, window: Window) -> Bool {
  Submission { stage, sender, minute, counting_since, .. } = submission
  member = @member((stage, sender), window) else return false
  counting_since <= member.joined_at and @pipeline_at(minute).listing(stage, sender) is not :listed
}

// A known sender is listed, counted or awaited. A newcomer isn't yet, but there's room for it.
type Admission = known | newcomer | turned_away | no_such_stage

// Decides whether a minute takes a sender. An unlisted one is taken too, or the messages that it
// handled would look lost. If it has traffic and there's no room, its stage is marked instead.
fn State.admit(edit self, key: Key, tally: Tally, window: Window) -> Admission {
  (minute, stage, sender) = key
  match @pipeline_at(minute).listing(stage, sender) {
    :no_such_stage => :no_such_stage
    :listed => :known
    :unlisted if @reports.has(key) => :known
    :unlisted if not @is_full_for(key, window) => :newcomer
    :unlisted => {
      if not tally.is_empty() { @mark(minute, stage) }
      :turned_away
    }
  }
}

fn State.count_tally(edit self, key: Key, tally: Tally) -> TallyOutcome {
  before = @report(key)
  after = before.updated(tally)
  if after != before { @put_report(key, after) }
  if after is :disputed { :disputed } else { :accepted }
}

// A flood of refused tallies writes to the disk only once.
fn State.mark(edit self, minute: Minute, stage: Name) {
  if not @marks.has((minute, stage)) { @marks.put((minute, stage), ()) }
}

fn State.is_full_for(self, key: Key, window: Window) -> Bool {
  (minute, stage, sender) = key
  @reports.count_under(minute) >= max_senders_per_minute
    and @member((stage, sender), window) is none
}

// ## Reading

// What's known about a minute, stage by stage. With no `silence`, nobody is silent.
pub fn State.stages_at(
  self,
  minute: Minute,
  window: Window,
  silence: Duration? = none,
) -> List<balance.Stage> {
  // They're the stages of that minute's own pipeline, in its order.
  spec own = @pipeline_at(minute).stages
  claim result.size == own.size
  claim every at, stage in own {
    result[at].name == stage.name and @are_sources_of(result[at].sources, minute, stage, window)
  }

  // **Silence.** Exactly those that meet the rule are silent, and a stage's mark never is.
  claim every at, stage in own {
    every source in result[at].sources {
      balance.is_silent(source)
        == (sender_of(source) is some(sender)
          and @is_silent(minute, stage, sender, window, silence))
    }
  }

  @pipeline_at(minute).stages.map(stage => {
    var sources = @sources(minute, stage, window)
    if silence is some(period) {
      @flag_silent(edit sources, minute, stage.name, window, period)
    }

    balance.Stage { name: stage.name, sources }
  })
}

fn State.sources(self, minute: Minute, stage: pipelines.Stage, window: Window) -> List<Source> {
  // **Missing tallies.** A listed sender is never left out, even if nothing has come from it.
  claim result.size >= stage.senders.size
  claim every at, sender in stage.senders {
    result[at] == :reporter(sender, @report((minute, stage.name, sender)))
  }

  // **Duplicates.** Each sender that the minute knows of is there just once, and nobody else is,
  // apart from the stage's mark.
  claim @are_sources_of(result, minute, stage, window)
  claim every source in result { not balance.is_silent(source) }

  senders = @senders_of(minute, stage, window)
  var sources = List.filled_by(senders.size, at => {
    is_listed = at < stage.senders.size
    member: Member? = if is_listed { none } else { @member((stage.name, senders[at]), window) }
    @source((minute, stage.name, senders[at]), member, window.now)
  })

  if @marks.has((minute, stage.name)) { sources.push(:mark) }
  sources
}

// `member` is none unless the sender has joined, and the minute doesn't list it.
fn State.source(self, key: Key, member: Member?, now: Moment) -> Source {
  sender = key.2
  joined = member else return :reporter(sender, @report(key))
  match @reports.get(key) {
    none => :stand_in(StandIn { sender, joined_at: joined.joined_at })
    some(:newest(tally)) => :reporter(sender, :newest(joined.judged(tally, now)))
    some(report) => :reporter(sender, report)
  }
}

// The senders that are listed for a stage, followed by the others in the order of their names.
fn State.senders_of(self, minute: Minute, stage: pipelines.Stage, window: Window) -> List<Name> {
  claim stage.senders.is_prefix_of(result) and result.all_distinct(sender => sender)
  claim every sender: Name { result.has(sender) == @knows(minute, stage, sender, window) }

  listed = Set.of(stage.senders)
  keys = @reports.all().under((minute, stage.name)).keys()
  prove every sender: Name {
    if @reports.has((minute, stage.name, sender)) { keys.has((minute, stage.name, sender)) }
  }

  prove every key in keys {
    key.0 == minute and key.1 == stage.name and @reports.has(key)
  }

  prove keys.all_distinct(key => key)

  remembered = keys.map(key => key.2)
  prove every sender: Name {
    if keys.has((minute, stage.name, sender)) { remembered.has(sender) }
  }

  prove every sender in remembered { @reports.has((minute, stage.name, sender)) }
  prove remembered.all_distinct(sender => sender)

  others = remembered + @senders_with_stand_ins(minute, stage.name, window)
  unlisted = others.filter(sender => not listed.has(sender)).sorted()
  prove unlisted.all_distinct(sender => sender)
  prove every sender in unlisted { others.has(sender) and not stage.senders.has(sender) }
  senders = stage.senders + unlisted
  prove every sender in others { senders.has(sender) }
  senders
}
