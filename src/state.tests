// These add reports by `record` or `put_report`, which keep `last_reported` right, as the server
// does.
import system { FakeDisk, FakeEnv }
import tasks
import server/rules
import ./fixtures { counter_of, empty_tally }

with Fs, Disk, FileInfo, FileControl = FakeDisk.new(), Env = FakeEnv {}

const window = Window(Moment.from_seconds(3600), 1h)

fn state_with(file: Str) -> State {
  var state = State {}
  state.adopt(pipelines.parse(file), 0)
  state
}

// A table works in another way once its rows have been saved.
fn as_saved(change: pure fn(edit State)) -> State {
  with saved_state.Store = database.open_in("data", saved_state.Options {}) {
    database.change(rules.no_caller(), (state, _) => change(edit state))
    copy database.state().value
  }
}

fn as_restarted() -> State {
  with saved_state.Store = database.open_in("data", saved_state.Options {}) {
    find_last_reports()
    copy database.state().value
  }
}

fn State.submit(edit self, stage: Name, sender: Name, minute: Minute = 0) -> TallyOutcome {
  tally = empty_tally(3600)
  @record(Submission { stage, sender, minute, counting_since: Moment.epoch(), tally }, window)
}

test "the first pipeline covers the past, and a later one leaves the past alone" {
  (first, second) = (pipelines.parse("a: x"), pipelines.parse("b: x"))
  var state = State {}
  state.adopt(first, 10)
  state.adopt(second, 20)
  state.adopt(second, 30)
  expect state.pipelines.all().to_list() == [(0, first), (20, second)]

  expect state.submit("a", "x", 19) is :accepted and state.submit("a", "x", 20) is :unknown_stage
  expect state.submit("b", "x", 19) is :unknown_stage and state.submit("b", "x", 20) is :accepted
}

test "a pipeline that hasn't taken effect yet is replaced" {
  var state = state_with("a: x")
  state.adopt(pipelines.parse("b: x"), 20)
  state.adopt(pipelines.parse("a: x"), each(15, 20))
  expect state.pipelines.size() == 1
}

test "a new pipeline waits for the minutes that already have reports, and no longer" {
  (earliest, from) = each((5, 21), (20, 21), (21, 21), (22, 22))
  var state = state_with("a: x")
  for minute in [10, 20] { expect state.submit("a", "x", minute) is :accepted }

  state.adopt(pipelines.parse("b: x"), earliest)
  expect state.pipelines.all().keys() == [0, from]
}

test "each refusal begins exactly at its limit, and the first that applies is given" {
  (stage, minute, since, at, outcome) = each(
    ("a", 55, 3_300_000, 3_660_000, TallyOutcome.accepted),
    ("a", 55, 3_300_001, 3_660_000, TallyOutcome.partial),
    ("a", 55, 0, 3_660_001, TallyOutcome.future),
    ("a", 61, 0, 3_650_000, TallyOutcome.accepted),
    ("a", 62, 0, 3_650_000, TallyOutcome.future),
    ("a", 50, 0, 3_650_000, TallyOutcome.accepted),
    ("a", 49, 0, 3_650_000, TallyOutcome.expired),
    ("b", 55, 0, 3_650_000, TallyOutcome.unknown_stage),
    ("b", 49, 3_300_000, 3_660_001, TallyOutcome.partial),
    ("b", 49, 0, 3_660_001, TallyOutcome.future),
    ("b", 49, 0, 3_650_000, TallyOutcome.expired),
  )
  tally = Tally { ..empty_tally(0), taken_at: Moment.from_ms(at) }
  submission = Submission {
    stage,
    sender: "x",
    minute,
    counting_since: Moment.from_ms(since),
    tally,
  }

  var state = state_with("a: x")
  expect state.record(submission, Window(Moment.from_seconds(3650), 10m)) == outcome
  expect state.reports.size() == if outcome is :accepted { 1 } else { 0 }
}

test "unlisted senders are accepted until the minute is full, and can't crowd out listed ones" {
  var state = state_with("a: listed")
  for i in 0..max_senders_per_minute { expect state.submit("a", "s{i}") is :accepted }

  expect state.submit("a", "another") is :full
  expect state.submit("a", "another", 1) is :accepted
  expect state.submit("a", "s0") is :accepted
  expect state.submit("a", "listed") is :accepted
}

test "minutes expire one at a time, and only once they've left the window" {
  var state = state_with("a: x y")
  for minute in 0..3 {
    for sender in ["x", "y"] { expect state.submit("a", sender, minute) is :accepted }
  }

  later = Window(window.now + 2m, 1h)
  expect state.expire_one(later) and state.reports.size() == 4
  expect state.expire_one(later) and not state.expire_one(later)
  expect state.reports.all().keys() == [(2, "a", "x"), (2, "a", "y")]
}

// ## Refused tallies

const one_message = counter_of([7])
const busy_tally = Tally { ..empty_tally(3600), received: one_message, sent: one_message }

// Submits a tally for stage "a" from a sender that started during the minute.
fn State.refuse(
  edit self,
  sender: Name,
  minute: Minute = 0,
  tally: Tally = busy_tally,
  at: Window = window,
) {
  counting_since = minutes.start(minute) + 5s
  expect @record(Submission { stage: "a", sender, minute, counting_since, tally }, at) is :partial
}

test "any one count is enough to make a refused sender awaited" {
  empty = empty_tally(3600)
  tally = each(
    Tally { ..empty, received: one_message },
    Tally { ..empty, copied: one_message },
    Tally { ..empty, dropped: one_message },
    Tally { ..empty, held: one_message },
    Tally { ..empty, sent: one_message },
  )
  var state = state_with("a: listed")
  state.refuse("new", 0, tally)
  expect state.reports.all().to_list() == [((0, "a", "new"), :missing)]
}

test "a refused sender is awaited only in a minute that has begun and is still kept" {
  (minute, is_awaited) = each((49, false), (50, true), (60, true), (61, false))
  var state = state_with("a: listed")
  state.refuse("new", minute, at: Window(Moment.from_seconds(3659), 10m))
  expect state.reports.has((minute, "a", "new")) == is_awaited
}

test "a tally that's partial and came before its minute is judged afresh if it's resent" {
  var state = state_with("a: listed")
  tally = Tally { ..busy_tally, taken_at: Moment.from_seconds(3690) }
  state.refuse("new", 61, tally)
  expect state.reports.size() == 0
  state.refuse("new", 61, tally, Window(window.now + 2m, 1h))
  expect state.reports.has((61, "a", "new"))
}

test "whether a refused sender is listed goes by its minute's pipeline" {
  var state = state_with("a: x")
  state.adopt(pipelines.parse("a: y"), 20)
  state.adopt(pipelines.parse("b: z"), 30)
  for minute in [19, 20, 30] {
    for sender in ["x", "y"] { state.refuse(sender, minute) }
  }

  expect state.reports.all().keys() == [(19, "a", "y"), (20, "a", "x")]
}

test "a refused tally leaves a report alone, even an empty or a disputed one" {
  report = each(Report.newest(empty_tally(3600)), :disputed)
  var state = state_with("a: listed")
  state.put_report((0, "a", "known"), report)
  state.refuse("known")
  expect state.report((0, "a", "known")) == report
}

test "awaited senders fill a minute too, keep their places in it, and expire with it" {
  var state = state_with("a: listed")
  for i in 0..max_senders_per_minute { state.refuse("s{i}") }

  state.refuse("another")
  expect state.submit("a", "another") is :full
  expect state.reports.size() == 2_000
  expect state.submit("a", "s0") is :accepted
  expect state.submit("a", "listed") is :accepted

  expect state.expire_one(Window(window.now + 1m, 1h)) and state.reports.size() == 0
}

// ## Full minutes

fn full_state(minute: Minute) -> State {
  var state = state_with("a: listed\nb: listed")
  for i in 0..max_senders_per_minute { state.put_report((minute, "b", "s{i}"), :missing) }
  state
}

test "a full minute marks a stage only for traffic that's refused as full, or would be awaited" {
  (minute, since, at, outcome, is_marked) = each(
    (55, 0, 3_650, TallyOutcome.full, true),
    (55, 3_301, 3_650, TallyOutcome.partial, true),
    (55, 0, 3_661, TallyOutcome.future, true),
    (61, 0, 3_660, TallyOutcome.full, true),
    (61, 3_661, 3_660, TallyOutcome.partial, false),
    (61, 0, 3_661, TallyOutcome.future, false),
    (49, 0, 3_650, TallyOutcome.expired, false),
    (49, 3_301, 3_650, TallyOutcome.partial, false),
  )
  has_traffic = each(true, false)
  tally = Tally { ..empty_tally(at), held: if has_traffic { one_message } else { counter_of([]) } }
  counting_since = Moment.from_seconds(since)
  submission = Submission { stage: "a", sender: "new", minute, counting_since, tally }

  var state = full_state(minute)
  expect state.record(submission, Window(Moment.from_seconds(3650), 10m)) == outcome
  expect state.marks.all().keys() == if is_marked and has_traffic { [(minute, "a")] } else { [] }
  expect state.reports.size() == 2_000
}

test "a refused sender that a full minute already knows doesn't mark its stage" {
  var state = full_state(0)
  state.put_report((0, "a", "awaited"), :missing)
  for sender in ["listed", "awaited"] { state.refuse(sender) }

  expect state.marks.size() == 0
}

test "a mark expires with its own minute" {
  var state = full_state(1)
  expect state.submit("a", "listed", 0) is :accepted
  state.refuse("new", 1)

  later = Window(window.now + 2m, 1h)
  expect state.expire_one(later) and state.marks.size() == 1
  expect state.expire_one(later) and state.marks.size() == 0
}

// ## Joining and leaving

fn State.join(
  edit self,
  sender: Name,
  at: Int,
  during: Window = window,
  stage: Name = "a",
) -> AnnouncementOutcome {
  @announce(Announcement { verb: :join, stage, sender, at: Moment.from_seconds(at) }, during)
}

fn State.leave(edit self, sender: Name, at: Int, during: Window = window) -> AnnouncementOutcome {
  @announce(Announcement { verb: :leave, stage: "a", sender, at: Moment.from_seconds(at) }, during)
}

test "each refusal of a JOIN or a LEAVE begins exactly at its limit, and the first is given" {
  (verb, stage, sender, at, outcome) = each(
    (datagrams.Verb.join, "a", "new", 3_660_000, AnnouncementOutcome.accepted),
    (:join, "a", "new", 3_660_001, :future),
    (:join, "a", "new", 3_000_000, :accepted),
    (:join, "a", "new", 2_999_999, :expired),
    (:join, "a", "new", -1, :expired),
    (:join, "b", "new", 3_660_001, :future),
    (:join, "b", "new", 2_999_999, :expired),
    (:join, "b", "new", 3_300_000, :unknown_stage),
    (:join, "a", "listed", 3_300_000, :conflict),
    (:join, "a", "gone", 3_500_000, :conflict),
    (:leave, "a", "here", 3_300_000, :accepted),
    (:leave, "a", "here", 3_299_999, :conflict),
    (:leave, "a", "here", 2_999_999, :expired),
    (:leave, "a", "gone", 3_400_001, :conflict),
    (:leave, "a", "new", 3_660_001, :future),
    (:leave, "a", "listed", 3_300_000, :unknown_sender),
    (:leave, "b", "here", 3_300_000, :unknown_sender),
  )
  var state = state_with("a: listed")
  for name in ["here", "gone"] { expect state.join(name, 3_300) is :accepted }
  expect state.leave("gone", 3_400) is :accepted

  before = state.members.all().to_list()
  announcement = Announcement { verb, stage, sender, at: Moment.from_ms(at) }
  expect state.announce(announcement, Window(Moment.from_seconds(3650), 10m)) == outcome
  expect (state.members.all().to_list() != before) == (outcome is :accepted)
}

test "a repeat is acknowledged, even if it would now be refused" {
  var state = state_with("a:")
  expect state.join("x", 100) is :accepted and state.leave("x", 3_000) is :accepted
  before = state.members.all().to_list()

  state.adopt(pipelines.parse(each("b:", "a: x")), 61)
  during = each(Window(window.now, 10m), Window(Moment.epoch(), 1h))
  expect state.join("x", 100, during) is :accepted and state.leave("x", 3_000, during) is :accepted
  expect state.members.all().to_list() == before
}

test "a JOIN goes by the pipeline file, even before that's in force, and a LEAVE doesn't" {
  var state = state_with("a: old")
  expect state.join("x", 3_000) is :accepted
  state.adopt(pipelines.parse("a: new\nb:"), 61)
  expect state.join("old", 3_000) is :accepted and state.join("new", 3_000) is :conflict
  expect state.join("x", 3_000, stage: "b") is :accepted

  state.adopt(pipelines.parse("b:"), 61)
  expect state.join("y", 3_000) is :unknown_stage and state.leave("x", 3_000) is :accepted
}

test "a name can't join a stage that counts or awaits it in a kept minute" {
  (minute, outcome) =
    each((49, AnnouncementOutcome.accepted), (50, :conflict), (54, :conflict), (61, :conflict))
  var state = state_with("a:\nb:")
  for other in [48, 51, 54, 58] { state.put_report((other, "a", "other"), :missing) }
  state.put_report((minute, "a", "x"), each(Report.missing, :newest(busy_tally), :disputed))

  during = Window(Moment.from_seconds(3650), 10m)
  expect state.join("x", 3_600, during) == outcome
  expect state.join("x", 3_600, during, stage: "b") is :accepted
}

type Letter = Char where 'a' <= it <= 'c'

test "a name is found among any reports, however far apart their minutes are" (
  rows: List<(EarlyMinute, Letter, Letter)>,
  oldest: EarlyMinute,
) {
  spacing = each(1, 1_000_000_000)
  var state = as_saved(draft => {
    for (step, stage, sender) in rows {
      draft.put_report((step * spacing, "{stage}", "{sender}"), :missing)
    }
  })

  has_restarted = each(false, true)
  if has_restarted { state = as_restarted() }

  expect state.has_kept_report(("b", "b"), Window { ..window, oldest: oldest * spacing })
    == rows.any(((step, stage, sender)) => step >= oldest and stage == 'b' and sender == 'b')
}

test "a name is taken until the last of its minutes is removed, and then nothing is left of it" {
  var state = state_with("a:")
  for minute in [2, 0] { expect state.submit("a", "x", minute) is :accepted }

  expect state.expire_one(third_is_oldest)
  expect state.join("x", 3_600, third_is_oldest) is :conflict
  expect state.expire_one(Window(third_is_oldest.now + 1m, 1h)) and state.last_reported.size() == 0
  expect state.join("x", 3_600, third_is_oldest) is :accepted
}

// A tally with traffic from the sender "x".
fn busy_submission(minute: Minute, since: Moment) -> Submission {
  Submission { stage: "a", sender: "x", minute, counting_since: since, tally: busy_tally }
}

test "a joined sender's tally isn't partial if it has counted since its JOIN, unless it's listed" {
  (minute, since, outcome) = each(
    (30, 1_820_000, TallyOutcome.accepted),
    (30, 1_820_001, :partial),
    (20, 1_820_000, :accepted),
    (19, 1_820_000, :partial),
    (31, 1_860_000, :accepted),
  )
  var state = state_with("a: x")
  state.adopt(pipelines.parse("a:\nb: x"), 20)
  expect state.join("x", 1_820) is :accepted
  expect state.record(busy_submission(minute, Moment.from_ms(since)), window) == outcome
}

test "a tally that was partial before its sender joined is judged afresh" {
  var state = state_with("a:")
  early = Submission {
    ..busy_submission(30, Moment.from_seconds(1_820)),
    tally: empty_tally(1_830),
  }

  expect state.record(early, window) is :partial
  expect state.join("x", 1_820) is :accepted
  expect state.record(early, window) is :accepted
}

test "a full minute counts or awaits a joined sender, and doesn't mark its stage" {
  (since, outcome) = each((1_820, TallyOutcome.accepted), (1_821, :partial))
  var state = full_state(30)
  expect state.join("x", 1_820) is :accepted
  expect state.record(busy_submission(30, Moment.from_seconds(since)), window) == outcome
  expect state.reports.has((30, "a", "x")) and state.marks.size() == 0
}

// ## Forgetting those that have left

// At these times the oldest minute that's kept is the second, and then the third.
const second_is_oldest = Window(Moment.from_seconds(3719), 1h)
const third_is_oldest = Window(Moment.from_seconds(3720), 1h)

test "no more than 10,000 senders are remembered, each until its LEAVE's minute expires" {
  var state = state_with("a: listed")
  for i in 0..10_000 { expect state.join("s{i}", 0) is :accepted }

  expect state.join("s0", 0) is :accepted and state.join("s0", 1) is :conflict
  expect state.leave("s0", 119) is :accepted
  expect state.join("new", 3_600, second_is_oldest) is :full
  expect state.join("new", 3_600, third_is_oldest) is :accepted
  expect state.join("newer", 3_600, third_is_oldest) is :full
}

// Some of the rows are on disk, and the rest are still being changed.
test "the count of the LEAVEs before a minute is right, whatever has been put or removed" (
  saved: List<(Letter, Step?)>,
  edits: List<(Letter, Step?, Bool)>,
  time: Step,
) {
  spacing = each(1, 7, 100, 500_000_000)
  var state = as_saved(draft => {
    for (sender, left_at) in saved { draft.put_member(sender, left_at, spacing) }
  })

  for (sender, left_at, is_removed) in edits {
    state.put_member(sender, left_at, spacing)
    if is_removed { state.members.remove(("a", "{sender}")) }
  }

  cutoff = minutes.start(time * spacing)
  count = state.members.all().values().count(member => member.left_at is some(at) and at < cutoff)
  for limit in 0..=3 {
    expect state.has_more_leaves_than(limit, time * spacing) == (count > limit)
  }
}

fn State.put_member(edit self, sender: Letter, left_at: Step?, spacing: Size) {
  member = Member {
    joined_at: Moment.epoch(),
    left_at: left_at.map(step => minutes.start(step * spacing)),
  }

  @members.put(("a", "{sender}"), member)
}

test "a sender is removed with its LEAVE's minute, which then stays expired" {
  var state = state_with("a: listed")
  for name in ["early", "late", "staying"] { expect state.join(name, 0) is :accepted }
  expect state.leave("early", 119) is :accepted and state.leave("late", 120) is :accepted
  expect not state.expire_one(second_is_oldest)

  expect state.expire_one(third_is_oldest) and not state.expire_one(third_is_oldest)
  expect state.members.all().keys() == [("a", "late"), ("a", "staying")]
  expect state.submit("a", "listed", 1) is :expired and state.submit("a", "listed", 2) is :accepted
  expect state.join("early", 0) is :expired and state.leave("early", 119) is :expired
}

test "a forgotten sender is unknown even before it's removed, and its name is free" {
  var state = state_with("a: listed")
  expect state.join("x", 0) is :accepted and state.leave("x", 119) is :accepted
  for minute in 0..3 { expect state.submit("a", "listed", minute) is :accepted }

  expect state.join("x", 0, third_is_oldest) is :expired
  expect state.leave("x", 3_600, third_is_oldest) is :unknown_sender
  expect not state.is_closed(1)

  expect state.join("x", 3_600, third_is_oldest) is :accepted
  expect state.is_closed(1) and not state.is_closed(2)
  expect state.submit("a", "listed", 1) is :expired

  while state.expire_one(third_is_oldest) {}
  expect state.reports.all().keys() == [(2, "a", "listed")] and state.members.size() == 1
}

// ## Silent senders

// Those of the first stage.
fn State.silent_in(
  self,
  minute: Minute,
  silence: Duration?,
  during: Window = window,
) -> List<Name> {
  @stages_at(minute, during, silence)[0].sources.filter_map(source => {
    if source is :stand_in(stand_in) and stand_in.is_silent { some(stand_in.sender) } else { none }
  })
}

test "a sender is silent only once its JOIN is --silence before the minute began" {
  (silence, is_silent) = each<(Duration?, Bool)>(
    (1us, true),
    (5m, true),
    (5m + 1us, false),
    (forever, false),
    (none, false),
  )
  var state = state_with("a:")
  expect state.join("x", 1_500) is :accepted
  expect state.silent_in(30, silence).has("x") == is_silent
}

test "any report ends a silence, in its own minute and those that begin within --silence of it" {
  (silence, last) = each((59s, 30), (1m, 31), (5m - 1us, 34), (5m, 35), (5m + 59s, 35))
  var state = state_with("a:")
  expect state.join("x", 0) is :accepted
  state.put_report((30, "a", "x"), each(Report.missing, :newest(empty_tally(3600)), :disputed))
  for minute in 20..40 {
    expect state.silent_in(minute, silence).has("x") == not 30 <= minute <= last
  }
}

test "a report in a minute that's no longer kept doesn't end a silence, even before it's removed" {
  var state = state_with("a:")
  expect state.join("x", 0) is :accepted and state.submit("a", "x", 1) is :accepted
  expect state.silent_in(5, 5m, second_is_oldest).is_empty()
  expect state.silent_in(5, 5m, third_is_oldest) == ["x"]
}

test "a sender isn't silent in a minute that lists it, but may be in the next" {
  var state = state_with("a:")
  expect state.join("x", 0) is :accepted
  state.adopt(pipelines.parse("a: x"), 20)
  state.adopt(pipelines.parse("a:"), 21)
  expect [19, 20, 21].map(minute => state.silent_in(minute, 5m).has("x")) == [true, false, true]
}

type Step = Int where 0 <= it <= 6

test "the silent senders are found among any reports, with minutes or hours between them" (
  rows: List<(Step, Letter, Letter)>,
  joins: Map<Letter, Step>,
  oldest: Step,
  queried: Step,
  silence: Step,
) {
  spacing = each(1, 240)
  var state = state_with("b:")
  for (step, stage, sender) in rows {
    state.put_report((step * spacing, "{stage}", "{sender}"), :missing)
  }

  for sender, step in joins {
    state.members.put(("b", "{sender}"), Member { joined_at: minutes.start(step * spacing) })
  }

  heard = rows
    .filter(((step, stage, _)) => {
      stage == 'b' and (step == queried or (step >= oldest and 0 < queried - step <= silence))
    })
    .map(row => row.2)
  silent =
    joins.keys().filter(sender => queried - joins[sender] >= silence and not heard.has(sender))
  during = Window { ..window, oldest: oldest * spacing }
  expect state.silent_in(queried * spacing, 1m * silence * spacing, during)
    == silent.sorted().map(sender => "{sender}")
}

// ## Clocks that jump

type EarlyMinute = Int where 0 <= it <= 3

table Sender | word: Name {
  listed     | "listed"
  spare      | "spare"
}

// The server's clock and --keep, which may be different at every step.
data Setting { now: EarlyMinute, keep_minutes: EarlyMinute }

fn Setting.window(self) -> Window { Window(minutes.start(@now), 1m * @keep_minutes + 1s) }

data Arrival { minute: EarlyMinute, sender: Sender, is_partial: Bool }

fn State.receive(edit self, arrival: Arrival, setting: Setting) {
  Arrival { minute, sender, is_partial } = arrival
  counting_since = minutes.start(minute) + if is_partial { 5s } else { 0s }
  tally = Tally { ..busy_tally, taken_at: minutes.start(minute) }
  submission = Submission { stage: "a", sender: sender.word, minute, counting_since, tally }
  _ = @record(submission, setting.window())
}

type ExpiryStep = tally(Arrival) | sweep

// A minute that had only some of them could be balanced without the rest.
test "whatever the clock and --keep do, a minute has every sender that it ever had, or none" (
  steps: List<(ExpiryStep, Setting)>,
) {
  var state = state_with("a: listed"), ever = Set<Key>()
  for (step, setting) in steps {
    match step {
      :tally(arrival) => state.receive(arrival, setting)
      :sweep => _ = state.expire_one(setting.window())
    }

    ever.extend(state.reports.all().keys())
    for key in ever {
      expect state.reports.has(key) or state.reports.count_under(key.0) == 0
    }
  }
}

// ## What holds up tallies

// At this time, the minutes from 60 to 1,500 are kept.
const next_day = Window(Moment.from_seconds(90_000), 24h)

// Adds senders that are forgotten but not yet removed, senders that are remembered, and minutes
// with tallies. Only one sender has left in the first minute.
fn State.crowd(edit self, forgotten: Size, remembered: Size, minute_count: Size) {
  @adopt(pipelines.parse("a: listed") catch _ { panic("that's a pipeline") }, 0)
  for i in 0..forgotten {
    left_at = Moment.from_ms(59_999 + i * 350)
    @members.put(("a", "gone{i}"), Member { joined_at: Moment.epoch(), left_at })
  }

  for i in 0..remembered {
    left_at: Moment? = if i % 2 == 0 { Moment.from_seconds(3_600 + i) } else { none }
    @members.put(("a", "s{i}"), Member { joined_at: Moment.epoch(), left_at })
  }

  for minute in 60..60 + minute_count {
    submission = Submission { ..busy_submission(minute, Moment.epoch()), sender: "listed" }
    _ = @record(submission, next_day)
  }
}

fn crowded_state(forgotten: Size, remembered: Size, minute_count: Size) -> State {
  as_saved(state => state.crowd(forgotten, remembered, minute_count))
}

// A test counts calls and loop passes as CPU time, so this doesn't depend on the machine. It's too
// little to visit each sender, or each minute.
fn expect_little_work(state: State, change: concurrent fn(edit State)) {
  tasks.isolated(limits: tasks.Limits { cpu: :total(50us) }, () => {
    var draft = copy state
    change(edit draft)
  })
}

test "a JOIN or a LEAVE takes little work, whatever is remembered or has been forgotten" {
  (remembered, outcome) =
    each((2, AnnouncementOutcome.accepted), (9_999, :accepted), (10_000, :full))
  state = crowded_state(each(0, 10_000), remembered, each(0, 1_440))
  expect_little_work(state, draft => expect draft.join("new", 4_000, next_day) == outcome)
  expect_little_work(state, draft => expect draft.join("gone0", 4_000, next_day) == outcome)
  expect_little_work(state, draft => expect draft.join("s1", 4_000, next_day) is :conflict)
  expect_little_work(state, draft => expect draft.leave("s1", 4_000, next_day) is :accepted)
}

// `oldest` is the last minute of a wide block, so the day before it takes the most blocks to count.
test "so does a JOIN, if the forgotten senders left over a whole day, or decades apart" {
  oldest = 60_000 * 512 - 1
  (minute_count, spacing) = each((1_440, 1), (3, 10_000_000))
  (remembered, outcome) = each((9_999, AnnouncementOutcome.accepted), (10_000, :full))
  during = Window(minutes.start(oldest) + 1h, 1h)
  state = as_saved(draft => {
    draft.crowd(0, 0, 0)
    for i in 0..10_000 {
      left_at = minutes.start(oldest - (1 + i % minute_count) * spacing)
      draft.members.put(("a", "gone{i}"), Member { joined_at: Moment.epoch(), left_at })
    }

    for i in 0..remembered {
      draft.members.put(("a", "s{i}"), Member { joined_at: Moment.epoch() })
    }
  })

  expect_little_work(state, draft => expect draft.join("new", oldest * 60, during) == outcome)
}

test "so does expiry, apart from what it removes" {
  state = crowded_state(each(1, 10_000), each(0, 10_000), each(0, 1_440))
  expect_little_work(state, draft => expect draft.expire_one(next_day))
}
