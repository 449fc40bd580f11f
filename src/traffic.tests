// Sends generated messages through a model of a pipeline, and compares the server's findings with
// what really happened to them.
import ./audits { Audit, Timing }
import ./balance { Awaited, Verdict }
import ./datagrams { Announcement, Submission, Verb }
import ./minutes { Minute, Window }
import ./pipelines
import ./state { State, TallyOutcome }
import ./worlds {
  Layout, Message, Place, Senders, Shift, Skew, World, flawless, is_fair, stage_count, true_verdict,
}

const long_afterward = 10_000

fn World.verdicts(
  self,
  state: State,
  at: Int = long_afterward,
  silence: Duration? = none,
) -> List<(Int, Place, Verdict)> {
  var found = List<(Int, Place, Verdict)>()
  for stage, verdicts in balance.judge(
    state.stages_at(@minute, @window(at), silence),
    @minute,
    @patience(),
  ) {
    if verdicts.arriving is some(verdict) { found.push((stage, :on_way, verdict)) }
    found.push((stage, :inside, verdicts.inside))
  }

  found
}

fn World.window(self, at: Int = long_afterward) -> Window { Window(@moment(at), 24h) }

// A tally arrives the moment that it's taken, so a clock that's ahead has to be allowed for.
fn World.deliver(edit self, edit state: State, stage: Int, sender: Int, at: Int) {
  outcome = state.record(@submission(stage, sender, at), @window(at))
  expect outcome == @due_outcome(stage, sender, at)
  if outcome is :accepted { @hear(stage, sender, at) }
}

fn World.due_outcome(self, stage: Int, sender: Int, at: Int) -> TallyOutcome {
  if @has_missed_some(stage, sender, at) { :partial } else { :accepted }
}

fn concerns(stage: Int, place: Place, stages: [Int]) -> Bool {
  stages.has(stage) or (place is :on_way and stages.has(stage - 1))
}

fn World.has_all_counts(self, stage: Int) -> Bool {
  every sender in 0..@layout.sender_count() { not @has_missed_some(stage, sender, long_afterward) }
}

// Only a check whose sender has lost its counts may be left without the whole truth.
fn World.expect_last_tallies_to_find_every_fault(
  edit self,
  edit state: State,
  strangers: [Int] = [],
) {
  for stage in 0..@layout.stage_count() {
    for sender in 0..@layout.sender_count() { @deliver(edit state, stage, sender, long_afterward) }
  }

  for (stage, place, verdict) in @verdicts(state) {
    if concerns(stage, place, strangers) { continue }
    (lost, doubled) = @harm(stage, place)
    if @has_all_counts(stage) and (place is :inside or @has_all_counts(stage - 1)) {
      expect verdict == true_verdict(lost, doubled)
    } else {
      expect is_fair(verdict, lost, doubled)
    }
  }
}

// ## Lateness

type Slow = Int where 0 < it <= 120

// Checks every finding, and not only the verdicts, against the messages that have been heard of.
fn World.expect_true_findings(self, state: State, slow: Slow) {
  for (stage, place, verdict) in @verdicts(state) {
    (lost, doubled) = @harm(stage, place)
    expect is_fair(verdict, lost, doubled)
    expect (verdict is not :waiting(_)) == @is_complete(stage, place)
  }

  timing = Timing { patience: @patience(), slow: Duration.from_seconds(slow) }
  for stage, audit in audits.audit(state.stages_at(@minute, @window()), @minute, timing) {
    @expect_exact_lateness(stage, audit, slow)
    @expect_fair_lateness(stage, audit, slow)
  }
}

// README.md's findings, worked out from the messages and not from the tallies.
fn World.expect_exact_lateness(self, stage: Int, audit: Audit, slow: Slow) {
  is_complete = @is_complete(stage, if stage == 0 { :inside } else { :on_way })
  handed_over_at = @finished_at(stage - 1)
  due_at = handed_over_at + slow
  own = @heard_events(stage)

  sent = @heard_events(stage - 1).count(event => event.action is :counts(:sent))
  received = own.count(event => event.action is :counts(:received))
  is_overdue = not is_complete and @has_heard_all_since(stage, due_at)
  expect audit.behind == if is_overdue { max(sent - received, 0) } else { 0 }

  is_timed = stage == 0 or @has_heard_all_since(stage - 1, due_at)
  overdue = own.filter(event => {
    @has_heard_since(stage, event.sender, due_at)
      and (is_timed or @has_stood_still(stage, event.sender, slow))
  })

  expect audit.holding
    == overdue.count(event => event.action is :counts(:held))
      - overdue.count(event => event.action is :releases)

  took = @finished_at(stage) - handed_over_at
  delay: Duration? = if is_complete and took > slow { Duration.from_seconds(took) } else { none }
  expect audit.delay == delay
}

// The harm would be to call a stage late for more than it has really taken over its own messages,
// give or take the difference between the clocks.
fn World.expect_fair_lateness(self, stage: Int, audit: Audit, slow: Slow) {
  trips = @trips.filter(trip => trip.stage == stage)
  error = @clock_spread()
  expect audit.behind <= trips.count(trip => not trip.arrives or trip.transit + error > slow)

  times = trips.filter(trip => trip.arrives).map(trip => trip.transit + trip.wait + error)
  if audit.delay is some(delay) { expect times.any(time => time >= delay.seconds()) }

  if not @has_resumed_unheard(stage - 1, slow) {
    expect audit.holding <= times.count(time => time > slow)
  }
}

// README.md's limit on `holding`: a stage was heard to be quiet, and has started again since.
fn World.has_resumed_unheard(self, stage: Int, slow: Slow) -> Bool {
  @has_heard_all_since(stage, @finished_at(stage) + slow)
    and @events.any(event => event.stage == stage and not @has_heard_of(event))
}

// ## Listed senders

// The senders' tallies of one moment. Any of them may go missing, and rounds come in any order.
type HalfMinutes = Int where 0 <= it <= 50
data Round { at: HalfMinutes, goes_missing: [[Bool; 2]; stage_count] }
type Messages = List<Message> where it.size <= 6

// Returns the tallies that arrived, and what became of each.
fn World.deliver_round(
  edit self,
  edit state: State,
  round: Round,
) -> List<(Submission, TallyOutcome)> {
  at = round.at * 30
  var delivered = List<(Submission, TallyOutcome)>()
  for stage in 0..@layout.stage_count() {
    for sender in 0..@layout.sender_count() {
      if round.goes_missing[stage][sender] { continue }
      @deliver(edit state, stage, sender, at)
      delivered.push((@submission(stage, sender, at), @due_outcome(stage, sender, at)))
    }
  }

  delivered
}

test "whichever tallies arrive, no stage is blamed unfairly, and in the end every fault is found" (
  messages: Messages,
  senders: Senders,
  rounds: List<Round>,
  slow: Slow,
) {
  var world = World { senders: each(senders, flawless) }
  var state = State()
  var delivered = List<(Submission, TallyOutcome)>()
  state.adopt(pipelines.parse(world.layout.pipeline_file()), 0)
  world.send(messages)

  for round in rounds {
    delivered.append(world.deliver_round(edit state, round))
    world.expect_true_findings(state, slow)
  }

  before_resends = state.stages_at(world.minute, world.window())
  for (submission, outcome) in delivered.reversed() {
    expect state.record(submission, world.window()) == outcome
  }

  expect state.stages_at(world.minute, world.window()) == before_resends

  world.expect_last_tallies_to_find_every_fault(edit state)
  world.expect_true_findings(state, slow)
}

// How old a sender's newest tally is.
type Age = Int where 0 <= it <= 30

// Rounds seldom catch a message in a queue that it's about to leave, so these tallies are timed to.
test "a stage that has just been sent a message isn't late, however old the tallies before it are" (
  messages: Messages,
  senders: Senders,
  ages: [[Age?; 2]; stage_count],
  slow: Slow,
) {
  var world = World { senders: each(senders, flawless) }
  var state = State()
  state.adopt(pipelines.parse(world.layout.pipeline_file()), 0)
  world.send(messages)

  arrivals = world.events.filter(event => event.stage > 0 and event.action is :counts(:received))
  for arrival in Set.of(arrivals).keys().sorted_by(event => event.at) {
    world.deliver(edit state, arrival.stage, arrival.sender, arrival.at)
    for sender, age in ages[arrival.stage - 1] {
      if age is some(seconds) and seconds <= arrival.at {
        world.deliver(edit state, arrival.stage - 1, sender, arrival.at - seconds)
      }
    }

    world.expect_true_findings(state, slow)
  }
}

// ## Changes of pipeline

// A minute's traffic. The server is restarted with its layout during the minute before, perhaps
// after a restart with another one that never takes effect.
data Episode { layout: Layout, false_start: Layout?, messages: Messages, senders: Senders }

type EpisodeIndex = Int where 0 <= it < 3
type Step = next_minute | tallies(EpisodeIndex, Round)
type Steps = List<Step> where it.size <= 12

fn begin(edit state: State, episode: Episode, minute: Minute) -> World {
  if episode.false_start is some(layout) {
    state.adopt(pipelines.parse(layout.pipeline_file()), minute)
  }

  state.adopt(pipelines.parse(episode.layout.pipeline_file()), minute)
  var world = World { layout: episode.layout, minute, senders: episode.senders }
  world.send(episode.messages)
  world
}

// A service that has been taken out of the pipeline may go on reporting.
fn World.expect_retired_stages_to_be_refused(self, edit state: State) {
  idle = World { minute: @minute }
  for stage, name in idle.layout.names() {
    if @layout.names().has(name) { continue }
    expect state.record(idle.submission(stage, 0, long_afterward), @window()) is :unknown_stage
  }
}

test "each minute is judged by the pipeline that its messages went through" (
  episodes: [Episode; 3],
  steps: Steps,
  slow: Slow,
) {
  var state = State(), begun = List<World>()
  for step in [Step.next_minute] + steps + [Step.next_minute, :next_minute] {
    match step {
      :next_minute => if episodes.get(begun.size) is some(episode) {
        begun.push(begin(edit state, episode, 10 + begun.size))
      }
      :tallies(index, round) =>
        _ = begun[min(index, begun.size - 1)].deliver_round(edit state, round)
    }

    for world in begun {
      world.expect_retired_stages_to_be_refused(edit state)
      expect state.stages_at(world.minute, world.window()).map(stage => stage.name)
        == world.layout.names()
      world.expect_true_findings(state, slow)
    }
  }

  for edit world in begun {
    world.expect_last_tallies_to_find_every_fault(edit state)
    world.expect_true_findings(state, slow)
  }
}

// ## Unlisted senders

type Flaw = sound | restarted | clock_ahead
type StageIndex = Int where 0 <= it < stage_count

// A tally from a stage's second sender.
data Attempt { stage: StageIndex, at: HalfMinutes, flaw: Flaw }

fn World.attempted(self, attempt: Attempt) -> (Submission, TallyOutcome) {
  var submission = @submission(attempt.stage, 1, attempt.at * 30)
  outcome = @due_outcome(attempt.stage, 1, attempt.at * 30)
  match attempt.flaw {
    :sound => (submission, outcome)
    :restarted => {
      submission.counting_since = @moment(5)
      (submission, :partial)
    }
    :clock_ahead => {
      submission.tally.taken_at += 24h
      (submission, if outcome is :partial { :partial } else { :future })
    }
  }
}

// The stages whose second sender has traffic that the server can't know about. Only that may look
// lost or doubled.
fn World.strangers(self, is_known: [Bool]) -> List<Int> {
  @events.filter(event => event.sender == 1 and not is_known[event.stage]).map(event => event.stage)
}

fn World.makes_known(self, stage: Int, at: Int, outcome: TallyOutcome) -> Bool {
  outcome is :accepted or @shows_traffic(stage, 1, at)
}

fn World.expect_only_strangers_to_mislead(self, state: State, is_known: [Bool]) {
  for (stage, place, verdict) in @verdicts(state) {
    if concerns(stage, place, @strangers(is_known)) { continue }
    (lost, doubled) = @harm(stage, place)
    expect is_fair(verdict, lost, doubled)
  }
}

test "an unlisted sender that has shown traffic gets no stage blamed, even if it was refused" (
  messages: Messages,
  senders: Senders,
  attempts: List<Attempt>,
) {
  var world = World { senders: each(senders, flawless) }
  var state = State()
  var is_known = [false; stage_count]
  state.adopt(pipelines.parse("s0: n0\ns1: n0\ns2: n0"), 0)
  world.send(messages)
  for stage in 0..stage_count { world.deliver(edit state, stage, 0, long_afterward) }

  for attempt in attempts {
    (submission, outcome) = world.attempted(attempt)
    expect state.record(submission, world.window()) == outcome
    if world.makes_known(attempt.stage, attempt.at * 30, outcome) { is_known[attempt.stage] = true }

    world.expect_only_strangers_to_mislead(state, is_known)
    for at, stage in state.stages_at(world.minute, world.window()) {
      expect stage.sources.size == if is_known[at] { 2 } else { 1 }
    }
  }

  before_resends = state.stages_at(world.minute, world.window())
  for attempt in attempts.reversed() {
    (submission, outcome) = world.attempted(attempt)
    expect state.record(submission, world.window()) == outcome
    expect state.stages_at(world.minute, world.window()) == before_resends
  }

  // A sender stays unknown only if it lost its counts before it had shown any of them.
  for stage in 0..stage_count {
    outcome = world.due_outcome(stage, 1, long_afterward)
    if world.makes_known(stage, long_afterward, outcome) { is_known[stage] = true }
  }

  world.expect_last_tallies_to_find_every_fault(edit state, world.strangers(is_known))
}

// ## Full minutes

// How many more senders a minute can take. It's never enough for every stage's second one.
type Room = Int where 0 <= it < stage_count
type Attempts = List<Attempt> where it.size <= 8

// Each stage's first sender reports, and senders with no traffic take the other places.
fn World.fill(edit self, edit state: State, room: Room) {
  for stage in 0..stage_count { @deliver(edit state, stage, 0, long_afterward) }

  // A listed sender whose tally was refused takes no place.
  idle = World {}.submission(0, 0, long_afterward)
  for i in @heard_at.size + room..2_000 {
    expect state.record(Submission { ..idle, sender: "idle{i}" }, @window()) is :accepted
  }
}

test "a sender that has shown traffic gets no stage blamed, even if there was no room for it" (
  messages: Messages,
  senders: Senders,
  room: Room,
  attempts: Attempts,
) {
  var world = World { senders: each(senders, flawless) }
  var state = State()
  var is_known = [false; stage_count]
  state.adopt(pipelines.parse("s0: n0\ns1: n0\ns2: n0"), 0)
  world.send(messages)
  world.fill(edit state, room)

  // The stages whose second senders got the last places.
  var admitted = Set<Int>()
  for attempt in attempts {
    (submission, if_room) = world.attempted(attempt)
    has_room = admitted.has(attempt.stage) or admitted.size < room
    outcome: TallyOutcome = if if_room is :accepted and not has_room { :full } else { if_room }
    expect state.record(submission, world.window()) == outcome
    if world.makes_known(attempt.stage, attempt.at * 30, outcome) {
      is_known[attempt.stage] = true
      if has_room { admitted.add(attempt.stage) }
    }

    world.expect_only_strangers_to_mislead(state, is_known)
    for at, stage in state.stages_at(world.minute, world.window()) {
      is_marked = is_known[at] and not admitted.has(at)
      expect stage.sources.count(source => source is :mark) == if is_marked { 1 } else { 0 }
    }
  }

  before_resends = state.stages_at(world.minute, world.window())
  for attempt in attempts.reversed() {
    _ = state.record(world.attempted(attempt).0, world.window())
  }

  expect state.stages_at(world.minute, world.window()) == before_resends
}

// ## Deploys

type Time = Int where -30 <= it <= 500
type Lifetime = Int where 0 <= it <= 300

// No sender is listed. A stage's first one is running already, and its second starts afresh.
data Deploy { old_stops_at: Time?, new_starts_at: Time, new_runs_for: Lifetime?, skews: [Skew; 2] }

type Deploys = [Deploy; stage_count]

fn deployed(deploys: Deploys, messages: [Message]) -> World {
  var world = World {}
  for stage, deploy in deploys {
    starts_at = Int(deploy.new_starts_at)
    world.shifts[stage] = [
      Shift { stops_at: deploy.old_stops_at.map(at => Int(at)) },
      Shift { starts_at, stops_at: deploy.new_runs_for.map(time => starts_at + time) },
    ]
    for sender, skew in deploy.skews { world.senders[stage][sender].skew = skew }
  }

  world.send(messages)
  world
}

fn World.announce(self, edit state: State, verb: Verb, stage: Int, sender: Int, at: Int, now: Int) {
  announcement = Announcement {
    verb,
    stage: @layout.names()[stage],
    sender: "n{sender}",
    at: @moment(@on_clock_of(stage, sender, at)),
  }

  expect state.announce(announcement, @window(now)) is :accepted
}

// A sender's JOIN is acknowledged before it takes any traffic. Those that have joined resend it.
fn World.join_all(self, edit state: State, now: Int) {
  for stage, pair in @shifts {
    for sender, shift in pair {
      if shift.starts_at <= now {
        @announce(edit state, :join, stage, sender, shift.starts_at, now)
      }
    }
  }
}

// As README.md asks, a sender whose clock may be behind waits that long after it has stopped.
fn World.leaves_at(self, stage: Int, sender: Int) -> Int? {
  (try @shifts[stage][sender].stops_at) + max(-@senders[stage][sender].skew, 0)
}

fn World.leave(self, edit state: State, stage: Int, sender: Int, now: Int) {
  if @leaves_at(stage, sender) is some(at) and at <= now {
    @announce(edit state, :leave, stage, sender, at, now)
  }
}

// Delivers the newest tally that a sender had taken by `at`. One that has crashed takes no last
// one.
fn World.report(
  self,
  edit state: State,
  stage: Int,
  sender: Int,
  at: Int,
  now: Int,
  crashes: Bool,
) {
  shift = @shifts[stage][sender]
  final_at = if crashes { shift.stops_at.map(time => time - 1) } else { @leaves_at(stage, sender) }
  taken_at = min(at, final_at else at)
  if taken_at < shift.starts_at { return }

  var submission = @submission(stage, sender, taken_at)
  submission.counting_since = @moment(@on_clock_of(stage, sender, shift.starts_at))
  submission.tally.last_counted_at =
    max(submission.tally.last_counted_at, submission.counting_since)
  expect state.record(submission, @window(now)) is :accepted
}

// What reaches the server from a sender at some time. Anything else has gone missing so far.
data News { tally_age: Lifetime?, has_leave: Bool }
data Bulletin { at: HalfMinutes, news: [[News; 2]; stage_count] }

// With a short --silence, a stage's first sender is silent until it reports, though it's working.
fn World.expect_fair_verdicts(self, state: State, now: Int) {
  with_silence = @verdicts(state, now, 1m)
  for at, (stage, place, verdict) in @verdicts(state, now) {
    (lost, doubled) = @harm(stage, place)
    expect is_fair(verdict, lost, doubled)

    settled = with_silence[at].2
    expect settled == verdict or (settled is :balanced and verdict is :waiting(_))
  }
}

fn World.expect_bulletins_to_blame_fairly(
  self,
  edit state: State,
  bulletins: [Bulletin],
  crashes: [[Bool; 2]; stage_count],
) {
  state.adopt(pipelines.parse("s0:\ns1:\ns2:"), 0)
  for bulletin in bulletins.sorted_by(each => each.at) {
    now = bulletin.at * 30
    @join_all(edit state, now)
    for stage, pair in bulletin.news {
      for sender, news in pair {
        if news.has_leave { @leave(edit state, stage, sender, now) }
        if news.tally_age is some(age) {
          @report(edit state, stage, sender, now - age, now, crashes[stage][sender])
        }

        @expect_fair_verdicts(state, now)
      }
    }
  }
}

fn World.report_all(self, edit state: State, crashes: [[Bool; 2]; stage_count]) {
  @join_all(edit state, long_afterward)
  for stage in 0..stage_count {
    for sender in 0..2 {
      @leave(edit state, stage, sender, long_afterward)
      @report(edit state, stage, sender, long_afterward, long_afterward, crashes[stage][sender])
      @expect_fair_verdicts(state, long_afterward)
    }
  }
}

test "whatever goes missing, a deploy invents no fault, and in the end it hides none" (
  messages: Messages,
  deploys: Deploys,
  bulletins: List<Bulletin>,
) {
  world = deployed(deploys, messages)
  no_crashes = [[false; 2]; stage_count]
  var state = State()
  world.expect_bulletins_to_blame_fairly(edit state, bulletins, no_crashes)

  world.report_all(edit state, no_crashes)
  for (stage, place, verdict) in world.verdicts(state) {
    (lost, doubled) = world.harm(stage, place)
    expect verdict == true_verdict(lost, doubled)
  }

  before_resends = state.stages_at(world.minute, world.window())
  world.report_all(edit state, no_crashes)
  expect state.stages_at(world.minute, world.window()) == before_resends
}

test "a joined sender that crashes gets no stage blamed unfairly" (
  messages: Messages,
  deploys: Deploys,
  bulletins: List<Bulletin>,
  crashes: [[Bool; 2]; stage_count],
) {
  world = deployed(deploys, messages)
  var state = State()
  world.expect_bulletins_to_blame_fairly(edit state, bulletins, crashes)
  world.report_all(edit state, crashes)
}

test "a sender that died long ago holds up just the checks that have a fault" (
  messages: Messages,
  deploys: Deploys,
  dead_in: StageIndex,
) {
  world = deployed(deploys, messages)
  var state = State()
  state.adopt(pipelines.parse("s0:\ns1:\ns2:"), 0)
  joining = Announcement {
    verb: :join,
    stage: "s{dead_in}",
    sender: "dead",
    at: world.moment(-300),
  }

  expect state.announce(joining, world.window()) is :accepted
  world.report_all(edit state, [[false; 2]; stage_count])

  waiting = Verdict.waiting([Awaited { stage: joining.stage, gap: :missing("dead") }])
  for (stage, place, verdict) in world.verdicts(state, silence: 5m) {
    (lost, doubled) = world.harm(stage, place)
    truth = true_verdict(lost, doubled)
    is_held_up = truth is not :balanced and concerns(stage, place, [dead_in])
    expect verdict == if is_held_up { waiting } else { truth }
  }
}
