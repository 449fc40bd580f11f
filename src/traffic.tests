// Follows generated messages one by one through a model of a pipeline, and compares the verdicts
// with what really happened to them. The model knows nothing of how the verdicts are reached.
import ./balance { Verdict }
import ./counters { Counter }
import ./datagrams { Submission }
import ./fixtures { counter_of }
import ./minutes { Window }
import ./pipelines
import ./state { Outcome, State }
import ./tallies { Flow, Tally }

// Times are in seconds, and every message is created in the first minute of 1970.
const patience = 2m
const long_afterward = 10_000
const stage_count = 3

// A link is always quicker than the patience, but a queue needn't be.
table Transit    | seconds: Int {
  instant        | 0
  brief          | 20
  barely_in_time | 119
}

table Wait | seconds: Int {
  no_wait  | 0
  short    | 50
  long     | 400
}

type Fate =
  | passed
  | filtered
  | sent_to_group
  | lost_on_way
  | doubled_on_way
  | lost_inside
  | doubled_inside

data Hop { is_second_sender: Bool, transit: Transit, wait: Wait, fate: Fate }
data Message { id: u64, hops: [Hop; stage_count] }

// `releases` takes a message out of a queue, and the others add it to one of the counters.
type Action = counts(Flow) | releases
data Event { stage: Int, sender: Int, at: Int, action: Action, id: u64 }

type Place = on_way | inside
data Fault { stage: Int, place: Place, is_loss: Bool, id: u64 }

type World { events: List<Event> = [], faults: List<Fault> = [] }

// Takes one copy of a message from the time that it leaves for a stage.
fn World.travel(edit self, message: Message, stage: Int, left_at: Int) {
  hop = message.hops.get(stage) else return
  var arrivals = 1
  if stage > 0 and hop.fate is :lost_on_way | :doubled_on_way {
    is_loss = hop.fate is :lost_on_way
    @faults.push(Fault { stage, place: :on_way, is_loss, id: message.id })
    arrivals = if is_loss { 0 } else { 2 }
  }

  for _ in 0..arrivals { @handle(message, stage, left_at + hop.transit.seconds) }
}

fn World.handle(edit self, message: Message, stage: Int, arrived_at: Int) {
  hop = message.hops[stage]
  sender = if hop.is_second_sender { 1 } else { 0 }
  arrival = Event { stage, sender, at: arrived_at, action: :counts(:received), id: message.id }
  departure = Event { ..arrival, at: arrived_at + hop.wait.seconds, action: :releases }
  @events.extend([arrival, Event { ..arrival, action: :counts(:held) }, departure])

  if hop.fate is :lost_inside | :doubled_inside {
    @faults.push(Fault { stage, place: :inside, is_loss: hop.fate is :lost_inside, id: message.id })
  }

  flows: List<Flow> = match hop.fate {
    :filtered => [:dropped]
    :sent_to_group => [:copied, :copied, :sent, :sent, :sent]
    :lost_inside => []
    :doubled_inside => [:sent, :sent]
    :passed | :lost_on_way | :doubled_on_way => [:sent]
  }

  for flow in flows {
    @events.push(Event { ..departure, action: :counts(flow) })
    if flow is :sent { @travel(message, stage + 1, departure.at) }
  }
}

fn counted(events: [Event], action: Action) -> Counter {
  counter_of(events.filter(event => event.action == action).map(event => event.id))
}

fn World.submission(self, stage: Int, sender: Int, at: Int) -> Submission {
  past = @events.filter(event => event.stage == stage and event.sender == sender and event.at <= at)
  (queued, released) = (counted(past, :counts(:held)), counted(past, :releases))
  tally = Tally {
    taken_at: Moment.from_seconds(at),
    last_counted_at: Moment.from_seconds(past.map(event => event.at).max() else 0),
    received: counted(past, :counts(:received)),
    copied: counted(past, :counts(:copied)),
    dropped: counted(past, :counts(:dropped)),
    held: Counter {
      count: queued.count - released.count,
      ids: queued.ids - released.ids,
      hashes: queued.hashes - released.hashes,
    },
    sent: counted(past, :counts(:sent)),
  }

  Submission {
    stage: "s{stage}",
    sender: "n{sender}",
    minute: 0,
    counting_since: Moment.epoch(),
    tally,
  }
}

// The messages that were really lost at a place, and those that were doubled.
fn World.harm(self, stage: Int, place: Place) -> (List<u64>, List<u64>) {
  here = @faults.filter(fault => fault.stage == stage and fault.place == place)
  (
    here.filter(fault => fault.is_loss).map(fault => fault.id),
    here.filter(fault => not fault.is_loss).map(fault => fault.id),
  )
}

// Whether a verdict blames a place for nothing but what has happened there.
fn is_fair(verdict: Verdict, lost: [u64], doubled: [u64]) -> Bool {
  match verdict {
    :waiting(_) | :balanced => true
    :lost(count, id) => count <= lost.size and (id is none or lost.any(each => id == each))
    :doubled(count, id) => count <= doubled.size and (id is none or doubled.any(each => id == each))
    :mismatched => lost.size > 0 and doubled.size > 0
  }
}

// A loss and a duplicate of the same message cancel out.
fn true_verdict(lost: [u64], doubled: [u64]) -> Verdict {
  var shortfalls = Map<u64, Int>()
  for id in lost { shortfalls.get_or_insert(id, 0) += 1 }
  for id in doubled { shortfalls.get_or_insert(id, 0) -= 1 }

  shortfalls.retain((_, shortfall) => shortfall != 0)
  id: u64? = if shortfalls.size == 1 { shortfalls.keys()[0] } else { none }
  if lost.size > doubled.size { return :lost(lost.size - doubled.size, id) }
  if lost.size < doubled.size { return :doubled(doubled.size - lost.size, id) }
  if shortfalls.is_empty() { :balanced } else { :mismatched }
}

fn verdicts_of(state: State) -> List<(Int, Place, Verdict)> {
  var found = List<(Int, Place, Verdict)>()
  for stage, verdicts in balance.judge(state.stages_at(0), 0, patience) {
    if verdicts.arriving is some(verdict) { found.push((stage, :on_way, verdict)) }
    found.push((stage, :inside, verdicts.inside))
  }

  found
}

const window = Window(Moment.from_seconds(long_afterward), 24h)

fn deliver(edit state: State, submission: Submission) {
  expect state.record(submission, window) is :accepted
}

fn World.expect_last_tallies_to_find_every_fault(self, edit state: State) {
  for stage in 0..stage_count {
    for sender in 0..2 {
      deliver(edit state, @submission(stage, sender, long_afterward))
    }
  }

  for (stage, place, verdict) in verdicts_of(state) {
    (lost, doubled) = @harm(stage, place)
    expect verdict == true_verdict(lost, doubled)
  }
}

// The senders' tallies of one moment. Any of them may go missing, and rounds come in any order.
type HalfMinutes = Int where 0 <= it <= 50
data Round { at: HalfMinutes, goes_missing: [[Bool; 2]; stage_count] }
type Messages = List<Message> where it.size <= 6

test "whichever tallies arrive, no stage is blamed unfairly, and in the end every fault is found" (
  messages: Messages,
  rounds: List<Round>,
) {
  var world = World {}, state = State(), delivered = List<Submission>()
  state.adopt(pipelines.parse("s0: n0 n1\ns1: n0 n1\ns2: n0 n1"), 0)
  for message in messages { world.travel(message, 0, 30) }

  for round in rounds {
    for stage in 0..stage_count {
      for sender in 0..2 {
        if round.goes_missing[stage][sender] { continue }
        submission = world.submission(stage, sender, round.at * 30)
        deliver(edit state, submission)
        delivered.push(submission)
      }
    }

    for (stage, place, verdict) in verdicts_of(state) {
      (lost, doubled) = world.harm(stage, place)
      expect is_fair(verdict, lost, doubled)
    }
  }

  before_resends = state.stages_at(0)
  for submission in delivered.reversed() { deliver(edit state, submission) }
  expect state.stages_at(0) == before_resends

  world.expect_last_tallies_to_find_every_fault(edit state)
}

// ## Unlisted senders

type Flaw = sound | restarted | clock_ahead
type StageIndex = Int where 0 <= it < stage_count

// A tally from a stage's second sender.
data Attempt { stage: StageIndex, at: HalfMinutes, flaw: Flaw }

fn World.attempted(self, attempt: Attempt) -> (Submission, Outcome) {
  var submission = @submission(attempt.stage, 1, attempt.at * 30)
  match attempt.flaw {
    :sound => (submission, :accepted)
    :restarted => {
      submission.counting_since = Moment.from_seconds(5)
      (submission, :partial)
    }
    :clock_ahead => {
      submission.tally.taken_at += 24h
      (submission, :future)
    }
  }
}

fn World.second_sender_has_traffic(self, stage: Int, by: Int) -> Bool {
  @events.any(event => event.stage == stage and event.sender == 1 and event.at <= by)
}

test "an unlisted sender that has shown traffic gets no stage blamed, even if it was refused" (
  messages: Messages,
  attempts: List<Attempt>,
) {
  var world = World {}, state = State(), is_known = [false; stage_count]
  state.adopt(pipelines.parse("s0: n0\ns1: n0\ns2: n0"), 0)
  for message in messages { world.travel(message, 0, 30) }
  for stage in 0..stage_count {
    deliver(edit state, world.submission(stage, 0, long_afterward))
  }

  for attempt in attempts {
    (submission, outcome) = world.attempted(attempt)
    expect state.record(submission, window) == outcome
    if outcome is :accepted or world.second_sender_has_traffic(attempt.stage, attempt.at * 30) {
      is_known[attempt.stage] = true
    }

    // Only the traffic of a sender that the server can't know about may look lost or doubled.
    has_stranger = List.filled_by(stage_count, stage => {
      not is_known[stage] and world.second_sender_has_traffic(stage, long_afterward)
    })

    for (stage, place, verdict) in verdicts_of(state) {
      if has_stranger[stage] or (place is :on_way and has_stranger[stage - 1]) { continue }
      (lost, doubled) = world.harm(stage, place)
      expect is_fair(verdict, lost, doubled)
    }

    for at, stage in state.stages_at(0) {
      expect stage.sources.size == if is_known[at] { 2 } else { 1 }
    }
  }

  before_resends = state.stages_at(0)
  for attempt in attempts.reversed() {
    (submission, outcome) = world.attempted(attempt)
    expect state.record(submission, window) == outcome
    expect state.stages_at(0) == before_resends
  }

  world.expect_last_tallies_to_find_every_fault(edit state)
}
