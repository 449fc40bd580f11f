// A model of a pipeline, which follows messages one by one and says what each sender would report.
// It knows nothing of how the findings are reached.
import ./balance { Verdict }
import ./counters { Counter }
import ./datagrams { Submission }
import ./fixtures { counter_of }
import ./minutes { Minute }
import ./tallies { Flow, Tally }

// Times are in seconds from the start of the minute, by the clock that dates the messages.
pub const stage_count = 3

// A link is always quicker than the patience, but a queue needn't be.
pub table Transit | seconds: Int {
  instant         | 0
  brief           | 20
  barely_in_time  | 119
}

pub table Wait | seconds: Int {
  no_wait      | 0
  momentary    | 1
  short        | 50
  long         | 400
}

pub type Fate =
  | passed
  | filtered
  | sent_to_group
  | lost_on_way
  | doubled_on_way
  | lost_inside
  | doubled_inside

pub data Hop { is_second_sender: Bool, transit: Transit, wait: Wait, fate: Fate }
pub type Second = Int where 0 <= it < 60
pub data Message { id: u64, created_at: Second, hops: [Hop; stage_count] }

// How far a sender's clock is ahead.
pub type Skew = Int where -10 <= it <= 10

// A sender that restarts loses its counts, but not its queue.
pub type RestartTime = Int where -20 <= it <= 1_500
pub data Sender { skew: Skew = 0, restarts_at: RestartTime? = none }
pub type Senders = [[Sender; 2]; stage_count]

pub const flawless: Senders = [[Sender {}; 2]; stage_count]

// A sender takes messages from the second that it starts to the second that it stops.
pub data Shift { starts_at: Int = -300, stops_at: Int? = none }

// `releases` takes a message out of a queue, and the others add it to one of the counters.
pub type Action = counts(Flow) | releases
pub data Event { stage: Int, sender: Int, at: Int, action: Action, id: u64 }

pub type Place = on_way | inside
pub data Fault { stage: Int, place: Place, is_loss: Bool, id: u64 }

// One copy's way through a stage, from the time that it left the one before.
pub data Trip { stage: Int, arrives: Bool, transit: Int, wait: Int }

// Which services the messages pass through, in order. A stage is known by its position here.
pub table Route | names: Text {
  whole         | "s0 s1 s2"
  reordered     | "s0 s2 s1"
  shortened     | "s0 s2"
  beheaded      | "s1 s2"
}

pub data Layout { route: Route = :whole, has_second_senders: Bool = true }

pub fn Layout.names(self) -> List<Text> { @route.names.words().map(name => copy name) }
pub fn Layout.stage_count(self) -> Int { @names().size }

pub fn Layout.sender_count(self) -> Int {
  if @has_second_senders { 2 } else { 1 }
}

pub fn Layout.pipeline_file(self) -> Text {
  senders = List.filled_by(@sender_count(), sender => "n{sender}").join(" ")
  @names().map(name => "{name}: {senders}").join("\n")
}

pub data World {
  layout: Layout = Layout {},
  minute: Minute = 10,
  senders: Senders = flawless,
  shifts: [[Shift; 2]; stage_count] = [[Shift {}; 2]; stage_count],
  events: List<Event> = [],
  faults: List<Fault> = [],
  trips: List<Trip> = [],
  // For each stage and sender, the time of the newest tally that has reached the server.
  heard_at: Map<(Int, Int), Int> = Map(),
}

pub fn World.send(edit self, messages: [Message]) {
  for message in messages { @travel(message, 0, message.created_at) }
}

pub fn World.moment(self, at: Int) -> Moment { minutes.start(@minute) + Duration.from_seconds(at) }

pub fn World.on_clock_of(self, stage: Int, sender: Int, at: Int) -> Int {
  at + @senders[stage][sender].skew
}

// The most that any two clocks differ by.
pub fn World.clock_spread(self) -> Int {
  skews = @senders.flat_map(pair => pair.map(sender => Int(sender.skew)))
  max(skews.max() else 0, 0) - min(skews.min() else 0, 0)
}

// The least that README.md allows: the slowest link, plus the difference between the clocks.
pub fn World.patience(self) -> Duration { 2m + Duration.from_seconds(@clock_spread()) }

// Takes one copy of a message from the time that it leaves for a stage.
fn World.travel(edit self, message: Message, stage: Int, left_at: Int) {
  if stage == @layout.stage_count() { return }
  hop = message.hops[stage]
  var arrivals = 1
  if stage > 0 and hop.fate is :lost_on_way | :doubled_on_way {
    is_loss = hop.fate is :lost_on_way
    @faults.push(Fault { stage, place: :on_way, is_loss, id: message.id })
    arrivals = if is_loss { 0 } else { 2 }
  }

  trip = Trip { stage, arrives: arrivals > 0, transit: hop.transit.seconds, wait: hop.wait.seconds }
  @trips.grow_by(max(arrivals, 1), trip)
  for _ in 0..arrivals { @handle(message, stage, left_at + trip.transit) }
}

fn World.is_working(self, stage: Int, sender: Int, at: Int) -> Bool {
  shift = @shifts[stage][sender]
  shift.starts_at <= at <= (shift.stops_at else at)
}

// If its sender stops first, the stage's other one takes a message out of that queue, over the same
// link that it came by. Returns how it then leaves, or none if nobody was there to see to it.
fn World.handed_over(edit self, departure: Event, transit: Transit) -> Event? {
  Event { stage, sender, .. } = departure
  stopped_at = @shifts[stage][sender].stops_at else return departure
  if departure.at <= stopped_at { return departure }

  heir = 1 - sender
  taken_at = stopped_at + transit.seconds
  at = max(departure.at, taken_at)
  if not (@is_working(stage, heir, taken_at) and @is_working(stage, heir, at)) { return none }
  @events.push(Event { ..departure, sender: heir, at: taken_at, action: :counts(:held) })
  Event { ..departure, sender: heir, at }
}

fn World.handle(edit self, message: Message, stage: Int, arrived_at: Int) {
  hop = message.hops[stage]
  first_choice = if hop.is_second_sender and @layout.has_second_senders { 1 } else { 0 }
  sender = if @is_working(stage, first_choice, arrived_at) {
    first_choice
  } else {
    1 - first_choice
  }

  if not @is_working(stage, sender, arrived_at) {
    if stage > 0 {
      @faults.push(Fault { stage, place: :on_way, is_loss: true, id: message.id })
    }

    return
  }

  arrival = Event { stage, sender, at: arrived_at, action: :counts(:received), id: message.id }
  @events.extend([arrival, Event { ..arrival, action: :counts(:held) }])
  planned = Event { ..arrival, at: arrived_at + hop.wait.seconds, action: :releases }
  departure = @handed_over(planned, hop.transit) else {
    @faults.push(Fault { stage, place: :inside, is_loss: true, id: message.id })
    return
  }

  @events.push(departure)
  if hop.fate is :lost_inside | :doubled_inside {
    @faults.push(Fault { stage, place: :inside, is_loss: hop.fate is :lost_inside, id: message.id })
  }

  flows: List<Flow> = match hop.fate {
    :filtered => [:dropped]
    :sent_to_group => [:copied, :copied, :sent, :sent, :sent]
    :lost_inside => []
    :doubled_inside => [:sent, :sent]
    :passed | :lost_on_way | :doubled_on_way => [:sent]
  }

  for flow in flows {
    @events.push(Event { ..departure, action: :counts(flow) })
    if flow is :sent { @travel(message, stage + 1, departure.at) }
  }
}

fn counted(events: [Event], action: Action) -> Counter {
  counter_of(events.filter(event => event.action == action).map(event => event.id))
}

// When a sender last lost its counts, if it had done so by a time.
fn World.restarted_at(self, stage: Int, sender: Int, by: Int) -> Int? {
  at = try @senders[stage][sender].restarts_at
  if at <= by { at } else { none }
}

// As README.md asks, a sender whose clock may be behind adds that much to its `since`.
fn World.counting_since(self, stage: Int, sender: Int, by: Int) -> Moment {
  at = @restarted_at(stage, sender, by) else return Moment.epoch()
  @moment(@on_clock_of(stage, sender, at) + max(-@senders[stage][sender].skew, 0))
}

pub fn World.has_missed_some(self, stage: Int, sender: Int, by: Int) -> Bool {
  @counting_since(stage, sender, by) > @moment(0)
}

pub fn World.submission(self, stage: Int, sender: Int, at: Int) -> Submission {
  past = @events.filter(event => event.stage == stage and event.sender == sender and event.at <= at)
  restarted_at = @restarted_at(stage, sender, at)
  remembered = past.filter(event => event.at >= (restarted_at else event.at))
  changed_at = remembered.map(event => event.at).max() else restarted_at
  (queued, released) = (counted(past, :counts(:held)), counted(past, :releases))
  tally = Tally {
    taken_at: @moment(@on_clock_of(stage, sender, at)),
    last_counted_at: changed_at.map(time => @moment(@on_clock_of(stage, sender, time)))
      else Moment.epoch(),
    received: counted(remembered, :counts(:received)),
    copied: counted(remembered, :counts(:copied)),
    dropped: counted(remembered, :counts(:dropped)),
    held: Counter {
      count: queued.count - released.count,
      ids: queued.ids - released.ids,
      hashes: queued.hashes - released.hashes,
    },
    sent: counted(remembered, :counts(:sent)),
  }

  Submission {
    stage: @layout.names()[stage],
    sender: "n{sender}",
    minute: @minute,
    counting_since: @counting_since(stage, sender, at),
    tally,
  }
}

// Whether a sender has a message in its queue, or has handled one since it last restarted.
pub fn World.shows_traffic(self, stage: Int, sender: Int, at: Int) -> Bool {
  since = @restarted_at(stage, sender, at) else 0
  own = @events.filter(event => event.stage == stage and event.sender == sender and event.at <= at)
  own.count(event => event.action is :counts(:held)) > own.count(event => event.action is :releases)
    or own.any(event => event.at >= since and event.action is not :counts(:held) | :releases)
}

// The messages that were really lost at a place, and those that were doubled.
pub fn World.harm(self, stage: Int, place: Place) -> (List<u64>, List<u64>) {
  here = @faults.filter(fault => fault.stage == stage and fault.place == place)
  (
    here.filter(fault => fault.is_loss).map(fault => fault.id),
    here.filter(fault => not fault.is_loss).map(fault => fault.id),
  )
}

// Whether a verdict blames a place for nothing but what has happened there.
pub fn is_fair(verdict: Verdict, lost: [u64], doubled: [u64]) -> Bool {
  match verdict {
    :waiting(_) | :balanced => true
    :lost(count, id) => count <= lost.size and (id is none or lost.any(each => id == each))
    :doubled(count, id) => count <= doubled.size and (id is none or doubled.any(each => id == each))
    :mismatched => lost.size > 0 and doubled.size > 0
  }
}

// A loss and a duplicate of the same message cancel out.
pub fn true_verdict(lost: [u64], doubled: [u64]) -> Verdict {
  var shortfalls = Map<u64, Int>()
  for id in lost { shortfalls.get_or_insert(id, 0) += 1 }
  for id in doubled { shortfalls.get_or_insert(id, 0) -= 1 }

  shortfalls.retain((_, shortfall) => shortfall != 0)
  id: u64? = if shortfalls.size == 1 { shortfalls.keys()[0] } else { none }
  if lost.size > doubled.size { return :lost(lost.size - doubled.size, id) }
  if lost.size < doubled.size { return :doubled(doubled.size - lost.size, id) }
  if shortfalls.is_empty() { :balanced } else { :mismatched }
}

// ## What the server has heard

pub fn World.hear(edit self, stage: Int, sender: Int, at: Int) {
  @heard_at[(stage, sender)] = max(@heard_at.get((stage, sender)) else at, at)
}

pub fn World.has_heard_of(self, event: Event) -> Bool {
  @heard_at.get((event.stage, event.sender)) is some(at) and event.at <= at
}

pub fn World.heard_events(self, stage: Int) -> List<Event> {
  @events.filter(event => event.stage == stage and @has_heard_of(event))
}

// When a stage finished with the minute, by its own clocks, as far as anyone has heard.
pub fn World.finished_at(self, stage: Int) -> Int {
  times = @heard_events(stage).map(event => @on_clock_of(stage, event.sender, event.at))
  max(times.max() else 60, 60)
}

pub fn World.has_heard_since(self, stage: Int, sender: Int, time: Int) -> Bool {
  @heard_at.get((stage, sender)) is some(at) and @on_clock_of(stage, sender, at) >= time
}

pub fn World.has_heard_all_since(self, stage: Int, time: Int) -> Bool {
  every sender in 0..@layout.sender_count() { @has_heard_since(stage, sender, time) }
}

// Whether nothing happened at a sender in the seconds before its newest tally.
pub fn World.has_stood_still(self, stage: Int, sender: Int, seconds: Int) -> Bool {
  at = @heard_at.get((stage, sender)) else return false
  not @events.any(event => {
    event.stage == stage and event.sender == sender and at - seconds < event.at <= at
  })
}

pub fn World.is_complete(self, stage: Int, place: Place) -> Bool {
  concerned: List<Int> = if place is :on_way { [stage - 1, stage] } else { [stage] }
  concerned.all(each => {
    concerned.all(other => @has_heard_all_since(each, @finished_at(other) + @patience().seconds()))
  })
}
