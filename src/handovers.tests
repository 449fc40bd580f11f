// Passes one stage's queue along a line of senders that follow README.md's "Deploys", and compares
// the server's verdicts with what really happened to the messages.
import random
import ./balance { Verdict }
import ./datagrams { Announcement, Request, Submission, Verb }
import ./fixtures { counter_of, empty_tally }
import ./minutes { Minute, Window }
import ./pipelines
import ./state { State }
import ./tallies { Name, Tally }
import ./worlds { Second, Skew, Transit, is_fair, true_verdict }

// Times are in seconds from the start of this minute, by the server's clock.
const minute: Minute = 10

fn moment(at: Int) -> Moment { minutes.start(minute) + Duration.from_seconds(at) }

// ## What happens

type WarmUp = Int where 1 <= it <= 200
type Stint = Int where 0 <= it <= 500

// One sender's turn with the queue.
data Turn {
  warm_up: WarmUp,  // from its JOIN until it takes the queue over
  stint: Stint,     // from then until it stops work
  // Whether it gives the queue up as it stops. If not, that's taken over after its LEAVE.
  lets_go: Bool,
  transit: Transit,  // how long the queue then takes to reach the next sender
  skew: Skew,
}

type Turns = List<Turn> where 1 <= it.size <= 5

// The first sender receives every message, and the one at `place` in the line sees to it. If the
// line is shorter than that, it's left in the last one's queue.
type Place = Int where 0 <= it <= 5
type Fate = sent | dropped | lost | doubled
data Message { id: u64, received_at: Second, place: Place, fate: Fate }
type Messages = List<Message> where it.size <= 3

data Sender { place: Int, turn: Turn, takes_over_at: Int }

fn Sender.name(self) -> Name { "n{@place}" }
fn Sender.clock(self, at: Int) -> Moment { moment(at + @turn.skew) }
fn Sender.stops_at(self) -> Int { @takes_over_at + @turn.stint }

fn Sender.joins_at(self) -> Int {
  (if @place == 0 { 0 } else { @takes_over_at }) - @turn.warm_up
}

// A sender whose clock may be behind waits that long after it has stopped.
fn Sender.leaves_at(self) -> Int { @stops_at() + max(-@turn.skew, 0) }

fn line_up(turns: [Turn]) -> List<Sender> {
  var senders = List<Sender>(), takes_over_at = 60
  for place, turn in turns {
    sender = Sender { place, turn, takes_over_at }
    senders.push(sender)
    takes_over_at = turn.transit.seconds
      + if turn.lets_go { sender.stops_at() } else { sender.leaves_at() }
  }

  senders
}

fn Sender.gets_at(self, message: Message) -> Int {
  if @place == 0 { message.received_at } else { @takes_over_at }
}

// When a message goes from its queue, if that's while it's still counting.
fn Sender.parts_at(self, message: Message) -> Int? {
  if message.place == @place { return @takes_over_at + @turn.stint / 2 }
  if @turn.lets_go { @stops_at() } else { none }
}

fn ids(messages: [Message]) -> List<u64> { messages.map(message => message.id) }

fn with_fate(messages: [Message], fate: Fate) -> List<u64> {
  ids(messages.filter(message => message.fate == fate))
}

fn Sender.tally(self, messages: [Message], at: Int) -> Tally {
  got = messages.filter(message => message.place >= @place and @gets_at(message) <= at)
  gone = got.filter(message => @parts_at(message) is some(time) and time <= at)
  done = gone.filter(message => message.place == @place)
  changes = got.map(message => @gets_at(message)) + gone.filter_map(message => @parts_at(message))
  doubled = with_fate(done, :doubled)
  Tally {
    ..empty_tally(0),
    taken_at: @clock(at),
    last_counted_at: @clock(changes.max() else @joins_at()),
    received: counter_of(if @place == 0 { ids(got) } else { [] }),
    dropped: counter_of(with_fate(done, :dropped)),
    held: counter_of(ids(got.filter(message => not gone.has(message)))),
    sent: counter_of(with_fate(done, :sent) + doubled + doubled),
  }
}

// ## What the server hears

data Arrival { at: Int, datagram: Request }

fn Sender.announcing(self, verb: Verb, at: Int) -> Request {
  :announcement(Announcement { verb, stage: "push", sender: @name(), at: @clock(at) })
}

fn Sender.reporting(self, messages: [Message], at: Int) -> Request {
  counting_since = @clock(@joins_at())
  tally = @tally(messages, at)
  :tally(Submission { stage: "push", sender: @name(), minute, counting_since, tally })
}

const delays = [0, 0, 30, 200, 1_000, 5_000]

fn delay(edit rng: random.Rng) -> Int { delays[rng.below(delays.size)] }

// Only its JOIN is sure to come at once, since it waits for that to be acknowledged.
fn Sender.arrivals(self, messages: [Message], edit rng: random.Rng) -> List<Arrival> {
  var all: List<Arrival> = [Arrival { at: @joins_at(), datagram: @announcing(:join, @joins_at()) }]
  for at in max(@joins_at(), 0)..=@stops_at() by 90 {
    all.push(Arrival { at: at + delay(edit rng), datagram: @reporting(messages, at) })
  }

  left_at = @leaves_at()
  acknowledged_at = left_at + delay(edit rng)
  all.push(Arrival { at: acknowledged_at, datagram: @announcing(:leave, left_at) })

  // Its last tally may be taken at any time from its LEAVE on, but waits for the acknowledgment.
  taken_at = left_at + delay(edit rng)
  sent_at = max(taken_at, acknowledged_at)
  all.push(Arrival { at: sent_at + delay(edit rng), datagram: @reporting(messages, taken_at) })
  all
}

fn deliver(edit state: State, arrival: Arrival) {
  window = Window(moment(arrival.at), 24h)
  match arrival.datagram {
    :announcement(announcement) => expect state.announce(announcement, window) is :accepted
    :tally(submission) => expect state.record(submission, window) is :accepted
  }
}

// The patience is the least that README.md allows: the slowest transit, plus the difference between
// the clocks.
fn verdict(state: State, turns: [Turn], at: Int) -> Verdict {
  skews = turns.map(turn => Int(turn.skew))
  patience = 2m + Duration.from_seconds(max(skews.max() else 0, 0) - min(skews.min() else 0, 0))
  balance.judge(state.stages_at(minute, Window(moment(at), 24h)), minute, patience)[0].inside
}

test "however often a queue is handed over, no fault is invented, and in the end none is hidden" (
  turns: Turns,
  messages: Messages,
  seed: u64,
) {
  seen_to = messages.filter(message => message.place < turns.size)
  abandoned = messages.filter(message => message.place >= turns.size)
  (lost, doubled) = (with_fate(seen_to, :lost) + ids(abandoned), with_fate(seen_to, :doubled))

  var rng = random.new(seed)
  for _ in 0..10 {
    var state = State(), arrivals = List<Arrival>()
    state.adopt(pipelines.parse("push:"), 0)
    for sender in line_up(turns) { arrivals.append(sender.arrivals(messages, edit rng)) }

    for arrival in arrivals.sorted_by(each => each.at) {
      expect is_fair(verdict(state, turns, arrival.at), lost, doubled)
      deliver(edit state, arrival)
      expect is_fair(verdict(state, turns, arrival.at), lost, doubled)
    }

    expect verdict(state, turns, 20_000) == true_verdict(lost, doubled)
  }
}
