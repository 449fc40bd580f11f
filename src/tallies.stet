// One sender's account of the messages that were created in one minute.
import ./counters { Counter }

// The name of a stage or a sender.
pub type Name = Text where is_name(it)

fn is_name(text: Str) -> Bool {
  1 <= text.size <= 64 and text.bytes.all(b => b.is_letter() or b.is_digit() or "-_.".has(b))
}

// The counters are running totals, apart from `held`, and are all read at the same instant.
pub data Tally {
  taken_at: Moment,
  last_counted_at: Moment,  // when a counter last changed
  received: Counter,
  copied: Counter,   // the extra copies that were made on purpose, as for a group
  dropped: Counter,  // the messages that were dropped on purpose, as by a filter
  held: Counter,     // the messages that are in the sender's queue at `taken_at`
  sent: Counter,
}

// A tally's counters, with the labels that the protocol gives them.
pub table Flow | label: Str {
  received     | "in"
  copied       | "copied"
  dropped      | "dropped"
  held         | "held"
  sent         | "out"
}

pub fn Tally.counter(self, flow: Flow) -> Counter {
  match flow {
    :received => @received
    :copied => @copied
    :dropped => @dropped
    :held => @held
    :sent => @sent
  }
}

pub fn Tally.is_empty(self) -> Bool { Flow.all.all(flow => @counter(flow).count == 0) }

// Whether `later` is this tally again, or a later one in which nothing has gone back.
fn Tally.leads_to(self, later: Tally) -> Bool {
  self == later
    or (@taken_at < later.taken_at
      and @last_counted_at <= later.last_counted_at
      and @received.can_grow_into(later.received)
      and @copied.can_grow_into(later.copied)
      and @dropped.can_grow_into(later.dropped)
      and @sent.can_grow_into(later.sent))
}

// What's known from one sender about one minute. It's disputed for good once two of the sender's
// tallies contradict each other, as when two processes share a name. Believing either of them could
// report the other's messages as lost.
pub type Report = missing | newest(Tally) | disputed

// Whether the report has already taken this tally into account.
pub spec fn covers(report: Report, tally: Tally) -> Bool {
  report is :disputed or (report is :newest(kept) and tally.leads_to(kept))
}

// The contradictions that are looked for. README.md's limits name one that isn't. This is kept
// apart from `leads_to`, so that one slip can't change both.
spec fn contradict(earlier: Tally, later: Tally) -> Bool {
  if earlier.taken_at == later.taken_at { return earlier != later }
  later.last_counted_at < earlier.last_counted_at
    or has_forgotten(earlier.received, later.received)
    or has_forgotten(earlier.copied, later.copied)
    or has_forgotten(earlier.dropped, later.dropped)
    or has_forgotten(earlier.sent, later.sent)
}

spec fn has_forgotten(earlier: Counter, later: Counter) -> Bool {
  later.count < earlier.count
    or later.ids < earlier.ids
    or later.hashes < earlier.hashes
    or (later.count == earlier.count and later != earlier)
}

pub fn Report.updated(self, tally: Tally) -> Report {
  // **Resends.** Once a tally has arrived it stays covered, and a covered one changes nothing.
  claim covers(result, tally)
  claim every earlier: Tally {
    if covers(self, earlier) { covers(result, earlier) }
  }

  claim if covers(self, tally) { result == self }

  // A sender's first tally is kept, and so is each that follows from the last.
  claim if self is :missing or (self is :newest(kept) and kept.leads_to(tally)) {
    result == :newest(tally)
  }

  // **Disputes.** The later of two tallies is believed, unless they contradict each other.
  claim if self is :newest(kept) {
    (earlier, later) = if tally.taken_at < kept.taken_at { (tally, kept) } else { (kept, tally) }
    result == if contradict(earlier, later) { Report.disputed } else { :newest(later) }
  }

  match self {
    :missing => :newest(tally)
    :newest(kept) if tally.leads_to(kept) => self
    :newest(kept) if kept.leads_to(tally) => :newest(tally)
    :newest(_) | :disputed => :disputed
  }
}

spec fn report_after(history: [Tally]) -> Report {
  claim every tally in history { covers(result, tally) }

  latest = history.last() else return :missing
  report_after(history[..history.size - 1]).updated(latest)
}

// **Resends.** Whatever has arrived, and in whatever order, none of it matters if it arrives again.
pub proof fn resends_change_nothing(history: [Tally], resent: Tally) {
  require history.has(resent)

  claim report_after(history).updated(resent) == report_after(history)
}
