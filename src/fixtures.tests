// Values that several modules' tests use.
import ./counters { Counter }
import ./tallies { Tally }

// A tally of no messages, taken this many seconds after 1970 began.
pub fn empty_tally(at: Int) -> Tally {
  Tally {
    taken_at: Moment.from_seconds(at),
    last_counted_at: Moment.epoch(),
    received: Counter {},
    copied: Counter {},
    dropped: Counter {},
    held: Counter {},
    sent: Counter {},
  }
}

pub fn counter_of(ids: [u64]) -> Counter {
  Counter {
    count: ids.size,
    ids: ids.sum(id => i128(id)),
    hashes: ids.sum(id => i128(counters.hash(id))),
  }
}
