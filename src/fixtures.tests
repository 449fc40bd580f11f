// Values that several modules' tests use.
import ./balance { Source, StandIn }
import ./counters { Counter }
import ./tallies { Tally }

// A tally of no messages, taken this many seconds after 1970 began.
pub fn empty_tally(at: Int) -> Tally {
  Tally {
    taken_at: Moment.from_seconds(at),
    last_counted_at: Moment.epoch(),
    received: Counter {},
    copied: Counter {},
    dropped: Counter {},
    held: Counter {},
    sent: Counter {},
  }
}

pub fn counter_of(ids: [u64]) -> Counter {
  Counter {
    count: ids.size,
    ids: ids.sum(id => i128(id)),
    hashes: ids.sum(id => i128(counters.hash(id))),
  }
}

// A sender's report on the first minute of 1970, with its times in seconds.
pub fn source(
  received: [u64],
  sent: [u64],
  copied: [u64] = [],
  dropped: [u64] = [],
  held: [u64] = [],
  last: Int = 50,
  at: Int = 600,
) -> Source {
  tally = Tally {
    ..empty_tally(at),
    last_counted_at: Moment.from_seconds(last),
    received: counter_of(received),
    copied: counter_of(copied),
    dropped: counter_of(dropped),
    held: counter_of(held),
    sent: counter_of(sent),
  }

  :reporter("sender", :newest(tally))
}

pub const silent: Source =
  :stand_in(StandIn { sender: "silent", joined_at: Moment.from_seconds(-600), is_silent: true })
