// One sender's account of the messages that were created in one minute.
import ./counters { Counter }

// The name of a stage or a sender.
pub type Name = Text where is_name(it)

fn is_name(text: Str) -> Bool {
  1 <= text.size <= 64 and text.bytes.all(b => b.is_letter() or b.is_digit() or "-_.".has(b))
}

// The counters are running totals, apart from `held`, and are all read at the same instant.
pub data Tally {
  taken_at: Moment,
  last_counted_at: Moment,  // when a counter last changed
  received: Counter,
  copied: Counter,   // the extra copies that were made on purpose, as for a group
  dropped: Counter,  // the messages that were dropped on purpose, as by a filter
  held: Counter,     // the messages that are in the sender's queue at `taken_at`
  sent: Counter,
}
