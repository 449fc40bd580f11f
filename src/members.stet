// Senders that announce when they join a stage and when they leave it, in place of being listed.
import ./counters { Counter }
import ./minutes { Minute }
import ./tallies { Tally }

pub data Member { joined_at: Moment, left_at: Moment? = none }

pub fn Member.has_left_before(self, minute: Minute) -> Bool {
  @left_at is some(at) and at < minutes.start(minute)
}

// What one of this sender's tallies counts as, in a query at the time `now`.
pub fn Member.judged(self, tally: Tally, now: Moment) -> Tally {
  var judged = tally

  // Such a `last` is only the time that the sender started. A later one may be when it handed over
  // its queue.
  if tally.is_empty() and tally.last_counted_at <= @joined_at {
    judged.last_counted_at = Moment.epoch()
  }

  // A final tally can't change any more, and nothing will take its messages out of the queue.
  if @left_at is some(left_at) and tally.last_counted_at <= left_at <= tally.taken_at {
    judged.taken_at = now
    judged.held = Counter {}
    if tally.held.count > 0 { judged.last_counted_at = left_at }
  }

  judged
}
