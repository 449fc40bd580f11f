// Balances one minute's reports, on the way into each stage and inside it.
//
// Senders take their tallies at different times, so the totals can't simply be compared. But if
// every tally was taken at least `patience` after the last message that any of them counted, they
// all describe the same quiet moment. Whatever is missing then is really missing, even if newer
// tallies have gone astray.
part balance_rules

import ./counters { Total }
import ./minutes { Minute }
import ./tallies { Flow, Name, Report }

// Somebody whose messages a stage's counts have to allow for.
pub type Source =
  | reporter(sender: Name, report: Report)  // a sender that's listed, counted or awaited
  | stand_in(StandIn)                       // any other sender that has joined
  | mark                                    // all those that a full minute turned away

// A JOIN that stands as its sender's tally: an empty one, taken at that time.
pub data StandIn {
  sender: Name,
  joined_at: Moment,
  // Whether it joined, and last reported, too long ago to hold up a check that balances.
  is_silent: Bool = false,
}

// A stage has a source for each sender that's expected, whether or not it has reported.
pub data Stage { name: Name, sources: List<Source> }

// What keeps a stage's reports from being complete.
pub type Gap =
  | missing(sender: Name)
  | disputed(sender: Name)
  | stale(sender: Name)  // Its tally was taken too early to vouch for the end of the patience.
  | mark                 // The minute was full, and turned some of the stage's traffic away.
  | unheard              // The stage has no believed tally, and nobody to name.

pub data Awaited { stage: Name, gap: Gap }

// A difference has an `id` if copies of that one message make up all of it.
pub type Verdict =
  | waiting(List<Awaited>)
  | balanced
  | lost(count: i128, id: u64?)
  | doubled(count: i128, id: u64?)
  | mismatched  // as many messages as there should be, but not the same ones

// The first stage has nothing before it, and so no `arriving`.
pub data Verdicts { arriving: Verdict?, inside: Verdict }

// ## Whether the reports are complete

// The end of the minute, or the time of the last message that was counted if that's later.
pub fn quiet_since(sources: [Source], minute: Minute) -> Moment {
  claim result >= minutes.end(minute)
  claim every source in sources {
    if source is :reporter(_, :newest(tally)) { result >= tally.last_counted_at }
  }

  claim result == minutes.end(minute) or any source in sources {
    source is :reporter(_, :newest(tally)) and result == tally.last_counted_at
  }

  var latest = minutes.end(minute)
  for source in sources {
    if source is :reporter(_, :newest(tally)) { latest = max(latest, tally.last_counted_at) }
  }

  latest
}

fn gap(source: Source, deadline: Moment) -> Gap? {
  match source {
    :reporter(sender, :missing) => :missing(sender)
    :reporter(sender, :disputed) => :disputed(sender)
    :reporter(sender, :newest(tally)) => if tally.taken_at < deadline {
      :stale(sender)
    } else {
      none
    }
    :stand_in(StandIn { sender, joined_at, .. }) => if joined_at < deadline {
      :missing(sender)
    } else {
      none
    }
    :mark => :mark
  }
}

fn has_believed_tally(sources: [Source]) -> Bool {
  sources.any(source => source is :reporter(_, :newest(_)))
}

// Whether a stage has been heard from, and each of its senders has a tally from `since` or later.
pub fn have_all_reported(sources: [Source], since: Moment, excuse_silent: Bool = false) -> Bool {
  has_believed_tally(sources) and sources.all(source => {
    (excuse_silent and source is :stand_in(StandIn { is_silent: true, .. }))
      or gap(source, since) is none
  })
}

// The senders that have no tally from the deadline or later. A stage that nobody has reported for
// is awaited itself, or all that it was sent would look lost.
fn awaited(stage: Stage, deadline: Moment) -> List<Awaited> {
  claim result.is_empty()
    == (is_heard_from(stage.sources)
      and every source in stage.sources { vouches_for(source, deadline) })

  senders = stage.sources.filter_map(source => {
    Awaited { stage: stage.name, gap: try gap(source, deadline) }
  })

  if senders.is_empty() and not has_believed_tally(stage.sources) {
    return [Awaited { stage: stage.name, gap: :unheard }]
  }

  senders
}

// ## Verdicts

// Adds up the tallies that there are.
pub fn total(sources: [Source], flow: Flow) -> Total {
  claim result.count == reported(sources, flow, :count)
  claim result.ids == reported(sources, flow, :ids)
  claim result.hashes == reported(sources, flow, :hashes)

  var sum = Total {}
  for source in sources {
    if source is :reporter(_, :newest(tally)) { sum = sum.plus(tally.counter(flow).total()) }
  }

  sum
}

fn compare(due: Total, found: Total) -> Verdict {
  claim describes(result, due.count - found.count, due.ids - found.ids, due.hashes - found.hashes)

  if due.count > found.count {
    shortfall = due.minus(found)
    return :lost(shortfall.count, shortfall.sole_message())
  }

  if due.count < found.count {
    surplus = found.minus(due)
    return :doubled(surplus.count, surplus.sole_message())
  }

  if due == found { :balanced } else { :mismatched }
}

// A silent sender may still be handling messages, so any difference could be its missing tally.
// Only a check that balances is settled without it.
fn settle(verdict: Verdict, take gaps: List<Awaited>) -> Verdict {
  if gaps.is_empty() or verdict is :balanced { verdict } else { :waiting(gaps) }
}

// Compares what a stage received with what the one before it really sent, so that an earlier loss
// isn't charged again.
fn judge_arriving(before: Stage, own: Stage, minute: Minute, patience: Duration) -> Verdict {
  claim is_right_arriving(result, before.sources, own.sources, minute, patience)

  deadline = max(quiet_since(before.sources, minute), quiet_since(own.sources, minute)) + patience
  gaps = awaited(before, deadline) + awaited(own, deadline)
  can_compare = have_all_reported(before.sources, deadline, excuse_silent: true)
    and have_all_reported(own.sources, deadline, excuse_silent: true)
  if not can_compare { return :waiting(gaps) }
  settle(compare(total(before.sources, :sent), total(own.sources, :received)), gaps)
}

fn judge_inside(stage: Stage, minute: Minute, patience: Duration) -> Verdict {
  claim is_right_inside(result, stage.sources, minute, patience)

  own = stage.sources
  deadline = quiet_since(own, minute) + patience
  gaps = awaited(stage, deadline)
  if not have_all_reported(own, deadline, excuse_silent: true) { return :waiting(gaps) }
  owed = total(own, :received).plus(total(own, :copied))
  accounted_for = total(own, :sent).plus(total(own, :dropped)).plus(total(own, :held))
  settle(compare(owed, accounted_for), gaps)
}

pub fn judge(stages: [Stage], minute: Minute, patience: Duration) -> List<Verdicts> {
  claim are_right(result, stages, minute, patience)

  List.filled_by(stages.size, i => {
    own = stages[i]
    arriving: Verdict? = if i == 0 {
      none
    } else {
      judge_arriving(stages[i - 1], own, minute, patience)
    }

    Verdicts { arriving, inside: judge_inside(own, minute, patience) }
  })
}
