// All that's known about each stage in one minute: its verdicts, and how far it's running late.
//
// A stage's lateness is measured from when the stage before it finished with the minute, so a delay
// is charged where it begins, as a loss is.
import ./balance { Source, Stage, Verdict, Verdicts }
import ./minutes { Minute }

pub data Timing {
  patience: Duration,         // after this, a message that's unaccounted for is lost
  slow: Duration,             // after this, a stage that hasn't finished is late
  silence: Duration? = none,  // after this, a joined sender that has sent nothing is silent
}

pub data Audit {
  verdicts: Verdicts,
  behind: i128,      // messages that are late in arriving, while it's too early for a verdict
  holding: i128,     // messages that are late in leaving the stage's queues
  delay: Duration?,  // how long the stage took to finish, if that was slow
}

// Each verdict, with the name of the check that gave it.
pub fn Audit.checks(self) -> List<(Text, Verdict)> {
  var checks = List<(Text, Verdict)>()
  if @verdicts.arriving is some(verdict) { checks.push(("arriving", verdict)) }
  checks.push(("inside", @verdicts.inside))
  checks
}

// Returns an audit for each stage.
pub fn audit(stages: [Stage], minute: Minute, timing: Timing) -> List<Audit> {
  // Every query gets its verdicts here, so they have to be the ones that are proved.
  claim result.size == stages.size
  claim every at, each in result {
    each.verdicts == balance.judge(stages, minute, timing.patience)[at]
  }

  all_verdicts = balance.judge(stages, minute, timing.patience)
  List.filled_by(stages.size, at => {
    before: [Source] = if at == 0 { [] } else { stages[at - 1].sources }
    audit_stage(all_verdicts[at], before, stages[at].sources, minute, timing.slow)
  })
}

fn audit_stage(
  verdicts: Verdicts,
  before: [Source],
  own: [Source],
  minute: Minute,
  slow: Duration,
) -> Audit {
  handed_over_at = balance.quiet_since(before, minute)
  due_at = handed_over_at + slow
  finished_at = balance.quiet_since(own, minute)
  is_first = verdicts.arriving is none
  is_complete = (verdicts.arriving else verdicts.inside) is not :waiting(_)
  has_handover_ended = is_first or balance.have_all_reported(before, due_at)
  Audit {
    verdicts,
    behind: if is_complete { 0 } else { not_arrived_by(due_at, before, own) },
    holding: own.sum(source => held_late(source, due_at, slow, has_handover_ended)),
    delay: if is_complete and finished_at > due_at { finished_at - handed_over_at } else { none },
  }
}

// This is a lower bound. It's 0 unless each of the stage's senders has a tally from `due_at` or
// later, and a tally that's missing upstream can only make it smaller.
fn not_arrived_by(due_at: Moment, before: [Source], own: [Source]) -> i128 {
  if not balance.have_all_reported(own, due_at) { return 0 }
  max(balance.total(before, :sent).count - balance.total(own, :received).count, 0)
}

// Until the stage before has gone quiet, a message in a queue may have only just come. Then only a
// queue that has stood still is known to be late.
fn held_late(source: Source, due_at: Moment, slow: Duration, has_handover_ended: Bool) -> i128 {
  :reporter(_, :newest(tally)) = source else return 0
  has_stood_still = tally.taken_at >= tally.last_counted_at + slow
  is_late = tally.taken_at >= due_at and (has_handover_ended or has_stood_still)
  if is_late { tally.held.count } else { 0 }
}

// ## The harm that must never happen

// Whether, for all that its report shows, a sender may still be passing messages on.
spec fn may_be_sending(source: Source, minute: Minute, slow: Duration) -> Bool {
  :reporter(_, :newest(tally)) = source
    else return not (source is :stand_in(stand_in)
      and stand_in.joined_at >= minutes.end(minute) + slow)
  tally.taken_at < minutes.end(minute) + slow or tally.taken_at < tally.last_counted_at + slow
}

// The messages that a sender's own tally shows to have been in its queues for at least `slow`.
spec fn stuck_in(source: Source, slow: Duration) -> Int {
  :reporter(_, :newest(tally)) = source else return 0
  if tally.last_counted_at + slow <= tally.taken_at { tally.held.count } else { 0 }
}

// **Backlogs.** While the stage before may still be sending, a stage isn't blamed for any message
// that might have only just come.
pub proof fn a_backlog_isnt_passed_on(stages: [Stage], minute: Minute, timing: Timing, at: Int) {
  require 0 < at < stages.size
  require not balance.is_heard_from(stages[at - 1].sources)
    or any source in stages[at - 1].sources { may_be_sending(source, minute, timing.slow) }

  claim audit(stages, minute, timing)[at].holding
    <= stages[at].sources.sum(source => stuck_in(source, timing.slow))
}
