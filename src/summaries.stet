// Adds up each stage's audits over many minutes.
import ./audits { Audit, Timing }
import ./balance { Stage }
import ./minutes { Minute }
import ./tallies { Name }

// Losses and duplicates are kept apart, so that one minute's can't cancel another's.
data StageSummary {
  minutes: Int = 0,
  waiting_minutes: Int = 0,
  mismatched_minutes: Int = 0,
  late_minutes: Int = 0,
  received: i128 = 0,
  lost: i128 = 0,
  doubled: i128 = 0,
  worst_delay: Duration = 0s,
}

pub type Summary { stages: Map<Name, StageSummary> = Map() }

pub fn Summary.new() -> Summary { Summary {} }

pub fn Summary.add_minute(edit self, stages: [Stage], minute: Minute, timing: Timing) {
  for at, audit in audits.audit(stages, minute, timing) {
    @stages.get_or_insert(stages[at].name, StageSummary {}).add(stages[at], audit)
  }
}

fn StageSummary.add(edit self, stage: Stage, audit: Audit) {
  var is_waiting = false, is_mismatched = false
  for (_, verdict) in audit.checks() {
    match verdict {
      :balanced => {}
      :waiting(_) => is_waiting = true
      :mismatched => is_mismatched = true
      :lost(count, _) => @lost += count
      :doubled(count, _) => @doubled += count
    }
  }

  @minutes += 1
  if is_waiting { @waiting_minutes += 1 }
  if is_mismatched { @mismatched_minutes += 1 }
  if audit.behind > 0 or audit.holding > 0 or audit.delay is not none { @late_minutes += 1 }
  if audit.delay is some(delay) { @worst_delay = max(@worst_delay, delay) }
  @received += balance.total(stage.sources, :received).count
}

pub fn Summary.lines(self) -> Text {
  var out = ""
  for name, stage in @stages {
    out.add("{name} in={stage.received} lost={stage.lost} doubled={stage.doubled}")
    out.add(" minutes={stage.minutes} waiting={stage.waiting_minutes}")
    out.add(" mismatched={stage.mismatched_minutes} late={stage.late_minutes}")
    out.add(" worst_delay={stage.worst_delay}\n")
  }

  out
}
