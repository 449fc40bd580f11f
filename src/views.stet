// The text that the messaging team reads. Every line ends with a newline.
import ./audits { Audit, Timing }
import ./balance { Awaited, Gap, Stage, Verdict }
import ./minutes { Minute }
import ./tallies { Name }

const max_senders_named = 10

// Each stage's counts, verdicts and delays.
pub fn minute_lines(stages: [Stage], minute: Minute, timing: Timing) -> Text {
  all_audits = audits.audit(stages, minute, timing)
  gaps = gaps_by_stage(all_audits)
  var out = ""
  for at, audit in all_audits {
    stage = stages[at]
    out.add("{stage.name} counted {counts_text(stage, gaps)}\n")
    for (check, verdict) in audit.checks() {
      out.add("{stage.name} {check} {verdict_text(verdict)}\n")
    }

    for lateness in lateness_texts(audit) { out.add("{stage.name} {lateness}\n") }
  }

  out
}

// Only what went wrong, and then a line for all the senders that are awaited.
pub fn problem_lines(stages: [Stage], minute: Minute, timing: Timing) -> Text {
  all_audits = audits.audit(stages, minute, timing)
  var out = ""
  for at, audit in all_audits {
    place = "{minutes.text(minute)} {stages[at].name}"
    for (check, verdict) in audit.checks() {
      match verdict {
        :balanced | :waiting(_) => {}
        :lost(_, _) | :doubled(_, _) | :mismatched =>
          out.add("{place} {check} {verdict_text(verdict)}\n")
      }
    }

    for lateness in lateness_texts(audit) { out.add("{place} {lateness}\n") }
  }

  awaited = all_awaited(all_audits)
  if not awaited.is_empty() {
    out.add("{minutes.text(minute)} * waiting {awaited_text(awaited)}\n")
  }

  out
}

// All that a minute's checks are waiting for in one stage. Its senders are in the order that they
// were first named. It has at most one `*`, since a marked stage is never `unheard`.
data StageGaps { senders: Set<Gap> = Set(), star: Gap? = none }

fn gaps_by_stage(all_audits: [Audit]) -> Map<Name, StageGaps> {
  var by_stage = Map<Name, StageGaps>()
  for audit in all_audits {
    if audit.verdicts.arriving is some(:waiting(awaited)) { add_gaps(edit by_stage, awaited) }
    if audit.verdicts.inside is :waiting(awaited) { add_gaps(edit by_stage, awaited) }
  }

  by_stage
}

fn add_gaps(edit by_stage: Map<Name, StageGaps>, awaited: [Awaited]) {
  for each in awaited {
    edit gaps = by_stage.get_or_insert(each.stage, StageGaps {})
    match each.gap {
      :missing(_) | :disputed(_) | :stale(_) => _ = gaps.senders.add(each.gap)
      :mark | :unheard => gaps.star = each.gap
    }
  }
}

// Each stage's senders, and then its `*`.
fn all_awaited(all_audits: [Audit]) -> List<Awaited> {
  var all = List<Awaited>()
  for stage, gaps in gaps_by_stage(all_audits) {
    for gap in gaps.senders { all.push(Awaited { stage, gap }) }
    if gaps.star is some(gap) { all.push(Awaited { stage, gap }) }
  }

  all
}

fn lateness_texts(audit: Audit) -> List<Text> {
  var texts = List<Text>()
  if audit.behind > 0 { texts.push("behind {audit.behind}") }
  if audit.holding > 0 { texts.push("holding {audit.holding}") }
  if audit.delay is some(delay) { texts.push("delayed {delay}") }
  texts
}

// A sender whose JOIN stands as its tally is left out, unless a check is waiting for it.
fn counts_text(stage: Stage, by_stage: Map<Name, StageGaps>) -> Text {
  expected = stage.sources.count(source => {
    :stand_in(stand_in) = source else return true
    by_stage.get(stage.name) is some(gaps) and gaps.senders.has(:missing(stand_in.sender))
  })

  var out = "tallies={stage.sources.count(source => source is :reporter(_, :newest(_)))}/{expected}"
  for flow in tallies.Flow.all {
    out.add(" {flow.label}={balance.total(stage.sources, flow).count}")
  }

  out
}

fn verdict_text(verdict: Verdict) -> Text {
  // No other verdict reads as one of these.
  claim result.starts_with("balanced") == (verdict is :balanced)
  claim result.starts_with("lost") == (verdict is :lost(_, _))
  claim result.starts_with("doubled") == (verdict is :doubled(_, _))

  match verdict {
    :waiting(awaited) => "waiting {awaited_text(awaited)}"
    :balanced => "balanced"
    :lost(count, id) => "lost {count}{id_text(id)}"
    :doubled(count, id) => "doubled {count}{id_text(id)}"
    :mismatched => "mismatched"
  }
}

fn id_text(id: u64?) -> Text {
  if id is some(known) { " id={known}" } else { "" }
}

fn awaited_text(awaited: [Awaited]) -> Text {
  named = awaited.first_items(max_senders_named)
    .map(each => "{each.stage}/{gap_text(each.gap)}")
    .join(" ")
  if awaited.size > max_senders_named {
    "{named} +{awaited.size - max_senders_named}"
  } else {
    named
  }
}

fn gap_text(gap: Gap) -> Text {
  match gap {
    :missing(sender) => "{sender}=missing"
    :disputed(sender) => "{sender}=disputed"
    :stale(sender) => "{sender}=stale"
    :mark => "*=full"
    :unheard => "*=missing"
  }
}

test "a long list of awaited senders is cut short" {
  awaited = List.filled(12, Awaited { stage: "a", gap: :stale("x") })
  expect awaited_text(awaited) == "{"a/x=stale ".repeat(10)}+2"
  expect awaited_text(awaited[..10]) == "a/x=stale ".repeat(10).trim_end()
}
