// The text that the messaging team reads. Every line ends with a newline.
import ./audits { Audit, Timing }
import ./balance { Awaited, Stage, Verdict }
import ./minutes { Minute }
import ./tallies

const max_senders_named = 10

// Each stage's counts, verdicts and delays.
pub fn minute_lines(stages: [Stage], minute: Minute, timing: Timing) -> Text {
  all_audits = audits.audit(stages, minute, timing)
  awaited = all_awaited(all_audits)
  var out = ""
  for at, audit in all_audits {
    stage = stages[at]
    out.add("{stage.name} counted {counts_text(stage, awaited)}\n")
    for (check, verdict) in audit.checks() {
      out.add("{stage.name} {check} {verdict_text(verdict)}\n")
    }

    for lateness in lateness_texts(audit) { out.add("{stage.name} {lateness}\n") }
  }

  out
}

// Only what went wrong, and then a line for all the senders that are awaited.
pub fn problem_lines(stages: [Stage], minute: Minute, timing: Timing) -> Text {
  all_audits = audits.audit(stages, minute, timing)
  var out = ""
  for at, audit in all_audits {
    place = "{minutes.text(minute)} {stages[at].name}"
    for (check, verdict) in audit.checks() {
      match verdict {
        :balanced | :waiting(_) => {}
        :lost(_, _) | :doubled(_, _) | :mismatched =>
          out.add("{place} {check} {verdict_text(verdict)}\n")
      }
    }

    for lateness in lateness_texts(audit) { out.add("{place} {lateness}\n") }
  }

  awaited = all_awaited(all_audits).keys()
  if not awaited.is_empty() {
    out.add("{minutes.text(minute)} * waiting {awaited_text(with_stars_last(awaited))}\n")
  }

  out
}

fn all_awaited(all_audits: [Audit]) -> Set<Awaited> {
  var all = Set<Awaited>()
  for audit in all_audits {
    if audit.verdicts.arriving is some(:waiting(awaited)) { all.extend(awaited) }
    if audit.verdicts.inside is :waiting(awaited) { all.extend(awaited) }
  }

  all
}

// A stage's senders are together, but a later check may have added some after its `*`.
fn with_stars_last(take awaited: List<Awaited>) -> List<Awaited> {
  for at in 1..awaited.size {
    if awaited[at - 1].sender is none and awaited[at - 1].stage == awaited[at].stage {
      awaited.swap(at - 1, at)
    }
  }

  awaited
}

fn lateness_texts(audit: Audit) -> List<Text> {
  var texts = List<Text>()
  if audit.behind > 0 { texts.push("behind {audit.behind}") }
  if audit.holding > 0 { texts.push("holding {audit.holding}") }
  if audit.delay is some(delay) { texts.push("delayed {delay}") }
  texts
}

// A sender whose JOIN stands as its tally is left out, unless a check is waiting for it.
fn counts_text(stage: Stage, awaited: Set<Awaited>) -> Text {
  expected = stage.sources.count(source => {
    source.idle_until is none
      or awaited.has(Awaited { stage: source.stage, sender: source.sender, gap: :missing })
  })

  var out = "tallies={stage.sources.count(source => source.report is :newest(_))}/{expected}"
  for flow in tallies.Flow.all {
    out.add(" {flow.label}={balance.total(stage.sources, flow).count}")
  }

  out
}

fn verdict_text(verdict: Verdict) -> Text {
  // No other verdict reads as one of these.
  claim result.starts_with("balanced") == (verdict is :balanced)
  claim result.starts_with("lost") == (verdict is :lost(_, _))
  claim result.starts_with("doubled") == (verdict is :doubled(_, _))

  match verdict {
    :waiting(awaited) => "waiting {awaited_text(awaited)}"
    :balanced => "balanced"
    :lost(count, id) => "lost {count}{id_text(id)}"
    :doubled(count, id) => "doubled {count}{id_text(id)}"
    :mismatched => "mismatched"
  }
}

fn id_text(id: u64?) -> Text {
  if id is some(known) { " id={known}" } else { "" }
}

fn awaited_text(awaited: [Awaited]) -> Text {
  named = awaited.first_items(max_senders_named)
    .map(each => "{each.stage}/{each.sender else "*"}={each.gap.name}")
    .join(" ")
  if awaited.size > max_senders_named {
    "{named} +{awaited.size - max_senders_named}"
  } else {
    named
  }
}

test "a long list of awaited senders is cut short" {
  awaited = List.filled(12, Awaited { stage: "a", sender: "x", gap: :stale })
  expect awaited_text(awaited) == "{"a/x=stale ".repeat(10)}+2"
  expect awaited_text(awaited[..10]) == "a/x=stale ".repeat(10).trim_end()
}
