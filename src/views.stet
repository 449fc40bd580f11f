// The text that the messaging team reads. Every line ends with a newline.
import ./balance { Awaited, Stage, Verdict }
import ./minutes { Minute }
import ./tallies

const max_senders_named = 10

// Each stage's counts and verdicts.
pub fn minute_lines(stages: [Stage], minute: Minute, patience: Duration) -> Text {
  var out = ""
  for at, verdicts in balance.judge(stages, minute, patience) {
    stage = stages[at]
    out.add("{stage.name} counted {counts_text(stage)}\n")
    if verdicts.arriving is some(verdict) {
      out.add("{stage.name} arriving {verdict_text(verdict)}\n")
    }

    out.add("{stage.name} inside {verdict_text(verdicts.inside)}\n")
  }

  out
}

fn counts_text(stage: Stage) -> Text {
  var out =
    "tallies={stage.sources.count(source => source.report is :newest(_))}/{stage.sources.size}"
  for flow in tallies.Flow.all {
    out.add(" {flow.label}={balance.total(stage.sources, flow).count}")
  }

  out
}

fn verdict_text(verdict: Verdict) -> Text {
  match verdict {
    :waiting(awaited) => "waiting {awaited_text(awaited)}"
    :balanced => "balanced"
    :lost(count, id) => "lost {count}{id_text(id)}"
    :doubled(count, id) => "doubled {count}{id_text(id)}"
    :mismatched => "mismatched"
  }
}

fn id_text(id: u64?) -> Text {
  if id is some(known) { " id={known}" } else { "" }
}

fn awaited_text(awaited: [Awaited]) -> Text {
  named = awaited.first_items(max_senders_named)
    .map(each => "{each.stage}/{each.sender}={each.gap.name}")
    .join(" ")
  if awaited.size > max_senders_named {
    "{named} +{awaited.size - max_senders_named}"
  } else {
    named
  }
}

test "a long list of awaited senders is cut short" {
  awaited = List.filled(12, Awaited { stage: "a", sender: "x", gap: :stale })
  expect awaited_text(awaited) == "{"a/x=stale ".repeat(10)}+2"
  expect awaited_text(awaited[..10]) == "a/x=stale ".repeat(10).trim_end()
}
