// What the stored data has to do. These definitions are only for claims. Keep them apart from the
// code that they check, and write the limits out, so that one slip can't change both.
part of state

// ## Pipelines

// Whether this is the last pipeline to have been adopted from that minute or an earlier one.
spec fn State.is_in_force(self, pipeline: Pipeline, minute: Minute) -> Bool {
  any from: Minute {
    from <= minute and @pipelines.row(from) == pipeline and every later: Minute {
      if from < later <= minute { not @pipelines.has(later) }
    }
  }
}

// ## Tallies

spec fn beginning(minute: Minute) -> Moment { Moment.from_seconds(minute * 60) }

spec fn may_be_short(submission: Submission) -> Bool {
  submission.counting_since > beginning(submission.minute)
}

spec fn is_ahead(submission: Submission, window: Window) -> Bool {
  submission.tally.taken_at > window.now + 10s or beginning(submission.minute) > window.now + 10s
}

// README.md's reasons for refusing a tally, in the order that they apply.
spec fn State.due_refusal(self, submission: Submission, window: Window) -> Outcome? {
  Submission { stage, sender, minute, .. } = submission
  if may_be_short(submission) { return :partial }
  if is_ahead(submission, window) { return :future }
  if minute < window.oldest { return :expired }
  if not @pipeline_at(minute).stages.any(each => each.name == stage) { return :unknown_stage }
  if @overlooks((minute, stage, sender)) and @reports.count_under(minute) >= 2_000 { return :full }
  none
}

// Whether a tally shows that its sender handled messages of a minute that has begun and is kept.
spec fn shows_traffic(submission: Submission, window: Window) -> Bool {
  Tally { received, copied, dropped, held, sent, .. } = submission.tally
  window.oldest <= submission.minute <= window.current
    and received.count + copied.count + dropped.count + held.count + sent.count > 0
}

// Whether a stage of that minute's pipeline would be balanced without this sender.
spec fn State.overlooks(self, key: Key) -> Bool {
  (minute, name, sender) = key
  stage = @pipeline_at(minute).stages.first_where(each => each.name == name) else return false
  not stage.senders.has(sender) and not @reports.has(key)
}
