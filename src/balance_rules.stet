// What the verdicts have to be. These definitions are only for claims, and share no logic with the
// code that they check.
part of balance

// ## The rules

// Each of `sources` has a tally from `patience` after the minute, and after whatever `others` saw.
spec fn vouch_for(sources: [Source], others: [Source], minute: Minute, patience: Duration) -> Bool {
  every source in sources {
    source.report is :newest(tally)
      and tally.taken_at >= minutes.end(minute) + patience
      and every other in others {
        if other.report is :newest(seen) { tally.taken_at >= seen.last_counted_at + patience }
      }
  }
}

spec type Measure = count | ids | hashes

spec fn amount(source: Source, flow: Flow, measure: Measure) -> Int {
  :newest(tally) = source.report else return 0
  counter = match flow {
    :received => tally.received
    :copied => tally.copied
    :dropped => tally.dropped
    :held => tally.held
    :sent => tally.sent
  }

  match measure {
    :count => counter.count
    :ids => counter.ids
    :hashes => counter.hashes
  }
}

spec fn reported(sources: [Source], flow: Flow, measure: Measure) -> Int {
  sources.sum(source => amount(source, flow, measure))
}

spec fn gone_between(before: [Source], own: [Source], measure: Measure) -> Int {
  reported(before, :sent, measure) - reported(own, :received, measure)
}

// What a stage says that it added on purpose, less what it removed or is still holding.
spec fn intended_change(own: [Source], measure: Measure) -> Int {
  reported(own, :copied, measure) - reported(own, :dropped, measure) - reported(own, :held, measure)
}

spec fn gone_inside(own: [Source], measure: Measure) -> Int {
  reported(own, :received, measure) + intended_change(own, measure) - reported(own, :sent, measure)
}

// Whether the verdict describes a shortfall of this count and these sums.
spec fn describes(verdict: Verdict, count: Int, ids: Int, hashes: Int) -> Bool {
  match verdict {
    :waiting(_) => false
    :balanced => count == 0 and ids == 0 and hashes == 0
    :lost(n) => n == count and n > 0
    :doubled(n) => n == -count and n > 0
    :mismatched => count == 0 and (ids != 0 or hashes != 0)
  }
}

spec fn is_right_arriving(
  verdict: Verdict,
  before: [Source],
  own: [Source],
  minute: Minute,
  patience: Duration,
) -> Bool {
  is_complete = vouch_for(before, before, minute, patience)
    and vouch_for(before, own, minute, patience)
    and vouch_for(own, before, minute, patience)
    and vouch_for(own, own, minute, patience)
  if not is_complete { return verdict is :waiting(_) }
  describes(
    verdict,
    gone_between(before, own, :count),
    gone_between(before, own, :ids),
    gone_between(before, own, :hashes),
  )
}

spec fn is_right_inside(
  verdict: Verdict,
  own: [Source],
  minute: Minute,
  patience: Duration,
) -> Bool {
  if not vouch_for(own, own, minute, patience) { return verdict is :waiting(_) }
  describes(verdict, gone_inside(own, :count), gone_inside(own, :ids), gone_inside(own, :hashes))
}

spec fn are_right(all: [Verdicts], stages: [Stage], minute: Minute, patience: Duration) -> Bool {
  all.size == stages.size and every i in 0..stages.size {
    is_right_inside(all[i].inside, stages[i].sources, minute, patience) and match all[i].arriving {
      none => i == 0
      some(verdict) => i > 0
        and is_right_arriving(verdict, stages[i - 1].sources, stages[i].sources, minute, patience)
    }
  }
}
