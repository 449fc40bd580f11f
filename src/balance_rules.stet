// What the verdicts have to be. These definitions are only for claims. Keep them apart from the
// code that they check.
part of balance

// ## The rules

pub spec fn is_heard_from(sources: [Source]) -> Bool {
  any source in sources { source is :reporter(_, :newest(_)) }
}

// Whether a sender's tally is from this time or later, or else the JOIN that stands for it is.
pub spec fn vouches_for(source: Source, time: Moment) -> Bool {
  match source {
    :reporter(_, :newest(tally)) => tally.taken_at >= time
    :stand_in(stand_in) => stand_in.joined_at >= time
    :reporter(_, :missing | :disputed) | :mark => false
  }
}

pub spec fn is_silent(source: Source) -> Bool {
  source is :stand_in(stand_in) and stand_in.is_silent
}

// Each of `sources` has a tally from `patience` after the minute, and after whatever `others` saw.
spec fn vouch_for(sources: [Source], others: [Source], minute: Minute, patience: Duration) -> Bool {
  is_heard_from(sources) and every source in sources {
    vouches_for(source, minutes.end(minute) + patience) and every other in others {
      if other is :reporter(_, :newest(seen)) {
        vouches_for(source, seen.last_counted_at + patience)
      }
    }
  }
}

// The same, of those that aren't silent.
spec fn rest_vouch_for(
  sources: [Source],
  others: [Source],
  minute: Minute,
  patience: Duration,
) -> Bool {
  is_heard_from(sources) and every source in sources {
    is_silent(source)
      or (vouches_for(source, minutes.end(minute) + patience) and every other in others {
        if other is :reporter(_, :newest(seen)) {
          vouches_for(source, seen.last_counted_at + patience)
        }
      })
  }
}

spec type Measure = count | ids | hashes

spec fn amount(source: Source, flow: Flow, measure: Measure) -> Int {
  :reporter(_, :newest(tally)) = source else return 0
  counter = match flow {
    :received => tally.received
    :copied => tally.copied
    :dropped => tally.dropped
    :held => tally.held
    :sent => tally.sent
  }

  match measure {
    :count => counter.count
    :ids => counter.ids
    :hashes => counter.hashes
  }
}

spec fn reported(sources: [Source], flow: Flow, measure: Measure) -> Int {
  sources.sum(source => amount(source, flow, measure))
}

spec fn gone_between(before: [Source], own: [Source], measure: Measure) -> Int {
  reported(before, :sent, measure) - reported(own, :received, measure)
}

// What a stage says that it added on purpose, less what it removed or is still holding.
spec fn intended_change(own: [Source], measure: Measure) -> Int {
  reported(own, :copied, measure) - reported(own, :dropped, measure) - reported(own, :held, measure)
}

spec fn gone_inside(own: [Source], measure: Measure) -> Int {
  reported(own, :received, measure) + intended_change(own, measure) - reported(own, :sent, measure)
}

// A message is named exactly when `count` copies of it have both of these sums.
spec fn is_rightly_named(named: u64?, count: Int, ids: Int, hashes: Int) -> Bool {
  every id: u64 {
    (named == id) == (ids == count * id and hashes == count * counters.hash(id))
  }
}

// Whether the verdict describes a shortfall of this count and these sums.
spec fn describes(verdict: Verdict, count: Int, ids: Int, hashes: Int) -> Bool {
  match verdict {
    :waiting(_) => false
    :balanced => count == 0 and ids == 0 and hashes == 0
    :lost(n, named) => n == count and n > 0 and is_rightly_named(named, count, ids, hashes)
    :doubled(n, named) => n == -count and n > 0 and is_rightly_named(named, count, ids, hashes)
    :mismatched => count == 0 and (ids != 0 or hashes != 0)
  }
}

spec fn is_right_arriving(
  verdict: Verdict,
  before: [Source],
  own: [Source],
  minute: Minute,
  patience: Duration,
) -> Bool {
  is_complete = vouch_for(before, before, minute, patience)
    and vouch_for(before, own, minute, patience)
    and vouch_for(own, before, minute, patience)
    and vouch_for(own, own, minute, patience)
  is_settled = rest_vouch_for(before, before, minute, patience)
    and rest_vouch_for(before, own, minute, patience)
    and rest_vouch_for(own, before, minute, patience)
    and rest_vouch_for(own, own, minute, patience)
    and every measure: Measure { gone_between(before, own, measure) == 0 }
  if is_settled { return verdict is :balanced }
  if not is_complete { return verdict is :waiting(_) }
  describes(
    verdict,
    gone_between(before, own, :count),
    gone_between(before, own, :ids),
    gone_between(before, own, :hashes),
  )
}

spec fn is_right_inside(
  verdict: Verdict,
  own: [Source],
  minute: Minute,
  patience: Duration,
) -> Bool {
  is_settled = rest_vouch_for(own, own, minute, patience)
    and every measure: Measure { gone_inside(own, measure) == 0 }
  if is_settled { return verdict is :balanced }
  if not vouch_for(own, own, minute, patience) { return verdict is :waiting(_) }
  describes(verdict, gone_inside(own, :count), gone_inside(own, :ids), gone_inside(own, :hashes))
}

spec fn are_right(all: [Verdicts], stages: [Stage], minute: Minute, patience: Duration) -> Bool {
  all.size == stages.size and every i in 0..stages.size {
    is_right_inside(all[i].inside, stages[i].sources, minute, patience) and match all[i].arriving {
      none => i == 0
      some(verdict) => i > 0
        and is_right_arriving(verdict, stages[i - 1].sources, stages[i].sources, minute, patience)
    }
  }
}

// ## The harm that must never happen

// A sender that hadn't yet joined by this time can't have had any messages by then.
spec fn lacks_a_tally(source: Source, by: Moment) -> Bool {
  source is not :reporter(_, :newest(_))
    and not (source is :stand_in(stand_in) and stand_in.joined_at >= by)
}

// Whether each check that needs a stage is waiting, or else is balanced if that's allowed.
pub spec fn is_waited_for(all: [Verdicts], at: Int, may_balance: Bool) -> Bool {
  verdicts = all.get(at) else return false
  is_waiting(verdicts.inside, may_balance)
    and (at == 0 or is_waiting(verdicts.arriving, may_balance))
    and (at + 1 == all.size or is_waiting(all[at + 1].arriving, may_balance))
}

spec fn is_waiting(verdict: Verdict?, may_balance: Bool) -> Bool {
  verdict is some(:waiting(_)) or (may_balance and verdict is some(:balanced))
}

// **Missing tallies.** Nothing that depends on one reports a fault. It gets no verdict at all,
// unless only silent senders lack one.
pub proof fn a_missing_tally_is_no_loss(
  stages: [Stage],
  minute: Minute,
  patience: Duration,
  at: Int,
) {
  require 0 <= at < stages.size

  spec all = judge(stages, minute, patience)
  claim if not is_heard_from(stages[at].sources) { is_waited_for(all, at, may_balance: false) }
  claim every source in stages[at].sources {
    if lacks_a_tally(source, minutes.end(minute) + patience) {
      is_waited_for(all, at, may_balance: is_silent(source))
    }
  }
}

// **Silence.** If every stage accounts for all that it's sent, and everybody who isn't silent has
// reported since the patience ran out, then nothing waits.
pub proof fn a_healthy_minute_doesnt_wait(
  stages: [Stage],
  minute: Minute,
  patience: Duration,
  quiet_from: Moment,
  at: Int,
) {
  require 0 <= at < stages.size, quiet_from >= minutes.end(minute)
  require every stage in stages {
    is_heard_from(stage.sources) and every source in stage.sources {
      match source {
        :reporter(_, :newest(tally)) =>
          tally.last_counted_at <= quiet_from and tally.taken_at >= quiet_from + patience
        else => is_silent(source)
      }
    }
  }

  require every measure: Measure {
    gone_inside(stages[at].sources, measure) == 0
      and (at == 0 or gone_between(stages[at - 1].sources, stages[at].sources, measure) == 0)
  }

  spec verdicts = judge(stages, minute, patience)[at]
  claim verdicts.inside is :balanced and verdicts.arriving is none | some(:balanced)
}

// **Different sums.** They never pass as balanced, whatever the counts are.
pub proof fn different_sums_never_balance(
  stages: [Stage],
  minute: Minute,
  patience: Duration,
  at: Int,
  measure: Measure,
) {
  require 0 <= at < stages.size

  spec verdicts = judge(stages, minute, patience)[at]
  spec own = stages[at].sources
  claim if verdicts.arriving is some(:balanced) {
    at > 0 and reported(stages[at - 1].sources, :sent, measure) == reported(own, :received, measure)
  }

  claim if verdicts.inside is :balanced {
    reported(own, :received, measure) + reported(own, :copied, measure)
      == reported(own, :sent, measure)
        + reported(own, :dropped, measure)
        + reported(own, :held, measure)
  }
}

// A duplicate counts as a negative loss.
spec fn charge(verdict: Verdict?) -> Int {
  match verdict {
    some(:lost(n, _)) => n
    some(:doubled(n, _)) => -n
    else => 0
  }
}

spec fn charged_through(all: [Verdicts], at: Int) -> Int {
  verdicts = all.get(at) else return 0
  charged_through(all, at - 1) + charge(verdicts.arriving) + charge(verdicts.inside)
}

// How many messages a stage would have sent if nothing had gone wrong, there or earlier.
spec fn due_from(stages: [Stage], at: Int) -> Int {
  stage = stages.get(at) else return 0
  entering = if at == 0 {
    reported(stage.sources, :received, :count)
  } else {
    due_from(stages, at - 1)
  }

  entering + intended_change(stage.sources, :count)
}

// The differences in count that are still with waiting checks, up to a stage.
spec fn undecided_through(all: [Verdicts], stages: [Stage], at: Int) -> Int {
  verdicts = all.get(at) else return 0
  stage = stages.get(at) else return 0
  arriving = if verdicts.arriving is some(:waiting(_)) and stages.get(at - 1) is some(before) {
    gone_between(before.sources, stage.sources, :count)
  } else {
    0
  }

  inside = if verdicts.inside is :waiting(_) { gone_inside(stage.sources, :count) } else { 0 }
  undecided_through(all, stages, at - 1) + arriving + inside
}

// **First stage only.** At every stage, the charges so far add up to exactly what's missing there.
// So a loss is charged where it first shows, and no later stage is charged for it again. If some
// checks are waiting, their differences stay with them, and no later stage is charged instead.
pub proof fn a_loss_is_charged_once(stages: [Stage], minute: Minute, patience: Duration, at: Int) {
  require 0 <= at < stages.size

  spec all = judge(stages, minute, patience)
  claim charged_through(all, at) + undecided_through(all, stages, at)
    == due_from(stages, at) - reported(stages[at].sources, :sent, :count)

  if at > 0 { a_loss_is_charged_once(stages, minute, patience, at - 1) }
}

// **First stage only.** A stage's verdicts rest on its own reports and those of the stage before.
// They're the same whatever was lost, doubled or left unreported anywhere else.
pub proof fn other_stages_dont_matter(
  stages: [Stage],
  altered: [Stage],
  minute: Minute,
  patience: Duration,
  at: Int,
) {
  require 0 <= at < stages.size, at < altered.size
  require identical(altered[at], stages[at]), at == 0 or identical(altered[at - 1], stages[at - 1])

  claim judge(altered, minute, patience)[at] == judge(stages, minute, patience)[at]
}

// **First stage only.** A stage that gets all that it was sent, and accounts for all that it gets,
// is never blamed, even if the stage before it has lost messages.
pub proof fn a_faithful_stage_isnt_blamed(
  stages: [Stage],
  minute: Minute,
  patience: Duration,
  at: Int,
) {
  require 0 <= at < stages.size

  spec verdicts = judge(stages, minute, patience)[at]
  spec own = stages[at].sources
  claim if at > 0
      and every measure: Measure { gone_between(stages[at - 1].sources, own, measure) == 0 } {
    verdicts.arriving is some(:balanced | :waiting(_))
  }

  claim if every measure: Measure { gone_inside(own, measure) == 0 } {
    verdicts.inside is :balanced | :waiting(_)
  }
}
