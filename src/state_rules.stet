// What the stored data has to do. These definitions are only for claims. Keep them apart from the
// code that they check, and write the limits out, so that one slip can't change both.
part of state

import ./counters

// ## Pipelines

// Whether this is the last pipeline to have been adopted from that minute or an earlier one.
spec fn State.is_in_force(self, pipeline: Pipeline, minute: Minute) -> Bool {
  any from: Minute {
    from <= minute and @pipelines.row(from) == pipeline and every later: Minute {
      if from < later <= minute { not @pipelines.has(later) }
    }
  }
}

// ## Joined senders

spec fn beginning(minute: Minute) -> Moment { Moment.from_seconds(minute * 60) }

// Whether this time's minute is no longer kept.
spec fn State.is_too_old(self, at: Moment, window: Window) -> Bool {
  at < beginning(window.oldest) or at < beginning(@kept_from)
}

spec fn State.remembered(self, key: MemberKey, window: Window) -> Member? {
  member = @members.row(key) else return none
  if member.left_at is some(at) and @is_too_old(at, window) { none } else { member }
}

spec fn State.remembered_count(self, window: Window) -> Int {
  @members.entries()
    .count(((_, member)) => not (member.left_at is some(at) and @is_too_old(at, window)))
}

// Whether a sender left in a minute from `first` up to `end`, but not including it.
spec fn has_left_between(member: Member, first: Int, end: Int) -> Bool {
  member.left_at is some(at) and first * 60_000_000 <= at.micros() < end * 60_000_000
}

// How many of the stored senders left before this minute.
spec fn State.leaves_before(self, minute: Int) -> Int {
  @members.entries()
    .count(((_, member)) => member.left_at is some(at) and at.micros() < minute * 60_000_000)
}

spec fn State.remembers(self, announcement: Announcement, window: Window) -> Bool {
  Announcement { verb, stage, sender, at } = announcement
  member = @remembered((stage, sender), window) else return false
  if verb is :join { member.joined_at == at } else { member.left_at == at }
}

// Whether `last_reported` has just the senders that have reports, each with the last of its
// minutes.
spec fn State.knows_last_reports(self) -> Bool {
  every key: Key {
    if @reports.has(key) {
      @last_reported.row((key.1, key.2)) is some(last) and last >= key.0
    }
  }
    and every key: MemberKey {
      if @last_reported.row(key) is some(last) { @reports.has((last, key.0, key.1)) }
    }
}

// README.md's replies to a JOIN or a LEAVE, in the order that they apply. It takes the word of
// `has_kept_report`.
spec fn State.due_announcement_outcome(
  self,
  announcement: Announcement,
  window: Window,
) -> AnnouncementOutcome {
  Announcement { verb, stage, sender, at } = announcement
  if @remembers(announcement, window) { return :accepted }
  if at > window.now + 10s { return :future }
  if @is_too_old(at, window) { return :expired }

  known = @remembered((stage, sender), window)
  if verb is :leave {
    member = known else return :unknown_sender
    return if member.left_at is none and member.joined_at <= at { :accepted } else { :conflict }
  }

  file = @pipeline_at(4_223_371_679).stages  // the last minute of 9999
  if not file.any(each => each.name == stage) { return :unknown_stage }
  if file.any(each => each.name == stage and each.senders.has(sender))
      or known is not none
      or @has_kept_report((stage, sender), window) {
    return :conflict
  }

  if @remembered_count(window) >= 10_000 { :full } else { :accepted }
}

// ## Expiry

spec fn State.has_left_in(self, key: MemberKey, minute: Int) -> Bool {
  @members.row(key)?.left_at is some(at)
    and minute * 60_000_000 <= at.micros() < (minute + 1) * 60_000_000
}

// Whether a report of this minute has gone since `before`, or a sender that left in it has.
spec fn State.has_removed(self, minute: Int, before: State) -> Bool {
  any key: Key {
    key.0 == minute and before.reports.has(key) and not @reports.has(key)
  } or any key: MemberKey { before.has_left_in(key, minute) and not @members.has(key) }
}

// ## Tallies

spec fn State.may_be_short(self, submission: Submission, window: Window) -> Bool {
  Submission { stage, sender, minute, counting_since, .. } = submission
  is_listed = any each in @pipeline_at(minute).stages {
    each.name == stage and each.senders.has(sender)
  }

  counting_since > beginning(minute) and match @remembered((stage, sender), window) {
    some(member) => is_listed or counting_since > member.joined_at
    none => true
  }
}

spec fn State.has_room_for(self, key: Key, window: Window) -> Bool {
  @reports.count_under(key.0) < 2_000 or @remembered((key.1, key.2), window) is not none
}

spec fn is_ahead(submission: Submission, window: Window) -> Bool {
  submission.tally.taken_at > window.now + 10s or beginning(submission.minute) > window.now + 10s
}

spec fn State.has_expired(self, minute: Minute, window: Window) -> Bool {
  minute < window.oldest or minute < @kept_from
}

// README.md's reasons for refusing a tally, in the order that they apply.
spec fn State.due_refusal(self, submission: Submission, window: Window) -> TallyOutcome? {
  Submission { stage, sender, minute, .. } = submission
  if @may_be_short(submission, window) { return :partial }
  if is_ahead(submission, window) { return :future }
  if @has_expired(minute, window) { return :expired }
  if not @pipeline_at(minute).stages.any(each => each.name == stage) { return :unknown_stage }
  key = (minute, stage, sender)
  if @overlooks(key) and not @has_room_for(key, window) { return :full }
  none
}

spec fn has_counts(tally: Tally) -> Bool {
  Tally { received, copied, dropped, held, sent, .. } = tally
  received.count + copied.count + dropped.count + held.count + sent.count > 0
}

// Whether a tally shows that its sender handled messages of a minute that has begun and is kept.
spec fn State.shows_traffic(self, submission: Submission, window: Window) -> Bool {
  submission.minute <= window.current
    and not @has_expired(submission.minute, window)
    and has_counts(submission.tally)
}

// Whether a tally with counts is refused as `full`, or would make its sender awaited if the minute
// had room. Only the first can happen just before the minute begins.
spec fn State.crowds_out(self, submission: Submission, window: Window) -> Bool {
  Submission { stage, sender, minute, tally, .. } = submission
  (has_counts(tally) and @due_refusal(submission, window) is some(:full))
    or (@shows_traffic(submission, window)
      and @overlooks((minute, stage, sender))
      and not @has_room_for((minute, stage, sender), window))
}

// Whether a stage of that minute's pipeline would be balanced without this sender.
spec fn State.overlooks(self, key: Key) -> Bool {
  (minute, name, sender) = key
  stage = @pipeline_at(minute).stages.first_where(each => each.name == name) else return false
  not stage.senders.has(sender) and not @reports.has(key)
}

// A tally that isn't refused is accepted, unless it leaves its sender disputed.
spec fn State.due_tally_outcome(self, submission: Submission, window: Window) -> TallyOutcome {
  if @due_refusal(submission, window) is some(refusal) { return refusal }
  if @due_row(submission, window) is some(:disputed) { :disputed } else { :accepted }
}

spec fn key_of(submission: Submission) -> Key {
  (submission.minute, submission.stage, submission.sender)
}

// What a tally leaves as its sender's report. The most that a refused one does is to make a sender
// that has shown traffic awaited.
spec fn State.due_row(self, submission: Submission, window: Window) -> Report? {
  key = key_of(submission)
  if @due_refusal(submission, window) is none { return @report(key).updated(submission.tally) }
  if @shows_traffic(submission, window) and @overlooks(key) and @has_room_for(key, window) {
    return :missing
  }

  @reports.row(key)
}

// Whether this is `before` once it has been given a tally. Only its sender's report and its stage's
// mark can change, and neither is written unless it does.
spec fn State.has_recorded(self, before: State, submission: Submission, window: Window) -> Bool {
  its_key = key_of(submission)
  its_mark = (submission.minute, submission.stage)
  is_marked = before.marks.has(its_mark) or before.crowds_out(submission, window)
  has_its_row = @reports.row(its_key) == before.due_row(submission, window) and every key: Key {
    key == its_key or @reports.row(key) == before.reports.row(key)
  }

  has_its_mark = @marks.has(its_mark) == is_marked and every mark: Mark {
    mark == its_mark or @marks.has(mark) == before.marks.has(mark)
  }

  has_its_row
    and has_its_mark
    and identical(self, State {
      ..before,
      reports: @reports,
      last_reported: @last_reported,
      marks: @marks,
    })
    and (@reports.row(its_key) != before.reports.row(its_key)
      or identical(self, State { ..before, marks: @marks }))
    and (is_marked != before.marks.has(its_mark) or identical(@marks, before.marks))
}

// ## Reading

// README.md's rules for the tally of a sender that has joined.
spec fn as_judged(tally: Tally, member: Member, now: Moment) -> Tally {
  is_a_message = has_counts(tally) or tally.last_counted_at > member.joined_at
  last = if is_a_message { tally.last_counted_at } else { Moment.epoch() }
  match member.left_at {
    some(left_at) if tally.last_counted_at <= left_at and tally.taken_at >= left_at => Tally {
      ..tally,
      taken_at: now,
      last_counted_at: if tally.held.count == 0 { last } else { left_at },
      held: counters.Counter { count: 0, ids: 0, hashes: 0 },
    }
    else => Tally { ..tally, last_counted_at: last }
  }
}

// A sender's own report, which is as it was saved unless the sender has joined and isn't listed.
spec fn State.due_report(
  self,
  minute: Minute,
  stage: pipelines.Stage,
  sender: Name,
  window: Window,
) -> Report {
  saved = @reports.row((minute, stage.name, sender)) else return :missing
  :newest(tally) = saved else return saved
  member = @remembered((stage.name, sender), window) else return saved
  if stage.senders.has(sender) { saved } else { :newest(as_judged(tally, member, window.now)) }
}

// The JOIN that stands as a sender's tally in a minute, if one does.
spec fn State.stand_in(
  self,
  minute: Minute,
  stage: pipelines.Stage,
  sender: Name,
  window: Window,
) -> Moment? {
  if stage.senders.has(sender) or @reports.has((minute, stage.name, sender)) { return none }
  member = @remembered((stage.name, sender), window) else return none
  if member.left_at is some(at) and beginning(minute) > at { none } else { member.joined_at }
}

// README.md's rule for a silent sender, among those that hadn't left when the minute began. Nothing
// waits for the others.
spec fn State.is_silent(
  self,
  minute: Minute,
  stage: pipelines.Stage,
  sender: Name,
  window: Window,
  silence: Duration?,
) -> Bool {
  period = silence else return false
  joined_at = @stand_in(minute, stage, sender, window) else return false
  @has_been_silent((stage.name, sender), joined_at, minute, window, period)
}

spec fn State.has_been_silent(
  self,
  key: MemberKey,
  joined_at: Moment,
  minute: Minute,
  window: Window,
  period: Duration,
) -> Bool {
  beginning(minute) - joined_at >= period and every earlier: Minute {
    if earlier < minute and beginning(minute) - beginning(earlier) <= period {
      @has_expired(earlier, window) or not @reports.has((earlier, key.0, key.1))
    }
  }
}

spec fn State.knows(
  self,
  minute: Minute,
  stage: pipelines.Stage,
  sender: Name,
  window: Window,
) -> Bool {
  stage.senders.has(sender)
    or @reports.has((minute, stage.name, sender))
    or @stand_in(minute, stage, sender, window) is not none
}

spec fn sender_of(source: Source) -> Name? {
  match source {
    :reporter(sender, _) => sender
    :stand_in(stand_in) => stand_in.sender
    :mark => none
  }
}

// Whether there's one source for each sender that's listed or remembered, with that sender's own
// report or JOIN, then the stage's mark if it has one, and no other source.
spec fn State.are_sources_of(
  self,
  sources: [Source],
  minute: Minute,
  stage: pipelines.Stage,
  window: Window,
) -> Bool {
  sources.all_distinct(source => sender_of(source))
    and every sender: Name {
      if @knows(minute, stage, sender, window) {
        any source in sources { sender_of(source) == sender }
      }
    }
    and @marks.has((minute, stage.name))
      == (sources.size > 0 and sources[sources.size - 1] is :mark)
    and every at, source in sources {
      match source {
        :reporter(sender, report) => (stage.senders.has(sender)
            or @reports.has((minute, stage.name, sender)))
          and report == @due_report(minute, stage, sender, window)
        :stand_in(StandIn { sender, joined_at, .. }) =>
          @stand_in(minute, stage, sender, window) == joined_at
        :mark => at == sources.size - 1
      }
    }
}

// ## The harm that a tally must never do

// **False losses.** Counts that may be short, or that vouch for time that hasn't passed, are never
// added in. Nor are those of any other tally that's refused.
pub proof fn refused_counts_are_never_added(
  before: State,
  after: State,
  submission: Submission,
  window: Window,
) {
  require after.has_recorded(before, submission, window)

  claim if before.may_be_short(submission, window)
      or is_ahead(submission, window)
      or before.due_tally_outcome(submission, window) is not :accepted | :disputed {
    every key: Key { after.report(key) == before.report(key) }
  }
}

// **Missing tallies.** Whatever the outcome, a sender that has shown traffic isn't overlooked,
// unless the minute is full and its stage is marked. No tally makes the server forget a sender or a
// mark, and a sender that it knows is never turned away.
pub proof fn traffic_leaves_a_trace(
  before: State,
  after: State,
  submission: Submission,
  window: Window,
) {
  require after.has_recorded(before, submission, window)

  spec its_key = key_of(submission)
  spec had_room = before.has_room_for(its_key, window)
  claim if before.shows_traffic(submission, window) and after.overlooks(its_key) {
    not had_room and after.marks.has((submission.minute, submission.stage))
  }

  claim every key: Key {
    if before.reports.has(key) { after.reports.has(key) }
  }

  claim every mark: Mark {
    if before.marks.has(mark) { after.marks.has(mark) }
  }

  claim if before.due_tally_outcome(submission, window) is :full {
    before.overlooks(its_key) and not had_room
  }
}

// **Resends.** Once a tally has been taken into account, it leaves the whole state as it was.
pub proof fn a_resend_changes_nothing(
  before: State,
  after: State,
  submission: Submission,
  window: Window,
) {
  require after.has_recorded(before, submission, window)

  claim if before.due_tally_outcome(submission, window) is :accepted | :disputed {
    tallies.covers(after.report(key_of(submission)), submission.tally)
  }

  claim if tallies.covers(before.report(key_of(submission)), submission.tally) {
    identical(after, before)
  }
}

// **Expiry.** No tally brings back a part of a minute that was removed, whatever the window is.
pub proof fn a_removed_minute_stays_removed(
  before: State,
  after: State,
  submission: Submission,
  window: Window,
) {
  require after.has_recorded(before, submission, window)

  claim if submission.minute < before.kept_from { identical(after, before) }
}

// ## The harm that a query must never do

// **Missing tallies.** From the stored rows to the verdicts: while the server knows of a sender and
// has no tally of its own that it believes, each check that needs one is waiting. That's so unless
// it joined after the minute's patience, and has shown no traffic. If it's silent, they may be
// balanced, but never report a fault.
pub proof fn a_known_sender_is_waited_for(
  state: State,
  minute: Minute,
  window: Window,
  patience: Duration,
  silence: Duration?,
  at: Int,
  sender: Name,
) {
  spec own = state.pipeline_at(minute).stages
  claim if own.get(at) is some(stage)
      and state.knows(minute, stage, sender, window)
      and state.reports.row((minute, stage.name, sender)) is not some(:newest(_))
      and not (state.stand_in(minute, stage, sender, window) is some(joined_at)
        and joined_at >= minutes.end(minute) + patience)
      and state.stages_at(minute, window, silence) returns stages
      and balance.judge(stages, minute, patience) returns all {
    balance.is_waited_for(
      all,
      at,
      may_balance: state.is_silent(minute, stage, sender, window, silence),
    )
  }
}

// **Full minutes.** So is each check that needs a stage whose traffic was turned away.
pub proof fn a_marked_stage_is_waited_for(
  state: State,
  minute: Minute,
  window: Window,
  patience: Duration,
  silence: Duration?,
  at: Int,
) {
  spec own = state.pipeline_at(minute).stages
  claim if own.get(at) is some(stage)
      and state.marks.has((minute, stage.name))
      and state.stages_at(minute, window, silence) returns stages
      and balance.judge(stages, minute, patience) returns all {
    balance.is_waited_for(all, at, may_balance: false)
  }
}

// **Deploys.** So is each check that needs a sender that had joined before the minute's patience
// ran out, and hadn't left when the minute began, until it has a tally from after that
// patience or from its LEAVE. Again, they may be balanced if it's silent.
pub proof fn a_joined_sender_is_waited_for(
  state: State,
  minute: Minute,
  window: Window,
  patience: Duration,
  silence: Duration?,
  at: Int,
  sender: Name,
) {
  spec own = state.pipeline_at(minute).stages
  spec deadline = minutes.end(minute) + patience
  claim if own.get(at) is some(stage)
      and not state.has_expired(minute, window)
      and state.members.row((stage.name, sender)) is some(member)
      and member.joined_at < deadline
      and not (member.left_at is some(left_at) and left_at < beginning(minute))
      and not (state.reports.row((minute, stage.name, sender)) is some(:newest(tally))
        and tally.taken_at >= min(deadline, member.left_at else deadline))
      and state.stages_at(minute, window, silence) returns stages
      and balance.judge(stages, minute, patience) returns all {
    balance.is_waited_for(
      all,
      at,
      may_balance: state.is_silent(minute, stage, sender, window, silence),
    )
  }
}

// **Handovers.** A sender may have passed its queue on when its counters last changed, even if that
// left them all empty. So each check that needs a sender that joined less than the patience after
// that waits for a tally from when that patience ran out, or from its LEAVE.
pub proof fn an_heir_is_waited_for(
  state: State,
  minute: Minute,
  window: Window,
  patience: Duration,
  silence: Duration?,
  at: Int,
  giver: Name,
  heir: Name,
) {
  spec own = state.pipeline_at(minute).stages
  claim if own.get(at) is some(stage)
      and not state.has_expired(minute, window)
      and state.reports.row((minute, stage.name, giver)) is some(:newest(given))
      and state.members.row((stage.name, giver)) is some(giving)
      and given.last_counted_at > giving.joined_at
      and state.members.row((stage.name, heir)) is some(member)
      and member.joined_at < given.last_counted_at + patience
      and not (member.left_at is some(left_at) and left_at < beginning(minute))
      and not (state.reports.row((minute, stage.name, heir)) is some(:newest(tally))
        and (tally.taken_at >= given.last_counted_at + patience
          or (member.left_at is some(left_at) and tally.taken_at >= left_at)))
      and state.stages_at(minute, window, silence) returns stages
      and balance.judge(stages, minute, patience) returns all {
    balance.is_waited_for(
      all,
      at,
      may_balance: state.is_silent(minute, stage, heir, window, silence),
    )
  }
}
