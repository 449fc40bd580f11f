// The senders that have joined.
part of state

const max_members = 10_000

// The stage and the sender.
type MemberKey = (Name, Name)

// What became of a JOIN or a LEAVE.
pub type AnnouncementOutcome =
  | accepted
  | future
  | expired
  | unknown_stage
  | unknown_sender
  | conflict
  | full

// A sender is forgotten as soon as its LEAVE's minute expires, though its row goes a little later.
fn State.member(self, key: MemberKey, window: Window) -> Member? {
  claim result == @remembered(key, window)

  member = try @members.get(key)
  if member.has_left_before(@kept(window).oldest) { none } else { member }
}

pub fn State.announce(
  edit self,
  announcement: Announcement,
  window: Window,
) -> AnnouncementOutcome {
  spec its_key = (announcement.stage, announcement.sender)

  // **Outcomes.** It's refused exactly when there's a reason to, and the first one is given.
  claim result == (old self).due_announcement_outcome(announcement, window)

  // **Resends.** Once it's accepted it's remembered. Then it changes nothing, and nor does a
  // refusal.
  claim if result is :accepted { @remembers(announcement, window) }
  claim if result is not :accepted or (old self).remembers(announcement, window) {
    identical(self, old self)
  }

  // **Missing tallies.** No sender is forgotten, has its JOIN or LEAVE moved, or leaves
  // unannounced.
  claim every key: MemberKey {
    if key != its_key {
      @remembered(key, window) == (old self).remembered(key, window)
    }
  }

  claim if @remembered(its_key, window) is some(member) {
    match (old self).remembered(its_key, window) {
      none => member.left_at is none
      some(before) => member == before
        or (announcement.verb is :leave
          and before.left_at is none
          and member.joined_at == before.joined_at)
    }
  }

  // If a forgotten one is replaced, its minutes stay expired. Nothing else changes.
  claim if (old @members).row(its_key)?.left_at is some(left_at) {
    @members.row(its_key) == (old @members).row(its_key) or left_at < beginning(@kept_from)
  }

  claim old @kept_from <= @kept_from <= max(old @kept_from, window.oldest)
  claim identical(self, State { ..old self, members: @members, kept_from: @kept_from })

  Announcement { verb, stage, sender, at } = announcement
  key = (stage, sender)
  known = @member(key, window)
  if known is some(member) and is_repeat(announcement, member) { return :accepted }
  if at > window.now + max_clock_lead { return :future }
  if at < minutes.start(@kept(window).oldest) { return :expired }

  match verb {
    :join => {
      listing = @pipeline_in_file().listing(stage, sender)
      if listing is :no_such_stage { return :unknown_stage }
      if listing is :listed or known is not none or @has_kept_report(key, window) {
        return :conflict
      }

      if @has_all_its_members(window) { return :full }
      @close_minutes_of(key)
      @members.put(key, Member { joined_at: at })
    }
    :leave => {
      member = known else return :unknown_sender
      if member.left_at is not none or at < member.joined_at { return :conflict }
      @members.put(key, Member { ..member, left_at: at })
    }
  }

  :accepted
}

fn is_repeat(announcement: Announcement, member: Member) -> Bool {
  match announcement.verb {
    :join => member.joined_at == announcement.at
    :leave => member.left_at == announcement.at
  }
}

// The last one to have been adopted, which may not be in force yet.
fn State.pipeline_in_file(self) -> Pipeline { @pipeline_at(minutes.last) }

// A stage's joined senders that a minute has no report for, though they hadn't left when it began.
// Each one's JOIN stands as its tally, unless the minute lists it.
fn State.senders_with_stand_ins(self, minute: Minute, stage: Name, window: Window) -> List<Name> {
  claim result.all_distinct(sender => sender)
  claim every sender: Name {
    result.has(sender)
      == (@remembered((stage, sender), window) is some(member)
        and not member.has_left_before(minute)
        and not @reports.has((minute, stage, sender)))
  }

  from = max(minute, @kept(window).oldest)
  rows = @members.all().under(stage).to_list()
  prove every (key, member) in rows { key.0 == stage and @members.row(key) == member }
  prove every sender: Name {
    if @members.row((stage, sender)) is some(member) { rows.has(((stage, sender), member)) }
  }

  prove rows.all_distinct(row => row.0)
  unreported = rows.filter(((key, member)) => {
    not member.has_left_before(from) and not @reports.has((minute, stage, key.1))
  })

  unreported.map(row => row.0.1)
}

fn State.has_all_its_members(self, window: Window) -> Bool {
  claim result == (@remembered_count(window) >= 10_000)

  if @members.size() < max_members { return false }
  oldest = @kept(window).oldest
  prove @remembered_count(window) + @leaves_before(oldest) == @members.entries().size
  not @has_more_leaves_than(@members.size() - max_members, oldest)
}
