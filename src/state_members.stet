// The senders that have joined.
part of state

const max_members = 10_000

// The stage and the sender.
type MemberKey = (Name, Name)

// What became of a JOIN or a LEAVE.
pub type Answer = accepted | future | expired | unknown_stage | unknown_sender | conflict | full

// A sender is forgotten as soon as its LEAVE's minute expires, though its row goes a little later.
fn State.member(self, key: MemberKey, window: Window) -> Member? {
  member = try @members.get(key)
  if member.has_left_before(@kept(window).oldest) { none } else { member }
}

pub fn State.announce(edit self, announcement: Announcement, window: Window) -> Answer {
  Announcement { verb, stage, sender, at } = announcement
  key = (stage, sender)
  known = @member(key, window)
  if known is some(member) and is_repeat(announcement, member) { return :accepted }
  if at > window.now + max_clock_lead { return :future }
  if at < minutes.start(@kept(window).oldest) { return :expired }

  match verb {
    :join => {
      pipeline = @pipeline_in_file()
      listed = pipeline.stages.first_where(each => each.name == stage) else return :unknown_stage
      if listed.senders.has(sender) or known is not none or @has_kept_report(key, window) {
        return :conflict
      }

      if @has_all_its_members(window) { return :full }
      @remove_forgotten(key, window)
      @members.put(key, Member { joined_at: at })
    }
    :leave => {
      member = known else return :unknown_sender
      if member.left_at is not none or at < member.joined_at { return :conflict }
      @members.put(key, Member { ..member, left_at: at })
    }
  }

  :accepted
}

fn is_repeat(announcement: Announcement, member: Member) -> Bool {
  match announcement.verb {
    :join => member.joined_at == announcement.at
    :leave => member.left_at == announcement.at
  }
}

// The last one to have been adopted, which may not be in force yet.
fn State.pipeline_in_file(self) -> Pipeline { @pipeline_at(minutes.last) }

// Whether a sender is counted or awaited in a minute that's kept. --keep may be very long, so this
// skips the minutes that have no reports.
fn State.has_kept_report(self, key: MemberKey, window: Window) -> Bool {
  var minute = @kept(window).oldest
  loop {
    if @reports.has((minute, key.0, key.1)) { return true }
    var later = @reports.all().after(minute)
    next = later.next() else return false
    minute = next.key().0
  }
}

// A stage's joined senders that a minute has no report for, though they hadn't left when it began.
fn State.silent_members(self, minute: Minute, stage: Name, window: Window) -> List<Name> {
  from = max(minute, @kept(window).oldest)
  @members.all().under(stage).to_list().filter_map((((_, sender), member)) => {
    if member.has_left_before(from) or @reports.has((minute, stage, sender)) {
      none
    } else {
      sender
    }
  })
}

fn State.has_all_its_members(self, window: Window) -> Bool {
  oldest = @kept(window).oldest
  @members.size() >= max_members
    and @members.all().values().count(member => not member.has_left_before(oldest)) >= max_members
}

// Frees a forgotten sender's name. Its minutes have to go with it, or they could be balanced
// without it if --keep were raised.
fn State.remove_forgotten(edit self, key: MemberKey, window: Window) {
  while @members.has(key) and @expire_one(@kept(window)) {}
}

// The earliest minute that has a report or a LEAVE.
fn State.first_minute(self) -> Minute? {
  var rows = @reports.all()
  var first = rows.next().map(row => row.key().0)
  for member in @members.all().values() {
    left_at = member.left_at else continue
    minute = minutes.containing(left_at) else panic("a LEAVE's minute was once kept")
    first = min(first else minute, minute)
  }

  first
}

fn State.remove_members_through(edit self, minute: Minute) {
  for (key, member) in @members.all().to_list() {
    if member.left_at is some(at) and at < minutes.end(minute) { @members.remove(key) }
  }
}
