// The senders that have joined.
part of state

// The stage and the sender.
type MemberKey = (Name, Name)

// What became of a JOIN or a LEAVE.
pub type Answer = accepted | future | expired | unknown_stage | unknown_sender | conflict

pub fn State.announce(edit self, announcement: Announcement, window: Window) -> Answer {
  Announcement { verb, stage, sender, at } = announcement
  key = (stage, sender)
  known = @members.get(key)
  if known is some(member) and is_repeat(announcement, member) { return :accepted }
  if at > window.now + max_clock_lead { return :future }
  if at < minutes.start(@kept(window).oldest) { return :expired }

  match verb {
    :join => {
      pipeline = @pipeline_in_file()
      listed = pipeline.stages.first_where(each => each.name == stage) else return :unknown_stage
      if listed.senders.has(sender) or known is not none or @has_kept_report(key, window) {
        return :conflict
      }

      @members.put(key, Member { joined_at: at })
    }
    :leave => {
      member = known else return :unknown_sender
      if member.left_at is not none or at < member.joined_at { return :conflict }
      @members.put(key, Member { ..member, left_at: at })
    }
  }

  :accepted
}

fn is_repeat(announcement: Announcement, member: Member) -> Bool {
  match announcement.verb {
    :join => member.joined_at == announcement.at
    :leave => member.left_at == announcement.at
  }
}

// The last one to have been adopted, which may not be in force yet.
fn State.pipeline_in_file(self) -> Pipeline { @pipeline_at(minutes.last) }

// Whether a sender is counted or awaited in a minute that's kept. --keep may be very long, so this
// skips the minutes that have no reports.
fn State.has_kept_report(self, key: MemberKey, window: Window) -> Bool {
  var minute = @kept(window).oldest
  loop {
    if @reports.has((minute, key.0, key.1)) { return true }
    var later = @reports.all().after(minute)
    next = later.next() else return false
    minute = next.key().0
  }
}
