// Senders that announce when they join a stage and when they leave it, in place of being listed.
import ./minutes { Minute }

pub data Member { joined_at: Moment, left_at: Moment? = none }

pub fn Member.has_left_before(self, minute: Minute) -> Bool {
  @left_at is some(at) and at < minutes.start(minute)
}
