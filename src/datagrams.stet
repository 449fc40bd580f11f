// The format of the datagrams that services send. README.md describes it.
import time
import ./counters { Counter }
import ./minutes { Minute }
import ./tallies { Flow, Name, Tally }

pub const max_size = 1_200

pub data Submission {
  stage: Name,
  sender: Name,
  minute: Minute,
  counting_since: Moment,  // when the sender last lost its counts, as by a restart
  tally: Tally,
}

pub table Verb | word: Str {
  join         | "JOIN"
  leave        | "LEAVE"
}

pub data Announcement { verb: Verb, stage: Name, sender: Name, at: Moment }

pub type Request = tally(Submission) | announcement(Announcement)

fn is_tally(datagram: [u8]) -> Bool { datagram.starts_with("TALLY ") }

// Anything else gets no reply, so that two servers can't answer each other forever.
pub fn is_for_us(datagram: [u8]) -> Bool {
  is_tally(datagram) or Verb.all.any(verb => datagram.starts_with("{verb.word} "))
}

pub fn parse_request(datagram: [u8]) -> Request? {
  if is_tally(datagram) {
    :tally(try parse_tally(datagram))
  } else {
    :announcement(try parse_announcement(datagram))
  }
}

// Every field is required, since a counter that was left out by mistake would look like a loss.
fn parse_tally(datagram: [u8]) -> Submission? {
  ["TALLY", stage, sender, minute, since, last, at, received, copied, dropped, held, sent] =
    (try datagram.utf8()).words().list()[..] else return none
  tally = Tally {
    taken_at: try parse_time(at, "at="),
    last_counted_at: try parse_time(last, "last="),
    received: try parse_counter(received, :received),
    copied: try parse_counter(copied, :copied),
    dropped: try parse_counter(dropped, :dropped),
    held: try parse_counter(held, :held),
    sent: try parse_counter(sent, :sent),
  }

  if tally.last_counted_at > tally.taken_at { return none }

  Submission {
    stage: try Name.of(stage),
    sender: try Name.of(sender),
    minute: try minutes.parse(minute),
    counting_since: try parse_time(since, "since="),
    tally,
  }
}

fn parse_announcement(datagram: [u8]) -> Announcement? {
  [word, stage, sender, at] = (try datagram.utf8()).words().list()[..] else return none
  Announcement {
    verb: try Verb.all.first_where(verb => verb.word == word),
    stage: try Name.of(stage),
    sender: try Name.of(sender),
    at: try parse_time(at, "at="),
  }
}

fn parse_time(word: Str, label: Str) -> Moment? { time.parse(try word.strip_prefix(label)) }

fn parse_counter(word: Str, flow: Flow) -> Counter? {
  [count, ids, hashes] =
    (try word.strip_prefix("{flow.label}=")).split(':').list()[..] else return none
  Counter.of(try parse_number(count), try parse_number(ids), try parse_number(hashes))
}

fn parse_number(digits: Str) -> i128? {
  if not digits.bytes.all(b => b.is_digit()) { return none }
  i128.parse(digits) catch _ { return none }
}

// Identifies the request in a reply.
pub fn Request.label(self) -> Text {
  match self {
    :tally(Submission { stage, sender, minute, tally, .. }) =>
      "{stage} {sender} {minutes.text(minute)} at={time.format(tally.taken_at)}"
    :announcement(Announcement { verb, stage, sender, .. }) => "{verb.word} {stage} {sender}"
  }
}
