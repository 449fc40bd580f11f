// The stages in order, and the senders that are expected to report for each.
import server/store
import ./tallies { Name }

const max_stages = 32
pub const max_listed_senders = 1_000

// A sender that was listed twice would be counted twice.
pub type Stage { pub readonly name: Name, pub readonly senders: List<Name> }
  // allow(slow-guard): there are at most 1,000, and a saved pipeline is only read at startup.
  claim every i in 0..@senders.size {
    every j in 0..i { @senders[i] != @senders[j] }
  }

pub type Pipeline { pub readonly stages: List<Stage> }
  // allow(slow-guard): there are at most 32.
  claim every i in 0..@stages.size {
    every j in 0..i { @stages[i].name != @stages[j].name }
  }

pub Stage is store.Row
pub Pipeline is store.Row

// What a pipeline says of a stage's sender.
pub type Listing = listed | unlisted | no_such_stage

pub fn Pipeline.listing(self, stage: Name, sender: Name) -> Listing {
  found = @stages.first_where(each => each.name == stage) else return :no_such_stage
  if found.senders.has(sender) { :listed } else { :unlisted }
}

pub data Invalid { reason: Text }

// Reads a line for each stage, such as "gateway: g1 g2" or "push:". A # starts a comment.
pub fn parse(text: Str) -> Pipeline fails Invalid {
  var stages = List<Stage>()
  for index, line in text.lines() {
    (content, _) = line.cut('#')
    if content.is_blank() { continue }
    stage = parse_stage(content) catch e { fail Invalid { reason: "line {index + 1}: {e.reason}" } }
    if stages.any(earlier => earlier.name == stage.name) {
      fail Invalid { reason: "line {index + 1}: the stage {stage.name} is listed twice" }
    }

    stages.push(stage)
    if stages.size > max_stages { fail Invalid { reason: "more than {max_stages} stages" } }
  }

  if stages.is_empty() { fail Invalid { reason: "no stages" } }
  if stages.sum(stage => stage.senders.size) > max_listed_senders {
    fail Invalid { reason: "more than {max_listed_senders} senders" }
  }

  Pipeline { stages }
}

fn parse_stage(line: Str) -> Stage fails Invalid {
  (before_colon, after_colon) = line.cut(':')
  senders = after_colon else fail Invalid { reason: "expected STAGE: SENDER..." }
  words = senders.words().list()
  if Set.of(words.map(word => copy word)).size < words.size {
    fail Invalid { reason: "a sender is listed twice" }
  }

  Stage { name: parse_name(before_colon.trim()), senders: words.map(word => parse_name(word)) }
}

fn parse_name(word: Str) -> Name fails Invalid {
  Name.of(word) else fail Invalid { reason: "a name has 1 to 64 letters, digits, '-', '_' or '.'" }
}
