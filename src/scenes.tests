// Helpers for tests that run the real main on a simulated network, disk and clock. The clock starts
// just after 09:00 on 2027-03-01.
import net
import tasks
import server/scenarios { udp_connect_to, write_bytes }
import ./fixtures { counter_of }
import ./main

// ## The server

pub const tally_port: net.Port = 8125
pub const query_port: net.Port = 8090

pub const flags =
  "--pipeline chat.txt --tallies 127.0.0.1:{tally_port} --queries 127.0.0.1:{query_port}"

// Pipeline files.
pub const two_stages = "gateway: g1\npush: p1\n"
pub const three_stages = "gateway: g1 g2\nfanout: f1\npush: p1\n"
pub const open_push = "gateway: g1\npush:\n"

// Starts the server on a new disk.
pub fn with_server(pipeline: Str, options: Str = "", scenario: fn()) {
  arguments = "{flags} {options}"
  scenarios.run(
    main.main,
    settings: arguments.words().list(),
    files: [("chat.txt", pipeline)],
    scenario,
  )
}

pub fn restart_with(options: Str) {
  scenarios.start("{flags} {options}".words().map(word => copy word))
}

// ## Datagrams

pub fn day_at(time_of_day: Str) -> Text { "2027-03-01T{time_of_day}Z" }

// A tally's datagram. By default it's for 08:30, from a sender that has counted since 08:20 and
// passed on all that it got. Its last message was halfway through the minute, and it was taken at
// 08:40, long after the patience ran out.
pub fn tally(
  who: Str,
  received: [u64],
  sent: [u64]? = none,
  copied: [u64] = [],
  dropped: [u64] = [],
  held: [u64] = [],
  minute: Str = "08:30",
  since: Str = "08:20:00",
  last: Str? = none,
  at: Str = "08:40:00",
) -> Text {
  halfway = "{minute}:30"
  "TALLY {who} {day_at(minute)} since={day_at(since)} last={day_at(last else halfway)}"
    + " at={day_at(at)} in={field(received)} copied={field(copied)} dropped={field(dropped)}"
    + " held={field(held)} out={field(sent else received)}"
}

pub fn join(who: Str, at: Str) -> Text { "JOIN {who} at={day_at(at)}" }
pub fn leave(who: Str, at: Str) -> Text { "LEAVE {who} at={day_at(at)}" }

fn field(ids: [u64]) -> Text {
  counter = counter_of(ids)
  "{counter.count}:{counter.ids}:{counter.hashes}"
}

// Sends a datagram, and returns the reply, which is empty if there wasn't one.
pub fn send(datagram: Str, client: Str = "service") -> Text {
  udp_connect_to(client, tally_port)
  write_bytes(client, datagram, 10s).bytes().utf8_lossy().trim_end()
}

pub fn submit(datagram: Str) { expect send(datagram).starts_with("OK ") }

// ## Queries

// Sends a query on a new connection, and returns the answer.
pub fn ask(query: Str) -> Text {
  answer = write_bytes("team", "{query}\n", 10s).bytes().utf8_lossy()
  scenarios.close("team")
  answer.trim_end()
}

// These ask about 08:30, as a tally reports on it, unless they're given other minutes.
pub fn ask_minute(minute: Str = "08:30") -> Text { ask("MINUTE {day_at(minute)}") }

pub fn ask_problems(first: Str = "08:30", last: Str? = none) -> Text {
  ask("PROBLEMS {day_at(first)} {day_at(last else first)}")
}

pub fn ask_summary(first: Str = "08:30", last: Str? = none) -> Text {
  ask("SUMMARY {day_at(first)} {day_at(last else first)}")
}

// What PROBLEMS says of a minute that has these findings.
pub fn problems(findings: [Str], minute: Str = "08:30") -> Text {
  findings.map(finding => "{day_at(minute)} {finding}\n").join("") + "END"
}

// Checks what PROBLEMS says of 08:30, and the `tallies=` that MINUTE gives for push.
pub fn expect_push(tallies: Str, findings: [Str]) {
  expect ask_problems() == problems(findings)
  expect ask_minute().contains("push counted tallies={tallies} ")
}

// ## Traffic that several files' tests begin with

// Message 2 is filtered out, and message 3 goes to a group of three.
pub fn submit_upstream() {
  submit(tally("gateway g1", [1, 2], [1], dropped: [2]))
  submit(tally("gateway g2", [3]))
  submit(tally("fanout f1", [1, 3], [1, 3, 3, 3], copied: [3, 3]))
}

// At 08:29 all is well, at 08:30 fanout loses a copy, and at 08:31 push is slow and g2's tally is
// missing.
pub fn submit_three_minutes() {
  for who in ["gateway g1", "fanout f1", "push p1"] {
    submit(tally(who, [9], minute: "08:29", last: "08:29:59"))
  }

  submit(tally("gateway g2", [], minute: "08:29", last: "08:20:00"))
  submit(tally("gateway g1", [1, 2], [1], dropped: [2]))
  submit(tally("gateway g2", [3]))
  submit(tally("fanout f1", [1, 3], [1, 3, 3], copied: [3, 3]))
  submit(tally("push p1", [1, 3, 3]))
  submit(tally("gateway g1", [4], minute: "08:31", last: "08:31:59"))
  submit(tally("fanout f1", [4, 5], minute: "08:31", last: "08:31:59"))
  submit(tally("push p1", [4, 5], minute: "08:31", last: "08:32:45"))
}

// The gateway sent 101 and 102, and push's only listed sender got 101.
pub fn submit_all_but_102() {
  submit(tally("gateway g1", [101, 102]))
  submit(tally("push p1", [101]))
}

// Unlisted gateways with no traffic, which take up the minute's 2,000 places.
pub fn submit_idle_gateways(count: Size) {
  for numbers in List.filled_by(count, i => i).chunks(50) {
    replies = tasks.map(numbers, i => send(tally("gateway idle{i}", []), "idle-{i % 50}"))
    expect replies.all(reply => reply.starts_with("OK "))
  }
}
