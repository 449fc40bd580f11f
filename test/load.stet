// Runs the built server at its limits: 32 stages, 1,000 senders, the longest names and the largest
// counters. It sends an hour of tallies, or as many minutes as MINUTES says. Each scenario adds to
// the data of those before it, and checks its queries on a server that has been restarted since.
import io
import time
import ./harness { Server, announcement, minute_text, sender_name, stage_name, zero }

const stage_count = 32
const sender_count = 1_000
const member_count = 10_000
const batch_size = 100

const largest = "1000000000000:18446744073709551615000000000000:18446744073709551615000000000000"

// The first stage has all the senders that the others, with one each, leave over.
const first_stage_senders = sender_count - (stage_count - 1)

// The minutes that have tallies, by the times that the first and the last of them begin.
data Span { first: Moment, last: Moment, minutes: Int }

fn Span.text(self) -> Text { "{minute_text(@first)} {minute_text(@last)}" }

fn pipeline_file() -> Text {
  List
    .filled_by(stage_count, stage => {
      senders =
        List.filled_by(if stage == 0 { first_stage_senders } else { 1 }, i => sender_name(i))
      "{stage_name(stage)}: {senders.join(" ")}\n"
    })
    .join("")
}

fn start(options: Str = "") -> Server {
  harness.start(harness.first_port(), "--keep 25h {options}")
}

// ## Sending

// Each stage's first sender passes everything on, apart from the last stage's, which loses it all.
// The others drop all that they get.
fn largest_tally(stage: Int, sender: Int, minute: Moment) -> Text {
  dropped = if sender > 0 { largest } else { zero }
  sent = if sender == 0 and stage < stage_count - 1 { largest } else { zero }
  harness.tally(stage, sender, minute, minute + 3m, largest, dropped, sent)
}

fn submit(server: Server, datagrams: [Text], status: Str = "OK") {
  for batch in datagrams.chunks(batch_size) { submit_batch(server, batch, status) }
}

// Sends the batch again until a reply has come for each of its datagrams.
fn submit_batch(server: Server, batch: [Text], status: Str) {
  var unanswered = Set.of(batch.map(datagram => subject(datagram)))
  for _ in 0..10 {
    server.send(batch)
    while server.next_reply(5s) is some(reply) {
      harness.expect_status(reply, status)
      unanswered.swap_remove(subject(reply))
      if unanswered.is_empty() { return }
    }
  }

  panic("the server isn't answering")
}

// The stage and the sender of a datagram or a reply, and its minute if it has one.
fn subject(line: Str) -> Text {
  line.words()
    .filter(word => word.starts_with("_") or (word.ends_with("Z") and not word.has('=')))
    .join(" ")
}

fn submit_minute(server: Server, minute: Moment, unlisted_senders: Size = 0) {
  first_stage =
    List.filled_by(first_stage_senders + unlisted_senders, i => largest_tally(0, i, minute))
  submit(
    server,
    first_stage + List.filled_by(stage_count - 1, i => largest_tally(i + 1, 0, minute)),
  )
}

// ## Scenarios

// Every listed sender reports on every minute, and unlisted ones fill the last.
fn check_full_minutes(span: Span) {
  server = start()
  began = Clock.monotonic()
  for i in 0..span.minutes { submit_minute(server, span.first + 1m * i) }
  submit_minute(server, span.last, unlisted_senders: sender_count)
  Console.print("{span.minutes} minutes of tallies: {Clock.monotonic() - began}")
  server.kill()

  restarted = start()
  fullest = restarted.ask("MINUTE {minute_text(span.last)}")
  if not fullest[0].contains("tallies=1969/1969 in=1969000000000000 ") { panic("{fullest[0]}") }

  minutes = span.minutes
  problems = restarted.ask("PROBLEMS {span.text()}")
  loss = " {stage_name(stage_count - 1)} inside lost 1000000000000"
  if problems.size != minutes + 1 or problems.count(line => line.ends_with(loss)) != minutes {
    panic("the problems begin with {problems[0]}")
  }

  last_stage = restarted.ask("SUMMARY {span.text()}")[stage_count - 1]
  if not last_stage.contains(" lost={minutes}000000000000 doubled=0 minutes={minutes} waiting=0 ") {
    panic("{last_stage}")
  }

  restarted.kill()
}

// Unlisted senders of the first stage send partial tallies, and there's room for only half of them.
// Then every stage has a sender that's turned away.
fn check_an_overflowing_minute(minute: Moment) {
  server = start()
  submit_minute(server, minute)
  partial = List.filled_by(2 * sender_count, i => {
    largest_tally(0, first_stage_senders + i, minute)
      .replace("since={time.format(minute)}", "since={time.format(minute + 5s)}")
  })

  submit(server, partial, "ERR partial")
  submit(
    server,
    List.filled_by(stage_count, stage => largest_tally(stage, 9_999, minute)),
    "ERR full",
  )
  server.kill()

  restarted = start()
  awaiting = restarted.ask("MINUTE {minute_text(minute)}")
  if not awaiting[0].contains("tallies=969/1970 in=969000000000000 ") { panic("{awaiting[0]}") }
  if not awaiting[1].ends_with("=missing +991") { panic("{awaiting[1]}") }

  // Each later stage's inside check is waiting for nothing but its mark.
  marked = awaiting.count(line => line.contains(" inside waiting ") and line.ends_with("/*=full"))
  if marked != stage_count - 1 { panic("{marked} stages are waiting for their marks") }
  restarted.kill()
}

// 10,000 senders join in the first minute, report on the last, and leave in the one after it.
// They're in the second stage, so that three checks may have to wait for them.
fn check_members(span: Span) {
  server = start()
  began = Clock.monotonic()
  submit(server, List.filled_by(member_count, i => announcement("JOIN", 1, i + 1, span.first)))
  Console.print("{member_count} JOINs: {Clock.monotonic() - began}")
  submit(server, [announcement("JOIN", 1, member_count + 1, span.first)], "ERR full")
  submit(server, List.filled_by(member_count, i => largest_tally(1, i + 1, span.last)))
  submit(server, List.filled_by(member_count, i => announcement("LEAVE", 1, i + 1, span.last + 1m)))
  server.kill()

  // With a longer patience, every one of them is awaited in every minute.
  patient = start("--patience 1h")
  counted = patient.ask("MINUTE {minute_text(span.last)}")
  if not counted[2].contains("tallies=10001/10001 in=10001000000000000 ") { panic("{counted[2]}") }

  minutes = span.minutes
  problems = patient.ask("PROBLEMS {span.text()}")
  if problems.count(line => line.contains(" * waiting ")) != minutes
      or not problems[0].ends_with(" +10990") {
    panic("the problems begin with {problems[0]}")
  }

  second_stage = patient.ask("SUMMARY {span.text()}")[1]
  if not second_stage.contains(" minutes={minutes} waiting={minutes} ") { panic("{second_stage}") }
  patient.shut_down()
}

// Those senders are all silent from halfway through the span, until they report on its last minute.
fn check_silence(span: Span) {
  silent_after = span.minutes / 2
  server = start("--silence {silent_after}m")
  waiting = server.ask("PROBLEMS {span.text()}").count(line => line.contains(" * waiting "))
  if waiting != silent_after { panic("{waiting} minutes are waiting") }

  second_stage = server.ask("SUMMARY {span.text()}")[1]
  if not second_stage.contains(" waiting={silent_after} ") { panic("{second_stage}") }

  counted = server.ask("MINUTE {minute_text(span.last - 1m)}")[2]
  if not counted.contains(" tallies=1/1 ") { panic("{counted}") }
  server.kill()
}

fn main() {
  minutes = (Env.get("MINUTES") else "60").to_int() else panic("MINUTES isn't a number")
  last = Clock.now().round_down(1m) - 5m
  span = Span { first: last - 1m * (minutes - 1), last, minutes }
  io.save("pipeline.txt", pipeline_file())

  check_full_minutes(span)
  check_an_overflowing_minute(span.first - 1m)
  check_members(span)
  check_silence(span)
}
