// Runs the built server at its limits: 32 stages, 1,000 senders, the longest names and the largest
// counters. It sends an hour of tallies, or as many minutes as MINUTES says, and then a minute that
// overflows with refused ones. It kills the server, and checks each query's answer after a restart.
// Then it does the same with 10,000 senders that have joined, with and without --silence.
import exec
import io
import net
import settings
import tasks
import time

const stage_count = 32
const sender_count = 1_000
const member_count = 10_000
const batch_size = 100

const zero = "0:0:0"
const largest = "1000000000000:18446744073709551615000000000000:18446744073709551615000000000000"

// The first stage has all the senders that the others, with one each, leave over.
const first_stage_senders = sender_count - (stage_count - 1)

fn name(kind: Str, number: Int) -> Text { "{kind}{number}".pad_end(64, '_') }

fn pipeline_file() -> Text {
  List
    .filled_by(stage_count, stage => {
      senders = List.filled_by(if stage == 0 { first_stage_senders } else { 1 }, i => name("n", i))
      "{name("s", stage)}: {senders.join(" ")}\n"
    })
    .join("")
}

fn minute_text(start: Moment) -> Text { "{time.format(start).first_bytes(16)}Z" }

// Each stage's first sender passes everything on, apart from the last stage's, which loses it all.
// The others drop all that they get.
fn tally(stage: Int, sender: Int, start: Moment) -> Text {
  dropped = if sender > 0 { largest } else { zero }
  sent = if sender == 0 and stage < stage_count - 1 { largest } else { zero }
  "TALLY {name("s", stage)} {name("n", sender)} {minute_text(start)} since={time.format(start)}"
    + " last={time.format(start)} at={time.format(start + 3m)} in={largest} copied={zero}"
    + " dropped={dropped} held={zero} out={sent}"
}

// Sends the batch again until a reply has come for each of its datagrams.
fn submit(socket: net.Socket, batch: [Text], status: Str = "OK") {
  var unanswered = Set.of(batch.map(datagram => subject(datagram)))
  for _ in 0..10 {
    for datagram in batch { _ = Udp.write(socket, datagram) }

    tasks.limit_waits(5s, () => {
      while not unanswered.is_empty() {
        var reply = List<u8>()
        :ok(_, _) = Udp.receive(socket, edit reply, 1_200) else return
        line = reply.utf8_lossy()
        if not line.starts_with("{status} ") { panic("expected {status}, but got {line}") }
        unanswered.swap_remove(subject(line))
      }
    })

    if unanswered.is_empty() { return }
  }

  panic("the server isn't answering")
}

// The stage and the sender of a datagram or a reply, and its minute if it has one.
fn subject(line: Str) -> Text {
  line.words()
    .filter(word => word.ends_with("_") or (word.ends_with("Z") and not word.has('=')))
    .join(" ")
}

fn submit_minute(socket: net.Socket, start: Moment, unlisted_senders: Size) {
  datagrams = List.filled_by(first_stage_senders + unlisted_senders, i => tally(0, i, start))
    + List.filled_by(stage_count - 1, i => tally(i + 1, 0, start))
  for batch in datagrams.chunks(batch_size) { submit(socket, batch) }
}

// These come from unlisted senders of the first stage, and there's room for only half of them.
fn submit_partial_tallies(socket: net.Socket, start: Moment) {
  datagrams = List.filled_by(2 * sender_count, i => {
    tally(0, first_stage_senders + i, start)
      .replace("since={time.format(start)}", "since={time.format(start + 5s)}")
  })

  for batch in datagrams.chunks(batch_size) { submit(socket, batch, "ERR partial") }
}

// It's from a sender of the second stage, so that three checks may have to wait for it.
fn announcement(verb: Str, number: Int, at: Moment) -> Text {
  "{verb} {name("s", 1)} {name("n", number + 1)} at={time.format(at)}"
}

// They all join before the full minute, report for it, and leave in the one after it.
fn submit_members(socket: net.Socket, joined_at: Moment, full: Moment) {
  began = Clock.monotonic()
  datagrams = List.filled_by(member_count, i => announcement("JOIN", i, joined_at))
  for batch in datagrams.chunks(batch_size) { submit(socket, batch) }
  Console.print("{member_count} JOINs: {Clock.monotonic() - began}")
  submit(socket, [announcement("JOIN", member_count, joined_at)], "ERR full")

  parting = List.filled_by(member_count, i => tally(1, i + 1, full))
    + List.filled_by(member_count, i => announcement("LEAVE", i, full + 1m))
  for batch in parting.chunks(batch_size) { submit(socket, batch) }
}

fn check_members(port: net.Port, first: Moment, last: Moment, minutes: Int) {
  counted = ask(port, "MINUTE {minute_text(last)}")
  if not counted[2].contains("tallies=10001/10001 in=10001000000000000 ") { panic("{counted[2]}") }

  // With a longer patience, every one of them is awaited in every minute.
  span = "{minute_text(first)} {minute_text(last)}"
  problems = ask(port, "PROBLEMS {span}")
  if problems.count(line => line.contains(" * waiting ")) != minutes
      or not problems[0].ends_with(" +10990") {
    panic("the problems begin with {problems[0]}")
  }

  second_stage = ask(port, "SUMMARY {span}")[1]
  if not second_stage.contains(" minutes={minutes} waiting={minutes} ") { panic("{second_stage}") }
}

// They're all silent from that many minutes after their JOINs, until they report for the last.
fn check_silence(port: net.Port, first: Moment, last: Moment, silent_after: Int) {
  span = "{minute_text(first)} {minute_text(last)}"
  waiting = ask(port, "PROBLEMS {span}").count(line => line.contains(" * waiting "))
  if waiting != silent_after { panic("{waiting} minutes are waiting") }

  second_stage = ask(port, "SUMMARY {span}")[1]
  if not second_stage.contains(" waiting={silent_after} ") { panic("{second_stage}") }

  counted = ask(port, "MINUTE {minute_text(last - 1m)}")[2]
  if not counted.contains(" tallies=1/1 ") { panic("{counted}") }
}

fn ask(port: net.Port, query: Str) -> List<Text> {
  began = Clock.monotonic()
  connection = net.connect("127.0.0.1", port)
  connection.add("{query}\n".bytes)
  var answer = List<u8>()
  while not answer.ends_with("END\n") {
    answer.extend(connection.next() else panic("{query} was cut off"))
    if answer.starts_with("ERR") { panic("{query} was refused") }
  }

  Console.print("{query}: {Clock.monotonic() - began}")
  answer.utf8_lossy().lines().map(line => copy line)
}

fn start_server(port: net.Port, flags: [Text] = []) -> exec.Child {
  program = Env.get("PROGRAM") else panic("PROGRAM isn't set")
  address = "127.0.0.1:{port}"
  common: List<Text> = [
    "--pipeline",
    "pipeline.txt",
    "--tallies",
    address,
    "--queries",
    address,
    "--keep",
    "25h",
  ]
  command = exec.any_program(program, common + flags)
  :started(server) = exec.start(command, exec.Start { output: :pipe, error: :inherit })
    else panic("the server didn't start")
  if Exec.stream(server, :output)?.next() is none { panic("the server didn't start") }
  server
}

fn main() {
  port = settings.port("PORT") else panic("PORT isn't set")
  minutes = (Env.get("MINUTES") else "60").to_int() else panic("MINUTES isn't a number")
  last = Clock.now().round_down(1m) - 5m
  first = last - 1m * (minutes - 1)
  io.save("pipeline.txt", pipeline_file())

  server = start_server(port)
  :ok(socket) = Udp.connect("127.0.0.1", port) else panic("there's no socket to send from")
  began = Clock.monotonic()
  for i in 0..minutes { submit_minute(socket, first + 1m * i, unlisted_senders: 0) }
  submit_minute(socket, last, unlisted_senders: sender_count)
  Console.print("{minutes} minutes of tallies: {Clock.monotonic() - began}")

  crowded = first - 1m
  submit_minute(socket, crowded, unlisted_senders: 0)
  submit_partial_tallies(socket, crowded)
  submit(socket, List.filled_by(stage_count, stage => tally(stage, 9_999, crowded)), "ERR full")
  _ = exec.stop(server, :kill, 10s)

  restarted = start_server(port)
  fullest = ask(port, "MINUTE {minute_text(last)}")
  if not fullest[0].contains("tallies=1969/1969 in=1969000000000000 ") { panic("{fullest[0]}") }

  awaiting = ask(port, "MINUTE {minute_text(crowded)}")
  if not awaiting[0].contains("tallies=969/1970 in=969000000000000 ") { panic("{awaiting[0]}") }
  if not awaiting[1].ends_with("=missing +991") { panic("{awaiting[1]}") }

  // Each later stage's inside check is waiting for nothing but its mark.
  marked = awaiting.count(line => line.contains(" inside waiting ") and line.ends_with("/*=full"))
  if marked != stage_count - 1 { panic("{marked} stages are waiting for their marks") }

  span = "{minute_text(first)} {minute_text(last)}"
  problems = ask(port, "PROBLEMS {span}")
  loss = " {name("s", stage_count - 1)} inside lost 1000000000000"
  if problems.size != minutes + 1 or problems.count(line => line.ends_with(loss)) != minutes {
    panic("the problems begin with {problems[0]}")
  }

  last_stage = ask(port, "SUMMARY {span}")[stage_count - 1]
  if not last_stage.contains(" lost={minutes}000000000000 doubled=0 minutes={minutes} waiting=0 ") {
    panic("{last_stage}")
  }

  submit_members(socket, first, last)
  _ = exec.stop(restarted, :kill, 10s)
  patient = start_server(port, ["--patience", "1h"])
  check_members(port, first, last, minutes)

  if exec.stop(patient, :term, 30s) is not :exited(0) { panic("the server didn't stop cleanly") }

  with_silence = start_server(port, ["--silence", "{minutes / 2}m"])
  check_silence(port, first, last, silent_after: minutes / 2)
  _ = exec.stop(with_silence, :kill, 10s)
}
