// Times JOINs on the built server, when it remembers all the senders that it can, and when it has
// just forgotten them. Each is compared with a server that has room. They take turns, so that a
// busy machine slows both alike.
import exec
import io
import net
import settings
import tasks
import time

type Server { process: exec.Child, socket: net.Socket }

fn start_server(port: net.Port, data: Str, keep: Str = "24h") -> Server {
  program = Env.get("PROGRAM") else panic("PROGRAM isn't set")
  address = "127.0.0.1:{port}"
  flags =
    "--pipeline pipeline.txt --tallies {address} --queries {address} --data {data} --keep {keep}"
  command = exec.any_program(program, flags.words().map(word => copy word))
  :started(process) = exec.start(command, exec.Start { output: :pipe, error: :inherit })
    else panic("the server didn't start")
  if Exec.stream(process, :output)?.next() is none { panic("the server didn't start") }
  :ok(socket) = Udp.connect("127.0.0.1", port) else panic("there's no socket to send from")
  Server { process, socket }
}

fn Server.stop(self) { _ = exec.stop(@process, :kill, 10s) }

// Sends the datagrams together, and returns how long it took for all of them to be answered. Only a
// JOIN may get anything but OK.
fn Server.time(self, datagrams: [Text], join_status: Str = "OK") -> Duration {
  began = Clock.monotonic()
  for datagram in datagrams { _ = Udp.write(@socket, datagram) }
  for _ in datagrams {
    var reply = List<u8>()
    :ok(_, _) = tasks.limit_waits(30s, () => Udp.receive(@socket, edit reply, 1_200))
      else panic("a datagram got no reply")
    line = reply.utf8_lossy()
    status = if line.contains(" JOIN ") { join_status } else { "OK" }
    if not line.starts_with("{status} ") { panic("expected {status}, but got {line}") }
  }

  Clock.monotonic() - began
}

fn name(number: Int) -> Text { "{number}".pad_start(64, 'n') }

fn announcement(verb: Str, number: Int, at: Moment) -> Text {
  "{verb} push {name(number)} at={time.format(at)}"
}

fn Server.announce(self, verb: Str, first: Int, count: Size, at: Moment) {
  datagrams = List.filled_by(count, i => announcement(verb, first + i, at))
  for batch in datagrams.chunks(100) { _ = @time(batch) }
}

fn tally(number: Int, minute: Moment, at: Moment) -> Text {
  start = time.format(minute)
  "TALLY push {name(number)} {start.first_bytes(16)}Z since={start} last={start}"
    + " at={time.format(at)} in=0:0:0 copied=0:0:0 dropped=0:0:0 held=0:0:0 out=0:0:0"
}

fn median(times: [Duration]) -> Duration { times.sorted()[times.size / 2] }

fn is_about_as_quick(what: Str, times: [Duration], usual: [Duration]) -> Bool {
  Console.print("{what}: {median(times)}, against {median(usual)}")
  median(times) <= median(usual) * 3
}

// Each round is a tenth of a second's datagrams, from 1,000 senders that resend their JOINs every
// second, and 1,000 that are running. There are two seconds of them.
fn keeps_up_at_the_limit(full: Server, roomy: Server, minute: Moment) -> Bool {
  var times = List<Duration>(), usual = List<Duration>()
  for round in 0..20 {
    joins = List.filled_by(100, i => announcement("JOIN", 10_000 + round % 10 * 100 + i, minute))
    tallies = List.filled_by(10, i => tally(round % 100 * 10 + i, minute, minute + 1s * round))
    times.push(full.time(joins + tallies, "ERR full"))
    usual.push(roomy.time(joins + tallies))
  }

  is_about_as_quick("10 tallies behind 100 refused JOINs", times, usual)
}

fn keeps_up_after_forgetting(forgetful: Server, fresh: Server, minute: Moment) -> Bool {
  var times = List<Duration>(), usual = List<Duration>()
  for number in 10_000..13_000 {
    times.push(forgetful.time([announcement("JOIN", number, minute)]))
    usual.push(fresh.time([announcement("JOIN", number, minute)]))
  }

  is_about_as_quick("a JOIN after forgetting", times, usual)
}

fn main() {
  port = settings.port("PORT") else panic("PORT isn't set")
  minute = Clock.now().round_down(1m) - 30m
  io.save("pipeline.txt", "gateway: g1\npush:\n")

  full = start_server(port, "full")
  roomy = start_server(port + 1, "roomy")
  full.announce("JOIN", 0, 10_000, minute - 2h)
  full.announce("LEAVE", 1_000, 9_000, minute - 1h)
  roomy.announce("JOIN", 0, 9_000, minute - 2h)
  roomy.announce("LEAVE", 1_000, 8_000, minute - 1h)
  is_prompt_when_full = keeps_up_at_the_limit(full, roomy, minute)

  full.announce("LEAVE", 0, 1_000, minute - 1h)
  full.stop()
  roomy.stop()
  forgetful = start_server(port, "full", keep: "1h")
  fresh = start_server(port + 1, "fresh")
  is_prompt_afterward = keeps_up_after_forgetting(forgetful, fresh, minute)
  forgetful.stop()
  fresh.stop()

  if not (is_prompt_when_full and is_prompt_afterward) { panic("JOINs are too slow") }
}
