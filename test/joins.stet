// Times JOINs on the built server, when it remembers all the senders that it can, and when it has
// just forgotten them. Each is compared with a server that has room. They take turns, so that a
// busy machine slows both alike.
import io
import ./harness { Server, announcement, stage_name, tally }

// The stage that they all join.
const stage = 1

// Sends the datagrams together, and returns how long it took for all of them to be answered. Only a
// JOIN may get anything but OK.
fn time_replies(server: Server, datagrams: [Text], join_status: Str = "OK") -> Duration {
  began = Clock.monotonic()
  server.send(datagrams)
  for _ in datagrams {
    reply = server.next_reply(30s) else panic("a datagram got no reply")
    harness.expect_status(reply, if reply.contains(" JOIN ") { join_status } else { "OK" })
  }

  Clock.monotonic() - began
}

fn announce(server: Server, verb: Str, first: Int, count: Size, at: Moment) {
  datagrams = List.filled_by(count, i => announcement(verb, stage, first + i, at))
  for batch in datagrams.chunks(100) { _ = time_replies(server, batch) }
}

fn median(times: [Duration]) -> Duration { times.sorted()[times.size / 2] }

fn is_about_as_quick(what: Str, times: [Duration], usual: [Duration]) -> Bool {
  Console.print("{what}: {median(times)}, against {median(usual)}")
  median(times) <= median(usual) * 3
}

// Each round is a tenth of a second's datagrams, from 1,000 senders that resend their JOINs every
// second, and 1,000 that are running. There are two seconds of them.
fn keeps_up_at_the_limit(full: Server, roomy: Server, minute: Moment) -> Bool {
  var times = List<Duration>(), usual = List<Duration>()
  for round in 0..20 {
    joins =
      List.filled_by(100, i => announcement("JOIN", stage, 10_000 + round % 10 * 100 + i, minute))
    tallies =
      List.filled_by(10, i => tally(stage, round % 100 * 10 + i, minute, minute + 1s * round))
    times.push(time_replies(full, joins + tallies, "ERR full"))
    usual.push(time_replies(roomy, joins + tallies))
  }

  is_about_as_quick("10 tallies behind 100 refused JOINs", times, usual)
}

fn keeps_up_after_forgetting(forgetful: Server, fresh: Server, minute: Moment) -> Bool {
  var times = List<Duration>(), usual = List<Duration>()
  for number in 10_000..13_000 {
    times.push(time_replies(forgetful, [announcement("JOIN", stage, number, minute)]))
    usual.push(time_replies(fresh, [announcement("JOIN", stage, number, minute)]))
  }

  is_about_as_quick("a JOIN after forgetting", times, usual)
}

fn main() {
  port = harness.first_port()
  minute = Clock.now().round_down(1m) - 30m
  io.save("pipeline.txt", "gateway: g1\n{stage_name(stage)}:\n")

  full = harness.start(port, "--data full")
  roomy = harness.start(port + 1, "--data roomy")
  announce(full, "JOIN", 0, 10_000, minute - 2h)
  announce(full, "LEAVE", 1_000, 9_000, minute - 1h)
  announce(roomy, "JOIN", 0, 9_000, minute - 2h)
  announce(roomy, "LEAVE", 1_000, 8_000, minute - 1h)
  is_prompt_when_full = keeps_up_at_the_limit(full, roomy, minute)

  announce(full, "LEAVE", 0, 1_000, minute - 1h)
  full.kill()
  roomy.kill()
  forgetful = harness.start(port, "--data full --keep 1h")
  fresh = harness.start(port + 1, "--data fresh")
  is_prompt_afterward = keeps_up_after_forgetting(forgetful, fresh, minute)
  forgetful.kill()
  fresh.kill()

  if not (is_prompt_when_full and is_prompt_afterward) { panic("JOINs are too slow") }
}
