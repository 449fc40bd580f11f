// These tests run the real main on a simulated network, disk and clock.
import tasks
import server/scenarios {
  checkpoint, kill, power_loss, send_sigterm, start, stored_rows, write_bytes,
}
import ./scenes {
  ask, ask_minute, ask_problems, ask_summary, join, leave, open_push, problems, restart_with, send,
  submit, submit_all_but_102, submit_idle_gateways, submit_three_minutes, submit_upstream, tally,
  three_stages, two_stages, with_server,
}

with scenarios

// ## Receiving tallies

const sample = "TALLY gateway g1 2027-03-01T08:30Z since=2027-03-01T08:00:00Z"
  + " last=2027-03-01T08:31:00Z at=2027-03-01T08:40:00Z"
  + " in=1:7:9 copied=0:0:0 dropped=0:0:0 held=0:0:0 out=1:7:9"

test "an acknowledged tally is on disk" {
  with_server(three_stages, () => {
    expect send(sample) == "OK gateway g1 2027-03-01T08:30Z at=2027-03-01T08:40:00.000Z"
    power_loss()
    expect stored_rows("reports").size == 1
  })
}

test "junk gets no reply, or one that's no longer than itself" {
  with_server(three_stages, () => {
    expect send("TALLY gateway g1 yesterday") == "ERR malformed"
    expect send("TALLY x") == ""
    expect send("ERR malformed, says another server") == ""
    expect stored_rows("reports").is_empty()
  })
}

test "a datagram of over 1,200 bytes is dropped, and isn't read in part" {
  with_server(three_stages, () => {
    expect send(sample.pad_end(1_201)) == ""
    expect stored_rows("reports").is_empty()
    submit(sample.pad_end(1_200))
  })
}

test "a resent tally gets the same reply, and one that contradicts it is disputed" {
  with_server(three_stages, () => {
    reply = send(sample)
    expect send(sample) == reply
    expect send(sample.replace("in=1:7", "in=1:8")).starts_with("ERR disputed gateway g1 ")
    expect send(sample).starts_with("ERR disputed gateway g1 ")
  })
}

test "a tally is refused if its sender missed part of the minute, or its clock is ahead" {
  with_server(three_stages, () => {
    expect send(sample.replace("08:00:00Z", "08:30:01Z")).starts_with("ERR partial ")
    expect send(sample.replace("08:40:00Z", "09:01:00Z")).starts_with("ERR future ")
    expect send(sample.replace("08:30Z", "09:01Z")).starts_with("ERR future ")
    expect stored_rows("reports").is_empty()
    expect send(sample.replace("08:00:00Z", "08:30:00Z")).starts_with("OK ")
  })
}

test "a sender's clock may be ten seconds ahead, and it may take a tally as it counts a message" {
  with_server(three_stages, () => {
    submit(tally("push p1", [1], last: "09:00:10", at: "09:00:10"))
    expect send(tally("push p1", [1], last: "09:00:10", at: "09:00:12")).starts_with("ERR future ")
  })
}

test "a tally for a stage that isn't in the pipeline is refused" {
  with_server(three_stages, () => {
    expect send(sample.replace("gateway", "gatewy")).starts_with("ERR unknown_stage gatewy g1 ")
  })
}

// p1's clock is five seconds behind. It delivered 102 at 08:30:01, and restarted a second later.
// Without the allowance, its tally is just what a sender that never got 102 would send.
test "a restart that a slow clock dates before the minute looks like a loss, unless it's allowed for" {
  (since, reply, answer) = each(
    ("08:29:57", "OK ", problems(["push arriving lost 1 id=102"])),
    ("08:30:02", "ERR partial ", problems(["* waiting push/p1=missing"])),
  )
  with_server(two_stages, () => {
    submit(tally("gateway g1", [101, 102]))
    expect send(tally("push p1", [101], since: since)).starts_with(reply)
    expect ask_problems() == answer
  })
}

// ## Reading a minute

const query = "MINUTE 2027-03-01T08:30Z"

test "a stage is awaited until its tally comes, and then charged" {
  with_server(three_stages, () => {
    submit_upstream()
    expect ask_minute() == """
      gateway counted tallies=2/2 in=3 copied=0 dropped=1 held=0 out=2
      gateway inside balanced
      fanout counted tallies=1/1 in=2 copied=2 dropped=0 held=0 out=4
      fanout arriving balanced
      fanout inside balanced
      push counted tallies=0/1 in=0 copied=0 dropped=0 held=0 out=0
      push arriving waiting push/p1=missing
      push inside waiting push/p1=missing
      END
      """

    submit(tally("push p1", [3, 3]))
    expect ask_minute().ends_with("push arriving lost 2\npush inside balanced\nEND")
  })
}

test "a single missing message is named" {
  with_server(three_stages, () => {
    submit_upstream()
    submit(tally("push p1", [3, 3, 3], [3, 3, 3, 3]))
    expect ask_minute().ends_with("push arriving lost 1 id=1\npush inside doubled 1 id=3\nEND")
  })
}

test "a straggler is behind, then lost, and in the end only delayed" {
  with_server(three_stages, () => {
    submit_upstream()
    submit(tally("push p1", [3, 3, 3], [3, 3], held: [3], at: "08:31:30"))
    expect ask_minute().ends_with("""
      push arriving waiting push/p1=stale
      push inside waiting push/p1=stale
      push behind 1
      push holding 1
      END
      """)

    submit(tally("push p1", [3, 3, 3], last: "08:31:31", at: "08:34:00"))
    expect ask_minute().contains("push arriving lost 1 id=1\n")

    submit(tally("push p1", [1, 3, 3, 3], last: "08:36:00"))
    expect ask_minute()
      .ends_with("push arriving balanced\npush inside balanced\npush delayed 300s\nEND")
  })
}

test "a sender that isn't listed is counted" {
  with_server(three_stages, () => {
    submit_upstream()
    submit(tally("push p1", [3, 3]))
    submit(tally("push spare", [1, 3]))
    expect ask_minute().contains("push arriving balanced\n")
  })
}

test "a bad query is refused, and anything else closes the connection" {
  with_server(three_stages, () => {
    reply = write_bytes("team", "MINUTE soon\nMINUTE\nHELLO\n{query}\n", 1s)
    expect reply.bytes() == "ERR syntax\nERR syntax\nERR unknown\n"
    expect reply.is_closed()
  })
}

test "a query of over 256 bytes closes the connection, and so do five idle minutes" {
  with_server(three_stages, () => {
    expect ask(query.pad_end(256)).ends_with("END")
    too_long = write_bytes("wordy", "{query.pad_end(257)}\n", 1s)
    expect too_long.bytes().is_empty() and too_long.is_closed()

    expect not write_bytes("idle", "{query}\n", 1s).is_closed()
    expect not write_bytes("idle", "", 4m + 50s).is_closed()
    expect write_bytes("idle", "", 20s).is_closed()
  })
}

test "a minute is forgotten after a day, and a resend doesn't bring it back" {
  with_server(three_stages, () => {
    expect ask_minute("09:01") == "ERR future"
    submit(sample)
    scenarios.move_clock(23h + 25m)
    scenarios.wait(2m)
    expect ask_minute().starts_with("gateway counted tallies=1/2 ")

    scenarios.move_clock(5m)
    scenarios.wait(2m)
    expect ask_minute() == "ERR expired"
    expect send(sample).starts_with("ERR expired ")
    expect stored_rows("reports").is_empty()
  })
}

test "all the minutes that have expired are removed in one sweep" {
  with_server(three_stages, () => {
    submit_three_minutes()
    scenarios.move_clock(24h)
    scenarios.wait(61s)
    expect stored_rows("reports").is_empty()
  })
}

test "by default, a message is lost after two minutes, and a stage is late after ten seconds" {
  (last, at, findings) = each(
    ("08:31:10", "08:33:09", "waiting gateway/g1=stale\n"),
    ("08:31:10", "08:33:10", "lost 1 id=1\n"),
    ("08:31:11", "08:33:11", "lost 1 id=1\ngateway delayed 11s\n"),
  )
  with_server("gateway: g1\n", () => {
    submit(tally("gateway g1", [1], [], last: last, at: at))
    expect ask_minute().ends_with("gateway inside {findings}END")
  })
}

test "--patience, --slow and --keep each take effect" {
  with_server(three_stages, () => {
    submit_upstream()
    submit(tally("push p1", [3, 3, 3], last: "08:31:05"))
    expect ask_minute().ends_with("push arriving lost 1 id=1\npush inside balanced\nEND")

    restart_with("--slow 4s")
    expect ask_minute().ends_with("push delayed 5s\nEND")
    restart_with("--patience 9m")
    expect ask_minute().contains("push arriving waiting ")
    restart_with("--keep 10m")
    expect ask_minute() == "ERR expired"
  })
}

test "with a longer --keep, a minute is neither removed nor refused after a day" {
  with_server(three_stages, () => {
    restart_with("--keep 48h")
    submit(tally("gateway g1", [1]))
    scenarios.move_clock(30h)
    scenarios.wait(2m)
    submit(tally("gateway g2", [2]))
    expect ask_minute().starts_with("gateway counted tallies=2/2 ")
  })
}

// ## Reading many minutes

test "PROBLEMS lists what went wrong and who is awaited, and nothing else" {
  with_server(three_stages, () => {
    submit_three_minutes()
    expect ask_problems("08:29", "08:32") == """
      2027-03-01T08:30Z fanout inside lost 1 id=3
      2027-03-01T08:31Z push delayed 45s
      2027-03-01T08:31Z * waiting gateway/g2=missing
      2027-03-01T08:32Z * waiting gateway/g1=missing gateway/g2=missing fanout/f1=missing push/p1=missing
      END
      """
  })
}

test "SUMMARY adds up each stage's last hour" {
  with_server(three_stages, () => {
    submit_three_minutes()
    expect ask("SUMMARY") == """
      gateway in=5 lost=0 doubled=0 minutes=60 waiting=58 mismatched=0 late=0 worst_delay=0s
      fanout in=5 lost=1 doubled=0 minutes=60 waiting=58 mismatched=0 late=0 worst_delay=0s
      push in=6 lost=0 doubled=0 minutes=60 waiting=57 mismatched=0 late=1 worst_delay=45s
      END
      """
  })
}

test "a swap, a duplicate, a backlog and a dispute each show in all three queries" {
  with_server("a: x\nb: x\nc: x\nd: x y\n", () => {
    submit(tally("a x", [1, 4], [2, 3]))
    submit(tally("b x", [2, 3, 3, 3]))
    submit(tally("c x", [2], at: "08:31:30"))
    submit(tally("d x", [2]))
    submit(tally("d y", []))
    expect send(tally("d y", [2])).starts_with("ERR disputed ")

    expect ask_minute() == """
      a counted tallies=1/1 in=2 copied=0 dropped=0 held=0 out=2
      a inside mismatched
      b counted tallies=1/1 in=4 copied=0 dropped=0 held=0 out=4
      b arriving doubled 2 id=3
      b inside balanced
      c counted tallies=1/1 in=1 copied=0 dropped=0 held=0 out=1
      c arriving waiting c/x=stale
      c inside waiting c/x=stale
      c behind 3
      d counted tallies=1/2 in=1 copied=0 dropped=0 held=0 out=1
      d arriving waiting c/x=stale d/y=disputed
      d inside waiting d/y=disputed
      END
      """
    expect ask_problems() == """
      2027-03-01T08:30Z a inside mismatched
      2027-03-01T08:30Z b arriving doubled 2 id=3
      2027-03-01T08:30Z c behind 3
      2027-03-01T08:30Z * waiting c/x=stale d/y=disputed
      END
      """
    expect ask_summary() == """
      a in=2 lost=0 doubled=0 minutes=1 waiting=0 mismatched=1 late=0 worst_delay=0s
      b in=4 lost=0 doubled=2 minutes=1 waiting=0 mismatched=0 late=0 worst_delay=0s
      c in=1 lost=0 doubled=0 minutes=1 waiting=1 mismatched=0 late=1 worst_delay=0s
      d in=1 lost=0 doubled=0 minutes=1 waiting=1 mismatched=0 late=0 worst_delay=0s
      END
      """
  })
}

// ## Unlisted senders whose tallies are refused

fn expect_all_queries_to_await_p2() {
  expect ask_problems() == problems(["* waiting push/p2=missing"])
  expect ask_minute().contains("push counted tallies=1/2 in=1 copied=0 dropped=0 held=0 out=1\n")
  expect ask_summary().contains("push in=1 lost=0 doubled=0 minutes=1 waiting=1 ")
}

test "an unlisted sender that missed part of the minute is awaited, even after a restart" {
  with_server(two_stages, () => {
    submit_all_but_102()
    expect send(tally("push p2", [102], since: "08:30:05"))
      == "ERR partial push p2 2027-03-01T08:30Z at=2027-03-01T08:40:00.000Z"
    expect_all_queries_to_await_p2()

    kill()
    start([])
    expect_all_queries_to_await_p2()
  })
}

test "an accepted tally ends the wait, and resending the refused one doesn't bring it back" {
  with_server(two_stages, () => {
    submit_all_but_102()
    refused = tally("push p2", [102], since: "08:30:05")
    expect send(refused).starts_with("ERR partial ")
    submit(tally("push p2", [102], at: "08:40:30"))
    expect ask_problems() == "END"

    expect send(refused).starts_with("ERR partial ")
    expect ask_problems() == "END"
  })
}

test "an unlisted sender whose clock is ahead is awaited, until its tally is resent in time" {
  with_server(two_stages, () => {
    submit_all_but_102()
    early = tally("push p2", [102], at: "09:01:00")
    expect send(early).starts_with("ERR future ")
    expect_all_queries_to_await_p2()

    scenarios.wait(1m)
    submit(early)
    expect ask_problems() == "END"
  })
}

test "a refused tally that's empty doesn't hide a loss" {
  with_server(two_stages, () => {
    submit_all_but_102()
    empty = tally("push p2", [], since: "08:33:20", last: "08:33:20", at: "08:35:00")
    expect send(empty).starts_with("ERR partial ")
    expect ask_problems() == problems(["push arriving lost 1 id=102"])
    expect ask_minute().contains("push counted tallies=1/1 ")
  })
}

test "an unlisted gateway's refused tally doesn't show as a duplicate downstream" {
  with_server(two_stages, () => {
    submit(tally("gateway g1", [101]))
    submit(tally("push p1", [101, 102]))
    expect send(tally("gateway g2", [102], since: "08:30:05")).starts_with("ERR partial ")
    expect ask_problems() == problems(["* waiting gateway/g2=missing"])
    expect ask_minute().contains("push inside balanced\n")
  })
}

test "a refused tally for a stage that isn't in the pipeline doesn't hide a loss" {
  with_server(two_stages, () => {
    submit_all_but_102()
    expect send(tally("mail m1", [102], since: "08:30:05")).starts_with("ERR partial mail m1 ")
    expect ask_problems() == problems(["push arriving lost 1 id=102"])
  })
}

// ## Full minutes

fn expect_all_queries_to_await_the_mark() {
  expect ask_problems() == problems(["* waiting push/*=full"])
  expect ask_minute() == """
    gateway counted tallies=1999/1999 in=2 copied=0 dropped=0 held=0 out=2
    gateway inside balanced
    push counted tallies=1/2 in=1 copied=0 dropped=0 held=0 out=1
    push arriving waiting push/*=full
    push inside waiting push/*=full
    END
    """
  expect ask_summary().contains("push in=1 lost=0 doubled=0 minutes=1 waiting=1 ")
}

test "traffic that a full minute turns away is awaited, even after a restart" {
  with_server(two_stages, () => {
    submit_all_but_102()
    submit_idle_gateways(1_998)
    expect send(tally("push p2", [])).starts_with("ERR full push p2 ")
    expect ask_problems() == problems(["push arriving lost 1 id=102"])

    for (who, id) in [("push p2", u64(102)), ("push p2", 102), ("push p3", 103)] {
      expect send(tally(who, [id]))
        == "ERR full {who} 2027-03-01T08:30Z at=2027-03-01T08:40:00.000Z"
      expect_all_queries_to_await_the_mark()
    }

    kill()
    start([])
    expect_all_queries_to_await_the_mark()
  })
}

test "a sender that a full minute has no room to await leaves its stage waiting" {
  with_server(two_stages, () => {
    submit_all_but_102()
    submit_idle_gateways(1_998)
    expect send(tally("gateway g2", [103], since: "08:30:05")).starts_with("ERR partial ")
    expect ask_problems() == problems(["push behind 1", "* waiting gateway/*=full"])
    answer = ask_minute()
    expect answer.starts_with("gateway counted tallies=1999/2000 ")
    expect answer.contains("push inside balanced\n")
  })
}

// g1's tally is late enough for its own stage's check, but not for the next stage's.
test "a mark comes after its stage's other senders, whichever checks are waiting for them" {
  with_server(two_stages, () => {
    submit(tally("gateway g1", [101, 102], at: "08:35:00"))
    submit(tally("push p1", [101, 102], last: "08:34:00", at: "08:35:30"))
    submit_idle_gateways(1_998)
    for who in ["push p2", "gateway g2"] { expect send(tally(who, [103])).starts_with("ERR full ") }

    expect ask_problems()
      == problems(["* waiting gateway/g1=stale gateway/*=full push/p1=stale push/*=full"])
  })
}

test "a stage that isn't in the pipeline makes nothing wait, even in a full minute" {
  with_server(two_stages, () => {
    submit_all_but_102()
    submit_idle_gateways(1_998)
    expect send(tally("mail m1", [102])).starts_with("ERR unknown_stage ")
    expect ask_problems() == problems(["push arriving lost 1 id=102"])
  })
}

// ## Backlogs

const both_are_stale = "* waiting gateway/g1=stale push/p1=stale"

test "a stage isn't holding a message that has just come from a backlog before it" {
  with_server(two_stages, () => {
    submit(
      tally(
        "gateway g1",
        [101, 102, 103],
        [101],
        held: [102, 103],
        last: "08:31:40",
        at: "08:31:40",
      )
    )
    submit(tally("push p1", [101, 102], [101], held: [102], last: "08:31:54", at: "08:31:55"))
    expect ask_problems() == problems(["gateway holding 2", both_are_stale])
    expect ask_summary() == """
      gateway in=3 lost=0 doubled=0 minutes=1 waiting=1 mismatched=0 late=1 worst_delay=0s
      push in=2 lost=0 doubled=0 minutes=1 waiting=1 mismatched=0 late=0 worst_delay=0s
      END
      """
  })
}

test "with no tally from the stage before, a queue is holding once it has stood still" {
  with_server(two_stages, () => {
    waiting = "* waiting gateway/g1=missing push/p1=stale"
    submit(tally("push p1", [101, 102], [101], held: [102], last: "08:31:54", at: "08:32:03"))
    expect ask_problems() == problems([waiting])
    submit(tally("push p1", [101, 102], [101], held: [102], last: "08:31:54", at: "08:32:04"))
    expect ask_problems() == problems(["push holding 1", waiting])
  })
}

test "a queue that's still moving is holding once the stage before has gone quiet" {
  with_server(two_stages, () => {
    submit(tally("gateway g1", [101, 102, 103], at: "08:31:09"))
    submit(
      tally("push p1", [101, 102, 103], [101], held: [102, 103], last: "08:31:54", at: "08:31:55")
    )
    expect ask_problems() == problems([both_are_stale])
    submit(tally("gateway g1", [101, 102, 103], at: "08:31:10"))
    expect ask_problems() == problems(["push holding 2", both_are_stale])
  })
}

test "a queue that has stood still isn't holding until the stage before's last message is old" {
  with_server(two_stages, () => {
    submit(tally("gateway g1", [101, 102], [101], held: [102], last: "08:31:40", at: "08:31:40"))
    submit(tally("push p1", [101], [], held: [101], last: "08:31:30", at: "08:31:49"))
    expect ask_problems() == problems(["gateway holding 1", both_are_stale])
    submit(tally("push p1", [101], [], held: [101], last: "08:31:30", at: "08:31:50"))
    expect ask_problems() == problems(["gateway holding 1", "push holding 1", both_are_stale])
  })
}

// ## Stages that list nobody

fn expect_push_to_have_nobody() {
  expect ask_problems() == problems(["* waiting push/*=missing"])
  expect ask_minute().contains("push counted tallies=0/0 ")
  expect ask_summary().contains("push in=0 lost=0 doubled=0 minutes=1 waiting=1 ")
}

test "a stage that lists nobody is awaited until somebody reports for it" {
  with_server(open_push, () => {
    submit(tally("gateway g1", [101, 102, 103]))
    expect_push_to_have_nobody()
    submit(tally("push u", [101, 103]))
    expect ask_problems() == problems(["push arriving lost 1 id=102"])
  })
}

// ## Joining and leaving

test "a JOIN or a LEAVE is refused with its reason, and a repeat is acknowledged" {
  with_server(open_push, () => {
    expect send(join("push a", "08:30:20")) == "OK JOIN push a"
    for (datagram, reply) in [
      (join("push a", "08:30:21"), "ERR conflict JOIN push a"),
      (leave("push a", "08:30:19"), "ERR conflict LEAVE push a"),
      (join("gateway g1", "08:30:20"), "ERR conflict JOIN gateway g1"),
      (join("mail m1", "08:30:20"), "ERR unknown_stage JOIN mail m1"),
      (leave("push z", "08:30:20"), "ERR unknown_sender LEAVE push z"),
      (join("push z", "10:30:00"), "ERR future JOIN push z"),
      (copy "JOIN push z at=2027-02-27T08:30:00Z", "ERR expired JOIN push z"),
      (copy "JOIN push z at=yesterday", "ERR malformed"),
      (copy "JOIN z", ""),
      (join("push a", "08:30:20"), "OK JOIN push a"),
    ] {
      expect send(datagram) == reply
    }

    expect send(tally("push a", [101], since: "08:30:21")).starts_with("ERR partial ")
    submit(tally("push u", [101]))
    expect send(join("push u", "08:30:20")) == "ERR conflict JOIN push u"
    expect stored_rows("members").size == 1
  })
}

test "a name that's counted or awaited can't join after a restart either" {
  with_server(open_push, () => {
    submit(tally("push u", [101]))
    expect send(tally("push v", [102], since: "08:30:05")).starts_with("ERR partial ")
    kill()
    start([])
    for who in ["push u", "push v"] {
      expect send(join(who, "08:30:20")) == "ERR conflict JOIN {who}"
    }
  })
}

test "an acknowledged JOIN or LEAVE is on disk" {
  with_server(open_push, () => {
    submit(join("push a", "08:30:20"))
    power_loss()
    start([])
    expect send(leave("push a", "08:30:20")) == "OK LEAVE push a"
    power_loss()
    start([])
    expect send(leave("push a", "08:30:21")) == "ERR conflict LEAVE push a"
  })
}

test "a JOIN or a LEAVE that can't be saved is answered with `down`" {
  (datagram, reply) = each(
    (join("push b", "08:30:20"), "ERR down JOIN push b"),
    (leave("push a", "08:30:25"), "ERR down LEAVE push a"),
  )
  with_server(open_push, () => {
    submit(join("push a", "08:30:20"))
    scenarios.set_disk_fault(:full)
    expect send(datagram) == reply
  })
}

test "a sender is removed a day after it has left, and one that hasn't left is kept" {
  with_server(open_push, () => {
    submit(tally("gateway g1", [101, 102, 103]))
    for who in ["push a", "push b"] { submit(join(who, "08:20:00")) }
    submit(leave("push a", "08:40:00"))
    scenarios.move_clock(24h)
    scenarios.wait(61s)
    expect stored_rows("members").size == 1
    expect send(join("push a", "08:20:00")) == "ERR expired JOIN push a"
    submit(join("push b", "08:20:00"))
  })
}

// ## Senders that have joined, and haven't reported

// The gateway sent 101, 102 and 103, and push's only joined sender got the first two.
fn submit_all_but_103() {
  submit(tally("gateway g1", [101, 102, 103]))
  submit(join("push a", "08:20:00"))
  submit(tally("push a", [101, 102]))
}

fn expect_push(tallies: Str, findings: [Str]) {
  expect ask_problems() == problems(findings)
  expect ask_minute().contains("push counted tallies={tallies} ")
}

test "a sender is awaited only if it joined before the patience ran out" {
  with_server(open_push, () => {
    submit_all_but_103()
    submit(join("push b", "08:33:00"))
    expect_push("1/1", ["push arriving lost 1 id=103"])

    submit(tally("push b", [], since: "08:33:00", last: "08:33:00", at: "08:33:20"))
    expect_push("2/2", ["push arriving lost 1 id=103"])

    submit(join("push c", "08:32:59"))
    expect_push("2/3", ["push behind 1", "* waiting push/c=missing"])
  })
}

test "a sender that joined late is awaited once it has shown a straggler" {
  with_server(open_push, () => {
    submit_all_but_103()
    submit(join("push b", "08:36:40"))
    expect_push("1/1", ["push arriving lost 1 id=103"])

    expect send(tally("push b", [103], since: "08:36:40", last: "08:36:50", at: "10:30:00"))
      .starts_with("ERR future ")
    expect_push("1/2", ["* waiting push/b=missing"])

    submit(tally("push b", [103], since: "08:36:40", last: "08:36:50"))
    expect_push("2/2", ["push delayed 350s"])
  })
}

test "a sender that crashed is awaited until the minute of its LEAVE, and no longer" {
  (left_at, is_awaited_next) = each(("08:30:59", false), ("08:31:00", true))
  with_server(open_push, () => {
    submit(tally("gateway g1", [101, 102, 103]))
    submit(join("push a", "08:20:00"))
    submit(tally("push a", [101], last: "08:30:10", at: "08:30:15"))
    submit(join("push b", "08:30:20"))
    submit(tally("push b", [103], since: "08:30:20"))
    submit(tally("gateway g1", [201], minute: "08:31"))
    submit(tally("push b", [201], minute: "08:31", since: "08:30:20"))

    first = "2027-03-01T08:30Z * waiting push/a=stale\n"
    second = "2027-03-01T08:31Z * waiting push/a=missing\n"
    expect ask_problems("08:30", "08:31") == "{first}{second}END"
    submit(leave("push a", left_at))
    expect ask_problems("08:30", "08:31") == "{first}{if is_awaited_next { second } else { "" }}END"
  })
}

test "a stage isn't heard from just because a sender has joined it since" {
  with_server(open_push, () => {
    submit(tally("gateway g1", [101, 102, 103]))
    submit(join("push a", "08:45:00"))
    expect_push_to_have_nobody()
  })
}

test "joined senders are named among the unlisted ones, after the listed ones" {
  with_server("push: z\n", () => {
    for who in ["push d", "push a"] { submit(join(who, "08:20:00")) }
    submit(tally("push b", [101], at: "08:31:00"))
    expect_push("1/4", ["* waiting push/z=missing push/a=missing push/b=stale push/d=missing"])
  })
}

// a joined late enough for its own stage's checks, but not for the next stage's.
test "a sender that only the next stage waits for is in its own stage's count" {
  with_server("push:\nmail: m1\n", () => {
    submit(join("push a", "08:33:00"))
    submit(tally("mail m1", [101], last: "08:31:05"))
    expect_push("0/1", ["* waiting push/a=missing push/*=missing"])
  })
}

test "a joined sender is awaited like any listed one in a minute that lists it" {
  with_server(two_stages, () => {
    submit(tally("gateway g1", [101]))
    submit(tally("push u", []))
    scenarios.write_file("chat.txt", "gateway: g1\npush:\n")
    start([])
    submit(join("push p1", "08:45:00"))
    expect_push("1/2", ["* waiting push/p1=missing"])
  })
}

// ## Final tallies

fn expect_the_deploy_to_have_lost_102() {
  expect ask_problems() == problems(["push arriving lost 1 id=102"])
  expect ask_minute().contains("push counted tallies=2/2 in=2 copied=0 dropped=0 held=0 out=2\n")
  expect ask_summary().contains("push in=2 lost=1 doubled=0 minutes=1 waiting=0 ")
}

test "a deploy doesn't hide a loss, even after a restart and resends" {
  handover = [
    join("push a", "08:20:00"),
    join("push b", "08:30:20"),
    leave("push a", "08:30:25"),
    tally("push b", [103], since: "08:30:20"),
  ]
  outdated = tally("push a", [101], last: "08:30:10", at: "08:30:24")
  final = tally("push a", [101], last: "08:30:10", at: "08:30:25")
  with_server(open_push, () => {
    submit(tally("gateway g1", [101, 102, 103]))
    for datagram in handover { submit(datagram) }
    expect ask_problems() == problems(["* waiting push/a=missing"])
    submit(outdated)
    expect ask_problems() == problems(["* waiting push/a=stale"])
    submit(final)
    expect_the_deploy_to_have_lost_102()

    kill()
    start([])
    expect_the_deploy_to_have_lost_102()

    for datagram in handover[..] + [final, outdated] { submit(datagram) }
    submit(tally("gateway g1", [101, 102, 103]))
    expect_the_deploy_to_have_lost_102()
  })
}

test "what a sender held when it left is lost, until another of the stage's senders counts it" {
  with_server(open_push, () => {
    submit(tally("gateway g1", [101, 102, 103]))
    submit(join("push a", "08:20:00"))
    submit(leave("push a", "08:31:40"))
    submit(tally("push a", [101, 102, 103], [101, 103], held: [102], at: "08:31:40"))
    expect ask_problems() == problems(["push inside lost 1 id=102", "push delayed 40s"])
    expect ask_minute().contains("push counted tallies=1/1 in=3 copied=0 dropped=0 held=0 out=2\n")

    submit(join("push b", "08:33:20"))
    expect ask_problems() == problems(["* waiting push/b=missing"])
    submit(tally("push b", [], [102], since: "08:33:20", last: "08:33:30"))
    expect ask_problems() == problems(["push delayed 150s"])
  })
}

test "a final tally is stale until the server's clock has passed the patience" {
  with_server(open_push, () => {
    submit(join("push a", "08:49:00"))
    submit(leave("push a", "08:59:40"))
    submit(tally("push a", [101], minute: "08:59", since: "08:49:00", at: "08:59:40"))

    expect ask_minute("08:59").contains("push inside waiting push/a=stale\n")
    scenarios.wait(1m + 55s)
    expect ask_minute("08:59").contains("push inside waiting push/a=stale\n")
    scenarios.wait(5s)
    expect ask_minute("08:59").contains("push inside balanced\n")
  })
}

test "a tally isn't final in a minute that lists its sender" {
  with_server("push:\n", () => {
    submit(join("push a", "08:20:00"))
    scenarios.write_file("chat.txt", "push: a\n")
    start([])
    scenarios.wait(5m)
    submit(leave("push a", "09:01:30"))
    for minute in ["09:00", "09:01"] {
      submit(tally("push a", [101], minute: minute, last: "09:01:00", at: "09:01:30"))
    }

    expect ask_problems("09:00", "09:01") == problems(["* waiting push/a=stale"], "09:01")
  })
}

// ## Handovers

test "a queue that's handed over twice waits for its newest sender" {
  with_server(open_push, () => {
    submit(tally("gateway g1", [101], at: "08:45:00"))
    submit(join("push old", "08:20:00"))
    submit(join("push mid", "08:30:20"))
    submit(leave("push old", "08:30:40"))
    submit(tally("push old", [101], [], held: [101], at: "08:30:40"))
    submit(tally("push mid", [], held: [101], since: "08:30:20", last: "08:30:45", at: "08:38:00"))
    expect ask_problems() == problems(["push holding 1"])

    submit(join("push new", "08:38:10"))
    submit(leave("push mid", "08:38:25"))
    submit(tally("push mid", [], since: "08:30:20", last: "08:38:20", at: "08:38:25"))
    expect ask_problems() == problems(["* waiting push/new=missing"])
    kill()
    start([])
    expect ask_problems() == problems(["* waiting push/new=missing"])

    submit(tally("push new", [], since: "08:38:10", last: "08:38:10", at: "08:38:15"))
    expect ask_problems() == problems(["* waiting push/new=stale"])
    submit(tally("push new", [], [101], since: "08:38:10", last: "08:38:30", at: "08:45:00"))
    expect ask_problems() == problems(["push delayed 450s"])
  })
}

test "an empty tally's `last` is a message's time once it's later than the JOIN" {
  with_server(open_push, () => {
    submit(tally("gateway g1", [101, 102], at: "08:45:00"))
    submit(join("push a", "08:20:00"))
    submit(tally("push a", [101], at: "08:45:00"))
    submit(join("push b", "08:38:10"))
    submit(tally("push b", [], since: "08:38:10", last: "08:38:10", at: "08:38:15"))
    expect ask_problems() == problems(["push arriving lost 1 id=102"])

    submit(tally("push b", [], since: "08:38:10", last: "08:38:11", at: "08:40:10"))
    expect ask_problems() == problems(["push behind 1", "* waiting push/b=stale"])
    submit(tally("push b", [], since: "08:38:10", last: "08:38:11", at: "08:40:11"))
    expect ask_problems() == problems(["push arriving lost 1 id=102", "push delayed 431s"])
  })
}

// old stopped at 08:30:40, and new took 101 over and sent it.
fn hand_101_over() {
  submit(tally("gateway g1", [101]))
  submit(join("push old", "08:20:00"))
  submit(tally("push old", [101], [], held: [101], at: "08:30:35"))
  submit(join("push new", "08:30:20"))
  submit(tally("push new", [], [101], since: "08:30:20", last: "08:30:45", at: "08:34:50"))
}

test "a queue that was taken over isn't doubled if the LEAVE goes before the last tally" {
  with_server(open_push, () => {
    hand_101_over()
    expect ask_problems() == problems(["* waiting push/old=stale"])
    submit(leave("push old", "08:30:40"))
    expect ask_problems() == problems(["* waiting push/old=stale"])
    submit(tally("push old", [101], [], held: [101], at: "08:34:50"))
    expect ask_problems() == "END"
  })
}

// These are just the tallies that a real duplicate would give.
test "it's doubled until the LEAVE comes, if a fresh tally goes first" {
  with_server(open_push, () => {
    hand_101_over()
    submit(tally("push old", [101], [], held: [101], at: "08:34:50"))
    expect ask_problems() == problems(["push inside doubled 1 id=101", "push holding 1"])
    submit(leave("push old", "08:30:40"))
    expect ask_problems() == "END"
  })
}

// ## Silent senders

const a_is_awaited = "* waiting push/a=missing"

// a and b have joined, and only b has got 101 and reported.
fn submit_all_but_a() {
  for who in ["push a", "push b"] { submit(join(who, "08:20:00")) }
  submit(tally("push b", [101]))
}

fn expect_the_crash_to_hold_up(minutes: Int) {
  later = List.filled_by(minutes - 1, i => "2027-03-01T08:3{i + 1}Z {a_is_awaited}\n").join("")
  expect ask_problems("08:30", "08:37") == "2027-03-01T08:30Z * waiting push/a=stale\n{later}END"
  expect ask_summary("08:30", "08:37")
    .contains("push in=8 lost=0 doubled=0 minutes=8 waiting={minutes} ")
}

fn expect_the_crash_to_have_passed() {
  expect_the_crash_to_hold_up(minutes: 6)
  expect ask_minute("08:36").ends_with("""
    push counted tallies=1/1 in=1 copied=0 dropped=0 held=0 out=1
    push arriving balanced
    push inside balanced
    END
    """)
}

test "a crash holds up only the minutes within --silence of its last tally" {
  with_server(open_push, "--silence 5m", () => {
    for who in ["push a", "push b"] { submit(join(who, "08:20:00")) }
    submit(tally("push a", [], last: "08:20:00", at: "08:30:15"))
    for i in 0..8 {
      submit(tally("gateway g1", [u64(101 + i)], minute: "08:3{i}"))
      submit(tally("push b", [u64(101 + i)], minute: "08:3{i}"))
    }

    expect_the_crash_to_have_passed()
    kill()
    restart_with("--silence 5m")
    expect_the_crash_to_have_passed()

    restart_with("--silence 2m")
    expect_the_crash_to_hold_up(minutes: 3)
    restart_with("")
    expect_the_crash_to_hold_up(minutes: 8)
  })
}

test "a sender that was never heard from is silent, unless it joined too recently" {
  with_server(open_push, "--silence 5m", () => {
    submit(join("push b", "08:20:00"))
    submit(join("push a", "08:25:00"))
    submit(tally("gateway g1", [101]))
    submit(tally("push b", [101]))
    expect_push("1/1", [])

    submit(join("push c", "08:25:01"))
    expect_push("1/3", ["* waiting push/a=missing push/c=missing"])
  })
}

test "a silent sender that speaks again is waited for again" {
  with_server(open_push, "--silence 5m", () => {
    submit_all_but_a()
    submit(tally("gateway g1", [101]))
    submit(tally("push a", [], minute: "08:24"))
    expect_push("1/1", [])
    submit(tally("push a", [], minute: "08:25"))
    expect_push("1/2", [a_is_awaited])
    submit(tally("push a", []))
    expect_push("2/2", [])
  })
}

test "a sender that has left since is still silent, and still remembered" {
  with_server(open_push, "--silence 5m", () => {
    submit_all_but_a()
    submit(tally("gateway g1", [101]))
    submit(leave("push a", "08:45:00"))
    expect_push("1/1", [])
    expect send(join("push a", "08:46:40")) == "ERR conflict JOIN push a"
  })
}

test "a minute that's settled without a silent sender shows its delay" {
  with_server(open_push, "--silence 5m", () => {
    submit_all_but_a()
    submit(tally("gateway g1", [101]))
    submit(tally("push b", [101], last: "08:31:45", at: "08:41:00"))
    expect_push("1/1", ["push delayed 45s"])
  })
}

test "a silent sender is waited for if its stage has nobody else" {
  with_server(open_push, "--silence 5m", () => {
    submit(join("push a", "08:20:00"))
    submit(tally("gateway g1", []))
    expect_push("0/1", [a_is_awaited])
  })
}

test "a listed sender is never silent" {
  with_server(two_stages, "--silence 5m", () => {
    submit(join("push b", "08:20:00"))
    submit(tally("gateway g1", [101]))
    submit(tally("push b", [101]))
    expect_push("1/2", ["* waiting push/p1=missing"])
  })
}

// a may have been working all along, with only its tallies going astray.
test "a silent sender's missing tally isn't a loss, and a loss shows once it's accounted for" {
  (news, findings) = each<(Text, List<Str>)>(
    (tally("push a", [102]), []),
    (tally("push a", []), ["push arriving lost 1 id=102"]),
    (leave("push a", "08:29:59"), ["push arriving lost 1 id=102"]),
    (leave("push a", "08:45:00"), [a_is_awaited]),
  )
  with_server(open_push, "--silence 5m", () => {
    submit_all_but_a()
    submit(tally("gateway g1", [101, 102]))
    expect_push("1/2", [a_is_awaited])
    expect ask_minute().ends_with("push arriving waiting push/a=missing\npush inside balanced\nEND")
    expect ask_summary().contains("push in=1 lost=0 doubled=0 minutes=1 waiting=1 ")

    submit(news)
    expect ask_problems() == problems(findings)
  })
}

test "a silent sender is named beside one of the stage before that's missing" {
  with_server(open_push, "--silence 5m", () => {
    submit_all_but_a()
    expect_push("1/2", ["* waiting gateway/g1=missing push/a=missing"])
  })
}

// ## Races and failures

test "tallies that race each other and their own copies leave the newest" {
  with_server(three_stages, () => {
    (older, newer) = (tally("push p1", [1], at: "08:31:00"), tally("push p1", [1, 2]))
    datagrams = [newer, older, newer, tally("push p2", [3])]
    replies = simulate(only: [], () => tasks.map_index(4, i => send(datagrams[i], "service-{i}")))
    expect replies.all(reply => reply.starts_with("OK "))
    expect ask_minute().contains("push counted tallies=2/2 in=3 ")
  })
}

test "whatever fails, an acknowledged tally is kept, and an unsaved one is awaited" {
  with_server(three_stages, () => {
    submit_upstream()
    datagram = tally("push p1", [1, 3, 3, 3])
    replies = simulate(() => tasks.map_index(2, i => send(datagram, "service-{i}")))
    power_loss()
    start([])

    answer = ask_minute()
    was_acknowledged = replies.any(reply => reply.starts_with("OK "))
    expect answer.contains("push arriving balanced\n")
      or (answer.contains("push arriving waiting push/p1=missing\n") and not was_acknowledged)
  })
}

test "a refused tally that races an accepted one doesn't replace it" {
  with_server(two_stages, () => {
    submit_all_but_102()
    refused = tally("push p2", [102], since: "08:30:05")
    datagrams = [refused, tally("push p2", [102], at: "08:40:30"), refused]
    replies = simulate(only: [], () => tasks.map_index(3, i => send(datagrams[i], "service-{i}")))
    expect replies[0].starts_with("ERR partial ") and replies[2] == replies[0]
    expect replies[1].starts_with("OK ")
    expect ask_problems() == "END"
  })
}

test "whatever fails, an unlisted sender that was told of its refusal is awaited" {
  with_server(two_stages, () => {
    submit_all_but_102()
    datagram = tally("push p2", [102], since: "08:30:05")
    replies = simulate(() => tasks.map_index(2, i => send(datagram, "service-{i}")))
    power_loss()
    start([])

    answer = ask_problems()
    was_told = replies.any(reply => reply.starts_with("ERR partial "))
    expect answer == problems(["* waiting push/p2=missing"])
      or (answer == problems(["push arriving lost 1 id=102"]) and not was_told)
  })
}

test "a refusal that can't be saved is answered with `down`" {
  with_server(two_stages, () => {
    submit_all_but_102()
    scenarios.set_disk_fault(:full)
    expect send(tally("push p2", [102], since: "08:30:05")).starts_with("ERR down push p2 ")
  })
}

test "of two senders that race for a minute's last place, one is counted and the other marked" {
  with_server(two_stages, () => {
    submit_all_but_102()
    submit_idle_gateways(1_997)
    datagrams = [tally("push p2", [102]), tally("push p3", [103])]
    replies = simulate(only: [], () => tasks.map_index(2, i => send(datagrams[i], "service-{i}")))
    expect replies.count(reply => reply.starts_with("OK ")) == 1
    expect replies.count(reply => reply.starts_with("ERR full ")) == 1
    expect ask_problems() == problems(["* waiting push/*=full"])
    expect ask_minute().contains("push counted tallies=2/3 in=2 ")
  })
}

test "whatever fails, a stage is marked once a sender has been told that the minute is full" {
  with_server(two_stages, () => {
    submit_all_but_102()
    submit_idle_gateways(1_998)
    replies = simulate(() => tasks.map_index(2, i => {
      send(tally("push spare{i}", [102]), "service-{i}")
    }))

    power_loss()
    start([])

    answer = ask_problems()
    was_told = replies.any(reply => reply.starts_with("ERR full "))
    expect answer == problems(["* waiting push/*=full"])
      or (answer == problems(["push arriving lost 1 id=102"]) and not was_told)
  })
}

test "a mark that can't be saved is answered with `down`" {
  since = each("08:20:00", "08:30:05")
  with_server(two_stages, () => {
    submit_all_but_102()
    submit_idle_gateways(1_998)
    scenarios.set_disk_fault(:full)
    expect send(tally("push p2", [102], since: since)).starts_with("ERR down push p2 ")
  })
}

test "of two processes that race to join under one name, only one is acknowledged" {
  with_server(open_push, () => {
    datagrams = [join("push a", "08:30:20"), join("push a", "08:30:21"), join("push a", "08:30:20")]
    replies = simulate(only: [], () => tasks.map_index(3, i => send(datagrams[i], "service-{i}")))
    expect replies[2] == replies[0]
    expect replies[..2].sorted() == ["ERR conflict JOIN push a", "OK JOIN push a"]
  })
}

test "a LEAVE and the last tallies may come in any order" {
  with_server(open_push, () => {
    submit(tally("gateway g1", [101, 102, 103]))
    submit(join("push a", "08:20:00"))
    datagrams = [
      leave("push a", "08:30:40"),
      tally("push a", [101, 103], at: "08:30:40"),
      tally("push a", [101], last: "08:30:10", at: "08:30:20"),
      join("push a", "08:20:00"),
    ]
    replies = simulate(only: [], () => tasks.map_index(4, i => send(datagrams[i], "service-{i}")))
    expect replies.all(reply => reply.starts_with("OK "))
    expect ask_problems() == problems(["push arriving lost 1 id=102"])
  })
}

test "whatever fails, a sender whose JOIN was acknowledged is awaited" {
  with_server(two_stages, () => {
    submit_all_but_102()
    datagram = join("push p2", "08:30:05")
    replies = simulate(() => tasks.map_index(2, i => send(datagram, "service-{i}")))
    power_loss()
    start([])

    answer = ask_problems()
    was_acknowledged = replies.any(reply => reply.starts_with("OK "))
    expect answer == problems(["* waiting push/p2=missing"])
      or (answer == problems(["push arriving lost 1 id=102"]) and not was_acknowledged)
  })
}

test "whatever fails, an acknowledged LEAVE ends the wait for its sender" {
  with_server(two_stages, () => {
    submit_all_but_102()
    submit(join("push p2", "08:20:00"))
    datagram = leave("push p2", "08:29:59")
    replies = simulate(() => tasks.map_index(2, i => send(datagram, "service-{i}")))
    power_loss()
    start([])

    answer = ask_problems()
    was_acknowledged = replies.any(reply => reply.starts_with("OK "))
    expect answer == problems(["push arriving lost 1 id=102"])
      or (answer == problems(["* waiting push/p2=missing"]) and not was_acknowledged)
  })
}

test "a shutdown doesn't wait for an idle client" {
  with_server(three_stages, () => {
    _ = write_bytes("team", "{query}\n", 1s)
    since = checkpoint()
    send_sigterm()
    expect since.exit_codes() == [0] and checkpoint().at - since.at < 1000
  })
}
