// How the real main answers queries.
import server/scenarios { write_bytes }
import ./scenes {
  ask, ask_minute, ask_problems, ask_summary, join, open_push, problems, restart_with, send, submit,
  submit_three_minutes, submit_upstream, tally, three_stages, two_stages, with_server,
}

with scenarios

// ## Reading a minute

const sample_query = "MINUTE 2027-03-01T08:30Z"

test "a stage is awaited until its tally comes, and then charged" {
  with_server(three_stages, () => {
    submit_upstream()
    expect ask_minute() == """
      gateway counted tallies=2/2 in=3 copied=0 dropped=1 held=0 out=2
      gateway inside balanced
      fanout counted tallies=1/1 in=2 copied=2 dropped=0 held=0 out=4
      fanout arriving balanced
      fanout inside balanced
      push counted tallies=0/1 in=0 copied=0 dropped=0 held=0 out=0
      push arriving waiting push/p1=missing
      push inside waiting push/p1=missing
      END
      """

    submit(tally("push p1", [3, 3]))
    expect ask_minute().ends_with("push arriving lost 2\npush inside balanced\nEND")
  })
}

test "a single missing message is named" {
  with_server(three_stages, () => {
    submit_upstream()
    submit(tally("push p1", [3, 3, 3], [3, 3, 3, 3]))
    expect ask_minute().ends_with("push arriving lost 1 id=1\npush inside doubled 1 id=3\nEND")
  })
}

test "a straggler is behind, then lost, and in the end only delayed" {
  with_server(three_stages, () => {
    submit_upstream()
    submit(tally("push p1", [3, 3, 3], [3, 3], held: [3], at: "08:31:30"))
    expect ask_minute().ends_with("""
      push arriving waiting push/p1=stale
      push inside waiting push/p1=stale
      push behind 1
      push holding 1
      END
      """)

    submit(tally("push p1", [3, 3, 3], last: "08:31:31", at: "08:34:00"))
    expect ask_minute().contains("push arriving lost 1 id=1\n")

    submit(tally("push p1", [1, 3, 3, 3], last: "08:36:00"))
    expect ask_minute()
      .ends_with("push arriving balanced\npush inside balanced\npush delayed 300s\nEND")
  })
}

test "one straggler upstream erases a later stage's delay" {
  with_server(open_push, () => {
    submit(tally("gateway g1", [101], at: "08:34:50"))
    submit(join("push a", "08:20:00"))
    submit(tally("push a", [101], last: "08:32:45"))
    expect ask_problems() == problems(["push delayed 105s"])

    submit(tally("gateway g1", [101, 102], [101], dropped: [102], last: "08:35:00"))
    expect ask_problems() == problems(["gateway delayed 240s"])
  })
}

test "a bad query is refused, and anything else closes the connection" {
  with_server(three_stages, () => {
    reply = write_bytes("team", "MINUTE soon\nMINUTE\nHELLO\n{sample_query}\n", 1s)
    expect reply.bytes() == "ERR syntax\nERR syntax\nERR unknown\n"
    expect reply.is_closed()
  })
}

test "a query of over 256 bytes closes the connection, and so do five idle minutes" {
  with_server(three_stages, () => {
    expect ask(sample_query.pad_end(256)).ends_with("END")
    too_long = write_bytes("wordy", "{sample_query.pad_end(257)}\n", 1s)
    expect too_long.bytes().is_empty() and too_long.is_closed()

    expect not write_bytes("idle", "{sample_query}\n", 1s).is_closed()
    expect not write_bytes("idle", "", 4m + 50s).is_closed()
    expect write_bytes("idle", "", 20s).is_closed()
  })
}

test "by default, a message is lost after two minutes, and a stage is late after ten seconds" {
  (last, at, findings) = each(
    ("08:31:10", "08:33:09", "waiting gateway/g1=stale\n"),
    ("08:31:10", "08:33:10", "lost 1 id=1\n"),
    ("08:31:11", "08:33:11", "lost 1 id=1\ngateway delayed 11s\n"),
  )
  with_server("gateway: g1\n", () => {
    submit(tally("gateway g1", [1], [], last: last, at: at))
    expect ask_minute().ends_with("gateway inside {findings}END")
  })
}

test "--patience, --slow and --keep each take effect" {
  with_server(three_stages, () => {
    submit_upstream()
    submit(tally("push p1", [3, 3, 3], last: "08:31:05"))
    expect ask_minute().ends_with("push arriving lost 1 id=1\npush inside balanced\nEND")

    restart_with("--slow 4s")
    expect ask_minute().ends_with("push delayed 5s\nEND")
    restart_with("--patience 9m")
    expect ask_minute().contains("push arriving waiting ")
    restart_with("--keep 10m")
    expect ask_minute() == "ERR expired"
  })
}

// ## Reading many minutes

test "PROBLEMS lists what went wrong and who is awaited, and nothing else" {
  with_server(three_stages, () => {
    submit_three_minutes()
    expect ask_problems("08:29", "08:32") == """
      2027-03-01T08:30Z fanout inside lost 1 id=3
      2027-03-01T08:31Z push delayed 45s
      2027-03-01T08:31Z * waiting gateway/g2=missing
      2027-03-01T08:32Z * waiting gateway/g1=missing gateway/g2=missing fanout/f1=missing push/p1=missing
      END
      """
  })
}

test "SUMMARY adds up each stage's last hour" {
  with_server(three_stages, () => {
    submit_three_minutes()
    expect ask("SUMMARY") == """
      gateway in=5 lost=0 doubled=0 minutes=60 waiting=58 mismatched=0 late=0 worst_delay=0s
      fanout in=5 lost=1 doubled=0 minutes=60 waiting=58 mismatched=0 late=0 worst_delay=0s
      push in=6 lost=0 doubled=0 minutes=60 waiting=57 mismatched=0 late=1 worst_delay=45s
      END
      """
  })
}

test "a swap, a duplicate, a backlog and a dispute each show in all three queries" {
  with_server("a: x\nb: x\nc: x\nd: x y\n", () => {
    submit(tally("a x", [1, 4], [2, 3]))
    submit(tally("b x", [2, 3, 3, 3]))
    submit(tally("c x", [2], at: "08:31:30"))
    submit(tally("d x", [2]))
    submit(tally("d y", []))
    expect send(tally("d y", [2])).starts_with("ERR disputed ")

    expect ask_minute() == """
      a counted tallies=1/1 in=2 copied=0 dropped=0 held=0 out=2
      a inside mismatched
      b counted tallies=1/1 in=4 copied=0 dropped=0 held=0 out=4
      b arriving doubled 2 id=3
      b inside balanced
      c counted tallies=1/1 in=1 copied=0 dropped=0 held=0 out=1
      c arriving waiting c/x=stale
      c inside waiting c/x=stale
      c behind 3
      d counted tallies=1/2 in=1 copied=0 dropped=0 held=0 out=1
      d arriving waiting c/x=stale d/y=disputed
      d inside waiting d/y=disputed
      END
      """
    expect ask_problems() == """
      2027-03-01T08:30Z a inside mismatched
      2027-03-01T08:30Z b arriving doubled 2 id=3
      2027-03-01T08:30Z c behind 3
      2027-03-01T08:30Z * waiting c/x=stale d/y=disputed
      END
      """
    expect ask_summary() == """
      a in=2 lost=0 doubled=0 minutes=1 waiting=0 mismatched=1 late=0 worst_delay=0s
      b in=4 lost=0 doubled=2 minutes=1 waiting=0 mismatched=0 late=0 worst_delay=0s
      c in=1 lost=0 doubled=0 minutes=1 waiting=1 mismatched=0 late=1 worst_delay=0s
      d in=1 lost=0 doubled=0 minutes=1 waiting=1 mismatched=0 late=0 worst_delay=0s
      END
      """
  })
}

// ## Backlogs

const both_are_stale = "* waiting gateway/g1=stale push/p1=stale"

test "a stage isn't holding a message that has just come from a backlog before it" {
  with_server(two_stages, () => {
    submit(
      tally(
        "gateway g1",
        [101, 102, 103],
        [101],
        held: [102, 103],
        last: "08:31:40",
        at: "08:31:40",
      )
    )
    submit(tally("push p1", [101, 102], [101], held: [102], last: "08:31:54", at: "08:31:55"))
    expect ask_problems() == problems(["gateway holding 2", both_are_stale])
    expect ask_summary() == """
      gateway in=3 lost=0 doubled=0 minutes=1 waiting=1 mismatched=0 late=1 worst_delay=0s
      push in=2 lost=0 doubled=0 minutes=1 waiting=1 mismatched=0 late=0 worst_delay=0s
      END
      """
  })
}

test "with no tally from the stage before, a queue is holding once it has stood still" {
  with_server(two_stages, () => {
    waiting = "* waiting gateway/g1=missing push/p1=stale"
    submit(tally("push p1", [101, 102], [101], held: [102], last: "08:31:54", at: "08:32:03"))
    expect ask_problems() == problems([waiting])
    submit(tally("push p1", [101, 102], [101], held: [102], last: "08:31:54", at: "08:32:04"))
    expect ask_problems() == problems(["push holding 1", waiting])
  })
}

test "a queue that's still moving is holding once the stage before has gone quiet" {
  with_server(two_stages, () => {
    submit(tally("gateway g1", [101, 102, 103], at: "08:31:09"))
    submit(
      tally("push p1", [101, 102, 103], [101], held: [102, 103], last: "08:31:54", at: "08:31:55")
    )
    expect ask_problems() == problems([both_are_stale])
    submit(tally("gateway g1", [101, 102, 103], at: "08:31:10"))
    expect ask_problems() == problems(["push holding 2", both_are_stale])
  })
}

test "a queue that has stood still isn't holding until the stage before's last message is old" {
  with_server(two_stages, () => {
    submit(tally("gateway g1", [101, 102], [101], held: [102], last: "08:31:40", at: "08:31:40"))
    submit(tally("push p1", [101], [], held: [101], last: "08:31:30", at: "08:31:49"))
    expect ask_problems() == problems(["gateway holding 1", both_are_stale])
    submit(tally("push p1", [101], [], held: [101], last: "08:31:30", at: "08:31:50"))
    expect ask_problems() == problems(["gateway holding 1", "push holding 1", both_are_stale])
  })
}
