// When the real main removes old minutes, and the senders that left in them.
import server/scenarios { stored_rows }
import ./scenes {
  ask_minute, ask_problems, join, leave, open_push, problems, restart_with, send, submit,
  submit_three_minutes, tally, three_stages, with_server,
}

with scenarios

test "a minute is forgotten after a day, and a resend doesn't bring it back" {
  with_server(three_stages, () => {
    expect ask_minute("09:01") == "ERR future"
    datagram = tally("gateway g1", [1])
    submit(datagram)
    scenarios.move_clock(23h + 25m)
    scenarios.wait(2m)
    expect ask_minute().starts_with("gateway counted tallies=1/2 ")

    scenarios.move_clock(5m)
    scenarios.wait(2m)
    expect ask_minute() == "ERR expired"
    expect send(datagram).starts_with("ERR expired ")
    expect stored_rows("reports").is_empty()
  })
}

test "all the minutes that have expired are removed in one sweep" {
  with_server(three_stages, () => {
    submit_three_minutes()
    scenarios.move_clock(24h)
    scenarios.wait(61s)
    expect stored_rows("reports").is_empty()
  })
}

test "with a longer --keep, a minute is neither removed nor refused after a day" {
  with_server(three_stages, () => {
    restart_with("--keep 48h")
    submit(tally("gateway g1", [1]))
    scenarios.move_clock(30h)
    scenarios.wait(2m)
    submit(tally("gateway g2", [2]))
    expect ask_minute().starts_with("gateway counted tallies=2/2 ")
  })
}

test "a sender is removed a day after it has left, and one that hasn't left is kept" {
  with_server(open_push, () => {
    submit(tally("gateway g1", [101, 102, 103]))
    for who in ["push a", "push b"] { submit(join(who, "08:20:00")) }
    submit(leave("push a", "08:40:00"))
    scenarios.move_clock(24h)
    scenarios.wait(61s)
    expect stored_rows("members").size == 1
    expect send(join("push a", "08:20:00")) == "ERR expired JOIN push a"
    submit(join("push b", "08:20:00"))
  })
}

test "a leaver's last tally for a later minute stops being final when the leaver is forgotten" {
  with_server(open_push, () => {
    for who in ["push old", "push a"] { submit(join(who, "08:20:00")) }
    submit(leave("push old", "08:30:59"))
    submit(tally("push old", [], minute: "08:31", last: "08:20:00", at: "08:31:01"))
    submit(tally("gateway g1", [101, 102], minute: "08:31"))
    submit(tally("push a", [101], minute: "08:31"))
    expect ask_problems("08:31") == problems(["push arriving lost 1 id=102"], "08:31")

    // It's then 08:31:05 on the next day, and the first sweep is 30 seconds off.
    scenarios.wait(30s)
    scenarios.move_clock(23h + 30m + 35s)
    for rows in [2, 1] {
      expect stored_rows("members").size == rows
      expect ask_problems("08:31") == problems(["* waiting push/old=stale"], "08:31")
      scenarios.wait(35s)
    }
  })
}
