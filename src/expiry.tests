// When the real main removes old minutes, and the senders that left in them.
import server/scenarios { stored_rows }
import ./scenes {
  ask_minute, join, leave, open_push, restart_with, send, submit, submit_three_minutes, tally,
  three_stages, with_server,
}

with scenarios

test "a minute is forgotten after a day, and a resend doesn't bring it back" {
  with_server(three_stages, () => {
    expect ask_minute("09:01") == "ERR future"
    datagram = tally("gateway g1", [1])
    submit(datagram)
    scenarios.move_clock(23h + 25m)
    scenarios.wait(2m)
    expect ask_minute().starts_with("gateway counted tallies=1/2 ")

    scenarios.move_clock(5m)
    scenarios.wait(2m)
    expect ask_minute() == "ERR expired"
    expect send(datagram).starts_with("ERR expired ")
    expect stored_rows("reports").is_empty()
  })
}

test "all the minutes that have expired are removed in one sweep" {
  with_server(three_stages, () => {
    submit_three_minutes()
    scenarios.move_clock(24h)
    scenarios.wait(61s)
    expect stored_rows("reports").is_empty()
  })
}

test "with a longer --keep, a minute is neither removed nor refused after a day" {
  with_server(three_stages, () => {
    restart_with("--keep 48h")
    submit(tally("gateway g1", [1]))
    scenarios.move_clock(30h)
    scenarios.wait(2m)
    submit(tally("gateway g2", [2]))
    expect ask_minute().starts_with("gateway counted tallies=2/2 ")
  })
}

test "a sender is removed a day after it has left, and one that hasn't left is kept" {
  with_server(open_push, () => {
    submit(tally("gateway g1", [101, 102, 103]))
    for who in ["push a", "push b"] { submit(join(who, "08:20:00")) }
    submit(leave("push a", "08:40:00"))
    scenarios.move_clock(24h)
    scenarios.wait(61s)
    expect stored_rows("members").size == 1
    expect send(join("push a", "08:20:00")) == "ERR expired JOIN push a"
    submit(join("push b", "08:20:00"))
  })
}
