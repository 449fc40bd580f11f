// What the real main does when datagrams race each other, or its network, disk or power fails.
import tasks
import server/scenarios { checkpoint, power_loss, send_sigterm, start, write_bytes }
import ./scenes {
  ask_minute, ask_problems, join, leave, open_push, problems, send, submit, submit_all_but_102,
  submit_idle_gateways, submit_upstream, tally, three_stages, two_stages, with_server,
}

with scenarios

test "tallies that race each other and their own copies leave the newest" {
  with_server(three_stages, () => {
    (older, newer) = (tally("push p1", [1], at: "08:31:00"), tally("push p1", [1, 2]))
    datagrams = [newer, older, newer, tally("push p2", [3])]
    replies = simulate(only: [], () => tasks.map_index(4, i => send(datagrams[i], "service-{i}")))
    expect replies.all(reply => reply.starts_with("OK "))
    expect ask_minute().contains("push counted tallies=2/2 in=3 ")
  })
}

test "whatever fails, an acknowledged tally is kept, and an unsaved one is awaited" {
  with_server(three_stages, () => {
    submit_upstream()
    datagram = tally("push p1", [1, 3, 3, 3])
    replies = simulate(() => tasks.map_index(2, i => send(datagram, "service-{i}")))
    power_loss()
    start([])

    answer = ask_minute()
    was_acknowledged = replies.any(reply => reply.starts_with("OK "))
    expect answer.contains("push arriving balanced\n")
      or (answer.contains("push arriving waiting push/p1=missing\n") and not was_acknowledged)
  })
}

test "a refused tally that races an accepted one doesn't replace it" {
  with_server(two_stages, () => {
    submit_all_but_102()
    refused = tally("push p2", [102], since: "08:30:05")
    datagrams = [refused, tally("push p2", [102], at: "08:40:30"), refused]
    replies = simulate(only: [], () => tasks.map_index(3, i => send(datagrams[i], "service-{i}")))
    expect replies[0].starts_with("ERR partial ") and replies[2] == replies[0]
    expect replies[1].starts_with("OK ")
    expect ask_problems() == "END"
  })
}

test "whatever fails, an unlisted sender that was told of its refusal is awaited" {
  with_server(two_stages, () => {
    submit_all_but_102()
    datagram = tally("push p2", [102], since: "08:30:05")
    replies = simulate(() => tasks.map_index(2, i => send(datagram, "service-{i}")))
    power_loss()
    start([])

    answer = ask_problems()
    was_told = replies.any(reply => reply.starts_with("ERR partial "))
    expect answer == problems(["* waiting push/p2=missing"])
      or (answer == problems(["push arriving lost 1 id=102"]) and not was_told)
  })
}

test "a refusal that can't be saved is answered with `down`" {
  with_server(two_stages, () => {
    submit_all_but_102()
    scenarios.set_disk_fault(:full)
    expect send(tally("push p2", [102], since: "08:30:05")).starts_with("ERR down push p2 ")
  })
}

test "of two senders that race for a minute's last place, one is counted and the other marked" {
  with_server(two_stages, () => {
    submit_all_but_102()
    submit_idle_gateways(1_997)
    datagrams = [tally("push p2", [102]), tally("push p3", [103])]
    replies = simulate(only: [], () => tasks.map_index(2, i => send(datagrams[i], "service-{i}")))
    expect replies.count(reply => reply.starts_with("OK ")) == 1
    expect replies.count(reply => reply.starts_with("ERR full ")) == 1
    expect ask_problems() == problems(["* waiting push/*=full"])
    expect ask_minute().contains("push counted tallies=2/3 in=2 ")
  })
}

test "whatever fails, a stage is marked once a sender has been told that the minute is full" {
  with_server(two_stages, () => {
    submit_all_but_102()
    submit_idle_gateways(1_998)
    replies = simulate(() => tasks.map_index(2, i => {
      send(tally("push spare{i}", [102]), "service-{i}")
    }))

    power_loss()
    start([])

    answer = ask_problems()
    was_told = replies.any(reply => reply.starts_with("ERR full "))
    expect answer == problems(["* waiting push/*=full"])
      or (answer == problems(["push arriving lost 1 id=102"]) and not was_told)
  })
}

test "a mark that can't be saved is answered with `down`" {
  since = each("08:20:00", "08:30:05")
  with_server(two_stages, () => {
    submit_all_but_102()
    submit_idle_gateways(1_998)
    scenarios.set_disk_fault(:full)
    expect send(tally("push p2", [102], since: since)).starts_with("ERR down push p2 ")
  })
}

test "of two processes that race to join under one name, only one is acknowledged" {
  with_server(open_push, () => {
    datagrams = [join("push a", "08:30:20"), join("push a", "08:30:21"), join("push a", "08:30:20")]
    replies = simulate(only: [], () => tasks.map_index(3, i => send(datagrams[i], "service-{i}")))
    expect replies[2] == replies[0]
    expect replies[..2].sorted() == ["ERR conflict JOIN push a", "OK JOIN push a"]
  })
}

test "a LEAVE and the last tallies may come in any order" {
  with_server(open_push, () => {
    submit(tally("gateway g1", [101, 102, 103]))
    submit(join("push a", "08:20:00"))
    datagrams = [
      leave("push a", "08:30:40"),
      tally("push a", [101, 103], at: "08:30:40"),
      tally("push a", [101], last: "08:30:10", at: "08:30:20"),
      join("push a", "08:20:00"),
    ]
    replies = simulate(only: [], () => tasks.map_index(4, i => send(datagrams[i], "service-{i}")))
    expect replies.all(reply => reply.starts_with("OK "))
    expect ask_problems() == problems(["push arriving lost 1 id=102"])
  })
}

test "whatever fails, a sender whose JOIN was acknowledged is awaited" {
  with_server(two_stages, () => {
    submit_all_but_102()
    datagram = join("push p2", "08:30:05")
    replies = simulate(() => tasks.map_index(2, i => send(datagram, "service-{i}")))
    power_loss()
    start([])

    answer = ask_problems()
    was_acknowledged = replies.any(reply => reply.starts_with("OK "))
    expect answer == problems(["* waiting push/p2=missing"])
      or (answer == problems(["push arriving lost 1 id=102"]) and not was_acknowledged)
  })
}

test "whatever fails, an acknowledged LEAVE ends the wait for its sender" {
  with_server(two_stages, () => {
    submit_all_but_102()
    submit(join("push p2", "08:20:00"))
    datagram = leave("push p2", "08:29:59")
    replies = simulate(() => tasks.map_index(2, i => send(datagram, "service-{i}")))
    power_loss()
    start([])

    answer = ask_problems()
    was_acknowledged = replies.any(reply => reply.starts_with("OK "))
    expect answer == problems(["push arriving lost 1 id=102"])
      or (answer == problems(["* waiting push/p2=missing"]) and not was_acknowledged)
  })
}

test "a shutdown doesn't wait for an idle client" {
  with_server(three_stages, () => {
    _ = write_bytes("team", "MINUTE 2027-03-01T08:30Z\n", 1s)
    since = checkpoint()
    send_sigterm()
    expect since.exit_codes() == [0] and checkpoint().at - since.at < 1000
  })
}
