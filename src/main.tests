// These tests run the real main on a simulated network, disk and clock.
import server/scenarios { power_loss, stored_rows, udp_connect_to, write_bytes }

with scenarios

const tally_port: net.Port = 8090

fn with_server(scenario: fn()) {
  scenarios.run(
    main,
    settings: ["--pipeline", "chat.txt", "--tallies", "127.0.0.1:{tally_port}"],
    files: [("chat.txt", "gateway: g1 g2\nfanout: f1\npush: p1\n")],
    scenario,
  )
}

// Sends a datagram, and returns the reply, which is empty if there wasn't one.
fn send(datagram: Str, client: Str = "service") -> Text {
  udp_connect_to(client, tally_port)
  write_bytes(client, datagram, 10s).bytes().utf8_lossy().trim_end()
}

const sample = "TALLY gateway g1 2027-03-01T08:30Z since=2027-03-01T08:00:00Z"
  + " last=2027-03-01T08:31:00Z at=2027-03-01T08:40:00Z"
  + " in=1:7:9 copied=0:0:0 dropped=0:0:0 held=0:0:0 out=1:7:9"

test "an acknowledged tally is on disk" {
  with_server(() => {
    expect send(sample) == "OK gateway g1 2027-03-01T08:30Z at=2027-03-01T08:40:00.000Z"
    power_loss()
    expect stored_rows("reports").size == 1
  })
}

test "junk gets no reply, or one that's no longer than itself" {
  with_server(() => {
    expect send("TALLY gateway g1 yesterday") == "ERR malformed"
    expect send("TALLY x") == ""
    expect send("ERR malformed, says another server") == ""
    expect stored_rows("reports").is_empty()
  })
}

test "a resent tally gets the same reply, and one that contradicts it is disputed" {
  with_server(() => {
    reply = send(sample)
    expect send(sample) == reply
    expect send(sample.replace("in=1:7", "in=1:8")).starts_with("ERR disputed gateway g1 ")
    expect send(sample).starts_with("ERR disputed gateway g1 ")
  })
}

test "a tally is refused if its sender missed part of the minute, or its clock is ahead" {
  with_server(() => {
    expect send(sample.replace("08:00:00Z", "08:30:01Z")).starts_with("ERR partial ")
    expect send(sample.replace("08:40:00Z", "09:01:00Z")).starts_with("ERR future ")
    expect send(sample.replace("08:30Z", "09:01Z")).starts_with("ERR future ")
    expect stored_rows("reports").is_empty()
    expect send(sample.replace("08:00:00Z", "08:30:00Z")).starts_with("OK ")
  })
}

test "a tally for a stage that isn't in the pipeline is refused" {
  with_server(() => {
    expect send(sample.replace("gateway", "gatewy")).starts_with("ERR unknown_stage gatewy g1 ")
  })
}

test "the server doesn't start with a bad pipeline" {
  scenarios.run(main, autostart: false, files: [("bad.txt", "gateway: g1\npush\n")], () => {
    since = scenarios.checkpoint()
    expect scenarios.run_command("--pipeline bad.txt --tallies 127.0.0.1:8090").exit_code == 2
    expect since.was_logged("line 2: expected STAGE: SENDER...")
  })
}
