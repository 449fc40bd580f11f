// How the real main replies to datagrams.
import server/scenarios { kill, power_loss, start, stored_rows }
import ./scenes {
  ask_problems, join, leave, open_push, problems, send, submit, tally, three_stages, two_stages,
  with_server,
}

with scenarios

// ## Tallies

const sample = "TALLY gateway g1 2027-03-01T08:30Z since=2027-03-01T08:00:00Z"
  + " last=2027-03-01T08:31:00Z at=2027-03-01T08:40:00Z"
  + " in=1:7:9 copied=0:0:0 dropped=0:0:0 held=0:0:0 out=1:7:9"

test "an acknowledged tally is on disk" {
  with_server(three_stages, () => {
    expect send(sample) == "OK gateway g1 2027-03-01T08:30Z at=2027-03-01T08:40:00.000Z"
    power_loss()
    expect stored_rows("reports").size == 1
  })
}

test "junk gets no reply, or one that's no longer than itself" {
  with_server(three_stages, () => {
    expect send("TALLY gateway g1 yesterday") == "ERR malformed"
    expect send("TALLY x") == ""
    expect send("ERR malformed, says another server") == ""
    expect stored_rows("reports").is_empty()
  })
}

test "a datagram of over 1,200 bytes is dropped, and isn't read in part" {
  with_server(three_stages, () => {
    expect send(sample.pad_end(1_201)) == ""
    expect stored_rows("reports").is_empty()
    submit(sample.pad_end(1_200))
  })
}

test "a resent tally gets the same reply, and one that contradicts it is disputed" {
  with_server(three_stages, () => {
    reply = send(sample)
    expect send(sample) == reply
    expect send(sample.replace("in=1:7", "in=1:8")).starts_with("ERR disputed gateway g1 ")
    expect send(sample).starts_with("ERR disputed gateway g1 ")
  })
}

test "a tally is refused if its sender missed part of the minute, or its clock is ahead" {
  with_server(three_stages, () => {
    expect send(sample.replace("08:00:00Z", "08:30:01Z")).starts_with("ERR partial ")
    expect send(sample.replace("08:40:00Z", "09:01:00Z")).starts_with("ERR future ")
    expect send(sample.replace("08:30Z", "09:01Z")).starts_with("ERR future ")
    expect stored_rows("reports").is_empty()
    expect send(sample.replace("08:00:00Z", "08:30:00Z")).starts_with("OK ")
  })
}

test "a sender's clock may be ten seconds ahead, and it may take a tally as it counts a message" {
  with_server(three_stages, () => {
    submit(tally("push p1", [1], last: "09:00:10", at: "09:00:10"))
    expect send(tally("push p1", [1], last: "09:00:10", at: "09:00:12")).starts_with("ERR future ")
  })
}

test "a tally for a stage that isn't in the pipeline is refused" {
  with_server(three_stages, () => {
    expect send(sample.replace("gateway", "gatewy")).starts_with("ERR unknown_stage gatewy g1 ")
  })
}

// p1's clock is five seconds behind. It delivered 102 at 08:30:01, and restarted a second later.
// Without the allowance, its tally is just what a sender that never got 102 would send.
test "a restart that a slow clock dates before the minute looks like a loss, unless it's allowed for" {
  (since, reply, answer) = each(
    ("08:29:57", "OK ", problems(["push arriving lost 1 id=102"])),
    ("08:30:02", "ERR partial ", problems(["* waiting push/p1=missing"])),
  )
  with_server(two_stages, () => {
    submit(tally("gateway g1", [101, 102]))
    expect send(tally("push p1", [101], since: since)).starts_with(reply)
    expect ask_problems() == answer
  })
}

// ## JOINs and LEAVEs

test "a JOIN or a LEAVE is refused with its reason, and a repeat is acknowledged" {
  with_server(open_push, () => {
    expect send(join("push a", "08:30:20")) == "OK JOIN push a"
    for (datagram, reply) in [
      (join("push a", "08:30:21"), "ERR conflict JOIN push a"),
      (leave("push a", "08:30:19"), "ERR conflict LEAVE push a"),
      (join("gateway g1", "08:30:20"), "ERR conflict JOIN gateway g1"),
      (join("mail m1", "08:30:20"), "ERR unknown_stage JOIN mail m1"),
      (leave("push z", "08:30:20"), "ERR unknown_sender LEAVE push z"),
      (join("push z", "10:30:00"), "ERR future JOIN push z"),
      (copy "JOIN push z at=2027-02-27T08:30:00Z", "ERR expired JOIN push z"),
      (copy "JOIN push z at=yesterday", "ERR malformed"),
      (copy "JOIN z", ""),
      (join("push a", "08:30:20"), "OK JOIN push a"),
    ] {
      expect send(datagram) == reply
    }

    expect send(tally("push a", [101], since: "08:30:21")).starts_with("ERR partial ")
    submit(tally("push u", [101]))
    expect send(join("push u", "08:30:20")) == "ERR conflict JOIN push u"
    expect stored_rows("members").size == 1
  })
}

test "a name that's counted or awaited can't join after a restart either" {
  with_server(open_push, () => {
    submit(tally("push u", [101]))
    expect send(tally("push v", [102], since: "08:30:05")).starts_with("ERR partial ")
    kill()
    start([])
    for who in ["push u", "push v"] {
      expect send(join(who, "08:30:20")) == "ERR conflict JOIN {who}"
    }
  })
}

test "an acknowledged JOIN or LEAVE is on disk" {
  with_server(open_push, () => {
    submit(join("push a", "08:30:20"))
    power_loss()
    start([])
    expect send(leave("push a", "08:30:20")) == "OK LEAVE push a"
    power_loss()
    start([])
    expect send(leave("push a", "08:30:21")) == "ERR conflict LEAVE push a"
  })
}

test "a JOIN or a LEAVE that can't be saved is answered with `down`" {
  (datagram, reply) = each(
    (join("push b", "08:30:20"), "ERR down JOIN push b"),
    (leave("push a", "08:30:25"), "ERR down LEAVE push a"),
  )
  with_server(open_push, () => {
    submit(join("push a", "08:30:20"))
    scenarios.set_disk_fault(:full)
    expect send(datagram) == reply
  })
}

test "a time may have an offset or a fraction, and is the same time in UTC" {
  with_server(open_push, () => {
    joining = join("push a", "08:20:00")
    for datagram in [joining.replace("08:20:00Z", "10:20:00+02:00"), joining] {
      expect send(datagram) == "OK JOIN push a"
    }

    submit(tally("gateway g1", [101]))
    report = tally("push a", [101], last: "08:31:15.5", at: "08:45:00")
    for datagram in [report.replace("08:45:00Z", "10:45:00+02:00"), report] {
      expect send(datagram) == "OK push a 2027-03-01T08:30Z at=2027-03-01T08:45:00.000Z"
    }

    expect ask_problems() == problems(["push delayed 15.5s"])
  })
}
