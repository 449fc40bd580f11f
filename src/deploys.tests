// What the real main makes of senders that join and leave.
import server/scenarios { kill, start }
import ./scenes {
  ask_minute, ask_problems, ask_summary, expect_push, join, leave, open_push, problems, send,
  submit, tally, two_stages, with_server,
}

with scenarios

// ## Stages that list nobody

fn expect_push_to_have_nobody() {
  expect ask_problems() == problems(["* waiting push/*=missing"])
  expect ask_minute().contains("push counted tallies=0/0 ")
  expect ask_summary().contains("push in=0 lost=0 doubled=0 minutes=1 waiting=1 ")
}

test "a stage that lists nobody is awaited until somebody reports for it" {
  with_server(open_push, () => {
    submit(tally("gateway g1", [101, 102, 103]))
    expect_push_to_have_nobody()
    submit(tally("push u", [101, 103]))
    expect ask_problems() == problems(["push arriving lost 1 id=102"])
  })
}

// ## Senders that have joined, and haven't reported

// The gateway sent 101, 102 and 103, and push's only joined sender got the first two.
fn submit_all_but_103() {
  submit(tally("gateway g1", [101, 102, 103]))
  submit(join("push a", "08:20:00"))
  submit(tally("push a", [101, 102]))
}

test "a sender is awaited only if it joined before the patience ran out" {
  with_server(open_push, () => {
    submit_all_but_103()
    submit(join("push b", "08:33:00"))
    expect_push("1/1", ["push arriving lost 1 id=103"])

    submit(tally("push b", [], since: "08:33:00", last: "08:33:00", at: "08:33:20"))
    expect_push("2/2", ["push arriving lost 1 id=103"])

    submit(join("push c", "08:32:59"))
    expect_push("2/3", ["push behind 1", "* waiting push/c=missing"])
  })
}

test "a sender that joined late is awaited once it has shown a straggler" {
  with_server(open_push, () => {
    submit_all_but_103()
    submit(join("push b", "08:36:40"))
    expect_push("1/1", ["push arriving lost 1 id=103"])

    expect send(tally("push b", [103], since: "08:36:40", last: "08:36:50", at: "10:30:00"))
      .starts_with("ERR future ")
    expect_push("1/2", ["* waiting push/b=missing"])

    submit(tally("push b", [103], since: "08:36:40", last: "08:36:50"))
    expect_push("2/2", ["push delayed 350s"])
  })
}

test "a sender that crashed is awaited until the minute of its LEAVE, and no longer" {
  (left_at, is_awaited_next) = each(("08:30:59", false), ("08:31:00", true))
  with_server(open_push, () => {
    submit(tally("gateway g1", [101, 102, 103]))
    submit(join("push a", "08:20:00"))
    submit(tally("push a", [101], last: "08:30:10", at: "08:30:15"))
    submit(join("push b", "08:30:20"))
    submit(tally("push b", [103], since: "08:30:20"))
    submit(tally("gateway g1", [201], minute: "08:31"))
    submit(tally("push b", [201], minute: "08:31", since: "08:30:20"))

    first = "2027-03-01T08:30Z * waiting push/a=stale\n"
    second = "2027-03-01T08:31Z * waiting push/a=missing\n"
    expect ask_problems("08:30", "08:31") == "{first}{second}END"
    submit(leave("push a", left_at))
    expect ask_problems("08:30", "08:31") == "{first}{if is_awaited_next { second } else { "" }}END"
  })
}

test "a queue that's lost in a crash reads `holding`, if a late enough tally had shown it" {
  with_server(open_push, () => {
    submit(tally("gateway g1", [101, 102]))
    submit(join("push a", "08:20:00"))
    submit(tally("push a", [101, 102], [101], held: [102], at: "08:35:00"))
    submit(leave("push a", "08:35:20"))
    expect ask_problems() == problems(["push holding 1"])
    expect ask_summary()
      .lines()
      .has("push in=2 lost=0 doubled=0 minutes=1 waiting=0 mismatched=0 late=1 worst_delay=0s")
  })
}

test "a tally with traffic that overtakes its JOIN uses up the name" {
  with_server(open_push, () => {
    submit(tally("gateway g1", [101]))
    early = tally("push a", [101], since: "08:30:20")
    expect send(early).starts_with("ERR partial ")
    expect send(join("push a", "08:30:20")) == "ERR conflict JOIN push a"
    expect send(early).starts_with("ERR partial ")
    expect ask_problems() == problems(["* waiting push/a=missing"])
  })
}

test "a stage isn't heard from just because a sender has joined it since" {
  with_server(open_push, () => {
    submit(tally("gateway g1", [101, 102, 103]))
    submit(join("push a", "08:45:00"))
    expect_push_to_have_nobody()
  })
}

test "joined senders are named among the unlisted ones, after the listed ones" {
  with_server("push: z\n", () => {
    for who in ["push d", "push a"] { submit(join(who, "08:20:00")) }
    submit(tally("push b", [101], at: "08:31:00"))
    expect_push("1/4", ["* waiting push/z=missing push/a=missing push/b=stale push/d=missing"])
  })
}

// a joined late enough for its own stage's checks, but not for the next stage's.
test "a sender that only the next stage waits for is in its own stage's count" {
  with_server("push:\nmail: m1\n", () => {
    submit(join("push a", "08:33:00"))
    submit(tally("mail m1", [101], last: "08:31:05"))
    expect_push("0/1", ["* waiting push/a=missing push/*=missing"])
  })
}

test "a joined sender is awaited like any listed one in a minute that lists it" {
  with_server(two_stages, () => {
    submit(tally("gateway g1", [101]))
    submit(tally("push u", []))
    scenarios.write_file("chat.txt", "gateway: g1\npush:\n")
    start([])
    submit(join("push p1", "08:45:00"))
    expect_push("1/2", ["* waiting push/p1=missing"])
  })
}

// ## Final tallies

fn expect_the_deploy_to_have_lost_102() {
  expect ask_problems() == problems(["push arriving lost 1 id=102"])
  expect ask_minute().contains("push counted tallies=2/2 in=2 copied=0 dropped=0 held=0 out=2\n")
  expect ask_summary().contains("push in=2 lost=1 doubled=0 minutes=1 waiting=0 ")
}

test "a deploy doesn't hide a loss, even after a restart and resends" {
  handover = [
    join("push a", "08:20:00"),
    join("push b", "08:30:20"),
    leave("push a", "08:30:25"),
    tally("push b", [103], since: "08:30:20"),
  ]
  outdated = tally("push a", [101], last: "08:30:10", at: "08:30:24")
  final = tally("push a", [101], last: "08:30:10", at: "08:30:25")
  with_server(open_push, () => {
    submit(tally("gateway g1", [101, 102, 103]))
    for datagram in handover { submit(datagram) }
    expect ask_problems() == problems(["* waiting push/a=missing"])
    submit(outdated)
    expect ask_problems() == problems(["* waiting push/a=stale"])
    submit(final)
    expect_the_deploy_to_have_lost_102()

    kill()
    start([])
    expect_the_deploy_to_have_lost_102()

    for datagram in handover[..] + [final, outdated] { submit(datagram) }
    submit(tally("gateway g1", [101, 102, 103]))
    expect_the_deploy_to_have_lost_102()
  })
}

test "what a sender held when it left is lost, until another of the stage's senders counts it" {
  with_server(open_push, () => {
    submit(tally("gateway g1", [101, 102, 103]))
    submit(join("push a", "08:20:00"))
    submit(leave("push a", "08:31:40"))
    submit(tally("push a", [101, 102, 103], [101, 103], held: [102], at: "08:31:40"))
    expect ask_problems() == problems(["push inside lost 1 id=102", "push delayed 40s"])
    expect ask_minute().contains("push counted tallies=1/1 in=3 copied=0 dropped=0 held=0 out=2\n")

    submit(join("push b", "08:33:20"))
    expect ask_problems() == problems(["* waiting push/b=missing"])
    submit(tally("push b", [], [102], since: "08:33:20", last: "08:33:30"))
    expect ask_problems() == problems(["push delayed 150s"])
  })
}

test "a final tally is stale until the server's clock has passed the patience" {
  with_server(open_push, () => {
    submit(join("push a", "08:49:00"))
    submit(leave("push a", "08:59:40"))
    submit(tally("push a", [101], minute: "08:59", since: "08:49:00", at: "08:59:40"))

    expect ask_minute("08:59").contains("push inside waiting push/a=stale\n")
    scenarios.wait(1m + 55s)
    expect ask_minute("08:59").contains("push inside waiting push/a=stale\n")
    scenarios.wait(5s)
    expect ask_minute("08:59").contains("push inside balanced\n")
  })
}

test "a tally isn't final in a minute that lists its sender" {
  with_server("push:\n", () => {
    submit(join("push a", "08:20:00"))
    scenarios.write_file("chat.txt", "push: a\n")
    start([])
    scenarios.wait(5m)
    submit(leave("push a", "09:01:30"))
    for minute in ["09:00", "09:01"] {
      submit(tally("push a", [101], minute: minute, last: "09:01:00", at: "09:01:30"))
    }

    expect ask_problems("09:00", "09:01") == problems(["* waiting push/a=stale"], "09:01")
  })
}

// ## Handovers

test "a queue that's handed over twice waits for its newest sender" {
  with_server(open_push, () => {
    submit(tally("gateway g1", [101], at: "08:45:00"))
    submit(join("push old", "08:20:00"))
    submit(join("push mid", "08:30:20"))
    submit(leave("push old", "08:30:40"))
    submit(tally("push old", [101], [], held: [101], at: "08:30:40"))
    submit(tally("push mid", [], held: [101], since: "08:30:20", last: "08:30:45", at: "08:38:00"))
    expect ask_problems() == problems(["push holding 1"])

    submit(join("push new", "08:38:10"))
    submit(leave("push mid", "08:38:25"))
    submit(tally("push mid", [], since: "08:30:20", last: "08:38:20", at: "08:38:25"))
    expect ask_problems() == problems(["* waiting push/new=missing"])
    kill()
    start([])
    expect ask_problems() == problems(["* waiting push/new=missing"])

    submit(tally("push new", [], since: "08:38:10", last: "08:38:10", at: "08:38:15"))
    expect ask_problems() == problems(["* waiting push/new=stale"])
    submit(tally("push new", [], [101], since: "08:38:10", last: "08:38:30", at: "08:45:00"))
    expect ask_problems() == problems(["push delayed 450s"])
  })
}

test "an empty tally's `last` is a message's time once it's later than the JOIN" {
  with_server(open_push, () => {
    submit(tally("gateway g1", [101, 102], at: "08:45:00"))
    submit(join("push a", "08:20:00"))
    submit(tally("push a", [101], at: "08:45:00"))
    submit(join("push b", "08:38:10"))
    submit(tally("push b", [], since: "08:38:10", last: "08:38:10", at: "08:38:15"))
    expect ask_problems() == problems(["push arriving lost 1 id=102"])

    submit(tally("push b", [], since: "08:38:10", last: "08:38:11", at: "08:40:10"))
    expect ask_problems() == problems(["push behind 1", "* waiting push/b=stale"])
    submit(tally("push b", [], since: "08:38:10", last: "08:38:11", at: "08:40:11"))
    expect ask_problems() == problems(["push arriving lost 1 id=102", "push delayed 431s"])
  })
}

test "a queue that's handed on at the very time of a JOIN looks lost, until its heir reports" {
  (last, finding) =
    each(("08:32:30", "push inside lost 1 id=101"), ("08:32:31", "* waiting push/new=missing"))
  with_server(open_push, () => {
    submit(tally("gateway g1", [101]))
    submit(join("push old", "08:20:00"))
    submit(leave("push old", "08:30:40"))
    submit(tally("push old", [101], [], held: [101], at: "08:30:40"))
    submit(join("push mid", "08:32:30"))
    submit(leave("push mid", "08:32:35"))
    submit(tally("push mid", [], since: "08:32:30", last: last, at: "08:32:35"))
    submit(join("push new", "08:33:10"))
    expect ask_problems() == problems([finding])

    submit(tally("push new", [], [101], since: "08:33:10", last: "08:33:15"))
    expect ask_problems() == problems(["push delayed 135s"])
  })
}

// old stopped at 08:30:40, and new took 101 over and sent it.
fn hand_101_over() {
  submit(tally("gateway g1", [101]))
  submit(join("push old", "08:20:00"))
  submit(tally("push old", [101], [], held: [101], at: "08:30:35"))
  submit(join("push new", "08:30:20"))
  submit(tally("push new", [], [101], since: "08:30:20", last: "08:30:45", at: "08:34:50"))
}

test "a queue that was taken over isn't doubled if the LEAVE goes before the last tally" {
  with_server(open_push, () => {
    hand_101_over()
    expect ask_problems() == problems(["* waiting push/old=stale"])
    submit(leave("push old", "08:30:40"))
    expect ask_problems() == problems(["* waiting push/old=stale"])
    submit(tally("push old", [101], [], held: [101], at: "08:34:50"))
    expect ask_problems() == "END"
  })
}

// These are just the tallies that a real duplicate would give.
test "it's doubled until the LEAVE comes, if a fresh tally goes first" {
  with_server(open_push, () => {
    hand_101_over()
    submit(tally("push old", [101], [], held: [101], at: "08:34:50"))
    expect ask_problems() == problems(["push inside doubled 1 id=101", "push holding 1"])
    submit(leave("push old", "08:30:40"))
    expect ask_problems() == "END"
  })
}
