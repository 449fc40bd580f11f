// What the real main makes of senders that neither are listed nor have joined.
import server/scenarios { kill, start }
import ./scenes {
  ask_minute, ask_problems, ask_summary, problems, send, submit, submit_all_but_102,
  submit_idle_gateways, submit_upstream, tally, three_stages, two_stages, with_server,
}

with scenarios

// ## Counted and awaited senders

test "a sender that isn't listed is counted" {
  with_server(three_stages, () => {
    submit_upstream()
    submit(tally("push p1", [3, 3]))
    submit(tally("push spare", [1, 3]))
    expect ask_minute().contains("push arriving balanced\n")
  })
}

fn expect_all_queries_to_await_p2() {
  expect ask_problems() == problems(["* waiting push/p2=missing"])
  expect ask_minute().contains("push counted tallies=1/2 in=1 copied=0 dropped=0 held=0 out=1\n")
  expect ask_summary().contains("push in=1 lost=0 doubled=0 minutes=1 waiting=1 ")
}

test "an unlisted sender that missed part of the minute is awaited, even after a restart" {
  with_server(two_stages, () => {
    submit_all_but_102()
    expect send(tally("push p2", [102], since: "08:30:05"))
      == "ERR partial push p2 2027-03-01T08:30Z at=2027-03-01T08:40:00.000Z"
    expect_all_queries_to_await_p2()

    kill()
    start([])
    expect_all_queries_to_await_p2()
  })
}

test "an accepted tally ends the wait, and resending the refused one doesn't bring it back" {
  with_server(two_stages, () => {
    submit_all_but_102()
    refused = tally("push p2", [102], since: "08:30:05")
    expect send(refused).starts_with("ERR partial ")
    submit(tally("push p2", [102], at: "08:40:30"))
    expect ask_problems() == "END"

    expect send(refused).starts_with("ERR partial ")
    expect ask_problems() == "END"
  })
}

test "an unlisted sender whose clock is ahead is awaited, until its tally is resent in time" {
  with_server(two_stages, () => {
    submit_all_but_102()
    early = tally("push p2", [102], at: "09:01:00")
    expect send(early).starts_with("ERR future ")
    expect_all_queries_to_await_p2()

    scenarios.wait(1m)
    submit(early)
    expect ask_problems() == "END"
  })
}

test "a refused tally that's empty doesn't hide a loss" {
  with_server(two_stages, () => {
    submit_all_but_102()
    empty = tally("push p2", [], since: "08:33:20", last: "08:33:20", at: "08:35:00")
    expect send(empty).starts_with("ERR partial ")
    expect ask_problems() == problems(["push arriving lost 1 id=102"])
    expect ask_minute().contains("push counted tallies=1/1 ")
  })
}

test "an unlisted gateway's refused tally doesn't show as a duplicate downstream" {
  with_server(two_stages, () => {
    submit(tally("gateway g1", [101]))
    submit(tally("push p1", [101, 102]))
    expect send(tally("gateway g2", [102], since: "08:30:05")).starts_with("ERR partial ")
    expect ask_problems() == problems(["* waiting gateway/g2=missing"])
    expect ask_minute().contains("push inside balanced\n")
  })
}

test "a refused tally for a stage that isn't in the pipeline doesn't hide a loss" {
  with_server(two_stages, () => {
    submit_all_but_102()
    expect send(tally("mail m1", [102], since: "08:30:05")).starts_with("ERR partial mail m1 ")
    expect ask_problems() == problems(["push arriving lost 1 id=102"])
  })
}

// ## Full minutes

fn expect_all_queries_to_await_the_mark() {
  expect ask_problems() == problems(["* waiting push/*=full"])
  expect ask_minute() == """
    gateway counted tallies=1999/1999 in=2 copied=0 dropped=0 held=0 out=2
    gateway inside balanced
    push counted tallies=1/2 in=1 copied=0 dropped=0 held=0 out=1
    push arriving waiting push/*=full
    push inside waiting push/*=full
    END
    """
  expect ask_summary().contains("push in=1 lost=0 doubled=0 minutes=1 waiting=1 ")
}

test "traffic that a full minute turns away is awaited, even after a restart" {
  with_server(two_stages, () => {
    submit_all_but_102()
    submit_idle_gateways(1_998)
    expect send(tally("push p2", [])).starts_with("ERR full push p2 ")
    expect ask_problems() == problems(["push arriving lost 1 id=102"])

    for (who, id) in [("push p2", u64(102)), ("push p2", 102), ("push p3", 103)] {
      expect send(tally(who, [id]))
        == "ERR full {who} 2027-03-01T08:30Z at=2027-03-01T08:40:00.000Z"
      expect_all_queries_to_await_the_mark()
    }

    kill()
    start([])
    expect_all_queries_to_await_the_mark()
  })
}

test "a sender that a full minute has no room to await leaves its stage waiting" {
  with_server(two_stages, () => {
    submit_all_but_102()
    submit_idle_gateways(1_998)
    expect send(tally("gateway g2", [103], since: "08:30:05")).starts_with("ERR partial ")
    expect ask_problems() == problems(["push behind 1", "* waiting gateway/*=full"])
    answer = ask_minute()
    expect answer.starts_with("gateway counted tallies=1999/2000 ")
    expect answer.contains("push inside balanced\n")
  })
}

// g1's tally is late enough for its own stage's check, but not for the next stage's.
test "a mark comes after its stage's other senders, whichever checks are waiting for them" {
  with_server(two_stages, () => {
    submit(tally("gateway g1", [101, 102], at: "08:35:00"))
    submit(tally("push p1", [101, 102], last: "08:34:00", at: "08:35:30"))
    submit_idle_gateways(1_998)
    for who in ["push p2", "gateway g2"] { expect send(tally(who, [103])).starts_with("ERR full ") }

    expect ask_problems()
      == problems(["* waiting gateway/g1=stale gateway/*=full push/p1=stale push/*=full"])
  })
}

test "a stage that isn't in the pipeline makes nothing wait, even in a full minute" {
  with_server(two_stages, () => {
    submit_all_but_102()
    submit_idle_gateways(1_998)
    expect send(tally("mail m1", [102])).starts_with("ERR unknown_stage ")
    expect ask_problems() == problems(["push arriving lost 1 id=102"])
  })
}
