// What the real main makes of joined senders that say nothing, when it has --silence.
import server/scenarios { kill }
import ./scenes {
  ask_minute, ask_problems, ask_summary, expect_push, join, leave, open_push, problems,
  restart_with, send, submit, tally, two_stages, with_server,
}

with scenarios

const a_is_awaited = "* waiting push/a=missing"

// a and b have joined, and only b has got 101 and reported.
fn submit_all_but_a() {
  for who in ["push a", "push b"] { submit(join(who, "08:20:00")) }
  submit(tally("push b", [101]))
}

fn expect_the_crash_to_hold_up(minutes: Int) {
  later = List.filled_by(minutes - 1, i => "2027-03-01T08:3{i + 1}Z {a_is_awaited}\n").join("")
  expect ask_problems("08:30", "08:37") == "2027-03-01T08:30Z * waiting push/a=stale\n{later}END"
  expect ask_summary("08:30", "08:37")
    .contains("push in=8 lost=0 doubled=0 minutes=8 waiting={minutes} ")
}

fn expect_the_crash_to_have_passed() {
  expect_the_crash_to_hold_up(minutes: 6)
  expect ask_minute("08:36").ends_with("""
    push counted tallies=1/1 in=1 copied=0 dropped=0 held=0 out=1
    push arriving balanced
    push inside balanced
    END
    """)
}

test "a crash holds up only the minutes within --silence of its last tally" {
  with_server(open_push, "--silence 5m", () => {
    for who in ["push a", "push b"] { submit(join(who, "08:20:00")) }
    submit(tally("push a", [], last: "08:20:00", at: "08:30:15"))
    for i in 0..8 {
      submit(tally("gateway g1", [u64(101 + i)], minute: "08:3{i}"))
      submit(tally("push b", [u64(101 + i)], minute: "08:3{i}"))
    }

    expect_the_crash_to_have_passed()
    kill()
    restart_with("--silence 5m")
    expect_the_crash_to_have_passed()

    restart_with("--silence 2m")
    expect_the_crash_to_hold_up(minutes: 3)
    restart_with("")
    expect_the_crash_to_hold_up(minutes: 8)
  })
}

test "a sender that was never heard from is silent, unless it joined too recently" {
  with_server(open_push, "--silence 5m", () => {
    submit(join("push b", "08:20:00"))
    submit(join("push a", "08:25:00"))
    submit(tally("gateway g1", [101]))
    submit(tally("push b", [101]))
    expect_push("1/1", [])

    submit(join("push c", "08:25:01"))
    expect_push("1/3", ["* waiting push/a=missing push/c=missing"])
  })
}

test "a silent sender that speaks again is waited for again" {
  with_server(open_push, "--silence 5m", () => {
    submit_all_but_a()
    submit(tally("gateway g1", [101]))
    submit(tally("push a", [], minute: "08:24"))
    expect_push("1/1", [])
    submit(tally("push a", [], minute: "08:25"))
    expect_push("1/2", [a_is_awaited])
    submit(tally("push a", []))
    expect_push("2/2", [])
  })
}

test "a sender that has left since is still silent, and still remembered" {
  with_server(open_push, "--silence 5m", () => {
    submit_all_but_a()
    submit(tally("gateway g1", [101]))
    submit(leave("push a", "08:45:00"))
    expect_push("1/1", [])
    expect send(join("push a", "08:46:40")) == "ERR conflict JOIN push a"
  })
}

test "a minute that's settled without a silent sender shows its delay" {
  with_server(open_push, "--silence 5m", () => {
    submit_all_but_a()
    submit(tally("gateway g1", [101]))
    submit(tally("push b", [101], last: "08:31:45", at: "08:41:00"))
    expect_push("1/1", ["push delayed 45s"])
  })
}

test "a silent sender is waited for if its stage has nobody else" {
  with_server(open_push, "--silence 5m", () => {
    submit(join("push a", "08:20:00"))
    submit(tally("gateway g1", []))
    expect_push("0/1", [a_is_awaited])
  })
}

test "a listed sender is never silent" {
  with_server(two_stages, "--silence 5m", () => {
    submit(join("push b", "08:20:00"))
    submit(tally("gateway g1", [101]))
    submit(tally("push b", [101]))
    expect_push("1/2", ["* waiting push/p1=missing"])
  })
}

// a may have been working all along, with only its tallies going astray.
test "a silent sender's missing tally isn't a loss, and a loss shows once it's accounted for" {
  (news, findings) = each<(Text, List<Str>)>(
    (tally("push a", [102]), []),
    (tally("push a", []), ["push arriving lost 1 id=102"]),
    (leave("push a", "08:29:59"), ["push arriving lost 1 id=102"]),
    (leave("push a", "08:45:00"), [a_is_awaited]),
  )
  with_server(open_push, "--silence 5m", () => {
    submit_all_but_a()
    submit(tally("gateway g1", [101, 102]))
    expect_push("1/2", [a_is_awaited])
    expect ask_minute().ends_with("push arriving waiting push/a=missing\npush inside balanced\nEND")
    expect ask_summary().contains("push in=1 lost=0 doubled=0 minutes=1 waiting=1 ")

    submit(news)
    expect ask_problems() == problems(findings)
  })
}

test "a silent sender is named beside one of the stage before that's missing" {
  with_server(open_push, "--silence 5m", () => {
    submit_all_but_a()
    expect_push("1/2", ["* waiting gateway/g1=missing push/a=missing"])
  })
}
