import ./fixtures { counter_of, empty_tally }

const now = Moment.from_seconds(900)
const leaver = Member { joined_at: Moment.from_seconds(20), left_at: Moment.from_seconds(100) }

fn tally(last: Int, at: Int, received: [u64], held: [u64] = []) -> Tally {
  Tally {
    ..empty_tally(at),
    last_counted_at: Moment.from_seconds(last),
    received: counter_of(received),
    held: counter_of(held),
  }
}

test "a tally is final only if the LEAVE is between its `last` and its `at`" {
  (last, at, is_final) = each((100, 100, true), (30, 950, true), (30, 99, false), (101, 200, false))
  expect leaver.judged(tally(last, at, [1]), now)
    == tally(last, if is_final { 900 } else { at }, [1])
}

test "a final tally holds nothing, and what it held was last seen at the LEAVE" {
  expect leaver.judged(tally(30, 100, [1], held: [1]), now) == tally(100, 900, [1])
  expect leaver.judged(tally(30, 100, [], held: [1]), now) == tally(100, 900, [])
}

test "a queue stays as it is until the tally is final" {
  member = each(leaver, Member { ..leaver, left_at: none })
  expect member.judged(tally(30, 99, [1], held: [1]), now) == tally(30, 99, [1], held: [1])
}

test "an empty tally has no last message, unless its `last` is later than the JOIN" {
  expect leaver.judged(tally(20, 100, []), now) == tally(0, 900, [])
  expect leaver.judged(tally(21, 100, []), now) == tally(21, 900, [])
  expect leaver.judged(tally(101, 200, []), now) == tally(101, 200, [])
}
