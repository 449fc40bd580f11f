import ./fixtures { empty_tally }

// A tally of the messages 1 to `count`, which were all passed on.
fn tally_at(seconds: u8, count: u8) -> Tally {
  counter = Counter { count, ids: Int(count) * (Int(count) + 1) / 2, hashes: count }
  Tally { ..empty_tally(seconds), received: counter, sent: counter }
}

fn report_of(history: [Tally]) -> Report {
  var report = Report.missing
  for tally in history { report = report.updated(tally) }
  report
}

test "the newest tally is kept, whatever order they arrive in" (times: List<u8>) {
  newest = times.max() else return
  expect report_of(times.map(at => tally_at(at, at / 3))) == :newest(tally_at(newest, newest / 3))
}

test "tallies that contradict each other are disputed, in either order and for good" {
  first = tally_at(10, 5)
  second = each(
    tally_at(20, 4),
    tally_at(10, 6),
    Tally { ..tally_at(20, 5), sent: Counter { ..first.sent, ids: 99 } },
    Tally { ..first, held: first.sent },
  )
  expect report_of([first, second]) == :disputed
  expect report_of([second, first, tally_at(30, 9)]) == :disputed
}

test "a queue may shrink" {
  drained = tally_at(20, 5)
  expect report_of([Tally { ..tally_at(10, 5), held: drained.sent }, drained]) == :newest(drained)
}
