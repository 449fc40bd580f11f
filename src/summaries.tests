import ./fixtures { source }

test "losses, duplicates and swaps are added up separately" {
  var summary = Summary()
  for own in [
    source([1, 2, 3], [1], last: 90),
    source([1], [1, 1], last: 80),
    source([1, 2], [1, 1]),
    source([1], [], held: [1]),
    source([1], [], at: 61),
  ] {
    summary.add_minute([Stage { name: "a", sources: [own] }], 0, Timing { patience: 2m, slow: 10s })
  }

  expect summary.lines()
    == "a in=8 lost=2 doubled=1 minutes=5 waiting=1 mismatched=1 late=3 worst_delay=30s\n"
}
