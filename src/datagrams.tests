const sample = "TALLY fanout f-1 1970-01-01T00:02Z since=1970-01-01T00:00:09Z"
  + " last=1970-01-01T00:03:00Z at=1970-01-01T00:05:00.250Z"
  + " in=1:2:3 copied=4:5:6 dropped=7:8:9 held=10:11:12 out=13:14:15"

test "each field is read into its own place" {
  tally = Tally {
    taken_at: Moment.from_ms(300_250),
    last_counted_at: Moment.from_seconds(180),
    received: Counter { count: 1, ids: 2, hashes: 3 },
    copied: Counter { count: 4, ids: 5, hashes: 6 },
    dropped: Counter { count: 7, ids: 8, hashes: 9 },
    held: Counter { count: 10, ids: 11, hashes: 12 },
    sent: Counter { count: 13, ids: 14, hashes: 15 },
  }

  counting_since = Moment.from_seconds(9)
  expect parse_tally("{sample}\n")
    == Submission { stage: "fanout", sender: "f-1", minute: 2, counting_since, tally }
}

test "a tally with a missing, misplaced or impossible field isn't read" {
  (good, bad) = each(
    (" out=13:14:15", ""),
    ("out=13:14:15", "out=13:14:15 more"),
    ("in=1:2:3 copied=4:5:6", "copied=4:5:6 in=1:2:3"),
    ("in=1:2:3", "in=1:2"),
    ("in=1:2:3", "in=1::3"),
    ("in=1:2:3", "in=+1:2:3"),
    ("in=1:2:3", "in=0:2:3"),
    ("in=1:2:3", "in=1:{"9".repeat(50)}:3"),
    ("f-1", "f/1"),
    ("f-1", "f".repeat(65)),
    ("00:03:00Z", "00:06:00Z"),
  )
  expect parse_tally(sample.replace(good, bad)) is none
}

test "no damage to a tally makes the parser panic" (at: u8, junk: List<u8>) {
  cut = min(Int(at), sample.size)
  _ = parse_tally(concat([sample.bytes[..cut], junk, sample.bytes[cut..]]))
}

const joining = "JOIN push p-1 at=1970-01-01T00:05:00.250Z"

test "a JOIN and a LEAVE are read" {
  (word, verb) = each(("JOIN", Verb.join), ("LEAVE", Verb.leave))
  expect parse_announcement("{joining.replace("JOIN", word)}\n")
    == Announcement { verb, stage: "push", sender: "p-1", at: Moment.from_ms(300_250) }
}

test "a JOIN with a missing, extra or impossible field isn't read" {
  (good, bad) = each(
    ("JOIN", "join"),
    (" p-1", ""),
    ("p-1", "p/1"),
    ("push", "p".repeat(65)),
    ("at=", ""),
    ("250Z", "250"),
    ("250Z", "250Z more"),
  )
  expect parse_announcement(joining.replace(good, bad)) is none
}
