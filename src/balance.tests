import ./fixtures { silent, source }

const patience = 2m

fn stage_of(sources: [Source]) -> Stage { Stage { name: "stage", sources } }

fn arriving(before: [Source], own: [Source]) -> Verdict {
  judge_arriving(stage_of(before), stage_of(own), 0, patience)
}

fn inside(own: [Source]) -> Verdict { judge_inside(stage_of(own), 0, patience) }

fn link(sent: [u64], received: [u64]) -> Verdict {
  arriving([source(sent, sent)], [source(received, received)])
}

test "drops, copies and queued messages balance" {
  expect inside([source([1, 2, 3], [1, 1, 1], copied: [1, 1], dropped: [2], held: [3])])
    is :balanced
  expect inside([source([1, 2, 3], [1, 1], copied: [1, 1], dropped: [2], held: [3])]) is :lost(1, _)
  expect inside([source([1, 2], [2], dropped: [2])]) is :mismatched
}

test "it doesn't matter which of a stage's senders handles a message" {
  expect arriving(
    [source([1], [1]), source([2, 3], [2, 3])],
    [source([3, 1], [3, 1]), source([2], [2])],
  ) is :balanced
}

test "equal counts don't hide a swap, even if the identifiers add up the same" {
  expect link([1, 2], [1, 1]) is :mismatched
  expect link([1, 2, 3, 4], [2, 2, 3, 3]) is :mismatched
}

test "a loss or a duplicate is charged to the first stage where it appears" {
  sources = [source([1, 2, 3], [1, 2, 3]), source([1], [1, 1]), source([1, 1], [1, 1])]
  [first, second, third] = judge(
    sources.map(each => Stage { name: "stage", sources: [each] }),
    0,
    patience,
  )[..] else panic("there are three stages")
  expect first == Verdicts { arriving: none, inside: :balanced }
  expect second.arriving is some(:lost(2, _)) and second.inside is :doubled(1, _)
  expect third == Verdicts { arriving: :balanced, inside: :balanced }
}

test "a loss that a waiting check can't charge isn't passed on, and doesn't hide a later one" {
  absent = Source.reporter("absent", :missing)
  sources: List<List<Source>> = [
    [source([1, 2, 3], [1, 2, 3])],
    [source([1, 2], [1, 2]), absent],
    [source([1, 2], [1, 2])],
    [source([1], [1])],
  ]
  all = judge(sources.map(own => Stage { name: "stage", sources: own }), 0, patience)
  expect all[1] is Verdicts { arriving: some(:waiting(_)), inside: :waiting(_) }
  expect all[2] is Verdicts { arriving: some(:waiting(_)), inside: :balanced }
  expect all[3] == Verdicts { arriving: :lost(1, 2), inside: :balanced }
}

test "a sender without a tally is awaited, on either side" {
  (report, reason) =
    each((Report.missing, Gap.missing("p2")), (Report.disputed, Gap.disputed("p2")))
  absent = Source.reporter("p2", report)
  other = stage_of([source([1, 2], [1, 2])])
  own = Stage { name: "push", sources: [source([1], [1]), absent] }
  waiting = Verdict.waiting([Awaited { stage: "push", gap: reason }])
  expect judge_arriving(other, own, 0, patience) == waiting
  expect judge_arriving(own, other, 0, patience) == waiting
  expect judge_inside(Stage { ..own, sources: [source([1], []), absent] }, 0, patience) == waiting
}

test "a stage with no senders is awaited, on either side" {
  waiting = Verdict.waiting([Awaited { stage: "stage", gap: :unheard }])
  expect arriving([source([1], [1])], []) == waiting
  expect arriving([], [source([1], [1])]) == waiting
  expect inside([]) == waiting
}

test "a stage's mark is a sender to name, even if it has no other" {
  expect inside([:mark]) == :waiting([Awaited { stage: "stage", gap: :mark }])
}

test "nothing is lost until the patience has run out after the minute" {
  expect inside([source([1], [], at: 179)]) is :waiting(_)
  expect inside([source([1], [], at: 180)]) is :lost(1, _)
}

test "a tally from before the other side's last message proves nothing" {
  busy = source([1, 2], [1, 2], last: 500, at: 900)
  expect arriving([busy], [source([1], [1], at: 619)]) is :waiting(_)
  expect arriving([busy], [source([1], [1], at: 620)]) is :lost(1, _)
  expect arriving([source([1], [1], at: 619)], [busy]) is :waiting(_)
  expect arriving([source([1], [1], at: 620)], [busy]) is :doubled(1, _)
}

test "a single message is named, however many of its copies are affected" (
  others: List<u64>,
  id: u64,
) {
  copies = List.filled(each(1, 2, 30), id)
  expect link(others + copies, others) == :lost(copies.size, id)
  expect link(others + [id], others + [id] + copies) == :doubled(copies.size, id)
}

test "no message is named when several are involved" {
  expect link([1, 2, 3], [2]) == :lost(2, none)
  expect link([1, 2, 3, 4], [1, 1, 2]) == :lost(1, none)
  expect link([1, 2, 9], [9, 9]) == :lost(1, none)
}

// ## Silent senders

const silent_is_awaited = Awaited { stage: "stage", gap: :missing("silent") }

test "a check that balances doesn't wait for a silent sender, on either side" {
  healthy = source([1], [1])
  expect arriving([healthy], [healthy, silent]) is :balanced
  expect arriving([silent, healthy], [healthy]) is :balanced
  expect arriving([silent, healthy], [silent, healthy, silent]) is :balanced
  expect inside([healthy, silent]) is :balanced
}

test "a loss, a duplicate or a swap may be a silent sender's missing tally" {
  found: List<u64> = each([1], [1, 2, 2], [1, 1])
  waiting = Verdict.waiting([silent_is_awaited])
  expect arriving([source([1, 2], [1, 2])], [source(found, found), silent]) == waiting
  expect arriving([source([1, 2], [1, 2]), silent], [source(found, found)]) == waiting
  expect inside([source([1, 2], found), silent]) == waiting
}

test "a check that's waiting for anyone else names the silent sender too" {
  (other, reason) = each<(Source, Gap)>(
    (source([], [], at: 179), :stale("sender")),
    (
      :stand_in(StandIn { sender: "other", joined_at: Moment.from_seconds(-600) }),
      :missing("other"),
    ),
    (:reporter("other", :disputed), :disputed("other")),
    (:mark, :mark),
  )
  healthy = source([1], [1])
  waiting = Verdict.waiting([silent_is_awaited, Awaited { stage: "stage", gap: reason }])
  expect arriving([healthy, silent], [healthy, other]) == waiting
  expect arriving([healthy], [healthy, silent, other]) == waiting
  expect arriving([healthy, silent, other], [healthy]) == waiting
  expect inside([healthy, silent, other]) == waiting
}

test "a stage that has only silent senders is awaited, even if there was no traffic" {
  waiting = Verdict.waiting([silent_is_awaited])
  expect arriving([source([], [])], [silent]) == waiting
  expect arriving([silent], [source([], [])]) == waiting
  expect inside([silent]) == waiting
}
