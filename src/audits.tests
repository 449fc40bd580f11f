import ./balance { StandIn }
import ./fixtures { silent, source }

// Each list of sources is a stage. Their minute ends at 60 seconds.
fn audits_of(sources: List<List<Source>>) -> List<Audit> {
  audit(sources.map(own => Stage { name: "stage", sources: own }), 0, Timing {
    patience: 2m,
    slow: 10s,
  })
}

fn finishing_at(last: Int) -> List<Source> { [source([1], [1], last: last)] }

test "a delay is charged to the stage that caused it, and not to those after it" {
  stages = [70, 115, 116, 127].map(last => finishing_at(last))
  expect audits_of(stages).map(each => each.delay) == [none, some(45s), none, some(11s)]
  expect audits_of([finishing_at(71)])[0].delay == 11s
}

test "a delay isn't charged while the stage before might have caused it" {
  early = source([], [], at: 90)
  expect audits_of([[early], finishing_at(300)])[1].delay is none
}

test "messages that haven't arrived are behind, until the patience runs out" {
  (at, behind) = each((69, 0), (70, 2), (179, 2), (180, 0))
  expect audits_of([[source([1, 2, 3], [1, 2, 3])], [source([1], [1], at: at)]])[1].behind == behind
}

test "a missing tally doesn't put a stage behind" {
  absent = Source.reporter("absent", :missing)
  expect audits_of([[source([1, 2], [1, 2])], [source([1], [1]), absent]])[1].behind == 0
  expect audits_of([[source([1], [1]), absent], [source([1, 2], [1, 2])]])[1].behind == 0
}

test "a stage has gone quiet only if each of its senders has, since the last message of any" {
  (other, holding) = each(
    (source([], [], at: 110), 1),
    (source([], [], at: 109), 0),
    (Source.reporter("other", :missing), 0),
    (Source.reporter("other", :disputed), 0),
  )
  before = [source([1], [1], last: 100), other]
  own = [source([1], [], held: [1], last: 114, at: 115)]
  expect audits_of([before, own])[1].holding == holding
}

test "a stage with no senders isn't behind, and hasn't gone quiet" {
  moving = [source([1], [], held: [1], last: 114, at: 115)]
  audits = audits_of([moving, [], moving])
  expect audits[1].behind == 0
  expect audits.map(each => each.holding) == [1, 0, 0]
  expect audits_of([finishing_at(50), []])[1].behind == 0
}

fn joining_at(at: Int) -> Source {
  :stand_in(StandIn { sender: "new", joined_at: Moment.from_seconds(at) })
}

test "a JOIN that's late enough stands as a tally, but only beside one that's believed" {
  (own, has_reported) = each(
    ([source([], [], at: 70), joining_at(70)], true),
    ([source([], [], at: 70), joining_at(69)], false),
    ([joining_at(70), joining_at(900)], false),
  )
  moving = [source([1], [], held: [1], last: 114, at: 115)]
  audits = audits_of([finishing_at(50), own, moving])
  expect (audits[1].behind, audits[2].holding) == if has_reported { (1, 1) } else { (0, 0) }
}

test "a check that's settled without a silent sender can show a delay, and one that waits can't" {
  (received, delay) = each(([u64(1)], some(45s)), ([2], none))
  own = [source(received, received, last: 105), silent]
  expect audits_of([finishing_at(50), own])[1].delay == delay
}

test "a stage with a silent sender isn't behind, and hasn't gone quiet" {
  moving = [source([1], [], held: [1], last: 114, at: 115)]
  audits = audits_of([[source([1, 2], [1, 2])], [source([1], [1]), silent], moving])
  expect (audits[1].behind, audits[2].holding) == (0, 0)
}

test "each sender's queue is timed by its own tally" {
  own = [
    source([1], [], held: [1], last: 90, at: 100),
    source([2], [], held: [2], last: 99, at: 100),
  ]
  expect audits_of([[source([1, 2], [1, 2], at: 60)], own])[1].holding == 1
}

test "queued messages are shown once they're late, and aren't lost" {
  expect audits_of([[source([1, 2], [], held: [1, 2], at: 69)]])[0].holding == 0
  stuck = audits_of([[source([1, 2], [], held: [1, 2])], [source([], [])]])
  expect stuck[0].holding == 2 and stuck[0].verdicts.inside is :balanced
  expect stuck[1].verdicts.arriving is some(:balanced)
}
