import ./fixtures { empty_tally }

const window = Window(Moment.from_seconds(3600), 1h)

fn state_with(file: Str) -> State {
  var state = State {}
  state.adopt(pipelines.parse(file), 0)
  state
}

fn State.submit(edit self, stage: Name, sender: Name, minute: Minute = 0) -> Outcome {
  tally = empty_tally(3600)
  @record(Submission { stage, sender, minute, counting_since: Moment.epoch(), tally }, window)
}

test "the first pipeline covers the past, and a later one leaves the past alone" {
  (first, second) = (pipelines.parse("a: x"), pipelines.parse("b: x"))
  var state = State {}
  state.adopt(first, 10)
  state.adopt(second, 20)
  state.adopt(second, 30)
  expect state.pipelines.all().to_list() == [(0, first), (20, second)]

  expect state.submit("a", "x", 19) is :accepted and state.submit("a", "x", 20) is :unknown_stage
  expect state.submit("b", "x", 19) is :unknown_stage and state.submit("b", "x", 20) is :accepted
}

test "a pipeline that hasn't taken effect yet is replaced" {
  var state = state_with("a: x")
  state.adopt(pipelines.parse("b: x"), 20)
  state.adopt(pipelines.parse("a: x"), each(15, 20))
  expect state.pipelines.size() == 1
}

test "unlisted senders are accepted until the minute is full, and can't crowd out listed ones" {
  var state = state_with("a: listed")
  for i in 0..max_senders_per_minute { expect state.submit("a", "s{i}") is :accepted }

  expect state.submit("a", "another") is :full
  expect state.submit("a", "another", 1) is :accepted
  expect state.submit("a", "s0") is :accepted
  expect state.submit("a", "listed") is :accepted
}

test "minutes expire one at a time, and only once they've left the window" {
  var state = state_with("a: x y")
  for minute in 0..3 {
    for sender in ["x", "y"] { expect state.submit("a", sender, minute) is :accepted }
  }

  later = Window(window.now + 2m, 1h)
  expect state.expire_one(later) and state.reports.size() == 4
  expect state.expire_one(later) and not state.expire_one(later)
  expect state.reports.all().keys() == [(2, "a", "x"), (2, "a", "y")]
}
