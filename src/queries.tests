const three_o_clock = Moment.from_seconds(3 * 3600)
const window = Window(three_o_clock, 2h)

test "a span includes both of its minutes" {
  expect parse("PROBLEMS 1970-01-01T01:00Z 1970-01-01T03:00Z", window)
    == :problems(Span { first: 60, end: 181 })
}

test "the default span is the last hour of whole minutes, or as many as are kept" {
  expect parse("PROBLEMS", window) == :problems(Span { first: 120, end: 180 })
  expect parse("PROBLEMS", Window(three_o_clock, 5m)) == :problems(Span { first: 175, end: 180 })
}

test "a span has to be in order, and inside the window" {
  expect parse("PROBLEMS 1970-01-01T02:00Z", window) fails :syntax
  expect parse("PROBLEMS 1970-01-01T02:01Z 1970-01-01T02:00Z", window) fails :syntax
  expect parse("PROBLEMS 1970-01-01T00:59Z 1970-01-01T02:00Z", window) fails :expired
  expect parse("PROBLEMS 1970-01-01T02:00Z 1970-01-01T03:01Z", window) fails :future
}
