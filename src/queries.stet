// The queries that the messaging team can make. README.md describes them.
import ./minutes { Minute, Window }

const default_span_minutes = 60

// The minutes from `first` up to `end`, but not including it.
pub data Span { first: Minute, end: Int }

pub type Query = minute(Minute) | problems(Span) | summary(Span)

pub type Refusal = unknown | syntax | expired | future

pub fn parse(line: Str, window: Window) -> Query fails Refusal {
  words = line.words().list()
  match words {
    ["MINUTE", minute] => :minute(parse_minute(minute, window))
    ["MINUTE", ..] => fail :syntax
    ["PROBLEMS", ..] => :problems(parse_span(words[1..], window))
    ["SUMMARY", ..] => :summary(parse_span(words[1..], window))
    else => fail :unknown
  }
}

fn parse_minute(word: Str, window: Window) -> Minute fails Refusal {
  minute = minutes.parse(word) else fail :syntax
  if minute < window.oldest { fail :expired }
  if minute > window.current { fail :future }
  minute
}

fn parse_span(words: [Str], window: Window) -> Span fails Refusal {
  match words {
    [] => Span {
      first: max(window.current - default_span_minutes, window.oldest),
      end: window.current,
    }
    [from, to] => {
      (first, last) = (parse_minute(from, window), parse_minute(to, window))
      if first > last { fail :syntax }
      Span { first, end: last + 1 }
    }
    else => fail :syntax
  }
}
