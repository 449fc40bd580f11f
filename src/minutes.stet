// The minutes that messages are grouped by.
import time

// Minutes since 1970 in UTC, up to the end of the year 9999.
pub type Minute = Int where 0 <= it < 4_223_371_680

pub const last: Minute = 4_223_371_679

pub fn start(minute: Minute) -> Moment { Moment.from_seconds(minute * 60) }

pub fn end(minute: Minute) -> Moment {
  claim result.seconds() == (minute + 1) * 60

  start(minute) + 1m
}

pub fn containing(moment: Moment) -> Minute? { Minute.of(moment.seconds().floor_div(60)) }

// Reads a minute in the form 2027-01-09T12:34Z.
pub fn parse(word: Str) -> Minute? {
  containing(try time.parse("{try word.strip_suffix("Z")}:00Z"))
}

pub fn text(minute: Minute) -> Text { "{time.format(start(minute)).first_bytes(16)}Z" }

expect parse("1970-01-01T01:01Z") == 61
expect parse("1969-12-31T23:59Z") is none
expect parse("2027-01-09T12:34:00Z") is none

test "a minute reads back as it's written" (minute: Minute) { expect parse(text(minute)) == minute }

// The minutes that are kept at some moment, from `oldest` up to the one that's under way.
pub data Window { now: Moment, oldest: Minute, current: Minute }

spec fn includes(minute: Minute, moment: Moment) -> Bool {
  minute * 60_000_000 <= moment.micros() < (minute + 1) * 60_000_000
}

pub fn Window.new(now: Moment, keep: Duration) -> Window {
  claim result.now == now and includes(result.current, now)
  claim includes(result.oldest, max(now - keep, Moment.epoch()))

  current = containing(now) else panic("the clock is between 1970 and 9999")
  oldest = containing(max(now - keep, Moment.epoch())) else panic("`keep` isn't negative")
  Window { now, oldest, current }
}

expect Window(Moment.from_seconds(3599), 10m) is Window { oldest: 49, current: 59, .. }
expect Window(Moment.from_seconds(3600), forever) is Window { oldest: 0, current: 60, .. }
