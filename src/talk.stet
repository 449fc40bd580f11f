// Answers the messaging team's queries over TCP. They see only what's on disk.
import net
import tasks
import server/listener
import ./audits { Timing }
import ./minutes { Minute, Window }
import ./state { database }
import ./views

const max_line_size = 256

// A query holds one minute's reports at a time, which is about 1 MB at the limits.
pub const options: listener.Options = listener.Options {
  idle_timeout: 5m,
  shutdown_timeout: 4s,
  limits: tasks.Limits { cpu: :per_slice(10s), memory: 16 << 20 },
}

type Query = minute(Minute)

// After :unknown the connection is closed, since the client may be speaking another protocol.
type Refusal = unknown | syntax | expired | future

fn parse_query(line: Str, window: Window) -> Query fails Refusal {
  match line.words().list() {
    ["MINUTE", minute] => :minute(parse_minute(minute, window))
    ["MINUTE", ..] => fail :syntax
    else => fail :unknown
  }
}

fn parse_minute(word: Str, window: Window) -> Minute fails Refusal {
  minute = minutes.parse(word) else fail :syntax
  if minute < window.oldest { fail :expired }
  if minute > window.current { fail :future }
  minute
}

pub fn handle_connection(edit connection: listener.Connection, timing: Timing, keep: Duration) {
  loop {
    connection.mark_idle()  // A shutdown doesn't wait for a connection that is between requests.
    line = connection.read_line(max_line_size).utf8_lossy()
    query = parse_query(line, Window(Clock.now(), keep)) catch refusal {
      connection.send("ERR {refusal.name}\n")
      if refusal is :unknown { return }
      continue
    }

    answer(edit connection, query, timing)
    connection.send("END\n")
  }
}

fn answer(edit connection: listener.Connection, query: Query, timing: Timing) {
  match query {
    :minute(minute) => {
      lines = views.minute_lines(database.state().stages_at(minute), minute, timing)
      connection.send(lines)
    }
  }
}

// The protocol has no message for the end of a connection.
pub fn send_goodbye(_socket: net.Conn, _reason: listener.EndReason) {}
