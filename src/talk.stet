// Answers the messaging team's queries over TCP. They see only what's on disk.
import net
import tasks
import server/listener
import ./audits { Timing }
import ./balance { Stage }
import ./minutes { Minute, Window }
import ./queries { Query, Span }
import ./state { database }
import ./summaries { Summary }
import ./views

const max_line_size = 256

// A query holds one minute's reports at a time, which is about 20 MB if 10,000 senders have joined.
pub const options: listener.Options = listener.Options {
  idle_timeout: 5m,
  shutdown_timeout: 4s,
  limits: tasks.Limits { cpu: :per_slice(10s), memory: 64 << 20 },
}

pub fn handle_connection(edit connection: listener.Connection, timing: Timing, keep: Duration) {
  loop {
    connection.mark_idle()  // A shutdown doesn't wait for a connection that is between requests.
    line = connection.read_line(max_line_size).utf8_lossy()
    window = database.state().kept(Window(Clock.now(), keep))
    query = queries.parse(line, window) catch refusal {
      connection.send("ERR {refusal.name}\n")

      // The client may be speaking another protocol.
      if refusal is :unknown { return }
      continue
    }

    answer(edit connection, query, window, timing)
    connection.send("END\n")
  }
}

fn answer(edit connection: listener.Connection, query: Query, window: Window, timing: Timing) {
  match query {
    :minute(minute) => {
      stages = database.state().stages_at(minute, window, timing.silence)
      connection.send(views.minute_lines(stages, minute, timing))
    }
    :problems(span) => visit_minutes(span, window, timing.silence, (stages, minute) => {
      connection.send(views.problem_lines(stages, minute, timing))
    })
    :summary(span) => {
      var summary = Summary()
      visit_minutes(span, window, timing.silence, (stages, minute) => {
        summary.add_minute(stages, minute, timing)
      })

      connection.send(summary.lines())
    }
  }
}

// Other tasks run between minutes, so that a long query doesn't keep tallies out.
fn visit_minutes(
  span: Span,
  window: Window,
  silence: Duration?,
  visit: fn([Stage], Minute) fails listener.EndReason,
) {
  for minute in span.first..span.end {
    if not tasks.yield_now() { fail listener.EndReason.aborted }

    // It has expired since the query began, and what's left of it might not balance.
    if database.state().is_closed(minute) { continue }
    stages = database.state().stages_at(minute, window, silence)
    visit(stages, minute)
  }
}

// The protocol has no message for the end of a connection.
pub fn send_goodbye(_socket: net.Conn, _reason: listener.EndReason) {}
