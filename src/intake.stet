// Receives tallies, JOINs and LEAVEs over UDP. Each is acknowledged only once it's on disk.
import net
import tasks
import server/rules
import server/saved_state
import ./datagrams { Request }
import ./minutes { Window }
import ./state { AnnouncementOutcome, State, TallyOutcome, database }

data Datagram { peer: net.Peer, bytes: List<u8> }

// Returns when it's canceled, or if the socket fails.
pub fn serve(socket: net.Socket, keep: Duration) {
  tasks.workers<Datagram>(
    limits: tasks.request_limits,
    () => next_datagram(socket),
    datagram => handle_datagram(socket, datagram, keep),
  )
}

fn next_datagram(socket: net.Socket) -> tasks.Next<Datagram> {
  var bytes = List<u8>()
  match Udp.receive(socket, edit bytes, datagrams.max_size) {
    :ok(_, peer) => :ok(Datagram { peer, bytes })
    :refused | :timed_out => :not_yet
    :closed | :canceled | :malformed => :done
  }
}

fn handle_datagram(socket: net.Socket, datagram: Datagram, keep: Duration) {
  if not datagrams.is_for_us(datagram.bytes) { return }
  reply = "{respond(datagram.bytes, keep)}\n"

  // The peer's address can be forged, so a longer reply could be used to flood someone else.
  if reply.size <= datagram.bytes.size { _ = Udp.reply(socket, datagram.peer, reply) }
}

// Returns the reply to a tally, a JOIN or a LEAVE.
fn respond(datagram: [u8], keep: Duration) -> Text {
  // **Crashes.** Each is acknowledged exactly when the store has saved a change that accepted it.
  claim result.starts_with("OK")
    == any saved_state.Database<State>.change<RequestOutcome>(_, _) returned outcome {
      outcome is :tally(:accepted) | :announcement(:accepted)
    }

  request = datagrams.parse_request(datagram) else return "ERR malformed"
  outcome = database.change(
    rules.no_caller(),
    (state, tx) => apply(edit state, request, Window(tx.now, keep)),
  ) catch e {
    match request {
      :tally(_) => Log.line("can't save a tally: {e}")
      :announcement(announcement) => Log.line("can't save a {announcement.verb.word}: {e}")
    }

    return "ERR down {request.label()}"
  }

  "{outcome.status()} {request.label()}"
}

type RequestOutcome = tally(TallyOutcome) | announcement(AnnouncementOutcome)

fn apply(edit state: State, request: Request, window: Window) -> RequestOutcome {
  match request {
    :tally(submission) => :tally(state.record(submission, window))
    :announcement(announcement) => :announcement(state.announce(announcement, window))
  }
}

fn RequestOutcome.status(self) -> Text {
  match self {
    :tally(:accepted) | :announcement(:accepted) => "OK"
    :tally(refusal) => "ERR {refusal.name}"
    :announcement(refusal) => "ERR {refusal.name}"
  }
}
