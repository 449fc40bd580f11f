// Receives tallies, JOINs and LEAVEs over UDP. Each is acknowledged only once it's on disk.
import net
import tasks
import server/rules
import server/saved_state
import ./datagrams
import ./minutes { Window }
import ./state { AnnouncementOutcome, State, TallyOutcome, database }

data Datagram { peer: net.Peer, bytes: List<u8> }

// Returns when it's canceled, or if the socket fails.
pub fn serve(socket: net.Socket, keep: Duration) {
  tasks.workers<Datagram>(
    limits: tasks.request_limits,
    () => next_datagram(socket),
    datagram => handle_datagram(socket, datagram, keep),
  )
}

fn next_datagram(socket: net.Socket) -> tasks.Next<Datagram> {
  var bytes = List<u8>()
  match Udp.receive(socket, edit bytes, datagrams.max_size) {
    :ok(_, peer) => :ok(Datagram { peer, bytes })
    :refused | :timed_out => :not_yet
    :closed | :canceled | :malformed => :done
  }
}

fn handle_datagram(socket: net.Socket, datagram: Datagram, keep: Duration) {
  if not datagrams.is_for_us(datagram.bytes) { return }
  line = if datagrams.is_tally(datagram.bytes) {
    respond(datagram.bytes, keep)
  } else {
    respond_to_announcement(datagram.bytes, keep)
  }

  reply = "{line}\n"

  // The peer's address can be forged, so a longer reply could be used to flood someone else.
  if reply.size <= datagram.bytes.size { _ = Udp.reply(socket, datagram.peer, reply) }
}

fn respond(datagram: [u8], keep: Duration) -> Text {
  // **Crashes.** A tally is acknowledged exactly when the store has saved a change that accepted
  // it.
  claim result.starts_with("OK")
    == any saved_state.Database<State>.change<TallyOutcome>(_, _) returned outcome {
      outcome is :accepted
    }

  submission = datagrams.parse_tally(datagram) else return "ERR malformed"
  outcome = database.change(
    rules.no_caller(),
    (state, tx) => state.record(submission, Window(tx.now, keep)),
  ) catch e {
    Log.line("can't save a tally: {e}")
    return "ERR down {submission.label()}"
  }

  status = if outcome is :accepted { "OK" } else { "ERR {outcome.name}" }
  "{status} {submission.label()}"
}

fn respond_to_announcement(datagram: [u8], keep: Duration) -> Text {
  // **Crashes.** So is a JOIN or a LEAVE.
  claim result.starts_with("OK")
    == any saved_state.Database<State>.change<AnnouncementOutcome>(_, _) returned answer {
      answer is :accepted
    }

  announcement = datagrams.parse_announcement(datagram) else return "ERR malformed"
  answer = database.change(
    rules.no_caller(),
    (state, tx) => state.announce(announcement, Window(tx.now, keep)),
  ) catch e {
    Log.line("can't save a {announcement.verb.word}: {e}")
    return "ERR down {announcement.label()}"
  }

  status = if answer is :accepted { "OK" } else { "ERR {answer.name}" }
  "{status} {announcement.label()}"
}
