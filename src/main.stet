// collector --pipeline FILE --tallies HOST:PORT --queries HOST:PORT [OPTION]...
//
// Collects each stage's message tallies, to find where a pipeline loses or duplicates traffic.

import cli
import io
import net
import system
import tasks
import server/config
import server/listener
import server/saved_state
import ./adoption
import ./audits { Timing }
import ./expiry
import ./intake
import ./pipelines { Pipeline }
import ./state { database }
import ./talk

type Period = Duration where it > 0s

data Options is cli.Cli {
  pipeline: cli.File,     // the file that lists the stages and their senders
  tallies: net.Address,   // where services send their tallies, JOINs and LEAVEs, over UDP
  queries: net.Address,   // where the team asks about them, over TCP
  patience: Period = 2m,  // how long a message may be unaccounted for before it's lost
  slow: Period = 10s,     // how long a stage may trail the one before it without being late
  silence: Period?,       // how long before healthy minutes stop waiting for a silent joined sender
  keep: Period = 24h,     // how long to keep a minute's tallies
  data: cli.File?,        // the folder that holds the tallies (data by default)
}

fn read_pipeline(file: cli.File) -> Pipeline {
  pipelines.parse(io.read_text(file.path())) catch e {
    match e {
      io.Error(failure) => fail config.exit_error(2, "{failure}")
      pipelines.Invalid(invalid) => fail config.exit_error(2, "{file}: {invalid.reason}")
    }
  }
}

// This waits until both ports are ours, so that a start that fails changes no minute's pipeline.
fn begin_serving(pipeline: Pipeline, address: Str) {
  adoption.adopt_from_next_minute(pipeline) catch e {
    Log.line("can't save the pipeline: {e}")
    tasks.quit(1)
  }

  Console.line("listening on {address}")
}

fn receive_datagrams(socket: net.Socket, keep: Duration) {
  intake.serve(socket, keep)
  if not tasks.is_canceled() {
    Log.line("the socket for tallies failed")
    tasks.quit(1)
  }
}

fn serve(options: Options, pipeline: Pipeline) {
  timing = Timing { patience: options.patience, slow: options.slow, silence: options.silence }
  socket = net.listen_udp(options.tallies.host, options.tallies.port)
  has_listened = listener.serve(
    options.queries.host,
    options.queries.port,
    talk.options,
    port => begin_serving(pipeline, options.queries.line_with_port(port)),
    connection => talk.handle_connection(edit connection, timing, options.keep),
    talk.send_goodbye,
    background: () => {
      _ = tasks.all(
        () => receive_datagrams(socket, options.keep),
        () => expiry.run(options.keep),
        () => adoption.follow_clock(pipeline),
      )
    },
  )
  if not has_listened { tasks.quit(1) }
}

// The exit code is 2 for a bad option or pipeline, 3 if the data is in use, 4 if it's damaged, and
// 1 for any other failure.
fn main() {
  system.private_file_modes()  // so that this machine's other users can't read what it saves
  options = cli.read<Options>("collector")
  pipeline = read_pipeline(options.pipeline)
  data: Path = options.data?.path() else "data"
  with saved_state.Store = database.open_in(data, saved_state.Options {}) {
    state.find_last_reports()
    database.upkeep().run(() => serve(options, pipeline))
  }
}
