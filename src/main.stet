// collector --pipeline FILE --tallies HOST:PORT [--data DIR]
//
// Collects each stage's message tallies, to find where a pipeline loses or duplicates traffic.

import cli
import io
import net
import serving
import system
import tasks
import server/config
import server/rules
import server/saved_state
import ./intake
import ./minutes
import ./pipelines { Pipeline }
import ./state { database }

data Options is cli.Cli {
  pipeline: cli.File,    // the file that lists the stages and their senders
  tallies: net.Address,  // where services send their tallies, over UDP
  data: cli.File?,       // the folder that holds the tallies (data by default)
}

fn read_pipeline(file: cli.File) -> Pipeline {
  pipelines.parse(io.read_text(file.path())) catch e {
    match e {
      io.Error(failure) => fail config.exit_error(2, "{failure}")
      pipelines.Invalid(invalid) => fail config.exit_error(2, "{file}: {invalid.reason}")
    }
  }
}

fn adopt_from_next_minute(pipeline: Pipeline) {
  database.change(rules.no_caller(), (state, tx) => {
    state.adopt(pipeline, minutes.containing(tx.now + 1m) else panic("the clock is out of range"))
  })
}

fn serve(options: Options) {
  _serving = serving.begin()
  socket = net.listen_udp(options.tallies.host, options.tallies.port)
  Console.line("ready")
  tasks.cancel_when(() => intake.serve(socket), () => { _ = Signal.wait_for_term() })
}

fn main() {
  system.private_file_modes()  // so that this machine's other users can't read what it saves
  options = cli.read<Options>("collector")
  pipeline = read_pipeline(options.pipeline)
  data: Path = options.data?.path() else "data"
  with saved_state.Store = database.open_in(data, saved_state.Options {}) {
    adopt_from_next_minute(pipeline)
    database.upkeep().run(() => serve(options))
  }
}
