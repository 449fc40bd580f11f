// collector --tallies HOST:PORT [--data DIR]
//
// Collects each stage's message tallies, to find where a pipeline loses or duplicates traffic.

import cli
import net
import serving
import system
import tasks
import server/saved_state
import ./intake
import ./state { database }

data Options is cli.Cli {
  tallies: net.Address,  // where services send their tallies, over UDP
  data: cli.File?,       // the folder that holds the tallies (data by default)
}

fn serve(options: Options) {
  _serving = serving.begin()
  socket = net.listen_udp(options.tallies.host, options.tallies.port)
  Console.line("ready")
  tasks.cancel_when(() => intake.serve(socket), () => { _ = Signal.wait_for_term() })
}

fn main() {
  system.private_file_modes()  // so that this machine's other users can't read what it saves
  options = cli.read<Options>("collector")
  data: Path = options.data?.path() else "data"
  with saved_state.Store = database.open_in(data, saved_state.Options {}) {
    database.upkeep().run(() => serve(options))
  }
}
