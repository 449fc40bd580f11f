// Runs the built server for the scripts beside this file, and writes its datagrams.
import exec
import net
import settings
import tasks
import time

// ## The server

pub type Server { process: exec.Child, socket: net.Socket, port: net.Port }

pub fn first_port() -> net.Port { settings.port("PORT") else panic("PORT isn't set") }

// Returns once it's listening. Its pipeline is in pipeline.txt.
pub fn start(port: net.Port, options: Str) -> Server {
  program = Env.get("PROGRAM") else panic("PROGRAM isn't set")
  address = "127.0.0.1:{port}"
  flags = "--pipeline pipeline.txt --tallies {address} --queries {address} {options}"
  command = exec.any_program(program, flags.words().map(word => copy word))
  :started(process) = exec.start(command, exec.Start { output: :pipe, error: :inherit })
    else panic("the server didn't start")
  if Exec.stream(process, :output)?.next() is none { panic("the server didn't start") }
  :ok(socket) = Udp.connect("127.0.0.1", port) else panic("there's no socket to send from")
  Server { process, socket, port }
}

pub fn Server.kill(self) { _ = exec.stop(@process, :kill, 10s) }

pub fn Server.shut_down(self) {
  if exec.stop(@process, :term, 30s) is not :exited(0) { panic("the server didn't stop cleanly") }
}

pub fn Server.send(self, datagrams: [Text]) {
  for datagram in datagrams { _ = Udp.write(@socket, datagram) }
}

// Returns none if no reply comes in time.
pub fn Server.next_reply(self, limit: Duration) -> Text? {
  var reply = List<u8>()
  :ok(_, _) =
    tasks.limit_waits(limit, () => Udp.receive(@socket, edit reply, 1_200)) else return none
  reply.utf8_lossy()
}

pub fn expect_status(reply: Str, status: Str) {
  if not reply.starts_with("{status} ") { panic("expected {status}, but got {reply}") }
}

// Returns the answer's lines, and prints how long it took.
pub fn Server.ask(self, query: Str) -> List<Text> {
  began = Clock.monotonic()
  connection = net.connect("127.0.0.1", @port)
  connection.add("{query}\n".bytes)
  var answer = List<u8>()
  while not answer.ends_with("END\n") {
    answer.extend(connection.next() else panic("{query} was cut off"))
    if answer.starts_with("ERR") { panic("{query} was refused") }
  }

  Console.print("{query}: {Clock.monotonic() - began}")
  answer.utf8_lossy().lines().map(line => copy line)
}

// ## Datagrams

// Stages and senders are known by their numbers. Their names are as long as a name can be, and
// differ only at the end.
pub fn stage_name(stage: Int) -> Text { "s{stage}".pad_start(64, '_') }
pub fn sender_name(sender: Int) -> Text { "n{sender}".pad_start(64, '_') }

pub fn minute_text(minute: Moment) -> Text { "{time.format(minute).first_bytes(16)}Z" }

pub fn announcement(verb: Str, stage: Int, sender: Int, at: Moment) -> Text {
  "{verb} {stage_name(stage)} {sender_name(sender)} at={time.format(at)}"
}

pub const zero = "0:0:0"

// Its `since` and its `last` are the start of its minute.
pub fn tally(
  stage: Int,
  sender: Int,
  minute: Moment,
  at: Moment,
  received: Str = zero,
  dropped: Str = zero,
  sent: Str = zero,
) -> Text {
  "TALLY {stage_name(stage)} {sender_name(sender)} {minute_text(minute)}"
    + " since={time.format(minute)} last={time.format(minute)} at={time.format(at)}"
    + " in={received} copied={zero} dropped={dropped} held={zero} out={sent}"
}
