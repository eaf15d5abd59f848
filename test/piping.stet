// A client that has no more to send, as when a script is piped into `nc -N`, still gets every
// notice that's waiting. A scene can't close just one side of a connection, so this is a script.
import exec
import settings
import ./clients { log_in, pipe_through, start_server }

const ann = 0
const bob = 1
const full_mailbox = 1_000

fn main() {
  port = settings.port("PORT") else panic("PORT isn't set")
  server = start_server(port, 2)
  var watcher = log_in(port, ann), feeder = log_in(port, bob)
  watcher.ask("LINK US1 P")
  watcher.ask("SUBSCRIBE US1 1")
  for number in 1..=full_mailbox { feeder.ask("CITE P D{number}") }
  notices = List.filled_by(full_mailbox, _ => watcher.read_line())

  lines = pipe_through(port, ann, "")
  if lines != notices {
    panic("got {lines.size} lines, with {notices.size} notices waiting")
  }

  if exec.stop(server, :term, 10s) is not :exited(0) { panic("the server didn't stop cleanly") }
}
