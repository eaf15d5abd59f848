// A client that has no more to send, as when a script is piped into `nc -N`, still gets every reply
// and every notice that's waiting. A scene can't close one side of a connection, so this is a
// script.
import exec
import net
import settings
import ./clients { log_in, long, pipe_through, start_server }

const ann = 0
const bob = 1
const reach = 32  // With the longest chains and numbers, a write has 50 notices.

// From none to a full mailbox, and around the size of one write.
const backlogs = [0, 1, 49, 50, 51, 100, 101, 537, 1_000]

fn filing(index: Int) -> Text { long("F{index}") }

// However many commands it sends, and whether or not its last line is cut short.
fn expect_everything(port: net.Port, notices: [Text]) {
  for command_count in [0, 1, 3, 30] {
    for command in ["STATUS {filing(0)}\n", "ACK 0\n", "CITE ELSEWHERE D1\n", "ACK 1001\n"] {
      for ending in ["", "CLOSE {filing(0)}"] {
        lines = pipe_through(port, ann, command.repeat(command_count) + ending)
        heard = lines.filter(line => line.starts_with("NOTICE"))
        if heard != notices { panic("got {heard.size} of {notices.size} notices") }
        if lines.size != heard.size + command_count {
          panic("the replies don't match the commands")
        }
      }
    }
  }
}

fn main() {
  port = settings.port("PORT") else panic("PORT isn't set")
  server = start_server(port, 2)
  var watcher = log_in(port, ann), feeder = log_in(port, bob), notices = List<Text>()
  for index in 0..reach { watcher.ask("LINK {filing(index)} {filing(index + 1)}") }
  watcher.ask("SUBSCRIBE {filing(0)} {reach}")
  for backlog in backlogs {
    while notices.size < backlog {
      feeder.ask("CITE {filing(reach)} {long("D{notices.size}")}")
      notices.push(watcher.read_line())
    }

    expect_everything(port, notices)
  }

  if exec.stop(server, :term, 10s) is not :exited(0) { panic("the server didn't stop cleanly") }
}
