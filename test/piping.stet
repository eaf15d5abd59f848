// A client that has no more to send, as when a script is piped into `nc -N`, still gets every reply
// and every notice that's waiting. This tries it on real sockets, with every size of backlog.
import net
import ./clients { free_port, log_in, pipe_through, start_server, stop_server }
import ./loads { link_spine, long, spine }

const ann = 0
const bob = 1
const reach = 32  // With the longest chains and numbers, a write has 50 notices.

// From none to a full mailbox, and around the size of one write.
const backlogs = [0, 1, 49, 50, 51, 100, 101, 537, 1_000]

// However many commands it sends, and whether or not its last line is cut short.
fn expect_everything(port: net.Port, notices: [Text]) {
  for command_count in [0, 1, 3, 30] {
    for command in ["STATUS {spine(0)}\n", "ACK 0\n", "CITE ELSEWHERE D1\n", "ACK 1001\n"] {
      for ending in ["", "CLOSE {spine(0)}"] {
        lines = pipe_through(port, ann, command.repeat(command_count) + ending)
        heard = lines.filter(line => line.starts_with("NOTICE"))
        if heard != notices { panic("got {heard.size} of {notices.size} notices") }
        if lines.size != heard.size + command_count {
          panic("the replies don't match the commands")
        }
      }
    }
  }
}

fn main() {
  port = free_port()
  server = start_server(port, 2)
  link_spine(port, ann, 0, reach)
  var watcher = log_in(port, ann), feeder = log_in(port, bob), notices = List<Text>()
  watcher.ask("SUBSCRIBE {spine(0)} {reach}")
  for backlog in backlogs {
    while notices.size < backlog {
      feeder.ask("CITE {spine(reach)} {long("D{notices.size}")}")
      notices.push(watcher.read_line())
    }

    expect_everything(port, notices)
  }

  stop_server(server)
}
