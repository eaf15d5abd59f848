// Hands over the most that a case can have waiting, which is a full mailbox of the longest notices
// and a backlog behind it, on a server with little memory.
import net
import ./clients { free_port, log_in, start_server, stop_server }
import ./loads { link_spine, long, spine, spine_route }

const ann = 0
const bob = 1
const reach = 32
const mailbox_size = 1_000
const citation_count = 1_500

fn document(number: Int) -> Text { long("DOCUMENT-{number}") }

fn notice(number: Int) -> Text {
  "NOTICE {number} {spine(0)} {document(number)} VIA {spine_route(0, reach)}"
}

fn build_backlog(port: net.Port) {
  log_in(port, ann).ask("SUBSCRIBE {spine(0)} {reach}")
  link_spine(port, bob, 0, reach)
  var feeder = log_in(port, bob)
  for number in 1..=citation_count { feeder.ask("CITE {spine(reach)} {document(number)}") }
}

// The clerk logs in, gets just these notices, and sends the command.
fn read_and_send(port: net.Port, clerk: Int, first: Int, last: Int, command: Str) {
  var client = log_in(port, clerk)
  for number in first..=last {
    line = client.read_line()
    if line != notice(number) { panic("a wrong notice: {line}") }
  }

  client.ask(command)
}

fn main() {
  port = free_port()
  server = start_server(port, 2, memory_limit: "64M")
  build_backlog(port)
  read_and_send(port, ann, 1, mailbox_size, "HAND {spine(0)} clerk{bob}")
  read_and_send(port, bob, 1, mailbox_size, "ACK {mailbox_size}")
  read_and_send(port, bob, mailbox_size + 1, citation_count, "ACK {citation_count}")

  // A notice that Ann still had would come before this reply.
  log_in(port, ann).ask("STATUS {spine(0)}", "OK subscribed {reach} clerk{bob}")
  stop_server(server)
}
