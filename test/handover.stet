// Hands over the most that a case can have waiting, which is a full mailbox of the longest notices
// and a backlog behind it, on a server with little memory.
import exec
import net
import settings
import ./clients { log_in, long, start_server }

const ann = 0
const bob = 1
const reach = 32
const mailbox_size = 1_000
const citation_count = 1_500

fn filing(index: Int) -> Text { long("FILING-{index}") }

fn document(number: Int) -> Text { long("DOCUMENT-{number}") }

fn notice(number: Int) -> Text {
  route = List.filled_by(reach + 1, index => filing(index)).join(" ")
  "NOTICE {number} {filing(0)} {document(number)} VIA {route}"
}

fn build_backlog(port: net.Port) {
  log_in(port, ann).ask("SUBSCRIBE {filing(0)} {reach}")
  var feeder = log_in(port, bob)
  for index in 0..reach { feeder.ask("LINK {filing(index)} {filing(index + 1)}") }
  for number in 1..=citation_count { feeder.ask("CITE {filing(reach)} {document(number)}") }
}

// The clerk logs in, gets just these notices, and sends the command.
fn read_and_send(port: net.Port, clerk: Int, first: Int, last: Int, command: Str) {
  var client = log_in(port, clerk)
  for number in first..=last {
    line = client.read_line()
    if line != notice(number) { panic("a wrong notice: {line}") }
  }

  client.ask(command)
}

fn main() {
  port = settings.port("PORT") else panic("PORT isn't set")
  server = start_server(port, 2, memory_limit: "64M")
  build_backlog(port)
  read_and_send(port, ann, 1, mailbox_size, "HAND {filing(0)} clerk{bob}")
  read_and_send(port, bob, 1, mailbox_size, "ACK {mailbox_size}")
  read_and_send(port, bob, mailbox_size + 1, citation_count, "ACK {citation_count}")

  // A notice that Ann still had would come before this reply.
  log_in(port, ann).ask("STATUS {filing(0)}", "OK subscribed {reach} clerk{bob}")
  if exec.stop(server, :term, 10s) is not :exited(0) { panic("the server didn't stop cleanly") }
}
