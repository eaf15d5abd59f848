// Sends requests that need much memory, to a server that has none to spare. Each has to get a
// reply, on a connection that stays open.
import net
import ./clients { Client, free_port, log_in, start_server, stop_server }
import ./loads { feed, link_spine, long, other_work, spine, try_to_feed }

const clerk_count = 3
const bob = clerk_count
const reach = 32
const mailbox_size = 1_000
const work_per_step = 500

fn case(clerk: Int) -> Text { long("CASE-{clerk}") }

// Each clerk gets a full mailbox of the longest notices.
fn fill_mailboxes(port: net.Port) {
  link_spine(port, bob, 1, reach)
  feed(port, bob, List.filled_by(mailbox_size, i => "CITE {spine(reach)} {long("DOCUMENT-{i}")}"))
  for clerk in 0..clerk_count {
    feed(port, clerk, ["LINK {case(clerk)} {spine(1)}", "SUBSCRIBE {case(clerk)} {reach}"])
    _ = read_mailbox(port, clerk)
  }
}

fn read_mailbox(port: net.Port, clerk: Int) -> Client {
  var client = log_in(port, clerk)
  for number in 1..=mailbox_size {
    line = client.read_line()
    if not line.starts_with("NOTICE {number} ") { panic("unexpected: {line}") }
  }

  client
}

fn fill_memory(port: net.Port, edit work_done: Int) {
  loop {
    work = other_work(work_done, work_per_step)
    work_done += work_per_step
    if try_to_feed(port, bob, work) > 0 { return }
  }
}

// Each of the other requests, about a case with a full mailbox. None of them withdraws a notice.
fn send_other_requests(port: net.Port, clerk: Int) {
  own = case(clerk)
  requests = [
    ("CITE {own} D1", "OK"),
    ("SUBSCRIBE {own} 1", "ERR unacknowledged"),
    ("UNSUBSCRIBE {own}", "ERR unacknowledged"),
    ("LINK {own} P", "OK"),
    ("SAME {long("DOCUMENT-0")} D2", "OK"),
    ("UNSAME {long("DOCUMENT-0")} D3", "OK unchanged"),
    ("UNCITE {own} D3", "OK unchanged"),
    ("REOPEN {own}", "OK unchanged"),
    ("ACK 0", "OK"),
  ]

  var client = read_mailbox(port, clerk)
  for (request, due) in requests {
    client.connection.send("{request}\n")
    reply = client.read_line() catch _ { panic("{request} ended the connection") }
    if reply != due and reply != "ERR try_again" { panic("{request} got {reply}") }
  }
}

// The request is made whole or not at all, and acknowledging makes room for it.
fn withdraw_mailbox(port: net.Port, clerk: Int, request: Str, status: Str) {
  var client = read_mailbox(port, clerk)
  if not client.try_to_ask(request) {
    client.ask("STATUS {case(clerk)}", "OK subscribed {reach} clerk{clerk}")
    _ = read_mailbox(port, clerk)
    client.ask("ACK {mailbox_size}")
    client.ask(request)
  }

  client.ask("STATUS {case(clerk)}", "OK {status}")
}

fn check_full_server(port: net.Port, memory_limit: Str) {
  server = start_server(port, clerk_count + 1, memory_limit)
  fill_mailboxes(port)

  var work_done = 0
  fill_memory(port, edit work_done)
  send_other_requests(port, 0)
  withdraw_mailbox(port, 0, "CLOSE {case(0)}", "closed")
  fill_memory(port, edit work_done)
  withdraw_mailbox(port, 1, "UNLINK {case(1)} {spine(1)}", "subscribed {reach} clerk1")
  fill_memory(port, edit work_done)
  withdraw_mailbox(port, 2, "HAND {case(2)} clerk0", "subscribed {reach} clerk0")
  stop_server(server)
}

// The lower the limit, the less a connection may use.
fn main() {
  port = free_port()
  for memory_limit in ["64M", "32M"] { check_full_server(port, memory_limit) }
}
