// A clerk is away while their family grows. The links alone, and the citations alone, each leave
// more work than fits in the server's memory. It has to keep taking commands and corrections, and
// to tell that clerk everything when they're back. A scene has no memory limit, so this is a
// script.
import net
import tasks
import ./clients { Client, free_port, log_in, start_server, stop_server }
import ./loads { link_spine, long, spine }

const ann = 0
const bob = 1
const case_count = 300
const relative_count = 300
const relatives_per_document = 10
const spine_length = 30  // Long chains make each lead large, so that few of them fill the memory.

fn case(index: Int) -> Text { long("CASE-{index}") }

fn relative(index: Int) -> Text { long("RELATIVE-{index}") }

// The even relatives are cited before they're linked, and the odd ones after.
fn document_of(relative_index: Int) -> Text {
  "D{relative_index % 2}-{relative_index / 2 / relatives_per_document}"
}

// Sends a command until it's accepted, since the server may be short of memory for a moment.
fn insist(edit client: Client, line: Str) {
  deadline = Clock.monotonic() + 30s
  while not client.try_to_ask(line) {
    if Clock.monotonic() > deadline { panic("{line} kept getting ERR try_again") }
    _ = tasks.sleep(200ms)
  }
}

// Ann's cases are at one end of a spine, and their relatives will be at the other.
fn build_family(port: net.Port) {
  link_spine(port, ann, 0, spine_length)
  var client = log_in(port, ann)
  for index in 0..case_count {
    client.ask("LINK {case(index)} {spine(0)}")
    client.ask("SUBSCRIBE {case(index)} 32")
  }
}

fn main() {
  port = free_port()
  server = start_server(port, 2, memory_limit: "64M")
  build_family(port)

  var feeder = log_in(port, bob)
  for index in 0..relative_count {
    if index % 2 == 0 { feeder.ask("CITE {relative(index)} {document_of(index)}") }
  }

  for index in 0..relative_count {
    insist(edit feeder, "LINK {relative(index)} {spine(spine_length)}")
  }

  for index in 0..relative_count {
    if index % 2 == 1 {
      insist(edit feeder, "CITE {relative(index)} {document_of(index)}")
    }
  }

  // This withdraws a full mailbox of the longest notices.
  insist(edit feeder, "UNLINK {spine(0)} {spine(1)}")
  insist(edit feeder, "LINK {spine(0)} {spine(1)}")

  // A notice that had gone to Bob would come before this reply.
  log_in(port, bob).ask("STATUS {case(0)}", "OK subscribed 32 clerk{ann}")

  cases = List.filled_by(case_count, case)
  log_in(port, ann).expect_each_once(cases, List.filled_by(relative_count, document_of), _ => {})
  stop_server(server)
}
