// Runs the built server at its largest sizes, over real sockets: a family at its quota of links,
// with the longest numbers and chains, and a hundred clerks. Then it kills the server, and checks
// that nothing is lost or told again. Last, it takes back mistakes that filled every mailbox.
import exec
import net
import tasks
import ./clients { free_port, log_in, start_server, stop_server }
import ./loads { link_spine, long, spine, spine_route }

const clerk_count = 100
const feeder = clerk_count  // One more login, with no cases, so it gets no notices.
const cases_per_clerk = 5
const spine_length = 30  // With a hub and a case after it, that's the longest reach.
const max_links = 10_000
const citation_count = 250  // So each clerk is owed more than a mailbox holds.

fn hub(clerk: Int) -> Text { long("HUB-{clerk}") }

fn case(clerk: Int, index: Int) -> Text { long("CASE-{clerk}-{index}") }

// Each clerk has a hub with its own cases around it, and every hub links to the end of one spine.
fn build_family(port: net.Port) {
  spokes = max_links - spine_length - clerk_count
  _ = tasks.map_index(clerk_count, clerk => {
    var client = log_in(port, clerk)
    for spoke in clerk..spokes by clerk_count {
      client.ask("LINK {case(clerk, spoke / clerk_count)} {hub(clerk)}")
    }

    for index in 0..cases_per_clerk { client.ask("SUBSCRIBE {case(clerk, index)} 32") }
  })

  link_spine(port, feeder, 0, spine_length)
  var client = log_in(port, feeder)
  for clerk in 0..clerk_count { client.ask("LINK {hub(clerk)} {spine(spine_length)}") }
  client.ask("LINK ONE-MORE {spine(0)}", "ERR family_too_large")
}

// Each of the clerk's cases has to hear of each document once, by its whole chain.
fn expect_notices(port: net.Port, clerk: Int, documents: [Text], last_number: Int) {
  along_spine = spine_route(spine_length, 0)
  cases = List.filled_by(cases_per_clerk, index => case(clerk, index))
  var number = last_number
  log_in(port, clerk).expect_each_once(cases, documents, notice => {
    number += 1
    route = "{notice.case} {hub(clerk)} {along_spine}"
    if notice.line != "NOTICE {number} {notice.case} {notice.document} VIA {route}" {
      panic("a wrong notice: {notice.line}")
    }
  })
}

fn cite_and_collect(port: net.Port, cited: [Text], owed: [Text], last_number: Int) {
  var client = log_in(port, feeder)
  for document in cited { client.connection.send("CITE {spine(0)} {document}\n") }
  _ = tasks.map_index(clerk_count, clerk => expect_notices(port, clerk, owed, last_number))
}

// While the clerks are away, a wrong link fills their mailboxes, and leaves more to come.
fn make_and_correct_mistakes(port: net.Port) {
  // Catching up is slow in this family, so each clerk keeps just one case.
  for clerk in 0..clerk_count {
    var leaver = log_in(port, clerk)
    for index in 1..cases_per_clerk { leaver.ask("UNSUBSCRIBE {case(clerk, index)}") }
  }

  var client = log_in(port, feeder)
  client.ask("UNLINK {case(0, cases_per_clerk)} {hub(0)}")  // This makes room for one more link.
  for index in 0..1_100 { client.ask("CITE STRANGER {long("WRONG-{index}")}") }
  client.ask("SAME {long("WRONG-0")} HIDDEN")
  client.ask("LINK STRANGER {spine(1)}")
  _ = tasks.sleep(5s)

  began = Clock.monotonic()
  client.ask("CITE {spine(0)} HIDDEN")
  client.ask("UNCITE STRANGER {long("WRONG-1")}")
  client.ask("UNSAME HIDDEN {long("WRONG-0")}")
  client.ask("UNLINK STRANGER {spine(1)}")
  Log.line("the corrections took {Clock.monotonic() - began}")

  _ = tasks.map_index(clerk_count, clerk => {
    var reader = log_in(port, clerk)
    line = reader.read_line()
    if line.words().get(3) != "HIDDEN" { panic("a wrong notice: {line}") }
  })
}

fn main() {
  port = free_port()
  began = Clock.monotonic()
  server = start_server(port, clerk_count + 1)
  build_family(port)
  Log.line("built after {Clock.monotonic() - began}")

  documents = List.filled_by(citation_count, index => long("DOCUMENT-{index}"))
  cite_and_collect(port, documents, documents, 0)
  Log.line("delivered after {Clock.monotonic() - began}")

  log_in(port, feeder).ask("SAME TRANSLATION {documents[0]}")
  _ = exec.stop(server, :kill, 10s)
  restarted = start_server(port, clerk_count + 1)
  cite_and_collect(port, ["TRANSLATION", "NEW"], ["NEW"], cases_per_clerk * citation_count)
  Log.line("restarted and delivered after {Clock.monotonic() - began}")

  make_and_correct_mistakes(port)
  Log.line("corrected and delivered after {Clock.monotonic() - began}")

  stop_server(restarted)
}
