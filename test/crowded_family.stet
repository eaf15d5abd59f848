// Thirty clerks catch up in one family, on a server with little memory, and again as that fills up.
// That takes over a second, so the server tries to free memory meanwhile.
import net
import tasks
import ./clients { free_port, log_in, start_server, stop_server }
import ./loads { feed, other_work, repeat_as_memory_fills }

const clerk_count = 30
const bob = clerk_count
const case_count = 50
const shared_citations = 2_000
const stream_size = 50
const first_work = 62_000
const work_per_round = 1_500

fn case(index: Int) -> Text { "US{16_000_000 + index}" }

fn build_family(port: net.Port) {
  for index in 0..case_count {
    feed(port, bob, List.filled_by(shared_citations, j => "CITE {case(index)} US{7_000_000 + j}B2"))
  }

  feed(port, bob, List.filled_by(case_count, index => "LINK {case(index)} US62000000"))
}

// The last relative has a new citation as the clerks subscribe, and gets a stream of others as they
// catch up. Returns false if the server was too full for a request.
fn catch_up(port: net.Port, round: Int) -> Bool {
  last = case(case_count - 1)
  documents = List.filled_by(stream_size, index => "EP{round}-{index}")
  var feeder = log_in(port, bob)
  for clerk in 0..clerk_count {
    if not log_in(port, clerk).try_to_ask("UNSUBSCRIBE {case(clerk)}") { return false }
  }

  if not feeder.try_to_ask("CITE {last} {documents[0]}") { return false }
  for clerk in 0..clerk_count {
    if not log_in(port, clerk).try_to_ask("SUBSCRIBE {case(clerk)} 2") { return false }
  }

  // This case has to wait for the clerk's first.
  for line in ["LINK WO1 WO2", "SUBSCRIBE WO1 1", "CITE WO2 D{round}"] {
    if not log_in(port, 0).try_to_ask(line) { return false }
  }

  for document in documents[1..] {
    if not feeder.try_to_ask("CITE {last} {document}") { return false }
    _ = tasks.sleep(10ms)
  }

  began = Clock.monotonic()
  tasks.each_index(clerk_count, clerk => {
    own = case(clerk)
    var owed = documents.map(document => "{own} {document} VIA {own} US62000000 {last}")
    if clerk == 0 { owed.push("WO1 D{round} VIA WO1 WO2") }
    notices = log_in(port, clerk).take_notices(owed.size)
    if notices.sorted() != owed.sorted() { panic("wrong notices: {notices}") }
  })

  Log.line("round {round} took {Clock.monotonic() - began}")
  true
}

fn main() {
  port = free_port()
  server = start_server(port, clerk_count + 1, memory_limit: "64M")
  build_family(port)
  feed(port, bob, other_work(0, first_work))
  repeat_as_memory_fills(port, bob, first_work, work_per_round, round => catch_up(port, round))
  stop_server(server)
}
