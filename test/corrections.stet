// Times each correction and its notices in a firm of 5,000 cases, and in the largest group of
// equivalents. test/largest_sizes.stet has corrections in the largest family.
import net
import tasks
import ./clients { Client, free_port, log_in, start_server, stop_server }
import ./loads { feed, long }

const ann = 0
const bob = 1
const family_count = 100
const family_size = 50
const max_group_size = 250

// A correction should take a second at most. This leaves room for a busy machine.
const time_limit = 3s

fn case(family: Int, index: Int) -> Text { "CASE-{family}-{index}" }

// No two of the notices may be alike, and their documents all have to begin with `prefix`.
fn expect_notices(edit client: Client, count: Int, prefix: Str) {
  var seen = Set<(Text, Text)>()
  client.read_notices(count, notice => {
    if not notice.document.starts_with(prefix) or not seen.add((notice.case, notice.document)) {
      panic("a notice that wasn't owed: {notice.line}")
    }
  })
}

fn timed<E>(name: Str, work: fn() fails E) {
  began = Clock.monotonic()
  work()
  took = Clock.monotonic() - began
  Log.line("{name} took {took}")
  if took > time_limit { panic("{name} was too slow") }
}

// Each family is a tree, and a tenth of its cases have a citation of their own.
fn build_firm(port: net.Port) {
  var facts = List<Text>(), client = log_in(port, ann)
  for family in 0..family_count {
    for index in 0..family_size {
      client.ask("SUBSCRIBE {case(family, index)} 32")
      if index > 0 {
        facts.push("LINK {case(family, index)} {case(family, (index - 1) / 2)}")
      }

      if index % 10 == 0 { facts.push("CITE {case(family, index)} D{family}-{index}") }
    }
  }

  feed(port, bob, facts)
  expect_notices(edit client, family_count * family_size / 10 * (family_size - 1), "D")
}

// Ann is away while a wrong link joins two families, and hears only of the next citation.
fn take_back_link(port: net.Port) {
  var fixer = log_in(port, bob)
  fixer.ask("LINK {case(0, 0)} {case(1, 0)}")
  fixer.ask("CITE {case(0, 0)} NEW")
  _ = tasks.sleep(200ms)
  timed("UNLINK", () => {
    fixer.ask("UNLINK {case(0, 0)} {case(1, 0)}")
    var client = log_in(port, ann)
    expect_notices(edit client, family_size - 1, "NEW")
  })
}

// In every family, a wrong equivalence hides a document that half of its cases have from the rest.
fn take_back_equivalence_and_citation(port: net.Port) {
  var fixer = log_in(port, bob), client = log_in(port, ann)
  fixer.ask("SAME FIRST SECOND")
  feed(port, bob, List.filled_by(family_count, family => "CITE {case(family, 0)} FIRST"))
  expect_notices(edit client, family_count * (family_size - 1), "FIRST")

  half = family_count * family_size / 2
  feed(
    port,
    bob,
    List.filled_by(half, i => "CITE {case(i % family_count, i / family_count)} SECOND"),
  )
  timed("UNSAME", () => {
    fixer.ask("UNSAME FIRST SECOND")
    expect_notices(edit client, half, "SECOND")
  })

  timed("UNCITE", () => {
    fixer.ask("UNCITE {case(7, 7)} SECOND")
    expect_notices(edit client, 1, "SECOND")
  })
}

// Every pair of the largest group is declared.
fn take_back_from_largest_group(port: net.Port) {
  numbers = List.filled_by(max_group_size, index => long("G{index}"))
  var lines = List<Text>()
  for index, number in numbers {
    for other in numbers[..index] { lines.push("SAME {number} {other}") }
  }

  feed(port, bob, lines)
  timed("UNSAME in the largest group", () => {
    var fixer = log_in(port, bob)
    fixer.connection.send("UNSAME {numbers[0]} {numbers[1]}\n")
    reply = fixer.read_line()
    if reply.words().list() is not ["OK", "still_same", _, _, _] { panic("unexpected: {reply}") }
  })
}

fn main() {
  port = free_port()
  server = start_server(port, 2)
  build_firm(port)
  take_back_link(port)
  take_back_equivalence_and_citation(port)
  take_back_from_largest_group(port)
  stop_server(server)
}
