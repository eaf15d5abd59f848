// Subscribes in the largest families, on a server with little memory, and again as that fills up.
import net
import ./clients { free_port, log_in, start_server, stop_server }
import ./loads {
  feed, link_spine, long, other_work, repeat_as_memory_fills, spine, spine_route, try_to_feed,
}

const ann = 0
const bob = 1
const cy = 2
const tree_size = 9_900
const spine_length = 30  // With a hub and a relative after it, that's the longest reach.
const hub_count = 98     // Each has this many relatives too.
const round_count = 40
const first_work = 44_000
const work_per_round = 1_000

fn tree_case(round: Int) -> Text { "US{17_000_000 + round}" }

fn spine_case(round: Int) -> Text { long("CASE-{round}") }

// Each filing of a binary tree has the same citation, and the cases are linked to its last leaf.
fn build_tree(port: net.Port) {
  feed(port, bob, List.filled_by(tree_size, i => "CITE US{16_000_000 + i} US7000000B2"))

  // A link visits its whole family, so it's quickest to begin with the leaves.
  var client = log_in(port, bob)
  for i in reverse 1..tree_size {
    client.ask("LINK US{16_000_000 + i} US{16_000_000 + (i - 1) / 2}")
  }

  for round in 0..=round_count { client.ask("LINK {tree_case(round)} US16009899") }
}

// The numbers are the longest, and the relatives are all as far from the cases as they can be.
fn build_spine(port: net.Port) {
  relatives = List.filled_by(hub_count * hub_count, i => long("RELATIVE-{i}"))
  hubs = List.filled_by(hub_count, i => long("HUB-{i}"))
  feed(port, bob, relatives.map(relative => "CITE {relative} {long("D")}"))
  feed(port, bob, List.filled_by(relatives.size, i => "LINK {relatives[i]} {hubs[i % hub_count]}"))
  feed(port, bob, List.filled_by(round_count, round => "LINK {spine_case(round)} {spine(1)}"))
  link_spine(port, bob, 1, spine_length)
  feed(port, bob, hubs.map(hub => "LINK {hub} {spine(spine_length)}"))
}

// Ann takes a case in each family, and then one in a family of two, which has to wait its turn.
// Bob goes on citing meanwhile. Returns false if a request was refused.
fn catch_up(port: net.Port, round: Int) -> Bool {
  lines = [
    "SUBSCRIBE {spine_case(round)} 32",
    "SUBSCRIBE {tree_case(round)} 32",
    "LINK WO{round} WO",
    "SUBSCRIBE WO{round} 1",
    "CITE WO D1",
  ]
  for line in lines {
    if try_to_feed(port, ann, [line]) > 0 { return false }
  }

  if try_to_feed(port, bob, List.filled_by(500, i => "CITE X{round} D{i}")) > 0 { return false }

  route = spine_route(1, spine_length)
  began = Clock.monotonic()
  notices = log_in(port, ann).take_notices(3)
  Log.line("round {round} took {Clock.monotonic() - began}")
  if not notices[0].starts_with("{spine_case(round)} {long("D")} VIA {spine_case(round)} {route} ")
      or notices[1] != "{tree_case(round)} US7000000B2 VIA {tree_case(round)} US16009899"
      or notices[2] != "WO{round} D1 VIA WO{round} WO" {
    panic("wrong notices: {notices}")
  }

  true
}

fn time_to_catch_up(port: net.Port, case: Str) -> Duration {
  var client = log_in(port, cy)
  began = Clock.monotonic()
  client.ask("SUBSCRIBE {case} 1")
  _ = client.take_notices(20_000)
  Clock.monotonic() - began
}

fn check_that_others_dont_wait(port: net.Port) {
  feed(port, bob, List.filled_by(20_000, i => "CITE Q E{i}") + ["LINK P1 Q", "LINK P2 Q"])
  alone = time_to_catch_up(port, "P1")
  log_in(port, ann).ask("SUBSCRIBE {tree_case(round_count)} 32")
  beside_ann = time_to_catch_up(port, "P2")
  Log.line("Cy's notices took {alone} alone, and {beside_ann} beside Ann's")
  if beside_ann > alone + 8s { panic("Cy waited for Ann") }
  _ = log_in(port, ann).take_notices(1)
}

fn main() {
  port = free_port()
  server = start_server(port, 3, memory_limit: "64M")
  build_tree(port)
  build_spine(port)
  feed(port, bob, other_work(0, first_work))
  check_that_others_dont_wait(port)
  repeat_as_memory_fills(port, bob, first_work, work_per_round, round => catch_up(port, round))
  if try_to_feed(port, bob, other_work(1_000_000, 3_500)) == 0 {
    panic("a request was refused, though there was room for thousands more")
  }

  stop_server(server)
}
