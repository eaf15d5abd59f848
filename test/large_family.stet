// Subscribes in the largest families, on a server with little memory.
import exec
import net
import settings
import ./clients { feed, log_in, other_work, start_server }

const ann = 0
const bob = 1
const cy = 2
const tree_size = 9_900

// Each filing of a binary tree has the same citation, and US17000000 is linked to its last leaf.
fn build_tree(port: net.Port) {
  feed(port, bob, List.filled_by(tree_size, i => "CITE US{16_000_000 + i} US7000000B2"))

  // A link visits its whole family, so it's quickest to begin with the leaves.
  var client = log_in(port, bob)
  for i in reverse 1..tree_size {
    client.ask("LINK US{16_000_000 + i} US{16_000_000 + (i - 1) / 2}")
  }

  client.ask("LINK US17000000 US16009899")
}

fn time_to_catch_up(port: net.Port, case: Str) -> Duration {
  var client = log_in(port, cy)
  began = Clock.monotonic()
  client.ask("SUBSCRIBE {case} 1")
  _ = client.take_notices(20_000)
  Clock.monotonic() - began
}

fn check_that_others_dont_wait(port: net.Port) {
  feed(port, bob, List.filled_by(20_000, i => "CITE Q E{i}") + ["LINK P1 Q", "LINK P2 Q"])
  alone = time_to_catch_up(port, "P1")
  log_in(port, ann).ask("SUBSCRIBE US17000000 32")
  beside_ann = time_to_catch_up(port, "P2")
  Log.line("Cy's notices took {alone} alone, and {beside_ann} beside Ann's")
  if beside_ann > alone + 8s { panic("Cy waited for Ann") }
}

fn main() {
  port = settings.port("PORT") else panic("PORT isn't set")
  server = start_server(port, 3, memory_limit: "64M")
  build_tree(port)
  feed(port, bob, other_work(0, 200_000))
  check_that_others_dont_wait(port)
  if exec.stop(server, :term, 10s) is not :exited(0) { panic("the server didn't stop cleanly") }
}
