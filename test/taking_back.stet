// Makes a wrong import and takes it back, over and over, on a server with little memory.
import net
import ./clients { free_port, start_server, stop_server }
import ./loads { feed, long, other_work }

const bob = 0
const round_count = 4
const import_size = 18_000

fn wrong_declarations(first: Int) -> List<Text> {
  List.filled_by(import_size, i => "SAME {long("A{first + i}")} {long("B{first + i}")}")
}

fn import_and_take_back(port: net.Port, lines: [Text]) {
  feed(port, bob, lines)
  feed(port, bob, lines.map(line => "UN{line}"))
}

fn main() {
  port = free_port()
  server = start_server(port, 1, memory_limit: "32M")
  for _ in 0..round_count { import_and_take_back(port, other_work(0, import_size)) }
  for round in 1..=round_count {
    import_and_take_back(port, other_work(round * import_size, import_size))
    import_and_take_back(port, wrong_declarations(round * import_size))
  }

  stop_server(server)
}
