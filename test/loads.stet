// Helpers for the scripts, which give the server the longest numbers and chains, or fill its
// memory.
import net
import tasks
import ./clients { log_in }

const feeder_count = 48

// ## Long numbers and chains

// The name as a number of the greatest length.
pub fn long(name: Str) -> Text { name.pad_end(64, '.') }

// A spine is a row of filings, each linked to the next.
pub fn spine(index: Int) -> Text { long("SPINE-{index}") }

pub fn link_spine(port: net.Port, clerk: Int, first: Int, last: Int) {
  var client = log_in(port, clerk)
  for index in first..last { client.ask("LINK {spine(index)} {spine(index + 1)}") }
}

// The part of a notice's chain that runs along the spine, in either direction.
pub fn spine_route(from: Int, to: Int) -> Text {
  List.filled_by((to - from).abs() + 1, step => spine(from + step * (to - from).sign())).join(" ")
}

// ## Filling the memory

// Sends the lines on many connections, which share their syncs. Returns how many got
// `ERR try_again`.
pub fn try_to_feed(port: net.Port, clerk: Int, lines: [Text]) -> Int {
  refusals = tasks.map_index(min(feeder_count, lines.size), first => {
    var client = log_in(port, clerk), count = 0
    for at in first..lines.size by feeder_count {
      if not client.try_to_ask(lines[at]) { count += 1 }
    }

    count
  })

  refusals.sum()
}

pub fn feed(port: net.Port, clerk: Int, lines: [Text]) {
  if try_to_feed(port, clerk, lines) > 0 { panic("a request got ERR try_again") }
}

// Citations that concern no case, and stand for the rest of a firm's work. Each takes about 500
// bytes, since long numbers fill the memory with the fewest syncs.
pub fn other_work(first: Int, count: Size) -> List<Text> {
  List.filled_by(count, i => "CITE {long("F{(first + i) / 20}")} {long("D{first + i}")}")
}

// Runs `round` again and again, with more of that work after each, until it returns false or some
// of the work is refused. `work_done` is how many citations of it the server has already.
pub fn repeat_as_memory_fills<E>(
  port: net.Port,
  clerk: Int,
  work_done: Int,
  work_per_round: Size,
  round: fn(Int) -> Bool fails E,
) {
  var count = 0
  while round(count) {
    work = other_work(work_done + count * work_per_round, work_per_round)
    if try_to_feed(port, clerk, work) > 0 { break }
    count += 1
  }

  if count == 0 { panic("the memory was full too soon") }
}
