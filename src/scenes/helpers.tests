// Helpers for the scenes, which run the real main on a simulated network, disk and clock.
import server/scenarios {
  close, kill, main_host, power_loss, send_sigterm, set_disk_fault, start, write_bytes,
  write_bytes_until,
}
import ../main

// ## Starting

pub fn token_of(clerk: Str) -> Text { "{clerk}-0123456789abcdef" }

// Starts the server, and logs Ann and Bob in on connections of their names. Cy is away.
pub fn with_server(scenario: fn()) {
  tokens = "TOKENS=ann:{token_of("ann")},bob:{token_of("bob")},cy:{token_of("cy")}"
  scenarios.run(main.main, settings: ["--listen", "127.0.0.1:8090", tokens], () => {
    for clerk in ["ann", "bob"] { join(clerk, clerk) }
    scenario()
  })
}

// Ann's case A hears of what's cited against B.
pub fn with_subscription(scenario: fn()) {
  with_server(() => {
    run("ann", "LINK A B; SUBSCRIBE A 1")
    scenario()
  })
}

// ## Talking

// Sends a line on the named connection, which stays open, and returns what arrives.
pub fn send(connection: Str, line: Str) -> Text {
  write_bytes(connection, "{line}\n", 5s).bytes().utf8_lossy()
}

// Sends commands that have to succeed, and bring this connection no notice.
pub fn run(connection: Str, lines: Str) {
  for line in lines.split(';') { expect send(connection, line) == "OK\n" }
}

pub fn receive(connection: Str) -> Text { write_bytes(connection, "", 1s).bytes().utf8_lossy() }

// Unlike `send`, these two don't wait for the server to go quiet.
pub fn first_reply(connection: Str, line: Str) -> Text {
  reply = write_bytes_until(connection, "{line}\n", 5s, heard => heard.bytes().has('\n'))
  reply.bytes().utf8_lossy()
}

pub fn send_briefly(connection: Str, text: Str) -> Text {
  write_bytes_until(connection, text, 1ms, _ => false).bytes().utf8_lossy()
}

pub fn log_in(connection: Str, clerk: Str) -> Text { send(connection, "LOGIN {token_of(clerk)}") }

// Logs in a clerk who has no notice waiting.
pub fn join(connection: Str, clerk: Str) { expect log_in(connection, clerk) == "OK {clerk}\n" }

// Ann logs in with the last number that she says she saw.
pub fn resume(connection: Str, number: Int) -> Text {
  reply = write_bytes(connection, "LOGIN {token_of("ann")} {number}\n", 5s)
  expect reply.is_closed() == reply.bytes().starts_with("ERR")
  if reply.is_closed() { close(connection) }
  reply.bytes().utf8_lossy()
}

// Bob cites these documents against B.
pub fn cite(first: Int, last: Int) {
  citations = List.filled_by(last - first + 1, i => "CITE B D{first + i}")
  expect send("bob", citations.join("\n")) == "OK\n".repeat(citations.size)
}

// Ann's notices, where each has the number of its document.
pub fn notices(first: Int, last: Int) -> Text {
  List.filled_by(last - first + 1, i => "NOTICE {first + i} A D{first + i} VIA A B\n").join("")
}

// ## Stopping and starting again

pub type Stop = kill | power_loss | sigterm

// The test is run once for each.
pub fn any_crash() -> Stop { each(Stop.kill, Stop.power_loss) }

pub fn stop_by(stop: Stop) {
  match stop {
    :kill => kill()
    :power_loss => power_loss()
    :sigterm => send_sigterm()
  }
}

// Stops the server, starts it on a disk that works, and logs the clerk in on a new connection.
// Returns the notices that come at once.
pub fn come_back_after(stop: Stop, clerk: Str, connection: Str = "back") -> Text {
  stop_by(stop)
  set_disk_fault(:ok)
  start([])
  heard = log_in(connection, clerk)
  heard.strip_prefix("OK {clerk}\n") else panic("the login got {heard}")
}

// Stops the server, and replaces its data.
pub fn put_back(files: [(Str, [u8])]) {
  send_sigterm()
  main_host().edit_disk(disk => {
    disk.files.clear()
    for (name, bytes) in files { disk.files["data/{name}"] = bytes }
  })
}
