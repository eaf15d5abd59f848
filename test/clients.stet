// Helpers for the scripts, which start the built server and talk to it over real sockets.
import exec
import net
import settings
import tasks
import server/listener

const notices_per_acknowledgment = 200

pub unique type Client { socket: net.Conn, pub connection: listener.Connection }

pub data Notice { line: Str, case: Str, document: Str }

fn token(clerk: Int) -> Text { "secret-token-number-{clerk}" }

// A script starts in an empty folder, with a free port in PORT and the program's path in PROGRAM.
pub fn free_port() -> net.Port { settings.port("PORT") else panic("PORT isn't set") }

pub fn program() -> Setting { Env.get("PROGRAM") else panic("PROGRAM isn't set") }

// The clerks are numbered from 0.
pub fn tokens_for(clerk_count: Size) -> exec.Variable {
  value = List.filled_by(clerk_count, clerk => "clerk{clerk}:{token(clerk)}").join(",")
  exec.Variable { name: "TOKENS", value }
}

pub fn start_server(port: net.Port, clerk_count: Size, memory_limit: Str? = none) -> exec.Child {
  command = exec.any_program(program(), ["--listen", "127.0.0.1:{port}"])
  var variables: List<exec.Variable> = [tokens_for(clerk_count)]
  if memory_limit is some(value) {
    variables.push(exec.Variable { name: "STET_MEMORY", value })
    variables.push(exec.Variable { name: "DATA", value: "data-{value}" })
  }

  how = exec.Start { output: :pipe, error: :inherit, env: variables }
  :started(server) = exec.start(command, how) else panic("the server didn't start")
  if Exec.stream(server, :output)?.next() is none { panic("the server didn't start") }
  server
}

pub fn stop_server(take server: exec.Child) {
  if exec.stop(server, :term, 10s) is not :exited(0) { panic("the server didn't stop cleanly") }
}

fn connect(port: net.Port) -> Client {
  socket = net.connect("127.0.0.1", port)
  connection = listener.wrap_outgoing(socket.id(), 5m)
  Client { socket, connection }
}

pub fn log_in(port: net.Port, clerk: Int) -> Client {
  var client = connect(port)
  client.ask("LOGIN {token(clerk)}", "OK clerk{clerk}")
  client
}

// Sends a login and the text, closes the sending side as `nc -N` does, and returns the lines that
// come after the login's reply.
pub fn pipe_through(port: net.Port, clerk: Int, text: Str) -> List<Text> {
  var client = connect(port), lines = List<Text>()
  client.connection.send("LOGIN {token(clerk)}\n{text}")
  client.connection.flush()
  Net.shutdown(client.socket.id())
  if client.read_line() != "OK clerk{clerk}" { panic("the login failed") }
  loop {
    lines.push(client.read_line() catch :closed { return lines })
  }
}

pub fn Client.read_line(edit self) -> Text { @connection.read_line(4_096).utf8_lossy() }

pub fn Client.ask(edit self, line: Str, reply: Str = "OK") {
  @connection.send("{line}\n")
  answer = @read_line()
  if answer != reply { panic("expected {reply}, but got {answer}") }
}

// Returns false if the reply is `ERR try_again`. Any notices before it are left waiting.
pub fn Client.try_to_ask(edit self, line: Str) -> Bool {
  @connection.send("{line}\n")
  var reply = @read_line()
  while reply.starts_with("NOTICE") { reply = @read_line() }
  if reply is not "OK" | "ERR try_again" { panic("{line} got {reply}") }
  reply == "OK"
}

// Reads this many notices, passes each to `check`, and acknowledges them.
pub fn Client.read_notices(edit self, count: Int, check: fn(Notice)) {
  var read_count = 0, replies_due = 0
  while read_count < count or replies_due > 0 {
    line = tasks.limit_waits(1m, () => @read_line()) catch _ {
      panic("only {read_count} of {count} notices came")
    }

    if line == "OK" {
      replies_due -= 1
      continue
    }

    ["NOTICE", number, case, document, ..] = line.words().list() else panic("unexpected: {line}")
    if read_count == count { panic("a notice that wasn't owed: {line}") }
    check(Notice { line, case, document })
    read_count += 1
    if read_count % notices_per_acknowledgment == 0 or read_count == count {
      @connection.send("ACK {number}\n")
      replies_due += 1
    }
  }
}

// Returns the notices without their numbers.
pub fn Client.take_notices(edit self, count: Int) -> List<Text> {
  var notices = List<Text>()
  @read_notices(count, notice => notices.push(notice.line.words().list()[2..].join(" ")))
  notices
}

// Reads notices until each of the cases has had each of the documents once.
pub fn Client.expect_each_once(edit self, cases: [Text], documents: [Text], check: fn(Notice)) {
  var owed = Set<(Text, Text)>()
  for case in cases {
    for document in documents { owed.add((case, document)) }
  }

  @read_notices(owed.size, notice => {
    if not owed.swap_remove((notice.case, notice.document)) {
      panic("a notice that wasn't owed: {notice.line}")
    }

    check(notice)
  })
}
