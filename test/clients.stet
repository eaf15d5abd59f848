// Helpers for the scripts, which start the built server and talk to it over real sockets.
import exec
import net
import server/listener

pub unique type Client { socket: net.Conn, pub connection: listener.Connection }

fn token(clerk: Int) -> Text { "secret-token-number-{clerk}" }

// The name as a number of the greatest length.
pub fn long(name: Str) -> Text { name.pad_end(64, '.') }

// Its clerks are numbered from 0.
pub fn start_server(port: net.Port, clerk_count: Size, memory_limit: Str? = none) -> exec.Child {
  program = Env.get("PROGRAM") else panic("PROGRAM isn't set")
  tokens = List.filled_by(clerk_count, clerk => "clerk{clerk}:{token(clerk)}").join(",")
  command = exec.any_program(program, ["--listen", "127.0.0.1:{port}"])
  var variables: List<exec.Variable> = [exec.Variable { name: "TOKENS", value: tokens }]
  if memory_limit is some(value) { variables.push(exec.Variable { name: "STET_MEMORY", value }) }
  how = exec.Start { output: :pipe, error: :inherit, env: variables }
  :started(server) = exec.start(command, how) else panic("the server didn't start")
  if Exec.stream(server, :output)?.next() is none { panic("the server didn't start") }
  server
}

fn connect(port: net.Port) -> Client {
  socket = net.connect("127.0.0.1", port)
  connection = listener.wrap_outgoing(socket.id(), 5m)
  Client { socket, connection }
}

pub fn log_in(port: net.Port, clerk: Int) -> Client {
  var client = connect(port)
  client.ask("LOGIN {token(clerk)}", "OK clerk{clerk}")
  client
}

// Sends a login and the text, closes the sending side as `nc -N` does, and returns the lines that
// come after the login's reply.
pub fn pipe_through(port: net.Port, clerk: Int, text: Str) -> List<Text> {
  var client = connect(port), lines = List<Text>()
  client.connection.send("LOGIN {token(clerk)}\n{text}")
  client.connection.flush()
  Net.shutdown(client.socket.id())
  if client.read_line() != "OK clerk{clerk}" { panic("the login failed") }
  loop {
    lines.push(client.read_line() catch :closed { return lines })
  }
}

pub fn Client.read_line(edit self) -> Text { @connection.read_line(4_096).utf8_lossy() }

pub fn Client.ask(edit self, line: Str, reply: Str = "OK") {
  @connection.send("{line}\n")
  answer = @read_line()
  if answer != reply { panic("expected {reply}, but got {answer}") }
}
