// Handles one connection. A command gets its reply only once its change is safely on disk.
import error
import net
import server/auth_throttle
import server/config
import server/listener
import server/rules
import ./broker { database }
import ./cases { Clerk }
import ./commands
import ./protocol { max_line_size }
import ./refusal { Refusal }

pub const options: listener.Options = listener.Options {
  files_per_connection: 0,
  request_read_timeout: 30s,
  shutdown_timeout: 4s,
}

pub fn handle_connection(edit connection: listener.Connection, tokens: config.Tokens) {
  connection.mark_idle()  // A shutdown doesn't wait for a connection that is between requests.
  line = connection.read_line(max_line_size)
  clerk = log_in(connection.socket, line, tokens) catch reason {
    return connection.send("ERR {reason.name}\n")
  }

  connection.send("OK {clerk}\n")
  connection.read_timeout = 30s
  connection.idle_timeout = forever  // A clerk may only listen. TCP keepalive drops a dead one.
  serve_clerk(edit connection, clerk)
}

fn log_in(socket: net.Conn, line: [u8], tokens: config.Tokens) -> Clerk {
  login = protocol.parse_login(line)
  match auth_throttle.verify_token_text(socket, login.token, tokens) {
    :valid(clerk) => clerk
    :invalid => fail Refusal.bad_token
    :try_later => fail Refusal.try_again
  }
}

fn serve_clerk(edit connection: listener.Connection, clerk: Clerk) {
  loop {
    connection.mark_idle()
    line = connection.read_line(max_line_size)
    reply = respond(clerk, line) catch e {
      match e {
        // The client may be speaking another protocol, so its later lines mustn't run as commands.
        Refusal(:unknown_command) => return connection.send("ERR unknown_command\n")
        Refusal(reason) => "ERR {reason.name}"
        error.Error(failure) => {
          Log.line("can't save a change: {failure}")
          "ERR try_again"
        }
      }
    }

    connection.send("{reply}\n")
  }
}

fn respond(clerk: Clerk, line: [u8]) -> Text {
  match protocol.parse(line) {
    :query(query) => "OK {commands.answer(database.state(), query)}"
    :command(command) => {
      database.change(rules.no_caller(), (state, _) => commands.run(edit state, clerk, command))
      "OK"
    }
  }
}

// The listener calls this whenever a connection ends, unless handle_connection returned normally.
pub fn send_goodbye(socket: net.Conn, reason: listener.EndReason) {
  match reason {
    :full => _ = Net.write(socket, "BYE full\n")
    :idle => _ = Net.write(socket, "BYE idle\n")
    :too_long => _ = Net.write(socket, "BYE line_too_long\n")
    :draining => _ = Net.write(socket, "BYE shutting_down\n")
    :stopped(_) | :closed | :aborted => {}
  }
}
