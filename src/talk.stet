// Handles one connection. A command gets its reply only once its change is safely on disk, and a
// notice is written only once it's marked there as sent, so that no crash can stop its clerk from
// acknowledging it.
import error
import net
import tasks
import server/auth_throttle
import server/config
import server/listener
import server/rules
import server/saved_state
import ./broker { Broker, database }
import ./cases { Clerk }
import ./commands
import ./mailboxes { Mailboxes, Notice, NoticeKey }
import ./memory
import ./protocol { Command, Outcome, max_line_size }
import ./refusal { Refusal }

// A write of new notices costs a sync. This is a full mailbox of ordinary ones, or 50 of the
// longest.
const bytes_per_write = 114_000

// In a burst of requests, new notices share a sync, or they'd double the time that it takes.
const requests_per_mark = 16

// What came of marking the next write's notices as sent, and how long to wait for a request before
// marking again.
table Marking | pause: Duration {
  done        | 0s
  put_off     | 2ms  // A burst is over once no request has come for this long.
  failed      | 2s
}

pub const options: listener.Options = listener.Options {
  files_per_connection: 0,
  memory_per_connection: 256 << 10,  // A write of the longest notices, and their copies.
  request_read_timeout: 30s,
  shutdown_timeout: 4s,
}

// `staff` lists the names in `tokens`. It's passed in so that all connections share one list.
pub fn handle_connection(
  edit connection: listener.Connection,
  tokens: config.Tokens,
  staff: [Clerk],
) {
  // Commands are run, and notices are sent, only for the clerk whose token was given.
  claim before commands.run(_, who, _, _) { has_given_token(who) }
  claim before Broker.mark_sent(_, who, _) { has_given_token(who) }
  claim before send_notices(_, who, _, _) { has_given_token(who) }
  claim never uses protocol.notice_line except [send_notices]

  // A handover is checked against that list, and no other.
  claim before commands.run(_, _, _, names) { names == staff }

  connection.mark_idle()  // A shutdown doesn't wait for a connection that is between requests.
  line = connection.read_line(max_line_size)
  clerk = log_in(connection.socket, line, tokens, staff) catch reason {
    return connection.send("ERR {reason.name}\n")
  }

  connection.send("OK {clerk}\n")
  connection.read_timeout = 30s
  connection.idle_timeout = forever  // A clerk may only listen. TCP keepalive drops a dead one.
  serve_clerk(edit connection, clerk, staff)
}

spec fn has_given_token(clerk: Clerk) -> Bool {
  any auth_throttle.verify_token_text(_, _, _) returned :valid(name) { name == clerk }
}

fn log_in(socket: net.Conn, line: [u8], tokens: config.Tokens, staff: [Clerk]) -> Clerk {
  claim if succeeds { has_given_token(result) }
  claim before commands.run(_, who, _, _) { has_given_token(who) }

  login = protocol.parse_login(line)
  clerk = match auth_throttle.verify_token_text(socket, login.token, tokens) {
    :valid(name) => name
    :invalid => fail Refusal.bad_token
    :try_later => fail Refusal.try_again
  }

  if login.last_seen is some(number) { _ = acknowledge(clerk, number, staff) }
  clerk
}

fn serve_clerk(edit connection: listener.Connection, clerk: Clerk, staff: [Clerk]) {
  var place = 0  // The number of the last notice that was written to this connection.
  var burst_size = 0
  loop {
    size = write_size()
    var marking = Marking.put_off
    if burst_size % requests_per_mark == 0 { marking = mark_next_write(clerk, place, size) }
    place = send_notices(edit connection, clerk, place, size)
    next = read_line_or_news(edit connection, clerk, place, marking.pause) catch :closed {
      // The client has no more to send, but may still be reading.
      send_remaining_notices(edit connection, clerk, place)
      fail listener.EndReason.closed
    }

    burst_size = if next is none { 0 } else { burst_size + 1 }
    line = next else continue
    reply = respond(clerk, line, staff) catch reason {
      // The client may be speaking another protocol, so its later lines mustn't run as commands.
      if reason is :unknown_command { return connection.send("ERR {reason.name}\n") }
      "ERR {reason.name}"
    }

    connection.send("{reply}\n")
  }
}

// Writes shrink as memory runs short, down to one notice, or they'd get the connection stopped.
fn write_size() -> Int { min(memory.bytes_to_write(), bytes_per_write) }

fn next_write(clerk: Clerk, place: Int, size: Int) -> List<(NoticeKey, Notice)> {
  state = database.state()
  state.mailboxes.after(clerk, place, state.mailboxes.count_to_fill(clerk, place, size))
}

// Marks as sent just the notices of the next write, which has to follow at once.
fn mark_next_write(clerk: Clerk, place: Int, size: Int) -> Marking {
  ((_, end), _) = next_write(clerk, place, size).last() else return :done
  if end <= database.state().mailboxes.last_sent(clerk) { return :done }

  memory.wait_until_repaid()
  database.change(rules.no_caller(), (state, tx) => {
    tx.allow_when_full()  // Sending is how a backlog's memory gets freed.
    state.mark_sent(clerk, end)
  }) catch e {
    if not tasks.is_canceled() { Log.line("can't mark notices as sent to {clerk}: {e}") }
    return :failed
  }

  :done
}

// Sends the next notices that are marked, and returns the new place. They're read just before
// they're written, with no wait between, so that none has been withdrawn.
fn send_notices(edit connection: listener.Connection, clerk: Clerk, place: Int, size: Int) -> Int {
  claim before Mailboxes.after(_, who, number, _) { who == clerk and number == place }
  claim before protocol.notice_line(number, _) {
    any Mailboxes.last_sent(_, who) returned mark { who == clerk and number <= mark }
  }

  last_sent = database.state().mailboxes.last_sent(clerk)
  var lines = "", last = place
  for ((_, number), notice) in next_write(clerk, place, size) {
    if number > last_sent { break }
    lines.add("{protocol.notice_line(number, notice)}\n")
    last = number
  }

  connection.send(lines)
  connection.flush()  // Otherwise they'd wait behind the saves of any commands that have arrived.
  last
}

fn send_remaining_notices(edit connection: listener.Connection, clerk: Clerk, place: Int) {
  var last = place
  while has_notices_after(database.state(), clerk, last) {
    size = write_size()
    marking = mark_next_write(clerk, last, size)
    last = send_notices(edit connection, clerk, last, size)
    if marking is :failed {
      // The client may be long gone by the time the store works, so don't wait for that.
      connection.send("BYE try_again\n")
      connection.flush()
      break
    }
  }

  connection.mark_idle()
}

fn has_notices_after(state: Broker, clerk: Clerk, number: Int) -> Bool {
  not state.mailboxes.after(clerk, number, 1).is_empty()
}

// Returns none if there may be a notice to send. A pause holds back the news, but not a line.
fn read_line_or_news(
  edit connection: listener.Connection,
  clerk: Clerk,
  place: Int,
  pause: Duration,
) -> List<u8>? {
  news = database.watch(state => has_notices_after(state, clerk, place)) catch _ {
    fail listener.EndReason.aborted
  }

  connection.mark_idle()
  if pause > 0s and not connection.buffered().has('\n') {
    _ = connection.wait_for_more_input_or(news.key, pause, () => false)
  }

  connection.read_line_or(max_line_size, news.key, () => news.is_due())
}

fn respond(clerk: Clerk, line: [u8], staff: [Clerk]) -> Text {
  // A command only gets "OK" once it's saved.
  claim if succeeds {
    after protocol.parse(_) returned :command(command) { save(clerk, command, _) returned _ }
  }

  match protocol.parse(line) {
    :query(query) => "OK {commands.answer(database.state(), query)}"
    :command(:acknowledge(number)) => protocol.reply_line(acknowledge(clerk, number, staff))
    :command(command) => protocol.reply_line(save(clerk, command, staff))
  }
}

// Acknowledging is how memory gets freed, so if that's short, it's done in steps that fit.
fn acknowledge(clerk: Clerk, number: Int, staff: [Clerk]) -> Outcome fails Refusal {
  claim before commands.run(_, who, _, names) { who == clerk and names == staff }

  // This can't be left to the change, which also sees marks that aren't on disk yet, though their
  // notices can't have been written.
  database.state().mailboxes.check_acknowledgment(clerk, number)

  loop {
    count = memory.notices_to_acknowledge()
    step = database.state().mailboxes.number_of_first(clerk, count) else break
    if step >= number { break }
    _ = save(clerk, :acknowledge(step), staff)
  }

  save(clerk, :acknowledge(number), staff)
}

fn save(clerk: Clerk, command: Command, staff: [Clerk]) -> Outcome fails Refusal {
  claim if succeeds { saved_state.Database.change returned _ }
  claim if succeeds { commands.run(_, clerk, command, _) returned _ }

  tasks.isolated(() => {
    memory.wait_until_repaid()
    database.change(rules.no_caller(), (state, tx) => {
      // The memory may be full of the very notices that a correction withdraws.
      if command is :correct(_) { tx.allow_when_full() }
      commands.run(edit state, clerk, command, staff)
    })
  }) catch e {
    match e {
      Refusal(reason) => fail reason
      error.Error(_) | tasks.StopReport(_) => Log.line("can't save a change: {e}")
    }

    fail Refusal.try_again
  }
}

// The listener calls this whenever a connection ends, unless handle_connection returned normally.
pub fn send_goodbye(socket: net.Conn, reason: listener.EndReason) {
  match reason {
    :full => _ = Net.write(socket, "BYE full\n")
    :idle => _ = Net.write(socket, "BYE idle\n")
    :too_long => _ = Net.write(socket, "BYE line_too_long\n")
    :draining => _ = Net.write(socket, "BYE shutting_down\n")
    :stopped(_) | :closed | :aborted => {}
  }
}
