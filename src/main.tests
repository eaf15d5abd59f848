// These tests run the real main on a simulated network, disk and clock.
import tasks
import server/scenarios { send_sigterm, wait, write_bytes }

with scenarios

fn token_of(clerk: Str) -> Text { "{clerk}-0123456789abcdef" }

// Starts the server, and logs Ann and Bob in on connections of their names.
fn with_server(scenario: fn()) {
  tokens = "TOKENS=ann:{token_of("ann")},bob:{token_of("bob")}"
  scenarios.run(main, settings: ["--listen", "127.0.0.1:8090", tokens], () => {
    for clerk in ["ann", "bob"] { expect log_in(clerk, clerk) == "OK {clerk}\n" }
    scenario()
  })
}

fn log_in(connection: Str, clerk: Str) -> Text { send(connection, "LOGIN {token_of(clerk)}") }

// Sends a line on the named connection, which stays open, and returns what arrives.
fn send(connection: Str, line: Str) -> Text {
  write_bytes(connection, "{line}\n", 5s).bytes().utf8_lossy()
}

fn receive(connection: Str) -> Text { write_bytes(connection, "", 1s).bytes().utf8_lossy() }

test "nothing runs without a good token" {
  with_server(() => {
    (line, refusal) = each(
      ("LINK US1 P1", "login_first"),
      ("LOGIN ann", "bad_token"),
      ("LOGIN", "bad_arguments"),
      ("", "unknown_command"),
    )
    reply = write_bytes("stranger", "{line}\nLINK US1 P1\n", 1s)
    expect reply.bytes() == "ERR {refusal}\n"
    expect reply.is_closed()
  })
}

test "a clerk may stay silent, but a stranger may not" {
  with_server(() => {
    expect receive("stranger") == ""
    wait(2m)
    expect receive("stranger") == "BYE idle\n"
    expect send("ann", "LINK US1 P1") == "OK\n"
  })
}

test "a link needs two different filings, however they're spelled" {
  with_server(() => {
    expect send("ann", "LINK US1 P1") == "OK\n"
    expect send("ann", "link p1 us1\r") == "OK\n"
    expect send("ann", "LINK US16/123,456 us16123456") == "ERR self_link\n"
    expect send("ann", "LINK US1") == "ERR bad_arguments\n"
    expect send("ann", "LINK US1 P?") == "ERR bad_arguments\n"
  })
}

test "a line that isn't a command closes the connection, and the lines after it aren't run" {
  with_server(() => {
    reply = write_bytes("ann", "HELLO\nLINK US1 P1\n", 1s)
    expect reply.bytes() == "ERR unknown_command\n"
    expect reply.is_closed()
  })
}

test "a client is told why its connection ends" {
  with_server(() => {
    expect send("bob", "X".repeat(2_000)) == "BYE line_too_long\n"
    expect send("ann", "LINK US1 P1") == "OK\n"
    send_sigterm()
    expect receive("ann") == "BYE shutting_down\n"
  })
}

test "when two clerks subscribe to a case at once, only one gets it" {
  with_server(() => {
    replies = simulate(only: [], () => {
      tasks.map(["ann", "bob"], clerk => send(clerk, "SUBSCRIBE US1 2"))
    })

    expect replies.sorted() == ["ERR not_your_case\n", "OK\n"]

    winner = if replies[0] == "OK\n" { "ann" } else { "bob" }
    expect send("bob", "STATUS US1") == "OK subscribed 2 {winner}\n"
  })
}
