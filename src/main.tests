// Scenes about logging in, and about how a connection ends. A scene runs the real main on a
// simulated network, disk and clock. Those on other subjects are in scenes/.
import server/scenarios { send_sigterm, wait, write_bytes }
import ./scenes/helpers { receive, send, token_of, with_server }

with scenarios

test "nothing runs without a good token" {
  with_server(() => {
    (line, refusal) = each(
      ("LINK US1 P1", "login_first"),
      ("LOGIN ann", "bad_token"),
      ("LOGIN", "bad_arguments"),
      ("", "unknown_command"),
    )
    reply = write_bytes("stranger", "{line}\nLINK US1 P1\n", 1s)
    expect reply.bytes() == "ERR {refusal}\n"
    expect reply.is_closed()
  })
}

test "a clerk may stay silent, but a stranger may not" {
  with_server(() => {
    expect receive("stranger") == ""
    wait(2m)
    expect receive("stranger") == "BYE idle\n"
    expect send("ann", "LINK US1 P1") == "OK\n"
  })
}

test "a link needs two different filings, however they're spelled" {
  with_server(() => {
    expect send("ann", "LINK US1 P1") == "OK\n"
    expect send("ann", "link p1 us1\r") == "OK\n"
    expect send("ann", "LINK US16/123,456 us16123456") == "ERR self_link\n"
    expect send("ann", "LINK US1") == "ERR bad_arguments\n"
    expect send("ann", "LINK US1 P?") == "ERR bad_arguments\n"
  })
}

test "a line that isn't a command closes the connection, and the lines after it aren't run" {
  with_server(() => {
    reply = write_bytes("ann", "HELLO\nLINK US1 P1\n", 1s)
    expect reply.bytes() == "ERR unknown_command\n"
    expect reply.is_closed()
  })
}

test "a second login, an empty line or one that isn't UTF-8 is no command either" {
  with_server(() => {
    line: List<u8> = each(concat(["LOGIN {token_of("bob")}"]), [], concat(["CITE A ", [0xFF]]))
    reply = write_bytes("ann", concat([line, "\nCLOSE A\n"]), 1s)
    expect reply.bytes() == "ERR unknown_command\n"
    expect reply.is_closed()
    expect send("bob", "STATUS A") == "OK unassigned\n"
  })
}

test "a line may have 1,024 bytes, and no more" {
  with_server(() => {
    expect send("ann", "STATUS A".pad_end(1_024)) == "OK unassigned\n"
    reply = write_bytes("ann", "STATUS A".pad_end(1_025) + "\n", 1s)
    expect reply.bytes() == "BYE line_too_long\n"
    expect reply.is_closed()
  })
}

test "a client is told why its connection ends" {
  with_server(() => {
    expect send("bob", "X".repeat(2_000)) == "BYE line_too_long\n"
    expect send("ann", "LINK US1 P1") == "OK\n"
    send_sigterm()
    expect receive("ann") == "BYE shutting_down\n"
  })
}
