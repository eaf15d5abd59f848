// Scenes about marking notices as sent, which decides what a clerk can acknowledge.
import net
import random
import tasks
import server/listener
import server/scenarios {
  close, main_host, power_loss, send_sigterm, set_disk_fault, start, wait, write_bytes,
  write_bytes_until,
}
import ./helpers {
  Stop, any_crash, cite, join, log_in, notices, receive, resume, run, send, stop_by, token_of,
  with_server, with_subscription,
}

with scenarios

// ## Acknowledging only what was sent

test "after a restore, an old number doesn't acknowledge the new notices" {
  with_subscription(() => {
    cite(1, 1)
    expect receive("ann") == notices(1, 1)
    run("ann", "ACK 1")
    send_sigterm()
    backup = main_host().edit_disk(disk => copy disk.files)
    start([])
    for clerk in ["ann", "bob"] {
      close(clerk)
      join(clerk, clerk)
    }

    cite(2, 3)
    expect receive("ann") == notices(2, 3)

    send_sigterm()
    main_host().edit_disk(disk => { disk.files = backup })
    start([])
    close("bob")
    join("bob", "bob")
    cite(4, 6)
    for _ in 0..2 { expect resume("back", 3) == "ERR not_sent\n" }
    expect log_in("back", "ann")
      == "OK ann\nNOTICE 2 A D4 VIA A B\nNOTICE 3 A D5 VIA A B\nNOTICE 4 A D6 VIA A B\n"
    run("back", "ACK 4")
  })
}

test "a mistyped number acknowledges nothing" {
  with_subscription(() => {
    cite(1, 12)
    expect receive("ann") == notices(1, 12)
    close("ann")
    cite(13, 30)
    for number in [13, 21, 30] { expect resume("back", number) == "ERR not_sent\n" }
    expect resume("back", 31) == "ERR no_such_notice\n"
    if each(true, false) {
      expect log_in("back", "ann") == "OK ann\n" + notices(1, 30)
    } else {
      expect resume("back", 12) == "OK ann\n" + notices(13, 30)
    }
  })
}

test "a notice that I got can be acknowledged after a crash" {
  with_subscription(() => {
    cite(1, 2)
    expect receive("ann") == notices(1, 2)
    stop_by(any_crash())
    start([])
    expect resume("back", 2) == "OK ann\n"
  })
}

test "a notice that was withdrawn unsent causes no refusal" {
  with_subscription(() => {
    close("ann")
    cite(1, 2)
    run("bob", "CITE A D1")
    expect resume("back", 2) == "ERR not_sent\n"
    expect resume("back", 1) == "OK ann\n" + notices(2, 2)
  })
}

test "what another clerk was sent doesn't count as sent to me" {
  with_subscription(() => {
    close("ann")
    run("bob", "LINK C B; SUBSCRIBE C 1")
    expect send("bob", "CITE B D1") == "OK\nNOTICE 1 C D1 VIA C B\n"
    expect resume("back", 1) == "ERR not_sent\n"
    run("bob", "ACK 1")
  })
}

test "whatever fails as a notice is sent, I can acknowledge it if I got it" {
  set_time_limit(120s)
  with_subscription(() => {
    close("ann")
    cite(1, 2)
    heard = simulate(() => log_in("ann", "ann"))

    power_loss()
    start([])
    count = heard.count("NOTICE")
    expect resume("back", count) == "OK ann\n" + notices(count + 1, 2)
  })
}

test "while the disk fails, only the notices that were never sent have to wait" {
  with_subscription(() => {
    cite(1, 1)
    close("ann")
    cite(2, 2)
    set_disk_fault(:full)
    expect log_in("back", "ann") == "OK ann\n" + notices(1, 1)
    expect write_bytes("back", "STATUS B\nSTATUS B\nSTAT", 500ms).bytes()
      == "OK unassigned\n".repeat(2)
    wait(5s)
    expect send("back", "US B") == "OK unassigned\n"

    set_disk_fault(:ok)
    wait(5s)
    expect receive("back") == notices(2, 2)
  })
}

test "a notice doesn't count as sent if I left while the disk was failing" {
  with_subscription(() => {
    close("ann")
    cite(1, 1)
    set_disk_fault(:full)
    join("ann", "ann")
    close("ann")
    wait(1s)

    set_disk_fault(:ok)
    wait(5s)
    expect resume("back", 1) == "ERR not_sent\n"
  })
}

// Sends the text, closes the sending side as `nc -N` does, and returns all that arrives until the
// server ends the connection. A named connection can't be half closed, so this opens its own.
fn pipe_through(text: Str) -> Text {
  socket = net.connect("127.0.0.1", scenarios.port)
  var connection = listener.wrap_outgoing(socket.id(), 5s), heard = ""
  connection.send(text)
  connection.flush()
  Net.shutdown(socket.id())
  loop {
    line = connection.read_line(4_096) catch :closed {
      return heard + connection.buffered().utf8_lossy()
    }

    heard.add("{line.utf8_lossy()}\n")
  }
}

test "a client that has no more to send is told if a failing disk holds a notice back" {
  with_subscription(() => {
    cite(1, 1)
    expect receive("ann") == notices(1, 1)
    close("ann")
    cite(2, 2)
    wait(1s)  // The notice is made in this time.
    set_disk_fault(:full)
    expect pipe_through("LOGIN {token_of("ann")}\n")
      == "OK ann\n" + notices(1, 1) + "BYE try_again\n"

    set_disk_fault(:ok)
    expect resume("back", 2) == "ERR not_sent\n"
    expect resume("back", 1) == "OK ann\n" + notices(2, 2)
  })
}

test "a notice that's being marked as the broker shuts down is still written" {
  with_subscription(() => {
    close("ann")
    cite(1, 1)
    set_disk_fault(:slow(20ms))
    (heard, _) = tasks.all(
      () => log_in("ann", "ann"),
      () => {
        wait(10ms)
        send_sigterm()
      },
    )

    expect heard == "OK ann\n" + notices(1, 1) + "BYE shutting_down\n"
  })
}

test "a wrong number can't end a notice that's about to be written to my other connection" {
  with_subscription(() => {
    close("ann")
    cite(1, 2)
    (heard, reply) = simulate(only: [], () => {
      tasks.all(() => log_in("ann", "ann"), () => resume("back", 2))
    })

    expect heard == "OK ann\n" + notices(1, 2)
    expect reply is "OK ann\n" | "ERR not_sent\n"
  })
}

test "a connection that ends partway through a backlog leaves the rest unsent" {
  with_server(() => {
    filings = List.filled_by(33, i => "F{i}".pad_end(64, '.'))
    for i in 0..32 { run("ann", "LINK {filings[i]} {filings[i + 1]}") }
    run("ann", "SUBSCRIBE {filings[0]} 32")
    close("ann")
    for i in 0..60 { run("bob", "CITE {filings[32]} D{i}") }

    heard = send("ann", "LOGIN {token_of("ann")}\nACK 60\nHELLO")
    expect heard.ends_with("ERR not_sent\nERR unknown_command\n")
    count = heard.count("NOTICE")
    expect 0 < count < 60
    expect resume("back", count + 1) == "ERR not_sent\n"
    expect resume("back", count).count("NOTICE") == 60 - count
  })
}

// Ann's mailbox as the tests can tell it from outside. `got` is what reached any connection of
// hers.
data Ledger { last: Int = 0, waiting: List<Int> = [], got: Set<Int> = Set() }

// Returns the lines that aren't notices.
fn Ledger.hear(edit self, text: Str) -> Text {
  var replies = ""
  for line in text.lines() {
    if line.words().list() is ["NOTICE", number, ..] {
      @got.add(number.to_int() else panic("a notice has no number"))
    } else {
      replies.add("{line}\n")
    }
  }

  replies
}

// Returns the refusal that's due, if any.
fn Ledger.acknowledge(edit self, number: Int) -> Text? {
  if number > @last { return "ERR no_such_notice\n" }
  if @waiting.any(each => each <= number and not @got.has(each)) { return "ERR not_sent\n" }
  @waiting.retain(each => each > number)
  none
}

// Any number, but most often one at the edge of what Ann got or of what was made.
fn Ledger.likely_number(self, edit rng: random.Rng) -> Int {
  edges = [@got.keys().max() else 0, @last, rng.below(@last + 1)]
  max(edges[rng.below(3)] + rng.below(3) - 1, 0)
}

// Ann comes and goes at two desks, while Bob makes and withdraws her notices.
fn Ledger.work_a_shift(edit self, edit rng: random.Rng) {
  var present = Set<Text>()
  for _ in 0..12 {
    desk = "desk-{rng.below(2)}"
    number = @likely_number(edit rng)
    match rng.below(8) {
      0..=1 => {
        count = [1, 2, 3, 60][rng.below(4)]
        cite(@last + 1, @last + count)
        @waiting.append(List.filled_by(count, i => @last + 1 + i))
        @last += count
      }
      2 if number <= @last => {
        run("bob", "CITE A D{number}")
        @waiting.retain(each => each != number)
      }
      3..=4 => {
        for each in replace(edit present, Set()) { close(each) }
      }
      _ if present.has(desk) => {
        due = @acknowledge(number) else "OK\n"
        expect @hear(send(desk, "ACK {number}")) == due
      }
      else => {
        due = @acknowledge(number) else "OK ann\n"
        expect @hear(resume(desk, number)) == due
        if due == "OK ann\n" { present.add(desk) }
      }
    }

    for each in present {
      expect @hear(receive(each)) == ""
      expect @got.has_all(Set.of(@waiting))
    }

    wait(1s)  // The broker notices who has left.
  }

  for desk in present { close(desk) }
}

test "through crashes and restores, I can acknowledge exactly what I got" {
  set_time_limit(120s)
  var rng = random.new(each(0..40))
  with_subscription(() => {
    close("ann")
    var ledger = Ledger {}
    var backups = List<(Ledger, Map<Text, List<u8>>)>()
    for _ in 0..5 {
      ledger.work_a_shift(edit rng)
      close("bob")
      stop_by(Stop.all[rng.below(3)])
      backups.push((ledger, main_host().edit_disk(disk => copy disk.files)))
      if rng.below(2) == 0 {
        (earlier, files) = backups[rng.below(backups.size)]
        ledger = earlier
        main_host().edit_disk(disk => { disk.files = files })
      }

      start([])
      join("bob", "bob")
    }

    still_waiting = ledger.waiting.map(number => notices(number, number)).join("")
    expect log_in("back", "ann") == "OK ann\n" + still_waiting
  })
}

// ## The cost of marking notices as sent

test "a burst of requests holds a new notice back only briefly" {
  with_subscription(() => {
    heard = send("ann", List.filled_by(100, i => "CITE B D{i + 1}").join("\n"))
    expect heard.count("NOTICE") == 100
    expect heard.lines().find("NOTICE 1 A D1 VIA A B") is some(position) and position <= 20
  })
}

// How long Ann takes to read 2,000 notices, if she acknowledges each `batch` without waiting for
// the reply, and a sync takes 10 ms.
fn time_to_drain(batch: Int) -> Duration {
  var took = 0s
  with_server(() => {
    for i in 0..40 { run("ann", "LINK A{i} B; SUBSCRIBE A{i} 1") }
    close("ann")
    cite(1, 50)

    set_disk_fault(:slow(10ms))
    acknowledgments = List.filled_by(1_000 / batch, i => "ACK {(i + 1) * batch}\n").join("")
    began = Clock.monotonic()
    for (text, last) in [("LOGIN {token_of("ann")}\n", 1_000), (acknowledgments, 2_000)] {
      reply = write_bytes_until("ann", text, 5m, heard => heard.bytes().contains("NOTICE {last} "))
      expect reply.bytes().utf8_lossy().count("NOTICE") == 1_000
    }

    took = Clock.monotonic() - began
  })

  took
}

test "sending a full mailbox takes just one sync" { expect time_to_drain(1_000) < 300ms }

test "acknowledging each notice takes few syncs beyond its own" {
  set_time_limit(120s)
  expect time_to_drain(1) < 16s
}
