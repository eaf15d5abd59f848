// These tests run the real main on a simulated network, disk and clock.
import random
import runtime
import tasks
import server/scenarios {
  close, kill, main_host, power_loss, send_sigterm, set_disk_fault, start, wait, write_bytes,
  write_bytes_until,
}
import ./scenes/helpers {
  any_crash, cite, come_back_after, first_reply, join, log_in, notices, put_back, receive, resume,
  run, send, send_briefly, stop_by, token_of, with_server, with_subscription, Stop,
}

with scenarios

test "nothing runs without a good token" {
  with_server(() => {
    (line, refusal) = each(
      ("LINK US1 P1", "login_first"),
      ("LOGIN ann", "bad_token"),
      ("LOGIN", "bad_arguments"),
      ("", "unknown_command"),
    )
    reply = write_bytes("stranger", "{line}\nLINK US1 P1\n", 1s)
    expect reply.bytes() == "ERR {refusal}\n"
    expect reply.is_closed()
  })
}

test "a clerk may stay silent, but a stranger may not" {
  with_server(() => {
    expect receive("stranger") == ""
    wait(2m)
    expect receive("stranger") == "BYE idle\n"
    expect send("ann", "LINK US1 P1") == "OK\n"
  })
}

test "a link needs two different filings, however they're spelled" {
  with_server(() => {
    expect send("ann", "LINK US1 P1") == "OK\n"
    expect send("ann", "link p1 us1\r") == "OK\n"
    expect send("ann", "LINK US16/123,456 us16123456") == "ERR self_link\n"
    expect send("ann", "LINK US1") == "ERR bad_arguments\n"
    expect send("ann", "LINK US1 P?") == "ERR bad_arguments\n"
  })
}

test "a line that isn't a command closes the connection, and the lines after it aren't run" {
  with_server(() => {
    reply = write_bytes("ann", "HELLO\nLINK US1 P1\n", 1s)
    expect reply.bytes() == "ERR unknown_command\n"
    expect reply.is_closed()
  })
}

test "a client is told why its connection ends" {
  with_server(() => {
    expect send("bob", "X".repeat(2_000)) == "BYE line_too_long\n"
    expect send("ann", "LINK US1 P1") == "OK\n"
    send_sigterm()
    expect receive("ann") == "BYE shutting_down\n"
  })
}

test "when two clerks subscribe to a case at once, only one gets it" {
  with_server(() => {
    replies = simulate(only: [], () => {
      tasks.map(["ann", "bob"], clerk => send(clerk, "SUBSCRIBE US1 2"))
    })

    expect replies.sorted() == ["ERR not_your_case\n", "OK\n"]

    winner = if replies[0] == "OK\n" { "ann" } else { "bob" }
    expect send("bob", "STATUS US1") == "OK subscribed 2 {winner}\n"
  })
}

// ## Notices

test "a notice is pushed to the case's clerk, and to nobody else" {
  with_server(() => {
    expect receive("stranger") == ""
    run("ann", "LINK US1 P; LINK EP2 P; SUBSCRIBE US1 2")
    run("bob", "CITE EP2 D1")
    expect receive("ann") == "NOTICE 1 US1 D1 VIA US1 P EP2\n"
    run("bob", "CITE P D2")
    expect receive("ann") == "NOTICE 2 US1 D2 VIA US1 P\n"
    expect receive(each("ann", "bob", "stranger")) == ""
  })
}

// What Bob sees as he pries at Ann's case, which may have notices.
fn pry(has_notices: Bool) -> Text {
  var seen = ""
  with_server(() => {
    run("ann", "LINK US1 P; LINK P Q; LINK EP2 X; SUBSCRIBE US1 2")
    run("bob", "SUBSCRIBE EP2 1")
    if has_notices {
      for document in ["D1", "D2"] { expect send("ann", "CITE Q {document}").contains("NOTICE") }
    }

    lines = "SUBSCRIBE US1 1;UNSUBSCRIBE US1;CLOSE US1;STATUS US1;ACK 2;ACK 1;ACK 0;CITE X D1;ACK 1"
    for line in lines.split(';') { seen.add(send("bob", line)) }
    seen.add(send("ahead", "LOGIN {token_of("bob")} 2"))
    seen.add(send("again", "LOGIN {token_of("bob")} 1"))

    expect log_in("back", "ann").lines().size == if has_notices { 3 } else { 1 }
  })

  seen
}

test "another clerk can't see or end my notices, or tell whether I have any" {
  expect pry(has_notices: each(true, false)).lines() == [
    "ERR not_your_case",
    "ERR not_your_case",
    "ERR not_your_case",
    "OK subscribed 2 ann",
    "ERR no_such_notice",
    "ERR no_such_notice",
    "OK",
    "OK",
    "NOTICE 1 EP2 D1 VIA EP2 X",
    "OK",
    "ERR no_such_notice",
    "OK bob",
  ]
}

test "a notice waits until it's acknowledged, and keeps its number" {
  with_server(() => {
    run("ann", "LINK US1 P; SUBSCRIBE US1 1")
    run("bob", "CITE P D1; CITE P D2")
    expect receive("ann").lines().size == 2
    run("ann", "ACK 1")
    close("ann")
    run("bob", "CITE P D3")

    expect come_back_after(:power_loss, "ann")
      == "NOTICE 2 US1 D2 VIA US1 P\nNOTICE 3 US1 D3 VIA US1 P\n"
    expect send("again", "LOGIN {token_of("ann")} 2") == "OK ann\nNOTICE 3 US1 D3 VIA US1 P\n"
    expect send("ahead", "LOGIN {token_of("ann")} 4") == "ERR no_such_notice\n"
  })
}

test "when two clerks cite one document at once, a relative hears of it once" {
  with_server(() => {
    join("feed", "bob")
    run("ann", "LINK US1 A; LINK US1 B; SUBSCRIBE US1 1")
    simulate(only: [], () => {
      _ = tasks.all(() => run("bob", "CITE A D1"), () => run("feed", "CITE B D1"))
    })

    expect receive("ann") is "NOTICE 1 US1 D1 VIA US1 A\n" | "NOTICE 1 US1 D1 VIA US1 B\n"
  })
}

test "a citation that can't be saved isn't spread, and can be sent again" {
  with_server(() => {
    run("ann", "LINK US1 P; SUBSCRIBE US1 1")
    set_disk_fault(:full)
    expect send("bob", "CITE P D1") == "ERR try_again\n"
    expect receive("ann") == ""

    set_disk_fault(:ok)
    run("bob", "CITE P D1")
    expect receive("ann") == "NOTICE 1 US1 D1 VIA US1 P\n"
  })
}

// This runs many times, each with a different fault inside `simulate`: a crash, a power loss, a
// full disk or a failed sync, at each write and sync in turn.
test "whatever fails, a confirmed citation gives exactly one notice" {
  set_time_limit(120s)
  with_server(() => {
    run("ann", "LINK US1 P; SUBSCRIBE US1 1")
    close("ann")
    reply = simulate(() => {
      answer = send("bob", "CITE P D1")
      wait(1s)  // The notice is made in this time.
      answer
    })

    if reply != "OK\n" {
      join("retry", "bob")
      run("retry", "CITE P D1")
    }

    wait(5s)
    expect log_in("back", "ann") == "OK ann\nNOTICE 1 US1 D1 VIA US1 P\n"
  })
}

test "whatever fails, a confirmed command is never undone" {
  set_time_limit(120s)
  with_server(() => {
    run("ann", "LINK US1 P; SUBSCRIBE US1 1; SUBSCRIBE US2 1; CITE US1 US900")
    (line, check, expected) = each(
      ("SUBSCRIBE US2 7", "STATUS US2", "OK subscribed 7 ann\n"),
      ("UNSUBSCRIBE US2", "STATUS US2", "OK unassigned\n"),
      ("CLOSE US2", "STATUS US2", "OK closed\n"),
      ("SAME US900 EP900", "CITE P EP900", "OK\n"),  // No notice follows.
    )
    if simulate(() => send("ann", line)) != "OK\n" { return }

    expect come_back_after(:power_loss, "ann") == ""
    expect send("back", check) + receive("back") == expected
  })
}

test "a backlog goes on as soon as its clerk makes room" {
  with_server(() => {
    run("bob", "LINK US1 P")
    citations = List.filled_by(1_002, i => "CITE P D{i + 1}").join("\n")
    expect send("bob", citations) == "OK\n".repeat(1_002)

    lines = send("ann", "SUBSCRIBE US1 1").lines().map(line => "{line}")
    expect lines.size == 1_001 and lines.last() == "NOTICE 1000 US1 D1000 VIA US1 P"
    expect send("ann", "ACK 1") == "OK\nNOTICE 1001 US1 D1001 VIA US1 P\n"
  })
}

test "when a case closes as a relative is cited, no notice follows the confirmation" {
  with_server(() => {
    run("ann", "LINK US1 P; SUBSCRIBE US1 1")
    (heard, _) = simulate(only: [], () => {
      tasks.all(() => send("ann", "CLOSE US1"), () => run("bob", "CITE P D1"))
    })

    expect heard + receive("ann") is "OK\n" | "NOTICE 1 US1 D1 VIA US1 P\nOK\n"
    join("again", "ann")
  })
}

test "whatever fails, a new link catches up both sides, and repeats nothing that was acknowledged" {
  set_time_limit(120s)
  with_server(() => {
    run("ann", "SUBSCRIBE US1 1; CITE US1 D1; CITE US1 US900; SAME US900 EP900")
    run("bob", "SUBSCRIBE EP2 1; CITE EP2 D2; CITE EP2 EP900")
    close("bob")
    (linked, acknowledged) = simulate(() => {
      heard = send("ann", "LINK US1 EP2")
      (heard.starts_with("OK\n"), heard.contains("NOTICE 1") and send("ann", "ACK 1") == "OK\n")
    })

    if not linked {
      expect log_in("retry", "bob").starts_with("OK bob\n")
      expect send("retry", "LINK US1 EP2").lines().has("OK")
    }

    wait(5s)
    expect come_back_after(:power_loss, "bob") == "NOTICE 1 EP2 D1 VIA EP2 US1\n"

    // An acknowledgment that got no reply may have been saved too.
    heard = log_in("ann-back", "ann")
    expect heard == "OK ann\n"
      or (not acknowledged and heard == "OK ann\nNOTICE 1 US1 D2 VIA US1 EP2\n")
    expect send("ann-back", "ACK 2") == "ERR no_such_notice\n"
    expect send("ann-back", "ACK 1") == "OK\n"
  })
}

// ## Acknowledging only what was sent

test "after a restore, an old number doesn't acknowledge the new notices" {
  with_subscription(() => {
    cite(1, 1)
    expect receive("ann") == notices(1, 1)
    run("ann", "ACK 1")
    send_sigterm()
    backup = main_host().edit_disk(disk => copy disk.files)
    start([])
    for clerk in ["ann", "bob"] {
      close(clerk)
      join(clerk, clerk)
    }

    cite(2, 3)
    expect receive("ann") == notices(2, 3)

    send_sigterm()
    main_host().edit_disk(disk => { disk.files = backup })
    start([])
    close("bob")
    join("bob", "bob")
    cite(4, 6)
    for _ in 0..2 { expect resume("back", 3) == "ERR not_sent\n" }
    expect log_in("back", "ann")
      == "OK ann\nNOTICE 2 A D4 VIA A B\nNOTICE 3 A D5 VIA A B\nNOTICE 4 A D6 VIA A B\n"
    run("back", "ACK 4")
  })
}

test "a mistyped number acknowledges nothing" {
  with_subscription(() => {
    cite(1, 12)
    expect receive("ann") == notices(1, 12)
    close("ann")
    cite(13, 30)
    for number in [13, 21, 30] { expect resume("back", number) == "ERR not_sent\n" }
    expect resume("back", 31) == "ERR no_such_notice\n"
    if each(true, false) {
      expect log_in("back", "ann") == "OK ann\n" + notices(1, 30)
    } else {
      expect resume("back", 12) == "OK ann\n" + notices(13, 30)
    }
  })
}

test "a notice that I got can be acknowledged after a crash" {
  with_subscription(() => {
    cite(1, 2)
    expect receive("ann") == notices(1, 2)
    stop_by(any_crash())
    start([])
    expect resume("back", 2) == "OK ann\n"
  })
}

test "a notice that was withdrawn unsent causes no refusal" {
  with_subscription(() => {
    close("ann")
    cite(1, 2)
    run("bob", "CITE A D1")
    expect resume("back", 2) == "ERR not_sent\n"
    expect resume("back", 1) == "OK ann\n" + notices(2, 2)
  })
}

test "what another clerk was sent doesn't count as sent to me" {
  with_subscription(() => {
    close("ann")
    run("bob", "LINK C B; SUBSCRIBE C 1")
    expect send("bob", "CITE B D1") == "OK\nNOTICE 1 C D1 VIA C B\n"
    expect resume("back", 1) == "ERR not_sent\n"
    run("bob", "ACK 1")
  })
}

test "whatever fails as a notice is sent, I can acknowledge it if I got it" {
  set_time_limit(120s)
  with_subscription(() => {
    close("ann")
    cite(1, 2)
    heard = simulate(() => log_in("ann", "ann"))

    power_loss()
    start([])
    count = heard.count("NOTICE")
    expect resume("back", count) == "OK ann\n" + notices(count + 1, 2)
  })
}

test "while the disk fails, only the notices that were never sent have to wait" {
  with_subscription(() => {
    cite(1, 1)
    close("ann")
    cite(2, 2)
    set_disk_fault(:full)
    expect log_in("back", "ann") == "OK ann\n" + notices(1, 1)
    expect write_bytes("back", "STATUS B\nSTATUS B\nSTAT", 500ms).bytes()
      == "OK unassigned\n".repeat(2)
    wait(5s)
    expect send("back", "US B") == "OK unassigned\n"

    set_disk_fault(:ok)
    wait(5s)
    expect receive("back") == notices(2, 2)
  })
}

test "a notice doesn't count as sent if I left while the disk was failing" {
  with_subscription(() => {
    close("ann")
    cite(1, 1)
    set_disk_fault(:full)
    join("ann", "ann")
    close("ann")
    wait(1s)

    set_disk_fault(:ok)
    wait(5s)
    expect resume("back", 1) == "ERR not_sent\n"
  })
}

test "a notice that's being marked as the broker shuts down is still written" {
  with_subscription(() => {
    close("ann")
    cite(1, 1)
    set_disk_fault(:slow(20ms))
    (heard, _) = tasks.all(
      () => log_in("ann", "ann"),
      () => {
        wait(10ms)
        send_sigterm()
      },
    )

    expect heard == "OK ann\n" + notices(1, 1) + "BYE shutting_down\n"
  })
}

test "a wrong number can't end a notice that's about to be written to my other connection" {
  with_subscription(() => {
    close("ann")
    cite(1, 2)
    (heard, reply) = simulate(only: [], () => {
      tasks.all(() => log_in("ann", "ann"), () => resume("back", 2))
    })

    expect heard == "OK ann\n" + notices(1, 2)
    expect reply is "OK ann\n" | "ERR not_sent\n"
  })
}

test "a connection that ends partway through a backlog leaves the rest unsent" {
  with_server(() => {
    filings = List.filled_by(33, i => "F{i}".pad_end(64, '.'))
    for i in 0..32 { run("ann", "LINK {filings[i]} {filings[i + 1]}") }
    run("ann", "SUBSCRIBE {filings[0]} 32")
    close("ann")
    for i in 0..60 { run("bob", "CITE {filings[32]} D{i}") }

    heard = send("ann", "LOGIN {token_of("ann")}\nACK 60\nHELLO")
    expect heard.ends_with("ERR not_sent\nERR unknown_command\n")
    count = heard.count("NOTICE")
    expect 0 < count < 60
    expect resume("back", count + 1) == "ERR not_sent\n"
    expect resume("back", count).count("NOTICE") == 60 - count
  })
}

// A broker that kept no record of what it sent wrote this. Ann had got the notices of D1 and D2,
// and acknowledged the first.
const older_data = embed "fixtures/layout-2/"

test "older data opens, and its waiting notices count as not sent" {
  with_server(() => {
    put_back(older_data)
    start([])
    expect resume("back", 2) == "ERR not_sent\n"
    expect resume("back", 1) == "OK ann\n" + notices(2, 2)
    run("back", "ACK 2")
  })
}

// Ann's mailbox as the tests can tell it from outside. `got` is what reached any connection of
// hers.
data Ledger { last: Int = 0, waiting: List<Int> = [], got: Set<Int> = Set() }

// Returns the lines that aren't notices.
fn Ledger.hear(edit self, text: Str) -> Text {
  var replies = ""
  for line in text.lines() {
    if line.words().list() is ["NOTICE", number, ..] {
      @got.add(number.to_int() else panic("a notice has no number"))
    } else {
      replies.add("{line}\n")
    }
  }

  replies
}

// Returns the refusal that's due, if any.
fn Ledger.acknowledge(edit self, number: Int) -> Text? {
  if number > @last { return "ERR no_such_notice\n" }
  if @waiting.any(each => each <= number and not @got.has(each)) { return "ERR not_sent\n" }
  @waiting.retain(each => each > number)
  none
}

// Any number, but most often one at the edge of what Ann got or of what was made.
fn Ledger.likely_number(self, edit rng: random.Rng) -> Int {
  edges = [@got.keys().max() else 0, @last, rng.below(@last + 1)]
  max(edges[rng.below(3)] + rng.below(3) - 1, 0)
}

// Ann comes and goes at two desks, while Bob makes and withdraws her notices.
fn Ledger.work_a_shift(edit self, edit rng: random.Rng) {
  var present = Set<Text>()
  for _ in 0..12 {
    desk = "desk-{rng.below(2)}"
    number = @likely_number(edit rng)
    match rng.below(8) {
      0..=1 => {
        count = [1, 2, 3, 60][rng.below(4)]
        cite(@last + 1, @last + count)
        @waiting.append(List.filled_by(count, i => @last + 1 + i))
        @last += count
      }
      2 if number <= @last => {
        run("bob", "CITE A D{number}")
        @waiting.retain(each => each != number)
      }
      3..=4 => {
        for each in replace(edit present, Set()) { close(each) }
      }
      _ if present.has(desk) => {
        due = @acknowledge(number) else "OK\n"
        expect @hear(send(desk, "ACK {number}")) == due
      }
      else => {
        due = @acknowledge(number) else "OK ann\n"
        expect @hear(resume(desk, number)) == due
        if due == "OK ann\n" { present.add(desk) }
      }
    }

    for each in present {
      expect @hear(receive(each)) == ""
      expect @got.has_all(Set.of(@waiting))
    }

    wait(1s)  // The broker notices who has left.
  }

  for desk in present { close(desk) }
}

test "through crashes and restores, I can acknowledge exactly what I got" {
  set_time_limit(120s)
  var rng = random.new(each(0..40))
  with_subscription(() => {
    close("ann")
    var ledger = Ledger {}
    var backups = List<(Ledger, Map<Text, List<u8>>)>()
    for _ in 0..5 {
      ledger.work_a_shift(edit rng)
      close("bob")
      stop_by(Stop.all[rng.below(3)])
      backups.push((ledger, main_host().edit_disk(disk => copy disk.files)))
      if rng.below(2) == 0 {
        (earlier, files) = backups[rng.below(backups.size)]
        ledger = earlier
        main_host().edit_disk(disk => { disk.files = files })
      }

      start([])
      join("bob", "bob")
    }

    still_waiting = ledger.waiting.map(number => notices(number, number)).join("")
    expect log_in("back", "ann") == "OK ann\n" + still_waiting
  })
}

// ## The cost of marking notices as sent

test "a burst of requests holds a new notice back only briefly" {
  with_subscription(() => {
    heard = send("ann", List.filled_by(100, i => "CITE B D{i + 1}").join("\n"))
    expect heard.count("NOTICE") == 100
    expect heard.lines().find("NOTICE 1 A D1 VIA A B") is some(position) and position <= 20
  })
}

// How long Ann takes to read 2,000 notices, if she acknowledges each `batch` without waiting for
// the reply, and a sync takes 10 ms.
fn time_to_drain(batch: Int) -> Duration {
  var took = 0s
  with_server(() => {
    for i in 0..40 { run("ann", "LINK A{i} B; SUBSCRIBE A{i} 1") }
    close("ann")
    cite(1, 50)

    set_disk_fault(:slow(10ms))
    acknowledgments = List.filled_by(1_000 / batch, i => "ACK {(i + 1) * batch}\n").join("")
    began = Clock.monotonic()
    for (text, last) in [("LOGIN {token_of("ann")}\n", 1_000), (acknowledgments, 2_000)] {
      reply = write_bytes_until("ann", text, 5m, heard => heard.bytes().contains("NOTICE {last} "))
      expect reply.bytes().utf8_lossy().count("NOTICE") == 1_000
    }

    took = Clock.monotonic() - began
  })

  took
}

test "sending a full mailbox takes just one sync" { expect time_to_drain(1_000) < 300ms }

test "acknowledging each notice takes few syncs beyond its own" {
  set_time_limit(120s)
  expect time_to_drain(1) < 16s
}

// ## Corrections

test "after a crash, a confirmed correction has withdrawn its notice, and brings the one that's due" {
  with_subscription(() => {
    close("ann")
    run("bob", "CITE B D1; CITE B D2; SAME D1 D2")
    expect send("bob", "UNCITE A D1") == "OK unchanged\n"
    expect first_reply("bob", "UNCITE B D1") == "OK\n"
    expect come_back_after(any_crash(), "ann") == "NOTICE 3 A D2 VIA A B\n"
  })
}

test "a backlog that's half taken back outlasts a restart, and misses and repeats nothing" {
  set_time_limit(120s)
  with_subscription(() => {
    close("ann")
    for first in 0..3_000 by 1_000 { cite(first, first + 999) }
    expect log_in("ann", "ann").count("NOTICE") == 1_000
    close("ann")
    changes =
      List.filled_by(1_500, i => "UNCITE B D{2 * i}") + List.filled_by(100, i => "CITE B F{i}")
    for part in changes.chunks(800) { expect send("bob", part.join("\n")) == "OK\n".repeat(800) }

    var heard = come_back_after(:sigterm, "ann"), documents = List<Text>(), last = 0
    while heard.contains("NOTICE") {
      lines = heard.lines().map(line => line.words().list())
      documents.append(lines.map(words => "{words[3]}"))
      last = lines[lines.size - 1][1].to_int() else panic("a notice has no number")
      heard = send("back", "ACK {last}").strip_prefix("OK\n") else panic("the ACK was refused")
    }

    expect documents
      == List.filled_by(1_500, i => "D{2 * i + 1}") + List.filled_by(100, i => "F{i}")
    expect send("back", "CITE B D0") == "OK\nNOTICE {last + 1} A D0 VIA A B\n"
    run("back", "UNCITE B D1; CITE B D1")
    expect receive("back") == ""
  })
}

test "whatever fails, a correction is whole, and is never undone once it's confirmed" {
  set_time_limit(120s)
  with_subscription(() => {
    close("ann")
    run("bob", "LINK A X; CITE X D1; SAME D1 D2; CITE B D2")
    (line, expected) = each(
      ("UNLINK A X", "NOTICE 2 A D2 VIA A B\n"),
      ("UNCITE X D1", "NOTICE 2 A D2 VIA A B\n"),
      ("UNSAME D1 D2", "NOTICE 1 A D1 VIA A X\nNOTICE 2 A D2 VIA A B\n"),
    )
    reply = simulate(() => {
      answer = send("bob", line)
      wait(1s)  // The notice is made in this time.
      answer
    })

    expect come_back_after(:power_loss, "bob") == ""
    again = send("back", line)
    expect again == "OK unchanged\n" or (reply != "OK\n" and again == "OK\n")
    expect log_in("ann-back", "ann") == "OK ann\n" + expected
  })
}

test "whatever fails, a confirmed reopening is never undone" {
  with_server(() => {
    run("bob", "CLOSE A")
    if simulate(() => send("bob", "REOPEN A")) != "OK\n" { return }

    expect come_back_after(:power_loss, "ann") == ""
    expect send("back", "STATUS A") == "OK unassigned\n"
  })
}

test "when two clerks make one correction at once, only one of them changes anything" {
  with_server(() => {
    run("bob", "LINK A B; CITE B D1; SAME D1 D2; CLOSE A")
    line = each("UNLINK A B", "UNCITE B D1", "UNSAME D1 D2", "REOPEN A")
    replies = simulate(only: [], () => tasks.map(["ann", "bob"], clerk => send(clerk, line)))
    expect replies.sorted() == ["OK\n", "OK unchanged\n"]
  })
}

test "a correction isn't called unchanged until the one that it repeats is on disk" {
  with_server(() => {
    run("bob", "LINK A B")
    set_disk_fault(:slow(200ms))
    _ = send_briefly("ann", "UNLINK A B\n")
    expect first_reply("bob", "UNLINK A B") == "OK unchanged\n"

    expect come_back_after(:power_loss, "ann") == ""
    expect send("back", "UNLINK A B") == "OK unchanged\n"
  })
}

test "when a link is taken back as a relative is cited, no notice follows the confirmation" {
  with_subscription(() => {
    (heard, _) = simulate(only: [], () => {
      tasks.all(() => send("ann", "UNLINK A B"), () => run("bob", "CITE B D1"))
    })

    expect heard + receive("ann") is "OK\n" | "NOTICE 1 A D1 VIA A B\nOK\n"
    join("again", "ann")
  })
}

test "a notice that's withdrawn while it's being marked as sent isn't written afterward" {
  with_subscription(() => {
    close("ann")
    cite(1, 1)
    set_disk_fault(:slow(20ms))
    line = each("UNLINK A B", "UNCITE B D1")
    delay = 5ms * each(0..10)
    _ = tasks.all(
      () => {
        wait(25ms)
        _ = send_briefly("ann", "LOGIN {token_of("ann")}\n")
      },
      () => {
        wait(delay)
        expect first_reply("bob", line) == "OK\n"
      },
    )

    _ = send_briefly("ann", "")  // This is what was written before the confirmation.
    expect not receive("ann").contains("NOTICE")
  })
}

// ## Handing over

test "a case can only be handed to a name in TOKENS" {
  with_subscription(() => {
    for name in ["dee", "Bob", "bo", "bob,", token_of("bob")] {
      expect send("ann", "HAND A {name}") == "ERR no_such_clerk\n"
    }

    expect send("ann", "STATUS A") == "OK subscribed 1 ann\n"
  })
}

test "a handover to a clerk who has never logged in outlasts a crash, and moves just its case" {
  with_server(() => {
    run("ann", "LINK A B; LINK B C; LINK C E; SUBSCRIBE A 2; SUBSCRIBE B 1")
    expect first_reply("ann", "HAND A cy") == "OK\n"
    expect come_back_after(any_crash(), "ann") == ""
    expect send("back", "STATUS A") == "OK subscribed 2 cy\n"
    expect send("back", "STATUS B") == "OK subscribed 1 ann\n"
    expect send("back", "CITE C D1") == "OK\nNOTICE 1 B D1 VIA B C\n"
    expect log_in("cy", "cy") == "OK cy\nNOTICE 1 A D1 VIA A B C\n"
  })
}

test "whatever fails in a handover, one clerk has the case, at its reach and with its notice" {
  set_time_limit(120s)
  with_subscription(() => {
    cite(1, 1)
    expect receive("ann") == notices(1, 1)
    reply = simulate(() => {
      answer = send("ann", "HAND A cy")
      wait(1s)  // The notice is made in this time.
      answer
    })

    expect come_back_after(:power_loss, "bob") == ""
    status = send("back", "STATUS A")
    is_handed = reply == "OK\n" or status.contains("cy")
    (owner, other) = if is_handed { ("cy", "ann") } else { ("ann", "cy") }
    expect status == "OK subscribed 1 {owner}\n"
    expect log_in("{owner}-back", owner) == "OK {owner}\n" + notices(1, 1)
    expect log_in("{other}-back", other) == "OK {other}\n"
    expect send("ann-back", "HAND A cy") == if is_handed { "OK unchanged\n" } else { "OK\n" }
  })
}

test "when a case is handed to two clerks at once, only one gets it" {
  with_subscription(() => {
    join("desk", "ann")
    (to_bob, to_cy) = simulate(only: [], () => {
      tasks.all(() => send("ann", "HAND A bob"), () => send("desk", "HAND A cy"))
    })

    expect [to_bob, to_cy].sorted() == ["ERR not_your_case\n", "OK\n"]
    winner = if to_bob == "OK\n" { "bob" } else { "cy" }
    expect send("ann", "STATUS A") == "OK subscribed 1 {winner}\n"
  })
}

test "when a case is handed over as a relative is cited, the notice ends up with the new clerk" {
  with_subscription(() => {
    (heard, _) = simulate(only: [], () => {
      tasks.all(() => send("ann", "HAND A cy"), () => run("bob", "CITE B D1"))
    })

    expect heard + receive("ann") is "OK\n" | "NOTICE 1 A D1 VIA A B\nOK\n"
    join("again", "ann")
    expect log_in("cy", "cy") == "OK cy\n" + notices(1, 1)
  })
}

test "a handover isn't called unchanged until the one that it repeats is on disk" {
  with_subscription(() => {
    set_disk_fault(:slow(200ms))
    _ = send_briefly("ann", "HAND A cy\n")
    expect first_reply("bob", "HAND A cy") == "OK unchanged\n"

    expect come_back_after(:power_loss, "ann") == ""
    expect send("back", "STATUS A") == "OK subscribed 1 cy\n"
  })
}

// ## Data from a broker that had no corrections

// B was cited with D1, D2 and D3, and `SAME D2 D3` withdrew notice 3. Ann acknowledged the others.
const equated_data = embed "fixtures/layout-3-equated/"

// Ann sent all of these, and got each notice:
//
//     LINK C X; SUBSCRIBE C 1; CITE X C1; ACK 1; CLOSE C
//     LINK A B; SUBSCRIBE A 2; CITE B D1; CITE B D2; CITE B D3; ACK 4
//     CITE A D2; CITE A E3; SAME D3 E3; CITE B D4
//     SAME G3 G2; SAME G4 G2; SAME G1 G3
const mixed_data = embed "fixtures/layout-3-mixed/"

test "whatever fails as it's upgraded, older data brings no notice until a group is split" {
  set_time_limit(120s)
  with_server(() => {
    put_back(equated_data)
    simulate(() => start([]))
    join("back", "ann")
    join("fix", "bob")
    expect receive("back") == ""
    run("fix", "UNSAME D2 D3")
    expect receive("back") == "NOTICE 4 A D3 VIA A B\n"
  })
}

// Starts the server on the mixed data, and logs Ann in as "back" and Bob as "fix".
fn with_mixed_data(scenario: fn()) {
  with_server(() => {
    put_back(mixed_data)
    start([])
    expect log_in("back", "ann") == "OK ann\nNOTICE 5 A D4 VIA A B\n"
    join("fix", "bob")
    scenario()
  })
}

test "an older notice that may have been withdrawn counts for nothing" {
  with_mixed_data(() => {
    (line, expected) = each(
      ("UNCITE A D2", "NOTICE 6 A D2 VIA A B\n"),
      ("UNCITE A E3", "NOTICE 6 A D3 VIA A B\n"),
      ("UNSAME D3 E3", "NOTICE 6 A D3 VIA A B\n"),
    )
    run("fix", line)
    expect receive("back") == expected
    run("back", "REOPEN C")
    expect send("back", "SUBSCRIBE C 1") == "OK\nNOTICE 7 C C1 VIA C X\n"
  })
}

test "an older notice that was surely acknowledged counts for good, even after a restart" {
  with_mixed_data(() => {
    (mistake, correction) = each(
      ("CLOSE A", "REOPEN A; SUBSCRIBE A 2"),
      ("CITE A D1", "UNCITE A D1"),
      ("SAME D1 D2", "UNSAME D1 D2"),
    )
    run("back", "ACK 5; {mistake}")
    expect come_back_after(:sigterm, "ann", connection: "again") == ""
    run("again", correction)
    expect receive("again") == ""
  })
}

test "an older notice that's waiting comes before a new one, and can be withdrawn" {
  with_mixed_data(() => {
    run("fix", "CITE B D5; SAME D5 D4")
    expect log_in("again", "ann") == "OK ann\nNOTICE 5 A D4 VIA A B\n"
    run("fix", "UNLINK A B; UNCITE B D5; LINK A B")
    expect log_in("later", "ann") == "OK ann\nNOTICE 7 A D4 VIA A B\n"
  })
}

test "an older notice that's waiting follows its case to a new clerk" {
  with_mixed_data(() => {
    run("back", "HAND A bob")
    expect receive("fix") == "NOTICE 1 A D4 VIA A B\n"
  })
}

test "each number of an older group counts as declared the same as its least" {
  with_mixed_data(() => {
    expect send("fix", "UNSAME G2 G3") == "OK still_same G2 G1 G3\n"
    run("fix", "UNSAME G2 G1; UNSAME G1 G3; SAME G3 G4")
    expect come_back_after(:sigterm, "bob", connection: "again") == ""
    expect send("again", "UNSAME G1 G3") == "OK still_same G1 G4 G3\n"
    expect send("again", "UNSAME G2 G4") == "OK unchanged\n"
  })
}

// ## Data from a broker that kept the rows of what was taken back

// Ann sent all of these:
//
//     LINK A B; CITE B D1; CITE B D2; CITE B D3; UNCITE B D1; UNCITE B D2; CITE B D2
//     SAME D3 D4; UNSAME D3 D4
const corrected_data = embed "fixtures/layout-4-corrected/"

test "what older data holds of facts that were taken back counts for nothing" {
  with_server(() => {
    put_back(corrected_data)
    start([])
    join("back", "ann")
    expect send("back", "SUBSCRIBE A 1") == "OK\nNOTICE 1 A D2 VIA A B\nNOTICE 2 A D3 VIA A B\n"
    run("back", "UNCITE B D2; SAME D4 D3; CITE B D4")
    expect send("back", "CITE B D1") == "OK\nNOTICE 3 A D1 VIA A B\n"
    expect send("back", "UNSAME D3 D4") == "OK\nNOTICE 4 A D4 VIA A B\n"
    expect send("back", "CITE B D2") == "OK\nNOTICE 5 A D2 VIA A B\n"
  })
}

// ## Memory

test "while memory is full, the log says that notices wait, and they go on once there's room" {
  with_subscription(() => {
    cite(1, 1_200)
    expect receive("ann") == notices(1, 1_000)
    since = scenarios.checkpoint()
    runtime.simulate_memory_shortage(true)
    expect send("bob", "CITE B E1") == "ERR try_again\n"
    run("ann", "ACK 1000")
    wait(10s)
    expect receive("ann") == ""
    expect since.was_logged("can't make notices for ann: memory is full")

    runtime.simulate_memory_shortage(false)
    wait(3s)
    expect receive("ann") == notices(1_001, 1_200)
  })
}
