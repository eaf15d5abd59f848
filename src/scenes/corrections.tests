// Scenes about corrections that meet a crash, a slow disk or another clerk.
import tasks
import server/scenarios { close, set_disk_fault, wait }
import ./helpers {
  any_crash, cite, come_back_after, first_reply, join, log_in, receive, run, send, send_briefly,
  token_of, with_server, with_subscription,
}

with scenarios

test "after a crash, a confirmed correction has withdrawn its notice, and brings the one that's due" {
  with_subscription(() => {
    close("ann")
    run("bob", "CITE B D1; CITE B D2; SAME D1 D2")
    expect send("bob", "UNCITE A D1") == "OK unchanged\n"
    expect first_reply("bob", "UNCITE B D1") == "OK\n"
    expect come_back_after(any_crash(), "ann") == "NOTICE 3 A D2 VIA A B\n"
  })
}

test "a backlog that's half taken back outlasts a restart, and misses and repeats nothing" {
  set_time_limit(120s)
  with_subscription(() => {
    close("ann")
    for first in 0..3_000 by 1_000 { cite(first, first + 999) }
    expect log_in("ann", "ann").count("NOTICE") == 1_000
    close("ann")
    changes =
      List.filled_by(1_500, i => "UNCITE B D{2 * i}") + List.filled_by(100, i => "CITE B F{i}")
    for part in changes.chunks(800) { expect send("bob", part.join("\n")) == "OK\n".repeat(800) }

    var heard = come_back_after(:sigterm, "ann"), documents = List<Text>(), last = 0
    while heard.contains("NOTICE") {
      lines = heard.lines().map(line => line.words().list())
      documents.append(lines.map(words => "{words[3]}"))
      last = lines[lines.size - 1][1].to_int() else panic("a notice has no number")
      heard = send("back", "ACK {last}").strip_prefix("OK\n") else panic("the ACK was refused")
    }

    expect documents
      == List.filled_by(1_500, i => "D{2 * i + 1}") + List.filled_by(100, i => "F{i}")
    expect send("back", "CITE B D0") == "OK\nNOTICE {last + 1} A D0 VIA A B\n"
    run("back", "UNCITE B D1; CITE B D1")
    expect receive("back") == ""
  })
}

test "whatever fails, a correction is whole, and is never undone once it's confirmed" {
  set_time_limit(120s)
  with_subscription(() => {
    close("ann")
    run("bob", "LINK A X; CITE X D1; SAME D1 D2; CITE B D2")
    (line, expected) = each(
      ("UNLINK A X", "NOTICE 2 A D2 VIA A B\n"),
      ("UNCITE X D1", "NOTICE 2 A D2 VIA A B\n"),
      ("UNSAME D1 D2", "NOTICE 1 A D1 VIA A X\nNOTICE 2 A D2 VIA A B\n"),
    )
    reply = simulate(() => {
      answer = send("bob", line)
      wait(1s)  // The notice is made in this time.
      answer
    })

    expect come_back_after(:power_loss, "bob") == ""
    again = send("back", line)
    expect again == "OK unchanged\n" or (reply != "OK\n" and again == "OK\n")
    expect log_in("ann-back", "ann") == "OK ann\n" + expected
  })
}

test "whatever fails, a confirmed reopening is never undone" {
  with_server(() => {
    run("bob", "CLOSE A")
    if simulate(() => send("bob", "REOPEN A")) != "OK\n" { return }

    expect come_back_after(:power_loss, "ann") == ""
    expect send("back", "STATUS A") == "OK unassigned\n"
  })
}

test "when two clerks make one correction at once, only one of them changes anything" {
  with_server(() => {
    run("bob", "LINK A B; CITE B D1; SAME D1 D2; CLOSE A")
    line = each("UNLINK A B", "UNCITE B D1", "UNSAME D1 D2", "REOPEN A")
    replies = simulate(only: [], () => tasks.map(["ann", "bob"], clerk => send(clerk, line)))
    expect replies.sorted() == ["OK\n", "OK unchanged\n"]
  })
}

test "a correction isn't called unchanged until the one that it repeats is on disk" {
  with_server(() => {
    run("bob", "LINK A B")
    set_disk_fault(:slow(200ms))
    _ = send_briefly("ann", "UNLINK A B\n")
    expect first_reply("bob", "UNLINK A B") == "OK unchanged\n"

    expect come_back_after(:power_loss, "ann") == ""
    expect send("back", "UNLINK A B") == "OK unchanged\n"
  })
}

test "when a link is taken back as a relative is cited, no notice follows the confirmation" {
  with_subscription(() => {
    (heard, _) = simulate(only: [], () => {
      tasks.all(() => send("ann", "UNLINK A B"), () => run("bob", "CITE B D1"))
    })

    expect heard + receive("ann") is "OK\n" | "NOTICE 1 A D1 VIA A B\nOK\n"
    join("again", "ann")
  })
}

test "a notice that's withdrawn while it's being marked as sent isn't written afterward" {
  with_subscription(() => {
    close("ann")
    cite(1, 1)
    set_disk_fault(:slow(20ms))
    line = each("UNLINK A B", "UNCITE B D1")
    delay = 5ms * each(0..10)
    _ = tasks.all(
      () => {
        wait(25ms)
        _ = send_briefly("ann", "LOGIN {token_of("ann")}\n")
      },
      () => {
        wait(delay)
        expect first_reply("bob", line) == "OK\n"
      },
    )

    _ = send_briefly("ann", "")  // This is what was written before the confirmation.
    expect not receive("ann").contains("NOTICE")
  })
}
