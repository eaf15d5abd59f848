// Scenes about a citation's way to the clerks who are owed it.
import runtime
import tasks
import server/scenarios { close, set_disk_fault, wait }
import ./helpers {
  cite, come_back_after, join, log_in, notices, receive, run, send, token_of, with_server,
  with_subscription,
}

with scenarios

// ## Who gets a notice

test "a notice is pushed to the case's clerk, and to nobody else" {
  with_server(() => {
    expect receive("stranger") == ""
    run("ann", "LINK US1 P; LINK EP2 P; SUBSCRIBE US1 2")
    run("bob", "CITE EP2 D1")
    expect receive("ann") == "NOTICE 1 US1 D1 VIA US1 P EP2\n"
    run("bob", "CITE P D2")
    expect receive("ann") == "NOTICE 2 US1 D2 VIA US1 P\n"
    expect receive(each("ann", "bob", "stranger")) == ""
  })
}

// What Bob sees as he pries at Ann's case, which may have notices.
fn pry(has_notices: Bool) -> Text {
  var seen = ""
  with_server(() => {
    run("ann", "LINK US1 P; LINK P Q; LINK EP2 X; SUBSCRIBE US1 2")
    run("bob", "SUBSCRIBE EP2 1")
    if has_notices {
      for document in ["D1", "D2"] { expect send("ann", "CITE Q {document}").contains("NOTICE") }
    }

    lines = "SUBSCRIBE US1 1;UNSUBSCRIBE US1;CLOSE US1;STATUS US1;ACK 2;ACK 1;ACK 0;CITE X D1;ACK 1"
    for line in lines.split(';') { seen.add(send("bob", line)) }
    seen.add(send("ahead", "LOGIN {token_of("bob")} 2"))
    seen.add(send("again", "LOGIN {token_of("bob")} 1"))

    expect log_in("back", "ann").lines().size == if has_notices { 3 } else { 1 }
  })

  seen
}

test "another clerk can't see or end my notices, or tell whether I have any" {
  expect pry(has_notices: each(true, false)).lines() == [
    "ERR not_your_case",
    "ERR not_your_case",
    "ERR not_your_case",
    "OK subscribed 2 ann",
    "ERR no_such_notice",
    "ERR no_such_notice",
    "OK",
    "OK",
    "NOTICE 1 EP2 D1 VIA EP2 X",
    "OK",
    "ERR no_such_notice",
    "OK bob",
  ]
}

// ## Notices that have to wait

test "a notice waits until it's acknowledged, and keeps its number" {
  with_server(() => {
    run("ann", "LINK US1 P; SUBSCRIBE US1 1")
    run("bob", "CITE P D1; CITE P D2")
    expect receive("ann").lines().size == 2
    run("ann", "ACK 1")
    close("ann")
    run("bob", "CITE P D3")

    expect come_back_after(:power_loss, "ann")
      == "NOTICE 2 US1 D2 VIA US1 P\nNOTICE 3 US1 D3 VIA US1 P\n"
    expect send("again", "LOGIN {token_of("ann")} 2") == "OK ann\nNOTICE 3 US1 D3 VIA US1 P\n"
    expect send("ahead", "LOGIN {token_of("ann")} 4") == "ERR no_such_notice\n"
  })
}

test "a backlog goes on as soon as its clerk makes room" {
  with_server(() => {
    run("bob", "LINK US1 P")
    citations = List.filled_by(1_002, i => "CITE P D{i + 1}").join("\n")
    expect send("bob", citations) == "OK\n".repeat(1_002)

    lines = send("ann", "SUBSCRIBE US1 1").lines().map(line => "{line}")
    expect lines.size == 1_001 and lines.last() == "NOTICE 1000 US1 D1000 VIA US1 P"
    expect send("ann", "ACK 1") == "OK\nNOTICE 1001 US1 D1001 VIA US1 P\n"
  })
}

test "while memory is full, the log says that notices wait, and they go on once there's room" {
  with_subscription(() => {
    cite(1, 1_200)
    expect receive("ann") == notices(1, 1_000)
    since = scenarios.checkpoint()
    runtime.simulate_memory_shortage(true)
    expect send("bob", "CITE B E1") == "ERR try_again\n"
    run("ann", "ACK 1000")
    wait(10s)
    expect receive("ann") == ""
    expect since.was_logged("can't make notices for ann: memory is full")

    runtime.simulate_memory_shortage(false)
    wait(3s)
    expect receive("ann") == notices(1_001, 1_200)
  })
}

// ## Races

test "when two clerks subscribe to a case at once, only one gets it" {
  with_server(() => {
    replies = simulate(only: [], () => {
      tasks.map(["ann", "bob"], clerk => send(clerk, "SUBSCRIBE US1 2"))
    })

    expect replies.sorted() == ["ERR not_your_case\n", "OK\n"]

    winner = if replies[0] == "OK\n" { "ann" } else { "bob" }
    expect send("bob", "STATUS US1") == "OK subscribed 2 {winner}\n"
  })
}

test "when two clerks cite one document at once, a relative hears of it once" {
  with_server(() => {
    join("feed", "bob")
    run("ann", "LINK US1 A; LINK US1 B; SUBSCRIBE US1 1")
    simulate(only: [], () => {
      _ = tasks.all(() => run("bob", "CITE A D1"), () => run("feed", "CITE B D1"))
    })

    expect receive("ann") is "NOTICE 1 US1 D1 VIA US1 A\n" | "NOTICE 1 US1 D1 VIA US1 B\n"
  })
}

test "when a case closes as a relative is cited, no notice follows the confirmation" {
  with_server(() => {
    run("ann", "LINK US1 P; SUBSCRIBE US1 1")
    (heard, _) = simulate(only: [], () => {
      tasks.all(() => send("ann", "CLOSE US1"), () => run("bob", "CITE P D1"))
    })

    expect heard + receive("ann") is "OK\n" | "NOTICE 1 US1 D1 VIA US1 P\nOK\n"
    join("again", "ann")
  })
}

// ## Crashes and a failing disk

test "a citation that can't be saved isn't spread, and can be sent again" {
  with_server(() => {
    run("ann", "LINK US1 P; SUBSCRIBE US1 1")
    set_disk_fault(:full)
    expect send("bob", "CITE P D1") == "ERR try_again\n"
    expect receive("ann") == ""

    set_disk_fault(:ok)
    run("bob", "CITE P D1")
    expect receive("ann") == "NOTICE 1 US1 D1 VIA US1 P\n"
  })
}

// This runs many times, each with a different fault inside `simulate`: a crash, a power loss, a
// full disk or a failed sync, at each write and sync in turn.
test "whatever fails, a confirmed citation gives exactly one notice" {
  set_time_limit(120s)
  with_server(() => {
    run("ann", "LINK US1 P; SUBSCRIBE US1 1")
    close("ann")
    reply = simulate(() => {
      answer = send("bob", "CITE P D1")
      wait(1s)  // The notice is made in this time.
      answer
    })

    if reply != "OK\n" {
      join("retry", "bob")
      run("retry", "CITE P D1")
    }

    wait(5s)
    expect log_in("back", "ann") == "OK ann\nNOTICE 1 US1 D1 VIA US1 P\n"
  })
}

test "whatever fails, a confirmed command is never undone" {
  set_time_limit(120s)
  with_server(() => {
    run("ann", "LINK US1 P; SUBSCRIBE US1 1; SUBSCRIBE US2 1; CITE US1 US900")
    (line, check, expected) = each(
      ("SUBSCRIBE US2 7", "STATUS US2", "OK subscribed 7 ann\n"),
      ("UNSUBSCRIBE US2", "STATUS US2", "OK unassigned\n"),
      ("CLOSE US2", "STATUS US2", "OK closed\n"),
      ("SAME US900 EP900", "CITE P EP900", "OK\n"),  // No notice follows.
    )
    if simulate(() => send("ann", line)) != "OK\n" { return }

    expect come_back_after(:power_loss, "ann") == ""
    expect send("back", check) + receive("back") == expected
  })
}

test "whatever fails, a new link catches up both sides, and repeats nothing that was acknowledged" {
  set_time_limit(120s)
  with_server(() => {
    run("ann", "SUBSCRIBE US1 1; CITE US1 D1; CITE US1 US900; SAME US900 EP900")
    run("bob", "SUBSCRIBE EP2 1; CITE EP2 D2; CITE EP2 EP900")
    close("bob")
    (linked, acknowledged) = simulate(() => {
      heard = send("ann", "LINK US1 EP2")
      (heard.starts_with("OK\n"), heard.contains("NOTICE 1") and send("ann", "ACK 1") == "OK\n")
    })

    if not linked {
      expect log_in("retry", "bob").starts_with("OK bob\n")
      expect send("retry", "LINK US1 EP2").lines().has("OK")
    }

    wait(5s)
    expect come_back_after(:power_loss, "bob") == "NOTICE 1 EP2 D1 VIA EP2 US1\n"

    // An acknowledgment that got no reply may have been saved too.
    heard = log_in("ann-back", "ann")
    expect heard == "OK ann\n"
      or (not acknowledged and heard == "OK ann\nNOTICE 1 US1 D2 VIA US1 EP2\n")
    expect send("ann-back", "ACK 2") == "ERR no_such_notice\n"
    expect send("ann-back", "ACK 1") == "OK\n"
  })
}
