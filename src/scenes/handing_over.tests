// Scenes about handing a case to another clerk.
import tasks
import server/scenarios { set_disk_fault, wait }
import ./helpers {
  any_crash, cite, come_back_after, first_reply, join, log_in, notices, receive, run, send,
  send_briefly, token_of, with_server, with_subscription,
}

with scenarios

test "a case can only be handed to a name in TOKENS" {
  with_subscription(() => {
    for name in ["dee", "Bob", "bo", "bob,", token_of("bob")] {
      expect send("ann", "HAND A {name}") == "ERR no_such_clerk\n"
    }

    expect send("ann", "STATUS A") == "OK subscribed 1 ann\n"
  })
}

test "a handover to a clerk who has never logged in outlasts a crash, and moves just its case" {
  with_server(() => {
    run("ann", "LINK A B; LINK B C; LINK C E; SUBSCRIBE A 2; SUBSCRIBE B 1")
    expect first_reply("ann", "HAND A cy") == "OK\n"
    expect come_back_after(any_crash(), "ann") == ""
    expect send("back", "STATUS A") == "OK subscribed 2 cy\n"
    expect send("back", "STATUS B") == "OK subscribed 1 ann\n"
    expect send("back", "CITE C D1") == "OK\nNOTICE 1 B D1 VIA B C\n"
    expect log_in("cy", "cy") == "OK cy\nNOTICE 1 A D1 VIA A B C\n"
  })
}

test "whatever fails in a handover, one clerk has the case, at its reach and with its notice" {
  set_time_limit(120s)
  with_subscription(() => {
    cite(1, 1)
    expect receive("ann") == notices(1, 1)
    reply = simulate(() => {
      answer = send("ann", "HAND A cy")
      wait(1s)  // The notice is made in this time.
      answer
    })

    expect come_back_after(:power_loss, "bob") == ""
    status = send("back", "STATUS A")
    is_handed = reply == "OK\n" or status.contains("cy")
    (owner, other) = if is_handed { ("cy", "ann") } else { ("ann", "cy") }
    expect status == "OK subscribed 1 {owner}\n"
    expect log_in("{owner}-back", owner) == "OK {owner}\n" + notices(1, 1)
    expect log_in("{other}-back", other) == "OK {other}\n"
    expect send("ann-back", "HAND A cy") == if is_handed { "OK unchanged\n" } else { "OK\n" }
  })
}

test "when a case is handed to two clerks at once, only one gets it" {
  with_subscription(() => {
    join("desk", "ann")
    (to_bob, to_cy) = simulate(only: [], () => {
      tasks.all(() => send("ann", "HAND A bob"), () => send("desk", "HAND A cy"))
    })

    expect [to_bob, to_cy].sorted() == ["ERR not_your_case\n", "OK\n"]
    winner = if to_bob == "OK\n" { "bob" } else { "cy" }
    expect send("ann", "STATUS A") == "OK subscribed 1 {winner}\n"
  })
}

test "when a case is handed over as a relative is cited, the notice ends up with the new clerk" {
  with_subscription(() => {
    (heard, _) = simulate(only: [], () => {
      tasks.all(() => send("ann", "HAND A cy"), () => run("bob", "CITE B D1"))
    })

    expect heard + receive("ann") is "OK\n" | "NOTICE 1 A D1 VIA A B\nOK\n"
    join("again", "ann")
    expect log_in("cy", "cy") == "OK cy\n" + notices(1, 1)
  })
}

test "a handover isn't called unchanged until the one that it repeats is on disk" {
  with_subscription(() => {
    set_disk_fault(:slow(200ms))
    _ = send_briefly("ann", "HAND A cy\n")
    expect first_reply("bob", "HAND A cy") == "OK unchanged\n"

    expect come_back_after(:power_loss, "ann") == ""
    expect send("back", "STATUS A") == "OK subscribed 1 cy\n"
  })
}
