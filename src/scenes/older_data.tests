// Scenes that start on data which earlier brokers really wrote, from the oldest to the latest. Each
// fixture's folder is named for its layout in saved/.
import server/scenarios { start }
import ./helpers {
  come_back_after, join, log_in, notices, put_back, receive, resume, run, send, with_server,
}

with scenarios

// ## Data from a broker that kept no record of what it sent

// Ann had got the notices of D1 and D2, and acknowledged the first.
const unmarked_data = embed "fixtures/layout-2-unmarked/"

test "older data opens, and its waiting notices count as not sent" {
  with_server(() => {
    put_back(unmarked_data)
    start([])
    expect resume("back", 2) == "ERR not_sent\n"
    expect resume("back", 1) == "OK ann\n" + notices(2, 2)
    run("back", "ACK 2")
  })
}

// ## Data from a broker that had no corrections

// B was cited with D1, D2 and D3, and `SAME D2 D3` withdrew notice 3. Ann acknowledged the others.
const equated_data = embed "fixtures/layout-3-equated/"

// Ann sent all of these, and got each notice:
//
//     LINK C X; SUBSCRIBE C 1; CITE X C1; ACK 1; CLOSE C
//     LINK A B; SUBSCRIBE A 2; CITE B D1; CITE B D2; CITE B D3; ACK 4
//     CITE A D2; CITE A E3; SAME D3 E3; CITE B D4
//     SAME G3 G2; SAME G4 G2; SAME G1 G3
const mixed_data = embed "fixtures/layout-3-mixed/"

test "whatever fails as it's upgraded, older data brings no notice until a group is split" {
  set_time_limit(120s)
  with_server(() => {
    put_back(equated_data)
    simulate(() => start([]))
    join("back", "ann")
    join("fix", "bob")
    expect receive("back") == ""
    run("fix", "UNSAME D2 D3")
    expect receive("back") == "NOTICE 4 A D3 VIA A B\n"
  })
}

// Starts the server on the mixed data, and logs Ann in as "back" and Bob as "fix".
fn with_mixed_data(scenario: fn()) {
  with_server(() => {
    put_back(mixed_data)
    start([])
    expect log_in("back", "ann") == "OK ann\nNOTICE 5 A D4 VIA A B\n"
    join("fix", "bob")
    scenario()
  })
}

test "an older notice that may have been withdrawn counts for nothing" {
  with_mixed_data(() => {
    (line, expected) = each(
      ("UNCITE A D2", "NOTICE 6 A D2 VIA A B\n"),
      ("UNCITE A E3", "NOTICE 6 A D3 VIA A B\n"),
      ("UNSAME D3 E3", "NOTICE 6 A D3 VIA A B\n"),
    )
    run("fix", line)
    expect receive("back") == expected
    run("back", "REOPEN C")
    expect send("back", "SUBSCRIBE C 1") == "OK\nNOTICE 7 C C1 VIA C X\n"
  })
}

test "an older notice that was surely acknowledged counts for good, even after a restart" {
  with_mixed_data(() => {
    (mistake, correction) = each(
      ("CLOSE A", "REOPEN A; SUBSCRIBE A 2"),
      ("CITE A D1", "UNCITE A D1"),
      ("SAME D1 D2", "UNSAME D1 D2"),
    )
    run("back", "ACK 5; {mistake}")
    expect come_back_after(:sigterm, "ann", connection: "again") == ""
    run("again", correction)
    expect receive("again") == ""
  })
}

test "an older notice that's waiting comes before a new one, and can be withdrawn" {
  with_mixed_data(() => {
    run("fix", "CITE B D5; SAME D5 D4")
    expect log_in("again", "ann") == "OK ann\nNOTICE 5 A D4 VIA A B\n"
    run("fix", "UNLINK A B; UNCITE B D5; LINK A B")
    expect log_in("later", "ann") == "OK ann\nNOTICE 7 A D4 VIA A B\n"
  })
}

test "an older notice that's waiting follows its case to a new clerk" {
  with_mixed_data(() => {
    run("back", "HAND A bob")
    expect receive("fix") == "NOTICE 1 A D4 VIA A B\n"
  })
}

test "each number of an older group counts as declared the same as its least" {
  with_mixed_data(() => {
    expect send("fix", "UNSAME G2 G3") == "OK still_same G2 G1 G3\n"
    run("fix", "UNSAME G2 G1; UNSAME G1 G3; SAME G3 G4")
    expect come_back_after(:sigterm, "bob", connection: "again") == ""
    expect send("again", "UNSAME G1 G3") == "OK still_same G1 G4 G3\n"
    expect send("again", "UNSAME G2 G4") == "OK unchanged\n"
  })
}

// ## Data from a broker that kept the rows of what was taken back

// Ann sent all of these:
//
//     LINK A B; CITE B D1; CITE B D2; CITE B D3; UNCITE B D1; UNCITE B D2; CITE B D2
//     SAME D3 D4; UNSAME D3 D4
const corrected_data = embed "fixtures/layout-4-corrected/"

test "what older data holds of facts that were taken back counts for nothing" {
  with_server(() => {
    put_back(corrected_data)
    start([])
    join("back", "ann")
    expect send("back", "SUBSCRIBE A 1") == "OK\nNOTICE 1 A D2 VIA A B\nNOTICE 2 A D3 VIA A B\n"
    run("back", "UNCITE B D2; SAME D4 D3; CITE B D4")
    expect send("back", "CITE B D1") == "OK\nNOTICE 3 A D1 VIA A B\n"
    expect send("back", "UNSAME D3 D4") == "OK\nNOTICE 4 A D4 VIA A B\n"
    expect send("back", "CITE B D2") == "OK\nNOTICE 5 A D2 VIA A B\n"
  })
}
