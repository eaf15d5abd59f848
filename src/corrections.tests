import ./office { Office }

// Ann's case A is linked to B, and she hears of what's cited within two links.
fn subscribed_office() -> Office {
  var office = Office {}
  office.run("ann", "LINK A B; SUBSCRIBE A 2")
  _ = office.notices("ann")
  office
}

// Bob sends each command, and its notices are made before the next. Returns Ann's new ones.
fn Office.brings(edit self, lines: Str) -> List<Text> {
  earlier = @waiting("ann")
  for line in lines.split(';') {
    @run("bob", line)
    _ = @notices("ann")
  }

  @waiting("ann").filter(notice => not earlier.has(notice))
}

test "a correction's numbers are read as any others are" {
  var office = Office {}
  verb = each("UNLINK", "UNCITE", "UNSAME", "REOPEN")
  expect office.ask("bob", "{verb} {each("", "A B C", "A B?", "A?")}") == "ERR bad_arguments"
  expect office.ask("bob", each("UNLINK A", "UNCITE A", "UNSAME A", "REOPEN A B"))
    == "ERR bad_arguments"
  office.run("bob", "CITE A US7654321; uncite a us7,654,321")
  office.run("bob", "SAME D1 US7654321; unsame d1 us7,654,321")
  office.run("bob", "LINK US16100200 B; unlink b us16/100,200")
  office.run("bob", "CLOSE US16100200; reopen us16/100,200")
}

// ## Links

test "taking back a link withdraws the notices that came by it, and no others" {
  var office = subscribed_office()
  office.run("bob", "LINK A X; CITE X D1")
  office.make_notices()
  office.run("bob", "CITE B D2")
  office.make_notices()
  office.run("bob", "UNLINK X A")
  expect office.notices("ann") == ["NOTICE 2 A D2 VIA A B"]
  expect office.brings("CITE B D1") == ["NOTICE 3 A D1 VIA A B"]
  expect office.ask("bob", each("UNLINK X A", "UNLINK A X", "UNLINK A A")) == "OK unchanged"
}

test "a withdrawn notice comes again by another chain, and an acknowledged one never does" {
  var office = subscribed_office()
  expect office.brings("LINK B C; LINK A C; CITE C D1; CITE C D2")
    == ["NOTICE 1 A D1 VIA A C", "NOTICE 2 A D2 VIA A C"]
  office.run("ann", "ACK 1")
  expect office.brings("UNLINK A C") == ["NOTICE 3 A D2 VIA A B C"]
  office.run("ann", "ACK 2")
  expect office.brings("UNLINK B C") == [] and office.waiting("ann") == []
  expect office.brings("LINK A C") == ["NOTICE 4 A D2 VIA A C"]
}

test "a backlog doesn't go on by a link that was taken back, but by one as short that's left" {
  var office = subscribed_office()
  expect office.brings("LINK B C; LINK A X; LINK X C") == []
  (cut, left) = each(("B", "X"), ("X", "B"))
  office.run("bob", "CITE C D1; UNLINK {cut} C")
  expect office.notices("ann") == ["NOTICE 1 A D1 VIA A {left} C"]
}

test "a full mailbox of wrong notices makes way for the right ones" {
  var office = subscribed_office()
  for i in 1..=1_100 { office.run("bob", "CITE X WRONG{i}") }
  expect office.brings("LINK B X; CITE B D1").size == 1_000
  office.run("bob", "UNLINK B X")
  expect office.notices("ann") == ["NOTICE 1001 A D1 VIA A B"]
}

test "taking back a link makes no work for a case that's up to date, and loses no notice" {
  var office = subscribed_office()
  expect office.brings("LINK B C; CITE B D1").size == 1
  office.run("bob", "UNLINK B C")
  expect office.state.clerks_with_work() == []
}

// ## Citations

test "a case hears of what its own wrong citation had hidden, unless it acknowledged that" {
  var office = subscribed_office()
  expect office.brings("CITE A D1; CITE B D1") == []
  expect office.brings("UNCITE A D1") == ["NOTICE 1 A D1 VIA A B"]
  office.run("ann", "ACK 1")
  expect office.brings("CITE A D1; UNCITE A D1; UNCITE B D1; CITE B D1") == []
}

test "a notice that a wrong citation withdrew comes again, even if its number was acknowledged" {
  var office = subscribed_office()
  expect office.brings("CITE B D1").size == 1
  office.run("ann", "CITE A D1; ACK 1")
  expect office.brings("UNCITE A D1") == ["NOTICE 2 A D1 VIA A B"]
}

test "a citation is taken back under its exact number, and an equivalent one takes its place" {
  var office = subscribed_office()
  expect office.brings("CITE B D1; CITE B D2; SAME D1 D2; SAME D1 D3") == ["NOTICE 1 A D1 VIA A B"]
  expect office.ask("bob", each("UNCITE A D1", "UNCITE B D3")) == "OK unchanged"
  office.run("bob", "UNCITE B D1")
  expect office.notices("ann") == ["NOTICE 3 A D2 VIA A B"]
}

test "a notice stays as it is when another filing's citation of its document is taken back" {
  var office = subscribed_office()
  expect office.brings("LINK B C; CITE C D1; CITE B D1") == ["NOTICE 1 A D1 VIA A B C"]
  office.run("bob", "UNCITE B D1")
  expect office.notices("ann") == ["NOTICE 1 A D1 VIA A B C"]
}

test "a backlog skips a citation that was taken back, and keeps the others in order" {
  var office = subscribed_office()
  office.run("bob", "CITE B D1; CITE B D2; CITE B D3; CITE B D4")
  office.follow_leads("ann", max_steps: 1)
  office.run("bob", "UNCITE B D2")
  expect office.notices("ann")
    == ["NOTICE 1 A D1 VIA A B", "NOTICE 2 A D3 VIA A B", "NOTICE 3 A D4 VIA A B"]
  expect office.brings("CITE B D2") == ["NOTICE 4 A D2 VIA A B"]
}

test "a citation that's taken back and made again counts as its filing's latest" {
  var office = Office {}
  office.run("ann", "LINK A B; CITE B D1; CITE B D2; UNCITE B D1; CITE B D1")
  office.run("ann", "LINK A C; CITE C D3; SUBSCRIBE A 1")
  expect office.notices("ann")
    == ["NOTICE 1 A D2 VIA A B", "NOTICE 2 A D1 VIA A B", "NOTICE 3 A D3 VIA A C"]
}

test "a backlog misses no citation that takes the place of those that were taken back" {
  var office = subscribed_office()
  office.run("bob", "CITE B D1; CITE B D2; CITE B D3; CITE B D4")
  office.follow_leads("ann", max_steps: 3)
  office.run("ann", "UNCITE B D2; UNCITE B D3; UNCITE B D4; CITE B D5")
  expect office.notices("ann") == ["NOTICE 1 A D1 VIA A B", "NOTICE 4 A D5 VIA A B"]
}

test "a citation takes another's place from exactly 32 links away" {
  var office = Office {}
  for i in 0..33 { office.run("ann", "LINK F{i} F{i + 1}") }
  office.run("ann", "SUBSCRIBE F0 32; CITE F0 NEAR; CITE F0 FAR; CITE F32 NEAR; CITE F33 FAR")
  expect office.notices("ann") == []
  route = List.filled_by(33, i => "F{i}").join(" ")
  expect office.brings("UNCITE F0 FAR; UNCITE F0 NEAR") == ["NOTICE 1 F0 NEAR VIA {route}"]
}

// ## Equivalences

test "taking back an equivalence brings what it had hidden" {
  var office = subscribed_office()
  expect office.brings("SAME D1 D2; CITE B D1; CITE B D2") == ["NOTICE 1 A D1 VIA A B"]
  expect office.brings("UNSAME D2 D1") == ["NOTICE 2 A D2 VIA A B"]
  expect office.ask("bob", each("UNSAME D2 D1", "UNSAME D1 D1")) == "OK unchanged"
  expect office.notices("ann") == ["NOTICE 1 A D1 VIA A B", "NOTICE 2 A D2 VIA A B"]
}

test "documents stay equivalent while other declarations join them" {
  var office = subscribed_office()
  expect office.brings("CITE A D1; SAME D1 D2; SAME D2 D3; SAME D1 D3; CITE B D3") == []
  for _ in 0..2 {
    expect office.ask("bob", "UNSAME D1 D3") == "OK still_same D1 D2 D3"
    expect office.notices("ann") == []
  }

  expect office.brings("UNSAME D1 D2") == ["NOTICE 1 A D3 VIA A B"]
  expect office.brings("CITE B D2") == []
}

test "a pair that was declared while it was equivalent already outlasts the others" {
  var office = subscribed_office()
  expect office.brings("CITE A D1; SAME D1 D2; SAME D2 D3; SAME D3 D1; CITE B D3") == []
  expect office.ask("bob", "UNSAME D1 D2") == "OK still_same D1 D3 D2"
  expect office.brings("UNSAME D2 D3") == []
}

test "a notice that an equivalence withdrew comes again, and one that was acknowledged doesn't" {
  var office = subscribed_office()
  expect office.brings("CITE B D1; CITE B D2; CITE B D3").size == 3
  office.run("ann", "ACK 2; SAME D1 D2; SAME D1 D3; ACK 3")
  expect office.brings("UNSAME D1 D2; UNSAME D1 D3") == ["NOTICE 4 A D3 VIA A B"]
}

test "a number that was split off doesn't count toward a document's 250" {
  var office = Office {}
  for i in 1..250 { office.run("ann", "SAME D{i - 1} D{i}") }
  chain = List.filled_by(250, i => "D{i}").join(" ")
  expect office.ask("ann", "UNSAME D0 D249") == "OK still_same {chain}"

  expect office.ask("ann", "SAME D250 D7") == "ERR too_many_equivalents"
  office.run("ann", "UNSAME D0 D1; SAME D250 D7")
  expect office.ask("ann", "SAME D0 D1") == "ERR too_many_equivalents"
}

// ## Closings

test "a reopened case catches up on all but what it acknowledged" {
  var office = subscribed_office()
  expect office.brings("CITE B D1; CITE B D2").size == 2
  office.run("ann", "ACK 1; CLOSE A")
  expect office.brings("CITE B D3; REOPEN A") == []
  expect office.ask("bob", "STATUS A") == "OK unassigned"

  office.run("ann", "SUBSCRIBE A 2")
  expect office.notices("ann") == ["NOTICE 3 A D2 VIA A B", "NOTICE 4 A D3 VIA A B"]
  expect office.ask("bob", "REOPEN A") == "OK unchanged"
  expect office.ask("bob", "STATUS A") == "OK subscribed 2 ann"
}
