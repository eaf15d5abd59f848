import ./office { Office }

// Ann's case A is linked to B, and she hears of what's cited within two links.
fn subscribed_office() -> Office {
  var office = Office {}
  office.run("ann", "LINK A B; SUBSCRIBE A 2")
  _ = office.notices("ann")
  office
}

// Bob sends each command, and its notices are made before the next. Returns Ann's new ones.
fn Office.brings(edit self, lines: Str) -> List<Text> {
  earlier = @waiting("ann")
  for line in lines.split(';') {
    @run("bob", line)
    _ = @notices("ann")
  }

  @waiting("ann").filter(notice => not earlier.has(notice))
}

test "a correction's numbers are read as any others are" {
  var office = Office {}
  line = each("UNLINK A", "UNLINK A B C", "UNLINK A B?", "REOPEN", "REOPEN A B", "REOPEN A?")
  expect office.ask("bob", line) == "ERR bad_arguments"
  office.run("bob", "LINK US16100200 B; unlink b us16/100,200")
  office.run("bob", "CLOSE US16100200; reopen us16/100,200")
}

// ## Links

test "taking back a link withdraws the notices that came by it, and no others" {
  var office = subscribed_office()
  office.run("bob", "LINK A X; CITE X D1")
  office.make_notices()
  office.run("bob", "CITE B D2")
  office.make_notices()
  office.run("bob", "UNLINK X A")
  expect office.notices("ann") == ["NOTICE 2 A D2 VIA A B"]
  expect office.brings("CITE B D1") == ["NOTICE 3 A D1 VIA A B"]
  expect office.ask("bob", each("UNLINK X A", "UNLINK A X", "UNLINK A A")) == "OK unchanged"
}

test "a withdrawn notice comes again by another chain, and an acknowledged one never does" {
  var office = subscribed_office()
  expect office.brings("LINK B C; LINK A C; CITE C D1; CITE C D2")
    == ["NOTICE 1 A D1 VIA A C", "NOTICE 2 A D2 VIA A C"]
  office.run("ann", "ACK 1")
  expect office.brings("UNLINK A C") == ["NOTICE 3 A D2 VIA A B C"]
  office.run("ann", "ACK 2")
  expect office.brings("UNLINK B C") == [] and office.waiting("ann") == []
  expect office.brings("LINK A C") == ["NOTICE 4 A D2 VIA A C"]
}

test "a backlog doesn't go on by a link that was taken back, but by one as short that's left" {
  var office = subscribed_office()
  expect office.brings("LINK B C; LINK A X; LINK X C") == []
  (cut, left) = each(("B", "X"), ("X", "B"))
  office.run("bob", "CITE C D1; UNLINK {cut} C")
  expect office.notices("ann") == ["NOTICE 1 A D1 VIA A {left} C"]
}

test "a full mailbox of wrong notices makes way for the right ones" {
  var office = subscribed_office()
  for i in 1..=1_100 { office.run("bob", "CITE X WRONG{i}") }
  expect office.brings("LINK B X; CITE B D1").size == 1_000
  office.run("bob", "UNLINK B X")
  expect office.notices("ann") == ["NOTICE 1001 A D1 VIA A B"]
}

test "taking back a link makes no work for a case that's up to date, and loses no notice" {
  var office = subscribed_office()
  expect office.brings("LINK B C; CITE B D1").size == 1
  office.run("bob", "UNLINK B C")
  expect office.state.clerks_with_work() == []
}

// ## Closings

test "a reopened case catches up on all but what it acknowledged" {
  var office = subscribed_office()
  expect office.brings("CITE B D1; CITE B D2").size == 2
  office.run("ann", "ACK 1; CLOSE A")
  expect office.brings("CITE B D3; REOPEN A") == []
  expect office.ask("bob", "STATUS A") == "OK unassigned"

  office.run("ann", "SUBSCRIBE A 2")
  expect office.notices("ann") == ["NOTICE 3 A D2 VIA A B", "NOTICE 4 A D3 VIA A B"]
  expect office.ask("bob", "REOPEN A") == "OK unchanged"
  expect office.ask("bob", "STATUS A") == "OK subscribed 2 ann"
}
