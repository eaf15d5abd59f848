import ./office { Office }

// Ann's case A is linked to B, and she hears of what's cited within two links.
fn subscribed_office() -> Office {
  var office = Office {}
  office.run("ann", "LINK A B; SUBSCRIBE A 2")
  _ = office.notices("ann")
  office
}

// Bob sends each command, and its notices are made before the next. Returns Ann's new ones.
fn Office.brings(edit self, lines: Str) -> List<Text> {
  earlier = @waiting("ann")
  for line in lines.split(';') {
    @run("bob", line)
    _ = @notices("ann")
  }

  @waiting("ann").filter(notice => not earlier.has(notice))
}

test "a correction's numbers are read as any others are" {
  var office = Office {}
  expect office.ask("bob", each("REOPEN", "REOPEN A B", "REOPEN A?")) == "ERR bad_arguments"
  office.run("bob", "CLOSE US16100200; reopen us16/100,200")
}

// ## Closings

test "a reopened case catches up on all but what it acknowledged" {
  var office = subscribed_office()
  expect office.brings("CITE B D1; CITE B D2").size == 2
  office.run("ann", "ACK 1; CLOSE A")
  expect office.brings("CITE B D3; REOPEN A") == []
  expect office.ask("bob", "STATUS A") == "OK unassigned"

  office.run("ann", "SUBSCRIBE A 2")
  expect office.notices("ann") == ["NOTICE 3 A D2 VIA A B", "NOTICE 4 A D3 VIA A B"]
  expect office.ask("bob", "REOPEN A") == "OK unchanged"
  expect office.ask("bob", "STATUS A") == "OK subscribed 2 ann"
}
