import ./office { Office }

// ## Subscriptions

test "a case is its clerk's alone until they unsubscribe" {
  var office = Office {}
  office.run("ann", "SUBSCRIBE US1 2; SUBSCRIBE US1 3")
  expect office.ask("bob", each("SUBSCRIBE US1 1", "UNSUBSCRIBE US1", "CLOSE US1"))
    == "ERR not_your_case"
  expect office.ask("bob", "STATUS US1") == "OK subscribed 3 ann"

  office.run("ann", "UNSUBSCRIBE US1; UNSUBSCRIBE US1")
  expect office.ask("bob", "STATUS US1") == "OK unassigned"
  office.run("bob", "SUBSCRIBE US1 32")
}

test "a closed case stays closed until it's reopened" {
  var office = Office {}
  office.run("ann", "SUBSCRIBE US1 2; CLOSE US1; CLOSE US1")
  expect office.ask("ann", each("SUBSCRIBE US1 2", "UNSUBSCRIBE US1")) == "ERR case_closed"
  expect office.ask("ann", "STATUS US1") == "OK closed"
  office.run("bob", "REOPEN US1; SUBSCRIBE US1 1")
}

test "a request with too few arguments or too many is refused" {
  var office = Office {}
  (verbs, wrong_counts) = each(
    ("UNSUBSCRIBE CLOSE ACK REOPEN STATUS", [0, 2, 3]),
    ("LINK CITE SAME SUBSCRIBE HAND UNLINK UNCITE UNSAME", [0, 1, 3]),
  )
  for verb in verbs.words() {
    for count in wrong_counts {
      expect office.ask("ann", verb + " 1".repeat(count)) == "ERR bad_arguments"
    }
  }
}

test "a reach is from 1 to 32" {
  var office = Office {}
  reach = each("", "0", "33", "-1", "two", "99999999999999999999")
  expect office.ask("ann", "SUBSCRIBE US1 {reach}") == "ERR bad_arguments"
}

// ## Citations

// US1 and EP2 share the earlier filing P, and US3 continues US1.
fn family() -> Office {
  var office = Office {}
  office.run("ann", "LINK US1 P; LINK EP2 P; LINK US3 US1")
  office
}

test "a citation goes to each relative whose reach covers it, and not to its own case" {
  var office = family()
  office.run("ann", "SUBSCRIBE US1 2; SUBSCRIBE US3 2; SUBSCRIBE OTHER 32")
  office.run("bob", "SUBSCRIBE EP2 3; CITE EP2 D1; CITE US3 D2")
  expect office.notices("ann") == ["NOTICE 1 US1 D2 VIA US1 US3", "NOTICE 2 US1 D1 VIA US1 P EP2"]
  expect office.notices("bob") == ["NOTICE 1 EP2 D2 VIA EP2 P US1 US3"]
}

test "a case isn't told about a document twice, or about one that was cited against it" {
  var office = family()
  office.run("ann", "SUBSCRIBE US1 2; CITE US1 D1; CITE EP2 D1; CITE EP2 us7,654,321")
  expect office.notices("ann") == ["NOTICE 1 US1 US7654321 VIA US1 P EP2"]
  office.run("ann", "ACK 1; CITE EP2 US7654321; CITE US3 US7654321")
  expect office.notices("ann") == []
}

test "a number may have 64 characters, apart from its commas" {
  var office = Office {}
  office.run("ann", "LINK A B; SUBSCRIBE A 1")
  office.run("bob", "CITE B {"x,".repeat(64)}; CITE B {"X".repeat(64)}")
  expect office.notices("ann") == ["NOTICE 1 A {"X".repeat(64)} VIA A B"]
  expect office.ask("bob", "CITE B {"X,".repeat(65)}") == "ERR bad_arguments"
}

test "a closed case loses its waiting notices, but still connects and informs its relatives" {
  var office = family()
  office.run("ann", "SUBSCRIBE US1 3; SUBSCRIBE US3 3; CITE EP2 D1")
  expect office.notices("ann").size == 2
  office.run("ann", "CITE EP2 D2; CLOSE US1; CITE US1 D3")
  expect office.notices("ann") == [
    "NOTICE 2 US3 D1 VIA US3 US1 P EP2",
    "NOTICE 3 US3 D3 VIA US3 US1",
    "NOTICE 4 US3 D2 VIA US3 US1 P EP2",
  ]
}

test "a waiting notice has to be acknowledged before its subscription can leave it behind" {
  var office = family()
  office.run("ann", "SUBSCRIBE US1 3; CITE EP2 D1")
  expect office.notices("ann").size == 1
  line = each("SUBSCRIBE US1 1", "UNSUBSCRIBE US1")
  expect office.ask("ann", line) == "ERR unacknowledged"
  office.run("ann", "SUBSCRIBE US1 2; ACK 1; {line}")
}

test "a clerk can only acknowledge their own notices, and only those that were made" {
  var office = family()
  office.run("ann", "SUBSCRIBE US1 1; CITE P D1; CITE P D2; CITE P D3")
  expect office.notices("ann").size == 3
  expect office.ask("bob", "ACK 1") == "ERR no_such_notice"
  expect office.ask("ann", "ACK 4") == "ERR no_such_notice"
  office.run("ann", "ACK 2; ACK 2; ACK 0")
  expect office.notices("ann") == ["NOTICE 3 US1 D3 VIA US1 P"]
}

test "a full mailbox holds back only its own clerk's notices, and loses none" {
  var office = family()
  office.run("ann", "SUBSCRIBE US1 1")
  for i in 1..=1_001 { office.run("ann", "CITE P D{i}") }
  expect office.notices("ann").size == 1_000

  office.run("bob", "SUBSCRIBE X 1; LINK X Y; CITE Y D1")
  expect office.notices("bob") == ["NOTICE 1 X D1 VIA X Y"]
  office.run("ann", "ACK 1000")
  expect office.notices("ann") == ["NOTICE 1001 US1 D1001 VIA US1 P"]
}

// ## Catching up

test "a new link sends each side the citations that it was missing" {
  var office = Office {}
  office.run("ann", "LINK A1 PA; SUBSCRIBE A1 3; CITE A1 BOTH; CITE A1 FROM-A")
  office.run("bob", "LINK B1 PB; SUBSCRIBE B1 3; CITE B1 BOTH; CITE PB FROM-B")
  expect office.notices("ann") == []
  expect office.notices("bob") == ["NOTICE 1 B1 FROM-B VIA B1 PB"]

  office.run("bob", "ACK 1; LINK PA PB")
  expect office.notices("ann") == ["NOTICE 1 A1 FROM-B VIA A1 PA PB"]
  expect office.notices("bob") == ["NOTICE 2 B1 FROM-A VIA B1 PB PA A1"]
}

test "a shortcut within a family brings a distant relative into reach" {
  var office = Office {}
  office.run("ann", "LINK A B; LINK B C; LINK C D; LINK D E; SUBSCRIBE A 3; CITE E D1")
  expect office.notices("ann") == []
  office.run("ann", "LINK B D")
  expect office.notices("ann") == ["NOTICE 1 A D1 VIA A B D E"]
}

test "a new or wider subscription catches up, from the nearest relative first" {
  var office = family()
  office.run("ann", "CITE EP2 D1; CITE P D1; CITE EP2 D2; SUBSCRIBE US3 2")
  expect office.notices("ann") == ["NOTICE 1 US3 D1 VIA US3 US1 P"]
  office.run("ann", "ACK 1; SUBSCRIBE US3 3")
  expect office.notices("ann") == ["NOTICE 2 US3 D2 VIA US3 US1 P EP2"]
}

test "a clerk who keeps sending the same subscription still hears about their other cases" {
  var office = family()
  office.run("ann", "SUBSCRIBE US1 1; LINK WO1 WO2; SUBSCRIBE WO1 1")
  for i in 0..10 { office.run("ann", "CITE US1 D{i}; CITE P D{i}") }
  expect office.notices("ann") == []

  // Going through US1's relatives takes more than one of these batches.
  office.run("bob", "CITE WO2 NEW")
  for _ in 0..20 {
    office.run("ann", "SUBSCRIBE US1 1")
    office.follow_leads("ann", max_steps: 5)
  }

  expect office.waiting("ann") == ["NOTICE 1 WO1 NEW VIA WO1 WO2"]
}

test "a case's next clerk gets just what the last one didn't" {
  var office = family()
  office.run("ann", "SUBSCRIBE US1 1; CITE P D1")
  expect office.notices("ann").size == 1
  office.run("ann", "ACK 1; CITE P D2; UNSUBSCRIBE US1; CITE P D3")
  office.run("bob", "SUBSCRIBE US1 1")
  expect office.notices("ann") == []
  expect office.notices("bob") == ["NOTICE 1 US1 D2 VIA US1 P", "NOTICE 2 US1 D3 VIA US1 P"]
}

test "the longest reach is exactly 32 links" {
  var office = Office {}
  for i in 0..33 { office.run("ann", "LINK F{i} F{i + 1}") }
  steps = ["SUBSCRIBE F0 32", "CITE F32 NEAR; CITE F33 FAR"]
  for lines in each(steps, [steps[1], steps[0]]) {
    office.run("ann", lines)
    _ = office.notices("ann")
  }

  route = List.filled_by(33, i => "F{i}").join(" ")
  expect office.notices("ann") == ["NOTICE 1 F0 NEAR VIA {route}"]
}

test "a catch-up brings the same notices in the same order, however little memory it's given" {
  var office = Office {}
  for i in 1..40 {
    office.run("bob", "LINK F{i} F{i / 3}; CITE F{i} D{i % 25}; CITE F{i} E{i % 7}")
  }

  office.run("ann", each("SUBSCRIBE F20 32", "SUBSCRIBE F0 2", "SUBSCRIBE A 4; LINK A B"))
  office.make_notices()
  office.run("ann", "LINK A F30; LINK B F5; SUBSCRIBE F7 3")

  var ample = copy office
  max_bytes = each(1, 2_000, 10_000)
  while not office.state.clerks_with_work().is_empty() { office.follow_leads("ann", max_bytes) }

  expect office.waiting("ann") == ample.notices("ann")
}

// ## Handing over

// Ann's case A is at one end of a line, and her reach stops short of the other.
fn line_of_four() -> Office {
  var office = Office {}
  office.run("ann", "LINK A B; LINK B C; LINK C E; SUBSCRIBE A 2")
  office.make_notices()
  office
}

test "a case that's handed over keeps its reach, and its notices go to the new clerk" {
  var office = line_of_four()
  office.run("ann", "HAND A bob")
  expect office.ask("ann", "STATUS A") == "OK subscribed 2 bob"
  expect office.notices("bob") == []
  office.run("ann", "CITE C D1; CITE E D2")
  expect office.notices("bob") == ["NOTICE 1 A D1 VIA A B C"]
  expect office.notices("ann") == []
}

test "a handover repeats nothing that was acknowledged" {
  var office = line_of_four()
  office.run("ann", "CITE B D1")
  expect office.notices("ann") == ["NOTICE 1 A D1 VIA A B"]
  for line in ["ACK 1", "hand a bob", "SAME D1 D2", "CITE C D2"] {
    office.run("ann", line)
    expect office.notices("ann") + office.notices("bob") == []
  }

  office.run("ann", "CITE C D3")
  expect office.notices("bob") == ["NOTICE 1 A D3 VIA A B C"]
}

test "a handed case's notices are numbered among the new clerk's own" {
  var office = line_of_four()
  office.run("bob", "SUBSCRIBE E 1")
  office.run("ann", "CITE C D1")
  expect office.notices("ann") == ["NOTICE 1 A D1 VIA A B C"]
  expect office.notices("bob") == ["NOTICE 1 E D1 VIA E C"]
  office.run("bob", "ACK 1")
  office.run("ann", "ACK 1; HAND A bob; CITE B D2")
  expect office.notices("bob") == ["NOTICE 2 A D2 VIA A B"]
  expect office.notices("ann") == []
}

test "a handed case is the new clerk's alone, and anyone may repeat the request" {
  var office = line_of_four()
  office.run("ann", "HAND A bob")
  for clerk in ["ann", "bob", "cy"] { expect office.ask(clerk, "HAND A bob") == "OK unchanged" }
  for line in ["HAND A cy", "HAND A ann", "UNSUBSCRIBE A", "CLOSE A", "SUBSCRIBE A 1"] {
    expect office.ask("ann", line) == "ERR not_your_case"
  }

  (lines, status) = each(
    ("SUBSCRIBE A 3; HAND A ann", "OK subscribed 3 ann"),
    ("UNSUBSCRIBE A", "OK unassigned"),
    ("CLOSE A", "OK closed"),
  )
  office.run("bob", lines)
  expect office.ask("ann", "STATUS A") == status
}

test "a handover's checks come in order, and change nothing" {
  var office = line_of_four()
  office.run("ann", "CLOSE C; CITE B D1")
  office.make_notices()
  (line, reply) = each(
    ("HAND A", "ERR bad_arguments"),
    ("HAND A bob cy", "ERR bad_arguments"),
    ("HAND A? dee", "ERR bad_arguments"),
    ("HAND A dee", "ERR no_such_clerk"),
    ("HAND A Bob", "ERR no_such_clerk"),
    ("HAND B dee", "ERR no_such_clerk"),
    ("HAND C dee", "ERR no_such_clerk"),
    ("HAND C bob", "ERR case_closed"),
    ("HAND A ann", "OK unchanged"),
    ("HAND B bob", "ERR not_your_case"),
    ("HAND B ann", "ERR not_your_case"),
  )
  expect office.ask("ann", line) == reply
  expect office.ask("ann", "STATUS A") == "OK subscribed 2 ann"
  expect office.notices("ann") == ["NOTICE 1 A D1 VIA A B"]
}

test "the new clerk gets what was sent, waiting or yet to be made, for the handed case alone" {
  var office = line_of_four()
  office.run("ann", "SUBSCRIBE E 1; CITE C D1")
  expect office.notices("ann") == ["NOTICE 1 A D1 VIA A B C", "NOTICE 2 E D1 VIA E C"]
  office.run("ann", "CITE B D2")
  office.make_notices()
  office.run("ann", "CITE B D3; HAND A bob")

  // She can still acknowledge what she got, but it's too late to spare Bob.
  office.run("ann", "ACK 1")
  expect office.notices("ann") == ["NOTICE 2 E D1 VIA E C"]
  expect office.notices("bob")
    == ["NOTICE 1 A D2 VIA A B", "NOTICE 2 A D3 VIA A B", "NOTICE 3 A D1 VIA A B C"]
}

test "a waiting notice follows its case as it's handed on or back" {
  var office = line_of_four()
  office.run("ann", "CITE B D1")
  expect office.notices("ann").size == 1
  office.run("ann", "HAND A bob")
  if each(true, false) { expect office.notices("bob").size == 1 }

  (next, number) = each(("ann", 2), ("cy", 1))
  office.run("bob", "HAND A {next}")
  expect office.notices(next) == ["NOTICE {number} A D1 VIA A B"]
  expect office.notices("bob") == []
}

test "a handover between full mailboxes frees one, and waits for room in the other" {
  var office = line_of_four()
  office.run("bob", "SUBSCRIBE E 1")
  for i in 1..=1_000 { office.run("ann", "CITE C D{i}") }
  expect office.notices("ann").size == 1_000 and office.notices("bob").size == 1_000

  office.run("ann", "SUBSCRIBE X 1; LINK X Y; CITE Y D1; HAND A bob")
  expect office.notices("ann") == ["NOTICE 1001 X D1 VIA X Y"]
  expect office.notices("bob").size == 1_000
  office.run("bob", "ACK 1000")
  expect office.notices("bob")
    == List.filled_by(1_000, i => "NOTICE {1_001 + i} A D{i + 1} VIA A B C")
}

// ## Equivalent documents

test "a case that has a document under another number is skipped" {
  var office = family()
  office.run("ann", "SUBSCRIBE US1 3; SUBSCRIBE US3 3; CITE US1 US900")
  expect office.notices("ann") == ["NOTICE 1 US3 US900 VIA US3 US1"]

  // US900 and JP900 are only equivalent through the other two.
  office.run("ann", "ACK 1; SAME US900 EP900; SAME JP900 WO900; SAME WO900 EP900; CITE EP2 JP900")
  expect office.notices("ann") == []
}

test "another kind code makes another document, but a slash in place of a comma doesn't" {
  var office = Office {}
  office.run("ann", "LINK A B; SUBSCRIBE A 1; CITE B EP1000000A1; CITE B EP1000000B1")
  office.run("ann", "CITE A US10/123,456; CITE B US10,123,456")
  expect office.notices("ann")
    == ["NOTICE 1 A EP1000000A1 VIA A B", "NOTICE 2 A EP1000000B1 VIA A B"]
}

test "a new equivalence withdraws the later of two waiting notices" {
  var office = family()
  office.run("ann", "SUBSCRIBE US1 1; CITE P D2; CITE P D1; CITE P D3")
  expect office.notices("ann").size == 3
  office.run("bob", each("SAME D1 D2", "SAME D2 D1"))
  expect office.notices("ann") == ["NOTICE 1 US1 D2 VIA US1 P", "NOTICE 3 US1 D3 VIA US1 P"]
}

test "a waiting notice is withdrawn once its document is cited against the case itself" {
  var office = family()
  office.run("ann", "SUBSCRIBE US1 1; CITE P D1")
  expect office.notices("ann").size == 1
  office.run("bob", each("CITE US1 D1", "SAME D1 D2; CITE US1 D2", "CITE US1 D2; SAME D1 D2"))
  expect office.notices("ann") == []
}

test "a document can have 250 numbers" {
  var office = Office {}
  for i in 1..250 { office.run("ann", "SAME D{i} D0") }
  office.run("ann", "SAME D1 D2; SAME D1 D1")
  expect office.ask("ann", "SAME D250 D7") == "ERR too_many_equivalents"
}
