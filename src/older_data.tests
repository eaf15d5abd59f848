// An Office isn't upgraded, so what it acknowledges looks like older data.
test "an upgrade comes to every row, whatever the size of its batches" {
  var office = family()
  office.run("ann", "SUBSCRIBE US1 1; CITE P D1; CITE P D2; CITE P D3; CITE P D4")
  expect office.notices("ann").size == 4
  office.run("ann", "ACK 4; SAME D3 D4; SAME D2 D3")

  limit = each(1, 2, 100)
  var document: Document? = none, holding: (Filing, Document)? = none
  while office.state.upgrade_equivalents(document, limit) is some(next) { document = next }
  while office.state.upgrade_holdings(holding, limit) is some(next) { holding = next }
  office.state.finish_upgrade()

  expect office.ask("ann", "UNSAME D3 D4") == "OK still_same D3 D2 D4"
  office.run("ann", "UNSAME D2 D3; UNSAME D2 D4")
  expect office.notices("ann") == ["NOTICE 5 US1 D3 VIA US1 P", "NOTICE 6 US1 D4 VIA US1 P"]
}
