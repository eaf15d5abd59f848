test "folding leaves each case one lead, which brings it all that it was owed" {
  var office = family()
  office.run("ann", "SUBSCRIBE US1 2; SUBSCRIBE US3 2; SUBSCRIBE OTHER 1")
  office.run("bob", "SUBSCRIBE EP2 1")
  expect office.notices("ann") == []
  office.run("bob", "CITE EP2 D1; CITE P D2; CITE NEW D3; LINK NEW P")

  limit = each(1, 2, 100)
  var last: LeadKey? = none
  while office.fold_leads(:total, last, limit) is some(key) { last = key }
  expect office.state.leads.keys_after(none, 100).map(key => "{key.0} {key.1}")
    == ["ann US1", "ann US3", "bob EP2"]

  expect office.notices("bob") == ["NOTICE 1 EP2 D2 VIA EP2 P"]
  expect office.notices("ann") == [
    "NOTICE 1 US1 D2 VIA US1 P",
    "NOTICE 2 US1 D1 VIA US1 P EP2",
    "NOTICE 3 US1 D3 VIA US1 P NEW",
    "NOTICE 4 US3 D2 VIA US3 US1 P",
  ]
}

test "the worse the shortage, the more is folded" {
  var office = family()
  office.run("ann", "SUBSCRIBE US1 2; SUBSCRIBE US3 2")
  office.run("bob", "LINK X Y; LINK X Z; SUBSCRIBE X 1")
  for i in 1..=1_000 { office.run("bob", "CITE Y D{i}") }
  expect office.notices("bob").size == 1_000
  office.run("bob", "CITE P D1; CITE US1 D2; CITE US3 D3; CITE Y D0; CITE Z D0")

  // Each lead's case, and where it leads to.
  (shortage, leads) = each(
    (Shortage.slight, "US1 P, US1 US3, US3 US1, US3 P, X X"),
    (Shortage.severe, "US1 P, US1 US3, US3 US3, X X"),
    (Shortage.total, "US1 US1, US3 US3, X X"),
  )
  _ = office.fold_leads(shortage, none, 100)
  expect office.state.leads.keys_after(none, 100).map(key => "{key.1} {key.3}").join(", ") == leads
}
