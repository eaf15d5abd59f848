import ./office { Office }

// ## Subscriptions

test "a case is its clerk's alone until they unsubscribe" {
  var office = Office {}
  office.run("ann", "SUBSCRIBE US1 2; SUBSCRIBE US1 3")
  expect office.ask("bob", each("SUBSCRIBE US1 1", "UNSUBSCRIBE US1", "CLOSE US1"))
    == "ERR not_your_case"
  expect office.ask("bob", "STATUS US1") == "OK subscribed 3 ann"

  office.run("ann", "UNSUBSCRIBE US1; UNSUBSCRIBE US1")
  expect office.ask("bob", "STATUS US1") == "OK unassigned"
  office.run("bob", "SUBSCRIBE US1 32")
}

test "a closed case stays closed" {
  var office = Office {}
  office.run("ann", "SUBSCRIBE US1 2; CLOSE US1; CLOSE US1")
  expect office.ask("ann", each("SUBSCRIBE US1 2", "UNSUBSCRIBE US1")) == "ERR case_closed"
  expect office.ask("ann", "STATUS US1") == "OK closed"
}

test "a reach is from 1 to 32" {
  var office = Office {}
  reach = each("", "0", "33", "-1", "two", "99999999999999999999")
  expect office.ask("ann", "SUBSCRIBE US1 {reach}") == "ERR bad_arguments"
}
