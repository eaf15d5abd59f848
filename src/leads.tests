import ./numbers

// Names that begin alike sort next to each other, which is where a walk could skip one.
const names: List<Text> = ["an", "ann", "ann-2", "anna", "Ann", "bob"]

type NameId = Int where 0 <= it < 6
type CaseId = Int where 0 <= it < 3

test "every clerk who has a lead is found, once" (added: List<(NameId, CaseId)>) {
  var leads = Leads()
  for (name, case) in added {
    filing = numbers.parse_filing("F{case}") else panic("a bad number in a test")
    leads.add(Links(), names[name], Lead.starting_over(filing))
  }

  expected = Set.of(added.map(((name, _)) => names[name])).keys()
  expect leads.clerks().sorted() == expected.sorted()
}
