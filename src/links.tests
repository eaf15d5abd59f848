import ./numbers

fn filing(word: Str) -> Filing {
  numbers.parse_filing(word) else panic("a bad number in a test")
}

// Each path, such as "A B C", links every filing in it to the next.
fn links_along(paths: [Str]) -> Links {
  var links = Links()
  for path in paths {
    filings = path.words().map(filing)
    for i in 1..filings.size { links.add(filings[i - 1], filings[i]) }
  }

  links
}

fn walked(links: Links, start: Str, reach: Reach) -> List<Text> {
  found = links.walk(Chain { filings: start.words().map(filing) }, reach)
  found.visits.keys().map(end => found.chain_to(end).filings.map(each => "{each}").join(" "))
}

test "a walk follows links in both directions, and stops at its reach" {
  links = links_along(["A B C D E", "X Y"])
  expect walked(links, "B", 1) == ["B", "B A", "B C"]
  expect walked(links, "B", 2) == ["B", "B A", "B C", "B C D"]
  expect walked(links, "Z", 32) == ["Z"]
}

test "a walk takes the short way around a cycle" {
  expect walked(links_along(["A B C D E A"]), "A", 32) == ["A", "A B", "A E", "A B C", "A E D"]
}

test "a walk that continues a chain counts its links, and doesn't turn back" {
  links = links_along(["X A B C D"])
  expect walked(links, "A B", 2) == ["A B", "A B C"]
  expect walked(links, "A B", 1) == ["A B"]
}

test "a walk from several filings finds the nearest of them to each relative" {
  nearest = links_along(["A B C D E F", "X Y", "P Q"]).find_nearest("A F X".words().map(filing))
  chains = nearest.visits.keys().map(end => nearest.chain_to(end))
  expect chains.map(chain => chain.filings.map(each => "{each}").join(" "))
    == ["A", "F", "X", "A B", "F E", "X Y", "A B C", "F E D"]
}

test "the limit on links is for each family, and counts both families of a merger" {
  var links = links_along(["A B C A", "X Y"])
  links.add(filing("C"), filing("D"), max_links: 4)
  links.add(filing("Y"), filing("Z"), max_links: 4)
  expect links.add(filing("D"), filing("X"), max_links: 6) fails :family_too_large
}

test "a link that was taken back doesn't count toward the limit" {
  var links = links_along(["A B C A"])
  links.remove(filing("A"), filing("C"))
  links.add(filing("C"), filing("D"), max_links: 3)
}
