// A walk from many filings at once, which finds the nearest of them to each of their relatives. It
// visits each family once, however many of them are in it.
part of links

// A source's own visit has a length of 0.
pub type Nearest { pub readonly visits: Map<Filing, Visit> }

pub fn Links.find_nearest(self, sources: [Filing]) -> Nearest {
  var visits = Map<Filing, Visit>(), frontier = copy sources
  for source in sources { visits[source] = Visit { previous: source, length: 0 } }
  for length in 0..max_reach {
    frontier = @visit_neighbors([], frontier, length + 1, edit visits)
  }

  Nearest { visits }
}

// The chain from the nearest source.
pub fn Nearest.chain_to(self, filing: Filing) -> Chain {
  require @visits.has(filing)

  if @visits[filing].length == 0 { return Chain.at(filing) }

  // allow(deep-input): A chain has at most `max_reach` links.
  @chain_to(@visits[filing].previous).then(filing)
}
