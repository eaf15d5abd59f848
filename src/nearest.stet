// A walk from many filings at once, which finds the nearest of them to each of their relatives. It
// visits each family once, however many of them are in it.
part of links

// A source's own visit has a length of 0.
pub type Nearest { pub readonly visits: Map<Filing, Visit> }
  claim is_forest(@visits)

spec fn is_forest(visits: Map<Filing, Visit>) -> Bool {
  every _, visit in visits {
    visit.length == 0
      or (visit.length > 0 and visits.get(visit.previous)?.length == visit.length - 1)
  }
}

// Whether each visit leads back to one of the sources, by real links.
pub spec fn Nearest.follows(self, links: Links, sources: [Filing]) -> Bool {
  every filing, visit in @visits {
    if visit.length == 0 { sources.has(filing) } else { links.has(visit.previous, filing) }
  }
}

pub fn Links.find_nearest(self, sources: [Filing]) -> Nearest {
  claim result.follows(self, sources)
  claim every source: Filing, filing: Filing {
    if sources.has(source) and @distance(source, filing) <= max_reach {
      result.visits.get(filing) is some(visit) and visit.length <= @distance(source, filing)
    }
  } by {
    spreading_arrives(self, result.visits, source, filing)
  }

  var visits = Map<Filing, Visit>(), frontier = copy sources
  for at, source in sources {
    invariant every each, visit in visits { visit.length == 0 and sources.has(each) }
    invariant every done in sources[..at] { visits.has(done) }

    visits[source] = Visit { previous: source, length: 0 }
  }

  for length in 0..max_reach {
    invariant is_forest(visits)
    invariant every each in sources { visits.get(each)?.length == 0 }
    invariant every each in frontier { visits.get(each)?.length == length }
    invariant every each, visit in visits {
      (if visit.length == 0 { sources.has(each) } else { @has(visit.previous, each) })
        and visit.length <= length
        and if visit.length == length {
          frontier.has(each)
        } else {
          @has_spread(visits, each, visit.length + 1)
        }
    }

    frontier = @visit_neighbors([], frontier, length + 1, edit visits)
  }

  Nearest { visits }
}

// Whether each neighbor of the filing was visited by a chain of at most `length` links.
spec fn Links.has_spread(self, visits: Map<Filing, Visit>, filing: Filing, length: Int) -> Bool {
  every neighbor: Filing {
    if @has(filing, neighbor) {
      visits.get(neighbor) is some(visit) and visit.length <= length
    }
  }
}

proof fn spreading_arrives(
  links: Links,
  visits: Map<Filing, Visit>,
  source: Filing,
  filing: Filing,
) {
  require visits.get(source)?.length == 0, links.distance(source, filing) <= max_reach
  require every each, visit in visits {
    visit.length >= max_reach or links.has_spread(visits, each, visit.length + 1)
  }

  claim visits.get(filing) is some(visit) and visit.length <= links.distance(source, filing)

  decreases links.distance(source, filing)

  if filing != source {
    shortest_chain_has_last_link(links, source, filing)
    prove every via: Filing {
      if links.arrives_by(source, via, filing) {
        visits.get(filing) is some(visit) and visit.length <= links.distance(source, filing)
      }
    } by {
      spreading_arrives(links, visits, source, via)
    }
  }
}

// The chain from the nearest source.
pub fn Nearest.chain_to(self, filing: Filing) -> Chain {
  require @visits.has(filing)
  claim result.end() == filing and result.length() == @visits[filing].length
  claim @visits.get(result.start())?.length == 0
  claim every links: Links, sources: List<Filing> {
    if @follows(links, sources) { links.is_real(result) }
  }

  claim terminates
  decreases @visits[filing].length

  if @visits[filing].length == 0 { return Chain.at(filing) }

  // allow(deep-input): A chain has at most `max_reach` links.
  @chain_to(@visits[filing].previous).then(filing)
}
