// The search that `walk` and `find_nearest` share. It spreads from some *sources*, a link at a
// time. An *approach* is the filings of a chain that led up to the source, if there was one. The
// search counts its links in each length, and never turns back through it.
part of links

// How a walk came to a filing: by a chain of `length` links, whose last is from `previous`.
pub data Visit { previous: Filing, length: Int }

// Each visit leads back, one link at a time, to one that has the first length.
spec fn is_forest(visits: Map<Filing, Visit>, first: Int) -> Bool {
  every _, visit in visits {
    visit.length == first
      or (visit.length > first and visits.get(visit.previous)?.length == visit.length - 1)
  }
}

// Whether just these filings have the first length.
spec fn has_sources(visits: Map<Filing, Visit>, first: Int, sources: [Filing]) -> Bool {
  every filing: Filing { (visits.get(filing)?.length == first) == sources.has(filing) }
}

// Whether each visit but a source's came by a real link.
spec fn Links.has_steps(self, visits: Map<Filing, Visit>, first: Int) -> Bool {
  every filing, visit in visits { visit.length == first or @has(visit.previous, filing) }
}

// Whether each neighbor of the filing was visited by a chain of at most `length` links, or is on
// the approach.
spec fn Links.is_expanded(
  self,
  approach: [Filing],
  visits: Map<Filing, Visit>,
  filing: Filing,
  length: Int,
) -> Bool {
  every neighbor: Filing {
    if @has(filing, neighbor) and not approach.has(neighbor) {
      visits.get(neighbor) is some(visit) and visit.length <= length
    }
  }
}

// Whether the search went on from every visit that's short of the reach.
spec fn Links.has_spread(self, approach: [Filing], visits: Map<Filing, Visit>, reach: Int) -> Bool {
  every filing, visit in visits {
    visit.length >= reach or @is_expanded(approach, visits, filing, visit.length + 1)
  }
}

// Returns the visits, nearest first.
fn Links.spread(self, approach: [Filing], sources: [Filing], reach: Reach) -> Map<Filing, Visit> {
  claim is_forest(result, approach.size) and has_sources(result, approach.size, sources)
  claim @has_steps(result, approach.size) and @has_spread(approach, result, reach)
  claim every _, visit in result { visit.length <= max(reach, approach.size) }

  var visits = Map<Filing, Visit>(), frontier = copy sources
  for source in sources {
    invariant every each, visit in visits { visit.length == approach.size and sources.has(each) }

    visits[source] = Visit { previous: source, length: approach.size }
  }

  for length in approach.size..reach {
    // The search is complete up to this length, and the frontier is where it has got to.
    invariant is_forest(visits, approach.size) and has_sources(visits, approach.size, sources)
    invariant @has_steps(visits, approach.size) and @has_spread(approach, visits, length)
    invariant every each in frontier { visits.get(each)?.length == length }
    invariant every each, visit in visits {
      visit.length < length or (visit.length == length and frontier.has(each))
    }

    frontier = @visit_neighbors(approach, frontier, length + 1, edit visits)
  }

  visits
}

// Visits the frontier's neighbors that are new to the walk and aren't avoided, and returns them.
fn Links.visit_neighbors(
  self,
  avoided: [Filing],
  frontier: [Filing],
  length: Int,
  edit visits: Map<Filing, Visit>,
) -> List<Filing> {
  claim @only_adds(old visits, visits, frontier, length, result)
  claim every filing in frontier { @has_seen_around(avoided, visits, filing) }

  var found = List<Filing>()
  for filing in frontier {
    spec earlier = visits
    neighbors = @neighbors(filing)
    for index, neighbor in neighbors {
      invariant @only_adds(old visits, visits, frontier, length, found)
      invariant every each, _ in earlier { visits.has(each) }
      invariant every done in neighbors[..index] { visits.has(done) or avoided.has(done) }

      if visits.has(neighbor) or avoided.has(neighbor) { continue }
      visits[neighbor] = Visit { previous: filing, length }
      found.push(neighbor)
    }
  }

  found
}

spec fn Links.has_seen_around(
  self,
  avoided: [Filing],
  visits: Map<Filing, Visit>,
  filing: Filing,
) -> Bool {
  every neighbor: Filing {
    if @has(filing, neighbor) { visits.has(neighbor) or avoided.has(neighbor) }
  }
}

spec fn Links.only_adds(
  self,
  before: Map<Filing, Visit>,
  after: Map<Filing, Visit>,
  frontier: [Filing],
  length: Int,
  added: [Filing],
) -> Bool {
  every filing: Filing {
    if added.has(filing) {
      not before.has(filing)
        and after.get(filing) is some(visit)
        and visit.length == length
        and frontier.has(visit.previous)
        and @has(visit.previous, filing)
    } else {
      after.get(filing) == before.get(filing)
    }
  }
}

// The chain by which the search came to the filing, beginning with the approach.
fn trace_back(visits: Map<Filing, Visit>, approach: [Filing], filing: Filing) -> Chain {
  require visits.has(filing)
  proved require is_forest(visits, approach.size)
  claim result.end() == filing and result.length() == visits[filing].length
  claim every i in 0..approach.size { result.filings[i] == approach[i] }
  claim visits.get(result.filings[approach.size])?.length == approach.size
  claim every links: Links {
    if links.has_steps(visits, approach.size) {
      every i in approach.size..result.length() {
        links.has(result.filings[i], result.filings[i + 1])
      }
    }
  }

  claim terminates
  decreases visits[filing].length

  if visits[filing].length == approach.size { return Chain { filings: approach + [filing] } }

  // allow(deep-input): A chain has at most `max_reach` links.
  trace_back(visits, approach, visits[filing].previous).then(filing)
}
