// A walk from many filings at once, which finds the nearest of them to each of their relatives. It
// visits each family once, however many of them are in it.
//
// It shares its search with `Links.walk`, but not its type or its claims. All of a Walk's chains
// begin with one chain, so they can be measured against the distances from that one's start. Here
// each chain begins at its own source, and all that can be said is that no source is nearer.
part of links

// A source's own visit has a length of 0.
pub type Nearest { pub readonly visits: Map<Filing, Visit> }
  claim is_forest(@visits, 0)

// Whether each visit leads back to one of the sources, by real links.
pub spec fn Nearest.follows(self, links: Links, sources: [Filing]) -> Bool {
  every filing, visit in @visits {
    if visit.length == 0 { sources.has(filing) } else { links.has(visit.previous, filing) }
  }
}

pub fn Links.find_nearest(self, sources: [Filing]) -> Nearest {
  claim result.follows(self, sources)
  claim every source: Filing, filing: Filing {
    if sources.has(source) and @distance(source, filing) <= max_reach {
      result.visits.get(filing) is some(visit) and visit.length <= @distance(source, filing)
    }
  } by {
    spreading_arrives(self, result.visits, source, filing)
  }

  Nearest { visits: @spread([], sources, max_reach) }
}

proof fn spreading_arrives(
  links: Links,
  visits: Map<Filing, Visit>,
  source: Filing,
  filing: Filing,
) {
  require visits.get(source)?.length == 0, links.distance(source, filing) <= max_reach
  require links.has_spread([], visits, max_reach)
  claim visits.get(filing) is some(visit) and visit.length <= links.distance(source, filing)

  decreases links.distance(source, filing)

  if filing != source {
    shortest_chain_has_last_link(links, source, filing)
    prove every via: Filing {
      if links.arrives_by(source, via, filing) {
        visits.get(filing) is some(visit) and visit.length <= links.distance(source, filing)
      }
    } by {
      spreading_arrives(links, visits, source, via)
    }
  }
}

// The chain from the nearest source.
pub fn Nearest.chain_to(self, filing: Filing) -> Chain {
  require @visits.has(filing)
  claim result.end() == filing and result.length() == @visits[filing].length
  claim @visits.get(result.start())?.length == 0
  claim every links: Links, sources: List<Filing> {
    if @follows(links, sources) { links.is_real(result) }
  }

  claim terminates

  trace_back(@visits, [], filing)
}
