// How far apart filings are, and what a walk or a new link has to do with that. None of this runs.
part of links

// Whether some chain of at most `length` links leads from one to the other.
spec fn Links.is_within(self, from: Filing, to: Filing, length: Int) -> Bool {
  decreases length

  if length <= 0 { return from == to }
  @is_within(from, to, length - 1)
    or any via: Filing { @has(via, to) and @is_within(from, via, length - 1) }
}

spec fn Links.least_length(self, from: Filing, to: Filing, most: Int) -> Int {
  require most >= 0
  decreases most
  claim 0 <= result <= most + 1
  claim every length in 0..=most { @is_within(from, to, length) == (result <= length) }

  if not @is_within(from, to, most) { return most + 1 }
  if most == 0 { 0 } else { @least_length(from, to, most - 1) }
}

// The length of the shortest chain, or `max_reach + 1` if there's none within any reach.
pub spec fn Links.distance(self, from: Filing, to: Filing) -> Int {
  opaque

  claim 0 <= result <= max_reach + 1
  claim (result == 0) == (from == to)

  @least_length(from, to, max_reach)
}

proof fn link_adds_at_most_one(links: Links, from: Filing, via: Filing, to: Filing) {
  require links.has(via, to)
  claim links.distance(from, to) <= links.distance(from, via) + 1
}

// Whether a shortest chain ends with the link from `via`.
spec fn Links.arrives_by(self, from: Filing, via: Filing, to: Filing) -> Bool {
  @has(via, to) and @distance(from, via) == @distance(from, to) - 1
}

proof fn shortest_chain_has_last_link(links: Links, from: Filing, to: Filing) {
  require from != to, links.distance(from, to) <= max_reach
  claim any via: Filing { links.arrives_by(from, via, to) }

  length = links.distance(from, to)
  prove links.is_within(from, to, length) and not links.is_within(from, to, length - 1)
  prove every via: Filing {
    if links.has(via, to) and links.is_within(from, via, length - 1) {
      links.arrives_by(from, via, to)
    }
  }
}

pub proof fn no_chain_is_shorter(links: Links, chain: Chain, index: Int) {
  require links.is_real(chain), 0 <= index < chain.filings.size
  claim links.distance(chain.start(), chain.filings[index]) <= index
  decreases index

  if index > 0 { no_chain_is_shorter(links, chain, index - 1) }
}

// ## Walks

proof fn complete_walk_finds_shortest(links: Links, walk: Walk, reach: Reach) {
  require walk.follows(links), walk.is_complete(links, reach)
  claim walk.finds_shortest(links, reach)

  prove every filing, visit in walk.visits {
    links.distance(walk.start.start(), filing) <= visit.length
  } by {
    no_visit_is_shorter(links, walk, filing)
  }

  prove every filing: Filing {
    distance = links.distance(walk.start.start(), filing)
    if walk.start.length() + links.distance(walk.start.end(), filing) <= distance <= reach {
      walk.visits.get(filing) is some(visit) and visit.length <= distance
    }
  } by {
    complete_walk_arrives(links, walk, reach, filing)
  }
}

proof fn no_visit_is_shorter(links: Links, walk: Walk, filing: Filing) {
  require walk.follows(links), walk.visits.has(filing)
  claim links.distance(walk.start.start(), filing) <= walk.visits[filing].length
  decreases walk.visits[filing].length

  if filing == walk.start.end() {
    no_chain_is_shorter(links, walk.start, walk.start.length())
  } else {
    no_visit_is_shorter(links, walk, walk.visits[filing].previous)
    link_adds_at_most_one(links, walk.start.start(), walk.visits[filing].previous, filing)
  }
}

proof fn complete_walk_arrives(links: Links, walk: Walk, reach: Reach, filing: Filing) {
  spec distance = links.distance(walk.start.start(), filing)

  require walk.follows(links), walk.is_complete(links, reach)
  require walk.start.length() + links.distance(walk.start.end(), filing) <= distance <= reach

  claim walk.visits.get(filing) is some(visit) and visit.length <= distance

  decreases links.distance(walk.start.end(), filing)

  if filing != walk.start.end() {
    // The walk won't turn back through `start`, but all of that is nearer than this filing.
    prove every i in 0..walk.start.filings.size { walk.start.filings[i] != filing } by {
      no_chain_is_shorter(links, walk.start, i)
    }

    shortest_chain_has_last_link(links, walk.start.end(), filing)
    prove every via: Filing {
      if links.arrives_by(walk.start.end(), via, filing) {
        walk.visits.get(filing) is some(visit) and visit.length <= distance
      }
    } by {
      link_adds_at_most_one(links, walk.start.start(), via, filing)
      triangle(links, walk.start.start(), walk.start.end(), via)
      no_chain_is_shorter(links, walk.start, walk.start.length())
      complete_walk_arrives(links, walk, reach, via)
    }
  }
}

proof fn triangle(links: Links, from: Filing, middle: Filing, to: Filing) {
  claim links.distance(from, to) <= links.distance(from, middle) + links.distance(middle, to)
  decreases links.distance(middle, to)

  if middle != to and links.distance(middle, to) <= max_reach {
    shortest_chain_has_last_link(links, middle, to)
    prove every via: Filing {
      if links.arrives_by(middle, via, to) {
        links.distance(from, to) <= links.distance(from, middle) + links.distance(middle, to)
      }
    } by {
      triangle(links, from, middle, via)
      link_adds_at_most_one(links, from, via, to)
    }
  }
}

pub proof fn way_back_is_no_longer(links: Links, from: Filing, to: Filing) {
  require links.is_symmetric()
  claim links.distance(to, from) <= links.distance(from, to)
  decreases links.distance(from, to)

  if from != to and links.distance(from, to) <= max_reach {
    shortest_chain_has_last_link(links, from, to)
    prove every via: Filing {
      if links.arrives_by(from, via, to) { links.distance(to, from) <= links.distance(from, to) }
    } by {
      way_back_is_no_longer(links, from, via)
      link_adds_at_most_one(links, to, to, via)
      triangle(links, to, via, from)
    }
  }
}

// ## A new link

pub proof fn new_link_lengthens_nothing(before: Links, after: Links, from: Filing, to: Filing) {
  require after.has_all_of(before)
  claim after.distance(from, to) <= before.distance(from, to)
  decreases before.distance(from, to)

  if from != to and before.distance(from, to) <= max_reach {
    shortest_chain_has_last_link(before, from, to)
    prove every via: Filing {
      if before.arrives_by(from, via, to) { after.distance(from, to) <= before.distance(from, to) }
    } by {
      new_link_lengthens_nothing(before, after, from, via)
      link_adds_at_most_one(after, from, via, to)
    }
  }
}

// Whether the new link from `near` brings `far` closer, and is on a shortest chain.
pub spec fn is_shortcut(
  before: Links,
  after: Links,
  near: Filing,
  far: Filing,
  from: Filing,
  to: Filing,
) -> Bool {
  length = before.distance(from, near) + 1
  length < before.distance(from, far)
    and length + after.distance(far, to) <= after.distance(from, to)
}

pub proof fn closer_only_by_shortcut(
  before: Links,
  after: Links,
  first: Filing,
  second: Filing,
  from: Filing,
  to: Filing,
) {
  spec is_explained = is_shortcut(before, after, first, second, from, to)
    or is_shortcut(before, after, second, first, from, to)

  require after.adds_only(before, first, second)
  require after.distance(from, to) < before.distance(from, to)

  claim is_explained

  decreases after.distance(from, to)

  shortest_chain_has_last_link(after, from, to)
  prove every via: Filing {
    if after.arrives_by(from, via, to) { is_explained }
  } by {
    if after.distance(from, via) < before.distance(from, via) {
      closer_only_by_shortcut(before, after, first, second, from, via)
    } else if before.has(via, to) {
      link_adds_at_most_one(before, from, via, to)
    }
  }
}

// ## A link that's taken back

// A link that's out of a case's reach matters to no chain that's within it.
pub proof fn distant_link_is_not_missed(
  before: Links,
  after: Links,
  first: Filing,
  second: Filing,
  chain: Chain,
  reach: Reach,
) {
  require before.adds_only(after, first, second), before.is_real(chain)
  require chain.length() <= reach < before.distance(chain.start(), first)
  claim not chain.uses_link(first, second) and after.is_real(chain)
  claim every to: Filing {
    if chain.length() + before.distance(chain.end(), to) <= reach {
      after.distance(chain.end(), to) <= before.distance(chain.end(), to)
    }
  } by {
    if after.distance(chain.end(), to) > before.distance(chain.end(), to) {
      closer_only_by_shortcut(after, before, first, second, chain.end(), to)
      new_link_lengthens_nothing(after, before, chain.end(), first)
      link_adds_at_most_one(before, chain.end(), second, first)
      triangle(before, chain.start(), chain.end(), first)
      no_chain_is_shorter(before, chain, chain.length())
    }
  }

  prove every i in 0..chain.filings.size { chain.filings[i] != first } by {
    no_chain_is_shorter(before, chain, i)
  }
}
