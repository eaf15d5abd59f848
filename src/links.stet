// The links between filings, which join them into families.
part distances, nearest, spreading

import server/store
import ./chain { Chain, Reach, max_reach }
import ./numbers { Filing }
import ./refusal { Refusal }

// One change may visit a whole family, so this bounds how long it holds up the others.
const max_links_per_family = 10_000

data Link {}

// A relationship counts in both directions, so each link is stored from both of its ends.
pub type Links { pairs: store.Table<(Filing, Filing), Link> = store.Table() }
pub Links is store.Tables

pub fn Links.new() -> Links { Links {} }

pub fn Links.has(self, from: Filing, to: Filing) -> Bool { @pairs.has((from, to)) }

pub spec fn Links.is_real(self, chain: Chain) -> Bool {
  every i in 1..chain.filings.size { @has(chain.filings[i - 1], chain.filings[i]) }
}

pub fn Links.has_chain(self, chain: Chain) -> Bool {
  claim result == @is_real(chain)

  for i in 1..chain.filings.size {
    if not @has(chain.filings[i - 1], chain.filings[i]) { return false }
  }

  true
}

pub spec fn Links.is_symmetric(self) -> Bool {
  every from: Filing, to: Filing { @has(from, to) == @has(to, from) }
}

pub spec fn Links.has_all_of(self, before: Links) -> Bool {
  every from: Filing, to: Filing {
    if before.has(from, to) { @has(from, to) }
  }
}

// Whether these are the links of `before`, and one between `first` and `second`.
pub spec fn Links.adds_only(self, before: Links, first: Filing, second: Filing) -> Bool {
  every from: Filing, to: Filing {
    @has(from, to)
      == (before.has(from, to) or (from, to) == (first, second) or (to, from) == (first, second))
  }
}

// Whether these are the links of `before`, less any between `first` and `second`.
pub spec fn Links.removes_only(self, before: Links, first: Filing, second: Filing) -> Bool {
  every from: Filing, to: Filing {
    @has(from, to)
      == (before.has(from, to) and (from, to) != (first, second) and (to, from) != (first, second))
  }
}

pub spec fn Links.has_no_self_link(self) -> Bool {
  every filing: Filing { not @has(filing, filing) }
}

fn Links.neighbors(self, filing: Filing) -> List<Filing> {
  claim result.all_distinct(other => other)
  claim every other: Filing { result.has(other) == @has(filing, other) }

  @pairs.all().under(filing).keys().map(pair => pair.1)
}

// A list of links, which has each from both of its ends.
spec data Ends { pairs: List<(Filing, Filing)> }

// Whether the list has every link of this filing.
spec fn Links.is_listed(self, ends: Ends, filing: Filing) -> Bool {
  every other: Filing {
    if @has(filing, other) { ends.pairs.has((filing, other)) }
  }
}

// Whether the list has every link of the member's family. It may have others too.
spec fn Links.lists_family(self, ends: Ends, member: Filing) -> Bool {
  @is_listed(ends, member) and every pair in ends.pairs { @is_listed(ends, pair.1) }
}

// Whether the two families, and a link between them, come to no more than `max_links` links.
pub spec fn Links.has_room_for(self, first: Filing, second: Filing, max_links: Int) -> Bool {
  any ends: Ends {
    ends.pairs.size / 2 <= max_links
      and ends.pairs.has((first, second))
      and ends.pairs.has((second, first))
      and @lists_family(ends, first)
  }
}

// If this fails, the link may have been added, so discard the draft.
pub fn Links.add(edit self, first: Filing, second: Filing, max_links: Int = max_links_per_family) {
  claim if succeeds { @adds_only(old self, first, second) }
  claim if first == second {
    fails :self_link
  } else if (old self).has_room_for(first, second, max_links) {
    succeeds
  } else {
    fails :family_too_large
  }

  if first == second { fail Refusal.self_link }
  @pairs.put((first, second), Link {})
  @pairs.put((second, first), Link {})
  if @count_in_family(first) > max_links { fail Refusal.family_too_large }
}

pub fn Links.remove(edit self, first: Filing, second: Filing) {
  claim @removes_only(old self, first, second)

  @pairs.remove((first, second))
  @pairs.remove((second, first))
}

fn Links.count_in_family(self, member: Filing) -> Int {
  // It's the size of the shortest list that has the whole family.
  claim any ends: Ends {
    @lists_family(ends, member) and result == ends.pairs.size / 2
  }

  claim every ends: Ends {
    if @lists_family(ends, member) { result <= ends.pairs.size / 2 }
  }

  var seen = Set.of([member]), waiting: List<Filing> = [member], link_ends = 0
  spec var counted = Ends { pairs: [] }
  while waiting.pop() is some(filing) {
    invariant link_ends == counted.pairs.size and @is_counting(member, seen, waiting, counted)
    invariant every each in seen { waiting.has(each) or @is_listed(counted, each) }

    neighbors = @neighbors(filing)
    for index, neighbor in neighbors {
      invariant link_ends == counted.pairs.size and @is_counting(member, seen, waiting, counted)
      invariant seen.has(filing) and not waiting.has(filing)
      invariant every each in seen {
        each == filing or waiting.has(each) or @is_listed(counted, each)
      }

      invariant every other: Filing {
        counted.pairs.has((filing, other)) == neighbors[..index].has(other)
      }

      link_ends += 1
      spec counted = Ends { pairs: counted.pairs + [(filing, neighbor)] }
      if seen.add(neighbor) { waiting.push(neighbor) }
    }
  }

  prove @lists_family(counted, member)
  prove every ends: Ends {
    if @lists_family(ends, member) { counted.pairs.size <= ends.pairs.size }
  } by {
    pigeonhole(counted.pairs, pair => pair, ends.pairs)
  }

  link_ends / 2
}

// Whether only the family has been seen, and no link has been counted twice from the same end.
spec fn Links.is_counting(
  self,
  member: Filing,
  seen: Set<Filing>,
  waiting: [Filing],
  counted: Ends,
) -> Bool {
  seen.has(member)
    and waiting.all_distinct(each => each)
    and counted.pairs.all_distinct(pair => pair)
    and (every each in waiting { seen.has(each) })
    and (every pair in counted.pairs {
      @has(pair.0, pair.1) and seen.has(pair.0) and seen.has(pair.1) and not waiting.has(pair.0)
    })
    and every ends: Ends, each: Filing {
      if @lists_family(ends, member) and seen.has(each) { @is_listed(ends, each) }
    }
}

// The filings that a walk found, nearest first. Most of their chains are never needed, so each is
// built only when it's asked for.
pub type Walk { pub readonly start: Chain, pub readonly visits: Map<Filing, Visit> }
  claim is_tree(@start, @visits)

// It's a forest whose only source is the end of `start`.
spec fn is_tree(start: Chain, visits: Map<Filing, Visit>) -> Bool {
  is_forest(visits, start.length()) and has_sources(visits, start.length(), [start.end()])
}

pub spec fn Walk.follows(self, links: Links) -> Bool {
  links.is_real(@start) and every filing, visit in @visits {
    filing == @start.end() or links.has(visit.previous, filing)
  }
}

spec fn Walk.is_complete(self, links: Links, reach: Int) -> Bool {
  links.has_spread(@start.approach(), @visits, reach)
}

// Whether the walk came by a shortest chain to each filing in reach that has one through the end of
// `start`. If `start` is a single filing, that's all of them.
pub spec fn Walk.finds_shortest(self, links: Links, reach: Int) -> Bool {
  every filing: Filing {
    distance = links.distance(@start.start(), filing)
    (if @visits.get(filing) is some(visit) { distance <= visit.length } else { true })
      and if @start.length() + links.distance(@start.end(), filing) <= distance <= reach {
        @visits.get(filing)?.length == distance
      } else {
        true
      }
  }
}

// Continues `start` in every direction, without turning back through it, until the whole chain is
// `reach` links long. It finds the shortest such chain to each filing, including `start`'s end.
pub fn Links.walk(self, start: Chain, reach: Reach) -> Walk {
  claim result.start == start
  claim if @is_real(start) { result.follows(self) }
  claim every _, visit in result.visits { visit.length <= max(reach, start.length()) }
  claim result.is_complete(self, reach)
  claim if @is_real(start) { result.finds_shortest(self, reach) } by {
    complete_walk_finds_shortest(self, result, reach)
  }

  Walk { start, visits: @spread(start.approach(), [start.end()], reach) }
}

pub fn Walk.chain_to(self, filing: Filing) -> Chain {
  require @visits.has(filing)
  claim result.start() == @start.start() and result.end() == filing
  claim result.length() == @visits[filing].length
  claim every links: Links {
    if @follows(links) { links.is_real(result) }
  }

  claim terminates

  trace_back(@visits, @start.approach(), filing)
}

// A walk misses no relative: if any chain within the reach leads to it, the walk finds one as
// short.
pub proof fn walk_misses_nobody(links: Links, chain: Chain, reach: Reach) {
  require links.is_real(chain) and chain.length() <= reach
  claim links.walk(Chain.at(chain.start()), reach).visits.get(chain.end()) is some(visit)
    and visit.length <= chain.length()

  // The walk keeps up with the chain at each of its filings.
  spec visits = links.walk(Chain.at(chain.start()), reach).visits
  prove every i in 0..chain.filings.size {
    visits.get(chain.filings[i]) is some(visit) and visit.length <= i
  }
}
