// The links between filings, which join them into families.
import server/store
import ./chain { Chain, Reach }
import ./numbers { Filing }
import ./refusal { Refusal }

// One change may visit a whole family, so this bounds how long it holds up the others.
const max_links_per_family = 10_000

data Link {}

// A relationship counts in both directions, so each link is stored from both of its ends.
pub type Links { pairs: store.Table<(Filing, Filing), Link> = store.Table() }
pub Links is store.Tables

pub fn Links.new() -> Links { Links {} }

pub fn Links.has(self, from: Filing, to: Filing) -> Bool { @pairs.has((from, to)) }

pub fn Links.is_real(self, chain: Chain) -> Bool {
  every i in 1..chain.filings.size { @has(chain.filings[i - 1], chain.filings[i]) }
}

fn Links.neighbors(self, filing: Filing) -> List<Filing> {
  @pairs.all().under(filing).keys().map(pair => pair.1)
}

// If this fails, the link may have been added, so discard the draft.
pub fn Links.add(edit self, first: Filing, second: Filing, max_links: Int = max_links_per_family) {
  if first == second { fail Refusal.self_link }
  @pairs.put((first, second), Link {})
  @pairs.put((second, first), Link {})
  if @count_in_family(first) > max_links { fail Refusal.family_too_large }
}

fn Links.count_in_family(self, member: Filing) -> Int {
  var seen = Set.of([member]), waiting: List<Filing> = [member], link_ends = 0
  while waiting.pop() is some(filing) {
    for neighbor in @neighbors(filing) {
      link_ends += 1
      if seen.add(neighbor) { waiting.push(neighbor) }
    }
  }

  link_ends / 2
}

// How a walk came to a filing: by a chain of `length` links, whose last is from `previous`.
pub data Visit { previous: Filing, length: Int }

// The filings that a walk found, nearest first. Most of their chains are never needed, so each is
// built only when it's asked for.
pub type Walk { pub readonly start: Chain, pub readonly visits: Map<Filing, Visit> }

// Continues `start` in every direction, without turning back through it, until the whole chain is
// `reach` links long. It finds the shortest such chain to each filing, including `start`'s end.
pub fn Links.walk(self, start: Chain, reach: Reach) -> Walk {
  var visits = Map<Filing, Visit>(), frontier: List<Filing> = [start.end()]
  visits[start.end()] = Visit { previous: start.end(), length: start.length() }
  for length in start.length()..reach {
    var next = List<Filing>()
    for filing in frontier {
      for neighbor in @neighbors(filing) {
        if visits.has(neighbor) or start.filings.has(neighbor) { continue }
        visits[neighbor] = Visit { previous: filing, length: length + 1 }
        next.push(neighbor)
      }
    }

    frontier = next
  }

  Walk { start, visits }
}

pub fn Walk.chain_to(self, filing: Filing) -> Chain {
  if filing == @start.end() { return copy @start }
  @chain_to(@visits[filing].previous).then(filing)
}
