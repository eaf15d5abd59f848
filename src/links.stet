// The links between filings, which join them into families.
import server/store
import ./numbers { Filing }
import ./refusal { Refusal }

data Link {}

// A relationship counts in both directions, so each link is stored from both of its ends.
pub type Links { pairs: store.Table<(Filing, Filing), Link> = store.Table() }
pub Links is store.Tables

pub fn Links.new() -> Links { Links {} }

pub fn Links.has(self, from: Filing, to: Filing) -> Bool { @pairs.has((from, to)) }

pub fn Links.add(edit self, first: Filing, second: Filing) {
  if first == second { fail Refusal.self_link }
  @pairs.put((first, second), Link {})
  @pairs.put((second, first), Link {})
}
