// A route through a family.
import ./numbers { Filing }

pub const max_reach = 32

// The most links that may lie between a case and a relative whose citations it hears of.
pub type Reach = Int where 1 <= it <= max_reach

// Filings in a row, each linked to the next.
pub data Chain { filings: List<Filing> } where filings.size >= 1

// A chain's length and its end. A case hears from its relatives in this order, so the nearer first.
pub type Place = (Int, Filing)

pub fn Chain.at(filing: Filing) -> Chain { Chain { filings: [filing] } }

pub fn Chain.start(self) -> Filing { @filings[0] }

pub fn Chain.end(self) -> Filing { @filings[@filings.size - 1] }

// The filings before its end.
pub fn Chain.approach(self) -> [Filing] { @filings[..@length()] }

// The number of links.
pub fn Chain.length(self) -> Size { @filings.size - 1 }

pub fn Chain.place(self) -> Place { (@length(), @end()) }

// About the most memory that a lead or a notice with this chain can take. It's a round estimate,
// which allows 100 bytes for each number: up to 64 characters, and the store's overhead. Beside the
// chain's own numbers it allows for five more, which cover the clerk, the document and the keys.
pub fn Chain.bytes(self) -> Int { 100 * (@filings.size + 5) }

// Whether it crosses the link between these two, in either direction.
pub fn Chain.uses_link(self, first: Filing, second: Filing) -> Bool {
  any i in 1..@filings.size {
    (@filings[i - 1] == first and @filings[i] == second)
      or (@filings[i - 1] == second and @filings[i] == first)
  }
}

pub fn Chain.then(take self, next: Filing) -> Chain { Chain { filings: @filings + [next] } }

pub fn Chain.reversed(self) -> Chain { Chain { filings: @filings.reversed() } }
