// Work that a command leaves for later: places where a case may find citations that it lacks. A
// lead is saved with the command that caused it, so a crash can't lose one.
import server/store
import ./cases { Clerk }
import ./chain { Chain }
import ./links { Links }
import ./numbers { Filing }

// What to do at the end of a lead's chain.
pub type Task =
  | read(first: Int)  // Read that filing's citations, from this one on.
  | explore           // Read all of its citations, and those of the relatives beyond it.

// The chain starts at the case that may be told something.
pub data Lead { chain: Chain, task: Task }

fn Task.includes(self, other: Task) -> Bool {
  match (self, other) {
    (:explore, _) => true
    (:read(_), :explore) => false
    (:read(first), :read(other_first)) => first <= other_first
  }
}

// The clerk, the case, the chain's length and its end. So a case hears from nearer relatives first.
type LeadKey = (Clerk, Filing, Int, Filing)

pub type Leads { waiting: store.Table<LeadKey, Lead> = store.Table() }
pub Leads is store.Tables

pub fn Leads.new() -> Leads { Leads {} }

pub spec fn Leads.are_real(self, links: Links) -> Bool {
  every key: LeadKey {
    if @waiting.row(key) is some(lead) { links.is_real(lead.chain) }
  }
}

// Two leads to the same place are merged, so they don't pile up while a clerk is away.
pub fn Leads.add(edit self, clerk: Clerk, take lead: Lead) {
  key: LeadKey = (clerk, lead.chain.start(), lead.chain.length(), lead.chain.end())
  if @waiting.get(key) is some(earlier) and earlier.task.includes(lead.task) { return }
  @waiting.put(key, lead)
}

pub fn Leads.take_first(edit self, clerk: Clerk) -> Lead? {
  (key, lead) = try @waiting.all().under(clerk).limit(1).to_list().first()
  @waiting.remove(key)
  lead
}

// The clerks who have any leads. It reads one row for each.
pub fn Leads.clerks(self) -> List<Clerk> {
  var clerks = List<Clerk>(), next = @waiting.all().limit(1).keys()
  while next is [(clerk, _, _, _)] {
    clerks.push(clerk)
    next = @waiting.all().after(clerk).limit(1).keys()
  }

  clerks
}
