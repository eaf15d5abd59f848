// Work that a command leaves for later: places where a case may find citations that it lacks. A
// lead is saved with the command that caused it, so a crash can't lose one.
import server/store
import ./cases { Clerk }
import ./chain { Chain }
import ./numbers { Filing }

// The chain runs from the case to a relative, whose citations are to be read from `first_unread`
// on.
pub data Lead { chain: Chain, first_unread: Int }

// The clerk, the case, the chain's length and its end. So a case hears from nearer relatives first.
type LeadKey = (Clerk, Filing, Int, Filing)

pub type Leads { waiting: store.Table<LeadKey, Lead> = store.Table() }
pub Leads is store.Tables

pub fn Leads.new() -> Leads { Leads {} }

// Two leads to the same place are merged, so they don't pile up while a clerk is away.
pub fn Leads.add(edit self, clerk: Clerk, take lead: Lead) {
  key: LeadKey = (clerk, lead.chain.start(), lead.chain.length(), lead.chain.end())
  if @waiting.get(key) is some(earlier) and earlier.first_unread <= lead.first_unread { return }
  @waiting.put(key, lead)
}

pub fn Leads.take_first(edit self, clerk: Clerk) -> Lead? {
  (key, lead) = try @waiting.all().under(clerk).limit(1).to_list().first()
  @waiting.remove(key)
  lead
}

// The clerks who have any leads. It reads one row for each.
pub fn Leads.clerks(self) -> List<Clerk> {
  var clerks = List<Clerk>(), next = @waiting.all().limit(1).keys()
  while next is [(clerk, _, _, _)] {
    clerks.push(clerk)
    next = @waiting.all().after(clerk).limit(1).keys()
  }

  clerks
}
