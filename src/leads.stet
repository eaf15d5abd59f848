// Work that a command leaves for later: places where a case may find citations that it lacks. A
// lead is saved with the command that caused it, so a crash can't lose one.
//
// A lead is *broken* once a link of its chain is taken back. There may be millions of those, so
// they stay here, counting for nothing, until their turn comes.
import server/store
import ./cases { Clerk }
import ./chain { Chain, Place }
import ./links { Links }
import ./numbers { Filing }

// What to do at the end of a lead's chain.
pub type Task =
  | read(first: Int)  // Read that filing's citations, from this one on.
  | explore           // Read all of its citations, and those of the relatives beyond it.
  | sweep             // Read all of its citations, and those of every relative in a later place.

// The chain starts at the case that may be told something.
pub data Lead { chain: Chain, task: Task }

// The lead that starts a case's catch-up over. It explores from the case itself, so it comes to all
// that any other lead of that case could.
pub fn Lead.starting_over(case: Filing) -> Lead { Lead { chain: Chain.at(case), task: :explore } }

pub fn Task.includes(self, other: Task) -> Bool {
  match (self, other) {
    (:sweep, _) | (:explore, :explore | :read(_)) => true
    (_, :sweep) | (:read(_), :explore) => false
    (:read(first), :read(other_first)) => first <= other_first
  }
}

// The clerk, the case and the chain's place.
pub type LeadKey = (Clerk, Filing, Int, Filing)

pub type Leads { waiting: store.Table<LeadKey, Lead> = store.Table() }
pub Leads is store.Tables

pub fn Leads.new() -> Leads { Leads {} }

pub spec fn key_of(clerk: Clerk, chain: Chain) -> LeadKey {
  (clerk, chain.start(), chain.length(), chain.end())
}

pub spec fn Task.is_valid(self) -> Bool { not (self is :read(first) and first < 0) }

// Each lead is under the key that describes it.
pub spec fn Leads.are_filed(self) -> Bool {
  every key: LeadKey {
    if @waiting.row(key) is some(lead) { key == key_of(key.0, lead.chain) and lead.task.is_valid() }
  }
}

pub spec fn Leads.lead(self, key: LeadKey) -> Lead? { @waiting.row(key) }

// What the lead under this key would do, unless it's broken.
pub spec fn Leads.task(self, links: Links, key: LeadKey) -> Task? {
  if @lead(key) is some(lead) and links.is_real(lead.chain) { lead.task } else { none }
}

pub spec fn Leads.has_any_for(self, clerk: Clerk) -> Bool {
  any key: LeadKey { key.0 == clerk and @lead(key) is not none }
}

// Whether the lead under this key would do all of the task.
pub spec fn Leads.has(self, links: Links, key: LeadKey, task: Task) -> Bool {
  @task(links, key) is some(waiting) and waiting.includes(task)
}

// Whether the clerk has a lead that explores from the case itself.
pub spec fn Leads.starts_over(self, links: Links, clerk: Clerk, case: Filing) -> Bool {
  @has(links, (clerk, case, 0, case), :explore)
}

// Whether no work of `before` has been lost or misfiled.
pub spec fn Leads.builds_on(self, before: Leads, links: Links) -> Bool {
  (if before.are_filed() { @are_filed() } else { true })
    and (every key: LeadKey { before.lead(key) is none or @lead(key) is not none })
    and every key: LeadKey {
      if before.task(links, key) is some(task) { @has(links, key, task) }
    }
}

pub spec fn Leads.bytes(self) -> Int { @waiting.sum(lead => lead.chain.bytes()) }

// The two measures of the work that's left, if there are citations only in these places, and no
// filing has over `most` of them.
pub spec fn Leads.left_to_explore(self, places: [Place]) -> Int {
  @waiting.sum(lead => lead.explorations(places))
}

pub spec fn Leads.left_to_read(self, most: Size) -> Int {
  @waiting.sum(lead => lead.task.reads(most))
}

pub spec fn Lead.explorations(self, places: [Place]) -> Int {
  if @task is :read(_) { 0 } else { 1 + count_after(places, @chain.place()) }
}

pub spec fn count_after(places: [Place], last: Place) -> Int {
  claim result >= 0

  places.count(place => last < place)
}

pub proof fn fewer_come_later(places: [Place], last: Place, next: Place) {
  require last < next
  claim count_after(places, next) + Int(places.has(next)) <= count_after(places, last)
}

pub spec fn Task.reads(self, most: Int) -> Int {
  if self is :read(first) { 1 + max(most - first, 0) } else { 0 }
}

// Neither measure can go down forever.
pub proof fn work_is_never_negative(leads: Leads, places: [Place], most: Size) {
  claim leads.left_to_explore(places) >= 0 and leads.left_to_read(most) >= 0
}

// Two leads to the same place are merged, unless the earlier is broken.
pub fn Leads.add(edit self, links: Links, clerk: Clerk, take lead: Lead) {
  claim if links.is_real(lead.chain) { @has(links, key_of(clerk, lead.chain), lead.task) }
  claim if links.is_real(lead.chain) and lead.task.is_valid() { @builds_on(old self, links) }
  claim @bytes() <= (old self).bytes() + lead.chain.bytes()
  claim every places: List<Place> {
    @left_to_explore(places) <= (old self).left_to_explore(places) + lead.explorations(places)
  }

  claim every most: Size {
    @left_to_read(most) <= (old self).left_to_read(most) + lead.task.reads(most)
  }

  key: LeadKey = (clerk, lead.chain.start(), lead.chain.length(), lead.chain.end())
  if @waiting.get(key) is some(earlier) and earlier.task.includes(lead.task) {
    if earlier.chain == lead.chain or links.has_chain(earlier.chain) { return }
  }

  @waiting.put(key, lead)
}

pub fn Leads.has_any_from(self, clerk: Clerk, case: Filing) -> Bool {
  claim every key: LeadKey {
    if key.0 == clerk and key.1 == case and @lead(key) is not none { result }
  }

  @waiting.count_under((clerk, case)) > 0
}

// The case whose turn it is.
pub fn Leads.first_case(self, clerk: Clerk) -> Filing? {
  (_, case, _, _) = try @waiting.all().under(clerk).limit(1).keys().first()
  case
}

pub fn Leads.take_first(edit self, clerk: Clerk) -> Lead? {
  claim if result is none { identical(self, old self) }
  claim (result is not none) == (old self).has_any_for(clerk)
  claim if result is some(lead) {
    @bytes() <= (old self).bytes()
      and (every places: List<Place> {
        @left_to_explore(places) == (old self).left_to_explore(places) - lead.explorations(places)
      })
      and every most: Size {
        @left_to_read(most) == (old self).left_to_read(most) - lead.task.reads(most)
      }
  }

  claim if result is some(lead) and (old self).are_filed() {
    @are_filed() and (old self).lead(key_of(clerk, lead.chain)) == lead and every key: LeadKey {
      @lead(key) == if key == key_of(clerk, lead.chain) { none } else { (old self).lead(key) }
    }
  }

  (key, lead) = try @waiting.all().under(clerk).limit(1).to_list().first()
  @waiting.remove(key)
  lead
}

// The first keys after this one, or the first of all.
pub fn Leads.keys_after(self, last: LeadKey?, limit: Int) -> List<LeadKey> {
  @waiting.all().after(last).limit(limit).keys()
}

// Removes the lead, and starts its case over.
pub fn Leads.fold(edit self, key: LeadKey) {
  claim if (old self).are_filed() { @are_filed() }
  claim every links: Links {
    if (old self).are_filed() { @starts_over(links, key.0, key.1) }
  }

  claim every other: LeadKey {
    other == key or other == (key.0, key.1, 0, key.1) or @lead(other) == (old self).lead(other)
  }

  (clerk, case, _, _) = key
  from_case: LeadKey = (clerk, case, 0, case)
  if key != from_case { @waiting.remove(key) }
  if @waiting.get(from_case)?.task is not some(:explore) {
    @waiting.put(from_case, Lead.starting_over(case))
  }
}

// The clerks who have any leads. It reads one row for each. That it leaves nobody out is only
// tested, since the store's claims don't say how `after` orders a key of four parts.
pub fn Leads.clerks(self) -> List<Clerk> {
  claim every clerk in result { @has_any_for(clerk) }

  var clerks = List<Clerk>(), next = @waiting.all().limit(1).keys()
  while next is [(clerk, _, _, _)] {
    invariant every key in next { @lead(key) is not none }

    clerks.push(clerk)
    next = @waiting.all().after(clerk).limit(1).keys()
  }

  clerks
}
