// Everything that the broker saves, and what each command does to it. Nothing here waits. A command
// edits a draft, which is discarded if the command is refused.
//
// A command never posts a notice itself, since one link can owe millions of them. It leaves leads,
// and `follow_leads` turns those into notices, a batch at a time.
part corrections, coverage, effects, older_data, promises

import server/saved_state
import server/store
import ./cases { Cases, Clerk, Subscription }
import ./chain { Chain, Place, Reach, max_reach }
import ./equivalents { Equivalents }
import ./holdings { Holdings }
import ./leads { Lead, LeadKey, Leads, Task, key_of }
import ./links { Links, Walk }
import ./mailboxes { Mailboxes, Notice, NoticeKey, max_unacknowledged }
import ./memory { Shortage }
import ./numbers { Document, Filing }
import ./protocol { Command, Correction, Outcome }
import ./refusal { Refusal }

// About how many rows one batch looks at, while other changes wait.
const steps_per_batch = 2_000

// What a batch may still spend. It ends once either has run out.
data Budget { steps: Int, bytes: Int }

fn Budget.has_more(self) -> Bool { @steps > 0 and @bytes > 0 }

pub type Broker {
  links: Links = Links(),
  pub readonly cases: Cases = Cases(),
  equivalents: Equivalents = Equivalents(),
  holdings: Holdings = Holdings(),
  leads: Leads = Leads(),
  pub readonly mailboxes: Mailboxes = Mailboxes(),
  pub readonly is_upgraded: Bool = false,
}

pub Broker is store.Tables

pub Broker is saved_state.Stored {
  fn rules(before: Broker, after: Broker, edit tx: saved_state.Tx) {
    if not tx.skips_proof {
      proved require after.keeps_promises(before)
      proved require after.keeps_covering(before)
      proved require after.leaves_nothing_over(before)
    }
  }
}

pub const database = saved_state.Database<Broker>.new()

pub fn Broker.new() -> Broker { Broker {} }

// ## Facts

pub fn Broker.link(edit self, first: Filing, second: Filing) {
  claim identical(self, Broker { ..old self, links: @links, leads: @leads })
  claim if succeeds { @links.has(first, second) }
  claim if (old @links).has(first, second) { @has_same_work(old self) }
  claim if succeeds and (old @links).is_symmetric() { @links.adds_only(old @links, first, second) }
  claim if succeeds { @keeps_promises(old self) }
  claim if succeeds { @keeps_covering(old self) }

  if @links.has(first, second) { return }
  around_first = @links.walk(Chain.at(first), max_reach)
  around_second = @links.walk(Chain.at(second), max_reach)
  @links.add(first, second)
  @lead_across(around_first, around_second)
  spec halfway = self
  @lead_across(around_second, around_first)
  proof if (old self).is_valid() and (old self).misses_nothing() {
    walks_lead_across(old @links, around_first, around_second, halfway, self)
    walks_lead_across(old @links, around_second, around_first, self, self)
    link_misses_nothing(old self, self, first, second)
  }
}

// Sends the cases around one end of a new link to explore past its other end, if that's now nearer
// to them. Both walks are from before the link was added.
fn Broker.lead_across(edit self, near_side: Walk, far_side: Walk) {
  claim identical(self, Broker { ..old self, leads: @leads })
  spec is_sound = (old @links).is_symmetric()
    and near_side.follows(old @links)
    and (old @links).has(near_side.start.start(), far_side.start.end())
  claim if is_sound { @leads.builds_on(old @leads, @links) }
  claim if is_sound {
    every case, _ in near_side.visits { @is_sent_across(near_side, far_side, case) }
  }

  for case, visit in near_side.visits {
    invariant if is_sound { @leads.builds_on(old @leads, @links) }
    invariant if is_sound {
      every each, _ in near_side.visits {
        _rest.has(each) or @is_sent_across(near_side, far_side, each)
      }
    }

    length = visit.length + 1
    if far_side.visits.get(case) is some(known) and known.length <= length { continue }
    clerk = @cases.clerk_within(case, length) else continue
    chain = near_side.chain_to(case).reversed().then(far_side.start.end())
    @leads.add(@links, clerk, Lead { chain, task: :explore })
  }
}

pub fn Broker.cite(edit self, filing: Filing, document: Document) {
  claim identical(self, Broker {
    ..old self,
    holdings: @holdings,
    leads: @leads,
    mailboxes: @mailboxes,
  })

  claim @holdings.sets_only(old @holdings, filing, document, true)
  claim if (old @holdings).is_cited(filing, document) { @has_same_work(old self) }
  claim if (old self).is_valid() {
    @keeps_needed_notices(old self) and @has_same_acknowledged(old self)
  }

  claim @keeps_promises(old self)
  claim @keeps_covering(old self)

  if @holdings.is_cited(filing, document) { return }
  @withdraw(@notices_repeating(filing, document))
  index = @holdings.add_cited(filing, document)
  prove if (old self).is_valid() { @is_valid() and @has_same_acknowledged(old self) }
  @lead_to_citation(filing, index)
  proof if (old self).is_valid() and (old self).misses_nothing() {
    citation_misses_nothing(old self, self, filing, index, document)
  }
}

fn Broker.notices_repeating(self, case: Filing, document: Document) -> List<NoticeKey> {
  claim every key: NoticeKey {
    result.has(key)
      == (@mailboxes.notice(key) is some(notice)
        and notice.chain.start() == case
        and @equivalents.are_same(notice.document, document))
  }

  @mailboxes.for_case(case)
    .filter(row => @equivalents.are_same(row.1.document, document))
    .map(row => row.0)
}

fn Broker.lead_to_citation(edit self, filing: Filing, index: Int) {
  claim identical(self, Broker { ..old self, leads: @leads })
  spec is_sound = (old @links).is_symmetric() and index >= 0
  claim if is_sound { @leads.builds_on(old @leads, @links) }
  claim if is_sound {
    every case: Filing { @is_sent_to_read(case, filing, index) }
  }

  family = @links.walk(Chain.at(filing), max_reach)
  for case, visit in family.visits {
    invariant if is_sound { @leads.builds_on(old @leads, @links) }
    invariant if is_sound {
      every each, _ in family.visits { _rest.has(each) or @is_sent_to_read(each, filing, index) }
    }

    if case == filing { continue }
    clerk = @cases.clerk_within(case, visit.length) else continue
    @leads.add(@links, clerk, Lead { chain: family.chain_to(case).reversed(), task: :read(index) })
  }
}

// Also withdraws the waiting notices that this shows to be repeats.
pub fn Broker.equate(edit self, first: Document, second: Document) {
  claim identical(self, Broker {
    ..old self,
    equivalents: @equivalents,
    holdings: @holdings,
    mailboxes: @mailboxes,
  })

  claim if succeeds { @equivalents.joins_only(old @equivalents, first, second) }
  claim if succeeds and (old self).is_valid() {
    @equivalents.sets_only(old @equivalents, first, second, first != second)
  }

  claim @holdings.has_same_citations(old @holdings)
  claim if succeeds and (old self).is_valid() {
    @keeps_needed_notices(old self) and @has_same_acknowledged(old self)
  }

  claim if succeeds { @keeps_promises(old self) }
  claim if succeeds { @keeps_covering(old self) }

  were_same = @equivalents.are_same(first, second)
  @equivalents.declare(first, second)
  spec joined = self
  if not were_same { @withdraw(@notices_superseded(@equivalents.group(first))) }
  proof if (old self).is_valid() {
    one_of_each_group_stays(old self, joined, self, first, second)

    // No case has lost a document, so none is owed anything new.
    if (old self).misses_nothing() { covering_new_debts_misses_nothing(old self, self) }
  }
}

// The notices about a document in the group, whose case has had another of the group first.
fn Broker.notices_superseded(self, group: [Document]) -> List<NoticeKey> {
  claim every key: NoticeKey {
    result.has(key)
      == (@mailboxes.notice(key) is some(notice)
        and group.has(notice.document)
        and @is_superseded(notice, group))
  }

  @mailboxes.about(group).filter(row => @is_superseded(row.1, group)).map(row => row.0)
}

fn Broker.is_superseded(self, notice: Notice, group: [Document]) -> Bool {
  group.any(other => @holdings.supersedes(notice.chain.start(), other, notice.document))
}

// ## Subscriptions

// Also changes the reach of a subscription that the clerk already has. A notice that's waiting may
// or may not have been seen, so it can be neither dropped nor sent anew. It has to stay in reach.
pub fn Broker.subscribe(edit self, clerk: Clerk, case: Filing, reach: Reach) {
  claim identical(self, Broker { ..old self, cases: @cases, leads: @leads })
  claim if succeeds {
    @cases.sets_only(old @cases, case, :subscribed(Subscription { clerk, reach }))
  }

  claim if not (old self).is_news(clerk, :subscribe(case, reach)) { @has_same_work(old self) }
  claim if succeeds { @keeps_promises(old self) }
  claim if succeeds { @keeps_covering(old self) }

  subscription = Subscription { clerk, reach }
  if @cases.subscription(case) == subscription { return }
  @cases.set_status(clerk, case, :subscribed(subscription))
  for (_, notice) in @mailboxes.for_case(case) {
    if notice.chain.length() > reach { fail Refusal.unacknowledged }
  }

  @leads.add(@links, clerk, Lead { chain: Chain.at(case), task: :explore })
  proof if (old self).is_valid() and (old self).misses_nothing() {
    subscription_misses_nothing(old self, self, clerk, case, reach)
  }
}

pub fn Broker.unsubscribe(edit self, clerk: Clerk, case: Filing) {
  claim identical(self, Broker { ..old self, cases: @cases })
  claim if succeeds { @cases.sets_only(old @cases, case, :unassigned) }
  claim if succeeds { @keeps_promises(old self) }
  claim if succeeds { @keeps_covering(old self) }

  @cases.set_status(clerk, case, :unassigned)
  if not @mailboxes.for_case(case).is_empty() { fail Refusal.unacknowledged }
}

// The clerk may never read the case's waiting notices now, so they're withdrawn, and the colleague
// catches up on them along with any backlog. That way a full mailbox can't refuse a handover.
pub fn Broker.hand(edit self, clerk: Clerk, case: Filing, colleague: Clerk) -> Outcome {
  claim if succeeds {
    @records_only(old self, clerk, :hand(case, colleague)) and @withdraws_only_handed(old self)
  }

  claim if succeeds and (old self).is_valid() {
    @keeps_needed_notices(old self) and @has_same_acknowledged(old self)
  }

  claim if succeeds { @keeps_promises(old self) }
  claim if succeeds { @keeps_covering(old self) }

  if @cases.status(case) is :closed { fail Refusal.case_closed }
  current = @cases.subscription(case) else fail Refusal.not_your_case
  if current.clerk == colleague { return :unchanged }
  @cases.set_status(clerk, case, :subscribed(Subscription { ..current, clerk: colleague }))
  @withdraw(@mailboxes.for_case(case).map(row => row.0))
  @leads.add(@links, colleague, Lead { chain: Chain.at(case), task: :explore })
  proof if (old self).is_valid() and (old self).misses_nothing() {
    subscription_misses_nothing(old self, self, colleague, case, current.reach)
  }

  :done
}

pub fn Broker.close(edit self, clerk: Clerk, case: Filing) {
  claim identical(self, Broker {
    ..old self,
    cases: @cases,
    holdings: @holdings,
    mailboxes: @mailboxes,
  })

  claim if succeeds { @cases.sets_only(old @cases, case, :closed) }
  claim @holdings.has_same_citations(old @holdings)
  claim if succeeds and (old self).is_valid() {
    @keeps_needed_notices(old self) and @has_same_acknowledged(old self)
  }

  claim if succeeds { @keeps_promises(old self) }
  claim if succeeds { @keeps_covering(old self) }

  @cases.set_status(clerk, case, :closed)
  @withdraw(@mailboxes.for_case(case).map(row => row.0))
  proof if (old self).is_valid() {
    // Only the closed case has lost anything.
    prove every other: Filing, document: Document {
      other == case or @holdings.get(other, document) == (old @holdings).get(other, document)
    }

    prove @loses_nothing(old self) and @is_valid()
    if (old self).misses_nothing() { covering_new_debts_misses_nothing(old self, self) }
  }
}

// A withdrawn notice may never have arrived, so its case no longer counts as told.
fn Broker.withdraw(edit self, keys: [NoticeKey]) {
  claim identical(self, Broker { ..old self, holdings: @holdings, mailboxes: @mailboxes })
  claim @mailboxes.removes_only(old @mailboxes, keys)
  claim @has_forgotten(old self, keys)
  claim if (old self).is_valid() { @is_valid() }
  claim if (old @holdings).lists_every_citation() { @holdings.lists_every_citation() }
  claim if (old @holdings).is_ordered() { @holdings.is_ordered() }
  claim if (old self).counts_each_notice() {
    @counts_each_notice() and @has_same_acknowledged(old self)
  }

  for at, key in keys {
    invariant @has_forgotten(old self, keys[..at])

    notice = @mailboxes.get(key) else panic("only a waiting notice can be withdrawn")
    @holdings.remove_told(notice.chain.start(), notice.document)
  }

  @mailboxes.remove(keys)
}

// ## Sending and acknowledging

pub fn Broker.mark_sent(edit self, clerk: Clerk, number: Int) {
  claim identical(self, Broker { ..old self, mailboxes: @mailboxes })
  claim every each: Clerk {
    was = (old @mailboxes).last_sent(each)
    @mailboxes.last_sent(each) == if each == clerk { max(was, number) } else { was }
  }

  claim @keeps_promises(old self)
  claim @keeps_covering(old self)

  @mailboxes.mark_sent(clerk, number)
}

pub fn Broker.acknowledge(edit self, clerk: Clerk, number: Int) {
  claim identical(self, Broker { ..old self, mailboxes: @mailboxes })
  claim if succeeds { @mailboxes.acknowledges_only(old @mailboxes, clerk, number) }
  claim if succeeds { @keeps_promises(old self) }
  claim if succeeds { @keeps_covering(old self) }

  @mailboxes.acknowledge(clerk, number)
}

// ## From leads to notices

// The clerks for whom `follow_leads` has something to do.
pub fn Broker.clerks_with_work(self) -> List<Clerk> {
  claim every clerk: Clerk {
    result.has(clerk) == (@leads.clerks().has(clerk) and @mailboxes.count(clerk) < 1_000)
  }

  @leads.clerks().filter(clerk => @mailboxes.has_room(clerk))
}

pub fn Broker.follow_leads(
  edit self,
  clerk: Clerk,
  max_bytes: Int,
  max_steps: Int = steps_per_batch,
) {
  claim @only_delivers(old self)
  claim @keeps_promises(old self)
  claim @keeps_covering(old self)

  // However large the family, a batch adds what it's allowed, and two of the longest rows at most.
  claim @backlog_bytes() <= (old self).backlog_bytes() + max(max_bytes, 0) + max_overrun

  // A batch always gets somewhere, so the leads run out if the clerk keeps acknowledging.
  claim if max_steps > 0
      and max_bytes > 0
      and (old @leads).has_any_for(clerk)
      and (old @mailboxes).count(clerk) < 1_000 {
    @has_less_work(old @leads, none)
  }

  var budget = Budget { steps: max_steps, bytes: max_bytes }
  while budget.has_more() and @mailboxes.has_room(clerk) {
    invariant if (old self).is_valid() { @is_valid() }
    invariant @keeps_covering(old self)
    invariant @has_paid(old self, Budget { steps: max_steps, bytes: max_bytes }, budget)
    invariant if budget.steps == max_steps {
      identical(self, old self) and budget.bytes == max_bytes
    } else {
      budget.steps < max_steps and @has_less_work(old @leads, none)
    }

    if not @follow_first_lead(clerk, edit budget) { return }
    budget.steps -= 1
  }
}

// Returns false if the clerk has no leads.
fn Broker.follow_first_lead(edit self, clerk: Clerk, edit budget: Budget) -> Bool {
  require budget.has_more()
  claim @only_delivers(old self)
  claim if (old self).is_valid() { @is_valid() }
  claim @keeps_covering(old self)
  claim @has_paid(old self, old budget, budget)
  claim if result {
    if (old @mailboxes).count(clerk) < max_unacknowledged { @has_less_work(old @leads, none) }
  } else {
    identical(self, old self) and not @leads.has_any_for(clerk)
  }

  lead = @leads.take_first(clerk) else return false
  spec others = @leads
  @follow(clerk, lead, edit budget)
  proof if (old self).is_valid() and (old self).misses_nothing() {
    following_misses_nothing(old self, others, self, key_of(clerk, lead.chain))
  }

  true
}

fn Broker.follow(edit self, clerk: Clerk, lead: Lead, edit budget: Budget) {
  require budget.has_more()
  claim @has_paid(old self, old budget, budget)
  claim if (old @mailboxes).count(clerk) < max_unacknowledged { @has_less_work(old @leads, lead) }
  claim @only_delivers(old self)
  claim if (old self).is_valid() and lead.task.is_valid() {
    @is_valid()
      and @leads.builds_on(old @leads, @links)
      and (@has_followed(key_of(clerk, lead.chain), lead.task) or not @links.is_real(lead.chain))
  }

  // Since the lead was added, its case may have closed, changed hands or narrowed its reach.
  subscription = @cases.subscription(lead.chain.start()) else return
  if subscription.clerk != clerk or lead.chain.length() > subscription.reach { return }
  if not @links.has_chain(lead.chain) { return }
  match lead.task {
    :read(first) => @read_citations(clerk, lead.chain, first, edit budget)
    :explore | :sweep => @explore(clerk, lead, subscription.reach, edit budget)
  }
}

// Leaves a lead to each relative that has citations, in order. If it has to stop early, it leaves
// one that sweeps the rest.
fn Broker.explore(edit self, clerk: Clerk, lead: Lead, reach: Reach, edit budget: Budget) {
  require budget.has_more(), lead.task is not :read(_), lead.chain.length() <= reach
  spec is_sound = (old self).is_in_reach(clerk, lead.chain)
    and (old @cases).subscription(lead.chain.start())?.reach == reach
    and (old @holdings).lists_every_citation()
  claim identical(self, Broker { ..old self, leads: @leads })
  claim @has_paid(old self, old budget, budget) and @has_less_work(old @leads, lead)
  claim if is_sound {
    @leads.builds_on(old @leads, @links) and @has_followed(key_of(clerk, lead.chain), lead.task)
  }

  case = lead.chain.start()
  family = @links.walk(if lead.task is :sweep { Chain.at(case) } else { lead.chain }, reach)
  budget.steps -= family.visits.size
  if @is_worth_reading(case, lead.chain.end()) {
    @leave_lead(clerk, Lead { chain: lead.chain, task: :read(0) }, edit budget)
  }

  spec begun = @leads
  places = @places_to_read(family, lead.chain.place())
  for at, (length, relative) in places {
    invariant identical(self, Broker { ..old self, leads: @leads })
    invariant @has_paid(old self, old budget, budget) and budget.bytes > -max_overrun / 2
    invariant every all: List<Place> {
      @leads.left_to_explore(all) <= (old @leads).left_to_explore(all)
    }

    invariant if is_sound {
      @leads.builds_on(old @leads, @links)
        and @leads.builds_on(begun, @links)
        and every i in 0..at {
          @leads.has(@links, (clerk, case, places[i].0, places[i].1), :read(0))
        }
    }

    chain = family.chain_to(relative)
    if budget.bytes <= 0 {
      @leave_lead(clerk, Lead { chain, task: :sweep }, edit budget)
      prove @has_less_work(old @leads, lead) by {
        sweeping_leaves_less(old self, self, lead, (length, relative))
      }

      break
    }

    @leave_lead(clerk, Lead { chain, task: :read(0) }, edit budget)
  }

  proof if is_sound { walk_follows_lead(self, clerk, lead, family, reach) }
}

fn Broker.is_worth_reading(self, case: Filing, relative: Filing) -> Bool {
  claim result == @has_reading_for(case, relative)

  relative != case and @holdings.citation_count(relative) > 0
}

// Where the walk found citations, after the place that's given.
fn Broker.places_to_read(self, family: Walk, last: Place) -> List<Place> {
  claim every i in 0..result.size, j in i..result.size { not (result[j] < result[i]) }
  claim every place: Place { result.has(place) == @is_left_to_read(family, last, place) }

  var places = List<Place>()
  for relative, visit in family.visits {
    invariant every each: Place {
      places.has(each) == (@is_left_to_read(family, last, each) and not _rest.has(each.1))
    }

    place: Place = (visit.length, relative)
    if last < place and @is_worth_reading(family.start.start(), relative) { places.push(place) }
  }

  places.sort()
  places
}

fn Broker.leave_lead(edit self, clerk: Clerk, take lead: Lead, edit budget: Budget) {
  budget.bytes -= lead.chain.bytes()
  @leads.add(@links, clerk, lead)
}

// If it has to stop early, it leaves a lead to the rest.
fn Broker.read_citations(edit self, clerk: Clerk, chain: Chain, first: Int, edit budget: Budget) {
  require budget.has_more(), chain.length() <= max_reach
  spec is_sound = (old self).is_valid() and (old self).is_in_reach(clerk, chain) and first >= 0
  claim @has_paid(old self, old budget, budget)
  claim if (old @mailboxes).count(clerk) < max_unacknowledged {
    @has_less_work(old @leads, Lead { chain, task: :read(first) })
  }

  claim @only_delivers(old self)
  claim if is_sound {
    @is_valid()
      and @leads.builds_on(old @leads, @links)
      and @has_followed(key_of(clerk, chain), :read(first))
  }

  var index = first
  while @holdings.citation_from(chain.end(), index) is some((found, document)) {
    invariant if is_sound { @is_valid() and @is_in_reach(clerk, chain) }
    invariant index > first or (identical(self, old self) and budget == old budget)
    invariant @has_paid(old self, old budget, budget) and budget.bytes > -chain.bytes()
    invariant @has_read(chain, first, index)

    if not budget.has_more() or not @mailboxes.has_room(clerk) {
      @leave_lead(clerk, Lead { chain, task: :read(index) }, edit budget)
      prove if is_sound { @is_valid() }

      // What's still owed comes later in the list, where the new lead begins.
      prove every debt: Debt {
        if is_sound and @owes(debt) and @leads_to(key_of(clerk, chain), :read(first), debt) {
          @leads_to(key_of(clerk, chain), :read(index), debt)
        }
      }

      break
    }

    if @tell_if_new(clerk, chain, document) { budget.bytes -= chain.bytes() }
    budget.steps -= 1
    index = found + 1
  }
}

// This is the only place where a notice is made. Returns whether it made one.
fn Broker.tell_if_new(edit self, clerk: Clerk, chain: Chain, document: Document) -> Bool {
  claim @mailboxes.bytes() == (old @mailboxes).bytes() + if result { chain.bytes() } else { 0 }
  claim identical(self, Broker { ..old self, holdings: @holdings, mailboxes: @mailboxes })
  claim @only_delivers(old self)
  claim if @holdings.is_cited(chain.end(), document) { not @lacks(chain.start(), document) }

  // The case is told exactly when it lacks the document, and the citation stands.
  spec key = (clerk, (old @mailboxes).last_number(clerk) + 1)
  claim if (old self).lacks(chain.start(), document)
      and (old @holdings).is_cited(chain.end(), document) {
    @mailboxes.notice(key) == Notice { document, chain }
  } else {
    identical(self, old self)
  }

  claim if (old self).is_valid() and (old self).is_in_reach(clerk, chain) { @is_valid() }

  if @holdings.has_any(chain.start(), @equivalents.group(document)) { return false }
  if not @holdings.is_cited(chain.end(), document) { return false }  // Older data still lists it.
  @holdings.add_told(chain.start(), document)
  @mailboxes.post(clerk, Notice { document, chain })
  true
}

// ## Freeing memory

// Folds those of the next leads after `last` that the shortage calls for, so that in the end their
// cases have just one each. Returns the key to go on from, or none if there were no more.
pub fn Broker.fold_leads(edit self, shortage: Shortage, last: LeadKey?, limit: Int) -> LeadKey? {
  claim identical(self, Broker { ..old self, leads: @leads })
  claim @keeps_promises(old self)
  claim @keeps_covering(old self)

  // While citations are accepted, no work is set back that could be going on.
  claim if shortage is :slight { @spares_work_in_progress(old self) }

  keys = @leads.keys_after(last, limit)
  for key in keys {
    if @may_fold(shortage, key) { @fold_lead(key) }
  }

  keys.last()
}

// Folding starts a case's catch-up over, so a case that kept being folded would never finish, and
// nor would its clerk's later cases.
fn Broker.may_fold(self, shortage: Shortage, key: LeadKey) -> Bool {
  (clerk, case, _, _) = key
  not @mailboxes.has_room(clerk) or match shortage {
    :slight => false
    :severe => @leads.first_case(clerk) != case
    :total => true
  }
}

fn Broker.fold_lead(edit self, key: LeadKey) {
  claim identical(self, Broker { ..old self, leads: @leads })
  claim if (old self).is_valid() { @is_valid() }
  claim @keeps_covering(old self)
  claim every other: LeadKey {
    other.0 == key.0 or @leads.lead(other) == (old @leads).lead(other)
  }

  @leads.fold(key)
}
