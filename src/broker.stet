// Everything that the broker saves, and what each command does to it. Nothing here waits. A command
// edits a draft, which is discarded if the command is refused.
//
// A command never posts a notice itself, since one link can owe millions of them. It leaves leads,
// and telling.stet turns those into notices, a batch at a time.
//
// The parts in the first line hold the rest of the code, and those in the second only serve proofs.
part backlogs, corrections, older_data, telling
part batch_size, coverage, effects, progress, promises

import server/saved_state
import server/store
import ./cases { Cases, Clerk, Subscription }
import ./chain { Chain, Place, Reach, max_reach }
import ./equivalents { Equivalents }
import ./holdings { Holdings }
import ./leads { Lead, LeadKey, Leads, Task, key_of }
import ./links { Links, Walk }
import ./mailboxes { Mailboxes, Notice, NoticeKey }
import ./memory { Shortage }
import ./numbers { Document, Filing }
import ./protocol { Command, Correction, Outcome }
import ./refusal { Refusal }

pub type Broker {
  links: Links = Links(),
  pub readonly cases: Cases = Cases(),
  equivalents: Equivalents = Equivalents(),
  holdings: Holdings = Holdings(),
  leads: Leads = Leads(),
  pub readonly mailboxes: Mailboxes = Mailboxes(),
  pub readonly is_upgraded: Bool = false,
}

pub Broker is store.Tables

pub Broker is saved_state.Stored {
  fn rules(before: Broker, after: Broker, edit tx: saved_state.Tx) {
    if not tx.skips_proof {
      proved require after.keeps_promises(before)
      proved require after.keeps_covering(before)
      proved require after.leaves_nothing_over(before)
    }
  }
}

pub const database = saved_state.Database<Broker>.new()

pub fn Broker.new() -> Broker { Broker {} }

// ## Facts

pub fn Broker.link(edit self, first: Filing, second: Filing) {
  claim identical(self, Broker { ..old self, links: @links, leads: @leads })
  claim if succeeds { @links.has(first, second) }
  claim if (old @links).has(first, second) { @has_same_work(old self) }
  claim if succeeds and (old @links).is_symmetric() { @links.adds_only(old @links, first, second) }
  claim if succeeds { @keeps_promises(old self) }
  claim if succeeds { @keeps_covering(old self) }

  if @links.has(first, second) { return }
  around_first = @links.walk(Chain.at(first), max_reach)
  around_second = @links.walk(Chain.at(second), max_reach)
  @links.add(first, second)
  @lead_across(around_first, around_second)
  spec halfway = self
  @lead_across(around_second, around_first)
  proof if (old self).is_valid() and (old self).misses_nothing() {
    walks_lead_across(old @links, around_first, around_second, halfway, self)
    walks_lead_across(old @links, around_second, around_first, self, self)
    link_misses_nothing(old self, self, first, second)
  }
}

// Sends the cases around one end of a new link to explore past its other end, if that's now nearer
// to them. Both walks are from before the link was added.
fn Broker.lead_across(edit self, near_side: Walk, far_side: Walk) {
  claim identical(self, Broker { ..old self, leads: @leads })
  spec is_sound = (old @links).is_symmetric()
    and near_side.follows(old @links)
    and (old @links).has(near_side.start.start(), far_side.start.end())
  claim if is_sound { @leads.builds_on(old @leads, @links) }
  claim if is_sound {
    every case, _ in near_side.visits { @is_sent_across(near_side, far_side, case) }
  }

  for case, visit in near_side.visits {
    invariant if is_sound { @leads.builds_on(old @leads, @links) }
    invariant if is_sound {
      every each, _ in near_side.visits {
        _rest.has(each) or @is_sent_across(near_side, far_side, each)
      }
    }

    length = visit.length + 1
    if far_side.visits.get(case) is some(known) and known.length <= length { continue }
    clerk = @cases.clerk_within(case, length) else continue
    chain = near_side.chain_to(case).reversed().then(far_side.start.end())
    @leads.add(@links, clerk, Lead { chain, task: :explore })
  }
}

pub fn Broker.cite(edit self, filing: Filing, document: Document) {
  claim identical(self, Broker {
    ..old self,
    holdings: @holdings,
    leads: @leads,
    mailboxes: @mailboxes,
  })

  claim @holdings.sets_only(old @holdings, filing, document, true)
  claim if (old @holdings).is_cited(filing, document) { @has_same_work(old self) }
  claim if (old self).is_valid() {
    @keeps_needed_notices(old self) and @has_same_acknowledged(old self)
  }

  claim @keeps_promises(old self)
  claim @keeps_covering(old self)

  if @holdings.is_cited(filing, document) { return }
  @withdraw(@notices_repeating(filing, document))
  index = @holdings.add_cited(filing, document)
  prove if (old self).is_valid() { @is_valid() and @has_same_acknowledged(old self) }
  @lead_to_citation(filing, index)
  proof if (old self).is_valid() and (old self).misses_nothing() {
    citation_misses_nothing(old self, self, filing, index, document)
  }
}

fn Broker.notices_repeating(self, case: Filing, document: Document) -> List<NoticeKey> {
  claim every key: NoticeKey {
    result.has(key)
      == (@mailboxes.notice(key) is some(notice)
        and notice.chain.start() == case
        and @equivalents.are_same(notice.document, document))
  }

  @mailboxes.for_case(case)
    .filter(row => @equivalents.are_same(row.1.document, document))
    .map(row => row.0)
}

fn Broker.lead_to_citation(edit self, filing: Filing, index: Int) {
  claim identical(self, Broker { ..old self, leads: @leads })
  spec is_sound = (old @links).is_symmetric() and index >= 0
  claim if is_sound { @leads.builds_on(old @leads, @links) }
  claim if is_sound {
    every case: Filing { @is_sent_to_read(case, filing, index) }
  }

  family = @links.walk(Chain.at(filing), max_reach)
  for case, visit in family.visits {
    invariant if is_sound { @leads.builds_on(old @leads, @links) }
    invariant if is_sound {
      every each, _ in family.visits { _rest.has(each) or @is_sent_to_read(each, filing, index) }
    }

    if case == filing { continue }
    clerk = @cases.clerk_within(case, visit.length) else continue
    @leads.add(@links, clerk, Lead { chain: family.chain_to(case).reversed(), task: :read(index) })
  }
}

// Also withdraws the waiting notices that this shows to be repeats.
pub fn Broker.equate(edit self, first: Document, second: Document) {
  claim identical(self, Broker {
    ..old self,
    equivalents: @equivalents,
    holdings: @holdings,
    mailboxes: @mailboxes,
  })

  claim if succeeds { @equivalents.joins_only(old @equivalents, first, second) }
  claim if succeeds and (old self).is_valid() {
    @equivalents.sets_only(old @equivalents, first, second, first != second)
  }

  claim @holdings.has_same_citations(old @holdings)
  claim if succeeds and (old self).is_valid() {
    @keeps_needed_notices(old self) and @has_same_acknowledged(old self)
  }

  claim if succeeds { @keeps_promises(old self) }
  claim if succeeds { @keeps_covering(old self) }

  were_same = @equivalents.are_same(first, second)
  @equivalents.declare(first, second)
  spec joined = self
  if not were_same { @withdraw(@notices_superseded(@equivalents.group(first))) }
  proof if (old self).is_valid() {
    one_of_each_group_stays(old self, joined, self, first, second)

    // No case has lost a document, so none is owed anything new.
    if (old self).misses_nothing() { covering_new_debts_misses_nothing(old self, self) }
  }
}

// The notices about a document in the group, whose case has had another of the group first.
fn Broker.notices_superseded(self, group: [Document]) -> List<NoticeKey> {
  claim every key: NoticeKey {
    result.has(key)
      == (@mailboxes.notice(key) is some(notice)
        and group.has(notice.document)
        and @is_superseded(notice, group))
  }

  @mailboxes.about(group).filter(row => @is_superseded(row.1, group)).map(row => row.0)
}

fn Broker.is_superseded(self, notice: Notice, group: [Document]) -> Bool {
  group.any(other => @holdings.supersedes(notice.chain.start(), other, notice.document))
}

// ## Subscriptions

// Also changes the reach of a subscription that the clerk already has. A notice that's waiting may
// or may not have been seen, so it can be neither dropped nor sent anew. It has to stay in reach.
pub fn Broker.subscribe(edit self, clerk: Clerk, case: Filing, reach: Reach) {
  claim identical(self, Broker { ..old self, cases: @cases, leads: @leads })
  claim if succeeds {
    @cases.sets_only(old @cases, case, :subscribed(Subscription { clerk, reach }))
  }

  claim if not (old self).is_news(clerk, :subscribe(case, reach)) { @has_same_work(old self) }
  claim if succeeds { @keeps_promises(old self) }
  claim if succeeds { @keeps_covering(old self) }

  subscription = Subscription { clerk, reach }
  if @cases.subscription(case) == subscription { return }
  @cases.set_status(clerk, case, :subscribed(subscription))
  for (_, notice) in @mailboxes.for_case(case) {
    if notice.chain.length() > reach { fail Refusal.unacknowledged }
  }

  @leads.add(@links, clerk, Lead.starting_over(case))
  proof if (old self).is_valid() and (old self).misses_nothing() {
    subscription_misses_nothing(old self, self, clerk, case, reach)
  }
}

pub fn Broker.unsubscribe(edit self, clerk: Clerk, case: Filing) {
  claim identical(self, Broker { ..old self, cases: @cases })
  claim if succeeds { @cases.sets_only(old @cases, case, :unassigned) }
  claim if succeeds { @keeps_promises(old self) }
  claim if succeeds { @keeps_covering(old self) }

  @cases.set_status(clerk, case, :unassigned)
  if not @mailboxes.for_case(case).is_empty() { fail Refusal.unacknowledged }
}

// The clerk may never read the case's waiting notices now, so they're withdrawn, and the colleague
// catches up on them along with any backlog. That way a full mailbox can't refuse a handover.
pub fn Broker.hand(edit self, clerk: Clerk, case: Filing, colleague: Clerk) -> Outcome {
  claim if succeeds {
    @records_only(old self, clerk, :hand(case, colleague)) and @withdraws_only_handed(old self)
  }

  claim if succeeds and (old self).is_valid() {
    @keeps_needed_notices(old self) and @has_same_acknowledged(old self)
  }

  claim if succeeds { @keeps_promises(old self) }
  claim if succeeds { @keeps_covering(old self) }

  if @cases.status(case) is :closed { fail Refusal.case_closed }
  current = @cases.subscription(case) else fail Refusal.not_your_case
  if current.clerk == colleague { return :unchanged }
  @cases.set_status(clerk, case, :subscribed(Subscription { ..current, clerk: colleague }))
  @withdraw(@mailboxes.for_case(case).map(row => row.0))
  @leads.add(@links, colleague, Lead.starting_over(case))
  proof if (old self).is_valid() and (old self).misses_nothing() {
    subscription_misses_nothing(old self, self, colleague, case, current.reach)
  }

  :done
}

pub fn Broker.close(edit self, clerk: Clerk, case: Filing) {
  claim identical(self, Broker {
    ..old self,
    cases: @cases,
    holdings: @holdings,
    mailboxes: @mailboxes,
  })

  claim if succeeds { @cases.sets_only(old @cases, case, :closed) }
  claim @holdings.has_same_citations(old @holdings)
  claim if succeeds and (old self).is_valid() {
    @keeps_needed_notices(old self) and @has_same_acknowledged(old self)
  }

  claim if succeeds { @keeps_promises(old self) }
  claim if succeeds { @keeps_covering(old self) }

  @cases.set_status(clerk, case, :closed)
  @withdraw(@mailboxes.for_case(case).map(row => row.0))
  proof if (old self).is_valid() {
    // Only the closed case has lost anything.
    prove every other: Filing, document: Document {
      other == case or @holdings.get(other, document) == (old @holdings).get(other, document)
    }

    prove @loses_nothing(old self) and @is_valid()
    if (old self).misses_nothing() { covering_new_debts_misses_nothing(old self, self) }
  }
}

// A withdrawn notice may never have arrived, so its case no longer counts as told.
fn Broker.withdraw(edit self, keys: [NoticeKey]) {
  claim identical(self, Broker { ..old self, holdings: @holdings, mailboxes: @mailboxes })
  claim @mailboxes.removes_only(old @mailboxes, keys)
  claim @has_forgotten(old self, keys)
  claim if (old self).is_valid() { @is_valid() }
  claim if (old @holdings).lists_every_citation() { @holdings.lists_every_citation() }
  claim if (old @holdings).is_ordered() { @holdings.is_ordered() }
  claim if (old self).counts_each_notice() {
    @counts_each_notice() and @has_same_acknowledged(old self)
  }

  for at, key in keys {
    invariant @has_forgotten(old self, keys[..at])

    notice = @mailboxes.get(key) else panic("only a waiting notice can be withdrawn")
    @holdings.remove_told(notice.chain.start(), notice.document)
  }

  @mailboxes.remove(keys)
}

// ## Sending and acknowledging

pub fn Broker.mark_sent(edit self, clerk: Clerk, number: Int) {
  claim identical(self, Broker { ..old self, mailboxes: @mailboxes })
  claim every each: Clerk {
    was = (old @mailboxes).last_sent(each)
    @mailboxes.last_sent(each) == if each == clerk { max(was, number) } else { was }
  }

  claim @keeps_promises(old self)
  claim @keeps_covering(old self)

  @mailboxes.mark_sent(clerk, number)
}

pub fn Broker.acknowledge(edit self, clerk: Clerk, number: Int) {
  claim identical(self, Broker { ..old self, mailboxes: @mailboxes })
  claim if succeeds { @mailboxes.acknowledges_only(old @mailboxes, clerk, number) }
  claim if succeeds { @keeps_promises(old self) }
  claim if succeeds { @keeps_covering(old self) }

  @mailboxes.acknowledge(clerk, number)
}
