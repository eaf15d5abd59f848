// Why no citation is missed: whatever a case is owed, some lead is on the way to it. None of this
// runs.
part of broker

// A filing's citation, and a subscription that may have to hear of it.
pub data Debt { clerk: Clerk, case: Filing, reach: Reach, filing: Filing, document: Document }

// Whether the citation is within the reach of an open case that has it under no number.
spec fn Broker.owes(self, debt: Debt) -> Bool {
  @cases.status(debt.case) == :subscribed(Subscription { clerk: debt.clerk, reach: debt.reach })
    and @links.distance(debt.case, debt.filing) <= debt.reach
    and @holdings.is_cited(debt.filing, debt.document)
    and @lacks(debt.case, debt.document)
}

// Whether the filing's citation at this index stands, and is of the document or an equivalent.
spec fn Broker.lists(self, filing: Filing, index: Int, document: Document) -> Bool {
  @holdings.citation(filing, index) is some(listed)
    and @holdings.is_cited(filing, listed)
    and @equivalents.are_same(listed, document)
}

spec fn Broker.lists_from(self, filing: Filing, first: Int, document: Document) -> Bool {
  any index: Int { first <= index and @lists(filing, index, document) }
}

// Whether a lead with this key and task would come to the citation, or to another that's as good.
// One that explores never turns back through its own chain, so it can only be counted on along a
// shortest chain.
spec fn Broker.leads_to(self, key: LeadKey, task: Task, debt: Debt) -> Bool {
  (clerk, case, length, end) = key
  distance = @links.distance(case, debt.filing)
  clerk == debt.clerk and case == debt.case and length <= debt.reach and match task {
    :read(first) => @lists_from(end, first, debt.document)
    :explore | :sweep => @lists_from(end, 0, debt.document)
      or length + @links.distance(end, debt.filing) <= distance
      or (task is :sweep and (length, end) < (distance, debt.filing))
  }
}

spec fn Broker.covers(self, debt: Debt) -> Bool {
  any key: LeadKey {
    @leads.task(@links, key) is some(task) and @leads_to(key, task, debt)
  }
}

pub spec fn Broker.misses_nothing(self) -> Bool {
  every debt: Debt {
    if @owes(debt) { @covers(debt) }
  }
}

spec fn Broker.keeps_covering(self, before: Broker) -> Bool {
  if before.is_valid() and before.misses_nothing() { @misses_nothing() } else { true }
}

pub proof fn new_broker_misses_nothing() { claim Broker {}.misses_nothing() }

// The harm that a firm would suffer, in any state that the broker can reach. Unless its clerk still
// has leads, a case has each document that was cited at the end of any chain within its reach.
pub proof fn no_citation_is_missed(state: Broker, clerk: Clerk, chain: Chain, document: Document) {
  require state.is_valid(), state.misses_nothing()
  require state.is_in_reach(clerk, chain), state.holdings.is_cited(chain.end(), document)
  claim state.leads.has_any_for(clerk) or state.truly_has(chain.start(), document)

  links.no_chain_is_shorter(state.links, chain, chain.length())
  prove every reach: Reach {
    if state.lacks(chain.start(), document)
        and state.cases.subscription(chain.start())?.reach == reach {
      state.leads.has_any_for(clerk)
    }
  } by {
    prove state.owes(Debt { clerk, case: chain.start(), reach, filing: chain.end(), document })
  }
}

// The harm that a handover could do. A notice that was waiting doesn't stay with the old clerk or
// pass for acknowledged, and once the new clerk's leads run out, the case has its document again.
pub proof fn no_notice_falls_between_clerks(
  before: Broker,
  after: Broker,
  key: NoticeKey,
  notice: Notice,
  colleague: Clerk,
) {
  spec case = notice.chain.start()

  require before.is_valid(), before.misses_nothing()
  require after.keeps_promises(before), after.keeps_covering(before)
  require before.mailboxes.notice(key) == notice, colleague != key.0
  require after.records_only(before, key.0, :hand(case, colleague))

  claim after.mailboxes.notice(key) is none and not after.has_acknowledged(case, notice.document)
  claim after.leads.has_any_for(colleague) or after.truly_has(case, notice.document)

  no_citation_is_missed(after, colleague, notice.chain, notice.document)
}

// Whether each citation of the document or an equivalent still stands, in the same place.
spec fn Broker.keeps_listing(self, before: Broker, document: Document) -> Bool {
  every filing: Filing, index: Int {
    if before.lists(filing, index, document) { @lists(filing, index, document) }
  }
}

// A debt stays covered as leads are added, and as links are if its citation comes no closer.
proof fn stays_covered(before: Broker, after: Broker, debt: Debt) {
  require before.covers(debt), before.leads.are_filed()
  require after.leads.builds_on(before.leads, after.links)
  require after.links.has_all_of(before.links), after.keeps_listing(before, debt.document)
  require after.links.distance(debt.case, debt.filing)
    >= before.links.distance(debt.case, debt.filing)
  claim after.covers(debt)

  prove every key: LeadKey, task: Task {
    if before.leads.task(before.links, key) == task and before.leads_to(key, task, debt) {
      after.covers(debt)
    }
  } by {
    links.new_link_lengthens_nothing(before.links, after.links, key.3, debt.filing)
  }
}

// A change that leaves the links alone only has to cover the debts that are new, or whose document
// has lost a citation.
proof fn covering_new_debts_misses_nothing(before: Broker, after: Broker) {
  require before.misses_nothing(), before.leads.are_filed(), identical(after.links, before.links)
  require after.leads.builds_on(before.leads, after.links)
  require every debt: Debt {
    if after.owes(debt) {
      after.covers(debt) or (before.owes(debt) and after.keeps_listing(before, debt.document))
    }
  }

  claim after.misses_nothing()

  prove every debt: Debt {
    if after.owes(debt) { after.covers(debt) }
  } by {
    if not after.covers(debt) { stays_covered(before, after, debt) }
  }
}

// ## A subscription that's new, or was handed over

proof fn subscription_misses_nothing(
  before: Broker,
  after: Broker,
  clerk: Clerk,
  case: Filing,
  reach: Reach,
) {
  require before.misses_nothing(), before.leads.are_filed()
  require after.leads.builds_on(before.leads, after.links)
  require identical(after.links, before.links), identical(after.equivalents, before.equivalents)
  require after.holdings.has_same_citations(before.holdings)
  require every other: Filing, document: Document {
    other == case or after.holdings.get(other, document) == before.holdings.get(other, document)
  }

  require after.cases.sets_only(before.cases, case, :subscribed(Subscription { clerk, reach }))
  require after.leads.starts_over(after.links, clerk, case)
  claim after.misses_nothing()

  // Every shortest chain begins at the case itself, so this one lead covers all that it's owed.
  prove every debt: Debt {
    if debt.case == case and after.owes(debt) {
      after.leads_to((clerk, case, 0, case), :explore, debt)
    }
  }

  covering_new_debts_misses_nothing(before, after)
}

// ## A new citation

// Whether each case that isn't closed still has all that it had, under some number.
spec fn Broker.loses_nothing(self, before: Broker) -> Bool {
  every case: Filing, document: Document {
    if @cases.status(case) is not :closed and @lacks(case, document) {
      before.lacks(case, document)
    }
  }
}

// Whether the case, if the filing is in its reach, has a lead to read it from this index on.
spec fn Broker.is_sent_to_read(self, case: Filing, filing: Filing, index: Int) -> Bool {
  length = @links.distance(filing, case)
  if case != filing
      and @cases.status(case) is :subscribed(subscription)
      and length <= subscription.reach {
    @leads.has(@links, (subscription.clerk, case, length, filing), :read(index))
  } else {
    true
  }
}

proof fn citation_misses_nothing(
  before: Broker,
  after: Broker,
  filing: Filing,
  index: Int,
  document: Document,
) {
  require before.misses_nothing(), before.links.is_symmetric(), before.leads.are_filed()
  require identical(after.links, before.links), identical(after.cases, before.cases)
  require identical(after.equivalents, before.equivalents), after.loses_nothing(before)
  require index >= 0, after.holdings.citation(filing, index) == document
  require after.holdings.sets_only(before.holdings, filing, document, true)
  require every other: Filing, at: Int {
    if before.holdings.citation(other, at) is some(listed) {
      after.holdings.citation(other, at) == listed
    }
  }

  require after.leads.builds_on(before.leads, after.links)
  require every case: Filing { after.is_sent_to_read(case, filing, index) }
  claim after.misses_nothing()

  prove every debt: Debt {
    if after.owes(debt) { after.covers(debt) }
  } by {
    if (debt.filing, debt.document) == (filing, document) {
      links.way_back_is_no_longer(after.links, debt.case, filing)
      prove after.lists(filing, index, document)
    } else {
      // Any other citation keeps the lead that it had.
      prove before.owes(debt)
      stays_covered(before, after, debt)
    }
  }
}

// ## A new link

// Whether the case has the lead that `lead_across` owes it, going by the two walks.
spec fn Broker.is_sent_across(self, near_side: Walk, far_side: Walk, case: Filing) -> Bool {
  if near_side.visits.get(case) is some(visit)
      and not (far_side.visits.get(case) is some(known) and known.length <= visit.length + 1)
      and @cases.status(case) is :subscribed(subscription)
      and visit.length + 1 <= subscription.reach {
    @leads.has(@links, (subscription.clerk, case, visit.length + 1, far_side.start.end()), :explore)
  } else {
    true
  }
}

// Whether each case that the link from `near` brings closer to `far` has a lead to explore past it.
spec fn Broker.explores_across(self, earlier: Links, near: Filing, far: Filing) -> Bool {
  every case: Filing {
    length = earlier.distance(case, near) + 1
    if @cases.status(case) is :subscribed(subscription)
        and length <= subscription.reach
        and length < earlier.distance(case, far) {
      @leads.has(@links, (subscription.clerk, case, length, far), :explore)
    }
  }
}

proof fn walks_lead_across(
  earlier: Links,
  near_side: Walk,
  far_side: Walk,
  sent: Broker,
  after: Broker,
) {
  spec near = near_side.start.end()
  spec far = far_side.start.end()

  require earlier.is_symmetric(), near_side.start.length() == 0, far_side.start.length() == 0
  require near_side.finds_shortest(earlier, max_reach), far_side.finds_shortest(earlier, max_reach)
  require every case, _ in near_side.visits { sent.is_sent_across(near_side, far_side, case) }
  require identical(after.cases, sent.cases), identical(after.links, sent.links)
  require after.leads.builds_on(sent.leads, after.links)

  claim after.explores_across(earlier, near, far)

  prove every case: Filing {
    earlier.distance(case, near) == earlier.distance(near, case)
      and earlier.distance(case, far) <= earlier.distance(far, case)
  } by {
    links.way_back_is_no_longer(earlier, case, near)
  }
}

// A citation that came closer did so across the new link, where a new lead explores. Any other
// keeps the lead that it had.
proof fn link_misses_nothing(before: Broker, after: Broker, first: Filing, second: Filing) {
  require before.misses_nothing(), before.leads.are_filed()
  require after.leads.builds_on(before.leads, after.links)
  require identical(after, Broker { ..before, links: after.links, leads: after.leads })
  require after.links.adds_only(before.links, first, second)
  require after.explores_across(before.links, first, second)
  require after.explores_across(before.links, second, first)
  claim after.misses_nothing()

  prove every debt: Debt {
    if after.owes(debt) { after.covers(debt) }
  } by {
    if after.links.distance(debt.case, debt.filing)
        < before.links.distance(debt.case, debt.filing) {
      links.closer_only_by_shortcut(
        before.links, after.links, first, second, debt.case, debt.filing,
      )
    } else {
      stays_covered(before, after, debt)
    }
  }
}

// ## Following a lead

// Whether all that the lead would have come to is either delivered, or covered by other leads.
spec fn Broker.has_followed(self, key: LeadKey, task: Task) -> Bool {
  every debt: Debt {
    if @owes(debt) and @leads_to(key, task, debt) { @covers(debt) }
  }
}

// Whether the chain's case has each citation of its end that has an index in this range.
spec fn Broker.has_read(self, chain: Chain, first: Int, end: Int) -> Bool {
  every index in first..end {
    if @holdings.citation(chain.end(), index) is some(document)
        and @holdings.is_cited(chain.end(), document) {
      not @lacks(chain.start(), document)
    }
  }
}

spec fn Broker.has_reading_for(self, case: Filing, relative: Filing) -> Bool {
  relative != case and @holdings.listed_count(relative) > 0
}

spec fn Broker.is_left_to_read(self, family: Walk, last: Place, place: Place) -> Bool {
  last < place
    and family.visits.get(place.1)?.length == place.0
    and @has_reading_for(family.start.start(), place.1)
}

// Whether the case has a lead to read this place's citations, or to sweep from an earlier place.
spec fn Broker.is_sent_to_visit(self, clerk: Clerk, case: Filing, place: Place) -> Bool {
  @leads.has(@links, (clerk, case, place.0, place.1), :read(0)) or any earlier: Place {
    earlier < place and @leads.has(@links, (clerk, case, earlier.0, earlier.1), :sweep)
  }
}

proof fn walk_follows_lead(state: Broker, clerk: Clerk, lead: Lead, walk: Walk, reach: Reach) {
  spec case = lead.chain.start()
  spec key = key_of(clerk, lead.chain)

  require state.holdings.lists_every_citation(), lead.task is not :read(_)
  require state.cases.subscription(case)?.reach == reach
  require walk.start == if lead.task is :sweep { Chain.at(case) } else { lead.chain }
  require walk.finds_shortest(state.links, reach)
  require if state.has_reading_for(case, lead.chain.end()) {
    state.leads.has(state.links, key, :read(0))
  }

  require every relative, visit in walk.visits {
    if lead.chain.place() < (visit.length, relative) and state.has_reading_for(case, relative) {
      state.is_sent_to_visit(clerk, case, (visit.length, relative))
    }
  }

  claim state.has_followed(key, lead.task)

  prove every debt: Debt {
    if state.owes(debt) and state.leads_to(key, lead.task, debt) { state.covers(debt) }
  } by {
    if not state.lists_from(lead.chain.end(), 0, debt.document) {
      prove state.is_sent_to_visit(
        clerk,
        case,
        (state.links.distance(case, debt.filing), debt.filing),
      )
    }
  }
}

proof fn following_misses_nothing(before: Broker, others: Leads, after: Broker, taken: LeadKey) {
  require before.misses_nothing(), after.only_delivers(before), others.are_filed()
  require every key: LeadKey { key == taken or others.lead(key) == before.leads.lead(key) }
  require after.leads.builds_on(others, after.links)
  require if before.leads.task(before.links, taken) is some(task) {
    after.has_followed(taken, task)
  }

  claim after.misses_nothing()

  prove every debt: Debt {
    if after.owes(debt) { after.covers(debt) }
  } by {
    if before.leads.task(before.links, taken) is some(task) and before.leads_to(taken, task, debt) {
      // The lead that was followed has left this debt to others.
      prove after.leads_to(taken, task, debt)
    } else {
      stays_covered(Broker { ..before, leads: others }, after, debt)
    }
  }
}

// ## A link that's taken back

// Whether the case's clerk has the lead that starts it over, and so covers all of its debts.
spec fn Broker.starts_over(self, case: Filing) -> Bool {
  if @cases.subscription(case) is some(subscription) {
    @leads.starts_over(@links, subscription.clerk, case)
  }
}

spec fn Broker.has_leads_from(self, case: Filing) -> Bool {
  any key: LeadKey {
    key.1 == case and @cases.subscription(case)?.clerk == key.0 and @leads.lead(key) is not none
  }
}

// Whether the walk came to a subscribed case within its reach.
spec fn Broker.is_near(self, around: Walk, case: Filing) -> Bool {
  around.visits.get(case) is some(visit) and @cases.clerk_within(case, visit.length) is not none
}

// A case that doesn't start over has lost no notice, so it's owed nothing new. If it's owed
// anything it has leads, so the link was out of its reach, and they're as good as they were.
proof fn unlinking_misses_nothing(
  before: Broker,
  after: Broker,
  around: Walk,
  first: Filing,
  second: Filing,
) {
  require before.misses_nothing(), before.links.is_symmetric(), before.leads.are_filed()
  require around.start == Chain.at(first), around.finds_shortest(before.links, max_reach)
  require before.links.adds_only(after.links, first, second)
  require identical(after.cases, before.cases), identical(after.equivalents, before.equivalents)
  require after.holdings.has_same_citations(before.holdings)
  require after.leads.builds_on(before.leads, after.links)
  require every case: Filing {
    if before.is_near(around, case) and before.has_leads_from(case) { after.starts_over(case) }
  }

  require every case: Filing, document: Document {
    after.starts_over(case)
      or after.holdings.get(case, document) == before.holdings.get(case, document)
  }

  claim after.misses_nothing()

  prove every debt: Debt {
    if after.owes(debt) { after.covers(debt) }
  } by {
    if not after.starts_over(debt.case) {
      links.new_link_lengthens_nothing(after.links, before.links, debt.case, debt.filing)
      links.way_back_is_no_longer(before.links, debt.case, first)
      prove every key: LeadKey, lead: Lead {
        if before.leads.lead(key) == lead
            and before.links.is_real(lead.chain)
            and before.leads_to(key, lead.task, debt) {
          after.covers(debt)
        }
      } by {
        links.distant_link_is_not_missed(
          before.links, after.links, first, second, lead.chain, debt.reach,
        )
      }
    }
  }
}

// ## A citation or a declaration that's taken back

spec fn Broker.covers_all_of(self, document: Document) -> Bool {
  every debt: Debt {
    if @owes(debt) and @equivalents.are_same(debt.document, document) { @covers(debt) }
  }
}

// Whether the case, if it's subscribed, in reach and lacks the document, has a lead to a citation
// of it.
spec fn Broker.is_sent_to_find(self, case: Filing, length: Int, document: Document) -> Bool {
  if @cases.clerk_within(case, length) is some(clerk) and @lacks(case, document) {
    any end: Filing, index: Int {
      index >= 0
        and @lists(end, index, document)
        and @leads.has(@links, (clerk, case, length, end), :read(index))
    }
  } else {
    true
  }
}
