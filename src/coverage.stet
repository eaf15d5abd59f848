// Why no citation is missed: whatever a case is owed, some lead is on the way to it. None of this
// runs.
part of broker

// A filing's citation, by its index, and a subscription that may have to hear of it.
pub data Debt { clerk: Clerk, case: Filing, reach: Reach, filing: Filing, index: Int }

// Whether the citation is within the reach of an open case that has it under no number.
spec fn Broker.owes(self, debt: Debt) -> Bool {
  @cases.status(debt.case) == :subscribed(Subscription { clerk: debt.clerk, reach: debt.reach })
    and @links.distance(debt.case, debt.filing) <= debt.reach
    and @holdings.citation(debt.filing, debt.index) is some(document)
    and @lacks(debt.case, document)
}

// Whether a lead with this key and task would come to the citation. One that explores never turns
// back through its own chain, so it can only be counted on along a shortest chain.
spec fn leads_to(links: Links, key: LeadKey, task: Task, debt: Debt) -> Bool {
  (clerk, case, length, end) = key
  clerk == debt.clerk and case == debt.case and length <= debt.reach and match task {
    :read(first) => end == debt.filing and first <= debt.index
    :explore => end == debt.filing
      or length + links.distance(end, debt.filing) <= links.distance(case, debt.filing)
  }
}

spec fn Broker.covers(self, debt: Debt) -> Bool {
  any key: LeadKey {
    @leads.task(key) is some(task) and leads_to(@links, key, task, debt)
  }
}

pub spec fn Broker.misses_nothing(self) -> Bool {
  every debt: Debt {
    if @owes(debt) { @covers(debt) }
  }
}

spec fn Broker.keeps_covering(self, before: Broker) -> Bool {
  if before.is_valid() and before.misses_nothing() { @misses_nothing() } else { true }
}

pub proof fn new_broker_misses_nothing() { claim Broker {}.misses_nothing() }

// The harm that a firm would suffer, in any state that the broker can reach. Unless its clerk still
// has leads, a case has each document that was cited at the end of any chain within its reach.
pub proof fn no_citation_is_missed(state: Broker, clerk: Clerk, chain: Chain, document: Document) {
  require state.is_valid(), state.misses_nothing()
  require state.is_in_reach(clerk, chain), state.holdings.is_cited(chain.end(), document)
  claim state.leads.has_any_for(clerk) or state.truly_has(chain.start(), document)

  links.no_chain_is_shorter(state.links, chain, chain.length())
  if state.lacks(chain.start(), document) {
    prove every index: Int, reach: Reach {
      if state.holdings.citation(chain.end(), index) == document
          and state.cases.subscription(chain.start())?.reach == reach {
        state.leads.has_any_for(clerk)
      }
    } by {
      prove state.owes(Debt { clerk, case: chain.start(), reach, filing: chain.end(), index })
    }
  } else {
    prove every other: Document {
      if state.equivalents.are_same(other, document)
          and state.holdings.get(chain.start(), other) is not none {
        state.truly_has(chain.start(), document)
      }
    } by {
      one_of_a_group_came_first(state, chain.start(), other)
    }
  }
}

// A debt stays covered as leads are added, and as links are if its citation comes no closer.
proof fn stays_covered(before: Broker, after: Broker, debt: Debt) {
  require before.covers(debt), after.leads.builds_on(before.leads)
  require after.links.has_all_of(before.links)
  require after.links.distance(debt.case, debt.filing)
    >= before.links.distance(debt.case, debt.filing)
  claim after.covers(debt)

  prove every key: LeadKey {
    if before.leads.task(key) is some(task) and leads_to(before.links, key, task, debt) {
      after.covers(debt)
    }
  } by {
    links.new_link_lengthens_nothing(before.links, after.links, key.3, debt.filing)
  }
}

// ## A new subscription

proof fn subscription_misses_nothing(
  before: Broker,
  after: Broker,
  clerk: Clerk,
  case: Filing,
  reach: Reach,
) {
  require before.misses_nothing(), after.leads.builds_on(before.leads)
  require identical(after, Broker { ..before, cases: after.cases, leads: after.leads })
  require after.cases.sets_only(before.cases, case, :subscribed(Subscription { clerk, reach }))
  require after.leads.has((clerk, case, 0, case), :explore)
  claim after.misses_nothing()

  // Every shortest chain begins at the case itself, so this one lead covers all that it's owed.
  prove every debt: Debt {
    if debt.case == case and after.owes(debt) {
      leads_to(after.links, (clerk, case, 0, case), :explore, debt)
    }
  }
}

// ## A new citation

// Whether the case, if the filing is in its reach, has a lead to read it from this index on.
spec fn Broker.is_sent_to_read(self, case: Filing, filing: Filing, index: Int) -> Bool {
  length = @links.distance(filing, case)
  if case != filing
      and @cases.status(case) is :subscribed(subscription)
      and length <= subscription.reach {
    @leads.has((subscription.clerk, case, length, filing), :read(index))
  } else {
    true
  }
}

proof fn citation_misses_nothing(before: Broker, after: Broker, filing: Filing, index: Int) {
  require before.misses_nothing(), before.links.is_symmetric()
  require identical(after.links, before.links), identical(after.cases, before.cases)
  require identical(after.equivalents, before.equivalents),
    after.holdings.builds_on(before.holdings)
  require after.holdings.citation(filing, index) is some(document)
    and after.holdings.is_cited(filing, document)
  require every other: Filing, at: Int {
    (other, at) == (filing, index)
      or after.holdings.citation(other, at) == before.holdings.citation(other, at)
  }

  require after.leads.builds_on(before.leads)
  require every case: Filing { after.is_sent_to_read(case, filing, index) }
  claim after.misses_nothing()

  prove every debt: Debt {
    if after.owes(debt) { after.covers(debt) }
  } by {
    if (debt.filing, debt.index) == (filing, index) {
      links.way_back_is_no_longer(after.links, debt.case, filing)
    } else {
      // Any other citation keeps the lead that it had.
      stays_covered(before, after, debt)
    }
  }
}

// ## A new link

// Whether the case has the lead that `lead_across` owes it, going by the two walks.
spec fn Broker.is_sent_across(self, near_side: Walk, far_side: Walk, case: Filing) -> Bool {
  if near_side.visits.get(case) is some(visit)
      and not (far_side.visits.get(case) is some(known) and known.length <= visit.length + 1)
      and @cases.status(case) is :subscribed(subscription)
      and visit.length + 1 <= subscription.reach {
    @leads.has((subscription.clerk, case, visit.length + 1, far_side.start.end()), :explore)
  } else {
    true
  }
}

// Whether each case that the link from `near` brings closer to `far` has a lead to explore past it.
spec fn Broker.explores_across(self, earlier: Links, near: Filing, far: Filing) -> Bool {
  every case: Filing {
    length = earlier.distance(case, near) + 1
    if @cases.status(case) is :subscribed(subscription)
        and length <= subscription.reach
        and length < earlier.distance(case, far) {
      @leads.has((subscription.clerk, case, length, far), :explore)
    }
  }
}

proof fn walks_lead_across(
  earlier: Links,
  near_side: Walk,
  far_side: Walk,
  sent: Broker,
  after: Broker,
) {
  spec near = near_side.start.end()
  spec far = far_side.start.end()

  require earlier.is_symmetric(), near_side.start.length() == 0, far_side.start.length() == 0
  require near_side.finds_shortest(earlier, max_reach), far_side.finds_shortest(earlier, max_reach)
  require every case, _ in near_side.visits { sent.is_sent_across(near_side, far_side, case) }
  require identical(after.cases, sent.cases), after.leads.builds_on(sent.leads)

  claim after.explores_across(earlier, near, far)

  prove every case: Filing {
    earlier.distance(case, near) == earlier.distance(near, case)
      and earlier.distance(case, far) <= earlier.distance(far, case)
  } by {
    links.way_back_is_no_longer(earlier, case, near)
  }
}

// A citation that came closer did so across the new link, where a new lead explores. Any other
// keeps the lead that it had.
proof fn link_misses_nothing(before: Broker, after: Broker, first: Filing, second: Filing) {
  require before.misses_nothing(), after.leads.builds_on(before.leads)
  require identical(after, Broker { ..before, links: after.links, leads: after.leads })
  require after.links.adds_only(before.links, first, second)
  require after.explores_across(before.links, first, second)
  require after.explores_across(before.links, second, first)
  claim after.misses_nothing()

  prove every debt: Debt {
    if after.owes(debt) { after.covers(debt) }
  } by {
    if after.links.distance(debt.case, debt.filing)
        < before.links.distance(debt.case, debt.filing) {
      links.closer_only_by_shortcut(
        before.links, after.links, first, second, debt.case, debt.filing,
      )
    } else {
      stays_covered(before, after, debt)
    }
  }
}

// ## Following a lead

// Whether all that the lead would have come to is either delivered, or covered by other leads.
spec fn Broker.has_followed(self, key: LeadKey, task: Task) -> Bool {
  every debt: Debt {
    if @owes(debt) and leads_to(@links, key, task, debt) { @covers(debt) }
  }
}

// Whether the chain's case has each citation of its end that has an index in this range.
spec fn Broker.has_read(self, chain: Chain, first: Int, end: Int) -> Bool {
  every index in first..end {
    if @holdings.citation(chain.end(), index) is some(document) {
      not @lacks(chain.start(), document)
    }
  }
}

spec fn Broker.is_sent_to_visit(self, clerk: Clerk, walk: Walk, relative: Filing) -> Bool {
  if walk.visits.get(relative) is some(visit)
      and relative != walk.start.start()
      and @holdings.listed_count(relative) > 0 {
    @leads.has((clerk, walk.start.start(), visit.length, relative), :read(0))
  } else {
    true
  }
}

proof fn walk_follows_lead(state: Broker, clerk: Clerk, walk: Walk, reach: Reach) {
  require state.holdings.lists_only_citations(), state.holdings.lists_every_citation()
  require state.cases.subscription(walk.start.start())?.reach == reach
  require walk.finds_shortest(state.links, reach)
  require every relative, _ in walk.visits { state.is_sent_to_visit(clerk, walk, relative) }
  claim state.has_followed(key_of(clerk, walk.start), :explore)

  prove every debt: Debt {
    if state.owes(debt) and leads_to(state.links, key_of(clerk, walk.start), :explore, debt) {
      state.covers(debt)
    }
  } by {
    prove debt.filing != debt.case
    prove state.is_sent_to_visit(clerk, walk, debt.filing)
  }
}

proof fn following_misses_nothing(
  before: Broker,
  others: Leads,
  after: Broker,
  taken: LeadKey,
  task: Task,
) {
  require before.misses_nothing(), after.only_delivers(before), before.leads.task(taken) == task
  require every key: LeadKey { key == taken or others.task(key) == before.leads.task(key) }
  require after.leads.builds_on(others), after.has_followed(taken, task)
  claim after.misses_nothing()

  unfold after.only_delivers(before)
  prove every debt: Debt {
    if after.owes(debt) { after.covers(debt) }
  } by {
    prove before.owes(debt)
    if not leads_to(before.links, taken, task, debt) {
      stays_covered(Broker { ..before, leads: others }, after, debt)
    }
  }
}

// ## Why the leads run out

// Whether there's less to explore, or else as much to explore and less to read.
spec fn Broker.has_less_work(self, before: Leads) -> Bool {
  @leads.left_to_explore() < before.left_to_explore() or @reads_less(before, none)
}

// Whether there's as much to explore, and less to read than `before` had along with this task.
spec fn Broker.reads_less(self, before: Leads, task: Task?) -> Bool {
  @leads.left_to_explore() == before.left_to_explore() and every most: Size {
    if @holdings.lists_at_most(most) {
      @leads.left_to_read(most) < before.left_to_read(most) + (task?.reads(most) else 0)
    }
  }
}

spec fn Broker.may_read(self, clerk: Clerk, max_steps: Int) -> Bool {
  max_steps > 0 and @mailboxes.count(clerk) < max_unacknowledged
}
