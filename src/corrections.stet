// Taking back a fact that was wrong. A correction is never refused. It withdraws the notices that
// relied on the fact, and leaves leads for the cases that may now lack something.
part of broker

pub fn Broker.correct(edit self, correction: Correction) -> Outcome {
  claim @is_corrected(old self, correction, result)
  claim @keeps_promises(old self)
  claim @keeps_covering(old self)

  match correction {
    :unlink(first, second) => @unlink(first, second)
    :uncite(filing, document) => @uncite(filing, document)
    :unsame(first, second) => @unsame(first, second)
    :reopen(case) => @reopen(case)
  }
}

fn Broker.unlink(edit self, first: Filing, second: Filing) -> Outcome {
  claim @is_corrected(old self, :unlink(first, second), result)
  claim @keeps_covering(old self)

  if not @links.has(first, second) { return :unchanged }
  around = @links.walk(Chain.at(first), max_reach)
  @links.remove(first, second)
  broken = @start_over_around(around, first, second)
  proof if (old self).is_valid() {
    prove (old @links).adds_only(@links, first, second)
    prove every chain: Chain, reach: Reach {
      if (old @links).is_real(chain)
          and chain.length() <= reach
          and chain.uses_link(first, second) {
        around.visits.get(chain.start()) is some(visit) and visit.length <= reach
      }
    } by {
      links.way_back_is_no_longer(old @links, chain.start(), first)
      if reach < (old @links).distance(chain.start(), first) {
        links.distant_link_is_not_missed(old @links, @links, first, second, chain, reach)
      }
    }
  }

  @withdraw(broken)
  prove every key: NoticeKey, notice: Notice {
    if (old self).is_valid() and @mailboxes.notice(key) == notice { @is_fit(key.0, notice) }
  } by {
    prove (old self).is_fit(key.0, notice) and not notice.chain.uses_link(first, second)
    prove @links.is_real(notice.chain)
  }

  proof if (old self).is_valid() and (old self).misses_nothing() {
    unlinking_misses_nothing(old self, self, around, first, second)
  }

  :done
}

// A case starts over if it has a notice that uses the link, or leads that may have counted on it.
// Any other already has all that's within its reach. Returns those notices.
fn Broker.start_over_around(
  edit self,
  around: Walk,
  first: Filing,
  second: Filing,
) -> List<NoticeKey> {
  claim identical(self, Broker { ..old self, leads: @leads })
  claim @leads.builds_on(old @leads, @links)
  claim every case: Filing {
    if @is_near(around, case) and (old self).has_leads_from(case) { @starts_over(case) }
  }

  claim every key in result {
    @mailboxes.notice(key) is some(notice)
      and notice.chain.uses_link(first, second)
      and @starts_over(notice.chain.start())
  }

  claim every key: NoticeKey {
    if @mailboxes.notice(key) is some(notice)
        and @is_near(around, notice.chain.start())
        and notice.chain.uses_link(first, second) {
      result.has(key)
    }
  }

  var broken = List<NoticeKey>()
  for case, visit in around.visits {
    invariant @leads.builds_on(old @leads, @links)
    invariant every each: Filing {
      if @is_near(around, each) and (old self).has_leads_from(each) {
        _rest.has(each) or @starts_over(each)
      }
    }

    invariant every key: NoticeKey {
      if @mailboxes.notice(key) is some(notice)
          and @is_near(around, notice.chain.start())
          and notice.chain.uses_link(first, second) {
        _rest.has(notice.chain.start()) or broken.has(key)
      }
    }

    clerk = @cases.clerk_within(case, visit.length) else continue
    keys = @mailboxes.using_link(case, first, second)
    if keys.is_empty() and not @leads.has_any_from(clerk, case) { continue }
    @leads.add(@links, clerk, Lead.starting_over(case))
    broken.append(keys)
  }

  broken
}

fn Broker.uncite(edit self, filing: Filing, document: Document) -> Outcome {
  claim @is_corrected(old self, :uncite(filing, document), result)
  claim @keeps_covering(old self)

  if not @holdings.is_cited(filing, document) { return :unchanged }
  @withdraw(@mailboxes.reporting(filing, document))
  spec withdrawn = self
  @holdings.remove_cited(filing, document)
  prove if (old self).is_valid() { @is_valid() and @has_same_acknowledged(withdrawn) }
  @lead_to_document(document)
  proof if (old self).is_valid() and (old self).misses_nothing() {
    prove every case: Filing, other: Document {
      other == document or @holdings.get(case, other) == (old @holdings).get(case, other)
    }

    prove every debt: Debt {
      if @owes(debt) and not @equivalents.are_same(debt.document, document) {
        (old self).owes(debt) and @keeps_listing(old self, debt.document)
      }
    }

    covering_new_debts_misses_nothing(old self, self)
  }

  :done
}

fn Broker.unsame(edit self, first: Document, second: Document) -> Outcome {
  claim @is_corrected(old self, :unsame(first, second), result)
  claim @keeps_covering(old self)

  if first == second { return :unchanged }
  was_declared = @equivalents.is_declared(first, second)
  if was_declared { @equivalents.take_back(first, second) }
  if @equivalents.chains_from(first).get(second) is some(chain) { return :still_same(chain) }
  if not was_declared { return :unchanged }
  @lead_to_document(first)
  @lead_to_document(second)
  proof if (old self).is_valid() and (old self).misses_nothing() {
    covering_new_debts_misses_nothing(old self, self)
  }

  :done
}

// Sends each case that has the document under no number to the nearest citation of it, if that's
// within reach. So a case gets one lead at most, however widely the document is cited.
fn Broker.lead_to_document(edit self, document: Document) {
  spec is_sound = (old @links).is_symmetric() and (old @holdings).lists_every_citation()
  claim identical(self, Broker { ..old self, leads: @leads })
  claim if is_sound {
    @leads.builds_on(old @leads, @links) and @covers_all_of(document)
  }

  group = @equivalents.group(document)
  citations = @holdings.citations_of(group)
  nearest = @links.find_nearest(citations.keys())
  for case, visit in nearest.visits {
    invariant identical(self, Broker { ..old self, leads: @leads })
    invariant if is_sound { @leads.builds_on(old @leads, @links) }
    invariant if is_sound {
      every each, seen in nearest.visits {
        _rest.has(each) or @is_sent_to_find(each, seen.length, document)
      }
    }

    clerk = @cases.clerk_within(case, visit.length) else continue
    if @holdings.has_any(case, group) { continue }
    chain = nearest.chain_to(case).reversed()
    prove if is_sound { @lists(chain.end(), citations[chain.end()], document) }
    @leads.add(@links, clerk, Lead { chain, task: :read(citations[chain.end()]) })
  }

  prove every debt: Debt {
    if is_sound and @owes(debt) and @equivalents.are_same(debt.document, document) { @covers(debt) }
  } by {
    links.way_back_is_no_longer(@links, debt.case, debt.filing)
    prove citations.has(debt.filing)
    prove nearest.visits.get(debt.case) is some(visit) and visit.length <= debt.reach
  }
}

// The case catches up when it's next subscribed to.
fn Broker.reopen(edit self, case: Filing) -> Outcome {
  claim @is_corrected(old self, :reopen(case), result)
  claim @keeps_covering(old self)

  if @cases.reopen(case) { :done } else { :unchanged }
}
