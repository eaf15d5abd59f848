// Taking back a fact that was wrong. A correction is never refused. It withdraws the notices that
// relied on the fact, and leaves leads for the cases that may now lack something.
part of broker

pub fn Broker.correct(edit self, correction: Correction) -> Outcome {
  match correction {
    :unlink(first, second) => @unlink(first, second)
    :uncite(filing, document) => @uncite(filing, document)
    :unsame(first, second) => @unsame(first, second)
    :reopen(case) => @reopen(case)
  }
}

fn Broker.unlink(edit self, first: Filing, second: Filing) -> Outcome {
  if not @links.has(first, second) { return :unchanged }
  around = @links.walk(Chain.at(first), max_reach)
  @links.remove(first, second)
  for case, visit in around.visits {
    clerk = @cases.clerk_within(case, visit.length) else continue
    @do_without_link(clerk, case, first, second)
  }

  :done
}

// A case that loses a notice, or has leads that may have counted on the link, starts over. Any
// other already has all that's within its reach.
fn Broker.do_without_link(edit self, clerk: Clerk, case: Filing, first: Filing, second: Filing) {
  broken = @mailboxes.using_link(case, first, second)
  @withdraw(broken)
  if not broken.is_empty() or @leads.has_any_from(clerk, case) {
    @leads.add(@links, clerk, Lead { chain: Chain.at(case), task: :explore })
  }
}

fn Broker.uncite(edit self, filing: Filing, document: Document) -> Outcome {
  if not @holdings.is_cited(filing, document) { return :unchanged }
  @withdraw(@mailboxes.reporting(filing, document))
  @holdings.remove_cited(filing, document)
  @lead_to_document(document)
  :done
}

fn Broker.unsame(edit self, first: Document, second: Document) -> Outcome {
  if first == second { return :unchanged }
  was_declared = @equivalents.is_declared(first, second)
  if was_declared { @equivalents.take_back(first, second) }
  if @equivalents.chains_from(first).get(second) is some(chain) { return :still_same(chain) }
  if not was_declared { return :unchanged }
  @lead_to_document(first)
  @lead_to_document(second)
  :done
}

// Sends each case that has the document under no number to the nearest citation of it, if that's
// within reach. So a case gets one lead at most, however widely the document is cited.
fn Broker.lead_to_document(edit self, document: Document) {
  group = @equivalents.group(document)
  citations = @holdings.citations_of(group)
  nearest = @links.find_nearest(citations.keys())
  for case, visit in nearest.visits {
    clerk = @cases.clerk_within(case, visit.length) else continue
    if @holdings.has_any(case, group) { continue }
    chain = nearest.chain_to(case).reversed()
    @leads.add(@links, clerk, Lead { chain, task: :read(citations[chain.end()]) })
  }
}

// The case catches up when it's next subscribed to.
fn Broker.reopen(edit self, case: Filing) -> Outcome {
  if @cases.reopen(case) { :done } else { :unchanged }
}
