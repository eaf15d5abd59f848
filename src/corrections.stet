// Taking back a fact that was wrong. A correction is never refused. It withdraws the notices that
// relied on the fact, and leaves leads for the cases that may now lack something.
part of broker

pub fn Broker.correct(edit self, correction: Correction) -> Outcome {
  match correction {
    :unlink(first, second) => @unlink(first, second)
    :reopen(case) => @reopen(case)
  }
}

fn Broker.unlink(edit self, first: Filing, second: Filing) -> Outcome {
  if not @links.has(first, second) { return :unchanged }
  around = @links.walk(Chain.at(first), max_reach)
  @links.remove(first, second)
  for case, visit in around.visits {
    clerk = @cases.clerk_within(case, visit.length) else continue
    @do_without_link(clerk, case, first, second)
  }

  :done
}

// A case that loses a notice, or has leads that may have counted on the link, starts over. Any
// other already has all that's within its reach.
fn Broker.do_without_link(edit self, clerk: Clerk, case: Filing, first: Filing, second: Filing) {
  broken =
    @mailboxes.for_case(case).filter(row => row.1.chain.uses_link(first, second)).map(row => row.0)
  @withdraw(broken)
  if not broken.is_empty() or @leads.has_any_from(clerk, case) {
    @leads.add(@links, clerk, Lead { chain: Chain.at(case), task: :explore })
  }
}

// The case catches up when it's next subscribed to.
fn Broker.reopen(edit self, case: Filing) -> Outcome {
  if @cases.reopen(case) { :done } else { :unchanged }
}
