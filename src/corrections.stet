// Taking back a fact that was wrong. A correction is never refused. It withdraws the notices that
// relied on the fact, and leaves leads for the cases that may now lack something.
part of broker

pub fn Broker.correct(edit self, correction: Correction) -> Outcome {
  match correction {
    :reopen(case) => @reopen(case)
  }
}

// The case catches up when it's next subscribed to.
fn Broker.reopen(edit self, case: Filing) -> Outcome {
  if @cases.reopen(case) { :done } else { :unchanged }
}
