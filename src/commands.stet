// Carries out a parsed request.
import ./broker { Broker }
import ./cases { Clerk }
import ./numbers { Filing }
import ./protocol { Command, Outcome, Query }
import ./refusal { Refusal }

// `staff` names every clerk. If this fails, discard the draft. Every command is safe to repeat.
pub fn run(edit state: Broker, clerk: Clerk, command: Command, staff: [Clerk]) -> Outcome {
  claim if (old state).is_valid() {
    if (old state).refusal(clerk, command, staff) is some(reason) { fails reason } else { succeeds }
  }

  // Another clerk's case stays as it is.
  claim every case: Filing {
    if (old state).cases.status(case).is_another_clerks(clerk) {
      state.cases.status(case) == (old state).cases.status(case)
    }
  }

  // Another clerk only gets a case if they exist, and its own clerk hands it to them.
  claim every case: Filing {
    if state.cases.status(case).is_another_clerks(clerk)
        and state.cases.status(case) != (old state).cases.status(case) {
      (old state).cases.subscription(case) is some(was)
        and state.cases.subscription(case) is some(now)
        and command == :hand(case, now.clerk)
        and was.clerk == clerk
        and staff.has(now.clerk)
        and now.reach == was.reach
    }
  }

  claim if succeeds and (old state).is_valid() { state.records_only(old state, clerk, command) }
  claim if succeeds and (old state).is_valid() { state.is_outcome(old state, command, result) }

  claim if succeeds { state.leaves_nothing_over(old state) }

  // Only news adds to the saved work, so no amount of repeating can hold a notice back.
  claim if succeeds and not (old state).is_news(clerk, command) { state.has_same_work(old state) }

  // No command makes a notice, or makes one count as sent.
  claim if succeeds { (old state).mailboxes.has_all_of(state.mailboxes) }
  claim if succeeds { state.mailboxes.has_same_marks((old state).mailboxes) }

  // Only its own clerk's acknowledgment ends a notice that's needed.
  claim if succeeds and (old state).is_valid() {
    if command is :acknowledge(number) {
      state.mailboxes.acknowledges_only((old state).mailboxes, clerk, number)
    } else {
      state.keeps_needed_notices(old state) and state.has_same_acknowledged(old state)
    }
  }

  claim if succeeds and (old state).is_valid() and command is :correct(correction) {
    state.withdraws_only(old state, correction)
  }

  claim if succeeds and command is :hand(_, _) { state.withdraws_only_handed(old state) }

  match command {
    :link(first, second) => state.link(first, second)
    :cite(filing, document) => state.cite(filing, document)
    :same(first, second) => state.equate(first, second)
    :subscribe(case, reach) => state.subscribe(clerk, case, reach)
    :unsubscribe(case) => state.unsubscribe(clerk, case)
    :hand(case, colleague) => {
      if not staff.has(colleague) { fail Refusal.no_such_clerk }
      return state.hand(clerk, case, colleague)
    }
    :close(case) => state.close(clerk, case)
    :acknowledge(number) => state.acknowledge(clerk, number)
    :correct(correction) => return state.correct(correction)
  }

  :done
}

// Returns what follows "OK" in the reply.
pub fn answer(state: Broker, query: Query) -> Text {
  match query {
    :status(case) => match state.cases.status(case) {
      :unassigned => "unassigned"
      :subscribed(subscription) => "subscribed {subscription.reach} {subscription.clerk}"
      :closed => "closed"
    }
  }
}

// An answer tells nothing about anyone's notices.
pub proof fn answer_ignores_notices(one: Broker, other: Broker, query: Query) {
  require identical(one.cases, other.cases)
  claim answer(one, query) == answer(other, query)
}
