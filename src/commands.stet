// Carries out a parsed request.
import ./broker { Broker }
import ./cases { Clerk }
import ./protocol { Command, Query }

// If this fails, discard the draft. Every command is safe to repeat.
pub fn run(edit state: Broker, clerk: Clerk, command: Command) {
  match command {
    :link(first, second) => state.link(first, second)
    :cite(filing, document) => state.cite(filing, document)
    :same(first, second) => state.equate(first, second)
    :subscribe(case, reach) => state.subscribe(clerk, case, reach)
    :unsubscribe(case) => state.unsubscribe(clerk, case)
    :close(case) => state.close(clerk, case)
    :acknowledge(number) => state.acknowledge(clerk, number)
  }
}

// Returns what follows "OK" in the reply.
pub fn answer(state: Broker, query: Query) -> Text {
  match query {
    :status(case) => match state.cases.status(case) {
      :unassigned => "unassigned"
      :subscribed(subscription) => "subscribed {subscription.reach} {subscription.clerk}"
      :closed => "closed"
    }
  }
}
