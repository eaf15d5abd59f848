// Everything that the broker saves, and what each command does to it. Nothing here waits. A command
// edits a draft, which is discarded if the command is refused.
import server/saved_state
import server/store
import ./cases { Cases, Clerk, Subscription }
import ./chain { Reach }
import ./links { Links }
import ./numbers { Filing }

pub type Broker { links: Links = Links(), pub readonly cases: Cases = Cases() }
pub Broker is store.Tables

pub Broker is saved_state.Stored {
  fn rules(_before: Broker, _after: Broker, edit _tx: saved_state.Tx) {}
}

pub const database = saved_state.Database<Broker>.new()

pub fn Broker.new() -> Broker { Broker {} }

pub fn Broker.link(edit self, first: Filing, second: Filing) {
  if @links.has(first, second) { return }
  @links.add(first, second)
}

// Also changes the reach of a subscription that the clerk already has.
pub fn Broker.subscribe(edit self, clerk: Clerk, case: Filing, reach: Reach) {
  @cases.set_status(clerk, case, :subscribed(Subscription { clerk, reach }))
}

pub fn Broker.unsubscribe(edit self, clerk: Clerk, case: Filing) {
  @cases.set_status(clerk, case, :unassigned)
}

pub fn Broker.close(edit self, clerk: Clerk, case: Filing) {
  @cases.set_status(clerk, case, :closed)
}
