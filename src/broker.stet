// Everything that the broker saves, and what each command does to it. Nothing here waits. A command
// edits a draft, which is discarded if the command is refused.
import server/saved_state
import server/store
import ./links { Links }
import ./numbers { Filing }

pub type Broker { links: Links = Links() }
pub Broker is store.Tables

pub Broker is saved_state.Stored {
  fn rules(_before: Broker, _after: Broker, edit _tx: saved_state.Tx) {}
}

pub const database = saved_state.Database<Broker>.new()

pub fn Broker.link(edit self, first: Filing, second: Filing) {
  if @links.has(first, second) { return }
  @links.add(first, second)
}
