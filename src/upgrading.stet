// Upgrades the data at the first start, before any command is run. It works in small batches, since
// the data may leave little memory to spare.
import server/rules
import ./broker { Broker, database }
import ./numbers { Document, Filing }

const rows_per_batch = 1_000

pub fn run() {
  if database.state().is_upgraded { return }

  in_batches<Document>((state, last) => state.upgrade_equivalents(last, rows_per_batch))
  in_batches<(Filing, Document)>((state, last) => state.upgrade_holdings(last, rows_per_batch))
  database.change(rules.no_caller(), (state, tx) => {
    tx.allow_when_full()
    state.finish_upgrade()
  })
}

// Saves one batch after another. Each returns the key to go on from, or none if there were no more.
inline fn in_batches<Key: Copy + Owned>(batch: fn(edit Broker, Key?) -> Key?) {
  var last: Key? = none
  loop {
    last = database.change(rules.no_caller(), (state, tx) => {
      tx.allow_when_full()  // Or a backlog that fills memory could keep the broker from starting.
      batch(edit state, last)
    })

    if last is none { return }
  }
}
