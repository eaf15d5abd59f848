// Upgrades the data at the first start, before any command is run. It works in small batches, since
// the data may leave little memory to spare.
import server/rules
import ./broker { database }
import ./numbers { Document, Filing }

const rows_per_batch = 1_000

pub fn run() {
  if database.state().is_upgraded { return }

  var last_document: Document? = none
  loop {
    last_document = database.change(rules.no_caller(), (state, tx) => {
      tx.allow_when_full()  // Or a backlog that fills memory could keep the broker from starting.
      state.upgrade_equivalents(last_document, rows_per_batch)
    })

    if last_document is none { break }
  }

  var last_holding: (Filing, Document)? = none
  loop {
    last_holding = database.change(rules.no_caller(), (state, tx) => {
      tx.allow_when_full()
      state.upgrade_holdings(last_holding, rows_per_batch)
    })

    if last_holding is none { break }
  }

  database.change(rules.no_caller(), (state, tx) => {
    tx.allow_when_full()
    state.finish_upgrade()
  })
}
