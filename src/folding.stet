// The background task that frees memory when it runs short. While a clerk is away, each of their
// cases gathers a lead for each relative that's cited or linked, which in a large family comes to
// millions. If those filled memory, the store would refuse everyone's commands, and even the
// batches that would work them off.
import tasks
import server/config
import server/rules
import ./broker { database }
import ./leads { LeadKey }

const check_interval = 1s
const max_leads_per_batch = 2_000

pub fn run() {
  while tasks.sleep(check_interval) is :woke {
    if not config.has_memory_for_growth() { fold_all() }
  }
}

fn fold_all() {
  var last: LeadKey? = none, limit = max_leads_per_batch
  while not tasks.is_canceled() {
    next = fold_batch(last, limit) catch e {
      // A batch needs memory too, and leads with long chains are large, so try a smaller one.
      limit /= 4
      if limit > 0 { continue }
      return Log.line("can't free memory: {e}")
    }

    if next is none { return }
    last = next
  }
}

// It's isolated so that running out of memory doesn't end the server.
fn fold_batch(last: LeadKey?, limit: Int) -> LeadKey? {
  tasks.isolated(() => {
    database.change(rules.no_caller(), (state, tx) => {
      tx.allow_when_full()
      state.fold_leads(last, limit)
    })
  })
}
