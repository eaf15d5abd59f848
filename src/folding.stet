// Frees memory when it runs short. While a clerk is away, each of their
// cases gathers a lead for each relative that's cited or linked, which in a large family comes to
// millions. If those filled memory, the store would refuse everyone's commands.
import tasks
import server/rules
import ./broker { database }
import ./leads { LeadKey }
import ./memory { Shortage }

const max_leads_per_batch = 2_000

// One pass through all of the leads.
pub type Pass { shortage: Shortage, last: LeadKey? = none, limit: Int = max_leads_per_batch }

pub fn Pass.new(shortage: Shortage) -> Pass { Pass { shortage } }

// Returns none if the pass is over.
pub fn Pass.advance(take self, batch_count: Int) -> Pass? {
  for _ in 0..batch_count {
    next = fold_batch(@shortage, @last, @limit) catch e {
      // A batch needs memory too, and leads with long chains are large, so try a smaller one.
      @limit /= 4
      if @limit > 0 { continue }
      if not tasks.is_canceled() { Log.line("can't free memory: {e}") }
      return none
    }

    @last = try next
  }

  self
}

// It's isolated so that running out of memory doesn't end the server. It needn't call
// `memory.wait_until_repaid`, since only the dispatcher's batches borrow, and it folds between
// them.
fn fold_batch(shortage: Shortage, last: LeadKey?, limit: Int) -> LeadKey? {
  tasks.isolated(() => {
    database.change(rules.no_caller(), (state, tx) => {
      tx.allow_when_full()
      state.fold_leads(shortage, last, limit)
    })
  })
}
