// The background task that turns leads into notices. It works in rounds, with one batch for each
// clerk, so that one clerk's large backlog doesn't hold up another's notice. While memory is
// short, the rounds take turns with freeing it.
import random
import tasks
import server/rules
import ./broker { Broker, database }
import ./cases { Clerk }
import ./folding
import ./memory { Allowance }

const check_interval = 1s
const pause_after_failure = 2s

pub fn run() { dispatch(run_batch) }

// `try_batch` returns whether the clerk's next batch was saved. One that wasn't leaves its leads
// where they were, and that clerk rests until the next check of memory, while the others go on.
fn dispatch(try_batch: concurrent fn(Clerk, Allowance) -> Bool) {
  var resting = Set<Clerk>(), next_check = Clock.monotonic() + check_interval
  var pass: folding.Pass? = none, rng = random.new(0)
  while not tasks.is_canceled() {
    if Clock.monotonic() >= next_check {
      if pass is none {
        pass = memory.shortage(not resting.is_empty()).map(folding.Pass.new)
      }

      resting.clear()
      next_check = Clock.monotonic() + check_interval
    }

    var clerks =
      wait_for_work(resting, if pass is none { next_check - Clock.monotonic() } else { 0s })
    rng.shuffle(edit clerks)  // If there's room for just a few batches, everyone gets a chance.
    failed = run_round(clerks, try_batch)
    if resting.is_empty() and not failed.is_empty() {
      next_check = Clock.monotonic() + pause_after_failure
    }

    resting.extend(failed)
    pass = pass?.advance(max(clerks.size, 1))
  }
}

// Returns the clerks whose batches weren't saved.
fn run_round(clerks: [Clerk], try_batch: concurrent fn(Clerk, Allowance) -> Bool) -> List<Clerk> {
  if clerks.is_empty() { return [] }
  allowance = memory.allowance(clerks.size)
  outcomes = tasks.map(clerks, max_tasks: allowance.batches_at_once, clerk => {
    if try_batch(clerk, allowance) { none } else { some(copy clerk) }
  })

  outcomes.filter_map(clerk => clerk)
}

fn wait_for_work(resting: Set<Clerk>, timeout: Duration) -> List<Clerk> {
  news = database.watch(state => not clerks_to_serve(state, resting).is_empty()) catch _ {
    _ = tasks.sleep(pause_after_failure)
    return []
  }

  _ = news.key.wait_until(timeout, () => news.is_due())
  clerks_to_serve(database.state(), resting)
}

fn clerks_to_serve(state: Broker, resting: Set<Clerk>) -> List<Clerk> {
  state.clerks_with_work().filter(clerk => not resting.has(clerk))
}

fn run_batch(clerk: Clerk, allowance: Allowance) -> Bool {
  save_guarded_batch(clerk, allowance) catch e {
    if not tasks.is_canceled() { Log.line("can't make notices for {clerk}: {e}") }
    return false
  }

  true
}

// It's isolated so that a panic over one clerk's lead doesn't end the server. But once memory is
// about 70% full, isolated work gets too little to walk through a large family. The quota on links
// keeps that to a few MB, so a batch that was stopped for memory is run again with no such limit.
fn save_guarded_batch(clerk: Clerk, allowance: Allowance) {
  tasks.isolated(() => {
    memory.wait_until_repaid()
    save_batch(clerk, allowance)
  }) catch tasks.StopReport(report) {
    if report.reason is not :memory { fail report }
    memory.borrow(() => save_batch(clerk, allowance))
  }
}

fn save_batch(clerk: Clerk, allowance: Allowance) {
  database.change(rules.no_caller(), (state, tx) => {
    if allowance.may_use_reserve { tx.allow_when_full() }
    state.follow_leads(clerk, allowance.bytes_per_batch)
  })
}
