// The background task that turns leads into notices. It works in rounds, with one batch for each
// clerk, so that one clerk's large backlog doesn't hold up another's notice.
import tasks
import server/rules
import ./broker { database }
import ./cases { Clerk }

const pause_after_failure = 2s

pub fn run() { dispatch(clerk => run_batch(clerk)) }

// `try_batch` returns whether the clerk's next batch was saved.
fn dispatch(try_batch: concurrent fn(Clerk) -> Bool) {
  while not tasks.is_canceled() {
    // A batch that isn't saved leaves its leads where they were, for the next round.
    if not run_round(try_batch) { _ = tasks.sleep(pause_after_failure) }
  }
}

// Waits for work, and returns whether all of it was saved.
fn run_round(try_batch: concurrent fn(Clerk) -> Bool) -> Bool {
  news = database.watch(state => not state.clerks_with_work().is_empty()) catch _ { return false }
  _ = news.key.wait_until(() => news.is_due())
  clerks = database.state().clerks_with_work()
  not tasks.map(clerks, max_tasks: 8, clerk => try_batch(clerk)).has(false)
}

// It's isolated so that a panic over one clerk's lead doesn't end the server.
fn run_batch(clerk: Clerk) -> Bool {
  tasks.isolated(() => {
    database.change(rules.no_caller(), (state, _) => state.follow_leads(clerk))
  }) catch e {
    if not tasks.is_canceled() { Log.line("can't make notices for {clerk}: {e}") }
    return false
  }

  true
}
