// The background task that turns leads into notices. It works in rounds, with one batch for each
// clerk, so that one clerk's large backlog doesn't hold up another's notice.
import tasks
import server/rules
import ./broker { Broker, database }
import ./cases { Clerk }

const pause_after_failure = 2s

pub fn run() { dispatch(clerk => run_batch(clerk)) }

// `try_batch` returns whether the clerk's next batch was saved. One that wasn't leaves its leads
// where they were, and that clerk rests while the others go on.
fn dispatch(try_batch: concurrent fn(Clerk) -> Bool) {
  var resting = Set<Clerk>(), rest_ends = Clock.monotonic()
  while not tasks.is_canceled() {
    if Clock.monotonic() >= rest_ends { resting.clear() }
    timeout = if resting.is_empty() { forever } else { rest_ends - Clock.monotonic() }
    clerks = wait_for_work(resting, timeout)
    were_saved = tasks.map(clerks, max_tasks: 8, clerk => try_batch(clerk))
    if resting.is_empty() { rest_ends = Clock.monotonic() + pause_after_failure }
    for at, clerk in clerks {
      if not were_saved[at] { resting.add(clerk) }
    }
  }
}

fn wait_for_work(resting: Set<Clerk>, timeout: Duration) -> List<Clerk> {
  news = database.watch(state => not clerks_to_serve(state, resting).is_empty()) catch _ {
    _ = tasks.sleep(pause_after_failure)
    return []
  }

  _ = news.key.wait_until(timeout, () => news.is_due())
  clerks_to_serve(database.state(), resting)
}

fn clerks_to_serve(state: Broker, resting: Set<Clerk>) -> List<Clerk> {
  state.clerks_with_work().filter(clerk => not resting.has(clerk))
}

// It's isolated so that a panic over one clerk's lead doesn't end the server.
fn run_batch(clerk: Clerk) -> Bool {
  tasks.isolated(() => {
    database.change(rules.no_caller(), (state, _) => state.follow_leads(clerk))
  }) catch e {
    if not tasks.is_canceled() { Log.line("can't make notices for {clerk}: {e}") }
    return false
  }

  true
}
