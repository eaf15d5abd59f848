// The background task that turns leads into notices. It works in rounds, with one batch for each
// clerk, so that one clerk's large backlog doesn't hold up another's notice.
import tasks
import server/rules
import ./broker { Broker, database }
import ./cases { Clerk }
import ./memory

const pause_after_failure = 2s

pub fn run() { dispatch((clerk, max_bytes) => run_batch(clerk, max_bytes)) }

// `try_batch` returns whether the clerk's next batch was saved. One that wasn't leaves its leads
// where they were, and that clerk rests while the others go on.
fn dispatch(try_batch: concurrent fn(Clerk, Int) -> Bool) {
  var resting = Set<Clerk>(), rest_ends = Clock.monotonic()
  while not tasks.is_canceled() {
    if Clock.monotonic() >= rest_ends { resting.clear() }
    timeout = if resting.is_empty() { forever } else { rest_ends - Clock.monotonic() }
    clerks = wait_for_work(resting, timeout)
    were_saved = tasks.map(clerks, max_tasks: 8, clerk => try_batch(clerk, share(clerks.size)))
    if resting.is_empty() { rest_ends = Clock.monotonic() + pause_after_failure }
    for at, clerk in clerks {
      if not were_saved[at] { resting.add(clerk) }
    }
  }
}

fn wait_for_work(resting: Set<Clerk>, timeout: Duration) -> List<Clerk> {
  news = database.watch(state => not clerks_to_serve(state, resting).is_empty()) catch _ {
    _ = tasks.sleep(pause_after_failure)
    return []
  }

  _ = news.key.wait_until(timeout, () => news.is_due())
  clerks_to_serve(database.state(), resting)
}

fn clerks_to_serve(state: Broker, resting: Set<Clerk>) -> List<Clerk> {
  state.clerks_with_work().filter(clerk => not resting.has(clerk))
}

// The memory that a batch may take. A whole round leaves most of the room that it found, so that
// batches shrink before they fill it. Even the smallest gets somewhere.
fn share(clerk_count: Int) -> Int { max(memory.room_for_notices() / 4 / clerk_count, 1) }

// It's isolated so that a panic over one clerk's lead doesn't end the server. But once memory is
// about 70% full, isolated work gets too little to walk through a large family. The quota on links
// keeps that to a few MB, so a batch that's stopped for memory is run again here, where it can't
// be.
fn run_batch(clerk: Clerk, max_bytes: Int) -> Bool {
  {
    tasks.isolated(
      () => save_batch(clerk, max_bytes)
    ) catch tasks.StopReport { reason: :memory, .. } {
      save_batch(clerk, max_bytes)
    }
  } catch e {
    if not tasks.is_canceled() { Log.line("can't make notices for {clerk}: {e}") }
    return false
  }

  true
}

fn save_batch(clerk: Clerk, max_bytes: Int) {
  has_room = memory.room_for_notices() > 0
  database.change(rules.no_caller(), (state, tx) => {
    if has_room { tx.allow_when_full() }
    state.follow_leads(clerk, max_bytes)
  })
}
