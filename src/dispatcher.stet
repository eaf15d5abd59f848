// The background task that turns leads into notices. It works in rounds, with one batch for each
// clerk, so that one clerk's large backlog doesn't hold up another's notice. While memory is
// short, the rounds take turns with freeing it.
import error
import random
import tasks
import server/rules
import ./broker { Broker, database }
import ./cases { Clerk }
import ./folding
import ./memory { Allowance }

const memory_check_interval = 1s
const pause_after_failure = 2s

// The clerks whose batches have failed, and when they'll all be tried again.
data Rest { clerks: Set<Clerk> = Set(), end: MonotonicTime }

pub fn run() { dispatch(try_to_make_notices) }

// `try_batch` returns whether the clerk's next batch was saved. One that wasn't leaves its leads
// where they were, and that clerk rests, while the others go on.
fn dispatch(try_batch: concurrent fn(Clerk, Allowance) -> Bool) {
  var rest: Rest? = none, next_memory_check = Clock.monotonic() + memory_check_interval
  var pass: folding.Pass? = none, rng = random.new(0)
  while not tasks.is_canceled() {
    if Clock.monotonic() >= time_to_check(next_memory_check, rest) {
      if pass is none {
        pass = memory.shortage(is_anyone_stuck: rest is not none).map(folding.Pass.new)
      }

      rest = none
      next_memory_check = Clock.monotonic() + memory_check_interval
    }

    time_left = time_to_check(next_memory_check, rest) - Clock.monotonic()
    var clerks = wait_for_work(rest, if pass is none { time_left } else { 0s })
    rng.shuffle(edit clerks)  // If there's room for just a few batches, everyone gets a chance.
    for clerk in run_round(clerks, try_batch) { send_to_rest(edit rest, clerk) }
    pass = pass?.advance(max(clerks.size, 1))
  }
}

// A rest puts off the check of memory until it ends. Folding for a clerk who's stuck sets their
// work back, so that's only done if memory is still full by then.
fn time_to_check(next_memory_check: MonotonicTime, rest: Rest?) -> MonotonicTime {
  rest?.end else next_memory_check
}

// The clerk joins the rest that's going on, or begins one.
fn send_to_rest(edit rest: Rest?, clerk: Clerk) {
  var joined = rest.take() else Rest { end: Clock.monotonic() + pause_after_failure }
  joined.clerks.add(clerk)
  rest = joined
}

// Returns the clerks whose batches weren't saved.
fn run_round(clerks: [Clerk], try_batch: concurrent fn(Clerk, Allowance) -> Bool) -> List<Clerk> {
  if clerks.is_empty() { return [] }
  allowance = memory.allowance(clerks.size)
  outcomes = tasks.map(clerks, max_tasks: allowance.batches_at_once, clerk => {
    if try_batch(clerk, allowance) { none } else { some(copy clerk) }
  })

  outcomes.filter_map(clerk => clerk)
}

fn wait_for_work(rest: Rest?, timeout: Duration) -> List<Clerk> {
  news = database.watch(state => not clerks_to_serve(state, rest).is_empty()) catch _ {
    _ = tasks.sleep(pause_after_failure)
    return []
  }

  _ = news.key.wait_until(timeout, () => news.is_due())
  clerks_to_serve(database.state(), rest)
}

fn clerks_to_serve(state: Broker, rest: Rest?) -> List<Clerk> {
  state.clerks_with_work().filter(clerk => rest?.clerks.has(clerk) != true)
}

// Returns false, and logs why, if the batch wasn't saved.
fn try_to_make_notices(clerk: Clerk, allowance: Allowance) -> Bool {
  isolate_unless_too_large(() => save_batch(clerk, allowance)) catch e {
    if not tasks.is_canceled() { Log.line("can't make notices for {clerk}: {e}") }
    return false
  }

  true
}

// Isolation keeps a panic over one clerk's lead from ending the server. But once memory is about
// 70% full, isolated work gets too little to walk through a large family. The quota on links keeps
// that to a few MB, so work that was stopped for memory is run again with no such limit. A panic in
// that second run does end the server.
fn isolate_unless_too_large(work: concurrent fn() fails error.Error) {
  tasks.isolated(() => {
    memory.wait_until_repaid()
    work()
  }) catch tasks.StopReport(report) {
    if report.reason is not :memory { fail report }
    memory.borrow(work)
  }
}

fn save_batch(clerk: Clerk, allowance: Allowance) {
  database.change(rules.no_caller(), (state, tx) => {
    if allowance.may_use_reserve { tx.allow_when_full() }
    state.follow_leads(clerk, allowance.bytes_per_batch)
  })
}
