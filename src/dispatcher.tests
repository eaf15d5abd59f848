import system { FakeDisk }
import server/saved_state
import ./commands
import ./protocol

with Fs, Disk, FileInfo, FileControl = FakeDisk.new()

const staff: List<Text> = ["ann", "bob", "cy"]
const citation_count = 20
const batch_time = 10ms

fn save(clerk: Str, line: Str) {
  :command(command) = protocol.parse(line) else panic("not a command")
  _ = database.change(rules.no_caller(), (state, _) => {
    commands.run(edit state, clerk, command, staff)
  })
}

// A batch that makes one notice at most.
fn run_small_batch(clerk: Clerk, allowance: Allowance) -> Bool {
  database.change(
    rules.no_caller(),
    (state, _) => state.follow_leads(clerk, allowance.bytes_per_batch, 1),
  ) catch _ {
    return false
  }

  true
}

test "a clerk's notices wait only for their own trouble, and then go on" {
  // For how long each clerk's batches fail, whatever the reason.
  var troubles = Map<Clerk, Duration>()
  for clerk in staff { troubles[clerk] = each(0s, 100ms, 3s, 1m) }
  with saved_state.Store = database.open_in("data") {
    for i in 0..citation_count { save("ann", "CITE P D{i}") }
    for clerk in staff {
      save(clerk, "LINK {clerk} P")
      save(clerk, "SUBSCRIBE {clerk} 1")
    }

    began = Clock.monotonic()
    tasks.cancel_when(
      () => tasks.each_index(staff.size, at => {
        trouble = troubles[staff[at]]
        _ = tasks.sleep(1s + if trouble > 0s { trouble + pause_after_failure } else { 0s })
        expect database.state().mailboxes.last_number(staff[at]) == citation_count
      }),
      () => dispatch((clerk, allowance) => {
        _ = tasks.sleep(batch_time)
        Clock.monotonic() - began >= troubles[clerk] and run_small_batch(clerk, allowance)
      }),
    )
  }
}
