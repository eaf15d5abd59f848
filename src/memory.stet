// How full the memory is. What the dispatcher's own task holds during a batch counts as data, so
// only ask for a shortage or an allowance between its rounds.
import runtime
import semaphore
import serving
import tasks

// The room where the runtime knows of no limit or has no measure, as in a scene.
const unlimited = Int.max_value()

const percent_for_backlogs = 70

// Careful: the 75% and 77% below are the store's own thresholds, which the code can't ask it for.
// Check both whenever the toolchain is upgraded. If they're out of date, notices may stop while
// citations are still accepted, which test/crowded_family.stet and test/large_family.stet look for.
//
// The store refuses new facts from here on, and takes just the smallest changes into its reserve.
const percent_for_facts = 75

// The reserve ends at 77%. The rest of it is left for sending the notices that have been made.
const percent_for_notices = 76

// Batches that run at once share a sync, but each holds about this much until then.
const bytes_per_change = 100_000
const max_batches_at_once = 8

// A notice that has been read takes up to this many times the memory of its line.
const memory_per_byte_written = 16

// A change holds what it removes until it's saved. This estimate is about twice the 3,800 bytes
// that `Chain.bytes` gives the longest notice, and test/replies_when_full.stet checks that it's
// enough.
const memory_per_notice_acknowledged = 8_000

pub type Shortage =
  | slight  // Everything still works.
  | severe  // New facts are refused.
  | total   // Some clerk's notices can't be made either.

pub fn shortage(is_anyone_stuck: Bool) -> Shortage? {
  if bytes_below(percent_for_backlogs) > 0 { return none }
  if bytes_below(percent_for_facts) > 0 { return :slight }
  if is_anyone_stuck { :total } else { :severe }
}

// What a round of batches may take. The reserve keeps notices coming for as long as any fact fits.
pub data Allowance { bytes_per_batch: Int, batches_at_once: Int, may_use_reserve: Bool }

// A round leaves most of the room that it found, so that batches shrink before they fill it. Even
// the smallest gets somewhere.
pub fn allowance(batch_count: Int) -> Allowance {
  room = bytes_below(percent_for_facts) / 4
  Allowance {
    bytes_per_batch: max(room / batch_count, 1),
    batches_at_once: (room / bytes_per_change).clamp(1, max_batches_at_once),
    may_use_reserve: bytes_below(percent_for_notices) > 0,
  }
}

// It has a single permit.
pub shared port Borrowing = semaphore.Semaphore

// Runs work that isn't isolated, and holds much memory for a moment.
pub fn borrow<E>(work: fn() fails E) { semaphore.with_permit(Borrowing, work) }

// Call this just before any change that could come during a round of the dispatcher's. The store
// looks at the memory as a change arrives, and would take what's borrowed for data.
pub fn wait_until_repaid() {
  // The change fails too.
  semaphore.with_permit(Borrowing, () => {}) catch tasks.CancelReason(_) {}
}

// How many bytes of notices a connection has the memory to write at once.
pub fn bytes_to_write() -> Int { max(room_for_connection() / memory_per_byte_written, 1) }

// How many notices a connection has the memory to acknowledge in one change.
pub fn notices_to_acknowledge() -> Int {
  max(room_for_connection() / memory_per_notice_acknowledged, 1)
}

// How much a connection may hold before the runtime stops it. It's negative if memory is very full.
fn room_for_connection() -> Int {
  limit = runtime.read(:memory_limit) else return unlimited
  used = runtime.read(:memory) else return unlimited
  serving.may_hold(used, limit)
}

fn bytes_below(percent: Int) -> Int {
  limit = runtime.read(:memory_limit) else return unlimited
  used = runtime.read(:memory_long_lived) else return unlimited
  limit / 100 * percent - used
}
