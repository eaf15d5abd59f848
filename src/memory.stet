// How full the memory is, going by the data that outlasts a request.
import runtime

// The store refuses new facts from 75% of the limit, and even the changes that may use its reserve
// from 77%. Making notices stops between the two, so that it never waits while citations are
// accepted, and the notices that it has made can still be sent.
const percent_for_notices = 76

// How many more bytes the notices and their leads may take. It's negative if they have to wait.
pub fn room_for_notices() -> Int { bytes_below(percent_for_notices) }

fn bytes_below(percent: Int) -> Int {
  limit = runtime.read(:memory_limit) else return Int.max_value()
  used = runtime.read(:memory_long_lived) else panic("the runtime has a limit, but no measure")
  limit / 100 * percent - used
}
