// Why a batch of notices fits in the memory that it's allowed. None of this runs.
part of broker

// How far a batch may overdraw its bytes: by the row that uses them up, and by the lead that it
// leaves to the rest. `Chain.bytes` gives 3,800 for each, if its chain has the longest reach.
const max_overrun = 7_600

spec fn Broker.backlog_bytes(self) -> Int { @leads.bytes() + @mailboxes.bytes() }

// Whether all that was added since `before` came out of the budget.
spec fn Broker.has_paid(self, before: Broker, given: Budget, left: Budget) -> Bool {
  @backlog_bytes() - before.backlog_bytes() <= given.bytes - left.bytes
    and left.bytes >= min(given.bytes, -max_overrun)
    and left.steps <= given.steps
}
