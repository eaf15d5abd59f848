// Who looks after each case, and which cases are closed.
import server/store
import ./chain { Reach }
import ./numbers { Filing }
import ./refusal { Refusal }

pub type Clerk = Text

pub data Subscription { clerk: Clerk, reach: Reach }

pub type Status = unassigned | subscribed(Subscription) | closed

pub spec fn Status.is_another_clerks(self, clerk: Clerk) -> Bool {
  self is :subscribed(subscription) and subscription.clerk != clerk
}

// A filing needn't be registered. One that has no row is unassigned.
pub type Cases { statuses: store.Table<Filing, Status> = store.Table() }
pub Cases is store.Tables

pub fn Cases.new() -> Cases { Cases {} }

pub fn Cases.status(self, case: Filing) -> Status { @statuses.get(case) else :unassigned }

pub fn Cases.subscription(self, case: Filing) -> Subscription? {
  if @status(case) is :subscribed(subscription) { subscription } else { none }
}

// Whether each case that has a row is subscribed to or closed.
pub spec fn Cases.has_no_leftovers(self) -> Bool {
  every case: Filing { @statuses.row(case) is not some(:unassigned) }
}

// The case's clerk, if their reach covers a relative that's this many links away.
pub fn Cases.clerk_within(self, case: Filing, distance: Int) -> Clerk? {
  subscription = try @subscription(case)
  if distance <= subscription.reach { subscription.clerk } else { none }
}

// Whether the case has this status, and every other is as it was.
pub spec fn Cases.sets_only(self, before: Cases, case: Filing, status: Status) -> Bool {
  @status(case) == status
    and every other: Filing { other == case or @status(other) == before.status(other) }
}

// Whether the case has gone straight from one clerk to another, at the same reach.
pub spec fn Cases.is_handed_over(self, before: Cases, case: Filing) -> Bool {
  before.status(case) is :subscribed(was)
    and @status(case) is :subscribed(now)
    and now.clerk != was.clerk
    and now.reach == was.reach
}

// Returns false if the case wasn't closed.
pub fn Cases.reopen(edit self, case: Filing) -> Bool {
  if @status(case) is not :closed { return false }
  @statuses.remove(case)
  true
}

// Every other change of status goes through here, on behalf of `clerk`.
pub fn Cases.set_status(edit self, clerk: Clerk, case: Filing, take status: Status) {
  // A case that has a clerk is theirs alone to change, and a closed case stays closed.
  claim succeeds == match (old self).status(case) {
    :unassigned => true
    :subscribed(current) => current.clerk == clerk
    :closed => status is :closed
  }

  claim if succeeds {
    @status(case) == old status
  } else {
    @status(case) == (old self).status(case)
  }

  claim every other: Filing { other == case or @status(other) == (old self).status(other) }
  claim if (old self).has_no_leftovers() { @has_no_leftovers() }

  match @status(case) {
    :unassigned => {}
    :subscribed(current) => if current.clerk != clerk { fail Refusal.not_your_case }
    :closed => if status is not :closed { fail Refusal.case_closed }
  }

  if status is :unassigned { @statuses.remove(case) } else { @statuses.put(case, status) }
}
