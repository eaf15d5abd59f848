// Why the leads run out: each batch leaves less to do, and a slight shortage of memory sets none of
// that back. None of this runs.
part of broker

// Whether there's less to explore than `before` had along with the lead, or else no more to explore
// and less to read.
spec fn Broker.has_less_work(self, before: Leads, lead: Lead?) -> Bool {
  every places: List<Place>, most: Size {
    to_explore = before.left_to_explore(places) + (lead?.explorations(places) else 0)
    to_read = before.left_to_read(most) + (lead?.task.reads(most) else 0)
    if @holdings.lists_at_most(most) and @holdings.lists_only_in(places) {
      @leads.left_to_explore(places) < to_explore
        or (@leads.left_to_explore(places) == to_explore and @leads.left_to_read(most) < to_read)
    }
  }
}

// Whether each clerk whose mailbox has room has just the leads that they had.
spec fn Broker.spares_work_in_progress(self, before: Broker) -> Bool {
  every key: LeadKey {
    if not before.mailboxes.is_full(key.0) { @leads.lead(key) == before.leads.lead(key) }
  }
}

// A lead may be replaced by any number that read, and one that sweeps from a later place.
proof fn sweeping_leaves_less(before: Broker, after: Broker, lead: Lead, next: Place) {
  require lead.task is not :read(_), lead.chain.place() < next
  require 0 <= next.0 <= max_reach, after.holdings.listed_count(next.1) > 0
  require every places: List<Place> {
    after.leads.left_to_explore(places)
      <= before.leads.left_to_explore(places) + 1 + leads.count_after(places, next)
  }

  claim after.has_less_work(before.leads, lead)

  prove every places: List<Place> {
    if after.holdings.lists_only_in(places) {
      leads.count_after(places, next) < leads.count_after(places, lead.chain.place())
    }
  } by {
    leads.fewer_come_later(places, lead.chain.place(), next)
  }
}
