// Shrinking the clerks' backlogs of leads, to free memory. folding.stet runs this, a batch at a
// time.
part of broker

// Folds those of the next leads after `last` that the shortage calls for, so that in the end their
// cases have just one each. Returns the key to go on from, or none if there were no more.
pub fn Broker.fold_leads(edit self, shortage: Shortage, last: LeadKey?, limit: Int) -> LeadKey? {
  claim identical(self, Broker { ..old self, leads: @leads })
  claim @keeps_promises(old self)
  claim @keeps_covering(old self)

  // While citations are accepted, no work is set back that could be going on.
  claim if shortage is :slight { @spares_work_in_progress(old self) }

  keys = @leads.keys_after(last, limit)
  for key in keys {
    if @may_fold(shortage, key) { @fold_lead(key) }
  }

  keys.last()
}

// Folding starts a case's catch-up over, so a case that kept being folded would never finish, and
// nor would its clerk's later cases.
fn Broker.may_fold(self, shortage: Shortage, key: LeadKey) -> Bool {
  (clerk, case, _, _) = key
  not @mailboxes.has_room(clerk) or match shortage {
    :slight => false
    :severe => @leads.first_case(clerk) != case
    :total => true
  }
}

fn Broker.fold_lead(edit self, key: LeadKey) {
  claim identical(self, Broker { ..old self, leads: @leads })
  claim if (old self).is_valid() { @is_valid() }
  claim @keeps_covering(old self)
  claim every other: LeadKey {
    other.0 == key.0 or @leads.lead(other) == (old @leads).lead(other)
  }

  @leads.fold(key)
}
