// Bringing the data of a broker that had no corrections up to date. It didn't record which pairs
// were declared, and its cases still counted as told about notices that were withdrawn.
//
// Each batch returns the key to go on from, or none if there were no more. They can all be run
// again after a crash, so long as no command comes between.
part of broker

pub fn Broker.upgrade_equivalents(edit self, last: Document?, limit: Int) -> Document? {
  claim @keeps_promises(old self)
  claim @keeps_covering(old self)

  if @is_upgraded { return none }
  @equivalents.declare_groups(last, limit)
}

pub fn Broker.upgrade_holdings(
  edit self,
  last: (Filing, Document)?,
  limit: Int,
) -> (Filing, Document)? {
  claim @keeps_promises(old self)
  claim @keeps_covering(old self)

  // No open case comes to lack anything, so this causes no notice.
  claim @loses_nothing(old self)

  if @is_upgraded { return none }
  @holdings.skip_older_positions()
  keys = @holdings.keys_after(last, limit)
  for (case, document) in keys {
    invariant identical(self, Broker { ..old self, holdings: @holdings })
    invariant @holdings.only_forgets(old @holdings) and @loses_nothing(old self)
    invariant if (old self).is_valid() { @is_valid() }

    @forget_if_in_doubt(case, document)
  }

  proof if (old self).is_valid() and (old self).misses_nothing() {
    covering_new_debts_misses_nothing(old self, self)
  }

  keys.last()
}

fn Broker.forget_if_in_doubt(edit self, case: Filing, document: Document) {
  claim identical(self, Broker { ..old self, holdings: @holdings })
  claim @holdings.only_forgets(old @holdings) and @loses_nothing(old self)
  claim if (old self).is_valid() { @is_valid() }

  if @may_have_been_withdrawn(case, document) { @holdings.remove_told(case, document) }
}

// That broker had only these reasons to withdraw a notice, and both lasted for good. So any other
// notice of its is waiting or was acknowledged.
fn Broker.may_have_been_withdrawn(self, case: Filing, document: Document) -> Bool {
  @cases.status(case) is :closed
    or @equivalents.group(document).any(other => @holdings.supersedes(case, other, document))
}

pub fn Broker.finish_upgrade(edit self) {
  claim @keeps_promises(old self)
  claim @keeps_covering(old self)

  @is_upgraded = true
}
