// What's true of the broker after every change. None of this runs: it's here to be proved.
part of broker

// Whether the chain is real, starts at an open case of this clerk's, and is within its reach.
spec fn Broker.is_in_reach(self, clerk: Clerk, chain: Chain) -> Bool {
  @cases.status(chain.start()) is :subscribed(subscription)
    and subscription.clerk == clerk
    and chain.length() <= subscription.reach
    and @links.is_real(chain)
}

// Whether the notice may be sent to this clerk now.
spec fn Broker.is_fit(self, clerk: Clerk, notice: Notice) -> Bool {
  @is_in_reach(clerk, notice.chain)
    and @holdings.is_cited(notice.chain.end(), notice.document)
    and is_first_of_its_group(@holdings, @equivalents, notice.chain.start(), notice.document)
}

// Whether the case was told about the document, and has no equivalent that was cited or told
// sooner.
spec fn is_first_of_its_group(
  holdings: Holdings,
  equivalents: Equivalents,
  case: Filing,
  document: Document,
) -> Bool {
  holdings.get(case, document) is some(:told(_)) and every other: Document {
    not (equivalents.are_same(other, document) and holdings.supersedes(case, other, document))
  }
}

spec fn Broker.is_valid(self) -> Bool {
  @links.is_symmetric()
    and @leads.are_real(@links)
    and @holdings.lists_only_citations()
    and @mailboxes.has_no_copies()
    and every key: NoticeKey {
      if @mailboxes.notice(key) is some(notice) { @is_fit(key.0, notice) }
    }
}

pub proof fn new_broker_is_valid() { claim Broker {}.is_valid() }
