// What's true of the broker after every change. None of this runs: it's here to be proved.
part of broker

// Whether the chain is real, starts at an open case of this clerk's, and is within its reach.
spec fn Broker.is_in_reach(self, clerk: Clerk, chain: Chain) -> Bool {
  @cases.status(chain.start()) is :subscribed(subscription)
    and subscription.clerk == clerk
    and chain.length() <= subscription.reach
    and @links.is_real(chain)
}

// Whether the notice may be sent to this clerk now.
spec fn Broker.is_fit(self, clerk: Clerk, notice: Notice) -> Bool {
  @is_in_reach(clerk, notice.chain)
    and @holdings.is_cited(notice.chain.end(), notice.document)
    and is_first_of_its_group(@holdings, @equivalents, notice.chain.start(), notice.document)
}

// Whether the case was told about the document, and has no equivalent that was cited or told
// sooner.
spec fn is_first_of_its_group(
  holdings: Holdings,
  equivalents: Equivalents,
  case: Filing,
  document: Document,
) -> Bool {
  holdings.get(case, document) is some(:told(_)) and every other: Document {
    not (equivalents.are_same(other, document) and holdings.supersedes(case, other, document))
  }
}

pub spec fn Broker.is_valid(self) -> Bool {
  @links.is_symmetric()
    and @links.has_no_self_link()
    and @leads.are_real(@links)
    and @leads.are_filed()
    and @holdings.lists_only_citations()
    and @holdings.lists_every_citation()
    and @holdings.is_ordered()
    and @mailboxes.has_no_copies()
    and @mailboxes.is_numbered()
    and every key: NoticeKey {
      if @mailboxes.notice(key) is some(notice) { @is_fit(key.0, notice) }
    }
}

// No link, citation, held document, equivalence or closing is forgotten, and each new notice has a
// new number, and is about a document that its case had under no number.
spec fn Broker.builds_on(self, before: Broker) -> Bool {
  @links.has_all_of(before.links)
    and @holdings.builds_on(before.holdings)
    and @mailboxes.counts_on_from(before.mailboxes)
    and (every a: Document, b: Document {
      if before.equivalents.are_same(a, b) { @equivalents.are_same(a, b) }
    })
    and (every case: Filing {
      if before.cases.status(case) is :closed { @cases.status(case) is :closed }
    })
    and every key: NoticeKey {
      if @mailboxes.notice(key) is some(notice) {
        before.mailboxes.notice(key) == notice
          or before.lacks(notice.chain.start(), notice.document)
      }
    }
}

// Whether all that the clerks have declared or been sent is as it was, and every notice still
// waits.
spec fn Broker.only_delivers(self, before: Broker) -> Bool {
  opaque
  identical(@links, before.links)
    and identical(@cases, before.cases)
    and identical(@equivalents, before.equivalents)
    and @holdings.has_same_citations(before.holdings)
    and @mailboxes.has_all_of(before.mailboxes)
    and @mailboxes.has_same_marks(before.mailboxes)
    and @builds_on(before)
    and @tells_by_notice(before)
}

proof fn deliveries_add_up(first: Broker, second: Broker, third: Broker) {
  about second.only_delivers(first), third.only_delivers(second)

  require second.only_delivers(first), third.only_delivers(second)

  claim third.only_delivers(first)
}

spec fn Broker.lacks(self, case: Filing, document: Document) -> Bool {
  every other: Document {
    if @equivalents.are_same(other, document) { @holdings.get(case, other) is none }
  }
}

// A case only counts as told about a document once a notice about it is waiting.
spec fn Broker.tells_by_notice(self, before: Broker) -> Bool {
  every case: Filing, document: Document {
    if @holdings.get(case, document) is some(:told(_))
        and before.holdings.get(case, document) is none {
      @mailboxes.has_notice_of(case, document)
    }
  }
}

// Whether the case has the document apart from being told about it: it or an equivalent was cited
// there, or the case was told about an equivalent sooner.
spec fn Broker.has_otherwise(self, case: Filing, document: Document) -> Bool {
  any other: Document {
    @equivalents.are_same(other, document)
      and match (@holdings.get(case, other), @holdings.get(case, document)) {
        (some(:cited), _) => true
        (some(:told(position)), some(:told(own_position))) => position < own_position
        else => false
      }
  }
}

// Each notice still waits, unless its case is closed or has no need of it.
pub spec fn Broker.keeps_needed_notices(self, before: Broker) -> Bool {
  every key: NoticeKey {
    if before.mailboxes.notice(key) is some(notice) {
      @mailboxes.notice(key) == notice
        or @cases.status(notice.chain.start()) is :closed
        or @has_otherwise(notice.chain.start(), notice.document)
    }
  }
}

// Whether the whole change is one clerk's acknowledgment.
spec fn Broker.only_acknowledges(self, before: Broker) -> Bool {
  identical(self, Broker { ..before, mailboxes: @mailboxes }) and any clerk: Clerk, number: Int {
    @mailboxes.acknowledges_only(before.mailboxes, clerk, number)
  }
}

spec fn Broker.keeps_promises(self, before: Broker) -> Bool {
  @builds_on(before)
    and @tells_by_notice(before)
    and if before.is_valid() {
      @is_valid() and (@keeps_needed_notices(before) or @only_acknowledges(before))
    } else {
      true
    }
}

pub proof fn new_broker_is_valid() { claim Broker {}.is_valid() }

// A new broker knows nothing, so each fact that it has later came from a command.
pub proof fn new_broker_has_no_facts(filing: Filing, other: Filing, a: Document, b: Document) {
  spec state = Broker {}
  claim not state.links.has(filing, other) and state.holdings.get(filing, a) is none
  claim state.cases.status(filing) is :unassigned and state.equivalents.are_same(a, b) == (a == b)
}

// The harm that a clerk would see, in any state that the broker can reach.
pub proof fn no_notice_does_harm(
  state: Broker,
  key: NoticeKey,
  other_key: NoticeKey,
  cited: Document,
) {
  require state.is_valid()

  // A closed case has no notice.
  claim if state.mailboxes.notice(key) is some(notice) {
    state.cases.status(notice.chain.start()) is not :closed
  }

  // No case has a notice about a document that was cited against it, under any number.
  claim if state.mailboxes.notice(key) is some(notice)
      and state.holdings.is_cited(notice.chain.start(), cited) {
    not state.equivalents.are_same(cited, notice.document)
  }

  // No case has two notices about equivalent documents.
  claim if key != other_key
      and state.mailboxes.notice(key) is some(notice)
      and state.mailboxes.notice(other_key) is some(other)
      and notice.chain.start() == other.chain.start() {
    not state.equivalents.are_same(notice.document, other.document)
  }
}

// Whether the case was told about the document, and has it in no other way.
spec fn Broker.relies_on_notice(self, case: Filing, document: Document) -> Bool {
  @holdings.get(case, document) is some(:told(_)) and not @has_otherwise(case, document)
}

// Whether the case has the document or an equivalent, by a citation or by a notice that can't have
// been withdrawn as a repeat.
spec fn Broker.truly_has(self, case: Filing, document: Document) -> Bool {
  any held: Document {
    @equivalents.are_same(held, document)
      and (@holdings.is_cited(case, held) or @relies_on_notice(case, held))
  }
}

// Two notices are never both withdrawn, each as a repeat of the other.
proof fn one_of_a_group_came_first(state: Broker, case: Filing, document: Document) {
  require state.holdings.is_ordered(), state.holdings.get(case, document) is not none
  claim state.truly_has(case, document)
  decreases if state.holdings.get(case, document) is some(:told(position)) { position } else { 0 }

  if state.holdings.get(case, document) is some(:told(own_position)) {
    prove every other: Document {
      if state.equivalents.are_same(other, document)
          and state.holdings.get(case, other) is some(:told(position))
          and position < own_position {
        state.truly_has(case, document)
      }
    } by {
      one_of_a_group_came_first(state, case, other)
    }
  }
}

// If an open case relies on a notice that isn't waiting, then that was so before this change too,
// or this change is an acknowledgment. So, going back to the start, the notice was acknowledged.
pub proof fn only_acknowledging_ends_a_notice(
  before: Broker,
  after: Broker,
  case: Filing,
  document: Document,
) {
  require before.is_valid(), after.keeps_promises(before)
  require after.cases.status(case) is not :closed, after.relies_on_notice(case, document)
  require not after.mailboxes.has_notice_of(case, document)
  claim before.cases.status(case) is not :closed and before.relies_on_notice(case, document)
  claim not before.mailboxes.has_notice_of(case, document) or after.only_acknowledges(before)
}

// Whatever the change, a notice that was never sent still waits, unless its case has no need of it.
pub proof fn no_unsent_notice_is_lost(before: Broker, after: Broker, clerk: Clerk, number: Int) {
  require before.is_valid(), after.keeps_promises(before)
  require number > before.mailboxes.last_sent(clerk)
  claim if before.mailboxes.notice((clerk, number)) is some(notice) {
    after.mailboxes.notice((clerk, number)) == notice
      or after.cases.status(notice.chain.start()) is :closed
      or after.has_otherwise(notice.chain.start(), notice.document)
  }
}

// Whatever the change, a number that was sent stays so, and its acknowledgment isn't refused.
pub proof fn what_was_sent_can_be_acknowledged(
  before: Broker,
  after: Broker,
  clerk: Clerk,
  number: Int,
) {
  require before.is_valid(), after.keeps_promises(before)
  require number <= before.mailboxes.last_sent(clerk)
  claim number <= after.mailboxes.last_sent(clerk)
  claim after.refusal(clerk, :acknowledge(number)) is none
}
