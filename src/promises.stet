// What's true of the broker after every change. None of this runs: it's here to be proved.
part of broker

// Whether the chain is real, starts at an open case of this clerk's, and is within its reach.
spec fn Broker.is_in_reach(self, clerk: Clerk, chain: Chain) -> Bool {
  @cases.status(chain.start()) is :subscribed(subscription)
    and subscription.clerk == clerk
    and chain.length() <= subscription.reach
    and @links.is_real(chain)
}

// Whether the notice may be sent to this clerk now.
spec fn Broker.is_fit(self, clerk: Clerk, notice: Notice) -> Bool {
  @is_in_reach(clerk, notice.chain)
    and @holdings.is_cited(notice.chain.end(), notice.document)
    and is_first_of_its_group(@holdings, @equivalents, notice.chain.start(), notice.document)
}

// Whether the case was told about the document, and has no equivalent that was cited or told
// sooner.
spec fn is_first_of_its_group(
  holdings: Holdings,
  equivalents: Equivalents,
  case: Filing,
  document: Document,
) -> Bool {
  holdings.get(case, document) is some(:told(_)) and every other: Document {
    not (equivalents.are_same(other, document) and holdings.supersedes(case, other, document))
  }
}

pub spec fn Broker.is_valid(self) -> Bool {
  @links.is_symmetric()
    and @links.has_no_self_link()
    and @equivalents.is_valid()
    and @leads.are_filed()
    and @holdings.lists_every_citation()
    and @holdings.is_ordered()
    and @mailboxes.has_no_copies()
    and @mailboxes.is_numbered()
    and every key: NoticeKey {
      if @mailboxes.notice(key) is some(notice) { @is_fit(key.0, notice) }
    }
}

// No link, citation, declaration, equivalence or closing is forgotten.
spec fn Broker.keeps_facts(self, before: Broker) -> Bool {
  @links.has_all_of(before.links)
    and @equivalents.builds_on(before.equivalents)
    and (every filing: Filing, document: Document {
      if before.holdings.is_cited(filing, document) { @holdings.is_cited(filing, document) }
    })
    and every case: Filing {
      if before.cases.status(case) is :closed { @cases.status(case) is :closed }
    }
}

// Each new notice has a new number, and is about a document that its case had under no number.
spec fn Broker.tells_only_news(self, before: Broker) -> Bool {
  @mailboxes.counts_on_from(before.mailboxes) and every key: NoticeKey {
    if @mailboxes.notice(key) is some(notice) {
      before.mailboxes.notice(key) == notice or before.lacks(notice.chain.start(), notice.document)
    }
  }
}

// Whether all that the clerks have declared or been sent is as it was, and every notice still
// waits.
spec fn Broker.only_delivers(self, before: Broker) -> Bool {
  opaque
  identical(@links, before.links)
    and identical(@cases, before.cases)
    and identical(@equivalents, before.equivalents)
    and @holdings.has_same_citations(before.holdings)
    and @mailboxes.has_all_of(before.mailboxes)
    and @mailboxes.has_same_marks(before.mailboxes)
    and @is_upgraded == before.is_upgraded
    and @holdings.builds_on(before.holdings)
    and @tells_only_news(before)
    and @tells_by_notice(before)
}

proof fn deliveries_add_up(first: Broker, second: Broker, third: Broker) {
  about second.only_delivers(first), third.only_delivers(second)

  require second.only_delivers(first), third.only_delivers(second)

  claim third.only_delivers(first)
}

spec fn Broker.lacks(self, case: Filing, document: Document) -> Bool {
  every other: Document {
    if @equivalents.are_same(other, document) { @holdings.get(case, other) is none }
  }
}

// A case only counts as told about a document once a notice about it is waiting.
spec fn Broker.tells_by_notice(self, before: Broker) -> Bool {
  every case: Filing, document: Document {
    if @holdings.get(case, document) is some(:told(_))
        and before.holdings.get(case, document) is none {
      @mailboxes.has_notice_of(case, document)
    }
  }
}

// Whether the case counts as told, with no notice waiting. `only_acknowledging_ends_a_notice` shows
// that this deserves its name.
spec fn Broker.has_acknowledged(self, case: Filing, document: Document) -> Bool {
  @holdings.told_at(case, document) is not none and not @mailboxes.has_notice_of(case, document)
}

pub spec fn Broker.has_same_acknowledged(self, before: Broker) -> Bool {
  every case: Filing, document: Document {
    @has_acknowledged(case, document) == before.has_acknowledged(case, document)
  }
}

// Whether each waiting notice is the one reason why its case counts as told about its document.
spec fn Broker.counts_each_notice(self) -> Bool {
  @mailboxes.has_no_copies() and every key: NoticeKey {
    if @mailboxes.notice(key) is some(notice) {
      @holdings.get(notice.chain.start(), notice.document) is some(:told(_))
    }
  }
}

// Whether these are the holdings of `before`, less what its notices under these keys had told.
spec fn Broker.has_forgotten(self, before: Broker, keys: [NoticeKey]) -> Bool {
  @holdings.only_forgets(before.holdings) and every case: Filing, document: Document {
    if before.holdings.get(case, document) is some(:told(_)) {
      (@holdings.get(case, document) is none) == any key in keys {
        before.mailboxes.notice(key) is some(notice)
          and notice.chain.start() == case
          and notice.document == document
      }
    }
  }
}

// Whether the case has the document apart from the notice of it that it had in `before`: it or an
// equivalent is cited there, or the case was told about an equivalent sooner.
spec fn Broker.has_otherwise(self, before: Broker, case: Filing, document: Document) -> Bool {
  any other: Document {
    @equivalents.are_same(other, document)
      and (@holdings.is_cited(case, other)
        or (@holdings.told_at(case, other) is some(position)
          and before.holdings.told_at(case, document) is some(own_position)
          and position < own_position))
  }
}

// Whether a notice of `before` has lost its case, its clerk, its purpose, its chain or its
// citation.
spec fn Broker.may_withdraw(self, before: Broker, notice: Notice) -> Bool {
  @cases.status(notice.chain.start()) is :closed
    or @cases.is_handed_over(before.cases, notice.chain.start())
    or @has_otherwise(before, notice.chain.start(), notice.document)
    or not @links.is_real(notice.chain)
    or not @holdings.is_cited(notice.chain.end(), notice.document)
}

pub spec fn Broker.keeps_needed_notices(self, before: Broker) -> Bool {
  every key: NoticeKey {
    if before.mailboxes.notice(key) is some(notice) {
      @mailboxes.notice(key) == notice or @may_withdraw(before, notice)
    }
  }
}

spec fn Broker.is_first(self, notice: Notice) -> Bool {
  is_first_of_its_group(@holdings, @equivalents, notice.chain.start(), notice.document)
}

// Two notices are never both withdrawn, each as a repeat of the other. Each was the first of its
// own group, so whatever supersedes one is in the other group, and nothing there supersedes that.
proof fn one_of_each_group_stays(
  before: Broker,
  joined: Broker,
  after: Broker,
  first: Document,
  second: Document,
) {
  require before.is_valid(), joined.equivalents.is_valid()
  require identical(joined, Broker { ..before, equivalents: joined.equivalents })
  require joined.equivalents.joins_only(before.equivalents, first, second)
  require identical(after, Broker {
    ..joined,
    holdings: after.holdings,
    mailboxes: after.mailboxes,
  })

  require after.holdings.only_forgets(before.holdings)
  require after.counts_each_notice(), after.has_same_acknowledged(before)
  require every key: NoticeKey {
    after.mailboxes.notice(key)
      == if before.mailboxes.notice(key) is some(notice) and joined.is_first(notice) {
        notice
      } else {
        none
      }
  }

  claim after.keeps_needed_notices(before) and after.loses_nothing(before)
  claim every key: NoticeKey {
    if after.mailboxes.notice(key) is some(notice) { after.is_fit(key.0, notice) }
  }

  // Whatever was forgotten was the first of its old group, and isn't of its new one.
  prove every case: Filing, document: Document {
    if after.holdings.get(case, document) != before.holdings.get(case, document) {
      is_first_of_its_group(before.holdings, before.equivalents, case, document)
        and not is_first_of_its_group(before.holdings, after.equivalents, case, document)
    }
  } by {
    prove not after.has_acknowledged(case, document)
      and not after.mailboxes.has_notice_of(case, document)
  }

  prove every case: Filing, document: Document, other: Document {
    if is_first_of_its_group(before.holdings, before.equivalents, case, document)
        and after.equivalents.are_same(other, document)
        and before.holdings.supersedes(case, other, document) {
      after.has_otherwise(before, case, document)
    }
  }
}

// Whether the whole change is one clerk's acknowledgment.
spec fn Broker.only_acknowledges(self, before: Broker) -> Bool {
  identical(self, Broker { ..before, mailboxes: @mailboxes }) and any clerk: Clerk, number: Int {
    @mailboxes.acknowledges_only(before.mailboxes, clerk, number)
  }
}

// Whether the whole change is a batch of the upgrade, forgetting what older data leaves in doubt.
spec fn Broker.only_upgrades(self, before: Broker) -> Bool {
  not before.is_upgraded
    and identical(self, Broker { ..before, holdings: @holdings })
    and before.holdings.builds_on(@holdings)
}

spec fn Broker.keeps_promises(self, before: Broker) -> Bool {
  @tells_only_news(before)
    and (@is_upgraded or not before.is_upgraded)
    and if before.is_valid() {
      @is_valid()
        and (@keeps_facts(before)
          or any correction: Correction { @takes_back_only(before, correction) })
        and ((@keeps_needed_notices(before) and @has_same_acknowledged(before))
          or @only_acknowledges(before)
          or @only_upgrades(before))
    } else {
      true
    }
}

// Whether no row is left of a fact that was taken back, or of a subscription that has ended. It's
// apart from `is_valid`, since an earlier broker's data may have such rows.
spec fn Broker.has_no_leftovers(self) -> Bool {
  @holdings.has_no_leftovers() and @equivalents.has_no_leftovers() and @cases.has_no_leftovers()
}

pub spec fn Broker.leaves_nothing_over(self, before: Broker) -> Bool {
  if before.is_valid() and before.has_no_leftovers() { @has_no_leftovers() } else { true }
}

pub proof fn new_broker_is_valid() { claim Broker {}.is_valid() and Broker {}.has_no_leftovers() }

// A new broker knows nothing, so each fact that it has later came from a command.
pub proof fn new_broker_has_no_facts(filing: Filing, other: Filing, a: Document, b: Document) {
  spec state = Broker {}
  claim not state.links.has(filing, other) and state.holdings.get(filing, a) is none
  claim state.cases.status(filing) is :unassigned and state.equivalents.are_same(a, b) == (a == b)
  claim not state.equivalents.is_declared(a, b)
}

// The harm that a clerk would see, in any state that the broker can reach.
pub proof fn no_notice_does_harm(
  state: Broker,
  key: NoticeKey,
  other_key: NoticeKey,
  cited: Document,
) {
  require state.is_valid()

  // A closed case has no notice.
  claim if state.mailboxes.notice(key) is some(notice) {
    state.cases.status(notice.chain.start()) is not :closed
  }

  // No notice relies on a link or a citation that's gone.
  claim if state.mailboxes.notice(key) is some(notice) {
    state.links.is_real(notice.chain)
      and state.holdings.is_cited(notice.chain.end(), notice.document)
  }

  // No case has a notice about a document that was cited against it, under any number.
  claim if state.mailboxes.notice(key) is some(notice)
      and state.holdings.is_cited(notice.chain.start(), cited) {
    not state.equivalents.are_same(cited, notice.document)
  }

  // No case has two notices about equivalent documents.
  claim if key != other_key
      and state.mailboxes.notice(key) is some(notice)
      and state.mailboxes.notice(other_key) is some(other)
      and notice.chain.start() == other.chain.start() {
    not state.equivalents.are_same(notice.document, other.document)
  }
}

// Whether the case has the document or an equivalent, by a citation or by a notice that's waiting
// or was acknowledged.
spec fn Broker.truly_has(self, case: Filing, document: Document) -> Bool {
  any held: Document {
    @equivalents.are_same(held, document)
      and (@holdings.is_cited(case, held)
        or @mailboxes.has_notice_of(case, held)
        or @has_acknowledged(case, held))
  }
}

// If a case counts as told with no notice waiting, then that was so before this change too, or this
// change acknowledged the notice. So one that was withdrawn counts for nothing.
pub proof fn only_acknowledging_ends_a_notice(
  before: Broker,
  after: Broker,
  case: Filing,
  document: Document,
) {
  require before.is_valid(), after.keeps_promises(before), after.has_acknowledged(case, document)
  claim before.has_acknowledged(case, document)
    or (before.mailboxes.has_notice_of(case, document) and after.only_acknowledges(before))
}

// Whatever is taken back, a case still has what it acknowledged, and gets no new notice of it.
pub proof fn acknowledging_counts_for_good(
  before: Broker,
  after: Broker,
  case: Filing,
  document: Document,
  key: NoticeKey,
) {
  require before.is_valid(), before.is_upgraded, after.keeps_promises(before)
  require before.has_acknowledged(case, document)
  claim after.is_upgraded and after.has_acknowledged(case, document)
  claim if after.mailboxes.notice(key) is some(notice)
      and notice.chain.start() == case
      and before.equivalents.are_same(notice.document, document) {
    before.mailboxes.notice(key) == notice
  }
}

// Whatever the change, a notice that was never sent still waits, unless it may be withdrawn.
pub proof fn no_unsent_notice_is_lost(before: Broker, after: Broker, clerk: Clerk, number: Int) {
  require before.is_valid(), after.keeps_promises(before)
  require number > before.mailboxes.last_sent(clerk)
  claim if before.mailboxes.notice((clerk, number)) is some(notice) {
    after.mailboxes.notice((clerk, number)) == notice or after.may_withdraw(before, notice)
  }
}

// Whatever the change, a number that was sent stays so, and its acknowledgment isn't refused.
pub proof fn what_was_sent_can_be_acknowledged(
  before: Broker,
  after: Broker,
  clerk: Clerk,
  number: Int,
  staff: [Clerk],
) {
  require before.is_valid(), after.keeps_promises(before)
  require number <= before.mailboxes.last_sent(clerk)
  claim number <= after.mailboxes.last_sent(clerk)
  claim after.refusal(clerk, :acknowledge(number), staff) is none
}
