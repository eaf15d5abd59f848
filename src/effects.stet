// What each command has to do, and when it's refused. None of this runs: `commands.run` is proved
// against it.
part of broker

// Whether the command's fact was recorded, and every other is as it was.
pub spec fn Broker.records_only(self, before: Broker, clerk: Clerk, command: Command) -> Bool {
  if command is :correct(correction) { return @takes_back_only(before, correction) }
  has_links = match command {
    :link(first, second) => @links.adds_only(before.links, first, second)
    else => identical(@links, before.links)
  }

  has_holdings = match command {
    :cite(filing, document) => @holdings.sets_only(before.holdings, filing, document, true)
    else => @holdings.has_same_citations(before.holdings)
  }

  has_equivalents = match command {
    :same(first, second) => @equivalents.joins_only(before.equivalents, first, second)
      and @equivalents.sets_only(before.equivalents, first, second, first != second)
    else => identical(@equivalents, before.equivalents)
  }

  has_cases = match command {
    :subscribe(case, reach) =>
      @cases.sets_only(before.cases, case, :subscribed(Subscription { clerk, reach }))
    :unsubscribe(case) => @cases.sets_only(before.cases, case, :unassigned)
    :hand(case, colleague) => before.cases.subscription(case) is some(was)
      and @cases.sets_only(before.cases, case, :subscribed(Subscription {
        clerk: colleague,
        reach: was.reach,
      }))
    :close(case) => @cases.sets_only(before.cases, case, :closed)
    else => identical(@cases, before.cases)
  }

  has_links and has_holdings and has_equivalents and has_cases
}

// Whether the correction's fact is gone, and every other is as it was.
pub spec fn Broker.takes_back_only(self, before: Broker, correction: Correction) -> Bool {
  has_links = match correction {
    :unlink(first, second) => @links.removes_only(before.links, first, second)
    else => identical(@links, before.links)
  }

  has_holdings = match correction {
    :uncite(filing, document) => @holdings.sets_only(before.holdings, filing, document, false)
    else => @holdings.has_same_citations(before.holdings)
  }

  has_equivalents = match correction {
    :unsame(first, second) => @equivalents.sets_only(before.equivalents, first, second, false)
    else => identical(@equivalents, before.equivalents)
  }

  has_cases = match correction {
    :reopen(case) if before.cases.status(case) is :closed =>
      @cases.sets_only(before.cases, case, :unassigned)
    else => identical(@cases, before.cases)
  }

  has_links and has_holdings and has_equivalents and has_cases
}

spec fn relies_on(notice: Notice, correction: Correction) -> Bool {
  match correction {
    :unlink(first, second) => notice.chain.uses_link(first, second)
    :uncite(filing, document) => notice.chain.end() == filing and notice.document == document
    :unsame(_, _) | :reopen(_) => false
  }
}

// Whether the notices that relied on the correction's fact are gone, and every other is as it was.
pub spec fn Broker.withdraws_only(self, before: Broker, correction: Correction) -> Bool {
  every key: NoticeKey {
    @mailboxes.notice(key)
      == if before.mailboxes.notice(key) is some(notice) and relies_on(notice, correction) {
        none
      } else {
        before.mailboxes.notice(key)
      }
  }
}

// Whether the notices of a case that was handed over are gone, and every other is as it was.
pub spec fn Broker.withdraws_only_handed(self, before: Broker) -> Bool {
  every key: NoticeKey {
    is_handed = before.mailboxes.notice(key) is some(notice)
      and @cases.is_handed_over(before.cases, notice.chain.start())
    @mailboxes.notice(key) == if is_handed { none } else { before.mailboxes.notice(key) }
  }
}

// Whether the correction has anything to take back.
spec fn Broker.has_fact_of(self, correction: Correction) -> Bool {
  match correction {
    :unlink(first, second) => @links.has(first, second)
    :uncite(filing, document) => @holdings.is_cited(filing, document)
    :unsame(first, second) => @equivalents.is_declared(first, second)
    :reopen(case) => @cases.status(case) is :closed
  }
}

pub spec fn Broker.is_outcome(self, before: Broker, command: Command, outcome: Outcome) -> Bool {
  match command {
    :correct(:unsame(first, second)) if first != second and @equivalents.are_same(first, second) =>
      outcome is :still_same(chain) and @equivalents.is_chain(chain, first, second)
    :correct(correction) if not before.has_fact_of(correction) => outcome is :unchanged
    :hand(case, colleague) if before.cases.subscription(case)?.clerk == colleague =>
      outcome is :unchanged
    else => outcome is :done
  }
}

// All that a correction has to do, apart from leaving leads.
spec fn Broker.is_corrected(
  self,
  before: Broker,
  correction: Correction,
  outcome: Outcome,
) -> Bool {
  before.mailboxes.has_all_of(@mailboxes)
    and @mailboxes.counts_on_from(before.mailboxes)
    and @mailboxes.has_same_marks(before.mailboxes)
    and @is_upgraded == before.is_upgraded
    and (before.has_fact_of(correction) or @has_same_work(before))
    and (identical(@cases, before.cases) or @takes_back_only(before, correction))
    and if before.is_valid() {
      @is_valid()
        and @takes_back_only(before, correction)
        and @withdraws_only(before, correction)
        and @has_same_acknowledged(before)
        and @is_outcome(before, :correct(correction), outcome)
    } else {
      true
    }
}

// Whether the command tells the broker of a link, a citation or a subscription that it didn't have,
// or takes back a fact that it had. Nothing else can leave a case owed more than it was.
pub spec fn Broker.is_news(self, clerk: Clerk, command: Command) -> Bool {
  match command {
    :link(first, second) => not @links.has(first, second)
    :cite(filing, document) => not @holdings.is_cited(filing, document)
    :subscribe(case, reach) => @cases.status(case) != :subscribed(Subscription { clerk, reach })
    :hand(case, colleague) => @cases.subscription(case)?.clerk != colleague
    :correct(correction) => @has_fact_of(correction)
    else => false
  }
}

pub spec fn Broker.has_same_work(self, before: Broker) -> Bool { identical(@leads, before.leads) }

// Why the command has to be refused, or none if it has to be accepted. The quotas are README.md's,
// and are written out so that a slip in the code's constants can't change them.
pub spec fn Broker.refusal(self, clerk: Clerk, command: Command, staff: [Clerk]) -> Refusal? {
  match command {
    :link(first, second) if first == second => :self_link
    :link(first, second) if @links.has(first, second) => none
    :link(first, second) if not @links.has_room_for(first, second, 10_000) => :family_too_large
    :same(first, second) if @equivalents.are_same(first, second) => none
    :same(first, second) if not @equivalents.have_at_most(first, second, 250) =>
      :too_many_equivalents
    :subscribe(case, _) | :unsubscribe(case) | :close(case)
      if @cases.status(case).is_another_clerks(clerk) => :not_your_case
    :subscribe(case, _) | :unsubscribe(case) if @cases.status(case) is :closed => :case_closed
    :subscribe(case, reach) if @mailboxes.has_notice_beyond(case, reach) => :unacknowledged
    :unsubscribe(case) if @mailboxes.has_notice_for(case) => :unacknowledged
    :hand(_, colleague) if not staff.has(colleague) => :no_such_clerk
    :hand(case, _) if @cases.status(case) is :closed => :case_closed
    :hand(case, colleague) if @cases.subscription(case)?.clerk == colleague => none
    :hand(case, _) if @cases.subscription(case)?.clerk != clerk => :not_your_case
    :acknowledge(number) if number > @mailboxes.last_number(clerk) => :no_such_notice
    :acknowledge(number) if @mailboxes.has_unsent(clerk, number) => :not_sent
    else => none
  }
}

// Whether a command is refused, and why, tells a clerk nothing about anyone else's notices.
pub proof fn refusal_ignores_other_clerks(
  one: Broker,
  other: Broker,
  clerk: Clerk,
  command: Command,
  staff: [Clerk],
) {
  require one.is_valid(), other.is_valid()
  require identical(one.links, other.links), identical(one.cases, other.cases)
  require identical(one.equivalents, other.equivalents)
  require one.mailboxes.last_number(clerk) == other.mailboxes.last_number(clerk)
  require one.mailboxes.last_sent(clerk) == other.mailboxes.last_sent(clerk)
  require every key: NoticeKey {
    key.0 != clerk or one.mailboxes.notice(key) == other.mailboxes.notice(key)
  }

  claim one.refusal(clerk, command, staff) == other.refusal(clerk, command, staff)
}
