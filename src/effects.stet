// What each command has to do. None of this runs: `commands.run` is proved against it.
part of broker

// Whether the command's fact was recorded, and every other is as it was.
pub spec fn Broker.records_only(self, before: Broker, clerk: Clerk, command: Command) -> Bool {
  has_links = match command {
    :link(first, second) => @links.adds_only(before.links, first, second)
    else => identical(@links, before.links)
  }

  has_holdings = match command {
    :cite(filing, document) => @holdings.cites_only(before.holdings, filing, document)
    else => identical(@holdings, before.holdings)
  }

  has_equivalents = match command {
    :same(first, second) => @equivalents.joins_only(before.equivalents, first, second)
    else => identical(@equivalents, before.equivalents)
  }

  has_cases = match command {
    :subscribe(case, reach) =>
      @cases.sets_only(before.cases, case, :subscribed(Subscription { clerk, reach }))
    :unsubscribe(case) => @cases.sets_only(before.cases, case, :unassigned)
    :close(case) => @cases.sets_only(before.cases, case, :closed)
    else => identical(@cases, before.cases)
  }

  has_links and has_holdings and has_equivalents and has_cases
}
