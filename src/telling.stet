// Following leads, which makes the notices. dispatcher.stet runs this in the background, a batch at
// a time.
part of broker

// About how many rows one batch looks at, while other changes wait.
const steps_per_batch = 2_000

// What a batch may still spend. It ends once either has run out.
data Budget { steps: Int, bytes: Int }

fn Budget.has_more(self) -> Bool { @steps > 0 and @bytes > 0 }

// The clerks for whom `follow_leads` has something to do.
pub fn Broker.clerks_with_work(self) -> List<Clerk> {
  claim every clerk: Clerk {
    result.has(clerk) == (@leads.clerks().has(clerk) and not @mailboxes.is_full(clerk))
  }

  @leads.clerks().filter(clerk => @mailboxes.has_room(clerk))
}

pub fn Broker.follow_leads(
  edit self,
  clerk: Clerk,
  max_bytes: Int,
  max_steps: Int = steps_per_batch,
) {
  claim @only_delivers(old self)
  claim @keeps_promises(old self)
  claim @keeps_covering(old self)

  // However large the family, a batch adds what it's allowed, and two of the longest rows at most.
  claim @backlog_bytes() <= (old self).backlog_bytes() + max(max_bytes, 0) + max_overrun

  // A batch always gets somewhere, so the leads run out if the clerk keeps acknowledging.
  claim if max_steps > 0
      and max_bytes > 0
      and (old @leads).has_any_for(clerk)
      and not (old @mailboxes).is_full(clerk) {
    @has_less_work(old @leads, none)
  }

  var budget = Budget { steps: max_steps, bytes: max_bytes }
  while budget.has_more() and @mailboxes.has_room(clerk) {
    invariant if (old self).is_valid() { @is_valid() }
    invariant @keeps_covering(old self)
    invariant @has_paid(old self, Budget { steps: max_steps, bytes: max_bytes }, budget)
    invariant if budget.steps == max_steps {
      identical(self, old self) and budget.bytes == max_bytes
    } else {
      budget.steps < max_steps and @has_less_work(old @leads, none)
    }

    if not @follow_first_lead(clerk, edit budget) { return }
    budget.steps -= 1
  }
}

// Returns false if the clerk has no leads.
fn Broker.follow_first_lead(edit self, clerk: Clerk, edit budget: Budget) -> Bool {
  require budget.has_more()
  claim @only_delivers(old self)
  claim if (old self).is_valid() { @is_valid() }
  claim @keeps_covering(old self)
  claim @has_paid(old self, old budget, budget)
  claim if result {
    if not (old @mailboxes).is_full(clerk) { @has_less_work(old @leads, none) }
  } else {
    identical(self, old self) and not @leads.has_any_for(clerk)
  }

  lead = @leads.take_first(clerk) else return false
  spec others = @leads
  @follow(clerk, lead, edit budget)
  proof if (old self).is_valid() and (old self).misses_nothing() {
    following_misses_nothing(old self, others, self, key_of(clerk, lead.chain))
  }

  true
}

fn Broker.follow(edit self, clerk: Clerk, lead: Lead, edit budget: Budget) {
  require budget.has_more()
  claim @has_paid(old self, old budget, budget)
  claim if not (old @mailboxes).is_full(clerk) { @has_less_work(old @leads, lead) }
  claim @only_delivers(old self)
  claim if (old self).is_valid() and lead.task.is_valid() {
    @is_valid()
      and @leads.builds_on(old @leads, @links)
      and (@has_followed(key_of(clerk, lead.chain), lead.task) or not @links.is_real(lead.chain))
  }

  // Since the lead was added, its case may have closed, changed hands or narrowed its reach.
  subscription = @cases.subscription(lead.chain.start()) else return
  if subscription.clerk != clerk or lead.chain.length() > subscription.reach { return }
  if not @links.has_chain(lead.chain) { return }
  match lead.task {
    :read(first) => @read_citations(clerk, lead.chain, first, edit budget)
    :explore | :sweep => @explore(clerk, lead, subscription.reach, edit budget)
  }
}

// Leaves a lead to each relative that has citations, in order. If it has to stop early, it leaves
// one that sweeps the rest.
fn Broker.explore(edit self, clerk: Clerk, lead: Lead, reach: Reach, edit budget: Budget) {
  require budget.has_more(), lead.task is not :read(_), lead.chain.length() <= reach
  spec is_sound = (old self).is_in_reach(clerk, lead.chain)
    and (old @cases).subscription(lead.chain.start())?.reach == reach
    and (old @holdings).lists_every_citation()
  claim identical(self, Broker { ..old self, leads: @leads })
  claim @has_paid(old self, old budget, budget) and @has_less_work(old @leads, lead)
  claim if is_sound {
    @leads.builds_on(old @leads, @links) and @has_followed(key_of(clerk, lead.chain), lead.task)
  }

  case = lead.chain.start()
  family = @links.walk(if lead.task is :sweep { Chain.at(case) } else { lead.chain }, reach)
  budget.steps -= family.visits.size
  if @is_worth_reading(case, lead.chain.end()) {
    @leave_lead(clerk, Lead { chain: lead.chain, task: :read(0) }, edit budget)
  }

  spec begun = @leads
  places = @places_to_read(family, lead.chain.place())
  for at, (length, relative) in places {
    invariant identical(self, Broker { ..old self, leads: @leads })
    invariant @has_paid(old self, old budget, budget) and budget.bytes > -max_overrun / 2
    invariant every all: List<Place> {
      @leads.left_to_explore(all) <= (old @leads).left_to_explore(all)
    }

    invariant if is_sound {
      @leads.builds_on(old @leads, @links)
        and @leads.builds_on(begun, @links)
        and every i in 0..at {
          @leads.has(@links, (clerk, case, places[i].0, places[i].1), :read(0))
        }
    }

    chain = family.chain_to(relative)
    if budget.bytes <= 0 {
      @leave_lead(clerk, Lead { chain, task: :sweep }, edit budget)
      prove @has_less_work(old @leads, lead) by {
        sweeping_leaves_less(old self, self, lead, (length, relative))
      }

      break
    }

    @leave_lead(clerk, Lead { chain, task: :read(0) }, edit budget)
  }

  proof if is_sound { walk_follows_lead(self, clerk, lead, family, reach) }
}

fn Broker.is_worth_reading(self, case: Filing, relative: Filing) -> Bool {
  claim result == @has_reading_for(case, relative)

  relative != case and @holdings.citation_count(relative) > 0
}

// Where the walk found citations, after the place that's given.
fn Broker.places_to_read(self, family: Walk, last: Place) -> List<Place> {
  claim every i in 0..result.size, j in i..result.size { not (result[j] < result[i]) }
  claim every place: Place { result.has(place) == @is_left_to_read(family, last, place) }

  var places = List<Place>()
  for relative, visit in family.visits {
    invariant every each: Place {
      places.has(each) == (@is_left_to_read(family, last, each) and not _rest.has(each.1))
    }

    place: Place = (visit.length, relative)
    if last < place and @is_worth_reading(family.start.start(), relative) { places.push(place) }
  }

  places.sort()
  places
}

fn Broker.leave_lead(edit self, clerk: Clerk, take lead: Lead, edit budget: Budget) {
  budget.bytes -= lead.chain.bytes()
  @leads.add(@links, clerk, lead)
}

// If it has to stop early, it leaves a lead to the rest.
fn Broker.read_citations(edit self, clerk: Clerk, chain: Chain, first: Int, edit budget: Budget) {
  require budget.has_more(), chain.length() <= max_reach
  spec is_sound = (old self).is_valid() and (old self).is_in_reach(clerk, chain) and first >= 0
  claim @has_paid(old self, old budget, budget)
  claim if not (old @mailboxes).is_full(clerk) {
    @has_less_work(old @leads, Lead { chain, task: :read(first) })
  }

  claim @only_delivers(old self)
  claim if is_sound {
    @is_valid()
      and @leads.builds_on(old @leads, @links)
      and @has_followed(key_of(clerk, chain), :read(first))
  }

  var index = first
  while @holdings.citation_from(chain.end(), index) is some((found, document)) {
    invariant if is_sound { @is_valid() and @is_in_reach(clerk, chain) }
    invariant index > first or (identical(self, old self) and budget == old budget)
    invariant @has_paid(old self, old budget, budget) and budget.bytes > -chain.bytes()
    invariant @has_read(chain, first, index)

    if not budget.has_more() or not @mailboxes.has_room(clerk) {
      @leave_lead(clerk, Lead { chain, task: :read(index) }, edit budget)

      // What's still owed comes later in the list, where the new lead begins.
      prove every debt: Debt {
        if is_sound and @owes(debt) and @leads_to(key_of(clerk, chain), :read(first), debt) {
          @leads_to(key_of(clerk, chain), :read(index), debt)
        }
      }

      break
    }

    if @tell_if_new(clerk, chain, document) { budget.bytes -= chain.bytes() }
    budget.steps -= 1
    index = found + 1
  }
}

// This is the only place where a notice is made. Returns whether it made one.
fn Broker.tell_if_new(edit self, clerk: Clerk, chain: Chain, document: Document) -> Bool {
  claim @mailboxes.bytes() == (old @mailboxes).bytes() + if result { chain.bytes() } else { 0 }
  claim identical(self, Broker { ..old self, holdings: @holdings, mailboxes: @mailboxes })
  claim @only_delivers(old self)
  claim if @holdings.is_cited(chain.end(), document) { not @lacks(chain.start(), document) }

  // The case is told exactly when it lacks the document, and the citation stands.
  spec key = (clerk, (old @mailboxes).last_number(clerk) + 1)
  claim if (old self).lacks(chain.start(), document)
      and (old @holdings).is_cited(chain.end(), document) {
    @mailboxes.notice(key) == Notice { document, chain }
  } else {
    identical(self, old self)
  }

  claim if (old self).is_valid() and (old self).is_in_reach(clerk, chain) { @is_valid() }

  if @holdings.has_any(chain.start(), @equivalents.group(document)) { return false }
  if not @holdings.is_cited(chain.end(), document) { return false }  // Older data still lists it.
  @holdings.add_told(chain.start(), document)
  @mailboxes.post(clerk, Notice { document, chain })
  true
}
