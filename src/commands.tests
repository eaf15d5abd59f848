// Runs random commands beside a slow model, which is written from SPEC.md and NOTES.md, and sees
// only the protocol's lines. Leads are followed at random moments, so commands also meet unfinished
// work.
import random
import ./chain { Reach }
import ./leads { LeadKey }
import ./memory { Shortage }
import ./office { Office }

const filing_count = 48
const document_count = 48
const clerk_names = ["ann", "bob"]

type FilingId = Int where 0 <= it < filing_count
type DocumentId = Int where 0 <= it < document_count
type ClerkId = Int where 0 <= it <= 1
type Small = Int where 1 <= it <= 4

type Step =
  | link(FilingId, FilingId)
  | cite(FilingId, DocumentId)
  | same(DocumentId, DocumentId)
  | subscribe(ClerkId, FilingId, Reach)
  | unsubscribe(ClerkId, FilingId)
  | hand(ClerkId, FilingId, ClerkId)
  | close(ClerkId, FilingId)
  | unlink(FilingId, FilingId)
  | uncite(FilingId, DocumentId)
  | unsame(DocumentId, DocumentId)
  | reopen(FilingId)
  | send(ClerkId, Small)
  | acknowledge(ClerkId, Small)
  | follow_leads(ClerkId, Small)
  | follow_with_little_memory(ClerkId, Small)
  | fold_leads(Small)
  | settle

// The same step among 8 filings and 8 documents, with a reach of up to 4, so that steps often meet.
fn Step.crowded(self) -> Step {
  match self {
    :link(a, b) => :link(a % 8, b % 8)
    :cite(filing, document) => :cite(filing % 8, document % 8)
    :same(a, b) => :same(a % 8, b % 8)
    :subscribe(clerk, case, reach) => :subscribe(clerk, case % 8, (reach - 1) % 4 + 1)
    :unsubscribe(clerk, case) => :unsubscribe(clerk, case % 8)
    :hand(clerk, case, colleague) => :hand(clerk, case % 8, colleague)
    :close(clerk, case) => :close(clerk, case % 8)
    :unlink(a, b) => :unlink(a % 8, b % 8)
    :uncite(filing, document) => :uncite(filing % 8, document % 8)
    :unsame(a, b) => :unsame(a % 8, b % 8)
    :reopen(case) => :reopen(case % 8)
    :send(_, _) | :acknowledge(_, _) | :fold_leads(_) | :settle => self
    :follow_leads(_, _) | :follow_with_little_memory(_, _) => self
  }
}

// A notice as a client reads it.
data Seen { clerk: Int, number: Int, document: Int, route: List<Int> }

data Model {
  links: List<(Int, Int)> = [],
  equivalences: List<(Int, Int)> = [],
  citations: List<(Int, Int)> = [],
  subscriptions: Map<Int, (Int, Int)> = Map(),  // Each case's clerk and reach.
  closed: Set<Int> = Set(),
  made: List<Seen> = [],
  waiting: List<Seen> = [],
  sent: List<Seen> = [],
  acknowledged: List<Seen> = [],
  last_folded: LeadKey? = none,
}

fn within(pairs: [(Int, Int)], origin: Int, hops: Int) -> Set<Int> {
  var reached = Set.of([origin])
  for _ in 0..hops {
    before = copy reached
    for (a, b) in pairs {
      if before.has(a) { reached.add(b) }
      if before.has(b) { reached.add(a) }
    }

    if reached.size == before.size { break }
  }

  reached
}

// Whether the case has an equivalent of the document, by a citation or by one of these notices.
fn Model.has(self, case: Int, document: Int, notices: [Seen]) -> Bool {
  same = within(@equivalences, document, document_count)
  @citations.any(((filing, cited)) => filing == case and same.has(cited))
    or notices.any(notice => notice.route[0] == case and same.has(notice.document))
}

// Whether the case has the document apart from this notice, and from any that came after it.
fn Model.is_repeat(self, notice: Seen) -> Bool {
  earlier = @made[..@made.find(notice) else panic("the notice wasn't made")]
  @has(notice.route[0], notice.document, @acknowledged + earlier.filter(each => @waiting.has(each)))
}

// Whether its chain and its citation stand.
fn Model.is_real(self, notice: Seen) -> Bool {
  @citations.has((notice.route[notice.route.size - 1], notice.document))
    and every i in 1..notice.route.size {
      @links.has((notice.route[i - 1], notice.route[i]))
        or @links.has((notice.route[i], notice.route[i - 1]))
    }
}

fn id_of(word: Str) -> Int { word[1..].to_int() else panic("a bad number in a notice") }

fn read_notices(office: Office, clerk: Int) -> List<Seen> {
  office.waiting(clerk_names[clerk]).map(line => {
    words = line.words().list()
    expect words[0] == "NOTICE" and words[4] == "VIA" and words[2] == words[5]
    number = words[1].to_int() else panic("a notice has no number")
    Seen { clerk, number, document: id_of(words[3]), route: words[5..].map(id_of) }
  })
}

// Checks every notice that a clerk who connected now would be sent.
fn Model.observe(edit self, office: Office) {
  were_waiting = replace(edit @waiting, read_notices(office, 0) + read_notices(office, 1))
  for notice in were_waiting {
    if @waiting.has(notice) or @acknowledged.has(notice) { continue }
    expect @closed.has(notice.route[0]) or @is_repeat(notice) or not @is_real(notice)
  }

  for notice in @waiting {
    case = notice.route[0]
    expect not @closed.has(case)
    expect @subscriptions.get(case) is some((clerk, reach))
      and clerk == notice.clerk
      and notice.route.size - 1 <= reach
    expect @is_real(notice)
    expect Set.of(notice.route).size == notice.route.size
    expect not @acknowledged.has(notice)

    if not were_waiting.has(notice) {
      expect notice.number == @made.count(each => each.clerk == notice.clerk) + 1
      @made.push(notice)
    }

    expect not @is_repeat(notice)
  }
}

// With no work left, every case has all that's within its reach. A withdrawn notice doesn't count.
fn Model.expect_nothing_missed(self) {
  for case, (_, reach) in @subscriptions {
    relatives = within(@links, case, reach)
    for (filing, document) in @citations {
      if relatives.has(filing) { expect @has(case, document, @acknowledged + @waiting) }
    }
  }
}

// The reply to a command that leaves the case with this reach, which is 0 for no subscription.
fn Model.reply_to_change(self, clerk: Int, case: Int, reach: Int) -> Text {
  if @closed.has(case) { return "ERR case_closed" }
  if @subscriptions.get(case) is some((owner, _)) and owner != clerk { return "ERR not_your_case" }
  is_left_behind = @waiting.any(notice => notice.route[0] == case and notice.route.size - 1 > reach)
  if is_left_behind { "ERR unacknowledged" } else { "OK" }
}

fn Model.reply_to_handover(self, clerk: Int, case: Int, colleague: Int) -> Text {
  if @closed.has(case) { return "ERR case_closed" }
  match @subscriptions.get(case) {
    some((owner, _)) if owner == colleague => "OK unchanged"
    some((owner, _)) if owner == clerk => "OK"
    else => "ERR not_your_case"
  }
}

// Returns whether it was there, in either order.
fn remove_pair(edit pairs: List<(Int, Int)>, a: Int, b: Int) -> Bool {
  size = pairs.size
  pairs.retain(pair => pair != (a, b) and pair != (b, a))
  pairs.size < size
}

fn reply_to_correction(was_there: Bool) -> Text {
  if was_there { "OK" } else { "OK unchanged" }
}

fn Model.expect_still_same(self, reply: Str, first: Int, second: Int) {
  expect reply.starts_with("OK still_same ")
  chain = reply.words().list()[2..].map(id_of)
  expect chain.first() == first and chain.last() == second
  for i in 1..chain.size { expect within(@equivalences, chain[i - 1], 1).has(chain[i]) }
  expect not within(@equivalences, first, chain.size - 2).has(second)
}

fn Model.take_step(edit self, edit office: Office, step: Step) {
  match step {
    :link(a, b) => {
      expect office.ask("ann", "LINK F{a} F{b}") == if a == b { "ERR self_link" } else { "OK" }
      if a != b { @links.push((a, b)) }
    }
    :cite(filing, document) => {
      office.run("ann", "CITE F{filing} D{document}")
      @citations.push((filing, document))
    }
    :same(a, b) => {
      office.run("ann", "SAME D{a} D{b}")
      if a != b { @equivalences.push((a, b)) }
    }
    :subscribe(clerk, case, reach) => {
      reply = @reply_to_change(clerk, case, reach)
      expect office.ask(clerk_names[clerk], "SUBSCRIBE F{case} {reach}") == reply
      if reply == "OK" { @subscriptions[case] = (clerk, reach) }
    }
    :unsubscribe(clerk, case) => {
      reply = @reply_to_change(clerk, case, 0)
      expect office.ask(clerk_names[clerk], "UNSUBSCRIBE F{case}") == reply
      if reply == "OK" { _ = @subscriptions.swap_remove(case) }
    }
    :hand(clerk, case, colleague) => {
      reply = @reply_to_handover(clerk, case, colleague)
      expect office.ask(clerk_names[clerk], "HAND F{case} {clerk_names[colleague]}") == reply
      if reply == "OK" {
        @subscriptions[case].0 = colleague
        @waiting.retain(notice => notice.route[0] != case)
      }
    }
    :close(clerk, case) => {
      is_allowed = @reply_to_change(clerk, case, 0) != "ERR not_your_case"
      reply = office.ask(clerk_names[clerk], "CLOSE F{case}")
      expect reply == if is_allowed { "OK" } else { "ERR not_your_case" }
      if is_allowed {
        _ = @subscriptions.swap_remove(case)
        @closed.add(case)
      }
    }
    :unlink(a, b) => {
      was_there = remove_pair(edit @links, a, b)
      expect office.ask("bob", "UNLINK F{a} F{b}") == reply_to_correction(was_there)
    }
    :uncite(filing, document) => {
      was_there = @citations.has((filing, document))
      expect office.ask("bob", "UNCITE F{filing} D{document}") == reply_to_correction(was_there)
      @citations.retain(citation => citation != (filing, document))
    }
    :unsame(a, b) => {
      was_there = remove_pair(edit @equivalences, a, b)
      reply = office.ask("bob", "UNSAME D{a} D{b}")
      if a != b and within(@equivalences, a, document_count).has(b) {
        @expect_still_same(reply, a, b)
      } else {
        expect reply == reply_to_correction(was_there)
      }
    }
    :reopen(case) => {
      expect office.ask("bob", "REOPEN F{case}") == reply_to_correction(@closed.has(case))
      _ = @closed.swap_remove(case)
    }
    :send(clerk, count) => {
      first = @waiting.filter(notice => notice.clerk == clerk).first_items(count)
      office.mark_sent(clerk_names[clerk], first.last()?.number else 0)
      @sent.extend(first)
    }
    :acknowledge(clerk, count) => {
      first = @waiting.filter(notice => notice.clerk == clerk).first_items(count)
      were_sent = first.all(notice => @sent.has(notice))
      reply = office.ask(clerk_names[clerk], "ACK {first.last()?.number else 0}")
      expect reply == if were_sent { "OK" } else { "ERR not_sent" }
      if were_sent { @acknowledged.extend(first) }
    }
    :follow_leads(clerk, max_steps) => office.follow_leads(clerk_names[clerk], max_steps: max_steps)
    :follow_with_little_memory(clerk, rows) =>
      office.follow_leads(clerk_names[clerk], max_bytes: (rows - 1) * 800 + 1)
    :fold_leads(limit) => @last_folded = office.fold_leads(:total, @last_folded, limit)
    :settle => {
      _ = office.notices("ann")
      @sent.append(read_notices(office, 0))
    }
  }

  @observe(office)
  if step is :settle { @expect_nothing_missed() }
}

// Returns the number of links in the longest chain of any notice.
fn expect_rules_hold(steps: [Step]) -> Int {
  var office = Office {}, model = Model {}
  for step in steps { model.take_step(edit office, step) }
  model.take_step(edit office, :settle)
  model.made.map(notice => notice.route.size - 1).max() else 0
}

test "any commands keep the rules" (steps: List<Step>) {
  set_time_limit(120s)
  _ = expect_rules_hold(steps.map(step => step.crowded()))
}

// Closings and equivalences are rare here, or they'd soon leave nothing to tell.
fn likely_step(edit rng: random.Rng) -> Step {
  filing = rng.below(filing_count)
  document = rng.below(document_count)
  clerk = rng.below(2)
  small = rng.below(4) + 1
  match rng.below(45) {
    0..=5 => :link(filing, rng.below(filing_count))
    6..=12 => :cite(filing, document)
    13..=14 => :same(document, rng.below(document_count))
    15..=21 => :subscribe(clerk, filing, rng.below(32) + 1)
    22..=23 => :unsubscribe(clerk, filing)
    24 => :close(clerk, filing)
    25..=27 => :acknowledge(clerk, small)
    28..=32 => :follow_leads(clerk, small)
    33..=36 => :follow_with_little_memory(clerk, small)
    37..=38 => :fold_leads(small)
    39..=41 => :send(clerk, small)
    else => :settle
  }
}

test "a long day's commands keep the rules" {
  var rng = random.new(each(0..300)), steps = List<Step>()
  for _ in 0..80 { steps.push(likely_step(edit rng).crowded()) }
  _ = expect_rules_hold(steps)
}

// Takes back a fact that one of the steps gave.
fn likely_correction(edit rng: random.Rng, steps: [Step]) -> Step? {
  corrections = steps.filter_map(step => match step {
    :link(a, b) => some(Step.unlink(b, a))
    :cite(filing, document) => :uncite(filing, document)
    :same(a, b) => :unsame(b, a)
    :close(_, case) => :reopen(case)
    else => none
  })

  rng.choice(corrections)
}

fn with_corrections(edit rng: random.Rng, steps: [Step]) -> List<Step> {
  var mixed = List<Step>()
  for at, step in steps {
    mixed.push(step)
    if rng.below(4) == 0 and likely_correction(edit rng, steps[..=at]) is some(correction) {
      mixed.push(correction)
    }
  }

  mixed
}

test "a long day's mistakes and corrections keep the rules" {
  set_time_limit(120s)
  var rng = random.new(each(0..500)), steps = List<Step>()
  for _ in 0..120 { steps.push(likely_step(edit rng).crowded()) }
  _ = expect_rules_hold(with_corrections(edit rng, steps))
}

test "cases that keep changing hands keep the rules" {
  set_time_limit(120s)
  var rng = random.new(each(0..200)), steps = List<Step>()
  for _ in 0..120 {
    steps.push(likely_step(edit rng).crowded())
    if rng.below(2) == 0 { steps.push(:hand(rng.below(2), rng.below(8), rng.below(2))) }
  }

  _ = expect_rules_hold(with_corrections(edit rng, steps))
}

test "however often memory is freed, every notice that's owed comes" {
  set_time_limit(120s)
  var rng = random.new(each(0..100)), steps = List<Step>(), office = Office {}, model = Model {}
  while steps.size < 50 {
    step = likely_step(edit rng).crowded()
    if step is not :settle { steps.push(step) }
  }

  for step in with_corrections(edit rng, steps) { model.take_step(edit office, step) }

  shortage: Shortage = each(:slight, :severe)  // In a total one, the notices may wait.

  // There are at most 8 cases, with 7 relatives each, and those have 8 citations each.
  for _ in 0..8 * 7 * 8 {
    if office.state.clerks_with_work().is_empty() { break }
    _ = office.fold_leads(shortage, none, Int.max_value())
    for clerk in 0..2 {
      model.take_step(edit office, :follow_with_little_memory(clerk, 1))
    }
  }

  expect office.state.clerks_with_work() == []
  model.expect_nothing_missed()
}

// `likely_step` declares few equivalences, which seldom form a cycle, so this adds many more.
test "tangled equivalences keep the rules" {
  set_time_limit(120s)
  var rng = random.new(each(0..200)), steps = List<Step>()
  for _ in 0..60 {
    (a, b) = (rng.below(8), rng.below(8))
    steps.push(if rng.below(3) == 0 { :same(a, b) } else { :unsame(a, b) })
    steps.push(likely_step(edit rng).crowded())
  }

  _ = expect_rules_hold(with_corrections(edit rng, steps))
}

// Random links would soon bring every filing near every other. So these make one long line, in a
// random order, and the shortcuts come once it's whole.
test "a sprawling family keeps the rules" {
  set_time_limit(120s)
  var rng = random.new(each(0..20))
  var growth = List.filled_by(filing_count - 1, at => Step.link(at, at + 1))
  growth.extend([:subscribe(0, 0, 32), :cite(32, 0), :cite(33, 1)])
  while growth.size < 110 {
    step = likely_step(edit rng)
    if step is not :link(_, _) { growth.push(step) }
  }

  rng.shuffle(edit growth)
  var steps = growth + [:settle]
  for _ in 0..40 { steps.push(likely_step(edit rng)) }
  corrected = with_corrections(edit rng, steps)
  expect expect_rules_hold(steps) > 16
  _ = expect_rules_hold(corrected)

  // These corrections come once the family is whole.
  for _ in 0..20 {
    steps.push(likely_correction(edit rng, steps) else panic("there's nothing to take back"))
    steps.push(likely_step(edit rng))
  }

  _ = expect_rules_hold(steps)
}
