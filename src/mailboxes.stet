// The notices that each clerk has yet to acknowledge.
import server/store
import ./cases { Clerk }
import ./chain { Chain }
import ./numbers { Document, Filing }
import ./refusal { Refusal }

// A clerk's further notices wait, as leads, until they acknowledge some of these.
const max_unacknowledged = 1_000

// The chain runs from the case that's being told to the filing where the document was cited.
pub data Notice { document: Document, chain: Chain }

// About how many bytes its line has.
fn Notice.size(self) -> Int {
  route = @chain.filings.sum(filing => filing.value.size + 1)
  "NOTICE 1000   VIA ".size + @chain.start().value.size + @document.value.size + route
}

// A clerk's notices are numbered from 1, and no number is used twice.
pub type NoticeKey = (Clerk, Int)

// Every connection sends the waiting notices in order, from the first. So those that have been sent
// are just the ones up to `last_sent`.
data Counter { last_number: Int, last_sent: Int = 0 }

data NoticeIndexes { case: store.Index<Filing>, document: store.Index<Document> }

NoticeIndexes is store.Indexes<NoticeKey, Notice> {
  fn add_keys(edit self, _key: NoticeKey, notice: Notice) {
    @case.add(notice.chain.start())
    @document.add(notice.document)
  }
}

pub type Mailboxes {
  counters: store.Table<Clerk, Counter> = store.Table(),
  notices: store.Table<NoticeKey, Notice, store.InMemory, NoticeIndexes> = store.Table(),
}

pub Mailboxes is store.Tables

pub fn Mailboxes.new() -> Mailboxes { Mailboxes {} }

pub spec fn Mailboxes.notice(self, key: NoticeKey) -> Notice? { @notices.row(key) }

// No two notices tell one case about one document.
pub spec fn Mailboxes.has_no_copies(self) -> Bool {
  every key: NoticeKey, other_key: NoticeKey {
    if key != other_key and @notice(key) is some(notice) and @notice(other_key) is some(other) {
      notice.chain.start() != other.chain.start() or notice.document != other.document
    }
  }
}

pub spec fn Mailboxes.is_numbered(self) -> Bool {
  (every clerk: Clerk { 0 <= @last_sent(clerk) <= @last_number(clerk) }) and every key: NoticeKey {
    if @notice(key) is not none { 1 <= key.1 <= @last_number(key.0) }
  }
}

// No counter goes down, and each new notice has a higher number. So no notice is altered, and none
// hides behind a number that its clerk has been sent or has acknowledged.
pub spec fn Mailboxes.counts_on_from(self, before: Mailboxes) -> Bool {
  (every clerk: Clerk { @last_number(clerk) >= before.last_number(clerk) })
    and (every clerk: Clerk { @last_sent(clerk) >= before.last_sent(clerk) })
    and every key: NoticeKey {
      if @notice(key) is some(notice) {
        before.notice(key) == notice or key.1 > before.last_number(key.0)
      }
    }
}

pub spec fn Mailboxes.has_all_of(self, before: Mailboxes) -> Bool {
  every key: NoticeKey {
    if before.notice(key) is some(notice) { @notice(key) == notice }
  }
}

pub spec fn Mailboxes.has_same_marks(self, before: Mailboxes) -> Bool {
  every clerk: Clerk { @last_sent(clerk) == before.last_sent(clerk) }
}

pub spec fn Mailboxes.has_notice_of(self, case: Filing, document: Document) -> Bool {
  any key: NoticeKey {
    @notice(key) is some(notice) and notice.chain.start() == case and notice.document == document
  }
}

pub spec fn Mailboxes.has_notice_for(self, case: Filing) -> Bool {
  any key: NoticeKey {
    @notice(key) is some(notice) and notice.chain.start() == case
  }
}

// Whether the case has a notice whose chain has more links than this.
pub spec fn Mailboxes.has_notice_beyond(self, case: Filing, length: Int) -> Bool {
  any key: NoticeKey {
    @notice(key) is some(notice) and notice.chain.start() == case and notice.chain.length() > length
  }
}

// Whether a notice with this number or a lower one is waiting, and has never been sent.
pub spec fn Mailboxes.has_unsent(self, clerk: Clerk, number: Int) -> Bool {
  any unsent: Int {
    @last_sent(clerk) < unsent <= number and @notice((clerk, unsent)) is not none
  }
}

// The size is README.md's, and is written out so that a slip in the code's constant can't change
// it.
pub spec fn Mailboxes.is_full(self, clerk: Clerk) -> Bool {
  @notices.count_in(:under(clerk)) >= 1_000
}

pub spec fn Mailboxes.bytes(self) -> Int { @notices.sum(notice => notice.chain.bytes()) }

pub fn Mailboxes.get(self, key: NoticeKey) -> Notice? { @notices.get(key) }

pub fn Mailboxes.last_number(self, clerk: Clerk) -> Int { @counters.get(clerk)?.last_number else 0 }

pub fn Mailboxes.last_sent(self, clerk: Clerk) -> Int { @counters.get(clerk)?.last_sent else 0 }

pub fn Mailboxes.has_room(self, clerk: Clerk) -> Bool {
  @notices.count_under(clerk) < max_unacknowledged
}

// The clerk's first notices that have a higher number.
pub fn Mailboxes.after(self, clerk: Clerk, number: Int, limit: Int) -> List<(NoticeKey, Notice)> {
  claim every row in result {
    @notice(row.0) == row.1 and row.0.0 == clerk and row.0.1 > number
  }

  // They're in order, and none is skipped.
  claim every i in 1..result.size { result[i - 1].0.1 < result[i].0.1 }
  claim every later: Int {
    if later > number and @notice((clerk, later)) is some(notice) {
      result.has(((clerk, later), notice))
        or (result.size >= limit and every row in result { row.0.1 < later })
    }
  }

  @notices.all().under(clerk).after((clerk, number)).limit(limit).to_list()
}

// How many of the clerk's notices after this number it takes to fill that many bytes, if there are
// enough.
pub fn Mailboxes.count_to_fill(self, clerk: Clerk, number: Int, bytes: Int) -> Int {
  var count = 0, filled = 0
  for row in @notices.all().under(clerk).after((clerk, number)) {
    if filled >= bytes { break }
    count += 1
    filled += row.value().size()
  }

  count
}

// The number that would acknowledge this many of the clerk's notices, unless that's all of them.
pub fn Mailboxes.number_of_first(self, clerk: Clerk, count: Int) -> Int? {
  if @notices.count_under(clerk) <= count { return none }
  (_, number) = try @notices.all().under(clerk).limit(count).keys().last()
  number
}

pub fn Mailboxes.for_case(self, case: Filing) -> List<(NoticeKey, Notice)> {
  @notices.all_with_key(it => it.case, case).to_list()
}

pub fn Mailboxes.about(self, documents: [Document]) -> List<(NoticeKey, Notice)> {
  claim every row in result { @notice(row.0) == row.1 and documents.has(row.1.document) }
  claim every key: NoticeKey {
    if @notice(key) is some(notice) and documents.has(notice.document) { result.has((key, notice)) }
  }

  var found = List<(NoticeKey, Notice)>()
  for document in documents {
    found.append(@notices.all_with_key(it => it.document, document).to_list())
  }

  found
}

// These two hold one notice at a time, since a correction has to work when memory is short.
pub fn Mailboxes.using_link(self, case: Filing, first: Filing, second: Filing) -> List<NoticeKey> {
  claim every key: NoticeKey {
    result.has(key)
      == (@notice(key) is some(notice)
        and notice.chain.start() == case
        and notice.chain.uses_link(first, second))
  }

  keys = @notices.all_with_key(it => it.case, case).keys()
  keys.filter(key => @get(key) is some(notice) and notice.chain.uses_link(first, second))
}

pub fn Mailboxes.reporting(self, filing: Filing, document: Document) -> List<NoticeKey> {
  claim every key: NoticeKey {
    result.has(key)
      == (@notice(key) is some(notice)
        and notice.chain.end() == filing
        and notice.document == document)
  }

  keys = @notices.all_with_key(it => it.document, document).keys()
  keys.filter(key => @get(key) is some(notice) and notice.chain.end() == filing)
}

pub fn Mailboxes.post(edit self, clerk: Clerk, take notice: Notice) {
  number = @last_number(clerk) + 1
  @counters.put(clerk, Counter { last_number: number, last_sent: @last_sent(clerk) })
  @notices.insert((clerk, number), notice)
}

pub fn Mailboxes.mark_sent(edit self, clerk: Clerk, number: Int) {
  require number <= @last_number(clerk)

  if number <= @last_sent(clerk) { return }  // Another connection got further.
  @counters.put(clerk, Counter { last_number: @last_number(clerk), last_sent: number })
}

pub spec fn Mailboxes.removes_only(self, before: Mailboxes, keys: [NoticeKey]) -> Bool {
  identical(@counters, before.counters) and every key: NoticeKey {
    @notice(key) == if keys.has(key) { none } else { before.notice(key) }
  }
}

pub fn Mailboxes.remove(edit self, keys: [NoticeKey]) {
  claim @removes_only(old self, keys)

  for key in keys { @notices.remove(key) }
}

// Whether the clerk's notices up to this number had been sent and are gone, and all else is as it
// was.
pub spec fn Mailboxes.acknowledges_only(
  self,
  before: Mailboxes,
  clerk: Clerk,
  number: Int,
) -> Bool {
  identical(@counters, before.counters)
    and not before.has_unsent(clerk, number)
    and every key: NoticeKey {
      @notice(key) == if key.0 == clerk and key.1 <= number { none } else { before.notice(key) }
    }
}

pub fn Mailboxes.check_acknowledgment(self, clerk: Clerk, number: Int) {
  if number > @last_number(clerk) { fail Refusal.no_such_notice }
  ((_, first_unsent), _) = @after(clerk, @last_sent(clerk), 1).first() else return
  if first_unsent <= number { fail Refusal.not_sent }
}

// Acknowledges every notice up to and including this number.
pub fn Mailboxes.acknowledge(edit self, clerk: Clerk, number: Int) {
  claim if succeeds { @acknowledges_only(old self, clerk, number) }

  @check_acknowledgment(clerk, number)
  @remove(@notices.all().under(clerk).through((clerk, number)).keys())
}
