// Which documents are known to be the same publication under different numbers.
part joining

import server/store
import ./numbers { Document }
import ./refusal { Refusal }

// Each citation is compared with its whole group, so this bounds the work.
const max_group_size = 250

// Documents are equivalent when they have the same label. One with no row is its own label.
data Member { label: Document }

data MemberIndexes { label: store.Index<Document> }

MemberIndexes is store.Indexes<Document, Member> {
  fn add_keys(edit self, _document: Document, member: Member) { @label.add(member.label) }
}

data Declaration {}

// The groups follow from the declarations, each of which is stored in both orders.
pub type Equivalents {
  declarations: store.Table<(Document, Document), Declaration> = store.Table(),
  members: store.Table<Document, Member, store.InMemory, MemberIndexes> = store.Table(),
}

pub Equivalents is store.Tables

pub fn Equivalents.new() -> Equivalents { Equivalents {} }

fn Equivalents.label(self, document: Document) -> Document {
  @members.get(document)?.label else document
}

fn Equivalents.set_label(edit self, document: Document, label: Document) {
  if label == document {
    @members.remove(document)
  } else {
    @members.put(document, Member { label })
  }
}

pub fn Equivalents.are_same(self, first: Document, second: Document) -> Bool {
  @label(first) == @label(second)
}

// Whether each document that has a row is equivalent to some other.
pub spec fn Equivalents.has_no_leftovers(self) -> Bool {
  every document: Document {
    if @members.row(document) is some(member) { member.label != document }
  }
}

// The document and all of its equivalents.
pub fn Equivalents.group(self, document: Document) -> List<Document> {
  claim result.all_distinct(other => other)
  claim every other: Document { result.has(other) == @are_same(other, document) }

  label = @label(document)
  var group = @members.all_with_key(it => it.label, label).keys()
  if not @members.has(label) { group.push(label) }
  group
}

// Whatever was equivalent still is, and nothing else becomes so but through these two.
pub spec fn Equivalents.joins_only(
  self,
  before: Equivalents,
  first: Document,
  second: Document,
) -> Bool {
  every a: Document, b: Document {
    @are_same(a, b)
      == (before.are_same(a, b)
        or (before.are_same(a, first) and before.are_same(b, second))
        or (before.are_same(a, second) and before.are_same(b, first)))
  }
}

// Whether the two documents have no more than `count` numbers between them.
pub spec fn Equivalents.have_at_most(self, first: Document, second: Document, count: Int) -> Bool {
  any numbers: List<Document> {
    numbers.size <= count and @lists_groups(numbers, first, second)
  }
}

spec fn Equivalents.lists_groups(
  self,
  numbers: [Document],
  first: Document,
  second: Document,
) -> Bool {
  every other: Document {
    if @are_same(other, first) or @are_same(other, second) { numbers.has(other) }
  }
}

pub fn Equivalents.is_declared(self, first: Document, second: Document) -> Bool {
  @declarations.has((first, second))
}

// Whether these are the declarations of `before`, except that this pair is or isn't one.
pub spec fn Equivalents.sets_only(
  self,
  before: Equivalents,
  first: Document,
  second: Document,
  stands: Bool,
) -> Bool {
  every a: Document, b: Document {
    @is_declared(a, b)
      == if (a, b) == (first, second) or (b, a) == (first, second) {
        stands
      } else {
        before.is_declared(a, b)
      }
  }
}

// The pair is recorded even if they were equivalent already, so that it outlasts the other pairs.
pub fn Equivalents.declare(edit self, first: Document, second: Document) {
  claim if succeeds { @joins_only(old self, first, second) }
  claim if (old self).has_no_leftovers() { @has_no_leftovers() }
  claim if succeeds and (old self).is_valid() {
    @is_valid() and @sets_only(old self, first, second, first != second)
  }

  claim if (old self).are_same(first, second)
      or (old self).have_at_most(first, second, max_group_size) {
    succeeds
  } else {
    fails :too_many_equivalents
  }

  @join(first, second)
  @record(first, second)
  proof if (old self).is_valid() { declaring_keeps_valid(old self, self, first, second) }
}

fn Equivalents.record(edit self, first: Document, second: Document) {
  claim identical(@members, old @members)
  claim if (old self).is_symmetric() { @sets_only(old self, first, second, first != second) }
  claim if (old self).is_valid() and @are_same(first, second) { @is_valid() }

  if first == second or @is_declared(first, second) { return }
  @declarations.put((first, second), Declaration {})
  @declarations.put((second, first), Declaration {})
}

// Merges the two documents' groups.
fn Equivalents.join(edit self, first: Document, second: Document) {
  claim identical(@declarations, old @declarations)
  claim if (old self).has_no_leftovers() { @has_no_leftovers() }
  claim if succeeds and (old self).has_own_labels() { @has_own_labels() }
  claim if succeeds { @joins_only(old self, first, second) }
  claim if (old self).are_same(first, second)
      or (old self).have_at_most(first, second, max_group_size) {
    succeeds
  } else {
    fails :too_many_equivalents
  }

  if @are_same(first, second) { return }
  label = @label(first)
  staying = @group(first)
  joining = @group(second)
  spec both = staying + joining
  prove @lists_groups(both, first, second) and both.all_distinct(each => each)
  prove every numbers: List<Document> {
    if @lists_groups(numbers, first, second) { both.size <= numbers.size }
  } by {
    pigeonhole(both, each => each, numbers)
  }

  if staying.size + joining.size > max_group_size { fail Refusal.too_many_equivalents }
  for at, document in joining {
    invariant every each: Document {
      @label(each) == if joining[..at].has(each) { label } else { (old self).label(each) }
    }

    @set_label(document, label)
  }
}

// Takes back a declaration, which splits the group in two unless others still join the pair.
pub fn Equivalents.take_back(edit self, first: Document, second: Document) {
  require @is_declared(first, second)
  claim @sets_only(old self, first, second, false)
  claim if (old self).has_no_leftovers() { @has_no_leftovers() }
  claim if (old self).is_valid() { @is_valid() and @splits_only(old self, first, second) }

  @declarations.remove((first, second))
  @declarations.remove((second, first))
  with_first = @chains_from(first)
  spec unsplit = self
  if not with_first.has(second) { @split(with_first.keys(), first, second) }
  proof if (old self).is_valid() {
    taking_back_keeps_valid(
      old self,
      unsplit,
      self,
      Side { documents: with_first.keys() },
      first,
      second,
    )
  }
}

// These documents of `first`'s group stay with it, and the rest go with `second`.
fn Equivalents.split(edit self, staying: [Document], first: Document, second: Document) {
  claim identical(@declarations, old @declarations)
  claim @is_split(old self, staying, first, second)

  group = @group(first)
  for at, document in group {
    invariant every each: Document {
      @label(each)
        == if not group[..at].has(each) {
          (old self).label(each)
        } else if staying.has(each) {
          first
        } else {
          second
        }
    }

    @set_label(document, if staying.has(document) { first } else { second })
  }
}

// A shortest chain of declarations to each document that they join to this one.
pub fn Equivalents.chains_from(self, origin: Document) -> Map<Document, List<Document>> {
  claim result.has(origin) and @has_only_chains(origin, result)
  claim every document, _ in result { @is_followed(result, document) }
  claim if @is_valid() {
    every document: Document { result.has(document) == @are_same(origin, document) }
  } by {
    chains_find_group(self, origin, result)
  }

  var chains = Map<Document, List<Document>>(), waiting = Deque<Document>()
  chains[origin] = [origin]
  waiting.push_back(origin)
  while waiting.pop_front() is some(document) {
    invariant every each in waiting.items() { chains.has(each) }
    invariant every each, _ in chains { waiting.items().has(each) or @is_followed(chains, each) }

    others = @declared_with(document)
    for at, other in others {
      invariant chains.has(origin) and chains.has(document) and @has_only_chains(origin, chains)
      invariant every done in others[..at] { chains.has(done) }
      invariant every each, _ in chains {
        each == document or waiting.items().has(each) or @is_followed(chains, each)
      }

      if chains.has(other) { continue }
      chains[other] = chains[document] + [other]
      waiting.push_back(other)
    }
  }

  chains
}

fn Equivalents.declared_with(self, document: Document) -> List<Document> {
  claim every other: Document { result.has(other) == @is_declared(document, other) }

  @declarations.all().under(document).keys().map(pair => pair.1)
}

// ## Older data

// Declares each of the next documents after `last` the same as the least number in its group.
// Returns the document to go on from, or none if there were no more.
pub fn Equivalents.declare_groups(edit self, last: Document?, limit: Int) -> Document? {
  claim if (old self).is_valid() { @is_valid() and @builds_on(old self) }
  claim identical(@members, old @members)

  documents = @members.all().after(last).limit(limit).keys()
  for document in documents {
    invariant if (old self).is_valid() { @is_valid() and @builds_on(old self) }

    least = @group(document).min() else panic("a document is in its own group")
    @record(least, document)
    @record(least, @label(document))  // The label has no row of its own.
  }

  documents.last()
}
