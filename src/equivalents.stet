// Which documents are known to be the same publication under different numbers.
import server/store
import ./numbers { Document }
import ./refusal { Refusal }

// Each citation is compared with its whole group, so this bounds the work.
const max_group_size = 250

// Documents are equivalent when they have the same label. One with no row is its own label.
data Member { label: Document }

data MemberIndexes { label: store.Index<Document> }

MemberIndexes is store.Indexes<Document, Member> {
  fn add_keys(edit self, _document: Document, member: Member) { @label.add(member.label) }
}

pub type Equivalents {
  members: store.Table<Document, Member, store.InMemory, MemberIndexes> = store.Table(),
}

pub Equivalents is store.Tables

pub fn Equivalents.new() -> Equivalents { Equivalents {} }

fn Equivalents.label(self, document: Document) -> Document {
  @members.get(document)?.label else document
}

pub fn Equivalents.are_same(self, first: Document, second: Document) -> Bool {
  @label(first) == @label(second)
}

// The document and all of its equivalents.
pub fn Equivalents.group(self, document: Document) -> List<Document> {
  label = @label(document)
  var group = @members.all_with_key(it => it.label, label).keys()
  if not @members.has(label) { group.push(label) }
  group
}

// Merges the two documents' groups.
pub fn Equivalents.join(edit self, first: Document, second: Document) {
  if @are_same(first, second) { return }
  label = @label(first)
  joining = @group(second)
  if @group(first).size + joining.size > max_group_size { fail Refusal.too_many_equivalents }
  for document in joining { @members.put(document, Member { label }) }
}
