// The documents that each filing has: those cited against it, and those that it was told about
// by a notice that's waiting or was acknowledged.
import server/store
import ./chain { Place, max_reach }
import ./numbers { Document, Filing }

// Of two documents that a case was told about, the earlier has the lower `position`.
pub type Holding =
  | cited
  | told(position: Int)
  | told_then_cited(position: Int)  // Its notice was acknowledged, which outlasts the citation.

data Citation { document: Document }

data CitationIndexes { document: store.Index<Document> }

CitationIndexes is store.Indexes<(Filing, Int), Citation> {
  fn add_keys(edit self, _key: (Filing, Int), citation: Citation) {
    @document.add(citation.document)
  }
}

pub type Holdings {
  held: store.Table<(Filing, Document), Holding> = store.Table(),
  // Each filing's citations again, in order, so that a reader can resume where it stopped. One
  // that's taken back leaves a gap. In older data it may still be here, so only `held` says whether
  // it stands.
  citations: store.Table<(Filing, Int), Citation, store.InMemory, CitationIndexes> = store.Table(),
  next_position: Int = 0,
}

pub Holdings is store.Tables

pub fn Holdings.new() -> Holdings { Holdings {} }

pub fn Holdings.get(self, filing: Filing, document: Document) -> Holding? {
  @held.get((filing, document))
}

pub fn Holdings.is_cited(self, filing: Filing, document: Document) -> Bool {
  @get(filing, document) is some(:cited | :told_then_cited(_))
}

pub fn Holdings.has_any(self, filing: Filing, documents: [Document]) -> Bool {
  documents.any(document => @get(filing, document) is not none)
}

// Whether `other` makes it needless to tell the case about `document`, if the two are equivalent.
// Of two that it's being told about, the earlier stands, since it may have been sent already.
pub fn Holdings.supersedes(self, case: Filing, other: Document, document: Document) -> Bool {
  match (@get(case, other), @get(case, document)) {
    (some(:cited | :told_then_cited(_)), _) => true
    (some(:told(position)), some(:told(own_position))) =>
      other != document and position <= own_position
    else => false
  }
}

pub fn Holdings.citation_count(self, filing: Filing) -> Int { @citations.count_under(filing) }

pub spec fn Holdings.listed_count(self, filing: Filing) -> Int {
  @citations.count_in(:under(filing))
}

pub fn Holdings.citation(self, filing: Filing, index: Int) -> Document? {
  @citations.get((filing, index))?.document
}

// The filing's first citation at this index or a later one.
pub fn Holdings.citation_from(self, filing: Filing, first: Int) -> (Int, Document)? {
  claim if result is some((index, document)) {
    index >= first and @citation(filing, index) == document
  }

  claim every skipped: Int {
    if first <= skipped and @citation(filing, skipped) is not none {
      result is some((index, _)) and index <= skipped
    }
  }

  // There's seldom a gap, and this is quicker than a walk.
  if @citation(filing, first) is some(document) { return (first, document) }
  ((_, index), citation) =
    try @citations.all().under(filing).after((filing, first)).limit(1).to_list().first()
  (index, citation.document)
}

pub spec fn Holdings.lists(self, filing: Filing, index: Int, documents: [Document]) -> Bool {
  @citation(filing, index) is some(document)
    and documents.has(document)
    and @is_cited(filing, document)
}

// Each filing where one of the documents is cited, and the index of such a citation.
pub fn Holdings.citations_of(self, documents: [Document]) -> Map<Filing, Int> {
  claim every filing, index in result { @lists(filing, index, documents) }
  claim every filing: Filing, index: Int {
    if @lists(filing, index, documents) { result.has(filing) }
  }

  var found = Map<Filing, Int>()
  for done, document in documents {
    invariant every filing, index in found { @lists(filing, index, documents) }
    invariant every filing: Filing, index: Int {
      if @lists(filing, index, documents[..done]) { found.has(filing) }
    }

    keys = @citations.all_with_key(it => it.document, document).keys()
    spec earlier = found
    for at, (filing, index) in keys {
      invariant every each, listed in found { @lists(each, listed, documents) }
      invariant every each, _ in earlier { found.has(each) }
      invariant every key in keys[..at] { found.has(key.0) or not @is_cited(key.0, document) }

      if @is_cited(filing, document) { found[filing] = index }
    }
  }

  found
}

pub spec fn Holdings.told_at(self, case: Filing, document: Document) -> Int? {
  match @get(case, document) {
    some(:told(position) | :told_then_cited(position)) => position
    some(:cited) | none => none
  }
}

// The order in which a case was told about its documents has no ties.
pub spec fn Holdings.is_ordered(self) -> Bool {
  (every case: Filing, document: Document {
    if @told_at(case, document) is some(position) { position < @next_position }
  })
    and every case: Filing, a: Document, b: Document {
      if a != b and @told_at(case, a) is some(position) { @told_at(case, b) != position }
    }
}

// Nothing that was held has changed.
pub spec fn Holdings.builds_on(self, before: Holdings) -> Bool {
  every filing: Filing, document: Document {
    if before.get(filing, document) is some(holding) { @get(filing, document) == holding }
  }
}

// Each citation that stands is in its filing's list, which may have gaps but no negative index.
pub spec fn Holdings.lists_every_citation(self) -> Bool {
  (every filing: Filing, index: Int {
    if @citation(filing, index) is not none { index >= 0 and @listed_count(filing) > 0 }
  })
    and every filing: Filing, document: Document {
      if @is_cited(filing, document) {
        any index: Int { @citation(filing, index) == document }
      }
    }
}

// Whether each citation that's listed still stands.
pub spec fn Holdings.has_no_leftovers(self) -> Bool {
  every filing: Filing, index: Int {
    if @citation(filing, index) is some(document) { @is_cited(filing, document) }
  }
}

pub spec fn Holdings.lists_at_most(self, most: Int) -> Bool {
  every filing: Filing, index: Int { index < most or @citation(filing, index) is none }
}

// Whether these are all the places where a case could find a citation.
pub spec fn Holdings.lists_only_in(self, places: [Place]) -> Bool {
  every length in 0..=max_reach, filing: Filing {
    if @listed_count(filing) > 0 { places.has((length, filing)) }
  }
}

// Whether these are the citations of `before`, except that this one does or doesn't stand.
pub spec fn Holdings.sets_only(
  self,
  before: Holdings,
  filing: Filing,
  document: Document,
  stands: Bool,
) -> Bool {
  every other: Filing, cited: Document {
    @is_cited(other, cited)
      == if (other, cited) == (filing, document) { stands } else { before.is_cited(other, cited) }
  }
}

// Whether every other holding is as it was, and so is what this case was told.
pub spec fn Holdings.changes_only(
  self,
  before: Holdings,
  filing: Filing,
  document: Document,
) -> Bool {
  @told_at(filing, document) == before.told_at(filing, document)
    and every other: Filing, held: Document {
      (other, held) == (filing, document) or @get(other, held) == before.get(other, held)
    }
}

// Nothing has changed, except that cases may no longer count as told about some documents.
pub spec fn Holdings.only_forgets(self, before: Holdings) -> Bool {
  identical(@citations, before.citations)
    and @next_position >= before.next_position
    and every filing: Filing, document: Document {
      @get(filing, document) == before.get(filing, document)
        or (@get(filing, document) is none and before.get(filing, document) is some(:told(_)))
    }
}

pub spec fn Holdings.has_same_citations(self, before: Holdings) -> Bool {
  identical(@citations, before.citations) and every filing: Filing, document: Document {
    @is_cited(filing, document) == before.is_cited(filing, document)
  }
}

// Returns the new citation's index. That may be one that was taken back, which a reader has passed,
// so it needs a lead of its own.
pub fn Holdings.add_cited(edit self, filing: Filing, document: Document) -> Int {
  claim @sets_only(old self, filing, document, true) and @changes_only(old self, filing, document)
  claim result >= 0 and @citation(filing, result) == document
  claim (old self).citation(filing, result) is none
  claim every other: Filing, index: Int {
    (other, index) == (filing, result)
      or @citation(other, index) == (old self).citation(other, index)
  }

  claim if (old self).lists_every_citation() { @lists_every_citation() }
  claim if (old self).is_ordered() { @is_ordered() }
  claim if (old self).has_no_leftovers() { @has_no_leftovers() }

  last = @citations.all().under(filing).reversed().limit(1).keys().first()
  index: Size = if last is some((_, taken)) { taken + 1 } else { 0 }
  @citations.insert((filing, index), Citation { document })
  match @get(filing, document) {
    none => @held.put((filing, document), :cited)
    some(:told(position)) => @held.put((filing, document), :told_then_cited(position))
    some(:cited | :told_then_cited(_)) => {}
  }

  index
}

pub fn Holdings.remove_cited(edit self, filing: Filing, document: Document) {
  claim @sets_only(old self, filing, document, false) and @changes_only(old self, filing, document)
  claim every other: Filing, index: Int {
    listed = (old self).citation(other, index)
    @citation(other, index) == if other == filing and listed == document { none } else { listed }
  }

  claim if (old self).has_no_leftovers() { @has_no_leftovers() }
  claim if (old self).lists_every_citation() { @lists_every_citation() }
  claim if (old self).is_ordered() { @is_ordered() }

  keys = @citations.all_with_key(it => it.document, document).keys().filter(key => key.0 == filing)
  prove every other: Filing, index: Int {
    keys.has((other, index)) == (other == filing and @citation(other, index) == document)
  }

  for at, key in keys {
    invariant every each: (Filing, Int) {
      @citations.row(each) == if keys[..at].has(each) { none } else { (old @citations).row(each) }
    }

    @citations.remove(key)
  }

  match @get(filing, document) {
    some(:cited) => @held.remove((filing, document))
    some(:told_then_cited(position)) => @held.put((filing, document), :told(position))
    some(:told(_)) | none => {}
  }
}

pub fn Holdings.add_told(edit self, case: Filing, document: Document) {
  claim if (old self).is_ordered() { @is_ordered() }

  @held.insert((case, document), :told(@next_position))
  @next_position += 1
}

pub fn Holdings.remove_told(edit self, case: Filing, document: Document) {
  if @get(case, document) is some(:told(_)) { @held.remove((case, document)) }
}

// ## Older data

// The first keys after this one, or the first of all.
pub fn Holdings.keys_after(
  self,
  last: (Filing, Document)?,
  limit: Int,
) -> List<(Filing, Document)> {
  @held.all().after(last).limit(limit).keys()
}

// There a position was how many documents the case had before, and none was ever removed.
pub fn Holdings.skip_older_positions(edit self) {
  @next_position = max(@next_position, @held.size())
}
