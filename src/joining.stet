// Why documents are equivalent just when declarations join them. None of this runs.
part of equivalents

spec data Side { documents: List<Document> }

// Whether no declaration leads out of the side.
spec fn Equivalents.is_closed(self, side: Side) -> Bool {
  every a: Document, b: Document {
    if @is_declared(a, b) and side.documents.has(a) { side.documents.has(b) }
  }
}

// Whether the side has all or none of each group.
spec fn Equivalents.has_whole_groups(self, side: Side) -> Bool {
  every a: Document, b: Document {
    if @are_same(a, b) and side.documents.has(a) { side.documents.has(b) }
  }
}

spec fn Equivalents.is_symmetric(self) -> Bool {
  every a: Document, b: Document {
    if @is_declared(a, b) { a != b and @is_declared(b, a) }
  }
}

// Each group's label is one of its documents, so no other group can take it.
spec fn Equivalents.has_own_labels(self) -> Bool {
  every document: Document { @are_same(@label(document), document) }
}

// No declaration leads out of a group, and no group can be parted without cutting one.
pub spec fn Equivalents.is_valid(self) -> Bool {
  opaque
  @is_symmetric()
    and @has_own_labels()
    and (every a: Document, b: Document {
      if @is_declared(a, b) { @are_same(a, b) }
    })
    and every side: Side {
      if @is_closed(side) { @has_whole_groups(side) }
    }
}

// No declaration or equivalence is forgotten.
pub spec fn Equivalents.builds_on(self, before: Equivalents) -> Bool {
  every a: Document, b: Document {
    (@is_declared(a, b) or not before.is_declared(a, b))
      and (@are_same(a, b) or not before.are_same(a, b))
  }
}

// ## Chains

pub spec fn Equivalents.is_chain(self, chain: [Document], first: Document, last: Document) -> Bool {
  chain.size > 0
    and chain[0] == first
    and chain[chain.size - 1] == last
    and every i in 1..chain.size { @is_declared(chain[i - 1], chain[i]) }
}

spec fn Equivalents.has_only_chains(
  self,
  origin: Document,
  chains: Map<Document, List<Document>>,
) -> Bool {
  every document, chain in chains { @is_chain(chain, origin, document) }
}

spec fn Equivalents.is_followed(
  self,
  chains: Map<Document, List<Document>>,
  document: Document,
) -> Bool {
  every other: Document {
    if @is_declared(document, other) { chains.has(other) }
  }
}

proof fn chain_stays_on_its_side(
  equivalents: Equivalents,
  side: Side,
  chain: [Document],
  first: Document,
  last: Document,
) {
  require equivalents.is_chain(chain, first, last),
    equivalents.is_closed(side),
    equivalents.is_symmetric()
  claim side.documents.has(last) == side.documents.has(first)

  prove every i in 0..chain.size { side.documents.has(chain[i]) == side.documents.has(first) }
}

proof fn chain_joins_equivalents(
  equivalents: Equivalents,
  chain: [Document],
  first: Document,
  last: Document,
) {
  require equivalents.is_valid(), equivalents.is_chain(chain, first, last)
  claim equivalents.are_same(first, last)

  prove every i in 0..chain.size { equivalents.are_same(first, chain[i]) }
}

proof fn chains_find_group(
  equivalents: Equivalents,
  origin: Document,
  chains: Map<Document, List<Document>>,
) {
  require equivalents.is_valid(), chains.has(origin), equivalents.has_only_chains(origin, chains)
  require every document, _ in chains { equivalents.is_followed(chains, document) }
  claim every document: Document {
    chains.has(document) == equivalents.are_same(origin, document)
  }

  prove equivalents.is_closed(Side { documents: chains.keys() })
  prove every document, chain in chains { equivalents.are_same(origin, document) } by {
    chain_joins_equivalents(equivalents, chain, origin, document)
  }
}

// ## Declaring

proof fn declaring_keeps_valid(
  before: Equivalents,
  after: Equivalents,
  first: Document,
  second: Document,
) {
  require before.is_valid(), after.has_own_labels(), after.joins_only(before, first, second)
  require after.sets_only(before, first, second, first != second)
  claim after.is_valid()

  prove every side: Side {
    if after.is_closed(side) { after.has_whole_groups(side) }
  }
}

// ## Taking back

// Nothing becomes equivalent, and a document either keeps its whole group, or was in that of these
// two and stays with one of them.
pub spec fn Equivalents.splits_only(
  self,
  before: Equivalents,
  first: Document,
  second: Document,
) -> Bool {
  (every a: Document, b: Document {
    if @are_same(a, b) { before.are_same(a, b) }
  })
    and every a: Document, b: Document {
      if before.are_same(a, b) {
        @are_same(a, b) or @are_same(b, first) or @are_same(b, second)
      }
    }
}

spec fn Equivalents.is_split(
  self,
  before: Equivalents,
  staying: [Document],
  first: Document,
  second: Document,
) -> Bool {
  every each: Document {
    @label(each)
      == if not before.are_same(each, first) {
        before.label(each)
      } else if staying.has(each) {
        first
      } else {
        second
      }
  }
}

// `reached` is all that the remaining declarations join to `first`.
proof fn taking_back_keeps_valid(
  before: Equivalents,
  unsplit: Equivalents,
  after: Equivalents,
  reached: Side,
  first: Document,
  second: Document,
) {
  require before.is_valid(), before.is_declared(first, second)
  require after.sets_only(before, first, second, false)
  require identical(after.declarations, unsplit.declarations)
  require reached.documents.has(first), after.is_closed(reached)
  require every document in reached.documents {
    any chain: List<Document> { unsplit.is_chain(chain, first, document) }
  }

  require if reached.documents.has(second) {
    identical(after.members, before.members)
  } else {
    after.is_split(before, reached.documents, first, second)
  }

  claim after.is_valid() and after.splits_only(before, first, second)

  prove every document: Document, chain: List<Document> {
    if unsplit.is_chain(chain, first, document) { before.are_same(first, document) }
  } by {
    chain_joins_equivalents(before, chain, first, document)
  }

  prove every side: Side, document: Document, chain: List<Document> {
    if after.is_closed(side) and unsplit.is_chain(chain, first, document) {
      side.documents.has(document) == side.documents.has(first)
    }
  } by {
    chain_stays_on_its_side(after, side, chain, first, document)
  }

  prove every side: Side {
    if after.is_closed(side) { after.has_whole_groups(side) }
  } by {
    // Moving all of `reached` to `second`'s side mends the one declaration that could be cut.
    mended = if side.documents.has(second) {
      Side { documents: side.documents + reached.documents }
    } else {
      Side { documents: side.documents.filter(each => not reached.documents.has(each)) }
    }

    prove every each: Document {
      mended.documents.has(each)
        == side.documents.has(if reached.documents.has(each) { second } else { each })
    }

    prove before.is_closed(mended)
    prove before.has_whole_groups(mended)
  }
}
