// Grows a forest one token at a time, and visits each new node once, in order. This is the part
// that the parser in chart.stet and the builder in lengths.stet share.
//
// What a visit does stays with each of them, because they differ in what an item can be joined to:
//
//                      the parser                         the builder
//     starts a rule    where an item needs its name       once, before the first token
//     takes a token    if the sample has it there         always
//     joins a name     that starts where the item ends    of any length
//     ends a rule      if the next token may follow it    always
//
// So the parser lists its waiting items by position and name, and the builder by name alone. For
// the same reasons, each has its own `has_starts`, `lists_waiting` and `is_up_to` in proofs/.
part proofs/advancing

import ./faithful { Head, Subject }
import ./forest { Entry, Forest, Id, Label, Span, Way, leaf }

// A node that covers the first `matched` symbols of a rule, starting at `from`.
pub data Item { id: Id, rule: Size, matched: Size, from: Size }

pub type Agenda {
  pub readonly forest: Forest = Forest.new(),
  pub readonly position: Size = 0,  // Where new nodes end.
  pub readonly visited: Size = 0,  // How many of the forest's nodes have been visited.
  pub readonly seen: ProofOnly<List<Head>> = proof_only([]),  // Their labels and spans.

  // The items that take the token at this position next.
  pub readonly scanned: List<Item> = [],
}
  claim @visited == @seen.size, faithful.is_visited(@forest, @seen, @position)

pub fn Agenda.new() -> Agenda { Agenda {} }

pub fn Agenda.into_forest(take self) -> Forest { take @forest }

pub fn Agenda.is_done(self) -> Bool { @visited == @forest.nodes.size }

// Returns the first node that hasn't been visited, which now counts as visited.
pub fn Agenda.visit_next(edit self) -> Id {
  proved require not @is_done()

  id = Id(@visited)
  @visited += 1
  @seen = proof_only(@seen + [faithful.heads_of(@forest)[id]])
  id
}

// Adds a way to the node that has this label, and runs from `from` to this position.
pub fn Agenda.add(edit self, label: Label, from: Size, way: Way) {
  proved require label != :leaf, from <= @position
  proved require not @forest.added.has(Entry { label, span: Span { from, to: @position }, way })

  @forest.add(label, Span { from, to: @position }, way)
}

// Extends the item by its next symbol, which ends at this position and has the node `last`.
pub fn Agenda.advance(edit self, item: Item, last: Id) {
  proved require item.from <= @position
  proved require every entry: Entry {
    not (@forest.added.has(entry) and item.leads_to(entry, last, @position))
  }

  claim every entry: Entry {
    @forest.added.has(entry)
      == ((old @forest.added).has(entry) or item.leads_to(entry, last, @position))
  }

  span = Span { from: item.from, to: @position }
  @forest.add(:prefix(item.rule, item.matched + 1), span, Way { left: item.id, right: last })
}

// Has the item take the token at this position, when the agenda moves on.
pub fn Agenda.scan(edit self, item: Item) { @scanned.push(item) }

// Moves on by one token, and extends the scanned items by it.
pub fn Agenda.next_position(edit self) {
  proved require @is_done(), @scanned.all_distinct(item => item.id)
  proved require every item in @scanned { item.from <= @position }
  claim @position == old @position + 1, @scanned.size == 0
  claim has_advanced(old @forest.added, @forest.added, old @scanned, leaf, @position)

  @position += 1
  for item in replace(edit @scanned, []) { @advance(item, leaf) }
}
