// Holds all of a grammar's derivations up to some length in one forest. It's like a chart for an
// input whose tokens match anything, so only a span's length matters, and every span starts at 0.
import big { Nat }
import ./count { Count }
import ./cycle
import ./draw
import ./forest { Forest, Id, Label, Span, Way, leaf }
import ./grammar { Grammar }
import ./tree

pub type Derivations {
  grammar: read Grammar,
  max_length: Size,
  forest: Forest,
  roots: Map<Size, Id>,  // The start name's node for each length that has a derivation.
  counts: List<Count>,
}

pub fn derive(grammar: Grammar, max_length: Size) -> Derivations {
  var builder = Builder {
    grammar,
    names: List.filled(grammar.names.size, Map<Size, Id>()),
    waiting: List.filled(grammar.names.size, List<Item>()),
  }

  for rule in 0..grammar.rules.size {
    builder.add(:prefix(rule, 0), Way { left: leaf, right: leaf })
  }

  builder.visit_new_nodes()
  for _ in 0..max_length {
    builder.next_length()
    builder.visit_new_nodes()
  }

  roots = builder.names[grammar.start]
  counts = builder.forest.count_trees(builder.forest.used_by(roots.values()))
  Derivations { grammar, max_length, forest: take builder.forest, roots, counts }
}

// Returns how many derivations have exactly this many tokens. An ambiguous input has several.
pub fn Derivations.count(self, length: Size) -> Count {
  require length <= @max_length

  root = @roots.get(length) else return Count.of(0)
  @counts[root]
}

// Returns the tokens of one derivation of this length. Each rank below the length's count, which
// has to be finite, stands for a different derivation.
pub fn Derivations.input_at(self, length: Size, rank: Nat) -> List<Text> {
  tree.tokens_of(@grammar, draw.tree_at(@forest, @counts, @roots[length], rank))
}

// Returns an input of this length that has infinitely many parses. The length's count has to be
// infinite.
pub fn Derivations.endless_input(self, length: Size) -> List<Text> {
  tree.tokens_of(@grammar, cycle.tree_through(@forest, @counts, @roots[length]))
}

// A node that covers the first `matched` symbols of a rule with `length` tokens.
type Item { id: Id, rule: Size, matched: Size, length: Size }

type Builder {
  grammar: read Grammar,
  forest: Forest = Forest.new(),
  length: Size = 0,
  visited: Size = 0,  // How many of the forest's nodes have been visited.

  // For each name, its nodes by length.
  names: List<Map<Size, Id>>,

  // For each name, the items that need it next, shortest first.
  waiting: List<List<Item>>,

  // The items of this length that need a token next.
  scanned: List<Item> = [],
}

// Moves on by one token, and adds the ways whose parts are both shorter than the new length.
fn Builder.next_length(edit self) {
  @length += 1
  for item in replace(edit @scanned, []) { @advance(item, leaf) }
  for name in 0..@names.size {
    for at in 0..@waiting[name].size {
      item = @waiting[name][at]
      if @names[name].get(@length - item.length) is some(last) { @advance(item, last) }
    }
  }
}

// Adds the ways in which one part has the whole length, and the other is empty. An item and a name
// are joined when the later of the two is visited, so no way is added twice.
fn Builder.visit_new_nodes(edit self) {
  while @visited < @forest.nodes.size {
    id = Id(@visited)
    @visited += 1
    match @forest.nodes[id].label {
      :leaf => {}
      :name(name) => @visit_name(id, name)
      :prefix(rule, matched) => @visit_item(Item { id, rule, matched, length: @length })
    }
  }
}

fn Builder.visit_name(edit self, id: Id, name: Size) {
  @names[name][@length] = id
  empty_count = @waiting[name].partition_point(item => item.length == 0)
  for at in 0..empty_count { @advance(@waiting[name][at], id) }
}

fn Builder.visit_item(edit self, item: Item) {
  rule = @grammar.rules[item.rule]
  match rule.symbols.get(item.matched) {
    none => @add(:name(rule.name), Way { left: item.id, right: leaf })
    some(:token(_)) => @scanned.push(item)
    some(:name(name)) => {
      @waiting[name].push(item)
      if @names[name].get(0) is some(empty) { @advance(item, empty) }
    }
  }
}

// Extends the item by its next symbol, whose node is `last`.
fn Builder.advance(edit self, item: Item, last: Id) {
  @add(:prefix(item.rule, item.matched + 1), Way { left: item.id, right: last })
}

fn Builder.add(edit self, label: Label, way: Way) {
  proved require label != :leaf

  @forest.add(label, Span { from: 0, to: @length }, way)
}
