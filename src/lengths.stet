// Holds all of a grammar's derivations up to some length in one forest. It's like a chart for an
// input whose tokens match anything, so only a span's length matters, and every span starts at 0.
part proofs/deriving

import big { Nat }
import ./agenda { Agenda, Item, has_advanced, lists_scanned }
import ./count { Count }
import ./cycle
import ./draw
import ./facts { Facts }
import ./faithful { Head, Subject }
import ./forest { Entry, Forest, Id, Label, Span, Way, leaf }
import ./grammar { Grammar }
import ./meaning { derivations_of }
import ./tree { Tree }
import ./usage

pub type Derivations {
  pub readonly grammar: read Grammar,
  pub readonly max_length: Size,
  forest: Forest,
  roots: Map<Size, Id>,  // The start name's node for each length that has a derivation.
  counts: List<Count>,
}
  claim subject_of(@grammar, @max_length).is_held_by(@forest)
  claim lists_nodes(@roots, @grammar.start, faithful.heads_of(@forest), @forest.nodes.size)
  claim @forest.has_numbers(@counts, @forest.nodes.size)
  claim every _, root in @roots {
    root < @counts.size and @forest.is_exact(root, @counts[root])
  }

pub fn derive(facts: Facts, max_length: Size) -> Derivations {
  claim result.grammar == facts.grammar, result.max_length == max_length
  claim usage.has_only_used_rules(facts.grammar, result.forest)

  grammar = facts.grammar
  var builder = Builder {
    grammar,
    names: List.filled(grammar.names.size, Map<Size, Id>()),
    waiting: List.filled(grammar.names.size, List<Waiter>()),
  }

  for rule in 0..grammar.rules.size {
    invariant has_starts(grammar, builder.agenda.forest.added, rule),
      has_only_starts(builder.agenda.forest.added)

    if facts.is_used[rule] {
      builder.agenda.add(:prefix(rule, 0), 0, Way { left: leaf, right: leaf })
    }
  }

  builder.visit_new_nodes()
  for length in 0..max_length {
    invariant builder.agenda.position == length, builder.is_caught_up()

    builder.next_length()
    builder.visit_new_nodes()
  }

  proof builder.is_finished()
  proof subject_of(grammar, max_length).holds_only_used_rules(builder.agenda.forest)
  roots = builder.names[grammar.start]
  trees = builder.agenda.into_forest()
  counts = trees.count_trees(trees.reachable_from(roots.values()))
  Derivations { grammar, max_length, forest: trees, roots, counts }
}

// Returns how many derivations have exactly this many tokens. An ambiguous input has several.
pub fn Derivations.count(self, length: Size) -> Count {
  require length <= @max_length
  spec goal = derivations_of(@grammar, length)
  claim goal.has_count(result)

  root = @roots.get(length) else {
    proof subject_of(@grammar, @max_length).no_node_means_no_tree(@forest, goal)
    return Count.of(0)
  }

  proof subject_of(@grammar, @max_length).count_is_exact(@forest, root, goal, @counts[root])
  @counts[root]
}

// The length's count is finite, and the rank is below it.
pub spec fn Derivations.has_rank(self, length: Size, rank: Nat) -> Bool {
  length <= @max_length and @count(length) is :finite(total) and rank.value() < total.value()
}

// Returns the derivation of this length that a rank stands for.
pub fn Derivations.tree_at(self, length: Size, rank: Nat) -> Tree {
  spec goal = derivations_of(@grammar, length)
  claim if @has_rank(length, rank) { goal.has_tree(result) }

  root = @roots[length]
  proof if @has_rank(length, rank) {
    subject_of(@grammar, @max_length)
      .rank_meets_goal(@forest, root, goal, rank.value(), @forest.nodes.size)
  }

  draw.tree_at(@forest, @counts, root, rank)
}

// There are as many ranks as derivations, so each derivation has exactly one.
pub proof fn ranks_give_different_derivations(
  all: Derivations,
  length: Size,
  rank: Nat,
  other: Nat,
) {
  require all.has_rank(length, rank), all.has_rank(length, other), rank != other
  claim if all.tree_at(length, rank) returns first and all.tree_at(length, other) returns second {
    first != second
  }

  rank.equals_by_value(other)
  subject_of(all.grammar, all.max_length)
    .ranks_differ(all.forest, all.roots[length], rank.value(), other.value(), all.forest.nodes.size)
}

// Returns the tokens of the derivation that a rank stands for.
pub fn Derivations.input_at(self, length: Size, rank: Nat) -> List<Text> {
  proved require @has_rank(length, rank)

  tree.tokens_of(@grammar, @tree_at(length, rank))
}

// Returns an input of this length that has infinitely many parses. The length's count has to be
// infinite.
pub fn Derivations.endless_input(self, length: Size) -> List<Text> {
  tree.tokens_of(@grammar, cycle.tree_through(@forest, @counts, @roots[length]))
}

// Every item starts at 0, so it's kept with its length, which says what a name has to add to it.
type Waiter { item: Item, length: Size }

// The agenda's position is the length that has been reached. agenda.stet says how this differs from
// the parser.
type Builder {
  grammar: read Grammar,
  agenda: Agenda = Agenda(),

  // For each name, its nodes by length.
  names: List<Map<Size, Id>>,

  // For each name, the items that need it next, shortest first.
  waiting: List<List<Waiter>>,

  // The names that have such items, so that the others cost nothing at each length.
  awaited: Set<Size> = Set(),
}
  claim @names.size == @waiting.size, every node in @agenda.forest.nodes { node.span.from == 0 }
  claim every name, waiters in @waiting { waiters.is_empty() or @awaited.has(Size(name)) }

// Moves on by one token, and adds the ways whose parts are both shorter than the new length.
fn Builder.next_length(edit self) {
  proved require @is_caught_up()
  claim @is_up_to(@agenda.visited), @agenda.position == old @agenda.position + 1

  @agenda.next_position()

  // The order of the names is that of the ways, and so decides what a seed draws.
  names = @awaited.keys().sorted()
  for done, name in names {
    invariant @has_joined_names(names[..done])

    @join_shorter(name, proof_only(names[..done]))
  }
}

// Extends each item that needs this name by the name's node that makes up the new length. Only the
// claims read `done`, the names that have had their turn. With it they say which ways the forest
// has so far, which `next_length` needs to show that it adds each way exactly once.
fn Builder.join_shorter(edit self, name: Size, done: ProofOnly<List<Size>>) {
  proved require @has_joined_names(done), not done.has(name)
  claim @has_joined_names(done + [name])

  for at in 0..@waiting[name].size {
    invariant has_filled(
      old @agenda.forest.added,
      @agenda.forest.added,
      @waiting[name][..at],
      @names[name],
      @agenda.position,
    )

    Waiter { item, length } = @waiting[name][at]
    if @names[name].get(@agenda.position - length) is some(last) { @agenda.advance(item, last) }
  }
}

// Adds the ways in which one part has the whole length, and the other is empty. An item and a name
// are joined when the later of the two is visited, so no way is added twice.
fn Builder.visit_new_nodes(edit self) {
  proved require @is_up_to(@agenda.visited)
  claim @is_caught_up()

  while not @agenda.is_done() {
    invariant @is_up_to(@agenda.visited)

    id = @agenda.visit_next()
    match @agenda.forest.nodes[id].label {
      :leaf => {}
      :name(name) => @visit_name(id, name)
      :prefix(rule, matched) => @visit_item(Item { id, rule, matched, from: 0 })
    }
  }
}

fn Builder.visit_name(edit self, id: Id, name: Size) {
  proved require @is_visiting(id, :name(name))
  claim @is_up_to(@agenda.visited)

  @names[name][@agenda.position] = id
  empty_count = @waiting[name].partition_point(waiter => waiter.length == 0)
  for at in 0..empty_count {
    invariant has_advanced(
      old @agenda.forest.added,
      @agenda.forest.added,
      @waiting[name][..at].map(waiter => waiter.item),
      id,
      @agenda.position,
    )

    @agenda.advance(@waiting[name][at].item, id)
  }
}

fn Builder.visit_item(edit self, item: Item) {
  proved require @is_visiting(item.id, :prefix(item.rule, item.matched)), item.from == 0
  claim @is_up_to(@agenda.visited)

  rule = @grammar.rules[item.rule]
  match rule.symbols.get(item.matched) {
    none => @agenda.add(:name(rule.name), 0, Way { left: item.id, right: leaf })
    some(:token(_)) => @agenda.scan(item)
    some(:name(name)) => {
      @awaited.add(name)
      @waiting[name].push(Waiter { item, length: @agenda.position })
      if @names[name].get(0) is some(empty) { @agenda.advance(item, empty) }
    }
  }
}
