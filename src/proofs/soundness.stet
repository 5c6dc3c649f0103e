// Each rank of a faithful forest's node stands for one of the grammar's trees, and no two for the
// same one.
part of faithful

proof fn Subject.way_is_allowed(self, trees: Forest, id: Id, way: Way) {
  require @is_held_by(trees), id < trees.nodes.size, trees.nodes[id].ways.has(way)
  claim @allows(heads_of(trees), Entry {
    label: trees.nodes[id].label,
    span: trees.nodes[id].span,
    way,
  })
}

// A rule's nodes all go back to its start.
proof fn Subject.keeps_rule_of(self, trees: Forest, id: Id) {
  require @is_held_by(trees), id < trees.nodes.size
  decreases id
  claim if trees.nodes[id].label is :prefix(rule, _) { @keeps(rule) }

  if id == leaf { return }
  way = trees.nodes[id].ways[0]
  @keeps_rule_of(trees, way.left)
}

pub proof fn Subject.holds_only_used_rules(self, trees: Forest) {
  require @is_held_by(trees), @scope is not :every_span(_)
  claim usage.has_only_used_rules(@grammar, trees)

  prove every id, node in trees.nodes {
    if node.label is :prefix(rule, _) { @keeps(rule) }
  } by {
    @keeps_rule_of(trees, Id(id))
  }
}

// These rules are a name's tree, or a rule and then the trees of its first symbols.
spec fn Subject.is_tree(self, label: Label, rules: [Size], from: Size, to: Size) -> Bool {
  match label {
    :leaf => true
    :name(name) => @input().covers(@grammar, [:name(name)], rules, from, to)
    :prefix(rule, matched) => rules.first() == rule
      and rule < @grammar.rules.size
      and matched <= @grammar.rules[rule].symbols.size
      and @input().covers(@grammar, @grammar.rules[rule].symbols[..matched], rules[1..], from, to)
  }
}

proof fn Subject.extends_tree(
  self,
  rule: Size,
  matched: Size,
  front: [Size],
  back: [Size],
  from: Size,
  middle: Size,
  to: Size,
) {
  require @is_tree(:prefix(rule, matched), front, from, middle)

  spec symbols = @grammar.rules[rule].symbols

  require matched < symbols.size, @input().covers(@grammar, [symbols[matched]], back, middle, to)

  claim @is_tree(:prefix(rule, matched + 1), front + back, from, to)

  @input()
    .join(@grammar, symbols[..matched], [symbols[matched]], front[1..], back, from, middle, to)
}

proof fn Subject.rank_is_a_tree(
  self,
  trees: Forest,
  id: Id,
  rank: Int,
  height: Int,
  from: Size,
  to: Size,
) {
  require @is_held_by(trees), trees.has_rank(id, rank, height)
  require @stands_for(trees, id, trees.nodes[id].label, from, to)
  decreases height
  claim @is_tree(trees.nodes[id].label, trees.tree_of(id, rank, height), from, to)

  if id == leaf { return }
  picked = trees.pick(trees.nodes[id].ways, rank, height - 1)
  Way { left, right } = picked.way
  front = trees.tree_of(left, picked.left, height - 1)
  back = trees.tree_of(right, picked.right, height - 1)
  @way_is_allowed(trees, id, picked.way)
  if trees.nodes[left].label is :prefix(rule, matched) {
    middle = from + trees.nodes[left].span.to - trees.nodes[left].span.from
    @rank_is_a_tree(trees, left, picked.left, height - 1, from, middle)
    if right != leaf {
      @rank_is_a_tree(trees, right, picked.right, height - 1, middle, to)
    }

    if matched < @grammar.rules[rule].symbols.size {
      @extends_tree(rule, matched, front, back, from, middle, to)
    }
  }
}

// A node's tree with some rank, and the rules that come after it.
spec data Reading { id: Id, rank: Int, rest: [Size] }

spec fn Reading.rules(self, trees: Forest, height: Int) -> [Size] {
  trees.tree_of(@id, @rank, height) + @rest
}

// Rules can only be read as a tree in one way, so they decide where it ends, and its rank.
proof fn Subject.readings_agree(self, trees: Forest, a: Reading, b: Reading, height: Int) {
  require @is_held_by(trees),
    trees.has_rank(a.id, a.rank, height),
    trees.has_rank(b.id, b.rank, height)
  require trees.nodes[a.id].label == trees.nodes[b.id].label
  require trees.nodes[a.id].span.from == trees.nodes[b.id].span.from
  require (a.id == leaf) == (b.id == leaf), a.rules(trees, height) == b.rules(trees, height)
  decreases height
  claim a == b

  if a.id == leaf { return }
  pick_a = trees.pick(trees.nodes[a.id].ways, a.rank, height - 1)
  pick_b = trees.pick(trees.nodes[b.id].ways, b.rank, height - 1)
  @way_is_allowed(trees, a.id, pick_a.way)
  @way_is_allowed(trees, b.id, pick_b.way)

  right_a = Reading { id: pick_a.way.right, rank: pick_a.right, rest: a.rest }
  right_b = Reading { id: pick_b.way.right, rank: pick_b.right, rest: b.rest }
  left_a = Reading {
    id: pick_a.way.left,
    rank: pick_a.left,
    rest: right_a.rules(trees, height - 1),
  }

  left_b = Reading {
    id: pick_b.way.left,
    rank: pick_b.left,
    rest: right_b.rules(trees, height - 1),
  }

  prove left_a.rules(trees, height - 1) == left_b.rules(trees, height - 1)

  // A name's tree starts with its rule.
  if trees.nodes[a.id].label is :name(_) {
    @starts_with_rule(trees, left_a.id, left_a.rank, height - 1)
    @starts_with_rule(trees, left_b.id, left_b.rank, height - 1)
  }

  @readings_agree(trees, left_a, left_b, height - 1)
  @readings_agree(trees, right_a, right_b, height - 1)
  trees.is_one_node(a.id, b.id)
  trees.picks_differ(trees.nodes[a.id].ways, a.rank, b.rank, height - 1)
}

proof fn Subject.starts_with_rule(self, trees: Forest, id: Id, rank: Int, height: Int) {
  require @is_held_by(trees), trees.has_rank(id, rank, height)
  decreases height
  claim if trees.nodes[id].label is :prefix(rule, matched) {
    trees.tree_of(id, rank, height).first() == rule
      and rule < @grammar.rules.size
      and matched <= @grammar.rules[rule].symbols.size
  }

  if id == leaf { return }
  picked = trees.pick(trees.nodes[id].ways, rank, height - 1)
  @way_is_allowed(trees, id, picked.way)
  @starts_with_rule(trees, picked.way.left, picked.left, height - 1)
}

pub proof fn Subject.rank_meets_goal(
  self,
  trees: Forest,
  id: Id,
  goal: Goal,
  rank: Int,
  height: Int,
) {
  require @is_held_by(trees), @includes(goal), @is_node_of(trees, id, goal)
  require trees.has_rank(id, rank, height)
  claim goal.has_tree(trees.tree_of(id, rank, height))

  @rank_is_a_tree(trees, id, rank, height, goal.from, goal.to)
}

pub proof fn Subject.ranks_differ(self, trees: Forest, id: Id, rank: Int, other: Int, height: Int) {
  require @is_held_by(trees), trees.has_rank(id, rank, height), trees.has_rank(id, other, height)
  claim rank == other or trees.tree_of(id, rank, height) != trees.tree_of(id, other, height)

  if trees.tree_of(id, rank, height) == trees.tree_of(id, other, height) {
    @readings_agree(
      trees,
      Reading { id, rank, rest: [] },
      Reading { id, rank: other, rest: [] },
      height,
    )
  }
}
