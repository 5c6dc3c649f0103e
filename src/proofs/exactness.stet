// A count of a faithful forest's trees is a count of the grammar's.
part of faithful

spec fn ranked_trees(trees: Forest, id: Id, height: Int) -> Trees {
  ranks = range_list(0, trees.trees_within(id, height))
  Trees { list: ranks.map(rank => trees.tree_of(id, rank, height)) }
}

proof fn Subject.has_ranked_trees(
  self,
  trees: Forest,
  id: Id,
  goal: Goal,
  height: Int,
  number: Int,
) {
  require @is_held_by(trees), @includes(goal), @is_node_of(trees, id, goal)
  require number <= trees.trees_within(id, height)
  claim goal.has_at_least(number)

  ranked = ranked_trees(trees, id, height)
  prove every rank, rules in ranked.list { goal.has_tree(rules) } by {
    @rank_meets_goal(trees, id, goal, rank, height)
  }

  prove every rank in 0..ranked.list.size {
    every other in 0..rank { ranked.list[rank] != ranked.list[other] }
  } by {
    @ranks_differ(trees, id, rank, other, height)
  }
}

proof fn Subject.holds_tree(self, trees: Forest, goal: Goal, rules: [Size]) {
  require @is_held_by(trees), @includes(goal), goal.has_tree(rules)
  claim any id: Id { @is_node_of(trees, id, goal) and trees.holds(id, rules) }

  // The lookahead lets the start name end where the input does.
  if @scope is :whole(tokens, sets) { sets.allows_whole(@grammar, tokens) }
  if @scope is not :every_span(_) { usage.uses_every_rule(@grammar, @input(), rules, goal.to) }
  @finds_tree(trees, goal.name, goal.from, goal.to, rules)
}

spec fn holds_all(trees: Forest, id: Id, list: [[Size]], height: Int) -> Bool {
  height >= trees.nodes.size and every rules in list { trees.holds_within(id, rules, height) }
}

proof fn share_a_height(trees: Forest, id: Id, list: [[Size]]) {
  require every rules in list { trees.holds(id, rules) }
  decreases list.size

  spec is_shared = any height: Unbounded { holds_all(trees, id, list, height.value) }
  claim is_shared

  if list.size == 0 {
    names_height(trees, id, list, Unbounded { value: trees.nodes.size })
    return
  }

  share_a_height(trees, id, list[1..])
  prove every first: Unbounded {
    every rest: Unbounded {
      if trees.holds_within(id, list[0], first.value)
          and holds_all(trees, id, list[1..], rest.value) {
        is_shared
      }
    }
  } by {
    highest = max(first.value, rest.value)
    prove every at, rules in list { trees.holds_within(id, rules, highest) } by {
      trees.stays_held(id, rules, if at == 0 { first.value } else { rest.value }, highest)
    }

    names_height(trees, id, list, Unbounded { value: highest })
  }
}

proof fn names_height(trees: Forest, id: Id, list: [[Size]], named: Unbounded) {
  require holds_all(trees, id, list, named.value)
  claim any height: Unbounded { holds_all(trees, id, list, height.value) }
}

// Different trees need different ranks, and there are only so many.
proof fn Subject.has_no_more(self, trees: Forest, id: Id, goal: Goal, number: Int, found: Trees) {
  require @is_held_by(trees), @includes(goal), @is_node_of(trees, id, goal)
  require trees.settles_at(id, number, trees.nodes.size), goal.has_trees(found)
  claim found.list.size <= number

  prove every rules in found.list { trees.holds(id, rules) } by { @holds_tree(trees, goal, rules) }

  share_a_height(trees, id, found.list)
  prove every height: Unbounded {
    if holds_all(trees, id, found.list, height.value) { found.list.size <= number }
  } by {
    ranked = ranked_trees(trees, id, height.value).list
    prove every rank: Unbounded {
      if trees.has_rank(id, rank.value, height.value) {
        ranked.has(trees.tree_of(id, rank.value, height.value))
      }
    } by {
      prove ranked[rank.value] == trees.tree_of(id, rank.value, height.value)
    }

    pigeonhole(found.list, rules => rules, ranked)
  }
}

pub proof fn Subject.count_is_exact(self, trees: Forest, id: Id, goal: Goal, count: Count) {
  require @is_held_by(trees),
    @includes(goal),
    @is_node_of(trees, id, goal),
    trees.is_exact(id, count)
  claim goal.has_count(count)
  claim if count is :finite(total) { total.value() >= 1 }

  if count is :finite(total) {
    trees.has_a_tree(id, trees.nodes.size)
    @has_ranked_trees(trees, id, goal, trees.nodes.size, total.value())
    prove every found: Trees {
      if goal.has_trees(found) { found.list.size <= total.value() }
    } by {
      @has_no_more(trees, id, goal, total.value(), found)
    }
  } else {
    prove every number: Unbounded { goal.has_at_least(number.value) } by {
      trees.endless_passes(id, number.value)
      @has_ranked_trees(trees, id, goal, number.value * trees.nodes.size, number.value)
    }
  }
}

pub proof fn Subject.no_node_means_no_tree(self, trees: Forest, goal: Goal) {
  require @is_held_by(trees), @includes(goal), every id: Id { not @is_node_of(trees, id, goal) }
  claim goal.has_exactly(0)

  prove goal.has_trees(Trees { list: [] })
  prove every found: Trees {
    if goal.has_trees(found) { found.list.size == 0 }
  } by {
    @holds_tree(trees, goal, found.list[0])
  }
}
