// Numbers a node's trees within some height, from 0 up to their count. Those of earlier ways come
// first, and within a way, the left part's rank matters more than the right part's.
part of forest

pub spec fn Forest.has_rank(self, id: Int, rank: Int, height: Int) -> Bool {
  0 <= rank < @trees_within(id, height)
}

// A way, and the rank of a tree for each of its parts.
pub spec data Pick { way: Way, left: Int, right: Int }

pub spec fn Forest.has_pick(self, ways: [Way], picked: Pick, height: Int) -> Bool {
  ways.has(picked.way)
    and @has_rank(picked.way.left, picked.left, height)
    and @has_rank(picked.way.right, picked.right, height)
}

pub spec fn Forest.pick_in(self, way: Way, rank: Int, height: Int) -> Pick {
  right_count = max(@trees_within(way.right, height), 1)
  Pick { way, left: rank / right_count, right: rank % right_count }
}

spec fn Forest.trees_of_ways(self, ways: [Way], height: Int) -> Int {
  claim result >= 0

  ways.sum(way => @trees_of_way(way, height))
}

// Returns what a rank stands for among these ways, if their parts' trees are within `height`.
pub spec fn Forest.pick(self, ways: [Way], rank: Int, height: Int) -> Pick {
  decreases ways.size
  claim if 0 <= rank < @trees_of_ways(ways, height) { @has_pick(ways, result, height) }

  if ways.size == 0 {
    return Pick { way: Way { left: leaf, right: leaf }, left: 0, right: 0 }
  }

  size = @trees_of_way(ways[0], height)
  if rank < size { @pick_in(ways[0], rank, height) } else { @pick(ways[1..], rank - size, height) }
}

// Returns the rules of the node's tree with this rank.
pub spec fn Forest.tree_of(self, id: Int, rank: Int, height: Int) -> [Size] {
  decreases height

  if height <= 0 or not leaf < id < @nodes.size { return [] }
  picked = @pick(@nodes[id].ways, rank, height - 1)
  own_rules(@nodes[id].label)
    + @tree_of(picked.way.left, picked.left, height - 1)
    + @tree_of(picked.way.right, picked.right, height - 1)
}

pub spec fn own_rules(label: Label) -> [Size] {
  if label is :prefix(rule, 0) { [rule] } else { [] }
}

// If a node has no trees above some height, its parts have none above one less.
pub proof fn Forest.parts_are_lower(self, id: Id, height: Int) {
  require id < @nodes.size, 0 <= height <= @nodes.size
  require @trees_within(id, height + 1) == @trees_within(id, @nodes.size + 1)
  claim every way in @nodes[id].ways {
    @trees_within(way.left, height) == @trees_within(way.left, @nodes.size)
      and @trees_within(way.right, height) == @trees_within(way.right, @nodes.size)
  }

  prove every inner: Id {
    if @has_part(id, inner) {
      @trees_within(inner, height) == @trees_within(inner, @nodes.size)
    }
  } by {
    @taller_has_more(inner, height, @nodes.size)
    @grows_with_part(id, inner, height, @nodes.size)
  }
}

pub proof fn Forest.picks_differ(self, ways: [Way], rank: Int, other: Int, height: Int) {
  require ways.all_distinct(way => way)
  require 0 <= rank < @trees_of_ways(ways, height), 0 <= other < @trees_of_ways(ways, height)
  require @pick(ways, rank, height) == @pick(ways, other, height)
  decreases ways.size
  claim rank == other

  size = @trees_of_way(ways[0], height)
  if rank >= size and other >= size { @picks_differ(ways[1..], rank - size, other - size, height) }
}

// The opposite of `pick`.
spec fn Forest.rank_of(self, ways: [Way], picked: Pick, height: Int) -> Int {
  decreases ways.size

  if ways.size == 0 or ways[0] == picked.way {
    picked.left * @trees_within(picked.way.right, height) + picked.right
  } else {
    @trees_of_way(ways[0], height) + @rank_of(ways[1..], picked, height)
  }
}

proof fn Forest.pick_has_rank(self, ways: [Way], picked: Pick, height: Int) {
  require @has_pick(ways, picked, height)
  decreases ways.size

  spec rank = @rank_of(ways, picked, height)
  claim 0 <= rank < @trees_of_ways(ways, height), @pick(ways, rank, height) == picked

  if ways[0] != picked.way { @pick_has_rank(ways[1..], picked, height) }
}

pub spec fn Forest.holds_within(self, id: Id, rules: [Size], height: Int) -> Bool {
  any rank: Unbounded {
    @has_rank(id, rank.value, height) and @tree_of(id, rank.value, height) == rules
  }
}

// The node has a tree with these rules.
pub spec fn Forest.holds(self, id: Id, rules: [Size]) -> Bool {
  opaque

  any height: Unbounded { @holds_within(id, rules, height.value) }
}

proof fn Forest.rank_is_held(self, id: Id, rank: Unbounded, height: Unbounded) {
  require @has_rank(id, rank.value, height.value)

  spec rules = @tree_of(id, rank.value, height.value)
  claim @holds_within(id, rules, height.value), @holds(id, rules)
}

pub proof fn Forest.leaf_holds_nothing(self) {
  claim @holds(leaf, [])

  @rank_is_held(leaf, Unbounded { value: 0 }, Unbounded { value: 1 })
}

proof fn Forest.joins_within(self, id: Id, way: Way, front: [Size], back: [Size], height: Int) {
  require id < @nodes.size, @nodes[id].ways.has(way)
  require @holds_within(way.left, front, height), @holds_within(way.right, back, height)

  spec joined = own_rules(@nodes[id].label) + front + back
  claim @holds_within(id, joined, height + 1), @holds(id, joined)

  prove every left: Unbounded {
    every right: Unbounded {
      if @has_rank(way.left, left.value, height)
          and @tree_of(way.left, left.value, height) == front
          and @has_rank(way.right, right.value, height)
          and @tree_of(way.right, right.value, height) == back {
        @holds_within(id, joined, height + 1) and @holds(id, joined)
      }
    }
  } by {
    picked = Pick { way, left: left.value, right: right.value }
    @pick_has_rank(@nodes[id].ways, picked, height)
    rank = @rank_of(@nodes[id].ways, picked, height)
    @rank_is_held(id, Unbounded { value: rank }, Unbounded { value: height + 1 })
  }
}

proof fn Forest.rank_stays_held(self, id: Id, rank: Int, low: Int, high: Int) {
  require @has_rank(id, rank, low), low <= high
  decreases low
  claim @holds_within(id, @tree_of(id, rank, low), high)

  if id == leaf {
    @rank_is_held(leaf, Unbounded { value: 0 }, Unbounded { value: high })
    return
  }

  Pick { way, left, right } = @pick(@nodes[id].ways, rank, low - 1)
  @rank_stays_held(way.left, left, low - 1, high - 1)
  @rank_stays_held(way.right, right, low - 1, high - 1)
  front = @tree_of(way.left, left, low - 1)
  @joins_within(id, way, front, @tree_of(way.right, right, low - 1), high - 1)
}

pub proof fn Forest.stays_held(self, id: Id, rules: [Size], low: Int, high: Int) {
  require @holds_within(id, rules, low), low <= high
  claim @holds_within(id, rules, high)

  prove every rank: Unbounded {
    if @has_rank(id, rank.value, low) { @holds_within(id, @tree_of(id, rank.value, low), high) }
  } by {
    @rank_stays_held(id, rank.value, low, high)
  }
}

// A node has each tree that one of its ways makes from its parts' trees.
pub proof fn Forest.joins(self, id: Id, way: Way, front: [Size], back: [Size]) {
  require id < @nodes.size,
    @nodes[id].ways.has(way),
    @holds(way.left, front),
    @holds(way.right, back)

  spec joined = own_rules(@nodes[id].label) + front + back
  claim @holds(id, joined)

  prove every left: Unbounded {
    every right: Unbounded {
      if @holds_within(way.left, front, left.value)
          and @holds_within(way.right, back, right.value) {
        @holds(id, joined)
      }
    }
  } by {
    height = max(left.value, right.value)
    @stays_held(way.left, front, left.value, height)
    @stays_held(way.right, back, right.value, height)  // Now both are within one height.
    @joins_within(id, way, front, back, height)
  }
}
