// Numbers a node's trees within some height, from 0 up to their count. Those of earlier ways come
// first, and within a way, the left part's rank matters more than the right part's.
part of forest

pub spec fn Forest.has_rank(self, id: Int, rank: Int, height: Int) -> Bool {
  0 <= rank < @trees_within(id, height)
}

// A way, and the rank of a tree for each of its parts.
pub spec data Pick { way: Way, left: Int, right: Int }

pub spec fn Forest.has_pick(self, ways: [Way], picked: Pick, height: Int) -> Bool {
  ways.has(picked.way)
    and @has_rank(picked.way.left, picked.left, height)
    and @has_rank(picked.way.right, picked.right, height)
}

pub spec fn Forest.pick_in(self, way: Way, rank: Int, height: Int) -> Pick {
  right_count = max(@trees_within(way.right, height), 1)
  Pick { way, left: rank / right_count, right: rank % right_count }
}

spec fn Forest.trees_of_ways(self, ways: [Way], height: Int) -> Int {
  claim result >= 0

  ways.sum(way => @trees_of_way(way, height))
}

// Returns what a rank stands for among these ways, if their parts' trees are within `height`.
pub spec fn Forest.pick(self, ways: [Way], rank: Int, height: Int) -> Pick {
  decreases ways.size
  claim if 0 <= rank < @trees_of_ways(ways, height) { @has_pick(ways, result, height) }

  if ways.size == 0 {
    return Pick { way: Way { left: leaf, right: leaf }, left: 0, right: 0 }
  }

  size = @trees_of_way(ways[0], height)
  if rank < size { @pick_in(ways[0], rank, height) } else { @pick(ways[1..], rank - size, height) }
}

// Returns the rules of the node's tree with this rank.
pub spec fn Forest.tree_of(self, id: Int, rank: Int, height: Int) -> [Size] {
  decreases height

  if height <= 0 or not leaf < id < @nodes.size { return [] }
  picked = @pick(@nodes[id].ways, rank, height - 1)
  own_rules(@nodes[id].label)
    + @tree_of(picked.way.left, picked.left, height - 1)
    + @tree_of(picked.way.right, picked.right, height - 1)
}

pub spec fn own_rules(label: Label) -> [Size] {
  if label is :prefix(rule, 0) { [rule] } else { [] }
}

// If a node has no trees above some height, its parts have none above one less.
pub proof fn Forest.parts_are_lower(self, id: Id, height: Int) {
  require id < @nodes.size, 0 <= height <= @nodes.size
  require @trees_within(id, height + 1) == @trees_within(id, @nodes.size + 1)
  claim every way in @nodes[id].ways {
    @trees_within(way.left, height) == @trees_within(way.left, @nodes.size)
      and @trees_within(way.right, height) == @trees_within(way.right, @nodes.size)
  }

  prove every inner: Id {
    if @has_part(id, inner) {
      @trees_within(inner, height) == @trees_within(inner, @nodes.size)
    }
  } by {
    @taller_has_more(inner, height, @nodes.size)
    @grows_with_part(id, inner, height, @nodes.size)
  }
}

pub proof fn Forest.picks_differ(self, ways: [Way], rank: Int, other: Int, height: Int) {
  require ways.all_distinct(way => way)
  require 0 <= rank < @trees_of_ways(ways, height), 0 <= other < @trees_of_ways(ways, height)
  require @pick(ways, rank, height) == @pick(ways, other, height)
  decreases ways.size
  claim rank == other

  size = @trees_of_way(ways[0], height)
  if rank >= size and other >= size { @picks_differ(ways[1..], rank - size, other - size, height) }
}
