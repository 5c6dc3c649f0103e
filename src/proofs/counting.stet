// Why a node that reaches a cycle has endless trees.
part of forest

pub proof fn Forest.taller_has_more(self, id: Int, low: Int, high: Int) {
  require low <= high
  decreases low
  claim @trees_within(id, low) <= @trees_within(id, high)

  if low <= 0 or not leaf < id < @nodes.size { return }
  prove every way in @nodes[id].ways {
    @trees_of_way(way, low - 1) <= @trees_of_way(way, high - 1)
  } by {
    @taller_has_more(way.left, low - 1, high - 1)
    @taller_has_more(way.right, low - 1, high - 1)
  }
}

pub spec fn Forest.trees_of_way(self, way: Way, height: Int) -> Int {
  claim result >= 0

  @trees_within(way.left, height) * @trees_within(way.right, height)
}

// Following first ways gives every node a tree.
pub proof fn Forest.has_a_tree(self, id: Int, height: Int) {
  require 0 <= id < @nodes.size, id < height
  decreases id
  claim @trees_within(id, height) >= 1

  if id == leaf { return }
  first = @nodes[id].ways[0]
  @has_a_tree(first.left, height - 1)
  @has_a_tree(first.right, height - 1)
}

proof fn sum_is_less(ways: [Way], at: Int, low: fn(Way) -> Int, high: fn(Way) -> Int) {
  require 0 <= at < ways.size, low(ways[at]) < high(ways[at])
  require every way in ways { low(way) <= high(way) }
  claim ways.sum(low) < ways.sum(high)
}

proof fn product_is_less(a: Int, b: Int, more_a: Int, more_b: Int) {
  require 0 <= a <= more_a, 0 <= b <= more_b, more_a >= 1, more_b >= 1, a < more_a or b < more_b
  claim a * b < more_a * more_b
}

// If a part gains trees between two heights, so does its node, since the way's other part has one.
pub proof fn Forest.grows_with_part(self, id: Id, inner: Id, low: Int, high: Int) {
  require @has_part(id, inner), 0 <= low <= high, high >= @nodes.size
  require @trees_within(inner, low) < @trees_within(inner, high)
  claim @trees_within(id, low + 1) < @trees_within(id, high + 1)

  ways = @nodes[id].ways
  prove every way in ways { @trees_of_way(way, low) <= @trees_of_way(way, high) } by {
    @taller_has_more(way.left, low, high)
    @taller_has_more(way.right, low, high)
  }

  if ways.find_where(way => way.left == inner or way.right == inner) is some(at) {
    Way { left, right } = ways[at]
    @taller_has_more(left, low, high)
    @taller_has_more(right, low, high)
    @has_a_tree(left, high)
    @has_a_tree(right, high)
    product_is_less(
      @trees_within(left, low),
      @trees_within(right, low),
      @trees_within(left, high),
      @trees_within(right, high),
    )
    sum_is_less(ways, at, way => @trees_of_way(way, low), way => @trees_of_way(way, high))
  }
}

proof fn Forest.is_taller_than_part(self, id: Id, inner: Id, height: Int) {
  require @has_part(id, inner), @has_tree_above(inner, height - 1)
  claim @has_tree_above(id, height)

  if height == 0 { @has_a_tree(id, @nodes.size) }
  if height > 0 {
    @grows_with_part(id, inner, height - 1, height - 1 + @nodes.size)
  }
}

proof fn Forest.endless_part_makes_endless(self, id: Id, inner: Id) {
  require @has_part(id, inner), @is_endless(inner)
  claim @is_endless(id)

  prove every height: Unbounded { @has_tree_above(id, height.value) } by {
    @is_taller_than_part(id, inner, height.value)
  }
}

proof fn Forest.endless_parts_make_endless(self, id: Id) {
  require id < @nodes.size
  claim every way in @nodes[id].ways {
    if @is_endless(way.left) or @is_endless(way.right) { @is_endless(id) }
  } by {
    @endless_part_makes_endless(id, if @is_endless(way.left) { way.left } else { way.right })
  }
}

// Each node on the search's stack is a part of the one below it.
spec fn Forest.is_path(self, stack: [(Id, Size)]) -> Bool {
  every at in 1..stack.size { @has_part(stack[at - 1].0, stack[at].0) }
}

// The search has seen the parts of the node's first `done` ways.
spec fn Forest.has_seen_parts(self, id: Id, done: Int, is_seen: [Bool]) -> Bool {
  id < @nodes.size and is_seen.size == @nodes.size and every at, way in @nodes[id].ways {
    if at < done { is_seen[way.left] and is_seen[way.right] }
  }
}

// On a path that leads back into itself, each node is taller than the next, without end.
proof fn Forest.cycle_has_trees_above(self, path: [(Id, Size)], entry: Int, height: Int) {
  require @is_path(path), 0 <= entry < path.size, @has_part(path[path.size - 1].0, path[entry].0)
  decreases height + 1
  claim every at in 0..path.size { @has_tree_above(path[at].0, height) }

  if height < 0 { return }
  @cycle_has_trees_above(path, entry, height - 1)
  prove every at in 0..path.size { @has_tree_above(path[at].0, height) } by {
    next = if at + 1 < path.size { at + 1 } else { entry }
    @is_taller_than_part(path[at].0, path[next].0, height)
  }
}

// A part that's been seen is either finished, or on the path, where it closes a cycle.
proof fn Forest.finishing_keeps_order(self, order: [Id], path: [(Id, Size)]) {
  require @is_ordered(order), order.size < @nodes.size, @is_path(path), path.size > 0

  spec id = path[path.size - 1].0

  require id < @nodes.size,
    every way in @nodes[id].ways {
      (order.has(way.left) or any entry in path { entry.0 == way.left })
        and (order.has(way.right) or any entry in path { entry.0 == way.right })
    }

  claim @is_ordered(order + [id])

  if path.find_where(entry => @has_part(id, entry.0)) is some(entry) {
    prove every height: Unbounded { @has_tree_above(id, height.value) } by {
      @cycle_has_trees_above(path, entry, height.value)
    }
  }
}

pub proof fn Forest.endless_passes(self, id: Id, number: Int) {
  require @is_endless(id)
  decreases number
  claim @trees_within(id, number * @nodes.size) >= number

  if number <= 0 { return }
  @endless_passes(id, number - 1)
}
