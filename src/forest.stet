// A packed forest, which holds any number of parse trees by sharing their common parts.
//
// A node stands for all the trees of one part of the grammar over one span, and lists the ways to
// make them. Every way joins exactly two nodes, so a rule is matched one symbol at a time:
//
//     node                          way.left                way.right
//     a name                        one of its whole rules  the leaf
//     none of a rule's symbols      the leaf                the leaf
//     symbols that end in a token   the symbols before it   the leaf
//     symbols that end in a name    the symbols before it   that name
part proofs/adding, proofs/counting, proofs/ranking

import big { Nat }
import ./count { Count }
import ./meaning { Unbounded }
import ./tree { Tree }

// A node's position in its forest.
pub type Id = u32

// Every forest's first node, which has one tree with nothing in it.
pub const leaf: Id = 0

// `matched` is how many of the rule's symbols the node covers, from the first.
pub type Label = leaf | name(Size) | prefix(rule: Size, matched: Size)

// The tokens from index `from` up to, but not including, `to`.
pub data Span { from: Size, to: Size }

pub data Way { left: Id, right: Id }

// A node's first way only uses earlier nodes, so following first ways always ends in a tree.
pub data Node { label: Label, span: Span, ways: List<Way> }

// A way, with the label and span of the node that it belongs to.
pub data Entry { label: Label, span: Span, way: Way }

pub type Forest {
  pub readonly nodes: List<Node>,
  // The nodes that end where the newest one does, by their label and start.
  newest: Map<(Label, Size), Id>,
  pub readonly added: ProofOnly<SpecSet<Entry>> = proof_only(SpecSet<Entry>()),
}
  claim 0 < @nodes.size <= 1 << 32, @nodes[leaf].label == :leaf, @nodes[leaf].ways.size == 0
  claim @nodes[leaf].span.to == 0
  claim every node in @nodes {
    every way in node.ways { way.left < @nodes.size and way.right < @nodes.size }
  }
  claim every id, node in @nodes {
    id == leaf or (node.ways.size > 0 and node.ways[0].left < id and node.ways[0].right < id)
  }
  claim are_distinct(@nodes), lists_ways(@nodes, @added), lists_newest(@nodes, @newest)
  claim end_in_order(@nodes)

pub spec fn Forest.has_no_repeats(self) -> Bool {
  opaque

  every node in @nodes { node.ways.all_distinct(way => way) }
}

pub fn Forest.new() -> Forest {
  Forest { nodes: [Node { label: :leaf, span: Span { from: 0, to: 0 }, ways: [] }], newest: Map() }
}

// Adds a way to the node with this label and span, which is created if it's new. Ways have to be
// added in the order in which their spans end, and each only once.
pub fn Forest.add(edit self, label: Label, span: Span, way: Way) {
  require way.left < @nodes.size, way.right < @nodes.size
  require span.to >= @nodes[@nodes.size - 1].span.to
  proved require label != :leaf
  claim if (old self).has_no_repeats() and not (old @added).has(Entry { label, span, way }) {
    @has_no_repeats()
  }

  claim every entry: Entry {
    @added.has(entry) == ((old @added).has(entry) or entry == Entry { label, span, way })
  }

  claim @nodes.size >= (old @nodes).size
  claim every id, node in @nodes {
    if (old @nodes).get(id) is some(before) {
      node.label == before.label and node.span == before.span
    } else {
      node.label == label and node.span == span
    }
  }

  @added = proof_only(@added.with_key(Entry { label, span, way }))
  if span.to > @nodes[@nodes.size - 1].span.to { @newest.clear() }
  id = @newest.get_or_insert((label, span.from), Id(@nodes.size))
  if id == @nodes.size {
    @nodes.push(Node { label, span, ways: [way] })
  } else {
    @nodes[id].ways.push(way)
  }
}

spec fn Forest.has_part(self, id: Id, inner: Id) -> Bool {
  id < @nodes.size and any way in @nodes[id].ways { way.left == inner or way.right == inner }
}

// Each node comes after all of its parts, unless it has endless trees.
pub spec fn Forest.is_ordered(self, order: [Id]) -> Bool {
  order.size <= @nodes.size and every at, id in order {
    id < @nodes.size
      and (@is_endless(id) or every way in @nodes[id].ways {
        order[..at].has(way.left) and order[..at].has(way.right)
      })
  }
}

// Returns the nodes of the roots' trees. Each comes after the nodes that it's made of, except
// for any that leads back to it.
pub fn Forest.reachable_from(self, roots: [Id]) -> List<Id> {
  claim @is_ordered(result)
  claim every root in roots { result.has(root) }

  var order = List<Id>(), is_seen = List.filled(@nodes.size, false)

  // Trees are as deep as their input is long, so this keeps its own stack. An entry is a node and
  // the first of its ways that may still have an unseen part.
  var stack = List<(Id, Size)>()
  for started, root in roots {
    invariant order.size == is_seen.count(seen => seen)
    invariant stack.size == 0, is_seen.size == @nodes.size, @is_ordered(order)
    invariant every id: Id {
      if id < is_seen.size and is_seen[id] { order.has(id) }
    }

    invariant every id in roots[..started] { id < is_seen.size and is_seen[id] }

    if not replace(edit is_seen[root], true) { stack.push((root, 0)) }
    while stack.pop() is some((id, done)) {
      invariant is_seen.size == @nodes.size, @is_ordered(order), @is_path(stack)
      invariant order.size + stack.size == is_seen.count(seen => seen)
      invariant every seen: Id {
        if seen < is_seen.size and is_seen[seen] {
          order.has(seen) or any entry in stack { entry.0 == seen }
        }
      }

      invariant every seen in roots[..=started] { seen < is_seen.size and is_seen[seen] }
      invariant every entry in stack { @has_seen_parts(entry.0, entry.1, is_seen) }

      ways = @nodes[id].ways
      skipped = ways[done..].find_where(way => not is_seen[way.left] or not is_seen[way.right])
      at = done + (skipped else {
        proof @finishing_keeps_order(order, stack + [(id, done)])
        order.push(id)
        continue
      })

      part = if is_seen[ways[at].left] { ways[at].right } else { ways[at].left }
      is_seen[part] = true
      stack.push((id, at))
      stack.push((part, 0))
    }
  }

  order
}

// The definition of a count: how many of the node's trees are at most this many nodes high.
pub spec fn Forest.trees_within(self, id: Int, height: Int) -> Int {
  decreases height
  claim result >= 0

  if height <= 0 or not 0 <= id < @nodes.size { return 0 }
  if id == leaf { return 1 }
  @nodes[id].ways.sum(
    way => @trees_within(way.left, height - 1) * @trees_within(way.right, height - 1)
  )
}

// The node has this many trees within `height`, and no taller ones.
pub spec fn Forest.settles_at(self, id: Int, number: Int, height: Int) -> Bool {
  every taller: Unbounded {
    if taller.value >= height { @trees_within(id, taller.value) == number }
  }
}

pub spec fn Forest.has_tree_above(self, id: Int, height: Int) -> Bool {
  height < 0 or @trees_within(id, height + @nodes.size) > @trees_within(id, height)
}

// Whatever the height, the node has a taller tree.
pub spec fn Forest.is_endless(self, id: Int) -> Bool {
  every height: Unbounded { @has_tree_above(id, height.value) }
}

pub spec fn Forest.is_exact(self, id: Int, count: Count) -> Bool {
  match count {
    :finite(number) => @settles_at(id, number.value(), @nodes.size)
    :infinite => @is_endless(id)
  }
}

// Every count that's a number is exact.
pub spec fn Forest.has_numbers(self, counts: [Count], height: Int) -> Bool {
  counts.size == @nodes.size and every id, count in counts {
    if count is :finite(number) { @settles_at(id, number.value(), height) }
  }
}

// Counts the trees of each node in `order`, which comes from `reachable_from`, and returns the
// counts by Id. Those of other nodes mean nothing.
pub fn Forest.count_trees(self, order: [Id]) -> List<Count> {
  proved require @is_ordered(order)
  claim @has_numbers(result, @nodes.size)
  claim every id in order { @is_exact(id, result[id]) }

  // A part that hasn't been counted when it's needed leads back to the node that needs it. Every
  // node has at least one tree, so such a cycle gives endless ones.
  var counts = List.filled(@nodes.size, Count.infinite)
  for done, id in order {
    invariant @has_numbers(counts, done)
    invariant every other in order[..done] { counts[other] is :finite(_) or @is_endless(other) }

    proof @endless_parts_make_endless(id)
    counts[id] = if id == leaf { Count.of(1) } else { count_ways(@nodes[id].ways, counts) }
  }

  counts
}

spec fn is_finite_at(counts: [Count], id: Int) -> Bool {
  0 <= id < counts.size and counts[id] is :finite(_)
}

spec fn value_at(counts: [Count], id: Int) -> Int {
  if 0 <= id < counts.size and counts[id] is :finite(number) { number.value() } else { 0 }
}

fn count_ways(ways: [Way], counts: [Count]) -> Count {
  claim if result is :finite(total) {
    total.value() == ways.sum(way => value_at(counts, way.left) * value_at(counts, way.right))
      and every way in ways {
        is_finite_at(counts, way.left) and is_finite_at(counts, way.right)
      }
  }

  claim if result is :infinite {
    any way in ways {
      not is_finite_at(counts, way.left) or not is_finite_at(counts, way.right)
    }
  }

  var total = Nat.zero()
  for way in ways {
    :finite(left) = counts[way.left] else return :infinite
    :finite(right) = counts[way.right] else return :infinite
    total = total.add(left.mul(right))
  }

  :finite(total)
}

// Returns a tree that takes the given way the first time that it meets each of these nodes, and
// otherwise takes first ways, so that it ends.
pub fn Forest.tree_with(self, root: Id, take choices: Map<Id, Way>) -> Tree {
  var rules = List<Size>(), pending: List<Id> = [root]
  while pending.pop() is some(id) {
    if id == leaf { continue }
    if @nodes[id].label is :prefix(rule, 0) { rules.push(rule) }
    way = choices.swap_remove(id) else @nodes[id].ways[0]
    pending.push(way.right)
    pending.push(way.left)
  }

  rules
}
