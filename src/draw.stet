// Draws evenly among a node's trees. Each tree has its own rank, from 0 up to their count, so an
// even draw of a rank is an even draw of a tree.
import big { Nat }
import random { Rng }
import ./count { Count }
import ./forest { Forest, Id, Way, leaf }
import ./tree { Tree }

// Returns a number below `bound`, each equally likely.
pub fn rank_below(edit rng: Rng, bound: Nat) -> Nat {
  require not bound.is_zero()
  claim result.value() < bound.value()

  // Taking a remainder would favor the small numbers, so one that's too large is drawn again.
  bits = bound.bit_length()
  loop {
    rank = Nat.from_bytes(rng.bytes(bits.ceil_div(8))).low_bits(bits)
    if rank.compare(bound) < 0 { return rank }
  }
}

// A node whose tree with this rank is still to be built. None of its trees is above `height`.
type Pending { id: Id, rank: Nat, height: ProofOnly<Int> }

spec fn Pending.is_in(self, trees: Forest) -> Bool {
  @height <= trees.nodes.size
    and trees.has_rank(@id, @rank.value(), @height)
    and trees.trees_within(@id, @height) == trees.trees_within(@id, trees.nodes.size + 1)
}

spec fn rules_to_come(trees: Forest, pending: [Pending]) -> [Size] {
  next = pending.last() else return []
  trees.tree_of(next.id, next.rank.value(), next.height)
    + rules_to_come(trees, pending[..pending.size - 1])
}

// Returns the root's tree with this rank, which has to be below the root's finite count.
pub fn tree_at(trees: Forest, counts: [Count], root: Id, rank: Nat) -> Tree {
  spec is_ranked = trees.has_numbers(counts, trees.nodes.size)
    and counts.get(root) is some(:finite(total))
    and rank.value() < total.value()
  spec wanted = trees.tree_of(root, rank.value(), trees.nodes.size)
  claim if is_ranked { result == wanted }

  var rules = List<Size>()
  var pending: List<Pending> = [Pending { id: root, rank, height: proof_only(trees.nodes.size) }]
  while pending.pop() is some(next) {
    invariant if is_ranked {
      every each in pending { each.is_in(trees) }
    }

    invariant if is_ranked { rules + rules_to_come(trees, pending) == wanted }

    if next.id == leaf { continue }
    node = trees.nodes[next.id]
    if node.label is :prefix(rule, 0) { rules.push(rule) }

    height: ProofOnly<Int> = proof_only(max(next.height, 1) - 1)
    proof if is_ranked { trees.parts_are_lower(next.id, height) }
    (way, inner_rank) = way_at(node.ways, counts, next.rank, proof_only(trees), height)
    parts = inner_rank.div_rem(number(counts[way.right])) else panic("every node has a tree")
    pending.push(Pending { id: way.right, rank: parts.remainder, height })
    pending.push(Pending { id: way.left, rank: parts.quotient, height })
  }

  rules
}

spec fn is_number_within(trees: Forest, counts: [Count], id: Id, height: Int) -> Bool {
  if counts.get(id) is some(:finite(total)) {
    total.value() == trees.trees_within(id, height)
  } else {
    true
  }
}

// Returns the way that the tree with this rank takes, and its rank among that way's trees.
fn way_at(
  ways: [Way],
  counts: [Count],
  take rank: Nat,
  trees: ProofOnly<Forest>,
  height: ProofOnly<Int>,
) -> (Way, Nat) {
  spec are_counted = every way in ways {
    is_number_within(trees, counts, way.left, height)
      and is_number_within(trees, counts, way.right, height)
  }

  claim ways.has(result.0), counts.get(result.0.left) is some(:finite(_))
  claim if are_counted {
    trees.pick(ways, rank.value(), height) == trees.pick_in(result.0, result.1.value(), height)
  }

  var remaining = rank
  for at, way in ways {
    invariant if are_counted {
      trees.pick(ways, (old rank).value(), height)
        == trees.pick(ways[at..], remaining.value(), height)
    }

    size = number(counts[way.left]).mul(number(counts[way.right]))
    remaining = remaining.checked_sub(size) else return (way, remaining)
  }

  panic("a rank is below its node's count")
}

fn number(count: Count) -> read Nat {
  :finite(trees) = count else panic("the parts of a finite node are finite")
  trees
}
