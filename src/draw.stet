// Draws evenly among a node's trees. Each tree has its own rank, from 0 up to their count, so an
// even draw of a rank is an even draw of a tree.
import big { Nat }
import random { Rng }
import ./count { Count }
import ./forest { Forest, Id, Way, leaf }
import ./tree { Tree }

// Returns a number below `bound`, each equally likely.
pub fn rank_below(edit rng: Rng, bound: Nat) -> Nat {
  require not bound.is_zero()
  claim result.value() < bound.value()

  // Taking a remainder would favor the small numbers, so one that's too large is drawn again.
  bits = bound.bit_length()
  loop {
    rank = Nat.from_bytes(rng.bytes(bits.ceil_div(8))).low_bits(bits)
    if rank.compare(bound) < 0 { return rank }
  }
}

// Returns the root's tree with this rank, which has to be below the root's finite count.
pub fn tree_at(trees: Forest, counts: [Count], root: Id, rank: Nat) -> Tree {
  var ranks: List<Nat> = [rank]  // One for each node that's still to be built. The next is last.
  built = trees.build_tree(root, id => {
    next = ranks.pop() else panic("every node but the leaf gets a rank")
    (way, inner_rank) = way_at(trees.nodes[id].ways, counts, next)
    parts = inner_rank.div_rem(number(counts[way.right])) else panic("every node has a tree")
    if way.right != leaf { ranks.push(parts.remainder) }
    if way.left != leaf { ranks.push(parts.quotient) }
    way
  })

  if not ranks.is_empty() { panic("every rank is used") }
  built
}

// Returns the way that the tree with this rank takes, and its rank among that way's trees.
fn way_at(ways: [Way], counts: [Count], take rank: Nat) -> (Way, Nat) {
  var remaining = rank
  for way in ways {
    size = number(counts[way.left]).mul(number(counts[way.right]))
    remaining = remaining.checked_sub(size) else return (way, remaining)
  }

  panic("a rank is below its node's count")
}

fn number(count: Count) -> read Nat {
  :finite(trees) = count else panic("the parts of a finite node are finite")
  trees
}
