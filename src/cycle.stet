// Finds the rules that give a node infinitely many trees.
import ./count { Count }
import ./forest { Forest, Id, Span, Way }
import ./tree { Tree }

// Rules that each lead to the next, and from the last back to the first, all over the same span.
pub data Cycle { rules: List<Size>, span: Span }

// Returns a cycle that the root's trees can go around. The root's count has to be infinite.
pub fn find(trees: Forest, counts: [Count], root: Id) -> Cycle {
  (route, entry) = route_around_cycle(trees, counts, root)
  var rules = List<Size>(), is_inside = false
  for id, way in route {
    if id == entry { is_inside = true }
    if is_inside
        and trees.nodes[id].label is :name(_)
        and trees.nodes[way.left].label is :prefix(rule, _) {
      rules.push(rule)
    }
  }

  Cycle { rules, span: trees.nodes[entry].span }
}

// Returns one of the root's trees that goes around a cycle. The root's count has to be infinite.
pub fn tree_through(trees: Forest, counts: [Count], root: Id) -> Tree {
  trees.tree_with(root, route_around_cycle(trees, counts, root).0)
}

// Goes from each infinite node to an infinite part of it, until it meets a node again. Returns the
// way that it took at each node, in order, and the node that it met twice.
fn route_around_cycle(trees: Forest, counts: [Count], root: Id) -> (Map<Id, Way>, Id) {
  var route = Map<Id, Way>(), at = root
  while not route.has(at) {
    way = trees.nodes[at].ways.first_where(
      each => counts[each.left] is :infinite or counts[each.right] is :infinite
    ) else panic("an infinite node has an infinite part")
    route[at] = way
    at = if counts[way.left] is :infinite { way.left } else { way.right }
  }

  (route, at)
}
