// Locates an input's ambiguity, and makes two trees that show it.
import ./forest { Forest, Id, Span, leaf }
import ./grammar { Grammar }
import ./tree { Tree }

// Two trees of one name over one span, which differ in their top rule or in how it divides the
// span. `top_rules` has every rule that's at the top of some such tree, in the grammar's order.
pub data Ambiguity { name: Size, span: Span, first: Tree, second: Tree, top_rules: List<Size> }

pub spec fn Ambiguity.has_two_trees(self, grammar: Grammar, tokens: [Str]) -> Bool {
  @span.from <= @span.to <= tokens.size
    and @first != @second
    and tree.derives(grammar, [:name(@name)], @first, tokens[@span.from..@span.to])
    and tree.derives(grammar, [:name(@name)], @second, tokens[@span.from..@span.to])
}

// A name's node, and the node at which its trees part ways: itself, or a prefix of its one rule.
type Fork { top: Id, name: Size, span: Span, at: Id }

// Returns the shortest ambiguous span among the reachable nodes, and the leftmost of those. They
// come from `Forest.reachable_from`, and one of its roots has to have at least two trees.
pub fn shortest(grammar: Grammar, tokens: [Str], parses: Forest, reachable: [Id]) -> Ambiguity {
  claim result.has_two_trees(grammar, tokens)

  forks = reachable.filter_map(id => fork_of(parses, id))
  fork = forks.min_by(each => (each.span.to - each.span.from, each.span.from, each.name))
    else panic("two parses part ways somewhere")

  first = parses.tree_with(fork.top, Map())
  second = parses.tree_with(fork.top, Map.of_pairs([(fork.at, parses.nodes[fork.at].ways[1])]))
  covered = tokens[fork.span.from..fork.span.to]
  are_valid = tree.is_valid(grammar, fork.name, first, covered)
    and tree.is_valid(grammar, fork.name, second, covered)
  if first == second or not are_valid { panic("a fork gives two different valid trees") }

  Ambiguity {
    name: fork.name,
    span: fork.span,
    first,
    second,
    top_rules: top_rules(parses, fork.top),
  }
}

// Each way of a name's node is a different one of its rules.
fn top_rules(parses: Forest, top: Id) -> List<Size> {
  rules = parses.nodes[top].ways.map(way => {
    :prefix(rule, _) = parses.nodes[way.left].label else panic("a name is made of a whole rule")
    rule
  })

  rules.sorted()
}

// Returns none unless `top` is a name whose trees don't all start with the same rule and division.
fn fork_of(parses: Forest, top: Id) -> Fork? {
  :name(name) = parses.nodes[top].label else return none
  var at = top
  while parses.nodes[at].ways.size == 1 { at = parses.nodes[at].ways[0].left }
  if at == leaf { none } else { Fork { top, name, span: parses.nodes[top].span, at } }
}
