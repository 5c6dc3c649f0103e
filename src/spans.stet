// Counts each name's trees over every span of an input, whether or not a whole parse uses them.
import ./ambiguity { Ambiguity }
import ./chart { Plan }
import ./count { Count }
import ./forest { Id, Span }

pub data Row { name: Size, span: Span, count: Count }

// `rows` has the names and spans with at least one tree, shortest first. `shortest` is the first
// place where trees part ways, if any row has several.
pub data Table { rows: List<Row>, shortest: Ambiguity? }

pub fn count_all(plan: Plan, tokens: [Str]) -> Table {
  claim if result.shortest is some(found) { found.has_two_trees(plan.grammar, tokens) }

  trees = chart.parse_every_span(plan, tokens)
  var roots = List<Id>()
  for id, node in trees.nodes {
    if node.label is :name(_) { roots.push(Id(id)) }
  }

  used = trees.used_by(roots)
  counts = trees.count_trees(used)
  var rows = List<Row>()
  for id, node in trees.nodes {
    if node.label is :name(name) { rows.push(Row { name, span: node.span, count: counts[id] }) }
  }

  rows.sort_by(row => (row.span.to - row.span.from, row.span.from, row.name))
  one = Count.of(1)
  if rows.all(row => row.count == one) { return Table { rows, shortest: none } }
  Table { rows, shortest: ambiguity.shortest(plan.grammar, tokens, trees, used) }
}
