// Counts each name's trees over every span of an input, whether or not a whole parse uses them.
part proofs/rows

import ./ambiguity { Ambiguity }
import ./chart { Plan }
import ./count { Count }
import ./forest { Forest, Id, Span }
import ./meaning { Goal }

pub data Row { name: Size, span: Span, count: Count }

// `rows` has the names and spans with at least one tree, shortest first. `shortest` is the first
// place where trees part ways, if any row has several.
pub data Table { rows: List<Row>, shortest: Ambiguity? }

pub spec fn trees_over(plan: Plan, tokens: [Str], name: Size, span: Span) -> Goal {
  Goal { grammar: plan.facts.grammar, input: :sample(tokens), name, from: span.from, to: span.to }
}

// Each row has the exact count, and a name has no tree over a span that has no row for it.
pub spec fn are_exact(plan: Plan, tokens: [Str], rows: [Row]) -> Bool {
  are_right = every row in rows {
    trees_over(plan, tokens, row.name, row.span).has_count(row.count)
  }

  are_right and every name: Size {
    every span: Span {
      if span.from <= span.to <= tokens.size {
        trees_over(plan, tokens, name, span).has_exactly(0)
          or any row in rows { row.name == name and row.span == span }
      }
    }
  }
}

pub fn count_all(plan: Plan, tokens: [Str]) -> Table {
  claim are_exact(plan, tokens, result.rows)
  claim (result.shortest is none) == every row in result.rows { row.count.is_one() }
  claim if result.shortest is some(found) { found.has_two_trees(plan.facts.grammar, tokens) }

  trees = chart.parse_every_span(plan, tokens)
  var roots = List<Id>()
  for id, node in trees.nodes {
    invariant every done in 0..id {
      trees.nodes[done].label is not :name(_) or roots.has(Id(done))
    }

    if node.label is :name(_) { roots.push(Id(id)) }
  }

  reachable = trees.reachable_from(roots)
  counts = trees.count_trees(reachable)
  var rows = List<Row>()
  for id, node in trees.nodes {
    invariant lists_names(trees, rows, id)

    if node.label is :name(name) { rows.push(Row { name, span: node.span, count: counts[id] }) }
  }

  rows.sort_by(row => (row.span.to - row.span.from, row.span.from, row.name))
  proof names_give_exact_rows(plan, tokens, trees, rows)
  if rows.all(row => row.count.is_one()) { return Table { rows, shortest: none } }
  Table { rows, shortest: ambiguity.shortest(plan.facts.grammar, tokens, trees, reachable) }
}
