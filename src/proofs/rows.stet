// Why a row for each name's node makes an exact table.
part of spans

spec fn Row.is_of(self, trees: Forest, id: Id) -> Bool {
  id < trees.nodes.size and trees.nodes[id].label == :name(@name) and trees.nodes[id].span == @span
}

// Each row has some node's count, and each name among the first `count` nodes has a row.
spec fn lists_names(trees: Forest, rows: [Row], count: Int) -> Bool {
  has_only_those = every row in rows {
    any id: Id { row.is_of(trees, id) and trees.is_exact(id, row.count) }
  }

  has_only_those and every id: Id {
    if id < count and trees.nodes.get(id)?.label is some(:name(_)) {
      any row in rows { row.is_of(trees, id) }
    }
  }
}

proof fn names_give_exact_rows(plan: Plan, tokens: [Str], trees: Forest, rows: [Row]) {
  spec subject = plan.every_span(tokens)

  require subject.is_held_by(trees), lists_names(trees, rows, trees.nodes.size)
  require every node in trees.nodes { node.span.from <= node.span.to <= tokens.size }

  claim are_exact(plan, tokens, rows)

  prove every row in rows {
    every id: Id {
      if row.is_of(trees, id) and trees.is_exact(id, row.count) {
        trees_over(plan, tokens, row.name, row.span).has_count(row.count)
      }
    }
  } by {
    subject.count_is_exact(trees, id, trees_over(plan, tokens, row.name, row.span), row.count)
  }

  prove every name: Size {
    every span: Span {
      if span.from <= span.to <= tokens.size
          and every row in rows { row.name != name or row.span != span } {
        trees_over(plan, tokens, name, span).has_exactly(0)
      }
    }
  } by {
    subject.no_node_means_no_tree(trees, trees_over(plan, tokens, name, span))
  }
}
