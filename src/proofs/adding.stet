// What a forest keeps true as ways are added.
part of forest

spec fn are_distinct(nodes: [Node]) -> Bool {
  opaque

  nodes.all_distinct(node => (node.label, node.span))
}

spec fn end_in_order(nodes: [Node]) -> Bool {
  opaque

  every id, node in nodes {
    every earlier in 0..id { nodes[earlier].span.to <= node.span.to }
  }
}

// `added` has just the nodes' ways.
spec fn lists_ways(nodes: [Node], added: SpecSet<Entry>) -> Bool {
  opaque

  (every node in nodes {
    every way in node.ways { added.has(Entry { label: node.label, span: node.span, way }) }
  })
    and every entry: Entry {
      if added.has(entry) {
        any node in nodes { node.has_entry(entry) }
      }
    }
}

pub spec fn Node.has_entry(self, entry: Entry) -> Bool {
  @label == entry.label and @span == entry.span and @ways.has(entry.way)
}

// `newest` has just the nodes that end last.
spec fn lists_newest(nodes: [Node], newest: Map<(Label, Size), Id>) -> Bool {
  opaque

  end = nodes.last()?.span.to else 0
  (every key, id in newest {
    leaf < id < nodes.size
      and key == (nodes[id].label, nodes[id].span.from)
      and nodes[id].span.to == end
  })
    and every id, node in nodes {
      id == leaf
        or node.span.to < end
        or (node.span.to == end and newest.has((node.label, node.span.from)))
    }
}

pub proof fn Forest.is_one_node(self, id: Id, other: Id) {
  require id < @nodes.size, other < @nodes.size
  require @nodes[id].label == @nodes[other].label, @nodes[id].span == @nodes[other].span
  claim id == other
}
