// Node n is labeled as name n, and each triple is a node and the two parts of one of its ways.
fn forest_of(ways: [(Size, Id, Id)]) -> Forest {
  var built = Forest.new()
  for (name, left, right) in ways {
    built.add(:name(name), Span { from: 0, to: 0 }, Way { left, right })
  }

  built
}

fn Forest.count_of(self, root: Id) -> Text { "{@count_trees(@reachable_from([root]))[root]}" }

test "ways add up, and the parts of a way multiply" {
  built = forest_of([(1, 0, 0), (1, 0, 0), (2, 1, 0), (2, 0, 0), (3, 1, 2), (3, 2, 2)])
  expect [1, 2, 3].map(id => built.count_of(Id(id))) == ["2", "3", "15"]
}

test "a count is exact beyond any machine word" {
  var ways: List<(Size, Id, Id)> = [(1, 0, 0), (1, 0, 0)]
  for id in Id(1)..8 { ways.push((id + 1, id, id)) }
  expect forest_of(ways).count_of(8) == "340282366920938463463374607431768211456"  // 2^128
}

test "only the nodes that reach a cycle are infinite" {
  built = forest_of([(1, 0, 0), (2, 1, 0), (3, 2, 0), (2, 1, 3), (4, 0, 3), (5, 1, 1)])
  counts = built.count_trees(built.reachable_from([Id(each(1..6)), 1, 2, 3, 4, 5]))
  expect counts.map(each => "{each}") == ["1", "1", "infinite", "infinite", "infinite", "1"]
}

test "the same label has a new node for each span" {
  var built = Forest.new()
  for (from, to) in [(0, 1), (1, 1), (0, 1), (0, 2)] {
    built.add(:name(0), Span { from, to }, Way { left: leaf, right: leaf })
  }

  expect built.nodes.map(node => node.ways.size) == [0, 2, 1, 1]
}
