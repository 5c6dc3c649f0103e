// A faithful forest's items show how many of a sample's tokens begin an input with a parse.
part of faithful

// The name is the start, or one of the first `count` nodes needs it at this position.
pub spec fn is_awaited(grammar: Grammar, trees: Forest, count: Int, name: Size, at: Size) -> Bool {
  (name == grammar.start and at == 0)
    or any id, node in trees.nodes { id < count and awaits_at(grammar, node, name, at) }
}

spec fn awaits_at(grammar: Grammar, node: Node, name: Size, at: Size) -> Bool {
  node.span.to == at
    and node.label is :prefix(rule, matched)
    and grammar.has_place(Place { rule, at: matched, name })
}

pub spec fn starts_only_awaited(grammar: Grammar, trees: Forest) -> Bool {
  every id, node in trees.nodes {
    if node.label is :prefix(rule, 0) and rule < grammar.rules.size {
      is_awaited(grammar, trees, id, grammar.rules[rule].name, node.span.to)
    }
  }
}

spec fn Subject.is_parsed_in(self, trees: Forest, tokens: [Str]) -> Bool {
  @is_held_by(trees) and @scope is :whole(_, _) and @input() == :sample(tokens)
}

// If an item or the name that it needs gets as far as `end`, then so does the item's own name.
proof fn Subject.item_gets_to(self, trees: Forest, tokens: [Str], id: Id, end: Size) {
  require @is_parsed_in(trees, tokens), id < trees.nodes.size

  spec node = trees.nodes[id]
  spec input = Input.beginning(tokens, end)

  require node.span.from <= node.span.to <= end
  require node.span.to == end
    or (@next_symbol(node.label) is some(next)
      and input.reaches(@grammar, [next], node.span.to, end))

  claim if node.label is :prefix(rule, _) {
    rule < @grammar.rules.size
      and input.reaches(@grammar, [:name(@grammar.rules[rule].name)], node.span.from, end)
  }

  :prefix(rule, matched) = node.label else return
  @keeps_rule_of(trees, id)
  usage.used_rule_is_finishable(@grammar, rule)
  Span { from, to } = node.span
  symbols = @grammar.rules[rule].symbols
  trees.has_a_tree(id, trees.nodes.size)
  @rank_is_a_tree(trees, id, 0, trees.nodes.size, from, to)
  rules = trees.tree_of(id, 0, trees.nodes.size)[1..]
  meaning.beginning_agrees(@grammar, tokens, end, symbols[..matched], rules, from, to)
  if to == end {
    input.finishes(@grammar, symbols, matched, from, end)
  } else {
    input.reaches_after(@grammar, symbols[..matched], [symbols[matched]], rules, from, to, end)
    input.finishes(@grammar, symbols, matched + 1, from, end)
  }

  input.reaches_by_rule(@grammar, rule, from, end)
}

// If an item's name gets as far as `end`, so do those of the items that led to it, back to the
// start.
proof fn Subject.leads_to_start(self, trees: Forest, tokens: [Str], id: Id, rule: Size, end: Size) {
  require @is_parsed_in(trees, tokens), starts_only_awaited(@grammar, trees), id < trees.nodes.size
  require every each in trees.nodes { each.span.from <= each.span.to <= end }

  spec node = trees.nodes[id]

  require node.label is :prefix(own, _) and own == rule, rule < @grammar.rules.size

  spec name = @grammar.rules[rule].name

  require Input.beginning(tokens, end).reaches(@grammar, [:name(name)], node.span.from, end)
  decreases id

  claim meaning.can_begin(@grammar, tokens, end)

  @way_is_allowed(trees, id, node.ways[0])
  if node.label is not :prefix(_, 0) {
    @leads_to_start(trees, tokens, node.ways[0].left, rule, end)
  } else if trees.nodes[..id].find_where(each => awaits_at(@grammar, each, name, node.span.to))
        is some(earlier)
      and trees.nodes[earlier].label is :prefix(outer, _) {
    @item_gets_to(trees, tokens, Id(earlier), end)
    @leads_to_start(trees, tokens, Id(earlier), outer, end)
  }
}

spec fn gets_to(trees: Forest, end: Size) -> Bool {
  any node in trees.nodes { node.span.to >= end }
}

proof fn Subject.follows_rule(
  self,
  trees: Forest,
  tokens: [Str],
  end: Size,
  done: Progress,
  rest: [Size],
  to: Int,
) {
  spec rule = @grammar.rules[done.rule]
  spec input = Input.beginning(tokens, end)

  require @is_parsed_in(trees, tokens), end <= @size(), @reaches(trees, done), to >= end
  require input.covers(@grammar, rule.symbols[done.matched..], rest, done.to, to)
  require @keeps(done.rule), @keeps_all(rest)
  decreases (rest.size, 1 + rule.symbols.size - done.matched)

  claim gets_to(trees, end)

  if done.to >= end { return }
  matched = done.matched + 1
  :name(name) = rule.symbols[done.matched] else {
    @steps_alone(trees, done, :prefix(done.rule, matched), done.to + 1)
    @follows_rule(trees, tokens, end, Progress { ..done, matched, to: done.to + 1 }, rest, to)
    return
  }

  input.split(@grammar, [:name(name)], rule.symbols[matched..], rest, done.to, to)
  cut = meaning.extent(@grammar, [:name(name)], rest)
  middle = done.to + cut.tokens
  (inner, later) = (rest[..cut.rules], rest[cut.rules..])
  if middle >= end {
    @follows_name(trees, tokens, end, name, done.to, middle, inner)
    return
  }

  if @scope is :whole(_, sets) {
    sets.allows_rest(@grammar, tokens, input, done.rule, matched, later, middle, to)
  }

  meaning.beginning_agrees(@grammar, tokens, end, [:name(name)], inner, done.to, middle)
  @finds_tree(trees, name, done.to, middle, inner)
  @steps_over_name(trees, done, name, middle, inner)
  @follows_rule(
    trees,
    tokens,
    end,
    Progress { ..done, matched, to: middle, rules: done.rules + inner },
    later,
    to,
  )
}

proof fn Subject.follows_name(
  self,
  trees: Forest,
  tokens: [Str],
  end: Size,
  name: Size,
  from: Size,
  to: Int,
  rules: [Size],
) {
  spec input = Input.beginning(tokens, end)

  require @is_parsed_in(trees, tokens),
    end <= @size(),
    @awaits(heads_of(trees), name, from),
    from < end <= to
  require input.covers(@grammar, [:name(name)], rules, from, to), @keeps_all(rules)
  decreases (rules.size, 0)

  claim gets_to(trees, end)

  rule = rules[0]
  if @scope is :whole(_, sets) {
    sets.allows_rest(@grammar, tokens, input, rule, 0, rules[1..], from, to)
  }

  trees.leaf_holds_nothing()
  @finds_by_way(trees, :prefix(rule, 0), from, from, Way { left: leaf, right: leaf }, [], [])
  @follows_rule(
    trees,
    tokens,
    end,
    Progress { rule, matched: 0, from, to: from, rules: [rule] },
    rules[1..],
    to,
  )
}

// If a valid input began with the first `end` tokens, some node would get that far.
proof fn Subject.misses_no_beginning(self, trees: Forest, tokens: [Str], end: Size) {
  require @is_parsed_in(trees, tokens), 0 < end <= @size(), not gets_to(trees, end)
  claim not meaning.can_begin(@grammar, tokens, end)

  input = Input.beginning(tokens, end)
  prove every found: Derivation {
    if found.to >= end
        and input.covers(@grammar, [:name(@grammar.start)], found.rules, 0, found.to) {
      gets_to(trees, end)
    }
  } by {
    usage.uses_every_rule(@grammar, input, found.rules, found.to)
    @follows_name(trees, tokens, end, @grammar.start, 0, found.to, found.rules)
  }
}

pub proof fn Subject.last_node_is_progress(self, trees: Forest, tokens: [Str]) {
  require @is_parsed_in(trees, tokens), starts_only_awaited(@grammar, trees)
  require every node in trees.nodes { node.span.from <= node.span.to <= tokens.size }
  require tokens.size <= Size.largest()

  spec last = Id(trees.nodes.size - 1)
  spec end = trees.nodes[last].span.to
  claim meaning.is_progress(@grammar, tokens, end)

  prove every node in trees.nodes { node.span.to <= end }
  if end < tokens.size { @misses_no_beginning(trees, tokens, end + 1) }
  if end == 0 {
    if meaning.matches_something(@grammar, [:name(@grammar.start)]) {
      meaning.begins_with_no_tokens(@grammar, tokens)
    }

    return
  }

  // A name's node ends where the item that completes it does.
  way = trees.nodes[last].ways[0]
  item = if trees.nodes[last].label is :name(_) { way.left } else { last }
  if trees.nodes[item].label is :prefix(rule, _) {
    @item_gets_to(trees, tokens, item, end)
    @leads_to_start(trees, tokens, item, rule, end)
  }
}
