// A faithful forest's items show how many of a sample's tokens begin an input with a parse.
part of faithful

// If an item's rule can be finished, and the item or the name that it needs gets as far as `end`,
// then so does the item's own name.
pub proof fn Subject.item_gets_to(self, trees: Forest, tokens: [Str], id: Id, end: Size) {
  require @is_held_by(trees),
    @scope is :whole(_, _),
    @input() == :sample(tokens),
    id < trees.nodes.size

  spec node = trees.nodes[id]
  spec input = Input.beginning(tokens, end)

  require node.span.from <= node.span.to <= end
  require node.span.to == end
    or (@next_symbol(node.label) is some(next)
      and input.reaches(@grammar, [next], node.span.to, end))

  claim if node.label is :prefix(rule, _) and @can_finish(rule) {
    input.reaches(@grammar, [:name(@grammar.rules[rule].name)], node.span.from, end)
  }

  :prefix(rule, matched) = node.label else return
  if not @can_finish(rule) { return }
  Span { from, to } = node.span
  symbols = @grammar.rules[rule].symbols
  trees.has_a_tree(id, trees.nodes.size)
  @rank_is_a_tree(trees, id, 0, trees.nodes.size, from, to)
  rules = trees.tree_of(id, 0, trees.nodes.size)[1..]
  meaning.beginning_agrees(@grammar, tokens, end, symbols[..matched], rules, from, to)
  if to == end {
    input.finishes(@grammar, symbols, matched, from, end)
  } else {
    input.reaches_after(@grammar, symbols[..matched], [symbols[matched]], rules, from, to, end)
    input.finishes(@grammar, symbols, matched + 1, from, end)
  }

  input.reaches_by_rule(@grammar, rule, from, end)
}

pub spec fn Subject.can_finish(self, rule: Size) -> Bool {
  rule < @grammar.rules.size and meaning.matches_something(@grammar, @grammar.rules[rule].symbols)
}

// The starts and names that have been tried, on the way back from the items that get to `end`.
pub spec data Search { tokens: [Str], end: Size, tried: Set<(Size, Size)> }

// The search has followed every item whose rule can be finished.
pub spec fn Subject.has_followed(self, heads: [Head], search: Search) -> Bool {
  every head in heads {
    is_due = head.span.to >= search.end
      or (@next_symbol(head.label) is some(:name(name)) and search.tried.has((head.span.to, name)))
    if is_due and head.label is :prefix(rule, _) and @can_finish(rule) {
      search.tried.has((head.span.from, @grammar.rules[rule].name))
    }
  }
}

pub spec fn Subject.is_searched(self, trees: Forest, search: Search) -> Bool {
  @is_held_by(trees)
    and @scope is :whole(_, _)
    and @input() == :sample(search.tokens)
    and search.end <= @size()
    and @has_followed(heads_of(trees), search)
}

proof fn Subject.tries_rule(
  self,
  trees: Forest,
  search: Search,
  done: Progress,
  rest: [Size],
  to: Int,
) {
  spec rule = @grammar.rules[done.rule]
  spec input = Input.beginning(search.tokens, search.end)

  require @is_searched(trees, search),
    @reaches(trees, done),
    @can_finish(done.rule),
    to >= search.end
  require input.covers(@grammar, rule.symbols[done.matched..], rest, done.to, to)
  require @keeps(done.rule), @keeps_all(rest)
  decreases (rest.size, 1 + rule.symbols.size - done.matched)

  claim search.tried.has((done.from, rule.name))

  prove heads_of(trees).has(Head {
    label: :prefix(done.rule, done.matched),
    span: Span { from: done.from, to: done.to },
  })

  if done.to >= search.end { return }
  matched = done.matched + 1
  :name(name) = rule.symbols[done.matched] else {
    @steps_alone(trees, done, :prefix(done.rule, matched), done.to + 1)
    @tries_rule(trees, search, Progress { ..done, matched, to: done.to + 1 }, rest, to)
    return
  }

  input.split(@grammar, [:name(name)], rule.symbols[matched..], rest, done.to, to)
  cut = meaning.extent(@grammar, [:name(name)], rest)
  middle = done.to + cut.tokens
  (inner, later) = (rest[..cut.rules], rest[cut.rules..])
  if middle >= search.end {
    @tries_name(trees, search, name, done.to, middle, inner)
    return
  }

  if @scope is :whole(tokens, sets) {
    sets.allows_rest(@grammar, tokens, input, done.rule, matched, later, middle, to)
  }

  meaning.beginning_agrees(
    @grammar,
    search.tokens,
    search.end,
    [:name(name)],
    inner,
    done.to,
    middle,
  )
  @finds_tree(trees, name, done.to, middle, inner)
  @steps_over_name(trees, done, name, middle, inner)
  @tries_rule(
    trees,
    search,
    Progress { ..done, matched, to: middle, rules: done.rules + inner },
    later,
    to,
  )
}

proof fn Subject.tries_name(
  self,
  trees: Forest,
  search: Search,
  name: Size,
  from: Size,
  to: Int,
  rules: [Size],
) {
  spec input = Input.beginning(search.tokens, search.end)

  require @is_searched(trees, search), @awaits(heads_of(trees), name, from), from < search.end <= to
  require input.covers(@grammar, [:name(name)], rules, from, to), @keeps_all(rules)
  decreases (rules.size, 0)

  claim search.tried.has((from, name))

  rule = rules[0]
  symbols = @grammar.rules[rule].symbols
  if @scope is :whole(tokens, sets) {
    sets.allows_rest(@grammar, tokens, input, rule, 0, rules[1..], from, to)
  }

  input.shows_match(@grammar, symbols, rules[1..], from, to)
  trees.leaf_holds_nothing()
  @finds_by_way(trees, :prefix(rule, 0), from, from, Way { left: leaf, right: leaf }, [], [])
  @tries_rule(
    trees,
    search,
    Progress { rule, matched: 0, from, to: from, rules: [rule] },
    rules[1..],
    to,
  )
}

// If a valid input began with the first `end` tokens, the search would have got back to the start.
pub proof fn Subject.misses_no_beginning(self, trees: Forest, search: Search) {
  require @is_searched(trees, search), search.end > 0, not search.tried.has((0, @grammar.start))
  claim not meaning.can_begin(@grammar, search.tokens, search.end)

  input = Input.beginning(search.tokens, search.end)
  prove every found: Derivation {
    if found.to >= search.end
        and input.covers(@grammar, [:name(@grammar.start)], found.rules, 0, found.to) {
      search.tried.has((0, @grammar.start))
    }
  } by {
    usage.uses_every_rule(@grammar, input, found.rules, found.to)
    @tries_name(trees, search, @grammar.start, 0, found.to, found.rules)
  }
}
